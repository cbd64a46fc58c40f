// What each key does in each mode, and how the last row describes that.
import extra/tui { Key }
import ./app { Action, Mode }
import ./finds { Letter }
import ./fossil { Trait }

type Binding = (Key, Action)

const cursor_keys: List<Binding> = [
  (:up, :up),
  (:down, :down),
  (:left, :widen),
  (:right, :narrow),
  (:char('k'), :up),
  (:char('j'), :down),
  (:char('h'), :widen),
  (:char('l'), :narrow),
]

const trace_keys = Trait.all.map(part => (Key.char(Char(u8('1' + Int(part)))), Action.trace(part)))

const arranging_keys: List<Binding> = [
  (:enter, :pick_up),
  (:char(' '), :pick_up),
  (:char('s'), :swap),
  (:char('d'), :dig),
  (:char('m'), :search),
  (:char('u'), :undo),
  (:char('g'), :go_back),
  (:char('f'), :offer_finish),
  (:char('?'), :open_help),
]

const holding_keys: List<Binding> = [(:enter, :drop), (:char(' '), :drop), (:escape, :cancel)]

const exploring_keys: List<Binding> = [(:tab, :compare), (:char('n'), :next_puzzle)]

const declining_keys: List<Binding> = [(:char('n'), :cancel), (:escape, :cancel)]

// q works everywhere but at its own question, so that pressing it twice can't lose a game.
fn has_quit_key(mode: Mode) -> Bool { mode is not :confirming(:quit) }

// A letter has no key until its find has been made.
pub fn bindings(mode: Mode, find_count: Size) -> List<Binding> {
  find_keys = Letter.all[..find_count].map(letter => (Key.char(letter.key), Action.show(letter)))
  board_keys = cursor_keys + trace_keys + find_keys
  keys: List<Binding> = match mode {
    :arranging => board_keys + arranging_keys
    :reading_help => [Key.enter, :char(' '), :escape, :char('?')].map(key => (key, Action.cancel))
    :holding(_) => board_keys + holding_keys
    :confirming(:finish) => [(Key.char('y'), Action.finish)] + declining_keys
    :confirming(:quit) => [(Key.char('y'), Action.quit)] + declining_keys
    :comparing => [(:tab, :explore), (:char('n'), :next_puzzle)]
    :exploring(:real) => board_keys + exploring_keys + [(:char('r'), :switch_to(:guessed))]
    :exploring(:guessed) => board_keys + exploring_keys + [(:char('r'), :switch_to(:real))]
  }

  if has_quit_key(mode) { keys + [(:char('q'), :offer_quit)] } else { keys }
}

pub fn legend(mode: Mode) -> List<(Str, Str)> {
  keys: List<(Str, Str)> = match mode {
    :arranging => [
      ("↑↓←→", "select"),
      ("Enter", "pick up"),
      ("s", "swap"),
      ("d", "dig"),
      ("m", "search"),
      ("u", "undo"),
      ("f", "finish"),
      ("?", "help"),
    ]
    :reading_help => [("Enter", "play")]
    :holding(_) => [("↑↓←→", "select"), ("Enter", "drop"), ("Esc", "put back")]
    :confirming(:finish) => [("y", "finish"), ("n", "keep playing")]
    :confirming(:quit) => [("y", "quit"), ("n", "keep playing")]
    :comparing => [("Tab", "explore the history"), ("n", "next puzzle")]
    :exploring(version) => [
      ("↑↓←→", "select"),
      ("r", if version is :real { "see the guess" } else { "see the truth" }),
      ("Tab", "compare the trees"),
      ("n", "next puzzle"),
    ]
  }

  if has_quit_key(mode) { keys + [("q", "quit")] } else { keys }
}
