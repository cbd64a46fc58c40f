// Plays whole sessions, and after each step compares what can be read off the screen with the
// model.
import random
import extra/term_ui as ui
import extra/tui { Key }
import ./app { App }
import ./board
import ./comparison
import ./fossil { Fossils, Trait }
import ./game
import ./keyboard { after, render, sheet_of }
import ./model { tips }
import ./player { Player }
import ./reader { Listing, Portrait, Sheet }
import ./samples { random_tree }
import ./score
import ./scoreboard
import ./tree { FossilId, Tree }

// Every key that ever works, and two that never do.
const all_keys: List<Key> = [Key.up, :down, :left, :right, :enter, :escape, :tab]
  + "hjkl sdmabcugfynr?1234567xq".char_list().map(char => Key.char(char))

// A new key has to be added to `all_keys`, so that these tests press it.
fn is_known(key: Key) -> Bool { all_keys.has(key) }

type KeyChoice = Int where 0 <= it < all_keys.size

table Window   | columns: Int | rows: Int | fits: Bool {
  smallest     | 80           | 24        | true
  almost_roomy | 81           | 34        | true
  roomy        | 80           | 35        | true
  huge         | 131          | 50        | true
  too_narrow   | 79           | 40        | false
  too_short    | 100          | 23        | false
}

type Step = press(KeyChoice) | resize(Window)

// The program and the model, side by side. They're compared after every step.
type Trial { state: App, session: ui.Session, expected: Player, window: Window }

fn Trial.new(number: u64) -> Trial {
  window = Window.smallest
  session = ui.Session.new((window.columns, window.rows))
  var trial = Trial { state: App.new(number), session, expected: Player.new(number), window }
  _ = render(edit trial.session, edit trial.state)
  trial.check_ways_out()
  trial
}

fn Trial.press(edit self, key: Key) {
  if not @expected.quits_at(key, @window.fits) {
    @session.send_event(:key(key, :plain))
    if @window.fits { @expected.press(key) }
  }

  @check()
}

fn Trial.resize(edit self, window: Window) {
  @window = window
  @session.resize((window.columns, window.rows))
  @check()
}

fn Trial.check(edit self) {
  frame = render(edit @session, edit @state)
  expect not @session.has_quit()
  @check_ways_out()
  expect @session.active_events().all(event => event is :key(key, _) and is_known(key))
  expect frame.text().contains("Make the terminal") == not @window.fits
  if @window.fits {
    check_screen(Sheet(frame).without_margin(), @expected, @window)
  }
}

// A key that ends the program is pressed in a copy of the session, so that the steps can go on.
fn Trial.check_ways_out(self) {
  for key in all_keys.filter(key => @expected.quits_at(key, @window.fits)) {
    var last_session = copy @session, last_state = copy @state
    last_session.send_event(:key(key, :plain))
    _ = render(edit last_session, edit last_state)
    expect last_session.has_quit()
  }
}

fn check_session(number: u64, steps: [Step]) {
  var trial = Trial.new(number)
  for step in steps {
    match step {
      :press(choice) => trial.press(all_keys[choice])
      :resize(window) => trial.resize(window)
    }
  }
}

// Chooses each key from those that work just then, apart from q. No step is wasted, so this gets
// further than a session of any keys.
fn check_working_keys(choices: [u8]) {
  var trial = Trial.new(1)
  for choice in choices {
    events = trial.session.active_events().filter(event => event is not :key(:char('q'), _))
    :key(key, _) = events[choice % events.size] else panic("only keys work")
    trial.press(key)
  }
}

fn check_screen(sheet: Sheet, expected: Player, window: Window) {
  title = sheet.rest(sheet.find("Branches").0, 0)
  expect title.ends_with(
    " Puzzle {expected.number}   {expected.digs.with_noun("dig", "digs")} left"
  )

  expect sheet.legend() == player.legend(expected.stage)
  if expected.stage is :reading {
    _ = sheet.find("A tie wins.")
    return
  }

  expect sheet.message().starts_with(expected.message())
  scoreboard.check_scores(
    sheet,
    expected.own,
    expected.real.tree,
    expected.after_drop(),
    expected.better_tree(),
    expected.seen,
  )
  if expected.stage is :comparing {
    return comparison.check_ending(
      sheet, expected.own, expected.real.tree, expected.seen, expected.found,
    )
  }

  listing = sheet.listing()
  expect listing.drawing.tree == expected.shown()
  expect sheet.count("░░") == listing.gaps
  for limb in listing.drawing.limbs {
    expect limb.letter == model.letter_for(limb.branch, expected.found)
  }

  (seen, traced) = (expected.seen, expected.traced)
  match expected.stage {
    :exploring(false) => board.check_real_listing(listing, seen, expected.real, traced)
    :exploring(true) => board.check_listing(listing, seen, expected.real.fossils, traced)
    else => board.check_listing(listing, seen, none, traced)
  }

  check_selection(listing, expected)
  check_find(sheet, listing, expected)
  check_guesses_are_named(sheet, expected)

  labels = listing.drawing.labels
  expect labels[11].row - labels[0].row == if window.rows >= 35 { 22 } else { 11 }
}

fn check_selection(listing: Listing, expected: Player) {
  (held, chosen) = (expected.held(), tips(expected.selection.branch))
  for entry in listing.entries {
    expect entry.is_highlighted == (chosen.has(entry.id) and not held.has(entry.id))
    expect (entry.pointer == '▸') == (entry.id == expected.selection.pointer)
    expect (entry.pointer == '»') == held.has(entry.id)
  }

  for limb in listing.drawing.limbs {
    is_heavy = limb.is_heavy else continue
    ids = tips(limb.branch)
    expect is_heavy == (ids.all(id => chosen.has(id)) and not ids.all(id => held.has(id)))
  }
}

// The find that's showing has the panel, and marks just its family.
fn check_find(sheet: Sheet, listing: Listing, expected: Player) {
  marked = listing.entries.filter(entry => entry.is_marked).map(entry => entry.id).sorted()
  at = expected.showing else {
    expect marked.is_empty()
      and not sheet.text(sheet.find("changes  gaps").0 + 2, 0, 45).contains("◆")
    return
  }

  (find, letter) = (expected.found[at], model.letter(at))
  expect marked == find.heirs
  expect sheet.portrait() == Portrait {
    forms: find.creature.forms.map(form => form),
    title: "Ancestor {letter} of {find.heirs.size}",
    age: "found in layer {find.creature.layer}",
    advice: if expected.stage is :confirming_finish | :confirming_quit {
      ""
    } else {
      "Press {letter.lower_ascii()} to put away"
    },
  }
}

// A screen that shows the history has to say whether its ancestors and changes are only worked out,
// and one whose totals aren't a score's has to say that. A lettered fork's guess is named as one
// too.
fn check_guesses_are_named(sheet: Sheet, expected: Player) {
  top = sheet.find("changes  gaps  score").0
  (is_guess, is_real) = (expected.stage is :exploring(true), expected.stage is :exploring(false))
  is_ancestor = expected.selection.branch is :fork(_, _) and expected.showing is none
  is_lettered = not model.letter_for(expected.selection.branch, expected.found).is_empty()
  expect sheet.text(top, 24, 30).contains("(guess)")
    == (is_ancestor and (is_guess or (is_lettered and not is_real)))
  expect sheet.text(top + 1, 24, 21).starts_with("lived in") == (is_real and is_ancestor)
  expect sheet.rest(top + 5, 1).starts_with("Ancestors and changes are guesses.") == is_guess

  footnote = "These totals are what happened. A score counts only the fewest possible."
  expect sheet.rest(top - 1, 0).contains(footnote) == is_real
}

fn typed(keys: Str) -> List<Step> {
  keys.char_list().map(char => {
    key: Key = match char {
      '\r' => :enter
      '\t' => :tab
      else => :char(char)
    }

    Step.press(all_keys.find(key) else panic("{char} isn't a key"))
  })
}

type Steps = List<Step> where it.size <= 60

test "in any puzzle and window, each key does what the model says" (number: u64, steps: Steps) {
  check_session(number, steps)
}

test "so it does while any puzzle's history is explored" (number: u64, row: FossilId) {
  check_session(number, typed(each("fy\t", "fy\tr") + "j".repeat(row) + "h".repeat(11)))
}

test "so it does as r flips any puzzle's history, with a trait traced" (number: u64, part: Trait) {
  check_session(number, typed("jjdjjdfy\t{Int(part) + 1}jjhrhrjrr\t\tr"))
}

test "so it does in long sessions, which go on to later puzzles" {
  number = each(0, 40, 999_999, u64.max_value())
  var rng = random.new(number)
  check_session(number, List.filled_by(600, _ => {
    if rng.chance(0.04) {
      Step.resize(Window.all[rng.below(Window.all.size)])
    } else {
      :press(rng.below(all_keys.size))
    }
  }))
}

test "so it does with just the keys that work" (choices: List<u8>) {
  check_working_keys(choices.first_items(100))
}

test "so it does in a long session of those, over several games" {
  var rng = random.new(1)
  check_working_keys(rng.bytes(2000))
}

test "with a fork selected, a dig is for the fossil that ▸ points at" {
  check_session(1, typed("j".repeat(each(0..12)) + "h".repeat(each(1, 2)) + "d"))
}

test "in any puzzle, each dig is answered, even after the last" (number: u64) {
  check_session(number, typed("dj".repeat(12) + "d"))
}

test "in any puzzle, each search is answered, even after the last" (number: u64, row: FossilId) {
  check_session(number, typed("j".repeat(row) + each("", "d") + "mhmhmhmhmjjjhmjjjhmjmd"))
}

test "in any puzzle, finds can be shown and put away wherever a trait can be traced" (number: u64) {
  searches = "abchmbcjjjjjhmckkkhhm"
  place = each("", "1", "j\r", "f", "?", "fy", "fy\t", "fy\tr")
  check_session(number, typed(searches + place + "aabcjh2sud\r\t\trb"))
}

test "in any puzzle, g answers after moves, swaps, undos and digs" (number: u64, row: FossilId) {
  moves = "j".repeat(row) + "\rjjj\rsjj\rjjjjj\rjh\rkkkk\r"
  check_session(number, typed(moves + each("", "djdjdjdjd") + "hggugusuuuhgug"))
}

test "g does nothing anywhere but while arranging" {
  place = each("\r", "f", "?", "fy", "fy\t", "fy\tr", "q")
  check_session(1, typed("jjjjj\rkkkk\r" + place + "g\rng"))
}

test "in any puzzle, asking to quit costs no tree, undo, dig or find" (number: u64, row: FossilId) {
  play = "j".repeat(row) + "\rjjj\rshmjdjdjd1"
  asking = ["", "\rjj", "f", "?"].map(place => "{place}qqdmsugfa1j\rn").join("")
  check_session(number, typed(play + asking + "guuu"))
}

test "q asks just when a key has changed the game" {
  first = each("d", "m", "hm", "su", "ug", "\r\r", "\rh\r", "\rhh\r", "\rj\r", "sfy", "sfyn")
  check_session(1, typed("j".repeat(each(0..12)) + first + "qn"))
}

test "in a window that's too small, no key but q works, then or later" {
  before = typed(each("jj", "jjs", "jj\rjj", "f", "fy", "?", "sq"))
  every_key = List.filled_by(all_keys.size, choice => Step.press(choice))
  small = Step.resize(each(:too_narrow, :too_short))
  check_session(1, before + [small] + every_key + [Step.resize(:smallest)] + typed("x"))
  check_session(1, before + [small])
}

// Returns two unrelated trees that have the same score.
fn trees_that_tie(seen: Fossils, edit rng: random.Rng) -> (Tree, Tree) {
  var tried = List<Tree>()
  loop {
    next = random_tree(tree.fossil_count, u64(rng.below(1 << 40)))
    total = score.of(next, seen)
    if tried.first_where(other => score.of(other, seen) == total) is some(tie) {
      return (tie, next)
    }

    tried.push(next)
  }
}

// The proofs stop at `App.act` and `draw_centered`, and this goes through all of the view.
test "until the finish, two histories with one score give the same screens" (seed: u64) {
  digs = each("", "jjd", "jjdjjjdjd", "khm", "khmhhmjjjd", "jjjjj\rkkkk\r")
  start = after(digs).game
  var rng = random.new(seed)
  (first, second) = trees_that_tie(start.fossils(), edit rng)
  var a = app.playing(game.with_secret(start, first, :absent, seed))
  var b = app.playing(game.with_secret(start, second, each(:plain, :showy), seed +% 1))

  size = if rng.chance(0.5) { (80, 24) } else { (90, 40) }
  var a_session = ui.Session.new(size), b_session = ui.Session.new(size)
  for _ in 0..40 {
    expect render(edit a_session, edit a).runs() == render(edit b_session, edit b).runs()

    // These keys are meant to tell.
    key = all_keys[rng.below(all_keys.size)]
    is_spent = key == :char('d') or (key == :char('m') and a.cursor.climbed > 0)
    if key == :char('y') or (is_spent and start.digs_left > 0) { continue }
    if key == :char('q') and digs.is_empty() { continue }  // It may end the session.
    a_session.send_event(:key(key, :plain))
    b_session.send_event(:key(key, :plain))
  }
}

test "a search shows the same in two histories that have only its find in common" (seed: u64) {
  start = after("").game
  var rng = random.new(seed)
  (first, second) = trees_that_tie(start.fossils(), edit rng)
  a = game.with_secret(start, first, :absent, seed)
  b = game.with_founder_of(a, game.with_secret(start, second, :showy, seed +% 1))

  // The whole tree is selected, so this finds the first ancestor, and would then find it again.
  keys = each("hhhhm", "hhhhmm", "hhhhmf")
  (a_after, b_after) = (after(keys, app.playing(a)), after(keys, app.playing(b)))
  expect a_after.game.finds.size == 1
  expect sheet_of(a_after) == sheet_of(b_after)
}
