// What the screen shows, and what each key does.
import extra/term_ui as ui
import extra/tui { Frame, Key }
import ./app { Action, App }
import ./board { Board }
import ./fossil { Trait }
import ./page
import ./portrait
import ./scoreboard

// This runs again after every key, so it changes the state only inside a handler.
pub fn show(edit app: App) {
  if ui.is_pressed(:char('q')) { ui.quit() }
  ui.with_size((columns, rows) => {
    if columns < page.columns or rows < page.min_rows {
      return ui.text(
        "Make the terminal at least {page.columns} by {page.min_rows}, or press q to quit."
      )
    }

    handle_keys(edit app)
    ui.canvas((edit frame) => draw_centered(edit frame, app))
  })
}

const cursor_keys: List<(Key, Action)> = [
  (:up, :up),
  (:down, :down),
  (:left, :widen),
  (:right, :narrow),
  (:char('k'), :up),
  (:char('j'), :down),
  (:char('h'), :widen),
  (:char('l'), :narrow),
]

const trace_keys = Trait.all.map(part => (Key.char(Char(u8('1' + Int(part)))), Action.trace(part)))

const tree_keys: List<(Key, Action)> = [
  (:enter, :pick_up),
  (:char(' '), :pick_up),
  (:char('s'), :swap),
  (:char('d'), :dig),
  (:char('u'), :undo),
]

const holding_keys: List<(Key, Action)> = [
  (:enter, :drop),
  (:char(' '), :drop),
  (:escape, :put_back),
]

fn handle_keys(edit app: App) {
  bindings = cursor_keys + trace_keys + if app.held is none { tree_keys } else { holding_keys }
  for (key, action) in bindings {
    if ui.is_pressed(key) { app.act(action) }
  }
}

fn draw_centered(edit frame: Frame, app: App) {
  rows = if frame.rows >= page.roomy_rows { page.roomy_rows } else { page.min_rows }
  var sheet = Frame.new((page.columns, rows))
  draw(edit sheet, app)

  // The frame can be too small for one pass, just after a resize.
  frame.put_frame(max(frame.columns - page.columns, 0) / 2, max(frame.rows - rows, 0) / 2, sheet)
}

fn draw(edit frame: Frame, app: App) {
  game = app.game
  page.draw_title(
    edit frame,
    "Puzzle {game.number}   {game.digs_left.with_noun("dig", "digs")} left",
  )
  Board {
    tree: game.tree,
    fossils: game.fossils,
    cursor: app.cursor,
    held: app.held_route(),
    traced: app.traced,
  }.draw(edit frame)

  page.draw_rule(edit frame)
  portrait.draw(edit frame, game.tree, game.fossils, app.selected_route())
  scoreboard.draw(edit frame, game, app.tree_after_drop())
  if app.notice.is_empty() {
    page.draw_message(edit frame, hint(app), page.muted)
  } else {
    page.draw_message(edit frame, app.notice, page.strong)
  }

  if app.held is none {
    page.draw_keys(edit frame, [
      ("↑↓←→", "select"),
      ("Enter", "pick up"),
      ("s", "swap"),
      ("d", "dig"),
      ("u", "undo"),
      ("q", "quit"),
    ])
  } else {
    page.draw_keys(edit frame, [
      ("↑↓←→", "select"),
      ("Enter", "drop"),
      ("Esc", "put back"),
      ("q", "quit"),
    ])
  }
}

fn hint(app: App) -> Text {
  if app.held is not none {
    return "Choose a new sister for the » branch, and press Enter to drop it there."
  }

  if app.traced is some(part) {
    return "Tracing {part.name}: each 1 on the tree is a change. Press {Int(part) + 1} again to stop."
  }

  "↑↓ choose a fossil, and ← takes in its relatives. Enter picks the branch up."
}
