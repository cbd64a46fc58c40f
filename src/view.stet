// What the screen shows, and what each key does.
import extra/term_ui as ui
import extra/tui { Frame }
import ./app { App }
import ./board { Board }
import ./page
import ./scoreboard

// This runs again after every key, so it changes the state only inside a handler.
pub fn show(edit app: App) {
  if ui.is_pressed(:char('q')) { ui.quit() }
  ui.with_size((columns, rows) => {
    if columns < page.columns or rows < page.min_rows {
      return ui.text(
        "Make the terminal at least {page.columns} by {page.min_rows}, or press q to quit."
      )
    }

    ui.canvas((edit frame) => draw_centered(edit frame, app))
  })
}

fn draw_centered(edit frame: Frame, app: App) {
  rows = if frame.rows >= page.roomy_rows { page.roomy_rows } else { page.min_rows }
  var sheet = Frame.new((page.columns, rows))
  draw(edit sheet, app)

  // The frame can be too small for one pass, just after a resize.
  frame.put_frame(max(frame.columns - page.columns, 0) / 2, max(frame.rows - rows, 0) / 2, sheet)
}

fn draw(edit frame: Frame, app: App) {
  game = app.game
  page.draw_title(
    edit frame,
    "Puzzle {game.number}   {game.digs_left.with_noun("dig", "digs")} left",
  )
  Board { tree: game.tree, fossils: game.fossils }.draw(edit frame)
  page.draw_rule(edit frame)
  scoreboard.draw(edit frame, game)
  page.draw_keys(edit frame, [("q", "quit")])
}
