// What the screen shows, and what each key does.
import extra/term_ui as ui
import extra/tui { Frame }
import ./account { Account }
import ./app { App }
import ./board { Board }
import ./comparison
import ./controls
import ./finds
import ./game { Game }
import ./help
import ./page
import ./portrait
import ./scoreboard

// This runs again after every key, so it changes the state only inside a handler.
pub fn show(edit app: App) {
  ui.with_size((columns, rows) => {
    if columns < page.columns or rows < page.min_rows {
      // There's no room to ask first.
      if ui.is_pressed(:char('q')) { ui.quit() }
      return ui.text(
        "Make the terminal at least {page.columns} by {page.min_rows}, or press q to quit."
      )
    }

    handle_keys(edit app)
    ui.canvas((edit frame) => draw_centered(edit frame, app))
  })
}

fn handle_keys(edit app: App) {
  for (key, action) in controls.bindings(app.mode, app.game.finds.size) {
    if ui.is_pressed(key) { app.act(action) }
  }

  if app.has_quit { ui.quit() }
}

fn draw_centered(edit frame: Frame, app: App) {
  rows = if frame.rows >= page.roomy_rows { page.roomy_rows } else { page.min_rows }
  var sheet = Frame.new((page.columns, rows))
  draw(edit sheet, app)

  // The frame can be too small for one pass, just after a resize.
  frame.put_frame(max(frame.columns - page.columns, 0) / 2, max(frame.rows - rows, 0) / 2, sheet)
}

// Before the finish, no cell of the screen depends on the hidden history, except through its score.
pub fn screen_keeps_secret(a: App, b: App, blank: Frame) -> ProofOnly<Bool> {
  proved require app.differ_only_in_secret(a, b) and a.game.target() == b.game.target()
  claim result

  var a_screen = copy blank, b_screen = copy blank
  draw_centered(edit a_screen, a)
  draw_centered(edit b_screen, b)
  proof_only(identical(a_screen, b_screen))
}

fn draw(edit frame: Frame, app: App) {
  game = app.game
  digs = game.digs_left.with_noun("dig", "digs")
  page.draw_title(edit frame, "Puzzle {game.number}   {digs} left")
  page.draw_keys(edit frame, controls.legend(app.mode))
  if app.mode is :reading_help { return help.draw(edit frame) }

  if app.mode is :comparing {
    comparison.draw(edit frame, game, app.real_history().tree)
  } else {
    draw_board(edit frame, app)
  }

  page.draw_rule(edit frame)
  if app.mode is :exploring(:real) {
    page.draw_footnote(
      edit frame,
      "These totals are what happened. A score counts only the fewest possible.",
    )
  }

  scoreboard.draw(edit frame, game, app.tree_after_drop(), app.score_after_going_back())
  if app.notice.is_empty() {
    style = if is_asking(app) { page.question } else { page.muted }
    page.draw_message(edit frame, hint(app), style)
  } else {
    page.draw_message(edit frame, app.notice, page.strong)
  }
}

fn draw_board(edit frame: Frame, app: App) {
  shown = Board {
    account: account_on_board(app),
    cursor: app.cursor,
    held: app.held_route(),
    traced: app.traced,
    finds: app.game.finds,
    marked: app.showing.map(letter => app.find(letter).family),
  }

  shown.draw(edit frame)
  letter = app.showing else return portrait.draw(edit frame, shown)
  portrait.draw_find(edit frame, app.find(letter), letter, has_key: not is_asking(app))
}

fn is_asking(app: App) -> Bool { app.mode is :confirming(_) }

fn account_on_board(app: App) -> Account {
  seen = app.game.fossils()
  :exploring(version) = app.mode else return Account.own(app.game.tree(), seen)
  truth = app.real_history()
  match version {
    :real => Account.real(truth, seen)
    :guessed => Account.guessed(truth.tree, seen, truth.fossils)
  }
}

fn hint(app: App) -> Text {
  match app.mode {
    :holding(_) => "Choose a new sister for the » branch, and press Enter to drop it there."
    :confirming(:finish) => question_before_finishing(app.game)
    :confirming(:quit) => "Quit, and lose this game?"
    :comparing => "A family is all that descends from one fork. ✓ marks those in both trees."
    :exploring(:real) =>
      "Ancestors and changes are real. CAPITALS weren't dug up, so aren't scored."
    :exploring(:guessed) =>
      "Ancestors and changes are guesses. CAPITALS weren't dug up, so aren't scored."
    :arranging if app.traced is some(part) => {
      "Tracing {part.name}: each 1 on the tree is a change. Press {Int(part) + 1} again to stop."
    }
    :arranging if app.game.is_winning() =>
      "Press f to finish, or keep looking for the real families."
    :arranging | :reading_help =>
      "↑↓ choose a fossil, and ← takes in its relatives. Enter picks the branch up."
  }
}

fn question_before_finishing(game: Game) -> Text {
  lack = match finds.lacking(game.finds, game.tree()).map(letter => letter.capital) {
    [] => ""
    [only] => " It lacks {only}."
    letters => " It lacks {letters[..letters.size - 1].join(", ")} and {letters[letters.size - 1]}."
  }

  if game.is_winning() {
    "This tree wins.{lack} Finish, and see the hidden history?"
  } else {
    "This tree would lose.{lack} Give up, and see the hidden history?"
  }
}
