// Draws the scores, in the right of the panel.
import extra/tui { Frame, Style }
import ./game { Game }
import ./page
import ./score { Score, points_per_change }
import ./tree { Tree }

const left = 45

// `proposed` is the tree that the player is about to make, and `best` is the score that they can go
// back to.
pub fn draw(edit frame: Frame, game: Game, proposed: Tree?, best: Score?) {
  top = page.panel_top(frame)
  page.put_right(edit frame, page.columns - 1, top, "changes  gaps  score", page.muted)
  draw_score(edit frame, top + 1, "Your tree", game.score(), page.strong)
  draw_score(edit frame, top + 2, "Hidden history", game.target(), page.plain)
  if proposed is some(next) {
    draw_score(edit frame, top + 3, "If dropped here", score.of(next, game.fossils()), page.held)
  } else if best is some(total) {
    draw_score(edit frame, top + 3, "Best so far (g)", total, page.plain)
  }

  behind = game.score().points() - game.target().points()
  if game.is_winning() {
    standing = if behind == 0 { "Level with history" } else { "Ahead by {-behind}" }
    frame.put(left, top + 4, "{standing}: a winning tree", page.good)
  } else {
    frame.put(left, top + 4, "{behind.with_noun("point", "points")} too many", page.bad)
  }
}

fn draw_score(edit frame: Frame, row: Int, title: Str, total: Score, style: Style) {
  frame.put(left, row, title, style)
  sum = "{total.changes}×{points_per_change} + {padded(total.gaps)} = {padded(total.points()).pad_start(4)}"
  page.put_right(edit frame, page.columns - 1, row, sum, style)
}

fn padded(number: Int) -> Text { "{number}".pad_start(3) }
