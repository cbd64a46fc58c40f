import ./fossil { Fossils }
import ./model
import ./reader { Sheet }

// Leaves one space between words.
fn squeezed(row: Str) -> Text { row.words().list().join(" ") }

fn sum_for(whole: Tree, seen: Fossils) -> Text {
  changes = model.change_counts(whole, seen).sum()
  "{changes}×3 + {model.gap_lengths(whole, seen).sum()} = {model.points(whole, seen)}"
}

// Checks each score on the screen, and what's said about them.
pub fn check_scores(
  sheet: Sheet,
  own: Tree,
  real: Tree,
  proposed: Tree?,
  best: Tree?,
  seen: Fossils,
) {
  shown = sheet.scores()
  expect squeezed(shown.own) == sum_for(own, seen)
  expect squeezed(shown.history) == sum_for(real, seen)
  expect squeezed(shown.extra) == match (proposed, best) {
    (some(next), _) => "If dropped here {sum_for(next, seen)}"
    (none, some(better)) => "Best so far (g) {sum_for(better, seen)}"
    (none, none) => ""
  }

  behind = model.points(own, seen) - model.points(real, seen)
  expect shown.standing == match behind {
    0 => "Level with history: a winning tree"
    1 => "1 point too many"
    _ if behind > 0 => "{behind} points too many"
    else => "Ahead by {-behind}: a winning tree"
  }
}
