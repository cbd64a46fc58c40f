import ./fossil { Fossils }
import ./model
import ./reader { Sheet }

// Returns the panel's rows below its headings, with one space between words.
fn panel_rows(sheet: Sheet) -> List<Text> {
  (row, column) = sheet.find("Hidden history")
  List.filled_by(4, at => sheet.rest(row - 1 + at, column).words().list().join(" "))
}

fn sum_for(whole: Tree, seen: Fossils) -> Text {
  changes = model.change_counts(whole, seen).sum()
  "{changes}×3 + {model.gap_lengths(whole, seen).sum()} = {model.points(whole, seen)}"
}

// Checks each score on the screen, and what's said about them.
pub fn check_scores(
  sheet: Sheet,
  own: Tree,
  real: Tree,
  proposed: Tree?,
  best: Tree?,
  seen: Fossils,
) {
  rows = panel_rows(sheet)
  expect rows[0] == "Your tree {sum_for(own, seen)}"
  expect rows[1] == "Hidden history {sum_for(real, seen)}"
  expect rows[2] == match (proposed, best) {
    (some(next), _) => "If dropped here {sum_for(next, seen)}"
    (none, some(better)) => "Best so far (g) {sum_for(better, seen)}"
    (none, none) => ""
  }

  behind = model.points(own, seen) - model.points(real, seen)
  expect rows[3] == match behind {
    0 => "Level with history: a winning tree"
    1 => "1 point too many"
    _ if behind > 0 => "{behind} points too many"
    else => "Ahead by {-behind}: a winning tree"
  }
}
