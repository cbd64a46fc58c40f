import ./app
import ./keyboard { after, each_layout, screen_of, sheet_of }
import ./model { Ancestor }
import ./reader { Drawing, Sheet }
import ./samples { random_tree }
import ./scoreboard
import ./fossil { Fossils }

// Reads the tree under a heading, and checks its fossils' names and layers.
pub fn drawing_under(sheet: Sheet, heading: Str, seen: Fossils) -> Drawing {
  (top, left) = sheet.find(heading)
  drawing = sheet.drawing(top + 1, sheet.find("─".repeat(80)).0 - 1, left - 1, 23)
  for label in drawing.labels {
    words = sheet.text(label.row, label.column, 12).words().list().join(" ")
    expect words == "{seen[label.id].name} {seen[label.id].layer}"
  }

  drawing
}

// Checks that the ending shows these two trees, ticks what they share, letters the families of
// `searched` and names the winner.
pub fn check_ending(sheet: Sheet, own: Tree, real: Tree, seen: Fossils, searched: [Ancestor] = []) {
  mine = drawing_under(sheet, "Your tree", seen)
  hidden = drawing_under(sheet, "The hidden history", seen)
  expect mine.tree == own
  expect model.family_list(hidden.tree) == model.family_list(real)

  found = model.family_list(own).filter(family => model.family_list(real).has(family))
  for limb in mine.limbs + hidden.limbs {
    expect limb.mark == if found.has(model.tips(limb.branch).sorted()) { "✓" } else { "" }
    expect limb.letter == model.letter_for(limb.branch, searched)
  }

  top = sheet.find("changes  gaps  score").0
  wins = model.points(own, seen) <= model.points(real, seen)
  tally = if found.size == 10 { "all" } else { "{found.size} of the" }
  expect sheet.text(top, 0, 40).trim() == if wins { "You win!" } else { "History wins." }
  expect sheet.text(top + 2, 0, 40).contains(if wins { "as well as" } else { "better than your" })
  expect sheet.text(top + 4, 0, 40).trim() == "You found {tally} 10 real families."
}

// Finishes a puzzle with this tree, and checks that all who judge it agree.
fn check_finish(start: Game, own: Tree) {
  (real, seen) = (game.secret_of(start).tree, start.fossils())
  wins = model.points(own, seen) <= model.points(real, seen)
  playing = app.playing(game.with_tree(start, own))
  expect screen_of(playing).contains("Press f to finish") == wins
  expect screen_of(after("f", playing)).contains("This tree wins.") == wins

  sheet = sheet_of(after("fy", playing), each_layout())
  check_ending(sheet, own, real, seen)
  scoreboard.check_scores(sheet, own, real, proposed: none, best: none, seen: seen)
}

test "the ending shows any tree beside the real history" (number: u64, seed: u64) {
  check_finish(Game.new(number), random_tree(tree.fossil_count, seed))
}

test "on the ending, my fossils keep the rows that they had on the board" (seed: u64) {
  playing = app.playing(game.with_tree(Game.new(1), random_tree(tree.fossil_count, seed)))
  size = each_layout()
  ending = drawing_under(sheet_of(after("fy", playing), size), "Your tree", playing.game.fossils())
  expect ending.labels == sheet_of(playing, size).listing().drawing.labels
}

test "a point ahead wins, a tie wins, and a point behind loses" {
  start = Game.new(3)
  real = game.secret_of(start).tree
  points = model.points(real, start.fossils()) + each(-1, 0, 1)
  own = model.neighbors(real).first_where(other => {
    model.points(other, start.fossils()) == points
      and model.family_list(other) != model.family_list(real)
  })

  check_finish(start, own else panic("no tree nearby scores {points}"))
}

test "the history's own tree wins with all of the families, and both are drawn the same way up" {
  start = Game.new(1)
  own = game.secret_of(start).tree.swapped([])
  check_finish(start, own)

  sheet = sheet_of(after("fy", app.playing(game.with_tree(start, own))))
  expect drawing_under(sheet, "The hidden history", start.fossils()).tree == own
}
