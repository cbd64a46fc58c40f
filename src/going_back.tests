// Going back to the best tree in puzzle 1, from the keyboard.
import ./keyboard { Scene, each_layout, escape, left, start }
import ./model { tips }

const starting_score = "19×3 +  25 =   82"
const went_back = "Back to your best tree."
const already_best = "This tree is already your best."

fn best_line(sum: Str) -> Text { "Best so far (g)  {sum}" }

test "the starting tree is the best so far, and g leaves nothing to undo" {
  size = each_layout()
  expect start().sheet(size).scores().own == starting_score
  expect start().sheet(size).scores().extra.is_empty()
  expect start().pressing("g").sheet(size).message() == already_best
  expect start().pressing("gu").sheet(size).message() == "There's no move to undo."
  expect start().pressing(left + "g").sheet(size).selected() == ["Abax", "Bryura", "Corites"]
}

fn worse() -> Scene { start().moving("Fenopus", beside: "Abax") }

test "g brings back the starting tree, and one undo takes that back" {
  size = each_layout()
  expect worse().sheet(size).scores().own == "19×3 +  28 =   85"
  expect worse().sheet(size).scores().extra == best_line(starting_score)

  back = worse().pressing(left + "g")
  sheet = back.sheet(size)
  expect sheet.listing().drawing.tree == start().app.game.tree()
    and sheet.scores().own == starting_score
  expect sheet.selected() == ["Fenopus"] and sheet.message() == went_back
  expect sheet.scores().extra.is_empty()

  expect back.pressing("u").sheet(size) == worse().sheet(size)
  expect back.pressing("uu").app.game.tree() == start().app.game.tree()
}

fn better() -> Scene { start().moving("Galella", beside: "Lumax") }

test "a tree that was undone can be the best" {
  size = each_layout()
  expect better().sheet(size).scores().own == "17×3 +  22 =   73"
  expect better().sheet(size).scores().extra.is_empty()

  undone = better().pressing("u").sheet(size)
  expect undone.scores().own == starting_score
  expect undone.scores().extra == best_line("17×3 +  22 =   73")

  back = better().pressing("ug").sheet(size)
  expect back.listing() == better().sheet(size).listing()
  expect back.scores().own == "17×3 +  22 =   73"
}

fn tied() -> Scene { start().moving("Corites", beside: "Galella") }

test "in a tie the best tree is the later one, the same way up" {
  size = each_layout()
  expect tied().sheet(size).scores().own == "20×3 +  22 =   82"
  expect tied().sheet(size).scores().extra.is_empty()

  swapped = tied().pressing("s")
  spoiled = swapped.moving("Lumax", beside: "Abax")
  expect spoiled.sheet(size).scores().own == "20×3 +  23 =   83"
  expect spoiled.sheet(size).scores().extra == best_line("20×3 +  22 =   82")

  back = spoiled.pressing("g").sheet(size).listing().drawing.tree
  expect back == swapped.app.game.tree() and tips(back) == [0, 1, 3, 4, 5, 2, 6, 7, 8, 9, 10, 11]
}

test "a tied tree that undo brings back is the later one" {
  back = tied().pressing("u").moving("Fenopus", beside: "Abax").pressing("g")
  expect back.app.game.tree() == start().app.game.tree()
}

test "a previewed drop doesn't count, and a held branch hides the line" {
  size = each_layout()
  previewed = start().pointing_at("Galella").pressing("\r").pointing_at("Lumax")
  expect previewed.sheet(size).scores().extra == "If dropped here  17×3 +  22 =   73"
  expect previewed.pressing(escape).sheet(size).scores().extra.is_empty()

  moved = previewed.pressing(escape).moving("Fenopus", beside: "Abax")
  expect moved.sheet(size).scores().extra == best_line(starting_score)

  holding = moved.pressing("\r")
  expect holding.sheet(size).scores().extra == "If dropped here  19×3 +  28 =   85"
  expect holding.pressing("g") == holding
  expect holding.pressing(escape).sheet(size).scores().extra == best_line(starting_score)
}

test "going back keeps the find that's showing, and the traced trait" {
  size = each_layout()
  searched = worse().pressing(left + "m3")
  expect searched.sheet(size).letters() == ["A: AF"]

  back = searched.pressing("g")
  sheet = back.sheet(size)
  expect sheet.listing().drawing.tree == start().app.game.tree()
    and sheet.scores().own == starting_score
  expect sheet.letters().is_empty() and sheet.marked() == "Abax Fenopus"
  expect sheet.portrait().title == "Ancestor A of 2" and back.app.traced == :eyes
}

fn winning() -> Scene {
  better()
    .moving("Iskites", beside: "Galella")
    .moving("Eldites", beside: "Jorites")
    .moving("Fenopus", beside: "Corites")
}

fn thrown_away() -> Scene {
  winning().moving("Lumax", beside: "Abax").moving("Huxax", beside: "Eldites")
}

test "the question is about the tree on screen, and going back first wins" {
  size = each_layout()
  expect winning().sheet(size).scores().own == "14×3 +  14 =   56"

  sheet = thrown_away().sheet(size)
  expect sheet.scores().own == "17×3 +  23 =   74"
  expect sheet.scores().extra == "Best so far (g)  14×3 +  14 =   56"
  _ = sheet.find("16 points too many")

  asked = thrown_away().pressing("f")
  expect asked.sheet(size).message().starts_with("This tree would lose.")
  expect asked.sheet(size).scores().extra.is_empty() and asked.pressing("g") == asked

  ending = asked.pressing("ngfy").sheet(size)
  _ = ending.find("You win!")
  expect ending.scores().own == "14×3 +  14 =   56"
}

test "there's no going back after the finish, and the next puzzle has its own best" {
  size = each_layout()
  lost = thrown_away().pressing("fy")
  _ = lost.sheet(size).find("History wins.")

  ended = lost.pressing(each("", "\t"))
  expect ended.sheet(size).scores().own == "17×3 +  23 =   74"
  expect ended.sheet(size).scores().extra.is_empty() and ended.pressing("g") == ended

  next = ended.pressing("n")
  expect next.sheet(size).scores().own == "21×3 +  21 =   84"
  expect next.sheet(size).scores().extra.is_empty()
  expect next.pressing("g").sheet(size).message() == already_best
}

// Checks that the line has `sum`, and that g brings back the tree of `had` with just that score.
fn check_offer(played: Scene, had: Scene, sum: Str) {
  size = each_layout()
  expect played.sheet(size).scores().extra == best_line(sum)

  back = played.pressing("g")
  expect back.app.game.tree() == had.app.game.tree() and back.sheet(size).scores().own == sum
  expect back.app.game.fossils() == played.app.game.fossils()
    and back.app.game.digs_left == played.app.game.digs_left
}

test "a dig scores the best tree again, and going back doesn't take the dig back" {
  check_offer(better().pressing("u").digging("Corites"), better(), "19×3 +  22 =   79")
}

test "a dig can make the best a tree that never was before" {
  tried = start().moving("Eldites", beside: "Corites")
  expect tried.app.game.score().points() == 83
  check_offer(tried.pressing("u").digging("Corites"), tried, tried.sheet().scores().own)
}

test "g doesn't go back to a tree that a dig has made worse" {
  tried = start().moving("Abax", beside: "Dovodon")
  expect tried.app.game.score().points() == 80
    and tried.digging("Fenopus").app.game.score().points() == 86
  check_offer(tried.digging("Fenopus"), start(), "20×3 +  25 =   85")

  sheet = tried.pressing("u").digging("Fenopus").pressing("g").sheet()
  expect sheet.scores().own == "20×3 +  25 =   85"
  expect sheet.message() == already_best and sheet.scores().extra.is_empty()
}

test "a dig can make the starting tree the best again" {
  played = start().moving("Abax", beside: "Dovodon").moving("Lumax", beside: "Bryura")
  expect played.sheet().scores().own.ends_with("=   85")
  expect played.sheet().scores().extra == best_line("18×3 +  26 =   80")

  dug = played.digging("Fenopus")
  expect dug.sheet().scores().own.ends_with("=   91")
  expect dug.sheet().scores().history.ends_with("=   61")
  check_offer(dug, start(), "20×3 +  25 =   85")
}
