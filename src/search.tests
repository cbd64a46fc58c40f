// Searching for ancestors in puzzle 1, from the keyboard.
import ./app { App }
import ./comparison
import ./keyboard { Scene, each_layout, left, start, up }
import ./reader { Sheet }

// Returns the panel's caption, and then the six traits in its portrait.
fn panel(sheet: Sheet) -> Text {
  creature = sheet.portrait()
  "{creature.title}, {creature.age}: {creature.words()}"
}

const ancestor_of_seven = "Ancestor A of 7, found in layer 2: none none none fins none none"
const the_seven = "Corites Eldites Galella Iskites Jorites Kelites Lumax"
const ancestor_of_three = "Ancestor B of 3, found in layer 4: none none none fins fork none"
const ancestor_of_two = "Ancestor A of 2, found in layer 4: coil long many fins none fang"

// Kelites and Lumax aren't a real family, so this finds A, the ancestor of seven.
fn false_family_searched() -> Scene { start().pressing(up + left + "m") }

test "a search for a family that isn't real finds a larger one, and changes nothing else" {
  size = each_layout()
  sheet = false_family_searched().sheet(size)
  expect sheet.message() == "Not a real family. You found their last common ancestor, A."
  expect sheet.digs() == "2 digs left" and panel(sheet) == ancestor_of_seven
  expect sheet.marked() == the_seven and sheet.letters().is_empty()
  expect sheet.scores().own == "19×3 +  25 =   82"
  expect sheet.scores().history == "14×3 +  16 =   58"

  before = start().pressing(up + left).sheet(size).listing()
  var unmarked = sheet.listing()
  for edit entry in unmarked.entries { entry.is_marked = false }
  expect unmarked == before
}

// The first ancestor is B, and A is showing again.
fn first_ancestor_found() -> Scene { false_family_searched().pressing(left + "m" + left + "ma") }

test "a search that would repeat a find is free, and a wider one finds the first ancestor" {
  size = each_layout()
  repeated = false_family_searched().pressing(left + "m")
  expect repeated.sheet(size).message() == "That would only find A again."
  expect repeated.app.game == false_family_searched().app.game and repeated.app.game.digs_left == 2

  sheet = repeated.pressing(left + "m").sheet(size)
  expect sheet.listing().entries.count(entry => entry.is_highlighted) == 6
  expect sheet.message() == "Not a real family. You found their last common ancestor, B."
  expect sheet.digs() == "1 dig left" and sheet.letters() == ["B: ABCDEFGHIJKL"]
  expect panel(sheet) == "Ancestor B of 12, found in layer 1: none none none fins none fang"
  expect sheet.listing().entries.all(entry => entry.is_marked)

  again = first_ancestor_found().sheet(size)
  expect panel(again) == ancestor_of_seven and again.marked() == the_seven
}

fn real_family_searched() -> Scene {
  start().moving("Fenopus", beside: "Abax").pressing(left + "m")
}

test "a real family's fork carries its letter, and its other ancestor is named as a guess" {
  size = each_layout()
  sheet = real_family_searched().sheet(size)
  expect sheet.message() == "A real family! You found its ancestor, A."
  expect panel(sheet) == ancestor_of_two and sheet.letters() == ["A: AF"]
  expect sheet.scores().own.ends_with("=   85")

  put_away = real_family_searched().pressing("a").sheet(size)
  expect put_away.marked().is_empty() and put_away.letters() == ["A: AF"]
  expect panel(put_away).starts_with("Ancestor of 2 (guess), lived by layer 4:")
}

test "the whole tree can't be picked up, but it's a real family that the tree doesn't lack" {
  size = each_layout()
  refused = start().pressing(left.repeat(4) + "\r")
  expect refused.sheet(size).message()
    == "That's the whole tree. Press → to choose a smaller branch."

  sheet = refused.pressing("m").sheet(size)
  expect sheet.message() == "A real family! You found its ancestor, A."
  expect sheet.listing().entries.count(entry => entry.is_marked) == 12
  expect refused.pressing("mf").sheet(size).message()
    == "This tree would lose. Give up, and see the hidden history?"
}

test "a letter follows its family through a swap, undos and another move" {
  size = each_layout()
  swapped = real_family_searched().pressing("as")
  expect swapped.sheet(size).letters() == ["A: AF"]

  undone = swapped.pressing("uua")
  sheet = undone.sheet(size)
  expect sheet.letters().is_empty() and sheet.digs() == "2 digs left"
  expect panel(sheet) == ancestor_of_two and sheet.marked() == "Abax Fenopus"
  expect undone.moving("Abax", beside: "Fenopus").sheet(size).letters() == ["A: AF"]
}

test "m needs a family and no branch held, and a, b and c need a find" {
  size = each_layout()
  refused = start().pressing("m")
  expect refused.sheet(size).message() == "Press ← to take in a family first."
  expect refused.pressing(each("a", "b", "c")) == refused

  holding = refused.pressing(left + "\r")
  expect holding.pressing("m") == holding and holding.app.game == start().app.game
}

test "with no digs left, d and m say so before any other reason" {
  size = each_layout()
  spent = first_ancestor_found().pointing_at("Corites").pressing("d")
  (name, keys) = each(("Fenopus", "d"), ("Fenopus", "m"), ("Lumax", left + "m"))
  sheet = spent.pointing_at(name).pressing(keys).sheet(size)
  expect sheet.message() == "There are no digs left." and sheet.digs() == "0 digs left"
  expect spent.app.showing == :a and panel(sheet) == ancestor_of_seven
}

// This tree has the family of B, and lacks that of A.
fn winning_with_a_family_missing() -> Scene {
  false_family_searched()
    .moving("Galella", beside: "Lumax")
    .moving("Iskites", beside: "Galella")
    .moving("Eldites", beside: "Jorites")
    .moving("Fenopus", beside: "Corites")
    .pointing_at("Lumax")
    .pressing(left + "m")
}

test "a tree that lacks a found family can still win" {
  size = each_layout()
  played = winning_with_a_family_missing()
  sheet = played.sheet(size)
  expect sheet.message() == "A real family! You found its ancestor, B."
  expect panel(sheet) == ancestor_of_three and sheet.marked() == "Galella Iskites Lumax"
  expect sheet.scores().own == "14×3 +  14 =   56"
  expect played.pressing("f").sheet(size).message()
    == "This tree wins. It lacks A. Finish, and see the hidden history?"

  ending = played.pressing("fy").sheet(size)
  _ = (ending.find("You win!"), ending.find("You found 1 of the 10 real families."))
  seen = played.app.game.fossils()
  expect comparison.drawing_under(ending, "Your tree", seen).letters() == ["B: GIL"]
  expect comparison.drawing_under(ending, "The hidden history", seen).letters()
    == ["A: CEGIJKL", "B: GIL"]
}

test "finds stay on the history in both of its views, and the next puzzle has none" {
  size = each_layout()
  revealed = winning_with_a_family_missing().pressing("fy\t")
  expect revealed.app.showing is none and revealed.sheet(size).marked().is_empty()

  at_a = revealed.pointing_at("Kelites").pressing(left + left)
  expect panel(at_a.sheet(size)) == "Ancestor of 7, lived in layer 2: none none none fins none none"
  expect at_a.pressing(each("", "r")).sheet(size).letters() == ["A: CEGIJKL", "B: GIL"]

  shown = at_a.pressing("rb")
  expect panel(shown.sheet(size)) == ancestor_of_three and shown.pressing("m") == shown

  next = shown.pressing("n")
  sheet = next.sheet(size)
  expect sheet.digs() == "3 digs left" and sheet.letters().is_empty() and sheet.marked().is_empty()
  expect next.app == App.new(2) and next.pressing("a") == next
}

// Finds the ancestor of Abax and another fossil, and leaves the tree as it was.
fn Scene.trying(self, name: Str) -> Scene { @moving(name, beside: "Abax").pressing(left + "mu") }

test "the question names each found family that the tree lacks, and has room for all three" {
  size = each_layout()
  with_root = start().pressing("hhhhm")
  (played, lack) = each(
    (with_root, ""),
    (with_root.trying("Fenopus"), " It lacks B."),
    (start().trying("Fenopus").pressing("hhhhm").trying("Dovodon"), " It lacks A and C."),
    (start().trying("Fenopus").trying("Dovodon").trying("Huxax"), " It lacks A, B and C."),
  )

  expect played.pressing("f").sheet(size).message()
    == "This tree would lose.{lack} Give up, and see the hidden history?"
}
