// Searching for ancestors in puzzle 1, from the keyboard.
import ./app { App }
import ./reader { Sheet }
import ./view

const down = "\x1b[B"
const left = "\x1b[D"

// The help has just been closed.
fn start() -> App { view.after("?\r") }

fn App.pressing(self, keys: Str) -> App { view.after(keys, self) }

fn App.pointing_at(self, name: Str) -> App {
  var next = @pressing(down)
  while next.game.fossils[next.cursor.fossil].name != name { next = next.pressing(down) }
  next
}

fn App.moving(self, name: Str, beside: Str) -> App {
  @pointing_at(name).pressing("\r").pointing_at(beside).pressing("\r")
}

// Draws the screen in each layout.
fn App.sheet(self) -> Sheet { view.sheet_of(self, (80, each(24, 35))) }

fn message(sheet: Sheet) -> Text { sheet.rest(sheet.find("q quit").0 - 1, 1) }

// Finds the ancestor of Abax and another fossil, and leaves the tree as it was.
fn App.trying(self, name: Str) -> App { @moving(name, beside: "Abax").pressing(left + "mu") }

test "the question names each found family that the tree lacks, and has room for all three" {
  with_root = start().pressing("hhhhm")
  (played, lack) = each(
    (with_root, ""),
    (with_root.trying("Fenopus"), " It lacks B."),
    (start().trying("Fenopus").pressing("hhhhm").trying("Dovodon"), " It lacks A and C."),
    (start().trying("Fenopus").trying("Dovodon").trying("Huxax"), " It lacks A, B and C."),
  )

  expect message(played.pressing("f").sheet())
    == "This tree would lose.{lack} Give up, and see the hidden history?"
}

test "the help explains searching, and all of it fits above the row of keys" {
  sheet = start().pressing("?").sheet()
  _ = sheet.find("m          Spend a dig to search for the selected fossils' real ancestor.")
  _ = sheet.find("a b c      Show a find and mark who descends from it, or put it away.")
  expect sheet.find("Finish, and see what really happened.").0 < sheet.find("Enter play  q quit").0
}
