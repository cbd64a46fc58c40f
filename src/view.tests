import extra/tui { Style }
import ./fossil { Trait }
import ./game
import ./keyboard {
  after, down, each_layout, escape, left, render, right, screen_of, sheet_of, start, up,
}
import ./reader { Sheet }
import ./score
import ./tree

fn first_puzzle() -> App { App.new(1) }

fn selected(app: App) -> List<Int> {
  app.shown_tree().branch(app.selected_route()).fossils().map(id => Int(id))
}

// The reader finds things by their headings, so this is the test that says where they are.
test "the board shows the tree, the traits, the gaps and what each costs" {
  screen = screen_of(first_puzzle())
  expect screen.lines()[2..16].map(line => Text(line.trim_end())) == [
    " Your tree                      shell spines eyes legs tail jaws 1 2 3 4 5 6 7 8",
    "        ╭────┬━━━━1━━━━▸Abax    dome  long   many fins none fang · · ░░● · · · ·",
    "   ╭─3──┤    ╰────┬─1── Bryura  none  long   pair fins none fang · ░░● · · · · ·",
    "   │    │         ╰──── Corites none  ?      many ?    ?    fang · · ░░░░░░● · ·",
    "   │    ╰────┬────1──── Dovodon none  long   many fins fork fang · ● · · · · · ·",
    "  ─┤         ╰─2──┬─1── Eldites none  none   pair feet none fang · ░░░░░░░░░░● ·",
    "   │              ╰─1── Fenopus coil  ?      ?    fins none fang · · · · · · ● ·",
    "   │    ╭────┬────1──── Galella none  ?      none ?    fork ?    · ░░░░░░░░░░░░●",
    "   ╰─1──┤    ╰────┬─1── Huxax   ?     ?      pair fins none none · ● · · · · · ·",
    "        │         ╰──── Iskites none  ?      ?    fins fork none · ░░░░░░░░● · ·",
    "        ╰────┬────1──── Jorites none  none   pair feet ?    ?    · · · · ░░░░● ·",
    "             ╰─1──┬─2── Kelites coil  none   pair fins none none · ░░░░░░● · · ·",
    "                  ╰─2── Lumax   dome  short  none fins fork none · · · · ● · · ·",
    "                        changes 4     3      5    2    4    1    gaps 25",
  ]
  expect screen.lines()[18].trim_end().ends_with("Your tree        19×3 +  25 =   82")
  expect screen.lines()[19].trim_end().ends_with("Hidden history   14×3 +  16 =   58")
  expect screen.lines()[21].contains("24 points too many")
  expect screen.lines()[22].starts_with(" ↑↓ choose a fossil")
  expect screen.lines()[23].contains("q quit")
}

test "a screen of any size is drawn whole, or asks for more room" (columns: u8, rows: u8) {
  screen = screen_of(first_puzzle(), (Int(columns), Int(rows)))
  fits = columns >= 80 and rows >= 24
  expect first_puzzle().game.fossils().all(found => screen.contains(found.name)) == fits
  if not fits and columns >= 20 and rows >= 5 { expect screen.contains("Make the terminal") }
}

test "in a game that's under way, q right behind a resize goes by the new size" {
  sizes = [(0, 0), (1, 1), (79, 24), (80, 23), (80, 24), (100, 40)]
  (before, (columns, rows)) = (each(sizes), each(sizes))
  var app = after("s"), session = ui.Session.new(before)
  _ = render(edit session, edit app)
  session.resize((columns, rows))
  session.send_keys("q")
  _ = render(edit session, edit app)
  expect session.has_quit() == (columns < 80 or rows < 24)
}

test "the arrows choose a fossil, and then more or fewer of its relatives" {
  expect selected(after(down)) == [1] and selected(after(up)) == [11]
  expect selected(after(down + left)) == [1, 2] and selected(after("jhh")) == [0, 1, 2]
  expect selected(after(down + left + left + right)) == [1, 2] and selected(after("ll")) == [0]
  expect selected(after("hhhhhhhh")).size == 12
}

test "a dropped branch becomes the sister of the selection, and scores what was promised" {
  holding = after("jh\rjj")
  moved = after("jh\rjj\r")
  expect holding.game == first_puzzle().game and selected(holding) == [4]
  expect moved.game.tree().families().has([1, 2, 4]) and selected(moved) == [1, 2]
  expect holding.tree_after_drop() == moved.game.tree()

  expect sheet_of(holding).scores().extra == "If dropped here  {sheet_of(moved).scores().own}"
}

test "a branch that's dropped on the whole tree goes below it, and u selects just one fossil" {
  holding = start().pointing_at("Kelites").pressing(left + "\r" + left.repeat(3))
  expect holding.sheet().scores().extra == "If dropped here  19×3 +  28 =   85"

  dropped = holding.pressing("\r")
  expect dropped.sheet().scores().own == "19×3 +  28 =   85"
  expect dropped.sheet().listing().drawing.tree is :fork(upper, lower)
    and upper.fossils() == [0, 1, 2, 3, 4, 5, 6, 7, 8, 9]
    and lower.fossils() == [10, 11]

  undone = dropped.pressing("u").sheet()
  expect undone.scores().own == "19×3 +  25 =   82" and undone.selected() == ["Kelites"]
}

test "a branch that's put back, or dropped where it was, changes nothing" {
  expect after(each("j\rjj" + escape, "j\r\r", "j\rh\r")).game == first_puzzle().game
}

test "the whole tree can't be picked up" {
  app = after("hhhhh\r")
  expect app.mode is :arranging and screen_of(app).contains("That's the whole tree.")
}

test "s swaps sisters, and u takes that back" {
  expect after("s").game.tree().fossils()[..3] == [1, 2, 0]
  expect after("s").game.score() == first_puzzle().game.score()
  expect after("su").game
    == game.having_tried(first_puzzle().game, [after("s").game.tree(), first_puzzle().game.tree()])
  expect screen_of(after("u")).contains("There's no move to undo.")
}

// Returns the traits on a fossil's row.
fn words_of(name: Str, sheet: Sheet) -> Text {
  row = sheet.listing().entries.first_where(entry => entry.name == name) else panic("it's missing")
  row.words.join(" ")
}

test "d fills in a fossil, or says why it can't" {
  expect screen_of(after("d")).contains("Abax is already complete.")
  dug = sheet_of(after("jjd"))
  expect not words_of("Corites", dug).contains("?") and dug.digs() == "2 digs left"
  expect dug.message().starts_with("You found a whole Corites!")
  expect screen_of(after("jjdjjjdjdjd")).contains("There are no digs left.")
}

test "with a family selected, d fills in and selects just the fossil that ▸ points at" {
  family = start().pointing_at("Corites").pressing(left + left)
  _ = family.sheet().find("Ancestor of 3")

  sheet = family.pressing("d").sheet()
  var expected = family.sheet().listing().entries.map(entry => entry.words.join(" "))
  expected[2] = "none none many feet none fang"
  expect sheet.listing().entries.map(entry => entry.words.join(" ")) == expected
  expect sheet.selected() == ["Corites"] and sheet.digs() == "2 digs left"
  expect sheet.scores().own == "21×3 +  25 =   88" and sheet.scores().history.ends_with("=   58")
}

test "with no digs left, d on a complete fossil doesn't tell the player to dig elsewhere" {
  spent = sheet_of(after("jjdjjjdjdd"))
  expect spent.digs() == "0 digs left" and spent.message() == "There are no digs left."
}

fn marked_changes(app: App) -> Int { sheet_of(app).listing().marked_changes() }

test "the branches are marked with every change, or with just one trait's" {
  expect marked_changes(first_puzzle()) == 19
  expect marked_changes(after("3")) == 5 and marked_changes(after("36")) == 1
  expect marked_changes(after("33")) == 19
}

test "the traced trait is named, with the key that stops it" {
  sheet = sheet_of(after("3"))
  headings = Trait.all.map(part => sheet.find(part.name))
  expect headings.filter(((row, column)) => sheet.at(row, column).style.reverse) == [headings[2]]
  expect sheet.message() == "Tracing eyes: each 1 on the tree is a change. Press 3 again to stop."
}

test "f asks first, and the history stays hidden until y" {
  expect screen_of(after("f")).contains("This tree would lose.")
  expect after("f").game.revealed() is none
  expect after(each("fn", "f" + escape, "y")) == first_puzzle()
}

test "both questions stand out in bold magenta" {
  sheet = sheet_of(after(each("f", "sq")))
  (row, column) = sheet.find(sheet.message())
  expect sheet.at(row, column).style == Style { color: :magenta, bold: true }
}

test "a tree that scores worse than the history loses, and can't be changed after that" {
  screen = screen_of(after("fy"))
  expect screen.contains("History wins.") and screen.contains("The hidden history")
  expect after("fyjjdsu\rj\r").game == after("fy").game
}

test "Tab and r put the history on the board, with the traits that digs would have shown" {
  sheet = sheet_of(after("fy\tr"))
  listing = sheet.listing()
  expect listing.heading == "The hidden history"
  expect not listing.entries.any(entry => entry.words.has("?"))
  expect listing.marked_changes() == first_puzzle().game.target().changes

  (dug, revealed) = (words_of("Corites", sheet_of(after("jjd"))), words_of("Corites", sheet))
  expect revealed.lower_ascii() == dug and revealed != dug
  expect screen_of(after("fy\thhh\t")) == screen_of(after("fy"))
}

test "n starts the next puzzle afresh" { expect after("jjd1fyn") == App.new(2) }

test "the last puzzle is followed by puzzle 0" {
  last = start(u64.max_value())
  expect last.sheet().scores().own == "21×3 +  36 =   99"
  expect last.sheet().scores().history.ends_with("=   59")

  next = last.pressing("fyn").sheet()
  _ = next.find("Puzzle 0 ")
  expect next.scores().own == "20×3 +  17 =   77" and next.scores().history.ends_with("=   57")
}

// Returns the keys that take the cursor to a branch.
fn keys_to(app: App, route: [tree.Side]) -> Text {
  var walker = app, keys = ""
  held = if app.held_route() is some(from) { app.game.tree().branch(from).fossils() } else { [] }
  goal = app.game.tree().branch(route).fossils().filter(id => not held.has(id))[0]
  loop {
    walker.act(:down)
    keys.add("j")
    if walker.cursor.fossil == goal { break }
  }

  keys + "h".repeat(walker.selected_route().size - route.size)
}

// Returns the keys for the move that lowers the score most.
fn best_move(app: App) -> Text {
  whole = app.game.tree()
  moves = whole.routes().flat_map(from => {
    whole.routes().filter(to => not tree.is_within(to, from)).map(to => (from, to))
  })

  (from, to) = moves.min_by(((a, b)) => score.of(whole.moved(a, b), app.game.fossils()).points())
    else panic("there's always a move")

  pick_up = keys_to(app, from) + "\r"
  pick_up + keys_to(after(pick_up, app), to) + "\r"
}

test "a puzzle can be won from the keyboard" {
  var app = after("jjd")
  for _ in 0..10 {
    if not app.game.is_winning() { app = after(best_move(app), app) }
  }

  expect screen_of(after("f", app)).contains("This tree wins.")
  ending = screen_of(after("fy", app))
  expect ending.contains("You win!") and ending.contains("You found 1 of the 10 real families.")
  expect ending.count("✓") == 3  // One is on each tree, and one is in the message.
}

test "? shows the rules, and leaves the game as it was" {
  expect screen_of(after("?")).contains("A tie wins.")
  expect after(each("?\r", "??", "?jdsf ")) == first_puzzle()
}

test "the help explains m, the finds and g, and fits between the title and the row of keys" {
  sheet = sheet_of(after("?"), each_layout())
  _ = sheet.find("m          Spend a dig to search for the selected fossils' real ancestor.")
  _ = sheet.find("a b c      Show a find and mark who descends from it, or put it away.")
  _ = sheet.find("g          Go back to your best tree so far, the one that scores lowest.")
  expect sheet.find("Branches and Missing Fossils").0 < sheet.find("Twelve fossils").0
  expect sheet.find("Finish, and see what really happened.").0 < sheet.find("Enter play  q quit").0
}

test "the last row has room for every key" {
  expect sheet_of(after(each("", "?", "\r", "f", "fy", "fy\t", "fy\tr")))
    .legend()
    .contains("q quit")
}
