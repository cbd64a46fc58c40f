// A Session runs the view with no terminal.

const first_puzzle = App.new(1)

fn render(edit session: ui.Session, edit app: App) -> Frame {
  session.render((edit provider) => with ui.View = edit provider { show(edit app) })
}

fn screen_of(take app: App, size: (Int, Int) = (80, 24)) -> Text {
  var session = ui.Session.new(size)
  render(edit session, edit app).text()
}

test "the board shows the tree, the traits, the gaps and what each costs" {
  screen = screen_of(first_puzzle)
  expect screen.lines()[2..16].map(line => Text(line.trim_end())) == [
    "                                shell spines eyes legs tail jaws 1 2 3 4 5 6 7 8",
    "        ╭────┬───────── Abax    dome  long   many fins none fang · · ░░● · · · ·",
    "   ╭────┤    ╰────┬──── Bryura  none  long   pair fins none fang · ░░● · · · · ·",
    "   │    │         ╰──── Corites none  ?      many ?    ?    fang · · ░░░░░░● · ·",
    "   │    ╰────┬───────── Dovodon none  long   many fins fork fang · ● · · · · · ·",
    "  ─┤         ╰────┬──── Eldites none  none   pair feet none fang · ░░░░░░░░░░● ·",
    "   │              ╰──── Fenopus coil  ?      ?    fins none fang · · · · · · ● ·",
    "   │    ╭────┬───────── Galella none  ?      none ?    fork ?    · ░░░░░░░░░░░░●",
    "   ╰────┤    ╰────┬──── Huxax   ?     ?      pair fins none none · ● · · · · · ·",
    "        │         ╰──── Iskites none  ?      ?    fins fork none · ░░░░░░░░● · ·",
    "        ╰────┬───────── Jorites none  none   pair feet ?    ?    · · · · ░░░░● ·",
    "             ╰────┬──── Kelites coil  none   pair fins none none · ░░░░░░● · · ·",
    "                  ╰──── Lumax   dome  short  none fins fork none · · · · ● · · ·",
    "                        changes 4     3      5    2    4    1    gaps 25",
  ]
  expect screen.contains("Your tree         19×3 +  25 =   82")
  expect screen.contains("Hidden history    14×3 +  16 =   58")
  expect screen.contains("24 points too many")
}

test "a screen of any size is drawn whole, or asks for more room" (columns: u8, rows: u8) {
  screen = screen_of(first_puzzle, (Int(columns), Int(rows)))
  fits = columns >= 80 and rows >= 24
  expect first_puzzle.game.fossils.all(found => screen.contains(found.name)) == fits
  if not fits and columns >= 20 and rows >= 5 { expect screen.contains("Make the terminal") }
}
