// Draws the selected creature or a find from its traits, with a caption, in the left of the panel.
import extra/tui { Frame }
import ./board { Board }
import ./finds { Find, Letter }
import ./fossil { Form, Trait }
import ./page
import ./tree { Side }

const caption_column = 24

// The body faces right, and its parts are drawn over it.
const body = ["", "     ╭─────────╮╭───╮", "     │ ) ) ) ) ╰╯   │", "     ╰──────────────╯"]

data Art { column: Int, row: Int, plain: Str, showy: Str }

table art(part: Trait) -> Art {
  :shell  => Art { column: 6, row: 1, plain: "▄▆█████▆▄", showy: "(@@@@@@@)" }
  :spines => Art { column: 6, row: 0, plain: " ^ ^ ^ ^ ", showy: `\ \ | / /` }
  :eyes   => Art { column: 16, row: 0, plain: " O O ", showy: "o°o°o" }
  :legs   => Art { column: 7, row: 4, plain: "╙╴ ╙╴ ╙╴ ╙╴", showy: `/_/    /_/ ` }
  :tail   => Art { column: 1, row: 2, plain: "~~~~", showy: " >══" }
  :jaws   => Art { column: 20, row: 2, plain: "├=>", showy: "├VV" }
}

// A fossil is drawn as it was found, and an ancestor as the board's account says that it was.
pub fn draw(edit frame: Frame, shown: Board) {
  account = shown.account
  route = shown.cursor.route(account.tree)
  branch = account.tree.branch(route)
  draw_creature(edit frame, caption(route, shown), part => match branch {
    :tip(id) => account.revealed[id].form(part)
    :fork(_, _) => some(account.ancestry.form(route, part))
  })
}

// `has_key` says whether the key that puts it away works just now.
pub fn draw_find(edit frame: Frame, find: Find, letter: Letter, has_key: Bool) {
  var lines: List<Text> = [
    "Ancestor {letter.capital} of {find.family.count(belongs => belongs)}",
    "found in layer {find.ancestor.layer}",
    "{page.family_mark} marks its family",
  ]

  if has_key { lines.push("Press {letter.key} to put away") }
  draw_creature(edit frame, lines, part => some(find.ancestor.forms[Int(part)]))
}

fn draw_creature(edit frame: Frame, lines: [Text], form: fn(Trait) -> Form?) {
  top = page.panel_top(frame)
  for row, line in body { frame.put(0, top + row, line, page.plain) }
  for part in Trait.all { draw_part(edit frame, top, art(part), form(part)) }
  for row, line in lines {
    frame.put(caption_column, top + row, line, if row == 0 { page.strong } else { page.plain })
  }
}

fn draw_part(edit frame: Frame, top: Int, picture: Art, form: Form?) {
  (column, row) = (picture.column, top + picture.row)
  match form {
    none => frame.put(column + picture.plain.char_count() / 2, row, "?", page.strong)
    some(:absent) => {}
    some(:plain) => frame.put(column, row, picture.plain, page.form_style(:plain))
    some(:showy) => frame.put(column, row, picture.showy, page.form_style(:showy))
  }
}

fn caption(route: [Side], shown: Board) -> List<Text> {
  account = shown.account
  (branch, layer) = (account.tree.branch(route), account.ancestry.layer(route))
  var lines: List<Text> = if branch is :tip(id) {
    [account.seen[id].name, "found in layer {layer}"]
  } else {
    note = if says_guess(route, shown) { " (guess)" } else { "" }
    ["Ancestor of {branch.fossils().size}{note}", "{account.dating} layer {layer}"]
  }

  changed = account.ancestry.changed(route)
  if not changed.is_empty() { lines.push("changes here:") }
  for parts in changed.chunks(3) { lines.push(parts.map(part => part.name).join(", ")) }
  lines
}

fn says_guess(route: [Side], shown: Board) -> Bool {
  match shown.account.warning {
    :no_forks => false
    :lettered_forks => shown.letter_at(route) is not none
    :all_forks => true
  }
}
