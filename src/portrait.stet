// Draws the selected creature or a find from its traits, with a caption, in the left of the panel.
import extra/tui { Frame }
import ./ancestry { Ancestry }
import ./board { Board }
import ./finds { Find, Letter }
import ./fossil { Form, Trait }
import ./page
import ./tree { Side }

const caption_column = 24

// The body faces right, and its parts are drawn over it.
const body = ["", "     ╭─────────╮╭───╮", "     │ ) ) ) ) ╰╯   │", "     ╰──────────────╯"]

data Art { column: Int, row: Int, plain: Str, showy: Str }

table art(part: Trait) -> Art {
  :shell  => Art { column: 6, row: 1, plain: "▄▆█████▆▄", showy: "(@@@@@@@)" }
  :spines => Art { column: 6, row: 0, plain: " ^ ^ ^ ^ ", showy: `\ \ | / /` }
  :eyes   => Art { column: 16, row: 0, plain: " O O ", showy: "o°o°o" }
  :legs   => Art { column: 7, row: 4, plain: "╙╴ ╙╴ ╙╴ ╙╴", showy: `/_/    /_/ ` }
  :tail   => Art { column: 1, row: 2, plain: "~~~~", showy: " >══" }
  :jaws   => Art { column: 20, row: 2, plain: "├=>", showy: "├VV" }
}

// A fossil is drawn as it was found, and an ancestor as the board's account says that it was.
pub fn draw(edit frame: Frame, shown: Board) {
  route = shown.cursor.route(shown.tree)
  branch = shown.tree.branch(route)
  ancestry = shown.ancestry()
  draw_creature(edit frame, caption(route, shown, ancestry), part => {
    if branch is :tip(id) { shown.form(id, part) } else { some(ancestry.form(route, part)) }
  })
}

// `has_key` says whether the key that puts it away works just now.
pub fn draw_find(edit frame: Frame, find: Find, letter: Letter, has_key: Bool) {
  var lines: List<Text> = [
    "Ancestor {letter.capital} of {find.family.count(belongs => belongs)}",
    "found in layer {find.ancestor.layer}",
    "{page.family_mark} marks its family",
  ]

  if has_key { lines.push("Press {letter.key} to put away") }
  draw_creature(edit frame, lines, part => some(find.ancestor.forms[Int(part)]))
}

fn draw_creature(edit frame: Frame, lines: [Text], form: fn(Trait) -> Form?) {
  top = page.panel_top(frame)
  for row, line in body { frame.put(0, top + row, line, page.plain) }
  for part in Trait.all { draw_part(edit frame, top, art(part), form(part)) }
  for row, line in lines {
    frame.put(caption_column, top + row, line, if row == 0 { page.strong } else { page.plain })
  }
}

fn draw_part(edit frame: Frame, top: Int, picture: Art, form: Form?) {
  (column, row) = (picture.column, top + picture.row)
  match form {
    none => frame.put(column + picture.plain.char_count() / 2, row, "?", page.strong)
    some(:absent) => {}
    some(:plain) => frame.put(column, row, picture.plain, page.form_style(:plain))
    some(:showy) => frame.put(column, row, picture.showy, page.form_style(:showy))
  }
}

fn caption(route: [Side], shown: Board, ancestry: Ancestry) -> List<Text> {
  (branch, layer) = (shown.tree.branch(route), ancestry.layer(route))
  ancestor = "Ancestor of {branch.fossils().size}"
  var lines: List<Text> = match shown.account {
    _ if branch is :tip(id) => [shown.fossils[id].name, "found in layer {layer}"]
    :own if shown.letter_at(route) is none => [ancestor, "lived by layer {layer}"]
    // At a lettered fork or on the hidden history, it would otherwise be taken for the creature
    // that really lived.
    :own | :guessed(_) => ["{ancestor} (guess)", "lived by layer {layer}"]
    :real(_) => [ancestor, "lived in layer {layer}"]
  }

  changed = ancestry.changed(route)
  if not changed.is_empty() { lines.push("changes here:") }
  for parts in changed.chunks(3) { lines.push(parts.map(part => part.name).join(", ")) }
  lines
}
