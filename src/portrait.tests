import ./account { Account }
import ./ancestry { Ancestry }
import ./cursor { Cursor }
import ./fossil { Fossils }
import ./model
import ./reader { Sheet }
import ./samples { fossils_of, random_fossils, random_tree, tree_of }

fn drawn(fossils: Fossils, cursor: Cursor) -> List<Text> {
  var frame = Frame.new((page.columns, 7))
  draw(edit frame, Board { account: Account.own(tree_of("*a*bc"), fossils), cursor })
  frame.text().lines().first_items(5).map(line => Text(line.trim_end()))
}

test "a creature has every part that it was found with" {
  var fossils = fossils_of(layers: "115")
  for edit form in fossils[2].traits { form = some(:showy) }
  expect drawn(fossils, Cursor { fossil: 2 })[..3] == [
    `      \ \ | / / o°o°o`,
    "     ╭(@@@@@@@)╮╭───╮   found in layer 5",
    "  >══│ ) ) ) ) ╰╯   ├VV changes here:",
  ]
}

test "a plain part is drawn where the showy one would be, and an absent one leaves no mark" {
  var fossils = fossils_of(layers: "115")
  fossils[2].traits[Int(Trait.eyes)] = some(:plain)
  expect drawn(fossils, Cursor { fossil: 2 })[..3] == [
    "                 O O",
    "     ╭─────────╮╭───╮   found in layer 5",
    "     │ ) ) ) ) ╰╯   │   changes here:",
  ]
}

test "a fossil's unknown part is a question mark, but its ancestor's is worked out" {
  fossils = fossils_of("-?s", "143")
  expect drawn(fossils, Cursor { fossil: 1 })[1] == "     ╭────?────╮╭───╮   found in layer 4"
  expect drawn(fossils, Cursor { fossil: 1, climbed: 1 })[1]
    == "     ╭(@@@@@@@)╮╭───╮   lived by layer 3"
}

fn sheet_of(shown: Board) -> Sheet {
  var frame = Frame.new((page.columns, 7))
  draw(edit frame, shown)
  Sheet(frame)
}

fn picture_of(shown: Board) -> List<Text> {
  sheet = sheet_of(shown)
  List.filled_by(5, row => sheet.text(row, 0, 24))
}

fn board_with(part: Trait, form: Form?) -> Board {
  var fossils = fossils_of()
  fossils[0].traits[Int(part)] = form
  Board { account: Account.own(tree_of("*ab"), fossils), cursor: Cursor { fossil: 0 } }
}

test "each form of each trait looks different, and so does an unknown one" {
  forms: List<Form?> = [none, some(:plain), some(:showy)]
  pictures = Trait.all.flat_map(part => forms.map(form => picture_of(board_with(part, form))))
  expect Set.of(pictures + [picture_of(board_with(:shell, :absent))]).size == 19
}

test "a revealed trait is drawn as it really was" (part: Trait, form: Form) {
  real = board_with(part, form)
  seen = board_with(part, none).account.seen
  revealed = Account.guessed(real.account.tree, seen, real.account.seen)
  expect picture_of(Board { ..real, account: revealed }) == picture_of(real)
}

test "the caption names the selected branch, its age and its changes" (
  seed: u64,
  id: tree.FossilId,
) {
  (whole, fossils) = (random_tree(tree.fossil_count, seed), random_fossils(seed))
  for climbed in 0..=Cursor { fossil: id }.route(whole).size {
    cursor = Cursor { fossil: id, climbed }
    sheet = sheet_of(Board { account: Account.own(whole, fossils), cursor })
    lines = List.filled_by(5, row => sheet.rest(row, 24))
    ids = model.tips(whole.branch(cursor.route(whole)))
    layer = ids.map(other => fossils[other].layer).sorted()[0]
    expect lines[0] == if climbed == 0 { fossils[id].name } else { "Ancestor of {ids.size}" }
    expect lines[1] == "{if climbed == 0 { "found in" } else { "lived by" }} layer {layer}"

    changed = Ancestry.guessed(whole, fossils).changed(cursor.route(whole))
    expect Trait.all.filter(part => lines[3..].any(line => line.contains(part.name))) == changed
  }
}
