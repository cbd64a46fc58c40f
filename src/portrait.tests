import ./cursor { Cursor }
import ./samples { fossils_of, tree_of }

fn drawn(fossils: Fossils, cursor: Cursor) -> List<Text> {
  var frame = Frame.new((page.columns, 7))
  draw(edit frame, Board { tree: tree_of("*a*bc"), fossils, cursor })
  frame.text().lines().first_items(5).map(line => Text(line.trim_end()))
}

test "a creature has every part that it was found with" {
  var fossils = fossils_of(layers: "115")
  for edit form in fossils[2].traits { form = some(:showy) }
  expect drawn(fossils, Cursor { fossil: 2 })[..3] == [
    `      \ \ | / / o°o°o`,
    "     ╭(@@@@@@@)╮╭───╮   found in layer 5",
    "  >══│ ) ) ) ) ╰╯   ├VV changes here:",
  ]
}

test "a fossil's unknown part is a question mark, but its ancestor's is worked out" {
  fossils = fossils_of("-?s", "143")
  expect drawn(fossils, Cursor { fossil: 1 })[1] == "     ╭────?────╮╭───╮   found in layer 4"
  expect drawn(fossils, Cursor { fossil: 1, climbed: 1 })[1]
    == "     ╭(@@@@@@@)╮╭───╮   lived by layer 3"
}
