import ./samples { tree_of }

fn drawn(text: Str, spacing: Int, look: fn([Side]) -> Look) -> List<Text> {
  var frame = Frame.new((width, 24))
  draw(edit frame, tree_of(text), Place { left: 0, top: 0, spacing }, look)
  frame.text().trim_end().lines().map(line => Text(line.trim_end()))
}

test "a tree has a row for each tip" {
  expect drawn("**ab*c*de", 1, _ => Look {}) == [
    "        ╭─────────┬────",
    "       ─┤         ╰────",
    "        ╰────┬─────────",
    "             ╰────┬────",
    "                  ╰────",
  ]
}

test "a branch can be heavy and marked, and the tips spread out" {
  lines = drawn("*a*bc", 2, route => {
    Look { is_heavy: route.first() == :lower, mark: if route == [:upper] { "2" } else { "" } }
  })

  expect lines == [
    "             ╭────2────",
    "            ─┤",
    "             │    ┏━━━━",
    "             ╰━━━━┫",
    "                  ┗━━━━",
  ]
}

test "the tallest tree just fits" {
  lines = drawn("*a*b*c*d*e*f*g*h*i*j*kl", 1, _ => Look {})
  expect lines[0] == "─┬─────────────────────" and lines[11] == "                     ╰─"
}
