import ./model
import ./reader { Sheet }
import ./samples { random_tree, tree_of }

fn drawn(text: Str, spacing: Int, look: fn([Side]) -> Look) -> List<Text> {
  var frame = Frame.new((width, 24))
  draw(edit frame, tree_of(text), Place { left: 0, top: 0, spacing }, look)
  frame.text().trim_end().lines().map(line => Text(line.trim_end()))
}

test "a tree has a row for each tip" {
  expect drawn("**ab*c*de", 1, _ => Look {}) == [
    "        ╭─────────┬────",
    "       ─┤         ╰────",
    "        ╰────┬─────────",
    "             ╰────┬────",
    "                  ╰────",
  ]
}

test "a branch can be heavy and marked, and the tips spread out" {
  lines = drawn("*a*bc", 2, route => {
    Look { is_heavy: route.first() == :lower, mark: if route == [:upper] { "2" } else { "" } }
  })

  expect lines == [
    "             ╭────2────",
    "            ─┤",
    "             │    ┏━━━━",
    "             ╰━━━━┫",
    "                  ┗━━━━",
  ]
}

test "a letter stands where a branch forks, and leaves room for its mark" {
  lines = drawn("**ab*cd", 1, route => {
    Look {
      mark: if route.size == 1 { "2" } else { "" },
      letter: if route == [:upper] { :b } else { none },
    }
  })

  expect lines[0] == "             ╭─2──B────" and lines[2] == "             ╰─2──┬────"
}

test "the tallest tree just fits" {
  lines = drawn("*a*b*c*d*e*f*g*h*i*j*kl", 1, _ => Look {})
  expect lines[0] == "─┬─────────────────────" and lines[11] == "                     ╰─"
}

// Marks each branch with the length of its route, makes the lower sisters heavy, and letters some
// of the forks.
fn check_reads_back(whole: Tree, spacing: Int) {
  var frame = Frame.new((width + 2, 23))
  draw(edit frame, whole, Place { left: 0, top: 0, spacing }, route => {
    Look {
      is_heavy: route.last() == :lower,
      mark: "{route.size % 10}",
      letter: Letter.all.get(route.size % 5),
    }
  })

  for position, id in model.tips(whole) {
    frame.put(width + 1, position * spacing, "{Char(u8('A' + id))}", Style {})
  }

  drawing = Sheet(frame).drawing(0, 22, 0, width)
  expect drawing.tree == whole
  for route in whole.routes() {
    limb =
      drawing.limbs.first_where(limb => limb.branch == whole.branch(route)) else panic("it's lost")
    expect limb.mark == "{route.size % 10}"
    has_letter = limb.branch is :fork(_, _) and route.size % 5 < 3
    expect limb.letter == if has_letter { model.letter(route.size % 5) } else { "" }
    expect limb.is_heavy is none or limb.is_heavy == (route.last() == :lower)
  }
}

test "any tree can be read back from its lines" (seed: u64) {
  check_reads_back(random_tree(fossil_count, seed), each(1, 2))
}

test "so can the tallest trees" {
  text = each("*a*b*c*d*e*f*g*h*i*j*kl", "***********abcdefghijkl", "*a**c**e**g**i**kljhfdb")
  check_reads_back(tree_of(text), each(1, 2))
}
