// Draws a tree with its root on the left, and its tips in a column on the right.
import extra/tui { Frame, Style }
import ./finds { Letter }
import ./tree { Side, Tree, fossil_count }

// This fits the tallest tree, with a cell between each fork and the next.
pub const width = 2 * (fossil_count - 1) + 1

const widest_step = 5

// How to draw one branch. `mark` is a character to put on it, or is empty. A `letter` goes where
// it forks, since the line may only have room for the mark.
pub data Look {
  style: Style = Style {},
  is_heavy: Bool = false,
  mark: Text = "",
  letter: Letter? = none,
}

// The top left cell, and the number of rows from each tip to the next.
pub data Place { left: Int, top: Int, spacing: Int }

pub fn Place.row(self, position: Int) -> Int { @top + position * @spacing }

table Stroke  | light: Str | heavy: Str {
  across      | "─"        | "━"
  down        | "│"        | "┃"
  top_corner  | "╭"        | "┏"
  last_corner | "╰"        | "┗"
  middle_fork | "┤"        | "┫"
  top_fork    | "┬"        | "┳"
}

// The cell where a branch forks, or the one just past its tip.
data Joint { column: Int, row: Int }

pub fn draw(edit frame: Frame, whole: Tree, place: Place, look: fn([Side]) -> Look) {
  step = min(widest_step, (width - 1) / max(height(whole), 1))
  order = whole.fossils()
  var joints = Map<List<Side>, Joint>()

  // A fork's place depends on those of its branches, so they come first.
  for _, route in reverse whole.routes() {
    branch = whole.branch(route)
    column = place.left + width - height(branch) * step
    if branch is :tip(id) {
      joints[route] = Joint {
        column,
        row: place.row(order.find(id) else panic("a tip is in its tree")),
      }

      continue
    }

    (upper_route, lower_route) = (route + [Side.upper], route + [Side.lower])
    (upper, lower) = (joints[upper_route], joints[lower_route])
    joint = Joint { column, row: (upper.row + lower.row) / 2 }
    draw_fork(edit frame, joint, upper.row, lower.row, look(route))
    draw_branch(edit frame, column + 1, upper, look(upper_route))
    draw_branch(edit frame, column + 1, lower, look(lower_route))
    joints[route] = joint
  }

  root = joints[List<Side>()]
  draw_branch(edit frame, root.column - 1, root, look([]))
}

fn height(branch: Tree) -> Int {
  :fork(upper, lower) = branch else return 0
  1 + max(height(upper), height(lower))
}

fn draw_fork(edit frame: Frame, joint: Joint, top: Int, bottom: Int, look: Look) {
  for row in top..=bottom {
    stroke: Stroke = if row == joint.row {
      if row == top { :top_fork } else { :middle_fork }
    } else if row == top {
      :top_corner
    } else if row == bottom {
      :last_corner
    } else {
      :down
    }

    frame.put(joint.column, row, look.glyph(stroke), look.style)
  }

  if look.letter is some(letter) {
    frame.put(joint.column, joint.row, letter.capital, look.text_style())
  }
}

fn draw_branch(edit frame: Frame, start: Int, end: Joint, look: Look) {
  frame.put(start, end.row, look.glyph(:across).repeat(end.column - start), look.style)
  frame.put((start + end.column - 1) / 2, end.row, look.mark, look.text_style())
}

fn Look.text_style(self) -> Style { Style { ..@style, bold: true, dim: false } }

fn Look.glyph(self, stroke: Stroke) -> Str {
  if @is_heavy { stroke.heavy } else { stroke.light }
}
