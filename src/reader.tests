// Reads a screen back as a player would: by following its lines, and by looking under its headings.
// It takes no positions from the code that draws.
import extra/tui { Frame, Style }
import ./tree { FossilId, Tree }

pub data Cell { char: Char = ' ', style: Style = Style {} }

pub type Sheet { cells: List<List<Cell>> }

pub fn Sheet.new(frame: Frame) -> Sheet {
  cells = frame.runs().map(runs => {
    runs.flat_map(run => run.text.char_list().map(char => Cell { char, style: run.style }))
  })

  Sheet { cells }
}

pub fn Sheet.at(self, row: Int, column: Int) -> Cell { @cells[row].get(column) else Cell {} }

// The line that leads to a branch, and what's written on it. `is_heavy` is none if the mark covers
// all of the line.
pub data Limb { branch: Tree, mark: Text, is_heavy: Bool?, style: Style }

// Where a fossil's name begins.
pub data Label { id: FossilId, row: Int, column: Int }

// `limbs` has each branch after those inside it, and `labels` runs from top to bottom.
pub data Drawing { tree: Tree, limbs: List<Limb>, labels: List<Label> }

// Reads the tree in this part of the sheet, which must have nothing else in it. A fossil is known
// by the first letter of its name, from A to L.
pub fn Sheet.drawing(self, top: Int, bottom: Int, left: Int, width: Int) -> Drawing {
  inked = @inked(top, bottom, left, width)
  (row, column) = inked.min_by(((_, at)) => at) else panic("no tree is drawn")
  var pen = Pen { sheet: self }
  whole = pen.follow(row, column)
  expect pen.sheet.inked(top, bottom, left, width).is_empty()
  Drawing { tree: whole, limbs: pen.limbs, labels: pen.labels }
}

// Returns the row and column of each cell that isn't blank.
fn Sheet.inked(self, top: Int, bottom: Int, left: Int, width: Int) -> List<(Int, Int)> {
  var found = List<(Int, Int)>()
  for row in top..=bottom {
    for column in left..left + width {
      if @at(row, column).char != ' ' { found.push((row, column)) }
    }
  }

  found
}

// Follows a tree's lines, and rubs them out as it goes, so that any stray ones are left over.
type Pen { sheet: Sheet, limbs: List<Limb> = [], labels: List<Label> = [] }

fn Pen.rub_out(edit self, row: Int, column: Int) -> Char {
  replace(edit @sheet.cells[row][column], Cell {}).char
}

fn Pen.follow(edit self, row: Int, start: Int) -> Tree {
  style = @sheet.at(row, start).style
  var column = start, mark = "", is_heavy: Bool? = none
  while @sheet.at(row, column).char is '─' | '━' | '0'..='9' | '✓' {
    char = @rub_out(row, column)
    if char is '─' | '━' { is_heavy = char == '━' } else { mark.push_char(char) }
    column += 1
  }

  expect column > start
  branch = match @sheet.at(row, column).char {
    '┬' | '┳' => @fork(row, row, column)
    '┤' | '┫' => @fork(@corner(row, column, -1), row, column)
    else => @tip(row, column + 1)
  }

  @limbs.push(Limb { branch, mark, is_heavy, style })
  branch
}

fn Pen.fork(edit self, upper_row: Int, row: Int, column: Int) -> Tree {
  _ = @rub_out(row, column)
  lower_row = @corner(row, column, 1)
  upper = @follow(upper_row, column + 1)
  :fork(upper, @follow(lower_row, column + 1))
}

// Goes up or down from a fork, and returns the row where the line turns.
fn Pen.corner(edit self, from: Int, column: Int, step: Int) -> Int {
  var row = from + step
  while @sheet.at(row, column).char is '│' | '┃' {
    _ = @rub_out(row, column)
    row += step
  }

  turn = @rub_out(row, column)
  expect if step < 0 { turn is '╭' | '┏' } else { turn is '╰' | '┗' }
  row
}

fn Pen.tip(edit self, row: Int, column: Int) -> Tree {
  id = FossilId.of(Int(@sheet.at(row, column).char) - 'A') else panic("a line leads to no fossil")
  @labels.push(Label { id, row, column })
  :tip(id)
}
