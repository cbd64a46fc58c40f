// Reads a screen back as a player would: by following its lines, and by looking under its headings.
// It takes no positions from the code that draws.
import extra/tui { Frame, Style }
import ./fossil { Form, Trait }
import ./model { tips }
import ./tree { FossilId, Tree }

pub data Cell { char: Char = ' ', style: Style = Style {} }

pub type Sheet { cells: List<List<Cell>> }

pub fn Sheet.new(frame: Frame) -> Sheet {
  cells = frame.runs().map(runs => {
    runs.flat_map(run => run.text.char_list().map(char => Cell { char, style: run.style }))
  })

  Sheet { cells }
}

pub fn Sheet.at(self, row: Int, column: Int) -> Cell { @cells[row].get(column) else Cell {} }

pub fn Sheet.text(self, row: Int, column: Int, size: Int) -> Text {
  var text = ""
  for at in column..column + size { text.push_char(@at(row, at).char) }
  text
}

// Returns all of a row from this column on.
pub fn Sheet.rest(self, row: Int, column: Int) -> Text {
  @text(row, column, @cells[row].size - column).trim_end()
}

pub fn Sheet.word(self, row: Int, column: Int) -> Text { @text(row, column, 12).cut(' ').0 }

// Returns the row and column where `text` first appears, in row `top` or below it.
pub fn Sheet.find(self, text: Str, top: Int = 0) -> (Int, Int) {
  for row in top..@cells.size {
    if @rest(row, 0).cut_text(text) is (before, some(_)) { return (row, before.char_count()) }
  }

  panic("the screen doesn't show {text}")
}

// Returns how many times `text` appears.
pub fn Sheet.count(self, text: Str) -> Int {
  List.filled_by(@cells.size, row => @rest(row, 0).count(text)).sum()
}

// Cuts off the columns to the left of the title bar.
pub fn Sheet.without_margin(self) -> Sheet {
  left = @find("Branches and Missing Fossils").1 - 1
  Sheet { cells: @cells.map(row => copy row[min(left, row.size)..]) }
}

// Returns the end of the title bar, such as "2 digs left".
pub fn Sheet.digs(self) -> Text {
  (row, column) = @find("Puzzle ")
  @rest(row, column).cut_text("   ").1 else panic("the title bar has no digs")
}

fn Sheet.last_row(self) -> Int {
  @cells.find_last_where(row => row.any(cell => cell.char != ' ')) else panic("it's blank")
}

// Returns the row that lists the keys.
pub fn Sheet.legend(self) -> Text { @rest(@last_row(), 1) }

pub fn Sheet.message(self) -> Text { @rest(@last_row() - 1, 1) }

// `own` and `history` are sums, such as "19×3 +  25 =   82". `extra` is all of the row below those,
// which may be empty, and `standing` says who's ahead.
pub data Scores { own: Text, history: Text, extra: Text, standing: Text }

pub fn Sheet.scores(self) -> Scores {
  top = @find("changes  gaps  score").0
  left = @find("Hidden history", top).1
  rows = List.filled_by(4, at => @rest(top + 1 + at, left))
  Scores {
    own: sum_after("Your tree", rows[0]),
    history: sum_after("Hidden history", rows[1]),
    extra: rows[2],
    standing: rows[3],
  }
}

fn sum_after(title: Str, row: Str) -> Text {
  (row.strip_prefix("{title} ") else panic("{row} doesn't begin with {title}")).trim()
}

// The line that leads to a branch, and what's written on it. `is_heavy` is none if the mark covers
// all of the line. `letter` is on the fork at its end, or is empty.
pub data Limb { branch: Tree, mark: Text, letter: Text, is_heavy: Bool?, style: Style }

// Where a fossil's name begins.
pub data Label { id: FossilId, row: Int, column: Int }

// `limbs` has each branch after those inside it, and `labels` runs from top to bottom.
pub data Drawing { tree: Tree, limbs: List<Limb>, labels: List<Label> }

// Returns the first letters of the fossils on a line's branch, in alphabetical order.
pub fn Limb.initials(self) -> Text {
  tips(@branch).sorted().map(id => "{Char(u8('A' + id))}").join("")
}

// Returns each lettered fork with its fossils, as in "A: AF".
pub fn Drawing.letters(self) -> List<Text> {
  lettered = @limbs.filter(limb => not limb.letter.is_empty())
  lettered.map(limb => "{limb.letter}: {limb.initials()}").sorted()
}

// Reads the tree in this part of the sheet, which must have nothing else in it. A fossil is known
// by the first letter of its name, from A to L.
pub fn Sheet.drawing(self, top: Int, bottom: Int, left: Int, width: Int) -> Drawing {
  inked = @inked(top, bottom, left, width)
  (row, column) = inked.min_by(((_, at)) => at) else panic("no tree is drawn")
  var pen = Pen { sheet: self }
  whole = pen.follow(row, column)
  expect pen.sheet.inked(top, bottom, left, width).is_empty()
  Drawing { tree: whole, limbs: pen.limbs, labels: pen.labels }
}

// Returns the row and column of each cell that isn't blank.
fn Sheet.inked(self, top: Int, bottom: Int, left: Int, width: Int) -> List<(Int, Int)> {
  var found = List<(Int, Int)>()
  for row in top..=bottom {
    for column in left..left + width {
      if @at(row, column).char != ' ' { found.push((row, column)) }
    }
  }

  found
}

// Follows a tree's lines, and rubs them out as it goes, so that any stray ones are left over.
type Pen { sheet: Sheet, limbs: List<Limb> = [], labels: List<Label> = [] }

fn Pen.rub_out(edit self, row: Int, column: Int) -> Char {
  replace(edit @sheet.cells[row][column], Cell {}).char
}

fn Pen.follow(edit self, row: Int, start: Int) -> Tree {
  style = @sheet.at(row, start).style
  var column = start, mark = "", is_heavy: Bool? = none
  while @sheet.at(row, column).char is '─' | '━' | '0'..='9' | '✓' {
    char = @rub_out(row, column)
    if char is '─' | '━' { is_heavy = char == '━' } else { mark.push_char(char) }
    column += 1
  }

  expect column > start
  joint = @sheet.at(row, column).char
  letter = if joint is 'A'..='C' { "{joint}" } else { "" }
  branch = match joint {
    '┬' | '┳' => @fork(row, row, column)
    '┤' | '┫' => @fork(@corner(row, column, -1), row, column)
    'A'..='C' => {
      has_line_above = row > 0 and @sheet.at(row - 1, column).char is '│' | '┃' | '╭' | '┏'
      @fork(if has_line_above { @corner(row, column, -1) } else { row }, row, column)
    }
    else => @tip(row, column + 1)
  }

  @limbs.push(Limb { branch, mark, letter, is_heavy, style })
  branch
}

fn Pen.fork(edit self, upper_row: Int, row: Int, column: Int) -> Tree {
  _ = @rub_out(row, column)
  lower_row = @corner(row, column, 1)
  upper = @follow(upper_row, column + 1)
  :fork(upper, @follow(lower_row, column + 1))
}

// Goes up or down from a fork, and returns the row where the line turns.
fn Pen.corner(edit self, from: Int, column: Int, step: Int) -> Int {
  var row = from + step
  while @sheet.at(row, column).char is '│' | '┃' {
    _ = @rub_out(row, column)
    row += step
  }

  turn = @rub_out(row, column)
  expect if step < 0 { turn is '╭' | '┏' } else { turn is '╰' | '┗' }
  row
}

fn Pen.tip(edit self, row: Int, column: Int) -> Tree {
  id = FossilId.of(Int(@sheet.at(row, column).char) - 'A') else panic("a line leads to no fossil")
  @labels.push(Label { id, row, column })
  :tip(id)
}

// One fossil's row. `pointer` is what stands before the name, and `rock` is what's under the
// layers.
pub data Entry {
  id: FossilId,
  pointer: Char,
  name: Text,
  is_highlighted: Bool,
  is_marked: Bool,
  words: List<Text>,
  rock: Text,
}

// What the board shows. `entries` runs from top to bottom.
pub data Listing {
  heading: Text,
  drawing: Drawing,
  entries: List<Entry>,
  change_counts: List<Int>,
  gaps: Int,
}

fn number(text: Str) -> Int { text.to_int() else panic("{text} isn't a number") }

pub fn Sheet.listing(self) -> Listing {
  (top, rock_column) = @find("1 2 3 4 5 6 7 8")
  (bottom, name_column) = @find("changes", top)
  columns = ["shell", "spines", "eyes", "legs", "tail", "jaws"].map(name => @find(name, top).1)
  drawing = @drawing(top + 1, bottom - 1, 0, name_column - 1)
  for row in top + 1..bottom {
    expect drawing.labels.any(label => label.row == row) or @rest(row, name_column - 1).is_empty()
  }

  entries = drawing.labels.map(label => Entry {
    id: label.id,
    pointer: @at(label.row, name_column - 1).char,
    name: @word(label.row, name_column).cut_text("◆").0,
    is_highlighted: @at(label.row, name_column).style.reverse,
    is_marked: @rest(label.row, 0).contains("◆"),
    words: columns.map(column => @word(label.row, column)),
    rock: @rest(label.row, rock_column),
  })

  Listing {
    heading: @text(top, 0, name_column).trim(),
    drawing,
    entries,
    change_counts: columns.map(column => number(@word(bottom, column))),
    gaps: number(@rest(bottom, rock_column).trim_prefix("gaps ")),
  }
}

// Returns the names of the selected fossils, from top to bottom.
pub fn Sheet.selected(self) -> List<Text> {
  @listing().entries.filter(entry => entry.is_highlighted).map(entry => entry.name)
}

// Returns the names of the fossils that have a ◆, in alphabetical order.
pub fn Sheet.marked(self) -> Text {
  @listing().entries.filter(entry => entry.is_marked).map(entry => entry.name).sorted().join(" ")
}

pub fn Sheet.letters(self) -> List<Text> { @listing().drawing.letters() }

pub fn Listing.limb(self, branch: Tree) -> Limb {
  @drawing.limbs.first_where(limb => limb.branch == branch) else panic("that branch isn't drawn")
}

// Returns the number of changes that are marked on a line.
pub fn Limb.count(self) -> Int {
  if @mark.is_empty() { 0 } else { number(@mark) }
}

// Adds up the digits on all of the lines.
pub fn Listing.marked_changes(self) -> Int { @drawing.limbs.sum(limb => limb.count()) }

// The creature in the panel. `forms` has one for each trait. `changed` names the "changes here",
// and a find has `advice` in their place.
pub data Portrait {
  forms: List<Form>,
  title: Text,
  age: Text,
  changed: List<Text> = [],
  advice: Text = "",
}

// Returns the six traits, in the words that the board has for them.
pub fn Portrait.words(self) -> Text {
  Trait.all.map(part => part.word(@forms[Int(part)])).join(" ")
}

// For each trait, what its plain and its showy form look like.
const looks = [
  ("▄▆█████▆▄", "(@@@@@@@)"),
  ("^ ^ ^ ^", `\ \ | / /`),
  ("O O", "o°o°o"),
  ("╙╴ ╙╴", "/_/"),
  ("~~~~", ">══"),
  ("├=>", "├VV"),
]

// Reads a portrait in which nothing is unknown.
pub fn Sheet.portrait(self) -> Portrait {
  top = @find("changes  gaps  score").0
  picture = List.filled_by(5, row => @text(top + row, 0, 24)).join("\n")
  expect not picture.contains("?")
  forms = looks.map(((plain, showy)) => {
    if picture.contains(plain) {
      Form.plain
    } else if picture.contains(showy) {
      :showy
    } else {
      :absent
    }
  })

  shown = Portrait { forms, title: @text(top, 24, 30).trim(), age: @text(top + 1, 24, 21).trim() }
  heading = Text(@text(top + 2, 24, 21).trim())
  below = "{@text(top + 3, 24, 21)} {@text(top + 4, 24, 21)}"
  if heading == "◆ marks its family" { return Portrait { ..shown, advice: below.trim() } }

  expect heading == if below.is_blank() { "" } else { "changes here:" }
  Portrait { ..shown, changed: below.replace(",", "").words().map(word => Text(word)) }
}
