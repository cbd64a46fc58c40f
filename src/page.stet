// The layout and the styles that all of the screens share.
import extra/tui { Frame, Style }
import ./branches { Place }
import ./fossil { Form }
import ./tree { fossil_count }

pub const columns = 80
pub const min_rows = 24

// With this many rows, there's room for a blank one between fossils.
pub const roomy_rows = min_rows + fossil_count - 1

pub const plain = Style {}
pub const muted = Style { dim: true }
pub const strong = Style { bold: true }
pub const good = Style { color: :green, bold: true }
pub const bad = Style { color: :red, bold: true }
pub const held = Style { color: :magenta, bold: true }
pub const question = Style { color: :magenta, bold: true }
pub const gap = Style { color: :red }

// This stands beside each descendant of the find that's showing.
pub const family_mark = "◆"

pub table form_style(form: Form) -> Style {
  :absent => muted
  :plain  => Style { color: :yellow }
  :showy  => Style { color: :cyan }
}

pub fn tree_place(frame: Frame, left: Int) -> Place {
  Place { left, top: 3, spacing: if frame.rows >= roomy_rows { 2 } else { 1 } }
}

// The first of the five rows between the rule and the message.
pub fn panel_top(frame: Frame) -> Int { frame.rows - 7 }

pub fn put_right(edit frame: Frame, end: Int, row: Int, text: Str, style: Style) {
  frame.put(end - text.char_count(), row, text, style)
}

pub fn draw_title(edit frame: Frame, status: Str) {
  style = Style { reverse: true }
  frame.put(0, 0, " ".repeat(columns), style)
  frame.put(1, 0, "Branches and Missing Fossils", Style { ..style, bold: true })
  put_right(edit frame, columns - 1, 0, status, style)
}

pub fn draw_rule(edit frame: Frame) {
  frame.put(0, panel_top(frame) - 1, "─".repeat(columns), muted)
}

// Writes on the rule, just below the board's totals.
pub fn draw_footnote(edit frame: Frame, text: Str) {
  frame.put(2, panel_top(frame) - 1, " {text} ", plain)
}

pub fn draw_message(edit frame: Frame, text: Str, style: Style) {
  frame.put(1, frame.rows - 2, text, style)
}

// Each entry is a key and what it does. They close up if the row would otherwise be too long.
pub fn draw_keys(edit frame: Frame, keys: [(Str, Str)]) {
  roomy_width = keys.sum(((key, action)) => "{key} {action}  ".char_count())
  spacing = if roomy_width <= columns { 2 } else { 1 }
  var column = 1
  for (key, action) in keys {
    frame.put(column, frame.rows - 1, key, strong)
    column += key.char_count() + 1
    frame.put(column, frame.rows - 1, action, muted)
    column += action.char_count() + spacing
  }
}
