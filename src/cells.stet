// Sets the cells of a table's row side by side.
import ./markup { Cell }
import ./pieces
import ./sizing { Column }
import ./widths { Ambiguous, text_width }
import ./wrap { Line }

pub fn cell_text(cell: Cell) -> Text {
  cut = pieces.split(cell, keeps_indent: false)
  if cut.is_empty() { "" } else { wrap.line_text(cut, Line { start: 0, end: cut.size }) }
}

pub fn side_by_side(texts: [Text], grid: [Column], ambiguous: Ambiguous) -> Text {
  var line = "", used = 0
  for at, column in grid {
    if texts[at].is_empty() { continue }
    widths.append(edit line, widths.spaces(column.start - used))
    widths.append(edit line, texts[at])
    used = column.start + text_width(texts[at], ambiguous)
  }

  line
}

// The line that ends a heading.
pub fn underline(grid: [Column]) -> Text {
  var line = ""
  for column in grid {
    widths.append(edit line, widths.spaces(column.start - line.size))
    widths.append(edit line, "-".repeat(column.width))
  }

  line
}
