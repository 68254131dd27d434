// Chooses where a table's columns go.
import ./markup { Paragraph }
import ./pieces { Piece }
import ./widths { Ambiguous, text_width }

// It starts this many columns from the terminal's left edge.
pub data Column { start: Size, width: Size }

pub data TableTooWide { needed: Int }

const spaces_between = 2

// The first row is the heading.
pub fn choose_columns(rows: [Paragraph], room: Int, ambiguous: Ambiguous) -> List<Column> {
  count = rows[0].cells.size
  chosen = List.filled_by(count, at => widest_cell(rows, at, ambiguous))
  needed = chosen.sum() + spaces_between * (count - 1)
  if needed > room { fail TableTooWide { needed } }

  var grid = List<Column>(), start = 0
  for width in chosen {
    grid.push(Column { start, width })
    start += width + spaces_between
  }

  grid
}

fn widest_cell(rows: [Paragraph], column: Size, ambiguous: Ambiguous) -> Int {
  var widest = 1
  for row in rows {
    cut = pieces.split(row.cells[column], keeps_indent: false)
    widest = max(widest, unbroken_width(cut, ambiguous))
  }

  widest
}

fn unbroken_width(cut: [Piece], ambiguous: Ambiguous) -> Int {
  var width = 0
  for at, piece in cut {
    if at > 0 { width += text_width(piece.gap, ambiguous) }
    width += text_width(piece.text, ambiguous)
  }

  width
}
