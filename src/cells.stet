// Wraps the cells of a table's row, and sets them side by side.
import ./markup { Cell }
import ./pieces
import ./sizing { Column }
import ./widths { Ambiguous, text_width }
import ./wrap { Room }

pub fn wrap_row(row: [Cell], grid: [Column], ambiguous: Ambiguous) -> List<List<Text>> {
  require row.size == grid.size

  List.filled_by(row.size, at => wrap_cell(row[at], grid[at], ambiguous))
}

// An empty cell has no lines.
fn wrap_cell(cell: Cell, column: Column, ambiguous: Ambiguous) -> List<Text> {
  cut = pieces.split(cell, keeps_indent: false)
  lines = wrap.break_lines(cut, Room { text: column.width, margin: 0, ambiguous }) catch _ {
    panic("a column is as wide as anything in it that can't be divided")
  }

  lines.map(line => wrap.line_text(cut, line))
}

pub fn tallest(wrapped: [List<Text>]) -> Size { wrapped.map(texts => texts.size).max() else 0 }

// Spaces are only added before a cell's text, so no line ends with any.
pub fn side_by_side(wrapped: [List<Text>], grid: [Column], ambiguous: Ambiguous) -> List<Text> {
  var drafts = List.filled(tallest(wrapped), Draft {})
  for at, column in grid {
    for depth, text in wrapped[at] { drafts[depth].add(text, column, ambiguous) }
  }

  drafts.map(draft => draft.text)
}

// The line that ends a heading.
pub fn underline(grid: [Column], ambiguous: Ambiguous) -> List<Text> {
  side_by_side(grid.map(column => List.filled(1, "-".repeat(column.width))), grid, ambiguous)
}

// A line that's being filled from the left.
data Draft { text: Text = "", width: Int = 0 }

fn Draft.add(edit self, text: Str, column: Column, ambiguous: Ambiguous) {
  width = text_width(text, ambiguous)
  start = if column.is_right_aligned { column.start + column.width - width } else { column.start }
  widths.append(edit @text, widths.spaces(start - @width))
  widths.append(edit @text, text)
  @width = start + width
}
