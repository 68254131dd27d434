// Wraps the cells of a table's row, and sets them side by side.
import ./kinsoku
import ./markup { Cell }
import ./pieces { Piece, visible_in, visible_in_spans }
import ./sizing { Column, is_grid }
import ./widths { Ambiguous, columns, text_width, visible }
import ./wrap { Line, Room }

part terms/cells

pub fn wrap_row(row: [Cell], grid: [Column], ambiguous: Ambiguous) -> List<List<Text>> {
  require row.size == grid.size
  claim are_wrapped(row, result, grid, ambiguous)
  claim every at, cell in row {
    if markup.is_inked(cell) { result[at].size > 0 }
  }

  List.filled_by(row.size, at => wrap_cell(row[at], grid[at], ambiguous))
}

// An empty cell has no lines.
fn wrap_cell(cell: Cell, column: Column, ambiguous: Ambiguous) -> List<Text> {
  claim is_wrapped(cell, result, column, ambiguous)
  claim every text in result {
    not text.is_empty() and columns(text, ambiguous) <= column.width
  }

  claim if markup.is_inked(cell) { result.size > 0 }

  cut = pieces.split(cell, keeps_indent: false)
  lines = wrap.break_lines(cut, Room { text: column.width, margin: 0, ambiguous }) catch _ {
    panic("a column is as wide as anything in it that can't be divided")
  }

  var texts = List<Text>()
  for at, line in lines {
    invariant texts.flat_map(text => visible(text))
      == visible_in(cut[..if at == 0 { 0 } else { lines[at - 1].end }])

    texts.push(wrap.line_text(cut, line))
  }

  prove shows_lines(texts, cut, lines, Room { text: column.width, margin: 0, ambiguous })
  texts
}

pub fn tallest(wrapped: [List<Text>]) -> Size {
  claim every texts in wrapped { texts.size <= result }
  claim result == 0 or any texts in wrapped { texts.size == result }

  wrapped.map(texts => texts.size).max() else 0
}

// Spaces are only added before a cell's text, so no line ends with any.
pub fn side_by_side(wrapped: [List<Text>], grid: [Column], ambiguous: Ambiguous) -> List<Text> {
  proved require is_grid(grid, right_edge(grid)) and fit_columns(wrapped, grid, ambiguous)
  claim result.size == tallest(wrapped) and fit_room(result, right_edge(grid), ambiguous)
  claim is_side_by_side(result, wrapped, grid, ambiguous)

  height = tallest(wrapped)
  var drafts = List.filled(height, Draft {})
  for at, column in grid {
    invariant drafts.size == height
    invariant every depth, draft in drafts {
      is_drafted(draft, depth, at, wrapped, grid, ambiguous)
    }

    for depth, text in wrapped[at] {
      invariant drafts.size == height
      invariant every other, draft in drafts {
        is_drafted(
          draft,
          other,
          if depth <= other < wrapped[at].size { at } else { at + 1 },
          wrapped,
          grid,
          ambiguous,
        )
      }

      drafts[depth].add(text, column, ambiguous)
    }
  }

  drafts.map(draft => draft.text)
}

// The line that ends a heading.
pub fn underline(grid: [Column], ambiguous: Ambiguous) -> List<Text> {
  proved require not grid.is_empty() and is_grid(grid, right_edge(grid))
  claim is_underline(result, grid, ambiguous) and fit_room(result, right_edge(grid), ambiguous)

  side_by_side(grid.map(column => hyphens_for(column)), grid, ambiguous)
}

fn hyphens_for(column: Column) -> List<Text> {
  claim result.size == 1 and result[0] == repeated_byte('-', column.width)
  claim every ambiguous: Ambiguous { columns(result[0], ambiguous) == column.width }

  ["-".repeat(column.width)]
}

// A line that's being filled from the left.
data Draft { text: Text = "", width: Int = 0 }

fn Draft.add(edit self, text: Str, column: Column, ambiguous: Ambiguous) {
  proved require @width == columns(@text, ambiguous) and columns(text, ambiguous) <= column.width
  claim @width == columns(@text, ambiguous) and @width <= column.start + column.width
  claim (old @text).bytes.is_prefix_of(@text) and @text.size >= text.size
  claim visible(@text) == visible(old @text) + visible(text)
  claim stands_in(@text, text, column, ambiguous)

  width = text_width(text, ambiguous)
  start = if column.is_right_aligned { column.start + column.width - width } else { column.start }
  widths.append(edit @text, widths.spaces(start - @width))
  widths.append(edit @text, text)
  @width = start + width
}
