// Chooses where a table's columns go.
import ./kinsoku
import ./markup { Cell, Paragraph }
import ./pieces { Piece }
import ./widths { Ambiguous, text_width }
import ./wrap

part terms/sizing

// It starts this many columns from the terminal's left edge.
pub data Column { start: Size, width: Size, is_right_aligned: Bool }

pub data TableTooWide { needed: Int }

const spaces_between = 2

// The first row is the heading.
pub fn choose_columns(rows: [Paragraph], room: Int, ambiguous: Ambiguous) -> List<Column> {
  claim if succeeds {
    result.size == rows.first()?.cells.size and is_grid(result, room)
  }

  claim if succeeds {
    every at, column in result {
      every row in rows {
        at < row.cells.size and has_room(row.cells[at], column.width, ambiguous)
      }
    }
  }

  claim if fails too_wide { too_wide.needed > room }

  count = rows[0].cells.size
  extents = List.filled_by(count, at => column_extent(rows, at, ambiguous))
  spaces = spaces_between * (count - 1)
  needed = extents.sum(extent => extent.least) + spaces
  if needed > room { fail TableTooWide { needed } }

  chosen = narrow(extents, room - spaces)
  var grid = List<Column>(), start = 0
  for at, width in chosen {
    invariant grid.size == at and is_grid(grid, room)
    invariant start == chosen[..at].sum() + 2 * at
    invariant at == 0 or start == grid[at - 1].start + grid[at - 1].width + 2

    prove chosen[..at + 1].sum() <= chosen.sum()
    grid.push(Column { start, width, is_right_aligned: holds_numbers(rows[1..], at) })
    start += width + spaces_between
  }

  grid
}

fn holds_numbers(rows: [Paragraph], column: Size) -> Bool {
  numbers = rows.count(row => begins_with_digit(row.cells[column]))
  2 * numbers > rows.count(row => markup.shows_text(row.cells[column]))
}

fn begins_with_digit(cell: Cell) -> Bool {
  first = markup.first_visible(cell) else return false
  not first.is_in_part_number and kinsoku.is_plain_digit(first.character)
}

// How narrow a column may be made, and how wide it starts.
data Extent { least: Int, most: Int }

fn column_extent(rows: [Paragraph], column: Size, ambiguous: Ambiguous) -> Extent {
  claim result.least >= 1
  claim every row in rows {
    column < row.cells.size and has_room(row.cells[column], result.least, ambiguous)
  }

  var least = 1, most = 1
  for at, row in rows {
    invariant every done in rows[..at] {
      column < done.cells.size and has_room(done.cells[column], least, ambiguous)
    }

    cut = pieces.split(row.cells[column], keeps_indent: false)
    least = max(least, widest_stretch(cut, ambiguous))
    most = max(most, unbroken_width(cut, 0, cut.size, ambiguous))
  }

  Extent { least, most }
}

// A stretch runs from one permitted break to the next.
fn widest_stretch(cut: [Piece], ambiguous: Ambiguous) -> Int {
  claim wrap.stretches_fit(cut, result, ambiguous)

  var widest = 0, start = 0
  for end in 1..cut.size + 1 {
    invariant 0 <= start < end
      and every at in start + 1..end { kinsoku.fault_at(cut, at) != :no_fault }
    invariant every done in 0..start { wrap.stretch_fits(cut, done, widest, ambiguous) }

    if kinsoku.fault_at(cut, end) != :no_fault { continue }
    widest = max(widest, unbroken_width(cut, start, end, ambiguous))
    start = end
  }

  widest
}

fn unbroken_width(cut: [Piece], start: Size, end: Size, ambiguous: Ambiguous) -> Int {
  require start <= end <= cut.size
  claim result == wrap.line_width(cut, start, end, ambiguous)

  var width = 0
  for at in start..end {
    if at > start { width += text_width(cut[at].gap, ambiguous) }
    width += text_width(cut[at].text, ambiguous)
  }

  width
}

// Narrowing the widest column again and again would level the columns down to one cap, apart from
// some on the left that keep one more. Searching for that cap is quick however long a cell is.
fn narrow(extents: [Extent], room: Int) -> List<Int> {
  proved require every extent in extents { extent.least >= 1 }
  proved require extents.sum(extent => extent.least) <= room
  claim result.size == extents.size and result.sum() <= room
  claim every at, extent in extents { extent.least <= result[at] <= max(extent.least, extent.most) }

  cap = highest_cap(extents, room)
  var chosen = List<Int>(), spare = room - capped_total(extents, cap)
  for at, extent in extents {
    invariant chosen.size == at and spare >= 0
    invariant chosen.sum() + spare + extents[at..].sum(later => later.capped(cap)) == room

    width = extent.capped(if spare > 0 { cap + 1 } else { cap })
    spare -= width - extent.capped(cap)
    chosen.push(width)
  }

  chosen
}

fn highest_cap(extents: [Extent], room: Int) -> Int {
  claim result == 0 or extents.sum(extent => extent.capped(result)) <= room

  var cap = 0, too_high = room + 1
  while too_high - cap > 1 {
    middle = (cap + too_high) / 2
    if capped_total(extents, middle) <= room { cap = middle } else { too_high = middle }
  }

  cap
}

fn capped_total(extents: [Extent], cap: Int) -> Int { extents.sum(extent => extent.capped(cap)) }

fn Extent.capped(self, cap: Int) -> Int { max(@least, min(@most, cap)) }
