// Lemmas for the paging's claims.
part of paging

// A screen can always end after its first row, or after the heading and row that it begins with.
proof fn tables_can_be_spared(rows: [Row], start: Int, capacity: Int) {
  require capacity >= 1 and are_placed(rows, capacity) and may_start_screen(rows, start, capacity)
  claim any end in start + 1..=full_end(rows, start, capacity) {
    spares_tables(rows, end, capacity)
      and (rows[start].place is none or not divides_paragraph(rows, end))
  }

  end = rows[start].place?.table_row.end else (start + 1)
  if parts_heading(rows, end) and rows[end].place is some(below) {
    prove spares_tables(rows, below.table_row.end, capacity)
  }
}

// The screen can end before the warning or its heading, or else after the warning or the row below.
proof fn short_warning_can_be_spared(rows: [Row], start: Int, at: Int, capacity: Int) {
  require are_placed(rows, capacity) and may_start_screen(rows, start, capacity)
  require start < at <= full_end(rows, start, capacity)
  require divides_warning(rows, at) and warning_size(rows, at) <= capacity
  claim any end in start + 1..=full_end(rows, start, capacity) {
    divides_nothing(rows, end, capacity)
  }

  top = warning_start(rows, at)
  bottom = warning_end(rows, at)
  bounds_are_shared(rows, top, bottom)
  if start < top and spares_tables(rows, top, capacity) {
    prove divides_nothing(rows, top, capacity)  // The warning moves.
  } else if heading_for(rows, top) is some(heading)
      and heading.end == top
      and start < heading.start {
    prove divides_nothing(rows, heading.start, capacity)  // Its heading moves with it.
  } else if spares_tables(rows, bottom, capacity) {
    prove divides_nothing(rows, bottom, capacity)  // It's already at the top, so it fits.
  } else if rows[bottom].place is some(below) {
    prove divides_nothing(rows, below.table_row.end, capacity)  // So does the row below it.
  }
}

proof fn bounds_are_shared(rows: [Row], start: Int, end: Int) {
  require is_whole_warning(rows, start, end)
  claim every at in start..end {
    warning_start(rows, at) == start and warning_end(rows, at) == end
  }
}

proof fn short_by_size(rows: [Row], at: Int, capacity: Int) {
  claim divides_short_warning(rows, at, capacity)
    == (divides_warning(rows, at) and warning_size(rows, at) <= capacity)
}

proof fn paragraph_fills_screen(rows: [Row], start: Int, full: Int, capacity: Int) {
  require are_placed(rows, capacity) and 0 <= start <= full < rows.size
  require rows[start].place is none
  require every at in start + 1..=full {
    if spares_tables(rows, at, capacity) { divides_paragraph(rows, at) }
  }

  claim every at in start..=full {
    rows[at].place is none and rows[at].warning_line == rows[start].warning_line
  }

  decreases full - start

  if start < full { paragraph_fills_screen(rows, start, full - 1, capacity) }
}

// If a screen may end above a short warning, it can end right before the warning or its heading.
proof fn short_warning_can_move(rows: [Row], earliest: Int, at: Int, capacity: Int) {
  require are_placed(rows, capacity) and 0 < earliest <= at and may_end(rows, earliest, capacity)
  require divides_warning(rows, at) and warning_size(rows, at) <= capacity
  claim any end in earliest..at { divides_nothing(rows, end, capacity) }

  top = warning_start(rows, at)
  if spares_tables(rows, top, capacity) {
    prove divides_nothing(rows, top, capacity)  // The warning moves.
  } else if heading_for(rows, top) is some(heading) {
    prove divides_nothing(rows, heading.start, capacity)  // Its heading moves with it.
  }
}

pub proof fn title_is_shared(rows: [Row], at: Int) {
  require 0 <= at <= rows.size
  claim if title_start(rows, at) < at {
    every other in title_start(rows, at) + 1..=text_start(rows, at) {
      title_start(rows, other) == title_start(rows, at)
        and text_start(rows, other) == text_start(rows, at)
    }
  }
}
