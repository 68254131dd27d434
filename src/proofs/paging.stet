// Lemmas for the paging's claims.
part of paging

// A screen can always end after its first line, or after the heading and row that it begins with.
proof fn tables_can_be_spared(lines: [ScreenLine], start: Int, capacity: Int) {
  require capacity >= 1 and are_placed(lines, capacity) and may_start_screen(lines, start, capacity)
  claim any end in start + 1..=full_end(lines, start, capacity) {
    spares_tables(lines, end, capacity)
      and (lines[start].place is none or not divides_paragraph(lines, end))
  }

  end = lines[start].place?.table_row.end else (start + 1)
  if parts_heading(lines, end) and lines[end].place is some(below) {
    prove spares_tables(lines, below.table_row.end, capacity)
  }
}

// The screen can end before the warning or its heading, or else after the warning or the row below.
proof fn short_warning_can_be_spared(lines: [ScreenLine], start: Int, at: Int, capacity: Int) {
  require are_placed(lines, capacity) and may_start_screen(lines, start, capacity)
  require start < at <= full_end(lines, start, capacity)
  require divides_warning(lines, at) and warning_size(lines, at) <= capacity
  claim any end in start + 1..=full_end(lines, start, capacity) {
    divides_nothing(lines, end, capacity)
  }

  top = warning_start(lines, at)
  bottom = warning_end(lines, at)
  bounds_are_shared(lines, top, bottom)
  if start < top and spares_tables(lines, top, capacity) {
    prove divides_nothing(lines, top, capacity)  // The warning moves.
  } else if heading_for(lines, top) is some(heading)
      and heading.end == top
      and start < heading.start {
    prove divides_nothing(lines, heading.start, capacity)  // Its heading moves with it.
  } else if spares_tables(lines, bottom, capacity) {
    prove divides_nothing(lines, bottom, capacity)  // It's already at the top, so it fits.
  } else if lines[bottom].place is some(below) {
    prove divides_nothing(lines, below.table_row.end, capacity)  // So does the row below it.
  }
}

proof fn bounds_are_shared(lines: [ScreenLine], start: Int, end: Int) {
  require is_whole_warning(lines, start, end)
  claim every at in start..end {
    warning_start(lines, at) == start and warning_end(lines, at) == end
  }
}

proof fn short_by_size(lines: [ScreenLine], at: Int, capacity: Int) {
  claim divides_short_warning(lines, at, capacity)
    == (divides_warning(lines, at) and warning_size(lines, at) <= capacity)
}

proof fn paragraph_fills_screen(lines: [ScreenLine], start: Int, full: Int, capacity: Int) {
  require are_placed(lines, capacity) and 0 <= start <= full < lines.size
  require lines[start].place is none
  require every at in start + 1..=full {
    if spares_tables(lines, at, capacity) { divides_paragraph(lines, at) }
  }

  claim every at in start..=full {
    lines[at].place is none and lines[at].warning_paragraph == lines[start].warning_paragraph
  }

  decreases full - start

  if start < full { paragraph_fills_screen(lines, start, full - 1, capacity) }
}

// If a screen may end above a short warning, it can end right before the warning or its heading.
proof fn short_warning_can_move(lines: [ScreenLine], earliest: Int, at: Int, capacity: Int) {
  require are_placed(lines, capacity) and 0 < earliest <= at and may_end(lines, earliest, capacity)
  require divides_warning(lines, at) and warning_size(lines, at) <= capacity
  claim any end in earliest..at { divides_nothing(lines, end, capacity) }

  top = warning_start(lines, at)
  if spares_tables(lines, top, capacity) {
    prove divides_nothing(lines, top, capacity)  // The warning moves.
  } else if heading_for(lines, top) is some(heading) {
    prove divides_nothing(lines, heading.start, capacity)  // Its heading moves with it.
  }
}

pub proof fn title_is_shared(lines: [ScreenLine], at: Int) {
  require 0 <= at <= lines.size
  claim if title_start(lines, at) < at {
    every other in title_start(lines, at) + 1..=text_start(lines, at) {
      title_start(lines, other) == title_start(lines, at)
        and text_start(lines, other) == text_start(lines, at)
    }
  }
}
