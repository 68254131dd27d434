// The terms in which the paging's claims are stated. None of this is compiled.
part of paging

pub spec fn is_whole_warning(rows: [Row], start: Int, end: Int) -> Bool {
  0 <= start < end <= rows.size
    and (every at in start..end { rows[at].is_warning() })
    and (start == 0 or not rows[start - 1].is_warning())
    and (end == rows.size or not rows[end].is_warning())
}

// Whether ending a screen before rows[at] would divide a warning that fits on one.
pub spec fn divides_short_warning(rows: [Row], at: Int, capacity: Int) -> Bool {
  any start in 0..at {
    any end in at + 1..=rows.size {
      is_whole_warning(rows, start, end) and end - start <= capacity
    }
  }
}

// A screen only ends inside a warning's paragraph if that paragraph overfills the screen, by itself
// or below its title.
pub spec fn spares_paragraphs(rows: [Row], page: Page, capacity: Int) -> Bool {
  line = rows.get(page.end)?.warning_line else return true
  if rows.get(page.end - 1)?.warning_line != line { return true }
  if rows[page.end - 1].place != rows[page.end].place { return true }
  if rows[page.end - 1].is_title != rows[page.end].is_title { return true }
  if is_divided_for_title(rows, page, capacity) { return true }

  page.start + capacity < rows.size
    and every at in page.start..=page.start + capacity { rows[at].warning_line == line }
}

// The screen has a title, and could only have ended between paragraphs by parting one from its
// text.
spec fn is_divided_for_title(rows: [Row], page: Page, capacity: Int) -> Bool {
  (any at in page.start + 1..page.end { parts_title(rows, page.start, at) })
    and every at in page.start + 1..=full_end(rows, page.start, capacity) {
      if may_end(rows, at, capacity) {
        divides_paragraph(rows, at) or parts_title(rows, page.start, at)
      }
    }
}

spec fn divides_paragraph(rows: [Row], at: Int) -> Bool {
  divides_warning(rows, at)
    and rows[at - 1].warning_line == rows[at].warning_line
    and rows[at - 1].place == rows[at].place
}

// This is true anywhere in a table, whose rows have their own rule.
spec fn is_paragraph_start(rows: [Row], at: Int) -> Bool {
  not divides_paragraph(rows, at)
    or rows[at].place is not none
    or rows[at - 1].is_title != rows[at].is_title
}

// Every row with text is on exactly one screen, in order, and no screen starts with a blank row.
pub spec fn covers(rows: [Row], pages: [Page], capacity: Int) -> Bool {
  (every page in pages {
    page.heading.start <= page.heading.end <= page.start
      and page.start < page.end <= min(page.start + capacity - page.heading.size(), rows.size)
      and not rows[page.start].text.is_empty()
  })
    and (every at in 1..pages.size { pages[at - 1].end <= pages[at].start })
    and every at, row in rows {
      row.text.is_empty() or any page in pages { page.start <= at < page.end }
    }
}

// A screen is full, unless the notice ends there, or what follows belongs together and wouldn't
// fit, or needs the heading that this screen went without.
pub spec fn is_filled(rows: [Row], page: Page, capacity: Int) -> Bool {
  full = page.start + capacity - page.heading.size()
  page.end == min(full, rows.size)
    or (full < rows.size and every at in page.end + 1..=full {
      divides_warning(rows, at)
        or divides_table_row(rows, at)
        or parts_heading(rows, at)
        or (parts_title(rows, page.end, at) and text_start(rows, at) < page.end + capacity)
    })
    or (crowds_out_heading(rows, page.start, capacity)
      and heading_for(rows, page.end) == heading_for(rows, page.start))
}

// Each of a table's rows has its heading above it, unless that would divide a warning that fits on
// a screen. Nothing is repeated but the heading of the table that the screen continues.
pub spec fn shows_headings(rows: [Row], page: Page, capacity: Int) -> Bool {
  (page.heading.size() == 0 or heading_for(rows, page.start) == page.heading)
    and every at in page.start..page.end {
      if heading_for(rows, at) is some(heading) {
        page.start <= heading.start
          or page.heading == heading
          or crowds_out_heading(rows, at, capacity)
      }
    }
}

pub spec fn is_paging(rows: [Row], pages: [Page], capacity: Int) -> Bool {
  covers(rows, pages, capacity) and every page in pages { keeps_rules(rows, page, capacity) }
}

pub spec fn keeps_rules(rows: [Row], page: Page, capacity: Int) -> Bool {
  is_filled(rows, page, capacity)
    and not divides_short_warning(rows, page.end, capacity)
    and spares_paragraphs(rows, page, capacity)
    and not divides_table_row(rows, page.start)
    and spares_tables(rows, page.end, capacity)
    and shows_headings(rows, page, capacity)
}

pub spec fn keeps_titles(rows: [Row], pages: [Page], capacity: Int) -> Bool {
  every page in pages { keeps_title(rows, page, capacity) }
}

// If a screen parts one of its titles from the first line of its text, then any screen that could
// show them together would have parted an earlier one.
pub spec fn keeps_title(rows: [Row], page: Page, capacity: Int) -> Bool {
  if not parts_title(rows, page.start, page.end) { return true }

  every other: Page {
    if is_possible(rows, other, capacity)
        and other.start <= title_start(rows, page.end)
        and text_start(rows, page.end) < other.end {
      parts_title(rows, page.start, other.start)
    }
  }
}

// The rules for tables and warnings would allow this screen.
pub spec fn is_possible(rows: [Row], page: Page, capacity: Int) -> Bool {
  page.end <= rows.size
    and page.heading.size() + page.end - page.start <= capacity
    and may_end(rows, page.start, capacity)
    and may_end(rows, page.end, capacity)
    and shows_headings(rows, page, capacity)
}

pub spec fn may_end(rows: [Row], at: Int, capacity: Int) -> Bool {
  spares_tables(rows, at, capacity) and not divides_short_warning(rows, at, capacity)
}

spec fn divides_nothing(rows: [Row], at: Int, capacity: Int) -> Bool {
  spares_tables(rows, at, capacity) and not divides_warning(rows, at)
}

spec fn is_divided(rows: [Row], at: Int, capacity: Int, divided: Divided) -> Bool {
  (divided == :nothing) == divides_nothing(rows, at, capacity)
    and (divided is :heading_and_row | :table_row) == not spares_tables(rows, at, capacity)
    and (divided == :warning_paragraph)
      == (spares_tables(rows, at, capacity) and divides_paragraph(rows, at))
}

spec fn is_last_clean_end(rows: [Row], start: Int, end: Int, capacity: Int) -> Bool {
  every at in end + 1..=full_end(rows, start, capacity) { not divides_nothing(rows, at, capacity) }
}

// The screen keeps every rule but the ones for its heading and its titles.
spec fn is_good_end(rows: [Row], start: Size, end: Size, capacity: Int) -> Bool {
  full = full_end(rows, start, capacity)
  start < end <= min(full, rows.size)
    and may_end(rows, end, capacity)
    and spares_paragraphs(rows, Page { start, end }, capacity)
    and (end == rows.size
      or (full < rows.size and every at in end + 1..=full {
        not divides_nothing(rows, at, capacity)
          or (parts_title(rows, end, at) and text_start(rows, at) < end + capacity)
      }))
}

// Ending a screen before rows[at] would part a title that begins in rows[start..] from its text.
pub spec fn parts_title(rows: [Row], start: Int, at: Int) -> Bool {
  start <= title_start(rows, at) < at and text_start(rows, at) < rows.size
}

// No screen can end inside rows[start..end] without parting one of its titles from its text.
spec fn is_unbroken(rows: [Row], start: Int, end: Int, capacity: Int) -> Bool {
  every at in start + 1..end {
    not may_end(rows, at, capacity) or parts_title(rows, start, at)
  }
}

// The rows from rows[top] on can leave the screen that starts with rows[start].
spec fn may_move_from(rows: [Row], start: Int, top: Int, capacity: Int) -> Bool {
  may_end(rows, top, capacity)
    and is_paragraph_start(rows, top)
    and not parts_title(rows, start, top)
}

// Neither blank nor part of a title.
pub spec fn is_text(row: Row) -> Bool { not row.is_title and not row.text.is_empty() }

// The first row of the titles that have no text between them and rows[at], or else `at`.
pub spec fn title_start(rows: [Row], at: Int) -> Int {
  claim if 0 <= at <= rows.size {
    0 <= result <= at
      and (every other in result..at { not is_text(rows[other]) })
      and (result == at or rows[result].is_title)
      and (result == 0 or not rows[result - 1].is_title)
  }

  if not (0 < at <= rows.size) or is_text(rows[at - 1]) { return at }

  above = title_start(rows, at - 1)
  if above < at - 1 or rows[at - 1].is_title { above } else { at }
}

// The first row of text from rows[at] on, or else the end of the notice.
pub spec fn text_start(rows: [Row], at: Int) -> Int {
  claim if 0 <= at <= rows.size {
    at <= result <= rows.size
      and (every other in at..result { not is_text(rows[other]) })
      and (result == rows.size or is_text(rows[result]))
  }

  decreases rows.size - at

  if 0 <= at < rows.size and not is_text(rows[at]) { text_start(rows, at + 1) } else { at }
}

// Ending a screen before rows[at] divides no row of a table, and only parts a heading from the row
// below it for a warning's sake.
pub spec fn spares_tables(rows: [Row], at: Int, capacity: Int) -> Bool {
  not divides_table_row(rows, at)
    and (not parts_heading(rows, at) or is_parted_by_warning(rows, at, capacity))
}

pub spec fn divides_table_row(rows: [Row], at: Int) -> Bool {
  0 <= at < rows.size and rows[at].place is some(place) and place.table_row.start < at
}

spec fn parts_heading(rows: [Row], at: Int) -> Bool {
  heading_for(rows, at) is some(heading) and heading.end == at
}

// The heading that rows[at] is read against, if it's in a table and isn't the heading itself.
pub spec fn heading_for(rows: [Row], at: Int) -> Run? {
  if 0 <= at < rows.size and rows[at].place is some(place) and place.heading.end <= at {
    place.heading
  } else {
    none
  }
}

// A warning that fits on a screen begins with rows[at] and wouldn't fit with the heading, or ends
// with the heading and wouldn't fit with that row.
spec fn is_parted_by_warning(rows: [Row], at: Int, capacity: Int) -> Bool {
  if not (0 < at < rows.size) or divides_warning(rows, at) { return false }

  crowds_out_heading(rows, at, capacity)
    or (rows[at - 1].is_warning()
      and warning_size(rows, at - 1) <= capacity
      and rows[at].place is some(place)
      and place.table_row.end > full_end(rows, warning_start(rows, at - 1), capacity))
}

// The row is in a warning that fits on a screen, but not together with the row's heading.
pub spec fn crowds_out_heading(rows: [Row], at: Int, capacity: Int) -> Bool {
  heading_for(rows, at) is some(heading)
    and rows[at].is_warning()
    and warning_size(rows, at) <= capacity < heading.size() + warning_size(rows, at)
}

// Where a screen that starts with rows[start] ends if it's full.
spec fn full_end(rows: [Row], start: Int, capacity: Int) -> Int {
  if heading_for(rows, start) is some(heading) and not crowds_out_heading(rows, start, capacity) {
    start + capacity - heading.size()
  } else {
    start + capacity
  }
}

spec fn divides_warning(rows: [Row], at: Int) -> Bool {
  0 < at < rows.size and rows[at - 1].is_warning() and rows[at].is_warning()
}

// These measure the warning that rows[at] is in.
spec fn warning_size(rows: [Row], at: Int) -> Int {
  warning_end(rows, at) - warning_start(rows, at)
}

spec fn warning_start(rows: [Row], at: Int) -> Int {
  claim if 0 <= at <= rows.size {
    0 <= result <= at
      and (every other in result..at { rows[other].is_warning() })
      and (result == 0 or not rows[result - 1].is_warning())
  }

  if 0 < at <= rows.size and rows[at - 1].is_warning() { warning_start(rows, at - 1) } else { at }
}

spec fn warning_end(rows: [Row], at: Int) -> Int {
  claim if 0 <= at <= rows.size {
    at <= result <= rows.size
      and (every other in at..result { rows[other].is_warning() })
      and (result == rows.size or not rows[result].is_warning())
  }

  decreases rows.size - at

  if 0 <= at < rows.size and rows[at].is_warning() { warning_end(rows, at + 1) } else { at }
}

// The places agree with each other, and each of a table's rows fits on a screen with its heading.
pub spec fn are_placed(rows: [Row], capacity: Int) -> Bool {
  every at in 0..rows.size { is_placed(rows, at, capacity) }
}

pub spec fn is_placed(rows: [Row], at: Int, capacity: Int) -> Bool {
  if not (0 <= at < rows.size) { return false }

  place = rows[at].place else return true
  (heading, own) = (place.heading, place.table_row)
  is_text(rows[at])
    and own.start <= at < own.end <= rows.size
    and 0 < heading.size() <= capacity
    and (own == heading or (heading.end <= own.start and heading.size() + own.size() <= capacity))
    and (every other in own.start..own.end {
      rows[other].place == rows[at].place and rows[other].warning_line == rows[at].warning_line
    })
    and every other in heading.start..at {
      rows[other].place is some(above) and above.heading == heading
    }
}

// A screen may start inside a short warning only by leaving out blank rows, which no table has.
spec fn may_start_screen(rows: [Row], at: Int, capacity: Int) -> Bool {
  0 <= at < rows.size
    and not divides_table_row(rows, at)
    and (heading_for(rows, at) is none or not divides_short_warning(rows, at, capacity))
}
