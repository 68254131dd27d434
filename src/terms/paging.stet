// The terms in which the paging's claims are stated. None of this is compiled.
part of paging

// Screens.

pub spec fn is_paging(lines: [ScreenLine], pages: [Page], capacity: Int) -> Bool {
  covers(lines, pages, capacity) and every page in pages { keeps_rules(lines, page, capacity) }
}

pub spec fn keeps_rules(lines: [ScreenLine], page: Page, capacity: Int) -> Bool {
  is_filled(lines, page, capacity)
    and not divides_short_warning(lines, page.end, capacity)
    and spares_paragraphs(lines, page, capacity)
    and not divides_table_row(lines, page.start)
    and spares_tables(lines, page.end, capacity)
    and shows_headings(lines, page, capacity)
}

// Every line with text is on exactly one screen, in order, and no screen starts with a blank line.
pub spec fn covers(lines: [ScreenLine], pages: [Page], capacity: Int) -> Bool {
  (every page in pages {
    page.heading.start <= page.heading.end <= page.start
      and page.start < page.end <= min(page.start + capacity - page.heading.size(), lines.size)
      and not lines[page.start].text.is_empty()
  })
    and (every at in 1..pages.size { pages[at - 1].end <= pages[at].start })
    and every at, line in lines {
      line.text.is_empty() or any page in pages { page.start <= at < page.end }
    }
}

// The screen shows some of the lines, below a heading from further up, and they all fit.
spec fn is_in_bounds(lines: [ScreenLine], page: Page, capacity: Int) -> Bool {
  page.heading.start <= page.heading.end <= page.start
    and page.start < page.end <= min(page.start + capacity - page.heading.size(), lines.size)
}

// A screen is full, unless the notice ends there, or what follows belongs together and wouldn't
// fit, or needs the heading that this screen went without.
pub spec fn is_filled(lines: [ScreenLine], page: Page, capacity: Int) -> Bool {
  full = page.start + capacity - page.heading.size()
  page.end == min(full, lines.size)
    or (full < lines.size and every at in page.end + 1..=full {
      divides_warning(lines, at)
        or divides_table_row(lines, at)
        or parts_heading(lines, at)
        or (parts_title(lines, page.end, at) and text_start(lines, at) < page.end + capacity)
    })
    or (crowds_out_heading(lines, page.start, capacity)
      and heading_for(lines, page.end) == heading_for(lines, page.start))
}

// Where a screen that starts with lines[start] ends if it's full.
spec fn full_end(lines: [ScreenLine], start: Int, capacity: Int) -> Int {
  if heading_for(lines, start) is some(heading) and not crowds_out_heading(lines, start, capacity) {
    start + capacity - heading.size()
  } else {
    start + capacity
  }
}

// A screen may start inside a short warning only by leaving out blank lines, which no table has.
spec fn may_start_screen(lines: [ScreenLine], at: Int, capacity: Int) -> Bool {
  0 <= at < lines.size
    and not divides_table_row(lines, at)
    and (heading_for(lines, at) is none or not divides_short_warning(lines, at, capacity))
}

pub spec fn may_end(lines: [ScreenLine], at: Int, capacity: Int) -> Bool {
  spares_tables(lines, at, capacity) and not divides_short_warning(lines, at, capacity)
}

spec fn divides_nothing(lines: [ScreenLine], at: Int, capacity: Int) -> Bool {
  spares_tables(lines, at, capacity) and not divides_warning(lines, at)
}

spec fn is_divided(lines: [ScreenLine], at: Int, capacity: Int, divided: Divided) -> Bool {
  (divided == :nothing) == divides_nothing(lines, at, capacity)
    and (divided is :heading_and_row | :table_row) == not spares_tables(lines, at, capacity)
    and (divided == :warning_paragraph)
      == (spares_tables(lines, at, capacity) and divides_paragraph(lines, at))
}

spec fn is_last_clean_end(lines: [ScreenLine], start: Int, end: Int, capacity: Int) -> Bool {
  every at in end + 1..=full_end(lines, start, capacity) {
    not divides_nothing(lines, at, capacity)
  }
}

// The screen keeps every rule but the ones for its heading and its titles.
spec fn is_good_end(lines: [ScreenLine], start: Size, end: Size, capacity: Int) -> Bool {
  full = full_end(lines, start, capacity)
  start < end <= min(full, lines.size)
    and may_end(lines, end, capacity)
    and spares_paragraphs(lines, Page { start, end }, capacity)
    and (end == lines.size
      or (full < lines.size and every at in end + 1..=full {
        not divides_nothing(lines, at, capacity)
          or (parts_title(lines, end, at) and text_start(lines, at) < end + capacity)
      }))
}

// The rules for tables and warnings would allow this screen.
pub spec fn is_possible(lines: [ScreenLine], page: Page, capacity: Int) -> Bool {
  page.end <= lines.size
    and page.heading.size() + page.end - page.start <= capacity
    and may_end(lines, page.start, capacity)
    and may_end(lines, page.end, capacity)
    and shows_headings(lines, page, capacity)
}

// Warnings.

pub spec fn is_whole_warning(lines: [ScreenLine], start: Int, end: Int) -> Bool {
  0 <= start < end <= lines.size
    and (every at in start..end { lines[at].is_warning() })
    and (start == 0 or not lines[start - 1].is_warning())
    and (end == lines.size or not lines[end].is_warning())
}

spec fn divides_warning(lines: [ScreenLine], at: Int) -> Bool {
  0 < at < lines.size and lines[at - 1].is_warning() and lines[at].is_warning()
}

// Whether ending a screen before lines[at] would divide a warning that fits on one.
pub spec fn divides_short_warning(lines: [ScreenLine], at: Int, capacity: Int) -> Bool {
  any start in 0..at {
    any end in at + 1..=lines.size {
      is_whole_warning(lines, start, end) and end - start <= capacity
    }
  }
}

// These measure the warning that lines[at] is in.
spec fn warning_size(lines: [ScreenLine], at: Int) -> Int {
  warning_end(lines, at) - warning_start(lines, at)
}

spec fn warning_start(lines: [ScreenLine], at: Int) -> Int {
  claim if 0 <= at <= lines.size {
    0 <= result <= at
      and (every other in result..at { lines[other].is_warning() })
      and (result == 0 or not lines[result - 1].is_warning())
  }

  if 0 < at <= lines.size and lines[at - 1].is_warning() {
    warning_start(lines, at - 1)
  } else {
    at
  }
}

spec fn warning_end(lines: [ScreenLine], at: Int) -> Int {
  claim if 0 <= at <= lines.size {
    at <= result <= lines.size
      and (every other in at..result { lines[other].is_warning() })
      and (result == lines.size or not lines[result].is_warning())
  }

  decreases lines.size - at

  if 0 <= at < lines.size and lines[at].is_warning() { warning_end(lines, at + 1) } else { at }
}

// A screen only ends inside a warning's paragraph if that paragraph overfills the screen, by itself
// or below its title.
pub spec fn spares_paragraphs(lines: [ScreenLine], page: Page, capacity: Int) -> Bool {
  paragraph = lines.get(page.end)?.warning_paragraph else return true
  if lines.get(page.end - 1)?.warning_paragraph != paragraph { return true }
  if lines[page.end - 1].place != lines[page.end].place { return true }
  if lines[page.end - 1].is_title != lines[page.end].is_title { return true }
  if is_divided_for_title(lines, page, capacity) { return true }

  page.start + capacity < lines.size
    and every at in page.start..=page.start + capacity { lines[at].warning_paragraph == paragraph }
}

spec fn divides_paragraph(lines: [ScreenLine], at: Int) -> Bool {
  divides_warning(lines, at)
    and lines[at - 1].warning_paragraph == lines[at].warning_paragraph
    and lines[at - 1].place == lines[at].place
}

// This is true anywhere in a table, whose rows have their own rule.
spec fn is_paragraph_start(lines: [ScreenLine], at: Int) -> Bool {
  not divides_paragraph(lines, at)
    or lines[at].place is not none
    or lines[at - 1].is_title != lines[at].is_title
}

// Tables and their headings.

// The places agree with each other, and each of a table's rows fits on a screen with its heading.
pub spec fn are_placed(lines: [ScreenLine], capacity: Int) -> Bool {
  every at in 0..lines.size { is_placed(lines, at, capacity) }
}

pub spec fn is_placed(lines: [ScreenLine], at: Int, capacity: Int) -> Bool {
  if not (0 <= at < lines.size) { return false }

  place = lines[at].place else return true
  (heading, own) = (place.heading, place.table_row)
  is_text(lines[at])
    and own.start <= at < own.end <= lines.size
    and 0 < heading.size() <= capacity
    and (own == heading or (heading.end <= own.start and heading.size() + own.size() <= capacity))
    and (every other in own.start..own.end {
      lines[other].place == lines[at].place
        and lines[other].warning_paragraph == lines[at].warning_paragraph
    })
    and every other in heading.start..at {
      lines[other].place is some(above) and above.heading == heading
    }
}

// The heading that lines[at] is read against, if it's in a table and isn't the heading itself.
pub spec fn heading_for(lines: [ScreenLine], at: Int) -> Run? {
  if 0 <= at < lines.size and lines[at].place is some(place) and place.heading.end <= at {
    place.heading
  } else {
    none
  }
}

// Each of a table's rows has its heading above it, unless that would divide a warning that fits on
// a screen. Nothing is repeated but the heading of the table that the screen continues.
pub spec fn shows_headings(lines: [ScreenLine], page: Page, capacity: Int) -> Bool {
  (page.heading.size() == 0 or heading_for(lines, page.start) == page.heading)
    and every at in page.start..page.end {
      if heading_for(lines, at) is some(heading) {
        page.start <= heading.start
          or page.heading == heading
          or crowds_out_heading(lines, at, capacity)
      }
    }
}

// Ending a screen before lines[at] divides no row of a table, and only parts a heading from the row
// below it for a warning's sake.
pub spec fn spares_tables(lines: [ScreenLine], at: Int, capacity: Int) -> Bool {
  not divides_table_row(lines, at)
    and (not parts_heading(lines, at) or is_parted_by_warning(lines, at, capacity))
}

pub spec fn divides_table_row(lines: [ScreenLine], at: Int) -> Bool {
  0 <= at < lines.size and lines[at].place is some(place) and place.table_row.start < at
}

spec fn parts_heading(lines: [ScreenLine], at: Int) -> Bool {
  heading_for(lines, at) is some(heading) and heading.end == at
}

// A warning that fits on a screen begins with lines[at] and wouldn't fit with the heading, or ends
// with the heading and wouldn't fit with that row.
spec fn is_parted_by_warning(lines: [ScreenLine], at: Int, capacity: Int) -> Bool {
  if not (0 < at < lines.size) or divides_warning(lines, at) { return false }

  crowds_out_heading(lines, at, capacity)
    or (lines[at - 1].is_warning()
      and warning_size(lines, at - 1) <= capacity
      and lines[at].place is some(place)
      and place.table_row.end > full_end(lines, warning_start(lines, at - 1), capacity))
}

// The line is in a warning that fits on a screen, but not together with its row's heading.
pub spec fn crowds_out_heading(lines: [ScreenLine], at: Int, capacity: Int) -> Bool {
  heading_for(lines, at) is some(heading)
    and lines[at].is_warning()
    and warning_size(lines, at) <= capacity < heading.size() + warning_size(lines, at)
}

// Titles.

pub spec fn keeps_titles(lines: [ScreenLine], pages: [Page], capacity: Int) -> Bool {
  every page in pages { keeps_title(lines, page, capacity) }
}

// If a screen parts one of its titles from the first line of its text, then any screen that could
// show them together would have parted an earlier one.
pub spec fn keeps_title(lines: [ScreenLine], page: Page, capacity: Int) -> Bool {
  if not parts_title(lines, page.start, page.end) { return true }

  every other: Page {
    if is_possible(lines, other, capacity)
        and other.start <= title_start(lines, page.end)
        and text_start(lines, page.end) < other.end {
      parts_title(lines, page.start, other.start)
    }
  }
}

// A screen that parts a title from its text repeats any heading that it can, and ends as late as
// warnings and tables let it.
spec fn is_ready_for_titles(lines: [ScreenLine], page: Page, capacity: Int) -> Bool {
  if not parts_title(lines, page.start, page.end) { return true }

  heading = heading_for(lines, page.start) else no_lines
  page.heading == (if crowds_out_heading(lines, page.start, capacity) { no_lines } else { heading })
    and is_good_end(lines, page.start, page.end, capacity)
    and is_last_clean_end(lines, page.start, page.end, capacity)
}

// Ending a screen before lines[at] would part a title that begins in lines[start..] from its text.
pub spec fn parts_title(lines: [ScreenLine], start: Int, at: Int) -> Bool {
  start <= title_start(lines, at) < at and text_start(lines, at) < lines.size
}

// Neither blank nor part of a title.
pub spec fn is_text(line: ScreenLine) -> Bool { not line.is_title and not line.text.is_empty() }

// The first line of the titles that have no text between them and lines[at], or else `at`.
pub spec fn title_start(lines: [ScreenLine], at: Int) -> Int {
  claim if 0 <= at <= lines.size {
    0 <= result <= at
      and (every other in result..at { not is_text(lines[other]) })
      and (result == at or lines[result].is_title)
      and (result == 0 or not lines[result - 1].is_title)
  }

  if not (0 < at <= lines.size) or is_text(lines[at - 1]) { return at }

  above = title_start(lines, at - 1)
  if above < at - 1 or lines[at - 1].is_title { above } else { at }
}

// The first line of text from lines[at] on, or else the end of the notice.
pub spec fn text_start(lines: [ScreenLine], at: Int) -> Int {
  claim if 0 <= at <= lines.size {
    at <= result <= lines.size
      and (every other in at..result { not is_text(lines[other]) })
      and (result == lines.size or is_text(lines[result]))
  }

  decreases lines.size - at

  if 0 <= at < lines.size and not is_text(lines[at]) { text_start(lines, at + 1) } else { at }
}

// The screen has a title, and could only have ended between paragraphs by parting one from its
// text.
spec fn is_divided_for_title(lines: [ScreenLine], page: Page, capacity: Int) -> Bool {
  (any at in page.start + 1..page.end { parts_title(lines, page.start, at) })
    and every at in page.start + 1..=full_end(lines, page.start, capacity) {
      if may_end(lines, at, capacity) {
        divides_paragraph(lines, at) or parts_title(lines, page.start, at)
      }
    }
}

// No screen can end inside lines[start..end] without parting one of its titles from its text.
spec fn is_unbroken(lines: [ScreenLine], start: Int, end: Int, capacity: Int) -> Bool {
  every at in start + 1..end {
    not may_end(lines, at, capacity) or parts_title(lines, start, at)
  }
}

// The lines from lines[top] on can leave the screen that starts with lines[start].
spec fn may_move_from(lines: [ScreenLine], start: Int, top: Int, capacity: Int) -> Bool {
  may_end(lines, top, capacity)
    and is_paragraph_start(lines, top)
    and not parts_title(lines, start, top)
}
