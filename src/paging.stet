// Chooses where screens end.

pub data Row {
  text: Text,                    // Empty if the row is blank.
  warning_line: Int? = none,     // The line of the source that it's from, if that's in a warning.
  place: Frozen<Place>? = none,  // This is none unless it's in a table.
}

// Which of the notice's rows show a table's heading, and which show this row of that table.
pub data Place { heading: Run, table_row: Run }

// This stands for rows[start..end].
pub data Run { start: Size, end: Size }

const no_rows = Run { start: 0, end: 0 }

pub fn Run.size(self) -> Int { @end - @start }

pub fn Row.is_warning(self) -> Bool { @warning_line is not none }

// A screen repeats the heading's rows, if it has any, and then shows rows[start..end].
pub data Page { heading: Run = no_rows, start: Size, end: Size }

pub spec fn is_whole_warning(rows: [Row], start: Int, end: Int) -> Bool {
  0 <= start < end <= rows.size
    and (every at in start..end { rows[at].is_warning() })
    and (start == 0 or not rows[start - 1].is_warning())
    and (end == rows.size or not rows[end].is_warning())
}

// Whether ending a screen before rows[at] would divide a warning that fits on one.
pub spec fn divides_short_warning(rows: [Row], at: Int, capacity: Int) -> Bool {
  any start in 0..at {
    any end in at + 1..=rows.size {
      is_whole_warning(rows, start, end) and end - start <= capacity
    }
  }
}

// A screen only ends inside a warning's paragraph if that paragraph overfills the screen by itself.
pub spec fn spares_paragraphs(rows: [Row], page: Page, capacity: Int) -> Bool {
  line = rows.get(page.end)?.warning_line else return true
  if rows.get(page.end - 1)?.warning_line != line { return true }

  page.start + capacity < rows.size
    and every at in page.start..=page.start + capacity { rows[at].warning_line == line }
}

// Every row with text is on exactly one screen, in order, and no screen starts with a blank row.
pub spec fn covers(rows: [Row], pages: [Page], capacity: Int) -> Bool {
  (every page in pages {
    page.start < page.end <= min(page.start + capacity, rows.size)
      and not rows[page.start].text.is_empty()
  })
    and (every at in 1..pages.size { pages[at - 1].end <= pages[at].start })
    and every at, row in rows {
      row.text.is_empty() or any page in pages { page.start <= at < page.end }
    }
}

// A screen is full, unless the notice ends there or what follows is a warning that wouldn't fit.
pub spec fn is_filled(rows: [Row], page: Page, capacity: Int) -> Bool {
  full = page.start + capacity
  page.end == min(full, rows.size)
    or (full < rows.size and every at in page.end..=full { rows[at].is_warning() })
}

pub spec fn is_paging(rows: [Row], pages: [Page], capacity: Int) -> Bool {
  covers(rows, pages, capacity) and every page in pages {
    is_filled(rows, page, capacity)
      and not divides_short_warning(rows, page.end, capacity)
      and spares_paragraphs(rows, page, capacity)
  }
}

pub fn paginate(rows: [Row], capacity: Size) -> List<Page> {
  require capacity >= 1
  claim terminates
  claim is_paging(rows, result, capacity)

  var pages = List<Page>(), start = 0
  while start < rows.size {
    if rows[start].text.is_empty() {
      start += 1
    } else {
      page = page_from(rows, start, capacity)
      pages.push(page)
      start = page.end
    }
  }

  pages
}

fn page_from(rows: [Row], start: Size, capacity: Size) -> Page {
  // Only the warning may go without the heading, so the table's next row waits for another screen.
  if crowding_warning(rows, start, capacity) is some(warning)
      and heading_above(rows, warning.end) == heading_above(rows, start) {
    return Page { start, end: warning.end }
  }

  heading = repeated_heading(rows, start, capacity)
  Page { heading, start, end: page_end(rows, start, capacity) }
}

// The heading that a screen gets if it starts with rows[start].
fn repeated_heading(rows: [Row], start: Size, capacity: Size) -> Run {
  if crowding_warning(rows, start, capacity) is not none { return no_rows }

  heading_above(rows, start) else no_rows
}

// Where that screen ends if it's full.
fn full_end(rows: [Row], start: Size, capacity: Size) -> Int {
  start + capacity - repeated_heading(rows, start, capacity).size()
}

// This is none unless rows[at] is in a table, below its heading.
fn heading_above(rows: [Row], at: Int) -> Run? {
  place = try rows.get(at)?.place
  if at >= place.heading.end { place.heading } else { none }
}

// The warning that rows[at] is in, if it fits on a screen, but not under that row's heading.
fn crowding_warning(rows: [Row], at: Size, capacity: Size) -> Run? {
  heading = try heading_above(rows, at)
  warning = try short_warning(rows, at, capacity)
  if heading.size() + warning.size() > capacity { warning } else { none }
}

// The warning that rows[at] is in, if it fits on a screen. This looks no further than it has to,
// since it's asked on every screen of a long one.
fn short_warning(rows: [Row], at: Size, capacity: Size) -> Run? {
  if not rows[at].is_warning() { return none }

  var start = at, end = at + 1
  while end - start <= capacity {
    if start > 0 and rows[start - 1].is_warning() {
      start -= 1
    } else if end < rows.size and rows[end].is_warning() {
      end += 1
    } else {
      return Run { start, end }
    }
  }

  none
}

// Ends the screen as late as it can among the places that divide least.
fn page_end(rows: [Row], start: Size, capacity: Size) -> Size {
  require start < rows.size and capacity >= 1
  claim start < result <= min(start + capacity, rows.size)
  claim not divides_short_warning(rows, result, capacity)
  claim spares_paragraphs(rows, Page { start, end: result }, capacity)
  claim is_filled(rows, Page { start, end: result }, capacity)

  full = full_end(rows, start, capacity)
  if rows.size <= full { return rows.size }

  var best = full, least = divided_at(rows, full, capacity)
  for end in reverse start + 1..full {
    divided = divided_at(rows, end, capacity)
    if Int(divided) < Int(least) {
      best = end
      least = divided
    }
  }

  best
}

// What the end of a screen divides, from the least serious to the most.
type Divided = nothing | warning | warning_paragraph | heading_and_row | table_row

fn divided_at(rows: [Row], end: Int, capacity: Size) -> Divided {
  require 0 < end < rows.size

  if rows[end].place is some(place) and place.table_row.start < end { return :table_row }
  if heading_above(rows, end)?.end == end and not must_part_heading(rows, end, capacity) {
    return :heading_and_row
  }

  if not (rows[end - 1].is_warning() and rows[end].is_warning()) { return :nothing }
  if rows[end - 1].warning_line == rows[end].warning_line { :warning_paragraph } else { :warning }
}

// Whether a warning that has to stay whole keeps a heading from the row below it, at rows[at].
// That warning either begins with the row or ends with the heading.
fn must_part_heading(rows: [Row], at: Size, capacity: Size) -> Bool {
  if rows[at].is_warning() {
    return not rows[at - 1].is_warning() and crowding_warning(rows, at, capacity) is not none
  }

  warning = short_warning(rows, at - 1, capacity) else return false
  rows[at].place is some(place) and place.table_row.end > full_end(rows, warning.start, capacity)
}
