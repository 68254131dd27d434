// Chooses where screens end.

pub data Row {
  text: Text,                 // Empty if the row is blank.
  warning_line: Int? = none,  // The line of the source that it's from, if that's in a warning.
  place: Place? = none,       // This is none unless it's in a table.
}

// Which of the notice's rows show a table's heading, and which show this row of that table.
pub data Place { heading: Run, table_row: Run }

// This stands for rows[start..end].
pub data Run { start: Size, end: Size }

const no_rows = Run { start: 0, end: 0 }

pub fn Run.size(self) -> Int { @end - @start }

pub fn Row.is_warning(self) -> Bool { @warning_line is not none }

// A screen repeats the heading's rows, if it has any, and then shows rows[start..end].
pub data Page { heading: Run = no_rows, start: Size, end: Size }

pub spec fn is_whole_warning(rows: [Row], start: Int, end: Int) -> Bool {
  0 <= start < end <= rows.size
    and (every at in start..end { rows[at].is_warning() })
    and (start == 0 or not rows[start - 1].is_warning())
    and (end == rows.size or not rows[end].is_warning())
}

// Whether ending a screen before rows[at] would divide a warning that fits on one.
pub spec fn divides_short_warning(rows: [Row], at: Int, capacity: Int) -> Bool {
  any start in 0..at {
    any end in at + 1..=rows.size {
      is_whole_warning(rows, start, end) and end - start <= capacity
    }
  }
}

// A screen only ends inside a warning's paragraph if that paragraph overfills the screen by itself.
pub spec fn spares_paragraphs(rows: [Row], page: Page, capacity: Int) -> Bool {
  line = rows.get(page.end)?.warning_line else return true
  if rows.get(page.end - 1)?.warning_line != line { return true }

  page.start + capacity < rows.size
    and every at in page.start..=page.start + capacity { rows[at].warning_line == line }
}

// Every row with text is on exactly one screen, in order, and no screen starts with a blank row.
pub spec fn covers(rows: [Row], pages: [Page], capacity: Int) -> Bool {
  (every page in pages {
    page.start < page.end <= min(page.start + capacity, rows.size)
      and not rows[page.start].text.is_empty()
  })
    and (every at in 1..pages.size { pages[at - 1].end <= pages[at].start })
    and every at, row in rows {
      row.text.is_empty() or any page in pages { page.start <= at < page.end }
    }
}

// A screen is full, unless the notice ends there or what follows is a warning that wouldn't fit.
pub spec fn is_filled(rows: [Row], page: Page, capacity: Int) -> Bool {
  full = page.start + capacity
  page.end == min(full, rows.size)
    or (full < rows.size and every at in page.end..=full { rows[at].is_warning() })
}

pub spec fn is_paging(rows: [Row], pages: [Page], capacity: Int) -> Bool {
  covers(rows, pages, capacity) and every page in pages {
    is_filled(rows, page, capacity)
      and not divides_short_warning(rows, page.end, capacity)
      and spares_paragraphs(rows, page, capacity)
  }
}

pub fn paginate(rows: [Row], capacity: Size) -> List<Page> {
  require capacity >= 1
  claim terminates
  claim is_paging(rows, result, capacity)

  var pages = List<Page>(), start = 0
  while start < rows.size {
    if rows[start].text.is_empty() {
      start += 1
    } else {
      page = page_from(rows, start, capacity)
      pages.push(page)
      start = page.end
    }
  }

  pages
}

fn page_from(rows: [Row], start: Size, capacity: Size) -> Page {
  heading = heading_above(rows, start) else no_rows
  Page { heading, start, end: page_end(rows, start, capacity - heading.size()) }
}

// This is none unless rows[at] is in a table, below its heading.
fn heading_above(rows: [Row], at: Int) -> Run? {
  place = try rows.get(at)?.place
  if at >= place.heading.end { place.heading } else { none }
}

// Ends the screen as late as it can among the places that divide least.
fn page_end(rows: [Row], start: Size, capacity: Size) -> Size {
  require start < rows.size and capacity >= 1
  claim start < result <= min(start + capacity, rows.size)
  claim not divides_short_warning(rows, result, capacity)
  claim spares_paragraphs(rows, Page { start, end: result }, capacity)
  claim is_filled(rows, Page { start, end: result }, capacity)

  if rows.size - start <= capacity { return rows.size }

  var best = start + capacity
  for end in reverse start + 1..start + capacity {
    // So if every place divides a warning, that warning has more rows than a screen.
    invariant if divided_at(rows, best) != :nothing {
      every at in end - 1..=start + capacity { rows[at].is_warning() }
    }

    if Int(divided_at(rows, end)) < Int(divided_at(rows, best)) { best = end }
  }

  best
}

// What the end of a screen divides, from the least serious to the most.
type Divided = nothing | warning | warning_paragraph | heading_and_row | table_row

fn divided_at(rows: [Row], end: Int) -> Divided {
  require 0 < end < rows.size

  if rows[end].place is some(place) and place.table_row.start < end { return :table_row }
  if heading_above(rows, end)?.end == end { return :heading_and_row }
  if not (rows[end - 1].is_warning() and rows[end].is_warning()) { return :nothing }
  if rows[end - 1].warning_line == rows[end].warning_line { :warning_paragraph } else { :warning }
}
