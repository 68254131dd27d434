// Chooses where screens end.
part terms/paging, proofs/paging

pub data Row {
  text: Text,                    // Empty if the row is blank.
  warning_line: Int? = none,     // The line of the source that it's from, if that's in a warning.
  place: Frozen<Place>? = none,  // This is none unless it's in a table.
  is_title: Bool = false,
}

// Which of the notice's rows show a table's heading, and which show this row of that table.
pub data Place { heading: Run, table_row: Run }

// This stands for rows[start..end].
pub data Run { start: Size, end: Size }

const no_rows = Run { start: 0, end: 0 }

pub fn Run.size(self) -> Int { @end - @start }

pub fn Row.is_warning(self) -> Bool { @warning_line is not none }

// A screen repeats the heading's rows, if it has any, and then shows rows[start..end].
pub data Page { heading: Run = no_rows, start: Size, end: Size }

pub fn paginate(rows: [Row], capacity: Size, moves_titles: Bool = true) -> List<Page> {
  require capacity >= 1
  proved require are_placed(rows, capacity)
  claim terminates
  claim is_paging(rows, result, capacity)
  claim if moves_titles { keeps_titles(rows, result, capacity) }

  var pages = List<Page>(), start = 0
  while start < rows.size {
    if rows[start].text.is_empty() {
      start += 1
    } else {
      page = page_from(rows, start, capacity, moves_titles)
      pages.push(page)
      start = page.end
    }
  }

  pages
}

fn page_from(rows: [Row], start: Size, capacity: Size, moves_titles: Bool) -> Page {
  proved require capacity >= 1
    and are_placed(rows, capacity)
    and may_start_screen(rows, start, capacity)
  claim result.start == start and result.heading.start <= result.heading.end <= start
  claim start < result.end <= min(start + capacity - result.heading.size(), rows.size)
  claim keeps_rules(rows, result, capacity)
  claim if moves_titles { keeps_title(rows, result, capacity) }

  proof short_by_size(rows, start, capacity)

  // Only the warning may go without the heading, so the table's next row waits for another screen.
  if crowding_warning(rows, start, capacity) is some(warning)
      and heading_above(rows, warning.end) == heading_above(rows, start) {
    return Page { start, end: warning.end }
  }

  heading = repeated_heading(rows, start, capacity)
  end = if moves_titles {
    end_keeping_titles(rows, start, capacity)
  } else {
    page_end(rows, start, start + 1, capacity)
  }

  Page { heading, start, end }
}

// The heading that a screen gets if it starts with rows[start].
fn repeated_heading(rows: [Row], start: Size, capacity: Size) -> Run {
  if crowding_warning(rows, start, capacity) is not none { return no_rows }

  heading_above(rows, start) else no_rows
}

// Where that screen ends if it's full.
fn find_full_end(rows: [Row], start: Size, capacity: Size) -> Int {
  claim result == full_end(rows, start, capacity)

  start + capacity - repeated_heading(rows, start, capacity).size()
}

// This is none unless rows[at] is in a table, below its heading.
fn heading_above(rows: [Row], at: Int) -> Run? {
  place = try rows.get(at)?.place
  if at >= place.heading.end { place.heading } else { none }
}

// The warning that rows[at] is in, if it fits on a screen, but not under that row's heading.
fn crowding_warning(rows: [Row], at: Size, capacity: Size) -> Run? {
  claim (result is not none) == crowds_out_heading(rows, at, capacity)
  claim if result is some(warning) { warning.end == warning_end(rows, at) }

  heading = try heading_above(rows, at)
  warning = try short_warning(rows, at, capacity)
  if heading.size() + warning.size() > capacity { warning } else { none }
}

// The warning that rows[at] is in, if it fits on a screen. This looks no further than it has to,
// since it's asked on every screen of a long one.
fn short_warning(rows: [Row], at: Size, capacity: Size) -> Run? {
  claim terminates
  claim (result is not none) == (rows[at].is_warning() and warning_size(rows, at) <= capacity)
  claim if result is some(warning) {
    warning.start == warning_start(rows, at) and warning.end == warning_end(rows, at)
  }

  if not rows[at].is_warning() { return none }

  var start = at, end = at + 1
  while end - start <= capacity {
    if start > 0 and rows[start - 1].is_warning() {
      start -= 1
    } else if end < rows.size and rows[end].is_warning() {
      end += 1
    } else {
      return Run { start, end }
    }
  }

  none
}

// Ends the screen as late as it can among the places from `earliest` on that divide least.
fn page_end(rows: [Row], start: Size, earliest: Size, capacity: Size) -> Size {
  require start < rows.size and capacity >= 1
  proved require are_placed(rows, capacity) and may_start_screen(rows, start, capacity)
  proved require earliest == start + 1
    or (start < earliest <= min(full_end(rows, start, capacity), rows.size)
      and may_end(rows, earliest, capacity))
  claim earliest <= result <= min(full_end(rows, start, capacity), rows.size)
  claim spares_tables(rows, result, capacity)
  claim not divides_short_warning(rows, result, capacity)
  claim if earliest == start + 1 {
    spares_paragraphs(rows, Page { start, end: result }, capacity)
  }

  claim if divides_paragraph(rows, result) {
    every at in earliest..=full_end(rows, start, capacity) {
      if spares_tables(rows, at, capacity) { divides_paragraph(rows, at) }
    }
  }

  claim result == rows.size
    or (full_end(rows, start, capacity) < rows.size
      and every at in result + 1..=full_end(rows, start, capacity) {
        not divides_nothing(rows, at, capacity)
      })

  full = find_full_end(rows, start, capacity)
  if rows.size <= full { return rows.size }

  var best = full, least = divided_at(rows, full, capacity)
  for end in reverse earliest..full {
    invariant earliest <= end <= best <= full and is_divided(rows, best, capacity, least)
    invariant every at in end..=full {
      if divides_nothing(rows, at, capacity) { least == :nothing }
    }

    invariant every at in end..=full {
      if spares_tables(rows, at, capacity) { spares_tables(rows, best, capacity) }
    }

    invariant every at in end..=full {
      if spares_tables(rows, at, capacity) and least == :warning_paragraph {
        divides_paragraph(rows, at)
      }
    }

    divided = divided_at(rows, end, capacity)
    if Int(divided) < Int(least) {
      best = end
      least = divided
    }
  }

  proof tables_can_be_spared(rows, start, capacity)
  prove not divides_short_warning(rows, best, capacity) by {
    if divides_short_warning(rows, best, capacity) {
      if earliest == start + 1 {
        short_warning_can_be_spared(rows, start, best, capacity)
      } else {
        short_warning_can_move(rows, earliest, best, capacity)
      }
    }
  }

  prove if earliest == start + 1 {
    spares_paragraphs(rows, Page { start, end: best }, capacity)
  } by {
    if least == :warning_paragraph { paragraph_fills_screen(rows, start, full, capacity) }
  }

  best
}

// What the end of a screen divides, from the least serious to the most.
type Divided = nothing | warning | warning_paragraph | heading_and_row | table_row

fn divided_at(rows: [Row], end: Int, capacity: Size) -> Divided {
  require 0 < end < rows.size
  claim is_divided(rows, end, capacity, result)

  if rows[end].place is some(place) and place.table_row.start < end { return :table_row }
  if heading_above(rows, end)?.end == end and not must_part_heading(rows, end, capacity) {
    return :heading_and_row
  }

  above = rows[end - 1]
  below = rows[end]
  if not (above.is_warning() and below.is_warning()) { return :nothing }

  is_one_paragraph = above.warning_line == below.warning_line and above.place == below.place
  if is_one_paragraph { :warning_paragraph } else { :warning }
}

// Whether a warning that has to stay whole keeps a heading from the row below it, at rows[at].
// That warning either begins with the row or ends with the heading.
fn must_part_heading(rows: [Row], at: Size, capacity: Size) -> Bool {
  require 0 < at < rows.size
  claim result == is_parted_by_warning(rows, at, capacity)

  if rows[at].is_warning() {
    return not rows[at - 1].is_warning() and crowding_warning(rows, at, capacity) is not none
  }

  warning = short_warning(rows, at - 1, capacity) else return false
  rows[at].place is some(place)
    and place.table_row.end > find_full_end(rows, warning.start, capacity)
}

// Where the screen ends, once any title that it would part from its text has moved to the next.
fn end_keeping_titles(rows: [Row], start: Size, capacity: Size) -> Size {
  proved require capacity >= 1
    and are_placed(rows, capacity)
    and may_start_screen(rows, start, capacity)
  claim terminates
  claim is_good_end(rows, start, result, capacity)
  claim keeps_title(rows, Page { start, end: result }, capacity)

  var end = page_end(rows, start, start + 1, capacity)
  while kept_with_title(rows, start, end, capacity) is some(kept) {
    invariant is_good_end(rows, start, end, capacity)
    invariant end == rows.size or is_last_clean_end(rows, start, end, capacity)
    decreases rows.size - end

    if kept.start > start { return kept.start }

    // The title is at the top already, so the long warning that wanted a new screen starts here.
    end = page_end(rows, start, kept.end, capacity)
  }

  end
}

// If ending the screen before rows[end] would part a title from its text, these rows have to share
// a screen instead. It's none if they don't fit on one.
fn kept_with_title(rows: [Row], start: Size, end: Size, capacity: Size) -> Run? {
  proved require start < end <= rows.size and are_placed(rows, capacity)
  claim terminates
  claim if result is none { keeps_title(rows, Page { start, end }, capacity) }
  claim if result is some(kept) {
    parts_title(rows, start, end)
      and start <= kept.start < end
      and text_start(rows, end) < kept.end <= min(full_end(rows, kept.start, capacity), rows.size)
      and may_end(rows, kept.end, capacity)
      and (kept.start == start or may_move_from(rows, start, kept.start, capacity))
      and is_unbroken(rows, kept.start, kept.end, capacity)
  }

  title = try title_above(rows, start, end)
  text = end + try rows[end..].find_where(row => not row.is_title and not row.text.is_empty())
  prove text == text_start(rows, end)
  proof title_is_shared(rows, end)

  top = screen_top_for(rows, start, title, capacity)
  bottom = next_allowed_end(rows, text + 1, capacity)
  if bottom <= find_full_end(rows, top, capacity) { Run { start: top, end: bottom } } else { none }
}

// The first row that has to move with the title at rows[title]. That may be in a warning, which may
// have a heading or a title of its own.
fn screen_top_for(rows: [Row], start: Size, title: Size, capacity: Size) -> Size {
  proved require start <= title < rows.size and are_placed(rows, capacity)
  proved require is_paragraph_start(rows, title) and text_start(rows, title) < rows.size
  claim terminates
  claim start <= result <= title
  claim result == start or may_move_from(rows, start, result, capacity)
  claim is_unbroken(rows, result, title + 1, capacity)

  var top = title
  while top > start {
    invariant is_unbroken(rows, max(top, start), title + 1, capacity)
    decreases top

    proof title_is_shared(rows, top)
    top = held_together(rows, top, capacity)?.start
      else title_above(rows, start, top)
      else return top
  }

  start
}

fn next_allowed_end(rows: [Row], earliest: Size, capacity: Size) -> Size {
  proved require 0 < earliest <= rows.size and are_placed(rows, capacity)
  claim terminates
  claim earliest <= result <= rows.size and may_end(rows, result, capacity)
  claim every at in earliest..result { not may_end(rows, at, capacity) }

  var end = earliest
  while held_together(rows, end, capacity) is some(run) {
    decreases rows.size - end

    end = run.end
  }

  end
}

// The first row of the title that rows[at] comes after, with only blank rows between. It's none if
// that's above rows[start], as the title has been parted already.
fn title_above(rows: [Row], start: Size, at: Size) -> Size? {
  require at <= rows.size
  claim (result is not none) == (start <= title_start(rows, at) < at)
  claim if result is some(top) { top == title_start(rows, at) }

  var top: Size? = none
  for above in reverse 0..at {
    invariant if top is some(title) { start <= title < at }
    invariant title_start(rows, at)
      == if title_start(rows, above) < above { title_start(rows, above) } else { top else at }

    if rows[above].is_title {
      if above < start { return none }
      top = above
    } else if not rows[above].text.is_empty() {
      break
    }
  }

  top
}

// This is none if a screen may end before rows[at]. Otherwise it's some of the rows on either side
// that a table or a warning holds together.
fn held_together(rows: [Row], at: Size, capacity: Size) -> Run? {
  proved require 0 < at <= rows.size and are_placed(rows, capacity)
  claim (result is none) == may_end(rows, at, capacity)
  claim if result is some(run) {
    run.start < at < run.end <= rows.size
      and is_paragraph_start(rows, run.start)
      and every inside in run.start + 1..run.end { not may_end(rows, inside, capacity) }
  }

  if at == rows.size { return none }

  match divided_at(rows, at, capacity) {
    :nothing => none
    :warning | :warning_paragraph => short_warning(rows, at, capacity)
    :heading_and_row | :table_row => Run { start: at - 1, end: at + 1 }
  }
}
