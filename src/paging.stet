// Chooses where screens end.
part terms/paging, proofs/paging

// One line on the terminal. A "row" is always a table's, and may take several of these.
pub data ScreenLine {
  text: Text,                      // Empty if the line is blank.
  warning_paragraph: Int? = none,  // The number of the paragraph it's from, if that's in a warning.
  place: Frozen<Place>? = none,    // This is none unless it's in a table.
  is_title: Bool = false,
}

// Which of the notice's lines show a table's heading, and which show this row of that table.
pub data Place { heading: Run, table_row: Run }

// This stands for lines[start..end].
pub data Run { start: Size, end: Size }

const no_lines = Run { start: 0, end: 0 }

pub fn Run.size(self) -> Int { @end - @start }

pub fn ScreenLine.is_warning(self) -> Bool { @warning_paragraph is not none }

// A screen repeats the heading's lines, if it has any, and then shows lines[start..end].
pub data Page { heading: Run = no_lines, start: Size, end: Size }

pub fn paginate(lines: [ScreenLine], capacity: Size, moves_titles: Bool = true) -> List<Page> {
  require capacity >= 1
  proved require are_placed(lines, capacity)
  claim terminates
  claim is_paging(lines, result, capacity)
  claim if moves_titles { keeps_titles(lines, result, capacity) }

  var pages = List<Page>(), start = 0
  while start < lines.size {
    if lines[start].text.is_empty() {
      start += 1
    } else {
      page = page_from(lines, start, capacity, moves_titles)
      pages.push(page)
      start = page.end
    }
  }

  pages
}

fn page_from(lines: [ScreenLine], start: Size, capacity: Size, moves_titles: Bool) -> Page {
  proved require capacity >= 1
    and are_placed(lines, capacity)
    and may_start_screen(lines, start, capacity)
  claim result.start == start and result.heading.start <= result.heading.end <= start
  claim start < result.end <= min(start + capacity - result.heading.size(), lines.size)
  claim keeps_rules(lines, result, capacity)
  claim if moves_titles { keeps_title(lines, result, capacity) }

  proof short_by_size(lines, start, capacity)

  // Only the warning may go without the heading, so the table's next row waits for another screen.
  if crowding_warning(lines, start, capacity) is some(warning)
      and heading_above(lines, warning.end) == heading_above(lines, start) {
    return Page { start, end: warning.end }
  }

  heading = repeated_heading(lines, start, capacity)
  end = if moves_titles {
    end_keeping_titles(lines, start, capacity)
  } else {
    page_end(lines, start, start + 1, capacity)
  }

  Page { heading, start, end }
}

// The heading that a screen gets if it starts with lines[start].
fn repeated_heading(lines: [ScreenLine], start: Size, capacity: Size) -> Run {
  if crowding_warning(lines, start, capacity) is not none { return no_lines }

  heading_above(lines, start) else no_lines
}

// Where that screen ends if it's full.
fn find_full_end(lines: [ScreenLine], start: Size, capacity: Size) -> Int {
  claim result == full_end(lines, start, capacity)

  start + capacity - repeated_heading(lines, start, capacity).size()
}

// This is none unless lines[at] is in a table, below its heading.
fn heading_above(lines: [ScreenLine], at: Int) -> Run? {
  place = try lines.get(at)?.place
  if at >= place.heading.end { place.heading } else { none }
}

// The warning that lines[at] is in, if it fits on a screen, but not under its row's heading.
fn crowding_warning(lines: [ScreenLine], at: Size, capacity: Size) -> Run? {
  claim (result is not none) == crowds_out_heading(lines, at, capacity)
  claim if result is some(warning) { warning.end == warning_end(lines, at) }

  heading = try heading_above(lines, at)
  warning = try short_warning(lines, at, capacity)
  if heading.size() + warning.size() > capacity { warning } else { none }
}

// The warning that lines[at] is in, if it fits on a screen. This looks no further than it has to,
// since it's asked on every screen of a long one.
fn short_warning(lines: [ScreenLine], at: Size, capacity: Size) -> Run? {
  claim terminates
  claim (result is not none) == (lines[at].is_warning() and warning_size(lines, at) <= capacity)
  claim if result is some(warning) {
    warning.start == warning_start(lines, at) and warning.end == warning_end(lines, at)
  }

  if not lines[at].is_warning() { return none }

  var start = at, end = at + 1
  while end - start <= capacity {
    if start > 0 and lines[start - 1].is_warning() {
      start -= 1
    } else if end < lines.size and lines[end].is_warning() {
      end += 1
    } else {
      return Run { start, end }
    }
  }

  none
}

// Ends the screen as late as it can among the places from `earliest` on that divide least.
fn page_end(lines: [ScreenLine], start: Size, earliest: Size, capacity: Size) -> Size {
  require start < lines.size and capacity >= 1
  proved require are_placed(lines, capacity) and may_start_screen(lines, start, capacity)
  proved require earliest == start + 1
    or (start < earliest <= min(full_end(lines, start, capacity), lines.size)
      and may_end(lines, earliest, capacity))
  claim earliest <= result <= min(full_end(lines, start, capacity), lines.size)
  claim spares_tables(lines, result, capacity)
  claim not divides_short_warning(lines, result, capacity)
  claim if earliest == start + 1 {
    spares_paragraphs(lines, Page { start, end: result }, capacity)
  }

  claim if divides_paragraph(lines, result) {
    every at in earliest..=full_end(lines, start, capacity) {
      if spares_tables(lines, at, capacity) { divides_paragraph(lines, at) }
    }
  }

  claim result == lines.size
    or (full_end(lines, start, capacity) < lines.size
      and every at in result + 1..=full_end(lines, start, capacity) {
        not divides_nothing(lines, at, capacity)
      })

  full = find_full_end(lines, start, capacity)
  if lines.size <= full { return lines.size }

  var best = full, least = divided_at(lines, full, capacity)
  for end in reverse earliest..full {
    invariant earliest <= end <= best <= full and is_divided(lines, best, capacity, least)
    invariant every at in end..=full {
      if divides_nothing(lines, at, capacity) { least == :nothing }
    }

    invariant every at in end..=full {
      if spares_tables(lines, at, capacity) { spares_tables(lines, best, capacity) }
    }

    invariant every at in end..=full {
      if spares_tables(lines, at, capacity) and least == :warning_paragraph {
        divides_paragraph(lines, at)
      }
    }

    divided = divided_at(lines, end, capacity)
    if Int(divided) < Int(least) {
      best = end
      least = divided
    }
  }

  proof tables_can_be_spared(lines, start, capacity)
  prove not divides_short_warning(lines, best, capacity) by {
    if divides_short_warning(lines, best, capacity) {
      if earliest == start + 1 {
        short_warning_can_be_spared(lines, start, best, capacity)
      } else {
        short_warning_can_move(lines, earliest, best, capacity)
      }
    }
  }

  prove if earliest == start + 1 {
    spares_paragraphs(lines, Page { start, end: best }, capacity)
  } by {
    if least == :warning_paragraph { paragraph_fills_screen(lines, start, full, capacity) }
  }

  best
}

// What the end of a screen divides, from the least serious to the most.
type Divided = nothing | warning | warning_paragraph | heading_and_row | table_row

fn divided_at(lines: [ScreenLine], end: Int, capacity: Size) -> Divided {
  require 0 < end < lines.size
  claim is_divided(lines, end, capacity, result)

  if lines[end].place is some(place) and place.table_row.start < end { return :table_row }
  if heading_above(lines, end)?.end == end and not must_part_heading(lines, end, capacity) {
    return :heading_and_row
  }

  above = lines[end - 1]
  below = lines[end]
  if not (above.is_warning() and below.is_warning()) { return :nothing }

  is_one_paragraph =
    above.warning_paragraph == below.warning_paragraph and above.place == below.place
  if is_one_paragraph { :warning_paragraph } else { :warning }
}

// Whether a warning that has to stay whole keeps a heading from the row below it, at lines[at].
// That warning either begins with the row or ends with the heading.
fn must_part_heading(lines: [ScreenLine], at: Size, capacity: Size) -> Bool {
  require 0 < at < lines.size
  claim result == is_parted_by_warning(lines, at, capacity)

  if lines[at].is_warning() {
    return not lines[at - 1].is_warning() and crowding_warning(lines, at, capacity) is not none
  }

  warning = short_warning(lines, at - 1, capacity) else return false
  lines[at].place is some(place)
    and place.table_row.end > find_full_end(lines, warning.start, capacity)
}

// Where the screen ends, once any title that it would part from its text has moved to the next.
fn end_keeping_titles(lines: [ScreenLine], start: Size, capacity: Size) -> Size {
  proved require capacity >= 1
    and are_placed(lines, capacity)
    and may_start_screen(lines, start, capacity)
  claim terminates
  claim is_good_end(lines, start, result, capacity)
  claim keeps_title(lines, Page { start, end: result }, capacity)

  var end = page_end(lines, start, start + 1, capacity)
  while kept_with_title(lines, start, end, capacity) is some(kept) {
    invariant is_good_end(lines, start, end, capacity)
    invariant end == lines.size or is_last_clean_end(lines, start, end, capacity)
    decreases lines.size - end

    if kept.start > start { return kept.start }

    // The title is at the top already, so the long warning that wanted a new screen starts here.
    end = page_end(lines, start, kept.end, capacity)
  }

  end
}

// If ending the screen before lines[end] would part a title from its text, these lines have to
// share a screen instead. It's none if they don't fit on one.
fn kept_with_title(lines: [ScreenLine], start: Size, end: Size, capacity: Size) -> Run? {
  proved require start < end <= lines.size and are_placed(lines, capacity)
  claim terminates
  claim if result is none { keeps_title(lines, Page { start, end }, capacity) }
  claim if result is some(kept) {
    parts_title(lines, start, end)
      and start <= kept.start < end
      and text_start(lines, end)
        < kept.end
        <= min(full_end(lines, kept.start, capacity), lines.size)
      and may_end(lines, kept.end, capacity)
      and (kept.start == start or may_move_from(lines, start, kept.start, capacity))
      and is_unbroken(lines, kept.start, kept.end, capacity)
  }

  title = try title_above(lines, start, end)
  text = end + try lines[end..].find_where(line => not line.is_title and not line.text.is_empty())
  prove text == text_start(lines, end)
  proof title_is_shared(lines, end)

  top = screen_top_for(lines, start, title, capacity)
  bottom = next_allowed_end(lines, text + 1, capacity)
  if bottom <= find_full_end(lines, top, capacity) { Run { start: top, end: bottom } } else { none }
}

// The first line that has to move with the title at lines[title]. That may be in a warning, which
// may have a heading or a title of its own.
fn screen_top_for(lines: [ScreenLine], start: Size, title: Size, capacity: Size) -> Size {
  proved require start <= title < lines.size and are_placed(lines, capacity)
  proved require is_paragraph_start(lines, title) and text_start(lines, title) < lines.size
  claim terminates
  claim start <= result <= title
  claim result == start or may_move_from(lines, start, result, capacity)
  claim is_unbroken(lines, result, title + 1, capacity)

  var top = title
  while top > start {
    invariant is_unbroken(lines, max(top, start), title + 1, capacity)
    decreases top

    proof title_is_shared(lines, top)
    top = held_together(lines, top, capacity)?.start
      else title_above(lines, start, top)
      else return top
  }

  start
}

fn next_allowed_end(lines: [ScreenLine], earliest: Size, capacity: Size) -> Size {
  proved require 0 < earliest <= lines.size and are_placed(lines, capacity)
  claim terminates
  claim earliest <= result <= lines.size and may_end(lines, result, capacity)
  claim every at in earliest..result { not may_end(lines, at, capacity) }

  var end = earliest
  while held_together(lines, end, capacity) is some(run) {
    decreases lines.size - end

    end = run.end
  }

  end
}

// The first line of the title that lines[at] comes after, with only blank lines between. It's none
// if that's above lines[start], as the title has been parted already.
fn title_above(lines: [ScreenLine], start: Size, at: Size) -> Size? {
  require at <= lines.size
  claim (result is not none) == (start <= title_start(lines, at) < at)
  claim if result is some(top) { top == title_start(lines, at) }

  var top: Size? = none
  for above in reverse 0..at {
    invariant if top is some(title) { start <= title < at }
    invariant title_start(lines, at)
      == if title_start(lines, above) < above { title_start(lines, above) } else { top else at }

    if lines[above].is_title {
      if above < start { return none }
      top = above
    } else if not lines[above].text.is_empty() {
      break
    }
  }

  top
}

// This is none if a screen may end before lines[at]. Otherwise it's some of the lines on either
// side that a table or a warning holds together.
fn held_together(lines: [ScreenLine], at: Size, capacity: Size) -> Run? {
  proved require 0 < at <= lines.size and are_placed(lines, capacity)
  claim (result is none) == may_end(lines, at, capacity)
  claim if result is some(run) {
    run.start < at < run.end <= lines.size
      and is_paragraph_start(lines, run.start)
      and every inside in run.start + 1..run.end { not may_end(lines, inside, capacity) }
  }

  if at == lines.size { return none }

  match divided_at(lines, at, capacity) {
    :nothing => none
    :warning | :warning_paragraph => short_warning(lines, at, capacity)
    :heading_and_row | :table_row => Run { start: at - 1, end: at + 1 }
  }
}
