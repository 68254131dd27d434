// Chooses where screens end.
part paging/warnings, paging/headings, paging/titles
part terms/paging, proofs/paging

// One line on the terminal. A "row" is always a table's, and may take several of these.
pub data ScreenLine {
  text: Text,                      // Empty if the line is blank.
  warning_paragraph: Int? = none,  // The number of the paragraph it's from, if that's in a warning.
  place: Frozen<Place>? = none,    // This is none unless it's in a table.
  is_title: Bool = false,
}

// Which of the notice's lines show a table's heading, and which show this row of that table.
pub data Place { heading: Run, table_row: Run }

// This stands for lines[start..end].
pub data Run { start: Size, end: Size }

const no_lines = Run { start: 0, end: 0 }

pub fn Run.size(self) -> Int { @end - @start }

pub fn ScreenLine.is_warning(self) -> Bool { @warning_paragraph is not none }

// A screen repeats the heading's lines, if it has any, and then shows lines[start..end].
pub data Page { heading: Run = no_lines, start: Size, end: Size }

pub fn paginate(lines: [ScreenLine], capacity: Size) -> List<Page> {
  require capacity >= 1
  proved require are_placed(lines, capacity)
  claim terminates
  claim is_paging(lines, result, capacity)
  claim keeps_titles(lines, result, capacity)

  var pages = List<Page>(), done = 0
  while next_start(lines, done) is some(start) {
    decreases lines.size - done

    page = with_titles_kept(lines, page_from(lines, start, capacity), capacity)
    pages.push(page)
    done = page.end
  }

  pages
}

// This pages titles like any other text, which may take fewer screens.
pub fn paginate_ignoring_titles(lines: [ScreenLine], capacity: Size) -> List<Page> {
  require capacity >= 1
  proved require are_placed(lines, capacity)
  claim terminates
  claim is_paging(lines, result, capacity)

  var pages = List<Page>(), done = 0
  while next_start(lines, done) is some(start) {
    decreases lines.size - done

    page = page_from(lines, start, capacity)
    pages.push(page)
    done = page.end
  }

  pages
}

// No screen starts with a blank line.
fn next_start(lines: [ScreenLine], done: Size) -> Size? {
  require done <= lines.size

  done + try lines[done..].find_where(line => not line.text.is_empty())
}

// The screen that starts with lines[start], by the rules for warnings and tables alone.
fn page_from(lines: [ScreenLine], start: Size, capacity: Size) -> Page {
  proved require capacity >= 1
    and are_placed(lines, capacity)
    and may_start_screen(lines, start, capacity)
  claim result.start == start and is_in_bounds(lines, result, capacity)
  claim keeps_rules(lines, result, capacity)
  claim is_ready_for_titles(lines, result, capacity)

  proof short_by_size(lines, start, capacity)

  // Only the warning may go without the heading, so the table's next row waits for another screen.
  if crowding_warning(lines, start, capacity) is some(warning)
      and heading_above(lines, warning.end) == heading_above(lines, start) {
    return Page { start, end: warning.end }
  }

  heading = repeated_heading(lines, start, capacity)
  Page { heading, start, end: page_end(lines, start, capacity) }
}

// Where a screen that starts with lines[start] ends if it's full.
fn find_full_end(lines: [ScreenLine], start: Size, capacity: Size) -> Int {
  claim result == full_end(lines, start, capacity)

  start + capacity - repeated_heading(lines, start, capacity).size()
}

fn page_end(lines: [ScreenLine], start: Size, capacity: Size) -> Size {
  proved require capacity >= 1
    and are_placed(lines, capacity)
    and may_start_screen(lines, start, capacity)
  claim is_good_end(lines, start, result, capacity)
  claim result == lines.size or is_last_clean_end(lines, start, result, capacity)

  full = find_full_end(lines, start, capacity)
  proof tables_can_be_spared(lines, start, capacity)
  end = best_end(lines, start + 1, full, capacity)
  prove not divides_short_warning(lines, end, capacity) by {
    if divides_short_warning(lines, end, capacity) {
      short_warning_can_be_spared(lines, start, end, capacity)
    }
  }

  prove spares_paragraphs(lines, Page { start, end }, capacity) by {
    if divides_paragraph(lines, end) { paragraph_fills_screen(lines, start, full, capacity) }
  }

  end
}

// Of the ends from `first` to `last`, this is the latest of those that divide least.
fn best_end(lines: [ScreenLine], first: Size, last: Int, capacity: Size) -> Size {
  require 0 < first <= min(last, lines.size)
  claim first <= result <= min(last, lines.size)
  claim result == lines.size
    or (last < lines.size
      and every at in result + 1..=last { not divides_nothing(lines, at, capacity) })

  claim every at in first..=last {
    if divides_nothing(lines, at, capacity) { divides_nothing(lines, result, capacity) }
  }

  claim every at in first..=last {
    if spares_tables(lines, at, capacity) {
      spares_tables(lines, result, capacity)
        and (divides_paragraph(lines, at) or not divides_paragraph(lines, result))
    }
  }

  if lines.size <= last { return lines.size }

  var best = last, least = divided_at(lines, last, capacity)
  for end in reverse first..last {
    invariant first <= end <= best <= last and is_divided(lines, best, capacity, least)
    invariant every at in end..=last {
      if divides_nothing(lines, at, capacity) { least == :nothing }
    }

    divided = divided_at(lines, end, capacity)
    if Int(divided) < Int(least) {
      best = end
      least = divided
    }
  }

  best
}

// What the end of a screen divides, from the least serious to the most.
type Divided = nothing | warning | warning_paragraph | heading_and_row | table_row

fn divided_at(lines: [ScreenLine], end: Int, capacity: Size) -> Divided {
  require 0 < end < lines.size
  claim is_divided(lines, end, capacity, result)

  if lines[end].place is some(place) and place.table_row.start < end { return :table_row }
  if heading_above(lines, end)?.end == end and not must_part_heading(lines, end, capacity) {
    return :heading_and_row
  }

  above = lines[end - 1]
  below = lines[end]
  if not (above.is_warning() and below.is_warning()) { return :nothing }

  is_one_paragraph =
    above.warning_paragraph == below.warning_paragraph and above.place == below.place
  if is_one_paragraph { :warning_paragraph } else { :warning }
}
