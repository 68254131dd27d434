// Chooses where screens end.
part paging/warnings, paging/headings, paging/titles
part terms/paging, proofs/paging

// One line on the terminal. A "row" is always a table's, and may take several of these.
pub data ScreenLine {
  text: Text,                      // Empty if the line is blank.
  warning_paragraph: Int? = none,  // The number of the paragraph it's from, if that's in a warning.
  place: Frozen<Place>? = none,    // This is none unless it's in a table.
  is_title: Bool = false,
}

// Which of the notice's lines show a table's heading, and which show this row of that table.
pub data Place { heading: Run, table_row: Run }

// This stands for lines[start..end].
pub data Run { start: Size, end: Size }

const no_lines = Run { start: 0, end: 0 }

pub fn Run.size(self) -> Int { @end - @start }

pub fn ScreenLine.is_warning(self) -> Bool { @warning_paragraph is not none }

// A screen repeats the heading's lines, if it has any, and then shows lines[start..end].
pub data Page { heading: Run = no_lines, start: Size, end: Size }

pub fn paginate(lines: [ScreenLine], capacity: Size, moves_titles: Bool = true) -> List<Page> {
  require capacity >= 1
  proved require are_placed(lines, capacity)
  claim terminates
  claim is_paging(lines, result, capacity)
  claim if moves_titles { keeps_titles(lines, result, capacity) }

  var pages = List<Page>(), start = 0
  while start < lines.size {
    if lines[start].text.is_empty() {
      start += 1
    } else {
      page = page_from(lines, start, capacity, moves_titles)
      pages.push(page)
      start = page.end
    }
  }

  pages
}

fn page_from(lines: [ScreenLine], start: Size, capacity: Size, moves_titles: Bool) -> Page {
  proved require capacity >= 1
    and are_placed(lines, capacity)
    and may_start_screen(lines, start, capacity)
  claim result.start == start and result.heading.start <= result.heading.end <= start
  claim start < result.end <= min(start + capacity - result.heading.size(), lines.size)
  claim keeps_rules(lines, result, capacity)
  claim if moves_titles { keeps_title(lines, result, capacity) }

  proof short_by_size(lines, start, capacity)

  // Only the warning may go without the heading, so the table's next row waits for another screen.
  if crowding_warning(lines, start, capacity) is some(warning)
      and heading_above(lines, warning.end) == heading_above(lines, start) {
    return Page { start, end: warning.end }
  }

  heading = repeated_heading(lines, start, capacity)
  end = if moves_titles {
    end_keeping_titles(lines, start, capacity)
  } else {
    page_end(lines, start, start + 1, capacity)
  }

  Page { heading, start, end }
}

// Where a screen that starts with lines[start] ends if it's full.
fn find_full_end(lines: [ScreenLine], start: Size, capacity: Size) -> Int {
  claim result == full_end(lines, start, capacity)

  start + capacity - repeated_heading(lines, start, capacity).size()
}

// Ends the screen as late as it can among the places from `earliest` on that divide least.
fn page_end(lines: [ScreenLine], start: Size, earliest: Size, capacity: Size) -> Size {
  require start < lines.size and capacity >= 1
  proved require are_placed(lines, capacity) and may_start_screen(lines, start, capacity)
  proved require earliest == start + 1
    or (start < earliest <= min(full_end(lines, start, capacity), lines.size)
      and may_end(lines, earliest, capacity))
  claim earliest <= result <= min(full_end(lines, start, capacity), lines.size)
  claim spares_tables(lines, result, capacity)
  claim not divides_short_warning(lines, result, capacity)
  claim if earliest == start + 1 {
    spares_paragraphs(lines, Page { start, end: result }, capacity)
  }

  claim if divides_paragraph(lines, result) {
    every at in earliest..=full_end(lines, start, capacity) {
      if spares_tables(lines, at, capacity) { divides_paragraph(lines, at) }
    }
  }

  claim result == lines.size
    or (full_end(lines, start, capacity) < lines.size
      and every at in result + 1..=full_end(lines, start, capacity) {
        not divides_nothing(lines, at, capacity)
      })

  full = find_full_end(lines, start, capacity)
  if lines.size <= full { return lines.size }

  var best = full, least = divided_at(lines, full, capacity)
  for end in reverse earliest..full {
    invariant earliest <= end <= best <= full and is_divided(lines, best, capacity, least)
    invariant every at in end..=full {
      if divides_nothing(lines, at, capacity) { least == :nothing }
    }

    invariant every at in end..=full {
      if spares_tables(lines, at, capacity) { spares_tables(lines, best, capacity) }
    }

    invariant every at in end..=full {
      if spares_tables(lines, at, capacity) and least == :warning_paragraph {
        divides_paragraph(lines, at)
      }
    }

    divided = divided_at(lines, end, capacity)
    if Int(divided) < Int(least) {
      best = end
      least = divided
    }
  }

  proof tables_can_be_spared(lines, start, capacity)
  prove not divides_short_warning(lines, best, capacity) by {
    if divides_short_warning(lines, best, capacity) {
      if earliest == start + 1 {
        short_warning_can_be_spared(lines, start, best, capacity)
      } else {
        short_warning_can_move(lines, earliest, best, capacity)
      }
    }
  }

  prove if earliest == start + 1 {
    spares_paragraphs(lines, Page { start, end: best }, capacity)
  } by {
    if least == :warning_paragraph { paragraph_fills_screen(lines, start, full, capacity) }
  }

  best
}

// What the end of a screen divides, from the least serious to the most.
type Divided = nothing | warning | warning_paragraph | heading_and_row | table_row

fn divided_at(lines: [ScreenLine], end: Int, capacity: Size) -> Divided {
  require 0 < end < lines.size
  claim is_divided(lines, end, capacity, result)

  if lines[end].place is some(place) and place.table_row.start < end { return :table_row }
  if heading_above(lines, end)?.end == end and not must_part_heading(lines, end, capacity) {
    return :heading_and_row
  }

  above = lines[end - 1]
  below = lines[end]
  if not (above.is_warning() and below.is_warning()) { return :nothing }

  is_one_paragraph =
    above.warning_paragraph == below.warning_paragraph and above.place == below.place
  if is_one_paragraph { :warning_paragraph } else { :warning }
}
