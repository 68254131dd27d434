// Decides when a table's heading is repeated, and when it gives way to a warning.
part of paging

// The heading that a screen gets if it starts with lines[start].
fn repeated_heading(lines: [ScreenLine], start: Size, capacity: Size) -> Run {
  if crowding_warning(lines, start, capacity) is not none { return no_lines }

  heading_above(lines, start) else no_lines
}

// This is none unless lines[at] is in a table, below its heading.
fn heading_above(lines: [ScreenLine], at: Int) -> Run? {
  place = try lines.get(at)?.place
  if at >= place.heading.end { place.heading } else { none }
}

// The warning that lines[at] is in, if it fits on a screen, but not under its row's heading.
fn crowding_warning(lines: [ScreenLine], at: Size, capacity: Size) -> Run? {
  claim (result is not none) == crowds_out_heading(lines, at, capacity)
  claim if result is some(warning) { warning.end == warning_end(lines, at) }

  heading = try heading_above(lines, at)
  warning = try short_warning(lines, at, capacity)
  if heading.size() + warning.size() > capacity { warning } else { none }
}

// Whether a warning that has to stay whole keeps a heading from the row below it, at lines[at].
// That warning either begins with the row or ends with the heading.
fn must_part_heading(lines: [ScreenLine], at: Size, capacity: Size) -> Bool {
  require 0 < at < lines.size
  claim result == is_parted_by_warning(lines, at, capacity)

  if lines[at].is_warning() {
    return not lines[at - 1].is_warning() and crowding_warning(lines, at, capacity) is not none
  }

  warning = short_warning(lines, at - 1, capacity) else return false
  lines[at].place is some(place)
    and place.table_row.end > find_full_end(lines, warning.start, capacity)
}
