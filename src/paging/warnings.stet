// Finds the warnings that have to stay whole.
part of paging

// The warning that lines[at] is in, if it fits on a screen. This looks no further than it has to,
// since it's asked on every screen of a long one.
fn short_warning(lines: [ScreenLine], at: Size, capacity: Size) -> Run? {
  claim terminates
  claim (result is not none) == (lines[at].is_warning() and warning_size(lines, at) <= capacity)
  claim if result is some(warning) {
    warning.start == warning_start(lines, at) and warning.end == warning_end(lines, at)
  }

  if not lines[at].is_warning() { return none }

  var start = at, end = at + 1
  while end - start <= capacity {
    if start > 0 and lines[start - 1].is_warning() {
      start -= 1
    } else if end < lines.size and lines[end].is_warning() {
      end += 1
    } else {
      return Run { start, end }
    }
  }

  none
}
