// Lemmas for the layout's claims.
part of layout

proof fn blank_rows_show_nothing(rows: [Row]) {
  require every row in rows { row.text.is_empty() }
  claim visible_in_rows(rows).is_empty()
}

proof fn rows_split(rows: [Row], at: Int, end: Int) {
  require 0 <= at <= end <= rows.size
  claim visible_in_rows(rows[..end]) == visible_in_rows(rows[..at]) + visible_in_rows(rows[at..end])

  prove rows[..end] == rows[..at] + rows[at..end]
}

proof fn pages_are_in_order(rows: [Row], pages: [Page], capacity: Int) {
  require paging.covers(rows, pages, capacity)
  claim every later in 0..pages.size {
    every earlier in 0..later { pages[earlier].end <= pages[later].start }
  }
}

// The first `count` screens show all that comes before the next one.
proof fn nothing_is_left_off(
  rows: [Row],
  pages: [Page],
  screens: [Screen],
  display: Display,
  count: Int,
) {
  require paging.covers(rows, pages, display.height - 1)
  require 0 <= count <= screens.size and screens.size == pages.size
  require every at, screen in screens { shows_page(screen, rows, pages, at, display) }
  claim visible_on(screens[..count])
    == visible_in_rows(rows[..pages.get(count)?.start else rows.size])
  decreases count

  next = pages.get(count)?.start else rows.size
  end = pages.get(count - 1)?.end else 0
  pages_are_in_order(rows, pages, display.height - 1)
  prove every at in end..next { rows[at].text.is_empty() }
  blank_rows_show_nothing(rows[end..next])
  rows_split(rows, end, next)
  if count > 0 {
    page = pages[count - 1]
    screen = screens[count - 1]
    size = page.end - page.start
    nothing_is_left_off(rows, pages, screens, display, count - 1)
    rows_split(rows, page.start, end)
    blank_rows_show_nothing(screen[size..screen.size - 1])
    rows_split(screen, size, screen.size - 1)
    prove screens[..count] == screens[..count - 1] + [screen]
  }
}
