// Lemmas for the layout's claims.
part of layout

proof fn blank_rows_show_nothing(rows: [Row]) {
  require every row in rows { row.text.is_empty() }
  claim visible_in_rows(rows).is_empty()
}

proof fn pages_are_in_order(rows: [Row], pages: [Page], capacity: Int) {
  require paging.covers(rows, pages, capacity)
  claim every later in 0..pages.size {
    every earlier in 0..later { pages[earlier].end <= pages[later].start }
  }
}

// The first `count` screens show all that comes before the next one.
proof fn nothing_is_left_off(
  rows: [Row],
  pages: [Page],
  screens: [Screen],
  display: Display,
  count: Int,
) {
  require paging.covers(rows, pages, display.height - 1)
  require 0 <= count <= screens.size and screens.size == pages.size
  require every at, screen in screens { shows_page(screen, rows, pages, at, display) }
  claim visible_on(screens[..count])
    == visible_in_rows(rows[..pages.get(count)?.start else rows.size])
  decreases count

  next = pages.get(count)?.start else rows.size
  end = pages.get(count - 1)?.end else 0
  pages_are_in_order(rows, pages, display.height - 1)
  blank_rows_show_nothing(rows[end..next])
  if count > 0 {
    page = pages[count - 1]
    screen = screens[count - 1]
    size = page.end - page.start
    nothing_is_left_off(rows, pages, screens, display, count - 1)
    blank_rows_show_nothing(screen[size..screen.size - 1])
  }
}

proof fn warnings_stay_whole(
  paragraphs: [Paragraph],
  blocks: [List<Row>],
  screens: [Screen],
  display: Display,
) {
  require are_wrapped(paragraphs, blocks, display) and is_paged(joined(blocks), screens, display)
  claim keeps_warnings_whole(paragraphs, blocks, screens, display)

  prove every start in 0..blocks.size {
    every end in start + 1..=blocks.size {
      if is_one_warning(paragraphs, start, end)
          and joined(blocks[start..end]).size < display.height {
        is_on_one_screen(joined(blocks[start..end]), screens)
      }
    }
  } by {
    warning_has_its_own_rows(paragraphs, blocks, start, end)
    top = joined(blocks[..start]).size
    short_run_is_on_one_screen(
      joined(blocks),
      top,
      top + joined(blocks[start..end]).size,
      screens,
      display,
    )
  }
}

// A warning's paragraphs give a run of flagged rows, with no flagged row on either side.
proof fn warning_has_its_own_rows(
  paragraphs: [Paragraph],
  blocks: [List<Row>],
  start: Int,
  end: Int,
) {
  require blocks.size == paragraphs.size and is_one_warning(paragraphs, start, end)
  require every at, block in blocks {
    block.size >= 1 and every row in block { row.is_warning() == paragraphs[at].is_warning }
  }

  spec top = joined(blocks[..start]).size
  spec run = joined(blocks[start..end])
  claim paging.is_whole_warning(joined(blocks), top, top + run.size)
  claim joined(blocks)[top..top + run.size] == run

  all_are_flagged(blocks[start..end])
  prove blocks[start..end] == [blocks[start]] + blocks[start + 1..end]
  if start > 0 {
    prove blocks[..start] == blocks[..start - 1] + [blocks[start - 1]]
  }

  if end < blocks.size { prove blocks[end..] == [blocks[end]] + blocks[end + 1..] }
}

proof fn all_are_flagged(blocks: [List<Row>]) {
  require every block in blocks {
    every row in block { row.is_warning() }
  }

  claim every row in joined(blocks) { row.is_warning() }
}

proof fn short_run_is_on_one_screen(
  rows: [Row],
  start: Int,
  end: Int,
  screens: [Screen],
  display: Display,
) {
  require is_paged(rows, screens, display)
  require paging.is_whole_warning(rows, start, end) and end - start < display.height
  claim is_on_one_screen(rows[start..end], screens)

  prove every pages: List<Page> {
    if paging.is_paging(rows, pages, display.height - 1)
        and screens.size == pages.size
        and every at, screen in screens { shows_page(screen, rows, pages, at, display) } {
      is_on_one_screen(rows[start..end], screens)
    }
  } by {
    prove every top in 0..end - start {
      if not rows[start + top].text.is_empty() {
        any screen in screens { has_run(screen, rows[start..end][top..]) }
      }
    } by {
      if pages.find_where(page => page.start <= start + top < page.end) is some(at) {
        page = pages[at]
        prove not paging.divides_short_warning(rows, page.end, display.height - 1)
        prove screens[at][start + top - page.start..end - page.start] == rows[start..end][top..]
      }
    }
  }
}
