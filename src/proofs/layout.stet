// Lemmas for the layout's claims.
part of layout

proof fn rows_show_no_prose(rows: [Row]) {
  require every row in rows { row.text.is_empty() or row.place is not none }
  claim visible_in_rows(rows).is_empty()
}

proof fn pages_are_in_order(rows: [Row], pages: [Page], capacity: Int) {
  require paging.covers(rows, pages, capacity)
  claim every later in 0..pages.size {
    every earlier in 0..later { pages[earlier].end <= pages[later].start }
  }
}

// The first `count` screens show all that comes before the next one.
proof fn nothing_is_left_off(
  rows: [Row],
  pages: [Page],
  screens: [Screen],
  display: Display,
  count: Int,
) {
  require paging.are_placed(rows, display.height - 1)
  require paging.is_paging(rows, pages, display.height - 1)
  require 0 <= count <= screens.size and screens.size == pages.size
  require every at, screen in screens { shows_page(screen, rows, pages, at, display) }
  claim visible_on(screens[..count])
    == visible_in_rows(rows[..pages.get(count)?.start else rows.size])
  decreases count

  next = pages.get(count)?.start else rows.size
  end = pages.get(count - 1)?.end else 0
  pages_are_in_order(rows, pages, display.height - 1)
  rows_show_no_prose(rows[end..next])
  if count > 0 {
    page = pages[count - 1]
    screen = screens[count - 1]
    top = page.heading.size()
    size = top + page.end - page.start
    rows_show_no_prose(screen[..top])
    prove screen[..screen.size - 1]
      == screen[..top] + screen[top..size] + screen[size..screen.size - 1]
    nothing_is_left_off(rows, pages, screens, display, count - 1)
    rows_show_no_prose(screen[size..screen.size - 1])
  }
}

proof fn warnings_stay_whole(
  paragraphs: [Paragraph],
  blocks: [List<Row>],
  screens: [Screen],
  display: Display,
) {
  require are_wrapped(paragraphs, blocks, display) and is_paged(joined(blocks), screens, display)
  claim keeps_warnings_whole(paragraphs, blocks, screens, display)

  prove every start in 0..blocks.size {
    every end in start + 1..=blocks.size {
      if is_one_warning(paragraphs, start, end)
          and joined(blocks[start..end]).size < display.height {
        is_on_one_screen(joined(blocks[start..end]), screens)
      }
    }
  } by {
    warning_has_its_own_rows(paragraphs, blocks, start, end)
    top = joined(blocks[..start]).size
    short_run_is_on_one_screen(
      joined(blocks),
      top,
      top + joined(blocks[start..end]).size,
      screens,
      display,
    )
  }
}

// A warning's paragraphs give a run of flagged rows, with no flagged row on either side.
proof fn warning_has_its_own_rows(
  paragraphs: [Paragraph],
  blocks: [List<Row>],
  start: Int,
  end: Int,
) {
  require blocks.size == paragraphs.size and is_one_warning(paragraphs, start, end)
  require every at, block in blocks {
    block.size >= 1 and every row in block { row.is_warning() == paragraphs[at].is_warning }
  }

  spec top = joined(blocks[..start]).size
  spec run = joined(blocks[start..end])
  claim paging.is_whole_warning(joined(blocks), top, top + run.size)
  claim joined(blocks)[top..top + run.size] == run

  all_are_flagged(blocks[start..end])
  prove blocks[start..end] == [blocks[start]] + blocks[start + 1..end]
  if start > 0 {
    prove blocks[..start] == blocks[..start - 1] + [blocks[start - 1]]
  }

  if end < blocks.size { prove blocks[end..] == [blocks[end]] + blocks[end + 1..] }
}

proof fn all_are_flagged(blocks: [List<Row>]) {
  require every block in blocks {
    every row in block { row.is_warning() }
  }

  claim every row in joined(blocks) { row.is_warning() }
}

proof fn short_run_is_on_one_screen(
  rows: [Row],
  start: Int,
  end: Int,
  screens: [Screen],
  display: Display,
) {
  require is_paged(rows, screens, display)
  require paging.is_whole_warning(rows, start, end) and end - start < display.height
  claim is_on_one_screen(rows[start..end], screens)

  prove every pages: List<Page> {
    if paging.is_paging(rows, pages, display.height - 1)
        and screens.size == pages.size
        and every at, screen in screens { shows_page(screen, rows, pages, at, display) } {
      is_on_one_screen(rows[start..end], screens)
    }
  } by {
    prove every top in 0..end - start {
      if not rows[start + top].text.is_empty() {
        any screen in screens { has_run(screen, rows[start..end][top..]) }
      }
    } by {
      if pages.find_where(page => page.start <= start + top < page.end) is some(at) {
        page = pages[at]
        shift = page.heading.size() - page.start
        prove screens[at][start + top + shift..end + shift] == rows[start..end][top..]
      }
    }
  }
}

proof fn block_is_placed(rows: [Row], block: [Row], capacity: Int) {
  require paging.are_placed(rows, capacity)
  require (every row in block { row.place is none })
    or is_placed_below(block, rows.last()?.place?.heading, rows.size, capacity)
  claim paging.are_placed(rows + block, capacity)
}

proof fn last_row_gives_heading(paragraphs: [Paragraph], blocks: [List<Row>], display: Display) {
  spec at = blocks.size

  require at == 0 or is_block(paragraphs, blocks[..at - 1], blocks[at - 1], display)

  spec first = heading_of(paragraphs, at)
  claim match joined(blocks).last()?.place?.heading {
    some(heading) =>
      first < at and is_run(heading, joined(blocks[..first]).size, blocks[first].size)
    none => first == at
  }
}

proof fn rows_stay_under_headings(
  paragraphs: [Paragraph],
  blocks: [List<Row>],
  screens: [Screen],
  display: Display,
) {
  require are_wrapped(paragraphs, blocks, display) and is_paged(joined(blocks), screens, display)
  require paging.are_placed(joined(blocks), display.height - 1)
  claim keeps_rows_under_headings(paragraphs, blocks, screens, display)

  prove every at, paragraph in paragraphs {
    if paragraph.is_table_row() {
      is_under_heading(blocks, at, heading_of(paragraphs, at), screens, display)
    }
  } by {
    prove is_table_block(paragraphs, blocks[..at], blocks[at], display)
    block_is_a_run(blocks, at)
    block_is_a_run(blocks, heading_of(paragraphs, at))
    prove joined(blocks)[joined(blocks[..at]).size] == blocks[at][0]
    if blocks[at][0].place is some(place) {
      place_is_on_one_screen(joined(blocks), place.heading, place.table_row, screens, display)
    }
  }
}

proof fn block_is_a_run(blocks: [List<Row>], at: Int) {
  require 0 <= at < blocks.size

  spec top = joined(blocks[..at]).size
  claim top + blocks[at].size <= joined(blocks).size
  claim joined(blocks)[top..top + blocks[at].size] == blocks[at]
}

proof fn place_is_on_one_screen(
  rows: [Row],
  heading: Run,
  own: Run,
  screens: [Screen],
  display: Display,
) {
  require paging.are_placed(rows, display.height - 1) and is_paged(rows, screens, display)
  require own.start < own.end <= rows.size
  require rows[own.start].place is some(place)
    and place.heading == heading
    and place.table_row == own

  spec upper = owed_heading(rows, heading, own, display)
  spec lower = rows[own.start..own.end]
  claim any screen in screens { has_runs(screen, upper, lower) }

  prove paging.is_placed(rows, own.start, display.height - 1)
  prove every pages: List<Page> {
    if paging.is_paging(rows, pages, display.height - 1)
        and screens.size == pages.size
        and every at, screen in screens { shows_page(screen, rows, pages, at, display) } {
      any screen in screens { has_runs(screen, upper, lower) }
    }
  } by {
    if pages.find_where(page => page.start <= own.start < page.end) is some(at) {
      page = pages[at]
      shift = page.heading.size() - page.start
      top = if upper.is_empty() or heading.start < page.start { 0 } else { heading.start + shift }
      prove paging.keeps_rules(rows, page, display.height - 1)
      prove own.end <= page.end
      prove screens[at][own.start + shift..own.start + shift + lower.size] == lower
      prove top + upper.size <= own.start + shift
      prove screens[at][top..top + upper.size] == upper
      prove has_runs(screens[at], upper, lower)
    }
  }
}

proof fn titles_stay_with_text(rows: [Row], screens: [Screen], display: Display) {
  require rows.size <= Size.max_items()
  require paging.are_placed(rows, display.height - 1) and is_paged(rows, screens, display)
  claim keeps_titles_with_text(rows, screens, display)
    or titles_need_too_many_screens(rows, display)

  if titles_need_too_many_screens(rows, display) { return }

  prove every top in 0..rows.size {
    every text in top + 1..rows.size {
      if is_title_over(rows, top, text) and has_room_for_title(rows, top, text, display) {
        any screen in screens { has_run(screen, rows[top..text + 1]) }
      }
    }
  } by {
    title_is_on_one_screen(rows, top, text, screens, display)
  }
}

proof fn title_is_on_one_screen(
  rows: [Row],
  top: Int,
  text: Int,
  screens: [Screen],
  display: Display,
) {
  require rows.size <= Size.max_items()
  require paging.are_placed(rows, display.height - 1) and is_paged(rows, screens, display)
  require is_title_over(rows, top, text) and has_room_for_title(rows, top, text, display)
  require not titles_need_too_many_screens(rows, display)
  claim any screen in screens { has_run(screen, rows[top..text + 1]) }

  prove every pages: List<Page> {
    if paging.is_paging(rows, pages, display.height - 1)
        and paging.keeps_titles(rows, pages, display.height - 1)
        and screens.size == pages.size
        and every at, screen in screens { shows_page(screen, rows, pages, at, display) } {
      any screen in screens { has_run(screen, rows[top..text + 1]) }
    }
  } by {
    if pages.find_where(page => page.start <= top < page.end) is some(at) {
      page = pages[at]
      shift = page.heading.size() - page.start
      page_reaches_text(rows, top, text, page, display)
      prove screens[at][top + shift..text + 1 + shift] == rows[top..text + 1]
    }
  }
}

proof fn page_reaches_text(rows: [Row], top: Int, text: Int, page: Page, display: Display) {
  spec capacity = display.height - 1

  require rows.size <= Size.max_items() and paging.are_placed(rows, capacity)
  require is_title_over(rows, top, text) and has_room_for_title(rows, top, text, display)
  require page.start <= top < page.end and paging.keeps_title(rows, page, capacity)

  claim text < page.end

  paging.title_is_shared(rows, top + 1)
  prove every end in text + 1..=min(top + capacity, rows.size) {
    if paging.may_end(rows, end, capacity) {
      paging.is_possible(rows, Page { start: top, end }, capacity)
    }
  }
}
