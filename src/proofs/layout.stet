// Lemmas for the layout's claims.
part of layout

proof fn lines_show_no_prose(lines: [ScreenLine]) {
  require every line in lines { line.text.is_empty() or line.place is not none }
  claim visible_in_lines(lines).is_empty()
}

proof fn pages_are_in_order(lines: [ScreenLine], pages: [Page], capacity: Int) {
  require paging.covers(lines, pages, capacity)
  claim every later in 0..pages.size {
    every earlier in 0..later { pages[earlier].end <= pages[later].start }
  }
}

// The first `count` screens show all that comes before the next one.
proof fn nothing_is_left_off(
  lines: [ScreenLine],
  pages: [Page],
  screens: [Screen],
  display: Display,
  count: Int,
) {
  require paging.are_placed(lines, display.height - 1)
  require paging.is_paging(lines, pages, display.height - 1)
  require 0 <= count <= screens.size and screens.size == pages.size
  require every at, screen in screens { shows_page(screen, lines, pages, at, display) }
  claim visible_on(screens[..count])
    == visible_in_lines(lines[..pages.get(count)?.start else lines.size])
  decreases count

  next = pages.get(count)?.start else lines.size
  end = pages.get(count - 1)?.end else 0
  pages_are_in_order(lines, pages, display.height - 1)
  lines_show_no_prose(lines[end..next])
  if count > 0 {
    page = pages[count - 1]
    screen = screens[count - 1]
    top = page.heading.size()
    size = top + page.end - page.start
    lines_show_no_prose(screen[..top])
    prove screen[..screen.size - 1]
      == screen[..top] + screen[top..size] + screen[size..screen.size - 1]
    nothing_is_left_off(lines, pages, screens, display, count - 1)
    lines_show_no_prose(screen[size..screen.size - 1])
  }
}

proof fn warnings_stay_whole(
  paragraphs: [Paragraph],
  blocks: [List<ScreenLine>],
  screens: [Screen],
  display: Display,
) {
  require are_wrapped(paragraphs, blocks, display) and is_paged(joined(blocks), screens, display)
  claim keeps_warnings_whole(paragraphs, blocks, screens, display)

  prove every start in 0..blocks.size {
    every end in start + 1..=blocks.size {
      if is_one_warning(paragraphs, start, end)
          and joined(blocks[start..end]).size < display.height {
        is_on_one_screen(joined(blocks[start..end]), screens)
      }
    }
  } by {
    warning_has_its_own_lines(paragraphs, blocks, start, end)
    top = joined(blocks[..start]).size
    short_run_is_on_one_screen(
      joined(blocks),
      top,
      top + joined(blocks[start..end]).size,
      screens,
      display,
    )
  }
}

// A warning's paragraphs give a run of flagged lines, with no flagged line on either side.
proof fn warning_has_its_own_lines(
  paragraphs: [Paragraph],
  blocks: [List<ScreenLine>],
  start: Int,
  end: Int,
) {
  require blocks.size == paragraphs.size and is_one_warning(paragraphs, start, end)
  require every at, block in blocks {
    block.size >= 1 and every line in block { line.is_warning() == paragraphs[at].is_warning }
  }

  spec top = joined(blocks[..start]).size
  spec run = joined(blocks[start..end])
  claim paging.is_whole_warning(joined(blocks), top, top + run.size)
  claim joined(blocks)[top..top + run.size] == run

  all_are_flagged(blocks[start..end])
  prove blocks[start..end] == [blocks[start]] + blocks[start + 1..end]
  if start > 0 {
    prove blocks[..start] == blocks[..start - 1] + [blocks[start - 1]]
  }

  if end < blocks.size { prove blocks[end..] == [blocks[end]] + blocks[end + 1..] }
}

proof fn all_are_flagged(blocks: [List<ScreenLine>]) {
  require every block in blocks {
    every line in block { line.is_warning() }
  }

  claim every line in joined(blocks) { line.is_warning() }
}

proof fn short_run_is_on_one_screen(
  lines: [ScreenLine],
  start: Int,
  end: Int,
  screens: [Screen],
  display: Display,
) {
  require is_paged(lines, screens, display)
  require paging.is_whole_warning(lines, start, end) and end - start < display.height
  claim is_on_one_screen(lines[start..end], screens)

  prove every pages: List<Page> {
    if paging.is_paging(lines, pages, display.height - 1)
        and screens.size == pages.size
        and every at, screen in screens { shows_page(screen, lines, pages, at, display) } {
      is_on_one_screen(lines[start..end], screens)
    }
  } by {
    prove every top in 0..end - start {
      if not lines[start + top].text.is_empty() {
        any screen in screens { has_run(screen, lines[start..end][top..]) }
      }
    } by {
      if pages.find_where(page => page.start <= start + top < page.end) is some(at) {
        page = pages[at]
        shift = page.heading.size() - page.start
        prove screens[at][start + top + shift..end + shift] == lines[start..end][top..]
      }
    }
  }
}

proof fn block_is_placed(lines: [ScreenLine], block: [ScreenLine], capacity: Int) {
  require paging.are_placed(lines, capacity)
  require (every line in block { line.place is none })
    or is_placed_below(block, lines.last()?.place?.heading, lines.size, capacity)
  claim paging.are_placed(lines + block, capacity)
}

proof fn last_line_gives_heading(
  paragraphs: [Paragraph],
  blocks: [List<ScreenLine>],
  display: Display,
) {
  spec at = blocks.size

  require at == 0 or is_block(paragraphs, blocks[..at - 1], blocks[at - 1], display)

  spec first = heading_of(paragraphs, at)
  claim match joined(blocks).last()?.place?.heading {
    some(heading) =>
      first < at and is_run(heading, joined(blocks[..first]).size, blocks[first].size)
    none => first == at
  }
}

proof fn rows_stay_under_headings(
  paragraphs: [Paragraph],
  blocks: [List<ScreenLine>],
  screens: [Screen],
  display: Display,
) {
  require are_wrapped(paragraphs, blocks, display) and is_paged(joined(blocks), screens, display)
  require paging.are_placed(joined(blocks), display.height - 1)
  claim keeps_rows_under_headings(paragraphs, blocks, screens, display)

  prove every at, paragraph in paragraphs {
    if paragraph.is_table_row() {
      is_under_heading(blocks, at, heading_of(paragraphs, at), screens, display)
    }
  } by {
    prove is_table_block(paragraphs, blocks[..at], blocks[at], display)
    block_is_a_run(blocks, at)
    block_is_a_run(blocks, heading_of(paragraphs, at))
    prove joined(blocks)[joined(blocks[..at]).size] == blocks[at][0]
    if blocks[at][0].place is some(place) {
      place_is_on_one_screen(joined(blocks), place.heading, place.table_row, screens, display)
    }
  }
}

proof fn block_is_a_run(blocks: [List<ScreenLine>], at: Int) {
  require 0 <= at < blocks.size

  spec top = joined(blocks[..at]).size
  claim top + blocks[at].size <= joined(blocks).size
  claim joined(blocks)[top..top + blocks[at].size] == blocks[at]
}

proof fn place_is_on_one_screen(
  lines: [ScreenLine],
  heading: Run,
  own: Run,
  screens: [Screen],
  display: Display,
) {
  require paging.are_placed(lines, display.height - 1) and is_paged(lines, screens, display)
  require own.start < own.end <= lines.size
  require lines[own.start].place is some(place)
    and place.heading == heading
    and place.table_row == own

  spec upper = owed_heading(lines, heading, own, display)
  spec lower = lines[own.start..own.end]
  claim any screen in screens { has_runs(screen, upper, lower) }

  prove paging.is_placed(lines, own.start, display.height - 1)
  prove every pages: List<Page> {
    if paging.is_paging(lines, pages, display.height - 1)
        and screens.size == pages.size
        and every at, screen in screens { shows_page(screen, lines, pages, at, display) } {
      any screen in screens { has_runs(screen, upper, lower) }
    }
  } by {
    if pages.find_where(page => page.start <= own.start < page.end) is some(at) {
      page = pages[at]
      shift = page.heading.size() - page.start
      top = if upper.is_empty() or heading.start < page.start { 0 } else { heading.start + shift }
      prove paging.keeps_rules(lines, page, display.height - 1)
      prove own.end <= page.end
      prove screens[at][own.start + shift..own.start + shift + lower.size] == lower
      prove top + upper.size <= own.start + shift
      prove screens[at][top..top + upper.size] == upper
      prove has_runs(screens[at], upper, lower)
    }
  }
}

proof fn titles_stay_with_text(lines: [ScreenLine], screens: [Screen], display: Display) {
  require lines.size <= Size.max_items()
  require paging.are_placed(lines, display.height - 1) and is_paged(lines, screens, display)
  claim keeps_titles_with_text(lines, screens, display)
    or titles_need_too_many_screens(lines, display)

  if titles_need_too_many_screens(lines, display) { return }

  prove every top in 0..lines.size {
    every text in top + 1..lines.size {
      if is_title_over(lines, top, text) and has_room_for_title(lines, top, text, display) {
        any screen in screens { has_run(screen, lines[top..text + 1]) }
      }
    }
  } by {
    title_is_on_one_screen(lines, top, text, screens, display)
  }
}

proof fn title_is_on_one_screen(
  lines: [ScreenLine],
  top: Int,
  text: Int,
  screens: [Screen],
  display: Display,
) {
  require lines.size <= Size.max_items()
  require paging.are_placed(lines, display.height - 1) and is_paged(lines, screens, display)
  require is_title_over(lines, top, text) and has_room_for_title(lines, top, text, display)
  require not titles_need_too_many_screens(lines, display)
  claim any screen in screens { has_run(screen, lines[top..text + 1]) }

  prove every pages: List<Page> {
    if paging.is_paging(lines, pages, display.height - 1)
        and paging.keeps_titles(lines, pages, display.height - 1)
        and screens.size == pages.size
        and every at, screen in screens { shows_page(screen, lines, pages, at, display) } {
      any screen in screens { has_run(screen, lines[top..text + 1]) }
    }
  } by {
    if pages.find_where(page => page.start <= top < page.end) is some(at) {
      page = pages[at]
      shift = page.heading.size() - page.start
      page_reaches_text(lines, top, text, page, display)
      prove screens[at][top + shift..text + 1 + shift] == lines[top..text + 1]
    }
  }
}

proof fn page_reaches_text(lines: [ScreenLine], top: Int, text: Int, page: Page, display: Display) {
  spec capacity = display.height - 1

  require lines.size <= Size.max_items() and paging.are_placed(lines, capacity)
  require is_title_over(lines, top, text) and has_room_for_title(lines, top, text, display)
  require page.start <= top < page.end and paging.keeps_title(lines, page, capacity)

  claim text < page.end

  paging.title_is_shared(lines, top + 1)
  prove every end in text + 1..=min(top + capacity, lines.size) {
    if paging.may_end(lines, end, capacity) {
      paging.is_possible(lines, Page { start: top, end }, capacity)
    }
  }
}
