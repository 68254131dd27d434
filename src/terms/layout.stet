// The terms in which the layout's claims are stated. None of this is compiled.
part of layout

pub spec fn all_fit(lines: [ScreenLine], display: Display) -> Bool {
  every line in lines { columns(line.text, display.ambiguous) <= display.width }
}

pub spec fn visible_in_paragraph(paragraph: Paragraph) -> [Char] {
  visible(paragraph.label) + visible_in_spans(paragraph.spans)
}

// These leave out tables, whose cells are read down their columns, as `is_table_block` says.
pub spec fn visible_in_prose(paragraphs: [Paragraph]) -> [Char] {
  paragraphs.flat_map(paragraph => if paragraph.is_table_row() {
    []
  } else {
    visible_in_paragraph(paragraph)
  })
}

pub spec fn visible_in_lines(lines: [ScreenLine]) -> [Char] {
  lines.flat_map(line => if line.place is none { visible(line.text) } else { [] })
}

// These are the paragraph's lines. Even a blank paragraph has one, so two warnings never touch.
pub spec fn is_wrapped(paragraph: Paragraph, lines: [ScreenLine], display: Display) -> Bool {
  if not (cut_up(paragraph, display) returns _) { return false }

  body = cut_up(paragraph, display)
  lines.size >= 1
    and (every line in lines { is_flagged_for(line, paragraph) and line.place is none })
    and visible_in_lines(lines) == visible_in_paragraph(paragraph)
    and if body.pieces.is_empty() {
      lines.size == 1 and lines[0].text.is_empty()
    } else {
      any ranges: List<wrap.Line> { shows_lines(lines, body, ranges) }
    }
}

spec fn is_flagged_for(line: ScreenLine, paragraph: Paragraph) -> Bool {
  line.is_title == markup.is_title_line(paragraph)
    and if paragraph.is_warning {
      line.warning_paragraph == paragraph.line_number
    } else {
      line.warning_paragraph is none
    }
}

// The ranges end at the best breaks, and each has a line, unless it only holds a dropped indent.
spec fn shows_lines(lines: [ScreenLine], body: Body, ranges: [wrap.Line]) -> Bool {
  dropped = ranges.size - lines.size
  wrap.covers(body.pieces, ranges)
    and (every range in ranges { wrap.is_best(body.pieces, range.start, range.end, body.room) })
    and (dropped == 0 or (dropped == 1 and only_holds_indent(body, ranges[0])))
    and (every at, line in lines { shows_line(line, body, ranges[at + dropped]) })
    and (every at, line in lines { starts_well(line, body, ranges, at + dropped) })
}

spec fn only_holds_indent(body: Body, range: wrap.Line) -> Bool {
  body.label.is_empty() and wrap.text_of(body.pieces, range.start, range.end).is_empty()
}

spec fn shows_line(line: ScreenLine, body: Body, range: wrap.Line) -> Bool {
  line.text == lead_of(body, range) + wrap.text_of(body.pieces, range.start, range.end)
}

spec fn lead_of(body: Body, range: wrap.Line) -> [u8] {
  if range.start == 0 { body.label } else { repeated_byte(' ', body.indent) }
}

// If the line for ranges[at] is seen to start with closing punctuation, no break could avoid that,
// unless it's the first line after a dropped indent.
spec fn starts_well(line: ScreenLine, body: Body, ranges: [wrap.Line], at: Int) -> Bool {
  is_closing = visible(line.text).first() is some(c) and kinsoku.class_of(c) == :closing
  if not (0 < at < ranges.size and is_closing) { return true }

  only_holds_indent(body, ranges[at - 1])
    or wrap.must_strand_closing(body.pieces, ranges[at - 1].start, body.room)
}

// A character or a part number is wider than one of the paragraph's lines.
pub spec fn has_misfit(paragraph: Paragraph, display: Display) -> Bool {
  if paragraph.is_table_row() or not (cut_up(paragraph, display) returns _) { return false }

  body = cut_up(paragraph, display)
  any piece in body.pieces { wrap.is_too_wide(piece, body.room) }
}

// A table is only refused for needing more than there's room for, and at the right kind of line.
pub spec fn is_table_misfit(misfit: Misfit, paragraph: Paragraph, is_heading: Bool) -> Bool {
  paragraph.is_table_row() and match misfit {
    :wide_table(line_number, needed, room) | :tall_heading(line_number, needed, room) =>
      is_heading and line_number == paragraph.line_number and needed > room
    :tall_row(line_number, needed, room) =>
      not is_heading and line_number == paragraph.line_number and needed > room
    else => false
  }
}

// The first of the neighboring table rows that end with paragraphs[at].
pub spec fn heading_of(paragraphs: [Paragraph], at: Int) -> Int {
  claim if at >= 0 { 0 <= result <= at }

  if 0 < at <= paragraphs.size and paragraphs[at - 1].is_table_row() {
    heading_of(paragraphs, at - 1)
  } else {
    at
  }
}

// The block shows the table row that comes after the blocks above, in the columns that were chosen
// for its whole table.
spec fn is_table_block(
  paragraphs: [Paragraph],
  above: [List<ScreenLine>],
  block: [ScreenLine],
  display: Display,
) -> Bool {
  at = above.size
  paragraph = paragraphs.get(at) else return false
  first = heading_of(paragraphs, at)
  heading_size = if first == at { block.size } else { above[first].size }
  (any grid: List<Column> {
    is_grid_for(paragraphs[first..], grid, display)
      and shows_cells(block, paragraph, grid, first == at, display.ambiguous)
  })
    and every line in block {
      line.place is some(place)
        and is_run(place.table_row, joined(above).size, block.size)
        and is_run(place.heading, joined(above[..first]).size, heading_size)
    }
}

// These are the columns of the table that the paragraphs begin with.
spec fn is_grid_for(paragraphs: [Paragraph], grid: [Column], display: Display) -> Bool {
  paragraphs.first() is some(heading)
    and heading.is_table_row()
    and table_grid(paragraphs, display) returns chosen
    and chosen == grid
    and sizing.is_grid(grid, display.width - display.margin)
}

// The block is one row of a table, and fits on a screen with the heading, if it's below one.
spec fn is_placed_below(block: [ScreenLine], heading: Run?, start: Int, capacity: Int) -> Bool {
  block.size + (heading?.size() else 0) <= capacity and every line in block {
    paging.is_text(line)
      and line.warning_paragraph == block[0].warning_paragraph
      and line.place is some(place)
      and is_run(place.table_row, start, block.size)
      and place.heading == (heading else place.table_row)
  }
}

spec fn is_run(run: Run, start: Int, size: Int) -> Bool {
  run.start == start and run.end == start + size
}

// The lines have the paragraph's cells side by side, and then a heading's line of hyphens.
spec fn shows_cells(
  lines: [ScreenLine],
  paragraph: Paragraph,
  grid: [Column],
  is_heading: Bool,
  ambiguous: Ambiguous,
) -> Bool {
  texts = lines.map(line => line.text)
  size = if is_heading { lines.size - 1 } else { lines.size }
  size >= 1
    and (every line in lines { is_flagged_for(line, paragraph) })
    and (not is_heading or cells.is_underline(texts[size..], grid, ambiguous))
    and any wrapped: List<List<Text>> {
      cells.are_wrapped(paragraph.cells, wrapped, grid, ambiguous)
        and cells.is_side_by_side(texts[..size], wrapped, grid, ambiguous)
    }
}

// The screens are the notice's layout. Each block holds the lines of one paragraph.
pub spec fn is_layout(paragraphs: [Paragraph], screens: [Screen], display: Display) -> Bool {
  any blocks: List<List<ScreenLine>> {
    are_wrapped(paragraphs, blocks, display)
      and is_paged(joined(blocks), screens, display)
      and keeps_warnings_whole(paragraphs, blocks, screens, display)
      and keeps_rows_under_headings(paragraphs, blocks, screens, display)
      and (keeps_titles_with_text(joined(blocks), screens, display)
        or titles_need_too_many_screens(joined(blocks), display))
  }
}

// One screen shows all of a title and the first line of its text, if a screen could start with that
// title and end below that line.
spec fn keeps_titles_with_text(lines: [ScreenLine], screens: [Screen], display: Display) -> Bool {
  every top in 0..lines.size {
    every text in top + 1..lines.size {
      if is_title_over(lines, top, text) and has_room_for_title(lines, top, text, display) {
        any screen in screens { has_run(screen, lines[top..text + 1]) }
      }
    }
  }
}

// A title begins at lines[top], with text between it and any above, and its own text at
// lines[text].
spec fn is_title_over(lines: [ScreenLine], top: Int, text: Int) -> Bool {
  0 <= top < text < lines.size
    and lines[top].is_title
    and not lines[top].text.is_empty()
    and paging.is_text(lines[text])
    and (every at in top..text { not paging.is_text(lines[at]) })
    and every above in 0..top {
      not lines[above].is_title or any between in above..top { paging.is_text(lines[between]) }
    }
}

spec fn has_room_for_title(lines: [ScreenLine], top: Int, text: Int, display: Display) -> Bool {
  capacity = display.height - 1
  paging.may_end(lines, top, capacity) and any end in text + 1..=min(top + capacity, lines.size) {
    paging.may_end(lines, end, capacity)
  }
}

// One screen shows all of a table's row, and all of its heading higher up, unless the row is in a
// warning that only fits on a screen without that.
spec fn keeps_rows_under_headings(
  paragraphs: [Paragraph],
  blocks: [List<ScreenLine>],
  screens: [Screen],
  display: Display,
) -> Bool {
  blocks.size == paragraphs.size and every at, paragraph in paragraphs {
    if paragraph.is_table_row() {
      is_under_heading(blocks, at, heading_of(paragraphs, at), screens, display)
    }
  }
}

spec fn is_under_heading(
  blocks: [List<ScreenLine>],
  at: Int,
  first: Int,
  screens: [Screen],
  display: Display,
) -> Bool {
  if not (0 <= first <= at < blocks.size) { return false }

  is_excused = first == at
    or paging.crowds_out_heading(joined(blocks), joined(blocks[..at]).size, display.height - 1)
  any screen in screens {
    has_runs(screen, if is_excused { [] } else { blocks[first] }, blocks[at])
  }
}

// The lines that have to be above a table's row on its screen.
spec fn owed_heading(
  lines: [ScreenLine],
  heading: Run,
  own: Run,
  display: Display,
) -> [ScreenLine] {
  is_owed = heading.start <= heading.end <= min(own.start, lines.size)
    and not paging.crowds_out_heading(lines, own.start, display.height - 1)
  if is_owed { lines[heading.start..heading.end] } else { [] }
}

spec fn has_runs(screen: [ScreenLine], upper: [ScreenLine], lower: [ScreenLine]) -> Bool {
  any at in 0..screen.size - lower.size {
    screen[at..at + lower.size] == lower
      and any top in 0..=at - upper.size { screen[top..top + upper.size] == upper }
  }
}

// If a warning's lines fit above a screen's number, one screen shows them all together.
spec fn keeps_warnings_whole(
  paragraphs: [Paragraph],
  blocks: [List<ScreenLine>],
  screens: [Screen],
  display: Display,
) -> Bool {
  every start in 0..blocks.size {
    every end in start + 1..=blocks.size {
      if is_one_warning(paragraphs, start, end)
          and joined(blocks[start..end]).size < display.height {
        is_on_one_screen(joined(blocks[start..end]), screens)
      }
    }
  }
}

spec fn is_one_warning(paragraphs: [Paragraph], start: Int, end: Int) -> Bool {
  0 <= start < end <= paragraphs.size
    and (every at in start..end { paragraphs[at].is_warning })
    and (start == 0 or not paragraphs[start - 1].is_warning)
    and (end == paragraphs.size or not paragraphs[end].is_warning)
}

// Only blank lines at the top may be left out.
spec fn is_on_one_screen(lines: [ScreenLine], screens: [Screen]) -> Bool {
  every top, line in lines {
    line.text.is_empty() or any screen in screens { has_run(screen, lines[top..]) }
  }
}

spec fn has_run(screen: [ScreenLine], run: [ScreenLine]) -> Bool {
  any at in 0..screen.size - run.size { screen[at..at + run.size] == run }
}

spec fn joined(blocks: [List<ScreenLine>]) -> [ScreenLine] { blocks.flat_map(block => block) }

spec fn are_wrapped(paragraphs: [Paragraph], blocks: [List<ScreenLine>], display: Display) -> Bool {
  blocks.size == paragraphs.size
    and every at, block in blocks { is_block(paragraphs, blocks[..at], block, display) }
}

spec fn is_block(
  paragraphs: [Paragraph],
  above: [List<ScreenLine>],
  block: [ScreenLine],
  display: Display,
) -> Bool {
  paragraph = paragraphs.get(above.size) else return false
  if paragraph.is_table_row() {
    is_table_block(paragraphs, above, block, display)
  } else {
    is_wrapped(paragraph, block, display)
  }
}

spec fn is_paged(lines: [ScreenLine], screens: [Screen], display: Display) -> Bool {
  any pages: List<Page> {
    paging.is_paging(lines, pages, display.height - 1)
      and (paging.keeps_titles(lines, pages, display.height - 1)
        or titles_need_too_many_screens(lines, display))
      and screens.size == pages.size
      and every at, screen in screens { shows_page(screen, lines, pages, at, display) }
  }
}

// The screen has the heading and lines of pages[at], then blank lines, and then its number.
spec fn shows_page(
  screen: [ScreenLine],
  lines: [ScreenLine],
  pages: [Page],
  at: Int,
  display: Display,
) -> Bool {
  page = pages.get(at) else return false
  top = page.heading.size()
  size = top + page.end - page.start
  0 <= top <= size < screen.size
    and screen.size == display.height
    and page.heading.end <= page.end <= lines.size
    and screen[..top] == lines[page.heading.start..page.heading.end]
    and screen[top..size] == lines[page.start..page.end]
    and (every line in screen[size..screen.size - 1] {
      line.text.is_empty() and not line.is_warning()
    })
    and is_footer(screen[screen.size - 1], at + 1, pages.size)
}

spec fn screen_label(number: Int, total: Int) -> [u8] {
  signed_decimal(number) + "/" + signed_decimal(total)
}

// The lines need so many screens that one's number would be wider than the terminal.
spec fn has_too_many_screens(lines: [ScreenLine], display: Display) -> Bool {
  any pages: List<Page> {
    paging.is_paging(lines, pages, display.height - 1)
      and any number in 1..=pages.size { screen_label(number, pages.size).size > display.width }
  }
}

spec fn titles_need_too_many_screens(lines: [ScreenLine], display: Display) -> Bool {
  any pages: List<Page> {
    paging.is_paging(lines, pages, display.height - 1)
      and paging.keeps_titles(lines, pages, display.height - 1)
      and screen_label(pages.size, pages.size).size > display.width
  }
}

spec fn is_footer(line: ScreenLine, number: Int, total: Int) -> Bool {
  label = screen_label(number, total)
  not line.is_warning()
    and line.text.size >= label.size
    and line.text == repeated_byte(' ', line.text.size - label.size) + label
}

// All that a reader sees on the screens, apart from their numbers and tables.
pub spec fn visible_on(screens: [Screen]) -> [Char] {
  screens.flat_map(screen => visible_in_lines(screen[..max(screen.size - 1, 0)]))
}
