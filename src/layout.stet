// Lays out a whole notice for one terminal.
import ./cells
import ./kinsoku
import ./markup { Paragraph }
import ./paging { Page, Place, Run, ScreenLine }
import ./pieces { Piece, visible_in, visible_in_spans }
import ./sizing { Column }
import ./widths { Ambiguous, columns, visible }
import ./wrap { Room }

part terms/layout, proofs/layout

// A terminal reports its size in 16 bits.
pub type Width = Int where 1 <= it <= 65_535
pub type Height = Int where 2 <= it <= 65_535

// The margin is part of the width, and the line with the screen's number is part of the height.
pub data Display { width: Width, height: Height, margin: u16, ambiguous: Ambiguous }

pub type Screen = List<ScreenLine>

pub type Misfit =
  | text(line_number: Int, text: Text, room: Int)
  | wide_table(line_number: Int, needed: Int, room: Int)
  | tall_heading(line_number: Int, needed: Int, room: Int)
  | tall_row(line_number: Int, needed: Int, room: Int)
  | screen_number(Text)

pub fn lay_out(paragraphs: [Paragraph], display: Display) -> List<Screen> {
  claim if succeeds {
    every screen in result { screen.size == display.height and all_fit(screen, display) }
  }

  claim if succeeds { is_layout(paragraphs, result, display) }

  // Nothing is lost, repeated or moved. For tables, it's `is_layout` that says so.
  claim if succeeds { visible_on(result) == visible_in_prose(paragraphs) }

  // A notice is refused if it has a misfit, and otherwise only for a table or a screen's number.
  claim if paragraphs.any(paragraph => has_misfit(paragraph, display)) {
    fails misfit and misfit is not :screen_number(_)
  }

  claim if fails misfit {
    misfit is :text(_, _, _) | :screen_number(_) or any at, paragraph in paragraphs {
      is_table_misfit(misfit, paragraph, heading_of(paragraphs, at) == at)
    }
  }

  claim if fails :text(line_number, _, _) {
    any paragraph in paragraphs {
      paragraph.line_number == line_number and has_misfit(paragraph, display)
    }
  }

  claim if fails :screen_number(_) {
    any wrapped: List<List<ScreenLine>> {
      are_wrapped(paragraphs, wrapped, display) and has_too_many_screens(joined(wrapped), display)
    }
  }

  spec var blocks: [List<ScreenLine>] = []
  var lines = List<ScreenLine>(), grid = List<Column>()
  for at, paragraph in paragraphs {
    invariant every block in blocks { block.size <= Size.max_items() }
    invariant blocks.size == at and lines == joined(blocks)
    invariant every done in 0..at { is_block(paragraphs, blocks[..done], blocks[done], display) }
    invariant every done in 0..at { not has_misfit(paragraphs[done], display) }
    invariant visible_in_lines(lines) == visible_in_prose(paragraphs[..at])
    invariant all_fit(lines, display) and paging.are_placed(lines, display.height - 1)
    invariant if at > 0 and paragraphs[at - 1].is_table_row() {
      is_grid_for(paragraphs[heading_of(paragraphs, at)..], grid, display)
    }

    proof last_line_gives_heading(paragraphs, blocks, display)

    if starts_table(paragraphs, at) { grid = table_grid(paragraphs[at..], display) }
    block = if paragraph.is_table_row() {
      table_row_lines(paragraph, grid, lines.last()?.place?.heading, lines.size, display)
    } else {
      paragraph_lines(paragraph, display)
    }

    prove is_block(paragraphs, blocks, block, display)
    proof block_is_placed(lines, block, display.height - 1)
    prove every done in 0..=at { (blocks + [block])[..done] == blocks[..done] }
    spec blocks += [block]
    lines.append(block)
  }

  prove are_wrapped(paragraphs, blocks, display)
  screens = fill_screens(lines, display)
  proof warnings_stay_whole(paragraphs, blocks, screens, display)
  proof rows_stay_under_headings(paragraphs, blocks, screens, display)
  proof titles_stay_with_text(lines, screens, display)
  screens
}

fn fill_screens(lines: [ScreenLine], display: Display) -> List<Screen> {
  proved require paging.are_placed(lines, display.height - 1)
  claim if succeeds and all_fit(lines, display) {
    every screen in result { screen.size == display.height and all_fit(screen, display) }
  }

  claim if succeeds { is_paged(lines, result, display) }
  claim if succeeds { visible_on(result) == visible_in_lines(lines) }
  claim if fails misfit {
    misfit is :screen_number(_) and has_too_many_screens(lines, display)
  }

  capacity = display.height - 1
  var pages = paging.paginate(lines, capacity)

  // Moving titles can add screens, and no notice may be refused for that.
  if "{pages.size}/{pages.size}".size > display.width {
    pages = paging.paginate_ignoring_titles(lines, capacity)
  }

  var screens = List<Screen>()
  for at, page in pages {
    // Each page so far has its screen.
    invariant screens.size == at
    invariant every done, screen in screens { shows_page(screen, lines, pages, done, display) }
    invariant if all_fit(lines, display) {
      every screen in screens { all_fit(screen, display) }
    }

    var screen = List<ScreenLine>()
    screen.reserve(display.height)
    screen.extend(lines[page.heading.start..page.heading.end])
    screen.extend(lines[page.start..page.end])
    screen.grow_to(capacity, ScreenLine { text: "" })
    screen.push(footer(at + 1, pages.size, display))
    screens.push(screen)
  }

  proof nothing_is_left_off(lines, pages, screens, display, pages.size)
  screens
}

// It's centered, since some terminals scroll when their bottom right corner is written to.
fn footer(number: Int, total: Int, display: Display) -> ScreenLine {
  claim if succeeds { columns(result.text, display.ambiguous) <= display.width }
  claim if succeeds { is_footer(result, number, total) }
  claim fails == (screen_label(number, total).size > display.width)

  text = "{number}/{total}"
  proof widths.ascii_is_narrow(text, display.ambiguous)
  spare = display.width - widths.text_width(text, display.ambiguous)
  if spare < 0 { fail Misfit.screen_number(text) }

  var centered = widths.spaces(spare / 2)
  widths.append(edit centered, text)
  ScreenLine { text: centered }
}

fn warning_paragraph_of(paragraph: Paragraph) -> Int? {
  if paragraph.is_warning { paragraph.line_number } else { none }
}

fn paragraph_lines(paragraph: Paragraph, display: Display) -> List<ScreenLine> {
  proved require not paragraph.is_table_row()
  claim if succeeds {
    all_fit(result, display) and is_wrapped(paragraph, result, display)
  }

  claim fails == has_misfit(paragraph, display)
  claim if fails misfit {
    misfit is :text(line_number, _, _) and line_number == paragraph.line_number
  }

  warning_paragraph = warning_paragraph_of(paragraph)
  body = cut_up(paragraph, display)
  if body.pieces.is_empty() { return [ScreenLine { text: "", warning_paragraph }] }

  ranges = wrap.break_lines(body.pieces, body.room) catch too_wide {
    fail Misfit.text(paragraph.line_number, too_wide.text, body.room.text)
  }

  is_title = paragraph.is_title()
  var lines = List<ScreenLine>()
  for at, range in ranges {
    // Each range of pieces so far has its line, unless it only held a dropped indent.
    invariant all_fit(lines, display)
    invariant every line in lines { is_flagged_for(line, paragraph) and line.place is none }
    invariant lines.size == at or (lines.size == at - 1 and only_holds_indent(body, ranges[0]))
    invariant every done, line in lines { shows_line(line, body, ranges[done + at - lines.size]) }
    invariant every done, line in lines { starts_well(line, body, ranges, done + at - lines.size) }

    invariant visible_in_lines(lines)
      == if at == 0 {
        []
      } else {
        visible(body.label) + visible_in(body.pieces[..ranges[at - 1].end])
      }

    text = text_with_lead(body, range)
    prove if at > 0 { visible(text).first() == body.pieces[range.start].first } by {
      prove body.pieces[range.start..range.end]
        == [body.pieces[range.start]] + body.pieces[range.start + 1..range.end]
    }

    prove starts_well(ScreenLine { text, warning_paragraph, is_title }, body, ranges, at)

    // A line is empty if it only held an indent that had to be dropped.
    if not text.is_empty() { lines.push(ScreenLine { text, warning_paragraph, is_title }) }
  }

  prove shows_lines(lines, body, ranges)
  lines
}

// A paragraph that's ready to wrap. Its label goes before the first line, and indents the others.
data Body { label: Text, indent: Size, pieces: List<Piece>, room: Room }

fn cut_up(paragraph: Paragraph, display: Display) -> Body {
  claim result.indent == columns(result.label, display.ambiguous)
  claim result.room.text == display.width - display.margin - result.indent
  claim result.room.margin == display.margin and result.room.ambiguous == display.ambiguous
  claim visible(result.label) + visible_in(result.pieces) == visible_in_paragraph(paragraph)
  claim result.label
    == if visible_in_spans(paragraph.spans).is_empty() { "" } else { paragraph.label }
  claim pieces.text_in(result.pieces).is_prefix_of(
    if visible_in_spans(paragraph.spans).is_empty() {
      paragraph.label.bytes
    } else {
      pieces.text_in_spans(paragraph.spans)
    }
  )
  claim pieces.keeps_part_numbers(paragraph.spans, result.pieces)
  claim every at, piece in result.pieces {
    if visible(piece.text).is_empty() {
      result.label.is_empty() and at == 0 and piece.text.is_empty() and result.pieces.size > 1
    }
  }

  // A label with nothing after it is laid out as text.
  var label = copy paragraph.label
  var cut = pieces.split(paragraph.spans, keeps_indent: label.is_empty())
  if cut.is_empty() {
    cut = pieces.split([pieces.Span { text: replace(edit label, "") }])
  }

  indent = widths.text_width(label, display.ambiguous)
  room = Room {
    text: display.width - display.margin - indent,
    margin: display.margin,
    ambiguous: display.ambiguous,
  }

  Body { label, indent, pieces: cut, room }
}

fn text_with_lead(body: Body, range: wrap.Line) -> Text {
  require range.start < range.end <= body.pieces.size
  claim result == lead_of(body, range) + wrap.text_of(body.pieces, range.start, range.end)
  claim visible(result)
    == (if range.start == 0 { visible(body.label) } else { [] })
      + visible_in(body.pieces[range.start..range.end])
  claim if body.indent == columns(body.label, body.room.ambiguous) {
    columns(result, body.room.ambiguous)
      == body.indent + wrap.line_width(body.pieces, range.start, range.end, body.room.ambiguous)
  }

  var text = if range.start == 0 { copy body.label } else { widths.spaces(body.indent) }
  widths.append(edit text, wrap.line_text(body.pieces, range))
  text
}

fn starts_table(paragraphs: [Paragraph], at: Size) -> Bool {
  paragraphs[at].is_table_row() and (at == 0 or not paragraphs[at - 1].is_table_row())
}

// The columns of the table that the paragraphs begin with.
fn table_grid(paragraphs: [Paragraph], display: Display) -> List<Column> {
  proved require paragraphs.first() is some(heading) and heading.is_table_row()
  claim if succeeds { sizing.is_grid(result, display.width - display.margin) }
  claim if fails misfit { is_table_misfit(misfit, paragraphs[0], true) }

  // Every one of the table's cells was measured.
  claim if succeeds {
    every depth, row in paragraphs {
      if row.is_table_row() and every above in 0..depth { paragraphs[above].is_table_row() } {
        every at, column in result {
          at < row.cells.size and sizing.has_room(row.cells[at], column.width, display.ambiguous)
        }
      }
    }
  }

  size = paragraphs.find_where(paragraph => not paragraph.is_table_row()) else paragraphs.size
  room = display.width - display.margin
  sizing.choose_columns(paragraphs[..size], room, display.ambiguous) catch too_wide {
    fail Misfit.wide_table(paragraphs[0].line_number, too_wide.needed, room)
  }
}

// The lines of one row of a table, which will follow the notice's first `start` lines. If there's
// no heading above the row, it's the heading.
fn table_row_lines(
  paragraph: Paragraph,
  grid: [Column],
  heading: Run?,
  start: Size,
  display: Display,
) -> List<ScreenLine> {
  require paragraph.cells.any(cell => markup.shows_text(cell))
  proved require sizing.is_grid(grid, display.width - display.margin)
  claim if succeeds {
    all_fit(result, display) and is_placed_below(result, heading, start, display.height - 1)
  }

  claim if succeeds {
    shows_cells(result, paragraph, grid, heading is none, display.ambiguous)
  }

  claim if fails misfit { is_table_misfit(misfit, paragraph, heading is none) }

  wrapped = cells.wrap_row(paragraph.cells, grid, display.ambiguous)
  needed = cells.tallest(wrapped) + if heading is none { 1 } else { 0 }
  room = display.height - 1 - (heading?.size() else 0)
  if needed > room {
    if heading is none {
      fail Misfit.tall_heading(paragraph.line_number, needed, room)
    }

    fail Misfit.tall_row(paragraph.line_number, needed, room)
  }

  var texts = cells.side_by_side(wrapped, grid, display.ambiguous)
  if heading is none { texts.append(cells.underline(grid, display.ambiguous)) }

  table_row = Run { start, end: start + texts.size }
  place = Frozen.of(Place { heading: heading else table_row, table_row })
  lines = texts.map(text => ScreenLine {
    text,
    warning_paragraph: warning_paragraph_of(paragraph),
    place,
  })

  prove lines.map(line => line.text) == texts
  lines
}
