// The terms in which the layout's claims are stated. None of this is compiled.
part of layout

pub spec fn all_fit(rows: [Row], display: Display) -> Bool {
  every row in rows { columns(row.text, display.ambiguous) <= display.width }
}

pub spec fn visible_in_paragraph(paragraph: Paragraph) -> [Char] {
  visible(paragraph.label) + visible_in_spans(paragraph.spans)
}

pub spec fn visible_in_rows(rows: [Row]) -> [Char] { rows.flat_map(row => visible(row.text)) }

// These are the paragraph's rows. Even a blank paragraph has one, so two warnings never touch.
pub spec fn is_wrapped(paragraph: Paragraph, rows: [Row], display: Display) -> Bool {
  if not (cut_up(paragraph, display) returns _) { return false }

  body = cut_up(paragraph, display)
  rows.size >= 1
    and (every row in rows { is_flagged_for(row, paragraph) })
    and visible_in_rows(rows) == visible_in_paragraph(paragraph)
    and if body.pieces.is_empty() {
      rows.size == 1 and rows[0].text.is_empty()
    } else {
      any lines: List<Line> { shows_lines(rows, body, lines) }
    }
}

spec fn is_flagged_for(row: Row, paragraph: Paragraph) -> Bool {
  if paragraph.is_warning {
    row.warning_line == paragraph.line_number
  } else {
    row.warning_line is none
  }
}

// The lines end at the best breaks, and each has a row, unless it only holds a dropped indent.
spec fn shows_lines(rows: [Row], body: Body, lines: [Line]) -> Bool {
  dropped = lines.size - rows.size
  wrap.covers(body.pieces, lines)
    and (every line in lines { wrap.is_best(body.pieces, line.start, line.end, body.room) })
    and (dropped == 0 or (dropped == 1 and only_holds_indent(body, lines[0])))
    and (every at, row in rows { shows_line(row, body, lines[at + dropped]) })
    and (every at, row in rows { starts_well(row, body, lines, at + dropped) })
}

spec fn only_holds_indent(body: Body, line: Line) -> Bool {
  body.label.is_empty() and wrap.text_of(body.pieces, line.start, line.end).is_empty()
}

spec fn shows_line(row: Row, body: Body, line: Line) -> Bool {
  row.text == lead_of(body, line) + wrap.text_of(body.pieces, line.start, line.end)
}

spec fn lead_of(body: Body, line: Line) -> [u8] {
  if line.start == 0 { body.label } else { repeated_byte(' ', body.indent) }
}

// If the row for lines[at] is seen to start with closing punctuation, no break could avoid that,
// unless it's the first row after a dropped indent.
spec fn starts_well(row: Row, body: Body, lines: [Line], at: Int) -> Bool {
  is_closing = visible(row.text).first() is some(c) and kinsoku.class_of(c) == :closing
  if not (0 < at < lines.size and is_closing) { return true }

  only_holds_indent(body, lines[at - 1])
    or wrap.must_strand_closing(body.pieces, lines[at - 1].start, body.room)
}

// A character or a part number is wider than one of the paragraph's lines.
pub spec fn has_misfit(paragraph: Paragraph, display: Display) -> Bool {
  if not (cut_up(paragraph, display) returns _) { return false }

  body = cut_up(paragraph, display)
  any piece in body.pieces { wrap.is_too_wide(piece, body.room) }
}

// The screens are the notice's layout. Each block holds the rows of one paragraph.
pub spec fn is_layout(paragraphs: [Paragraph], screens: [Screen], display: Display) -> Bool {
  any blocks: List<List<Row>> {
    are_wrapped(paragraphs, blocks, display)
      and is_paged(joined(blocks), screens, display)
      and keeps_warnings_whole(paragraphs, blocks, screens, display)
  }
}

// If a warning's rows fit above a screen's number, one screen shows them all together.
spec fn keeps_warnings_whole(
  paragraphs: [Paragraph],
  blocks: [List<Row>],
  screens: [Screen],
  display: Display,
) -> Bool {
  every start in 0..blocks.size {
    every end in start + 1..=blocks.size {
      if is_one_warning(paragraphs, start, end)
          and joined(blocks[start..end]).size < display.height {
        is_on_one_screen(joined(blocks[start..end]), screens)
      }
    }
  }
}

spec fn is_one_warning(paragraphs: [Paragraph], start: Int, end: Int) -> Bool {
  0 <= start < end <= paragraphs.size
    and (every at in start..end { paragraphs[at].is_warning })
    and (start == 0 or not paragraphs[start - 1].is_warning)
    and (end == paragraphs.size or not paragraphs[end].is_warning)
}

// Only blank rows at the top may be left out.
spec fn is_on_one_screen(rows: [Row], screens: [Screen]) -> Bool {
  every top, row in rows {
    row.text.is_empty() or any screen in screens { has_run(screen, rows[top..]) }
  }
}

spec fn has_run(screen: [Row], run: [Row]) -> Bool {
  any at in 0..screen.size - run.size { screen[at..at + run.size] == run }
}

spec fn joined(blocks: [List<Row>]) -> [Row] { blocks.flat_map(block => block) }

spec fn are_wrapped(paragraphs: [Paragraph], blocks: [List<Row>], display: Display) -> Bool {
  blocks.size == paragraphs.size
    and every at, block in blocks { is_wrapped(paragraphs[at], block, display) }
}

spec fn is_paged(rows: [Row], screens: [Screen], display: Display) -> Bool {
  any pages: List<Page> {
    paging.is_paging(rows, pages, display.height - 1)
      and screens.size == pages.size
      and every at, screen in screens { shows_page(screen, rows, pages, at, display) }
  }
}

// The screen has the rows of pages[at], then blank rows, and then its number.
spec fn shows_page(screen: [Row], rows: [Row], pages: [Page], at: Int, display: Display) -> Bool {
  page = pages.get(at) else return false
  size = page.end - page.start
  0 <= size < screen.size
    and screen.size == display.height
    and page.end <= rows.size
    and screen[..size] == rows[page.start..page.end]
    and (every row in screen[size..screen.size - 1] {
      row.text.is_empty() and not row.is_warning()
    })
    and is_footer(screen[screen.size - 1], at + 1, pages.size)
}

spec fn screen_label(number: Int, total: Int) -> [u8] {
  signed_decimal(number) + "/" + signed_decimal(total)
}

// The rows need so many screens that one's number would be wider than the terminal.
spec fn has_too_many_screens(rows: [Row], display: Display) -> Bool {
  any pages: List<Page> {
    paging.is_paging(rows, pages, display.height - 1)
      and any number in 1..=pages.size { screen_label(number, pages.size).size > display.width }
  }
}

spec fn is_footer(row: Row, number: Int, total: Int) -> Bool {
  label = screen_label(number, total)
  not row.is_warning()
    and row.text.size >= label.size
    and row.text == repeated_byte(' ', row.text.size - label.size) + label
}

// All that a reader sees on the screens, apart from their numbers.
pub spec fn visible_on(screens: [Screen]) -> [Char] {
  screens.flat_map(screen => visible_in_rows(screen[..max(screen.size - 1, 0)]))
}
