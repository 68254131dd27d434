// The terms in which the layout's claims are stated. None of this is compiled.
part of layout

pub spec fn all_fit(rows: [Row], display: Display) -> Bool {
  every row in rows { columns(row.text, display.ambiguous) <= display.width }
}

pub spec fn visible_in_paragraph(paragraph: Paragraph) -> [Char] {
  visible(paragraph.label) + visible_in_spans(paragraph.spans)
}

pub spec fn visible_in_rows(rows: [Row]) -> [Char] { rows.flat_map(row => visible(row.text)) }

// These are the paragraph's rows. Even a blank paragraph has one, so two warnings never touch.
pub spec fn is_wrapped(paragraph: Paragraph, rows: [Row], display: Display) -> Bool {
  if not (cut_up(paragraph, display) returns _) { return false }

  body = cut_up(paragraph, display)
  rows.size >= 1
    and (every row in rows { is_flagged_for(row, paragraph) })
    and visible_in_rows(rows) == visible_in_paragraph(paragraph)
    and if body.pieces.is_empty() {
      rows.size == 1 and rows[0].text.is_empty()
    } else {
      any lines: List<Line> { shows_lines(rows, body, lines) }
    }
}

spec fn is_flagged_for(row: Row, paragraph: Paragraph) -> Bool {
  if paragraph.is_warning {
    row.warning_line == paragraph.line_number
  } else {
    row.warning_line is none
  }
}

// The lines end at the best breaks, and each has a row, unless it only holds a dropped indent.
spec fn shows_lines(rows: [Row], body: Body, lines: [Line]) -> Bool {
  dropped = lines.size - rows.size
  wrap.covers(body.pieces, lines)
    and (every line in lines { wrap.is_best(body.pieces, line.start, line.end, body.room) })
    and (dropped == 0 or (dropped == 1 and only_holds_indent(body, lines[0])))
    and (every at, row in rows { shows_line(row, body, lines[at + dropped]) })
    and (every at, row in rows { starts_well(row, body, lines, at + dropped) })
}

spec fn only_holds_indent(body: Body, line: Line) -> Bool {
  body.label.is_empty() and wrap.text_of(body.pieces, line.start, line.end).is_empty()
}

spec fn shows_line(row: Row, body: Body, line: Line) -> Bool {
  row.text == lead_of(body, line) + wrap.text_of(body.pieces, line.start, line.end)
}

spec fn lead_of(body: Body, line: Line) -> [u8] {
  if line.start == 0 { body.label } else { repeated_byte(' ', body.indent) }
}

// If the row for lines[at] is seen to start with closing punctuation, no break could avoid that.
spec fn starts_well(row: Row, body: Body, lines: [Line], at: Int) -> Bool {
  is_closing = visible(row.text).first() is some(c) and kinsoku.class_of(c) == :closing
  if not (0 < at < lines.size and is_closing) { return true }

  wrap.must_strand_closing(body.pieces, lines[at - 1].start, body.room)
}

// A character or a part number is wider than one of the paragraph's lines.
pub spec fn has_misfit(paragraph: Paragraph, display: Display) -> Bool {
  if not (cut_up(paragraph, display) returns _) { return false }

  body = cut_up(paragraph, display)
  any piece in body.pieces { wrap.is_too_wide(piece, body.room) }
}
