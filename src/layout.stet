// Lays out a whole notice for one terminal.
import ./markup { Paragraph }
import ./pieces
import ./widths { Ambiguous }
import ./wrap { Room }

// A terminal reports its size in 16 bits.
pub type Width = Int where 1 <= it <= 65_535

// The margin is part of the width.
pub data Display { width: Width, margin: u16, ambiguous: Ambiguous }

pub data Row { text: Text }

pub type Misfit = text(line_number: Int, text: Text, room: Int)

pub fn lay_out(paragraphs: [Paragraph], display: Display) -> List<Row> {
  var rows = List<Row>()
  for paragraph in paragraphs { rows.append(paragraph_rows(paragraph, display)) }

  rows
}

fn paragraph_rows(paragraph: Paragraph, display: Display) -> List<Row> {
  cut = pieces.split(paragraph.spans)
  if cut.is_empty() { return [Row { text: "" }] }

  room = Room {
    text: display.width - display.margin,
    margin: display.margin,
    ambiguous: display.ambiguous,
  }

  lines = wrap.break_lines(cut, room) catch too_wide {
    fail Misfit.text(paragraph.line_number, too_wide.text, room.text)
  }

  var rows = List<Row>()
  for line in lines {
    text = wrap.line_text(cut, line)

    // A line is empty if it only held an indent that had to be dropped.
    if not text.is_empty() { rows.push(Row { text }) }
  }

  rows
}
