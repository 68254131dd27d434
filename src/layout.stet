// Lays out a whole notice for one terminal.
import ./markup { Paragraph }
import ./paging { Row }
import ./pieces
import ./widths { Ambiguous, columns }
import ./wrap { Room }

// A terminal reports its size in 16 bits.
pub type Width = Int where 1 <= it <= 65_535
pub type Height = Int where 2 <= it <= 65_535

// The margin is part of the width, and the row with the screen's number is part of the height.
pub data Display { width: Width, height: Height, margin: u16, ambiguous: Ambiguous }

pub type Screen = List<Row>

pub type Misfit = text(line_number: Int, text: Text, room: Int) | screen_number(Text)

pub spec fn all_fit(rows: [Row], display: Display) -> Bool {
  every row in rows { columns(row.text, display.ambiguous) <= display.width }
}

pub fn lay_out(paragraphs: [Paragraph], display: Display) -> List<Screen> {
  claim if succeeds {
    every screen in result { screen.size == display.height and all_fit(screen, display) }
  }

  var rows = List<Row>()
  for paragraph in paragraphs { rows.append(paragraph_rows(paragraph, display)) }

  capacity = display.height - 1
  pages = paging.paginate(rows, capacity)

  var screens = List<Screen>()
  for at, page in pages {
    var screen = copy rows[page.start..page.end]
    screen.grow_to(capacity, Row { text: "" })
    screen.push(footer(at + 1, pages.size, display))
    screens.push(screen)
  }

  screens
}

// It's centered, since some terminals scroll when their bottom right corner is written to.
fn footer(number: Int, total: Int, display: Display) -> Row {
  claim if succeeds { columns(result.text, display.ambiguous) <= display.width }

  text = "{number}/{total}"
  spare = display.width - widths.text_width(text, display.ambiguous)
  if spare < 0 { fail Misfit.screen_number(text) }

  var centered = widths.spaces(spare / 2)
  widths.append(edit centered, text)
  Row { text: centered }
}

fn paragraph_rows(paragraph: Paragraph, display: Display) -> List<Row> {
  claim if succeeds { all_fit(result, display) }

  warning_line = if paragraph.is_warning { some(paragraph.line_number) } else { none }

  // A label with nothing after it is laid out as text.
  var label = copy paragraph.label
  var cut = pieces.split(paragraph.spans, keeps_indent: label.is_empty())
  if cut.is_empty() {
    cut = pieces.split([pieces.Span { text: replace(edit label, "") }])
  }

  if cut.is_empty() { return [Row { text: "", warning_line }] }

  indent = widths.text_width(label, display.ambiguous)
  room = Room {
    text: display.width - display.margin - indent,
    margin: display.margin,
    ambiguous: display.ambiguous,
  }

  lines = wrap.break_lines(cut, room) catch too_wide {
    fail Misfit.text(paragraph.line_number, too_wide.text, room.text)
  }

  var rows = List<Row>()
  for line in lines {
    var text = if line.start == 0 { copy label } else { widths.spaces(indent) }
    widths.append(edit text, wrap.line_text(cut, line))

    // A line is empty if it only held an indent that had to be dropped.
    if not text.is_empty() { rows.push(Row { text, warning_line }) }
  }

  rows
}
