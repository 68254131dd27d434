// Random runs of marks and text, and a model that says why one of them is refused.
import unicode
import ../layout { Display, Misfit }
import ../markup { Paragraph, Problem }
import ../pieces { Span }
import ../widths

const scraps: List<Text> = [
  "\n",
  "\n!",
  "\n- ",
  "\n1.",
  "\n1.!",
  "\n(1)",
  "\n■！",
  "７",
  "!",
  "・",
  "①",
  " ",
  "\u{3000}",
  "\t",
  "\{",
  "}",
  `{A B}`,
  "\\",
  "安",
  "A",
  "。",
  "「",
  "ﾞ",
  "\u{3099}",
  "\u{200b}",
  "\u{a0}",
  "⚠\u{fe0f}",
  "\u{ff5b}",
  "\u{ff5d}",
  "\u{1b}",
]

pub fn jumble(picks: [u8]) -> Text { picks.map(pick => scraps[pick % scraps.size]).join("") }

pub fn is_drawn(c: Char) -> Bool {
  c is not ' ' | '\t' | '\u{3000}' | '\u{a0}' | '\u{3099}' | '\u{200b}'
}

pub fn model_problem(line: Str) -> Problem? {
  model_text_problem(line) else if model_has_stray_mark(line) { :stray_mark } else { none }
}

// The line with every mark in its narrow form, and a ? for each escape that could hide one.
fn with_escapes_hidden(line: Str) -> Text {
  var text = line
    .replace("\u{200b}", "")
    .replace("\u{ff5b}", "\{")
    .replace("\u{ff5d}", "}")
    .replace("！", "!")
  for escape in [`\\`, `\{`, `\}`, `\!`] { text = text.replace(escape, "?") }

  text
}

// Finds a line's mistake without the parser, from the text on each side of its braces.
pub fn model_text_problem(line: Str) -> Problem? {
  if line.contains("\u{1b}") { return :control_character }

  parts = with_escapes_hidden(line).split('}').list()
  for at, part in parts {
    is_closed = at < parts.size - 1
    (_, number) = part.cut('{')
    match number {
      none => if is_closed { return :unopened_part }
      some(text) if text.has('{') => return :nested_part
      some(_) if not is_closed => return :unclosed_part
      some(text) => if not text.chars.any(is_drawn) { return :empty_part }
    }
  }

  none
}

// The line's braces have to be in pairs.
fn model_has_stray_mark(line: Str) -> Bool {
  text = with_escapes_hidden(line)
  start = unicode.trim(text).cut('!').0
  is_warning = ["", "- ", "・", "1.", "①"].any(label => {
    start.strip_prefix(label) is some(rest) and not rest.chars.any(is_drawn)
  })

  parts = text.split('!').list()
  for at in 1..parts.size {
    (before, after) = (parts[..at].join(""), parts[at..].join(""))
    if before.count("\{") == before.count("}")
        and not before.chars.any(c => c is '安' | 'A' | 'B' | 'ﾞ')
        and after.chars.any(c => c is '安' | 'A' | 'B' | 'ﾞ' | '1' | '７') {
      return not is_warning
    }
  }

  false
}

// The first thing that can't be divided and is wider than a line, as it would be reported.
pub fn model_misfit(paragraph: Paragraph, display: Display) -> Misfit? {
  has_text = paragraph.spans.any(span => span.text.chars.any(is_drawn))
  label = if has_text { paragraph.label } else { "" }
  spans = if has_text { paragraph.spans } else { [Span { text: paragraph.label }] }
  room = display.width - display.margin - widths.text_width(label, display.ambiguous)
  for span in spans {
    units = if span.is_part_number { [span.text[..]] } else { unicode.graphemes(span.text).list() }
    for unit in units.filter(text => text.chars.any(is_drawn)) {
      may_hang = not span.is_part_number and unit.chars.any(c => "。.!！)}\u{ff5d}".contains("{c}"))
      limit = if may_hang { room + display.margin } else { room }
      if widths.text_width(unit, display.ambiguous) > limit {
        return :text(paragraph.line_number, unit, room)
      }
    }
  }

  none
}
