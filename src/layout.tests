// Compares whole notices with a slow model, which has its own widths and rules.
import random
import unicode
import ./markup { Mistake, Problem }
import ./pieces { Span }

// Punctuation that `leads` may not start a line, but can't hang, as it's in a part number.
type Role = free | closes | leads | follows | opens

table Token    | gap: Str   | source: Str             | shown: Str   | role: Role {
  kanji        | ""         | "安"                    | "安"         | :free
  spaced_kanji | "\u{3000}" | "安"                    | "安"         | :free
  voiced       | ""         | "か\u{3099}"            | "か\u{3099}" | :free
  half_width   | ""         | "ﾙ"                     | "ﾙ"          | :free
  arrow        | ""         | "→"                     | "→"          | :free
  letter       | ""         | "A"                     | "A"          | :free
  spaced       | " "        | "B"                     | "B"          | :free
  part_number  | ""         | `{M-8 X}`               | "M-8 X"      | :free
  wide_braces  | ""         | "\u{ff5b} 軸A \u{ff5d}" | "軸A"        | :free
  dotted_part  | ""         | `{.5}`                  | ".5"         | :leads
  full_stop    | ""         | "。"                    | "。"         | :closes
  spaced_stop  | " "        | "。"                    | "。"         | :closes
  narrow_comma | ""         | "､"                     | "､"          | :closes
  end_quote    | ""         | "”"                     | "”"          | :closes
  small_kana   | ""         | "っ"                    | "っ"         | :follows
  celsius      | ""         | "℃"                     | "℃"          | :follows
  bracket      | ""         | "「"                    | "「"         | :opens
  end_bracket  | ""         | "」"                    | "」"         | :closes
  open_brace   | ""         | `\{`                    | `{`          | :opens
  close_brace  | ""         | `\}`                    | `}`          | :closes
  exclamation  | ""         | "\\！"                  | "！"         | :closes
  hyphen       | ""         | `\-`                    | "-"          | :free
  backslash    | ""         | `\\`                    | `\`          | :free
}

// What comes before a paragraph's text. A list's label indents every line, and spaces only one.
table Lead    | source: Str | label: Str  | indent: Str {
  nothing     | ""          | ""          | ""
  spaces      | "  "        | ""          | "  "
  tab         | "\t"        | ""          | " "
  wide_space  | "\u{3000}"  | ""          | "\u{3000}"
  dash        | "- "        | "・"        | ""
  bullet      | "・"        | "・"        | ""
  nested      | "  -  "     | "  ・"      | ""
  number      | "1. "       | "1. "       | ""
  wide_number | "１０．"    | "１０．"    | ""
  circled     | "\u{3000}②" | "\u{3000}②" | ""
}

const warning_marks: List<Text> = ["! ", "！\u{3000}", " !! ", "!"]

// These follow a bullet or a number, and take all their spaces with them.
const item_marks: List<Text> = ["!", "! ", "！\u{3000}", "!！! \t\u{3000}", "\u{e0100} ! "]

data Written { mark: Text, lead: Lead, item_mark: Text, tokens: List<Token> }

fn Written.source(self) -> Text {
  var text = @lead.source + @item_mark
  for at, token in @tokens {
    text.add(if at == 0 { token.source } else { token.gap + token.source })
  }

  // A mark with no space of its own would take the first one of an indent.
  if @mark == "!" and unicode.trim(@lead.source) != @lead.source {
    "! {text}"
  } else {
    @mark + text
  }
}

fn Written.has_mark(self) -> Bool { not @mark.is_empty() or not @item_mark.is_empty() }

fn Written.is_blank(self) -> Bool { @tokens.is_empty() and @lead.label.is_empty() }

fn model_width(text: Str, display: Display) -> Int {
  text.char_list().sum(c => match c {
    '\u{3099}' => 0
    ' '..='~' | 'ﾙ' | '､' => 1
    '→' | '”' | '℃' | '②' => if display.ambiguous == :wide { 2 } else { 1 }
    else => 2
  })
}

fn model_text(indent: Str, line: [Token]) -> Text {
  var text = copy indent
  for at, token in line {
    text.add(if at == 0 { token.shown } else { token.gap + token.shown })
  }

  text
}

fn model_fits(indent: Str, line: [Token], room: Int, display: Display) -> Bool {
  text_size = (line.find_last_where(token => token.role != :closes) else -1) + 1
  model_width(model_text(indent, line), display) <= room + display.margin
    and (text_size == 0 or model_width(model_text(indent, line[..text_size]), display) <= room)
}

fn model_joins(last: Token, next: Token) -> Bool {
  next.gap.is_empty() and last.shown.last_bytes(1).size == 1 and next.shown.first_bytes(1).size == 1
}

// Tries every length with all three rules, and then gives them up one at a time. A size of 0 drops
// the indent, and none means that the first token doesn't fit.
fn model_line_size(indent: Str, tokens: [Token], room: Int, display: Display) -> Int? {
  var longest = 0
  while longest < tokens.size and model_fits(indent, tokens[..longest + 1], room, display) {
    longest += 1
  }

  for rules_kept in reverse 0..4 {
    for size in reverse 0..longest + 1 {
      if size == 0 and indent.is_empty() { continue }

      next = tokens.get(size) else return size
      last = tokens.get(size - 1) else return 0  // Dropping the indent breaks no rule.
      broken = [
        next.role is :closes | :leads,
        next.role == :follows or last.role == :opens,
        model_joins(last, next),
      ]
      if not broken[..rules_kept].has(true) { return size }
    }
  }

  none
}

fn model_lines(written: Written, line_number: Int, display: Display) -> List<Text> {
  label = written.lead.label
  if written.tokens.is_empty() { return [label.trim_end()] }

  label_width = model_width(label, display)
  room = display.width - display.margin - label_width
  var lines = List<Text>(), rest = written.tokens[..], indent = written.lead.indent
  while not rest.is_empty() {
    size = model_line_size(indent, rest, room, display)
      else fail Misfit.text(line_number, rest[0].shown, room)

    lead = if lines.is_empty() { copy label } else { " ".repeat(label_width) }
    if size > 0 { lines.push(lead + model_text(indent, rest[..size])) }
    rest = rest[size..]
    indent = ""
  }

  lines
}

// A marked line is in a warning if the marked lines around it have text both ways.
fn model_is_warning(notice: [Written], at: Int) -> Bool {
  [notice[..at + 1].reversed(), copy notice[at..]].all(lines => {
    nearest = lines.first_where(written => not written.has_mark() or not written.is_blank())
    nearest is some(written) and written.has_mark()
  })
}

// Adds rows that go on one screen if they can.
fn place(edit screens: List<Screen>, rows: [Row], capacity: Int) {
  var needs_screen = (screens.last()?.size else capacity) + rows.size > capacity
  for row in rows {
    if needs_screen and row.text.is_empty() { continue }
    if needs_screen { screens.push([]) }
    edit screen = screens[screens.size - 1]
    screen.push(row)
    needs_screen = screen.size == capacity
  }
}

fn model(notice: [Written], display: Display) -> List<Screen> {
  var paragraphs = List<List<Row>>()
  for at, written in notice {
    warning_line = if model_is_warning(notice, at) { some(at + 1) } else { none }
    paragraphs.push(model_lines(written, at + 1, display).map(text => Row { text, warning_line }))
  }

  capacity = display.height - 1
  var screens = List<Screen>()
  for run in paragraphs.chunks_by(rows => rows[0].warning_line is none) {
    if run[0][0].warning_line is none {
      for row in run.flat_map(rows => copy rows) { place(edit screens, [row], capacity) }
      continue
    }

    if edit screens.last() is some(screen) and screen.size + run.sum(rows => rows.size) > capacity {
      screen.grow_to(capacity, Row { text: "" })
    }

    for rows in run { place(edit screens, rows, capacity) }
  }

  total = screens.size
  for at, edit screen in screens {
    number = "{at + 1}/{total}"
    if number.size > display.width { fail Misfit.screen_number(number) }
    screen.grow_to(capacity, Row { text: "" })
    screen.push(Row { text: number.pad_start((display.width + number.size) / 2) })
  }

  screens
}

fn draw_line(edit rng: random.Rng) -> Written {
  lead: Lead = if rng.below(3) == 0 { :nothing } else { Lead.all[rng.below(Lead.all.size)] }
  has_item_mark = not lead.label.is_empty() and rng.below(3) == 0
  Written {
    mark: if rng.below(3) == 0 { "" } else { warning_marks[rng.below(warning_marks.size)] },
    lead,
    item_mark: if has_item_mark { item_marks[rng.below(item_marks.size)] } else { "" },
    tokens: List.filled_by(rng.below(5) * rng.below(9), _ => Token.all[rng.below(Token.all.size)]),
  }
}

fn draw_notice(edit rng: random.Rng) -> List<Written> {
  List.filled_by(rng.below(12), _ => draw_line(edit rng))
}

// There's always room for a label by itself, but not always for the text after it.
fn draw_display(edit rng: random.Rng) -> Display {
  margin = u16(rng.below(5))
  Display {
    width: 6 + margin + rng.below(16),
    height: 2 + rng.below(12),
    margin,
    ambiguous: Ambiguous.all[rng.below(2)],
  }
}

test "whole notices match the model, and are refused just when it refuses them" (seed: u64) {
  var rng = random.new(seed)
  notice = draw_notice(edit rng)
  display = draw_display(edit rng)
  paragraphs = markup.parse(notice.map(written => written.source()).join("\n"))
  expected = model(notice, display) catch misfit {
    expect lay_out(paragraphs, display) fails refusal and refusal == misfit
    return
  }

  expect lay_out(paragraphs, display) == expected
}

// The pairs in JIS X 0208 that authors put around a phrase, whatever Unicode calls them. Braces are
// left out, as they're marks.
const bracket_pairs = "‘’“”（）〔〕［］〈〉《》『』【】＜＞≪≫"

fn rows_for(source: Str, display: Display) -> List<Text>? {
  paragraphs = markup.parse(source)
  screens = lay_out(paragraphs, display) catch _ { return none }
  screens.flat_map(screen => screen.map(row => row.text))
}

fn with_brackets(text: Str, pair: [Char]) -> Text {
  text.replace("「", "{pair[0]}").replace("」", "{pair[1]}")
}

test "a notice is laid out the same way, whichever brackets its author chose" (seed: u64) {
  var rng = random.new(seed)
  source = draw_notice(edit rng).map(written => written.source()).join("\n")
  display = Display { ..draw_display(edit rng), ambiguous: :wide }
  usual = rows_for(source, display)
  for pair in bracket_pairs.char_list().chunks(2) {
    expect rows_for(with_brackets(source, pair), display)
      == usual.map(rows => rows.map(row => with_brackets(row, pair)))
  }
}

const scraps: List<Text> = [
  "\n",
  "\n!",
  "\n- ",
  "\n1.",
  "\n1.!",
  "!",
  "・",
  "①",
  " ",
  "\u{3000}",
  "\t",
  "\{",
  "}",
  `{A B}`,
  "\\",
  "安",
  "A",
  "。",
  "「",
  "ﾞ",
  "\u{3099}",
  "\u{200b}",
  "\u{a0}",
  "⚠\u{fe0f}",
  "\u{ff5b}",
  "\u{ff5d}",
  "\u{1b}",
]

fn without_marks_or_space(text: Str) -> List<Char> {
  text.char_list().filter(c => {
    unicode.char_width(c) > 0 and not c.is_space() and not is_mark(c) and c != '・'
  })
}

fn is_mark(c: Char) -> Bool { c is '!' | '-' | '{' | '}' | '\u{ff5b}' | '\u{ff5d}' | '\\' }

// Finds a line's mistake without the parser, from the text on each side of its braces.
fn model_problem(line: Str) -> Problem? {
  if line.contains("\u{1b}") { return :control_character }

  braces = line.replace("\u{200b}", "").replace("\u{ff5b}", "\{").replace("\u{ff5d}", "}")
  unescaped = braces.replace(`\\`, "x").replace(`\{`, "x").replace(`\}`, "x")
  parts = unescaped.split('}').list()
  for at, part in parts {
    is_closed = at < parts.size - 1
    (_, number) = part.cut('{')
    match number {
      none => if is_closed { return :unopened_part }
      some(text) if text.has('{') => return :nested_part
      some(_) if not is_closed => return :unclosed_part
      some(text) => if not text.chars.any(is_drawn) { return :empty_part }
    }
  }

  none
}

fn jumble(picks: [u8]) -> Text { picks.map(pick => scraps[pick % scraps.size]).join("") }

test "a jumble is refused for its first mistake, and only if it has one" (picks: List<u8>) {
  source = jumble(picks)
  for at, line in source.split('\n').list() {
    if model_problem(line) is some(problem) {
      expect markup.parse(source) fails found and found == Mistake { line_number: at + 1, problem }
      return
    }
  }

  expect markup.parse(source) succeeds
}

test "invisible format characters change nothing, wherever they are" (seed: u64) {
  var rng = random.new(seed), pasted = ""
  source = draw_notice(edit rng).map(written => written.source()).join("\n")
  hidden = "\u{ad}\u{200b}\u{200c}\u{200d}\u{2060}\u{2063}\u{feff}".char_list()
  for c in source.chars {
    while rng.below(4) == 0 { pasted.push_char(hidden[rng.below(hidden.size)]) }
    pasted.push_char(c)
  }

  expect markup.parse(pasted) == markup.parse(source)
}

// The first thing that can't be divided and is wider than a line, as it would be reported.
fn model_misfit(paragraph: Paragraph, display: Display) -> Misfit? {
  has_text = paragraph.spans.any(span => span.text.chars.any(is_drawn))
  label = if has_text { paragraph.label } else { "" }
  spans = if has_text { paragraph.spans } else { [Span { text: paragraph.label }] }
  room = display.width - display.margin - widths.text_width(label, display.ambiguous)
  for span in spans {
    units = if span.is_part_number { [span.text[..]] } else { unicode.graphemes(span.text).list() }
    for unit in units.filter(text => text.chars.any(is_drawn)) {
      may_hang = not span.is_part_number and unit.chars.any(c => "。.!}\u{ff5d}".contains("{c}"))
      limit = if may_hang { room + display.margin } else { room }
      if widths.text_width(unit, display.ambiguous) > limit {
        return :text(paragraph.line_number, unit, room)
      }
    }
  }

  none
}

fn is_drawn(c: Char) -> Bool {
  c is not ' ' | '\t' | '\u{3000}' | '\u{a0}' | '\u{3099}' | '\u{200b}'
}

test "a jumble fits with all its text, unless something in it is too wide" (
  picks: List<u8>,
  columns_drawn: u8,
) {
  source = jumble(picks).split('\n').filter(line => model_problem(line) is none).join("\n")
  paragraphs = markup.parse(source)
  display = Display { width: 3 + columns_drawn % 16, height: 4, margin: 2, ambiguous: :wide }
  misfit = paragraphs.filter_map(paragraph => model_misfit(paragraph, display)).first()
  screens = lay_out(paragraphs, display) catch refusal {
    match refusal {
      :text(line_number, text, room) => {
        expect misfit is some(:text(expected_line, unit, expected_room))
          and (line_number, room) == (expected_line, expected_room)
          and text.starts_with(unit)
      }
      :screen_number(number) => expect misfit is none and number.size > display.width
      else => panic("a jumble has no table")
    }

    return
  }

  expect misfit is none

  lines = screens.flat_map(screen => screen[..3].map(row => row.text))
  expect lines.all(line => unicode.display_width(line) <= display.width)
  expect without_marks_or_space(lines.join("")) == without_marks_or_space(source)
}
