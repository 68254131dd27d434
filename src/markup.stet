// Reads a notice's marks. None of them is left in the text, so they can't take up columns.
import unicode
import ./pieces { Span }
import ./widths { Ambiguous, chars_of, columns, has_ink, visible }

part terms/markup, proofs/markup

// One line of the source. A warning is a run of paragraphs with `is_warning`, and a table is a run
// of those with cells.
pub data Paragraph {
  line_number: Int,
  is_warning: Bool,
  label: Text = "",  // A list item's bullet or number, with the spaces around it.
  spans: List<Span>,
  cells: List<Cell> = [],  // A table's row has these in place of a label and spans.
}

pub type Cell = List<Span>

pub fn Paragraph.is_table_row(self) -> Bool { not @cells.is_empty() }

// This goes by what's printed, so a warning or a part number can begin a title too.
pub fn Paragraph.is_title(self) -> Bool {
  claim result == is_title_line(self)

  not @is_table_row() and @label.is_empty() and first_visible(@spans) == '■'
}

fn first_visible(spans: [Span]) -> Char? {
  claim result == pieces.visible_in_spans(spans).first()

  for at, span in spans {
    invariant pieces.visible_in_spans(spans[..at]).is_empty()

    prove spans == spans[..at] + [span] + spans[at + 1..]
    for c in span.text.chars {
      invariant visible(_rest) == visible(span.text)

      if pieces.is_visible(c) { return c }
    }
  }

  none
}

pub data Mistake { line_number: Int, problem: Problem }

pub table Problem   | message: Str {
  not_utf8          | "the text isn't UTF-8"
  control_character | "there's a control character"
  unclosed_part     | "a part number has no closing brace"
  unopened_part     | "a closing brace has no part number before it"
  nested_part       | "a part number begins inside another"
  empty_part        | "a part number is empty"
  stray_mark        | `put the ! first for a warning, or write \! to print it`
  empty_row         | "the row has no text"
  too_many_cells    | "the row has more cells than its heading"
  too_few_cells     | "the row has fewer cells than its heading"
}

type Mark = warning | open_part | close_part | bar | escape

// A Japanese keyboard types the full-width forms, so they're marks too.
table mark_of(c: Char) -> Mark? {
  '!' or '！'       => :warning
  '{' or '\u{ff5b}' => :open_part
  '}' or '\u{ff5d}' => :close_part
  '|' or '｜'       => :bar
  '\\'              => :escape
  else              => none
}

pub fn parse(source: [u8]) -> List<Paragraph> {
  claim if succeeds { is_reading_of(source, result) }
  claim if succeeds { has_no_blank_ends(result) }
  claim if succeeds { has_even_rows(result) }

  // Whichever marks were taken out, no item's number runs on into a digit.
  claim if succeeds {
    every paragraph in result {
      not reads_as_decimal(chars_of(paragraph.label), paragraph.spans)
    }
  }

  spec var lines: [List<Char>] = []
  var paragraphs = List<Paragraph>()
  for line in source.split('\n') {
    invariant lines.size == paragraphs.size and has_even_rows(paragraphs)
    invariant every at, done in paragraphs {
      done.line_number == at + 1
        and done.is_warning == is_marked(lines[at])
        and holds_line(done, lines[at])
    }

    line_number = paragraphs.size + 1
    paragraph = parse_line(decode(line), line_number) catch problem {
      fail Mistake { line_number, problem }
    }

    // The row above has as many cells as the heading.
    if paragraphs.last() is some(above) and cell_count_problem(above, paragraph) is some(problem) {
      fail Mistake { line_number, problem }
    }

    spec lines += [decode(line)]
    paragraphs.push(paragraph)
  }

  trim_warnings(edit paragraphs)
  prove holds_lines(paragraphs, lines)
  paragraphs
}

fn cell_count_problem(above: Paragraph, row: Paragraph) -> Problem? {
  if not (above.is_table_row() and row.is_table_row()) { return none }
  if row.cells.size > above.cells.size { return :too_many_cells }
  if row.cells.size < above.cells.size { return :too_few_cells }

  none
}

// Blank lines at either end of a warning mustn't make it too long for a screen.
fn trim_warnings(edit paragraphs: [Paragraph]) {
  claim only_trims(old paragraphs, paragraphs)
  claim has_no_blank_ends(paragraphs)

  for at in 0..paragraphs.size {
    invariant every done in 0..at { not is_blank_start(paragraphs, done) }

    is_first = at == 0 or not paragraphs[at - 1].is_warning
    if is_first and paragraphs[at].is_blank() { paragraphs[at].is_warning = false }
  }

  for at in reverse 0..paragraphs.size {
    invariant every other in 0..paragraphs.size { not is_blank_start(paragraphs, other) }
    invariant every done in at..paragraphs.size { not is_blank_end(paragraphs, done) }

    is_last = at == paragraphs.size - 1 or not paragraphs[at + 1].is_warning
    if is_last and paragraphs[at].is_blank() { paragraphs[at].is_warning = false }
  }
}

fn Paragraph.is_blank(self) -> Bool {
  claim result == not has_text(self)

  @label.is_empty() and not @is_table_row() and not shows_text(@spans)
}

pub fn shows_text(spans: [Span]) -> Bool {
  claim result == is_inked(spans)

  spans.any(span => span.text.chars.any(pieces.is_visible))
}

// Asks for the sign before it to be drawn as a picture, which only some terminals make wide.
// Without it, they all draw the sign at the width that was measured.
const emoji_selector: Char = '\u{fe0f}'

// Control characters are refused because they could move the cursor anywhere.
fn decode(line: [u8]) -> List<Char> {
  // Nothing is left that could move the cursor, or widen a character after it has been measured.
  claim if succeeds {
    every c in result { not c.is_unsafe_to_print() and c != '\u{fe0f}' }
  }

  claim if succeeds {
    line.utf8() is some(text) and writing_in(result) == writing_in(chars_of(text))
  }

  text = line.utf8() else fail Problem.not_utf8
  typed = text.char_list()
  var chars = List<Char>()
  for at, c in typed {
    invariant writing_in(chars) == writing_in(typed[..at])

    if c == '\r' and at == typed.size - 1 { continue }
    shown = if c == '\t' { ' ' } else { c }
    if shown.is_unsafe_to_print() or has_unknown_width(shown) { fail Problem.control_character }
    if not is_ignored(shown) and shown != emoji_selector { chars.push(shown) }
  }

  chars
}

// These measure nothing, but a terminal may draw them, if only as a box.
fn has_unknown_width(c: Char) -> Bool {
  unicode.char_width(c) == 0
    and unicode.category(c) is :format | :unassigned
    and not unicode.is_default_ignorable(c)
}

// Byte order marks, zero-width spaces, soft hyphens and the like come with text that's pasted or
// joined. Its author can't see them, so they mustn't change how it's read.
fn is_ignored(c: Char) -> Bool {
  unicode.category(c) == :format and unicode.is_default_ignorable(c)
}

fn parse_line(line: [Char], line_number: Int) -> Paragraph {
  claim if succeeds {
    result.line_number == line_number
      and result.is_warning == is_marked(line)
      and holds_line(result, line)
  }

  claim if fails :stray_mark {
    not is_marked(line) and any at in 0..line.size { looks_like_mark(line, at) }
  }

  warning = warning_text(line)
  if after_first_bar(warning else line) is some(row) {
    cells = parse_cells(row)
    return Paragraph { line_number, is_warning: warning is not none, spans: [], cells }
  }

  (label, text) = split_label(warning else line)
  if not label.is_empty() and warning_text(text) is some(rest) {
    spans = parse_spans(split_spaces(rest).1)
    return Paragraph { line_number, is_warning: true, label: label_before(spans, label), spans }
  }

  spans = parse_spans(text)
  if warning is none and has_stray_mark(line) { fail Problem.stray_mark }

  Paragraph {
    line_number,
    is_warning: warning is not none,
    label: label_before(spans, label),
    spans,
  }
}

// A mark that follows (1), ■ or anything else with no letter was probably meant to begin a warning.
fn has_stray_mark(line: [Char]) -> Bool {
  claim if seems_meant_as_warning(line) { result }
  claim if result {
    any at in 0..line.size { looks_like_mark(line, at) }
  }

  (before_letters, _) = split_run(line, c => not unicode.is_letter(c))
  at = size_before(:warning, before_letters)
  at < before_letters.size and line[at + 1..].any(c => unicode.is_letter(c) or unicode.is_digit(c))
}

// If only marks stood between an item's dot and a digit, they'd be printed as one number.
fn label_before(spans: [Span], take label: Text) -> Text {
  claim chars_of(result)
    == chars_of(old label) + if reads_as_decimal(chars_of(old label), spans) { [' '] } else { [] }

  if label.char_list().last() is some('.' | '．')
      and first_visible(spans) is some(c)
      and unicode.is_digit(c) {
    widths.push(edit label, ' ')
  }

  label
}

// What follows the warning mark and one optional space, or none if the line has no such mark.
fn warning_text(line: [Char]) -> [Char]? {
  claim (result is not none) == begins_with_mark(line)
  claim if result is some(text) { text == after_warning_mark(line) }

  (_, unindented) = split_run(line, c => not pieces.is_visible(c))
  (marks, rest) = split_run(unindented, c => mark_of(c) is some(:warning))
  if marks.is_empty() { return none }

  if rest is [' ' | '\u{3000}', ..] { rest[1..] } else { rest }
}

// This is none unless the line is a table's row.
fn after_first_bar(line: [Char]) -> [Char]? {
  claim (result is not none) == begins_with_bar(line)
  claim if result is some(row) { row == after_spaces(line)[1..] and not is_marked_item(line) }

  (_, row) = split_spaces(line)
  if mark_of(try row.first()) is some(:bar) { row[1..] } else { none }
}

fn parse_cells(row: [Char]) -> List<Cell> {
  claim if succeeds { holds_cells(result, row) }

  var cells = List<Cell>(), rest = row
  while rest.any(pieces.is_visible) {
    invariant cells.size <= cells_of(row).size and cells_of(rest) == cells_of(row)[cells.size..]
    invariant every at, cell in cells { holds_text(cell, after_spaces(cells_of(row)[at])) }

    size = size_before(:bar, rest)
    cells.push(parse_spans(split_spaces(rest[..size]).1))

    // The closing bar is optional.
    rest = if size < rest.size { rest[size + 1..] } else { rest[size..] }
  }

  if not cells.any(cell => shows_text(cell)) { fail Problem.empty_row }

  cells
}

// Finds the first such mark that's neither escaped nor inside braces, or else the end.
fn size_before(wanted: Mark, chars: [Char]) -> Size {
  claim if wanted == :bar { result == size_before_bar(chars, false) }
  claim result == chars.size or (result < chars.size and mark_of(chars[result]) == wanted)
  claim every skipped in 0..result {
    mark_of(chars[skipped]) != wanted or not is_unquoted(chars, skipped)
  }

  var at = 0, is_in_braces = false
  while at < chars.size {
    invariant 0 <= at <= chars.size
    invariant if wanted == :bar {
      at + size_before_bar(chars[at..], is_in_braces) == size_before_bar(chars, false)
    }

    invariant if is_in_braces { not is_unquoted(chars, at) }
    invariant every skipped in 0..at {
      mark_of(chars[skipped]) != wanted or not is_unquoted(chars, skipped)
    }

    match mark_of(chars[at]) {
      some(mark) if mark == wanted and not is_in_braces => return at
      some(:open_part) => is_in_braces = true
      some(:close_part) => is_in_braces = false
      some(:escape) if chars.get(at + 1) is some(next) and can_escape(next) => at += 1
      else => {}
    }

    at += 1
  }

  at
}

// The label is empty unless the line is a list item.
fn split_label(line: [Char]) -> (Text, [Char]) {
  claim result.1.size <= line.size and result.1 == line[line.size - result.1.size..]
  claim is_label_for(chars_of(result.0), line[..line.size - result.1.size])
  claim is_marked_item(line) == (not result.0.is_empty() and begins_with_mark(result.1))

  (indent, item) = split_spaces(line)
  if has_bullet(item) {
    proof spaces_hide_no_mark(item[1..])
    prove is_marked_item(line) == begins_with_mark(item[1..])
    var label = widths.from_chars(indent)
    widths.push(edit label, '・')
    return (label, split_spaces(item[1..]).1)
  }

  rest = after_number(item) else return ("", line)
  proof spaces_hide_no_mark(rest)
  prove is_marked_item(line) == begins_with_mark(rest)
  (_, text) = split_spaces(rest)
  (widths.from_chars(line[..line.size - text.size]), text)
}

fn has_bullet(item: [Char]) -> Bool {
  match item {
    ['-', next, ..] => next.is_space()  // So -5℃ keeps its sign.
    ['・', '・', ..] => false           // This is typed for an ellipsis.
    else => item is ['・', ..]
  }
}

// A digit can't follow the dot, so that 1.5mm is text.
fn after_number(item: [Char]) -> [Char]? {
  claim if result is some(rest) {
    rest.size <= item.size
      and rest == item[item.size - rest.size..]
      and every c in item[..item.size - rest.size] { is_in_number(c) }
      and is_item_number(item[..item.size - rest.size])
  }

  claim every size in 0..=item.size {
    if is_item_number(item[..size]) and begins_with_mark(item[size..]) {
      result is some(rest) and rest == item[size..]
    }
  } by {
    number_is_no_mark(item[size..])
  }

  (circled, after_circled) = split_run(item, c => c is '①'..='⑳')
  if circled.size == 1 { return after_circled }

  (digits, after_digits) = split_run(item, unicode.is_digit)
  if digits.is_empty() or after_digits is not ['.' | '．', ..] { return none }

  rest = after_digits[1..]
  if rest.first() is some(c) and unicode.is_digit(c) { none } else { rest }
}

fn split_spaces(text: [Char]) -> ([Char], [Char]) { split_run(text, c => c.is_space()) }

fn split_run(text: [Char], is_in_run: fn(Char) -> Bool) -> ([Char], [Char]) {
  size = text.find_where(c => not is_in_run(c)) else text.size
  (text[..size], text[size..])
}

fn parse_spans(chars: [Char]) -> List<Span> {
  claim if succeeds { holds_text(result, chars) }
  claim if succeeds {
    every span in result { not (span.is_part_number and visible(span.text).is_empty()) }
  }

  var spans = List<Span>(), span = Span { text: "" }, at = 0
  while at < chars.size {
    invariant 0 <= at <= chars.size
    invariant symbols_in(spans) + opening(span) + inked(symbols_of(chars[at..]))
      == inked(symbols_of(chars))
    invariant from_first_ink(
      chars_in(spans) + chars_of(span.text) + without_braces(symbols_of(chars[at..]))
    ) == from_first_ink(without_braces(symbols_of(chars)))
    invariant every ambiguous: Ambiguous {
      spans_width(spans, ambiguous)
          + columns(span.text, ambiguous)
          + width_of(symbols_of(chars[at..]), ambiguous)
        <= width_of(symbols_of(chars), ambiguous)
    }

    proof reads_one_symbol(chars, at)
    match mark_of(chars[at]) {
      some(:open_part) => {
        if span.is_part_number { fail Problem.nested_part }
        if not span.text.is_empty() { spans.push(span) }
        span = Span { text: "", is_part_number: true }
      }
      some(:close_part) => {
        if not span.is_part_number { fail Problem.unopened_part }
        if not span.text.chars.any(pieces.is_visible) { fail Problem.empty_part }
        span = Span { text: push_part_number(edit spans, span.text) }
      }
      // Any other backslash is text, since Japanese terminals draw it as the yen sign.
      some(:escape) if chars.get(at + 1) is some(next) and can_escape(next) => {
        at += 1
        widths.push(edit span.text, chars[at])
      }
      else => widths.push(edit span.text, chars[at])
    }

    at += 1
  }

  if span.is_part_number { fail Problem.unclosed_part }
  if not span.text.is_empty() { spans.push(span) }

  spans
}

// Spaces just inside the braces count as outside them, unless they'd be an indent. This returns
// those that follow the part number.
fn push_part_number(edit spans: List<Span>, in_braces: Str) -> Text {
  proved require not visible(in_braces).is_empty()
  proved require every span in spans { not (span.is_part_number and visible(span.text).is_empty()) }
  claim every span in spans { not (span.is_part_number and visible(span.text).is_empty()) }
  claim visible(result).is_empty()
  claim symbols_in(spans)
    == symbols_in(old spans)
      + [Symbol.opens_part]
      + visible(in_braces).map(c => Symbol.character(c))
      + [Symbol.closes_part]
  claim from_first_ink(chars_in(spans) + chars_of(result))
    == from_first_ink(chars_in(old spans) + chars_of(in_braces))
  claim every ambiguous: Ambiguous {
    spans_width(spans, ambiguous) + columns(result, ambiguous)
      <= spans_width(old spans, ambiguous) + columns(in_braces, ambiguous)
  }

  (before, number, after) = widths.split_padding(in_braces)
  spec rest = chars_of(number) + chars_of(after)

  // Searching from the end keeps a line of many part numbers quick.
  follows_text = spans.find_last_where(span => span.text.chars.any(pieces.is_visible)) is not none
  prove follows_text == is_inked(spans)
  proof blank_start_is_skipped(spans, before, rest)
  if follows_text and not before.is_empty() { spans.push(Span { text: before }) }
  spans.push(Span { text: number, is_part_number: true })
  prove chars_in(spans) + chars_of(after)
    == chars_in(old spans) + if follows_text { chars_of(in_braces) } else { rest }
  after
}

fn can_escape(c: Char) -> Bool { c == '-' or mark_of(c) is not none }
