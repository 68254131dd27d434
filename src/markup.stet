// Reads a notice's marks. None of them is left in the text, so they can't take up columns.
import unicode
import ./pieces { Span }
import ./widths { Ambiguous, chars_of, columns, has_ink, is_visible, shows_something, visible }

part markup/characters, markup/warnings, markup/labels, markup/rows, markup/braces
part terms/markup, proofs/markup

// One line of the source. A warning is a run of paragraphs with `is_warning`, and a table is a run
// of those with cells.
pub data Paragraph {
  line_number: Int,
  is_warning: Bool,
  label: Text = "",  // A list item's bullet or number, with the spaces around it.
  spans: List<Span>,
  cells: List<Cell> = [],  // A table's row has these in place of a label and spans.
}

pub type Cell = List<Span>

pub fn Paragraph.is_table_row(self) -> Bool { not @cells.is_empty() }

// This goes by what's printed, so a warning or a part number can begin a title too.
pub fn Paragraph.is_title(self) -> Bool {
  claim result == is_title_line(self)

  not @is_table_row() and @label.is_empty() and first_visible(@spans)?.character == '■'
}

pub data VisibleCharacter { character: Char, is_in_part_number: Bool }

pub fn first_visible(spans: [Span]) -> VisibleCharacter? {
  claim result?.character == pieces.visible_in_spans(spans).first()

  for at, span in spans {
    invariant pieces.visible_in_spans(spans[..at]).is_empty()

    prove spans == spans[..at] + [span] + spans[at + 1..]
    for character in span.text.chars {
      invariant visible(_rest) == visible(span.text)

      if is_visible(character) {
        return VisibleCharacter { character, is_in_part_number: span.is_part_number }
      }
    }
  }

  none
}

pub fn shows_text(spans: [Span]) -> Bool {
  claim result == is_inked(spans)

  // Searching from the end keeps a line quick if it has a long indent and many part numbers.
  spans.find_last_where(span => shows_something(span.text)) is not none
}

pub data Mistake { line_number: Int, problem: Problem }

pub table Problem   | message: Str {
  not_utf8          | "the text isn't UTF-8"
  control_character | "there's a control character"
  unclosed_part     | "a part number has no closing brace"
  unopened_part     | "a closing brace has no part number before it"
  nested_part       | "a part number begins inside another"
  empty_part        | "a part number is empty"
  stray_mark        | `put the ! first for a warning, or write \! to print it`
  empty_row         | "the row has no text"
  too_many_cells    | "the row has more cells than its heading"
  too_few_cells     | "the row has fewer cells than its heading"
}

type Mark = warning | open_part | close_part | bar | escape

// A Japanese keyboard types the full-width forms, so they're marks too.
table mark_of(c: Char) -> Mark? {
  '!' or '！'       => :warning
  '{' or '\u{ff5b}' => :open_part
  '}' or '\u{ff5d}' => :close_part
  '|' or '｜'       => :bar
  '\\'              => :escape
  else              => none
}

pub fn parse(source: [u8]) -> List<Paragraph> {
  claim if succeeds { is_reading_of(source, result) }
  claim if succeeds { has_no_blank_ends(result) }
  claim if succeeds { has_even_rows(result) }

  // Whichever marks were taken out, no item's number runs on into a digit.
  claim if succeeds {
    every paragraph in result {
      not reads_as_decimal(chars_of(paragraph.label), paragraph.spans)
    }
  }

  spec var lines: [List<Char>] = []
  var paragraphs = List<Paragraph>()
  for line in source.split('\n') {
    invariant lines.size == paragraphs.size and has_even_rows(paragraphs)
    invariant every at, done in paragraphs {
      done.line_number == at + 1
        and done.is_warning == is_marked(lines[at])
        and holds_line(done, lines[at])
    }

    line_number = paragraphs.size + 1
    paragraph = parse_line(decode(line), line_number) catch problem {
      fail Mistake { line_number, problem }
    }

    // The row above has as many cells as the heading.
    if paragraphs.last() is some(above) and cell_count_problem(above, paragraph) is some(problem) {
      fail Mistake { line_number, problem }
    }

    spec lines += [decode(line)]
    paragraphs.push(paragraph)
  }

  trim_warnings(edit paragraphs)
  prove holds_lines(paragraphs, lines)
  paragraphs
}

fn parse_line(line: [Char], line_number: Int) -> Paragraph {
  claim if succeeds {
    result.line_number == line_number
      and result.is_warning == is_marked(line)
      and holds_line(result, line)
  }

  claim if fails :stray_mark {
    not is_marked(line) and any at in 0..line.size { looks_like_mark(line, at) }
  }

  after_mark = warning_text(line)
  content = after_mark else line
  row = after_first_bar(content)
  cells = if row is some(after_bar) { parse_cells(after_bar) } else { [] }
  prose = if row is none { parse_prose(content) } else { Prose {} }
  is_warning = after_mark is not none or prose.has_mark

  // This comes last, so that any other mistake in the line is the one that's reported.
  if row is none and not is_warning and has_stray_mark(line) { fail Problem.stray_mark }

  Paragraph { line_number, is_warning, label: prose.label, spans: prose.spans, cells }
}

// What's on a line that isn't a table's row. A warning's mark may follow a list item's label.
data Prose { label: Text = "", has_mark: Bool = false, spans: List<Span> = [] }

fn parse_prose(content: [Char]) -> Prose {
  claim if succeeds { result.has_mark == is_marked_item(content) }
  claim if fails problem { problem != :stray_mark }

  (label, text) = split_label(content)
  after_mark = if label.is_empty() { none } else { warning_text(text) }
  spans = parse_spans(if after_mark is some(rest) { split_spaces(rest).1 } else { text })
  Prose { label: with_space_before_digit(label, spans), has_mark: after_mark is not none, spans }
}

fn split_spaces(text: [Char]) -> ([Char], [Char]) { split_run(text, c => c.is_space()) }

fn split_run(text: [Char], is_in_run: fn(Char) -> Bool) -> ([Char], [Char]) {
  size = text.find_where(c => not is_in_run(c)) else text.size
  (text[..size], text[size..])
}
