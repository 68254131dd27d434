// The terms in which the parser's claims say what the marks mean. None of this is compiled.
part of markup

// There's a paragraph for each line of the source.
pub spec fn is_reading_of(source: [u8], paragraphs: [Paragraph]) -> Bool {
  any lines: List<List<Char>> {
    lines.size == source.parts('\n').size
      and (every at, line in lines { decodes_to(source.parts('\n')[at], line) })
      and holds_lines(paragraphs, lines)
  }
}

spec fn decodes_to(bytes: [u8], line: [Char]) -> Bool {
  decode(bytes) returns decoded and decoded == line
}

// The visible characters and their combining marks, apart from the emoji selector.
spec fn writing_in(chars: [Char]) -> [Char] {
  chars.filter(c => not c.is_space() and unicode.category(c) != :format and c != '\u{fe0f}')
}

// Only marked lines are warnings, and a run of them is one from its first text to its last.
spec fn holds_lines(paragraphs: [Paragraph], lines: [List<Char>]) -> Bool {
  paragraphs.size == lines.size
    and (every at, paragraph in paragraphs {
      paragraph.line_number == at + 1
        and holds_line(paragraph, lines[at])
        and (is_marked(lines[at]) or not paragraph.is_warning)
    })
    and every first in 0..lines.size {
      every last in first..lines.size {
        if has_text(paragraphs[first])
            and has_text(paragraphs[last])
            and every at in first..=last { is_marked(lines[at]) } {
          every at in first..=last { paragraphs[at].is_warning }
        }
      }
    }
}

spec fn has_text(paragraph: Paragraph) -> Bool {
  not paragraph.label.is_empty() or paragraph.is_table_row() or is_inked(paragraph.spans)
}

// It isn't a table's row or a list item, and the first thing that it shows is ■.
pub spec fn is_title_line(paragraph: Paragraph) -> Bool {
  paragraph.cells.is_empty()
    and paragraph.label.is_empty()
    and pieces.visible_in_spans(paragraph.spans).first() == '■'
}

// Each warning begins and ends with text.
pub spec fn has_no_blank_ends(paragraphs: [Paragraph]) -> Bool {
  every at in 0..paragraphs.size {
    not is_blank_start(paragraphs, at) and not is_blank_end(paragraphs, at)
  }
}

spec fn is_blank_start(paragraphs: [Paragraph], at: Int) -> Bool {
  warns_at(paragraphs, at) and not has_text(paragraphs[at]) and not warns_at(paragraphs, at - 1)
}

spec fn is_blank_end(paragraphs: [Paragraph], at: Int) -> Bool {
  warns_at(paragraphs, at) and not has_text(paragraphs[at]) and not warns_at(paragraphs, at + 1)
}

spec fn warns_at(paragraphs: [Paragraph], at: Int) -> Bool {
  0 <= at < paragraphs.size and paragraphs[at].is_warning
}

// The only change is that some paragraphs at the ends of warnings have left them.
spec fn only_trims(before: [Paragraph], after: [Paragraph]) -> Bool {
  before.size == after.size
    and (every at, paragraph in after {
      paragraph
        == Paragraph { ..before[at], is_warning: before[at].is_warning and paragraph.is_warning }
    })
    and every first in 0..before.size {
      every last in first..before.size {
        if has_text(before[first])
            and has_text(before[last])
            and every at in first..=last { before[at].is_warning } {
          every at in first..=last { after[at].is_warning }
        }
      }
    }
}

// The paragraph shows all of the line but its marks, and no warning has been taken for plain text.
pub spec fn holds_line(paragraph: Paragraph, line: [Char]) -> Bool {
  text = if begins_with_mark(line) { after_warning_mark(line) } else { line }
  if begins_with_bar(text) {
    return paragraph.label.is_empty()
      and paragraph.spans.is_empty()
      and holds_cells(paragraph.cells, after_spaces(text)[1..])
  }

  if seems_meant_as_warning(line) and not is_marked(line) { return false }

  paragraph.cells.is_empty() and any size in 0..=text.size {
    shows_label(paragraph.label, text[..size], paragraph.spans)
      and if is_marked_item(text) {
        begins_with_mark(text[size..])
          and holds_text(paragraph.spans, after_spaces(after_warning_mark(text[size..])))
      } else {
        holds_text(paragraph.spans, text[size..])
      }
  }
}

spec fn begins_with_bar(text: [Char]) -> Bool { after_spaces(text).first() is some('|' | '｜') }

// The cells show what's written between the row's bars, and one of them has text.
spec fn holds_cells(cells: [Cell], row: [Char]) -> Bool {
  cells.size == cells_of(row).size
    and (every at, cell in cells { holds_text(cell, after_spaces(cells_of(row)[at])) })
    and any cell in cells { is_inked(cell) }
}

pub spec fn is_inked(spans: [Span]) -> Bool {
  any span in spans { not visible(span.text).is_empty() }
}

// Divides what follows a row's first bar. Blank space after its last bar isn't a cell.
spec fn cells_of(row: [Char]) -> [[Char]] {
  decreases row.size

  if not row.any(c => has_ink(c)) { return [] }

  size = size_before_bar(row, false)
  [row[..size]] + cells_of(row[min(size + 1, row.size)..])
}

spec fn size_before_bar(chars: [Char], is_in_braces: Bool) -> Int {
  claim 0 <= result <= chars.size

  c = chars.first() else return 0
  if c == '\\' and chars.get(1) is some(next) and is_escapable(next) {
    return 2 + size_before_bar(chars[2..], is_in_braces)
  }

  match c {
    '|' | '｜' if not is_in_braces => 0
    '{' | '\u{ff5b}' => 1 + size_before_bar(chars[1..], true)
    '}' | '\u{ff5d}' => 1 + size_before_bar(chars[1..], false)
    else => 1 + size_before_bar(chars[1..], is_in_braces)
  }
}

// Each of a table's rows has as many cells as the one above it.
pub spec fn has_even_rows(paragraphs: [Paragraph]) -> Bool {
  every at in 1..paragraphs.size {
    (above, own) = (paragraphs[at - 1].cells.size, paragraphs[at].cells.size)
    above == 0 or own == 0 or above == own
  }
}

// A warning's mark comes first on its line, or first after a bullet or a number.
pub spec fn is_marked(line: [Char]) -> Bool { begins_with_mark(line) or is_marked_item(line) }

spec fn is_marked_item(line: [Char]) -> Bool {
  item = after_spaces(line)
  any size in 0..=item.size {
    (is_bullet(item[..size]) or is_item_number(item[..size])) and begins_with_mark(item[size..])
  }
}

// It comes before all of the line's letters, and introduces something, so it looks like a
// warning's.
spec fn looks_like_mark(line: [Char], at: Int) -> Bool {
  line.get(at) is some('!' | '！')
    and (every c in line[..at] { not unicode.is_letter(c) })
    and any c in line[at + 1..] { unicode.is_letter(c) or unicode.is_digit(c) }
}

spec fn seems_meant_as_warning(line: [Char]) -> Bool {
  any at in 0..line.size { looks_like_mark(line, at) and is_unquoted(line, at) }
}

// No backslash or brace comes before line[at], so its author can't have asked for it to be printed.
spec fn is_unquoted(line: [Char], at: Int) -> Bool {
  every before, c in line { before >= at or c is not '\\' | '{' | '\u{ff5b}' }
}

spec fn is_bullet(chars: [Char]) -> Bool {
  chars is ['・'] or (chars is ['-', next] and next.is_space())
}

spec fn is_item_number(chars: [Char]) -> Bool {
  match chars {
    ['①'..='⑳'] => true
    [_, .., '.' | '．'] => every c in chars[..chars.size - 1] { unicode.is_digit(c) }
    else => false
  }
}

spec fn after_spaces(chars: [Char]) -> [Char] {
  chars[chars.find_where(c => not c.is_space()) else chars.size..]
}

// The first character that its author can see is an exclamation mark.
spec fn begins_with_mark(chars: [Char]) -> Bool {
  chars.first_where(c => has_ink(c)) is some('!' | '！')
}

// A warning's mark is anything invisible, any number of exclamation marks, and then one space if
// there is one.
spec fn after_warning_mark(line: [Char]) -> [Char] {
  marked = line[line.find_where(c => has_ink(c)) else line.size..]
  rest = marked[marked.find_where(c => c is not '!' | '！') else marked.size..]
  if rest.first() is some(' ' | '\u{3000}') { rest[1..] } else { rest }
}

// With nothing between them, the label and the text would read as one number.
spec fn reads_as_decimal(label: [Char], spans: [Span]) -> Bool {
  label.last() is some('.' | '．')
    and pieces.visible_in_spans(spans).first() is some(c)
    and unicode.is_digit(c)
}

// A label gains one space just where it needs one.
spec fn shows_label(label: Str, written: [Char], spans: [Span]) -> Bool {
  if reads_as_decimal(written, spans) {
    is_label_for(written, written) and chars_of(label) == written + [' ']
  } else {
    is_label_for(chars_of(label), written)
  }
}

// A number is shown as it was written. A bullet keeps its indent, and loses the spaces after it.
spec fn is_label_for(label: [Char], written: [Char]) -> Bool {
  is_number = label == written and every c in written { c.is_space() or is_in_number(c) }
  indent = label.size - 1
  is_number
    or (0 <= indent < written.size
      and label == written[..indent] + ['・']
      and every at, c in written {
        if at == indent { c is '-' | '・' } else { c.is_space() }
      })
}

spec fn is_in_number(c: Char) -> Bool { unicode.is_digit(c) or c is '①'..='⑳' | '.' | '．' }

pub spec type Symbol = character(Char) | opens_part | closes_part

// Reads the braces and backslashes in a paragraph's text.
spec fn symbols_of(chars: [Char]) -> [Symbol] {
  c = chars.first() else return []
  if c == '\\' and chars.get(1) is some(next) and is_escapable(next) {
    return [Symbol.character(next)] + symbols_of(chars[2..])
  }

  symbol: Symbol = match c {
    '{' | '\u{ff5b}' => :opens_part
    '}' | '\u{ff5d}' => :closes_part
    else => :character(c)
  }

  [symbol] + symbols_of(chars[1..])
}

spec fn is_escapable(c: Char) -> Bool {
  c is '{' | '\u{ff5b}' | '}' | '\u{ff5d}' | '!' | '！' | '|' | '｜' | '-' | '\\'
}

spec fn inked(symbols: [Symbol]) -> [Symbol] {
  symbols.filter(symbol => if symbol is :character(c) { has_ink(c) } else { true })
}

// Only characters count.
spec fn width_of(symbols: [Symbol], ambiguous: Ambiguous) -> Int {
  symbols.sum(symbol => if symbol is :character(c) { widths.char_width(c, ambiguous) } else { 0 })
}

spec fn opening(span: Span) -> [Symbol] {
  (if span.is_part_number { [Symbol.opens_part] } else { [] })
    + visible(span.text).map(c => Symbol.character(c))
}

spec fn symbols_in(spans: [Span]) -> [Symbol] {
  spans.flat_map(
    span => opening(span) + if span.is_part_number { [Symbol.closes_part] } else { [] }
  )
}

spec fn spans_width(spans: [Span], ambiguous: Ambiguous) -> Int {
  spans.sum(span => columns(span.text, ambiguous))
}

spec fn chars_in(spans: [Span]) -> [Char] { spans.flat_map(span => chars_of(span.text)) }

spec fn without_braces(symbols: [Symbol]) -> [Char] {
  symbols.flat_map(symbol => if symbol is :character(c) { [c] } else { [] })
}

spec fn from_first_ink(chars: [Char]) -> [Char] {
  chars[chars.find_where(c => has_ink(c)) else chars.size..]
}

// The spans show the text's characters, with a part number wherever it has braces. They're no wider
// than those characters, so the marks take up no columns. No space is closed up once text has
// begun.
spec fn holds_text(spans: [Span], chars: [Char]) -> Bool {
  symbols_in(spans) == inked(symbols_of(chars))
    and from_first_ink(chars_in(spans)) == from_first_ink(without_braces(symbols_of(chars)))
    and every ambiguous: Ambiguous {
      spans_width(spans, ambiguous) <= width_of(symbols_of(chars), ambiguous)
    }
}
