// Cuts a paragraph into the pieces that a line break can never divide.
import unicode
import ./kinsoku

pub data Span { text: Text, is_part_number: Bool = false }

// A part number, or one character with its combining marks.
pub data Piece {
  gap: Text,                // The spaces before it, which are dropped at the start of a line.
  is_spaced: Bool = false,  // Whether one of them ends a word, as a no-break space doesn't.
  text: Text,
  first: Char,  // The first and last characters that a reader sees.
  last: Char,
  may_hang: Bool,
}

// Goes before a paragraph's indent. That makes the indent a gap like any other, so it's dropped if
// it would keep the first word from fitting.
const line_start = Piece { gap: "", text: "", first: ' ', last: ' ', may_hang: false }

pub fn split(spans: [Span], keeps_indent: Bool = true) -> List<Piece> {
  var pieces = List<Piece>(), gap = ""
  for span in spans {
    if span.is_part_number {
      add(edit pieces, edit gap, span.text, is_part_number: true)
    } else {
      for grapheme in unicode.graphemes(span.text) { add(edit pieces, edit gap, grapheme) }
    }
  }

  if keeps_indent and pieces.first() is some(first) and not first.gap.is_empty() {
    pieces.insert(0, line_start)
  }

  pieces
}

fn add(edit pieces: List<Piece>, edit gap: Text, text: Str, is_part_number: Bool = false) {
  // Something invisible can't be a piece, or a line could start with it and then a full stop.
  (first, last) = visible_ends(text) else {
    if gap.is_empty() and not pieces.is_empty() and not text.chars.any(c => c.is_space()) {
      pieces[pieces.size - 1].text.add(text)
    } else {
      gap.add(text)
    }

    return
  }

  may_hang = not is_part_number and kinsoku.class_of(first) == :closing
  is_spaced = gap.chars.any(is_breaking_space)
  pieces.push(Piece { gap: replace(edit gap, ""), is_spaced, text, first, last, may_hang })
}

fn visible_ends(text: Str) -> (Char, Char)? {
  var first: Char? = none, last: Char = ' '
  for c in text.chars {
    if not is_visible(c) { continue }
    if first is none { first = c }
    last = c
  }

  (try first, last)
}

pub fn is_visible(c: Char) -> Bool { not c.is_space() and unicode.char_width(c) > 0 }

fn is_breaking_space(c: Char) -> Bool {
  c.is_space() and c is not '\u{a0}' | '\u{2007}' | '\u{202f}'
}
