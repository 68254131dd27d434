// Cuts a paragraph into the pieces that a line break can never divide.
import unicode
import ./kinsoku { Spacing }
import ./widths { is_visible, visible }

part terms/pieces

pub data Span { text: Text, is_part_number: Bool = false }

// A part number, or one character with its combining marks.
pub type Piece {
  pub readonly gap: Text,  // The spaces before it, which are dropped at the start of a line.
  pub readonly spacing: Spacing = :touching,
  pub readonly text: Text,
  pub readonly first: Char,  // The first and last characters that a reader sees.
  pub readonly last: Char,
  pub readonly may_hang: Bool,
}
  claim visible(@gap).is_empty()
  claim @first == (visible(@text).first() else ' ') and @last == (visible(@text).last() else ' ')
  claim if @may_hang { kinsoku.class_of(@first) == :closing }

// Goes before a paragraph's indent. That makes the indent a gap like any other, so it's dropped if
// it would keep the first word from fitting.
fn line_start() -> Piece {
  Piece { gap: "", text: "", first: ' ', last: ' ', may_hang: false }
}

pub fn split(spans: [Span], keeps_indent: Bool = true) -> List<Piece> {
  claim visible_in(result) == visible_in_spans(spans)
  claim keeps_part_numbers(spans, result)

  // Nothing is added, and only what's blank at the end is left out.
  claim text_in(result).is_prefix_of(text_in_spans(spans))

  // Only an indent's piece shows nothing, so nothing can hide the character that starts a line.
  claim every at, piece in result {
    if visible(piece.text).is_empty() {
      keeps_indent and at == 0 and piece.text.is_empty() and result.size > 1
    }
  }

  var pieces = List<Piece>(), gap = ""
  for at, span in spans {
    invariant visible(gap).is_empty()
    invariant visible_in(pieces) == visible_in_spans(spans[..at])
    invariant text_in(pieces) + gap == text_in_spans(spans[..at])
    invariant every piece in pieces { not visible(piece.text).is_empty() }
    invariant every done in 0..at {
      if spans[done].is_part_number and not visible(spans[done].text).is_empty() {
        is_kept_whole(spans, done, pieces)
      }
    }

    if span.is_part_number {
      add(edit pieces, edit gap, span.text, is_part_number: true)
    } else {
      add_characters(edit pieces, edit gap, span.text)
    }
  }

  if keeps_indent and pieces.first() is some(first) and not first.gap.is_empty() {
    spec before = pieces
    pieces.insert(0, line_start())
    prove every place in 0..before.size {
      visible_in(pieces[..place + 1]) == visible_in(before[..place])
        and pieces[place + 1].text == before[place].text
    } by {
      prove pieces[..place + 1] == [pieces[0]] + before[..place]
    }
  }

  pieces
}

fn add_characters(edit pieces: List<Piece>, edit gap: Text, text: Str) {
  proved require visible(gap).is_empty()
  proved require every piece in pieces { not visible(piece.text).is_empty() }
  claim visible(gap).is_empty()
  claim every piece in pieces { not visible(piece.text).is_empty() }
  claim visible_in(pieces) == visible_in(old pieces) + visible(text)
  claim text_in(pieces) + gap == text_in(old pieces) + old gap + text
  claim grew(old pieces, pieces)

  var rest = text
  while not rest.is_empty() {
    invariant visible_in(pieces) + visible(rest) == visible_in(old pieces) + visible(text)
    invariant text_in(pieces) + gap + rest == text_in(old pieces) + old gap + text

    grapheme = unicode.first_graphemes(rest, 1)
    prove rest == grapheme + rest[grapheme.size..]
    add(edit pieces, edit gap, grapheme)
    rest = rest[grapheme.size..]
  }
}

fn add(edit pieces: List<Piece>, edit gap: Text, text: Str, is_part_number: Bool = false) {
  proved require visible(gap).is_empty()
  proved require every piece in pieces { not visible(piece.text).is_empty() }
  claim visible(gap).is_empty()
  claim every piece in pieces { not visible(piece.text).is_empty() }
  claim visible_in(pieces) == visible_in(old pieces) + visible(text)
  claim text_in(pieces) + gap == text_in(old pieces) + old gap + text
  claim grew(old pieces, pieces)
  claim if not visible(text).is_empty() {
    pieces.size == (old pieces).size + 1
      and pieces[pieces.size - 1].text == text
      and pieces[pieces.size - 1].may_hang
        == (not is_part_number and kinsoku.class_of(visible(text)[0]) == :closing)
  }

  // Something invisible can't be a piece, or a line could start with it and then a full stop.
  (first, last) = visible_ends(text) else {
    if gap.is_empty() and not pieces.is_empty() and not text.chars.any(c => c.is_space()) {
      widths.append(edit pieces[pieces.size - 1].text, text)
    } else {
      widths.append(edit gap, text)
    }

    return
  }

  may_hang = not is_part_number and kinsoku.class_of(first) == :closing
  spacing = kinsoku.spacing_of(gap)
  pieces.push(Piece { gap: replace(edit gap, ""), spacing, text, first, last, may_hang })
}

fn visible_ends(text: Str) -> (Char, Char)? {
  claim (result is none) == visible(text).is_empty()
  claim if result is some((first, last)) {
    visible(text).first() == first and visible(text).last() == last
  }

  var first: Char? = none, last: Char = ' '
  spec var seen: [Char] = []
  for c in text.chars {
    invariant seen + visible(_rest) == visible(text)
    invariant first == seen.first() and last == (seen.last() else ' ')

    if not is_visible(c) { continue }
    if first is none { first = c }
    last = c
    spec seen += [c]
  }

  (try first, last)
}
