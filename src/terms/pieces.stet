// The terms in which the claims about pieces are stated. None of this is compiled.
part of pieces

pub spec fn visible_in_spans(spans: [Span]) -> [Char] { spans.flat_map(span => visible(span.text)) }

pub spec fn visible_in(pieces: [Piece]) -> [Char] { pieces.flat_map(piece => visible(piece.text)) }

// These include spaces and combining marks.
pub spec fn text_in_spans(spans: [Span]) -> [u8] { spans.flat_map(span => span.text.bytes) }

pub spec fn text_in(pieces: [Piece]) -> [u8] {
  pieces.flat_map(piece => piece.gap.bytes + piece.text.bytes)
}

// One piece holds all of spans[at], stays out of the margin, and has the same text before it.
pub spec fn is_kept_whole(spans: [Span], at: Int, pieces: [Piece]) -> Bool {
  0 <= at < spans.size and any place, piece in pieces {
    spans[at].text.bytes.is_prefix_of(piece.text)
      and not piece.may_hang
      and visible_in(pieces[..place]) == visible_in_spans(spans[..at])
  }
}

pub spec fn keeps_part_numbers(spans: [Span], pieces: [Piece]) -> Bool {
  every at, span in spans {
    if span.is_part_number and not visible(span.text).is_empty() {
      is_kept_whole(spans, at, pieces)
    }
  }
}

// Each of the pieces is still there, though something invisible may have joined it.
spec fn grew(before: [Piece], after: [Piece]) -> Bool {
  before.size <= after.size and every at, piece in before {
    piece.text.bytes.is_prefix_of(after[at].text)
      and visible(piece.text) == visible(after[at].text)
      and piece.may_hang == after[at].may_hang
  }
}
