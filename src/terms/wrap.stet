// The terms in which the wrapping's claims are stated. None of this is compiled.
part of wrap

pub spec fn line_width(pieces: [Piece], start: Int, end: Int, ambiguous: Ambiguous) -> Int {
  if not (0 <= start < end <= pieces.size) { return 0 }

  last = pieces[end - 1]
  gap = if end - 1 == start { 0 } else { columns(last.gap, ambiguous) }
  line_width(pieces, start, end - 1, ambiguous) + gap + columns(last.text, ambiguous)
}

// What a line says: its pieces, with the gaps between them.
pub spec fn text_of(pieces: [Piece], start: Int, end: Int) -> [u8] {
  if not (0 <= start < end <= pieces.size) { return [] }

  last = pieces[end - 1]
  if end - 1 == start { last.text } else { text_of(pieces, start, end - 1) + last.gap + last.text }
}

// The line has something on it, and only punctuation that may hang reaches into the margin.
pub spec fn fits(pieces: [Piece], start: Int, end: Int, room: Room) -> Bool {
  0 <= start < end <= pieces.size and every at in start..end {
    line_width(pieces, start, at + 1, room.ambiguous)
      <= room.text + if pieces[at].may_hang { room.margin } else { 0 }
  }
}

// Of the lines that would fit, this one has the least serious fault, and then the most text.
pub spec fn is_best(pieces: [Piece], start: Int, end: Int, room: Room) -> Bool {
  fits(pieces, start, end, room) and every other in start + 1..=pieces.size {
    if fits(pieces, start, other, room) {
      Int(fault_at(pieces, end)) < Int(fault_at(pieces, other))
        or (fault_at(pieces, end) == fault_at(pieces, other) and other <= end)
    }
  }
}

// Every piece is on exactly one line, in order.
pub spec fn covers(pieces: [Piece], lines: [Line]) -> Bool {
  (lines.last()?.end else 0) == pieces.size and every at, line in lines {
    line.start == if at == 0 { 0 } else { lines[at - 1].end }
  }
}

// Wherever this line had ended, the next one would have started with closing punctuation.
pub spec fn must_strand_closing(pieces: [Piece], start: Int, room: Room) -> Bool {
  every other in start + 1..=pieces.size {
    if fits(pieces, start, other, room) { kinsoku.is_closing_at(pieces, other) }
  }
}

pub spec fn is_too_wide(piece: Piece, room: Room) -> Bool {
  columns(piece.text, room.ambiguous) > room.text + if piece.may_hang { room.margin } else { 0 }
}

// Wherever a line may start, it can reach a permitted break within that width.
pub spec fn stretches_fit(pieces: [Piece], width: Int, ambiguous: Ambiguous) -> Bool {
  every start in 0..pieces.size { stretch_fits(pieces, start, width, ambiguous) }
}

pub spec fn stretch_fits(pieces: [Piece], start: Int, width: Int, ambiguous: Ambiguous) -> Bool {
  if not (0 <= start < pieces.size) or (start > 0 and fault_at(pieces, start) != :no_fault) {
    return true
  }

  any end in start + 1..=pieces.size {
    fault_at(pieces, end) == :no_fault and line_width(pieces, start, end, ambiguous) <= width
  }
}
