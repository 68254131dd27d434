// Chooses where a paragraph's lines end.
import ./kinsoku { fault_at }
import ./pieces { Piece, visible_in }
import ./widths { Ambiguous, columns, text_width, visible }

part terms/wrap

// The columns that a line has for text, and those after them in which punctuation may hang.
pub data Room { text: Int, margin: u16, ambiguous: Ambiguous }

// A line holds pieces[start..end].
pub data Line { start: Size, end: Size }

pub data TooWide { text: Text }

pub fn break_lines(pieces: [Piece], room: Room) -> List<Line> {
  claim terminates
  claim if succeeds { covers(pieces, result) }

  claim if succeeds {
    every line in result { is_best(pieces, line.start, line.end, room) }
  }

  claim if succeeds {
    every line in result {
      if kinsoku.is_closing_at(pieces, line.end) { must_strand_closing(pieces, line.start, room) }
    }
  }

  // So a word or a number is only divided on a line that has no permitted break.
  claim if succeeds {
    every line in result {
      fault_at(pieces, line.end) == :no_fault or every other in line.start + 1..=pieces.size {
        if fits(pieces, line.start, other, room) { fault_at(pieces, other) != :no_fault }
      }
    }
  }

  // An indent can always be dropped, so it never causes a break that isn't permitted.
  claim if succeeds {
    every line in result {
      if pieces[line.start].text.is_empty() { fault_at(pieces, line.end) == :no_fault }
    }
  }

  claim if stretches_fit(pieces, room.text, room.ambiguous) {
    succeeds and every line in result { fault_at(pieces, line.end) == :no_fault }
  }

  // It gives up just when a piece doesn't fit on a line of its own, and names that piece.
  claim fails == any piece in pieces { is_too_wide(piece, room) }
  claim if fails too_wide {
    any piece in pieces { is_too_wide(piece, room) and piece.text == too_wide.text }
  }

  var lines = List<Line>(), start = 0
  while start < pieces.size {
    invariant every at in 0..start { not is_too_wide(pieces[at], room) }
    invariant if stretches_fit(pieces, room.text, room.ambiguous) {
      (start == 0 or fault_at(pieces, start) == :no_fault)
        and every line in lines { fault_at(pieces, line.end) == :no_fault }
    }

    prove every other in start + 1..=pieces.size {
      if line_width(pieces, start, other, room.ambiguous) <= room.text {
        fits(pieces, start, other, room)
      }
    }

    end = line_end(pieces, start, room) else fail TooWide { text: pieces[start].text }
    lines.push(Line { start, end })
    start = end
  }

  lines
}

// Taking the longest line hangs punctuation where that gives a permitted break, and otherwise
// pushes down as little text as it can.
fn line_end(pieces: [Piece], start: Size, room: Room) -> Size? {
  require start < pieces.size
  claim (result is none) == not fits(pieces, start, start + 1, room)
  claim if result is some(end) { is_best(pieces, start, end, room) }

  furthest = furthest_end(pieces, start, room)
  if furthest == start { return none }

  var best = furthest, least_fault = fault_at(pieces, furthest)
  for end in reverse start + 1..furthest {
    invariant start < best <= furthest and least_fault == fault_at(pieces, best)

    fault = fault_at(pieces, end)
    if Int(fault) < Int(least_fault) {
      best = end
      least_fault = fault
    }
  }

  best
}

fn furthest_end(pieces: [Piece], start: Size, room: Room) -> Size {
  require start < pieces.size
  claim start <= result <= pieces.size
  claim every end in start + 1..=pieces.size { fits(pieces, start, end, room) == (end <= result) }

  var width = 0
  for at in start..pieces.size {
    invariant width == line_width(pieces, start, at, room.ambiguous)
    invariant at == start or fits(pieces, start, at, room)

    piece = pieces[at]
    if at > start { width += text_width(piece.gap, room.ambiguous) }
    width += text_width(piece.text, room.ambiguous)
    limit = if piece.may_hang { room.text + room.margin } else { room.text }
    if width > limit { return at }
  }

  pieces.size
}

pub fn line_text(pieces: [Piece], line: Line) -> Text {
  require line.start < line.end <= pieces.size
  claim result == text_of(pieces, line.start, line.end)
  claim visible(result) == visible_in(pieces[line.start..line.end])
  claim every ambiguous: Ambiguous {
    columns(result, ambiguous) == line_width(pieces, line.start, line.end, ambiguous)
  }

  var text = ""
  for at in line.start..line.end {
    if at > line.start { widths.append(edit text, pieces[at].gap) }
    widths.append(edit text, pieces[at].text)
  }

  text
}
