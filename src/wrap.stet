// Chooses where a paragraph's lines end.
import ./kinsoku { Fault }
import ./pieces { Piece }
import ./widths { Ambiguous, columns, text_width }

// The columns that a line has for text, and those after them in which punctuation may hang.
pub data Room { text: Int, margin: u16, ambiguous: Ambiguous }

// A line holds pieces[start..end].
pub data Line { start: Size, end: Size }

pub data TooWide { text: Text }

pub spec fn line_width(pieces: [Piece], start: Int, end: Int, ambiguous: Ambiguous) -> Int {
  if not (0 <= start < end <= pieces.size) { return 0 }

  last = pieces[end - 1]
  gap = if end - 1 == start { 0 } else { columns(last.gap, ambiguous) }
  line_width(pieces, start, end - 1, ambiguous) + gap + columns(last.text, ambiguous)
}

// The line has something on it, and only punctuation that may hang reaches into the margin.
pub spec fn fits(pieces: [Piece], start: Int, end: Int, room: Room) -> Bool {
  0 <= start < end <= pieces.size and every at in start..end {
    line_width(pieces, start, at + 1, room.ambiguous)
      <= room.text + if pieces[at].may_hang { room.margin } else { 0 }
  }
}

// Of the lines that would fit, this one has the least serious fault, and then the most text.
pub spec fn is_best(pieces: [Piece], start: Int, end: Int, room: Room) -> Bool {
  fits(pieces, start, end, room) and every other in start + 1..=pieces.size {
    if fits(pieces, start, other, room) {
      Int(fault_at(pieces, end)) < Int(fault_at(pieces, other))
        or (fault_at(pieces, end) == fault_at(pieces, other) and other <= end)
    }
  }
}

pub spec fn is_closing_at(pieces: [Piece], at: Int) -> Bool {
  0 <= at < pieces.size and kinsoku.class_of(pieces[at].first) == :closing
}

pub fn break_lines(pieces: [Piece], room: Room) -> List<Line> {
  claim terminates

  // Every piece is on exactly one line, in order.
  claim if succeeds {
    (result.last()?.end else 0) == pieces.size and every at, line in result {
      line.start == if at == 0 { 0 } else { result[at - 1].end }
    }
  }

  claim if succeeds {
    every line in result { is_best(pieces, line.start, line.end, room) }
  }

  // Closing punctuation starts a line only if it would have, wherever the line above had ended.
  claim if succeeds {
    every line in result {
      every other in line.start + 1..=pieces.size {
        if is_closing_at(pieces, line.end) and fits(pieces, line.start, other, room) {
          is_closing_at(pieces, other)
        }
      }
    }
  }

  // It only gives up on a piece that doesn't fit on a line of its own.
  claim if fails {
    any at in 0..pieces.size { not fits(pieces, at, at + 1, room) }
  }

  var lines = List<Line>(), start = 0
  while start < pieces.size {
    end = line_end(pieces, start, room) else fail TooWide { text: pieces[start].text }
    lines.push(Line { start, end })
    start = end
  }

  lines
}

// Taking the longest line hangs punctuation where that gives a permitted break, and otherwise
// pushes down as little text as it can.
fn line_end(pieces: [Piece], start: Size, room: Room) -> Size? {
  require start < pieces.size
  claim (result is none) == not fits(pieces, start, start + 1, room)
  claim if result is some(end) { is_best(pieces, start, end, room) }

  furthest = furthest_end(pieces, start, room)
  if furthest == start { return none }

  var best = furthest
  for end in reverse start + 1..furthest {
    if Int(fault_at(pieces, end)) < Int(fault_at(pieces, best)) { best = end }
  }

  best
}

fn furthest_end(pieces: [Piece], start: Size, room: Room) -> Size {
  require start < pieces.size
  claim start <= result <= pieces.size
  claim every end in start + 1..=pieces.size { fits(pieces, start, end, room) == (end <= result) }

  var width = 0
  for at in start..pieces.size {
    invariant width == line_width(pieces, start, at, room.ambiguous)
    invariant at == start or fits(pieces, start, at, room)

    piece = pieces[at]
    if at > start { width += text_width(piece.gap, room.ambiguous) }
    width += text_width(piece.text, room.ambiguous)
    limit = if piece.may_hang { room.text + room.margin } else { room.text }
    if width > limit { return at }
  }

  pieces.size
}

// What's wrong with ending a line before pieces[end].
pub fn fault_at(pieces: [Piece], end: Int) -> Fault {
  require 0 < end <= pieces.size
  claim (result == :strands_closing) == is_closing_at(pieces, end)

  next = pieces.get(end) else return :no_fault
  kinsoku.fault_between(pieces[end - 1].last, next.first, next.is_spaced)
}

pub fn line_text(pieces: [Piece], line: Line) -> Text {
  require line.start < line.end <= pieces.size
  claim every ambiguous: Ambiguous {
    columns(result, ambiguous) == line_width(pieces, line.start, line.end, ambiguous)
  }

  var text = ""
  for at in line.start..line.end {
    invariant every ambiguous: Ambiguous {
      columns(text, ambiguous) == line_width(pieces, line.start, at, ambiguous)
    }

    if at > line.start { widths.append(edit text, pieces[at].gap) }
    widths.append(edit text, pieces[at].text)
  }

  text
}
