// The terms in which the claims about cells are stated. None of this is compiled.
part of cells

pub spec fn are_wrapped(
  row: [Cell],
  wrapped: [List<Text>],
  grid: [Column],
  ambiguous: Ambiguous,
) -> Bool {
  wrapped.size == row.size
    and fit_columns(wrapped, grid, ambiguous)
    and every at, texts in wrapped { is_wrapped(row[at], texts, grid[at], ambiguous) }
}

// Read from the top down, the texts are the cell's. They end at the best breaks, with no margin.
spec fn is_wrapped(cell: Cell, texts: [Text], column: Column, ambiguous: Ambiguous) -> Bool {
  if not (pieces.split(cell, keeps_indent: false) returns _) { return false }

  cut = pieces.split(cell, keeps_indent: false)
  texts.flat_map(text => visible(text)) == visible_in_spans(cell) and any lines: List<Line> {
    shows_lines(texts, cut, lines, Room { text: column.width, margin: 0, ambiguous })
  }
}

spec fn shows_lines(texts: [Text], cut: [Piece], lines: [Line], room: Room) -> Bool {
  texts.size == lines.size and wrap.covers(cut, lines) and every at, line in lines {
    wrap.is_best(cut, line.start, line.end, room)
      and (kinsoku.fault_at(cut, line.end) == :no_fault
        or not wrap.stretches_fit(cut, room.text, room.ambiguous))
      and texts[at] == wrap.text_of(cut, line.start, line.end)
  }
}

pub spec fn fit_columns(wrapped: [List<Text>], grid: [Column], ambiguous: Ambiguous) -> Bool {
  wrapped.size == grid.size and every at, texts in wrapped {
    every text in texts {
      not text.is_empty() and columns(text, ambiguous) <= grid[at].width
    }
  }
}

// Each cell's texts stand in its own column, from the first line down, and nothing else shows.
pub spec fn is_side_by_side(
  lines: [Text],
  wrapped: [List<Text>],
  grid: [Column],
  ambiguous: Ambiguous,
) -> Bool {
  wrapped.size == grid.size
    and (every texts in wrapped { texts.size <= lines.size })
    and every depth, line in lines { reads_across(line, depth, wrapped, grid, ambiguous) }
}

spec fn reads_across(
  line: Str,
  depth: Int,
  wrapped: [List<Text>],
  grid: [Column],
  ambiguous: Ambiguous,
) -> Bool {
  wrapped.size <= grid.size
    and visible(line) == wrapped.flat_map(texts => visible_at(texts, depth))
    and every at, texts in wrapped {
      if 0 <= depth < texts.size { stands_in(line, texts[depth], grid[at], ambiguous) }
    }
}

spec fn visible_at(texts: [Text], depth: Int) -> [Char] {
  if 0 <= depth < texts.size { visible(texts[depth]) } else { [] }
}

// The line has the text against the column's edge.
spec fn stands_in(line: Str, text: Str, column: Column, ambiguous: Ambiguous) -> Bool {
  indent = if column.is_right_aligned { column.width - columns(text, ambiguous) } else { 0 }
  any before: Text {
    columns(before, ambiguous) == column.start + indent
      and (before.bytes + text.bytes).is_prefix_of(line)
  }
}

pub spec fn fit_room(lines: [Text], room: Int, ambiguous: Ambiguous) -> Bool {
  every line in lines { not line.is_empty() and columns(line, ambiguous) <= room }
}

pub spec fn right_edge(grid: [Column]) -> Int {
  if grid.last() is some(last) { last.start + last.width } else { 0 }
}

// The draft holds the first `count` cells of the line at that depth.
spec fn is_drafted(
  draft: Draft,
  depth: Int,
  count: Int,
  wrapped: [List<Text>],
  grid: [Column],
  ambiguous: Ambiguous,
) -> Bool {
  0 <= count <= min(wrapped.size, grid.size)
    and draft.width == columns(draft.text, ambiguous)
    and draft.width <= right_edge(grid[..count])
    and (every at in 0..count { wrapped[at].size <= depth or not draft.text.is_empty() })
    and reads_across(draft.text, depth, wrapped[..count], grid, ambiguous)
}

pub spec fn is_underline(lines: [Text], grid: [Column], ambiguous: Ambiguous) -> Bool {
  lines.size == 1 and any hyphens: List<List<Text>> {
    is_side_by_side(lines, hyphens, grid, ambiguous) and every at, texts in hyphens {
      texts.size == 1 and texts[0] == repeated_byte('-', grid[at].width)
    }
  }
}
