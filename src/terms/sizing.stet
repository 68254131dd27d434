// The terms in which the claims about columns are stated. None of this is compiled.
part of sizing

// The columns go from left to right with two spaces between them, and none runs past the room.
pub spec fn is_grid(grid: [Column], room: Int) -> Bool {
  every at, column in grid {
    column.start == (if at == 0 { 0 } else { grid[at - 1].start + grid[at - 1].width + 2 })
      and column.width >= 1
      and column.start + column.width <= room
  }
}

// The cell can be wrapped to that width at permitted breaks alone.
pub spec fn has_room(cell: Cell, width: Int, ambiguous: Ambiguous) -> Bool {
  if not (pieces.split(cell, keeps_indent: false) returns _) { return false }

  wrap.stretches_fit(pieces.split(cell, keeps_indent: false), width, ambiguous)
}
