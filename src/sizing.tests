fn widths_for(source: Str, room: Int) -> List<Int> {
  choose_columns(markup.parse(source), room, :wide).map(column => Int(column.width))
}

test "a column starts as wide as its widest cell, and at least 1" {
  expect widths_for("| 品番 || A |\n|B||※ か\u{3099}\u{3000}|", 80) == [4, 1, 5]
}

test "the widest column is narrowed first, and the rightmost on a tie" {
  source = "|安全第一|安全|安全第一|"
  expect widths_for(source, 24) == [8, 4, 8]
  expect widths_for(source, 23) == [8, 4, 7]
  expect widths_for(source, 14) == [4, 3, 3]
  expect widths_for(source, 9) fails TableTooWide { needed: 10 }
}

test "no column is narrower than a stretch that has no permitted break" {
  (cell, least) = each(
    ("Line stop", 4),
    ("約1,200個", 5),
    (`軸{AB 12}`, 5),
    ("押す。", 4),
    ("「止」を", 6),
    ("10\u{a0}kg", 5),
    ("甲乙  ：丙", 6),
  )

  expect widths_for("|{cell}|", least) == [least]
  expect widths_for("|{cell}|", least - 1) fails TableTooWide(too_wide) and too_wide.needed == least
}

test "narrowing matches taking off one column at a time" (drawn: List<(u8, u8)>, spare: u8) {
  extents = drawn.map(((low, more)) => Extent { least: 1 + low % 6, most: 1 + low % 6 + more % 9 })
  room = extents.sum(extent => extent.least) + spare % 24
  var expected = extents.map(extent => extent.most)
  while expected.sum() > room {
    open = List.filled_by(extents.size, at => at).filter(at => expected[at] > extents[at].least)
    widest = open.max_by(at => (expected[at], at)) else panic("there's room for the least widths")
    expected[widest] -= 1
  }

  expect narrow(extents, room) == expected
}

// The first cell is the heading's.
fn is_right_aligned(column: Str) -> Bool {
  source = column.split('/').map(cell => "|{cell}|甲|").join("\n")
  choose_columns(markup.parse(source), 80, :wide)[0].is_right_aligned
}

test "a column is aligned right if more than half of its non-empty cells begin with a digit" {
  expect is_right_aligned(each("数/0", "数/ ９個", "数/9/０/未定", "数/1// /\u{e0100}", `数/1{A}`))
  expect not is_right_aligned(each("1", "1/", "1/2/未定", `数/{6204}`, "数/-5", "数/①", "数/٣"))
}
