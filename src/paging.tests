// Each character is a row, and _ is a blank one.
fn paged(sketch: Str, capacity: Size) -> List<Text> {
  rows = sketch.char_list().map(c => Row { text: if c == '_' { "" } else { "{c}" } })
  paginate(rows, capacity).map(page => copy sketch[page.start..page.end])
}

test "text fills each screen" {
  expect paged("ab_cdef", 3) == ["ab_", "cde", "f"]
  expect paged("ab", 1) == ["a", "b"]
}

test "no screen starts with a blank row" {
  expect paged("_ab__cd___", 2) == ["ab", "cd"]
  expect paged(each("", "__"), 2) == []
}
