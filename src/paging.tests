// Each character is a row. A digit is from that line of a warning, and _ is blank.
fn paged(sketch: Str, capacity: Size) -> List<Text> {
  rows = sketch.char_list().map(c => Row {
    text: if c == '_' { "" } else { "{c}" },
    warning_line: if c.is_digit() { Int(c) } else { none },
  })

  paginate(rows, capacity).map(page => copy sketch[page.start..page.end])
}

test "text fills each screen" {
  expect paged("ab_cdef", 3) == ["ab_", "cde", "f"]
  expect paged("ab", 1) == ["a", "b"]
}

test "no screen starts with a blank row" {
  expect paged("_ab__cd___", 2) == ["ab", "cd"]
  expect paged(each("", "__"), 2) == []
}

test "a warning stays where it is if there's room" { expect paged("a11b", 3) == ["a11", "b"] }

test "a warning that fits on a screen moves to the next one whole" {
  expect paged("ab12c", 3) == ["ab", "12c"]
  expect paged("a112b", 3) == ["a", "112", "b"]
  expect paged("1_33", 3) == ["1_", "33"]
}

test "a longer warning starts a screen, and is divided between its paragraphs if it can be" {
  expect paged("a1122b", 3) == ["a", "11", "22b"]
  expect paged("a1111b", 3) == ["a", "111", "1b"]
}
