import ./layout { Display }
import ./markup

// Each character is a line. A digit is from that paragraph of a warning, and _ is blank.
fn paged(sketch: Str, capacity: Size) -> List<Text> {
  lines = sketch.char_list().map(c => ScreenLine {
    text: if c == '_' { "" } else { "{c}" },
    warning_paragraph: if c.is_digit() { Int(c) } else { none },
  })

  paginate(lines, capacity).map(page => copy sketch[page.start..page.end])
}

test "text fills each screen" {
  expect paged("ab_cdef", 3) == ["ab_", "cde", "f"]
  expect paged("ab", 1) == ["a", "b"]
}

test "no screen starts with a blank line" {
  expect paged("_ab__cd___", 2) == ["ab", "cd"]
  expect paged(each("", "__"), 2) == []
}

test "a warning stays where it is if there's room" { expect paged("a11b", 3) == ["a11", "b"] }

test "a warning that fits on a screen moves to the next one whole" {
  expect paged("ab12c", 3) == ["ab", "12c"]
  expect paged("a112b", 3) == ["a", "112", "b"]
  expect paged("1_33", 3) == ["1_", "33"]
}

test "a longer warning starts a screen, and is divided between its paragraphs if it can be" {
  expect paged("a1122b", 3) == ["a", "11", "22b"]
  expect paged("a1111b", 3) == ["a", "111", "1b"]
}

// Each word is a line of the source. Each screen's lines are run together.
fn screens_for(notice: Str, capacity: Int) -> List<Text> {
  display = Display { width: 3, height: capacity + 1, margin: 0, ambiguous: :wide }
  screens = layout.lay_out(markup.parse(notice.replace(" ", "\n")), display)
  screens.map(screen => screen[..capacity].map(line => line.text).join(""))
}

test "a heading only moves with a warning that fits under it" {
  expect screens_for("x |H !|A !|B", 4) == ["x", "H-AB"]
  expect screens_for("x |H !|A !|B !C y", 4) == ["xH-", "ABCy"]
  expect screens_for("x y z |H !|A !|B !|C", 4) == ["xyz", "H-", "ABC"]
}

test "an ordinary row doesn't join a warning that went without their heading" {
  expect screens_for("|H |a !|A !|B !|C |b", 4) == ["H-a", "ABC", "H-b"]
}

test "a warning that ends with a heading only moves if the row below fits too" {
  expect screens_for("x !A !|H |甲", 4) == ["x", "AH--甲"]
  expect screens_for("x !A !|H |甲乙", 4) == ["xAH---", "H---甲乙"]
}

test "a heading leaves a longer warning to stay with its row" {
  expect screens_for("x !A !B !C !D !E !F !|H |a", 4) == ["x", "ABCD", "EF", "H-a"]
}

test "a warning that joins two tables keeps the first one's heading if it can" {
  notice = "|H |a !|A !B !|J |b"
  expect screens_for(notice, 7) == ["H-a", "H-ABJ-b"]
  expect screens_for(notice, 6) == ["H-a", "H-ABJ-", "J-b"]
  expect screens_for(notice, 5) == ["H-a", "ABJ-b"]
}

test "a title with no text after it stays where it is" {
  expect screens_for("x y ■ ■  ", 3) == ["xy■", "■"]
}

test "titles with blank lines between them are one, which moves whole or not at all" {
  expect screens_for("x y ■  ■ a", 4) == ["xy", "■■a"]
  expect screens_for("x ■ ■ ■ ■ ■ a", 3) == ["x■■", "■■■", "a"]
  expect screens_for("x y ■ ■ ■ ■ a", 3) == ["xy■", "■■■", "a"]
}

test "a ■ that's wrapped to the start of a line isn't a title" {
  expect screens_for("x 甲■ a", 3) == ["x甲■", "a"]
}

test "a title moves with a warning, but never divides one that fits on a screen" {
  expect screens_for("x ■ !A !B", 3) == ["x", "■AB"]
  expect screens_for("x ■ !A !B !C", 3) == ["x■", "ABC"]
}

test "a title that ends a warning takes the warning with it, and its heading" {
  expect screens_for("x !A !■ a", 3) == ["x", "A■a"]
  expect screens_for("!A !B !■ a", 3) == ["AB■", "a"]
  expect screens_for("x |H !|A !■ a", 5) == ["x", "H-A■a"]
  expect screens_for("|H |b !|A !■ a", 5) == ["H-b", "H-A■a"]
  expect screens_for("|H |b !|A !|B !■ a", 5) == ["H-b", "H-AB■", "a"]
}

test "a title doesn't part a heading from the row below it" {
  expect screens_for("x ■ |H |a", 3) == ["x■", "H-a"]
}

test "a title joins a heading that a warning has parted from its row" {
  expect screens_for("x ■ |H !|A !|B", 3) == ["x", "■H-", "AB"]
}

test "a warning between two titles moves with both if they fit, or else with the first" {
  expect screens_for("x ■ !A !■ a", 4) == ["x", "■A■a"]
  expect screens_for("x ■ !A !■ a", 3) == ["x", "■A■", "a"]
  expect screens_for("x ■ ■ ■ ■ !A !■ a", 4) == ["x■■■", "■A■a"]
  expect screens_for("x ■ ■ ■ ■ ■ !A !■ a", 4) == ["x■■■", "■■", "A■a"]
}

test "a longer warning starts its screen below its title" {
  expect screens_for("x ■ !A !B !C !D", 3) == ["x", "■AB", "CD"]
  expect screens_for("x ■ |H !|A !|B !C !D !E", 4) == ["x", "■H-A", "H-BC", "DE"]
  expect screens_for("!A !B !C !D !E !■  !F !G !H !I !J", 4) == ["ABCD", "E", "■FG", "HIJ"]
}

test "a longer warning's paragraph is only divided if it can't stay whole with its title" {
  expect screens_for("x ■ !甲乙丙 !A", 3) == ["x", "■甲乙", "丙A"]
  expect screens_for("x ■ !A !甲乙丙", 3) == ["x", "■A", "甲乙丙"]
}

test "a title in a longer warning moves to the next screen with its text" {
  expect screens_for("!A !■ !甲乙", 3) == ["A", "■甲乙"]
  expect screens_for("x ■ !A !■ !B !C", 3) == ["x", "■A", "■BC"]
  expect screens_for("!A !B !C !D !■  !E !F", 4) == ["ABCD", "■EF"]
  expect screens_for("!A !B !C !D !E !■  !F !G", 4) == ["ABCD", "E", "■FG"]
}

test "titles stay where they are if moving them would make a screen's number too wide" {
  notice = "x " + "■ a ".repeat(8)
  expect screens_for(notice, 2).join(" ") == "x ■a ■a ■a ■a ■a ■a ■a ■a"
  expect screens_for(notice + "b", 2).join(" ") == "x■ a■ a■ a■ a■ a■ a■ a■ ab"
}
