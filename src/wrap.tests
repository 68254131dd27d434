import ./pieces { Span, split }

fn wrapped(text: Str, width: Int, margin: u16 = 0) -> List<Text> {
  cut = split([Span { text }])
  break_lines(cut, Room { text: width, margin, ambiguous: :wide }).map(line => line_text(cut, line))
}

test "a wide character moves down whole" {
  expect wrapped("安全第一A棟", 5) == ["安全", "第一A", "棟"]
  expect wrapped("", 5) == []
}

test "punctuation hangs if the margin has room for it" {
  expect wrapped("点検する。以上", 8, margin: 2) == ["点検する。", "以上"]
  expect wrapped("点検する｡以上", 8, margin: 1) == ["点検する｡", "以上"]
  expect wrapped("「止まれ。」と", 8, margin: 4) == ["「止まれ。」", "と"]
}

test "otherwise the text before it is pushed down" {
  expect wrapped("点検する。以上", 8, margin: each(0, 1)) == ["点検す", "る。以上"]
  expect wrapped("「止まれ。」と", 8, margin: 2) == ["「止ま", "れ。」と"]
}

test "nothing but closing punctuation enters the margin" {
  expect wrapped("安全第一です", 8, margin: 2) == ["安全第一", "です"]
  expect wrapped("毎日のチェック", 8, margin: 2) == ["毎日の", "チェック"]
}

test "rarer brackets and other forms of a sign follow the same rules" {
  expect wrapped("赤\u{2329}停止\u{232a}", 8) == ["赤\u{2329}停", "止\u{232a}"]
  expect wrapped("赤色の⦅停止⦆", 7) == ["赤色の", "⦅停止⦆"]
  expect wrapped("単価は￡５", 8) == ["単価は", "￡５"]
}

test "an opening bracket goes down with what it opens" {
  expect wrapped("赤色の「停止」", 8) == ["赤色の", "「停止」"]
}

test "words and numbers stay whole, and the space at a break is dropped" {
  expect wrapped("Line A stop", 8) == ["Line A", "stop"]
  expect wrapped("外径は12.5mm", 8, margin: 2) == ["外径は", "12.5mm"]
  expect wrapped("温度は80℃", 8) == ["温度は", "80℃"]
}

test "a no-break space joins words, and doesn't hide the punctuation after it" {
  space = each("\u{a0}", "\u{2007}", "\u{202f}")
  expect wrapped("A 10{space}kg", 6) == ["A", "10{space}kg"]
  expect wrapped("点検する{space}。", 8) == ["点検す", "る{space}。"]
}

test "a word that has to be divided is divided after its last comma or colon that fits" {
  expect wrapped("1,200,300", 8) == ["1,200,", "300"]
  expect wrapped("1,200:30:45", 10) == ["1,200:30:", "45"]
  expect wrapped("A 10:30", 6) == ["A", "10:30"]
}

test "with no permitted break, other rules give way before closing punctuation starts a line" {
  expect wrapped("ABCDEF。", 6) == ["ABCDE", "F。"]
  expect wrapped("あーー。", 6) == ["あー", "ー。"]
  expect wrapped("「あ」", 4) == ["「", "あ」"]
}

test "a run of closing punctuation that's longer than a line still fits" {
  expect wrapped("危険！！！！！", 6, margin: 2) == ["危", "険！！！", "！！"]
}

test "a piece that's wider than a line is refused" {
  expect wrapped("A安", 1) fails TooWide { text: "安" }
}
