// Each piece's gap and text.
fn cut(text: Str) -> List<Text> {
  split([Span { text }]).map(piece => "{piece.gap}|{piece.text}")
}

test "each character is a piece, which remembers the spaces before it" {
  expect cut("安全 \u{3000}A ") == ["|安", "|全", " \u{3000}|A"]
  expect cut(each("", " \u{3000}")) == []
}

test "a dakuten stays on its kana" { expect cut("か\u{3099}ﾎﾞﾙ") == ["|か\u{3099}", "|ﾎﾞ", "|ﾙ"] }

test "an indent is the gap after an empty piece" {
  expect cut("\u{3000}本日") == ["|", "\u{3000}|本", "|日"]
}

test "an invisible character doesn't hide the punctuation after it" {
  expect cut("止\u{200b}。") == ["|止\u{200b}", "|。"]
  expect cut("止 \u{200b}。") == ["|止", " \u{200b}|。"]
}

test "a part number is one piece, and never hangs" {
  expect split([Span { text: ".5 mm軸", is_part_number: true }, Span { text: "。" }]) == [
    Piece { gap: "", text: ".5 mm軸", first: '.', last: '軸', may_hang: false },
    Piece { gap: "", text: "。", first: '。', last: '。', may_hang: true },
  ]
}
