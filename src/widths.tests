import unicode

test "Latin letters and half-width kana are narrow" {
  expect text_width("AB-12 x", each(Ambiguous.all)) == 7
  expect text_width("ﾎﾞﾙﾄ｡", each(Ambiguous.all)) == 5
}

test "kanji, kana and full-width forms are wide" {
  expect text_width("安全𠮷カーＡ１。", each(Ambiguous.all)) == 16
  expect text_width("\u{3000}", each(Ambiguous.all)) == 2
}

test "combining marks and variation selectors take no columns" {
  expect text_width("か\u{3099}", each(Ambiguous.all)) == 2
  expect text_width("葛\u{e0100}", each(Ambiguous.all)) == 2
  expect text_width("e\u{301}", each(Ambiguous.all)) == 1
}

test "no combining mark in Unicode takes a column" {
  var wide_marks = List<Char>()
  for code in 0..=0x10ffff {
    c = Char.of(u32(code)) else continue
    if unicode.category(c).label is "Mn" | "Me" and char_width(c, :wide) > 0 { wide_marks.push(c) }
  }

  expect wide_marks == []
}

test "the terminal decides the width of ambiguous characters" {
  symbol = each("※", "①", "℃", "→", "×", "…", "φ", "−", "\u{e000}", "\u{f0000}")
  expect text_width(symbol, :wide) == 2
  expect text_width(symbol, :narrow) == 1
}
