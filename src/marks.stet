// What the marks mean, for the parser's claims. None of this is compiled.
part of markup

pub spec type Symbol = character(Char) | opens_part | closes_part

// Reads the braces and backslashes in a paragraph's text.
spec fn symbols_of(chars: [Char]) -> [Symbol] {
  c = chars.first() else return []
  if c == '\\' and chars.get(1) is some(next) and is_escapable(next) {
    return [Symbol.character(next)] + symbols_of(chars[2..])
  }

  symbol: Symbol = match c {
    '{' | '\u{ff5b}' => :opens_part
    '}' | '\u{ff5d}' => :closes_part
    else => :character(c)
  }

  [symbol] + symbols_of(chars[1..])
}

spec fn is_escapable(c: Char) -> Bool {
  c is '{' | '\u{ff5b}' | '}' | '\u{ff5d}' | '!' | '！' | '-' | '\\'
}

spec fn inked(symbols: [Symbol]) -> [Symbol] {
  symbols.filter(symbol => if symbol is :character(c) { has_ink(c) } else { true })
}

// Only characters count.
spec fn width_of(symbols: [Symbol], ambiguous: Ambiguous) -> Int {
  symbols.sum(symbol => if symbol is :character(c) { widths.char_width(c, ambiguous) } else { 0 })
}

spec fn opening(span: Span) -> [Symbol] {
  (if span.is_part_number { [Symbol.opens_part] } else { [] })
    + visible(span.text).map(c => Symbol.character(c))
}

spec fn symbols_in(spans: [Span]) -> [Symbol] {
  spans.flat_map(
    span => opening(span) + if span.is_part_number { [Symbol.closes_part] } else { [] }
  )
}

spec fn spans_width(spans: [Span], ambiguous: Ambiguous) -> Int {
  spans.sum(span => columns(span.text, ambiguous))
}

// The spans show the text's characters, with a part number wherever it has braces. They're no wider
// than those characters, so the marks take up no columns.
spec fn holds_text(spans: [Span], chars: [Char]) -> Bool {
  symbols_in(spans) == inked(symbols_of(chars)) and every ambiguous: Ambiguous {
    spans_width(spans, ambiguous) <= width_of(symbols_of(chars), ambiguous)
  }
}
