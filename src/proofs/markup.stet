// Lemmas for the parser's claims.
part of markup

proof fn reads_one_symbol(chars: [Char], at: Int) {
  require 0 <= at < chars.size

  spec is_escape = chars[at] == '\\' and at + 1 < chars.size and is_escapable(chars[at + 1])
  claim every ambiguous: Ambiguous {
    width_of(symbols_of(chars[at..]), ambiguous)
      == if is_escape {
        widths.char_width(chars[at + 1], ambiguous)
          + width_of(symbols_of(chars[at + 2..]), ambiguous)
      } else if chars[at] is '{' | '\u{ff5b}' | '}' | '\u{ff5d}' {
        width_of(symbols_of(chars[at + 1..]), ambiguous)
      } else {
        widths.char_width(chars[at], ambiguous) + width_of(symbols_of(chars[at + 1..]), ambiguous)
      }
  }
}

proof fn spaces_hide_no_mark(chars: [Char]) {
  claim begins_with_mark(after_spaces(chars)) == begins_with_mark(chars)
  claim if chars.first() is some(c) and c.is_space() {
    begins_with_mark(chars[1..]) == begins_with_mark(chars)
  }
}

proof fn number_is_no_mark(chars: [Char]) {
  claim if chars.first() is some(c) and is_in_number(c) { not begins_with_mark(chars) }
}

proof fn blank_start_is_skipped(spans: [Span], blank: Str, rest: [Char]) {
  require visible(blank).is_empty()
  claim is_inked(spans)
    or from_first_ink(chars_in(spans) + rest)
      == from_first_ink(chars_in(spans) + chars_of(blank) + rest)

  if is_inked(spans) { return }

  prove every c in chars_in(spans) { not has_ink(c) }
}
