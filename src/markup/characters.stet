// Cleans a line's characters, before any mark is read.
part of markup

// Control characters are refused because they could move the cursor anywhere.
fn decode(line: [u8]) -> List<Char> {
  // Nothing is left that could move the cursor, or widen a character after it has been measured.
  claim if succeeds {
    every c in result { not c.is_unsafe_to_print() and c != '\u{fe0f}' }
  }

  claim if succeeds {
    line.utf8() is some(text) and writing_in(result) == writing_in(chars_of(text))
  }

  text = line.utf8() else fail Problem.not_utf8
  typed = text.char_list()
  var chars = List<Char>()
  for at, c in typed {
    invariant writing_in(chars) == writing_in(typed[..at])

    if c == '\r' and at == typed.size - 1 { continue }
    shown = if c == '\t' { ' ' } else { c }
    if shown.is_unsafe_to_print() or has_unknown_width(shown) { fail Problem.control_character }
    if not is_ignored(shown) and shown != emoji_selector { chars.push(shown) }
  }

  chars
}

// Asks for the sign before it to be drawn as a picture, which only some terminals make wide.
// Without it, they all draw the sign at the width that was measured.
const emoji_selector: Char = '\u{fe0f}'

// These measure nothing, but a terminal may draw them, if only as a box.
fn has_unknown_width(c: Char) -> Bool {
  unicode.char_width(c) == 0
    and unicode.category(c) is :format | :unassigned
    and not unicode.is_default_ignorable(c)
}

// Byte order marks, zero-width spaces, soft hyphens and the like come with text that's pasted or
// joined. Its author can't see them, so they mustn't change how it's read.
fn is_ignored(c: Char) -> Bool {
  unicode.category(c) == :format and unicode.is_default_ignorable(c)
}
