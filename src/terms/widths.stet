// The terms in which the claims about text and its width are stated. None of this is compiled.
part of widths

pub spec fn columns(text: Str, ambiguous: Ambiguous) -> Int {
  claim result >= 0

  text.chars.remaining().sum(c => char_width(c, ambiguous))
}

pub spec fn chars_of(text: Str) -> [Char] { text.chars.remaining() }

pub spec fn has_ink(c: Char) -> Bool { unicode.char_width(c) != 0 and not c.is_space() }

// What a reader sees of a text: all but its spaces, combining marks and zero-width characters.
pub spec fn visible(text: Str) -> [Char] { chars_of(text).filter(c => has_ink(c)) }
