// Measures text in terminal columns.
import unicode

part terms/widths, proofs/widths

// How a terminal draws the characters whose width Unicode leaves open, such as ※, ① and ℃.
// Japanese terminals draw them wide.
pub type Ambiguous = wide | narrow

pub fn char_width(c: Char, ambiguous: Ambiguous) -> Int {
  claim 0 <= result <= 2
  claim if c is ' '..='~' { result == 1 }

  // Combining marks take up no columns, on either kind of terminal.
  claim if unicode.char_width(c) == 0 and c is not ' '..='~' { result == 0 }

  if c is ' '..='~' { return 1 }

  width = unicode.char_width(c)
  if width == 1 and ambiguous == :wide and is_ambiguous(c) { 2 } else { width }
}

pub fn text_width(text: Str, ambiguous: Ambiguous) -> Int {
  claim result == columns(text, ambiguous)

  var width = 0
  for c in text.chars {
    invariant width + columns(_rest, ambiguous) == columns(text, ambiguous)

    width += char_width(c, ambiguous)
  }

  width
}

pub fn is_visible(c: Char) -> Bool {
  claim result == has_ink(c)

  not c.is_space() and unicode.char_width(c) > 0
}

pub fn shows_something(text: Str) -> Bool {
  claim result == not visible(text).is_empty()

  text.chars.any(is_visible)
}

// Joining texts adds up their widths.
pub fn append(edit text: Text, more: Str) {
  claim text == old text + more
  claim visible(text) == visible(old text) + visible(more)
  claim every ambiguous: Ambiguous {
    columns(text, ambiguous) == columns(old text, ambiguous) + columns(more, ambiguous)
  }

  text.add(more)
}

pub fn push(edit text: Text, c: Char) {
  claim chars_of(text) == chars_of(old text) + [c]
  claim visible(text) == visible(old text) + if has_ink(c) { [c] } else { [] }
  claim every ambiguous: Ambiguous {
    columns(text, ambiguous) == columns(old text, ambiguous) + char_width(c, ambiguous)
  }

  text.push_char(c)
}

pub fn from_chars(chars: [Char]) -> Text {
  claim chars_of(result) == chars

  var text = ""
  for c in chars { push(edit text, c) }

  text
}

// Divides a text into the spaces at its start, what's between, and the spaces at its end.
pub fn split_padding(text: Str) -> (Text, Text, Text) {
  claim chars_of(result.0) + chars_of(result.1) + chars_of(result.2) == chars_of(text)
  claim visible(result.0).is_empty() and visible(result.2).is_empty()
  claim every ambiguous: Ambiguous {
    columns(result.0, ambiguous) + columns(result.1, ambiguous) + columns(result.2, ambiguous)
      == columns(text, ambiguous)
  }

  chars = text.char_list()
  start = chars.find_where(c => not c.is_space()) else return (text, "", "")
  end = (chars.find_last_where(c => not c.is_space()) else start) + 1
  prove chars[..start].filter(c => has_ink(c)).is_empty()
  prove chars[end..].filter(c => has_ink(c)).is_empty()
  (from_chars(chars[..start]), from_chars(chars[start..end]), from_chars(chars[end..]))
}

pub fn spaces(count: Size) -> Text {
  claim result == repeated_byte(' ', count) and visible(result).is_empty()
  claim every ambiguous: Ambiguous { columns(result, ambiguous) == count }

  var text = ""
  for done in 0..count {
    invariant every ambiguous: Ambiguous { columns(text, ambiguous) == done }

    append(edit text, " ")
  }

  text
}

// Unicode's East Asian Ambiguous characters (UAX 11), and the four others that JIS X 0208 makes
// wide: ¢, £, ¬ and −.
fn is_ambiguous(c: Char) -> Bool {
  Int(c) is 0xa1..=0xa4 | 0xa7..=0xa8 | 0xaa | 0xac..=0xae | 0xb0..=0xb4 | 0xb6..=0xba | 0xbc..=0xbf
    | 0xc6 | 0xd0 | 0xd7..=0xd8 | 0xde..=0xe1 | 0xe6 | 0xe8..=0xea | 0xec..=0xed | 0xf0
    | 0xf2..=0xf3 | 0xf7..=0xfa | 0xfc | 0xfe | 0x101 | 0x111 | 0x113 | 0x11b | 0x126..=0x127
    | 0x12b | 0x131..=0x133 | 0x138 | 0x13f..=0x142 | 0x144 | 0x148..=0x14b | 0x14d | 0x152..=0x153
    | 0x166..=0x167 | 0x16b | 0x1ce | 0x1d0 | 0x1d2 | 0x1d4 | 0x1d6 | 0x1d8 | 0x1da | 0x1dc | 0x251
    | 0x261 | 0x2c4 | 0x2c7 | 0x2c9..=0x2cb | 0x2cd | 0x2d0 | 0x2d8..=0x2db | 0x2dd | 0x2df
    | 0x391..=0x3a1 | 0x3a3..=0x3a9 | 0x3b1..=0x3c1 | 0x3c3..=0x3c9 | 0x401 | 0x410..=0x44f | 0x451
    | 0x2010 | 0x2013..=0x2016 | 0x2018..=0x2019 | 0x201c..=0x201d | 0x2020..=0x2022
    | 0x2024..=0x2027 | 0x2030 | 0x2032..=0x2033 | 0x2035 | 0x203b | 0x203e | 0x2074 | 0x207f
    | 0x2081..=0x2084 | 0x20ac | 0x2103 | 0x2105 | 0x2109 | 0x2113 | 0x2116 | 0x2121..=0x2122
    | 0x2126 | 0x212b | 0x2153..=0x2154 | 0x215b..=0x215e | 0x2160..=0x216b | 0x2170..=0x2179
    | 0x2189 | 0x2190..=0x2199 | 0x21b8..=0x21b9 | 0x21d2 | 0x21d4 | 0x21e7 | 0x2200
    | 0x2202..=0x2203 | 0x2207..=0x2208 | 0x220b | 0x220f | 0x2211..=0x2212 | 0x2215 | 0x221a
    | 0x221d..=0x2220 | 0x2223 | 0x2225 | 0x2227..=0x222c | 0x222e | 0x2234..=0x2237
    | 0x223c..=0x223d | 0x2248 | 0x224c | 0x2252 | 0x2260..=0x2261 | 0x2264..=0x2267
    | 0x226a..=0x226b | 0x226e..=0x226f | 0x2282..=0x2283 | 0x2286..=0x2287 | 0x2295 | 0x2299
    | 0x22a5 | 0x22bf | 0x2312 | 0x2460..=0x24e9 | 0x24eb..=0x254b | 0x2550..=0x2573
    | 0x2580..=0x258f | 0x2592..=0x2595 | 0x25a0..=0x25a1 | 0x25a3..=0x25a9 | 0x25b2..=0x25b3
    | 0x25b6..=0x25b7 | 0x25bc..=0x25bd | 0x25c0..=0x25c1 | 0x25c6..=0x25c8 | 0x25cb
    | 0x25ce..=0x25d1 | 0x25e2..=0x25e5 | 0x25ef | 0x2605..=0x2606 | 0x2609 | 0x260e..=0x260f
    | 0x261c | 0x261e | 0x2640 | 0x2642 | 0x2660..=0x2661 | 0x2663..=0x2665 | 0x2667..=0x266a
    | 0x266c..=0x266d | 0x266f | 0x269e..=0x269f | 0x26bf | 0x26c6..=0x26cd | 0x26cf..=0x26d3
    | 0x26d5..=0x26e1 | 0x26e3 | 0x26e8..=0x26e9 | 0x26eb..=0x26f1 | 0x26f4 | 0x26f6..=0x26f9
    | 0x26fb..=0x26fc | 0x26fe..=0x26ff | 0x273d | 0x2776..=0x277f | 0x2b56..=0x2b59
    | 0x3248..=0x324f | 0xe000..=0xf8ff | 0xfffd | 0x1f100..=0x1f10a | 0x1f110..=0x1f12d
    | 0x1f130..=0x1f169 | 0x1f170..=0x1f18d | 0x1f18f..=0x1f190 | 0x1f19b..=0x1f1ac
    | 0xf0000..=0xffffd | 0x100000..=0x10fffd
}
