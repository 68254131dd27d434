// Lemmas about widths.
part of widths

pub proof fn ascii_is_narrow(text: Str, ambiguous: Ambiguous) {
  require every byte in text.bytes { byte is ' '..='~' }
  claim columns(text, ambiguous) == text.size
}
