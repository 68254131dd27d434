// Reads a warning's mark, and finds where the warning begins and ends.
part of markup

// What follows the warning mark and one optional space, or none if the line has no such mark.
// It's inlined because it's asked of every line, however short.
inline fn warning_text(line: [Char]) -> [Char]? {
  claim (result is not none) == begins_with_mark(line)
  claim if result is some(text) { text == after_warning_mark(line) }

  (_, unindented) = split_run(line, c => not is_visible(c))
  (marks, rest) = split_run(unindented, c => mark_of(c) is some(:warning))
  if marks.is_empty() { return none }

  if rest is [' ' | '\u{3000}', ..] { rest[1..] } else { rest }
}

// A mark that follows (1), ■ or anything else with no letter was probably meant to begin a warning.
fn has_stray_mark(line: [Char]) -> Bool {
  claim if seems_meant_as_warning(line) { result }
  claim if result {
    any at in 0..line.size { looks_like_mark(line, at) }
  }

  (before_letters, _) = split_run(line, c => not unicode.is_letter(c))
  at = size_before(:warning, before_letters)
  at < before_letters.size and line[at + 1..].any(c => unicode.is_letter(c) or unicode.is_digit(c))
}

// Blank lines at either end of a warning mustn't make it too long for a screen.
fn trim_warnings(edit paragraphs: [Paragraph]) {
  claim only_trims(old paragraphs, paragraphs)
  claim has_no_blank_ends(paragraphs)

  for at in 0..paragraphs.size {
    invariant every done in 0..at { not is_blank_start(paragraphs, done) }

    is_first = at == 0 or not paragraphs[at - 1].is_warning
    if is_first and paragraphs[at].is_blank() { paragraphs[at].is_warning = false }
  }

  for at in reverse 0..paragraphs.size {
    invariant every other in 0..paragraphs.size { not is_blank_start(paragraphs, other) }
    invariant every done in at..paragraphs.size { not is_blank_end(paragraphs, done) }

    is_last = at == paragraphs.size - 1 or not paragraphs[at + 1].is_warning
    if is_last and paragraphs[at].is_blank() { paragraphs[at].is_warning = false }
  }
}

fn Paragraph.is_blank(self) -> Bool {
  claim result == not has_text(self)

  @label.is_empty() and not @is_table_row() and not shows_text(@spans)
}
