// Reads the braces and escapes in a text.
part of markup

fn can_escape(c: Char) -> Bool { c == '-' or mark_of(c) is not none }

// Finds the first such mark that's neither escaped nor inside braces, or else the end.
fn size_before(wanted: Mark, chars: [Char]) -> Size {
  claim if wanted == :bar { result == size_before_bar(chars, false) }
  claim result == chars.size or (result < chars.size and mark_of(chars[result]) == wanted)
  claim every skipped in 0..result {
    mark_of(chars[skipped]) != wanted or not is_unquoted(chars, skipped)
  }

  var at = 0, is_in_braces = false
  while at < chars.size {
    invariant 0 <= at <= chars.size
    invariant if wanted == :bar {
      at + size_before_bar(chars[at..], is_in_braces) == size_before_bar(chars, false)
    }

    invariant if is_in_braces { not is_unquoted(chars, at) }
    invariant every skipped in 0..at {
      mark_of(chars[skipped]) != wanted or not is_unquoted(chars, skipped)
    }

    match mark_of(chars[at]) {
      some(mark) if mark == wanted and not is_in_braces => return at
      some(:open_part) => is_in_braces = true
      some(:close_part) => is_in_braces = false
      some(:escape) if chars.get(at + 1) is some(next) and can_escape(next) => at += 1
      else => {}
    }

    at += 1
  }

  at
}

fn parse_spans(chars: [Char]) -> List<Span> {
  claim if succeeds { holds_text(result, chars) }
  claim if succeeds {
    every span in result { not (span.is_part_number and visible(span.text).is_empty()) }
  }

  var spans = List<Span>(), span = Span { text: "" }, at = 0
  while at < chars.size {
    invariant 0 <= at <= chars.size
    invariant symbols_in(spans) + opening(span) + inked(symbols_of(chars[at..]))
      == inked(symbols_of(chars))
    invariant from_first_ink(
      chars_in(spans) + chars_of(span.text) + without_braces(symbols_of(chars[at..]))
    ) == from_first_ink(without_braces(symbols_of(chars)))
    invariant every ambiguous: Ambiguous {
      spans_width(spans, ambiguous)
          + columns(span.text, ambiguous)
          + width_of(symbols_of(chars[at..]), ambiguous)
        <= width_of(symbols_of(chars), ambiguous)
    }

    proof reads_one_symbol(chars, at)
    match mark_of(chars[at]) {
      some(:open_part) => {
        if span.is_part_number { fail Problem.nested_part }
        if not span.text.is_empty() { spans.push(span) }
        span = Span { text: "", is_part_number: true }
      }
      some(:close_part) => {
        if not span.is_part_number { fail Problem.unopened_part }
        if not span.text.chars.any(pieces.is_visible) { fail Problem.empty_part }
        span = Span { text: push_part_number(edit spans, span.text) }
      }
      // Any other backslash is text, since Japanese terminals draw it as the yen sign.
      some(:escape) if chars.get(at + 1) is some(next) and can_escape(next) => {
        at += 1
        widths.push(edit span.text, chars[at])
      }
      else => widths.push(edit span.text, chars[at])
    }

    at += 1
  }

  if span.is_part_number { fail Problem.unclosed_part }
  if not span.text.is_empty() { spans.push(span) }

  spans
}

// Spaces just inside the braces count as outside them, unless they'd be an indent. This returns
// those that follow the part number.
fn push_part_number(edit spans: List<Span>, in_braces: Str) -> Text {
  proved require not visible(in_braces).is_empty()
  proved require every span in spans { not (span.is_part_number and visible(span.text).is_empty()) }
  claim every span in spans { not (span.is_part_number and visible(span.text).is_empty()) }
  claim visible(result).is_empty()
  claim symbols_in(spans)
    == symbols_in(old spans)
      + [Symbol.opens_part]
      + visible(in_braces).map(c => Symbol.character(c))
      + [Symbol.closes_part]
  claim from_first_ink(chars_in(spans) + chars_of(result))
    == from_first_ink(chars_in(old spans) + chars_of(in_braces))
  claim every ambiguous: Ambiguous {
    spans_width(spans, ambiguous) + columns(result, ambiguous)
      <= spans_width(old spans, ambiguous) + columns(in_braces, ambiguous)
  }

  (before, number, after) = widths.split_padding(in_braces)
  spec rest = chars_of(number) + chars_of(after)

  // Searching from the end keeps a line of many part numbers quick.
  follows_text = spans.find_last_where(span => span.text.chars.any(pieces.is_visible)) is not none
  prove follows_text == is_inked(spans)
  proof blank_start_is_skipped(spans, before, rest)
  if follows_text and not before.is_empty() { spans.push(Span { text: before }) }
  spans.push(Span { text: number, is_part_number: true })
  prove chars_in(spans) + chars_of(after)
    == chars_in(old spans) + if follows_text { chars_of(in_braces) } else { rest }
  after
}
