// Reads the braces and escapes in a text.
part of markup

// One character of a text, or a backslash and the character that it escapes.
data Token {
  character: Char,  // What's printed, if the mark has no effect here.
  mark: Mark?,
  is_in_braces: Bool,  // This goes by what came before, so it's true of a closing brace.
}

// Walks through a text. It's for the caller to refuse braces that aren't in pairs.
data Scanner { at: Size = 0, is_in_braces: Bool = false }

fn Scanner.read(edit self, chars: [Char]) -> Token {
  require @at < chars.size

  c = chars[@at]
  var token = Token { character: c, mark: mark_of(c), is_in_braces: @is_in_braces }
  @at += 1
  match token.mark {
    some(:open_part) => @is_in_braces = true
    some(:close_part) => @is_in_braces = false

    // Any other backslash is text, since Japanese terminals draw it as the yen sign.
    some(:escape) if chars.get(@at) is some(next) and can_escape(next) => {
      token.character = next
      @at += 1
    }
    else => {}
  }

  token
}

fn can_escape(c: Char) -> Bool { c == '-' or mark_of(c) is not none }

// Finds the first such mark that's neither escaped nor inside braces, or else the end.
fn size_before(wanted: Mark, chars: [Char]) -> Size {
  claim if wanted == :bar { result == size_before_bar(chars, false) }
  claim result == chars.size or (result < chars.size and mark_of(chars[result]) == wanted)
  claim every skipped in 0..result {
    mark_of(chars[skipped]) != wanted or not is_unquoted(chars, skipped)
  }

  var scanner = Scanner {}
  while scanner.at < chars.size {
    invariant if wanted == :bar {
      scanner.at + size_before_bar(chars[scanner.at..], scanner.is_in_braces)
        == size_before_bar(chars, false)
    }

    invariant if scanner.is_in_braces { not is_unquoted(chars, scanner.at) }

    at = scanner.at
    token = scanner.read(chars)
    if token.mark == wanted and not token.is_in_braces { return at }
  }

  chars.size
}

fn parse_spans(chars: [Char]) -> List<Span> {
  claim if fails problem { problem != :stray_mark }
  claim if succeeds { holds_text(result, chars) }
  claim if succeeds {
    every span in result { not (span.is_part_number and visible(span.text).is_empty()) }
  }

  var spans = List<Span>(), text = "", scanner = Scanner {}
  while scanner.at < chars.size {
    invariant scanner.at <= chars.size
    invariant symbols_in(spans)
        + opening(Span { text, is_part_number: scanner.is_in_braces })
        + inked(symbols_of(chars[scanner.at..]))
      == inked(symbols_of(chars))
    invariant from_first_ink(
      chars_in(spans) + chars_of(text) + without_braces(symbols_of(chars[scanner.at..]))
    ) == from_first_ink(without_braces(symbols_of(chars)))
    invariant every ambiguous: Ambiguous {
      spans_width(spans, ambiguous)
          + columns(text, ambiguous)
          + width_of(symbols_of(chars[scanner.at..]), ambiguous)
        <= width_of(symbols_of(chars), ambiguous)
    }

    proof reads_one_symbol(chars, scanner.at)
    token = scanner.read(chars)
    match token.mark {
      some(:open_part) => {
        if token.is_in_braces { fail Problem.nested_part }
        if not text.is_empty() { spans.push(Span { text }) }
        text = ""
      }
      some(:close_part) => {
        if not token.is_in_braces { fail Problem.unopened_part }
        if not shows_something(text) { fail Problem.empty_part }
        text = push_part_number(edit spans, text)
      }
      else => widths.push(edit text, token.character)
    }
  }

  if scanner.is_in_braces { fail Problem.unclosed_part }
  if not text.is_empty() { spans.push(Span { text }) }

  spans
}

// Spaces just inside the braces count as outside them, unless they'd be an indent. This returns
// those that follow the part number.
fn push_part_number(edit spans: List<Span>, in_braces: Str) -> Text {
  proved require not visible(in_braces).is_empty()
  proved require every span in spans { not (span.is_part_number and visible(span.text).is_empty()) }
  claim every span in spans { not (span.is_part_number and visible(span.text).is_empty()) }
  claim visible(result).is_empty()
  claim symbols_in(spans)
    == symbols_in(old spans)
      + [Symbol.opens_part]
      + visible(in_braces).map(c => Symbol.character(c))
      + [Symbol.closes_part]
  claim from_first_ink(chars_in(spans) + chars_of(result))
    == from_first_ink(chars_in(old spans) + chars_of(in_braces))
  claim every ambiguous: Ambiguous {
    spans_width(spans, ambiguous) + columns(result, ambiguous)
      <= spans_width(old spans, ambiguous) + columns(in_braces, ambiguous)
  }

  (before, number, after) = widths.split_padding(in_braces)
  spec rest = chars_of(number) + chars_of(after)
  follows_text = shows_text(spans)
  proof blank_start_is_skipped(spans, before, rest)
  if follows_text and not before.is_empty() { spans.push(Span { text: before }) }
  spans.push(Span { text: number, is_part_number: true })
  prove chars_in(spans) + chars_of(after)
    == chars_in(old spans) + if follows_text { chars_of(in_braces) } else { rest }
  after
}
