// Reads a list item's bullet or number.
part of markup

// The label is empty unless the line is a list item.
fn split_label(line: [Char]) -> (Text, [Char]) {
  claim result.1.size <= line.size and result.1 == line[line.size - result.1.size..]
  claim is_label_for(chars_of(result.0), line[..line.size - result.1.size])
  claim is_marked_item(line) == (not result.0.is_empty() and begins_with_mark(result.1))

  (indent, item) = split_spaces(line)
  if has_bullet(item) {
    proof spaces_hide_no_mark(item[1..])
    prove is_marked_item(line) == begins_with_mark(item[1..])
    var label = widths.from_chars(indent)
    widths.push(edit label, '・')
    return (label, split_spaces(item[1..]).1)
  }

  rest = after_number(item) else return ("", line)
  proof spaces_hide_no_mark(rest)
  prove is_marked_item(line) == begins_with_mark(rest)
  (_, text) = split_spaces(rest)
  (widths.from_chars(line[..line.size - text.size]), text)
}

fn has_bullet(item: [Char]) -> Bool {
  match item {
    ['-', next, ..] => next.is_space()  // So -5℃ keeps its sign.
    ['・', '・', ..] => false           // This is typed for an ellipsis.
    else => item is ['・', ..]
  }
}

// A digit can't follow the dot, so that 1.5mm is text.
fn after_number(item: [Char]) -> [Char]? {
  claim if result is some(rest) {
    rest.size <= item.size
      and rest == item[item.size - rest.size..]
      and every c in item[..item.size - rest.size] { is_in_number(c) }
      and is_item_number(item[..item.size - rest.size])
  }

  claim every size in 0..=item.size {
    if is_item_number(item[..size]) and begins_with_mark(item[size..]) {
      result is some(rest) and rest == item[size..]
    }
  } by {
    number_is_no_mark(item[size..])
  }

  (circled, after_circled) = split_run(item, c => c is '①'..='⑳')
  if circled.size == 1 { return after_circled }

  (digits, after_digits) = split_run(item, unicode.is_digit)
  if digits.is_empty() or after_digits is not ['.' | '．', ..] { return none }

  rest = after_digits[1..]
  if rest.first() is some(c) and unicode.is_digit(c) { none } else { rest }
}

// Adds a space to the label if its dot would touch a digit, since they'd be read as one number.
fn with_space_before_digit(take label: Text, spans: [Span]) -> Text {
  claim chars_of(result)
    == chars_of(old label) + if reads_as_decimal(chars_of(old label), spans) { [' '] } else { [] }

  if label.char_list().last() is some('.' | '．')
      and first_visible(spans)?.character is some(c)
      and unicode.is_digit(c) {
    widths.push(edit label, ' ')
  }

  label
}
