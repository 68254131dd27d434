// Compares whole notices with a slow model, which has its own widths and rules.
import random
import unicode

type Role = free | word | closes | follows | opens

table Token    | source: Str  | shown: Str   | width: Int | role: Role {
  kanji        | "安"         | "安"         | 2          | :free
  voiced       | "か\u{3099}" | "か\u{3099}" | 2          | :free
  half_width   | "ﾙ"          | "ﾙ"          | 1          | :free
  arrow        | "→"          | "→"          | 2          | :free
  letter       | "A"          | "A"          | 1          | :word
  spaced       | " B"         | " B"         | 2          | :word
  part_number  | `{M-8 X}`    | "M-8 X"      | 5          | :word
  full_stop    | "。"         | "。"         | 2          | :closes
  narrow_comma | "､"          | "､"          | 1          | :closes
  small_kana   | "っ"         | "っ"         | 2          | :follows
  bracket      | "「"         | "「"         | 2          | :opens
}

data Written { is_warning: Bool, is_item: Bool, tokens: List<Token> }

fn Written.source(self) -> Text {
  if @tokens.is_empty() { return "" }

  warning = if @is_warning { "! " } else { "" }
  bullet = if @is_item { "- " } else { "" }
  warning + bullet + @tokens.map(token => token.source).join("").trim()
}

fn model_fits(line: [Token], room: Int, margin: Int) -> Bool {
  dropped = if line[0] == :spaced { 1 } else { 0 }
  text_size = (line.find_last_where(token => token.role != :closes) else -1) + 1
  line.sum(token => token.width) - dropped <= room + margin
    and line[..text_size].sum(token => token.width) - dropped <= room
}

// Tries every length with all three rules, and then gives them up one at a time.
fn model_line_size(tokens: [Token], room: Int, margin: Int) -> Int {
  for rules_kept in reverse 0..4 {
    for size in reverse 1..tokens.size + 1 {
      if not model_fits(tokens[..size], room, margin) { continue }

      last = tokens[size - 1]
      next = tokens.get(size) else return size
      broken = [
        next.role == :closes,
        next.role == :follows or last.role == :opens,
        last.role == :word and next.role == :word and next != :spaced,
      ]
      if not broken[..rules_kept].has(true) { return size }
    }
  }

  panic("every token fits on a line of its own")
}

fn model_lines(written: Written, display: Display) -> List<Text> {
  if written.tokens.is_empty() { return [""] }

  room = display.width - display.margin - if written.is_item { 2 } else { 0 }
  var lines = List<Text>(), rest = written.tokens[..]
  while not rest.is_empty() {
    size = model_line_size(rest, room, display.margin)
    lead = if not written.is_item { "" } else if lines.is_empty() { "・" } else { "  " }
    lines.push(lead + rest[..size].map(token => token.shown).join("").trim())
    rest = rest[size..]
  }

  lines
}

// Adds lines that go on one screen if they can.
fn place(edit screens: List<List<Text>>, lines: [Text], capacity: Int) {
  var needs_screen = (screens.last()?.size else capacity) + lines.size > capacity
  for line in lines {
    if needs_screen and line.is_empty() { continue }
    if needs_screen { screens.push([]) }
    edit screen = screens[screens.size - 1]
    screen.push(line)
    needs_screen = screen.size == capacity
  }
}

fn model(notice: [Written], display: Display) -> List<List<Text>> {
  capacity = display.height - 1
  var screens = List<List<Text>>()
  for run in notice.chunks_by(written => written.source().starts_with("!")) {
    lines = run.flat_map(written => model_lines(written, display))
    if not run[0].source().starts_with("!") {
      for line in lines { place(edit screens, [line], capacity) }
      continue
    }

    if edit screens.last() is some(screen) and screen.size + lines.size > capacity {
      screen.grow_to(capacity, "")
    }

    for written in run { place(edit screens, model_lines(written, display), capacity) }
  }

  total = screens.size
  for at, edit screen in screens {
    number = "{at + 1}/{total}"
    screen.grow_to(capacity, "")
    screen.push(number.pad_start((display.width + number.size) / 2))
  }

  screens
}

test "whole notices match the model" (seed: u64) {
  var rng = random.new(seed)
  notice = List.filled_by(rng.below(12), _ => Written {
    is_warning: rng.below(2) == 0,
    is_item: rng.below(3) == 0,
    tokens: List.filled_by(rng.below(5) * rng.below(9), _ => Token.all[rng.below(Token.all.size)]),
  })

  // There's always room for a bullet and the part number. Refusals are tested in main.tests.
  margin = u16(rng.below(5))
  display = Display {
    width: 7 + margin + rng.below(12),
    height: 2 + rng.below(8),
    margin,
    ambiguous: :wide,
  }

  screens = lay_out(markup.parse(notice.map(written => written.source()).join("\n")), display)
  expect screens.map(screen => screen.map(row => row.text)) == model(notice, display)
}

const scraps: List<Text> = [
  "\n",
  "\n!",
  "\n- ",
  "\n1.",
  "・",
  "①",
  " ",
  "\u{3000}",
  "\t",
  "\{",
  "}",
  `{A B}`,
  "\\",
  "安",
  "A",
  "。",
  "「",
  "ﾞ",
  "\u{3099}",
  "\u{200b}",
  "\u{a0}",
  "⚠\u{fe0f}",
]

fn without_marks_or_space(text: Str) -> List<Char> {
  text.char_list().filter(c => {
    unicode.char_width(c) > 0 and not c.is_space() and c is not '!' | '-' | '・' | '{' | '}' | '\\'
  })
}

test "any jumble is refused, or else fits with all its text" (picks: List<u8>, columns_drawn: u8) {
  source = picks.map(pick => scraps[pick % scraps.size]).join("")
  display = Display { width: 3 + columns_drawn % 16, height: 4, margin: 2, ambiguous: :wide }
  screens = lay_out(markup.parse(source), display) catch _ { return }

  lines = screens.flat_map(screen => screen[..3].map(row => row.text))
  expect lines.all(line => unicode.display_width(line) <= display.width)
  expect without_marks_or_space(lines.join("")) == without_marks_or_space(source)
}
