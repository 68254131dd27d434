// Compares whole notices with a slow model, which has its own widths and rules.
import random
import unicode
import ./markup { Mistake, Problem }
import ./pieces { Span }

// Punctuation that `leads` may not start a line, but can't hang, as it's in a part number.
type Role = free | closes | leads | follows | opens

table Token    | gap: Str   | source: Str             | shown: Str   | role: Role {
  kanji        | ""         | "安"                    | "安"         | :free
  spaced_kanji | "\u{3000}" | "安"                    | "安"         | :free
  voiced       | ""         | "か\u{3099}"            | "か\u{3099}" | :free
  half_width   | ""         | "ﾙ"                     | "ﾙ"          | :free
  arrow        | ""         | "→"                     | "→"          | :free
  letter       | ""         | "A"                     | "A"          | :free
  spaced       | " "        | "B"                     | "B"          | :free
  part_number  | ""         | `{M-8 X}`               | "M-8 X"      | :free
  wide_braces  | ""         | "\u{ff5b} 軸A \u{ff5d}" | "軸A"        | :free
  padded_start | ""         | "\{\u{3000}軸}"         | "軸"         | :free
  padded_end   | ""         | `{A-7  }`               | "A-7"        | :free
  dotted_part  | ""         | `{.5}`                  | ".5"         | :leads
  full_stop    | ""         | "。"                    | "。"         | :closes
  spaced_stop  | " "        | "。"                    | "。"         | :closes
  narrow_comma | ""         | "､"                     | "､"          | :closes
  end_quote    | ""         | "”"                     | "”"          | :closes
  small_kana   | ""         | "っ"                    | "っ"         | :follows
  celsius      | ""         | "℃"                     | "℃"          | :follows
  bracket      | ""         | "「"                    | "「"         | :opens
  end_bracket  | ""         | "」"                    | "」"         | :closes
  open_brace   | ""         | `\{`                    | `{`          | :opens
  close_brace  | ""         | `\}`                    | `}`          | :closes
  exclamation  | ""         | "\\！"                  | "！"         | :closes
  hyphen       | ""         | `\-`                    | "-"          | :free
  backslash    | ""         | `\\`                    | `\`          | :free
  bar          | ""         | `\|`                    | "|"          | :free
  wide_bar     | ""         | `\｜`                   | "｜"         | :free
  barred_part  | ""         | `{6|Z}`                 | "6|Z"        | :free
  square       | ""         | "■"                     | "■"          | :free
  square_part  | ""         | `{■}`                   | "■"          | :free
  digit        | ""         | "7"                     | "7"          | :free
  wide_digit   | ""         | "７"                    | "７"         | :free
  tied_digit   | "\u{a0}"   | "7"                     | "7"          | :free
  comma        | ""         | ","                     | ","          | :closes
  wide_comma   | ""         | "，"                    | "，"         | :closes
  spaced_comma | " "        | ","                     | ","          | :closes
  colon        | ""         | ":"                     | ":"          | :closes
  wide_colon   | ""         | "："                    | "："         | :closes
  comma_part   | ""         | `{1,}`                  | "1,"         | :free
  pair_part    | ""         | `{20}`                  | "20"         | :free
  minus_sign   | ""         | "▲"                     | "▲"          | :free
  plus_sign    | ""         | "＋"                    | "＋"         | :free
  exponent     | ""         | "⁵"                     | "⁵"          | :free
  raised_minus | ""         | "⁻"                     | "⁻"          | :opens
  apostrophe   | ""         | "’"                     | "’"          | :closes
  hard_hyphen  | ""         | "\u{2011}"              | "\u{2011}"   | :follows
  digits_part  | ""         | `{200}`                 | "200"        | :free
}

fn Token.is_digit(self) -> Bool { self is :digit | :wide_digit | :tied_digit }

// The spaces just inside its opening brace, and those just inside its closing one.
fn Token.padding(self) -> (Text, Text) {
  match self {
    :wide_braces => (" ", " ")
    :padded_start => ("\u{3000}", "")
    :padded_end => ("", "  ")
    else => ("", "")
  }
}

fn gap_between(last: Token, next: Token) -> Text { last.padding().1 + next.gap + next.padding().0 }

fn is_model_digit(c: Char) -> Bool { c is '0'..='9' | '７' }

fn Token.begins_with_digit(self) -> Bool { is_model_digit(@first()) }

// What comes before a paragraph's text. A list's label indents every line, and spaces only one.
table Lead     | source: Str | label: Str  | indent: Str {
  nothing      | ""          | ""          | ""
  spaces       | "  "        | ""          | "  "
  tab          | "\t"        | ""          | " "
  wide_space   | "\u{3000}"  | ""          | "\u{3000}"
  dash         | "- "        | "・"        | ""
  bullet       | "・"        | "・"        | ""
  nested       | "  -  "     | "  ・"      | ""
  number       | "1. "       | "1. "       | ""
  tight_number | "2."        | "2."        | ""
  wide_number  | "１０．"    | "１０．"    | ""
  circled      | "\u{3000}②" | "\u{3000}②" | ""
}

fn Lead.ends_with_dot(self) -> Bool { self is :tight_number | :wide_number }

const warning_marks: List<Text> = ["! ", "！\u{3000}", " !! ", "!"]

// These follow a bullet or a number, and take all their spaces with them.
const item_marks: List<Text> = ["!", "! ", "！\u{3000}", "!！! \t\u{3000}", "\u{e0100} ! "]

data Written {
  mark: Text,
  lead: Lead,
  item_mark: Text,
  tokens: List<Token>,
  cells: List<WrittenCell> = [],
  closing_bar: Text = "",
}

data WrittenCell { bar: Text, tokens: List<Token> }

const bars: List<Text> = ["|", "｜", " | ", "\u{3000}｜\t"]

fn Written.source(self) -> Text {
  var text = @lead.source + @item_mark
  for at, token in @tokens {
    text.add(if at == 0 { token.source } else { token.gap + token.source })
  }

  for cell in @cells {
    text.add(cell.bar + cell.tokens.map(token => token.gap + token.source).join(""))
  }

  text.add(@closing_bar)

  // A mark with no space of its own would take the first one of an indent.
  if @mark == "!" and unicode.trim(@lead.source) != @lead.source {
    "! {text}"
  } else {
    @mark + text
  }
}

fn Written.has_mark(self) -> Bool { not @mark.is_empty() or not @item_mark.is_empty() }

fn Written.is_blank(self) -> Bool {
  @tokens.is_empty() and @lead.label.is_empty() and @cells.is_empty()
}

fn Written.is_title(self) -> Bool { @lead.label.is_empty() and @tokens.first()?.shown == "■" }

fn model_width(text: Str, display: Display) -> Int {
  text.char_list().sum(c => match c {
    '\u{3099}' => 0
    ' '..='~' | '\u{a0}' | 'ﾙ' | '､' | '⁵' | '⁻' | '\u{2011}' => 1
    '→' | '”' | '℃' | '②' | '■' | '▲' | '’' => if display.ambiguous == :wide { 2 } else { 1 }
    else => 2
  })
}

fn model_text(indent: Str, line: [Token]) -> Text {
  var text = copy indent
  for at, token in line {
    text.add(if at == 0 { token.shown } else { gap_between(line[at - 1], token) + token.shown })
  }

  text
}

fn model_fits(indent: Str, line: [Token], room: Int, display: Display) -> Bool {
  text_size = (line.find_last_where(token => token.role != :closes) else -1) + 1
  model_width(model_text(indent, line), display) <= room + display.margin
    and (text_size == 0 or model_width(model_text(indent, line[..text_size]), display) <= room)
}

fn Token.first(self) -> Char { @shown.char_list()[0] }

fn Token.last(self) -> Char { @shown.char_list().reversed()[0] }

fn Token.ends_with_separator(self) -> Bool { @last() is ',' | '，' | ':' | '：' }

fn is_in_model_word(c: Char) -> Bool {
  c is '!'..='~' | '７' | '，' | '：' | '⁵' | '⁻' | '’' | '\u{2011}'
}

// What the tokens print, with 9 for every digit and one kind of comma.
fn shape_of(tokens: [Token]) -> Text {
  text = model_text("", tokens).replace("，", ",")
  text.chars.map(c => if is_model_digit(c) { "9" } else { "{c}" }).join("")
}

fn model_joins(tokens: [Token], at: Int) -> Bool {
  (last, next) = (tokens[at - 1], tokens[at])
  gap = gap_between(last, next)
  if last is :minus_sign | :plus_sign { return gap.is_empty() and next.begins_with_digit() }
  if gap.is_empty() and last.last() is ',' | '，' {
    after = shape_of(tokens[at..])
    return shape_of(tokens[..at]).ends_with("9,")
      and after.starts_with("999")
      and not after.starts_with("9999")
  }

  gap is "" | "\u{a0}" and is_in_model_word(last.last()) and is_in_model_word(next.first())
}

// Whether a break before tokens[at] goes against each rule, from the most serious to the least.
fn broken_rules(tokens: [Token], at: Int) -> [Bool; 4] {
  (last, next) = (tokens[at - 1], tokens[at])
  [
    next.role is :closes | :leads,
    next.role == :follows or last.role == :opens,
    model_joins(tokens, at) and not last.ends_with_separator(),
    model_joins(tokens, at),
  ]
}

// Tries every length with all four rules, and then gives them up one at a time. A line that ends at
// its start drops the indent, and none means that its first token doesn't fit.
fn model_line_end(indent: Str, tokens: [Token], start: Int, room: Int, display: Display) -> Int? {
  var furthest = start
  while furthest < tokens.size and model_fits(indent, tokens[start..furthest + 1], room, display) {
    furthest += 1
  }

  for rules_kept in reverse 0..5 {
    for end in reverse start..furthest + 1 {
      if end == start and indent.is_empty() { continue }

      // Dropping the indent breaks no rule.
      if end == start or end == tokens.size { return end }
      if not broken_rules(tokens, end)[..rules_kept].has(true) { return end }
    }
  }

  none
}

fn model_lines(written: Written, line_number: Int, display: Display) -> List<Text> {
  first = written.tokens.first() else return [written.lead.label.trim_end()]

  needs_space = written.lead.ends_with_dot() and first.begins_with_digit()
  label = written.lead.label + if needs_space { " " } else { "" }
  label_width = model_width(label, display)
  room = display.width - display.margin - label_width
  var lines = List<Text>(), start = 0, indent = written.lead.indent
  while start < written.tokens.size {
    end = model_line_end(indent, written.tokens, start, room, display)
      else fail Misfit.text(line_number, written.tokens[start].shown, room)

    lead = if lines.is_empty() { copy label } else { " ".repeat(label_width) }
    if end > start {
      lines.push(lead + model_text(indent, written.tokens[start..end]))
    }

    start = end
    indent = ""
  }

  lines
}

// The widest part of a cell that has no permitted break.
fn model_stretch(tokens: [Token], display: Display) -> Int {
  var widest = 0, start = 0
  for at in 0..tokens.size {
    if at > 0 and not broken_rules(tokens, at).has(true) { start = at }
    widest = max(widest, model_width(model_text("", tokens[start..at + 1]), display))
  }

  widest
}

data ModelColumn { width: Int = 1, least: Int = 1, numbers: Int = 0, others: Int = 0 }

fn model_columns(rows: [Written], line_number: Int, display: Display) -> List<ModelColumn> {
  var grid = List.filled(rows[0].cells.size, ModelColumn {})
  for depth, row in rows {
    for at, edit column in grid {
      tokens = row.cells[at].tokens
      column.width = max(column.width, model_width(model_text("", tokens), display))
      column.least = max(column.least, model_stretch(tokens, display))
      if depth == 0 or tokens.is_empty() { continue }
      if tokens[0].is_digit() { column.numbers += 1 } else { column.others += 1 }
    }
  }

  room = display.width - display.margin
  loop {
    needed = grid.sum(column => column.width + 2) - 2
    if needed <= room { return grid }

    open = List.filled_by(grid.size, at => at).filter(at => grid[at].width > grid[at].least)
    widest =
      open.max_by(at => (grid[at].width, at)) else fail Misfit.wide_table(line_number, needed, room)
    grid[widest].width -= 1
  }
}

fn model_row(row: Written, grid: [ModelColumn], display: Display) -> List<Text> {
  var starts = List.filled(grid.size, 0), lines = List<Text>()
  while starts.sum() < row.cells.sum(cell => cell.tokens.size) {
    var line = ""
    for at, column in grid {
      (tokens, start) = (row.cells[at].tokens, starts[at])
      end = model_line_end("", tokens, start, column.width, Display { ..display, margin: 0 })
        else if start == tokens.size { start } else { panic("the column is too narrow") }
      text = model_text("", tokens[start..end])
      starts[at] = end
      padding = " ".repeat(column.width - model_width(text, display))
      line.add(
        if column.numbers > column.others { "{padding}{text}  " } else { "{text}{padding}  " }
      )
    }

    lines.push(line.trim_end())
  }

  lines
}

// The lines for each of a table's rows.
fn model_table(rows: [Written], line_number: Int, display: Display) -> List<List<Text>> {
  grid = model_columns(rows, line_number, display)
  var blocks = rows.map(row => model_row(row, grid, display))
  blocks[0].push(grid.map(column => "-".repeat(column.width)).join("  "))

  room = display.height - 1 - blocks[0].size
  if room < 0 {
    fail Misfit.tall_heading(line_number, blocks[0].size, display.height - 1)
  }

  for at in 1..blocks.size {
    if blocks[at].size > room {
      fail Misfit.tall_row(line_number + at, blocks[at].size, room)
    }
  }

  blocks
}

// A marked line is in a warning if the marked lines around it have text both ways.
fn model_is_warning(notice: [Written], at: Int) -> Bool {
  [notice[..at + 1].reversed(), copy notice[at..]].all(lines => {
    nearest = lines.first_where(written => not written.has_mark() or not written.is_blank())
    nearest is some(written) and written.has_mark()
  })
}

// Adds lines that go on one screen if they can.
fn place(edit screens: List<Screen>, lines: [ScreenLine], capacity: Int) {
  var needs_screen = (screens.last()?.size else capacity) + lines.size > capacity
  for line in lines {
    if needs_screen and line.text.is_empty() { continue }
    if needs_screen { screens.push([]) }
    edit screen = screens[screens.size - 1]
    screen.push(line)
    needs_screen = screen.size == capacity
  }
}

// Lines that are placed together. If they begin below a heading, `heading` has that heading's
// lines, and `heading_number` its paragraph's number.
data Group {
  lines: List<ScreenLine>,
  heading_number: Int? = none,
  heading: List<ScreenLine> = [],
  is_prose: Bool = false,
  ends_with_heading: Bool = false,
  starts_screen: Bool = false,
}

// There's a group for each line of the source.
fn model_blocks(notice: [Written], display: Display) -> List<Group> {
  var blocks = List<Group>()
  for run in notice.chunks_by(written => written.cells.is_empty()) {
    first = blocks.size
    is_prose = run[0].cells.is_empty()
    texts = if is_prose { [] } else { model_table(run, first + 1, display) }
    for at in first..first + run.size {
      own = if is_prose { model_lines(notice[at], at + 1, display) } else { texts[at - first] }
      warning_paragraph = if model_is_warning(notice, at) { some(at + 1) } else { none }
      lines =
        own.map(text => ScreenLine { text, warning_paragraph, is_title: notice[at].is_title() })
      if is_prose or at == first {
        blocks.push(Group { lines, is_prose, ends_with_heading: not is_prose })
      } else {
        blocks.push(Group { lines, heading_number: first + 1, heading: blocks[first].lines })
      }
    }
  }

  blocks
}

// A warning that fits on a screen is one group, and a longer one starts a screen.
fn group_warnings(blocks: [Group], capacity: Int) -> List<Group> {
  var groups = List<Group>()
  for run in blocks.chunks_by(block => block.lines[0].is_warning()) {
    lines = run.flat_map(block => block.lines)
    if lines[0].is_warning() and lines.size <= capacity {
      groups.push(Group {
        lines,
        heading_number: run[0].heading_number,
        heading: if run[0].heading.size + lines.size <= capacity { run[0].heading } else { [] },
        ends_with_heading: run[run.size - 1].ends_with_heading,
      })
    } else {
      groups.push(Group { ..run[0], starts_screen: lines[0].is_warning() })
      groups.extend(run[1..])
    }
  }

  groups
}

// A heading's group takes in the one below it, if a screen has room for both.
fn group_headings(loose: [Group], capacity: Int) -> List<Group> {
  var groups = List<Group>()
  for group in loose {
    if edit groups.last() is some(above)
        and above.ends_with_heading
        and group.heading_number is not none
        and above.heading.size + above.lines.size + group.lines.size <= capacity {
      above.lines.extend(group.lines)
      above.ends_with_heading = group.ends_with_heading
      above.starts_screen = above.starts_screen or group.starts_screen
    } else {
      groups.push(group)
    }
  }

  groups
}

fn Group.ends_with_title(self) -> Bool {
  @lines.last_where(line => not line.text.is_empty())?.is_title == true
}

fn Group.has_text(self) -> Bool {
  @lines.any(line => not line.is_title and not line.text.is_empty())
}

// A title's group takes in all down to the next one with text, if a screen has room for them. A
// paragraph only needs room for its first line, unless it's in a warning that fits on a screen.
fn group_titles(loose: [Group], capacity: Int) -> List<Group> {
  var groups = List<Group>(), title_at: Int? = none
  for group in loose {
    groups.push(group)
    if group.has_text() and title_at.take() is some(first) {
      title = groups[first..groups.size - 1].flat_map(above => above.lines)
      needed = if group.is_prose { 1 } else { group.lines.size }
      if groups[first].heading.size + title.size + needed <= capacity {
        taken = if group.lines[0].is_warning() { group.lines.size } else { needed }
        together = Group {
          ..groups[first],
          lines: title + group.lines[..taken],
          is_prose: false,
          starts_screen: groups[first..].any(member => member.starts_screen),
        }

        groups.truncate(first)
        groups.push(together)
        if taken < group.lines.size { groups.push(Group { ..group, lines: group.lines[taken..] }) }
      }
    }

    if title_at is none and group.ends_with_title() { title_at = groups.size - 1 }
  }

  groups
}

fn model(notice: [Written], display: Display) -> List<Screen> {
  capacity = display.height - 1
  groups = group_headings(group_warnings(model_blocks(notice, display), capacity), capacity)
  model_screens(group_titles(groups, capacity), display) catch _ { model_screens(groups, display) }
}

fn model_screens(groups: [Group], display: Display) -> List<Screen> {
  capacity = display.height - 1
  var screens = List<Screen>(), without_heading: Int? = none
  for group in groups {
    if group.is_prose and not group.lines[0].is_warning() {
      for line in group.lines { place(edit screens, [line], capacity) }
      continue
    }

    needs_screen = group.starts_screen
      or (screens.last()?.size else capacity) + group.lines.size > capacity
      or (group.heading_number is not none and group.heading_number == without_heading)
    if needs_screen and edit screens.last() is some(screen) {
      screen.grow_to(capacity, ScreenLine { text: "" })
    }

    place(
      edit screens,
      if needs_screen { group.heading + group.lines } else { group.lines },
      capacity,
    )
    without_heading = if group.heading.is_empty() { group.heading_number } else { none }
  }

  total = screens.size
  for at, edit screen in screens {
    number = "{at + 1}/{total}"
    if number.size > display.width { fail Misfit.screen_number(number) }
    screen.grow_to(capacity, ScreenLine { text: "" })
    screen.push(ScreenLine { text: number.pad_start((display.width + number.size) / 2) })
  }

  screens
}

const number_tokens =
  Token.all.filter(token => token.begins_with_digit() or token.ends_with_separator())

// The rules for numbers need several of these together, so they're drawn more often.
fn draw_token(edit rng: random.Rng) -> Token {
  if rng.below(3) == 0 { return number_tokens[rng.below(number_tokens.size)] }

  Token.all[rng.below(Token.all.size)]
}

fn draw_line(edit rng: random.Rng) -> Written {
  lead: Lead = if rng.below(3) == 0 { :nothing } else { Lead.all[rng.below(Lead.all.size)] }
  has_item_mark = not lead.label.is_empty() and rng.below(3) == 0
  var tokens = List.filled_by(rng.below(5) * rng.below(9), _ => draw_token(edit rng))

  // With no mark between them, a dot and a digit are a measurement, and not an item.
  if lead.ends_with_dot() and not has_item_mark and tokens.first()?.is_digit() == true {
    tokens[0] = :digits_part
  }

  Written {
    mark: if rng.below(3) == 0 { "" } else { warning_marks[rng.below(warning_marks.size)] },
    lead,
    item_mark: if has_item_mark { item_marks[rng.below(item_marks.size)] } else { "" },
    tokens,
  }
}

fn draw_notice(edit rng: random.Rng) -> List<Written> {
  List.filled_by(rng.below(12), _ => draw_line(edit rng))
}

// There's always room for a label by itself, but not always for the text after it.
fn draw_display(edit rng: random.Rng) -> Display {
  margin = u16(rng.below(5))
  Display {
    width: 6 + margin + rng.below(16),
    height: 2 + rng.below(12),
    margin,
    ambiguous: Ambiguous.all[rng.below(2)],
  }
}

fn compare_with_model(notice: [Written], display: Display) {
  paragraphs = markup.parse(notice.map(written => written.source()).join("\n"))
  expected = model(notice, display) catch misfit {
    expect lay_out(paragraphs, display) fails refusal and refusal == misfit
    return
  }

  screens = lay_out(paragraphs, display)
  expect screens.map(screen => screen.map(line => ScreenLine { ..line, place: none })) == expected
}

test "whole notices match the model, and are refused just when it refuses them" (seed: u64) {
  var rng = random.new(seed)
  notice = draw_notice(edit rng)
  compare_with_model(notice, draw_display(edit rng))
}

fn draw_cell(edit rng: random.Rng, size: Int) -> WrittenCell {
  tokens = List.filled_by(size, at => {
    choices = Token.all.filter(token => token.is_digit() or at > 0 or rng.below(9) == 0)
    choices[rng.below(choices.size)]
  })

  WrittenCell { bar: bars[rng.below(bars.size)], tokens }
}

// At least one of its cells has text.
fn draw_row(edit rng: random.Rng, count: Int, longest: Int) -> Written {
  filled = rng.below(count)
  row = List.filled_by(count, at => {
    size = if at == filled { 1 + rng.below(longest) } else { rng.below(longest + 1) }
    draw_cell(edit rng, size)
  })

  is_closed = row[count - 1].tokens.is_empty() or rng.below(2) == 0
  closing_bar = if is_closed { bars[rng.below(bars.size)] } else { "" }
  Written { mark: "", lead: :nothing, item_mark: "", tokens: [], cells: row, closing_bar }
}

// Marks come in runs, and tables are close together, so that warnings often reach across them.
fn draw_tables(edit rng: random.Rng, longest: Int) -> List<Written> {
  var notice = List<Written>()
  for _ in 0..1 + rng.below(4) {
    count = 1 + rng.below(3)
    for _ in 0..rng.below(7) { notice.push(draw_row(edit rng, count, longest)) }

    var between = draw_line(edit rng)
    between.tokens.truncate(longest * longest)
    notice.push(between)
  }

  var is_marked = rng.below(2) == 0
  for edit written in notice {
    if rng.below(3) == 0 { is_marked = not is_marked }
    written.mark = if is_marked { warning_marks[rng.below(warning_marks.size)] } else { "" }
  }

  notice.truncate(notice.size - rng.below(2))
  notice
}

test "notices with tables match the model too" (seed: u64) {
  var rng = random.new(seed)

  // Short cells mostly try the rules for screens, and long ones those for columns.
  for longest in [1, 1, 1, 1, 2, 3, 5, 9] {
    notice = draw_tables(edit rng, longest)
    small = draw_display(edit rng)
    compare_with_model(notice, Display {
      ..small,
      width: small.width + 8,
      height: small.height + longest - 1,
    })
  }
}

// Titles and blank lines go anywhere, even between a table's rows, and mostly join their neighbor's
// warning.
fn draw_titles(edit rng: random.Rng) -> List<Written> {
  var notice = List<Written>()
  for written in if rng.below(2) == 0 { draw_tables(edit rng, 1) } else { draw_notice(edit rng) } {
    while rng.below(3) == 0 {
      var added = Written { ..draw_line(edit rng), lead: Lead.all[rng.below(4)], item_mark: "" }
      added.tokens.truncate(rng.below(12))
      added.tokens.insert(0, if rng.below(4) == 0 { :square_part } else { :square })
      if rng.below(4) == 0 { added.tokens.clear() }
      if rng.below(4) > 0 { added.mark = notice.last()?.mark else "" }
      notice.push(added)
    }

    notice.push(written)
  }

  notice
}

test "notices with titles match the model too" (seed: u64) {
  var rng = random.new(seed)
  for _ in 0..8 {
    notice = draw_titles(edit rng)
    small = draw_display(edit rng)
    compare_with_model(notice, Display { ..small, width: small.width + 8 })
  }
}

// The pairs in JIS X 0208 that authors put around a phrase, whatever Unicode calls them. Braces are
// left out, as they're marks.
const bracket_pairs = "‘’“”（）〔〕［］〈〉《》『』【】＜＞≪≫"

fn lines_for(source: Str, display: Display) -> List<Text>? {
  paragraphs = markup.parse(source)
  screens = lay_out(paragraphs, display) catch _ { return none }
  screens.flat_map(screen => screen.map(line => line.text))
}

fn with_brackets(text: Str, pair: [Char]) -> Text {
  text.replace("「", "{pair[0]}").replace("」", "{pair[1]}")
}

// Unlike 」, ’ joins a word that follows it, so this puts a kanji between them.
fn apart_from_words(written: Written) -> Written {
  var tokens = List<Token>()
  for token in written.tokens {
    may_join = token.gap != " " and is_in_model_word(token.first())
    if may_join and tokens.last() == :end_bracket { tokens.push(:kanji) }
    tokens.push(token)
  }

  Written { ..written, tokens }
}

test "a notice is laid out the same way, whichever brackets its author chose" (seed: u64) {
  var rng = random.new(seed)
  drawn = draw_notice(edit rng)
  display = Display { ..draw_display(edit rng), ambiguous: :wide }
  for pair in bracket_pairs.char_list().chunks(2) {
    notice = if pair[1] == '’' { drawn.map(apart_from_words) } else { drawn }
    source = notice.map(written => written.source()).join("\n")
    usual = lines_for(source, display)
    expect lines_for(with_brackets(source, pair), display)
      == usual.map(lines => lines.map(line => with_brackets(line, pair)))
  }
}

fn draw_from(edit rng: random.Rng, alphabet: Str, size: Int) -> Text {
  choices = alphabet.char_list()
  List.filled_by(size, _ => "{choices[rng.below(choices.size)]}").join("")
}

// These are all of U+2070 to U+209C.
const raised_or_lowered = "⁰ⁱ⁴⁵⁶⁷⁸⁹⁺⁻⁼⁽⁾ⁿ₀₁₂₃₄₅₆₇₈₉₊₋₌₍₎ₐₑₒₓₔₕₖₗₘₙₚₛₜ"

// None begins with just three digits, since a comma would join that to the number before it.
fn draw_word(edit rng: random.Rng) -> Text {
  digits = "019０１９"
  var word = draw_from(edit rng, digits, [1, 2, 4, 5][rng.below(4)])
  match rng.below(5) {
    0 => word = draw_from(edit rng, "AzＡｚéφ", 1 + rng.below(6))
    1 => word.add(draw_from(edit rng, ",，", 1) + draw_from(edit rng, digits, 3))
    2 => word.add(draw_from(edit rng, ".．:：", 1) + draw_from(edit rng, digits, 2))
    3 => word = draw_from(edit rng, "▲△＋+-－±", 1) + word
    else => {}
  }

  while rng.below(2) == 0 {
    word.add(
      draw_from(edit rng, if rng.below(2) == 0 { raised_or_lowered } else { "ℓ’'\u{2011}-³" }, 1)
    )
    word.add(draw_from(edit rng, "Pt⁵₂ℓ", 1))
  }

  word
}

test "no word or number in a list is divided, in a paragraph or in a cell" (seed: u64) {
  var rng = random.new(seed)
  items =
    List.filled_by(1 + rng.below(12), _ => draw_word(edit rng) + draw_from(edit rng, ",，、と", 1))
  widest = items.map(item => widths.text_width(item, :wide)).max() else 0
  display = Display { width: widest + 2 + rng.below(12), height: 40, margin: 2, ambiguous: :wide }
  for bar in ["", "|"] {
    lines = lines_for(bar + items.join(""), display) else panic("every item fits on a line")
    var rest = lines.join("\n")
    for item in items {
      word = item.trim_suffix("と")
      expect rest.starts_with(word)
      rest = rest[word.size..].trim_start().trim_prefix("と").trim_start()
    }
  }
}

const scraps: List<Text> = [
  "\n",
  "\n!",
  "\n- ",
  "\n1.",
  "\n1.!",
  "\n(1)",
  "\n■！",
  "７",
  "!",
  "・",
  "①",
  " ",
  "\u{3000}",
  "\t",
  "\{",
  "}",
  `{A B}`,
  "\\",
  "安",
  "A",
  "。",
  "「",
  "ﾞ",
  "\u{3099}",
  "\u{200b}",
  "\u{a0}",
  "⚠\u{fe0f}",
  "\u{ff5b}",
  "\u{ff5d}",
  "\u{1b}",
]

fn without_marks_or_space(text: Str) -> List<Char> {
  text.char_list().filter(c => {
    unicode.char_width(c) > 0 and not c.is_space() and not is_mark(c) and c != '・'
  })
}

fn is_mark(c: Char) -> Bool {
  c is '!' | '！' | '-' | '{' | '}' | '\u{ff5b}' | '\u{ff5d}' | '\\'
}

// Finds a line's mistake without the parser, from the text on each side of its braces.
fn model_text_problem(line: Str) -> Problem? {
  if line.contains("\u{1b}") { return :control_character }

  braces = line.replace("\u{200b}", "").replace("\u{ff5b}", "\{").replace("\u{ff5d}", "}")
  unescaped = braces.replace(`\\`, "x").replace(`\{`, "x").replace(`\}`, "x")
  parts = unescaped.split('}').list()
  for at, part in parts {
    is_closed = at < parts.size - 1
    (_, number) = part.cut('{')
    match number {
      none => if is_closed { return :unopened_part }
      some(text) if text.has('{') => return :nested_part
      some(_) if not is_closed => return :unclosed_part
      some(text) => if not text.chars.any(is_drawn) { return :empty_part }
    }
  }

  none
}

// The line's braces have to be in pairs.
fn model_has_stray_mark(line: Str) -> Bool {
  typed = line
    .replace("\u{200b}", "")
    .replace("\u{ff5b}", "\{")
    .replace("\u{ff5d}", "}")
    .replace("！", "!")
  start = unicode.trim(typed).cut('!').0
  is_warning = ["", "- ", "・", "1.", "①"].any(label => {
    start.strip_prefix(label) is some(rest) and not rest.chars.any(is_drawn)
  })

  var unescaped = typed
  for escape in [`\\`, `\{`, `\}`, `\!`] { unescaped = unescaped.replace(escape, "?") }

  parts = unescaped.split('!').list()
  for at in 1..parts.size {
    (before, after) = (parts[..at].join(""), parts[at..].join(""))
    if before.count("\{") == before.count("}")
        and not before.chars.any(c => c is '安' | 'A' | 'B' | 'ﾞ')
        and after.chars.any(c => c is '安' | 'A' | 'B' | 'ﾞ' | '1' | '７') {
      return not is_warning
    }
  }

  false
}

fn model_problem(line: Str) -> Problem? {
  model_text_problem(line) else if model_has_stray_mark(line) { :stray_mark } else { none }
}

fn jumble(picks: [u8]) -> Text { picks.map(pick => scraps[pick % scraps.size]).join("") }

test "a jumble is refused for its first mistake, and only if it has one" (picks: List<u8>) {
  source = jumble(picks)
  for at, line in source.split('\n').list() {
    if model_problem(line) is some(problem) {
      expect markup.parse(source) fails found and found == Mistake { line_number: at + 1, problem }
      return
    }
  }

  expect markup.parse(source) succeeds
}

test "invisible format characters change nothing, wherever they are" (seed: u64) {
  var rng = random.new(seed), pasted = ""
  source = draw_notice(edit rng).map(written => written.source()).join("\n")
  hidden = "\u{ad}\u{200b}\u{200c}\u{200d}\u{2060}\u{2063}\u{feff}".char_list()
  for c in source.chars {
    while rng.below(4) == 0 { pasted.push_char(hidden[rng.below(hidden.size)]) }
    pasted.push_char(c)
  }

  expect markup.parse(pasted) == markup.parse(source)
}

// The first thing that can't be divided and is wider than a line, as it would be reported.
fn model_misfit(paragraph: Paragraph, display: Display) -> Misfit? {
  has_text = paragraph.spans.any(span => span.text.chars.any(is_drawn))
  label = if has_text { paragraph.label } else { "" }
  spans = if has_text { paragraph.spans } else { [Span { text: paragraph.label }] }
  room = display.width - display.margin - widths.text_width(label, display.ambiguous)
  for span in spans {
    units = if span.is_part_number { [span.text[..]] } else { unicode.graphemes(span.text).list() }
    for unit in units.filter(text => text.chars.any(is_drawn)) {
      may_hang = not span.is_part_number and unit.chars.any(c => "。.!！)}\u{ff5d}".contains("{c}"))
      limit = if may_hang { room + display.margin } else { room }
      if widths.text_width(unit, display.ambiguous) > limit {
        return :text(paragraph.line_number, unit, room)
      }
    }
  }

  none
}

fn is_drawn(c: Char) -> Bool {
  c is not ' ' | '\t' | '\u{3000}' | '\u{a0}' | '\u{3099}' | '\u{200b}'
}

test "a jumble fits with all its text, unless something in it is too wide" (
  picks: List<u8>,
  columns_drawn: u8,
) {
  source = jumble(picks).split('\n').filter(line => model_problem(line) is none).join("\n")
  paragraphs = markup.parse(source)
  display = Display { width: 3 + columns_drawn % 16, height: 4, margin: 2, ambiguous: :wide }
  misfit = paragraphs.filter_map(paragraph => model_misfit(paragraph, display)).first()
  screens = lay_out(paragraphs, display) catch refusal {
    match refusal {
      :text(line_number, text, room) => {
        expect misfit is some(:text(expected_line, unit, expected_room))
          and (line_number, room) == (expected_line, expected_room)
          and text.starts_with(unit)
      }
      :screen_number(number) => expect misfit is none and number.size > display.width
      else => panic("a jumble has no table")
    }

    return
  }

  expect misfit is none

  lines = screens.flat_map(screen => screen[..3].map(line => line.text))
  expect lines.all(line => unicode.display_width(line) <= display.width)
  expect without_marks_or_space(lines.join("")) == without_marks_or_space(source)
}

// So the table fits on one screen, and no heading is repeated.
type FewPicks = List<u8> where it.size <= 1000

test "a jumble in a table fits with all its text, unless the table is too wide" (
  picks: FewPicks,
  columns_drawn: u8,
) {
  texts = jumble(picks).split('\n').filter(line => {
    model_text_problem(line) is none and line.chars.any(is_drawn)
  })

  source = List.filled_by(texts.size, at => "|{texts[at]} ||{texts[at / 2]}").join("\n")
  display = Display {
    width: 9 + columns_drawn % 32,
    height: 3 + source.size,
    margin: 2,
    ambiguous: :narrow,
  }

  screens = lay_out(markup.parse(source), display) catch Misfit(refusal) {
    expect refusal is :wide_table(1, needed, _) and needed > display.width - 2
    return
  }

  lines = screens.flat_map(screen => screen[..screen.size - 1].map(line => line.text))
  expect lines.all(line => unicode.display_width(line) <= display.width - 2)
  expect not lines.any(line => line.char_list().last() is some(c) and c.is_space())
  expect without_marks_or_space(lines.join("")).sorted()
    == without_marks_or_space(source.replace("|", "")).sorted()
}
