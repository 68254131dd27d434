// The slow model's lines, for paragraphs and tables. It has its own widths and rules.
import ../layout { Display, Misfit }
import ./written { Token, Written, is_model_digit }

fn model_width(text: Str, display: Display) -> Int {
  text.char_list().sum(c => match c {
    '\u{3099}' => 0
    ' '..='~' | '\u{a0}' | 'ﾙ' | '､' | '⁵' | '⁻' | '\u{2011}' => 1
    '→' | '”' | '℃' | '②' | '■' | '▲' | '’' => if display.ambiguous == :wide { 2 } else { 1 }
    else => 2
  })
}

fn gap_between(last: Token, next: Token) -> Text { last.padding().1 + next.gap + next.padding().0 }

fn model_text(indent: Str, line: [Token]) -> Text {
  var text = copy indent
  for at, token in line {
    text.add(if at == 0 { token.shown } else { gap_between(line[at - 1], token) + token.shown })
  }

  text
}

fn model_fits(indent: Str, line: [Token], room: Int, display: Display) -> Bool {
  text_size = (line.find_last_where(token => token.role != :closes) else -1) + 1
  model_width(model_text(indent, line), display) <= room + display.margin
    and (text_size == 0 or model_width(model_text(indent, line[..text_size]), display) <= room)
}

pub fn is_in_model_word(c: Char) -> Bool {
  c is '!'..='~' | '７' | '，' | '：' | '⁵' | '⁻' | '’' | '\u{2011}'
}

// What the tokens print, with 9 for every digit and one kind of comma.
fn shape_of(tokens: [Token]) -> Text {
  text = model_text("", tokens).replace("，", ",")
  text.chars.map(c => if is_model_digit(c) { "9" } else { "{c}" }).join("")
}

fn model_joins(tokens: [Token], at: Int) -> Bool {
  (last, next) = (tokens[at - 1], tokens[at])
  gap = gap_between(last, next)
  if last is :minus_sign | :plus_sign { return gap.is_empty() and next.begins_with_digit() }
  if gap.is_empty() and last.last() is ',' | '，' {
    after = shape_of(tokens[at..])
    return shape_of(tokens[..at]).ends_with("9,")
      and after.starts_with("999")
      and not after.starts_with("9999")
  }

  gap is "" | "\u{a0}" and is_in_model_word(last.last()) and is_in_model_word(next.first())
}

// Whether a break before tokens[at] goes against each rule, from the most serious to the least.
fn broken_rules(tokens: [Token], at: Int) -> [Bool; 4] {
  (last, next) = (tokens[at - 1], tokens[at])
  [
    next.role is :closes | :leads,
    next.role == :follows or last.role == :opens,
    model_joins(tokens, at) and not last.ends_with_separator(),
    model_joins(tokens, at),
  ]
}

// Tries every length with all four rules, and then gives them up one at a time. A line that ends at
// its start drops the indent, and none means that its first token doesn't fit.
fn model_line_end(indent: Str, tokens: [Token], start: Int, room: Int, display: Display) -> Int? {
  var furthest = start
  while furthest < tokens.size and model_fits(indent, tokens[start..furthest + 1], room, display) {
    furthest += 1
  }

  for rules_kept in reverse 0..5 {
    for end in reverse start..furthest + 1 {
      if end == start and indent.is_empty() { continue }

      // Dropping the indent breaks no rule.
      if end == start or end == tokens.size { return end }
      if not broken_rules(tokens, end)[..rules_kept].has(true) { return end }
    }
  }

  none
}

pub fn model_lines(written: Written, line_number: Int, display: Display) -> List<Text> {
  first = written.tokens.first() else return [written.lead.label.trim_end()]

  needs_space = written.lead.ends_with_dot() and first.begins_with_digit()
  label = written.lead.label + if needs_space { " " } else { "" }
  label_width = model_width(label, display)
  room = display.width - display.margin - label_width
  var lines = List<Text>(), start = 0, indent = written.lead.indent
  while start < written.tokens.size {
    end = model_line_end(indent, written.tokens, start, room, display)
      else fail Misfit.text(line_number, written.tokens[start].shown, room)

    lead = if lines.is_empty() { copy label } else { " ".repeat(label_width) }
    if end > start {
      lines.push(lead + model_text(indent, written.tokens[start..end]))
    }

    start = end
    indent = ""
  }

  lines
}

// The widest part of a cell that has no permitted break.
fn model_stretch(tokens: [Token], display: Display) -> Int {
  var widest = 0, start = 0
  for at in 0..tokens.size {
    if at > 0 and not broken_rules(tokens, at).has(true) { start = at }
    widest = max(widest, model_width(model_text("", tokens[start..at + 1]), display))
  }

  widest
}

data ModelColumn { width: Int = 1, least: Int = 1, numbers: Int = 0, others: Int = 0 }

fn model_columns(rows: [Written], line_number: Int, display: Display) -> List<ModelColumn> {
  var grid = List.filled(rows[0].cells.size, ModelColumn {})
  for depth, row in rows {
    for at, edit column in grid {
      tokens = row.cells[at].tokens
      column.width = max(column.width, model_width(model_text("", tokens), display))
      column.least = max(column.least, model_stretch(tokens, display))
      if depth == 0 or tokens.is_empty() { continue }
      if tokens[0].is_bare_digit() { column.numbers += 1 } else { column.others += 1 }
    }
  }

  room = display.width - display.margin
  loop {
    needed = grid.sum(column => column.width + 2) - 2
    if needed <= room { return grid }

    open = List.filled_by(grid.size, at => at).filter(at => grid[at].width > grid[at].least)
    widest =
      open.max_by(at => (grid[at].width, at)) else fail Misfit.wide_table(line_number, needed, room)
    grid[widest].width -= 1
  }
}

fn model_row(row: Written, grid: [ModelColumn], display: Display) -> List<Text> {
  var starts = List.filled(grid.size, 0), lines = List<Text>()
  while starts.sum() < row.cells.sum(cell => cell.tokens.size) {
    var line = ""
    for at, column in grid {
      (tokens, start) = (row.cells[at].tokens, starts[at])
      end = model_line_end("", tokens, start, column.width, Display { ..display, margin: 0 })
        else if start == tokens.size { start } else { panic("the column is too narrow") }
      text = model_text("", tokens[start..end])
      starts[at] = end
      padding = " ".repeat(column.width - model_width(text, display))
      line.add(
        if column.numbers > column.others { "{padding}{text}  " } else { "{text}{padding}  " }
      )
    }

    lines.push(line.trim_end())
  }

  lines
}

// The lines for each of a table's rows.
pub fn model_table(rows: [Written], line_number: Int, display: Display) -> List<List<Text>> {
  grid = model_columns(rows, line_number, display)
  var blocks = rows.map(row => model_row(row, grid, display))
  blocks[0].push(grid.map(column => "-".repeat(column.width)).join("  "))

  room = display.height - 1 - blocks[0].size
  if room < 0 {
    fail Misfit.tall_heading(line_number, blocks[0].size, display.height - 1)
  }

  for at in 1..blocks.size {
    if blocks[at].size > room {
      fail Misfit.tall_row(line_number + at, blocks[at].size, room)
    }
  }

  blocks
}
