// Draws random terminals, notices and words.
import random
import ../layout { Display }
import ../widths { Ambiguous }
import ./written { Lead, Token, Written, WrittenCell }

fn pick<T: Copy>(edit rng: random.Rng, choices: [T]) -> T { choices[rng.below(choices.size)] }

// There's always room for a label by itself, but not always for the text after it.
pub fn draw_display(edit rng: random.Rng) -> Display {
  margin = u16(rng.below(5))
  Display {
    width: 6 + margin + rng.below(16),
    height: 2 + rng.below(12),
    margin,
    ambiguous: pick(edit rng, Ambiguous.all),
  }
}

const number_tokens =
  Token.all.filter(token => token.begins_with_digit() or token.ends_with_separator())

// The rules for numbers need several of these together, so they're drawn more often.
fn draw_token(edit rng: random.Rng) -> Token {
  if rng.below(3) == 0 { return pick(edit rng, number_tokens) }

  pick(edit rng, Token.all)
}

const warning_marks: List<Text> = ["! ", "！\u{3000}", " !! ", "!"]

// These follow a bullet or a number, and take all their spaces with them.
const item_marks: List<Text> = ["!", "! ", "！\u{3000}", "!！! \t\u{3000}", "\u{e0100} ! "]

fn draw_line(edit rng: random.Rng) -> Written {
  lead: Lead = if rng.below(3) == 0 { :nothing } else { pick(edit rng, Lead.all) }
  has_item_mark = not lead.label.is_empty() and rng.below(3) == 0
  var tokens = List.filled_by(rng.below(5) * rng.below(9), _ => draw_token(edit rng))

  // With no mark between them, a dot and a digit are a measurement, and not an item.
  if lead.ends_with_dot() and not has_item_mark and tokens.first()?.is_bare_digit() == true {
    tokens[0] = :digits_part
  }

  Written {
    mark: if rng.below(3) == 0 { "" } else { pick(edit rng, warning_marks) },
    lead,
    item_mark: if has_item_mark { pick(edit rng, item_marks) } else { "" },
    tokens,
  }
}

pub fn draw_notice(edit rng: random.Rng) -> List<Written> {
  List.filled_by(rng.below(12), _ => draw_line(edit rng))
}

const bars: List<Text> = ["|", "｜", " | ", "\u{3000}｜\t"]

fn draw_cell(edit rng: random.Rng, size: Int) -> WrittenCell {
  tokens = List.filled_by(size, at => {
    choices = Token.all.filter(token => token.is_bare_digit() or at > 0 or rng.below(9) == 0)
    pick(edit rng, choices)
  })

  WrittenCell { bar: pick(edit rng, bars), tokens }
}

// At least one of its cells has text.
fn draw_row(edit rng: random.Rng, count: Int, longest: Int) -> Written {
  filled = rng.below(count)
  row = List.filled_by(count, at => {
    size = if at == filled { 1 + rng.below(longest) } else { rng.below(longest + 1) }
    draw_cell(edit rng, size)
  })

  is_closed = row[count - 1].tokens.is_empty() or rng.below(2) == 0
  closing_bar = if is_closed { pick(edit rng, bars) } else { "" }
  Written { mark: "", lead: :nothing, item_mark: "", tokens: [], cells: row, closing_bar }
}

// Marks come in runs, and tables are close together, so that warnings often reach across them.
pub fn draw_tables(edit rng: random.Rng, longest: Int) -> List<Written> {
  var notice = List<Written>()
  for _ in 0..1 + rng.below(4) {
    count = 1 + rng.below(3)
    for _ in 0..rng.below(7) { notice.push(draw_row(edit rng, count, longest)) }

    var between = draw_line(edit rng)
    between.tokens.truncate(longest * longest)
    notice.push(between)
  }

  var is_marked = rng.below(2) == 0
  for edit written in notice {
    if rng.below(3) == 0 { is_marked = not is_marked }
    written.mark = if is_marked { pick(edit rng, warning_marks) } else { "" }
  }

  notice.truncate(notice.size - rng.below(2))
  notice
}

// A list item can't be a title.
const title_leads = Lead.all.filter(lead => lead.label.is_empty())

// Titles and blank lines go anywhere, even between a table's rows, and mostly join their neighbor's
// warning.
pub fn draw_titles(edit rng: random.Rng) -> List<Written> {
  var notice = List<Written>()
  for written in if rng.below(2) == 0 { draw_tables(edit rng, 1) } else { draw_notice(edit rng) } {
    while rng.below(3) == 0 {
      var added = Written {
        ..draw_line(edit rng),
        lead: pick(edit rng, title_leads),
        item_mark: "",
      }

      added.tokens.truncate(rng.below(12))
      added.tokens.insert(0, if rng.below(4) == 0 { :square_part } else { :square })
      if rng.below(4) == 0 { added.tokens.clear() }
      if rng.below(4) > 0 { added.mark = notice.last()?.mark else "" }
      notice.push(added)
    }

    notice.push(written)
  }

  notice
}

pub fn draw_from(edit rng: random.Rng, alphabet: Str, size: Int) -> Text {
  choices = alphabet.char_list()
  List.filled_by(size, _ => "{pick(edit rng, choices)}").join("")
}

// These are all of U+2070 to U+209C.
const raised_or_lowered = "⁰ⁱ⁴⁵⁶⁷⁸⁹⁺⁻⁼⁽⁾ⁿ₀₁₂₃₄₅₆₇₈₉₊₋₌₍₎ₐₑₒₓₔₕₖₗₘₙₚₛₜ"

// None begins with just three digits, since a comma would join that to the number before it.
pub fn draw_word(edit rng: random.Rng) -> Text {
  digits = "019０１９"
  var word = draw_from(edit rng, digits, pick(edit rng, [1, 2, 4, 5]))
  match rng.below(5) {
    0 => word = draw_from(edit rng, "AzＡｚéφ", 1 + rng.below(6))
    1 => word.add(draw_from(edit rng, ",，", 1) + draw_from(edit rng, digits, 3))
    2 => word.add(draw_from(edit rng, ".．:：", 1) + draw_from(edit rng, digits, 2))
    3 => word = draw_from(edit rng, "▲△＋+-－±", 1) + word
    else => {}
  }

  while rng.below(2) == 0 {
    word.add(
      draw_from(edit rng, if rng.below(2) == 0 { raised_or_lowered } else { "ℓ’'\u{2011}-³" }, 1)
    )
    word.add(draw_from(edit rng, "Pt⁵₂ℓ", 1))
  }

  word
}
