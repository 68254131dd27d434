// Lays out generated notices, and compares them with the models in testing/.
import random
import unicode
import ./testing/generators {
  draw_display, draw_from, draw_notice, draw_tables, draw_titles, draw_word,
}
import ./testing/jumbles { is_drawn, jumble, model_misfit, model_problem, model_text_problem }
import ./testing/model { model }
import ./testing/model_text { is_in_model_word }
import ./testing/written { Token, Written }

fn compare_with_model(notice: [Written], display: Display) {
  paragraphs = markup.parse(notice.map(written => written.source()).join("\n"))
  expected = model(notice, display) catch misfit {
    expect lay_out(paragraphs, display) fails refusal and refusal == misfit
    return
  }

  screens = lay_out(paragraphs, display)
  expect screens.map(screen => screen.map(line => ScreenLine { ..line, place: none })) == expected
}

test "whole notices match the model, and are refused just when it refuses them" (seed: u64) {
  var rng = random.new(seed)
  notice = draw_notice(edit rng)
  compare_with_model(notice, draw_display(edit rng))
}

test "notices with tables match the model too" (seed: u64) {
  var rng = random.new(seed)

  // Short cells mostly try the rules for screens, and long ones those for columns.
  for longest in [1, 1, 1, 1, 2, 3, 5, 9] {
    notice = draw_tables(edit rng, longest)
    small = draw_display(edit rng)
    compare_with_model(notice, Display {
      ..small,
      width: small.width + 8,
      height: small.height + longest - 1,
    })
  }
}

test "notices with titles match the model too" (seed: u64) {
  var rng = random.new(seed)
  for _ in 0..8 {
    notice = draw_titles(edit rng)
    small = draw_display(edit rng)
    compare_with_model(notice, Display { ..small, width: small.width + 8 })
  }
}

// The pairs in JIS X 0208 that authors put around a phrase, whatever Unicode calls them. Braces are
// left out, as they're marks.
const bracket_pairs = "‘’“”（）〔〕［］〈〉《》『』【】＜＞≪≫"

fn lines_for(source: Str, display: Display) -> List<Text>? {
  paragraphs = markup.parse(source)
  screens = lay_out(paragraphs, display) catch _ { return none }
  screens.flat_map(screen => screen.map(line => line.text))
}

fn with_brackets(text: Str, pair: [Char]) -> Text {
  text.replace("「", "{pair[0]}").replace("」", "{pair[1]}")
}

// Unlike 」, ’ joins a word that follows it, so this puts a kanji between them.
fn apart_from_words(written: Written) -> Written {
  var tokens = List<Token>()
  for token in written.tokens {
    may_join = token.gap != " " and is_in_model_word(token.first())
    if may_join and tokens.last() == :end_bracket { tokens.push(:kanji) }
    tokens.push(token)
  }

  Written { ..written, tokens }
}

test "a notice is laid out the same way, whichever brackets its author chose" (seed: u64) {
  var rng = random.new(seed)
  drawn = draw_notice(edit rng)
  display = Display { ..draw_display(edit rng), ambiguous: :wide }
  for pair in bracket_pairs.char_list().chunks(2) {
    notice = if pair[1] == '’' { drawn.map(apart_from_words) } else { drawn }
    source = notice.map(written => written.source()).join("\n")
    usual = lines_for(source, display)
    expect lines_for(with_brackets(source, pair), display)
      == usual.map(lines => lines.map(line => with_brackets(line, pair)))
  }
}

test "no word or number in a list is divided, in a paragraph or in a cell" (seed: u64) {
  var rng = random.new(seed)
  items =
    List.filled_by(1 + rng.below(12), _ => draw_word(edit rng) + draw_from(edit rng, ",，、と", 1))
  widest = items.map(item => widths.text_width(item, :wide)).max() else 0
  display = Display { width: widest + 2 + rng.below(12), height: 40, margin: 2, ambiguous: :wide }
  for bar in ["", "|"] {
    lines = lines_for(bar + items.join(""), display) else panic("every item fits on a line")
    var rest = lines.join("\n")
    for item in items {
      word = item.trim_suffix("と")
      expect rest.starts_with(word)
      rest = rest[word.size..].trim_start().trim_prefix("と").trim_start()
    }
  }
}

fn without_marks_or_space(text: Str) -> List<Char> {
  text.char_list().filter(c => {
    unicode.char_width(c) > 0 and not c.is_space() and not is_mark(c) and c != '・'
  })
}

fn is_mark(c: Char) -> Bool {
  c is '!' | '！' | '-' | '{' | '}' | '\u{ff5b}' | '\u{ff5d}' | '\\'
}

test "a jumble fits with all its text, unless something in it is too wide" (
  picks: List<u8>,
  columns_drawn: u8,
) {
  source = jumble(picks).split('\n').filter(line => model_problem(line) is none).join("\n")
  paragraphs = markup.parse(source)
  display = Display { width: 3 + columns_drawn % 16, height: 4, margin: 2, ambiguous: :wide }
  misfit = paragraphs.filter_map(paragraph => model_misfit(paragraph, display)).first()
  screens = lay_out(paragraphs, display) catch refusal {
    match refusal {
      :text(line_number, text, room) => {
        expect misfit is some(:text(expected_line, unit, expected_room))
          and (line_number, room) == (expected_line, expected_room)
          and text.starts_with(unit)
      }
      :screen_number(number) => expect misfit is none and number.size > display.width
      else => panic("a jumble has no table")
    }

    return
  }

  expect misfit is none

  lines = screens.flat_map(screen => screen[..3].map(line => line.text))
  expect lines.all(line => unicode.display_width(line) <= display.width)
  expect without_marks_or_space(lines.join("")) == without_marks_or_space(source)
}

// So the table fits on one screen, and no heading is repeated.
type FewPicks = List<u8> where it.size <= 1000

test "a jumble in a table fits with all its text, unless the table is too wide" (
  picks: FewPicks,
  columns_drawn: u8,
) {
  texts = jumble(picks).split('\n').filter(line => {
    model_text_problem(line) is none and line.chars.any(is_drawn)
  })

  source = List.filled_by(texts.size, at => "|{texts[at]} ||{texts[at / 2]}").join("\n")
  display = Display {
    width: 9 + columns_drawn % 32,
    height: 3 + source.size,
    margin: 2,
    ambiguous: :narrow,
  }

  screens = lay_out(markup.parse(source), display) catch Misfit(refusal) {
    expect refusal is :wide_table(1, needed, _) and needed > display.width - 2
    return
  }

  lines = screens.flat_map(screen => screen[..screen.size - 1].map(line => line.text))
  expect lines.all(line => unicode.display_width(line) <= display.width - 2)
  expect not lines.any(line => line.char_list().last() is some(c) and c.is_space())
  expect without_marks_or_space(lines.join("")).sorted()
    == without_marks_or_space(source.replace("|", "")).sorted()
}
