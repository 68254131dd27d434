import random
import ./testing/generators { draw_notice }
import ./testing/jumbles { jumble, model_problem }

fn plain(text: Str) -> Span { Span { text } }
fn part_number(text: Str) -> Span { Span { text, is_part_number: true } }

test "braces of either width mark a part number" {
  source = each(`部品{AB-1 X}を`, "部品\u{ff5b}AB-1 X\u{ff5d}を")
  expect parse(source)[0].spans == [plain("部品"), part_number("AB-1 X"), plain("を")]
}

test "spaces just inside a brace count as outside it" {
  space = each(" ", "\u{3000} ", "\u{a0}")
  expect parse("部品\{{space}AB-1 X{space}}を")[0].spans
    == [plain("部品"), plain(space), part_number("AB-1 X"), plain("{space}を")]
}

test "they're dropped where the text begins, so they don't indent it" {
  lead = each("", "\u{3000}", "!", "- ", "1.", "| ")
  expect parse(lead + `{ A}`) == parse(lead + `{A}`)
}

test "a backslash escapes a mark, and is otherwise text" {
  expect parse(`\{a\} \500 \\{b\}}\`)[0].spans
    == [plain(`{a} \500 \`), part_number(`b}`), plain(`\`)]
}

test "a backslash escapes either bar, which is text in a paragraph anyway" {
  expect parse(`\|甲\｜乙|丙｜{A\|B}`)[0].spans == [plain("|甲｜乙|丙｜"), part_number("A|B")]
}

test "a file from Windows is read, and a tab is a space" {
  expect parse("\u{feff}甲\t乙\r\n\r\n丙")
      .map(paragraph => paragraph.spans.map(span => span.text).join(""))
    == ["甲 乙", "", "丙"]
}

test "a mistake is reported with its line" {
  expect parse("甲\n\{A\n}") fails Mistake { line_number: 2, problem: :unclosed_part }
  expect parse(`A}`) fails Mistake { line_number: 1, problem: :unopened_part }
  expect parse(`{A{B}}`) fails Mistake { line_number: 1, problem: :nested_part }
  expect parse(`{ }`) fails Mistake { line_number: 1, problem: :empty_part }
  expect parse(['\n', 0x88, 0xc0]) fails Mistake { line_number: 2, problem: :not_utf8 }
}

test "a jumble is refused for its first mistake, and only if it has one" (picks: List<u8>) {
  source = jumble(picks)
  for at, line in source.split('\n').list() {
    if model_problem(line) is some(problem) {
      expect parse(source) fails found and found == Mistake { line_number: at + 1, problem }
      return
    }
  }

  expect parse(source) succeeds
}

test "control characters never reach the terminal" {
  source = each("\u{1b}[2J", "a\rb", "\u{9b}H", "\u{202e}", "\u{2028}")
  expect parse(source) fails Mistake { line_number: 1, problem: :control_character }
}

test "a format character that a terminal draws is refused, as it has no width of its own" {
  expect parse("点検\u{600}12") fails Mistake { line_number: 1, problem: :control_character }
}

test "whatever is kept and has no width is drawn as part of the character before it" {
  var unmeasured = List<Char>()
  for code in 0..=0x10ffff {
    c = Char.of(u32(code)) else continue
    is_combining = unicode.category(c).label is "Mn" | "Me" or unicode.script(c) == :hangul
    if is_combining or widths.char_width(c, :narrow) > 0 { continue }

    kept = decode("{c}") catch :control_character { continue }
    if kept.has(c) { unmeasured.push(c) }
  }

  expect unmeasured == []
}

test "an exclamation mark of either width begins a warning's line" {
  source = each("!高温！", "! 高温！", "！\u{3000}高温！", "  !! 高温！")
  expect parse(source) == [Paragraph { line_number: 1, is_warning: true, spans: [plain("高温！")] }]
}

test "an escaped exclamation mark is text" {
  expect parse(`\!A`) == [Paragraph { line_number: 1, is_warning: false, spans: [plain("!A")] }]
}

test "a blank line only counts inside a warning" {
  expect parse("!\n!\n!甲\n!\n!乙\n!  \n丙").map(paragraph => paragraph.is_warning)
    == [false, false, true, true, true, false, false]
}

test "a line that shows nothing is blank" {
  blank = each("\u{200b}", "\u{e0100}", "\u{a0}")
  expect parse("!{blank}\n!甲\n!{blank}").map(paragraph => paragraph.is_warning)
    == [false, true, false]
}

fn label_and_text(source: Str) -> Text {
  paragraph = parse(source)[0]
  paragraph.label + "|" + paragraph.spans.map(span => span.text).join("")
}

test "a list item has a bullet" {
  expect label_and_text(each("- 点検", "-\u{3000}点検", "・点検", "! - 点検")) == "・|点検"
  expect label_and_text("  - 点検") == "  ・|点検"
}

test "an item's number is kept as it was written" {
  label = each("1. ", "3.", " 10.  ", "２．", "①", "⑳ ")
  expect label_and_text("{label}点検") == "{label}|点検"
}

test "an item's dot gains a space only where it would touch a digit" {
  expect label_and_text(each("2.!5", "2.！\u{3000}5", `2.{5}`, `! 2.{ 5}`)) == "2. |5"
  expect label_and_text("2.\u{e0100}5") == "2. |\u{e0100}5"
  expect label_and_text("２．\u{3000}! ５") == "２．\u{3000}|５"
  expect label_and_text("①! 5") == "①|5"
  expect label_and_text("2.! -5") == "2.|-5"
}

test "the parser takes any script's digits for digits" {
  expect label_and_text("٣. 点検") == "٣. |点検"
  expect label_and_text("2.!٣") == "2. |٣"
  expect parse("(1) ! ٣") fails Mistake { line_number: 1, problem: :stray_mark }
}

test "a measurement isn't a list item, and nor is an escaped hyphen" {
  text = each("-5℃", "1.5mm", "１．５ｍｍ", "10時", "---", "・・・", "①②は中止")
  expect label_and_text(text) == "|{text}"
  expect label_and_text(`\- 5`) == "|- 5"
}

test "a mark after a bullet or a number is read as if it had come first" {
  label = each("- ", "  -\u{3000} ", "・", "1.", " 10.  ", "２．", "①", "⑳ ")
  mark = each("!", "！ ", "!！! \t\u{3000}", "\u{200b}!", "\u{e0100} ! ")
  text = each("高温！", `{A-1}`, `\!`, "")
  expect parse(each("", "! ") + label + mark + text) == parse("! {label}{text}")
}

test "an exclamation mark before all of a line's letters is a mistake, unless it makes a warning" {
  start =
    each("-", "・・", "①②", "1.5", "1 ", "- 1. ", "100%", "「", `{12}`, `\\`, `\!`, `\{`, "1|")
  rest = each("! 甲", "！ｱ", "!!ー", "!５", `!{A}`, "! … é")
  expect parse(start + rest) fails Mistake { line_number: 1, problem: :stray_mark }
  expect parse("! {start}{rest}")[0].is_warning
}

test "it's text in braces, after a letter, or with no letter or digit to follow" {
  source = each(`1. {!}`, `{1!}甲`, "(a) ! 甲", "(ア) ! 甲", `{A}!甲`, "100%！", "■ !!…")
  expect not parse(source)[0].is_warning and label_and_text(source).replace("！", "!").has('!')
}

test "what follows a mark isn't read as another mark, or as a second label" {
  expect label_and_text("! ! 甲") == "|! 甲"
  expect label_and_text("1. ! ! 甲") == "1. |! 甲"
  expect label_and_text("1. ! - 甲") == "1. |- 甲"
}

test "a byte order mark from a joined file doesn't hide a warning" {
  expect parse("\u{feff}甲\r\n\u{feff}!乙\r\n")[1].is_warning
}

test "a zero-width space doesn't decide what's a list item" {
  expect label_and_text(each("\u{200b}- 点検", "-\u{200b} 点検")) == "・|点検"
  expect label_and_text("1.\u{200b}5mm") == "|1.5mm"
}

test "invisible format characters change nothing, wherever they are" (seed: u64) {
  var rng = random.new(seed), pasted = ""
  source = draw_notice(edit rng).map(written => written.source()).join("\n")
  hidden = "\u{ad}\u{200b}\u{200c}\u{200d}\u{2060}\u{2063}\u{feff}".char_list()
  for c in source.chars {
    while rng.below(4) == 0 { pasted.push_char(hidden[rng.below(hidden.size)]) }
    pasted.push_char(c)
  }

  expect parse(pasted) == parse(source)
}

test "a part number that shows nothing is empty" {
  hidden = each("\u{200b}", "\u{e0100}")
  expect parse("部品\{{hidden}}") fails Mistake { line_number: 1, problem: :empty_part }
}

test "a sign loses the selector that might widen it, but a kanji keeps its variant" {
  expect parse("⚠\u{fe0f}葛\u{e0100}")[0].spans == [plain("⚠葛\u{e0100}")]
}

fn cell_texts(source: Str) -> List<Text> {
  parse(source)[0].cells.map(cell => widths.split_padding(cell.map(span => span.text).join("")).1)
}

test "bars of either width separate a row's cells, and the closing one is optional" {
  source =
    each("|甲|乙|", "｜甲｜乙", " \u{3000}| 甲 |\t乙 | ", "|甲|乙|\u{e0100}", "\u{feff}|甲|乙|\r")
  expect cell_texts(source) == ["甲", "乙"] and not parse(source)[0].is_warning
}

test "a row may have a warning's mark before it" {
  source = each("!", "! ", " ！！\u{3000}  ") + "|甲|"
  expect cell_texts(source) == ["甲"] and parse(source)[0].is_warning
}

test "a cell may be empty" { expect cell_texts("||甲| ||") == ["", "甲", "", ""] }

test "part numbers and escapes work in a cell, and a bar in either is text" {
  expect parse(`|{A|B}|\|C\\|\{|{\}|}`)[0].cells
    == [[part_number("A|B")], [plain(`|C\`)], [plain(`{`)], [part_number(`}|`)]]
  expect parse(`|{A|B|`) fails Mistake { line_number: 1, problem: :unclosed_part }
}

test "a warning's mark, a bullet and an item's number are text in a cell" {
  source = "|! 甲|- 乙|1. ! 丙|"
  expect cell_texts(source) == ["! 甲", "- 乙", "1. ! 丙"] and not parse(source)[0].is_warning
}

test "a line isn't a row if anything else comes before its bar" {
  source = each("甲", `\`, "- ", "1. ", "- ! ", "! ! ", "\u{e0100}") + "|乙"
  expect not parse(source)[0].is_table_row() and parse(source)[0].spans[0].text.ends_with("|乙")
}

test "a row needs some text" {
  row = each("|", "||", "| |\u{3000}|", "! |\u{e0100}| |")
  expect parse(row) fails Mistake { line_number: 1, problem: :empty_row }
  expect parse("|甲|乙|\n{row}") fails Mistake { line_number: 2, problem: :empty_row }
}

test "a row needs as many cells as its own table's heading" {
  expect parse("|A|B|\n|C|D|\n|E|\n}") fails Mistake { line_number: 3, problem: :too_few_cells }
  expect parse("|A|B|\n!|C|D||") fails Mistake { line_number: 2, problem: :too_many_cells }
  expect parse("|A|B|\n" + each("", "!", "甲") + "\n|C|") succeeds
}

test "a line is a title if it's printed with ■ first, after any spaces" {
  source = each("■", "■ 甲", " \t\u{3000}■甲", "! ■ 甲", `{ ■ 甲}`, "\u{feff}■", "\u{e0100} ■")
  expect parse(source)[0].is_title()
}

test "a list item, a table's row and a line with ■ later in it aren't titles" {
  source = each("", "- ■", "・■", "1. ■", "①■", "- ! ■", "|■|", "甲■", `{甲}■`, `\■`, "□ 甲")
  expect not parse(source)[0].is_title()
}
