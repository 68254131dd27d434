// Says which line breaks are permitted. That goes by kinsoku shori, the rules about what may begin
// or end a line (after JIS X 4051), and by what counts as one word or number.
import unicode
import ./pieces { Piece }

part terms/kinsoku

// What's wrong with a line break, from the least serious to the most. A break with no fault is
// permitted.
pub type Fault =
  | no_fault
  | divides_at_separator  // It divides a word, but after a comma or a colon.
  | divides_word
  | strands_character
  | strands_closing

// What's wrong with ending a line before pieces[end].
pub fn fault_at(pieces: [Piece], end: Int) -> Fault {
  require 0 < end <= pieces.size
  claim (result == :strands_closing) == is_closing_at(pieces, end)

  after = pieces.get(end)?.first else return :no_fault
  if pieces[end - 1].text.is_empty() { return :no_fault }  // This only drops an indent.

  before = pieces[end - 1].last
  if class_of(after) == :closing { return :strands_closing }
  if class_of(after) == :non_starter or class_of(before) == :non_ender { return :strands_character }
  if not continues_word(pieces, end) { return :no_fault }

  if is_comma(before) or before is ':' | '：' { :divides_at_separator } else { :divides_word }
}

pub type Class =
  | closing      // May not start a line, and may hang in the margin.
  | non_starter  // May not start a line.
  | non_ender    // May not end a line.
  | ordinary

pub table class_of(c: Char) -> Class {
  '、' or '。' or '，' or '．' or '､' or '｡' or ',' or '.' => :closing
  '！' or '？' or '：' or '；' or '!' or '?' or ':' or ';' => :closing
  '‼' or '⁇' or '⁈' or '⁉'                     => :closing
  '︐'..='︖' or '﹐'..='﹒' or '﹔'..='﹗' or '\u{37e}' or '\u{2024}' => :closing
  '」' or '』' or '）' or '］' or '\u{ff5d}' or '】' or '〕' or '〉' or '》' => :closing
  '〗' or '〙' or '〛' or '｠' or '\u{301e}' or '\u{301f}' or '’' or '”' or '»' => :closing
  '＞' or '≫'                                  => :closing
  '｣' or ')' or ']' or '}'                     => :closing

  // Small kana.
  'ぁ' or 'ぃ' or 'ぅ' or 'ぇ' or 'ぉ' or 'っ' => :non_starter
  'ゃ' or 'ゅ' or 'ょ' or 'ゎ' or 'ゕ' or 'ゖ' => :non_starter
  'ァ' or 'ィ' or 'ゥ' or 'ェ' or 'ォ' or 'ッ' => :non_starter
  'ャ' or 'ュ' or 'ョ' or 'ヮ' or 'ヵ' or 'ヶ' => :non_starter
  'ㇰ'..='ㇿ' or 'ｧ'..='ｯ'                     => :non_starter

  // Long vowels, repeat marks, middle dots, hyphens, leaders and units.
  'ー' or 'ｰ' or '々' or '〻' or 'ゝ' or 'ゞ' or 'ヽ' or 'ヾ' => :non_starter
  '゛' or '゜' or 'ﾞ' or 'ﾟ' or '・' or '･' or '…' or '‥' => :non_starter
  '‐' or '\u{2011}' or '–' or '︲' or '゠' or '〜' or '～' => :non_starter
  '%' or '％' or '﹪' or '‰' or '°' or '℃' or '′' or '\u{2033}' => :non_starter

  // Opening brackets, and the signs that come before a number.
  '「' or '『' or '（' or '［' or '\u{ff5b}' or '【' or '〔' or '〈' or '《' => :non_ender
  '〖' or '〘' or '〚' or '｟' or '\u{301d}' or '‘' or '“' or '«' => :non_ender
  '＜' or '≪'                                  => :non_ender
  '｢' or '(' or '[' or '{'                     => :non_ender
  '¥' or '￥' or '$' or '＄' or '﹩' or '£' or '￡' or '€' => :non_ender
  '#' or '＃' or '﹟' or '№' or '〒' or '〶' or '※' => :non_ender
  '±' or '−' or '⁻' or '₋'                     => :non_ender

  else                                         => class_of_category(unicode.category(c))
}

// So all that's proved of closing punctuation holds for these, even where they mean greater.
claim class_of('＞') == :closing and class_of('≫') == :closing

// Unicode lists the rarer brackets and quotation marks.
table class_of_category(category: unicode.Category) -> Class {
  :close_punctuation or :final_punctuation  => :closing
  :open_punctuation or :initial_punctuation => :non_ender
  else                                      => :ordinary
}

// What stands between two visible characters.
pub type Spacing = touching | no_break_space | space

pub fn spacing_of(gap: Str) -> Spacing {
  if gap.is_empty() { return :touching }

  if gap.chars.any(is_breaking_space) { :space } else { :no_break_space }
}

fn is_breaking_space(c: Char) -> Bool {
  c.is_space() and c is not '\u{a0}' | '\u{2007}' | '\u{202f}'
}

// Whether pieces[at] is in the same word or number as the piece before it.
fn continues_word(pieces: [Piece], at: Int) -> Bool {
  require 0 < at < pieces.size

  (before, after) = (pieces[at - 1].last, pieces[at].first)
  match pieces[at].spacing {
    :space => false
    :touching if is_comma(before) => follows_thousands_comma(pieces, at)
    :touching if is_number_sign(before) => is_plain_digit(after)
    :touching | :no_break_space => {
      is_long_dash = before == after and before is '—' | '―'
      is_long_dash or (is_word_character(before) and is_word_character(after))
    }
  }
}

// The characters of Latin words, numbers and measurements, such as φ12.5mm, 10⁻³Pa or １０：３０.
table is_word_character(c: Char) -> Bool {
  '!'..='~' or '\u{a0}'..='ɏ' or 'Α'..='ω' or 'Ḁ'..='ỿ' => true
  '０'..='９' or 'Ａ'..='Ｚ' or 'ａ'..='ｚ'  => true
  '．' or '，' or '：' or '－' or '\u{ff0f}' => true
  '\u{2070}'..='\u{209c}' or 'ℓ' or '’' or '\u{2011}' => true
  else                                       => false
}

// Japanese accounts write ▲ or △ for minus. These and ＋ also serve as bullets and symbols, so they
// aren't word characters, as + and - are, and only join a digit that directly follows.
fn is_number_sign(c: Char) -> Bool { c is '▲' | '△' | '＋' }

// Quantities are written in these, so they decide breaks and a column's alignment. The parser uses
// unicode.is_digit, which takes every script's digits, such as ٣, so that no number is misread and
// no misplaced warning's mark is missed. One can't stand in for the other.
pub fn is_plain_digit(c: Char) -> Bool { c is '0'..='9' | '０'..='９' }

fn is_comma(c: Char) -> Bool { c is ',' | '，' }

// The comma before pieces[at] has a digit directly before it and just three directly after, as in
// 1,200. That goes by what's printed, so any of them may be in a part number, and combining marks
// don't count.
fn follows_thousands_comma(pieces: [Piece], at: Int) -> Bool {
  require 0 < at < pieces.size

  character_before_last(pieces[..at]) is some(c)
    and is_plain_digit(c)
    and starts_with_just_three_digits(pieces[at..])
}

// This is none if the last character starts the text or follows a gap.
fn character_before_last(pieces: [Piece]) -> Char? {
  var before: Char? = none, last: Char? = none
  for piece in pieces.last_items(2) {
    if piece.spacing != :touching { last = none }
    for c in piece.text.chars {
      if unicode.char_width(c) > 0 { before = replace(edit last, c) }
    }
  }

  before
}

fn starts_with_just_three_digits(pieces: [Piece]) -> Bool {
  var digits = 0
  for piece in pieces {
    if piece.spacing != :touching { break }
    for c in piece.text.chars {
      if unicode.char_width(c) == 0 { continue }
      if not is_plain_digit(c) { return digits == 3 }
      if digits == 3 { return false }
      digits += 1
    }
  }

  digits == 3
}
