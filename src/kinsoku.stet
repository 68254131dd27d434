// Kinsoku shori: the rules about what may begin or end a line, after JIS X 4051.
import unicode

pub type Class =
  | closing      // May not start a line, and may hang in the margin.
  | non_starter  // May not start a line.
  | non_ender    // May not end a line.
  | ordinary

pub table class_of(c: Char) -> Class {
  '、' or '。' or '，' or '．' or '､' or '｡' or ',' or '.' => :closing
  '！' or '？' or '：' or '；' or '!' or '?' or ':' or ';' => :closing
  '‼' or '⁇' or '⁈' or '⁉'                     => :closing
  '︐'..='︖' or '﹐'..='﹒' or '﹔'..='﹗' or '\u{37e}' or '\u{2024}' => :closing
  '」' or '』' or '）' or '］' or '\u{ff5d}' or '】' or '〕' or '〉' or '》' => :closing
  '〗' or '〙' or '〛' or '｠' or '\u{301e}' or '\u{301f}' or '’' or '”' or '»' => :closing
  '＞' or '≫'                                  => :closing
  '｣' or ')' or ']' or '}'                     => :closing

  // Small kana.
  'ぁ' or 'ぃ' or 'ぅ' or 'ぇ' or 'ぉ' or 'っ' => :non_starter
  'ゃ' or 'ゅ' or 'ょ' or 'ゎ' or 'ゕ' or 'ゖ' => :non_starter
  'ァ' or 'ィ' or 'ゥ' or 'ェ' or 'ォ' or 'ッ' => :non_starter
  'ャ' or 'ュ' or 'ョ' or 'ヮ' or 'ヵ' or 'ヶ' => :non_starter
  'ㇰ'..='ㇿ' or 'ｧ'..='ｯ'                     => :non_starter

  // Long vowels, repeat marks, middle dots, hyphens, leaders and units.
  'ー' or 'ｰ' or '々' or '〻' or 'ゝ' or 'ゞ' or 'ヽ' or 'ヾ' => :non_starter
  '゛' or '゜' or 'ﾞ' or 'ﾟ' or '・' or '･' or '…' or '‥' => :non_starter
  '‐' or '\u{2011}' or '–' or '︲' or '゠' or '〜' or '～' => :non_starter
  '%' or '％' or '﹪' or '‰' or '°' or '℃' or '′' or '\u{2033}' => :non_starter

  // Opening brackets, and the signs that come before a number.
  '「' or '『' or '（' or '［' or '\u{ff5b}' or '【' or '〔' or '〈' or '《' => :non_ender
  '〖' or '〘' or '〚' or '｟' or '\u{301d}' or '‘' or '“' or '«' => :non_ender
  '＜' or '≪'                                  => :non_ender
  '｢' or '(' or '[' or '{'                     => :non_ender
  '¥' or '￥' or '$' or '＄' or '﹩' or '£' or '￡' or '€' => :non_ender
  '#' or '＃' or '﹟' or '№' or '〒' or '〶' or '※' => :non_ender
  '±' or '−' or '⁻' or '₋'                     => :non_ender

  else                                         => class_of_category(unicode.category(c))
}

// So all that's proved of closing punctuation holds for these, even where they mean greater.
claim class_of('＞') == :closing and class_of('≫') == :closing

// Unicode lists the rarer brackets and quotation marks.
table class_of_category(category: unicode.Category) -> Class {
  :close_punctuation or :final_punctuation  => :closing
  :open_punctuation or :initial_punctuation => :non_ender
  else                                      => :ordinary
}

// What's wrong with a line break, from the least serious to the most. A break with no fault is
// permitted.
pub type Fault =
  | no_fault
  | divides_at_separator  // It divides a word, but after a comma or a colon.
  | divides_word
  | strands_character
  | strands_closing

// What stands between two visible characters.
pub type Spacing = touching | no_break_space | space

// Judges a break between two visible characters.
pub fn fault_between(
  before: Char,
  after: Char,
  spacing: Spacing,
  is_thousands_comma: Bool = false,
) -> Fault {
  if class_of(after) == :closing { return :strands_closing }
  if class_of(after) == :non_starter or class_of(before) == :non_ender { return :strands_character }
  if not (is_thousands_comma or is_one_word(before, after, spacing)) { return :no_fault }

  if is_comma(before) or before is ':' | '：' { :divides_at_separator } else { :divides_word }
}

fn is_one_word(before: Char, after: Char, spacing: Spacing) -> Bool {
  if spacing == :space or (spacing == :touching and is_comma(before)) { return false }
  if spacing == :touching and before is '▲' | '△' | '＋' { return is_digit(after) }

  is_long_dash = before == after and before is '—' | '―'
  is_long_dash or (is_word_character(before) and is_word_character(after))
}

pub fn is_comma(c: Char) -> Bool { c is ',' | '，' }

pub fn is_digit(c: Char) -> Bool { c is '0'..='9' | '０'..='９' }

// The characters of Latin words, numbers and measurements, such as φ12.5mm, 10⁻³Pa or １０：３０.
table is_word_character(c: Char) -> Bool {
  '!'..='~' or '\u{a0}'..='ɏ' or 'Α'..='ω' or 'Ḁ'..='ỿ' => true
  '０'..='９' or 'Ａ'..='Ｚ' or 'ａ'..='ｚ'  => true
  '．' or '，' or '：' or '－' or '\u{ff0f}' => true
  '\u{2070}'..='\u{209c}' or 'ℓ' or '’' or '\u{2011}' => true
  else                                       => false
}
