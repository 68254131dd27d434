import unicode

test "Japanese text may break between any two ordinary characters" {
  expect fault_between(each('安', 'の', '。', '」', 'ー', 'A'), each('全', 'ネ', '「'), :touching)
    == :no_fault
}

test "closing punctuation may not start a line, even after a space" {
  before = each('安', 'A', '「')
  spacing = each(Spacing.all)
  for c in "、。，．！？）」』】｡､｣,.)!?".chars {
    expect fault_between(before, c, spacing) == :strands_closing
  }
}

test "small kana, long vowels and units may not start a line" {
  for c in "っゃョヶｯーｰ々・…～℃％".chars {
    expect fault_between('安', c, :touching) == :strands_character
  }
}

test "opening brackets and prefixes may not end a line" {
  for c in "「『（【｢(￥№±※".chars {
    expect fault_between(c, '安', :touching) == :strands_character
  }
}

test "a word is only divided where it has no space" {
  (before, after) = each(('O', 'K'), ('.', '5'), ('３', '－'), ('φ', '8'), ('―', '―'))
  expect fault_between(before, after, :touching) == :divides_word
  expect fault_between(before, after, :space) == :no_fault
}

test "a word is divided after a colon sooner than elsewhere" {
  colon = each(':', '：')
  expect fault_between(colon, '３', :touching) == :divides_at_separator
  expect fault_between(colon, '３', :space) == :no_fault
}

test "accented and full-width letters are parts of words, and so are a date's separators" {
  (before, after) = each(('f', 'é'), ('Đ', 'ộ'), ('Ｏ', 'ｋ'), ('１', '－'), ('\u{ff0f}', '８'))
  expect fault_between(before, after, :touching) == :divides_word
}

test "a line may end after a long dash" { expect fault_between('―', '安', :touching) == :no_fault }

test "every bracket and quotation mark that Unicode lists opens or closes" {
  for code in 0..=0x10ffff {
    c = Char.of(u32(code)) else continue
    if unicode.category(c).label is "Pe" | "Pf" { expect (c, class_of(c)) == (c, :closing) }
    if unicode.category(c).label is "Ps" | "Pi" { expect (c, class_of(c)) == (c, :non_ender) }
  }
}

// The usual form of a full-width, half-width, small or vertical character.
fn usual_form(c: Char) -> Char {
  if unicode.nfkc("{c}").char_list() is [usual] { usual } else { c }
}

test "a rule about a character holds for all its forms" {
  var missed = List<Char>()
  for code in 0..=0x1ffff {
    c = Char.of(u32(code)) else continue
    class = class_of(usual_form(c))
    if class != :ordinary and class_of(c) != class { missed.push(c) }
  }

  expect missed == []
}

fn all_where(is_wanted: fn(Char) -> Bool) -> Set<Char> {
  var found = Set<Char>()
  for code in 0..=0xffff {
    if Char.of(u32(code)) is some(c) and is_wanted(c) { found.add(c) }
  }

  found
}

fn members(class: Class) -> Set<Char> { all_where(c => class_of(c) == class) }

// The proofs take the table as given, so they wouldn't notice a character that left or joined it.
test "each class has exactly these characters" {
  stops = "、。，．､｡,.！？：；!?:;‼⁇⁈⁉︐︑︒︓︔︕︖﹐﹑﹒﹔﹕﹖﹗\u{37e}\u{2024}"
  closers = "」』）］\u{ff5d}】〕〉》〗〙〛｠\u{301e}\u{301f}’”»＞≫｣)]}"
  listed_closers = all_where(c => unicode.category(c).label is "Pe" | "Pf")
  expect members(:closing) == Set.of((stops + closers).char_list()).union(listed_closers)

  small_kana =
    "ぁぃぅぇぉっゃゅょゎゕゖァィゥェォッャュョヮヵヶｧｨｩｪｫｬｭｮｯㇰㇱㇲㇳㇴㇵㇶㇷㇸㇹㇺㇻㇼㇽㇾㇿ"
  followers = "ーｰ々〻ゝゞヽヾ゛゜ﾞﾟ・･…‥‐\u{2011}–︲゠〜～%％﹪‰°℃′\u{2033}"
  expect members(:non_starter) == Set.of((small_kana + followers).char_list())

  openers = "「『（［\u{ff5b}【〔〈《〖〘〚｟\u{301d}‘“«＜≪｢([\{"
  prefixes = "¥￥$＄﹩£￡€#＃﹟№〒〶※±−⁻₋"
  listed_openers = all_where(c => unicode.category(c).label is "Ps" | "Pi")
  expect members(:non_ender) == Set.of((openers + prefixes).char_list()).union(listed_openers)
}
