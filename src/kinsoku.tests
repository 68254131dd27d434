import ./markup
import ./pieces { Span, split }

// Judges a break between two characters that have nothing else around them.
fn fault_between(before: Char, after: Char, spacing: Spacing) -> Fault {
  gap = match spacing {
    :touching => ""
    :no_break_space => "\u{a0}"
    :space => " "
  }

  fault_at(split([Span { text: "{before}{gap}" }, Span { text: "{after}" }]), 1)
}

test "Japanese text may break between any two ordinary characters" {
  expect fault_between(each('安', 'の', '。', '」', 'ー', 'A'), each('全', 'ネ', '「'), :touching)
    == :no_fault
}

test "closing punctuation may not start a line, even after a space" {
  before = each('安', 'A', '「')
  spacing = each(Spacing.all)
  for c in "、。，．！？）」』】｡､｣,.)!?".chars {
    expect fault_between(before, c, spacing) == :strands_closing
  }
}

test "small kana, long vowels and units may not start a line" {
  for c in "っゃョヶｯーｰ々・…～℃％".chars {
    expect fault_between('安', c, :touching) == :strands_character
  }
}

test "opening brackets and prefixes may not end a line" {
  for c in "「『（【｢(￥№±※".chars {
    expect fault_between(c, '安', :touching) == :strands_character
  }
}

test "a word is only divided where it has no space" {
  (before, after) = each(('O', 'K'), ('.', '5'), ('３', '－'), ('φ', '8'), ('―', '―'))
  expect fault_between(before, after, :touching) == :divides_word
  expect fault_between(before, after, :space) == :no_fault
}

test "a word is divided after a colon sooner than elsewhere" {
  colon = each(':', '：')
  expect fault_between(colon, '３', :touching) == :divides_at_separator
  expect fault_between(colon, '３', :space) == :no_fault
}

test "accented and full-width letters are parts of words, and so are a date's separators" {
  (before, after) = each(('f', 'é'), ('Đ', 'ộ'), ('Ｏ', 'ｋ'), ('１', '－'), ('\u{ff0f}', '８'))
  expect fault_between(before, after, :touching) == :divides_word
}

test "a line may end after a long dash" { expect fault_between('―', '安', :touching) == :no_fault }

// The text as it's printed, with a slash at each permitted break.
fn with_breaks(source: Str) -> Text {
  cut = split(markup.parse(source)[0].spans)
  var text = ""
  for at, piece in cut {
    if at > 0 and fault_at(cut, at) == :no_fault { text.add("/") }
    text.add(piece.gap + piece.text)
  }

  text
}

test "a line may end after a comma, unless that's between a digit and just three more" {
  expect with_breaks("1,20,3000，A,400,B") == "1,/20,/3000，/A,/400,/B"
  expect with_breaks("１，２００,300kg") == "１，２００,300kg"
  expect with_breaks("1 ,200 1,20 0 1,200 0") == "1 ,/200/ 1,/20/ 0/ 1,200/ 0"
  expect with_breaks("100、200") == "100、/200"
}

test "those digits are counted as they're printed" {
  expect with_breaks(each(`{1},{200}`, `{1,}200`, `1,{20}0`, `1,2{00}`)) == "1,200"
  expect with_breaks(each(`1,{2000}`, `1,{200}0`, `1,200{0}`)) == "1,/2000"
  expect with_breaks(`1,{20 0}`) == "1,/20 0"
  expect with_breaks(`{1 ,}200`) == "1 ,/200"
  expect with_breaks("1\u{332},2\u{332}00") == "1\u{332},2\u{332}00"
}

test "braces, a no-break space and what may not begin a line still hold after a comma" {
  text = each("A,\u{a0}B", "1，\u{a0}20", "A,)", "A，…")
  expect with_breaks(text) == text
  expect with_breaks(`{A,B}`) == "A,B"
}

test "a sign only belongs to a number whose digit directly follows it" {
  sign = each("▲", "△", "＋")
  expect with_breaks("差{sign}５{sign}\{20}") == "差/{sign}５/{sign}20"
  expect with_breaks("{sign}注{sign}A{sign} 5") == "{sign}/注/{sign}/A/{sign}/ 5"
}

test "the rarer parts of a word keep their rules on beginning and ending a line" {
  expect with_breaks("甲’乙\u{2011}丙⁻丁⁽戊⁾ℓ己") == "甲’/乙\u{2011}/丙/⁻丁/⁽戊⁾ℓ/己"
}

test "another script's digits don't make a number that a comma or a sign joins" {
  expect with_breaks("٣,200 1,٣00 ▲٣") == "٣,/200/ 1,/٣/00/ ▲/٣"
}

test "every bracket and quotation mark that Unicode lists opens or closes" {
  for code in 0..=0x10ffff {
    c = Char.of(u32(code)) else continue
    if unicode.category(c).label is "Pe" | "Pf" { expect (c, class_of(c)) == (c, :closing) }
    if unicode.category(c).label is "Ps" | "Pi" { expect (c, class_of(c)) == (c, :non_ender) }
  }
}

// The usual form of a full-width, half-width, small or vertical character.
fn usual_form(c: Char) -> Char {
  if unicode.nfkc("{c}").char_list() is [usual] { usual } else { c }
}

test "a rule about a character holds for all its forms" {
  var missed = List<Char>()
  for code in 0..=0x1ffff {
    c = Char.of(u32(code)) else continue
    class = class_of(usual_form(c))
    if class != :ordinary and class_of(c) != class { missed.push(c) }
  }

  expect missed == []
}

fn all_where(is_wanted: fn(Char) -> Bool) -> Set<Char> {
  var found = Set<Char>()
  for code in 0..=0xffff {
    if Char.of(u32(code)) is some(c) and is_wanted(c) { found.add(c) }
  }

  found
}

fn members(class: Class) -> Set<Char> { all_where(c => class_of(c) == class) }

// The proofs take the table as given, so they wouldn't notice a character that left or joined it.
test "each class has exactly these characters" {
  stops = "、。，．､｡,.！？：；!?:;‼⁇⁈⁉︐︑︒︓︔︕︖﹐﹑﹒﹔﹕﹖﹗\u{37e}\u{2024}"
  closers = "」』）］\u{ff5d}】〕〉》〗〙〛｠\u{301e}\u{301f}’”»＞≫｣)]}"
  listed_closers = all_where(c => unicode.category(c).label is "Pe" | "Pf")
  expect members(:closing) == Set.of((stops + closers).char_list()).union(listed_closers)

  small_kana =
    "ぁぃぅぇぉっゃゅょゎゕゖァィゥェォッャュョヮヵヶｧｨｩｪｫｬｭｮｯㇰㇱㇲㇳㇴㇵㇶㇷㇸㇹㇺㇻㇼㇽㇾㇿ"
  followers = "ーｰ々〻ゝゞヽヾ゛゜ﾞﾟ・･…‥‐\u{2011}–︲゠〜～%％﹪‰°℃′\u{2033}"
  expect members(:non_starter) == Set.of((small_kana + followers).char_list())

  openers = "「『（［\u{ff5b}【〔〈《〖〘〚｟\u{301d}‘“«＜≪｢([\{"
  prefixes = "¥￥$＄﹩£￡€#＃﹟№〒〶※±−⁻₋"
  listed_openers = all_where(c => unicode.category(c).label is "Ps" | "Pi")
  expect members(:non_ender) == Set.of((openers + prefixes).char_list()).union(listed_openers)
}
