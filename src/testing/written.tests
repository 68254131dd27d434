// A notice as its author wrote it, in parts that the slow model can read without the parser.
import unicode

// Punctuation that `leads` may not start a line, but can't hang, as it's in a part number.
pub type Role = free | closes | leads | follows | opens

pub table Token | gap: Str   | source: Str             | shown: Str   | role: Role {
  kanji         | ""         | "安"                    | "安"         | :free
  spaced_kanji  | "\u{3000}" | "安"                    | "安"         | :free
  voiced        | ""         | "か\u{3099}"            | "か\u{3099}" | :free
  half_width    | ""         | "ﾙ"                     | "ﾙ"          | :free
  arrow         | ""         | "→"                     | "→"          | :free
  letter        | ""         | "A"                     | "A"          | :free
  spaced        | " "        | "B"                     | "B"          | :free
  part_number   | ""         | `{M-8 X}`               | "M-8 X"      | :free
  wide_braces   | ""         | "\u{ff5b} 軸A \u{ff5d}" | "軸A"        | :free
  padded_start  | ""         | "\{\u{3000}軸}"         | "軸"         | :free
  padded_end    | ""         | `{A-7  }`               | "A-7"        | :free
  dotted_part   | ""         | `{.5}`                  | ".5"         | :leads
  full_stop     | ""         | "。"                    | "。"         | :closes
  spaced_stop   | " "        | "。"                    | "。"         | :closes
  narrow_comma  | ""         | "､"                     | "､"          | :closes
  end_quote     | ""         | "”"                     | "”"          | :closes
  small_kana    | ""         | "っ"                    | "っ"         | :follows
  celsius       | ""         | "℃"                     | "℃"          | :follows
  bracket       | ""         | "「"                    | "「"         | :opens
  end_bracket   | ""         | "」"                    | "」"         | :closes
  open_brace    | ""         | `\{`                    | `{`          | :opens
  close_brace   | ""         | `\}`                    | `}`          | :closes
  exclamation   | ""         | "\\！"                  | "！"         | :closes
  hyphen        | ""         | `\-`                    | "-"          | :free
  backslash     | ""         | `\\`                    | `\`          | :free
  bar           | ""         | `\|`                    | "|"          | :free
  wide_bar      | ""         | `\｜`                   | "｜"         | :free
  barred_part   | ""         | `{6|Z}`                 | "6|Z"        | :free
  square        | ""         | "■"                     | "■"          | :free
  square_part   | ""         | `{■}`                   | "■"          | :free
  digit         | ""         | "7"                     | "7"          | :free
  wide_digit    | ""         | "７"                    | "７"         | :free
  tied_digit    | "\u{a0}"   | "7"                     | "7"          | :free
  comma         | ""         | ","                     | ","          | :closes
  wide_comma    | ""         | "，"                    | "，"         | :closes
  spaced_comma  | " "        | ","                     | ","          | :closes
  colon         | ""         | ":"                     | ":"          | :closes
  wide_colon    | ""         | "："                    | "："         | :closes
  comma_part    | ""         | `{1,}`                  | "1,"         | :free
  pair_part     | ""         | `{20}`                  | "20"         | :free
  minus_sign    | ""         | "▲"                     | "▲"          | :free
  plus_sign     | ""         | "＋"                    | "＋"         | :free
  exponent      | ""         | "⁵"                     | "⁵"          | :free
  raised_minus  | ""         | "⁻"                     | "⁻"          | :opens
  apostrophe    | ""         | "’"                     | "’"          | :closes
  hard_hyphen   | ""         | "\u{2011}"              | "\u{2011}"   | :follows
  digits_part   | ""         | `{200}`                 | "200"        | :free
}

pub fn Token.first(self) -> Char { @shown.char_list()[0] }

pub fn Token.last(self) -> Char { @shown.char_list().reversed()[0] }

// A digit outside braces. Only this aligns a column right, or makes a decimal of an item's dot.
pub fn Token.is_bare_digit(self) -> Bool { self is :digit | :wide_digit | :tied_digit }

// This goes by what's printed, as the rules for breaks do, so a part number counts too.
pub fn Token.begins_with_digit(self) -> Bool { is_model_digit(@first()) }

pub fn is_model_digit(c: Char) -> Bool { c is '0'..='9' | '７' }

pub fn Token.ends_with_separator(self) -> Bool { @last() is ',' | '，' | ':' | '：' }

// The spaces just inside its opening brace, and those just inside its closing one.
pub fn Token.padding(self) -> (Text, Text) {
  match self {
    :wide_braces => (" ", " ")
    :padded_start => ("\u{3000}", "")
    :padded_end => ("", "  ")
    else => ("", "")
  }
}

// What comes before a paragraph's text. A list's label indents every line, and spaces only one.
pub table Lead | source: Str | label: Str  | indent: Str {
  nothing      | ""          | ""          | ""
  spaces       | "  "        | ""          | "  "
  tab          | "\t"        | ""          | " "
  wide_space   | "\u{3000}"  | ""          | "\u{3000}"
  dash         | "- "        | "・"        | ""
  bullet       | "・"        | "・"        | ""
  nested       | "  -  "     | "  ・"      | ""
  number       | "1. "       | "1. "       | ""
  tight_number | "2."        | "2."        | ""
  wide_number  | "１０．"    | "１０．"    | ""
  circled      | "\u{3000}②" | "\u{3000}②" | ""
}

pub fn Lead.ends_with_dot(self) -> Bool { self is :tight_number | :wide_number }

pub data Written {
  mark: Text,
  lead: Lead,
  item_mark: Text,
  tokens: List<Token>,
  cells: List<WrittenCell> = [],
  closing_bar: Text = "",
}

pub data WrittenCell { bar: Text, tokens: List<Token> }

pub fn Written.source(self) -> Text {
  var text = @lead.source + @item_mark
  for at, token in @tokens {
    text.add(if at == 0 { token.source } else { token.gap + token.source })
  }

  for cell in @cells {
    text.add(cell.bar + cell.tokens.map(token => token.gap + token.source).join(""))
  }

  text.add(@closing_bar)

  // A mark with no space of its own would take the first one of an indent.
  if @mark == "!" and unicode.trim(@lead.source) != @lead.source {
    "! {text}"
  } else {
    @mark + text
  }
}

pub fn Written.has_mark(self) -> Bool { not @mark.is_empty() or not @item_mark.is_empty() }

pub fn Written.is_blank(self) -> Bool {
  @tokens.is_empty() and @lead.label.is_empty() and @cells.is_empty()
}

pub fn Written.is_title(self) -> Bool { @lead.label.is_empty() and @tokens.first()?.shown == "■" }
