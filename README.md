# Japanese Shop Floor Notices

`notices` is a command for a factory that shows its shift notices on old fixed-width terminals. An author writes a notice as plain text, with a few marks for warnings, lists, part numbers, titles and tables. The command prints it as numbered screens that fit the terminal, and keeps each warning on one screen if it fits on one.

Japanese text has no spaces at which to wrap, so the command measures narrow and wide characters, and follows the rules about what may begin or end a line (kinsoku shori). Closing punctuation, such as a full stop, hangs in a reserved margin at the right if it fits there. Otherwise the text before it is pushed down to the next line.

## Running it

From the top of this project, build the command and lay out an example:

    stet build -o tmp/notices
    tmp/notices examples/night-shift.txt --width 24 --height 11

That file holds:

```text
夜勤への連絡
第二ラインの点検は終了。部品{BRG-6204 ZZ}を交換しました。
1. 始業前に油圧（3.5MPa）を確認する。
2. 日報を記入する。

! 【警告】乾燥炉は200℃です。
! - 扉を開ける前に「停止」を押す。
```

The command prints two screens. The first full stop hangs in the margin, and the warning moves to the second screen whole:

```text
夜勤への連絡
第二ラインの点検は終了。
部品BRG-6204 ZZを交換
しました。
1. 始業前に油圧
   （3.5MPa）を確認す
   る。
2. 日報を記入する。


          1/2
【警告】乾燥炉は200℃
です。
・扉を開ける前に「停止」
  を押す。






          2/2
```

These are its options:

| Option | Default | Meaning |
|-|-|-|
| `FILE` | standard input | The notice, in UTF-8. The output is in UTF-8 too. |
| `-w`, `--width N` | 80 | The terminal's columns, including the margin. |
| `-H`, `--height N` | 24 | Its lines, including one for the screen's number. |
| `-m`, `--margin N` | 2 | Columns reserved for hanging punctuation. With 0, text is always pushed down. |
| `--ambiguous NAME` | `wide` | Whether the terminal draws ※, ①, ℃ and the like `wide`, as Japanese ones do, or `narrow`. |
| `--highlight NAME` | `auto` | Warnings in reverse video: `on`, `off`, or `auto` for only on a terminal. |
| `-s`, `--screen N` | all | Prints only that screen, with no final newline, so that the terminal doesn't scroll. |

For a Shift JIS terminal:

    screen=$(tmp/notices examples/night-shift.txt -s 1 --highlight on) &&
      converted=$(printf %s "$screen" | iconv -f UTF-8 -t CP932) &&
      printf %s "$converted"

That sends the whole screen, or else nothing and a failing exit code. It fails if `notices` does, or if the screen has a character that Shift JIS lacks, such as ⚠ or a separate dakuten. Don't let `iconv` write straight to the terminal: it stops at such a character, which can cut off a warning.

`notices` exits with 1 if the notice has a mistake or can't fit, and then prints only the reason. It exits with 2 for a wrong option or a file that can't be read, and with 3 if output was lost.

## Limits to know about

- On a terminal, use `--screen`. Without it, even a notice of one screen scrolls its first line off.
- A terminal that wraps as soon as its last column is written needs a `--width` that's one less.
- A warning's line or a blank line between rows starts a new table, whose first row becomes a heading. To warn inside a table, mark a row, as in `! | B | 6 |`.
- `\\fs01` prints with one backslash. Write four to print two.
- A backslash before a mark is always an escape, even where it looks like a yen sign, so `\-500` prints `-500`. For that amount in yen, write `￥-500`.

## Marks

Each line of a notice is a paragraph or a table's row. `!`, the braces, the bar, and a number with its dot may also be full-width.

| Write | For |
|-|-|
| `! text` | A warning. Neighboring warning lines are one warning, which may hold lists. |
| `- text` or `・text` | A list item, printed with `・`. Spaces before it nest it. |
| `1. text` or `①text` | A numbered item, which keeps the number as written. If its dot would touch a digit, as in `4.{5MPa}`, a space is put between them. `2.5MPa` is plain text. |
| `3. ! text` or `- ! text` | An item that's a warning, just like `! 3. text` or `! - text`. |
| `{AB-12 X}` | A part number, or anything else that must stay on one line. Spaces just inside a brace count as outside it, and are dropped at either end of a paragraph's, item's or cell's text. |
| `\{`, `\}`, `\!`, `\-`, `\\`, or `\` and a bar | That character itself. Any other backslash is printed. |

A `!` only makes a warning in the places above. So that one in another place can't go unnoticed, a notice is refused if a line that's neither a warning nor a table's row has a `!` with no letter anywhere before it, and a letter or digit somewhere after it. Kanji and kana count as letters. For `(1) ! 高温` or `■ ! 安全`, put the `!` first for a warning, or write `\!` or `{!}` to print it. After a letter, as in `(a) ! text`, a `!` is punctuation, so that line is neither a warning nor refused.

## Words and numbers

A Latin word or a number, such as `φ12.5mm` or `１０：３０`, stays whole if its line has a permitted break. If it has to be divided, that's after its last comma or colon that fits, if there is one. In a cell, it's never divided.

- A line may end after a comma, unless a digit is printed directly before it and exactly three directly after, as in `1,200`. Digits and commas may be of either width. So `100，200，300` counts as one number, and doesn't wrap in a cell. Write `100、200、300`, or put a space after each comma.
- Superscripts, subscripts, `ℓ`, `’` and the non-breaking hyphen (U+2011) are parts of a word, as in `10⁻³Pa`, `CO₂`, `500mℓ` and `don’t`.
- `▲`, `△` and `＋` belong to the number whose digit directly follows them, as in `▲500`.
- Others, such as `1万2000個` and `25N・m`, need braces to stay whole: `{1万2000個}`.

## Titles

Begin a line with `■`, after any spaces, to make it a title. It's printed as written, and goes on the same screen as the first line of the text that follows it. examples/titles.txt holds:

```text
夜勤への連絡
点検は終了しました。
■ 生産計画
予定どおりです。
```

With `--width 24 --height 4`, the title moves to the second screen:

```text
夜勤への連絡
点検は終了しました。

          1/2
■ 生産計画
予定どおりです。

          2/2
```

- A warning's line can be a title, as in `! ■ 安全`. A list item or a table's row can't.
- Blank lines below a title move with it, and titles with no other text between them count as one. A title is never repeated.
- A title isn't moved if no text follows it, or if it's too tall to share a screen with that text's first line. It never divides a warning that fits on one screen, or parts a table's heading from the row below, so it needs room for all of those.

## Tables

A line that begins with a bar, after any spaces and warning's mark, is a row. Neighboring rows are one table, and the first is its heading. Any other line ends the table. examples/plan.txt holds:

```text
生産計画
| 品番 | 数量 | 備考 |
| {AB-1234} | 1,200個 | 午前中に出荷 |
| {C-7} | 350個 | 検査のあとで出荷する。 |
! | {XYZ-9} | 80個 | 高温注意 |
```

With `--width 32 --height 7`, the last column is narrowed, and the heading is repeated:

```text
生産計画
品番        数量  備考
-------  -------  ------------
AB-1234  1,200個  午前中に出荷
C-7        350個  検査のあとで
                  出荷する。
              1/2
品番        数量  備考
-------  -------  ------------
XYZ-9       80個  高温注意



              2/2
```

- **Cells.** The closing bar is optional, and a cell may be empty. Part numbers and escapes work in a cell, but `!`, bullets and item numbers are plain text. A bar is text inside braces, after a backslash, or on a line that isn't a row.
- **Columns.** If the table is wider than the terminal less the margin, its widest columns are narrowed and their cells wrap, but only at permitted breaks. Nothing hangs. A column is aligned right if more than half of its non-empty cells below the heading begin with a digit outside braces.
- **Screens.** A row is never divided. The heading stays with the row below it, and is repeated on each screen where the table continues. It gives way only to a warning that fits on one screen and would otherwise be divided.
- **Refusals.** A notice is refused if a row has no text or a different number of cells from its heading, if a table can't be narrowed enough, or if a heading, or a row under its heading, doesn't fit on a screen.

## What's proved, and what's only tested

A rule that's proved holds for every notice and terminal, from the notice's text to what's printed, unless the run panics or runs out of memory. A rule that's only tested has been tried on examples, many of them generated. Below, a "visible" character is any but a space, a combining mark, a soft hyphen or a zero-width one.

The proofs take three things on trust, and these are only tested:

- They trust how wide each character is, and where one character ends and the next begins.
- They trust which breaks are permitted, and so what counts as punctuation, a word or a number. It's only tested that `1,200`, `10⁵Pa` and the like have no permitted break inside them.
- They trust which lines are list items, unless a warning's mark follows the bullet or number.

### Screens and output

It's proved that:

- No line is wider than the terminal. Control characters and emoji selectors, which could undo that, are never read in as text.
- Every screen has exactly the terminal's height, and ends with its own number and the total.
- A screen only ends early to avoid dividing a warning or a table's row, or parting a row from its heading or a title from its text.
- Standard output gets nothing but the help, the notice's screens, or the one screen that was asked for. If writing any of it fails, the exit code is 3.
- Only warnings are highlighted, and `--highlight on` highlights all their lines.

It's only tested that anything is printed, that the right file is read, that a screen's number is centered, and that `--highlight auto` recognizes a terminal.

### Text and marks

It's proved that:

- Every visible character but a mark is shown once and in order, with `・` for a list's hyphen. A table's cells are read down their columns. Its heading gains a line of hyphens, and may be repeated at the top of a screen where the table continues.
- A warning's mark, braces and escaping backslashes take up no columns. Nor does a character that the Unicode library calls zero-width.
- Taking out braces and backslashes removes no space between two pieces of text, though a line may end there.
- An item's number gains one space exactly when it ends with its dot and the first visible character of its text is a digit.

It's only tested that the library calls every combining mark zero-width, and that a space just inside a brace moves outside it. What else happens to spaces is only tested too, as is what happens to tabs, line endings, invisible characters and combining marks, such as a separate dakuten.

### Wrapping

It's proved that:

- A line ends at a permitted break whenever one fits.
- Wrapping only puts closing punctuation, including ＞ and ≫, at the start of a line if every break that fits would have.
- Only closing punctuation enters the margin.
- What's visible between a pair of braces is all on one line, clear of the margin.

It's only tested that punctuation is allowed to hang, and which other rule gives way first when a line has no permitted break.

### Warnings

It's proved that:

- A line is a warning exactly when `!` is its first visible character, or the first after its bullet or number. Neighboring warning lines are one warning, less any blank ones at its ends.
- A warning that fits on one screen is never divided. In a longer one, a paragraph that fits on a screen is only divided to keep a title with its text.
- A line that's neither a warning nor a table's row is refused if it has a `!` with a letter or digit after it, and no letter, backslash or brace before it.

It's only tested whether a `!` is refused when a backslash or a brace comes somewhere before it. It's also only tested that a longer warning starts a new screen, and fills each screen as far as it can.

### Tables

It's proved that:

- All of a cell's visible text is in its own column, from its row's first line down, and only wraps at permitted breaks.
- Every row of a table has the same columns, two spaces apart and clear of the margin.
- A row is never divided between screens.
- A row has its heading above it on its screen, and a heading stays with the row below it. The heading only gives way to keep whole a warning that fits on one screen.

It's only tested how wide each column is, which edge it's aligned to, that no line ends in spaces, and that a heading which can't stay with its row isn't moved.

### Titles

It's proved that:

- A line outside a list or a table is a title exactly when `■` is its first visible character.
- All of a title shares a screen with the first line of its text, unless there's no room, or that would break a rule for warnings or tables, or part an earlier title from its text. This isn't promised on a terminal that's too narrow for the screens' numbers once titles have moved.

It's only tested that a title which is too tall is paged like other text, and that no notice is refused because of a title.

### Refusals

It's proved that a notice with no table and no mistake in its markup is refused exactly when a character or a part number is wider than its line, or a screen's number is wider than the terminal. In the first case, the refusal has that line's number.

It's only tested when a table is refused, and when other bad markup or a control character is. The messages and their exit codes are only tested too.

### How it's tested

Generated notices, with every kind of mark and with tables and titles, are compared line for line with a slow model, which also says which ones are refused. Generated lists of words and numbers must show each one whole, in paragraphs and in cells. Random jumbles of marks and text may only be refused for a reason that a separate reader finds.

test/large.py checks the built command on large notices, tables and titles, and checks its widths against Shift JIS and Python's Unicode tables. test/shift_jis.py runs the Shift JIS command as it's given above.

## Working on it

`stet prove --thorough` proves the claims, and `stet test --thorough --scripts` runs all the tests. NOTES.md lists the rules that must always hold, and the finer ones that this page leaves out.

A notice passes through the code in this order:

1. src/markup.stet reads its marks, with a file in src/markup/ for each kind.
2. src/layout.stet turns its paragraphs into the terminal's lines. It uses src/pieces.stet and src/wrap.stet to wrap text, src/sizing.stet and src/cells.stet for tables, and src/widths.stet to measure. The whole rule for which breaks are permitted is in src/kinsoku.stet.
3. src/paging.stet chooses where screens end, with files in src/paging/ for warnings, headings and titles.
4. src/main.stet prints the screens.

The claims stand at the top of the functions that they're about. The terms that they use are in src/terms/, and their lemmas are in src/proofs/, each under its module's name. The tests' slow models and generators are in src/testing/.
