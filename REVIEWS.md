# Reviews

Each review describes the commit that it names. Both bugs below have since been fixed, and README.md and NOTES.md give today's rules.

## 2027-01-08, of e3211ef

One bug, in wrapping. None was found in titles, warnings or the paging of tables.

### Bug: a number is parted from its exponent, so a limit reads as another number

    printf '炉内の圧力は必ず10⁵Pa以下に保つ。\n' | tmp/notices -w 20 -H 4

`10⁵Pa` should move to the second line whole. NOTES.md says that Latin words and numbers aren't divided unless a line has no permitted break, and this line has one after `必ず`. The same notice with `10³Pa` breaks there. Instead it exits with 0, and the first line gives the limit as 10:

```text
炉内の圧力は必ず10
⁵Pa以下に保つ。
```

With `-H 2`, the exponent is on the next screen. These words and numbers are divided too, though each has a permitted break before it:

| Notice | Width | Divided as |
|-|-|-|
| `真空度は必ず10⁻³Pa以下にする。` | 18 | `10` and `⁻³Pa` |
| `室内のCO₂濃度を確認` | 10 | `CO` and `₂` |
| `Please don’t touch` | 13 | `don’` and `t`. With an ASCII apostrophe, it stays whole. |

Tables have it too. At `-w 12 -H 9`, the rows `|項目|上限|` and `|炉内の圧力|10⁵Pa|` put `10⁵` above `Pa`, where `10³Pa` stays whole.

### For the owner to decide

These follow the notes, or fall in a gap that README.md names, but could hurt a reader. Each exits with 0. A ` / ` separates a notice's lines.

1. **A warning in the middle of a plan turns the next row into a heading.** `|品番|数量| / |A|5| / ! 高温注意 / |B|6| / |C|7| / |D|8| / |E|9|` at `-w 22 -H 5` underlines `B  6`, and repeats it on screen 3 in place of 品番 and 数量. A reader could make B twice. A blank line between rows also starts a new table. Should README.md warn authors?
2. **A `!` after `■`, `(1)` or `1)` isn't a warning's mark.** `連絡 / 点検済み / ■ ! 炉内は高温です。素手で触れないこと。` at `-w 24 -H 4` prints the `!`, highlights nothing, and leaves 素手で触れないこと。 alone on screen 2. An author who has learned `3. ! text` may well write this. Should these be warnings?
3. **A space just inside a brace is dropped.** `{AB-12 }3個を交換` prints `AB-123個を交換`, which reads as another part or quantity. Should the space be kept?
4. **`▲` and `＋` can be parted from their number.** `本日の計画との差は▲500個です。` at `-w 22` ends a line with `▲`, so a shortfall reads as `500個`. `-500` and `－500` stay whole. Should these signs stay with a digit too?
5. **A title stays at the foot of a screen if the warning below it fills a screen.** `連絡 / 点検済み / ■ 安全 / ! 一 / ! 二 / ! 三` at `-w 22 -H 4` ends screen 1 with `■ 安全`. So does a title whose table's heading and first row fill one, which is the open question in NOTES.md. Both choices look right to me, since the alternatives divide a warning or show an empty table.

### What was tried

- 15,000 random notices of titles, blank lines and warnings, against a checker written from the tickets. No warning that fits was divided, no title was parted where the notes rule that out, and notices whose titles can't move were paged as if they had none.
- 15,000 jumbles of marks, tables, combining marks and emoji: no panic and no row too wide.
- Character widths against the C library's `wcwidth` and `iconv`'s CP932. Nothing is wider in Shift JIS than it's measured.
- Twelve large or extreme notices, of up to a million lines and on terminals of up to 65,535 rows or columns. The slowest took about a second.
- Windows line endings, control characters, a file cut inside a character, a link, a folder, a full disk, closed streams, the edges of the options, and the program piped into itself.

## 2027-01-08, of 24eefd4

A second review, of what the first left out. It found one more bug in wrapping.

### Bug: a list that's separated by `，` is cut in the middle of a number

    printf '測定値は1200，1350，1480，1520，1610です。\n' | tmp/notices -w 22 -H 4

The line should break after a comma. `，` is the usual comma in much Japanese technical writing, and these ones can't be thousands separators. NOTES.md says that Latin words and numbers aren't divided, and nothing in the spec or the notes forbids a break after a comma between two of them. With `、` in its place, every number stays whole. Instead it exits with 0, and 1520 reads as 15 and 20:

```text
測定値は
1200，1350，1480，15
20，1610です。
```

It takes a list that's longer than a line, and it happens at the default width too. Words are cut the same way, as is a value after `：`:

| Notice | Width | Divided as |
|-|-|-|
| `! 出荷停止は2401001，2401002，` and so on to `2401012です。` | 80 | `240100` and `9` |
| `Pump，Valve，Motor，Sensorを点検` | 24 | `Se` and `nsor` |
| `Temperature：1200℃` | 18 | `120` and `0℃` |

In a table, such a list refuses a notice that would fit:

    printf '|品番|ロット|\n|AB-12|{L2401}，{L2402}，{L2403}，{L2404}，{L2405}|\n' | tmp/notices -w 40

That exits with 1, saying "the table needs 40 columns, but a line has room for 38". The cell should wrap between two part numbers, as it does with `、`.

### More cases of the first review's bug

That bug is still there, and it divides these too:

| Notice | Width | Divided as |
|-|-|-|
| `洗浄液は必ず500mℓ入れる` | 18 | `500m` and `ℓ` |
| `交換部品はAB‑1234です`, with a non-breaking hyphen (U+2011) | 18 | `AB‑` and `1234` |

### For the owner to decide

These follow the tickets or the notes, or aren't covered by them, but could hurt a reader.

1. **Without `--screen`, a notice's first line scrolls off, even if there's only one screen.** On an 80 by 24 terminal with no options, `! 高温注意 / 点検済み` leaves just `点検済み` and `1/1` in view, so it looks like a whole notice with no warning. `-s 1` shows both lines. Should README.md say to always use `--screen` on a terminal?
2. **Taking out a warning's mark can join a step's number to a quantity.** `2.! 5MPa以下に保つ。` prints `2.5MPa以下に保つ。`, and `３．！５分待つ。` prints `３．５分待つ。`. Should a space be left there?
3. **More steps whose `!` isn't a mark.** `㉑ ! text` isn't a warning, though steps ① to ⑳ are, and README.md doesn't give that limit. `連絡 / 点検済み / ㉑ ! 炉内は高温です。素手で触れないこと。` at `-w 24 -H 4` is divided between screens. Nor is it a warning after `1-1.`, `1.1.`, a half-width `･` or a full-width `－`. Should these be list items?
4. **A long leader divides the number before it, for no gain.** `1200・・・・・・・・・・・・合格` at `-w 24` prints `120`, then `0` and ten dots, then `・・合格`. A word gives way first, as the notes say, but a dot starts a line anyway. Should the number stay whole then?
5. **`1万2000個` and `25N・m` can be divided.** `本日の生産数は1万2000個です` at `-w 20` ends a line with `1万`, and `締付トルクは25N・mとする` at `-w 19` starts one with `m`. Should each count as one number?
6. **A shared folder's name loses a backslash.** `保存先は\\fs01\日報` prints `保存先は\fs01\日報`. Should README.md warn of that, as it does of `\-500`?

### What was tried

- 10,000 random tables against a separate model written from the ticket, with both `--ambiguous` settings and margins of 0 to 4. Column widths, alignment, wrapping and repeated headings all matched, as did the line number in each of the 3,875 refusals.
- 10,000 random warnings with lists, with margins of 0 to 5. Hanging, pushing down, indents, spaces, separate dakuten, variation selectors and the paging of long warnings all matched.
- README.md's Shift JIS command in bash and dash, on all of CP932's two-byte characters but the braces. The shell changed no byte.
- A real terminal (tmux), a file named in Shift JIS, and a pipe that pauses inside a character.
- Ordinary text that looks like markup: dates, paths, ruled lines, leaders, Markdown tables and checklists.
