# Reviews

## 2027-01-08, of e3211ef

One bug, in wrapping. None was found in titles, warnings or the paging of tables.

### Bug: a number is parted from its exponent, so a limit reads as another number

    printf '炉内の圧力は必ず10⁵Pa以下に保つ。\n' | tmp/notices -w 20 -H 4

`10⁵Pa` should move to the second line whole. NOTES.md says that Latin words and numbers aren't divided unless a line has no permitted break, and this line has one after `必ず`. The same notice with `10³Pa` breaks there. Instead it exits with 0, and the first line gives the limit as 10:

```text
炉内の圧力は必ず10
⁵Pa以下に保つ。
```

With `-H 2`, the exponent is on the next screen. These words and numbers are divided too, though each has a permitted break before it:

| Notice | Width | Divided as |
|-|-|-|
| `真空度は必ず10⁻³Pa以下にする。` | 18 | `10` and `⁻³Pa` |
| `室内のCO₂濃度を確認` | 10 | `CO` and `₂` |
| `Please don’t touch` | 13 | `don’` and `t`. With an ASCII apostrophe, it stays whole. |

Tables have it too. At `-w 12 -H 9`, the rows `|項目|上限|` and `|炉内の圧力|10⁵Pa|` put `10⁵` above `Pa`, where `10³Pa` stays whole.

### For the owner to decide

These follow the notes, or fall in a gap that README.md names, but could hurt a reader. Each exits with 0. A ` / ` separates a notice's lines.

1. **A warning in the middle of a plan turns the next row into a heading.** `|品番|数量| / |A|5| / ! 高温注意 / |B|6| / |C|7| / |D|8| / |E|9|` at `-w 22 -H 5` underlines `B  6`, and repeats it on screen 3 in place of 品番 and 数量. A reader could make B twice. A blank line between rows also starts a new table. Should README.md warn authors?
2. **A `!` after `■`, `(1)` or `1)` isn't a warning's mark.** `連絡 / 点検済み / ■ ! 炉内は高温です。素手で触れないこと。` at `-w 24 -H 4` prints the `!`, highlights nothing, and leaves 素手で触れないこと。 alone on screen 2. An author who has learned `3. ! text` may well write this. Should these be warnings?
3. **A space just inside a brace is dropped.** `{AB-12 }3個を交換` prints `AB-123個を交換`, which reads as another part or quantity. Should the space be kept?
4. **`▲` and `＋` can be parted from their number.** `本日の計画との差は▲500個です。` at `-w 22` ends a line with `▲`, so a shortfall reads as `500個`. `-500` and `－500` stay whole. Should these signs stay with a digit too?
5. **A title stays at the foot of a screen if the warning below it fills a screen.** `連絡 / 点検済み / ■ 安全 / ! 一 / ! 二 / ! 三` at `-w 22 -H 4` ends screen 1 with `■ 安全`. So does a title whose table's heading and first row fill one, which is the open question in NOTES.md. Both choices look right to me, since the alternatives divide a warning or show an empty table.

### What was tried

- 15,000 random notices of titles, blank lines and warnings, against a checker written from the tickets. No warning that fits was divided, no title was parted where the notes rule that out, and notices whose titles can't move were paged as if they had none.
- 15,000 jumbles of marks, tables, combining marks and emoji: no panic and no row too wide.
- Character widths against the C library's `wcwidth` and `iconv`'s CP932. Nothing is wider in Shift JIS than it's measured.
- Twelve large or extreme notices, of up to a million lines and on terminals of up to 65,535 rows or columns. The slowest took about a second.
- Windows line endings, control characters, a file cut inside a character, a link, a folder, a full disk, closed streams, the edges of the options, and the program piped into itself.
