# Japanese Shop Floor Notices

`notices` lays out a marked-up Japanese notice as numbered screens for a fixed-width terminal. It measures narrow and wide characters, and follows the rules about what may begin or end a line (kinsoku shori), whose table is in src/kinsoku.stet. Closing punctuation hangs in a reserved margin if it fits there. Otherwise the text before it is pushed down.

## Running it

    stet build -o tmp/notices
    tmp/notices examples/night-shift.txt --width 24 --height 11

That file holds:

```text
夜勤への連絡
第二ラインの点検は終了。部品{BRG-6204 ZZ}を交換しました。
1. 始業前に油圧（3.5MPa）を確認する。
2. 日報を記入する。

! 【警告】乾燥炉は200℃です。
! - 扉を開ける前に「停止」を押す。
```

The first full stop hangs in the margin, and the warning moves to the second screen whole:

```text
夜勤への連絡
第二ラインの点検は終了。
部品BRG-6204 ZZを交換
しました。
1. 始業前に油圧
   （3.5MPa）を確認す
   る。
2. 日報を記入する。


          1/2
【警告】乾燥炉は200℃
です。
・扉を開ける前に「停止」
  を押す。






          2/2
```

| Option | Default | Meaning |
|-|-|-|
| `FILE` | standard input | The notice, in UTF-8. |
| `-w`, `--width N` | 80 | The terminal's columns, including the margin. |
| `-H`, `--height N` | 24 | Its rows, including one for the screen's number. |
| `-m`, `--margin N` | 2 | Columns reserved for hanging punctuation. With 0, text is always pushed down. |
| `--ambiguous NAME` | `wide` | Whether the terminal draws ※, ①, ℃ and the like `wide`, as Japanese ones do, or `narrow`. |
| `--highlight NAME` | `auto` | Warnings in reverse video: `on`, `off`, or `auto` for only on a terminal. |
| `-s`, `--screen N` | all | Prints only that screen, with no final newline, so that the terminal doesn't scroll. |

For a Shift JIS terminal:

    tmp/notices examples/night-shift.txt -s 1 --highlight on | iconv -f UTF-8 -t CP932

It exits with 1 if the notice has a mistake or can't fit, and then prints only the reason. It exits with 2 for a wrong option or a file that can't be read, and with 3 if output was lost.

## Marks

Each line is a paragraph. `!`, the braces, and a number with its dot may also be full-width.

| Write | For |
|-|-|
| `! text` | A warning. Neighboring `!` lines are one warning, which may hold lists. |
| `- text` or `・text` | A list item, printed with `・`. Spaces before it nest it. |
| `1. text` or `①text` | A numbered item, which keeps the number as written. |
| `{AB-12 X}` | A part number, or anything else that must stay on one line. |
| `\{`, `\}`, `\!`, `\-`, `\\` | That character itself. |

## What's proved, and what's only tested

Proved, for every input:
- Every screen that's laid out has exactly the terminal's height, and no row is wider than the terminal. The table of character widths is only tested.
- Closing punctuation starts a wrapped line only if it would have wherever the line above had ended. Each line ends at the best break that fits, and only characters that may hang enter the margin. Which characters those rules apply to is only tested.
- No screen ends inside a warning that fits on one. Finding the warnings in the source is only tested.
- Choosing the breaks puts each character and part number on exactly one line, and each row with text on exactly one screen, in order. Cutting the source into those pieces, and copying them to the output, are only tested.

Also only tested: that marks take no columns, lists, screen numbers, highlighting and the command line. Generated notices are compared with a slow model, and test/large.py checks the built command on large ones.
