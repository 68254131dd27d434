# Notes

## Rules that must always hold
1. No line is wider than the terminal.
2. Marks take up no columns: neither an author's markup, nor combining marks such as a separate dakuten. A list's bullet or number is printed, so it counts as text.
3. Closing punctuation, including ＞ and ≫, never starts a line when a permitted break exists.
4. A warning that fits on one screen is never divided between two.
5. A part number is never divided between two lines.
6. Nothing that the author wrote is lost, repeated or moved, apart from marks and blank space. A table's heading is repeated and gains a line of hyphens, and its cells are read down their columns.
7. Every screen has its number, and is no taller than the terminal.
8. All of a cell's text is shown, in order, within its own column and row, and a column is in the same place on every line of every screen.
9. A table's row is never divided between screens, and has its heading above it on its screen unless that would divide a warning that fits on one.
10. A title is never left at the foot of a screen when it could be shown with what follows it. The rules above come first.
11. Taking out a mark never joins an item's dot to a digit, or closes up a space between two pieces of text. The added space is for a dot alone, so `①! 5分` prints `①5分`.
12. A word or number, as README.md describes them, is never divided when its line has a permitted break.

## Other rules

### Characters and blank lines
- Byte order marks, zero-width spaces, joiners and soft hyphens are dropped wherever they are. So is the emoji selector (U+FE0F), because some terminals widen the character before it, and ⚠ is printed as a plain sign.
- A tab is one space.
- A line, a cell or a part number that has only spaces and zero-width characters is blank or empty. After a row's last bar, those aren't a cell at all, so an empty last cell needs its closing bar.
- Blank lines are kept, except at the top of a screen. A blank notice prints nothing.

### Wrapping
- The spaces at a break are dropped. A no-break space is blank space that joins two words into one.
- A sign doesn't join its number to the word before it, so a line may end between `100` and `＋200`.
- Spaces before closing punctuation aren't shortened. If a run of them pushes `：` past the margin, it starts the next line.
- ＜ and ≪ are opening brackets like 「, and ＞ and ≫ are closing punctuation like 」, even where they mean less or greater. The ASCII `<`, `>` and `"` are neither.
- If a line has no permitted break, the rules give way in this order: a word is divided after a comma or colon; a word is divided elsewhere; a small kana or the like starts a line, or an opening bracket ends one; closing punctuation starts a line.
- A paragraph that its author begins with closing punctuation is printed that way.
- Spaces before a paragraph indent its first line only, and are dropped if its first word wouldn't fit after them. Spaces just inside a brace never add to that indent, and don't make a hyphen before the brace a bullet.
- A list item's lines start under its text.

### Warnings
- A warning's mark is one or more `!`, at the start of a line, after a bullet or number, or in both places, and no space or stray combining mark before it can hide it. It's taken out along with one following space at the start of a line, or all of them after a bullet or number. Any later `!` on that line is punctuation.
- Whether a warning fits on a screen goes by its own lines, without any repeated heading.
- A warning that's longer than a screen starts a new one, below any title or heading that moves with it, or heading that's repeated. It's divided between its paragraphs or table rows where it can be, but a paragraph is divided sooner than leave its title.

### Tables
- A table may be just a heading. Markdown's `|---|---|` is a row like any other. A stray combining mark before a line's first bar makes that bar text.
- A heading's line of hyphens is one of its lines, so it counts toward its height, and is highlighted if the heading is a warning.
- A warning that ends with a heading moves to the next screen with the row below, if they'd fit there together. If it begins in an earlier table, that table's heading has the first claim on the room.
- When a warning leaves no room to repeat a heading, the table's next ordinary row starts a new screen, under its heading, even if a line was free.

### Titles
- `{■}` begins a title too, and a stray combining mark can't hide a title's `■`. A `■` that wrapping puts at the start of a line doesn't make one.
- A title only moves if a screen has room for all that must go with it, which includes a warning that it's in, if that fits on one screen. If such a warning follows one title and ends with another, and they can't all share a screen with the second one's text, the first title has the first claim on the room. No title moves if that would add so many screens that their numbers are wider than the terminal.

### Refusals
- A control character other than a tab or a line's ending refuses the notice. So does a format character that a terminal might draw (such as U+0600), a brace with no partner, or an empty or nested part number.
- A part number that's wider than its line refuses the notice, even if the margin or a list's indent would have made room. So does a row that doesn't fit under its heading, even if it's a warning.
- A notice with several faults is refused for its first mistake in markup, which includes a row with no text or the wrong number of cells. With none, it's refused for the first thing that doesn't fit. A misplaced `!` is only reported if its line has no other mistake.
- A terminal has at most 65,535 columns and lines.
