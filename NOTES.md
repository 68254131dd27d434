# Notes

## Open questions about the spec
- **Which marks take up no columns?** Both kinds: an author's markup, and combining marks such as a separate dakuten. A list's bullet or number is printed, so it counts as text.
- **What if a part number is wider than a line?** It can't both stay together and fit, so the notice is refused, with the line at fault, and nothing is printed.
- **What is "one screen" for a warning?** The terminal's height, less the row that holds the screen's number.
- **Who chooses between hanging and pushing down?** The command does, at each line's end. The user only sets the size of the margin, which is part of the terminal's width.
- **Which encoding do the terminals use?** Input and output are UTF-8. Others need a converter such as `iconv`.

## Rules that must always hold
1. No line is wider than the terminal.
2. Marks take up no columns.
3. Closing punctuation never starts a line when a permitted break exists.
4. A warning that fits on one screen is never divided between two.
5. A part number is never divided between two lines.
6. Nothing that the author wrote is lost, repeated or moved, apart from marks and blank space.
7. Every screen has its number, and is no taller than the terminal.
