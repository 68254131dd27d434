// The terms in which the command's claims are stated. None of this is compiled.
part of main

// A line is printed as it was laid out, and a warning's may have the two codes around it.
spec fn drawn_line(line: ScreenLine, highlights: Bool) -> [u8] {
  if highlights and line.is_warning() { "\u{1b}[7m" + line.text + "\u{1b}[0m" } else { line.text }
}

spec fn drawn(screen: [ScreenLine], highlights: Bool) -> [u8] {
  screen.map(line => drawn_line(line, highlights)).join("\n")
}

// The output is the notice's screens, or the one that was asked for, on the user's terminal.
spec fn is_output_for(source: [u8], options: Options, highlights: Bool, output: [u8]) -> Bool {
  display = Display {
    width: options.width,
    height: options.height,
    margin: options.margin,
    ambiguous: options.ambiguous,
  }

  markup.parse(source) returns paragraphs
    and layout.lay_out(paragraphs, display) returns screens
    and match options.screen {
      some(number) =>
        1 <= number <= screens.size and output == drawn(screens[number - 1], highlights)
      none => output == screens.flat_map(screen => drawn(screen, highlights) + "\n")
    }
}
