// The command: reads a notice, lays it out and prints it.
import cli
import io
import system
import ./layout { Display, Misfit }
import ./markup { Mistake }
import ./paging { ScreenLine }
import ./widths { Ambiguous }

part terms/main

// Lays out a marked-up Japanese notice as numbered screens for a fixed-width terminal.
data Options {
  file: cli.FileOrDash?,  // the notice, in UTF-8 (default: standard input)
  width: layout.Width = 80,  // the terminal's columns, including the margin
  height: layout.Height = 24,  // the terminal's rows, including the one for the screen's number
  margin: u16 = 2,  // columns reserved for hanging punctuation, or 0 to always push text down
  ambiguous: Ambiguous = :wide,  // how the terminal draws characters such as ※ and ①
  highlight: Highlight = :auto,  // show warnings in reverse video; auto does so on a terminal
  screen: Int?,  // print only screen N, with no newline after its last row
} where margin < width, "--margin must be less than --width"

type Highlight = auto | on | off

Options is cli.Cli {
  file as "FILE"
  width as "-w --width"
  height as "-H --height"
  margin as "-m --margin"
  ambiguous as "--ambiguous"
  highlight as "--highlight"
  screen as "-s --screen"
}

data NoSuchScreen { number: Int, total: Int }

table Failure  | exit_code: u8 {
  refused      | 1
  bad_argument | 2
  output_lost  | 3
}

fn report(failure: Failure, message: Str) -> u8 {
  io.report(failure.exit_code, "notices: {system.unquoted_line(message)}")
}

fn explain(misfit: Misfit, ambiguous: Ambiguous) -> Text {
  match misfit {
    :text(line_number, _, room) if room <= 0 =>
      "line {line_number}: the list's indent leaves no room for text"
    :text(line_number, text, room) => {
      needed = widths.text_width(text, ambiguous).with_noun("column", "columns")
      "line {line_number}: \"{text}\" needs {needed}, but a line has room for {room}"
    }
    :wide_table(line_number, needed, room) =>
      "line {line_number}: the table needs {needed} columns, but a line has room for {room}"
    :tall_heading(line_number, needed, room) =>
      "line {line_number}: the heading needs {needed} lines, but a screen has room for {room}"
    :tall_row(line_number, needed, room) => {
      lines = needed.with_noun("line", "lines")
      "line {line_number}: the row needs {lines}, but there's room for {room} under its heading"
    }
    :screen_number(text) => "the screen number {text} is wider than the terminal"
  }
}

// These VT100 codes take no columns.
const reverse_video = "\u{1b}[7m"
const normal_video = "\u{1b}[0m"

fn draw(screen: layout.Screen, highlights: Bool) -> Text {
  claim result == drawn(screen, highlights)

  lines = screen.map(line => {
    if highlights and line.is_warning() {
      "{reverse_video}{line.text}{normal_video}"
    } else {
      line.text
    }
  })

  lines.join("\n")
}

// The whole notice is laid out first, so that one that's refused prints nothing.
fn output_for(source: [u8], options: Options, highlights: Bool) -> Text {
  claim if succeeds { is_output_for(source, options, highlights, result) }

  display = Display {
    width: options.width,
    height: options.height,
    margin: options.margin,
    ambiguous: options.ambiguous,
  }

  screens = layout.lay_out(markup.parse(source), display)
  if options.screen is some(number) {
    if not (1 <= number <= screens.size) { fail NoSuchScreen { number, total: screens.size } }

    // A newline after the last line would scroll the first off the terminal.
    return draw(screens[number - 1], highlights)
  }

  var output = ""
  for at, screen in screens {
    invariant output == screens[..at].flat_map(done => drawn(done, highlights) + "\n")

    output.add(draw(screen, highlights))
    output.add("\n")
  }

  output
}

fn read_notice(options: Options) -> List<u8> { io.reader_or_stdin(options.file?.path()).read_all() }

fn help_text(request: cli.Error) -> Text { request.help.map(line => "{line}\n").join("") }

// Returns the exit code.
fn print(output: Str) -> u8 {
  io.write_stdout(output) catch e { return report(:output_lost, "the output is incomplete: {e}") }

  0
}

// Apart from --help, all that's printed is the output for the notice and options that were read.
claim never uses Stdout except [io.write_stdout, cli.read, cli.report]
claim before io.write_stdout(_) { not io.write_stdout called }

claim before io.write_stdout(output) {
  (any cli.read<Options>(_, _, _, _, _) failed request {
    request.reason == :help and output == help_text(request)
  })
    or any cli.read<Options>(_, _, _, _, _) returned options {
      any io.Reader.read_all returned source {
        (options.highlight != :off and is_output_for(source, options, true, output))
          or (options.highlight != :on and is_output_for(source, options, false, output))
      }
    }
}

fn main() -> u8 {
  // All output goes through the one call that reports a loss, and a loss always exits with 3.
  claim before cli.read<Options>(_, _, _, _, prints_help) { not prints_help }
  claim before cli.report(error) { error.reason != :help }
  claim if io.write_stdout failed { result == 3 }

  options = cli.read<Options>("notices", prints_help: false) catch e {
    return if e.reason == :help { print(help_text(e)) } else { cli.report(e) }
  }

  highlights = match options.highlight {
    :auto => Terminal.is_terminal(:output)
    :on => true
    :off => false
  }

  output = output_for(read_notice(options), options, highlights) catch e {
    return match e {
      io.Error(error) => report(:bad_argument, "{error}")
      Mistake(mistake) => report(:refused, "line {mistake.line_number}: {mistake.problem.message}")
      NoSuchScreen(missing) =>
        report(:bad_argument, "there's no screen {missing.number}: the notice has {missing.total}")
      Misfit(misfit) => report(:refused, explain(misfit, options.ambiguous))
    }
  }

  print(output)
}
