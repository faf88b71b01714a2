// The tippool command. This is the only module that reads or writes anything.
import cli
import io
import system
import ./night_file
import ./payout
import ./shares
import ./sheet

const example: [u8] = embed "example.txt"

// Shares a restaurant's tips, and fills envelopes from the cash in the drawer.
data Options { command: Command }

type Command =
  | example                // print a night file to start from
  | plan(night: cli.File)  // print a night's sheet, and record nothing

Options is cli.Cli { command as "COMMAND" }

// The ways that a run can fail. Each holds the message for the user.
type Failure = refused(Text) | file_failed(Text)

fn read_night(file: cli.File) -> Text {
  io.read_text(file.path()) catch e { fail Failure.file_failed("{e}") }
}

fn work_out(name: Str, text: Str) -> Text {
  night = night_file.parse(text) catch e {
    place = if e.line_number is some(number) { "{name}:{number}" } else { "{name}" }
    fail Failure.refused("{place}: {e.message}")
  }

  settled = payout.settle(night, Map()) catch shares.NobodyToShare(e) {
    fail Failure.refused(
      "{name}: {e.period} has tips, and nobody with a weight above 0 worked then"
    )
  }

  sheet.render(night, settled)
}

// Returns what to print.
fn run(options: Options) -> Text {
  match options.command {
    :example => example.utf8_lossy()
    :plan(file) => work_out(file.text(), read_night(file))
  }
}

fn report(exit_code: u8, message: Str) -> u8 {
  io.report(exit_code, "tippool: {system.unquoted_line(message)}")
}

fn main() -> u8 {
  options = cli.read<Options>("tippool") catch e { return cli.report(e) }
  output = run(options) catch failure {
    return match failure {
      :refused(message) => report(1, message)
      :file_failed(message) => report(2, message)
    }
  }

  io.write_stdout(output) catch e { return report(3, "the output was lost: {e}") }
  0
}
