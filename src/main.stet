import cli
import io
import system
import ./register { Register }
import ./report
import ./roster
import ./season
import ./winter { Notice }

// Counts wolves from their droppings.
data Options {
  file: cli.File,  // a CSV file of lab notices
  command: Command,
}

type Command =
  | compare             // compare the old register's head count with the new one's
  | list                // list the wolves, the unresolved samples and the retired labels
  | trace(label: Text)  // show what became of a label, such as W12

Options is cli.Cli { file as "--file FILE", command as "COMMAND" }

data Failure { exit_code: u8, message: Text }

fn read_winter(file: cli.File) -> List<Notice> {
  text = io.read_text(file.path()) catch e { fail Failure { exit_code: 2, message: "{e}" } }
  winter.parse(text) catch e { fail Failure { exit_code: 1, message: "{file.text()}: {e}" } }
}

fn trace_label(notices: [Notice], text: Str) -> Text {
  label = roster.parse_label(text)
    else fail Failure { exit_code: 2, message: "expected a label such as W12, but found {text}" }
  report.trail(Register.after(notices), label)
    else fail Failure { exit_code: 1, message: "no wolf has had the label {text}" }
}

fn run(options: Options) {
  notices = read_winter(options.file)
  output = match options.command {
    :compare => report.comparison(season.replay(notices))
    :list => report.listing(Register.after(notices))
    :trace(label) => trace_label(notices, label)
  }

  io.with_stdout(print => print(output)) catch e {
    fail Failure { exit_code: 3, message: "the output is incomplete: {e}" }
  }
}

fn main() -> u8 {
  options = cli.read<Options>("wolves") catch e { return cli.report(e) }
  run(options) catch failure {
    return io.report(failure.exit_code, "wolves: {system.unquoted_line(failure.message)}")
  }

  0
}
