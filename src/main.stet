import cli
import io
import system
import ./invent
import ./register { Register }
import ./report
import ./roster
import ./season
import ./winter { Notice }

const default_seed: u64 = 1
const default_packs = 5

// Counts wolves from their droppings. With no --file, it invents a winter of samples.
data Options {
  file: cli.File?,  // a CSV file of lab notices
  seed: u64?,       // which winter to invent (default: 1)
  packs: Packs?,    // how many packs live in it (default: 5)
  command: Command?,
}
  where file is none or (seed is none and packs is none),
    "--seed and --packs don't apply to a --file"

type Packs = Int where 1 <= it <= 1 << 56  // It has to fit in a Size.

type Command =
  | compare             // compare the two registers' head counts (the default)
  | list                // list the wolves, the unresolved samples and the retired labels
  | doubts              // say how sure the count is, and what the lab should run again
  | trace(label: Text)  // show what became of a label, such as W12
  | notices             // print the winter's lab notices as CSV

Options is cli.Cli { file as "--file FILE", command as "COMMAND" }

// `introduction` says where the notices came from, if they were invented.
data Input { notices: List<Notice>, introduction: Text = "" }

data Failure { exit_code: u8, message: Text }

fn read_winter(file: cli.File) -> List<Notice> {
  text = io.read_text(file.path()) catch e { fail Failure { exit_code: 2, message: "{e}" } }
  winter.parse(text) catch e { fail Failure { exit_code: 1, message: "{file.text()}: {e}" } }
}

fn input(options: Options) -> Input {
  if options.file is some(file) { return Input { notices: read_winter(file) } }
  invented = invent.winter(options.seed else default_seed, options.packs else default_packs)
  Input { notices: invented.notices, introduction: report.introduction(invented) }
}

fn trace_label(notices: [Notice], text: Str) -> Text {
  label = roster.parse_label(text)
    else fail Failure { exit_code: 2, message: "expected a label such as W12, but found {text}" }
  report.trail(Register.after(notices), label)
    else fail Failure { exit_code: 1, message: "no wolf has had the label {text}" }
}

fn run(options: Options) {
  Input { notices, introduction } = input(options)
  output = match options.command else :compare {
    :compare => introduction + report.comparison(season.replay(notices))
    :list => report.listing(Register.after(notices))
    :doubts => report.doubts(Register.after(notices))
    :trace(label) => trace_label(notices, label)
    :notices => winter.format(notices)
  }

  io.with_stdout(print => print(output)) catch e {
    fail Failure { exit_code: 3, message: "the output is incomplete: {e}" }
  }
}

fn main() -> u8 {
  options = cli.read<Options>("wolves") catch e { return cli.report(e) }
  run(options) catch failure {
    return io.report(failure.exit_code, "wolves: {system.unquoted_line(failure.message)}")
  }

  0
}
