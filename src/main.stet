// gearfreq: reads the files that the command line names, and prints a report on them.
import cli
import io
import system
import ./gearbox { Gearbox }
import ./measurements { Rpm }
import ./report

// Works out a gearbox's exact speed ratios, and which parts its vibration comes from.
type Command =
  | ratios(train: cli.File)                // print each shaft's exact speed ratio
  | frequencies(train: cli.File, Running)  // print each part's frequencies by both methods

data Running {
  rpm: Rpm,  // the speed of the input shaft
}

Command is cli.Cli
Running is cli.Cli { rpm as "--rpm N" }

data Failure { exit_code: u8, message: Text }

const refused: u8 = 1
const unreadable: u8 = 2
const output_lost: u8 = 3

fn read_gearbox(file: cli.File) -> Gearbox {
  text = io.read_text(file.path()) catch e {
    fail Failure { exit_code: unreadable, message: "{e}" }
  }

  Gearbox.read(text) catch e {
    fail Failure { exit_code: refused, message: "{file.text()}: {e.message}" }
  }
}

fn run(command: Command) {
  output = match command {
    :ratios(train) => report.ratios(read_gearbox(train))
    :frequencies(train, running) => report.frequencies(read_gearbox(train), running.rpm)
  }

  io.with_stdout(add => add(output)) catch e {
    fail Failure { exit_code: output_lost, message: "the output is incomplete: {e}" }
  }
}

fn main() -> u8 {
  command = cli.read<Command>("gearfreq") catch e { return cli.report(e) }
  run(command) catch failure {
    return io.report(failure.exit_code, "gearfreq: {system.unquoted_line(failure.message)}")
  }

  0
}
