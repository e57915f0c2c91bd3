// gearfreq: reads the files that the command line names, and prints a report on them.
import cli
import io
import system
import ./gearbox { Gearbox }
import ./label_report
import ./lines { Refusal }
import ./matching { Criteria, Harmonic, Reach }
import ./measurements { Peak, Rpm, WrittenTolerance }
import ./report
import ./signals { Methods }
import ./survey { Survey }

// Works out a gearbox's exact speed ratios, and which parts its vibration comes from.
type Command =
  // print each shaft's exact speed ratio
  | ratios(train: cli.File)
  // print each part's frequencies by both methods
  | frequencies(train: cli.File, SpeedOptions)
  // blame each peak by both methods
  | label(train: cli.File, peaks: cli.FileOrDash, SpeedOptions, LabelOptions)

data SpeedOptions {
  rpm: Rpm,   // the speed of the input shaft, or of the one that --at names
  at: Text?,  // the shaft whose speed in the housing was measured
}

data LabelOptions {
  tolerance: WrittenTolerance,  // how far off a peak a part may be, as in 0.5% or 0.1Hz
  harmonics: Harmonic = 1,      // also try each frequency's multiples, up to N
  sidebands: Reach = 0,         // also try up to N sidebands on each side of a centre
}

Command is cli.Cli
SpeedOptions is cli.Cli { rpm as "--rpm N", at as "--at SHAFT" }

LabelOptions is cli.Cli {
  tolerance as "--tolerance T", harmonics as "--harmonics N", sidebands as "--sidebands N"
}

fn Command.train(self) -> cli.File {
  match self {
    :ratios(train) | :frequencies(train, _) | :label(train, _, _, _) => train
  }
}

spec fn Command.names_a_shaft(self) -> Bool {
  match self {
    :ratios(_) => false
    :frequencies(_, speed) => speed.at is not none
    :label(_, _, speed, _) => speed.at is not none
  }
}

data Failure { exit_code: u8, message: Text }

const refused: u8 = 1
const unreadable: u8 = 2
const wrong_option: u8 = 2
const output_lost: u8 = 3

fn read_gearbox(file: cli.File) -> Gearbox {
  // The whole file is read, and nothing is changed afterward.
  claim if succeeds {
    last io.read_text(path, _) returned contents
      and path == file.path()
      and last Gearbox.read(declared) returned gearbox
      and declared == contents
      and identical(gearbox, result)
  }

  text = io.read_text(file.path()) catch e {
    fail Failure { exit_code: unreadable, message: "{e}" }
  }

  Gearbox.read(text) catch e {
    fail Failure { exit_code: refused, message: "{file.text()}: {e.message}" }
  }
}

fn read_peaks(file: cli.FileOrDash) -> List<Peak> {
  // The whole file is read, and every peak in it is passed on.
  claim if succeeds {
    last io.reader_or_stdin(path) returned _
      and path == file.path()
      and last io.Reader.read_all(_, _) returned contents
      and last measurements.read_peaks(listed) returned peaks
      and listed.bytes == contents
      and peaks == result
  }

  bytes = io.reader_or_stdin(file.path()).read_all() catch e {
    fail Failure { exit_code: unreadable, message: "{e}" }
  }

  text = bytes.utf8()
    else fail Failure { exit_code: unreadable, message: "{file.text()}: it isn't UTF-8" }
  measurements.read_peaks(text) catch e {
    fail Failure { exit_code: refused, message: "{file.text()}: {e.message}" }
  }
}

// Whether these are the gearbox's signals, at the speed that the options give.
spec fn are_from(methods: Methods, gearbox: Gearbox, speed: SpeedOptions) -> Bool {
  last Gearbox.methods(source, reading) returned found
    and gearbox.reading(speed.rpm, speed.at) returns given
    and identical((source, reading, found), (gearbox, given, methods))
}

fn run(command: Command) {
  // It prints the command's report on the command's own files and options, and then the warnings.
  claim if succeeds {
    last read_gearbox(train_file) returned gearbox
      and last report.warnings(checked) returned warnings
      and identical(checked, gearbox)
      and match command {
        :ratios(train) => last report.ratios(source) returned listing
          and identical((train_file, source), (train, gearbox))
          and io.printed() == listing.bytes + warnings.bytes
        :frequencies(train, speed) => last report.frequencies(methods) returned listing
          and identical(train_file, train)
          and are_from(methods, gearbox, speed)
          and io.printed() == listing.bytes + warnings.bytes
        :label(train, peaks, speed, labeling) => last read_peaks(peaks_file) returned measured
          and last Survey.of(labeled, methods, criteria) returned survey
          and last label_report.text(reported) returned listing
          and identical(reported, survey)
          and identical((train_file, peaks_file), (train, peaks))
          and are_from(methods, gearbox, speed)
          and labeled == measured
          and criteria.tolerance == labeling.tolerance.value
          and criteria.harmonics == labeling.harmonics
          and criteria.sidebands == labeling.sidebands
          and io.printed() == listing.bytes + warnings.bytes
      }
  }

  // Only the files, `--at` or printing can fail, so a warning never changes the exit code.
  claim if fails {
    read_gearbox failed _
      or read_peaks failed _
      or (command.names_a_shaft() and (Gearbox.reading failed _ or Gearbox.old_signals failed _))
      or io.with_stdout failed _
  }

  gearbox = read_gearbox(command.train())
  listing = match command {
    :ratios(_) => report.ratios(gearbox)
    :frequencies(_, speed) =>
      report.frequencies(gearbox.methods(gearbox.reading(speed.rpm, speed.at)))
    :label(_, peaks, speed, labeling) => {
      criteria = Criteria {
        tolerance: labeling.tolerance.value,
        harmonics: labeling.harmonics,
        sidebands: labeling.sidebands,
      }

      reading = gearbox.reading(speed.rpm, speed.at)
      measured = read_peaks(peaks)
      label_report.text(Survey.of(measured, gearbox.methods(reading), criteria))
    }
  } catch Refusal(e) {
    // This can only be about `--at`, as the claim on failures proves. The readers turn a file's
    // Refusal into a Failure, and `reading` and `methods` only refuse a shaft that was named.
    fail Failure { exit_code: wrong_option, message: "--at: {e.message}" }
  }

  output = listing + report.warnings(gearbox)
  io.with_stdout(add => add(output)) catch e {
    fail Failure { exit_code: output_lost, message: "the output is incomplete: {e}" }
  }
}

fn main() -> u8 {
  // The command is run as it was given, and the exit code is 0 if that succeeds.
  claim before run(given) {
    last cli.read<Command>(_, _, _, _, _) returned command and identical(given, command)
  }

  claim if run returned _ { result == 0 }

  command = cli.read<Command>("gearfreq") catch e { return cli.report(e) }
  run(command) catch failure {
    return io.report(failure.exit_code, "gearfreq: {system.unquoted_line(failure.message)}")
  }

  0
}
