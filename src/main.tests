// These tests run the real main on a simulated machine.
import server/scenarios { CommandResult, run_command, start_command, write_file }

const turbine: Str = embed "../examples/turbine.train"
const differential: Str = embed "../examples/differential.train"

fn with_tool(scene: fn()) {
  scenarios.run(main, autostart: false, () => {
    write_file("turbine", turbine)
    write_file("differential", differential)
    scene()
  })
}

fn printed(text: Str) -> CommandResult { CommandResult { stdout: "{text}\n" } }

fn stopped(exit_code: u8, message: Str) -> CommandResult {
  CommandResult { exit_code, stderr: "gearfreq: {message}\n" }
}

test "ratios prints exact fractions" with scenarios {
  with_tool(() => {
    expect run_command("ratios turbine") == printed("""
      shaft    seen from      ratio     about
      rotor    housing            1    1.0000
      planets  housing       -20/13   -1.5385
      planets  rotor         -33/13   -2.5385
      low      housing         40/7    5.7143
      middle   housing    -3280/161  -20.3727
      high     housing    13120/161   81.4907
      """)
  })
}

// The line of the output that begins with `start`, with single spaces between its words.
fn row(output: Str, start: Str) -> Text {
  output.lines()
    .filter(line => line.starts_with(start))
    .map(line => line.words().list().join(" "))
    .join("\n")
}

test "frequencies sets the two methods side by side" with scenarios {
  with_tool(() => {
    output = run_command("frequencies turbine --rpm 18").stdout
    expect output.lines().size == 30
    expect row(output, "part") == "part cause exact Hz old Hz old error"
    expect row(output, "shaft high") == "shaft high rotation 24.4472 24.6240 0.72%"
    expect row(output, "gear sun") == "gear sun tooth against planet 4.2429 4.2300 -0.30%"
    expect row(output, "bearing high").lines()[2]
      == "bearing high outer race (BPFO) 140.2165 141.2306 0.72%"
  })
}

test "frequencies leaves out the old method where it doesn't apply" with scenarios {
  with_tool(() => {
    output = run_command("frequencies differential --rpm 18").stdout
    expect row(output, "shaft output") == "shaft output rotation 2.3784"
    expect output.ends_with(
      "\nThe train has no old-layout line, so only the exact method applies.\n"
    )

    write_file("t", "{turbine}shaft pump\ngear pump on pump teeth 11\nmesh high-pinion pump\n")
    expect row(run_command("frequencies t --rpm 18").stdout, "shaft pump")
      == "shaft pump rotation 48.8944"
  })
}

test "the speed has to be a number above 0" with scenarios {
  with_tool(() => {
    expect run_command("frequencies turbine --rpm={each("0", "-18", "fast", "1e999")}")
      == stopped(2, "--rpm must be a number above 0 (see --help)")
  })
}

test "a locked train is refused" with scenarios {
  with_tool(() => {
    write_file("t", "{turbine}mesh low-gear high-pinion\n")
    expect run_command("ratios t") == stopped(
      1,
      "t: the train is locked: rotor can't turn after meshing low-gear with high-pinion",
    )
  })
}

test "a train with an undetermined shaft is refused" with scenarios {
  with_tool(() => {
    write_file("t", differential.replace("mesh drive lay-in", ""))
    loose = "planets, annulus, lay, output"
    expect run_command("ratios t") == stopped(
      1,
      "t: the train is undetermined: the speed of rotor doesn't decide that of {loose}",
    )
  })
}

test "a mistake in a file or a command is reported" with scenarios {
  with_tool(() => {
    write_file("t", "shaft a\ninput b\n")
    expect run_command("ratios t") == stopped(1, "t: line 2: no shaft named b is declared above")
    expect run_command("ratios x") == stopped(2, "\"x\": no such file or folder")
    expect run_command("ratios").exit_code == 2
    expect run_command("--help").stdout.contains("usage")
  })
}

test "a reader that goes away ends the tool with 141" with scenarios {
  with_tool(() => {
    process = start_command("ratios turbine")
    process.close_output()
    expect process.wait_for_exit(1m) == 141
  })
}
