// These tests run the real main on a simulated machine.
import server/scenarios { CommandResult, run_command, start_command, write_file }

const turbine: Str = embed "../examples/turbine.train"
const differential: Str = embed "../examples/differential.train"

fn with_tool(scene: fn()) {
  scenarios.run(main, autostart: false, () => {
    write_file("turbine", turbine)
    write_file("differential", differential)
    scene()
  })
}

fn printed(text: Str) -> CommandResult { CommandResult { stdout: "{text}\n" } }

fn stopped(exit_code: u8, message: Str) -> CommandResult {
  CommandResult { exit_code, stderr: "gearfreq: {message}\n" }
}

test "ratios prints exact fractions" with scenarios {
  with_tool(() => {
    expect run_command("ratios turbine") == printed("""
      shaft    seen from      ratio     about
      rotor    housing            1    1.0000
      planets  housing       -20/13   -1.5385
      planets  rotor         -33/13   -2.5385
      low      housing         40/7    5.7143
      middle   housing    -3280/161  -20.3727
      high     housing    13120/161   81.4907
      """)
  })
}

test "a locked train is refused" with scenarios {
  with_tool(() => {
    write_file("t", "{turbine}mesh low-gear high-pinion\n")
    expect run_command("ratios t") == stopped(
      1,
      "t: the train is locked: rotor can't turn after meshing low-gear with high-pinion",
    )
  })
}

test "a train with an undetermined shaft is refused" with scenarios {
  with_tool(() => {
    write_file("t", differential.replace("mesh drive lay-in", ""))
    loose = "planets, annulus, lay, output"
    expect run_command("ratios t") == stopped(
      1,
      "t: the train is undetermined: the speed of rotor doesn't decide that of {loose}",
    )
  })
}

test "a mistake in a file or a command is reported" with scenarios {
  with_tool(() => {
    write_file("t", "shaft a\ninput b\n")
    expect run_command("ratios t") == stopped(1, "t: line 2: no shaft named b is declared above")
    expect run_command("ratios x") == stopped(2, "\"x\": no such file or folder")
    expect run_command("ratios").exit_code == 2
    expect run_command("--help").stdout.contains("usage")
  })
}

test "a reader that goes away ends the tool with 141" with scenarios {
  with_tool(() => {
    process = start_command("ratios turbine")
    process.close_output()
    expect process.wait_for_exit(1m) == 141
  })
}
