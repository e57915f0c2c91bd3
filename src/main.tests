// What the tests in end_to_end/ share. They run the real main on a simulated machine, and have a
// file for each subject.
import server/scenarios { CommandResult, run_command, write_file }

pub const turbine: Str = embed "../examples/turbine.train"
pub const turbine_peaks: Str = embed "../examples/turbine.peaks"
pub const differential: Str = embed "../examples/differential.train"
pub const sizes = "rollers 16 diameter 20 pitch 160 angle 0"

// The turbine, with these lines in place of its bearings.
pub fn turbine_with(lines: Str) -> Text {
  gears = turbine.lines().filter(line => not line.starts_with("bearing")).join("\n")
  "{gears}\n{lines}\n"
}

// Rounding changes none of this train's ratios.
pub fn whole_ratios_with(lines: Str) -> Text {
  turbine_with(lines)
    .replace("teeth 99", "teeth 100")
    .replace("teeth 39", "teeth 40")
    .replace("teeth 21", "teeth 20")
    .replace("teeth 82", "teeth 80")
    .replace("teeth 23", "teeth 20")
}

pub fn with_tool(scene: fn()) {
  scenarios.run(main, autostart: false, () => {
    write_file("turbine", turbine)
    write_file("peaks", turbine_peaks)
    write_file("differential", differential)
    scene()
  })
}

pub fn label_turbine(peaks: Str, tolerance: Str = "1%") -> CommandResult {
  run_command("label turbine - --rpm 18 --tolerance={tolerance}", input: peaks)
}

pub fn printed(text: Str) -> CommandResult { CommandResult { stdout: "{text}\n" } }

pub fn stopped(exit_code: u8, message: Str) -> CommandResult {
  CommandResult { exit_code, stderr: "gearfreq: {message}\n" }
}

// The line of the output that begins with `start`, with single spaces between its words.
pub fn row(output: Str, start: Str) -> Text {
  output.lines()
    .filter(line => line.starts_with(start))
    .map(line => line.words().list().join(" "))
    .join("\n")
}
