// What the tests in end_to_end/ share. They run the real main on a simulated machine, and have a
// file for each subject.
import server/scenarios { CommandResult, run_command, start_command, write_file }

pub const turbine: Str = embed "../examples/turbine.train"
pub const turbine_peaks: Str = embed "../examples/turbine.peaks"
pub const differential: Str = embed "../examples/differential.train"
pub const sizes = "rollers 16 diameter 20 pitch 160 angle 0"

// The turbine, with these lines in place of its bearings.
pub fn turbine_with(lines: Str) -> Text {
  gears = turbine.lines().filter(line => not line.starts_with("bearing")).join("\n")
  "{gears}\n{lines}\n"
}

// Rounding changes none of this train's ratios.
pub fn whole_ratios_with(lines: Str) -> Text {
  turbine_with(lines)
    .replace("teeth 99", "teeth 100")
    .replace("teeth 39", "teeth 40")
    .replace("teeth 21", "teeth 20")
    .replace("teeth 82", "teeth 80")
    .replace("teeth 23", "teeth 20")
}

pub fn with_tool(scene: fn()) {
  scenarios.run(main, autostart: false, () => {
    write_file("turbine", turbine)
    write_file("peaks", turbine_peaks)
    write_file("differential", differential)
    scene()
  })
}

pub fn label_turbine(peaks: Str, tolerance: Str = "1%") -> CommandResult {
  run_command("label turbine - --rpm 18 --tolerance={tolerance}", input: peaks)
}

pub fn printed(text: Str) -> CommandResult { CommandResult { stdout: "{text}\n" } }

pub fn stopped(exit_code: u8, message: Str) -> CommandResult {
  CommandResult { exit_code, stderr: "gearfreq: {message}\n" }
}

// The line of the output that begins with `start`, with single spaces between its words.
pub fn row(output: Str, start: Str) -> Text {
  output.lines()
    .filter(line => line.starts_with(start))
    .map(line => line.words().list().join(" "))
    .join("\n")
}

test "the speed has to be a number above 0" with scenarios {
  with_tool(() => {
    expect run_command("frequencies turbine --rpm={each("0", "-18", "fast", "1e999")}")
      == stopped(2, "--rpm must be a number above 0 (see --help)")
  })
}

test "--sidebands has to be from 0 to 20" with scenarios {
  with_tool(() => {
    command = "label turbine peaks --rpm 18 --tolerance 1% --sidebands"
    for count in ["21", "-1"] {
      expect run_command("{command} {count}")
        == stopped(2, "--sidebands must be 0 to 20 (see --help)")
    }

    for word in ["1.5", "all"] {
      expect run_command("{command} {word}")
        == stopped(2, "--sidebands has to be an integer (see --help)")
    }

    for odd in ["", "=", " 18446744073709551616"] {
      expect run_command("{command}{odd}").exit_code == 2
    }
  })
}

test "--at has both methods turn that shaft at the given speed" with scenarios {
  with_tool(() => {
    expect run_command("frequencies turbine --rpm 1500 --at high") == printed("""
      part                               cause                        exact Hz    old Hz  old error
      shaft rotor                        rotation                       0.3068    0.3046     -0.72%
      shaft planets                      rotation                       0.7788    0.7615     -2.22%
      shaft low                          rotation                       1.7530    1.7361     -0.97%
      shaft middle                       rotation                       6.2500    6.2500      0.00%
      shaft high                         rotation                      25.0000   25.0000      0.00%
      mesh ring with planet              meshing                       30.3716   30.1535     -0.72%
      gear ring                          tooth against planet           0.9204    0.9137     -0.72%
      gear planet                        tooth against ring             0.7788    0.7615     -2.22%
      mesh planet with sun               meshing                       30.3716   30.1535     -0.72%
      gear planet                        tooth against sun              0.7788    0.7615     -2.22%
      gear sun                           tooth against planet           4.3388    4.2946     -1.02%
      mesh low-gear with middle-pinion   meshing                      143.7500  142.3611     -0.97%
      gear low-gear                      tooth against middle-pinion    1.7530    1.7361     -0.97%
      gear middle-pinion                 tooth against low-gear         6.2500    6.2500      0.00%
      mesh middle-gear with high-pinion  meshing                      550.0000  550.0000      0.00%
      gear middle-gear                   tooth against high-pinion      6.2500    6.2500      0.00%
      gear high-pinion                   tooth against middle-gear     25.0000   25.0000      0.00%
      bearing planet                     cage (FTF)                     0.3329    0.3255     -2.22%
      bearing planet                     roller (BSF)                   2.6282    2.5698     -2.22%
      bearing planet                     outer race (BPFO)              5.6594    5.5336     -2.22%
      bearing planet                     inner race (BPFI)              7.5795    7.4111     -2.22%
      bearing middle                     cage (FTF)                     2.7339    2.7339      0.00%
      bearing middle                     roller (BSF)                  24.0387   24.0387      0.00%
      bearing middle                     outer race (BPFO)             51.9433   51.9433      0.00%
      bearing middle                     inner race (BPFI)             66.8067   66.8067      0.00%
      bearing high                       cage (FTF)                    10.2419   10.2419      0.00%
      bearing high                       roller (BSF)                  66.9384   66.9384      0.00%
      bearing high                       outer race (BPFO)            143.3871  143.3871      0.00%
      bearing high                       inner race (BPFI)            206.6129  206.6129      0.00%
      """)
  })
}

test "label takes the speed at the generator" with scenarios {
  with_tool(() => {
    command = "label turbine - --rpm 1500 --at high --tolerance 0.1Hz"
    expect run_command(command, input: "550\n143.39\n30.37\n") == printed("""
      550 Hz: identified
        old    mesh middle-gear with high-pinion  meshing  550.0000 Hz
        exact  mesh middle-gear with high-pinion  meshing  550.0000 Hz

      143.39 Hz: identified
        old    bearing high  outer race (BPFO)  143.3871 Hz
        exact  bearing high  outer race (BPFO)  143.3871 Hz

      30.37 Hz: changed, ambiguous by the exact method
        old    nothing fits
        exact  mesh ring with planet  meshing  30.3716 Hz
        exact  mesh planet with sun   meshing  30.3716 Hz

      3 peaks: 1 changed, 1 ambiguous, 0 unidentified
      """)
  })
}

test "working back rounds nothing, so sidebands fit with no tolerance" with scenarios {
  with_tool(() => {
    command = "label turbine - --rpm 1500 --at high --tolerance 0Hz --sidebands 1"
    expect run_command(command, input: "525\n575\n143.75\n") == printed("""
      525 Hz: identified
        old    gear high-pinion  meshing with middle-gear, sideband -1  525.0000 Hz
        exact  gear high-pinion  meshing with middle-gear, sideband -1  525.0000 Hz

      575 Hz: identified
        old    gear high-pinion  meshing with middle-gear, sideband +1  575.0000 Hz
        exact  gear high-pinion  meshing with middle-gear, sideband +1  575.0000 Hz

      143.75 Hz: changed
        old    nothing fits
        exact  mesh low-gear with middle-pinion  meshing  143.7500 Hz

      Sidebands on both sides:
        old    gear high-pinion  meshing with middle-gear  -1 +1
        exact  gear high-pinion  meshing with middle-gear  -1 +1

      3 peaks: 1 changed, 0 ambiguous, 0 unidentified
      """)
  })
}

test "a planet's speed is taken as seen from the housing" with scenarios {
  with_tool(() => {
    write_file("t", turbine_with(""))
    expect run_command("frequencies t --rpm 30 --at planets") == printed("""
      part                               cause                        exact Hz    old Hz  old error
      shaft rotor                        rotation                       0.3250    0.3333      2.56%
      shaft planets                      rotation                       0.8250    0.8333      1.01%
      shaft low                          rotation                       1.8571    1.9000      2.31%
      shaft middle                       rotation                       6.6211    6.8400      3.31%
      shaft high                         rotation                      26.4845   27.3600      3.31%
      mesh ring with planet              meshing                       32.1750   33.0000      2.56%
      gear ring                          tooth against planet           0.9750    1.0000      2.56%
      gear planet                        tooth against ring             0.8250    0.8333      1.01%
      mesh planet with sun               meshing                       32.1750   33.0000      2.56%
      gear planet                        tooth against sun              0.8250    0.8333      1.01%
      gear sun                           tooth against planet           4.5964    4.7000      2.25%
      mesh low-gear with middle-pinion   meshing                      152.2857  155.8000      2.31%
      gear low-gear                      tooth against middle-pinion    1.8571    1.9000      2.31%
      gear middle-pinion                 tooth against low-gear         6.6211    6.8400      3.31%
      mesh middle-gear with high-pinion  meshing                      582.6584  601.9200      3.31%
      gear middle-gear                   tooth against high-pinion      6.6211    6.8400      3.31%
      gear high-pinion                   tooth against middle-gear     26.4845   27.3600      3.31%
      """)
  })
}

test "a shaft outside the old layout gives both methods one input speed" with scenarios {
  with_tool(() => {
    write_file("t", turbine_with("shaft pump\ngear pump on pump teeth 41\nmesh pump low-gear"))
    expect run_command("frequencies t --rpm 240 --at pump") == printed("""
      part                               cause                        exact Hz    old Hz  old error
      shaft rotor                        rotation                       0.3500    0.3500      0.00%
      shaft planets                      rotation                       0.8885    0.8750     -1.52%
      shaft low                          rotation                       2.0000    1.9950     -0.25%
      shaft middle                       rotation                       7.1304    7.1820      0.72%
      shaft high                         rotation                      28.5217   28.7280      0.72%
      shaft pump                         rotation                       4.0000
      mesh ring with planet              meshing                       34.6500   34.6500      0.00%
      gear ring                          tooth against planet           1.0500    1.0500      0.00%
      gear planet                        tooth against ring             0.8885    0.8750     -1.52%
      mesh planet with sun               meshing                       34.6500   34.6500      0.00%
      gear planet                        tooth against sun              0.8885    0.8750     -1.52%
      gear sun                           tooth against planet           4.9500    4.9350     -0.30%
      mesh low-gear with middle-pinion   meshing                      164.0000  163.5900     -0.25%
      gear low-gear                      tooth against middle-pinion    2.0000    1.9950     -0.25%
      gear middle-pinion                 tooth against low-gear         7.1304    7.1820      0.72%
      mesh middle-gear with high-pinion  meshing                      627.4783  632.0160      0.72%
      gear middle-gear                   tooth against high-pinion      7.1304    7.1820      0.72%
      gear high-pinion                   tooth against middle-gear     28.5217   28.7280      0.72%
      mesh pump with low-gear            meshing                      164.0000
      gear pump                          tooth against low-gear         4.0000
      gear low-gear                      tooth against pump             2.0000
      """)
  })
}

test "--at takes a shaft that turns backward, in any layout" with scenarios {
  with_tool(() => {
    expect run_command("frequencies differential --rpm 600 --at lay") == printed("""
      part                      cause                  exact Hz
      shaft rotor               rotation                 6.1702
      shaft planets             rotation                23.0173
      shaft annulus             rotation                 2.8972
      shaft lay                 rotation                10.0000
      shaft output              rotation                48.9166
      mesh ring with planet     meshing                897.6735
      gear ring                 tooth against planet    27.2022
      gear planet               tooth against ring      23.0173
      mesh planet with sun      meshing                897.6735
      gear planet               tooth against sun       23.0173
      gear sun                  tooth against planet   128.2391
      mesh drive with lay-in    meshing                290.0000
      gear drive                tooth against lay-in     6.1702
      gear lay-in               tooth against drive     10.0000
      mesh lay-out with return  meshing                310.0000
      gear lay-out              tooth against return    10.0000
      gear return               tooth against lay-out    2.8972
      bearing output            cage (FTF)              18.4344
      bearing output            roller (BSF)           152.5025
      bearing output            outer race (BPFO)      294.9499
      bearing output            inner race (BPFI)      388.9918

      The train has no old-layout line, so only the exact method applies.
      """)
  })
}

test "naming the input changes nothing" with scenarios {
  with_tool(() => {
    command = "label turbine - --rpm 18 --at rotor --tolerance 0.25%"
    expect run_command(command, input: "140.2\n29.7\n") == printed("""
      140.2 Hz: changed
        old    mesh low-gear with middle-pinion  meshing            140.2200 Hz
        exact  bearing high                      outer race (BPFO)  140.2165 Hz

      29.7 Hz: ambiguous by both methods
        old    mesh ring with planet  meshing  29.7000 Hz
        old    mesh planet with sun   meshing  29.7000 Hz
        exact  mesh ring with planet  meshing  29.7000 Hz
        exact  mesh planet with sun   meshing  29.7000 Hz

      2 peaks: 1 changed, 1 ambiguous, 0 unidentified
      """)

    listing = "frequencies {each("turbine", "differential")} --rpm 18.4"
    expect run_command("{listing} --at rotor") == run_command(listing)
  })
}

// Runs each command that takes `--at`.
fn run_at(file: Str, shaft: Str) -> CommandResult {
  command = each("frequencies {file}", "label {file} peaks --tolerance 1%")
  run_command("{command} --rpm 1500 --at {shaft}")
}

test "--at has to name one of the train's shafts" with scenarios {
  with_tool(() => {
    name = each("generator", "High", "high-pinion", "planet")
    expect run_at("turbine", name) == stopped(2, "--at: the train has no shaft named {name}")
  })
}

test "--at can't name a shaft that doesn't turn in the housing" with scenarios {
  with_tool(() => {
    // The cabin orbits, but its idler and the fixed sun keep it upright.
    write_file(
      "t",
      """
        shaft wheel
        input wheel
        shaft idler on wheel
        shaft cabin on wheel
        shaft held
        gear sun on housing teeth 30
        gear idler on idler teeth 20
        gear cabin on cabin teeth 30
        gear held on held teeth 9
        mesh sun idler
        mesh idler cabin
        mesh sun held
        """,
    )
    name = each("housing", "held", "cabin")
    expect run_at("t", name) == stopped(2, "--at: {name} doesn't turn, as seen from the housing")
  })
}

test "--at can't name a shaft that the old method's rounding stops" with scenarios {
  with_tool(() => {
    (name, usual, teeth) = each(("high", 22, 2000), ("planets", 39, 98))
    slowed = turbine.replace("{name} teeth {usual}", "{name} teeth {teeth}")
    write_file("t", slowed)
    why = "{name} doesn't turn by the old method's rounded ratios"
    expect run_at("t", name)
      == stopped(2, "--at: {why}: leave out the old-layout line to use the exact method alone")
    expect run_at("t", "middle").exit_code == 0

    write_file("t", slowed.replace("old-layout", "# old-layout"))
    expect run_at("t", name).exit_code == 0
  })
}

test "ratios doesn't take --at" with scenarios {
  with_tool(() => {
    expect run_command("ratios turbine --at high").exit_code == 2
  })
}

test "a peak or a tolerance that could be misread is refused" with scenarios {
  with_tool(() => {
    expect label_turbine("5\n1 234") == stopped(1, "-: line 2: expected one frequency on each line")
    for peak in ["12,5", "0", "-3", "nan", "5Hz"] {
      expect label_turbine(peak)
        == stopped(1, "-: line 1: a peak must be a number of hertz above 0")
    }

    for tolerance in ["1", "-1%", "%", "1%Hz"] {
      expect label_turbine("5", tolerance) == stopped(
        2,
        "--tolerance must be 0 or more, with a unit, as in 0.5% or 0.1Hz (see --help)",
      )
    }

    write_file("binary", [0xff])
    expect run_command("label turbine binary --rpm 18 --tolerance 1%")
      == stopped(2, "binary: it isn't UTF-8")
    expect run_command("label turbine x --rpm 18 --tolerance 1%")
      == stopped(2, "\"x\": no such file or folder")
  })
}

test "a locked train is refused" with scenarios {
  with_tool(() => {
    write_file("t", "{turbine}mesh low-gear high-pinion\n")
    expect run_command("ratios t") == stopped(
      1,
      "t: the train is locked: rotor can't turn after meshing low-gear with high-pinion",
    )
  })
}

test "a train with an undetermined shaft is refused" with scenarios {
  with_tool(() => {
    write_file("t", differential.replace("mesh drive lay-in", ""))
    loose = "planets, annulus, lay, output"
    expect run_command("ratios t") == stopped(
      1,
      "t: the train is undetermined: the speed of rotor doesn't decide that of {loose}",
    )
  })
}

test "a mistake in a file or a command is reported" with scenarios {
  with_tool(() => {
    write_file("t", "shaft a\ninput b\n")
    expect run_command("ratios t") == stopped(1, "t: line 2: no shaft named b is declared above")
    expect run_command("ratios x") == stopped(2, "\"x\": no such file or folder")
    expect run_command("ratios").exit_code == 2
    expect run_command("--help").stdout.contains("usage")
  })
}

test "a reader that goes away ends the tool with 141" with scenarios {
  with_tool(() => {
    process = start_command("ratios turbine")
    process.close_output()
    expect process.wait_for_exit(1m) == 141
  })
}

test "a train that's refused exits with 1, whatever --at names" with scenarios {
  with_tool(() => {
    write_file("t", "{turbine}mesh low-gear high-pinion\n")
    expect run_at("t", "generator") == stopped(
      1,
      "t: the train is locked: rotor can't turn after meshing low-gear with high-pinion",
    )
  })
}

test "a refused peak leaves no entries and no warnings" with scenarios {
  with_tool(() => {
    write_file("t", turbine.replace(" copies 3", ""))
    expect run_command("label t - --rpm 18 --tolerance 0.25%", input: "4.24\n12,5\n")
      == stopped(1, "-: line 2: a peak must be a number of hertz above 0")
  })
}

test "--at is looked up before the peaks are read, and the old method comes after" with scenarios {
  with_tool(() => {
    write_file("t", turbine.replace("high teeth 22", "high teeth 2000"))
    command = "label t - --rpm 1500 --tolerance 1% --at"
    expect run_command("{command} generator", input: "x")
      == stopped(2, "--at: the train has no shaft named generator")
    expect run_command("{command} high", input: "x")
      == stopped(1, "-: line 1: a peak must be a number of hertz above 0")
  })
}

test "label's help has the options for the speed, and then its own" with scenarios {
  with_tool(() => {
    expect run_command("label --help") == printed("""
      usage: gearfreq label [options] TRAIN PEAKS
      blame each peak by both methods
        --rpm N        the speed of the input shaft, or of the one that --at names (required)
        --at SHAFT     the shaft whose speed in the housing was measured
        --tolerance T  how far off a peak a part may be, as in 0.5% or 0.1Hz (required)
        --harmonics N  also try each frequency's multiples, up to N (at least 1) (1 by default)
        --sidebands N  also try up to N sidebands on each side of a centre (0 to 20) (0 by default)
        -h, --help
      """)
  })
}
