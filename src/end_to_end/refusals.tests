// Runs that give no whole report: a refused train, peak or option, help, and a closed pipe.
import server/scenarios { CommandResult, run_command, start_command, write_file }
import ../main { differential, label_turbine, printed, stopped, turbine, with_tool }

test "a locked train is refused" with scenarios {
  with_tool(() => {
    write_file("t", "{turbine}mesh low-gear high-pinion\n")
    expect run_command("ratios t") == stopped(
      1,
      "t: the train is locked: rotor can't turn after meshing low-gear with high-pinion",
    )
  })
}

test "a train with an undetermined shaft is refused" with scenarios {
  with_tool(() => {
    write_file("t", differential.replace("mesh drive lay-in", ""))
    loose = "planets, annulus, lay, output"
    expect run_command("ratios t") == stopped(
      1,
      "t: the train is undetermined: the speed of rotor doesn't decide that of {loose}",
    )
  })
}

test "a mistake in a file or a command is reported" with scenarios {
  with_tool(() => {
    write_file("t", "shaft a\ninput b\n")
    expect run_command("ratios t") == stopped(1, "t: line 2: no shaft named b is declared above")
    expect run_command("ratios x") == stopped(2, "\"x\": no such file or folder")
    expect run_command("ratios").exit_code == 2
    expect run_command("--help").stdout.contains("usage")
  })
}

test "a peak or a tolerance that could be misread is refused" with scenarios {
  with_tool(() => {
    expect label_turbine("5\n1 234") == stopped(1, "-: line 2: expected one frequency on each line")
    for peak in ["12,5", "0", "-3", "nan", "5Hz"] {
      expect label_turbine(peak)
        == stopped(1, "-: line 1: a peak must be a number of hertz above 0")
    }

    for tolerance in ["1", "-1%", "%", "1%Hz"] {
      expect label_turbine("5", tolerance) == stopped(
        2,
        "--tolerance must be 0 or more, with a unit, as in 0.5% or 0.1Hz (see --help)",
      )
    }

    write_file("binary", [0xff])
    expect run_command("label turbine binary --rpm 18 --tolerance 1%")
      == stopped(2, "binary: it isn't UTF-8")
    expect run_command("label turbine x --rpm 18 --tolerance 1%")
      == stopped(2, "\"x\": no such file or folder")
  })
}

test "a refused peak leaves no entries and no warnings" with scenarios {
  with_tool(() => {
    write_file("t", turbine.replace(" copies 3", ""))
    expect run_command("label t - --rpm 18 --tolerance 0.25%", input: "4.24\n12,5\n")
      == stopped(1, "-: line 2: a peak must be a number of hertz above 0")
  })
}

test "the speed has to be a number above 0" with scenarios {
  with_tool(() => {
    expect run_command("frequencies turbine --rpm={each("0", "-18", "fast", "1e999")}")
      == stopped(2, "--rpm must be a number above 0 (see --help)")
  })
}

test "--sidebands has to be from 0 to 20" with scenarios {
  with_tool(() => {
    command = "label turbine peaks --rpm 18 --tolerance 1% --sidebands"
    for count in ["21", "-1"] {
      expect run_command("{command} {count}")
        == stopped(2, "--sidebands must be 0 to 20 (see --help)")
    }

    for word in ["1.5", "all"] {
      expect run_command("{command} {word}")
        == stopped(2, "--sidebands has to be an integer (see --help)")
    }

    for odd in ["", "=", " 18446744073709551616"] {
      expect run_command("{command}{odd}").exit_code == 2
    }
  })
}

// Runs each command that takes `--at`.
fn run_at(file: Str, shaft: Str) -> CommandResult {
  command = each("frequencies {file}", "label {file} peaks --tolerance 1%")
  run_command("{command} --rpm 1500 --at {shaft}")
}

test "--at has to name one of the train's shafts" with scenarios {
  with_tool(() => {
    name = each("generator", "High", "high-pinion", "planet")
    expect run_at("turbine", name) == stopped(2, "--at: the train has no shaft named {name}")
  })
}

test "--at can't name a shaft that doesn't turn in the housing" with scenarios {
  with_tool(() => {
    // The cabin orbits, but its idler and the fixed sun keep it upright.
    write_file(
      "t",
      """
        shaft wheel
        input wheel
        shaft idler on wheel
        shaft cabin on wheel
        shaft held
        gear sun on housing teeth 30
        gear idler on idler teeth 20
        gear cabin on cabin teeth 30
        gear held on held teeth 9
        mesh sun idler
        mesh idler cabin
        mesh sun held
        """,
    )
    name = each("housing", "held", "cabin")
    expect run_at("t", name) == stopped(2, "--at: {name} doesn't turn, as seen from the housing")
  })
}

test "--at can't name a shaft that the old method's rounding stops" with scenarios {
  with_tool(() => {
    (name, usual, teeth) = each(("high", 22, 2000), ("planets", 39, 98))
    slowed = turbine.replace("{name} teeth {usual}", "{name} teeth {teeth}")
    write_file("t", slowed)
    why = "{name} doesn't turn by the old method's rounded ratios"
    expect run_at("t", name)
      == stopped(2, "--at: {why}: leave out the old-layout line to use the exact method alone")
    expect run_at("t", "middle").exit_code == 0

    write_file("t", slowed.replace("old-layout", "# old-layout"))
    expect run_at("t", name).exit_code == 0
  })
}

test "ratios doesn't take --at" with scenarios {
  with_tool(() => {
    expect run_command("ratios turbine --at high").exit_code == 2
  })
}

test "a train that's refused exits with 1, whatever --at names" with scenarios {
  with_tool(() => {
    write_file("t", "{turbine}mesh low-gear high-pinion\n")
    expect run_at("t", "generator") == stopped(
      1,
      "t: the train is locked: rotor can't turn after meshing low-gear with high-pinion",
    )
  })
}

test "--at is looked up before the peaks are read, and the old method comes after" with scenarios {
  with_tool(() => {
    write_file("t", turbine.replace("high teeth 22", "high teeth 2000"))
    command = "label t - --rpm 1500 --tolerance 1% --at"
    expect run_command("{command} generator", input: "x")
      == stopped(2, "--at: the train has no shaft named generator")
    expect run_command("{command} high", input: "x")
      == stopped(1, "-: line 1: a peak must be a number of hertz above 0")
  })
}

test "label's help has the options for the speed, and then its own" with scenarios {
  with_tool(() => {
    expect run_command("label --help") == printed("""
      usage: gearfreq label [options] TRAIN PEAKS
      blame each peak by both methods
        --rpm N        the speed of the input shaft, or of the one that --at names (required)
        --at SHAFT     the shaft whose speed in the housing was measured
        --tolerance T  how far off a peak a part may be, as in 0.5% or 0.1Hz (required)
        --harmonics N  also try each frequency's multiples, up to N (at least 1) (1 by default)
        --sidebands N  also try up to N sidebands on each side of a centre (0 to 20) (0 by default)
        -h, --help
      """)
  })
}

test "a reader that goes away ends the tool with 141" with scenarios {
  with_tool(() => {
    process = start_command("ratios turbine")
    process.close_output()
    expect process.wait_for_exit(1m) == 141
  })
}
