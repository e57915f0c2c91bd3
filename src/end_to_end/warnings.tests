// The warnings that follow a report on a train that looks mistyped.
import server/scenarios { run_command, write_file }
import ../main { differential, printed, stopped, turbine, turbine_with, with_tool }

test "a mistyped sun is warned of, after the usual report" with scenarios {
  with_tool(() => {
    write_file("t", turbine_with("").replace("teeth 21", "teeth 12"))
    command = "label t - --rpm 18 --tolerance 0.25%"
    expect run_command(command, input: "4.24\n537.8\n") == printed("""
      4.24 Hz: unidentified
        old    nothing fits
        exact  nothing fits

      537.8 Hz: unidentified
        old    nothing fits
        exact  nothing fits

      2 peaks: 0 changed, 0 ambiguous, 2 unidentified

      Check the tooth counts: ring has 99, but sun + 2 x planet is 90.
      """)

    // A refusal comes with no report, and so with no warning.
    expect run_command(command, input: "x")
      == stopped(1, "-: line 1: a peak must be a number of hertz above 0")
  })
}

test "each ring that's more than 4 teeth out gets a line" with scenarios {
  with_tool(() => {
    write_file(
      "t",
      """
        shaft arm
        shaft planets on arm copies 3
        shaft a
        shaft b
        shaft c
        shaft d
        input arm
        gear planet on planets teeth 20
        gear sun on a teeth 20
        gear ring55 on b teeth 55 internal
        gear ring56 on c teeth 56 internal
        gear ring64 on housing teeth 64 internal
        gear ring65 on d teeth 65 internal
        mesh ring65 planet
        mesh ring64 planet
        mesh planet sun
        mesh planet ring56
        mesh planet ring55
        """,
    )
    expect run_command("ratios t") == printed("""
      shaft    seen from  ratio    about
      arm      housing        1   1.0000
      planets  housing    -11/5  -2.2000
      planets  arm        -16/5  -3.2000
      a        housing     21/5   4.2000
      b        housing    -9/55  -0.1636
      c        housing     -1/7  -0.1429
      d        housing     1/65   0.0154

      Check the tooth counts: ring65 has 65, but sun + 2 x planet is 60.
      Check the tooth counts: ring55 has 55, but sun + 2 x planet is 60.
      """)
  })
}

test "stepped planets, and planets that mesh with each other, aren't checked" with scenarios {
  with_tool(() => {
    write_file(
      "t",
      """
        shaft arm
        shaft stepped on arm copies 3
        shaft idlers on arm copies 3
        shaft out
        shaft drum
        input arm
        gear ring on housing teeth 100 internal
        gear small on stepped teeth 20
        gear large on stepped teeth 55
        gear sun on out teeth 25
        gear idler on idlers teeth 15
        gear drum-ring on drum teeth 110 internal
        mesh ring small
        mesh large sun
        mesh small idler
        mesh idler drum-ring
        """,
    )
    expect run_command("ratios t") == printed("""
      shaft    seen from  ratio    about
      arm      housing        1   1.0000
      stepped  housing       -4  -4.0000
      stepped  arm           -5  -5.0000
      idlers   housing     23/3   7.6667
      idlers   arm         20/3   6.6667
      out      housing       12  12.0000
      drum     housing    21/11   1.9091
      """)
  })
}

test "a warning has the gears' own names, and comes last" with scenarios {
  with_tool(() => {
    write_file(
      "t",
      """
        shaft arm
        shaft planets on arm copies 3
        shaft out
        input arm
        gear annulus on housing teeth 99 internal
        gear pinion on planets teeth 93
        gear centre on out teeth 21
        mesh pinion centre
        mesh annulus pinion
        """,
    )
    expect run_command("frequencies t --rpm 60") == printed("""
      part                      cause                  exact Hz
      shaft arm                 rotation                 1.0000
      shaft planets             rotation                 1.0645
      shaft out                 rotation                 5.7143
      mesh pinion with centre   meshing                 99.0000
      gear pinion               tooth against centre     1.0645
      gear centre               tooth against pinion    14.1429
      mesh annulus with pinion  meshing                 99.0000
      gear annulus              tooth against pinion     3.0000
      gear pinion               tooth against annulus    1.0645

      The train has no old-layout line, so only the exact method applies.

      Check the tooth counts: annulus has 99, but centre + 2 x pinion is 207.
      """)
  })
}

test "a ring that isn't declared internal is warned of" with scenarios {
  with_tool(() => {
    write_file("t", differential.replace("teeth 99 internal", "teeth 99"))
    expect run_command("ratios t") == printed("""
      shaft    seen from          ratio    about
      rotor    housing                1   1.0000
      planets  housing     190819/40339   4.7304
      planets  rotor       150480/40339   3.7304
      annulus  housing       -1457/3103  -0.4695
      lay      housing           -47/29  -1.6207
      output   housing    -128759/21721  -5.9279

      Check gear ring: it's too large for a second sun, so it may be internal.
      """)
  })
}

test "each sun with over 4 teeth more than another gets a line" with scenarios {
  with_tool(() => {
    write_file(
      "t",
      """
        shaft arm
        shaft planets on arm copies 2
        shaft a
        shaft b
        shaft c
        input arm
        gear planet on planets teeth 20
        gear fixed on housing teeth 20
        gear ten-more on a teeth 30
        gear four-more on b teeth 24
        gear five-more on c teeth 25
        mesh planet five-more
        mesh four-more planet
        mesh fixed planet
        mesh planet ten-more
        """,
    )
    expect run_command("ratios t") == printed("""
      shaft    seen from  ratio   about
      arm      housing        1  1.0000
      planets  housing        2  2.0000
      planets  arm            1  1.0000
      a        housing      1/3  0.3333
      b        housing      1/6  0.1667
      c        housing      1/5  0.2000

      Check gear ten-more: it's too large for a second sun, so it may be internal.
      Check gear five-more: it's too large for a second sun, so it may be internal.
      """)
  })
}

test "a gear that's left out of its mesh is warned of" with scenarios {
  with_tool(() => {
    write_file(
      "t",
      turbine.replace("mesh low-gear", "mesh planet").replace("old-layout", "# old-layout"),
    )
    expect run_command("ratios t") == printed("""
      shaft    seen from    ratio     about
      rotor    housing          1    1.0000
      planets  housing     -20/13   -1.5385
      planets  rotor       -33/13   -2.5385
      low      housing       40/7    5.7143
      middle   housing     122/23    5.3043
      high     housing    -488/23  -21.2174

      Check gear low-gear: it's in no mesh.
      """)
  })
}

test "planets without copies are warned of" with scenarios {
  with_tool(() => {
    write_file("t", turbine.replace(" copies 3", each("", " copies 1")))
    command = "label t - --rpm 18 --tolerance 0.25%"
    expect run_command(command, input: "4.24\n0.9\n") == printed("""
      4.24 Hz: unidentified
        old    nothing fits
        exact  nothing fits

      0.9 Hz: unidentified
        old    nothing fits
        exact  nothing fits

      2 peaks: 0 changed, 0 ambiguous, 2 unidentified

      Check shaft planets: without copies, only one planet is counted.
      """)
  })
}

test "each bearing whose rollers don't fit gets a line" with scenarios {
  with_tool(() => {
    write_file(
      "t",
      """
        shaft high
        input high
        bearing typo on high rollers 41 diameter 28 pitch 155 angle 0
        bearing full on high rollers 17 diameter 28 pitch 155 angle 0
        bearing over on high rollers 18 diameter 28 pitch 155 angle 0
        """,
    )
    expect run_command("frequencies t --rpm 1500") == printed("""
      part          cause              exact Hz
      shaft high    rotation            25.0000
      bearing typo  cage (FTF)          10.2419
      bearing typo  roller (BSF)        66.9384
      bearing typo  outer race (BPFO)  419.9194
      bearing typo  inner race (BPFI)  605.0806
      bearing full  cage (FTF)          10.2419
      bearing full  roller (BSF)        66.9384
      bearing full  outer race (BPFO)  174.1129
      bearing full  inner race (BPFI)  250.8871
      bearing over  cage (FTF)          10.2419
      bearing over  roller (BSF)        66.9384
      bearing over  outer race (BPFO)  184.3548
      bearing over  inner race (BPFI)  265.6452

      The train has no old-layout line, so only the exact method applies.

      Check bearing typo: its rollers don't fit around it.
      Check bearing over: its rollers don't fit around it.
      """)
  })
}

test "the warnings go by kind, after just one empty line" with scenarios {
  with_tool(() => {
    write_file(
      "t",
      """
        shaft rotor
        shaft planets on rotor copies 1
        shaft low
        shaft extra
        input rotor
        bearing main on rotor rollers 14 diameter 28 pitch 77.5 angle 0
        gear spare on low teeth 50
        gear brake on housing teeth 60
        gear ring on housing teeth 99 internal
        gear planet on planets teeth 39
        gear sun on low teeth 12
        gear second-ring on extra teeth 102
        mesh ring planet
        mesh planet sun
        mesh second-ring planet
        """,
    )
    expect run_command("ratios t") == printed("""
      shaft    seen from   ratio    about
      rotor    housing         1   1.0000
      planets  housing    -20/13  -1.5385
      planets  rotor      -33/13  -2.5385
      low      housing      37/4   9.2500
      extra    housing     67/34   1.9706

      Check the tooth counts: ring has 99, but sun + 2 x planet is 90.
      Check the tooth counts: ring has 99, but second-ring + 2 x planet is 180.
      Check gear second-ring: it's too large for a second sun, so it may be internal.
      Check gear spare: it's in no mesh.
      Check gear brake: it's in no mesh.
      Check shaft planets: without copies, only one planet is counted.
      Check bearing main: its rollers don't fit around it.
      """)
  })
}
