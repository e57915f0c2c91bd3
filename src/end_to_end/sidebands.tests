// What `--sidebands` adds to the entries, and its table.
import server/scenarios { run_command, write_file }
import ../main { printed, row, turbine, whole_ratios_with, with_tool }

test "a sideband blames the gear that spaces it, and counts like any other blame" with scenarios {
  with_tool(() => {
    command = "label turbine - --rpm 18 --tolerance 0.1% --harmonics 4 --sidebands 2"
    peaks = "488.94\n513.39\n537.84\n562.29\n586.73"
    expect run_command(command, input: peaks) == printed("""
      488.94 Hz: changed
        old    nothing fits
        exact  gear high-pinion  meshing with middle-gear, sideband -2  488.9441 Hz

      513.39 Hz: changed
        old    nothing fits
        exact  gear high-pinion  meshing with middle-gear, sideband -1  513.3913 Hz

      537.84 Hz: changed
        old    nothing fits
        exact  mesh middle-gear with high-pinion  meshing  537.8385 Hz

      562.29 Hz: changed, ambiguous by the exact method
        old    gear low-gear                     4 x meshing with middle-pinion, sideband +1  562.5900 Hz
        exact  mesh low-gear with middle-pinion  4 x meshing                                  562.2857 Hz
        exact  gear high-pinion                  meshing with middle-gear, sideband +1        562.2857 Hz

      586.73 Hz: changed
        old    nothing fits
        exact  gear high-pinion  meshing with middle-gear, sideband +2  586.7329 Hz

      Sidebands on both sides:
        old    none
        exact  gear high-pinion  meshing with middle-gear  -2 -1 +1 +2

      5 peaks: 5 changed, 1 ambiguous, 0 unidentified
      """)
  })
}

test "the table has a row for each fault and harmonic that's shown on both sides" with scenarios {
  with_tool(() => {
    write_file(
      "t",
      """
        shaft a
        shaft b
        input a
        gear wheel on a teeth 70
        gear pinion on b teeth 20
        mesh wheel pinion
        bearing main on a rollers 16 diameter 20 pitch 160 angle 0
        """,
    )
    command = "label t - --rpm 600 --tolerance 0Hz --harmonics 2 --sidebands 2"
    peaks = "60\n190\n160\n160.01\n70\n80\n43.75\n35\n735\n730\n720\n735"
    expect run_command(command, input: peaks) == printed("""
      60 Hz: unidentified
        exact  nothing fits

      190 Hz: identified
        exact  bearing main  2 x inner race (BPFI), sideband +1  190.0000 Hz

      160 Hz: identified
        exact  bearing main  2 x inner race (BPFI), sideband -2  160.0000 Hz

      160.01 Hz: unidentified
        exact  nothing fits

      70 Hz: ambiguous by the exact method
        exact  shaft b       2 x rotation                    70.0000 Hz
        exact  gear pinion   2 x tooth against wheel         70.0000 Hz
        exact  bearing main  2 x roller (BSF), sideband -2   70.0000 Hz
        exact  bearing main  outer race (BPFO)               70.0000 Hz
        exact  bearing main  inner race (BPFI), sideband -2  70.0000 Hz

      80 Hz: identified
        exact  bearing main  inner race (BPFI), sideband -1  80.0000 Hz

      43.75 Hz: identified
        exact  bearing main  roller (BSF), sideband +1  43.7500 Hz

      35 Hz: ambiguous by the exact method
        exact  shaft b       rotation                   35.0000 Hz
        exact  gear pinion   tooth against wheel        35.0000 Hz
        exact  bearing main  roller (BSF), sideband -1  35.0000 Hz

      735 Hz: identified
        exact  gear pinion  meshing with wheel, sideband +1  735.0000 Hz

      730 Hz: unidentified
        exact  nothing fits

      720 Hz: identified
        exact  gear wheel  meshing with pinion, sideband +2  720.0000 Hz

      735 Hz: identified
        exact  gear pinion  meshing with wheel, sideband +1  735.0000 Hz

      Sidebands on both sides:
        exact  bearing main  roller (BSF)           -1 +1
        exact  bearing main  2 x inner race (BPFI)  -2 +1

      12 peaks: 2 ambiguous, 3 unidentified
      The train has no old-layout line, so only the exact method applies.
      """)
  })
}

test "a planet has sidebands in each mesh, and its bearing on the outer race" with scenarios {
  with_tool(() => {
    write_file(
      "t",
      """
        shaft carrier
        shaft planets on carrier copies 3
        shaft out
        input carrier
        gear ring on housing teeth 100 internal
        gear planet on planets teeth 40
        gear sun on out teeth 20
        mesh ring planet
        mesh planet sun
        bearing pin on carrier in planets rollers 17 diameter 20 pitch 160 angle 0
        """,
    )
    command = "label t - --rpm 60 --tolerance 0.001Hz --sidebands 1"
    peaks = "97\n103\n85\n115\n97.5\n102.5\n16.09375\n21.09375\n26.40625\n11.25\n10.9375"
    expect run_command(command, input: peaks) == printed("""
      97 Hz: identified
        exact  gear ring  meshing with planet, sideband -1  97.0000 Hz

      103 Hz: identified
        exact  gear ring  meshing with planet, sideband +1  103.0000 Hz

      85 Hz: identified
        exact  gear sun  meshing with planet, sideband -1  85.0000 Hz

      115 Hz: identified
        exact  gear sun  meshing with planet, sideband +1  115.0000 Hz

      97.5 Hz: identified
        exact  gear planet  meshing with ring, sideband -1  97.5000 Hz
        exact  gear planet  meshing with sun, sideband -1   97.5000 Hz

      102.5 Hz: identified
        exact  gear planet  meshing with ring, sideband +1  102.5000 Hz
        exact  gear planet  meshing with sun, sideband +1   102.5000 Hz

      16.09375 Hz: identified
        exact  bearing pin  outer race (BPFO), sideband -1  16.0938 Hz

      21.09375 Hz: identified
        exact  bearing pin  outer race (BPFO), sideband +1  21.0938 Hz

      26.40625 Hz: unidentified
        exact  nothing fits

      11.25 Hz: identified
        exact  bearing pin  roller (BSF), sideband +1  11.2500 Hz

      10.9375 Hz: unidentified
        exact  nothing fits

      Sidebands on both sides:
        exact  gear ring    meshing with planet  -1 +1
        exact  gear planet  meshing with ring    -1 +1
        exact  gear planet  meshing with sun     -1 +1
        exact  gear sun     meshing with planet  -1 +1
        exact  bearing pin  outer race (BPFO)    -1 +1

      11 peaks: 0 ambiguous, 2 unidentified
      The train has no old-layout line, so only the exact method applies.
      """)
  })
}

test "only a fault's nearest sideband is shown, and counted in the table" with scenarios {
  with_tool(() => {
    write_file(
      "t",
      """
        shaft a
        shaft b
        input a
        gear small on a teeth 10
        gear big on b teeth 1000
        mesh small big
        """,
    )
    command = "label t - --rpm 60 --tolerance 1Hz --harmonics 2 --sidebands 20"
    peaks = "15\n16\n10\n0.2\n13.5"
    expect run_command(command, input: peaks) == printed("""
      15 Hz: identified
        exact  gear small  meshing with big, sideband +5  15.0000 Hz

      16 Hz: identified
        exact  gear small  2 x meshing with big, sideband -4  16.0000 Hz

      10 Hz: ambiguous by the exact method
        exact  mesh small with big  meshing                             10.0000 Hz
        exact  gear small           2 x meshing with big, sideband -10  10.0000 Hz
        exact  gear big             meshing with small, sideband -1      9.9900 Hz

      0.2 Hz: ambiguous by the exact method
        exact  shaft a     rotation                       1.0000 Hz
        exact  shaft b     2 x rotation                   0.0200 Hz
        exact  gear small  tooth against big              1.0000 Hz
        exact  gear small  meshing with big, sideband -9  1.0000 Hz
        exact  gear big    2 x tooth against small        0.0200 Hz

      13.5 Hz: identified
        exact  gear small  meshing with big, sideband +3  13.0000 Hz

      Sidebands on both sides:
        exact  gear small  meshing with big  -9 +3 +5

      5 peaks: 2 ambiguous, 0 unidentified
      The train has no old-layout line, so only the exact method applies.
      """)
  })
}

test "two readings of a meshing harmonic aren't sidebands on both sides" with scenarios {
  with_tool(() => {
    command = "label turbine - --rpm 18 --tolerance 1% --harmonics 2 --sidebands 1"
    expect run_command(command, input: "281.1\n281.2\n") == printed("""
      281.1 Hz: ambiguous by both methods
        old    mesh low-gear with middle-pinion  2 x meshing                                  280.4400 Hz
        old    gear low-gear                     2 x meshing with middle-pinion, sideband +1  282.1500 Hz
        old    bearing high                      2 x outer race (BPFO)                        282.4611 Hz
        exact  mesh low-gear with middle-pinion  2 x meshing                                  281.1429 Hz
        exact  gear low-gear                     2 x meshing with middle-pinion, sideband -1  279.4286 Hz
        exact  bearing high                      2 x outer race (BPFO)                        280.4331 Hz

      281.2 Hz: ambiguous by both methods
        old    mesh low-gear with middle-pinion  2 x meshing                                  280.4400 Hz
        old    gear low-gear                     2 x meshing with middle-pinion, sideband +1  282.1500 Hz
        old    bearing high                      2 x outer race (BPFO)                        282.4611 Hz
        exact  mesh low-gear with middle-pinion  2 x meshing                                  281.1429 Hz
        exact  gear low-gear                     2 x meshing with middle-pinion, sideband +1  282.8571 Hz
        exact  bearing high                      2 x outer race (BPFO)                        280.4331 Hz

      Sidebands on both sides:
        old    none
        exact  none

      2 peaks: 0 changed, 2 ambiguous, 0 unidentified
      """)
  })
}

test "a peak that's halfway from its centre to a sideband doesn't count" with scenarios {
  with_tool(() => {
    write_file(
      "t",
      """
        shaft fast
        shaft slow
        input fast
        gear pinion on fast teeth 20
        gear wheel on slow teeth 40
        mesh pinion wheel
        """,
    )
    command = "label t - --rpm 60 --tolerance 0.5Hz --sidebands 2"
    expect run_command(command, input: "19.5\n20.51\n18\n") == printed("""
      19.5 Hz: ambiguous by the exact method
        exact  mesh pinion with wheel  meshing                           20.0000 Hz
        exact  gear pinion             meshing with wheel, sideband -1   19.0000 Hz
        exact  gear wheel              meshing with pinion, sideband -1  19.5000 Hz

      20.51 Hz: ambiguous by the exact method
        exact  gear pinion  meshing with wheel, sideband +1   21.0000 Hz
        exact  gear wheel   meshing with pinion, sideband +1  20.5000 Hz

      18 Hz: identified
        exact  gear pinion  meshing with wheel, sideband -2  18.0000 Hz

      Sidebands on both sides:
        exact  gear pinion  meshing with wheel   -2 +1
        exact  gear wheel   meshing with pinion  -1 +1

      3 peaks: 2 ambiguous, 0 unidentified
      The train has no old-layout line, so only the exact method applies.
      """)
  })
}

test "each method has sidebands for just the faults that it covers" with scenarios {
  with_tool(() => {
    write_file("t", whole_ratios_with("""
      shaft pump
      gear pump-gear on pump teeth 50
      mesh middle-gear pump-gear
      bearing tube on low in rotor rollers 17 diameter 20 pitch 160 angle 0
      """))
    command = "label t - --rpm 60 --tolerance 0Hz --sidebands 1"
    peaks = "42.8125\n52.8125\n2069.76\n2154.24\n2088\n2136"
    expect run_command(command, input: peaks) == printed("""
      42.8125 Hz: identified
        old    bearing tube  inner race (BPFI), sideband -1  42.8125 Hz
        exact  bearing tube  inner race (BPFI), sideband -1  42.8125 Hz

      52.8125 Hz: identified
        old    bearing tube  inner race (BPFI), sideband +1  52.8125 Hz
        exact  bearing tube  inner race (BPFI), sideband +1  52.8125 Hz

      2069.76 Hz: changed
        old    nothing fits
        exact  gear pump-gear  meshing with middle-gear, sideband -1  2069.7600 Hz

      2154.24 Hz: changed
        old    nothing fits
        exact  gear pump-gear  meshing with middle-gear, sideband +1  2154.2400 Hz

      2088 Hz: identified
        old    gear middle-gear  meshing with high-pinion, sideband -1  2088.0000 Hz
        exact  gear middle-gear  meshing with high-pinion, sideband -1  2088.0000 Hz
        exact  gear middle-gear  meshing with pump-gear, sideband -1    2088.0000 Hz

      2136 Hz: identified
        old    gear middle-gear  meshing with high-pinion, sideband +1  2136.0000 Hz
        exact  gear middle-gear  meshing with high-pinion, sideband +1  2136.0000 Hz
        exact  gear middle-gear  meshing with pump-gear, sideband +1    2136.0000 Hz

      Sidebands on both sides:
        old    gear middle-gear  meshing with high-pinion  -1 +1
        old    bearing tube      inner race (BPFI)         -1 +1
        exact  gear middle-gear  meshing with high-pinion  -1 +1
        exact  gear middle-gear  meshing with pump-gear    -1 +1
        exact  gear pump-gear    meshing with middle-gear  -1 +1
        exact  bearing tube      inner race (BPFI)         -1 +1

      6 peaks: 2 changed, 0 ambiguous, 0 unidentified
      """)
  })
}

test "sidebands on one side aren't listed, and the warnings still come last" with scenarios {
  with_tool(() => {
    write_file("t", turbine.replace("teeth 21", "teeth 12"))
    command = "label t - --rpm 18 --tolerance 0.01Hz --sidebands 2"
    peaks = "30.6\n31.5"
    expect run_command(command, input: peaks) == printed("""
      30.6 Hz: identified
        old    gear ring  meshing with planet, sideband +1  30.6000 Hz
        exact  gear ring  meshing with planet, sideband +1  30.6000 Hz

      31.5 Hz: identified
        old    gear ring  meshing with planet, sideband +2  31.5000 Hz
        exact  gear ring  meshing with planet, sideband +2  31.5000 Hz

      Sidebands on both sides:
        old    none
        exact  none

      2 peaks: 0 changed, 0 ambiguous, 0 unidentified

      Check the tooth counts: ring has 99, but sun + 2 x planet is 90.
      """)
  })
}

test "the table of sidebands is printed even if there are no peaks" with scenarios {
  with_tool(() => {
    expect run_command("label turbine - --rpm 18 --tolerance 1% --sidebands 1") == printed("""
      Sidebands on both sides:
        old    none
        exact  none

      0 peaks: 0 changed, 0 ambiguous, 0 unidentified
      """)
  })
}

test "no sidebands are looked for by default, or with 0" with scenarios {
  with_tool(() => {
    command = "label turbine - --rpm 18 --tolerance 0.1% --harmonics 4{each("", " --sidebands 0")}"
    expect run_command(command, input: "513.39\n562.29\n") == printed("""
      513.39 Hz: unidentified
        old    nothing fits
        exact  nothing fits

      562.29 Hz: changed
        old    nothing fits
        exact  mesh low-gear with middle-pinion  4 x meshing  562.2857 Hz

      2 peaks: 1 changed, 0 ambiguous, 1 unidentified
      """)
  })
}

test "both methods try just the sidebands that are asked for" with scenarios {
  with_tool(() => {
    // The middle gear spaces its sidebands by 24 Hz, around 2,112 Hz.
    write_file("t", whole_ratios_with(""))
    for last in 1..=20 {
      command = "label t - --rpm 60 --tolerance 0Hz --sidebands {last}"
      output = run_command(command, input: "{2112 + 24 * last}\n{2136 + 24 * last}").stdout
      shown =
        "gear middle-gear meshing with high-pinion, sideband +{last} {2112 + 24 * last}.0000 Hz"
      expect row(output, "  old    gear middle-gear") == "old {shown}"
      expect row(output, "  exact  gear middle-gear") == "exact {shown}"
    }
  })
}
