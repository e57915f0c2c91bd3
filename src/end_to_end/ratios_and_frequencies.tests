// What `ratios` and `frequencies` print.
import server/scenarios { run_command, write_file }
import ../main { printed, row, sizes, turbine, turbine_with, whole_ratios_with, with_tool }

test "ratios prints exact fractions" with scenarios {
  with_tool(() => {
    expect run_command("ratios turbine") == printed("""
      shaft    seen from      ratio     about
      rotor    housing            1    1.0000
      planets  housing       -20/13   -1.5385
      planets  rotor         -33/13   -2.5385
      low      housing         40/7    5.7143
      middle   housing    -3280/161  -20.3727
      high     housing    13120/161   81.4907
      """)
  })
}

test "a redundant mesh is accepted, and so is a shaft that's held still" with scenarios {
  with_tool(() => {
    write_file(
      "t",
      """
        shaft a
        shaft b
        shaft held
        input a
        gear a1 on a teeth 82
        gear b1 on b teeth 23
        gear a2 on a teeth 164
        gear b2 on b teeth 46
        gear pawl on housing teeth 9
        gear wheel on held teeth 30
        mesh a1 b1
        mesh a2 b2
        mesh pawl wheel
        """,
    )
    expect run_command("ratios t") == printed("""
      shaft  seen from   ratio    about
      a      housing         1   1.0000
      b      housing    -82/23  -3.5652
      held   housing         0   0.0000
      """)
  })
}

test "frequencies sets the two methods side by side" with scenarios {
  with_tool(() => {
    output = run_command("frequencies turbine --rpm 18").stdout
    expect output.lines().size == 30
    expect row(output, "part") == "part cause exact Hz old Hz old error"
    expect row(output, "shaft high") == "shaft high rotation 24.4472 24.6240 0.72%"
    expect row(output, "gear sun") == "gear sun tooth against planet 4.2429 4.2300 -0.30%"
    expect row(output, "bearing high").lines()[2]
      == "bearing high outer race (BPFO) 140.2165 141.2306 0.72%"
  })
}

test "frequencies leaves out the old method where it doesn't apply" with scenarios {
  with_tool(() => {
    output = run_command("frequencies differential --rpm 18").stdout
    expect row(output, "shaft output") == "shaft output rotation 2.3784"
    expect output.ends_with(
      "\nThe train has no old-layout line, so only the exact method applies.\n"
    )

    write_file("t", "{turbine}shaft pump\ngear pump on pump teeth 11\nmesh high-pinion pump\n")
    expect row(run_command("frequencies t --rpm 18").stdout, "shaft pump")
      == "shaft pump rotation 48.8944"
  })
}

test "the old method rounds a tie up, so 85/20 is 4.3" with scenarios {
  with_tool(() => {
    write_file(
      "t",
      turbine_with("").replace("teeth 88", "teeth 85").replace("teeth 22", "teeth 20"),
    )
    expect run_command("frequencies t --rpm 60") == printed("""
      part                               cause                         exact Hz     old Hz  old error
      shaft rotor                        rotation                        1.0000     1.0000      0.00%
      shaft planets                      rotation                        2.5385     2.5000     -1.52%
      shaft low                          rotation                        5.7143     5.7000     -0.25%
      shaft middle                       rotation                       20.3727    20.5200      0.72%
      shaft high                         rotation                       86.5839    88.2360      1.91%
      mesh ring with planet              meshing                        99.0000    99.0000      0.00%
      gear ring                          tooth against planet            3.0000     3.0000      0.00%
      gear planet                        tooth against ring              2.5385     2.5000     -1.52%
      mesh planet with sun               meshing                        99.0000    99.0000      0.00%
      gear planet                        tooth against sun               2.5385     2.5000     -1.52%
      gear sun                           tooth against planet           14.1429    14.1000     -0.30%
      mesh low-gear with middle-pinion   meshing                       468.5714   467.4000     -0.25%
      gear low-gear                      tooth against middle-pinion     5.7143     5.7000     -0.25%
      gear middle-pinion                 tooth against low-gear         20.3727    20.5200      0.72%
      mesh middle-gear with high-pinion  meshing                      1731.6770  1744.2000      0.72%
      gear middle-gear                   tooth against high-pinion      20.3727    20.5200      0.72%
      gear high-pinion                   tooth against middle-gear      86.5839    88.2360      1.91%
      """)
  })
}

test "the old method has each bearing that's within its layout" with scenarios {
  with_tool(() => {
    write_file("t", turbine_with("""
      shaft pump
      gear pump-gear on pump teeth 41
      mesh low-gear pump-gear
      bearing tube on rotor in low {sizes}
      bearing counter on middle in low {sizes}
      bearing orbit on planets in housing {sizes}
      bearing pump on pump in low {sizes}
      """))
    expect run_command("frequencies t --rpm 60") == printed("""
      part                               cause                         exact Hz     old Hz  old error
      shaft rotor                        rotation                        1.0000     1.0000      0.00%
      shaft planets                      rotation                        2.5385     2.5000     -1.52%
      shaft low                          rotation                        5.7143     5.7000     -0.25%
      shaft middle                       rotation                       20.3727    20.5200      0.72%
      shaft high                         rotation                       81.4907    82.0800      0.72%
      shaft pump                         rotation                       11.4286
      mesh ring with planet              meshing                        99.0000    99.0000      0.00%
      gear ring                          tooth against planet            3.0000     3.0000      0.00%
      gear planet                        tooth against ring              2.5385     2.5000     -1.52%
      mesh planet with sun               meshing                        99.0000    99.0000      0.00%
      gear planet                        tooth against sun               2.5385     2.5000     -1.52%
      gear sun                           tooth against planet           14.1429    14.1000     -0.30%
      mesh low-gear with middle-pinion   meshing                       468.5714   467.4000     -0.25%
      gear low-gear                      tooth against middle-pinion     5.7143     5.7000     -0.25%
      gear middle-pinion                 tooth against low-gear         20.3727    20.5200      0.72%
      mesh middle-gear with high-pinion  meshing                      1792.7950  1805.7600      0.72%
      gear middle-gear                   tooth against high-pinion      20.3727    20.5200      0.72%
      gear high-pinion                   tooth against middle-gear      81.4907    82.0800      0.72%
      mesh low-gear with pump-gear       meshing                       468.5714
      gear low-gear                      tooth against pump-gear         5.7143
      gear pump-gear                     tooth against low-gear         11.4286
      bearing tube                       cage (FTF)                      2.0625     2.0563     -0.30%
      bearing tube                       roller (BSF)                   18.5625    18.5063     -0.30%
      bearing tube                       outer race (BPFO)              33.0000    32.9000     -0.30%
      bearing tube                       inner race (BPFI)              42.4286    42.3000     -0.30%
      bearing counter                    cage (FTF)                     11.4130    11.4713      0.51%
      bearing counter                    roller (BSF)                  102.7174   103.2413      0.51%
      bearing counter                    outer race (BPFO)             182.6087   183.5400      0.51%
      bearing counter                    inner race (BPFI)             234.7826   235.9800      0.51%
      bearing orbit                      cage (FTF)                      0.6731     0.6563     -2.50%
      bearing orbit                      roller (BSF)                    6.0577     5.9063     -2.50%
      bearing orbit                      outer race (BPFO)              10.7692    10.5000     -2.50%
      bearing orbit                      inner race (BPFI)              13.8462    13.5000     -2.50%
      bearing pump                       cage (FTF)                      7.5000
      bearing pump                       roller (BSF)                   67.5000
      bearing pump                       outer race (BPFO)             120.0000
      bearing pump                       inner race (BPFI)             154.2857
      """)
  })
}

test "the old error is left empty where the exact frequency is 0" with scenarios {
  with_tool(() => {
    // The second parallel stage undoes the first, but 0.7 x 1.5 isn't 1.
    write_file(
      "t",
      whole_ratios_with("bearing pilot on high in low {sizes}")
        .replace("middle teeth 20", "middle teeth 30")
        .replace("teeth 80", "teeth 20")
        .replace("teeth 88", "teeth 30")
        .replace("teeth 22", "teeth 20"),
    )
    expect run_command("frequencies t --rpm 60") == printed("""
      part                               cause                        exact Hz    old Hz  old error
      shaft rotor                        rotation                       1.0000    1.0000      0.00%
      shaft planets                      rotation                       2.5000    2.5000      0.00%
      shaft low                          rotation                       6.0000    6.0000      0.00%
      shaft middle                       rotation                       4.0000    4.2000      5.00%
      shaft high                         rotation                       6.0000    6.3000      5.00%
      mesh ring with planet              meshing                      100.0000  100.0000      0.00%
      gear ring                          tooth against planet           3.0000    3.0000      0.00%
      gear planet                        tooth against ring             2.5000    2.5000      0.00%
      mesh planet with sun               meshing                      100.0000  100.0000      0.00%
      gear planet                        tooth against sun              2.5000    2.5000      0.00%
      gear sun                           tooth against planet          15.0000   15.0000      0.00%
      mesh low-gear with middle-pinion   meshing                      120.0000  120.0000      0.00%
      gear low-gear                      tooth against middle-pinion    6.0000    6.0000      0.00%
      gear middle-pinion                 tooth against low-gear         4.0000    4.2000      5.00%
      mesh middle-gear with high-pinion  meshing                      120.0000  126.0000      5.00%
      gear middle-gear                   tooth against high-pinion      4.0000    4.2000      5.00%
      gear high-pinion                   tooth against middle-gear      6.0000    6.3000      5.00%
      bearing pilot                      cage (FTF)                     0.0000    0.1313
      bearing pilot                      roller (BSF)                   0.0000    1.1813
      bearing pilot                      outer race (BPFO)              0.0000    2.1000
      bearing pilot                      inner race (BPFI)              0.0000    2.7000
      """)
  })
}
