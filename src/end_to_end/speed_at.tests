// Giving the speed of another shaft than the input, with `--at`.
import server/scenarios { run_command, write_file }
import ../main { printed, turbine_with, with_tool }

test "--at has both methods turn that shaft at the given speed" with scenarios {
  with_tool(() => {
    expect run_command("frequencies turbine --rpm 1500 --at high") == printed("""
      part                               cause                        exact Hz    old Hz  old error
      shaft rotor                        rotation                       0.3068    0.3046     -0.72%
      shaft planets                      rotation                       0.7788    0.7615     -2.22%
      shaft low                          rotation                       1.7530    1.7361     -0.97%
      shaft middle                       rotation                       6.2500    6.2500      0.00%
      shaft high                         rotation                      25.0000   25.0000      0.00%
      mesh ring with planet              meshing                       30.3716   30.1535     -0.72%
      gear ring                          tooth against planet           0.9204    0.9137     -0.72%
      gear planet                        tooth against ring             0.7788    0.7615     -2.22%
      mesh planet with sun               meshing                       30.3716   30.1535     -0.72%
      gear planet                        tooth against sun              0.7788    0.7615     -2.22%
      gear sun                           tooth against planet           4.3388    4.2946     -1.02%
      mesh low-gear with middle-pinion   meshing                      143.7500  142.3611     -0.97%
      gear low-gear                      tooth against middle-pinion    1.7530    1.7361     -0.97%
      gear middle-pinion                 tooth against low-gear         6.2500    6.2500      0.00%
      mesh middle-gear with high-pinion  meshing                      550.0000  550.0000      0.00%
      gear middle-gear                   tooth against high-pinion      6.2500    6.2500      0.00%
      gear high-pinion                   tooth against middle-gear     25.0000   25.0000      0.00%
      bearing planet                     cage (FTF)                     0.3329    0.3255     -2.22%
      bearing planet                     roller (BSF)                   2.6282    2.5698     -2.22%
      bearing planet                     outer race (BPFO)              5.6594    5.5336     -2.22%
      bearing planet                     inner race (BPFI)              7.5795    7.4111     -2.22%
      bearing middle                     cage (FTF)                     2.7339    2.7339      0.00%
      bearing middle                     roller (BSF)                  24.0387   24.0387      0.00%
      bearing middle                     outer race (BPFO)             51.9433   51.9433      0.00%
      bearing middle                     inner race (BPFI)             66.8067   66.8067      0.00%
      bearing high                       cage (FTF)                    10.2419   10.2419      0.00%
      bearing high                       roller (BSF)                  66.9384   66.9384      0.00%
      bearing high                       outer race (BPFO)            143.3871  143.3871      0.00%
      bearing high                       inner race (BPFI)            206.6129  206.6129      0.00%
      """)
  })
}

test "label takes the speed at the generator" with scenarios {
  with_tool(() => {
    command = "label turbine - --rpm 1500 --at high --tolerance 0.1Hz"
    expect run_command(command, input: "550\n143.39\n30.37\n") == printed("""
      550 Hz: identified
        old    mesh middle-gear with high-pinion  meshing  550.0000 Hz
        exact  mesh middle-gear with high-pinion  meshing  550.0000 Hz

      143.39 Hz: identified
        old    bearing high  outer race (BPFO)  143.3871 Hz
        exact  bearing high  outer race (BPFO)  143.3871 Hz

      30.37 Hz: changed, ambiguous by the exact method
        old    nothing fits
        exact  mesh ring with planet  meshing  30.3716 Hz
        exact  mesh planet with sun   meshing  30.3716 Hz

      3 peaks: 1 changed, 1 ambiguous, 0 unidentified
      """)
  })
}

test "working back rounds nothing, so sidebands fit with no tolerance" with scenarios {
  with_tool(() => {
    command = "label turbine - --rpm 1500 --at high --tolerance 0Hz --sidebands 1"
    expect run_command(command, input: "525\n575\n143.75\n") == printed("""
      525 Hz: identified
        old    gear high-pinion  meshing with middle-gear, sideband -1  525.0000 Hz
        exact  gear high-pinion  meshing with middle-gear, sideband -1  525.0000 Hz

      575 Hz: identified
        old    gear high-pinion  meshing with middle-gear, sideband +1  575.0000 Hz
        exact  gear high-pinion  meshing with middle-gear, sideband +1  575.0000 Hz

      143.75 Hz: changed
        old    nothing fits
        exact  mesh low-gear with middle-pinion  meshing  143.7500 Hz

      Sidebands on both sides:
        old    gear high-pinion  meshing with middle-gear  -1 +1
        exact  gear high-pinion  meshing with middle-gear  -1 +1

      3 peaks: 1 changed, 0 ambiguous, 0 unidentified
      """)
  })
}

test "a planet's speed is taken as seen from the housing" with scenarios {
  with_tool(() => {
    write_file("t", turbine_with(""))
    expect run_command("frequencies t --rpm 30 --at planets") == printed("""
      part                               cause                        exact Hz    old Hz  old error
      shaft rotor                        rotation                       0.3250    0.3333      2.56%
      shaft planets                      rotation                       0.8250    0.8333      1.01%
      shaft low                          rotation                       1.8571    1.9000      2.31%
      shaft middle                       rotation                       6.6211    6.8400      3.31%
      shaft high                         rotation                      26.4845   27.3600      3.31%
      mesh ring with planet              meshing                       32.1750   33.0000      2.56%
      gear ring                          tooth against planet           0.9750    1.0000      2.56%
      gear planet                        tooth against ring             0.8250    0.8333      1.01%
      mesh planet with sun               meshing                       32.1750   33.0000      2.56%
      gear planet                        tooth against sun              0.8250    0.8333      1.01%
      gear sun                           tooth against planet           4.5964    4.7000      2.25%
      mesh low-gear with middle-pinion   meshing                      152.2857  155.8000      2.31%
      gear low-gear                      tooth against middle-pinion    1.8571    1.9000      2.31%
      gear middle-pinion                 tooth against low-gear         6.6211    6.8400      3.31%
      mesh middle-gear with high-pinion  meshing                      582.6584  601.9200      3.31%
      gear middle-gear                   tooth against high-pinion      6.6211    6.8400      3.31%
      gear high-pinion                   tooth against middle-gear     26.4845   27.3600      3.31%
      """)
  })
}

test "a shaft outside the old layout gives both methods one input speed" with scenarios {
  with_tool(() => {
    write_file("t", turbine_with("shaft pump\ngear pump on pump teeth 41\nmesh pump low-gear"))
    expect run_command("frequencies t --rpm 240 --at pump") == printed("""
      part                               cause                        exact Hz    old Hz  old error
      shaft rotor                        rotation                       0.3500    0.3500      0.00%
      shaft planets                      rotation                       0.8885    0.8750     -1.52%
      shaft low                          rotation                       2.0000    1.9950     -0.25%
      shaft middle                       rotation                       7.1304    7.1820      0.72%
      shaft high                         rotation                      28.5217   28.7280      0.72%
      shaft pump                         rotation                       4.0000
      mesh ring with planet              meshing                       34.6500   34.6500      0.00%
      gear ring                          tooth against planet           1.0500    1.0500      0.00%
      gear planet                        tooth against ring             0.8885    0.8750     -1.52%
      mesh planet with sun               meshing                       34.6500   34.6500      0.00%
      gear planet                        tooth against sun              0.8885    0.8750     -1.52%
      gear sun                           tooth against planet           4.9500    4.9350     -0.30%
      mesh low-gear with middle-pinion   meshing                      164.0000  163.5900     -0.25%
      gear low-gear                      tooth against middle-pinion    2.0000    1.9950     -0.25%
      gear middle-pinion                 tooth against low-gear         7.1304    7.1820      0.72%
      mesh middle-gear with high-pinion  meshing                      627.4783  632.0160      0.72%
      gear middle-gear                   tooth against high-pinion      7.1304    7.1820      0.72%
      gear high-pinion                   tooth against middle-gear     28.5217   28.7280      0.72%
      mesh pump with low-gear            meshing                      164.0000
      gear pump                          tooth against low-gear         4.0000
      gear low-gear                      tooth against pump             2.0000
      """)
  })
}

test "--at takes a shaft that turns backward, in any layout" with scenarios {
  with_tool(() => {
    expect run_command("frequencies differential --rpm 600 --at lay") == printed("""
      part                      cause                  exact Hz
      shaft rotor               rotation                 6.1702
      shaft planets             rotation                23.0173
      shaft annulus             rotation                 2.8972
      shaft lay                 rotation                10.0000
      shaft output              rotation                48.9166
      mesh ring with planet     meshing                897.6735
      gear ring                 tooth against planet    27.2022
      gear planet               tooth against ring      23.0173
      mesh planet with sun      meshing                897.6735
      gear planet               tooth against sun       23.0173
      gear sun                  tooth against planet   128.2391
      mesh drive with lay-in    meshing                290.0000
      gear drive                tooth against lay-in     6.1702
      gear lay-in               tooth against drive     10.0000
      mesh lay-out with return  meshing                310.0000
      gear lay-out              tooth against return    10.0000
      gear return               tooth against lay-out    2.8972
      bearing output            cage (FTF)              18.4344
      bearing output            roller (BSF)           152.5025
      bearing output            outer race (BPFO)      294.9499
      bearing output            inner race (BPFI)      388.9918

      The train has no old-layout line, so only the exact method applies.
      """)
  })
}

test "naming the input changes nothing" with scenarios {
  with_tool(() => {
    command = "label turbine - --rpm 18 --at rotor --tolerance 0.25%"
    expect run_command(command, input: "140.2\n29.7\n") == printed("""
      140.2 Hz: changed
        old    mesh low-gear with middle-pinion  meshing            140.2200 Hz
        exact  bearing high                      outer race (BPFO)  140.2165 Hz

      29.7 Hz: ambiguous by both methods
        old    mesh ring with planet  meshing  29.7000 Hz
        old    mesh planet with sun   meshing  29.7000 Hz
        exact  mesh ring with planet  meshing  29.7000 Hz
        exact  mesh planet with sun   meshing  29.7000 Hz

      2 peaks: 1 changed, 1 ambiguous, 0 unidentified
      """)

    listing = "frequencies {each("turbine", "differential")} --rpm 18.4"
    expect run_command("{listing} --at rotor") == run_command(listing)
  })
}
