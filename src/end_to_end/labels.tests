// The entries and verdicts of `label`, how it reads peaks, and `--harmonics`.
import server/scenarios { run_command, write_file }
import ../main {
  label_turbine, printed, row, sizes, turbine, turbine_peaks, whole_ratios_with, with_tool,
}

test "label reports the peaks that are changed or ambiguous" with scenarios {
  with_tool(() => {
    expect run_command("label turbine peaks --rpm 18 --tolerance 0.25%") == printed("""
      4.24 Hz: identified
        old    gear sun  tooth against planet  4.2300 Hz
        exact  gear sun  tooth against planet  4.2429 Hz

      65.4 Hz: changed, ambiguous by the exact method
        old    nothing fits
        exact  bearing middle  inner race (BPFI)  65.3295 Hz
        exact  bearing high    roller (BSF)       65.4582 Hz

      77 Hz: unidentified
        old    nothing fits
        exact  nothing fits

      140.2 Hz: changed
        old    mesh low-gear with middle-pinion  meshing            140.2200 Hz
        exact  bearing high                      outer race (BPFO)  140.2165 Hz

      537.8 Hz: changed
        old    nothing fits
        exact  mesh middle-gear with high-pinion  meshing  537.8385 Hz

      5 peaks: 3 changed, 1 ambiguous, 1 unidentified
      """)
  })
}

test "another layout is labeled by the exact method alone" with scenarios {
  with_tool(() => {
    command = "label differential - --rpm 18 --tolerance 0.05Hz --harmonics 2"
    expect run_command(command, input: "87.3") == printed("""
      87.3 Hz: ambiguous by the exact method
        exact  mesh ring with planet  2 x meshing  87.2910 Hz
        exact  mesh planet with sun   2 x meshing  87.2910 Hz

      1 peak: 1 ambiguous, 0 unidentified
      The train has no old-layout line, so only the exact method applies.
      """)
  })
}

test "a verdict says which method is ambiguous" with scenarios {
  with_tool(() => {
    expect label_turbine("29.7").stdout.lines()[0] == "29.7 Hz: ambiguous by both methods"
    expect label_turbine("24.624", "0Hz").stdout.lines()[0]
      == "24.624 Hz: changed, ambiguous by the old method"
  })
}

test "the report names every part that fits, however many there are" with scenarios {
  with_tool(() => {
    // The middle shaft has two gears, and each has its tooth fault at the shaft's speed.
    expect label_turbine("6.13") == printed("""
      6.13 Hz: ambiguous by both methods
        old    shaft middle        rotation                   6.1560 Hz
        old    gear middle-pinion  tooth against low-gear     6.1560 Hz
        old    gear middle-gear    tooth against high-pinion  6.1560 Hz
        exact  shaft middle        rotation                   6.1118 Hz
        exact  gear middle-pinion  tooth against low-gear     6.1118 Hz
        exact  gear middle-gear    tooth against high-pinion  6.1118 Hz

      1 peak: 0 changed, 1 ambiguous, 0 unidentified
      """)
  })
}

test "a peak isn't changed if the methods blame different faults of one part" with scenarios {
  with_tool(() => {
    write_file("t", turbine.replace("angle 12", "angle 88"))
    command = "label t - --rpm 18 --tolerance 0.25%"
    expect run_command(command, input: "58.3\n24.62\n") == printed("""
      58.3 Hz: identified
        old    bearing middle  outer race (BPFO)  58.2208 Hz
        exact  bearing middle  inner race (BPFI)  58.3214 Hz

      24.62 Hz: changed, ambiguous by the old method
        old    shaft high        rotation                   24.6240 Hz
        old    gear high-pinion  tooth against middle-gear  24.6240 Hz
        exact  nothing fits

      2 peaks: 1 changed, 1 ambiguous, 0 unidentified
      """)
  })
}

test "a bearing between two shafts isn't changed if no ratio is" with scenarios {
  with_tool(() => {
    write_file("t", whole_ratios_with("bearing tube on low in rotor {sizes}"))
    expect run_command("label t - --rpm 18 --tolerance 0.25%", input: "10.5\n") == printed("""
      10.5 Hz: identified
        old    bearing tube  outer race (BPFO)  10.5000 Hz
        exact  bearing tube  outer race (BPFO)  10.5000 Hz

      1 peak: 0 changed, 0 ambiguous, 0 unidentified
      """)
  })
}

test "rounding in C changes nothing at the edge of the tolerance" with scenarios {
  with_tool(() => {
    // Both methods put the ring's tooth at 0.9 Hz, which no float can hold.
    output = label_turbine("0.89\n0.91\n0.9100000000000000001", "0.01Hz").stdout
    expect output.ends_with("\n3 peaks: 0 changed, 0 ambiguous, 1 unidentified\n")
  })
}

test "a bearing at the edge of the tolerance is named" with scenarios {
  with_tool(() => {
    // Its outer race has the order 136/15, which is 2.72 Hz at this speed.
    write_file("t", "{turbine}bearing main on rotor rollers 20 diameter 28 pitch 300 angle 0\n")
    command = "label t - --rpm 18 --tolerance 0.05Hz"
    expect run_command(command, input: "2.67") == printed("""
      2.67 Hz: ambiguous by both methods
        old    bearing middle  cage (FTF)         2.6927 Hz
        old    bearing main    outer race (BPFO)  2.7200 Hz
        exact  bearing middle  cage (FTF)         2.6734 Hz
        exact  bearing main    outer race (BPFO)  2.7200 Hz

      1 peak: 0 changed, 1 ambiguous, 0 unidentified
      """)
    expect run_command(command, input: "2.77").stdout.contains("bearing main")
    beyond = run_command(command, input: "2.6699999999999999999\n2.7700000000000000001").stdout
    expect beyond.contains("2 peaks") and not beyond.contains("bearing main")
  })
}

test "peaks keep their order and their repeats, and there may be none" with scenarios {
  with_tool(() => {
    expect row(label_turbine("78\n7.7e1\n78").stdout, "7").lines()
      == ["78 Hz: unidentified", "7.7e1 Hz: unidentified", "78 Hz: unidentified"]
    expect label_turbine("# none\n") == printed("0 peaks: 0 changed, 0 ambiguous, 0 unidentified")
  })
}

test "a file of peaks can mix comments, line endings, exponents and repeats" with scenarios {
  with_tool(() => {
    write_file("site", "# mast 4\r0.91\r\n8.9e-1 # low side\n\n0.9100001\n0.91")
    expect run_command("label turbine site --rpm 18 --tolerance 0.01Hz") == printed("""
      0.91 Hz: identified
        old    gear ring  tooth against planet  0.9000 Hz
        exact  gear ring  tooth against planet  0.9000 Hz

      8.9e-1 Hz: identified
        old    gear ring  tooth against planet  0.9000 Hz
        exact  gear ring  tooth against planet  0.9000 Hz

      0.9100001 Hz: unidentified
        old    nothing fits
        exact  nothing fits

      0.91 Hz: identified
        old    gear ring  tooth against planet  0.9000 Hz
        exact  gear ring  tooth against planet  0.9000 Hz

      4 peaks: 0 changed, 0 ambiguous, 1 unidentified
      """)
  })
}

test "a comment ends with its line, when that ends in CR alone" with scenarios {
  with_tool(() => {
    expect label_turbine(turbine_peaks.replace("\n", "\r")) == label_turbine(turbine_peaks)

    write_file("t", "{turbine}# This locks it.\rmesh low-gear high-pinion\r")
    expect run_command("ratios t").stderr.contains("the train is locked")
  })
}

// At 600 rpm, the bearing's outer race is at 70 Hz and its inner race at 90 Hz.
const motor = "shaft motor\ninput motor\nbearing drive-end on motor {sizes}\n"

test "harmonics past the tenth are named, up to the limit" with scenarios {
  with_tool(() => {
    write_file("t", motor)
    command = "label t - --rpm 600 --tolerance 0.1Hz --harmonics 12"
    expect run_command(command, input: "840\n1080\n910\n") == printed("""
      840 Hz: identified
        exact  bearing drive-end  12 x outer race (BPFO)  840.0000 Hz

      1080 Hz: identified
        exact  bearing drive-end  12 x inner race (BPFI)  1080.0000 Hz

      910 Hz: unidentified
        exact  nothing fits

      3 peaks: 0 ambiguous, 1 unidentified
      The train has no old-layout line, so only the exact method applies.
      """)
  })
}

// The peaks are at the last harmonic of the fastest frequency, and at the one after that.
fn expect_harmonics_up_to(last: Int) {
  write_file("t", whole_ratios_with(""))
  command = "label t - --rpm 60 --tolerance 0Hz --harmonics {last}"
  (within, beyond) = (2112 * i128(last), 2112 * (i128(last) + 1))
  cause = if last == 1 { "meshing" } else { "{last} x meshing" }
  expect run_command(command, input: "{within}\n{beyond}") == printed("""
    {within} Hz: identified
      old    mesh middle-gear with high-pinion  {cause}  {within}.0000 Hz
      exact  mesh middle-gear with high-pinion  {cause}  {within}.0000 Hz

    {beyond} Hz: unidentified
      old    nothing fits
      exact  nothing fits

    2 peaks: 0 changed, 0 ambiguous, 1 unidentified
    """)
}

// This isn't the program's own type, which a limit could be slipped into.
type AnyHarmonic = Int where it >= 1

test "both methods try just the harmonics that are asked for" (last: AnyHarmonic) with scenarios {
  with_tool(() => expect_harmonics_up_to(last))
}

test "--harmonics can be as large as any count" with scenarios {
  with_tool(() => expect_harmonics_up_to(Int.max_value()))
}
