# gearfreq

gearfreq helps wind turbine engineers tell which part of a gearbox is worn, from the frequencies at which it vibrates. You describe the gear train in one file and list the measured peaks in another, and it names the shafts, gears, meshes and bearings that fit each peak.

It does that by two methods, and reports where they disagree:
- The **exact method** works out each shaft's speed as an exact fraction from the tooth counts. It handles any train that you declare, including gears that orbit others.
- The **old method** uses the older C module in legacy/, which rounds each ratio to one decimal place. It knows one layout: a planetary stage with a fixed ring, followed by two parallel stages.

Both use the C module's formulas for bearings.

## Labeling peaks
Build the program with `stet release -o out/gearfreq`, which needs a C compiler, and keep the folder out/ together. This command then labels five peaks from the example turbine:

    out/gearfreq label examples/turbine.train examples/turbine.peaks --rpm 18 --tolerance 0.25%

That prints:

    4.24 Hz: identified
      old    gear sun  tooth against planet  4.2300 Hz
      exact  gear sun  tooth against planet  4.2429 Hz

    65.4 Hz: changed, ambiguous by the exact method
      old    nothing fits
      exact  bearing middle  inner race (BPFI)  65.3295 Hz
      exact  bearing high    roller (BSF)       65.4582 Hz

    77 Hz: unidentified
      old    nothing fits
      exact  nothing fits

    140.2 Hz: changed
      old    mesh low-gear with middle-pinion  meshing            140.2200 Hz
      exact  bearing high                      outer race (BPFO)  140.2165 Hz

    537.8 Hz: changed
      old    nothing fits
      exact  mesh middle-gear with high-pinion  meshing  537.8385 Hz

    5 peaks: 3 changed, 1 ambiguous, 1 unidentified

Each peak has an entry, which begins with its verdict. Each row below that gives a method, a part that it blames, the cause and the frequency that the method expects. At 140.2 Hz, for instance, the old method blames a mesh, while the exact one blames a bearing.

| Verdict | Meaning |
|-|-|
| identified | Just one part fits, and the methods agree on which. They may still name different faults of that part. |
| changed | One method blames a part that the other doesn't, even if the other blames nothing. |
| ambiguous | More than one part fits, by the old method, the exact method or both, as the verdict says. A peak can be both changed and ambiguous. |
| unidentified | No part fits by either method. |

Some peaks are always ambiguous. A gear on a fixed axis has its tooth fault at its shaft's speed, and a planet's two meshes share a frequency.

The old method has no frequency for a part outside its layout, or for a bearing with a race on a shaft outside it, so a peak that fits one is changed. If the train has no `old-layout` line, only the exact method is used, and no peak is changed.

The peaks file has one frequency in Hz on each line, and `-` in its place reads standard input. These options say what fits:
- `--rpm` is the speed of the input shaft, or of the one that `--at SHAFT` names, as below.
- `--tolerance` is a percentage of the peak, such as `0.25%`, or a width on each side, such as `0.1Hz`.
- `--harmonics N` also tries each frequency's multiples, up to N times it.
- `--sidebands N` also tries up to N sidebands on each side of a centre, as below. N is from 0, the default, to 20.

### The speed at another shaft
If the tachometer isn't on the input, name its shaft with `--at`, in `frequencies` or `label`.

    echo 550 | out/gearfreq label examples/turbine.train - --rpm 1500 --at high --tolerance 0.1Hz

That prints:

    550 Hz: identified
      old    mesh middle-gear with high-pinion  meshing  550.0000 Hz
      exact  mesh middle-gear with high-pinion  meshing  550.0000 Hz

    1 peak: 0 changed, 0 ambiguous, 0 unidentified

- `--rpm` is then that shaft's speed as seen from the housing, whichever way it turns. A planet's rotation is still reported against its carrier, so that row won't show the speed that you gave.
- The exact method works back to the input's speed by the exact ratio. The old method uses its own rounded one, here 82.08, so the two can differ on the rotor's speed. If the shaft is outside the old layout, the old method takes the input's speed from the exact method.
- It exits with 2, and prints no report, if the train has no such shaft, or if that stands still in the housing by either method.

### Sidebands
A worn gear puts peaks on each side of its meshing frequency, and their spacing tells which gear it is.

    printf '513.39\n562.29\n' | out/gearfreq label examples/turbine.train - --rpm 18 --tolerance 0.1% --sidebands 1

That prints:

    513.39 Hz: changed
      old    nothing fits
      exact  gear high-pinion  meshing with middle-gear, sideband -1  513.3913 Hz

    562.29 Hz: changed
      old    nothing fits
      exact  gear high-pinion  meshing with middle-gear, sideband +1  562.2857 Hz

    Sidebands on both sides:
      old    none
      exact  gear high-pinion  meshing with middle-gear  -1 +1

    2 peaks: 2 changed, 0 ambiguous, 0 unidentified

A sideband is at h x centre + k x spacing, for h from 1 to `--harmonics`, and k from -N to N, except 0. It blames the gear or the bearing, never the mesh, and an entry shows each fault's nearest.

| Fault | Centre | Spacing |
|-|-|-|
| A gear's tooth, in each of its meshes | That mesh's meshing frequency | The tooth fault's frequency |
| A bearing's inner race | Its own frequency | The speed between the races |
| A bearing's roller | Its own frequency | The cage's frequency |

A bearing's inner race is assumed to be the one that turns, unless either race is on an orbiting shaft. Then it's assumed to be the outer race, which has sidebands in place of the inner, and the roller's spacing is the speed between the races less the cage's frequency.

**More sidebands bring more chance fits, so they need a tight tolerance.** One sideband alone can fit by chance. So the table after the entries lists each fault and h for which both a negative k and a positive k count. A sideband counts if an entry shows it, and that peak is nearer to it than to its own centre, h x centre, by that method. A tie doesn't count. Asking for more sidebands can take a row out of the table, if a peak then has a nearer sideband of the same fault.

## Listing ratios and frequencies
`ratios` prints how many times each shaft turns for one turn of the input, as an exact fraction and as a decimal. A negative ratio means that it turns the other way. A shaft that orbits gets a second row, as seen from its carrier.

    out/gearfreq ratios examples/turbine.train

That prints:

    shaft    seen from      ratio     about
    rotor    housing            1    1.0000
    planets  housing       -20/13   -1.5385
    planets  rotor         -33/13   -2.5385
    low      housing         40/7    5.7143
    middle   housing    -3280/161  -20.3727
    high     housing    13120/161   81.4907

`frequencies` prints each frequency at which a worn part would vibrate. Where the old method has one too, it gives that and its error. An orbiting shaft's rotation is measured against its carrier.

    out/gearfreq frequencies examples/turbine.train --rpm 18 | head -4

That prints:

    part                               cause                        exact Hz    old Hz  old error
    shaft rotor                        rotation                       0.3000    0.3000      0.00%
    shaft planets                      rotation                       0.7615    0.7500     -1.52%
    shaft low                          rotation                       1.7143    1.7100     -0.25%

## Exit codes
| Code | Meaning |
|-|-|
| 0 | The report was printed, with or without warnings. |
| 1 | The train or a peak was refused. That includes a train that's locked, or that has a shaft whose speed the input doesn't decide. |
| 2 | An option was wrong, a file couldn't be read, or the C module couldn't start, as when part of out/ is missing. |
| 3 | The report couldn't be written. |
| 101 | The C module's process was killed during the run. There's a message, and no report. |
| 141 | The report's reader closed the pipe. |

## Declaring a train
Write one statement on each line, and declare a name before you use it. `#` begins a comment, in the peaks file too. examples/ has two whole trains.

| Statement | Meaning |
|-|-|
| `shaft NAME [on CARRIER] [copies N]` | A shaft. With `on`, it orbits on another. `copies 3` means three identical planets, and only planets that are declared this way are counted together. The shaft `housing` always exists, and never turns. |
| `input SHAFT` | The shaft that ratios refer to. Without `--at`, so does `--rpm`. |
| `gear NAME on SHAFT teeth N [internal]` | A gear. Put a fixed ring on `housing`. |
| `mesh GEAR GEAR` | Two gears in contact. |
| `bearing NAME on SHAFT [in SHAFT] rollers N diameter D pitch D angle A` | A bearing between a shaft and its carrier or the housing, or else the shaft after `in`. The roller and pitch diameters are in any one unit, and the contact angle is in degrees. |
| `old-layout RING PLANET SUN GEAR PINION GEAR PINION` | The gears of the old module's planetary stage and two parallel stages, from the rotor on. Only its planets can have copies. Without this line, only the exact method is used. |

### Mistyped tooth counts
A planetary stage's ring should have about as many teeth as its sun and two planets. If it's more than 4 out, either way, the train is still solved as declared, since real gears have shifted profiles. But each report then ends with an empty line, and a line like this for each such pair of a ring and a sun:

    Check the tooth counts: ring has 99, but sun + 2 x planet is 90.

This one rule can't catch every slip. It needs a ring and a sun that mesh with the same orbiting gear, and share its carrier's axis. So it misses a slip in stepped planets, in planets that mesh with each other, in planets on fixed axes, or in parallel stages. A count that's only a tooth or two out can pass it too.

### Other slips
A train with one of these slips is also solved as declared. Their warnings follow any on tooth counts, after the same empty line, and in the order below. Within each kind, a part gets one line at most, in the order that the parts were declared. Rings and suns are as above. These rules are simple, so a train with no warning can still be wrong.

**A ring without `internal`.** A sun gets a warning if it has over 4 teeth more than another sun of the same orbiting gear. That misses a ring whose planets are stepped, on fixed axes or have no sun, and an internal gear in a parallel stage.

    Check gear ring: it's too large for a second sun, so it may be internal.

**A mesh with the wrong gear.** A gear gets a warning if it's in no mesh. That misses the slip if the right gear is also in another mesh, or if two gears were swapped.

    Check gear low-gear: it's in no mesh.

**Planets without `copies`.** An orbiting shaft gets a warning if it has just one copy, even by `copies 1`, and one of its gears meshes with both a ring and a sun. So planets that are declared as separate shafts each get one. That misses a wrong number above 1, stepped planets, pairs in which one planet meshes with the ring and the other with the sun, and planets on fixed axes.

    Check shaft planets: without copies, only one planet is counted.

**Too many rollers.** A bearing gets a warning if rollers x diameter is more than pi x pitch, to a float's precision. That leaves no room for a cage, and misses too few rollers, any wrong size that still fits, and a bearing on the wrong shaft.

    Check bearing high: its rollers don't fit around it.

## What's proved
These statements hold for every input, whenever the program gives an answer. The proofs begin once the files and options have been parsed, and they take the C module's answers as given.

### Speeds
- **No gear slips.** The ratios are exact fractions that satisfy every mesh, with the input turning and the housing still.
- **Each mesh is worked out from the right shaft,** which is the only one that carries both gears, or carries one around the other.
- **A train is called locked exactly when its input can't turn.** Any other shaft that's jammed just has a ratio of 0.
- **Any other train is refused exactly when some shaft can turn with the input held,** and just those shafts are named.

### Frequencies
- **The exact method gives each part all of its frequencies, and no others.**
  - A shaft has its rotation, and a mesh has its meshing frequency, which is the same from either gear.
  - Each gear in a mesh has a tooth fault, which counts every copy of its mate that it strikes.
  - A bearing has the C module's four frequencies, at the speed between its races.
  - Just the faults under "Sidebands" have sidebands, with those centres and spacings.
- **The old method covers every bearing whose races are on its five shafts or the housing,** by the same formulas and rules for sidebands. A bearing that holds a shaft in its carrier goes by the old method's speed for that shaft.
- **If rounding changes none of those five ratios, both methods agree about those bearings,** sidebands included.

### `--rpm` and `--at`
- **The exact method turns the shaft that `--at` names at exactly the given speed.** Only one speed of the input does that, and all of the method's frequencies go by it. `--rpm` is divided by exactly 60.
- **So does the old method, by its own ratios.** For a shaft outside its layout, it takes the input's speed from the exact method.
- **Naming the input changes nothing.**
- **`--at` is refused only if it names no shaft, or one that stands still** in the housing by either method.

### Labels
- **`label` uses your train, peaks and options just as they were parsed,** with none capped or dropped. It skips the old method only if there's no `old-layout` line.
- **Each peak gets one entry, in order, which names every part that fits and no other,** beside the method that blames it. That covers every harmonic and sideband that you ask for, and the comparison with the tolerance doesn't round.
- **Asking for more sidebands never drops a part.**
- **A peak is called changed, ambiguous or unidentified exactly as the table of verdicts says,** and the peaks of each kind are counted rightly.
- **The table of sidebands lists exactly the shown sidebands that count,** for each fault and h that has one on both sides, whatever order the peaks are in. It follows the entries just when `--sidebands` is above 0.

### Warnings and output
- **A ring and a sun get a warning on tooth counts exactly when they're more than 4 teeth out,** if they mesh with the same orbiting gear, on its carrier's axis. No other gears get one.
- **Exactly the suns that are too large, the gears in no mesh and the planets without copies get their warnings,** by the rules under "Other slips".
- **A bearing gets a warning exactly when its rollers don't fit,** to within one part in 10^12, if its two diameters are between 10^-9 and 10^9.
- **The warnings go by kind, in the order above, and there are no others.** In each kind under "Other slips", a part comes once at most, in the order that they were declared.
- **Each report is printed whole, and then its warnings.** Once the files and any `--at` have been accepted, the exit code is 0 unless printing fails or the program crashes.

## What's only tested
Nothing in this list is proved.
- **Reading the files and options** is tested, including that every line is read, that names aren't repeated, that the `old-layout` line is checked, and that `--harmonics` takes any 64-bit count and `--sidebands` just 0 to 20.
- **The C module** is tested, including how it rounds a tie. So is turning its floats into fractions, whose limit is in NOTES.md.
- **The rest of the old method** is tested. That covers which rounded ratio each shaft gets, the speed between two shafts when a ratio is rounded, the frequencies and sidebands of meshes and gears, and that it has no others.
- **Agreement on parts other than bearings,** when rounding changes no ratio, is tested. It needs C's answers to be simple enough to recover from a float, as they are for any real tooth counts.
- **The rest of the reports' text** is tested. That covers all of `ratios` and `frequencies`, the printed numbers and totals, lowest terms, the columns, and the wording of causes, the table of sidebands, warnings and refusals.
- **Some choices and orders** are tested: which of a fault's fitting sidebands is shown, the order of an entry's rows, and that the warnings on tooth counts are in order and not repeated.
- **The warning on rollers** is tested for diameters beyond the range that's proved.
- **That the program answers without crashing** is tested on damaged trains, 1,000 shafts, 40,000 warnings, 100,000 peaks, and 10,000 peaks with the most harmonics and sidebands. Memory grows with the square of the number of shafts, and is about 500 MB for 4,000.

The tests in src/end_to_end/ run whole commands. test/model.py also compares every cell of the three reports with a separate model's, on 500 generated trains. They include planets that carry planets, locked and undetermined trains, every kind of slip that gets a warning, and old layouts with extra parts. Each train that can be solved is run with `--at` at every shaft.

Two things are checked on every call as the program runs: that reducing a fraction leaves no remainder, and that C's answers are finite and not negative. The C code runs in a sandbox.
