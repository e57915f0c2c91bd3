# Reviews

The owner has since decided every question below. The first review's gap 1, and the second's gaps 2, 4 and 5 and the rollers in its gap 3, now have rules in README.md. The other answers stand.

## 2027-01-07, at 0d27185: no bug found

### What I tried
- **`--at`:** 400 turbines with realistic tooth counts, at a tolerance of 0Hz, and 2,500 damaged copies of the example, with gears on the wrong shafts, scrambled `old-layout` lines and counts up to 2^63 - 1. None crashed. Every report had the named shaft at the given speed by both methods. The planets' speed was checked by hand, on the example.
- **Ratios:** 400 trains with stepped planets and two rings all matched the textbook formula.
- **Bearings:** 132 pairs of metric and inch sizes, at a tolerance of 0Hz. Eight of the 528 frequencies missed, all a roller's and all beyond the limit that NOTES.md gives. They're off by at most one part in 10^14, which can't hurt a measured peak.
- **Text and files:** odd spellings of numbers, names and options, other encodings, a train given twice, the example cut short at every byte, links, pipes, a report fed back in as peaks, and a full disk.
- **Size:** 10,000 peaks, 30 bearings, 100 harmonics and 20 sidebands took 8 s. A chain of 4,000 shafts took 2 s and 520 MB.

### For the owner to decide
Each of these follows README.md or NOTES.md, but could mislead a user. All exit with 0 and print no warning. The worst is first.

1. **A ring without the word `internal` gives plausible, wrong speeds.** Leave it off the ring in examples/differential.train, and the output's ratio is -5.9279 instead of 7.9279. The check of tooth counts sees no ring, so it says nothing. Only an `old-layout` line catches this. Should a planet that meshes with two suns of different sizes get a warning?
2. **A slip can stop most of the train, and `label` doesn't say so.** In examples/turbine.train, leave out the `old-layout` line and the planets' `on rotor`. Every shaft but the rotor then has a ratio of 0, and all five of the example's peaks are unidentified. A jammed pair of shafts that isn't connected to anything passes in the same way. You've confirmed that this isn't "locked". Should `label` name the shafts that stand still?
3. **Planets on fixed axes aren't checked for mistyped teeth.** With `shaft stars copies 3`, a turning ring of 99, stars of 39 and a sun of 12 typed for 21, there's no warning. The same slip in an orbiting stage gets one.
4. **More sidebands can take a row out of "Sidebands on both sides".** Label the peaks 58.2 and 71.44 on the example turbine, with `--rpm 18 --tolerance 2% --harmonics 2`. With `--sidebands 11`, the exact method lists the middle bearing's inner race at -1 +1. With 12, that row is gone, though both sidebands still fit, because 58.2 is nearer to sideband -12 of the second harmonic. Should the table count every sideband that fits?
5. **"Changed" can mean only that the old method doesn't know a part.** Add `shaft pump`, `gear pump on pump teeth 31` and `mesh middle-gear pump` to the example turbine. At `--rpm 18 --tolerance 1%`, 537.8 Hz is changed, though both methods still blame the high mesh, because the pump's mesh shares its frequency. The total doesn't tell these from the changes that rounding causes.

The open question in NOTES.md behaves as it says: `--at` exits with 2, and explains, if rounding stops the shaft. I reached it only with unrealistic teeth, such as a ring of 100 around a planet of 97.

## 2027-01-07, at dadf56f: no bug found in a second review

### What I tried
- **The release build:** test/model.py with four new seeds, which is 2,000 new trains. Every cell matched.
- **Other layouts:** 600 Ravigneaux, Simpson, Wolfrom, cycloidal, Ferguson's paradox and four-way split trains, each driven from several shafts, with its meshes shuffled. The ratios matched the textbook formulas, none got a false warning, and just those driven from a shaft that can't turn were called locked.
- **The C module's sandbox:** its folder missing, its library cut short, too few file descriptors, and its process killed during a run. Each gave a message and no report, and exited with 2, or with 101 when killed. Pausing both processes for 35 s changed nothing.
- **Ways of running it:** through a link, from a moved folder, with no environment, with closed streams, with a slow writer or reader, and 100 runs at once. Each gave the same report or an error. If `--rpm` is given twice, the last one counts.
- **Names and size:** names in other scripts, and names that are keywords, all worked. A million peaks took 5 s, and `frequencies` took 3 s on 8,000 bearings.

### For the owner to decide
These are in addition to the five above. Each follows README.md or NOTES.md, exits with 0 and prints no warning. They use examples/turbine.train with `--rpm 18`, and a tolerance of 0.25% unless another is given. The worst is first.

1. **A sun that's one tooth out can put the blame on a sound part.** Type 20 for the sun's 21. The high shaft's peak, 24.4472 Hz, is then blamed on the middle bearing's roller alone. The count is within the 4 teeth that are allowed. But three planets can only be evenly spaced if ring + sun is a multiple of 3, and 119 isn't. Should that get a warning too?
2. **"Sidebands on both sides" can list a gear when no peak is a sideband.** Label 281.1 and 281.2 with `--tolerance 1% --harmonics 2 --sidebands 1`. Both are within 0.06 Hz of a mesh's second harmonic, as two readings of one peak would be. Yet the table lists low-gear at -1 +1, whose sidebands are 1.7 Hz away. README.md advises a tight tolerance, but offers this table as the guard against chance fits. Should a peak count there if it's nearer to the centre than to the sideband?
3. **A bearing that can't exist is accepted.** Type `rollers 41` for the high bearing's 14, though only 17 would fit around it. At a tolerance of 0.5%, its outer race's peak, 140.2 Hz, goes from changed and ambiguous to "identified", as a mesh. `bearing planet on planets in housing` is accepted too, though the planets orbit, and its frequencies are 39% too low. Should these get a warning?
4. **A mesh with the wrong gear can give plausible speeds.** Leave out the `old-layout` line, and type `mesh planet middle-pinion` for `mesh low-gear middle-pinion`. The pinion is taken for a second sun, and the high shaft's ratio is -21.2174 instead of 81.4907. Should a gear that's in no mesh, as low-gear now is, get a warning?
5. **Leaving out `copies 3` hides the sun's and the ring's faults.** Their peaks, 4.24 and 0.9 Hz, are then unidentified by both methods. Should a stage with only one planet get a warning?
6. **A planet bearing's cage isn't found at its speed against the pin.** That's 0.436 Hz, which is unidentified even with `--harmonics 10`, though it's the spacing of that bearing's roller sidebands. Only 0.3255 Hz, against the outer race, is tried. Should both be?
7. **A change of race isn't counted as a change.** Give the middle bearing `angle 88`. At 58.3 Hz the old method blames its outer race and the exact one its inner race. Both rows are printed, but the verdict is "identified", and the total says 0 changed. The unaltered example has no such peak below 700 Hz, at up to 5 harmonics, so this seems rare.
