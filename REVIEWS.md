# Reviews

## 2027-01-07, at 0d27185: no bug found

### What I tried
- **`--at`:** 400 turbines with realistic tooth counts, at a tolerance of 0Hz, and 2,500 damaged copies of the example, with gears on the wrong shafts, scrambled `old-layout` lines and counts up to 2^63 - 1. None crashed. Every report had the named shaft at the given speed by both methods. The planets' speed was checked by hand, on the example.
- **Ratios:** 400 trains with stepped planets and two rings all matched the textbook formula.
- **Bearings:** 132 pairs of metric and inch sizes, at a tolerance of 0Hz. Eight of the 528 frequencies missed, all a roller's and all beyond the limit that NOTES.md gives. They're off by at most one part in 10^14, which can't hurt a measured peak.
- **Text and files:** odd spellings of numbers, names and options, other encodings, a train given twice, the example cut short at every byte, links, pipes, a report fed back in as peaks, and a full disk.
- **Size:** 10,000 peaks, 30 bearings, 100 harmonics and 20 sidebands took 8 s. A chain of 4,000 shafts took 2 s and 520 MB.

### For the owner to decide
Each of these follows README.md or NOTES.md, but could mislead a user. All exit with 0 and print no warning. The worst is first.

1. **A ring without the word `internal` gives plausible, wrong speeds.** Leave it off the ring in examples/differential.train, and the output's ratio is -5.9279 instead of 7.9279. The check of tooth counts sees no ring, so it says nothing. Only an `old-layout` line catches this. Should a planet that meshes with two suns of different sizes get a warning?
2. **A slip can stop most of the train, and `label` doesn't say so.** In examples/turbine.train, leave out the `old-layout` line and the planets' `on rotor`. Every shaft but the rotor then has a ratio of 0, and all five of the example's peaks are unidentified. A jammed pair of shafts that isn't connected to anything passes in the same way. You've confirmed that this isn't "locked". Should `label` name the shafts that stand still?
3. **Planets on fixed axes aren't checked for mistyped teeth.** With `shaft stars copies 3`, a turning ring of 99, stars of 39 and a sun of 12 typed for 21, there's no warning. The same slip in an orbiting stage gets one.
4. **More sidebands can take a row out of "Sidebands on both sides".** Label the peaks 58.2 and 71.44 on the example turbine, with `--rpm 18 --tolerance 2% --harmonics 2`. With `--sidebands 11`, the exact method lists the middle bearing's inner race at -1 +1. With 12, that row is gone, though both sidebands still fit, because 58.2 is nearer to sideband -12 of the second harmonic. Should the table count every sideband that fits?
5. **"Changed" can mean only that the old method doesn't know a part.** Add `shaft pump`, `gear pump on pump teeth 31` and `mesh middle-gear pump` to the example turbine. At `--rpm 18 --tolerance 1%`, 537.8 Hz is changed, though both methods still blame the high mesh, because the pump's mesh shares its frequency. The total doesn't tell these from the changes that rounding causes.

The open question in NOTES.md behaves as it says: `--at` exits with 2, and explains, if rounding stops the shaft. I reached it only with unrealistic teeth, such as a ring of 100 around a planet of 97.
