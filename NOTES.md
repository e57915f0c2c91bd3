# Notes

## Rules that must always hold
1. The speed ratios that I'm given are exact fractions, and no gear contact that I declared slips at those speeds.
2. I'm never given speeds for a train that's locked, or that has a shaft whose speed the input doesn't decide.
3. A train that can turn, in just one way, is never called locked or undetermined.
4. Every part that fits a peak within my tolerance, harmonics and sidebands is named, and no other. Asking for more sidebands never drops a part.
5. A peak is reported as changed exactly when the two methods blame different parts, and as ambiguous exactly when a method blames several.
6. Both methods use the old module's bearing formulas, so only the speed ratios can make them disagree about a bearing whose races are on the old layout's shafts or the housing, sidebands included.
7. I get exactly the warnings that README.md's rules for slips and the check of tooth counts call for, and a warning never changes a speed, a label or the exit code.
8. The table of sidebands lists exactly the shown sidebands that count, for each fault and h that has one on both sides, whatever order my peaks are in.
9. In every report, each method that covers the shaft that I name with `--at` has it turning in the housing at exactly the speed that I gave.
10. With `--at`, the exact method's frequencies are just those that I'd get by giving the input's exact speed.
11. Naming the input with `--at` changes nothing.

## Other rules
- All axes are parallel, so there are no bevel or worm gears.
- A train is locked if its input shaft can't turn. Another shaft that the gears hold still is accepted, with a ratio of 0, even if nothing connects it to the input. `label` doesn't mention it.
- `--at` exits with 2 and prints no report if its shaft doesn't turn in the housing, since no speed of the input could give it mine. That includes `housing` itself, and a planet that orbits without turning.
- `--at` also exits with 2 for a shaft that only the old method's rounding stops, and says that leaving out the `old-layout` line uses the exact method alone. That happens after a stage whose ratio rounds to 0.0, and to planets if ring / planet rounds to 1.0.
- A train that's refused exits with 1, whatever `--at` names.
- A train that can't be built is solved as declared, even if a gear both meshes with a carrier's rim and is its sun, or a bearing is between a planet and the housing.
- Each gear on an orbiting shaft is checked against each pair of a ring (internal) and a sun (external) that mesh with that same gear and share its carrier's axis. A pair gets a warning if the ring's teeth differ from sun + 2 x planet by more than 4, either way.
- The warnings follow any of the three reports on standard output, after one empty line. Those on tooth counts are in the order of the ring's mesh line, and then the sun's.
- Only `copies` counts planets together. With three separate planet shafts, the example's sun has a tooth fault against each at 1.41 Hz, so its peak at 4.24 Hz is unidentified without `--harmonics 3`.
- The parts are shafts, gears, meshes and bearings. So some peaks are always ambiguous: a gear on a fixed axis has its tooth fault at its shaft's speed, and a planet's two meshes share a frequency.
- A gear that's in no mesh has no frequency.
- An orbiting shaft's rotation is measured against its carrier.
- A gear that meshes with a planet, and isn't on the same carrier, is taken to share that carrier's axis. So there's one of it in that mesh, even if its shaft has copies.
- A mesh is refused if both gears are on one shaft or both are internal, if an internal gear has no more teeth than its mate, if the gears orbit on unrelated carriers, or if neither one's copies are a multiple of the other's. No mesh is refused for any other misfit.
- The old module knows one planetary stage with a fixed ring, followed by two parallel stages. It rounds each ratio to one decimal place, and a tie goes up, so 85/20 is 4.3. Any other train is labeled by the exact method alone.
- The old layout needs the rotor as its input, so the generator's speed needs `--at`. Of its shafts, only the planets can have copies.
- An `old-layout` line whose gears don't have that layout is refused. The old method has no frequency for a part outside the layout, or for a bearing with a race on a shaft outside it, so a peak that fits one is changed.
- By the old method, each of the layout's five shafts turns on its carrier at the rounded speed, in the direction that the exact method gives it. So a planet's speed in the housing combines the rotor's with its own. A bearing goes by the speed between its races, and if they turn opposite ways, their speeds add.
- Where an exact frequency is 0, `frequencies` prints the old one and leaves "old error" empty.
- A bearing `on A in B` is the same as one `on B in A`, by both methods.
- A cage's frequency is relative to the outer race, whichever race turns. So seen from its pin, the cage of a planet's bearing usually runs at the planet's speed less that.
- The tolerance is a percentage of the measured peak, or a number of hertz. A frequency exactly at the limit fits.
- A peak hasn't changed if both methods blame the same part, and only the fault differs. Both faults are printed.
- If several harmonics of one frequency fit a peak, the nearest is printed. A part that stands still fits no peak.
- A fault whose centre or spacing is 0 has no sidebands, and a sideband at 0 Hz or below fits nothing. Each method uses its own centres and spacings, for just the faults that it covers.
- For a bearing's sidebands, a shaft orbits if it's declared on another shaft than the housing, even if the gears hold that carrier still.
- If several of a fault's sidebands fit a peak, the nearest is printed. A tie goes to the k nearer 0, then the smaller h, then the negative k. Its row goes where the fault's own row would, or just after that if both fit.
- Only a printed sideband can count in the table of sidebands. So asking for more can take a row out of that table, if a peak then has a nearer sideband of the same fault.
- That table's rows go by method, then in that method's order of faults within an entry, then by h. With `--sidebands` above 0 it's always printed, even if there are no peaks.
- C answers in floats, and each is taken to be a simple fraction within one part in 10^14 of it, as 9.066666666666666 is 136/15. For a real bearing or gearbox, that's the formula's exact value if its numerator times its denominator is under 10^13. Otherwise, as for most contact angles, a peak that close to the tolerance's limit can fall on either side.
- In both files, a line ends at LF, CR LF, CR or any other of Unicode's line breaks, and so does a comment.
- Decimal numbers may have an exponent, and have to be within a float's range. Counts have to fit in 64 bits.
