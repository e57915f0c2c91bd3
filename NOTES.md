# Notes

## Rules that must always hold
1. The speed ratios that I'm given are exact fractions, and no gear contact that I declared slips at those speeds.
2. I'm never given speeds for a train that's locked, or that has a shaft whose speed the input doesn't decide. A train that can turn, in just one way, is never called locked or undetermined.
3. Every part that fits a peak within my tolerance, harmonics and sidebands is named, and no other. Asking for more sidebands never drops a part.
4. A peak is reported as changed exactly when the two methods blame different parts, and as ambiguous exactly when a method blames several.
5. Both methods use the old module's bearing formulas, so only the speed ratios can make them disagree about a bearing whose races are on the old layout's shafts or the housing, sidebands included.
6. I get exactly the warnings that README.md's rules for slips and the check of tooth counts call for, and a warning never changes a speed, a label or the exit code.
7. The table of sidebands lists exactly the shown sidebands that count, for each fault and h that has one on both sides, whatever order my peaks are in.
8. In every report, each method that covers the shaft that I name with `--at` has it turning in the housing at exactly the speed that I gave. The exact method's frequencies are just those that I'd get by giving the input's exact speed, and naming the input changes nothing.

## Other rules
These are the ones that neither SPEC.md nor README.md gives.

### Files and options
- In both files, a line ends at LF, CR LF, CR or any other of Unicode's line breaks, and so does a comment.
- Decimal numbers may have an exponent, and have to be within a float's range. Counts have to fit in 64 bits.
- A train that's refused exits with 1, whatever `--at` names.
- For `--at`, `housing` itself stands still, and so does a planet that orbits without turning. The old method also stops a shaft after a stage whose ratio rounds to 0.0, and planets if ring / planet rounds to 1.0. That refusal says that leaving out the `old-layout` line uses the exact method alone.

### Trains
- All axes are parallel, so there are no bevel or worm gears.
- A gear that meshes with a planet, and isn't on the same carrier, is taken to share that carrier's axis. So there's one of it in that mesh, even if its shaft has copies.
- A mesh is refused if both gears are on one shaft or both are internal, if an internal gear has no more teeth than its mate, if the gears orbit on unrelated carriers, or if neither one's copies are a multiple of the other's. Any other train that can't be built is solved as declared, even if a gear both meshes with a carrier's rim and is its sun, or a bearing is between a planet and the housing.
- A shaft that the gears hold still is accepted even if nothing connects it to the input. A part that stands still fits no peak, and `label` doesn't mention it.
- An `old-layout` line is refused unless its gears have that layout, with the rotor as the input. So the generator's speed needs `--at`.
- Warnings go to standard output. Those on tooth counts are in the order of the ring's mesh line, and then the sun's.

### Frequencies
- A gear has a tooth fault for each of its meshes, and so none if it's in no mesh. With three separate planet shafts, the example's sun has one against each at 1.41 Hz, so its peak at 4.24 Hz is unidentified without `--harmonics 3`.
- A bearing `on A in B` is the same as one `on B in A`, by both methods.
- A cage's frequency is relative to the outer race, whichever race turns. So seen from its pin, the cage of a planet's bearing usually runs at the planet's speed less that.
- When the old module rounds a ratio, a tie goes up, so 85/20 is 4.3.
- By the old method, each of the layout's five shafts turns on its carrier at the rounded speed, in the direction that the exact method gives it. So a planet's speed in the housing combines the rotor's with its own. A bearing goes by the speed between its races, and if they turn opposite ways, their speeds add.
- C answers in floats, and each is taken to be a simple fraction within one part in 10^14 of it, as 9.066666666666666 is 136/15. For a real bearing or gearbox, that's the formula's exact value if its numerator times its denominator is under 10^13. Otherwise, as for most contact angles, a peak that close to the tolerance's limit can fall on either side.

### Labels and sidebands
- A frequency that's exactly at the tolerance's limit fits.
- If several of a fault's harmonics fit a peak, the nearest is printed. If its nearest sidebands tie, the k nearer 0 is printed, then the smaller h, then the negative k. A sideband's row goes where the fault's own row would, or just after that if both fit.
- A fault whose centre or spacing is 0 has no sidebands, and a sideband at 0 Hz or below fits nothing. Each method uses its own centres and spacings, for just the faults that it covers.
- For a bearing's sidebands, a shaft orbits if it's declared on another shaft than the housing, even if the gears hold that carrier still.
- The table of sidebands goes by method, then in that method's order of faults within an entry, then by h. It's printed even if there are no peaks.
