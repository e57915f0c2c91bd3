# Notes

## Open questions
- **What did the old module round, and for which layout?** SPEC.md doesn't say. Here it knows one planetary stage with a fixed ring, followed by two parallel stages, and it rounds each ratio to one decimal place, as a nameplate does. A tie goes up, so 85/20 is 4.3. It can't describe any other train, so such a train is labeled by the exact method alone.
- **Is a train locked if only a side branch can't move?** Here "locked" means that the input shaft can't turn. Another shaft that the gears hold still is accepted, with a ratio of 0, even if nothing connects it to the input. `label` doesn't mention it, and its parts fit no peak. Refusing it would catch a mistaken mesh, but also a shaft that's held on purpose.
- **What is the tolerance measured against?** Here it's a percentage of the measured peak, or a number of hertz. A frequency exactly at the limit fits.
- **Has an identification changed if the part is the same, and only the fault differs?** Here it hasn't, since the same part would be replaced. Both faults are still printed.
- **Should a cage's frequency depend on which race turns?** The old formula, which is kept, gives it relative to the outer race. A planet's bearing usually turns its outer race, so seen from the pin, its cage runs at the planet's speed less that. The other three bearing frequencies don't depend on it.
- **Should an old layout with copies of a main shaft be refused?** Here it is, since the old module can only count planets. Without its `old-layout` line, such a train is labeled by the exact method alone.
- **Should planets that are declared one by one be counted together?** Here only `copies` counts them. With three separate planet shafts, the example's sun has a tooth fault against each at 1.41 Hz, so its peak at 4.24 Hz is unidentified without `--harmonics 3`. Adding them up would assume that they're evenly spaced.
- **Should the old method cover a bearing between two of its shafts, such as `on low in rotor`?** Here it doesn't, since the old module gives no directions to work out their relative speed from. So a peak that fits one is changed, even if rounding changes no ratio. It could take the directions from the exact method.
- **Should a train that can't be built be refused?** Here it's solved as declared. So a sun of 12 teeth, typed for 21, gives wrong speeds with no warning, and a gear can both mesh with a carrier's rim and be its sun. Checking that ring = sun + 2 x planet would also refuse real gears with shifted profiles.
- **Can `--rpm` be the generator's speed?** Here the old layout needs the rotor as its input, as the old module does. With another input, only the exact method can be used.
- **Are bevel and worm gears needed?** Here all axes are taken to be parallel.

## Rules that must always hold
1. The speed ratios that I'm given are exact fractions, and no gear contact that I declared slips at those speeds.
2. I'm never given speeds for a train that's locked, or that has a shaft whose speed the input doesn't decide.
3. A train that can turn, in just one way, is never called locked or undetermined.
4. Every part that fits a peak within my tolerance is named, and no part that doesn't.
5. A peak is reported as changed exactly when the two methods blame different parts, and as ambiguous exactly when a method blames several.
6. Both methods use the old module's bearing formulas, so only the speed ratios can make them disagree about a bearing that both of them cover.

## Other rules
- The parts are shafts, gears, meshes and bearings. So some peaks are always ambiguous: a gear on a fixed axis has its tooth fault at its shaft's speed, and a planet's two meshes share a frequency.
- A gear that's in no mesh has no frequency.
- An orbiting shaft's rotation is measured against its carrier. Sidebands aren't looked for.
- A gear that meshes with a planet, and isn't on the same carrier, is taken to share that carrier's axis. So there's one of it in that mesh, even if its shaft has copies.
- A mesh is refused if both gears are on one shaft or both are internal, if an internal gear has no more teeth than its mate, if the gears orbit on unrelated carriers, or if neither one's copies are a multiple of the other's. Whether the gears would physically fit isn't checked further.
- An `old-layout` line whose gears don't have that layout is refused. The old method has no frequency for a part outside the layout, or for a bearing between two shafts of which neither carries the other, so a peak that fits one is changed.
- A bearing `on A in B` is the same as one `on B in A`, by both methods.
- If several harmonics of one frequency fit a peak, the nearest is printed. A part that stands still fits no peak.
- C answers in floats, and each is taken to be a simple fraction within one part in 10^14 of it, as 9.066666666666666 is 136/15. For a real bearing or gearbox, that's the formula's exact value if its numerator times its denominator is under 10^13. Otherwise, as for most contact angles, a peak that close to the tolerance's limit can fall on either side.
- In both files, a line ends at LF, CR LF, CR or any other of Unicode's line breaks, and so does a comment.
- Decimal numbers may have an exponent, and have to be within a float's range. Counts have to fit in 64 bits.
