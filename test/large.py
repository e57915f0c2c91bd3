#!/usr/bin/env python3
"""Runs each command on far more than a real gearbox has, and checks the ratios with Python's."""
import os
import random
import subprocess
from fractions import Fraction
from pathlib import Path

STAGES = 500
RINGS = 200
PEAKS = 100_000
SIDEBAND_PEAKS = 10_000


def run(*arguments):
    command = [os.environ["PROGRAM"], *arguments]
    return subprocess.run(command, check=True, capture_output=True, text=True).stdout.splitlines()


# A chain of planetary stages, in which each sun is the next stage's carrier.
random.seed(1)
declarations, meshes, expected = ["shaft s0", "input s0"], [], [Fraction(1)]
for i in range(STAGES):
    sun, planet = random.randint(17, 60), random.randint(17, 60)
    ring = sun + 2 * planet
    declarations += [
        f"shaft p{i} on s{i} copies 3",
        f"shaft s{i + 1}",
        f"gear ring{i} on housing teeth {ring} internal",
        f"gear planet{i} on p{i} teeth {planet}",
        f"gear sun{i} on s{i + 1} teeth {sun}",
        f"bearing b{i} on p{i} rollers 9 diameter 8 pitch 39 angle 0",
    ]
    meshes += [f"mesh ring{i} planet{i}", f"mesh planet{i} sun{i}"]
    expected.append(expected[-1] * (1 + Fraction(ring, sun)))
random.shuffle(meshes)
Path("chain").write_text("\n".join(declarations + meshes))

rows = [line.split() for line in run("ratios", "chain")[1:]]
assert [row[2] for row in rows if row[0].startswith("s")] == [str(ratio) for ratio in expected]

# Each stage has two shafts, two meshes with three signals each, and a bearing with four.
listed = run("frequencies", "chain", "--rpm", "18")
assert listed.index("") == 2 + 12 * STAGES

# From the far end, the input's speed is worked back through every stage.
listed = run("frequencies", "chain", "--rpm", "6e300", "--at", f"s{STAGES}")
rows = [line.split() for line in listed if line.startswith("shaft s")]
assert rows[-1] == ["shaft", f"s{STAGES}", "rotation", f"{10**299}.0000"]
for row, ratio in zip(rows, expected, strict=True):
    assert abs(Fraction(row[3]) - 10**299 * ratio / expected[-1]) <= Fraction(1, 20_000)

# One planet with as many suns as rings, of which every pair is far out.
declarations = ["shaft arm", "input arm", "shaft p on arm", "gear p on p teeth 30"]
for i in range(RINGS):
    for name, teeth in [(f"r{i}", f"{1000 + i} internal"), (f"s{i}", 20 + i)]:
        shaft = "housing" if name == "r0" else name
        declarations += [f"shaft {shaft}"] * (shaft != "housing")
        declarations += [f"gear {name} on {shaft} teeth {teeth}", f"mesh p {name}"]
Path("crowded").write_text("\n".join(declarations))
listed = run("ratios", "crowded")
warnings = [
    f"Check the tooth counts: r{i} has {1000 + i}, but s{j} + 2 x p is {80 + j}."
    for i in range(RINGS)
    for j in range(RINGS)
]
warnings += [
    f"Check gear s{i}: it's too large for a second sun, so it may be internal."
    for i in range(5, RINGS)
]
warnings.append("Check shaft p: without copies, only one planet is counted.")
assert listed[listed.index("") + 1 :] == warnings

Path("peaks").write_text("".join(f"{i}e-2\n" for i in range(1, PEAKS + 1)))
turbine = Path(__file__).parent.parent / "examples" / "turbine.train"
labels = run("label", turbine, "peaks", "--rpm", "18", "--tolerance", "1%", "--harmonics", "5")
assert sum(" Hz: " in line for line in labels) == PEAKS
assert labels[-1].startswith("100,000 peaks: ")

# With the most sidebands and harmonics, and two of the ring's sidebands around each harmonic of its
# mesh. Their centre is 29.7 Hz, and their spacing 0.9 Hz.
pairs = [f"{297 * h + 9 * k}e-1\n" for h in range(1, SIDEBAND_PEAKS // 2 + 1) for k in [-2, 1]]
random.shuffle(pairs)
Path("peaks").write_text("".join(pairs))
options = ["--tolerance", "0Hz", "--harmonics", str(2**63 - 1), "--sidebands", "20"]
labels = run("label", turbine, "peaks", "--rpm", "18", *options)
table = [line.split() for line in labels[labels.index("Sidebands on both sides:") :]]
for method in ["old", "exact"]:
    assert [" ".join(row[3:]) for row in table if row[:3] == [method, "gear", "ring"]] == [
        f"{h} x " * (h > 1) + "meshing with planet -2 +1" for h in range(1, SIDEBAND_PEAKS // 2 + 1)
    ]
