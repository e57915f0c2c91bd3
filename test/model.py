#!/usr/bin/env python3
"""Compares every cell of the built program's reports with a plain model's, on generated trains.

The model never reads a train's file. It chooses a frame first and then puts gears around it, so it
knows each mesh's frame and contacts without working them out as the program does.
"""
import math
import os
import random
import re
import subprocess
from collections import Counter, namedtuple
from fractions import Fraction
from pathlib import Path

HOUSING = "housing"
NO_OLD_METHOD = [["The train has no old-layout line, so only the exact method applies."]]

# `count` is how many of the gear take part in its mesh.
Gear = namedtuple("Gear", "name shaft teeth is_internal count")
Mesh = namedtuple("Mesh", "first second frame")
Bearing = namedtuple("Bearing", "name races orders")

seen = Counter()


class Train:
    def __init__(self):
        self.carriers, self.copies = {}, {}
        self.meshes, self.bearings, self.lines = [], [], []
        self.input = None

    def add_shaft(self, name, carrier=HOUSING, copies=1):
        self.carriers[name], self.copies[name] = carrier, copies
        self.lines.append(f"shaft {name} on {carrier} copies {copies}")

    def set_input(self, shaft):
        self.input = shaft
        self.lines.append(f"input {shaft}")

    def add_gear(self, gear):
        self.lines.append(
            f"gear {gear.name} on {gear.shaft} teeth {gear.teeth}" + " internal" * gear.is_internal
        )
        return gear

    def add_mesh(self, a, b, frame):
        first, second = random.sample([a, b], 2)
        self.meshes.append(Mesh(first, second, frame))
        self.lines.append(f"mesh {first.name} {second.name}")

    def add_bearing(self):
        shaft = random.choice(list(self.carriers))
        other = random.choice([each for each in [HOUSING, *self.carriers] if each != shaft])
        carrier = self.carriers[shaft]
        races = random.choice([(shaft, carrier), (carrier, shaft), (shaft, other)])
        place = f"{races[0]} in {races[1]}"
        if races == (shaft, carrier) and random.random() < 0.7:
            place = shaft

        name = f"s{len(self.bearings)}"  # A shaft may have the same name.
        rollers, diameter, pitch = (random.randint(*span) for span in [(5, 30), (8, 40), (90, 300)])
        angle = random.choice([0, 12, 40, 90])
        self.lines.append(
            f"bearing {name} on {place} rollers {rollers} diameter {diameter} pitch {pitch}"
            f" angle {angle}"
        )
        k = diameter / pitch * math.cos(math.radians(angle))
        orders = {
            "cage (FTF)": (1 - k) / 2,
            "roller (BSF)": pitch / diameter * (1 - k * k) / 2,
            "outer race (BPFO)": rollers * (1 - k) / 2,
            "inner race (BPFI)": rollers * (1 + k) / 2,
        }
        orders = {cause: Fraction(f"{order:.11e}") for cause, order in orders.items()}
        self.bearings.append(Bearing(name, races, orders))

    def solve(self):
        """The speeds that the input decides, by elimination, or None if it's locked."""
        equations = [Counter({self.input: 1, "constant": 1})]
        for first, second, frame in self.meshes:
            sign = -1 if first.is_internal or second.is_internal else 1
            equations.append(Counter())
            for shaft, teeth in [(first.shaft, first.teeth), (second.shaft, sign * second.teeth)]:
                equations[-1][shaft] += teeth
                equations[-1][frame] -= teeth

        shafts = list(self.carriers)
        rows = [[Fraction(each[name]) for name in [*shafts, "constant"]] for each in equations]
        pivots = {}
        for column in range(len(shafts)):
            at = next((i for i, row in enumerate(rows) if row[column] and i not in pivots), None)
            if at is None:
                continue
            pivots[at] = shafts[column]
            pivot = [value / rows[at][column] for value in rows[at]]
            rows = [[a - row[column] * b for a, b in zip(row, pivot)] for row in rows]
            rows[at] = pivot

        if any(row[-1] and not any(row[:-1]) for row in rows):
            return None
        decided = [at for at in pivots if sum(map(bool, rows[at][:-1])) == 1]
        return {HOUSING: Fraction(0)} | {pivots[at]: rows[at][-1] for at in decided}


def mesh_with_something(train, shaft):
    """Meshes a new gear on the shaft with one whose axis stands still in the shaft's carrier."""
    frame = train.carriers[shaft]
    beside = [each for each in train.carriers if train.carriers[each] == frame and each != shaft]
    centered = [HOUSING]
    if frame != HOUSING:
        support = train.carriers[frame]
        centered = [support, *(each for each in train.carriers if train.carriers[each] == support)]

    mate = random.choice(beside + centered)
    name, is_internal = f"g{len(train.meshes)}", random.random() < 0.3
    own = Gear(f"{name}a", shaft, random.randint(9, 60), False, train.copies[shaft])
    count = train.copies[mate] if mate in beside else 1
    other = Gear(f"{name}b", mate, random.randint(9, 60) + 60 * is_internal, is_internal, count)
    train.add_mesh(train.add_gear(own), train.add_gear(other), frame)


def any_train():
    train = Train()
    for at in range(random.randint(1, 6)):
        carrier = random.choice([HOUSING, HOUSING, *train.carriers])
        train.add_shaft(f"s{at}", carrier, random.choice([1, 1, 3, 6]))

    shafts = list(train.carriers)
    random.shuffle(shafts)
    train.set_input(shafts[0])

    # Most trains get one mesh for each shaft but the input, and the rest one more or one fewer.
    for shaft in shafts[random.choice([0, 1, 1, 1, 2]) :]:
        mesh_with_something(train, shaft)
    for _ in range(random.randint(0, 3)):
        train.add_bearing()
    return train


def exact_signals(train, speeds, input_hertz):
    def hertz(shaft, frame):
        return abs(speeds[shaft] - speeds[frame]) * input_hertz

    signals = {}
    for shaft, carrier in train.carriers.items():
        signals[f"shaft {shaft}", "rotation"] = hertz(shaft, carrier)
    for first, second, frame in train.meshes:
        part = f"mesh {first.name} with {second.name}"
        signals[part, "meshing"] = hertz(second.shaft, frame) * second.teeth
        for gear, mate in [(first, second), (second, first)]:
            strikes = Fraction(max(gear.count, mate.count), gear.count)
            cause = f"tooth against {mate.name}"
            signals[f"gear {gear.name}", cause] = hertz(gear.shaft, frame) * strikes
    for name, races, orders in train.bearings:
        for cause, order in orders.items():
            signals[f"bearing {name}", cause] = hertz(*races) * order
    return signals


def fixed(number, places=4):
    whole, rest = divmod(math.floor(abs(number) * 10**places + Fraction(1, 2)), 10**places)
    return f"{'-' if number < 0 and (whole or rest) else ''}{whole}.{rest:0{places}}"


def run(*arguments):
    """The exit code, the cells of each line of the output, and the errors."""
    done = subprocess.run([os.environ["PROGRAM"], *arguments], capture_output=True, text=True)
    cells = [re.split(" {2,}", line.strip()) for line in done.stdout.splitlines()]
    return done.returncode, cells, done.stderr


def expect(actual, expected):
    assert actual == expected, f"\n{Path('train').read_text()}\n got {actual}\n not {expected}"


def check_refusal(train, speeds):
    Path("peaks").write_text("1")
    command = random.choice(
        ["ratios train", "frequencies train --rpm 1", "label train peaks --rpm 1 --tolerance 1%"]
    )
    code, output, errors = run(*command.split())
    expect((code, output), (1, []))
    if speeds is None:
        seen["locked"] += 1
        expect(errors.split(": ")[2], "the train is locked")
    else:
        seen["undetermined"] += 1
        loose = ", ".join(shaft for shaft in train.carriers if shaft not in speeds)
        why = f"the speed of {train.input} doesn't decide that of {loose}"
        expect(errors, f"gearfreq: train: the train is undetermined: {why}\n")


def check_ratios(train, speeds):
    rows = [["shaft", "seen from", "ratio", "about"]]
    for shaft, carrier in train.carriers.items():
        for frame in dict.fromkeys([HOUSING, carrier]):
            ratio = speeds[shaft] - speeds[frame]
            rows.append([shaft, frame, str(ratio), fixed(ratio)])
    expect(run("ratios", "train"), (0, rows, ""))


def check_frequencies(rpm, exact):
    rows = [["part", "cause", "exact Hz"]] + [[*key, fixed(hertz)] for key, hertz in exact.items()]
    expect(run("frequencies", "train", "--rpm", rpm), (0, rows + [[""]] + NO_OLD_METHOD, ""))


def check(train):
    Path("train").write_text("\n".join(train.lines))
    speeds = train.solve()
    if speeds is None or any(shaft not in speeds for shaft in train.carriers):
        return check_refusal(train, speeds)

    seen["solved"] += 1
    for first, second, frame in train.meshes:
        seen["a mesh on a planet's planet"] += train.carriers.get(frame, HOUSING) != HOUSING
        for gear in [first, second]:
            seen["copies that take no part"] += gear.count < train.copies.get(gear.shaft, 1)

    rpm = random.choice(["18", "12.1", "1.5e3"])
    check_ratios(train, speeds)
    check_frequencies(rpm, exact_signals(train, speeds, Fraction(rpm) / 60))


random.seed(1)
for _ in range(400):
    check(any_train())

# The trains have to keep reaching each of these cases.
CASES = [
    "solved",
    "locked",
    "undetermined",
    "a mesh on a planet's planet",
    "copies that take no part",
]
assert all(seen[case] >= 20 for case in CASES), seen
