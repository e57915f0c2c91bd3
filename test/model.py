#!/usr/bin/env python3
"""Compares every cell of the built program's reports with a plain model's, on generated trains.

The model never reads a train's file. It chooses a frame first and then puts gears around it, so it
knows each mesh's frame and contacts without working them out as the program does.
"""
import itertools
import math
import os
import random
import re
import subprocess
from collections import Counter, namedtuple
from fractions import Fraction
from pathlib import Path

HOUSING = "housing"
NO_OLD_METHOD = [["The train has no old-layout line, so only the exact method applies."]]

# The last two aren't fractions, so they're only as good as a float.
COSINES = {0: 1, 60: Fraction(1, 2), 90: 0}
COSINES |= {angle: Fraction(math.cos(math.radians(angle))) for angle in [12, 40]}

# `count` is how many of the gear take part in its mesh.
Gear = namedtuple("Gear", "name shaft teeth is_internal count")
Mesh = namedtuple("Mesh", "first second frame")
Bearing = namedtuple("Bearing", "name races orders")

seen = Counter()


class Train:
    def __init__(self):
        self.carriers, self.copies = {}, {}
        self.meshes, self.bearings, self.lines = [], [], []
        self.centered = []  # A planet and a gear on its carrier's axis, for each such mesh.
        self.input = None
        self.layout = None

    def add_shaft(self, name, carrier=HOUSING, copies=1):
        self.carriers[name], self.copies[name] = carrier, copies
        self.lines.append(f"shaft {name} on {carrier} copies {copies}")

    def set_input(self, shaft):
        self.input = shaft
        self.lines.append(f"input {shaft}")

    def add_gear(self, gear):
        self.lines.append(
            f"gear {gear.name} on {gear.shaft} teeth {gear.teeth}" + " internal" * gear.is_internal
        )
        return gear

    def add_mesh(self, a, b, frame):
        first, second = random.sample([a, b], 2)
        self.meshes.append(Mesh(first, second, frame))
        self.lines.append(f"mesh {first.name} {second.name}")

    def add_centered_mesh(self, planet, central):
        self.add_mesh(planet, central, self.carriers[planet.shaft])
        self.centered.append((planet, central))

    def add_bearing(self, races=None):
        shaft = random.choice(list(self.carriers))
        other = random.choice([each for each in [HOUSING, *self.carriers] if each != shaft])
        carrier = self.carriers[shaft]
        races = races or random.choice([(shaft, carrier), (carrier, shaft), (shaft, other)])
        place = f"{races[0]} in {races[1]}"
        if races == (shaft, carrier) and random.random() < 0.7:
            place = shaft

        name = f"s{len(self.bearings)}"  # A shaft may have the same name.
        rollers, diameter, pitch = (random.randint(*span) for span in [(5, 30), (8, 40), (90, 300)])
        angle = random.choice(list(COSINES))
        self.lines.append(
            f"bearing {name} on {place} rollers {rollers} diameter {diameter} pitch {pitch}"
            f" angle {angle}"
        )
        k = Fraction(diameter, pitch) * COSINES[angle]
        orders = {
            "cage (FTF)": (1 - k) / 2,
            "roller (BSF)": Fraction(pitch, diameter) * (1 - k * k) / 2,
            "outer race (BPFO)": rollers * (1 - k) / 2,
            "inner race (BPFI)": rollers * (1 + k) / 2,
        }
        self.bearings.append(Bearing(name, races, orders))

    def solve(self):
        """The speeds that the input decides, by elimination, or None if it's locked."""
        equations = [Counter({self.input: 1, "constant": 1})]
        for first, second, frame in self.meshes:
            sign = -1 if first.is_internal or second.is_internal else 1
            equations.append(Counter())
            for shaft, teeth in [(first.shaft, first.teeth), (second.shaft, sign * second.teeth)]:
                equations[-1][shaft] += teeth
                equations[-1][frame] -= teeth

        shafts = list(self.carriers)
        rows = [[Fraction(each[name]) for name in [*shafts, "constant"]] for each in equations]
        pivots = {}
        for column in range(len(shafts)):
            at = next((i for i, row in enumerate(rows) if row[column] and i not in pivots), None)
            if at is None:
                continue
            pivots[at] = shafts[column]
            pivot = [value / rows[at][column] for value in rows[at]]
            rows = [[a - row[column] * b for a, b in zip(row, pivot)] for row in rows]
            rows[at] = pivot

        if any(row[-1] and not any(row[:-1]) for row in rows):
            return None
        decided = [at for at in pivots if sum(map(bool, rows[at][:-1])) == 1]
        return {HOUSING: Fraction(0)} | {pivots[at]: rows[at][-1] for at in decided}


def mesh_with_something(train, shaft):
    """Meshes a new gear on the shaft with one whose axis stands still in the shaft's carrier."""
    frame = train.carriers[shaft]
    beside = [each for each in train.carriers if train.carriers[each] == frame and each != shaft]
    centered = [HOUSING]
    if frame != HOUSING:
        support = train.carriers[frame]
        centered = [support, *(each for each in train.carriers if train.carriers[each] == support)]

    mate = random.choice(beside + centered)
    name, is_internal = f"g{len(train.meshes)}", random.random() < 0.3
    own = Gear(f"{name}a", shaft, random.randint(9, 60), False, train.copies[shaft])
    count = train.copies[mate] if mate in beside else 1
    other = Gear(f"{name}b", mate, random.randint(9, 60) + 60 * is_internal, is_internal, count)
    if frame == HOUSING or mate in beside:
        train.add_mesh(train.add_gear(own), train.add_gear(other), frame)
    else:
        train.add_centered_mesh(train.add_gear(own), train.add_gear(other))
    return own


def add_ring_or_sun(train, planet):
    """Adds one on a shaft of its own. Any two of them are 4 or 5 teeth out."""
    name, is_internal = f"c{len(train.meshes)}", random.random() < 0.5
    train.add_shaft(name, train.carriers[train.carriers[planet.shaft]])
    teeth = random.choice([16, 25]) + 2 * planet.teeth if is_internal else random.choice([20, 21])
    train.add_centered_mesh(planet, train.add_gear(Gear(name, name, teeth, is_internal, 1)))


def any_train():
    train = Train()
    for at in range(random.randint(1, 6)):
        carrier = random.choice([HOUSING, HOUSING, *train.carriers])
        train.add_shaft(f"s{at}", carrier, random.choice([1, 1, 3, 6]))

    shafts = list(train.carriers)
    random.shuffle(shafts)
    train.set_input(shafts[0])

    # Most trains get one mesh for each shaft but the input, and the rest one more or one fewer.
    gears = [mesh_with_something(train, each) for each in shafts[random.choice([0, 1, 1, 1, 2]) :]]
    planets = [gear for gear in gears if train.carriers[gear.shaft] != HOUSING]
    for _ in range(random.choice([0, 3, 7]) if planets else 0):
        add_ring_or_sun(train, random.choice(planets))
    for _ in range(random.randint(0, 3)):
        train.add_bearing()
    return train


def any_turbine():
    """A train with the old layout, and sometimes with parts outside it."""
    train = Train()
    planets = random.randint(1, 5)
    train.add_shaft("rotor")
    train.add_shaft("planets", "rotor", planets)
    for shaft in random.sample(["low", "middle", "high"], 3):
        train.add_shaft(shaft)
    train.set_input("rotor")

    def gear(name, shaft, count=1, is_internal=False):
        teeth = random.choice([20, 40, random.randint(17, 99)])  # 20 and 40 often make a tie.
        return train.add_gear(Gear(name, shaft, teeth + 100 * is_internal, is_internal, count))

    ring = train.add_gear(Gear("ring", HOUSING, random.randint(100, 140), True, 1))
    planet, sun = gear("planet", "planets", planets), gear("sun", "low")
    low = gear("low", "low", is_internal=random.random() < 0.15)
    middle_pinion = gear("middle-pinion", "middle")
    middle = gear("middle", "middle") if random.random() < 0.8 else middle_pinion
    if middle == middle_pinion and random.random() < 0.5:  # High and low then turn as one.
        high = train.add_gear(low._replace(name="high", shaft="high"))
    else:
        high = gear("high", "high", is_internal=random.random() < 0.15)
    train.layout = [ring, planet, sun, low, middle_pinion, middle, high]
    train.lines.append("old-layout " + " ".join(each.name for each in train.layout))

    stages = [(planet, ring), (planet, sun), (low, middle_pinion), (middle, high)]
    for a, b in random.sample(stages, 4):
        if a == planet:
            train.add_centered_mesh(a, b)
        else:
            train.add_mesh(a, b, HOUSING)
    if random.random() < 0.5:
        train.add_shaft("pump", copies=2)
        train.add_mesh(middle, gear("pump", "pump", 2), HOUSING)
    for _ in range(random.randint(0, 5)):
        train.add_bearing()
    train.add_bearing(random.sample([HOUSING, *train.carriers], 2))
    train.add_bearing(random.sample(["low", "high"], 2))
    return train


def nameplate(driver, driven):
    tenths = Fraction(10 * driver.teeth, driven.teeth)
    seen["a ratio that's a tie"] += tenths.denominator == 2
    return Fraction(math.floor(tenths + Fraction(1, 2)), 10)


def old_signals(train, exact_speeds, input_hertz):
    """The exact method's formulas at rounded speeds, for the parts of the layout alone."""
    ring, planet, sun, low, middle_pinion, middle, high = train.layout
    spins = {"rotor": 1, "planets": nameplate(ring, planet), "low": 1 + nameplate(ring, sun)}
    spins["middle"] = spins["low"] * nameplate(low, middle_pinion)
    spins["high"] = spins["middle"] * nameplate(middle, high)

    # Each shaft turns on its carrier in the direction that the exact method gives it.
    speeds = {HOUSING: 0, "pump": 0}
    for shaft, spin in spins.items():
        carrier = train.carriers[shaft]
        is_forward = exact_speeds[shaft] > exact_speeds[carrier]
        speeds[shaft] = speeds[carrier] + (spin if is_forward else -spin)
    signals = exact_signals(train, speeds, input_hertz)

    # With rounded speeds, a mesh's two gears disagree, and the old module goes by the driving one.
    for first, second, frame in train.meshes:
        driver = ring if frame == "rotor" else low if low in (first, second) else middle
        hertz = abs(speeds[driver.shaft] - speeds[frame]) * driver.teeth * input_hertz
        signals[f"mesh {first.name} with {second.name}", "meshing"] = hertz

    for _, (a, b), _ in train.bearings:
        seen["races that turn opposite ways"] += speeds[a] * speeds[b] < 0
    unknown = [f"bearing {each.name}" for each in train.bearings if "pump" in each.races]
    seen["a bearing that only the exact method knows"] += len(unknown)
    return {
        (part, cause): hertz
        for (part, cause), hertz in signals.items()
        if part not in unknown and "pump" not in part + cause
    }


def exact_signals(train, speeds, input_hertz):
    def hertz(shaft, frame):
        return abs(speeds[shaft] - speeds[frame]) * input_hertz

    signals = {}
    for shaft, carrier in train.carriers.items():
        signals[f"shaft {shaft}", "rotation"] = hertz(shaft, carrier)
    for first, second, frame in train.meshes:
        part = f"mesh {first.name} with {second.name}"
        signals[part, "meshing"] = hertz(second.shaft, frame) * second.teeth
        for gear, mate in [(first, second), (second, first)]:
            strikes = Fraction(max(gear.count, mate.count), gear.count)
            cause = f"tooth against {mate.name}"
            signals[f"gear {gear.name}", cause] = hertz(gear.shaft, frame) * strikes
    for name, races, orders in train.bearings:
        for cause, order in orders.items():
            signals[f"bearing {name}", cause] = hertz(*races) * order
    return signals


def warnings(train):
    """The lines that follow each report."""
    lines = []
    for (planet, ring), (other, sun) in itertools.product(train.centered, repeat=2):
        if planet == other and ring.is_internal and not sun.is_internal:
            total = sun.teeth + 2 * planet.teeth
            seen[f"a ring that's {ring.teeth - total} teeth out"] += 1
            if abs(ring.teeth - total) > 4:
                but = f"but {sun.name} + 2 x {planet.name} is {total}"
                lines.append([f"Check the tooth counts: {ring.name} has {ring.teeth}, {but}."])
    seen["several warnings"] += len(lines) > 1
    return [[""], *lines] if lines else []


def fixed(number, places=4):
    whole, rest = divmod(math.floor(abs(number) * 10**places + Fraction(1, 2)), 10**places)
    return f"{'-' if number < 0 and (whole or rest) else ''}{whole}.{rest:0{places}}"


def run(*arguments):
    """The exit code, the cells of each line of the output, and the errors."""
    done = subprocess.run([os.environ["PROGRAM"], *arguments], capture_output=True, text=True)
    cells = [re.split(" {2,}", line.strip()) for line in done.stdout.splitlines()]
    return done.returncode, cells, done.stderr


def expect(actual, expected):
    assert actual == expected, f"\n{Path('train').read_text()}\n got {actual}\n not {expected}"


def check_refusal(train, speeds):
    Path("peaks").write_text("1")
    command = random.choice(
        ["ratios train", "frequencies train --rpm 1", "label train peaks --rpm 1 --tolerance 1%"]
    )
    code, output, errors = run(*command.split())
    expect((code, output), (1, []))
    if speeds is None:
        seen["locked"] += 1
        expect(errors.split(": ")[2], "the train is locked")
    else:
        seen["undetermined"] += 1
        loose = ", ".join(shaft for shaft in train.carriers if shaft not in speeds)
        why = f"the speed of {train.input} doesn't decide that of {loose}"
        expect(errors, f"gearfreq: train: the train is undetermined: {why}\n")


def check_ratios(train, speeds, warned):
    rows = [["shaft", "seen from", "ratio", "about"]]
    for shaft, carrier in train.carriers.items():
        for frame in dict.fromkeys([HOUSING, carrier]):
            ratio = speeds[shaft] - speeds[frame]
            rows.append([shaft, frame, str(ratio), fixed(ratio)])
    expect(run("ratios", "train"), (0, rows + warned, ""))


def check_frequencies(rpm, exact, old, warned):
    rows = [["part", "cause", "exact Hz"] + (["old Hz", "old error"] if old else [])]
    for key, hertz in exact.items():
        rows.append([*key, fixed(hertz)])
        if key in old:
            error = [fixed((old[key] / hertz - 1) * 100, 2) + "%"] if hertz else []
            rows[-1] += [fixed(old[key]), *error]
            seen["an old frequency whose exact one is 0"] += not hertz
    footer = [] if old else [[""], *NO_OLD_METHOD]
    expect(run("frequencies", "train", "--rpm", rpm), (0, rows + footer + warned, ""))


def fitting_rows(method, signals, peak, width, harmonics):
    rows = []
    for (part, cause), hertz in signals.items():
        gap, harmonic = min((abs(n * hertz - peak), n) for n in range(1, harmonics + 1))
        if hertz > 0 and gap <= width:
            multiple = f"{harmonic} x {cause}" if harmonic > 1 else cause
            rows.append([method, part, multiple, f"{fixed(harmonic * hertz)} Hz"])
    return rows


def check_labels(rpm, exact, old, warned):
    amount, unit = random.choice([("0", "Hz"), ("0.05", "Hz"), ("0.25", "%"), ("3", "%")])
    harmonics = random.choice([1, 1, 3])
    near = [hertz for hertz in [*exact.values(), *old.values()] if hertz > Fraction(1, 100)]
    peaks = [fixed(random.choice(near) * random.choice([1, 1, 2]), 3) for _ in range(12) if near]
    Path("peaks").write_text("\n".join(peaks))
    options = ["--rpm", rpm, "--tolerance", amount + unit, "--harmonics", str(harmonics)]
    code, output, errors = run("label", "train", "peaks", *options)
    expect((code, errors), (0, ""))

    methods = {"old": old, "exact": exact} if old else {"exact": exact}
    totals = Counter()
    for written in peaks:
        peak = Fraction(written)
        width = Fraction(amount) * (peak / 100 if unit == "%" else 1)
        rows, blamed = [], {}
        for method, signals in methods.items():
            fitting = fitting_rows(method, signals, peak, width, harmonics)
            blamed[method] = {row[1] for row in fitting}
            rows += fitting or [[method, "nothing fits"]]

        several = [method for method in methods if len(blamed[method]) > 1]
        words = []
        if old and blamed["old"] != blamed["exact"]:
            words.append("changed")
        if several:
            by = "both methods" if len(several) == 2 else f"the {several[0]} method"
            words.append(f"ambiguous by {by}")
        if not any(blamed.values()):
            words.append("unidentified")
        totals.update(word.split()[0] for word in words)
        seen.update(words or ["identified"])
        seen["three parts fit"] += len(blamed["exact"]) >= 3

        # The order of a peak's rows isn't a rule.
        end = output.index([""])
        expect(output[0], [f"{written} Hz: {', '.join(words) or 'identified'}"])
        expect(sorted(output[1:end]), sorted(rows))
        output = output[end + 1 :]

    counted = (["changed"] if old else []) + ["ambiguous", "unidentified"]
    summary = f"{len(peaks)} peaks: " + ", ".join(f"{totals[word]} {word}" for word in counted)
    expect(output, [[summary]] + ([] if old else NO_OLD_METHOD) + warned)


def check(train):
    Path("train").write_text("\n".join(train.lines))
    speeds = train.solve()
    if speeds is None or any(shaft not in speeds for shaft in train.carriers):
        return check_refusal(train, speeds)

    seen["solved"] += 1
    for first, second, frame in train.meshes:
        seen["a mesh on a planet's planet"] += train.carriers.get(frame, HOUSING) != HOUSING
        for gear in [first, second]:
            seen["copies that take no part"] += gear.count < train.copies.get(gear.shaft, 1)

    rpm = random.choice(["18", "12.1", "1.5e3"])
    exact = exact_signals(train, speeds, Fraction(rpm) / 60)
    old = old_signals(train, speeds, Fraction(rpm) / 60) if train.layout else {}
    warned = warnings(train)
    check_ratios(train, speeds, warned)
    check_frequencies(rpm, exact, old, warned)
    check_labels(rpm, exact, old, warned)


random.seed(1)
for _ in range(400):
    check(any_train())
for _ in range(100):
    check(any_turbine())

# The trains have to keep reaching each of these cases.
CASES = [
    "solved",
    "locked",
    "undetermined",
    "a mesh on a planet's planet",
    "copies that take no part",
    "a ratio that's a tie",
    "a bearing that only the exact method knows",
    "races that turn opposite ways",
    "an old frequency whose exact one is 0",
    *(f"a ring that's {gap} teeth out" for gap in [-5, -4, 4, 5]),
    "several warnings",
    "three parts fit",
    "identified",
    "unidentified",
    "changed",
    "ambiguous by the old method",
    "ambiguous by the exact method",
    "ambiguous by both methods",
]
assert all(seen[case] >= 20 for case in CASES), seen
