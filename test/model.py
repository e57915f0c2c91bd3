#!/usr/bin/env python3
"""Compares every cell of the built program's reports with a plain model's, on generated trains.

The model never reads a train's file. It chooses a frame first and then puts gears around it, so it
knows each mesh's frame and contacts without working them out as the program does.
"""
import itertools
import math
import os
import random
import re
import subprocess
from collections import Counter, defaultdict, namedtuple
from fractions import Fraction
from pathlib import Path

HOUSING = "housing"
NO_OLD_METHOD = [["The train has no old-layout line, so only the exact method applies."]]

# The last two aren't fractions, so they're only as good as a float.
COSINES = {0: 1, 60: Fraction(1, 2), 90: 0}
COSINES |= {angle: Fraction(math.cos(math.radians(angle))) for angle in [12, 40]}

# `count` is how many of the gear take part in its mesh.
Gear = namedtuple("Gear", "name shaft teeth is_internal count")
Mesh = namedtuple("Mesh", "first second frame")
Bearing = namedtuple("Bearing", "name races orders")

seen = Counter()


class Train:
    def __init__(self):
        self.carriers, self.copies, self.gear_of_line = {}, {}, {}
        self.meshes, self.bearings, self.lines = [], [], []
        self.centered = []  # A planet and a gear on its carrier's axis, for each such mesh.
        self.excess_rollers = {}  # How many more each bearing has than would fit.
        self.input = None
        self.layout = None

    def add_shaft(self, name, carrier=HOUSING, copies=1):
        self.carriers[name], self.copies[name] = carrier, copies
        self.lines.append(f"shaft {name} on {carrier} copies {copies}")

    def set_input(self, shaft):
        self.input = shaft
        self.lines.append(f"input {shaft}")

    def add_gear(self, gear):
        """Declares it anywhere after its shaft, so that gears aren't in their meshes' order."""
        line = f"gear {gear.name} on {gear.shaft} teeth {gear.teeth}"
        line += " internal" * gear.is_internal
        shaft = f"shaft {gear.shaft} "
        first = next((at + 1 for at, each in enumerate(self.lines) if each.startswith(shaft)), 0)
        self.lines.insert(random.randint(first, len(self.lines)), line)
        self.gear_of_line[line] = gear
        return gear

    def gears(self):
        return [self.gear_of_line[line] for line in self.lines if line in self.gear_of_line]

    def add_spare_gears(self):
        for at in range(random.choice([0, 0, 0, 1, 3])):
            shaft, is_internal = random.choice([HOUSING, *self.carriers]), random.random() < 0.3
            self.add_gear(Gear(f"spare{at}", shaft, random.randint(9, 99), is_internal, 1))

    def add_mesh(self, a, b, frame):
        first, second = random.sample([a, b], 2)
        self.meshes.append(Mesh(first, second, frame))
        self.lines.append(f"mesh {first.name} {second.name}")

    def add_centered_mesh(self, planet, central):
        self.add_mesh(planet, central, self.carriers[planet.shaft])
        self.centered.append((planet, central))

    def add_bearing(self, races=None):
        shaft = random.choice(list(self.carriers))
        other = random.choice([each for each in [HOUSING, *self.carriers] if each != shaft])
        carrier = self.carriers[shaft]
        races = races or random.choice([(shaft, carrier), (carrier, shaft), (shaft, other)])
        place = f"{races[0]} in {races[1]}"
        if races == (shaft, carrier) and random.random() < 0.7:
            place = shaft

        name = f"s{len(self.bearings)}"  # A shaft may have the same name.
        rollers, diameter, pitch = (random.randint(*span) for span in [(5, 30), (8, 40), (90, 300)])
        room = math.floor(math.pi * pitch / diameter)
        if random.random() < 0.1:
            rollers = room + random.choice([0, 1])
        self.excess_rollers[name] = rollers - room
        angle = random.choice(list(COSINES))
        self.lines.append(
            f"bearing {name} on {place} rollers {rollers} diameter {diameter} pitch {pitch}"
            f" angle {angle}"
        )
        k = Fraction(diameter, pitch) * COSINES[angle]
        orders = {
            "cage (FTF)": (1 - k) / 2,
            "roller (BSF)": Fraction(pitch, diameter) * (1 - k * k) / 2,
            "outer race (BPFO)": rollers * (1 - k) / 2,
            "inner race (BPFI)": rollers * (1 + k) / 2,
        }
        self.bearings.append(Bearing(name, races, orders))

    def solve(self):
        """The speeds that the input decides, by elimination, or None if it's locked."""
        equations = [Counter({self.input: 1, "constant": 1})]
        for first, second, frame in self.meshes:
            sign = -1 if first.is_internal or second.is_internal else 1
            equations.append(Counter())
            for shaft, teeth in [(first.shaft, first.teeth), (second.shaft, sign * second.teeth)]:
                equations[-1][shaft] += teeth
                equations[-1][frame] -= teeth

        shafts = list(self.carriers)
        rows = [[Fraction(each[name]) for name in [*shafts, "constant"]] for each in equations]
        pivots = {}
        for column in range(len(shafts)):
            at = next((i for i, row in enumerate(rows) if row[column] and i not in pivots), None)
            if at is None:
                continue
            pivots[at] = shafts[column]
            pivot = [value / rows[at][column] for value in rows[at]]
            rows = [[a - row[column] * b for a, b in zip(row, pivot)] for row in rows]
            rows[at] = pivot

        if any(row[-1] and not any(row[:-1]) for row in rows):
            return None
        decided = [at for at in pivots if sum(map(bool, rows[at][:-1])) == 1]
        return {HOUSING: Fraction(0)} | {pivots[at]: rows[at][-1] for at in decided}


def mesh_with_something(train, shaft):
    """Meshes a new gear on the shaft with one whose axis stands still in the shaft's carrier."""
    frame = train.carriers[shaft]
    beside = [each for each in train.carriers if train.carriers[each] == frame and each != shaft]
    centered = [HOUSING]
    if frame != HOUSING:
        support = train.carriers[frame]
        centered = [support, *(each for each in train.carriers if train.carriers[each] == support)]

    mate = random.choice(beside + centered)
    name, is_internal = f"g{len(train.meshes)}", random.random() < 0.3
    own = Gear(f"{name}a", shaft, random.randint(9, 60), False, train.copies[shaft])
    count = train.copies[mate] if mate in beside else 1
    other = Gear(f"{name}b", mate, random.randint(9, 60) + 60 * is_internal, is_internal, count)
    if frame == HOUSING or mate in beside:
        train.add_mesh(train.add_gear(own), train.add_gear(other), frame)
    else:
        train.add_centered_mesh(train.add_gear(own), train.add_gear(other))
    return own


def add_ring_or_sun(train, planet):
    """Adds one on a shaft of its own. Many pairs of them are 4 or 5 teeth out."""
    name, is_internal = f"c{len(train.meshes)}", random.random() < 0.5
    train.add_shaft(name, train.carriers[train.carriers[planet.shaft]])
    teeth = random.choice([16, 25] if is_internal else [20, 21, 24, 25])
    teeth += 2 * planet.teeth * is_internal
    train.add_centered_mesh(planet, train.add_gear(Gear(name, name, teeth, is_internal, 1)))


def any_train():
    train = Train()
    for at in range(random.randint(1, 6)):
        carrier = random.choice([HOUSING, HOUSING, *train.carriers])
        train.add_shaft(f"s{at}", carrier, random.choice([1, 1, 3, 6]))

    shafts = list(train.carriers)
    random.shuffle(shafts)
    train.set_input(shafts[0])

    # Most trains get one mesh for each shaft but the input, and the rest one more or one fewer.
    gears = [mesh_with_something(train, each) for each in shafts[random.choice([0, 1, 1, 1, 2]) :]]
    planets = [gear for gear in gears if train.carriers[gear.shaft] != HOUSING]
    for _ in range(random.choice([0, 3, 7, 12]) if planets else 0):
        add_ring_or_sun(train, random.choice(planets))
    train.add_spare_gears()
    for _ in range(random.randint(0, 3)):
        train.add_bearing()
    return train


def any_turbine():
    """A train with the old layout, and sometimes with parts outside it."""
    train = Train()
    planets = random.randint(1, 5)
    train.add_shaft("rotor")
    train.add_shaft("planets", "rotor", planets)
    for shaft in random.sample(["low", "middle", "high"], 3):
        train.add_shaft(shaft)
    train.set_input("rotor")

    def gear(name, shaft, count=1, is_internal=False):
        teeth = random.choice([20, 40, random.randint(17, 99)])  # 20 and 40 often make a tie.
        return train.add_gear(Gear(name, shaft, teeth + 100 * is_internal, is_internal, count))

    ring = train.add_gear(Gear("ring", HOUSING, random.randint(100, 140), True, 1))
    planet, sun = gear("planet", "planets", planets), gear("sun", "low")
    low = gear("low", "low", is_internal=random.random() < 0.15)
    middle_pinion = gear("middle-pinion", "middle")
    middle = gear("middle", "middle") if random.random() < 0.8 else middle_pinion
    if middle == middle_pinion and random.random() < 0.5:  # High and low then turn as one.
        high = train.add_gear(low._replace(name="high", shaft="high"))
    else:
        high = gear("high", "high", is_internal=random.random() < 0.15)
    train.layout = [ring, planet, sun, low, middle_pinion, middle, high]
    train.lines.append("old-layout " + " ".join(each.name for each in train.layout))

    stages = [(planet, ring), (planet, sun), (low, middle_pinion), (middle, high)]
    for a, b in random.sample(stages, 4):
        if a == planet:
            train.add_centered_mesh(a, b)
        else:
            train.add_mesh(a, b, HOUSING)
    if random.random() < 0.5:
        train.add_shaft("pump", copies=2)
        train.add_mesh(middle, gear("pump", "pump", 2), HOUSING)
    train.add_spare_gears()
    for _ in range(random.randint(0, 5)):
        train.add_bearing()
    train.add_bearing(random.sample([HOUSING, *train.carriers], 2))
    train.add_bearing(random.sample(["low", "high"], 2))
    return train


def nameplate(driver, driven):
    tenths = Fraction(10 * driver.teeth, driven.teeth)
    seen["a ratio that's a tie"] += tenths.denominator == 2
    return Fraction(math.floor(tenths + Fraction(1, 2)), 10)


def old_speeds(train, exact_speeds):
    """The rounded speeds in the housing, of the layout's shafts from the rotor on."""
    ring, planet, sun, low, middle_pinion, middle, high = train.layout
    spins = {"rotor": 1, "planets": nameplate(ring, planet), "low": 1 + nameplate(ring, sun)}
    spins["middle"] = spins["low"] * nameplate(low, middle_pinion)
    spins["high"] = spins["middle"] * nameplate(middle, high)

    # Each shaft turns on its carrier in the direction that the exact method gives it.
    speeds = {HOUSING: 0}
    for shaft, spin in spins.items():
        carrier = train.carriers[shaft]
        is_forward = exact_speeds[shaft] > exact_speeds[carrier]
        speeds[shaft] = speeds[carrier] + (spin if is_forward else -spin)
    return speeds


def old_signals(train, rounded_speeds, input_hertz):
    """The exact method's formulas at rounded speeds, for the parts of the layout alone."""
    ring, planet, sun, low, middle_pinion, middle, high = train.layout

    # The pump is outside the layout, so it has no rounded speed, but exact_signals needs one for
    # every shaft. Any would do, since each signal that depends on it is left out below.
    speeds = rounded_speeds | {"pump": 0}
    signals = exact_signals(train, speeds, input_hertz)

    # With rounded speeds, a mesh's two gears disagree, and the old module goes by the driving one.
    for first, second, frame in train.meshes:
        driver = ring if frame == "rotor" else low if low in (first, second) else middle
        hertz = abs(speeds[driver.shaft] - speeds[frame]) * driver.teeth * input_hertz
        signals[f"mesh {first.name} with {second.name}", "meshing"] = hertz

    for _, (a, b), _ in train.bearings:
        seen["races that turn opposite ways"] += speeds[a] * speeds[b] < 0
    unknown = [f"bearing {each.name}" for each in train.bearings if "pump" in each.races]
    seen["a bearing that only the exact method knows"] += len(unknown)

    # Its shafts and gears go from the rotor on, however they were declared.
    order = [(f"shaft {shaft}", "rotation") for shaft in rounded_speeds if shaft != HOUSING]
    for a, b in [(ring, planet), (planet, sun), (low, middle_pinion), (middle, high)]:
        first, second, _ = next(mesh for mesh in train.meshes if {a, b} == set(mesh[:2]))
        order.append((f"mesh {first.name} with {second.name}", "meshing"))
        order += [(f"gear {x.name}", f"tooth against {y.name}") for x, y in [(a, b), (b, a)]]
    order += [key for key in signals if key[0].startswith("bearing") and key[0] not in unknown]
    return {key: signals[key] for key in order}


def exact_signals(train, speeds, input_hertz):
    def hertz(shaft, frame):
        return abs(speeds[shaft] - speeds[frame]) * input_hertz

    signals = {}
    for shaft, carrier in train.carriers.items():
        signals[f"shaft {shaft}", "rotation"] = hertz(shaft, carrier)
    for first, second, frame in train.meshes:
        part = f"mesh {first.name} with {second.name}"
        signals[part, "meshing"] = hertz(second.shaft, frame) * second.teeth
        for gear, mate in [(first, second), (second, first)]:
            strikes = Fraction(max(gear.count, mate.count), gear.count)
            cause = f"tooth against {mate.name}"
            signals[f"gear {gear.name}", cause] = hertz(gear.shaft, frame) * strikes
    for name, races, orders in train.bearings:
        for cause, order in orders.items():
            signals[f"bearing {name}", cause] = hertz(*races) * order
    return signals


def sidebands_of(train, signals):
    """The centre's name, the centre and the spacing, for each fault that has sidebands."""
    found = {}
    for first, second, _ in train.meshes:
        for gear, mate in [(first, second), (second, first)]:
            fault = f"gear {gear.name}", f"tooth against {mate.name}"
            if fault in signals:
                centre = signals[f"mesh {first.name} with {second.name}", "meshing"]
                found[fault] = f"meshing with {mate.name}", centre, signals[fault]
    for name, races, orders in train.bearings:
        part = f"bearing {name}"
        if (part, "cage (FTF)") in signals:
            cage = signals[part, "cage (FTF)"]
            between = cage / orders["cage (FTF)"]
            spacings = {"inner race (BPFI)": between, "roller (BSF)": cage}
            if any(train.carriers.get(race, HOUSING) != HOUSING for race in races):
                spacings = {"outer race (BPFO)": between, "roller (BSF)": between - cage}
            for cause, spacing in spacings.items():
                found[part, cause] = cause, signals[part, cause], spacing
    return {fault: each for fault, each in found.items() if each[1] and each[2]}


def tooth_count_warnings(train):
    for (planet, ring), (other, sun) in itertools.product(train.centered, repeat=2):
        if planet == other and ring.is_internal and not sun.is_internal:
            total = sun.teeth + 2 * planet.teeth
            seen[f"a ring that's {ring.teeth - total} teeth out"] += 1
            if abs(ring.teeth - total) > 4:
                but = f"but {sun.name} + 2 x {planet.name} is {total}"
                yield f"Check the tooth counts: {ring.name} has {ring.teeth}, {but}."


def large_sun_warnings(train):
    suns = [(planet, sun) for planet, sun in train.centered if not sun.is_internal]
    for gear in train.gears():
        gaps = [gear.teeth - other.teeth for planet, other in suns if (planet, gear) in suns]
        seen[f"a sun that's {max(gaps, default=0)} teeth larger"] += 1
        if any(gap > 4 for gap in gaps):
            yield f"Check gear {gear.name}: it's too large for a second sun, so it may be internal."


def unmeshed_warnings(train):
    for gear in train.gears():
        if not any(gear in (first, second) for first, second, _ in train.meshes):
            seen["a gear in no mesh"] += 1
            yield f"Check gear {gear.name}: it's in no mesh."


def lone_planet_warnings(train):
    with_ring = {planet for planet, central in train.centered if central.is_internal}
    with_sun = {planet for planet, central in train.centered if not central.is_internal}
    for shaft, copies in train.copies.items():
        if copies == 1 and any(planet.shaft == shaft for planet in with_ring & with_sun):
            seen["a lone planet"] += 1
            yield f"Check shaft {shaft}: without copies, only one planet is counted."


def crowded_bearing_warnings(train):
    for name, excess in train.excess_rollers.items():
        seen[f"a bearing with {excess} rollers too many"] += 1
        if excess > 0:
            yield f"Check bearing {name}: its rollers don't fit around it."


def warnings(train):
    """The lines that follow each report."""
    lines = [
        *tooth_count_warnings(train),
        *large_sun_warnings(train),
        *unmeshed_warnings(train),
        *lone_planet_warnings(train),
        *crowded_bearing_warnings(train),
    ]
    seen["several warnings"] += len(lines) > 1
    return [[line] for line in ["", *lines]] if lines else []


def fixed(number, places=4):
    whole, rest = divmod(math.floor(abs(number) * 10**places + Fraction(1, 2)), 10**places)
    return f"{'-' if number < 0 and (whole or rest) else ''}{whole}.{rest:0{places}}"


def run(*arguments):
    """The exit code, the cells of each line of the output, and the errors."""
    done = subprocess.run([os.environ["PROGRAM"], *arguments], capture_output=True, text=True)
    cells = [re.split(" {2,}", line.strip()) for line in done.stdout.splitlines()]
    return done.returncode, cells, done.stderr


def expect(actual, expected):
    assert actual == expected, f"\n{Path('train').read_text()}\n got {actual}\n not {expected}"


def check_refusal(train, speeds):
    Path("peaks").write_text("1")
    command = random.choice(
        ["ratios train", "frequencies train --rpm 1", "label train peaks --rpm 1 --tolerance 1%"]
    )
    code, output, errors = run(*command.split())
    expect((code, output), (1, []))
    if speeds is None:
        seen["locked"] += 1
        expect(errors.split(": ")[2], "the train is locked")
    else:
        seen["undetermined"] += 1
        loose = ", ".join(shaft for shaft in train.carriers if shaft not in speeds)
        why = f"the speed of {train.input} doesn't decide that of {loose}"
        expect(errors, f"gearfreq: train: the train is undetermined: {why}\n")


def check_ratios(train, speeds, warned):
    rows = [["shaft", "seen from", "ratio", "about"]]
    for shaft, carrier in train.carriers.items():
        for frame in dict.fromkeys([HOUSING, carrier]):
            ratio = speeds[shaft] - speeds[frame]
            rows.append([shaft, frame, str(ratio), fixed(ratio)])
    expect(run("ratios", "train"), (0, rows + warned, ""))


def check_frequencies(running, exact, old, warned):
    rows = [["part", "cause", "exact Hz"] + (["old Hz", "old error"] if old else [])]
    for key, hertz in exact.items():
        rows.append([*key, fixed(hertz)])
        if key in old:
            error = [fixed((old[key] / hertz - 1) * 100, 2) + "%"] if hertz else []
            rows[-1] += [fixed(old[key]), *error]
            seen["an old frequency whose exact one is 0"] += not hertz
    footer = [] if old else [[""], *NO_OLD_METHOD]
    expect(run("frequencies", "train", *running), (0, rows + footer + warned, ""))


def multiple(harmonic, name):
    return f"{harmonic} x {name}" if harmonic > 1 else name


class Method:
    def __init__(self, name, train, signals, harmonics, reach):
        self.name, self.signals, self.harmonics = name, signals, range(1, harmonics + 1)
        self.sidebands = sidebands_of(train, signals)
        self.offsets = [k for k in range(-reach, reach + 1) if k]
        self.counted = defaultdict(set)

    def fitting_rows(self, peak, width):
        rows = []
        for (part, cause), hertz in self.signals.items():
            gap, h = min((abs(h * hertz - peak), h) for h in self.harmonics)
            is_own_fit = hertz > 0 and gap <= width
            if is_own_fit:
                rows.append([self.name, part, multiple(h, cause), f"{fixed(h * hertz)} Hz"])
            if (part, cause) not in self.sidebands:
                continue

            name, centre, spacing = self.sidebands[part, cause]
            tried = ((h, k, h * centre + k * spacing) for h in self.harmonics for k in self.offsets)
            low, high = peak - width, peak + width
            near = [(abs(at - peak), abs(k), h, k, at) for h, k, at in tried if low <= at <= high]
            fitting = sorted(each for each in near if each[-1] > 0)
            seen["a sideband that's near, but not above 0"] += len(fitting) < len(near)
            if fitting:
                gap, _, h, k, at = fitting[0]
                shown = f"{multiple(h, name)}, sideband {k:+}"
                rows.append([self.name, part, shown, f"{fixed(at)} Hz"])
                from_centre = abs(h * centre - peak)
                if gap < from_centre:
                    self.counted[part, cause, h].add(k)
                seen[f"nearer to the centre by the {self.name} method"] += from_centre < gap
                seen[f"a sideband of {name.split()[0]} by the {self.name} method"] += 1
                seen["sidebands that tie"] += sum(each[0] == gap for each in fitting) > 1
                seen["a fault and its sideband both fit"] += is_own_fit
        return rows

    def both_sides(self):
        rows = []
        for (part, cause), h in itertools.product(self.signals, self.harmonics):
            offsets = sorted(self.counted[part, cause, h])
            if offsets and offsets[0] < 0 < offsets[-1]:
                name = multiple(h, self.sidebands[part, cause][0])
                rows.append([self.name, part, name, " ".join(f"{k:+}" for k in offsets)])
                seen[f"both sides by the {self.name} method"] += 1
                seen["both sides of a harmonic"] += h > 1
        return rows or [[self.name, "none"]]


def any_peaks(methods, reach):
    """Peaks at some of the methods' frequencies, and around a few centres, in no order."""
    near = [hertz for method in methods for hertz in method.signals.values()]
    near = [hertz for hertz in near if hertz > Fraction(1, 100)]
    peaks = [random.choice(near) * random.choice([1, 1, 2]) for _ in range(12) if near]
    spaced = [each for method in methods for each in method.sidebands.values()]
    if reach and spaced:
        del peaks[3:]
        for _, centre, spacing in random.choices(spaced, k=3):
            h = random.choice([1, 1, 2])
            offsets = [random.randint(-reach - 1, reach + 1) for _ in range(3)]
            peaks += [h * centre + k * spacing for k in offsets]
        peaks.append(Fraction(1, 50))
    random.shuffle(peaks)
    return [fixed(peak, 3) for peak in peaks if peak > Fraction(1, 100)]


def check_labels(train, running, exact, old, warned, reach):
    amount, unit = random.choice([("0", "Hz"), ("0.05", "Hz"), ("0.25", "%"), ("3", "%")])
    harmonics = random.choice([1, 1, 3])
    named = {"old": old, "exact": exact} if old else {"exact": exact}
    methods = [Method(name, train, signals, harmonics, reach) for name, signals in named.items()]
    peaks = any_peaks(methods, reach)
    Path("peaks").write_text("\n".join(peaks))
    options = [*running, "--tolerance", amount + unit, "--harmonics", str(harmonics)]
    code, output, errors = run("label", "train", "peaks", *options, "--sidebands", str(reach))
    expect((code, errors), (0, ""))

    totals = Counter()
    for written in peaks:
        peak = Fraction(written)
        width = Fraction(amount) * (peak / 100 if unit == "%" else 1)
        rows, blamed = [], {}
        for method in methods:
            fitting = method.fitting_rows(peak, width)
            blamed[method.name] = {row[1] for row in fitting}
            rows += fitting or [[method.name, "nothing fits"]]

        several = [name for name, parts in blamed.items() if len(parts) > 1]
        words = []
        if old and blamed["old"] != blamed["exact"]:
            words.append("changed")
        if several:
            by = "both methods" if len(several) == 2 else f"the {several[0]} method"
            words.append(f"ambiguous by {by}")
        if not any(blamed.values()):
            words.append("unidentified")
        totals.update(word.split()[0] for word in words)
        seen.update(words or ["identified"])
        seen["three parts fit"] += len(blamed["exact"]) >= 3

        end = output.index([""])
        expect(output[0], [f"{written} Hz: {', '.join(words) or 'identified'}"])
        expect(output[1:end], rows)
        output = output[end + 1 :]

    counted = (["changed"] if old else []) + ["ambiguous", "unidentified"]
    summary = f"{len(peaks)} peaks: " + ", ".join(f"{totals[word]} {word}" for word in counted)
    families = [row for method in methods for row in method.both_sides()]
    table = [["Sidebands on both sides:"], *families, [""]] if reach else []
    expect(output, table + [[summary]] + ([] if old else NO_OLD_METHOD) + warned)


def check_at(train, rpm, speeds, rounded, warned):
    """Gives the speed at each shaft in turn, and labels peaks from one of those."""
    reports = []
    for shaft, ratio in speeds.items():
        running = ["--rpm", rpm, "--at", shaft]
        if ratio == 0:
            seen["--at a shaft that's held still"] += shaft != HOUSING
            why = f"gearfreq: --at: {shaft} doesn't turn, as seen from the housing\n"
            expect(run("frequencies", "train", *running), (2, [], why))
            continue

        hertz, old_ratio = Fraction(rpm) / 60, rounded.get(shaft, ratio)
        if old_ratio == 0:
            why = f"gearfreq: --at: {shaft} doesn't turn by the old method's rounded ratios"
            advice = "leave out the old-layout line to use the exact method alone"
            expect(run("frequencies", "train", *running), (2, [], f"{why}: {advice}\n"))
            continue

        exact = exact_signals(train, speeds, hertz / abs(ratio))
        old = old_signals(train, rounded, hertz / abs(old_ratio)) if rounded else {}
        check_frequencies(running, exact, old, warned)
        reports.append((running, exact, old))
        seen["--at a shaft that turns backward"] += ratio < 0
        seen["--at a shaft that orbits"] += train.carriers[shaft] != HOUSING
        seen["--at a shaft whose ratio is rounded"] += old_ratio != ratio
        seen["--at a shaft outside the old layout"] += bool(rounded) and shaft not in rounded
    check_labels(train, *random.choice(reports), warned, random.choice([0, 2]))


def check(train):
    Path("train").write_text("\n".join(train.lines))
    speeds = train.solve()
    if speeds is None or any(shaft not in speeds for shaft in train.carriers):
        return check_refusal(train, speeds)

    seen["solved"] += 1
    for first, second, frame in train.meshes:
        seen["a mesh on a planet's planet"] += train.carriers.get(frame, HOUSING) != HOUSING
        for gear in [first, second]:
            seen["copies that take no part"] += gear.count < train.copies.get(gear.shaft, 1)

    rpm = random.choice(["18", "12.1", "1.5e3"])
    exact = exact_signals(train, speeds, Fraction(rpm) / 60)
    rounded = old_speeds(train, speeds) if train.layout else {}
    old = old_signals(train, rounded, Fraction(rpm) / 60) if rounded else {}
    warned = warnings(train)
    check_ratios(train, speeds, warned)
    check_frequencies(["--rpm", rpm], exact, old, warned)
    for reach in [0, random.choice([1, 2, 3, 20])]:
        check_labels(train, ["--rpm", rpm], exact, old, warned, reach)
    check_at(train, rpm, speeds, rounded, warned)


random.seed(1)
for _ in range(400):
    check(any_train())
for _ in range(100):
    check(any_turbine())

# The trains have to keep reaching each of these cases.
CASES = [
    "solved",
    "locked",
    "undetermined",
    "a mesh on a planet's planet",
    "copies that take no part",
    "a ratio that's a tie",
    "a bearing that only the exact method knows",
    "races that turn opposite ways",
    "an old frequency whose exact one is 0",
    *(f"a ring that's {gap} teeth out" for gap in [-5, -4, 4, 5]),
    *(f"a sun that's {gap} teeth larger" for gap in [4, 5]),
    "a gear in no mesh",
    "a lone planet",
    *(f"a bearing with {excess} rollers too many" for excess in [0, 1]),
    "several warnings",
    "three parts fit",
    "identified",
    "unidentified",
    "changed",
    "ambiguous by the old method",
    "ambiguous by the exact method",
    "ambiguous by both methods",
    *(
        f"a sideband of {centre} by the {method} method"
        for centre in ["meshing", "roller", "outer", "inner"]
        for method in ["old", "exact"]
    ),
    "a sideband that's near, but not above 0",
    "sidebands that tie",
    "a fault and its sideband both fit",
    "nearer to the centre by the old method",
    "nearer to the centre by the exact method",
    "both sides by the old method",
    "both sides by the exact method",
    "both sides of a harmonic",
    "--at a shaft that's held still",
    "--at a shaft that turns backward",
    "--at a shaft that orbits",
    "--at a shaft whose ratio is rounded",
    "--at a shaft outside the old layout",
]
assert all(seen[case] >= 20 for case in CASES), {case: seen[case] for case in CASES}
