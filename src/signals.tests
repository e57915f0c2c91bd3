import big { Integer }
import ./train_file

// The exact signals whose part and cause begin with `start`, with the input at 2 Hz.
fn signals_of(text: Str, start: Str) -> List<Signal> {
  parsed = train_file.parse(text)
  exact(parsed, speeds.solve(parsed), Fraction.whole(2))
    .filter(signal => "{signal.part}, {signal.cause}".starts_with(start))
}

fn listed(text: Str, start: Str) -> List<Text> {
  signals_of(text, start).map(signal => "{signal.part}, {signal.cause}: {signal.hertz}")
}

fn spacings(text: Str, start: Str) -> List<Text> {
  signals_of(text, start).filter_map(signal => signal.sidebands.map(its => {
    "{signal.part}, {its.cause}: {its.centre} by {its.spacing}"
  }))
}

// The sun turns at 10 Hz, which is 8 Hz against the carrier.
const planetary = """
  shaft carrier
  shaft planets on carrier copies 3
  shaft sun
  input carrier
  gear ring on housing teeth 80 internal
  gear planet on planets teeth 30
  gear sun on sun teeth 20
  mesh ring planet
  mesh planet sun
  """

test "a planetary stage has the textbook frequencies" {
  expect listed(planetary, "") == [
    "shaft carrier, rotation: 2",
    "shaft planets, rotation: 16/3",
    "shaft sun, rotation: 10",
    "mesh ring with planet, meshing: 160",
    "gear ring, tooth against planet: 6",
    "gear planet, tooth against ring: 16/3",
    "mesh planet with sun, meshing: 160",
    "gear planet, tooth against sun: 16/3",
    "gear sun, tooth against planet: 24",
  ]
}

test "a gear that drives several fixed layshafts strikes each of them" {
  star = """
    shaft a
    shaft lay copies 4
    input a
    gear big on a teeth 60
    gear small on lay teeth 20
    mesh big small
    """
  expect listed(star, "gear")
    == ["gear big, tooth against small: 8", "gear small, tooth against big: 6"]
}

test "a sun has its planets to itself, whatever copies its shaft has" {
  copied = planetary.replace("shaft sun", "shaft sun copies {each(2, 3, 6)}")
  expect listed(copied, "") == listed(planetary, "")
}

const sizes = "rollers 10 diameter 20 pitch 100 angle 0"

test "a bearing's frequencies come from the C formulas" {
  expect listed("{planetary}\nbearing b on sun {sizes}", "bearing") == [
    "bearing b, cage (FTF): 4",
    "bearing b, roller (BSF): 24",
    "bearing b, outer race (BPFO): 40",
    "bearing b, inner race (BPFI): 60",
  ]
}

test "a bearing goes by the speed between its races" {
  outer = "bearing b, outer race (BPFO)"
  expect listed("{planetary}\nbearing b on planets {sizes}", outer) == ["{outer}: 64/3"]
  expect listed("{planetary}\nbearing b on sun in carrier {sizes}", outer) == ["{outer}: 32"]
}

test "a tooth spaces sidebands around each of its meshes, and no shaft or mesh has any" {
  expect spacings(planetary, "") == [
    "gear ring, meshing with planet: 160 by 6",
    "gear planet, meshing with ring: 160 by 16/3",
    "gear planet, meshing with sun: 160 by 16/3",
    "gear sun, meshing with planet: 160 by 24",
  ]
}

test "a bearing has sidebands on its roller and its inner race" {
  place = each("sun", "sun in housing", "housing in sun")
  expect spacings("{planetary}\nbearing b on {place} {sizes}", "bearing")
    == ["bearing b, roller (BSF): 24 by 4", "bearing b, inner race (BPFI): 60 by 10"]
}

test "if either race orbits, it's the outer one that turns" {
  place = each("planets", "planets in carrier", "carrier in planets")
  expect spacings("{planetary}\nbearing b on {place} {sizes}", "bearing")
    == ["bearing b, roller (BSF): 64/5 by 16/5", "bearing b, outer race (BPFO): 64/3 by 16/3"]
}

test "any bearing's frequencies can be made exact" (geometry: old_module.Geometry) {
  bearing = Bearing { name: "b", shaft: each(1, 2), support: housing, geometry }
  found = bearing_faults(bearing, train_file.parse(planetary).shafts, Fraction.whole(1))
  expect found.all(signal => signal.hertz.is_positive())
  expect found.filter_map(signal => signal.sidebands).all(its => its.spacing.is_positive())
}

type Rollers = Int where 1 <= it <= 200
type Diameter = Int where 1 <= it <= 200
type Bore = Int where 100 <= it <= 1000

fn quotient(above: Int, below: Int) -> Fraction {
  Fraction.of(Integer.from_int(above), Integer.from_int(below))
}

// These are the only angles whose cosines are fractions. A frequency that's even a hair off would
// miss a peak at the limit of the tolerance.
test "a bearing's frequencies are exactly the fractions that its formulas give" (
  rollers: Rollers,
  diameter: Diameter,
  bore: Bore,
) {
  (angle, twice_cosine) = each((0, 2), (60, 1), (90, 0))
  (unit, pitch) = (each("", "e-1", "e-3"), bore + diameter)
  line = "bearing b on carrier rollers {rollers} diameter {diameter}{unit} pitch {pitch}{unit}"

  // The races turn at 2 Hz, and the formulas' k is `offset / span`.
  (offset, span) = (diameter * twice_cosine, 2 * pitch)
  roller = quotient(span * span - offset * offset, 2 * span * diameter)
  expect listed("{planetary}\n{line} angle {angle}", "bearing") == [
    "bearing b, cage (FTF): {quotient(span - offset, span)}",
    "bearing b, roller (BSF): {roller}",
    "bearing b, outer race (BPFO): {quotient(rollers * (span - offset), span)}",
    "bearing b, inner race (BPFI): {quotient(rollers * (span + offset), span)}",
  ]
}
