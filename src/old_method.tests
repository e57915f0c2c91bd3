import ./train_file

const turbine: Str = embed "../examples/turbine.train"

// The old method's signals and then the exact method's, with the shaft named `at` turning at 1 Hz.
fn both_methods(text: Str, at: Str = "rotor") -> (List<Signal>, List<Signal>) {
  parsed = train_file.parse(text)
  layout = parsed.old_layout else panic("the test declares one")
  shaft = parsed.shafts.find_where(its => its.name == at) else panic("the test declares it")
  (solved, reading) = (speeds.solve(parsed), Reading { shaft, hertz: Fraction.whole(1) })
  old_signals = signals_of(parsed, solved, layout, reading)
  (old_signals, signals.exact(parsed, solved, solved.input_hertz(reading)))
}

// The old method's speed for each of its shafts on its carrier.
fn speeds_from(text: Str, at: Str) -> Text {
  (old_signals, _) = both_methods(text, at)
  old_signals[..5].map(signal => "{signal.hertz}").join(" ")
}

test "the old method multiplies ratios that have been rounded" {
  (old_signals, _) = both_methods(turbine)
  expect old_signals[..5].map(signal => "{signal.part} {signal.hertz.to_fixed(3)}") == [
    "shaft rotor 1.000",
    "shaft planets 2.500",
    "shaft low 5.700",
    "shaft middle 20.520",
    "shaft high 82.080",
  ]
}

test "the old method has its own centres and spacings" {
  (old_signals, _) = both_methods(turbine)
  spacings = old_signals.filter_map(signal => signal.sidebands.map(its => {
    "{signal.part} {its.centre.to_fixed(2)} by {its.spacing.to_fixed(2)}"
  }))

  expect spacings == [
    "gear ring 99.00 by 3.00",
    "gear planet 99.00 by 2.50",
    "gear planet 99.00 by 2.50",
    "gear sun 99.00 by 14.10",
    "gear low-gear 467.40 by 5.70",
    "gear middle-pinion 467.40 by 20.52",
    "gear middle-gear 1805.76 by 20.52",
    "gear high-pinion 1805.76 by 82.08",
    "bearing planet 8.44 by 1.43",
    "bearing planet 18.17 by 2.50",
    "bearing middle 78.92 by 8.98",
    "bearing middle 219.34 by 20.52",
    "bearing high 219.77 by 33.63",
    "bearing high 678.35 by 82.08",
  ]
}

const sizes = "rollers 9 diameter 8 pitch 39 angle 0"

// A bearing between each two of the layout's shafts and the housing, in either order.
fn every_bearing() -> Text {
  shafts = ["housing", "rotor", "planets", "low", "middle", "high"]
  shafts
    .flat_map(a => shafts.filter(b => b != a).map(b => "bearing {a}-{b} on {a} in {b} {sizes}"))
    .join("\n")
}

type Tenths = Int where 11 <= it <= 60
type Planets = Int where 1 <= it <= 7

// With ratios that are whole tenths, the fixed formulas in C are a reference for the solver.
test "the methods agree on every signal if rounding changes no ratio" (
  planet: Tenths,
  sun: Tenths,
  middle: Tenths,
  high: Tenths,
  planets: Planets,
) {
  set_time_limit(120s)

  // An internal gear reverses the shafts after it.
  (low_kind, middle_kind) = (each("", " internal"), each("", " internal"))
  text = "{turbine}{every_bearing()}"
    .replace("copies 3", "copies {planets}")
    .replace("housing teeth 99", "housing teeth {planet * sun}")
    .replace("planets teeth 39", "planets teeth {10 * sun}")
    .replace("low teeth 21\n", "low teeth {10 * planet}\n")
    .replace("low teeth 82\n", "low teeth {2 * middle}{low_kind}\n")
    .replace("middle teeth 23", "middle teeth 20")
    .replace("middle teeth 88", "middle teeth {3 * high}{middle_kind}")
    .replace("high teeth 22", "high teeth 30")
  (old_signals, exact_signals) = both_methods(text)
  expect old_signals == exact_signals
}

test "the old method knows nothing of parts outside its layout" {
  extended = """
    {turbine}
    shaft pump
    gear pump on pump teeth 31
    mesh middle-gear pump
    bearing pump on pump rollers 9 diameter 8 pitch 39 angle 0
    bearing pilot on low in pump rollers 9 diameter 8 pitch 39 angle 0
    """
  expect both_methods(extended).0 == both_methods(turbine).0
}

test "it doesn't matter which of a bearing's races is named first" {
  (shaft, carrier) = each(("high", "housing"), ("rotor", "housing"), ("planets", "rotor"))
  usual = both_methods("{turbine}bearing b on {shaft} {sizes}")
  expect usual.0.count(signal => signal.part.name == "b") == 4
  expect both_methods("{turbine}bearing b on {shaft} in {carrier} {sizes}") == usual
  expect both_methods("{turbine}bearing b on {carrier} in {shaft} {sizes}") == usual
}

test "a ratio that rounds to 0 leaves a bearing with the speed of its other race" {
  slowed = turbine.replace("high teeth 22", "high teeth 2000")
  (old_signals, _) = both_methods("{slowed}bearing b on high in middle {sizes}")
  expect old_signals == both_methods("{slowed}bearing b on middle {sizes}").0
}

test "a bearing that the old method doesn't know takes nothing from those after it" {
  pump = "{turbine}shaft pump\ngear pump on pump teeth 31\nmesh middle-gear pump\n"
  unknown = each("low in pump", "pump in low", "planets in pump", "pump", "housing in pump")
  last = "bearing last on low {sizes}"
  (old_signals, _) = both_methods("{pump}bearing unknown on {unknown} {sizes}\n{last}")
  expect old_signals.count(signal => signal.part.name == "last") == 4
  expect old_signals == both_methods("{turbine}{last}").0
}

test "the old method works back by its own rounded ratio in the housing" {
  expect speeds_from(turbine, "high") == "25/2052 125/4104 5/72 1/4 1"
  expect speeds_from(turbine, "middle") == "25/513 125/1026 5/18 1 4"
  expect speeds_from(turbine, "planets") == "2/3 5/3 19/5 342/25 1368/25"
}

test "from outside its layout, the old method takes the input's exact speed" {
  // The pump turns 80/7 times as fast as the rotor.
  pump = "{turbine}shaft pump\ngear pump on pump teeth 41\nmesh pump low-gear\n"
  expect speeds_from(pump, "pump") == "7/80 7/32 399/800 3591/2000 3591/500"
}

test "the old method can't work back from a shaft that its rounding has stopped" {
  expect speeds_from(turbine.replace("high teeth 22", "high teeth 2000"), "high") fails _
  expect speeds_from(turbine.replace("planets teeth 39", "planets teeth 98"), "planets") fails _
}
