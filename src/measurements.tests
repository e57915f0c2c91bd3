import big { Integer }

const turbine_peaks: Str = embed "../examples/turbine.peaks"

// Main's tests call C, so stet doesn't damage their input. It can damage this.
test "the example's peaks are read in order" {
  expect read_peaks(turbine_peaks).map(peak => "{peak.written} = {peak.hertz}")
    == ["4.24 = 106/25", "65.4 = 327/5", "77 = 77", "140.2 = 701/5", "537.8 = 2689/5"]
}

type Digits = Int where it >= 1
type Places = Int where 0 <= it <= 25
type Exponent = Int where -280 <= it <= 280

test "a number has the same value in a peak, a speed or a tolerance, however it's written" (
  digits: Digits,
  places: Places,
  exponent: Exponent,
) {
  padded = digits.zero_pad(places)
  point = padded.size - places
  text = "{each("", "+", "00")}{padded[..point]}.{padded[point..]}{each("e", "E")}{exponent}"

  ten = Integer.from_int(10)
  above = ten.pow(max(exponent, 0)).mul_int(digits)
  value = Fraction.of(above, ten.pow(places + max(-exponent, 0)))
  expect read_peaks(text) == [Peak { written: text, hertz: value }]
  expect Rpm.read(text).map(rpm => rpm.hertz.times(60)) == value
  expect WrittenTolerance.read("{text}%")?.value == Tolerance { amount: value, unit: :percent }
  expect WrittenTolerance.read("{text}Hz")?.value == Tolerance { amount: value, unit: :hertz }
}
