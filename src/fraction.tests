type Divisor = i16 where it != 0

fn ratio(above: Int, below: Int) -> Fraction {
  Fraction.of(Integer.from_int(above), Integer.from_int(below))
}

test "a fraction is in lowest terms, with its sign on top" {
  expect "{ratio(6, -4)}" == "-3/2"
  expect "{ratio(-6, -3)}" == "2"
  expect "{ratio(0, -7)}" == "0"
}

test "arithmetic follows the school rules" (a: i16, b: Divisor, c: Divisor, d: Divisor) {
  (left, right) = (ratio(a, b), ratio(c, d))
  expect left.mul(right) == ratio(Int(a) * c, Int(b) * d)
  expect left.times(c) == ratio(Int(a) * c, b)
  expect left.div(right) == ratio(Int(a) * d, Int(b) * c)
  expect left.add(right) == ratio(Int(a) * d + Int(c) * b, Int(b) * d)
  expect left.sub(right) == ratio(Int(a) * d - Int(c) * b, Int(b) * d)
  expect left.abs() == ratio(Int(a).abs(), Int(b).abs())
}

test "a decimal is read exactly" {
  expect Fraction.read("0.1") == ratio(1, 10)
  expect Fraction.read("-12.50") == ratio(-25, 2)
  expect Fraction.read("2.97e+01") == ratio(297, 10)
  expect Fraction.read("1200") == ratio(1200, 1)
  expect Fraction.read("0.0") == ratio(0, 1)
  expect Fraction.read("1.000000000000000000000001") != ratio(1, 1)
}

test "anything else isn't a number" {
  text = each("", ".", "12,5", "1/2", "nan", "inf", "1 2", "1e999999999", "1e-999999999")
  expect Fraction.read(text) is none
}

test "a float loses its binary noise" {
  expect Fraction.of_float(5.7 * 3.6) == ratio(2052, 100)
  expect Fraction.of_float(10.0 * (1.0 - 28.0 / 300.0)) == ratio(136, 15)
  expect Fraction.of_float(0.0) == ratio(0, 1)
  expect Fraction.of_float(F64.max_value()) is not none
  expect Fraction.of_float(F64.infinity()) is none
}

type Term = Int where 1 <= it <= 5_000_000

test "a fraction is found again from a float that's a little off" (above: Term, below: Term) {
  noise = 1.0 + each(-8.0, 0.0, 8.0) * F64.epsilon()
  expect Fraction.of_float(F64(above) / F64(below) * noise) == ratio(above, below)
}

test "any finite float has a fraction, which is as good as equal to it" (number: F64) {
  found = Fraction.of_float(number)
  expect (found is not none) == number.is_finite()
  if found is some(fraction)
      and fraction.numerator.divide_to_float(fraction.denominator) is some(back) {
    expect (back - number).abs() <= 1.1e-14 * number.abs()
  }
}

test "a fraction is rounded for display" {
  expect ratio(40, 7).to_fixed(4) == "5.7143"
  expect ratio(-1, 8).to_fixed(2) == "-0.13"
  expect ratio(-1, 1000).to_fixed(2) == "0.00"
  expect ratio(120, 1).to_fixed(1) == "120.0"
}
