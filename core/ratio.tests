import ./helpers { fraction, number }

test "arithmetic is exact" {
  expect number("0.1").add(number("0.20")) == number("3e-1")
  expect fraction(1, 3).mul(number("3")) == number("1")
  expect fraction(1, 6).add(fraction(1, 2).neg()) == fraction(-1, 3)
  expect number("-1200").abs() == Ratio.from_int(1200)
  expect number("-0.4").reciprocal() == number("-2.5")
  expect number("0.0").reciprocal() fails :division_by_zero
}

test "the leading place is right on both sides of a power of ten" {
  (text, place) = each(("1", 0), ("9.99", 0), ("-10", 1), ("0.1", -1), ("0.0999", -2))
  expect number(text).leading_place() == place
}
