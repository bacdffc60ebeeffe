// README.md promises 50 guard digits. These tests write that number out, so that they fail if the
// package's own constant shrinks, and they check each root by raising it to a power.

import big { Integer }
import sigfig { Figure, count, exact, measured }
import ./ranges { FourDigits, NearPlace, SmallDegree }

test "the unrounded value shows the guard digits" {
  expect measured("4.56").mul(measured("1.4")).unrounded() == 6.384
  expect count(2).sqrt().unrounded() == F64(2).sqrt() and count(0).unrounded() == 0.0
  expect measured(each("1e400", "1e-400")).unrounded() is none
}

// Returns how far a result's hidden value is from `units` × 10^place, in units of that place.
fn error(figure: Figure, units: Integer, place: Int) -> F64 {
  difference = figure.sub(exact("{units}e{place}")).mul(exact("1e{-place}"))
  difference.unrounded() else panic("it's near enough to fit in a float")
}

// Returns the root of digits × 10^exponent as a count of 10^place, rounded down. It tries each bit
// in turn.
fn slow_root(digits: Int, exponent: Int, degree: Int, place: Int) -> Integer {
  target = Integer.from_int(digits).mul(Integer.from_int(10).pow(exponent - place * degree))
  var root = Integer.from_int(0)
  for bit in reverse 0..target.magnitude.bit_length() / degree + 1 {
    larger = root.add(Integer.from_int(1).shl(bit))
    if larger.pow(degree).compare(target) <= 0 { root = larger }
  }

  root
}

// Expects the hidden value to be within `slack` units of the root, in the 50th guard digit.
fn expect_root(figure: Figure, digits: Int, exponent: Int, degree: Int, slack: F64 = 1.0) {
  place = (figure.last_place() else panic("it's measured")) - 53
  expect error(figure, slow_root(digits, exponent, degree, place), place).abs() <= slack * 1000.0
}

test "an exact root in a sum has 50 guard digits" (
  digits: FourDigits,
  exponent: NearPlace,
  degree: SmallDegree,
  place: NearPlace,
) {
  (root, zero) = (exact("{digits}e{exponent}").root(degree), measured("0e{place}"))
  expect_root(zero.add(root), digits, exponent, degree)
  expect_root(root.neg().sub(zero).neg(), digits, exponent, degree)
}

test "an exact root in a product has 50 more digits than the product shows" (
  digits: FourDigits,
  exponent: NearPlace,
  degree: SmallDegree,
) {
  root = exact("{digits}e{exponent}").root(degree)
  one = measured(each("1", "1.000"))
  expect_root(one.mul(root), digits, exponent, degree)

  // Dividing turns an error in the last digit of 1.0… into as many as five in that of 9.9….
  expect_root(one.div(count(1).div(root)), digits, exponent, degree, slack: 6.0)
}

test "a root of a measurement has 50 guard digits" (
  digits: FourDigits,
  exponent: NearPlace,
  degree: SmallDegree,
) {
  base = measured("{digits}.e{exponent}")
  expect_root(base.root(degree), digits, exponent, degree)

  // Here the digits are all hidden.
  expect_root(measured("0e{exponent + 5}").add(base).root(degree), digits, exponent, degree)
}

test "a fraction that has grown long keeps 50 guard digits" {
  base = Integer.from_int(7)
  place = each(-20, 0, 20)
  fraction = count(1).div(count(7).pow(200)).mul(exact("1e{170 + place}"))
  figure = measured("0e{place}").add(fraction)
  units = Integer.from_int(10).pow(223).div_rounded(base.pow(200), :down) else panic("it's not 0")
  expect error(figure, units, place - 53).abs() <= 1000.0
}

test "the 50th guard digit of an exact root is kept, though it can't break a tie" {
  // √2 lies between these two, which differ in the 51st decimal place.
  (near, side) = each(
    ("1.414213562373095048801688724209698078569671875376948", 1.0),
    ("1.414213562373095048801688724209698078569671875376949", -1.0),
  )

  figure = measured("1.0").add(exact("0.05")).add(count(2).sqrt()).sub(exact(near))
  expect error(figure, Integer.from_int(105), -2) * side > 0.0
  expect figure.plain() == "1.0"
}
