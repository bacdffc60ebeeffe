// Which results count as ties, and so go to the even digit.

import sigfig { Figure, count, exact, measured }
import ./ranges { FourDigits, NearPlace }

test "a quotient whose digits never end still comes back to an exact tie" {
  (text, rounded) = each(("2.5", "1.2"), ("2.7", "1.4"))
  divisor = count(each(3, 7, 11))
  expect measured(text).div(divisor).div(count(2)).mul(divisor).plain() == rounded
}

test "a root that's a fraction isn't cut, so it can land on a tie" {
  expect measured("6.25").sqrt().sub(exact("2.5")).unrounded() == 0.0
}

test "a zero's root that's a fraction isn't cut, so it can land on a tie" {
  sixth = measured("1.05").sub(measured("1.0")).mul(exact("5/9")).sqrt()
  expect sixth.mul(count(9)).add(exact("13.5")).plain() == "20"
}

test "a logarithm or antilogarithm that's a fraction has no error, so it can land on a tie" {
  (figure, value) = each(
    (measured("1.00e3").log(), "3"),
    (measured("1.00e-900").log(), "-900"),
    (measured("1.00").ln(), "0"),
    (measured("-900.00").exp10(), "1e-900"),
    (measured("0.00").exp(), "1"),
  )

  half = exact("5e{(figure.last_place() else panic("it's measured")) - 1}")
  expect figure.sub(exact(value)).unrounded() == 0.0
  expect figure.add(half).plain() == figure.plain() and figure.sub(half).plain() == figure.plain()
}

test "a term beyond the guard digits still breaks a tie" {
  tie = measured("1.0").add(exact("0.05"))
  expect tie.plain() == "1.0" and tie.add(measured("1e-200")).plain() == "1.1"
}

// It's truly 2.25, which is a tie.
fn cut_tie() -> Figure { measured("1.5").sqrt().pow(4) }

test "half of a concentration is the same after a trip through its pH" {
  (text, half) = each(("2.5e-4", "1.2e-4"), ("2.7e-4", "1.4e-4"))
  expect measured(text).log().exp10().div(count(2)).scientific() == half
}

test "a tie goes to the even digit after a root" {
  expect measured("1.5").pow(2).plain() == "2.2"
  expect cut_tie().plain() == "2.2" and measured("1.5").root(3).pow(6).plain() == "2.2"
}

test "a tie goes to the even digit after a logarithm, or a long fraction" {
  (tie, long) = (measured("2.5").mul(measured("0.50")), measured("1.2345").pow(30))
  expect tie.ln().exp().plain() == "1.2" and tie.mul(long).div(long).plain() == "1.2"
}

test "a result that's too far from a tie isn't one" {
  expect cut_tie().add(exact("1e-20")).plain() == "2.3"
}

test "only a true tie counts if no operand was cut, even in a step that cuts" {
  (tie, hair) = (measured("1.2").add(exact("0.05")), exact("1e-40"))
  expect tie.add(hair).plain() == "1.3"
  expect tie.add(exact(each("1e-200", "(2e-80)^(1/2)", "e^(-100)"))).plain() == "1.3"
  expect tie.mul(hair.exp()).plain() == "1.3"
  expect tie.pow(2).add(hair).sqrt().plain() == "1.3"
  expect measured("0.50").add(hair).pow(3).plain() == "0.13"
  expect measured("2.0").sub(hair).pow(-3).plain() == "0.13"
}

test "a root, logarithm or antilogarithm that's a fraction isn't a cut" {
  two = each(measured("4.0").sqrt(), measured("100").log(), measured("0.00").exp().mul(count(2)))
  expect two.add(exact("0.05")).add(exact("1e-40")).plain() == "2.1"
}

test "the root of a zero is a cut just when it's irrational" {
  (hidden, printed) = each(("0.03", "2"), ("0.04", "3"))
  root = measured("0.0").add(exact(hidden)).sqrt()
  expect root.is_zero()
  expect root.sub(root).add(exact("2.5")).add(exact("1e-40")).plain() == printed
}

// Each of these cuts a positive number's guard digits, and leaves its true value as it was.
type Detour = root | log | ln | long_fraction | exact_factor | exact_term

fn Detour.apply(self, figure: Figure) -> Figure {
  match self {
    :root => figure.root(3).pow(3)
    :log => figure.log().exp10()
    :ln => figure.ln().exp()
    :long_fraction => figure.mul(exact("1001/1003").pow(40)).mul(exact("1003/1001").pow(40))
    :exact_factor => figure.mul(count(2).sqrt()).mul(exact("1/2").sqrt())
    :exact_term =>
      figure.add(exact("(2e-40)^(1/2)")).sub(exact("(8e-40)^(1/2)")).add(exact("(2e-40)^(1/2)"))
  }
}

// Returns the tie just above a reading of units × 10^place, reached by each kind of last step.
fn ties_above(reading: Figure, units: Int, place: Int) -> List<Figure> {
  (half, stretch) = (exact("5e{place - 1}"), exact("{units}.5/{units}"))
  tie = reading.mul(stretch)
  [
    tie,
    stretch.mul(reading),
    reading.add(half),
    half.neg().sub(reading),
    reading.neg().div(stretch.pow(-1)),
    reading.mul(count(1000)).mul(stretch),
    count(1).div(tie.pow(-1)),
    tie.pow(-1).pow(-1),
    tie.pow(2).sqrt(),
    tie.ln().exp(),
  ]
}

fn expect_even_ties(units: Int, place: Int) {
  reading = measured("{units}.e{place}")
  expected = ties_above(reading, units, place).map(tie => tie.scientific())
  expect expected[2] == measured("{units + units % 2}.e{place}").scientific()
  for detour in Detour.all {
    expect ties_above(detour.apply(reading), units, place).map(tie => tie.scientific()) == expected
  }
}

test "any tie prints the same, whatever was cut on the way" (units: FourDigits, place: NearPlace) {
  expect_even_ties(units, place)
}

test "a tie that carries prints the same, whatever was cut on the way" {
  expect_even_ties(each(9, 99, 999), each(-3, 0, 3))
}

test "a logarithm that's a tie goes to the even digit" {
  tie = measured("{each(-30..30)}.e-1").add(exact("0.05"))
  expect tie.exp().ln().plain() == tie.plain() and tie.exp10().log().plain() == tie.plain()
}

test "a tie next to zero is a zero, whatever was cut on the way" (
  units: FourDigits,
  place: NearPlace,
) {
  reading = measured("{units}.e{place}")
  quarter = exact("{each("", "-")}25e{place - 2}")
  for detour in Detour.all {
    error = detour.apply(reading).sub(reading)
    for tie in [error.add(quarter).add(quarter), error.add(quarter).mul(count(2))] {
      expect tie.is_cancelled() and tie.last_place() == place
    }
  }
}

test "after a cut, a tie reaches just 10^-30 of a unit to either side" {
  // This was cut, but its error is gone.
  zero = cut_tie().sub(cut_tie())
  (tie, edge, even, odd) = each(
    ("1.25", "1e-31", "1.2", "1.3"),
    ("1.35", "-1e-31", "1.4", "1.3"),
    ("-1.25", "-1e-31", "-1.2", "-1.3"),
    ("-1.35", "1e-31", "-1.4", "-1.3"),
  )

  expect zero.add(exact(tie)).add(exact(edge)).plain() == even
  expect zero.add(exact(tie)).add(exact(edge).mul(exact("1.000000001"))).plain() == odd
}

test "a tie survives a cut's error that's magnified nearly 10^20 times" {
  // This is truly zero, but the cut leaves 5 in the 51st guard digit.
  tiny = exact(each("1e-200", "-1e-200"))
  var error = measured("0.0").add(tiny).sub(tiny)
  for _ in 0..66 { error = error.add(error) }
  expect error.add(exact("1.25")).plain() == "1.2" and error.add(exact("1.35")).plain() == "1.4"
}

test "a result that counts as a tie keeps its own hidden value" {
  hair = exact("9e-32")
  near = each(cut_tie(), cut_tie().sub(exact("2.2"))).add(hair)
  expect near.plain() == near.sub(hair).plain()

  // Losing the hair would put this true tie out of reach.
  same = near.mul(count(2)).div(count(2))
  tripled = same.add(same).add(same).sub(hair.mul(count(3)))
  expect tripled.plain() == if near.is_zero() { "0.2" } else { "6.8" }
}

test "a sum that counts as the tie next to zero isn't cancelled, since nothing was subtracted" {
  barely = measured("0.0").add(exact("0.05")).add(exact("1e-200"))
  sum = barely.add(exact("1e-40"))
  expect barely.plain() == "0.1" and sum.plain() == "0.0" and not sum.is_cancelled()
}

test "a cut is remembered through a change of sign or of units" {
  near = measured("1.2").add(exact("0.05")).add(exact("1e-200"))
  for same in [near.neg().neg(), near.mul(count(1000)).div(count(1000)), near.pow(1)] {
    expect same.plain() == "1.3" and same.add(count(0)).plain() == "1.2"
  }
}
