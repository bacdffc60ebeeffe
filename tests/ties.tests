// Which results count as ties, and so go to the even digit.

import sigfig { Figure, count, exact, measured }

// It's truly 2.25, which is a tie.
fn cut_tie() -> Figure { measured("1.5").sqrt().pow(4) }

test "half of a concentration is the same after a trip through its pH" {
  (text, half) = each(("2.5e-4", "1.2e-4"), ("2.7e-4", "1.4e-4"))
  expect measured(text).log().exp10().div(count(2)).scientific() == half
}

test "a tie goes to the even digit after a root" {
  expect cut_tie().plain() == "2.2" and measured("1.5").root(3).pow(6).plain() == "2.2"
}

test "a tie goes to the even digit after a logarithm, or a long fraction" {
  (tie, long) = (measured("2.5").mul(measured("0.50")), measured("1.2345").pow(30))
  expect tie.ln().exp().plain() == "1.2" and tie.mul(long).div(long).plain() == "1.2"
}

test "a result that's too far from a tie isn't one" {
  expect cut_tie().add(exact("1e-20")).plain() == "2.3"
}

test "only a true tie counts if no operand was cut, even in a step that cuts" {
  (tie, hair) = (measured("1.2").add(exact("0.05")), exact("1e-40"))
  expect tie.add(hair).plain() == "1.3"
  expect tie.add(exact(each("1e-200", "(2e-80)^(1/2)", "e^(-100)"))).plain() == "1.3"
  expect tie.mul(hair.exp()).plain() == "1.3"
  expect tie.pow(2).add(hair).sqrt().plain() == "1.3"
  expect measured("0.50").add(hair).pow(3).plain() == "0.13"
  expect measured("2.0").sub(hair).pow(-3).plain() == "0.13"
}

test "a root, logarithm or antilogarithm that's a fraction isn't a cut" {
  two = each(measured("4.0").sqrt(), measured("100").log(), measured("0.00").exp().mul(count(2)))
  expect two.add(exact("0.05")).add(exact("1e-40")).plain() == "2.1"
}
