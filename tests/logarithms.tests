// The rules for logarithms and antilogarithms, mostly as a chemistry class would meet them.

import sigfig { count, exact, measured, parse }
import ./ranges { AnyDigits, AnyPlace }

test "a logarithm has a decimal place for each significant digit" {
  expect measured("2.5e-4", "acid").log().neg().explain()
    == "3.60 (3 significant digits, limited by acid)"
  expect measured("2.50").ln().plain() == "0.916"
  expect measured("1200").log().plain() == "3.08"
  expect measured("1.00e3").log().plain() == "3.000"
  expect measured("1.0001", "x").log().explain() == "0.00004 (1 significant digit, limited by x)"
}

test "a buffer's pH is limited by its least precise concentration" {
  ratio = measured("0.150", "base").div(measured("0.10", "acid"))
  expect measured("4.756", "pKa").add(ratio.log()).explain()
    == "4.93 (3 significant digits, limited by acid)"
}

test "a logarithm works from the hidden value" {
  figure = measured("1.0").add(exact("0.049"))
  expect figure.plain() == "1.0" and figure.ln().plain() == "0.05"
}

test "a logarithm that rounds to zero is a measured zero" {
  figure = measured("1.00").sub(exact(each("0", "0.0001", "-1e-200")))
  zero = each(figure.log(), figure.ln())
  expect zero.plain() == "0.000" and zero.significant_digits() == 0 and not zero.is_cancelled()
  expect zero.mul(count(2)).plain() == measured("0.000").mul(count(2)).plain()
}

test "only a number that's known to be positive has a logarithm" {
  figure = each(
    measured("-2.5"),
    measured("0.00"),
    count(0),
    measured("5.432").sub(measured("5.43")),
    count(-1),
    count(2).sqrt().neg(),
    exact("1/2").ln(),
  )

  expect figure.log() fails :no_logarithm
  expect figure.ln() fails :no_logarithm
}

test "the logarithm of an exact fraction is exact" {
  expect count(1000).log() == count(3) and count(1).ln() == count(0)
  expect count(2).ln().plain() == "ln(2) (exact)" and parse("ln(2) (exact)") == count(2).ln()
  expect each(count(2).sqrt(), count(2).ln()).log() fails :cannot_stay_exact
}

test "ln 2 doesn't limit a half-life, or a product of any length" {
  expect count(2).ln().div(measured("1.21e-4", "k")).scientific() == "5.73e3"
  expect count(2).ln().div(measured("1.21e-4", "k")).limited_by() == "k"
  expect count(2).ln().mul(measured("1.{"0".repeat(69)}")).plain()
    == "0.6931471805599453094172321214581765680755001343602552541206800094933936"
}

test "the Nernst slope is exact until it meets the temperature" {
  slope = count(10).ln().mul(exact("8.314462618")).div(exact("96485.33212"))
  expect slope.is_exact()
  expect slope.mul(measured("298.15", "T")).explain()
    == "0.059159 (5 significant digits, limited by T)"
}

test "a logarithm is out of range if its last place is, or an exact one's first digit" {
  expect measured("9e10000").ln().plain() == "23028.0"
  expect measured("1e-10000").log().plain() == "-10000.0"
  expect measured("1.{"0".repeat(9999)}").log().last_place() == -10_000
  expect measured("1.{"0".repeat(10_000)}").log() fails :out_of_range
  expect count(1).add(exact("2e-10000")).ln() succeeds
  expect count(1).add(exact("2e-10000")).log() fails :out_of_range
}

test "an antilogarithm has a significant digit for each decimal place" {
  expect measured("-4.76").exp10().scientific() == "1.7e-5"
  expect measured("-0.0121", "kt").exp().explain() == "0.9880 (4 significant digits, limited by kt)"
}

test "an exponent that's known just to the ones place gives one digit" {
  expect measured("-7").exp10().scientific() == "1e-7"
  expect measured("10.").neg().exp10().scientific() == "1e-10"
  expect measured("-10.").exp10().scientific() == "1e-10"

  share = measured("7.5e4", "energy").div(measured("8.314")).div(measured("298")).neg().exp()
  expect share.scientific() == "7e-14" and share.limited_by() == "energy"
}

test "an exponent that's known more coarsely is refused" {
  exponent = each(measured("-10"), measured("1200").sub(count(1200)), measured("1e9000"))
  expect exponent.exp10() fails :coarse_exponent
  expect exponent.exp() fails :coarse_exponent
}

test "an exponent can be a zero, and its hidden value counts" {
  (zero, power) = each(
    (measured("4.76").sub(measured("4.76")), "1.0"),
    (measured("0.000"), "1.00"),
    (measured("4.76").sub(measured("4.764")), "0.99"),
    (measured("7.4").sub(measured("7")), "3"),
  )

  expect zero.is_zero() and zero.exp10().plain() == power
  expect not zero.exp10().is_cancelled() and not zero.exp().is_cancelled()
}

test "a logarithm's guard digits bring its reading back" {
  logarithm = measured("9.87", "x").log()
  expect logarithm.plain() == "0.994" and measured("0.994").exp10().plain() == "9.86"
  expect logarithm.exp10().explain() == "9.87 (3 significant digits, limited by x)"
  expect measured("10.0").ln().exp().plain() == "10.0"
}

fn expect_round_trips(text: Text) {
  reading = measured(text, "reading")
  expect reading.log().exp10().explain() == reading.explain()
  expect reading.ln().exp().explain() == reading.explain()
}

test "any positive reading comes back from its logarithm" (digits: AnyDigits, place: AnyPlace) {
  expect_round_trips("{digits}.e{place}")
}

test "a reading at the edge of a place, or of the range, comes back from its logarithm" {
  expect_round_trips(
    each("1", "1.000", "0.9999", "1200", "1.20e3", "1e-10000", "1.0e-9999", "1e10000", "9.99e10000")
  )
}

test "the antilogarithm of an exact fraction is exact" {
  expect count(-2).exp10() == exact("0.01") and count(0).exp() == count(1)

  power = exact("1.2347").exp10()
  expect power.is_exact() and power.mul(measured("1.00000")).plain() == "17.1672"
  expect each(count(2).sqrt(), count(2).ln()).exp() fails :cannot_stay_exact
}

test "an antilogarithm beyond the furthest places is refused, however large the exponent" {
  expect measured("-9999.5").exp10().scientific() == "3e-10000"
  expect measured("10000.9").exp10().scientific() == "8e10000"
  expect measured(each("-9999.50", "10001.", "20000.0")).exp10() fails :out_of_range

  huge = exact(each("1e9000", "-1e9000"))
  for exponent in [huge, huge.add(exact("1/3")), huge.add(measured("0.0"))] {
    expect exponent.exp() fails :out_of_range
    expect exponent.exp10() fails :out_of_range
  }
}
