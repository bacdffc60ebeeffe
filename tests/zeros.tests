// The last place of a zero's product, quotient, power or root.

import sigfig { Figure, count, exact, measured }
import ./ranges { FarPlace, FiveDigits, FourDigits, NearPlace, SmallDegree }

test "a reading of zero doesn't cost a sum a digit" {
  expect measured("0.0").mul(exact("1.8")).add(count(32)).plain() == "32.0"
  expect measured("24.37").sub(measured("0.00").mul(measured("1.025"))).explain()
    == "24.37 (4 significant digits, limited by 24.37)"

  celsius = measured("32.0").sub(count(32)).div(exact("1.8"))
  expect celsius.plain() == "0.0" and celsius.is_cancelled()
}

test "a zero has the finest place at which its bound is at most 1.6 units" {
  zero = measured("0.00")
  (figure, printed) = each(
    (zero.mul(count(2)), "0.00"),
    (zero.mul(count(3)), "0.00"),
    (zero.mul(exact("3.2")), "0.00"),
    (zero.div(count(3)), "0.00"),
    (zero.mul(count(4)), "0.0"),
    (zero.mul(count(2)).mul(count(2)), "0.0"),
    (zero.div(count(4)), "0.000"),
    (zero.mul(exact("0.32")), "0.000"),
    (zero.mul(exact("-e^(3)")), "0.0"),
    (zero.sqrt(), "0.0"),
    (measured("0.0").pow(2), "0.00"),
  )

  expect figure.plain() == printed
  expect figure.significant_digits() == 0 and not figure.is_cancelled()
}

test "a zero's place is rounded once too" {
  zero = measured("0.00")
  expect zero.mul(count(3)).mul(count(2)).div(count(6)).plain() == "0.00"

  // This one leaves its place, and is negated while it's away.
  negated = zero.mul(count(4)).neg()
  expect negated.plain() == "0.0" and negated.div(count(each(2, 4))).plain() == "0.00"
}

test "the root of a zero is as coarse as the root of the most that it could be" {
  (zero, root) = each(("0.00", "0.0"), ("0.000", "0.0"), ("0e4", "0e2"))
  expect measured(zero).sqrt().plain() == root
}

test "a zero's hidden value has to round to zero at its place" {
  (tare, printed) = each(("0.998", "0.00"), ("0.9975", "0.00"), ("0.996", "0.0"), ("1.004", "0.0"))
  doubled = measured("1.00").sub(measured(tare)).mul(count(2))
  expect doubled.plain() == printed and doubled.is_cancelled()
}

test "a product of a cancelled difference is cancelled, at a place that scales with it" {
  difference = measured("5.434").sub(measured("5.43", "tare"))
  (factor, product) =
    each(("1", "0.00"), ("2", "0.0"), ("10", "0.0"), ("-250", "0e1"), ("0.001", "0.00000"))
  scaled = difference.mul(each(exact(factor), measured(factor)))
  expect scaled.plain() == product and scaled.is_cancelled() and scaled.limited_by() == "tare"
}

test "a cut doesn't leave a zero with guard digits that would print as something else" {
  // This is a hair under 0.05, which is the most that 0.0 can be.
  difference = measured("1.0").add(exact("0.05")).sub(exact("1e-60")).sub(count(1))
  factor = count(each(3..30))
  product = difference.div(factor).mul(factor)
  expect product.is_zero() and product.add(count(0)).plain() == product.plain()
  expect difference.div(count(-6)).mul(count(6)).add(count(0)).plain() == "0.0"
}

test "a cancelled difference keeps its place under a factor of one that was cut" {
  reading = measured("{each(11..100)}.e-1")
  figure = measured("5.00").sub(measured("5.00")).mul(reading).div(reading.sqrt().pow(2))
  expect figure.plain() == "0.00" and figure.is_cancelled()
}

type Thousandths = Int where 321 <= it <= 3200

// Returns a reading of zero and a cancelled difference.
fn zeros(place: Int) -> List<Figure> {
  [measured("0e{place}"), measured("5e{place}").sub(measured("5e{place}"))]
}

test "a zero keeps its place under any factor over 0.32 and up to 3.2" (
  place: FarPlace,
  thousandths: Thousandths,
) {
  text = "{each("", "-")}{thousandths}e-3"
  for zero in zeros(place) {
    expect zero.mul(measured(text)).last_place() == place
    expect exact(text).mul(zero).last_place() == place
    expect zero.div(exact("1/{text}")).last_place() == place
  }
}

test "a zero keeps its place under a factor of one, however that was cut" (
  place: FarPlace,
  digits: FiveDigits,
  degree: SmallDegree,
) {
  (reading, long) = (measured("{digits}.e-2"), measured("1.2345").pow(30))
  for same in [reading.root(degree).pow(degree), reading.ln().exp(), reading.mul(long).div(long)] {
    for zero in zeros(place) {
      expect zero.mul(reading).div(same).last_place() == place
      expect zero.mul(same).div(reading).last_place() == place
    }
  }
}

// Returns readings of zero, and cancelled differences that hide a value. Times 3.2, a zero is right
// on the edge of its place, so a cut that went the wrong way would cost it one.
fn zeros_to_undo(place: Int) -> List<Figure> {
  (reading, edge) = (measured("0e{place}"), exact("3.2"))
  [
    reading,
    reading.mul(edge),
    measured("5432e{place - 1}").sub(measured("543e{place}")),
    measured("5431e{place - 1}").sub(measured("543e{place}")).mul(edge),
  ]
}

test "a zero gets its place back when an exact factor is divided out" {
  formulas = ["ln(2)", "-log(7/3)", "5/9*10^(1/2)", "e^(-3)"].map(text => exact(text))
  factor = each(formulas + [count(6).sqrt(), exact("1.05").pow(40)])
  for zero in zeros_to_undo(-2) {
    expect zero.mul(factor).div(factor).plain() == "0.00"
    expect zero.div(factor).mul(factor).plain() == "0.00"
    expect zero.mul(exact("e^(3)")).mul(exact("e^(-3)")).plain() == "0.00"
    expect zero.div(exact("e^(3)")).div(exact("e^(-3)")).plain() == "0.00"
  }
}

type Factor { above: FourDigits, below: FourDigits, degree: SmallDegree, exponent: NearPlace }

fn Factor.figure(self) -> Figure { exact("{@above}/{@below}").root(@degree).pow(7 * @exponent) }

test "a zero gets its place back when exact factors are undone" (
  place: NearPlace,
  factors: [Factor; 3],
) {
  zero = each(zeros_to_undo(place))
  var multiplied = zero, divided = zero

  // Each is undone by its inverse, since using it on both sides would cancel its error too.
  forward = factors.map(factor => factor.figure())
  for factor in forward + forward.map(factor => factor.pow(-1)) {
    multiplied = factor.mul(multiplied).mul(factor)
    divided = divided.div(factor)
  }

  expect multiplied.plain() == zero.plain() and divided.plain() == zero.plain()
}

test "a zero gets its place back when a measured factor is undone" (
  place: NearPlace,
  digits: FourDigits,
  degree: SmallDegree,
) {
  factor = measured("{digits}").root(degree)
  for zero in zeros_to_undo(place) {
    expect zero.mul(factor).div(factor).plain() == zero.plain()
    expect zero.div(factor).mul(factor).plain() == zero.plain()
  }
}

test "a zero gets its place back when a root is undone" {
  for zero in zeros_to_undo(each(-12..=12)) {
    for degree in 2..=7 { expect zero.root(degree).pow(degree).plain() == zero.plain() }
  }
}

test "the most that a zero could be keeps its guard digits through a root" {
  // This zero is at most 0.16. Each result's bound is a hair to one side of the edge of a place.
  (hair, one_place, other_place) = each(("1e-45", "0", "0e1"), ("-1e-45", "0.0", "0"))
  (zero, nudge) = (measured("0.0").mul(exact("3.2")), count(1).add(exact(hair)))
  expect zero.mul(count(2).sqrt()).mul(exact("0.5").sqrt()).mul(nudge).plain() == one_place
  expect zero.sqrt().pow(2).mul(count(10)).mul(nudge).plain() == other_place
}
