// The last place of a zero's product, quotient, power or root.

import sigfig { Figure, count, exact, measured }
import ./ranges { FarPlace, FiveDigits, SmallDegree }

test "a reading of zero doesn't cost a sum a digit" {
  expect measured("0.0").mul(exact("1.8")).add(count(32)).plain() == "32.0"
  expect measured("24.37").sub(measured("0.00").mul(measured("1.025"))).explain()
    == "24.37 (4 significant digits, limited by 24.37)"

  celsius = measured("32.0").sub(count(32)).div(exact("1.8"))
  expect celsius.plain() == "0.0" and celsius.is_cancelled()
}

test "a zero has the finest place at which its bound is at most 1.6 units" {
  zero = measured("0.00")
  (figure, printed) = each(
    (zero.mul(count(2)), "0.00"),
    (zero.mul(count(3)), "0.00"),
    (zero.mul(exact("3.2")), "0.00"),
    (zero.div(count(3)), "0.00"),
    (zero.mul(count(4)), "0.0"),
    (zero.mul(count(2)).mul(count(2)), "0.0"),
    (zero.div(count(4)), "0.000"),
    (zero.mul(exact("0.32")), "0.000"),
    (zero.sqrt(), "0.0"),
    (measured("0.0").pow(2), "0.00"),
  )

  expect figure.plain() == printed
  expect figure.significant_digits() == 0 and not figure.is_cancelled()
}

test "a zero's hidden value has to round to zero at its place" {
  (tare, printed) = each(("0.998", "0.00"), ("0.9975", "0.00"), ("0.996", "0.0"), ("1.004", "0.0"))
  doubled = measured("1.00").sub(measured(tare)).mul(count(2))
  expect doubled.plain() == printed and doubled.is_cancelled()
}

test "a cancelled difference keeps its place under a factor of one that was cut" {
  reading = measured("{each(11..100)}.e-1")
  figure = measured("5.00").sub(measured("5.00")).mul(reading).div(reading.sqrt().pow(2))
  expect figure.plain() == "0.00" and figure.is_cancelled()
}

type Thousandths = Int where 321 <= it <= 3200

// Returns a reading of zero and a cancelled difference.
fn zeros(place: Int) -> List<Figure> {
  [measured("0e{place}"), measured("5e{place}").sub(measured("5e{place}"))]
}

test "a zero keeps its place under any factor over 0.32 and up to 3.2" (
  place: FarPlace,
  thousandths: Thousandths,
) {
  text = "{each("", "-")}{thousandths}e-3"
  for zero in zeros(place) {
    expect zero.mul(measured(text)).last_place() == place
    expect exact(text).mul(zero).last_place() == place
    expect zero.div(exact("1/{text}")).last_place() == place
  }
}

test "a zero keeps its place under a factor of one, however that was cut" (
  place: FarPlace,
  digits: FiveDigits,
  degree: SmallDegree,
) {
  (reading, long) = (measured("{digits}.e-2"), measured("1.2345").pow(30))
  for same in [reading.root(degree).pow(degree), reading.ln().exp(), reading.mul(long).div(long)] {
    for zero in zeros(place) {
      expect zero.mul(reading).div(same).last_place() == place
      expect zero.mul(same).div(reading).last_place() == place
    }
  }
}
