// Checks logarithms and antilogarithms, and their 50 guard digits, against series that are summed a
// term at a time, in decimal. It shares no code with the package.

import big { Integer }
import sigfig { Figure, count, exact, measured }
import ./ranges { NearPlace, SixDigits }

// Each of the model's numbers is a count of 10^-places.
const places = 200

fn ten_to(exponent: Int) -> Integer { Integer.from_int(10).pow(places + exponent) }

fn divide(a: Integer, b: Integer, rounding: Round = :down) -> Integer {
  a.div_rounded(b, rounding) else panic("the model divided by zero")
}

// Sums 2(z + z³/3 + z⁵/5 + …), where z is (above - below) / (above + below).
fn ln_by_series(above: Int, below: Int) -> Integer {
  (difference, total) = (above - below, Integer.from_int(above + below))
  var sum = Integer.from_int(0), power = divide(ten_to(0).mul_int(2 * difference), total), odd = 1
  while not power.is_zero() {
    sum = sum.add(divide(power, Integer.from_int(odd)))
    power = divide(power.mul_int(difference * difference), total.mul(total))
    odd += 2
  }

  sum
}

fn slow_ln(units: Int, place: Int) -> Integer {
  tens = units.ilog10()
  ln_by_series(units, 10.pow(tens)).add(ln_by_series(10, 1).mul_int(tens + place))
}

fn slow_exp(exponent: Integer) -> Integer {
  var sum = Integer.from_int(0), term = ten_to(0), position = 0
  while not term.is_zero() {
    sum = sum.add(term)
    position += 1
    term = divide(term.mul(exponent), ten_to(0).mul_int(position))
  }

  sum
}

type Call = log | ln | exp10 | exp

fn Call.on_figure(self, figure: Figure) -> Figure {
  match self {
    :log => figure.log()
    :ln => figure.ln()
    :exp10 => figure.exp10()
    :exp => figure.exp()
  }
}

fn Call.on_model(self, units: Int, place: Int) -> Integer {
  match self {
    :log => divide(slow_ln(units, place).mul(ten_to(0)), slow_ln(10, 0))
    :ln => slow_ln(units, place)
    :exp10 => slow_exp(divide(ten_to(place).mul_int(units).mul(slow_ln(10, 0)), ten_to(0)))
    :exp => slow_exp(ten_to(place).mul_int(units))
  }
}

fn rounded(value: Integer, place: Int) -> Integer { divide(value, ten_to(place), :half_even) }

// Returns the finest place that shows no more digits than that.
fn finest_place(value: Integer, digits: Int) -> Int {
  place = value.abs().decimal().size - places - digits
  if rounded(value, place).abs().decimal().size > digits { place + 1 } else { place }
}

// Expects the figure to show the value, and to hold it to within `slack` in the 50th guard digit.
fn expect_value(figure: Figure, value: Integer, place: Int, slack: F64 = 1.0) {
  expect figure.plain() == measured("{rounded(value, place)}.e{place}").plain()
  expect figure.limited_by() == "input"

  error = figure.sub(exact("{rounded(value, place - 50)}e{place - 50}"))
  expect error.mul(exact("1e{50 - place}")).unrounded() is some(units) and units.abs() <= slack
}

type Whole = Int where -40 <= it <= 40
type Exponent { whole: Whole, millionths: SixDigits, decimals: Decimals }
type Decimals = Int where 0 <= it <= 6

fn Exponent.units(self) -> Int { (@whole * 1_000_000 + @millionths) / 10.pow(6 - @decimals) }

test "a measurement's logarithm agrees with the model" (
  units: SixDigits,
  place: NearPlace,
  hidden: i8,
) {
  figure = measured("{units}.e{place}", "input").add(exact("{hidden}e{place - 3}"))
  for call in [Call.log, :ln] {
    value = call.on_model(1000 * units + hidden, place - 3)
    expect_value(call.on_figure(figure), value, -"{units}".size)
  }
}

test "a measurement's antilogarithm agrees with the model" (exponent: Exponent, hidden: i8) {
  (units, place) = (exponent.units(), -exponent.decimals)
  figure = measured("{units}.e{place}", "input").add(exact("{hidden}e{place - 3}"))
  for call in [Call.exp10, :exp] {
    value = call.on_model(1000 * units + hidden, place - 3)
    expect_value(call.on_figure(figure), value, finest_place(value, max(exponent.decimals, 1)))
  }
}

// Multiplies an exact result by sevenths / 7, and has that meet measurements.
fn expect_exact_value(figure: Figure, value: Integer, sevenths: Int, place: Int) {
  multiple = figure.mul(count(sevenths)).div(count(7))
  product = divide(value.mul_int(sevenths), Integer.from_int(7))

  // A fraction can land on a tie, which the model's own error would break.
  if not multiple.plain().trim_suffix("(exact)").has('(') {
    expect multiple.sub(exact("{product}e{-places}")).add(measured("0e-100")).is_zero()
    return
  }

  expect_value(measured("0e{place}", "input").add(multiple), product, place)

  one = measured("1.000", "input")
  expect_value(one.mul(multiple), product, finest_place(product, 4))

  // Dividing turns an error in the last digit of 1.0… into as many as five in that of 9.9….
  inverse = divide(ten_to(places), product)
  expect_value(one.div(multiple), inverse, finest_place(inverse, 4), slack: 6.0)
}

test "an exact logarithm agrees with the model" (
  units: SixDigits,
  place: NearPlace,
  sevenths: i16,
  known_to: NearPlace,
) {
  for call in [Call.log, :ln] {
    figure = call.on_figure(exact("{units}e{place}"))
    expect_exact_value(figure, call.on_model(units, place), sevenths, known_to)
  }
}

test "an exact antilogarithm agrees with the model" (
  exponent: Exponent,
  sevenths: i16,
  known_to: NearPlace,
) {
  (units, place) = (exponent.units(), -exponent.decimals)
  for call in [Call.exp10, :exp] {
    figure = call.on_figure(exact("{units}e{place}"))
    expect_exact_value(figure, call.on_model(units, place), sevenths, known_to)
  }
}
