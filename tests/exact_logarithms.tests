// Exact numbers such as ln 2 and e^(1/3), and what can be done with them.

import sigfig { Figure, count, exact, measured, parse }

fn formulas() -> List<Figure> {
  ["ln(2)", "-log(7/3)", "5/9*10^(1/2)", "e^(-3)"].map(text => exact(text))
}

test "an exact logarithm or antilogarithm prints in full, and reads back as itself" {
  (text, printed) = each(
    ("ln(2)", "ln(2)"),
    ("ln(0.5)", "-ln(2)"),
    ("log(2.5)", "log(5/2)"),
    ("-10^(1.2347)", "-10^(12347/10000)"),
    ("e^(-1)", "e^(-1)"),
    ("-1.5 * e^(1/3)", "-3/2*e^(1/3)"),
    ("10*10^(1/2)", "10*10^(1/2)"),
  )

  figure = exact(text)
  expect figure.is_exact() and not figure.is_zero() and figure.limited_by() is none
  expect figure.plain() == "{printed} (exact)" and figure.scientific() == figure.plain()
  expect parse(figure.plain()) == figure
}

test "a formula that's a fraction is read as that fraction" {
  expect exact("2*log(0.001)") == count(-6) and exact("10^(-2)") == exact("0.01")
  expect exact(each("ln(1)", "0*ln(2)")) == count(0) and exact("e^(0)") == count(1)
}

test "a malformed formula is refused" {
  text = each("ln(2", "ln()", "ln 2", "lg(2)", "2^(3)", "--ln(2)", "*ln(2)", "ln(2)*3", "ln(ln(2))")
  expect exact(text) fails :not_a_number(_)
  expect exact("3*ln(x)") fails :not_a_number("3*ln(x)")
  expect exact(each("ln(0)", "log(-2)")) fails :no_logarithm
}

test "a multiple by an exact fraction is exact, and reads back" (above: i16, below: u8) {
  fraction = count(above).div(count(Int(below) + 1))
  for figure in formulas() {
    multiple = figure.mul(fraction)
    expect multiple.is_exact() and multiple == fraction.mul(figure)
    expect parse(multiple.plain()) == multiple and parse(multiple.neg().plain()) == multiple.neg()
    expect if above == 0 { multiple == count(0) } else { multiple.div(fraction) == figure }
  }
}

test "an exact logarithm meets a measurement either way round, and never limits it" {
  (ln_two, x) = (exact("ln(2)"), measured("2.5000", "x"))
  (figure, text) = each(
    (ln_two.add(x), "3.1931"),
    (x.add(ln_two), "3.1931"),
    (ln_two.sub(x), "-1.8069"),
    (x.sub(ln_two), "1.8069"),
    (ln_two.mul(x), "1.7329"),
    (x.mul(ln_two), "1.7329"),
    (ln_two.div(x), "0.27726"),
    (x.div(ln_two), "3.6067"),
  )

  expect figure.explain() == "{text} (5 significant digits, limited by x)"
}

test "a measurement that's divided by ln 2 has to come first" {
  (half_life, ln_two) = (measured("5730"), count(2).ln())
  expect half_life.div(ln_two).plain() == "8270"
  expect count(1).div(ln_two) fails :cannot_stay_exact
}

test "an exact logarithm can cancel a measurement" {
  expect measured("0.693").sub(exact("ln(2)")).is_cancelled()
  expect measured("0.693").add(exact("ln(1/2)")).is_cancelled()
}

test "an exact logarithm's guard digits can be seen as a float" {
  expect exact("ln(2)").unrounded() == 0.6931471805599453
  expect exact("-e^(1)").unrounded() == -2.718281828459045
  expect exact(each("e^(1000)", "e^(-1000)")).unrounded() is none
}

test "work that changes nothing leaves an exact logarithm as it was" {
  figure = each(formulas())
  expect figure.add(count(0)) == figure and count(0).sub(figure) == figure.neg()
  expect figure.pow(1) == figure and figure.root(1) == figure
  expect figure.pow(0) == count(1) and count(0).div(figure) == count(0)
}

test "other work with an exact logarithm is refused, and not rounded" {
  (figure, irrational) = (each(formulas()), each(count(2).sqrt(), exact("ln(3)")))
  expect figure.add(count(1)) fails :cannot_stay_exact
  expect irrational.sub(figure) fails :cannot_stay_exact
  expect figure.mul(irrational) fails :cannot_stay_exact
  expect irrational.mul(figure) fails :cannot_stay_exact
  expect figure.div(irrational) fails :cannot_stay_exact
  expect count(1).div(figure) fails :cannot_stay_exact
  expect figure.pow(each(2, -1)) fails :cannot_stay_exact
  expect figure.root(3) fails :cannot_stay_exact
  expect exact("ln(1/2)").sqrt() fails :negative_root
}

test "an exact formula is in range just when its first digit and its fractions are" {
  (inside, outside) = each(
    ("10^(10000)", "10^(10001)"),
    ("10^(-10000)", "10^(-10001)"),
    ("10^(10000.999)", "10^(10001.001)"),
    ("10^(-9999.999)", "10^(-10000.001)"),
    ("e^(23028.15)", "e^(23028.16)"),
    ("e^(-23025.85)", "e^(-23025.86)"),
    ("4e10000*ln(10)", "5e10000*ln(10)"),
    ("-1e-10000*ln(3)", "-1e-10000*ln(2)"),
  )

  expect parse(exact(inside).plain()) == exact(inside)
  expect exact(outside) fails :out_of_range
  expect exact("1e9000*e^(-23000)").mul(exact("1e9000")) fails :out_of_range
}
