// Changing units by an exact power of ten only moves the point.

import sigfig { Figure, count, exact, measured }

// It prints as 0.1, and hides 0.06.
fn difference() -> Figure { measured("1.0").sub(measured("0.94")) }

test "changing units doesn't make a difference more precise" {
  expect count(1000).mul(difference()).explain() == "100 (1 significant digit, limited by 1.0)"
  expect difference().div(count(1000)).plain() == "0.0001"
  expect difference().mul(count(-1)).plain() == "-0.1"
  expect measured("9.9").add(measured("0.06")).mul(count(1000)).plain() == "1.00e4"
}

test "the hidden value travels through a change of units" {
  expect count(1000).mul(difference()).mul(count(5)).plain() == "300"
}

test "multiplying by one doesn't rescue a difference from being cancelled" {
  figure = difference().mul(count(1)).sub(measured("0.054")).mul(count(1))
  expect figure.plain() == "0.0" and figure.is_cancelled()
}

test "a first power leaves a number as it is, and so does a first root" {
  expect difference().pow(1).plain() == "0.1" and difference().root(1).plain() == "0.1"
}

test "any other product takes its digits from the hidden value" {
  expect difference().mul(measured("1000.")).plain() == "60"
  expect difference().mul(count(1001)).plain() == "60"
  expect difference().mul(exact(each("(10)^(1/2)", "10^(1/2)"))).plain() == "0.2"
  expect difference().mul(exact("10*ln(2)")).plain() == "0.4"
  expect count(1000).div(difference()).plain() == "20000"
}

type Tens = Int where -60 <= it <= 60

// Returns the same digits as the figure shows, with the point moved.
fn moved_text(figure: Figure, tens: Int) -> Text {
  text = figure.scientific()
  (digits, exponent) = text.cut('e')
  "{digits}e{(exponent?.to_int() else panic("it has an exponent")) + tens}"
}

fn expect_only_the_point_moves(figure: Figure, tens: Int) {
  sign = each("", "-")
  (factor, inverse) = (exact("{sign}1e{tens}"), exact("{sign}1e{-tens}"))
  for moved in [figure.mul(factor), factor.mul(figure), figure.div(inverse)] {
    expect moved.scientific() == moved_text(if sign == "-" { figure.neg() } else { figure }, tens)
    expect moved.is_cancelled() == figure.is_cancelled()

    // Nothing that's hidden has been lost either.
    expect moved.div(factor) == figure
  }

  expect figure.pow(1) == figure and figure.root(1) == figure
}

test "whatever a measurement hides, a power of ten only moves its point" (hidden: i8, tens: Tens) {
  // Next to these, a hidden value can have more or fewer digits than are shown.
  reading = measured(each("0.0", "0.1", "-1.0", "10.0"))
  sum = reading.add(measured("{hidden}.e-3"))
  expect_only_the_point_moves(each(sum, sum.mul(exact("3.2")), sum.root(3)), tens)
}
