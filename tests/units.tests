// Changing units by an exact power of ten only moves the point.

import sigfig { Figure, count, exact, measured }

// It prints as 0.1, and hides 0.06.
fn difference() -> Figure { measured("1.0").sub(measured("0.94")) }

test "changing units doesn't make a difference more precise" {
  expect count(1000).mul(difference()).explain() == "100 (1 significant digit, limited by 1.0)"
  expect difference().div(count(1000)).plain() == "0.0001"
  expect difference().mul(count(-1)).plain() == "-0.1"
  expect measured("9.9").add(measured("0.06")).mul(count(1000)).plain() == "1.00e4"
}

test "the hidden value travels through a change of units" {
  expect count(1000).mul(difference()).mul(count(5)).plain() == "300"
}

test "multiplying by one doesn't rescue a difference from being cancelled" {
  figure = difference().mul(count(1)).sub(measured("0.054")).mul(count(1))
  expect figure.plain() == "0.0" and figure.is_cancelled()
}

test "a first power leaves a number as it is, and so does a first root" {
  expect difference().pow(1).plain() == "0.1" and difference().root(1).plain() == "0.1"
}

test "any other product takes its digits from the hidden value" {
  expect difference().mul(measured("1000.")).plain() == "60"
  expect difference().mul(count(1001)).plain() == "60"
  expect difference().mul(exact(each("(10)^(1/2)", "10^(1/2)"))).plain() == "0.2"
  expect difference().mul(exact("10*ln(2)")).plain() == "0.4"
  expect count(1000).div(difference()).plain() == "20000"
}
