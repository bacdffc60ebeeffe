// The precision of sums and differences, and when they're cancelled.

import sigfig { count, exact, measured }

test "a sum keeps the coarsest place, and names the term that has it" {
  (fine, coarse, sum) = each(
    ("12.11", "18.0", "30.1"),
    ("34.5", "1200", "1200"),
    ("0.06", "9.9", "10.0"),
    ("-0.004", "-1.20", "-1.20"),
    ("1.1e2", "900", "1.0e3"),
    ("23.456", "0.00", "23.46"),
  )

  (a, b) = (measured(fine, "fine"), measured(coarse, "coarse"))
  expect a.add(b).plain() == sum and a.add(b).limited_by() == "coarse"
  expect b.add(a) == a.add(b)
}

test "of two terms that are as coarse, the first is named" {
  expect measured("1.0", "a").add(measured("22.0", "b")).limited_by() == "a"
}

test "an exact term doesn't limit a sum" {
  expect measured("21.4567").add(exact("273.15")).plain() == "294.6067"
  expect count(1).sub(measured("0.250")).plain() == "0.750"
  expect exact("1/3").add(exact("1/6")) == exact("0.5")
  expect count(3).sub(count(3)) == count(0)
}

test "a running total is rounded once" {
  var total = measured("1.0")
  for _ in 0..10 { total = total.add(measured("0.04")) }
  expect total.plain() == "1.4"
}

test "a difference that loses every digit says so, and keeps its place" {
  difference = measured("5.432", "gross").sub(measured("5.43", "tare"))
  expect difference.is_cancelled() and difference.significant_digits() == 0
  expect difference.last_place() == -2
  expect difference.explain()
    == "0.00 (every significant digit cancelled, known to the nearest 0.01, limited by tare)"
  expect measured("1200").sub(count(1234)).plain() == "0e2"
}

test "adding a negative number cancels as subtracting does" {
  expect measured("5.43").add(each(measured("-5.432"), exact("-5.43"))).is_cancelled()
  expect not measured("0e2").add(measured("5.43")).is_cancelled()
}

test "a reading of zero hasn't been cancelled" {
  zero = measured("0.00", "start")
  expect not zero.is_cancelled() and not zero.sub(zero).is_cancelled()
  expect not measured("0.0").sub(measured("0.04")).is_cancelled()
  expect zero.explain()
    == "0.00 (no significant digits, known to the nearest 0.01, limited by start)"
}

test "a cancelled difference keeps its guard digits" {
  difference = measured("1.04").sub(measured("1.0"))
  expect difference.neg().is_cancelled() and difference.add(count(0)).is_cancelled()
  expect difference.add(difference).explain() == "0.1 (1 significant digit, limited by 1.0)"
  expect not difference.add(difference).is_cancelled()
}

test "a product or a root of a cancelled difference keeps its guard digits" {
  difference = measured("1.04").sub(measured("1.0"))
  expect difference.mul(count(1)).add(measured("0.03")).plain() == "0.1"
  expect difference.sqrt().add(measured("0.4")).plain() == "1"
  expect difference.sqrt().unrounded() == 0.2 and difference.pow(2).unrounded() == 0.0016
}

test "a root of a cancelled difference keeps its sign, or is zero if it has no root" {
  difference = measured("0.992").sub(measured("1.0"))
  expect difference.root(3).unrounded() == -0.2
  expect difference.sqrt().unrounded() == 0.0 and difference.sqrt().is_cancelled()
}

test "a result that comes from a cancelled difference, and has no digits, is cancelled too" {
  difference = measured("5.43").sub(measured("5.43"))
  (zero, two) = (measured("0.00"), measured("2.0"))
  expect zero.add(difference).is_cancelled() and difference.add(zero).is_cancelled()
  expect two.mul(difference).is_cancelled() and difference.mul(two).is_cancelled()
  expect difference.div(two).is_cancelled() and difference.pow(3).is_cancelled()
  expect difference.sqrt().is_cancelled()
  expect not zero.sqrt().is_cancelled() and not zero.pow(3).is_cancelled()
}
