// What `==` compares.

import sigfig { count, exact, measured }

test "a user can compare figures" {
  expect exact("24/2") == count(12) and count(0).neg() == count(0)
  expect measured("2.50", "mass") == measured("250.e-2", "mass")
  expect measured("2.50", "mass") != measured("2.5", "mass")
  expect measured("2.50", "mass") != measured("2.50", "volume")
  expect measured("2.50").add(exact("0.001")) != measured("2.50")
}

test "exact irrational numbers are compared by their formulas" {
  expect count(4).ln() != count(2).mul(count(2).ln())
  expect exact("1/2").exp10() != count(10).sqrt()
}

test "a result that was cut isn't equal to one that wasn't" {
  (fourth_power, square) = (measured("1.5").sqrt().pow(4), measured("1.5").pow(2))
  (cut, uncut) = (fourth_power.sub(fourth_power), square.sub(square))
  expect cut != uncut
  expect cut.explain() == uncut.explain() and cut.unrounded() == uncut.unrounded()
}
