// What `==` compares.

import sigfig { count, exact, measured }

test "a user can compare figures" {
  expect exact("24/2") == count(12) and count(0).neg() == count(0)
  expect measured("2.50", "mass") == measured("250.e-2", "mass")
  expect measured("2.50", "mass") != measured("2.5", "mass")
  expect measured("2.50", "mass") != measured("2.50", "volume")
  expect measured("2.50").add(exact("0.001")) != measured("2.50")
}
