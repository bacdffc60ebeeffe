// The edges of the range, and what's refused beyond them.

import sigfig { count, exact, measured, parse }

test "a result beyond the furthest places is refused" {
  expect measured("1e9000").mul(measured("1e9000")) fails :out_of_range
  expect measured("9e10000").add(measured("9e10000")) fails :out_of_range
  expect measured("0e-9000").div(exact("1e9000")) fails :out_of_range
  expect exact("1e-9000").div(exact("1e9000")) fails :out_of_range
}

test "a result is accepted right up to the furthest places" {
  (largest, smallest) = (measured("9e10000"), measured("1e-10000"))
  expect largest.add(exact("4.9e9999")).scientific() == "9e10000"
  expect largest.add(exact("5e9999")) fails :out_of_range
  expect smallest.mul(exact("0.95")).scientific() == "1e-10000"
  expect smallest.mul(exact("0.949")) fails :out_of_range
  expect exact("1e-5000").mul(exact("1e-5000")) == exact("1e-10000")
  expect exact("1e-5000").mul(exact("1e-5001")) fails :out_of_range
}

test "a power with no answer in range is refused" {
  expect each(count(0), measured("0.0")).pow(-1) fails :division_by_zero
  expect each(count(2), measured("0.5"), measured("0.0")).pow(Int.max_value()) fails :out_of_range
}

test "a typed formula's power has to be in range by itself" {
  expect exact("1e-100*e^(23000)") succeeds
  expect exact("1e-100*e^(23100)") fails :out_of_range
}

test "everyday exact work can be too long to keep" {
  daily = count(1).add(exact("0.05/365"))
  expect measured("1000.00").mul(daily.pow(1825)).plain() == "1284.00"
  expect daily.pow(3650) fails :out_of_range

  decay = exact("1/2").root(24_100)
  expect measured("1.00").mul(decay) fails :root_too_large
}

test "the longest numbers can be used, printed and read back" {
  set_time_limit(120s)
  longest = measured("{"7".repeat(10_001)}.{"7".repeat(10_000)}")
  expect longest.significant_digits() == 20_001
  expect parse(longest.plain()).scientific() == longest.scientific()
  expect longest.div(count(3)).mul(count(3)) == longest

  long = measured("1.{"3".repeat(10_000)}")
  expect long.sqrt().pow(2).plain() == long.plain()

  // This one's digits end, but beyond the furthest place, so it has to print as a fraction.
  tiny = count(2).pow(-30_000)
  expect parse(tiny.plain()) == tiny
}
