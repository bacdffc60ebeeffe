test "a root keeps the digits of its base" {
  (base, degree, root) = each(
    ("2.000", 2, "1.414"),
    ("16.0", 2, "4.00"),
    ("-27.", 3, "-3.0"),
    ("1.8e-5", 2, "0.0042"),
    ("999", 3, "10.0"),
    ("2.50", 1, "2.50"),
    ("2.00000", 1000, "1.00069"),
    ("2.00000000000000000000000000000", 2, "1.41421356237309504880168872421"),
  )

  expect Measurement.parse(base, "base").root(degree).shown.plain() == root
}

test "a root is out of range only if its last digit is" {
  set_time_limit(120s)
  zeros = "0".repeat(10_000)
  expect Measurement.parse("4.{zeros}", "x").root(2).shown.plain() == "2.{zeros}"
  expect Measurement.parse("16.{zeros}", "x").root(2) fails :out_of_range
  expect Measurement.parse(each("9e10000", "1e-10000", "0e10000", "0e-10000"), "x")
    .root(each(1, 2, 3)) succeeds
}

test "a root with no answer, or too costly an answer, is refused" {
  expect Measurement.parse("-4.0", "x").root(2) fails :negative_root
  expect Measurement.parse("4.0", "x").root(each(20_000, Int.max_value())) fails :root_too_large
}
