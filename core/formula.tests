import ./helpers { number }

fn formula(function: Function, base: Base, text: Str) -> Formula {
  Formula { function, base, argument: number(text) }
}

fn cut_number(text: Str) -> Hidden { Hidden { value: number(text), is_cut: true } }

test "an irrational value keeps its true digits, and then a 5" {
  (value, digits) = each(
    (formula(:logarithm, :e, "2"), "0.69314718055"),
    (formula(:logarithm, :e, "1e-10000"), "-23025.850925"),
    (formula(:logarithm, :ten, "0.5"), "-0.30102999565"),
    (formula(:logarithm, :ten, "1.0000001"), "4.3429446015e-8"),
    (formula(:antilogarithm, :e, "-1"), "0.36787944115"),
    (formula(:antilogarithm, :e, "1000"), "1.9700711145e434"),
    (formula(:antilogarithm, :ten, "-99.5"), "3.1622776605e-100"),
  )

  expect value.as_fraction() is none and value.cut_to_digits(10) == cut_number(digits)
  expect value.cut_to_place(number(digits).leading_place() - 9) == cut_number(digits)
  expect value.cut_multiple_to_digits(number("-1e20"), 10).value
    == number(digits).mul(number("-1e20"))
}

test "a value that's a fraction isn't cut" {
  (value, fraction) = each(
    (formula(:logarithm, :e, "1"), "0"),
    (formula(:logarithm, :ten, "1e-1234"), "-1234"),
    (formula(:antilogarithm, :e, "0"), "1"),
    (formula(:antilogarithm, :ten, "-2"), "0.01"),
  )

  expect value.as_fraction() == number(fraction)
  whole = Hidden { value: number(fraction) }
  expect value.cut_to_digits(1) == whole and value.cut_to_place(5) == whole
}

test "a long run of zeros or nines doesn't change the digits before it" {
  expect formula(:antilogarithm, each(Base.all), "1e-900").cut_to_digits(3) == cut_number("1.005")
  expect formula(:antilogarithm, each(Base.all), "-1e-900").cut_to_digits(3) == cut_number("0.9995")
  expect formula(:logarithm, :ten, "100.{"0".repeat(900)}1").cut_to_place(-2) == cut_number("2.005")
  expect formula(:logarithm, :ten, "99.{"9".repeat(900)}").cut_to_place(-2) == cut_number("1.995")
}

test "the largest exponents are worked out, and larger ones are refused" {
  (exponent, leading) = each(("30000.9", 13_029), ("-30000.9", -13_030))
  expect Formula.antilogarithm(:e, number(exponent)).cut_to_digits(1).value.leading_place()
    == leading
  expect Formula.antilogarithm(
    each(Base.all),
    number(each("30001", "-9e10000")),
  ) fails :out_of_range
}
