// Entering a number, naming it, and printing it again.

import sigfig { count, exact, measured, parse }

test "2.50 is more precise than 2.5" {
  expect measured("2.50").significant_digits() == 3 and measured("2.50").last_place() == -2
  expect measured("2.5").significant_digits() == 2 and measured("2.5").last_place() == -1
  expect "{measured("2.50")}" == "2.50"
  expect measured("0.0250").scientific() == "2.50e-2"
}

test "a measurement is named by its caller, or else by its text" {
  expect measured("2.50", "mass").limited_by() == "mass"
  expect parse("2.50", "mass").limited_by() == "mass"
  expect measured(" 2.50 ").limited_by() == "2.50"
}

test "an exact number has no precision" {
  figure = each(count(12), exact("2.54"), parse("12 (exact)"))
  expect figure.is_exact() and figure.limited_by() is none
  expect figure.significant_digits() is none and figure.last_place() is none
  expect figure.explain() == figure.plain() and not figure.is_cancelled()
}

test "an exact number prints in full, and reads back as itself" {
  (text, plain, scientific) = each(
    ("2.540", "2.54", "2.54e0"),
    ("1200.", "1200", "1.2e3"),
    ("-0.0", "0", "0e0"),
    ("1/1024", "0.0009765625", "9.765625e-4"),
    ("1 / -1.8", "-5/9", "-5/9"),
  )

  figure = exact(text)
  expect figure.plain() == "{plain} (exact)" and figure.scientific() == "{scientific} (exact)"
  expect parse(figure.plain()) == figure and parse(figure.scientific()) == figure
}

test "a line that has spaces around it reads back" {
  figure = each(measured("2.50"), exact("5/9"), count(2).sqrt())
  expect parse(" {figure}\r\n") == figure
}

test "bad input is refused, and the refusal quotes all of it" {
  expect measured("12 (exact)") fails :not_a_number("12 (exact)")
  expect measured("1/3") fails :not_a_number("1/3")
  expect exact("1/x") fails :not_a_number("1/x")
  expect parse("(exact)") fails :not_a_number("(exact)")
  expect exact("1/0") fails :division_by_zero
  expect exact("1e9000/1e-9000") fails :out_of_range
}
