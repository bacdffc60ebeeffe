test "2.50 is more precise than 2.5" {
  expect measured("2.50").significant_digits() == 3 and measured("2.50").last_place() == -2
  expect measured("2.5").significant_digits() == 2 and measured("2.5").last_place() == -1
  expect "{measured("2.50")}" == "2.50"
  expect measured("0.0250").scientific() == "2.50e-2"
}

test "a measurement is named by its caller, or else by its text" {
  expect measured("2.50", "mass").limited_by() == "mass"
  expect parse("2.50", "mass").limited_by() == "mass"
  expect measured(" 2.50 ").limited_by() == "2.50"
}

test "an exact number has no precision" {
  figure = each(count(12), exact("2.54"), parse("12 (exact)"))
  expect figure.is_exact() and figure.limited_by() is none
  expect figure.significant_digits() is none and figure.last_place() is none
  expect figure.explain() == figure.plain() and not figure.is_cancelled()
}

test "an exact number prints in full, and reads back as itself" {
  (text, plain, scientific) = each(
    ("2.540", "2.54", "2.54e0"),
    ("1200.", "1200", "1.2e3"),
    ("-0.0", "0", "0e0"),
    ("1/1024", "0.0009765625", "9.765625e-4"),
    ("1 / -1.8", "-5/9", "-5/9"),
  )

  figure = exact(text)
  expect figure.plain() == "{plain} (exact)" and figure.scientific() == "{scientific} (exact)"
  expect parse(figure.plain()) == figure and parse(figure.scientific()) == figure
}

test "bad input is refused, and the message quotes all of it" {
  expect measured("12 (exact)") fails :not_a_number("12 (exact)")
  expect measured("1/3") fails :not_a_number("1/3")
  expect exact("1/x") fails :not_a_number("1/x")
  expect parse("(exact)") fails :not_a_number("(exact)")
  expect exact("1/0") fails :division_by_zero
  expect exact("1e9000/1e-9000") fails :out_of_range
  expect "{Problem.not_a_number("2,5")}" == `"2,5" isn't a number such as 2.50 or 1.2e-3`
}

test "a result beyond the furthest places is refused" {
  expect measured("1e9000").mul(measured("1e9000")) fails :out_of_range
  expect measured("9e10000").add(measured("9e10000")) fails :out_of_range
  expect measured("0e-9000").div(exact("1e9000")) fails :out_of_range
  expect exact("1e-9000").div(exact("1e9000")) fails :out_of_range
}

test "a result is accepted right up to the furthest places" {
  (largest, smallest) = (measured("9e10000"), measured("1e-10000"))
  expect largest.add(exact("4.9e9999")).scientific() == "9e10000"
  expect largest.add(exact("5e9999")) fails :out_of_range
  expect smallest.mul(exact("0.95")).scientific() == "1e-10000"
  expect smallest.mul(exact("0.949")) fails :out_of_range
  expect exact("1e-5000").mul(exact("1e-5000")) == exact("1e-10000")
  expect exact("1e-5000").mul(exact("1e-5001")) fails :out_of_range
}

test "a power with no answer in range is refused" {
  expect each(count(0), measured("0.0")).pow(-1) fails :division_by_zero
  expect each(count(2), measured("0.5"), measured("0.0")).pow(Int.max_value()) fails :out_of_range
}

test "a long calculation doesn't grow" {
  var x = measured("0.20000")
  for _ in 0..500 { x = x.mul(count(1).sub(x)).mul(exact("2.9")) }
  expect x.plain() == "0.65517"
  expect x.as_factor(5).longest_half() <= 60
}

test "a line that has spaces around it reads back" {
  figure = each(measured("2.50"), exact("5/9"), count(2).sqrt())
  expect parse(" {figure}\r\n") == figure
}

test "the unrounded value shows the guard digits" {
  expect measured("4.56").mul(measured("1.4")).unrounded() == 6.384
  expect count(2).sqrt().unrounded() == F64(2).sqrt() and count(0).unrounded() == 0.0
  expect measured(each("1e400", "1e-400")).unrounded() is none
}

test "the longest numbers can be used, printed and read back" {
  set_time_limit(120s)
  longest = measured("{"7".repeat(10_001)}.{"7".repeat(10_000)}")
  expect longest.significant_digits() == 20_001
  expect parse(longest.plain()).scientific() == longest.scientific()
  expect longest.div(count(3)).mul(count(3)) == longest

  long = measured("1.{"3".repeat(10_000)}")
  expect long.sqrt().pow(2).plain() == long.plain()

  // This one's digits end, but beyond the furthest place, so it has to print as a fraction.
  tiny = count(2).pow(-30_000)
  expect parse(tiny.plain()) == tiny
}
