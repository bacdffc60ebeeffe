test "2.50 is more precise than 2.5" {
  expect measured("2.50").significant_digits() == 3 and measured("2.50").last_place() == -2
  expect measured("2.5").significant_digits() == 2 and measured("2.5").last_place() == -1
  expect "{measured("2.50")}" == "2.50"
  expect measured("0.0250").scientific() == "2.50e-2"
}

test "a measurement is named by its caller, or else by its text" {
  expect measured("2.50", "mass").limited_by() == "mass"
  expect parse("2.50", "mass").limited_by() == "mass"
  expect measured(" 2.50 ").limited_by() == "2.50"
}

test "an exact number has no precision" {
  figure = each(count(12), exact("2.54"), parse("12 (exact)"))
  expect figure.is_exact() and figure.limited_by() is none
  expect figure.significant_digits() is none and figure.last_place() is none
  expect figure.explain() == figure.plain() and not figure.is_cancelled()
}

test "an exact number prints in full, and reads back as itself" {
  (text, plain, scientific) = each(
    ("2.540", "2.54", "2.54e0"),
    ("1200.", "1200", "1.2e3"),
    ("-0.0", "0", "0e0"),
    ("1/1024", "0.0009765625", "9.765625e-4"),
    ("1 / -1.8", "-5/9", "-5/9"),
  )

  figure = exact(text)
  expect figure.plain() == "{plain} (exact)" and figure.scientific() == "{scientific} (exact)"
  expect parse(figure.plain()) == figure and parse(figure.scientific()) == figure
}

test "bad input is refused, and the message quotes all of it" {
  expect measured("12 (exact)") fails :not_a_number("12 (exact)")
  expect measured("1/3") fails :not_a_number("1/3")
  expect exact("1/x") fails :not_a_number("1/x")
  expect parse("(exact)") fails :not_a_number("(exact)")
  expect exact("1/0") fails :division_by_zero
  expect exact("1e9000/1e-9000") fails :out_of_range
  expect "{Problem.not_a_number("2,5")}" == `"2,5" isn't a number such as 2.50 or 1.2e-3`
}

test "a sum keeps the coarsest place, and names the term that has it" {
  (fine, coarse, sum) = each(
    ("12.11", "18.0", "30.1"),
    ("34.5", "1200", "1200"),
    ("0.06", "9.9", "10.0"),
    ("-0.004", "-1.20", "-1.20"),
    ("1.1e2", "900", "1.0e3"),
    ("23.456", "0.00", "23.46"),
  )

  (a, b) = (measured(fine, "fine"), measured(coarse, "coarse"))
  expect a.add(b).plain() == sum and a.add(b).limited_by() == "coarse"
  expect b.add(a) == a.add(b)
}

test "of two terms that are as coarse, the first is named" {
  expect measured("1.0", "a").add(measured("22.0", "b")).limited_by() == "a"
}

test "an exact term doesn't limit a sum" {
  expect measured("21.4567").add(exact("273.15")).plain() == "294.6067"
  expect count(1).sub(measured("0.250")).plain() == "0.750"
  expect exact("1/3").add(exact("1/6")) == exact("0.5")
  expect count(3).sub(count(3)) == count(0)
}

test "a running total is rounded once" {
  var total = measured("1.0")
  for _ in 0..10 { total = total.add(measured("0.04")) }
  expect total.plain() == "1.4"
}

test "a difference that loses every digit says so, and keeps its place" {
  difference = measured("5.432", "gross").sub(measured("5.43", "tare"))
  expect difference.is_cancelled() and difference.significant_digits() == 0
  expect difference.last_place() == -2
  expect difference.explain()
    == "0.00 (every significant digit cancelled, known to the nearest 0.01, limited by tare)"
  expect measured("1200").sub(count(1234)).plain() == "0e2"
}

test "a cancelled difference keeps its guard digits" {
  difference = measured("1.04").sub(measured("1.0"))
  expect difference.neg().is_cancelled() and difference.add(count(0)).is_cancelled()
  expect difference.add(difference).explain() == "0.1 (1 significant digit, limited by 1.0)"
  expect not difference.add(difference).is_cancelled()
}

test "a product or a root of a cancelled difference keeps its guard digits" {
  difference = measured("1.04").sub(measured("1.0"))
  expect difference.mul(count(1)).add(measured("0.03")).plain() == "0.1"
  expect difference.sqrt().add(measured("0.4")).plain() == "1"
  expect difference.sqrt().unrounded() == 0.2 and difference.pow(2).unrounded() == 0.0016
}

test "a root of a cancelled difference keeps its sign, or is zero if it has no root" {
  difference = measured("0.992").sub(measured("1.0"))
  expect difference.root(3).unrounded() == -0.2
  expect difference.sqrt().unrounded() == 0.0 and difference.sqrt().is_cancelled()
}

test "a result that comes from a cancelled difference, and has no digits, is cancelled too" {
  difference = measured("5.43").sub(measured("5.43"))
  (zero, two) = (measured("0.00"), measured("2.0"))
  expect zero.add(difference).is_cancelled() and difference.add(zero).is_cancelled()
  expect two.mul(difference).is_cancelled() and difference.mul(two).is_cancelled()
  expect difference.div(two).is_cancelled() and difference.pow(3).is_cancelled()
  expect difference.sqrt().is_cancelled()
  expect not zero.sqrt().is_cancelled() and not zero.pow(3).is_cancelled()
}

test "adding a negative number cancels as subtracting does" {
  expect measured("5.43").add(each(measured("-5.432"), exact("-5.43"))).is_cancelled()
  expect not measured("0e2").add(measured("5.43")).is_cancelled()
}

test "a reading of zero hasn't been cancelled" {
  zero = measured("0.00", "start")
  expect not zero.is_cancelled() and not zero.sub(zero).is_cancelled()
  expect zero.explain()
    == "0.00 (no significant digits, known to the nearest 0.01, limited by start)"
}

test "a product keeps the fewest digits, and names the factor that has them" {
  (long, short, product) = each(
    ("4.56", "1.4", "6.4"),
    ("2.000", "-2.50", "-5.00"),
    ("4.98", "2.0", "10."),
    ("40.00", "30.0", "1.20e3"),
    ("1234", "0.002", "2"),
  )

  (a, b) = (measured(long, "long"), measured(short, "short"))
  expect a.mul(b).plain() == product and a.mul(b).limited_by() == "short"
  expect b.mul(a) == a.mul(b)
  expect a.div(b).limited_by() == "short" and b.div(a).limited_by() == "short"
}

test "an input can limit a quotient by way of a difference" {
  mass = measured("25.631", "gross").sub(measured("25.12", "tare"))
  expect mass.div(measured("0.189", "volume")).explain()
    == "2.7 (2 significant digits, limited by tare)"
}

test "an exact factor doesn't limit a product" {
  expect measured("12.0000").mul(exact("2.54")).plain() == "30.4800"
  expect count(1).div(measured("3.000")).plain() == "0.3333"
  expect count(5).div(count(9)) == exact("5/9")
  expect count(0).mul(measured("2.5")) == count(0) and count(0).div(measured("2.5")) == count(0)
}

test "nothing can be divided by a number that may be zero" {
  divisor = each(count(0), measured("0.0"), measured("1.04").sub(measured("1.0")))
  expect each(count(0), count(1), measured("2.5")).div(divisor) fails :division_by_zero
}

test "a result beyond the furthest places is refused" {
  expect measured("1e9000").mul(measured("1e9000")) fails :out_of_range
  expect measured("9e10000").add(measured("9e10000")) fails :out_of_range
  expect measured("0e-9000").div(exact("1e9000")) fails :out_of_range
  expect exact("1e-9000").div(exact("1e9000")) fails :out_of_range
}

test "a result is accepted right up to the furthest places" {
  (largest, smallest) = (measured("9e10000"), measured("1e-10000"))
  expect largest.add(exact("4.9e9999")).scientific() == "9e10000"
  expect largest.add(exact("5e9999")) fails :out_of_range
  expect smallest.mul(exact("0.95")).scientific() == "1e-10000"
  expect smallest.mul(exact("0.949")) fails :out_of_range
  expect exact("1e-5000").mul(exact("1e-5000")) == exact("1e-10000")
  expect exact("1e-5000").mul(exact("1e-5001")) fails :out_of_range
}

test "a power keeps the digits of its base" {
  (base, exponent, power) = each(
    ("2.50", 2, "6.25"),
    ("2.5", 2, "6.2"),
    ("-1.20", 3, "-1.73"),
    ("2.0", -3, "0.12"),
    ("2.00", 10, "1020"),
    ("0.0", 2, "0.00"),
    ("1.000000001", 1_000_000_000, "2.718281827"),
    ("-1.0", Int.min_value(), "1.0"),
  )

  expect measured(base, "base").pow(exponent).plain() == power
  expect measured(base, "base").pow(exponent).limited_by() == "base"
}

test "powers of exact numbers, and the power 0, are exact" {
  expect exact("-2/3").pow(-3) == exact("-27/8")
  expect each(measured("2.5"), measured("0.0"), count(0)).pow(0) == count(1)
}

test "a power with no answer in range is refused" {
  expect each(count(0), measured("0.0")).pow(-1) fails :division_by_zero
  expect each(count(2), measured("0.5"), measured("0.0")).pow(Int.max_value()) fails :out_of_range
}

test "a long calculation doesn't grow" {
  var x = measured("0.20000")
  for _ in 0..500 { x = x.mul(count(1).sub(x)).mul(exact("2.9")) }
  expect x.plain() == "0.65517"
  expect x.as_factor(5).longest_half() <= 60
}

test "an exact 0, 1 or -1 has every power" {
  expect count(each(1, -1)).pow(Int.min_value()) == count(1)
  expect count(-1).pow(Int.max_value()) == count(-1) and count(0).pow(Int.max_value()) == count(0)
}

test "a line that has spaces around it reads back" {
  figure = each(measured("2.50"), exact("5/9"), count(2).sqrt())
  expect parse(" {figure}\r\n") == figure
}

test "the unrounded value shows the guard digits" {
  expect measured("4.56").mul(measured("1.4")).unrounded() == 6.384
  expect count(2).sqrt().unrounded() == F64(2).sqrt() and count(0).unrounded() == 0.0
  expect measured(each("1e400", "1e-400")).unrounded() is none
}

test "the longest numbers can be used, printed and read back" {
  set_time_limit(120s)
  longest = measured("{"7".repeat(10_001)}.{"7".repeat(10_000)}")
  expect longest.significant_digits() == 20_001
  expect parse(longest.plain()).scientific() == longest.scientific()
  expect longest.div(count(3)).mul(count(3)) == longest

  long = measured("1.{"3".repeat(10_000)}")
  expect long.sqrt().pow(2).plain() == long.plain()

  // This one's digits end, but beyond the furthest place, so it has to print as a fraction.
  tiny = count(2).pow(-30_000)
  expect parse(tiny.plain()) == tiny
}
