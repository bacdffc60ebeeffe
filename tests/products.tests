// The precision of products, quotients and powers.

import sigfig { count, exact, measured }

test "a product keeps the fewest digits, and names the factor that has them" {
  (long, short, product) = each(
    ("4.56", "1.4", "6.4"),
    ("2.000", "-2.50", "-5.00"),
    ("4.98", "2.0", "10."),
    ("40.00", "30.0", "1.20e3"),
    ("1234", "0.002", "2"),
  )

  (a, b) = (measured(long, "long"), measured(short, "short"))
  expect a.mul(b).plain() == product and a.mul(b).limited_by() == "short"
  expect b.mul(a) == a.mul(b)
  expect a.div(b).limited_by() == "short" and b.div(a).limited_by() == "short"
}

test "an input can limit a quotient by way of a difference" {
  mass = measured("25.631", "gross").sub(measured("25.12", "tare"))
  expect mass.div(measured("0.189", "volume")).explain()
    == "2.7 (2 significant digits, limited by tare)"
}

test "an exact factor doesn't limit a product" {
  expect measured("12.0000").mul(exact("2.54")).plain() == "30.4800"
  expect count(1).div(measured("3.000")).plain() == "0.3333"
  expect count(5).div(count(9)) == exact("5/9")
  expect count(0).mul(measured("2.5")) == count(0) and count(0).div(measured("2.5")) == count(0)
}

test "nothing can be divided by a number that may be zero" {
  divisor = each(count(0), measured("0.0"), measured("1.04").sub(measured("1.0")))
  expect each(count(0), count(1), measured("2.5")).div(divisor) fails :division_by_zero
}

test "a power keeps the digits of its base" {
  (base, exponent, power) = each(
    ("2.50", 2, "6.25"),
    ("2.5", 2, "6.2"),
    ("-1.20", 3, "-1.73"),
    ("2.0", -3, "0.12"),
    ("2.00", 10, "1020"),
    ("0.0", 2, "0.00"),
    ("1.000000001", 1_000_000_000, "2.718281827"),
    ("-1.0", Int.min_value(), "1.0"),
  )

  expect measured(base, "base").pow(exponent).plain() == power
  expect measured(base, "base").pow(exponent).limited_by() == "base"
}

test "a power that's a fraction is taken by way of a root" {
  expect measured("2.00", "ratio").root(5).pow(7).explain()
    == "2.64 (3 significant digits, limited by ratio)"
}

test "powers of exact numbers, and the power 0, are exact" {
  expect exact("-2/3").pow(-3) == exact("-27/8")
  expect each(measured("2.5"), measured("0.0"), count(0)).pow(0) == count(1)
}

test "an exact 0, 1 or -1 has every power" {
  expect count(each(1, -1)).pow(Int.min_value()) == count(1)
  expect count(-1).pow(Int.max_value()) == count(-1) and count(0).pow(Int.max_value()) == count(0)
}
