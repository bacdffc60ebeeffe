// Exact numbers such as √2, and what can be done with them.

import sigfig { count, exact, measured, parse }

test "the root of a count doesn't limit a result" {
  expect measured("0.250", "spread").div(count(5).sqrt()).explain()
    == "0.112 (3 significant digits, limited by spread)"

  one = measured("1.{"0".repeat(300)}")
  root_two = one.mul(count(2)).sqrt().plain()
  expect one.mul(count(2).sqrt()).plain() == root_two
  expect one.add(count(2).sqrt()).sub(count(1)).plain() == root_two
}

test "exact roots stay exact" {
  root_two = count(2).sqrt()
  expect exact("4/9").sqrt() == exact("2/3") and count(-8).root(3) == count(-2)
  expect count(0).sqrt() == count(0) and count(8).root(6) == root_two
  expect root_two.pow(2) == count(2) and root_two.sub(root_two) == count(0)
  expect root_two.add(count(0)) == root_two and count(0).add(root_two) == root_two
  expect root_two.add(count(8).sqrt()) == count(18).sqrt()
  expect root_two.mul(count(-3)) == count(18).sqrt().neg()
  expect root_two.mul(count(-2).root(3)) == count(32).root(6).neg()
}

type SingleDigitDegree = Int where 2 <= it <= 9

test "multiples of one exact root add up, whatever its degree" (
  radicand: u16,
  degree: SingleDigitDegree,
  a: i8,
  b: i8,
) {
  root = count(radicand).div(count(7)).root(degree)
  sum = root.mul(count(a)).add(root.mul(count(b)))
  expect sum == root.mul(count(Int(a) + b))
  expect parse(sum.plain()) == sum and parse(sum.scientific()) == sum
}

test "roots of unlike degrees don't add up, even of one number" {
  expect count(2).sqrt().add(count(2).root(each(3, 4))) fails :irrational_sum
}

test "what can't be kept exact is refused" {
  expect count(2).sqrt().add(each(count(1), count(3).sqrt())) fails :irrational_sum
  expect count(-4).sqrt() fails :negative_root
  expect count(2).sqrt().root(each(1_000_000, Int.max_value())) fails :root_too_large
  expect count(2).root(500_000).mul(exact("1e9000")) fails :out_of_range
}

test "an exact root can have a degree of up to a million" {
  expect count(2).root(1_000_000).plain() == "(2)^(1/1000000) (exact)"
  expect count(2).root(1_000_001) fails :root_too_large
}

test "unlike exact roots are multiplied under one root, so each has to fit there" {
  expect exact("2e5000").sqrt().mul(exact("2e-7500").root(3)) == count(32).root(6)
  expect exact("2e9000").sqrt().mul(exact("2e-10000").root(3)) fails :out_of_range
}

test "a power or a multiple of an exact root is refused only if the answer is out of range" {
  expect exact("3e6000").root(3).pow(3) == exact("3e6000")
  expect count(2).root(99_999).pow(99_999) == count(2)
  expect exact("-3e6000").root(3).pow(-3) == exact("-1/3e6000")
  expect exact("2e-9000").sqrt().mul(exact("1e9000")) == exact("2e9000").sqrt()
  expect exact("3e6000").root(3).pow(2) fails :out_of_range
}

test "an exact root prints as a formula, and reads back as itself" {
  (figure, text) =
    each((count(2).sqrt(), "(2)^(1/2) (exact)"), (exact("-5/9").root(3), "-(5/9)^(1/3) (exact)"))

  expect figure.plain() == text and figure.scientific() == text and parse(text) == figure
}

test "a root that's read from text follows the rules for one that's calculated" {
  expect exact("(-4)^(1/2)") fails :negative_root
  expect exact("(-8)^(1/3)") == count(-2) and exact("-(8)^(1/6)") == count(2).sqrt().neg()
}

test "a malformed root is refused" {
  expect exact(
    each("(2)^(1/0)", "(2)^(1/2", "2)^(1/2)", "()^(1/2)", "--(2)^(1/2)")
  ) fails :not_a_number(_)
}
