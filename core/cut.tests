import ./display { shown_to_place }
import ./helpers { fraction, number }

test "cutting a number that ends in time leaves it alone" {
  expect cut_at(number("0.25"), -2) == number("0.25")
    and cut_at(number("0.25"), -1) == number("0.25")
  expect cut_at(number("-0.201"), -1) == number("-0.25")
}

test "cutting a number doesn't change how it rounds" (numerator: i32, denominator: u16) {
  value = fraction(numerator, Int(denominator) + 1)
  expect shown_to_place(cut_at(value, -2), -1, :strict) == shown_to_place(value, -1, :strict)
}
