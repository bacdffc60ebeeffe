import ./helpers { number }

test "rounding to a place sends a tie to the even digit" {
  (text, rounded) = each(
    ("0.25", "0.2"),
    ("0.35", "0.4"),
    ("-0.25", "-0.2"),
    ("0.2501", "0.3"),
    ("9.96", "10.0"),
    ("-0.05", "0.0"),
    ("3", "3.0"),
  )

  expect shown_to_place(number(text), -1, :strict).plain() == rounded
}

test "rounding to a count of digits keeps that count through a carry" {
  (text, rounded) = each(("9.94", "9.9"), ("9.96", "10."), ("-0.0995", "-0.10"), ("996", "1.0e3"))
  expect shown_to_digits(number(text), 2, :strict).plain() == rounded
}
