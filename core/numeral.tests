test "zeros count as the textbooks say" {
  (text, digits, place) = each(
    ("2.5", "25", -1),
    ("2.50", "250", -2),
    ("0.00250", "250", -5),
    ("1002", "1002", 0),
    ("1200", "12", 2),
    ("1200.", "1200", 0),
    ("1.20e3", "120", 1),
    ("120E-3", "12", -2),
    ("007", "7", 0),
    (" +.5\n", "5", -1),
    ("0.00", "", -2),
    ("000", "", 0),
    ("0e2", "", 2),
  )

  expect Numeral.parse(text) == Numeral(false, digits, place)
}

test "each form shows just the digits that count" {
  (text, plain, scientific) = each(
    ("-2.50", "-2.50", "-2.50e0"),
    ("25e-4", "0.0025", "2.5e-3"),
    ("1200", "1200", "1.2e3"),
    ("120.e1", "1.20e3", "1.20e3"),
    ("1.200e3", "1200.", "1.200e3"),
    ("7", "7", "7e0"),
    ("0", "0", "0e0"),
    ("-0.00", "0.00", "0e-2"),
    ("0.0e3", "0e2", "0e2"),
  )

  expect Numeral.parse(text).plain() == plain
  expect Numeral.parse(text).scientific() == scientific
}

test "every shape of numeral reads back from every form" {
  digits = each("", "1", "10", "12", "100", "101", "120", "9000", "1234567890123456789012340")
  numeral = Numeral(each(false, true), digits, each(-6..7))
  expect Numeral.parse(numeral.plain()) == numeral
  expect Numeral.parse(numeral.scientific()) == numeral
  expect Numeral.parse(numeral.engineering()) == numeral
}

test "any numeral reads back from every form" (is_negative: Bool, number: u64, place: i8) {
  numeral = Numeral(is_negative, if number == 0 { "" } else { "{number}" }, place)
  expect Numeral.parse(numeral.plain()) == numeral
  expect Numeral.parse(numeral.scientific()) == numeral
  expect Numeral.parse(numeral.engineering()) == numeral
}

test "other text is refused" {
  text = each("", " ", ".", "-", "e3", "1e", "1.2.3", "1,200", "1 200", "--1", "inf", "NaN", "２")
  expect Numeral.parse(text) fails :not_a_number(_)
}

test "any text is either refused or read as something that reads back" (text: Text) {
  numeral = Numeral.parse(text) catch _ { return }
  expect Numeral.parse(numeral.plain()) == numeral
}

test "the furthest places read back" {
  numeral = Numeral.parse(each("9e10000", "9.90e10000", "1e-10000", "0e10000", "0e-10000"))
  expect Numeral.parse(numeral.plain()) == numeral
  expect Numeral.parse(numeral.scientific()) == numeral
  expect Numeral.parse(numeral.engineering()) == numeral
}

test "a digit beyond the furthest places is refused" {
  text = each("1e10001", "12e10000", "1.0e-10000", "0e10001", "1e99999999999999999999999")
  expect Numeral.parse(text) fails :out_of_range
}
