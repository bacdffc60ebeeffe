// The rules for engineering form, mostly as an electronics class would meet them.

import sigfig { count, exact, measured, parse }

test "the point moves so that the exponent is a multiple of three" {
  (text, printed) = each(
    ("4.70e4", "47.0e3"),
    ("6.022e23", "602.2e21"),
    ("1234567", "1.234567e6"),
    ("2.50", "2.50e0"),
    ("0.251", "251e-3"),
    ("-0.00047", "-470e-6"),
    ("1.2e5", "120e3"),
    ("20000", "20e3"),
    ("1e5", "100e3"),
    ("0.007", "7e-3"),
  )

  expect measured(text).engineering() == printed
}

test "a result is rounded as it is for the other forms" {
  expect measured("12.0").div(measured("2.55e-4")).engineering() == "47.1e3"
  expect measured("-4.76").exp10().engineering() == "17e-6"
  expect measured("0.25").div(count(2)).engineering() == "120e-3"
}

test "a result that rounds up to a thousand moves on to the next exponent" {
  expect measured("33.3").mul(measured("30.02")).engineering() == "1.00e3"
  expect measured("-0.999").sub(exact("0.0006")).engineering() == "-1.000e0"
}

test "a last zero that counts has a point after it" {
  (text, printed) = each(("1.20e5", "120.e3"), ("1.00e5", "100.e3"), ("-0.020", "-20.e-3"))
  expect measured(text).engineering() == printed
}

test "a zero that counts is never followed by one that only fills a place" {
  (text, printed) = each(("1.0e5", "0.10e6"), ("-0.20", "-0.20e0"), ("9.0e-4", "0.90e-3"))
  expect measured(text).engineering() == printed
  expect parse(printed).significant_digits() == 2
}

test "a value with no significant digits ends at its last known place" {
  (text, printed) = each(
    ("0.00", "0.00e0"),
    ("0.000", "0e-3"),
    ("-0.0", "0.0e0"),
    ("0", "0e0"),
    ("0e1", "0.00e3"),
    ("0e2", "0.0e3"),
  )

  expect measured(text).engineering() == printed
  expect measured("1.2345").sub(measured("1.2345")).engineering() == "0.0e-3"
}

test "an exact decimal has its point moved, and keeps its mark" {
  (text, printed) =
    each(("0.0254", "25.4e-3"), ("0", "0e0"), ("1.0e5", "100e3"), ("-1/1024", "-976.5625e-6"))
  expect exact(text).engineering() == "{printed} (exact)"
  expect parse(exact(text).engineering()) == exact(text)
}

test "any other exact number prints as it does in the other forms" {
  expect exact("5/9").engineering() == "5/9 (exact)"
  expect count(2).ln().engineering() == "ln(2) (exact)"

  figure = each(count(20_000).sqrt(), exact("1/3").exp10(), count(2).pow(-10_001))
  expect figure.engineering() == figure.scientific()
}

test "the furthest places print and read back, even with an exponent that's beyond them" {
  (text, printed) = each(
    ("9.9e10000", "99e9999"),
    ("1e-10000", "100e-10002"),
    ("0e10000", "0.00e10002"),
    ("0e-10000", "0.0e-9999"),
  )

  expect measured(text).engineering() == printed and parse(printed).scientific() == text
  expect parse(exact(text).engineering()) == exact(text)
}

test "the longest number prints and reads back" {
  longest = measured("{"7".repeat(10_001)}.{"7".repeat(10_000)}")
  expect longest.engineering() == "77.{"7".repeat(19_999)}e9999"
  expect parse(longest.engineering()).plain() == longest.plain()
}

// A slow model, which starts from scientific form and moves the point a place at a time.
fn with_point_moved(scientific: Str) -> Text {
  (mantissa, after) = scientific.cut('e')
  var exponent = after?.to_int() else panic("scientific form has an exponent")
  if mantissa == "0" {
    var zero = "0"
    while exponent % 3 != 0 {
      zero.add(if zero == "0" { ".0" } else { "0" })
      exponent += 1
    }

    return "{zero}e{exponent}"
  }

  sign = if mantissa.starts_with("-") { "-" } else { "" }
  digits = mantissa.trim_prefix("-").replace(".", "")
  var point = 1
  while exponent % 3 != 0 {
    point += 1
    exponent -= 1
  }

  // The first of these that reads back is the answer.
  padded = digits.pad_end(point, '0')
  spellings = [
    "{sign}{padded[..point]}{if padded.size > point { "." } else { "" }}{padded[point..]}e{exponent}",
    "{sign}{padded[..point]}.e{exponent}",
    "{sign}0.{digits}e{exponent + 3}",
  ]
  for spelling in spellings {
    if parse(spelling).scientific() == scientific { return spelling }
  }

  panic("no spelling reads back")
}

test "every short reading prints as the model says" {
  for units in -120..=1200 {
    for place in -7..=4 {
      figure = measured("{units}.e{place}")
      expect figure.engineering() == with_point_moved(figure.scientific())
    }
  }
}

test "any reading or exact decimal prints as the model says" (units: Int, place: i8) {
  (reading, constant) = (measured("{units}.e{place}"), exact("{units}.e{place}"))
  expect reading.engineering() == with_point_moved(reading.scientific())

  unmarked = constant.scientific().trim_suffix(" (exact)")
  expect constant.engineering() == "{with_point_moved(unmarked)} (exact)"
}
