// A decimal number as it's written, and the conventions that say which of its zeros count.

part proofs/numeral

import decimal
import ./problem { Problem, max_place }

// A decimal place, as a power of ten: -2 is the hundredths, and 3 is the thousands.
pub type Place = Int where -max_place <= it <= max_place

pub type Numeral {
  pub readonly is_negative: Bool,
  pub readonly digits: Text,  // Only the significant ones, so a zero has none.
  pub readonly place: Place,  // The place of the last digit that's known.
}
  claim are_significant(@digits), @place + @digits.size - 1 <= max_place
  claim not (@is_negative and @digits.is_empty())

pub fn Numeral.new(is_negative: Bool, digits: Str, place: Int) -> Numeral fails Problem {
  proved require are_significant(digits)
  claim succeeds == (-max_place <= place <= max_place and place + digits.size - 1 <= max_place)
  claim if succeeds { result.digits == digits and result.place == place }

  last_place = Place.of(place) else fail :out_of_range
  if last_place + digits.size - 1 > max_place { fail :out_of_range }
  Numeral { is_negative: is_negative and not digits.is_empty(), digits, place: last_place }
}

// Leading zeros never count, and trailing zeros count only if there's a decimal point.
pub fn Numeral.parse(text: Str) -> Numeral fails Problem {
  claim never panics

  written = decimal.split(text.trim()) else fail :not_a_number(text)
  all_digits = written.digits()
  digits = all_digits[all_digits.skip(0, "0")..]
  significant = if text.has('.') { digits } else { digits.trim_chars("0") }
  Numeral(written.is_negative, significant, written.scale() + digits.size - significant.size)
}

pub fn Numeral.neg(self) -> Numeral {
  Numeral { ..self, is_negative: not @is_negative and not @digits.is_empty() }
}

// Returns a 1 in the last known place, such as 0.01 for 2.50.
pub fn Numeral.unit(self) -> Numeral { Numeral { is_negative: false, digits: "1", place: @place } }

// Falls back on scientific form where zeros that count would run into zeros that only fill places,
// as in 1200 to three digits, since a reader couldn't tell them apart.
pub fn Numeral.plain(self) -> Text {
  claim Numeral.parse(result) == self by { @mantissa_reads_back(result, none) }
  claim not result.has(')')  // So it's never taken for an exact number.
  claim result.bytes.is_ascii()

  if @has_mantissa(0) { @mantissa(0) } else { @scientific() }
}

pub fn Numeral.scientific(self) -> Text {
  claim Numeral.parse(result) == self by { @scientific_reads_back(result) }
  claim not result.has(')')
  claim result.bytes.is_ascii()

  if @digits.size <= 1 { return "{@sign()}{@digits.pad_start(1, '0')}e{@place}" }
  "{@sign()}{@digits[..1]}.{@digits[1..]}e{@place + @digits.size - 1}"
}

// Uses the multiple of three that's at or below the first digit's place, or the next one up if that
// has no mantissa. So a zero ends at its last place, and 1.0e5 is 0.10e6, since 100e3 would read
// back with one digit and 100.e3 with three.
pub fn Numeral.engineering(self) -> Text {
  claim Numeral.parse(result) == self
  claim is_in_engineering_form(result)
  claim not result.has(')')
  claim result.bytes.is_ascii()

  usual = (@place + @digits.size - 1).floor_div(3) * 3
  exponent = if @has_mantissa(usual) { usual } else { usual + 3 }
  text = "{@mantissa(exponent)}e{exponent}"
  proof @mantissa_reads_back(text, exponent)
  text
}

// Returns false if, with that exponent, zeros that only fill places would hide the last known one.
fn Numeral.has_mantissa(self, exponent: Int) -> Bool {
  @place <= exponent or not (@digits.ends_with("0") or @digits.is_empty())
}

// Writes out the numeral divided by 10^exponent. That isn't made a Numeral, since its last place
// can be out of range.
fn Numeral.mantissa(self, exponent: Int) -> Text {
  claim result.bytes == @spelled_mantissa(@place - exponent) by {
    digits_are_characters(@digits.bytes)
  }

  place = @place - exponent
  if place == 0 and @digits.ends_with("0") { return "{@sign()}{@digits}." }
  if place >= 0 {
    return "{@sign()}{@digits.pad_start(1, '0')}{"0".repeat(place)}"
  }

  padded = @digits.pad_start(1 - place, '0')
  point = padded.size + place
  "{@sign()}{padded[..point]}.{padded[point..]}"
}

fn Numeral.sign(self) -> Str {
  if @is_negative { "-" } else { "" }
}

// The numeral's value, as a count of 10^place.
pub spec fn Numeral.units(self) -> Int {
  if @is_negative { -value_of_digits(@digits, 10) } else { value_of_digits(@digits, 10) }
}

pub spec fn are_significant(digits: [u8]) -> Bool {
  (every c in digits { '0' <= c <= '9' }) and (digits.size == 0 or digits[0] != '0')
}

// Returns true if it has one to three digits before any point, and an exponent that's written with
// a small e and is a multiple of three.
pub spec fn is_in_engineering_form(text: Str) -> Bool {
  written = decimal.split(text) else return false
  1 <= written.whole.size <= 3 and text.has('e') and written.exponent % 3 == 0
}
