// Why a printed numeral reads back.

part of numeral

spec fn are_digits(text: [u8]) -> Bool {
  every c in text { '0' <= c <= '9' }
}

// A number's text, from its parts.
spec fn spelled(
  is_negative: Bool,
  whole: [u8],
  fraction: [u8],
  has_point: Bool,
  exponent: Int?,
) -> [u8] {
  sign: [u8] = if is_negative { ['-'] } else { [] }
  point: [u8] = if has_point { ['.'] } else { [] }
  suffix: [u8] = if exponent is some(e) { ['e'] + signed_decimal(e) } else { [] }
  sign + whole + point + fraction + suffix
}

proof fn splits_into_parts(
  text: Str,
  is_negative: Bool,
  whole: [u8],
  fraction: [u8],
  has_point: Bool,
  exponent: Int?,
) {
  require text.bytes == spelled(is_negative, whole, fraction, has_point, exponent)
  require are_digits(whole), are_digits(fraction), whole.size > 0, has_point or fraction.size == 0
  require -max_place - 3 <= (exponent else 0) <= max_place + 3
  claim text.trim() == text
  claim text.has('.') == has_point
  claim decimal.split(text) is not none
  claim if decimal.split(text) is some(written) { written.is_negative == is_negative }
  claim if decimal.split(text) is some(written) { written.whole.bytes == whole }
  claim if decimal.split(text) is some(written) { written.fraction.bytes == fraction }
  claim if decimal.split(text) is some(written) { written.exponent == (exponent else 0) }
}

// The digits may have zeros before them and, if there's no point, after them.
proof fn Numeral.is_read_from(
  self,
  text: Str,
  whole: [u8],
  fraction: [u8],
  has_point: Bool,
  exponent: Int?,
  before: Int,
  after: Int,
) {
  require text.bytes == spelled(@is_negative, whole, fraction, has_point, exponent)
  require whole.size > 0,
    has_point or fraction.size == 0,
    -max_place - 3 <= (exponent else 0) <= max_place + 3
  require before >= 0,
    after >= 0,
    whole + fraction == repeated_byte('0', before) + @digits.bytes + repeated_byte('0', after)
  require if has_point or @digits.size == 0 { after == 0 } else { @digits[@digits.size - 1] != '0' }
  require @place == (exponent else 0) - fraction.size + after
  claim Numeral.parse(text) == self

  all = whole + fraction
  prove are_digits(all)
  splits_into_parts(text, @is_negative, whole, fraction, has_point, exponent)
  prove @digits.size == 0 or all[before] == @digits[0]
  prove all.skip(0, "0") == before
  rest = all[before..]
  prove rest == @digits.bytes + repeated_byte('0', after)
  prove has_point or rest.trim_chars("0") == @digits.bytes
}

proof fn Numeral.scientific_reads_back(self, text: Str) {
  require text.bytes
    == if @digits.size <= 1 {
      spelled(@is_negative, @digits.bytes.pad_start(1, '0'), [], false, @place)
    } else {
      spelled(@is_negative, @digits.bytes[..1], @digits.bytes[1..], true, @place + @digits.size - 1)
    }

  claim Numeral.parse(text) == self

  digits = @digits.bytes
  if digits.size <= 1 {
    @is_read_from(text, digits.pad_start(1, '0'), [], false, @place, 1 - digits.size, 0)
  } else {
    @is_read_from(text, digits[..1], digits[1..], true, @place + digits.size - 1, 0, 0)
  }
}

// The digits before and after the point, when the last known one is moved to that place.
spec fn Numeral.whole_at(self, place: Int) -> [u8] {
  if place >= 0 {
    return @digits.bytes.pad_start(1, '0') + repeated_byte('0', place)
  }

  padded = repeated_byte('0', 1 - place - @digits.size) + @digits.bytes
  padded[..padded.size + place]
}

spec fn Numeral.fraction_at(self, place: Int) -> [u8] {
  if place >= 0 { return [] }
  padded = repeated_byte('0', 1 - place - @digits.size) + @digits.bytes
  padded[padded.size + place..]
}

spec fn Numeral.has_point_at(self, place: Int) -> Bool {
  place < 0 or (place == 0 and @digits.ends_with("0"))
}

spec fn Numeral.spelled_mantissa(self, place: Int) -> [u8] {
  spelled(@is_negative, @whole_at(place), @fraction_at(place), @has_point_at(place), none)
}

proof fn Numeral.mantissa_reads_back(self, text: Str, exponent: Int?) {
  require -max_place - 3 <= (exponent else 0) <= max_place + 3

  spec place = @place - (exponent else 0)
  spec whole = @whole_at(place)
  spec fraction = @fraction_at(place)
  claim if @has_mantissa(exponent else 0)
      and text.bytes == spelled(@is_negative, whole, fraction, @has_point_at(place), exponent) {
    Numeral.parse(text) == self
      and decimal.split(text) is some(written)
      and written.whole.size == max(@digits.size + place, 1)
      and written.exponent == (exponent else 0)
  } by {
    after = max(place, 0)
    before = whole.size + fraction.size - @digits.size - after
    @is_read_from(text, whole, fraction, @has_point_at(place), exponent, before, after)
    splits_into_parts(text, @is_negative, whole, fraction, @has_point_at(place), exponent)
  }
}

proof fn digits_are_characters(digits: [u8]) {
  require are_digits(digits)
  claim digits.char_count() == digits.size
}
