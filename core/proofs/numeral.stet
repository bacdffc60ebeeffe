// Why a printed numeral reads back.

part of numeral

spec fn are_digits(text: [u8]) -> Bool {
  every c in text { '0' <= c <= '9' }
}

// A number's text, from its parts.
spec fn spelled(
  is_negative: Bool,
  whole: [u8],
  fraction: [u8],
  has_point: Bool,
  exponent: Int?,
) -> [u8] {
  sign: [u8] = if is_negative { ['-'] } else { [] }
  point: [u8] = if has_point { ['.'] } else { [] }
  suffix: [u8] = if exponent is some(e) { ['e'] + signed_decimal(e) } else { [] }
  sign + whole + point + fraction + suffix
}

proof fn splits_into_parts(
  text: Str,
  is_negative: Bool,
  whole: [u8],
  fraction: [u8],
  has_point: Bool,
  exponent: Int?,
) {
  require text.bytes == spelled(is_negative, whole, fraction, has_point, exponent)
  require are_digits(whole), are_digits(fraction), whole.size > 0, has_point or fraction.size == 0
  require -max_place <= (exponent else 0) <= max_place
  claim text.trim() == text
  claim text.has('.') == has_point
  claim decimal.split(text) is not none
  claim if decimal.split(text) is some(written) { written.is_negative == is_negative }
  claim if decimal.split(text) is some(written) { written.whole.bytes == whole }
  claim if decimal.split(text) is some(written) { written.fraction.bytes == fraction }
  claim if decimal.split(text) is some(written) { written.exponent == (exponent else 0) }
}

// The digits may have zeros before them and, if there's no point, after them.
proof fn Numeral.is_read_from(
  self,
  text: Str,
  whole: [u8],
  fraction: [u8],
  has_point: Bool,
  exponent: Int?,
  before: Int,
  after: Int,
) {
  require text.bytes == spelled(@is_negative, whole, fraction, has_point, exponent)
  require whole.size > 0,
    has_point or fraction.size == 0,
    -max_place <= (exponent else 0) <= max_place
  require before >= 0,
    after >= 0,
    whole + fraction == repeated_byte('0', before) + @digits.bytes + repeated_byte('0', after)
  require if has_point or @digits.size == 0 { after == 0 } else { @digits[@digits.size - 1] != '0' }
  require @place == (exponent else 0) - fraction.size + after
  claim Numeral.parse(text) == self

  all = whole + fraction
  prove are_digits(all)
  splits_into_parts(text, @is_negative, whole, fraction, has_point, exponent)
  prove @digits.size == 0 or all[before] == @digits[0]
  prove all.skip(0, "0") == before
  rest = all[before..]
  prove rest == @digits.bytes + repeated_byte('0', after)
  prove has_point or rest.trim_chars("0") == @digits.bytes
}

proof fn Numeral.scientific_reads_back(self, text: Str) {
  require text.bytes
    == if @digits.size <= 1 {
      spelled(@is_negative, @digits.bytes.pad_start(1, '0'), [], false, @place)
    } else {
      spelled(@is_negative, @digits.bytes[..1], @digits.bytes[1..], true, @place + @digits.size - 1)
    }

  claim Numeral.parse(text) == self

  digits = @digits.bytes
  if digits.size <= 1 {
    @is_read_from(text, digits.pad_start(1, '0'), [], false, @place, 1 - digits.size, 0)
  } else {
    @is_read_from(text, digits[..1], digits[1..], true, @place + digits.size - 1, 0, 0)
  }
}

proof fn Numeral.plain_reads_back(self, text: Str) {
  claim if @place == 0
      and @digits.size > 0
      and text.bytes == spelled(@is_negative, @digits.bytes, [], true, none) {
    Numeral.parse(text) == self
  } by {
    @is_read_from(text, @digits.bytes, [], true, none, 0, 0)
  }

  spec whole = @digits.bytes.pad_start(1, '0') + repeated_byte('0', @place)
  claim if @place >= 0
      and (if @digits.size == 0 { @place == 0 } else { @digits[@digits.size - 1] != '0' })
      and text.bytes == spelled(@is_negative, whole, [], false, none) {
    Numeral.parse(text) == self
  } by {
    @is_read_from(text, whole, [], false, none, max(1 - @digits.size, 0), @place)
  }

  spec padded = repeated_byte('0', 1 - @place - @digits.size) + @digits.bytes
  claim if @place < 0
      and text.bytes == spelled(
        @is_negative,
        padded[..padded.size + @place],
        padded[padded.size + @place..],
        true,
        none,
      ) {
    Numeral.parse(text) == self
  } by {
    @is_read_from(
      text,
      padded[..padded.size + @place],
      padded[padded.size + @place..],
      true,
      none,
      padded.size - @digits.size,
      0,
    )
  }
}

proof fn digits_are_characters(digits: [u8]) {
  require are_digits(digits)
  claim digits.char_count() == digits.size
}
