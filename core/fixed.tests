type Bits = Int where 64 <= it <= 700

// Sums the series a term at a time, with 100 bits to spare.
fn slow_exp(exponent: Integer, bits: Size) -> Integer {
  var sum = Integer.from_int(0), term = Integer.from_int(1).shl(bits + 100), position = 0
  while not term.is_zero() {
    sum = sum.add(term)
    position += 1
    divisor = Integer.from_int(position).shl(bits)
    term = term.mul(exponent).div_rounded(divisor, :down) else panic("it's not 0")
  }

  sum.shr(100)
}

// Returns a number from 0 to 1, which usually needs all of its bits.
fn share(part: u16, bits: Size) -> Integer {
  quotient(Integer.from_int(part), Integer.from_int(65_535), bits)
}

fn first_digits(number: Integer, bits: Size) -> Text {
  number.mul(Integer.from_int(10).pow(40)).shr(bits).decimal()
}

test "e and ln 10 have their known digits" {
  expect first_digits(exp(one(200), 200), 200) == "27182818284590452353602874713526624977572"
  expect first_digits(ln_of_ten(200), 200) == "23025850929940456840179914546843642076011"
}

test "a power of e is as near as it promises" (part: u16, bits: Bits) {
  exponent = share(part, bits).mul_int(7)
  expect exp(exponent, bits).sub(slow_exp(exponent, bits)).magnitude.bit_length() <= 20
}

test "a logarithm is as near as it promises" (part: u16, bits: Bits) {
  number = quotient(share(part, bits).mul_int(9).add(one(bits)), Integer.from_int(10), 0)
  logarithm = ln(number, bits)
  expect slow_exp(logarithm.sub_int(1024), bits).compare(number) < 0
  expect slow_exp(logarithm.add_int(1024), bits).compare(number) > 0
}
