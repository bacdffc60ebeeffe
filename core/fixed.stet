// Works out logarithms and powers of e to any count of binary places. Each number here is an
// Integer that counts units of 2^-bits.
//
// A long number is taken in pieces, each about twice as long as the last. The series for a piece is
// quick to sum, since the piece is either short or tiny. There are a few dozen pieces at most, and
// each adds a few units of error.

import big { Integer }

// Returns e^exponent, for an exponent from 0 to 7. It's off by less than 2^20 units.
pub fn exp(exponent: Integer, bits: Size) -> Integer {
  var power = one(bits), rest = exponent
  while not rest.is_zero() {
    piece = leading_piece(rest, bits)
    power = mul(power, exp_of_piece(piece, bits), bits)
    rest = rest.sub(piece)
  }

  power
}

// Returns the natural logarithm of a number from 0.1 to 1. It's off by less than 2^10 units.
pub fn ln(number: Integer, bits: Size) -> Integer {
  // The number is always e^logarithm × rest, and each pass squares the distance from rest to 1.
  var logarithm = Integer.from_int(0), rest = number
  loop {
    distance = rest.sub(one(bits))

    // ln(1 + distance) is within distance² of the distance itself.
    if 2 * distance.magnitude.bit_length() <= bits { return logarithm.add(distance) }

    piece = leading_piece(distance, bits)
    logarithm = logarithm.add(piece)
    rest = mul(rest, exp_of_piece(piece.neg(), bits), bits)
  }
}

// It's off by less than 2^10 units.
pub fn ln_of_ten(bits: Size) -> Integer {
  ln(quotient(one(bits), Integer.from_int(10), 0), bits).neg()
}

pub fn one(bits: Size) -> Integer { Integer.from_int(1).shl(bits) }

pub fn mul(a: Integer, b: Integer, bits: Size) -> Integer { a.mul(b).shr(bits) }

// The two numbers can be in any units, so long as they're the same.
pub fn quotient(dividend: Integer, divisor: Integer, bits: Size) -> Integer {
  dividend.shl(bits).div_rounded(divisor, :floor) else panic("no divisor here is ever zero")
}

// Keeps a few more of a number's leading bits than it has zeros after its point.
fn leading_piece(number: Integer, bits: Size) -> Integer {
  length = number.magnitude.bit_length()
  kept = max(bits - length, 0) + 4
  dropped = max(length - kept, 0)
  number.shr(dropped).shl(dropped)
}

// Sums 1 + x + x²/2! + …, for an x that isn't zero. It's off by less than 3 units.
fn exp_of_piece(piece: Integer, bits: Size) -> Integer {
  // The last term is under 2^-gained, and all the later ones add up to less than it.
  zeros = bits - piece.magnitude.bit_length()
  var count = 0, gained = 0
  while gained <= bits {
    count += 1
    gained += zeros + count.bit_width() - 1
  }

  unused = min(piece.magnitude.trailing_zeros() else panic("no piece is zero"), bits)
  places = bits - unused
  terms = sum_terms(piece.shr(unused), places, 1, count)
  one(bits).add(quotient(terms.sum.shl(bits).shr(places * count), terms.divisors, 0))
}

// A run of the series' terms, each divided by the term before the run. For an x of
// numerator / 2^places, a run of `count` terms adds up to sum / (divisors × 2^(places × count)).
type Terms {
  sum: Integer,
  divisors: Integer,  // The product of the terms' positions in the series.
  power: Integer,     // numerator^count
}

// Sums each half apart, so that few of the products are long. This is called binary splitting.
fn sum_terms(numerator: Integer, places: Size, first: Int, count: Int) -> Terms {
  require count > 0
  decreases count

  if count == 1 {
    return Terms { sum: copy numerator, divisors: Integer.from_int(first), power: copy numerator }
  }

  half = count / 2
  early = sum_terms(numerator, places, first, half)
  late = sum_terms(numerator, places, first + half, count - half)
  Terms {
    sum: early.sum.mul(late.divisors).shl(places * (count - half)).add(early.power.mul(late.sum)),
    divisors: early.divisors.mul(late.divisors),
    power: early.power.mul(late.power),
  }
}
