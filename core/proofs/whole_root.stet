// Why Newton's method stops at the root, and the laws of powers that this takes.

part of whole_root

pub proof fn power_of_product(a: Int, b: Int, degree: Int) {
  decreases degree
  claim power(a * b, degree) == power(a, degree) * power(b, degree)

  if degree > 0 { power_of_product(a, b, degree - 1) }
}

pub proof fn power_of_power(base: Int, exponent: Int, degree: Int) {
  require exponent >= 0, degree >= 0
  decreases degree
  claim power(power(base, exponent), degree) == power(base, exponent * degree)

  if degree > 0 {
    power_of_power(base, exponent, degree - 1)
    big.exponents_add(base, exponent, exponent * (degree - 1))
  }
}

pub proof fn powers_keep_order(a: Int, b: Int, degree: Int) {
  require a >= 0, b >= 0, degree >= 1
  decreases degree
  claim (a < b) == (power(a, degree) < power(b, degree))
  claim (a > b) == (power(a, degree) > power(b, degree))

  if degree > 1 { powers_keep_order(a, b, degree - 1) }
}

// The curve of x^degree never goes below its tangent at the guess.
proof fn above_tangent(x: Int, guess: Int, degree: Int) {
  require x >= 0, guess >= 0, degree >= 1
  decreases degree
  claim power(x, degree) >= power(guess, degree - 1) * (degree * x - (degree - 1) * guess)

  if degree > 1 {
    lower = power(guess, degree - 2)
    above_tangent(x, guess, degree - 1)
    prove x * power(x, degree - 1) >= x * (lower * ((degree - 1) * x - (degree - 2) * guess))
    prove (x - guess) * (x - guess) >= 0
  }
}

// A step never goes below the root, and it only fails to go down once it has reached the root.
proof fn newton_step(number: Int, guess: Int, next: Int, degree: Int) {
  require number >= 0, guess >= 0, degree >= 1, power(guess, degree - 1) > 0
  require next == (guess * (degree - 1) + number / power(guess, degree - 1)) / degree
  claim number < power(next + 1, degree)
  claim if next >= guess { power(guess, degree) <= number }

  above_tangent(next + 1, guess, degree)
}

proof fn first_bit(number: Int, bits: Int, root_bits: Int, degree: Int) {
  require degree >= 1, bits >= 0, (root_bits - 1) * degree < bits <= root_bits * degree
  require 0 <= number < power(2, bits), bits == 0 or power(2, bits - 1) <= number
  claim if root_bits == 0 {
    is_whole_root(0, number, degree)
  } else {
    is_whole_root(1, number / power(2, (root_bits - 1) * degree), degree)
  }

  if root_bits != 0 {
    hidden = (root_bits - 1) * degree
    big.power_of_two_is_monotonic(hidden, bits - 1)
    big.power_of_two_is_monotonic(bits, hidden + degree)
    big.exponents_add(2, hidden, degree)
  }
}

// One more than the root so far, with zeros for its new bits, isn't below the longer root.
proof fn more_bits(root: Int, number: Int, hidden: Int, new_bits: Int, degree: Int) {
  require root >= 0, number >= 0, hidden >= 0, new_bits >= 0, degree >= 1
  require number / power(2, (hidden + new_bits) * degree) < power(root + 1, degree)
  claim number / power(2, hidden * degree) < power((root + 1) * power(2, new_bits) + 1, degree)

  (start, low, step) =
    ((root + 1) * power(2, new_bits), power(2, hidden * degree), power(2, new_bits * degree))
  big.exponents_add(2, hidden * degree, new_bits * degree)
  power_of_product(root + 1, power(2, new_bits), degree)
  power_of_power(2, new_bits, degree)
  powers_keep_order(start, start + 1, degree)
  prove number / low < power(root + 1, degree) * step
}
