part proofs/whole_root

import big { Nat, power }

// Which root to take: 2 is the square root, and 3 is the cube root.
pub type Degree = Int where it >= 1

// Returns the root, rounded down.
pub fn whole_root(number: Nat, degree: Degree) -> Nat {
  claim is_whole_root(result.value(), number.value(), degree)
  claim terminates

  root_bits = number.bit_length().ceil_div(degree)
  proof first_bit(number.value(), number.bit_length(), root_bits, degree)
  if root_bits == 0 { return Nat.zero() }

  // Newton's method is slow until it's close, so each pass starts from the root of the number's
  // leading bits, and doubles how many bits of the root are known.
  var root = Nat.from_u64(1), known_bits = 1
  while known_bits < root_bits {
    // What's known so far is the root of the number's leading bits.
    invariant is_whole_root(
      root.value(),
      number.value() / power(2, (root_bits - known_bits) * degree),
      degree,
    )
    decreases root_bits - known_bits

    new_bits = min(known_bits, root_bits - known_bits)
    known_bits += new_bits
    leading = number.shr((root_bits - known_bits) * degree)
    proof more_bits(root.value(), number.value(), root_bits - known_bits, new_bits, degree)
    root = descend(leading, degree, root.add(Nat.from_u64(1)).shl(new_bits))
  }

  root
}

// Runs Newton's method from a guess that isn't below the root.
fn descend(number: Nat, degree: Degree, take start: Nat) -> Nat {
  proved require number.value() < power(start.value() + 1, degree)
  claim is_whole_root(result.value(), number.value(), degree)

  var guess = start
  loop {
    // No step goes below the root.
    invariant number.value() < power(guess.value() + 1, degree)
    decreases guess.value()

    total = guess.mul(Nat.from_u64(u64(degree - 1))).add(divide(number, guess.pow(degree - 1)))
    next = divide(total, Nat.from_u64(u64(degree)))
    proof newton_step(number.value(), guess.value(), next.value(), degree)
    if next.compare(guess) >= 0 { return guess }
    guess = next
  }
}

fn divide(number: Nat, divisor: Nat) -> Nat {
  claim divisor.value() > 0 and result.value() == number.value() / divisor.value()

  division = number.div_rem(divisor) else panic("neither a guess nor a degree is ever zero")
  division.quotient
}

pub spec fn is_whole_root(root: Int, number: Int, degree: Int) -> Bool {
  power(root, degree) <= number < power(root + 1, degree)
}
