# Reviews

## 2027-01-06, after engineering form

No bug found.

### What was tried
All of it went through a separate project that imports the package.
- 300,000 generated calculations with every operation, rich in ties, carries, zeros and exact
  numbers, against an independent 400-digit model. The value in all three forms, the engineering
  exponent, the name, the cancelled mark and reading back all agreed, but for one case in which the
  model was wrong. Ties after a cut were tried by hand instead, and so were `irrational_sum` and
  `cannot_stay_exact`.
- Every case in TICKET.md, odd spellings, malformed formulas, and the edges of the range.
- A logarithm and back, in both bases, for 6,000 readings across the whole range.
- The longest readings and fractions, the largest degrees and exponents, multiples of logarithms that
  are built to lie next to a round number, 3 MB of text, and chains of 40,000 steps. The slowest took
  1.2 seconds.

### For the owner to decide
README.md or NOTES.md allows each of these, but each was seen and could hurt a user. The likeliest
is first. Numbers are measurements unless they're called exact.

1. **After a cut, a tie can round to the odd digit, so a right answer can be marked wrong.** README.md
   says to mark by comparing what `scientific` prints. 1.5² prints `2.2e0`, but (√1.5)⁴ prints
   `2.3e0`. 2.5 × 0.50 prints `1.2e0`, but after `ln` and `exp` it prints `1.3e0`. So it does if it's
   multiplied and then divided by 1.2345³⁰, though NOTES.md only names irrational steps as a cause.
2. **Changing units can make a difference look ten times as precise.** 1.0 − 0.94 prints `0.1`, known
   to the tenths. Times exactly 1000 it prints `60`, known to the tens, where the readings only give
   the hundreds. It compounds: ((1.0 − 0.94) × exact 1 − 0.054) × exact 1 prints `0.006`, "limited by
   1.0".
3. **Engineering form misses the usual prefix for some everyday values.** 0.20 V prints `0.20e0`, not
   in millivolts, while 0.21 V prints `210e-3`. 99.6 × 1.0 prints `0.10e3`. This is the open question
   in NOTES.md.
4. **Wrong digits print with no warning once the guard digits are used up.** It takes contrived input.
   1.0 + exact 1e-60, raised to the power 10^18 three times, prints `2.0e434`, and should be `1.0e0`.
   The 101st root of (√2.0)² − 2.0, plus 14.9, prints `2e1`, and should be `1e1`.

## 2027-01-06, a second look

No bug found. This review looked at what the one above left out, or tried only by hand.

### What was tried
All of it went through a separate project that imports the package.
- 60,000 generated calculations on exact roots, against a model that keeps prime factors. The printed
  formula, reading back, `unrounded` and each refusal agreed, with 3,000 `irrational_sum`s among them.
  Each of the 17,675 irrational answers then met a measurement, and agreed with a 300-digit model.
- 100,000 generated calculations, rich in zeros and in the same operand twice, against exact
  fractions. Every word of `explain` agreed. So did `unrounded`, but for five zeros in which it
  differed only beyond the 50 guard digits.
- Zeros that are scaled and then scaled back by another route, the edges of a float, the most negative
  count and exponent, text that resembles a formula or the exact mark, and odd names.
- Times for roots of 17 degrees from 2 to 19,607, each with the most digits it allows up to 10,000,
  and for exact roots whose degrees have many factors. No call took over 1.3 seconds. The exact sum of
  1/n for 20,000 terms took 12 seconds in all.

### For the owner to decide
These are new, and the four above still stand. The likeliest is first. Numbers are measurements
unless they're called exact.

1. **A reading of zero costs a digit that the next reading up doesn't.** 0.1 °C × exact 1.8 + exact 32
   prints `32.2`, but 0.0 °C prints `32`. With a blank and a correction factor, 24.37 − 0.01 × 1.025
   prints `24.36`, but 24.37 − 0.00 × 1.025 prints `24.4`. NOTES.md's rule for a product with a zero
   says so: any factor over 1 costs a whole place.
2. **Some everyday exact work is refused, though the answer is an ordinary number.** Ten years of
   daily interest, exact (1 + 0.05/365)^3650, is about 1.65, and fails with "the number needs digits
   more than 10000 places from the ones place". Five years works. A year's decay of plutonium-239,
   1.00 × exact (1/2)^(1/24100), fails with `root_too_large`. README.md gives both limits.
3. **A cut in a factor can cost a cancelled difference its place.** (5.00 − 5.00) × 3.0 ÷ (√3.0)²
   prints `0.0`, where the true bound of 0.005 gives `0.00`, as it does with 2.0 for 3.0. It happens for
   46 of the 89 readings from 1.1 to 9.9, and by way of `ln` and `exp` too. A later sum then loses a
   digit. It isn't counted as a bug, since 0.005 is a tie, and README.md lets a tie go either way after
   a cut. But its "A cut never makes a bound larger" holds only for one step, and reads as ruling this
   out.
4. **Pasted text can be refused for a reason that's hard to see.** `−0.00047` with a typeset minus, as
   TICKET.md writes it, is `not_a_number`. So is `2.50` with a no-break space after it.
5. **A typed formula is refused if its power alone is out of range.** `exact("1e-100*e^(23100)")` fails
   with `out_of_range`, though its fractions and its first digit are in range, which is all that
   README.md asks. It takes contrived input, and the package never prints such a formula.
