# Reviews

## 2027-01-06, after engineering form

No bug found.

### What was tried
All of it went through a separate project that imports the package.
- 300,000 generated calculations with every operation, rich in ties, carries, zeros and exact
  numbers, against an independent 400-digit model. The value in all three forms, the engineering
  exponent, the name, the cancelled mark and reading back all agreed, but for one case in which the
  model was wrong. Ties after a cut were tried by hand instead, and so were `irrational_sum` and
  `cannot_stay_exact`.
- Every case in TICKET.md, odd spellings, malformed formulas, and the edges of the range.
- A logarithm and back, in both bases, for 6,000 readings across the whole range.
- The longest readings and fractions, the largest degrees and exponents, multiples of logarithms that
  are built to lie next to a round number, 3 MB of text, and chains of 40,000 steps. The slowest took
  1.2 seconds.

### For the owner to decide
README.md or NOTES.md allows each of these, but each was seen and could hurt a user. The likeliest
is first. Numbers are measurements unless they're called exact.

1. **After a cut, a tie can round to the odd digit, so a right answer can be marked wrong.** README.md
   says to mark by comparing what `scientific` prints. 1.5² prints `2.2e0`, but (√1.5)⁴ prints
   `2.3e0`. 2.5 × 0.50 prints `1.2e0`, but after `ln` and `exp` it prints `1.3e0`. So it does if it's
   multiplied and then divided by 1.2345³⁰, though NOTES.md only names irrational steps as a cause.
2. **Changing units can make a difference look ten times as precise.** 1.0 − 0.94 prints `0.1`, known
   to the tenths. Times exactly 1000 it prints `60`, known to the tens, where the readings only give
   the hundreds. It compounds: ((1.0 − 0.94) × exact 1 − 0.054) × exact 1 prints `0.006`, "limited by
   1.0".
3. **Engineering form misses the usual prefix for some everyday values.** 0.20 V prints `0.20e0`, not
   in millivolts, while 0.21 V prints `210e-3`. 99.6 × 1.0 prints `0.10e3`. This is the open question
   in NOTES.md.
4. **Wrong digits print with no warning once the guard digits are used up.** It takes contrived input.
   1.0 + exact 1e-60, raised to the power 10^18 three times, prints `2.0e434`, and should be `1.0e0`.
   The 101st root of (√2.0)² − 2.0, plus 14.9, prints `2e1`, and should be `1e1`.
