# Notes

## Open questions
SPEC.md leaves these open. Each has the answer that the package gives today.
- **Which way does a tie round?** To the even digit, as laboratory standards do, so 0.125 to two
  digits is 0.12. Many school books round it up.
- **How many digits has `1200`?** Two. `1200.` has four, and `1.20e3` has three.
- **What is the plain form of 1200 to three digits?** None would read back with three, so it prints
  as `1.20e3`.
- **How precise is a power?** It keeps the significant digits of its base. The exponent is exact.
- **May multiplying by exactly 1 change what's printed?** It does if the value was rounded up to a
  power of ten. `1.0 - 0.94` prints `0.1`, and that times 1 prints `0.06`, since a product keeps the
  count of digits and not the place. The alternative is to keep such a product's place coarser.
- **Must a tie still go to the even digit after an irrational root?** It may not: the cube root of
  `1.5`, to the power 6, is 2.25 and prints `2.3`. The alternative is to take anything within the
  last few guard digits of a tie for one, which would misround the numbers that really are there.
- **Are 50 guard digits enough?** Three powers of 10^18 in a row use them up, and so can a 100th
  root of a cancelled difference. The wrong digits then print with no warning. The alternative is to
  track the error, and fail once it could show.
- **May an exact calculation be refused because it can't be kept exact?** 1 + √5 is, and so is
  10^1.2347, which has 12,348 digits under its root. So is 10^(199/200) ÷ 10^(198/199), whose answer
  would fit but whose working doesn't. The alternative is to keep such a number as a formula, and
  work it out when it meets a measurement.
- **Should `plain` say that a result was cancelled?** Only `explain` and `is_cancelled` do, so a
  cancelled `0.00` reads back as a measured zero. The alternative is a mark like `(exact)`.

## Rules that always hold
1. If I print a value and read it back, it has as many significant digits as before.
2. My sum is known to the coarsest decimal place of its measured terms.
3. My product has as few significant digits as its least precise measured factor, and my power has
   as many as its base.
4. An exact number never limits my result's precision.
5. My result is rounded once, for display. No step works from what an earlier step would print.
6. If a subtraction cancels every digit, my result says so and keeps its last known decimal place.
7. The input that my result names is one that really limited it.

## Other rules
- If two inputs limit a result equally, it names the one on the left.
- A measured zero, such as `0.00`, has a last place and no significant digits. It isn't cancelled.
- A result that comes from a cancelled value is cancelled too, for as long as it has no significant
  digits.
- A product with a factor that has no significant digits has none either. Its last place is the
  finest at which it must still round to zero, so `0.00` times 2 is `0.0`.
- An exact zero times a measurement is an exact zero. That's an exception to rule 3.
- Anything to the power 0 is exactly 1, even a zero. That's the other exception.
- An even root of a value with no significant digits is a zero, even if its guard digits are negative.
