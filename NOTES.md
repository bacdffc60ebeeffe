# Notes

## Open questions
- Does a first root count as a first power? For now it does, so `root(1)` leaves a number as it is.
  Otherwise it would turn `1.0 - 0.94` from `0.1` into `0.06`, which invents a place.
- Is a sum cancelled if its terms have digits and one sign, but a cut makes it count as the tie next
  to zero? For now it isn't, since nothing was subtracted. `0.0` + exact 0.05 + exact 1e-200 prints
  `0.1`, and adding exact 1e-40 to that prints `0.0`.

## Rules that always hold
1. If I print a value and read it back, it has as many significant digits as before.
2. My sum is known to the coarsest decimal place of its measured terms.
3. My product has as few significant digits as its least precise measured factor, and my power has
   as many as its base.
4. An exact number never limits my result's precision, even if it's a logarithm such as ln 2.
5. My result is rounded once, for display. No step works from what an earlier step would print.
6. If a subtraction cancels every digit, my result says so and keeps its last known decimal place.
7. The input that my result names is one that really limited it.
8. My logarithm has as many decimal places as my measurement had significant digits. My
   antilogarithm has as many significant digits as its exponent had decimal places, or one if that
   was known to the ones place.
9. If I take the logarithm of a positive reading, and then the antilogarithm in the same base, it
   prints as my reading did and names it.
10. When my number prints in engineering form with an exponent, that exponent is a multiple of three.
11. Engineering form shows the same value as scientific form does.
12. In engineering form, reading back comes before the usual exponent. So 1.0e5 is `0.10e6`, since
    `100e3` would read back with one significant digit, and `100.e3` with three.
13. Multiplying or dividing my measurement by an exact power of ten, or its negative, never changes
    its printed digits, or whether it's cancelled.
14. A result that's truly a tie goes to the even digit, unless my calculation magnified a cut's error
    over 10^20 times.

## Other rules
- A tie rounds to the even digit, so 0.125 to two digits is 0.12.
- If an operand was cut at any earlier step, a result within 10^-30 of a unit from a tie counts as
  that tie. That only changes what it prints, and not its hidden value.
- A cut in the same call isn't an earlier one. So `1.2` + exact 0.05 + exact 1e-200 prints `1.3`, and
  adding exact 0 to that prints `1.2`. A power is one call, however many products it takes.
- Cutting a zero's bound doesn't count as a cut for ties, since its hidden value loses nothing.
- `1200` has two significant digits. `1200.` has four, and `1.20e3` has three.
- 1200 to three digits has no plain form that would read back with three, so it prints as `1.20e3`.
- In engineering form, a point follows a last zero that counts, so 1.20e5 is `120.e3`, and 1.2e5 is
  `120e3`.
- The exponent of `pow` is exact, so only the base limits a power.
- A first power or a first root leaves a number as it is.
- But for rule 13, a product keeps the count of digits and not the place. `1.0 - 0.94` prints `0.1`,
  and that times the measurement `1000.` prints `60`.
- A measurement with no name is named by its text, without the spaces around it. A typeset minus
  stays in that name, so `−2.5` prints as `-2.5` and is limited by `−2.5`.
- If two inputs limit a result equally, it names the one on the left.
- A measured zero, such as `0.00`, has a last place and no significant digits. It isn't cancelled.
- A result that comes from a cancelled value is cancelled too, for as long as it has no significant
  digits.
- A product with a factor that has no significant digits has none either. Its last place is the
  finest at which its bound is at most 1.6 units, and its hidden value rounds to zero. So `0.00` times
  3.2 is `0.00`, and times 4 it's `0.0`. That goes for a zero's quotient, power and root too.
- An exact zero times a measurement is an exact zero. That's an exception to rule 3.
- Anything to the power 0 is exactly 1, even a zero. That's the other exception.
- An even root of a value with no significant digits is a zero, even if its guard digits are negative.
- A logarithm that rounds to zero is a measured zero. No logarithm or antilogarithm is cancelled.
- A negative number, an exact zero and a value with no significant digits have no logarithm.
- An exponent that isn't known to the ones place is refused for that reason, however large it is, and
  even if it's a zero.
- The logarithm or antilogarithm of an exact fraction is exact. Work on it that can't be kept exact is
  refused, and never rounded.

## Limits
- After a cut, a result within 10^-30 of a unit from a tie goes to the even digit even if it isn't one.
- A zero's bound that's right on the edge of 1.6 units, after a cut in a factor, may take either place.
- There are 50 guard digits. Three powers of 10^18 in a row use them up, and so can a 100th root of a
  cancelled difference. The wrong digits then print with no warning.
- An exact calculation may be refused because it can't be kept exact. 1 + √5 is. By way of `root` and
  `pow`, so is 10^1.2347, which has 12,348 digits under its root, and so is
  10^(199/200) ÷ 10^(198/199), whose answer would fit but whose working doesn't. As an antilogarithm,
  10^1.2347 is exact.
- Everyday exact work can be out of range, as (1 + 0.05/365)^3650 is, and `1.00` × exact
  (1/2)^(1/24100) fails with `root_too_large`.
- A typed formula is refused if its power alone is out of range, as `1e-100*e^(23100)` is.
- The logarithm of a reading with over 10,000 significant digits is out of range, since rule 8 puts
  its last digit past the furthest place. So rule 9 doesn't reach such a reading.
- A logarithm or an antilogarithm that's in range answers within ten seconds, and so does a call that
  uses an exact one. One that's out of range fails promptly, however large the exponent.
