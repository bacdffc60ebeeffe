# Notes

## Rules that always hold
1. If I print a value in any form and read it back, it has as many significant digits as before.
2. My sum is known to the coarsest decimal place of its measured terms.
3. My product has as few significant digits as its least precise measured factor, and my power has
   as many as its base. There are two exceptions: an exact zero times a measurement is an exact
   zero, and anything to the power 0 is exactly 1, even a zero.
4. An exact number never limits my result's precision, even if it's a logarithm such as ln 2.
5. My result is rounded once, for display. No step works from what an earlier step would print.
6. If a subtraction cancels every digit, my result says so and keeps its last known decimal place.
7. The input that my result names is one that really limited it.
8. My logarithm has as many decimal places as my measurement had significant digits. My
   antilogarithm has as many significant digits as its exponent had decimal places, or one if that
   was known to the ones place.
9. If I take the logarithm of a positive reading, and then the antilogarithm in the same base, it
   prints as my reading did and names it. That doesn't reach a reading with over 10,000 significant
   digits, since rule 8 puts its logarithm out of range.
10. Engineering form shows the same value as scientific form does, and any exponent is a multiple of
    three. Rule 1 comes before the usual exponent, so 1.0e5 is `0.10e6`.
11. Multiplying or dividing my measurement by an exact power of ten, or its negative, never changes
    its printed digits, or whether it's cancelled.
12. A result that's truly a tie goes to the even digit, unless my calculation magnified a cut's
    error over 10^20 times.

## Other rules
- A cut in the same call isn't an earlier one. So `1.2` + exact 0.05 + exact 1e-200 prints `1.3`,
  and adding exact 0 to that prints `1.2`. A power is one call, however many products it takes.
- Counting a result as a tie only changes what it prints, and not its hidden value.
- Cutting a zero's bound doesn't count as a cut for ties, since its hidden value loses nothing.
- A sum in which nothing was subtracted isn't cancelled, even if a cut costs it its last digit.
  `0.0` + exact 0.05 + exact 1e-200 prints `0.1`, and adding exact 1e-40 to that prints `0.0`.
- A measurement with no name is named by its text, without the spaces around it. A typeset minus
  stays in that name, so `−2.5` prints as `-2.5` and is limited by `−2.5`.
- An even root of a value with no significant digits is a zero, even if its guard digits are
  negative.
- An exponent that isn't known to the ones place is refused for that reason, however large it is,
  and even if it's a zero. Any other logarithm or antilogarithm that's out of range fails promptly.
- By way of `root` and `pow`, exact 10^1.2347 is refused, since it has 12,348 digits under its root.
  So is 10^(199/200) ÷ 10^(198/199), whose answer would fit but whose working doesn't. As an
  antilogarithm, 10^1.2347 is exact.
