# sigfig

A Stet package for significant figures. Its numbers remember how precisely they were written, so
2.50 isn't 2.5. They carry that precision through sums, products, powers and logarithms, are rounded
only for display, and name the input that limited them.

Add it to your project with `stet add PATH/TO/THIS/FOLDER lab/sigfig`, and then:

```stet
import lab/sigfig { count, measured }

fn main() {
  mass = measured("25.631", "gross").sub(measured("12.10", "tare"))
  density = mass.div(measured("5.00", "volume"))
  Console.print(density.explain())
  Console.print(density.mul(count(1000)).scientific())

  loss = mass.sub(measured("13.529", "dried"))
  Console.print(loss.explain())
}
```
```
2.71 (3 significant digits, limited by volume)
2.71e3
0.00 (every significant digit cancelled, known to the nearest 0.01, limited by tare)
```

[demo/main.stet](demo/main.stet) is a longer example.

## The calls

| To | Call |
|-|-|
| Enter a measurement | `measured("2.50")`, or with a name, `measured("2.50", "mass")` |
| Enter an exact number | `count(12)`, `exact("2.54")`, `exact("5/9")`, `exact("ln(2)")` |
| Add, keeping the coarsest decimal place | `a.add(b)`, `a.sub(b)`, `a.neg()` |
| Multiply, keeping the fewest digits | `a.mul(b)`, `a.div(b)` |
| Take a power, keeping the base's digits | `a.pow(-2)`, `a.sqrt()`, `a.root(3)`, and for a^1.4, `a.root(5).pow(7)` |
| Take a logarithm, with a decimal place for each digit | `a.log()` for base 10, `a.ln()` for base e |
| Take an antilogarithm, with a digit for each decimal place | `a.exp10()` for 10^a, `a.exp()` for e^a |
| Print | `a.plain()` or `"{a}"`, `a.scientific()`, `a.engineering()`, and with its precision in words, `a.explain()` |
| Read back what `plain`, `scientific` or `engineering` printed | `parse(text)` |
| Ask how precise it is | `a.significant_digits()`, `a.last_place()`, `a.limited_by()`. Each is none if `a.is_exact()` |
| Ask whether any digit is left | `a.is_zero()`, and if a subtraction took them, `a.is_cancelled()` |
| See the guard digits, as a float | `a.unrounded()` |

Each number is a `Figure`. Its `==` also compares names, guard digits and whether any were cut, so to
mark an answer, compare what `scientific` prints.

## Which zeros count

| Text | Significant digits | Last known place |
|-|-|-|
| `0.00250` | 3 | -5 |
| `1200` | 2 | 2, the hundreds |
| `1.20e3` | 3 | 1 |
| `1200.` | 4 | 0 |
| `0.00` | 0 | -2 |

Printing follows the same table, so `plain` gives `1.20e3` where no plain spelling has the right
count. A tie rounds to the even digit. An exact number prints in full, with a mark that `parse`
reads: `2.54 (exact)`, `5/9 (exact)` or `(2)^(1/2) (exact)`. Printed text has neither guard digits
nor names, so calculate from the `Figure` itself.

A pasted number can have a typeset minus (U+2212) wherever a hyphen is read, and a no-break space
(U+00A0) wherever an ordinary one is allowed, even if it's exact. Printed numbers use the hyphen.

## Changing units

Multiplying by an exact power of ten, on either side, or dividing by one, only moves the point. The
printed digits stay, and the last place moves with them. So 1.0 m − 0.94 m prints `0.1`, and that
times exactly 1000 prints `100`, while the hidden 60 travels on. The same goes for 1, and for
negatives such as −1000, which also change the sign. A first power or a first root leaves a number as
it is.

Any other product is rounded from the hidden value, so that difference times the measurement `1000.`
prints `60`.

## Zeros

A zero has no significant digits, but it has a bound on how large it could really be. For a reading or
a sum, that's half of its last place, so 0.005 for `0.00`. A zero's product, quotient, power or root
works on that bound too. Its last place is the finest at which the bound is at most 1.6 units, and
the hidden value still rounds to zero.

So a reading of zero keeps its place under any factor over 0.32 and up to 3.2. 24.37 − 0.00 × 1.025
prints `24.37`, and 0.0 °C is `32.0` °F. Times exactly 4, `0.00` prints `0.0`.

## Engineering form

`engineering` is scientific form with the point moved so that the exponent is a multiple of three, to
match a unit's prefix. It prints the number alone, rounds as the other forms do, and never fails.

```stet
import lab/sigfig { measured }

fn main() {
  resistance = measured("12.0").div(measured("2.55e-4"))
  Console.print("{resistance.scientific()} Ω is {resistance.engineering()} Ω")
  Console.print("{measured("0.251").engineering()} V")
}
```
```
4.71e4 Ω is 47.1e3 Ω
251e-3 V
```

It has one to three digits before the point, and reads back with the same significant digits.

| Number | Prints as | Why |
|-|-|-|
| `1.2e5` | `120e3` | With no point, the zero only fills a place. |
| `1.20e5` | `120.e3` | The point says that the zero counts. |
| `1.0e5` | `0.10e6` | `100e3` has one significant digit and `100.e3` has three, so it takes the next exponent. |
| `0.00`, `0.000` | `0.00e0`, `0e-3` | A zero ends at its last known place, with the lowest exponent that allows that. |
| Exact `0.0254` | `25.4e-3 (exact)` | An exact decimal keeps its mark. |
| Exact `5/9` | `5/9 (exact)` | Any other exact number prints as it does in the other forms. |

## Logarithms and antilogarithms

```stet
import lab/sigfig { count, measured }

fn main() {
  ph = measured("2.5e-4", "acid").log().neg()
  Console.print("pH: {ph.explain()}")
  Console.print("And back: {ph.neg().exp10().scientific()}")

  ln_two = count(2).ln()
  Console.print("{ln_two} ÷ k: {ln_two.div(measured("1.21e-4", "k")).explain()}")
}
```
```
pH: 3.60 (3 significant digits, limited by acid)
And back: 2.5e-4
ln(2) (exact) ÷ k: 5730 (3 significant digits, limited by k)
```

The rules are the same for both bases.

- **A logarithm** has as many decimal places as the measurement has significant digits, so log 1200
  is `3.08`. If it rounds to zero there, as log 1.00 does, it's a measured zero, and isn't cancelled.
- **An antilogarithm** has as many significant digits as the exponent has decimal places, so 10^-4.76
  is `1.7e-5`. An exponent that's known just to the ones place gives one digit, and a coarser one is
  refused. So enter pH 10 as `10.`, since `10` is known only to the tens. The exponent may be a zero,
  even a cancelled one, and the result isn't cancelled.
- **Both** work from the hidden value, show the nearest number to the true answer, and name the input
  that their operand named. An answer that's a fraction, such as log 1.00e3, is held with no error.

The logarithm or antilogarithm of an exact fraction is exact. If it's a fraction too, such as
log 1000, it's that fraction. Otherwise it prints as a formula that `parse` reads back:
`ln(2) (exact)`, `-log(5/2) (exact)`, `10^(1/3) (exact)` or `3/2*e^(-1) (exact)`.

Such a number can be negated, multiplied or divided by an exact fraction, and seen by `unrounded`.
It can meet any measurement in `add`, `sub`, `mul` or `div`, on either side. Most other exact work
on it fails with `cannot_stay_exact`, so bring in the measurement first: write
`half_life.div(ln_two)`, and not `count(1).div(ln_two).mul(half_life)`. `==` compares these numbers
by their formulas, so ln 4 isn't equal to 2 × ln 2, nor `exp10` of 1/2 to √10.

A call that's within the range answers within ten seconds. The hardest that we know takes about two.

## Guard digits

A result is held as an exact fraction. If that grows long, or the result is irrational, it's cut 50
digits beyond its last known place. Exact results are never cut. An exact root, logarithm or
antilogarithm is worked out to as many digits as the measurement that it meets needs, so dividing by
`count(n).sqrt()` or `count(2).ln()` costs no digits. That counts as a cut.

Cut digits can't settle whether a result is a tie. So if an operand was cut at any earlier step, a
result within 10^-30 of a unit in its last place from a tie counts as that tie, and goes to the even
digit. `(√1.5)⁴` prints `2.2`, just as `1.5²` does. Where nothing was cut, only a true tie counts.

Cuts have these limits:
- After a cut, a result that close to a tie goes to the even digit even if it isn't one.
- A zero's bound that's right on the edge of 1.6 units, after a cut in a factor, may take either
  place.
- A cut leaves an error in the last guard digit. A calculation that magnifies it over 10^20 times can
  miss a true tie, and one that magnifies it 10^50 times can print wrong digits.

## When a call fails

| `Problem` | Cause |
|-|-|
| `not_a_number(text)` | The text isn't a number. Commas and units aren't read. |
| `division_by_zero` | The divisor is exactly zero, or has no significant digits. |
| `negative_root` | An even root of a negative number. |
| `irrational_sum` | A sum of unlike exact roots, such as 1 + √2. Add each to the measurement in turn. |
| `no_logarithm` | A logarithm of a negative number, of an exact zero, or of a value with no significant digits. |
| `coarse_exponent` | An antilogarithm of a measurement that isn't known to the ones place. |
| `cannot_stay_exact` | Exact work that has no formula here, such as 1 + ln 2, 1 ÷ ln 2, (ln 2)² or log √2. |
| `out_of_range` | A digit would be more than 10,000 places from the ones place. For an exact number, that goes for both halves of its fraction, or of the fraction under its root. For a formula such as `3/2*e^(-1)`, it goes for each fraction in it, and for the first digit of its value. Exact roots of unlike degrees are multiplied under one root, which can also fail if either has over 20,000 digits there. |
| `root_too_large` | A root's degree times its digits, guard digits included, is over 1,000,000. An exact root has no digits until it meets a measurement or `unrounded`, so those can fail too. Until then, its degree alone has that limit. |

## What's proved

**Printing.** A measurement that's printed by `plain`, `scientific` or `engineering` always reads
back, with the same sign, significant digits and last place, so all three show the same value. An
exact number never reads back as a measurement. A measurement's engineering form has one to three
digits before the point, and an exponent that's a multiple of three.

**Precision,** for every call that returns a result:
- A sum or a difference has the coarsest last place of its measured terms.
- A product or a quotient has the fewest significant digits of its measured factors, unless an exact
  zero makes it exactly zero.
- A root, or a power other than 0, has as many significant digits as its base.
- Each of those names the same input as an operand that set its precision. An exact operand, even
  one such as ln 2, never sets the precision, and exact operands alone give a result that's marked
  exact.
- A logarithm has as many decimal places as its measurement has significant digits. An antilogarithm
  has as many significant digits as its exponent has decimal places, or one if that's known to the
  ones place. Both give their operand's name, aren't cancelled, and are exact just if it is.
- A logarithm and then an antilogarithm in the same base give back a reading's count of digits and its
  name, and never fail with `coarse_exponent`. That the digits are the same ones is only tested.
- A result is marked as cancelled just when it has no significant digits, and either that step
  subtracted or an operand was cancelled. A step subtracts if it adds hidden values of opposite
  signs, or takes one from another of the same sign. So `0.0` minus `0.04` isn't marked.

**Values,** one step at a time. A number's hidden value is the one with its guard digits. Neither
this list nor the next covers a step with an exact irrational operand, such as √2 or ln 2.
- A measurement always shows its hidden value, rounded to the nearest, with ties to even. Only one
  that was cut can count a value within 10^-30 of a unit from a tie as that tie.
- Multiplying or dividing a measurement by an exact power of ten, or its negative, keeps its printed
  digits, its name and whether it's cancelled. Its last place, its hidden value and a zero's bound all
  move by just that power. A first power or a first root of a measurement is that measurement.
- Any other sum, difference, product or quotient shows the exact result of its operands' hidden
  values, rounded once. One within 10^-30 of a unit from a tie counts as that tie just when an operand
  was cut. It keeps that result or, if its denominator is over 10^50, at least 50 guard digits of it.
  Exact operands alone give the exact result.
- If that result is a measurement, it counts as cut just when an operand was, or it didn't keep all of
  its value. No call that returns a measurement forgets that an operand was cut.
- The bound of a zero that's a reading or a sum is half of its last place. `neg` doesn't change a bound.
- Multiplying or dividing a zero by anything else scales its bound. The result's last place is the
  finest at which the new bound is at most 1.6 units, and the hidden value rounds to zero. Cutting
  that bound never makes it larger. The result keeps its guard digits as any product does.
- Two numbers that aren't zeros never add up to no digits without being marked as cancelled, unless
  a cut makes their sum count as the tie next to zero.
- A second or higher root of a measurement that has significant digits shows the nearest number to
  the true root. If the measurement was cut, it may show either neighbor of a root that's within
  10^-30 of a unit from a tie. Newton's method, which finds it, always ends.

**Refusals:**
- `not_a_number` holds the whole text, just as it was given.
- A sum, difference, product or quotient fails just when its result is out of range, or its divisor
  is a zero, and names that cause.
- `root` fails with `negative_root` just when it's an even root of a negative number that isn't a
  zero. A measurement's fails with `root_too_large` only beyond the limit above.
- `no_logarithm` and `coarse_exponent` are given just for the causes above. Otherwise a measurement's
  logarithm or antilogarithm can only fail with `out_of_range`.

These proofs rely on the claims of Stet's `big` package, and otherwise say nothing of a call that
panics or never ends. That a fraction's common factor divides it evenly is checked on every call.

## What's only tested

- Which texts are numbers, pasted ones among them, and which of their zeros count. The proof only says
  that reading agrees with printing.
- That an exact number is read and printed with the right value, in any form, and reads back as
  itself. The proof only says that, before the mark is added, its engineering form agrees with its
  scientific form, and that a decimal's exponent is a multiple of three.
- Which multiple of three engineering form picks, as in `47.0e3` and not `0.0470e6`.
  tests/engineering.tests compares that with a slow model.
- The values that involve an exact irrational number, their 50 guard digits, and when they're refused.
  So is the rule that such a number never costs a zero its place.
- The values of logarithms and antilogarithms, their guard digits, that a fraction is held with no
  error, and when they're out of range. tests/logarithm_model.tests compares them with slow series,
  and test/longest_logarithms.stet times the longest.
- A root's guard digits, which way it rounds a tie, and when it's out of range. So are the value and
  the place of a zero's root.
- The values of powers, and when they're out of range.
- That a root, logarithm or antilogarithm counts as a cut if it's irrational, and not if it's a short
  fraction. So is how a power, a logarithm or an antilogarithm settles a tie.
- That a whole calculation that's truly a tie goes to the even digit. tests/ties.tests reaches
  generated ties by way of each kind of cut.
- That a whole calculation prints the right value, rounded once. Generated calculations are compared
  with a slow, exact model in tests/model.tests.
- That fractions are kept in lowest terms, and exact roots at their lowest degree. `==` and the limits
  on a fraction's length rely on that.
- That the left input is named in a tie, and what `explain` and `unrounded` return.
- That another project can use the package. test/importer.sh runs the examples above, and the tests
  in tests/, from one.
