# sigfig

This Stet package does arithmetic with significant figures, for teaching tools and lab notebooks.
Its numbers remember how precisely they were written, so 2.50 isn't the same as 2.5. They carry that
precision through sums, products, powers and logarithms. A result is rounded only for display, and
it can name the input that limited it.

## A first calculation

Add the package to your project with `stet add PATH/TO/THIS/FOLDER lab/sigfig`. Enter each reading
with `measured`, and give it a name if you like. Enter a count with `count`, and a defined constant
with `exact`. Those two make *exact* numbers, which never limit a result's precision.

```stet
import lab/sigfig { count, measured }

fn main() {
  mass = measured("25.631", "gross").sub(measured("12.10", "tare"))
  density = mass.div(measured("5.00", "volume"))
  Console.print(density.explain())
  Console.print(density.mul(count(1000)).scientific())

  loss = mass.sub(measured("13.529", "dried"))
  Console.print(loss.explain())
}
```
```
2.71 (3 significant digits, limited by volume)
2.71e3
0.00 (every significant digit cancelled, known to the nearest 0.01, limited by tare)
```

[demo/main.stet](demo/main.stet) is a longer example.

## Marking an answer

To mark a student's answer, compare what `scientific` prints for it with what it prints for yours.
That checks both the value and the count of digits, however the answer was spelled.

```stet
import lab/sigfig { measured }

fn main() {
  area = measured("4.56").mul(measured("1.4"))
  for answer in ["6.4", "64e-1", "6.40", "6.384"] {
    is_right = measured(answer).scientific() == area.scientific()
    Console.print("{answer} is {if is_right { "right" } else { "wrong" }}")
  }
}
```
```
6.4 is right
64e-1 is right
6.40 is wrong
6.384 is wrong
```

Don't use `==` for this. It also compares the names, and the unprinted digits behind each number.

## The rules

A *measurement* is a reading, or a result that a reading limits. Its *last place* is the decimal
place of its last known digit, which the package gives as a power of ten.

| Text | Significant digits | Last place |
|-|-|-|
| `0.00250` | 3 | -5 |
| `1200` | 2 | 2, the hundreds |
| `1.20e3` | 3 | 1 |
| `1200.` | 4 | 0 |
| `0.00` | 0 | -2, the hundredths |

- **A sum or a difference** keeps the coarsest last place of its measurements.
- **A product or a quotient** keeps the fewest significant digits of its measurements. But an exact
  zero times anything is an exact zero.
- **A power or a root** keeps the significant digits of its base. Anything to the power 0 is exactly
  1, and a first power or a first root leaves a number as it is.
- **A logarithm** has as many decimal places as the measurement has significant digits, so log 1200
  is `3.08`.
- **An antilogarithm** has as many significant digits as the exponent has decimal places, and at
  least one, so 10^-4.76 is `1.7e-5`.
- **A result names the input** that set its precision. If two did equally, it names the left one.
- **Rounding happens once.** Behind the digits that it prints, each measurement keeps an unrounded
  *hidden value*, and the next step works from that. The extra digits are its *guard digits*.
- **A tie goes to the even digit.** A *tie* is a value that's just halfway between two that could be
  printed, so 2.5², which is 6.25, prints `6.2`.
- **A subtraction can cancel every digit.** The result then prints as a zero at its last place, and
  is marked as *cancelled*. So is a later measurement that comes from it, for as long as it has no
  significant digits. A reading such as `0.00` has no significant digits either, but it isn't
  cancelled.

## The calls

Every number is a `Figure`, whether it's a measurement or exact.

| To | Call |
|-|-|
| Enter a measurement | `measured("2.50")`, or with a name, `measured("2.50", "mass")` |
| Enter an exact number | `count(12)`, `exact("2.54")`, `exact("5/9")`, `exact("ln(2)")` |
| Add, subtract or negate | `a.add(b)`, `a.sub(b)`, `a.neg()` |
| Multiply or divide | `a.mul(b)`, `a.div(b)` |
| Take a power or a root | `a.pow(-2)`, `a.sqrt()`, `a.root(3)`, and for a^1.4, `a.root(5).pow(7)` |
| Take a logarithm | `a.log()` for base 10, `a.ln()` for base e |
| Take an antilogarithm | `a.exp10()` for 10^a, `a.exp()` for e^a |
| Print | `a.plain()` or `"{a}"`, `a.scientific()`, `a.engineering()`, and with its precision in words, `a.explain()` |
| Read back what `plain`, `scientific` or `engineering` printed | `parse(text)` |
| Ask how precise it is | `a.significant_digits()`, `a.last_place()`, `a.limited_by()`. Each is none if `a.is_exact()` |
| Ask whether any digit is left | `a.is_zero()`, and if a subtraction took them, `a.is_cancelled()` |
| See the hidden value, as a float | `a.unrounded()` |

## Reading and printing

A printed number reads back with the same significant digits. So where no plain spelling has the
right count, as for 1200 to three digits, `plain` prints `1.20e3`. An exact number prints in full,
with a mark that `parse` reads: `2.54 (exact)`, `5/9 (exact)` or `(2)^(1/2) (exact)`. Printed text
has neither guard digits nor names, so calculate from the `Figure` itself.

A pasted number can have a typeset minus (U+2212) wherever a hyphen is read, and a no-break space
(U+00A0) wherever an ordinary one is allowed. Printed numbers use the hyphen.

### Engineering form

`engineering` is scientific form with the point moved so that the exponent is a multiple of three,
to match a unit's prefix. It prints the number alone, rounds as the other forms do, and never fails.

```stet
import lab/sigfig { measured }

fn main() {
  resistance = measured("12.0").div(measured("2.55e-4"))
  Console.print("{resistance.scientific()} Ω is {resistance.engineering()} Ω")
  Console.print("{measured("0.251").engineering()} V")
}
```
```
4.71e4 Ω is 47.1e3 Ω
251e-3 V
```

It has one to three digits before the point, and reads back with the same significant digits.

| Number | Prints as | Why |
|-|-|-|
| `1.2e5` | `120e3` | With no point, the zero only fills a place. |
| `1.20e5` | `120.e3` | The point says that the zero counts. |
| `1.0e5` | `0.10e6` | `100e3` has one significant digit and `100.e3` has three, so it takes the next exponent. |
| `0.00`, `0.000` | `0.00e0`, `0e-3` | A zero ends at its last place, with the lowest exponent that allows that. |
| Exact `0.0254` | `25.4e-3 (exact)` | An exact decimal keeps its mark. |
| Exact `5/9` | `5/9 (exact)` | Any other exact number prints as it does in the other forms. |

## Changing units

Multiplying by an exact power of ten, on either side, or dividing by one, only moves the point. The
printed digits stay, and the last place moves with them. So 1.0 m − 0.94 m prints `0.1`, and that
times exactly 1000 prints `100`, while its hidden value is 60. The same goes for a factor of 1, and
for a negative one such as −1, which also changes the sign.

Any other product is rounded from the hidden value, so that difference times the measurement `1000.`
prints `60`.

## Zeros

A measurement with no significant digits is a *zero*. It has a *bound*, which is how large it could
really be. For a reading or a sum, that's half of its last place, so the bound of `0.00` is 0.005.

A zero's product, quotient, power or root is a zero too, and its bound is worked out in the same way
as its value. Its last place is the finest at which the bound is at most 1.6 units of that place,
and the hidden value still rounds to zero.

So a reading of zero keeps its place under any factor over 0.32 and up to 3.2. That's why
24.37 − 0.00 × 1.025 prints `24.37`, and 0.0 °C is `32.0` °F. Times exactly 4, `0.00` prints `0.0`.

## Logarithms and antilogarithms

```stet
import lab/sigfig { count, measured }

fn main() {
  ph = measured("2.5e-4", "acid").log().neg()
  Console.print("pH: {ph.explain()}")
  Console.print("And back: {ph.neg().exp10().scientific()}")

  ln_two = count(2).ln()
  Console.print("{ln_two} ÷ k: {ln_two.div(measured("1.21e-4", "k")).explain()}")
}
```
```
pH: 3.60 (3 significant digits, limited by acid)
And back: 2.5e-4
ln(2) (exact) ÷ k: 5730 (3 significant digits, limited by k)
```

The rules are the same for both bases. Each call works from the hidden value, shows the nearest
number to the true answer, and names the same input as its argument did. Its result is never
cancelled, even if it's a zero, as log 1.00 is. An answer that's a fraction, such as log 1.00e3, is
held with no error.

An exponent that's known just to the ones place gives one digit, and a coarser one is refused. So
enter pH 10 as `10.`, since `10` is known only to the tens. The exponent may be a zero, even a
cancelled one.

The logarithm or antilogarithm of an exact fraction is exact. If it's a fraction too, as log 1000
is, it's that fraction. Otherwise it's kept as a *formula*, which prints as `ln(2) (exact)`,
`log(5/2) (exact)` or `-3/2*e^(1/3) (exact)`, and which `exact` and `parse` can read.

You can negate a formula, multiply or divide it by an exact fraction, and see it by `unrounded`. It
can also meet any measurement in `add`, `sub`, `mul` or `div`, on either side. Most other exact work
on it is refused, so bring in the measurement first: write `half_life.div(ln_two)`, and not
`count(1).div(ln_two).mul(half_life)`. `==` compares formulas as they're written, so ln 4 isn't
equal to 2 × ln 2, nor `exp10` of 1/2 to √10.

## How much is kept

A hidden value is held as an exact fraction for as long as it can be. If that fraction grows long,
or the result is irrational, the package keeps 50 guard digits and drops the rest. This is called a
*cut*. An exact result is never cut. When an exact root or a formula meets a measurement, it's
worked out to as many digits as that one needs, so dividing by √5 or ln 2 costs no significant
digits. That counts as a cut too.

A cut leaves a tiny error, which could push a true tie to the wrong side. So if a number that goes
into a step was cut earlier, a result that's a *near tie*, within 10^-30 of a unit in its last place
from one, counts as that tie. That's why (√1.5)⁴ prints `2.2`, just as 1.5² does. Where nothing was
cut, only a true tie counts. `==` tells a number that was cut from one that wasn't.

## When a call fails

A call that has no answer fails with a `Problem`, which prints as a message for the user.

| `Problem` | Cause |
|-|-|
| `not_a_number(text)` | The text isn't a number. Commas and units aren't read. |
| `division_by_zero` | The divisor is exactly zero, or has no significant digits. |
| `negative_root` | A negative number has no root of even degree. |
| `irrational_sum` | A sum of unlike exact roots, such as 1 + √2, can't be kept exact. Add each to the measurement in turn. |
| `no_logarithm` | The number is negative, is exactly zero, or has no significant digits. |
| `coarse_exponent` | An antilogarithm's exponent isn't known to the ones place. |
| `cannot_stay_exact` | The package has no formula for the result, as for 1 + ln 2, 1 ÷ ln 2, (ln 2)² or log √2. |
| `out_of_range` | The number is too large, too small or too long. See the limits below. |
| `root_too_large` | The root would take too long a number to find. See the limits below. |

## Limits

- A number is *in range* if no digit is more than 10,000 places from the ones place.
- For an exact number, that goes for both halves of its fraction, or of the fraction under its root.
  So five years of daily interest, exact (1 + 0.05/365)^1825, is in range, and ten years isn't.
  Exact roots of unlike degrees are multiplied under one root, which can also fail if either has
  over 20,000 digits there.
- For a formula, it goes for each fraction in it, and for the first digit of its value. A typed
  formula's power also has to be in range by itself. So `exact("1e-100*e^(23000)")` is read, and
  `exact("1e-100*e^(23100)")` fails with `out_of_range`, though the whole of it would fit.
- A root's degree times its digits, guard digits included, can be at most 1,000,000. An exact root
  has no digits until it meets a measurement or `unrounded`, and until then its degree alone has
  that limit. So exact (1/2)^(1/24100) is allowed, but 1.00 times it fails with `root_too_large`.
- After a cut, a near tie goes to the even digit even if it isn't truly a tie. A zero whose bound is
  right on the edge of 1.6 units may take either place, if one of its factors was cut.
- A calculation that magnifies a cut's error over 10^20 times can miss a true tie. One that
  magnifies it 10^50 times can print wrong digits, with no warning.
- A logarithm or an antilogarithm that's in range answers within ten seconds, and so does a call
  that uses a formula. The hardest that we know takes about two.

## What's proved

Stet's prover has checked the following for every input. The proofs rely on Stet's `big` package of
long integers, and say nothing of a call that crashes or never ends. One fact that they use, that a
fraction's common factor divides it evenly, is checked on every call instead.

**Printing keeps the precision.** In all three forms, a measurement reads back with the same sign,
digits and last place. An exact number never reads back as a measurement. A measurement's
engineering form has one to three digits before the point, and an exponent that's a multiple of
three.

**Every result is as precise as the rules say.** Sums, products, powers, roots, logarithms and
antilogarithms all get the last place or the count of digits that [the rules](#the-rules) give them,
and name an input that really set it. An exact number never sets it, not even ln 2, and exact
numbers alone give an exact result. A logarithm and then its antilogarithm give back a reading's
count of digits and its name, and the exponent is never refused as too coarse.

**Cancelling is reported.** A result is marked as cancelled just when it has no significant digits,
and it either comes from a subtraction or from a cancelled number. Logarithms and antilogarithms are
never marked. Subtracting means that the hidden values pull against each other, so adding a negative
number to a positive one counts, and `0.0` minus `0.04` doesn't.

**Each step gets the right value.** This is proved of one step at a time, and not of a step that
uses an exact irrational number, such as √2 or ln 2.
- A measurement prints its hidden value, rounded to the nearest, with a tie going to the even digit.
  After a cut, a near tie may count as a tie.
- A sum, difference, product or quotient is worked out exactly from the hidden values, and rounded
  once. It keeps that exact result or, if its denominator is over 10^50, at least 50 guard digits.
  Exact numbers alone give the exact result.
- The exception is an exact power of ten, which moves a measurement's point, along with its hidden
  value and any bound. It changes nothing else, but for the sign if it's negative. A first power or
  a first root leaves a measurement as it is.
- A zero that's a reading or a sum has a bound of half its last place, and `neg` doesn't change a
  bound. Where a zero's product or quotient is rounded, it scales the bound, and gets the place that
  [Zeros](#zeros) describes. Shortening a long bound never makes it larger.
- Two numbers that have digits never add up to a zero without being marked as cancelled. The one
  exception is after a cut, when their sum is a near tie that goes to zero.
- A second or higher root of a measurement that has digits prints the nearest number to the true
  root, and the search for it always ends. After a cut, a near tie may go to either side.

**Cuts are remembered.** No call that returns a measurement forgets an earlier cut, and only a
number that was cut can count a near tie as a tie. Where the four operations round a result, as
above, a near tie counts just when there was an earlier cut. They record a new cut just when they
drop digits.

**Refusals give the right reason.**
- `not_a_number` holds the whole text, just as it was given.
- A sum, difference, product or quotient fails just when its result is out of range, or its divisor
  is zero or can't be told from zero, and it says which. That leaves out a step that uses an exact
  irrational number.
- `root` fails with `negative_root` just when it's an even root of a negative number that isn't a
  zero. A measurement's root fails with `root_too_large` only beyond the limit above.
- `no_logarithm` and `coarse_exponent` are given just for their causes in the table. Otherwise a
  measurement's logarithm or antilogarithm can only fail with `out_of_range`.

## What's only tested

These have been tried on many inputs, often against a slow and independent model, but aren't proved.

- **Whole calculations.** The tests check that a chain of steps prints the right value, and that a
  true tie goes to the even digit whatever was cut on the way. They also check that a logarithm and
  its antilogarithm bring back the very same digits.
- **Reading.** Only tests cover which texts are numbers, pasted ones among them, and which of their
  zeros count. The proof just says that reading agrees with printing.
- **Printing an exact number.** Tests check that it's read and printed with the right value, and
  reads back as itself. The proof just says that, apart from the mark, its engineering form agrees
  with its scientific form, and that a decimal's exponent is a multiple of three.
- **Engineering form.** Tests check which multiple of three it picks, as in `47.0e3`.
- **Exact irrational numbers.** Tests cover the values that come from them, their guard digits, when
  they're refused, and that they never cost a zero its place.
- **Powers, logarithms and antilogarithms.** Tests cover their values and guard digits, how they
  settle a tie, and when they're out of range. They also time the longest logarithms.
- **Roots.** Tests cover their guard digits, which way they settle a tie, when they're out of range,
  and the value and the place of a zero's root.
- **What else is a cut.** Tests check that a root, logarithm or antilogarithm is a cut if it's
  irrational, and is held with no error if it's a short fraction.
- **Lowest terms.** Tests check that fractions are kept in lowest terms, and exact roots at their
  lowest degree. `==` and the limits on a fraction's length rely on that.
- **The rest.** Tests cover which of two equal inputs is named, what `explain` and `unrounded`
  return, and each refusal's message. test/importer.sh runs the programs on this page, and the tests
  in tests/, from another project.
