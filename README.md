# sigfig

A Stet package for significant figures. Its numbers remember how precisely they were written, so
2.50 isn't 2.5. They carry that precision through sums, products and powers, are rounded only for
display, and name the input that limited them.

Add it to your project with `stet add PATH/TO/THIS/FOLDER lab/sigfig`, and then:

```stet
import lab/sigfig { count, measured }

fn main() {
  mass = measured("25.631", "gross").sub(measured("12.10", "tare"))
  density = mass.div(measured("5.00", "volume"))
  Console.print(density.explain())
  Console.print(density.mul(count(1000)).scientific())

  loss = mass.sub(measured("13.529", "dried"))
  Console.print(loss.explain())
}
```
```
2.71 (3 significant digits, limited by volume)
2.71e3
0.00 (every significant digit cancelled, known to the nearest 0.01, limited by tare)
```

[demo/main.stet](demo/main.stet) is a longer example.

## The calls

| To | Call |
|-|-|
| Enter a measurement | `measured("2.50")`, or with a name, `measured("2.50", "mass")` |
| Enter an exact number | `count(12)`, `exact("2.54")`, `exact("5/9")` |
| Add, keeping the coarsest decimal place | `a.add(b)`, `a.sub(b)`, `a.neg()` |
| Multiply, keeping the fewest digits | `a.mul(b)`, `a.div(b)` |
| Take a power, keeping the base's digits | `a.pow(-2)`, `a.sqrt()`, `a.root(3)`, and for a^1.4, `a.root(5).pow(7)` |
| Print | `a.plain()` or `"{a}"`, `a.scientific()`, and with its precision in words, `a.explain()` |
| Read back what `plain` or `scientific` printed | `parse(text)` |
| Ask how precise it is | `a.significant_digits()`, `a.last_place()`, `a.limited_by()`. Each is none if `a.is_exact()` |
| Ask whether any digit is left | `a.is_zero()`, and if a subtraction took them, `a.is_cancelled()` |
| See the guard digits, as a float | `a.unrounded()` |

Each number is a `Figure`. Its `==` also compares names and guard digits, so to mark an answer,
compare what `scientific` prints.

## Which zeros count

| Text | Significant digits | Last known place |
|-|-|-|
| `0.00250` | 3 | -5 |
| `1200` | 2 | 2, the hundreds |
| `1.20e3` | 3 | 1 |
| `1200.` | 4 | 0 |
| `0.00` | 0 | -2 |

Printing follows the same table, so `plain` gives `1.20e3` where no plain spelling has the right
count. A tie rounds to the even digit. An exact number prints in full, with a mark that `parse`
reads: `2.54 (exact)`, `5/9 (exact)` or `(2)^(1/2) (exact)`. Printed text has neither guard digits
nor names, so calculate from the `Figure` itself.

## Guard digits

A result is held as an exact fraction. If that grows long, or is an irrational root, it's cut 50
digits beyond its last known place. Exact results are never cut, and an exact root is worked out to
as many digits as the measurement that it meets needs, so dividing by `count(n).sqrt()` costs no
digits. That counts as a cut.

After a cut, a later result that should land exactly on a tie may round either way. The cut also
leaves an error in the last guard digit, so a calculation that magnifies errors 10^50 times can
print wrong digits.

## When a call fails

| `Problem` | Cause |
|-|-|
| `not_a_number(text)` | The text isn't a number. Commas and units aren't read. |
| `division_by_zero` | The divisor is exactly zero, or has no significant digits. |
| `negative_root` | An even root of a negative number. |
| `irrational_sum` | A sum of unlike exact roots, such as 1 + √2. Add each to the measurement in turn. |
| `out_of_range` | A digit would be more than 10,000 places from the ones place. For an exact number, that goes for both halves of its fraction, or of the fraction under its root. Exact roots of unlike degrees are multiplied under one root, which can also fail if either has over 20,000 digits there. |
| `root_too_large` | A root's degree times its digits, guard digits included, is over 1,000,000. An exact root has no digits until it meets a measurement or `unrounded`, so those can fail too. Until then, its degree alone has that limit. |

## What's proved

**Printing.** A measurement that's printed by `plain` or `scientific` always reads back, with the
same sign, significant digits and last place. An exact number never reads back as a measurement.

**Precision,** for every call that returns a result:
- A sum or a difference has the coarsest last place of its measured terms.
- A product or a quotient has the fewest significant digits of its measured factors, unless an exact
  zero makes it exactly zero.
- A root, or a power other than 0, has as many significant digits as its base.
- Each takes the name that it gives from an operand with just that precision. An exact operand never
  sets the precision, and exact operands alone give a result that's marked exact.
- A result is marked as cancelled just when it has no significant digits, and either that step
  subtracted or an operand was cancelled. A step subtracts if it adds hidden values of opposite
  signs, or takes one from another of the same sign. So `0.0` minus `0.04` isn't marked.

**Values,** one step at a time. An operand that's an exact irrational root, such as √2, is left out.
- A measurement always shows its hidden value, rounded to the nearest, with ties to even.
- A sum, difference, product or quotient shows the exact result of its operands' hidden values,
  rounded once. It keeps that result or, if its denominator is over 10^50, at least 50 guard digits
  of it. Exact operands alone give the exact result.
- A product or quotient with no significant digits has the finest place at which the most that it
  could be rounds to zero. The line above holds for it unless an earlier cut has put its hidden
  value past that most. A cut never makes that most larger.
- A reading or a sum with no significant digits could be as much as half of its last place. `neg`
  doesn't change the most that a zero could be.
- Two numbers that aren't zeros never add up to no digits without being marked as cancelled.
- A root of a measurement that has significant digits shows the nearest number to the true root.
  Newton's method, which finds it, always ends.

**Refusals,** with the same operands left out:
- `not_a_number` holds the whole text, just as it was given.
- A sum, difference, product or quotient fails just when its result is out of range, or its divisor
  is a zero, and names that cause.
- `root` fails with `negative_root` just when it's an even root of a negative number that isn't a
  zero. A measurement's fails with `root_too_large` only beyond the limit above.

These proofs rely on the claims of Stet's `big` package, and otherwise say nothing of a call that
panics or never ends. That a fraction's common factor divides it evenly is checked on every call.

## What's only tested

- Which texts are numbers, and which of their zeros count. The proof only says that reading agrees
  with printing.
- Reading an exact number, and that a printed one reads back as itself.
- The values that involve an exact root, their 50 guard digits, and when they're refused. So is the
  rule that an exact root never costs a zero its place.
- A root's guard digits, which way it rounds a tie, and when it's out of range. So are the value and
  the place of a zero's root.
- The values of powers, and when they're out of range.
- That a whole calculation prints the right value, rounded once. Generated calculations are compared
  with a slow, exact model in tests/model.tests.
- That fractions are kept in lowest terms, and exact roots at their lowest degree. `==` and the limits
  on a fraction's length rely on that.
- That the left input is named in a tie, and what `explain` and `unrounded` return.
- That another project can use the package. test/importer.sh runs the example above, and the tests
  in tests/, from one.
