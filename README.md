# sigfig

A Stet package for significant figures. Its numbers remember how precisely they were written, so
2.50 isn't 2.5. They carry that precision through sums, products and powers, are rounded only for
display, and name the input that limited them.

Add it to your project with `stet add PATH/TO/THIS/FOLDER lab/sigfig`, and then:

```stet
import lab/sigfig { count, measured }

fn main() {
  mass = measured("25.631", "gross").sub(measured("12.10", "tare"))
  density = mass.div(measured("5.00", "volume"))
  Console.print(density.explain())
  Console.print(density.mul(count(1000)).scientific())

  loss = mass.sub(measured("13.529", "dried"))
  Console.print(loss.explain())
}
```
```
2.71 (3 significant digits, limited by volume)
2.71e3
0.00 (every significant digit cancelled, known to the nearest 0.01, limited by tare)
```

[demo/main.stet](demo/main.stet) is a longer example.

## The calls

| To | Call |
|-|-|
| Enter a measurement | `measured("2.50")`, or with a name, `measured("2.50", "mass")` |
| Enter an exact number | `count(12)`, `exact("2.54")`, `exact("5/9")` |
| Add, keeping the coarsest decimal place | `a.add(b)`, `a.sub(b)`, `a.neg()` |
| Multiply, keeping the fewest digits | `a.mul(b)`, `a.div(b)` |
| Take a power, keeping the base's digits | `a.pow(-2)`, `a.sqrt()`, `a.root(3)`, and for a^1.4, `a.root(5).pow(7)` |
| Print | `a.plain()` or `"{a}"`, `a.scientific()`, and with its precision in words, `a.explain()` |
| Read back what `plain` or `scientific` printed | `parse(text)` |
| Ask how precise it is | `a.significant_digits()`, `a.last_place()`, `a.limited_by()`. Each is none if `a.is_exact()` |
| Ask whether any digit is left | `a.is_zero()`, and if a subtraction took them, `a.is_cancelled()` |
| See the guard digits, as a float | `a.unrounded()` |

Each number is a `Figure`. Its `==` also compares names and guard digits, so to mark an answer,
compare what `scientific` prints.

## Which zeros count

| Text | Significant digits | Last known place |
|-|-|-|
| `0.00250` | 3 | -5 |
| `1200` | 2 | 2, the hundreds |
| `1.20e3` | 3 | 1 |
| `1200.` | 4 | 0 |
| `0.00` | 0 | -2 |

Printing follows the same table, so `plain` gives `1.20e3` where no plain spelling has the right
count. A tie rounds to the even digit. An exact number prints in full, with a mark that `parse`
reads: `2.54 (exact)`, `5/9 (exact)` or `(2)^(1/2) (exact)`. Printed text has neither guard digits
nor names, so calculate from the `Figure` itself.

## Guard digits

A result is held as an exact fraction. If that grows long, or is an irrational root, it's cut 50
digits beyond its last known place. After a cut, a later result that should land exactly on a tie
may round either way. Exact numbers are never cut, so dividing by `count(n).sqrt()` costs no digits.

## When a call fails

| `Problem` | Cause |
|-|-|
| `not_a_number(text)` | The text isn't a number. Commas and units aren't read. |
| `division_by_zero` | The divisor is exactly zero, or has no significant digits. |
| `negative_root` | An even root of a negative number. |
| `irrational_sum` | A sum of unlike exact roots, such as 1 + √2. Add each to the measurement in turn. |
| `out_of_range` | A digit would be more than 10,000 places from the ones place. For an exact number, that goes for both halves of its fraction, or of the fraction under its root. |
| `root_too_large` | A root's degree times its digits, guard digits included, is over 1,000,000. |

## What's proved

These hold for every call that returns a result:
- A sum or a difference has the coarsest last place of its measured terms.
- A product or a quotient has the fewest significant digits of its measured factors, unless an exact
  zero makes it exactly zero.
- A root, or a power other than 0, has as many significant digits as its base.
- Each takes the name that it gives from an operand with just that precision. An exact operand never
  sets the precision, and exact operands alone give a result that's marked exact.
- The difference of two numbers of the same sign is marked as cancelled just when it has no
  significant digits.
- The fractions underneath add and multiply exactly, and rounding one to a place gives the nearest
  value, with ties to even.

The rest is only tested: reading and printing, including that a printed value reads back with the
same count of digits; that a whole calculation prints the right value, rounded once; the values of
roots; the place of a product with a zero; and that calls fail only for the causes above. Generated
calculations are compared with a slow, exact model in tests/model.tests. That a fraction's common
factor divides it evenly is checked on every call.
