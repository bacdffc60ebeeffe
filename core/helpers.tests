// What the tests of several modules here share.

import ./numeral { Numeral }
import ./ratio { Ratio }

pub fn number(text: Str) -> Ratio { Ratio.from_numeral(Numeral.parse(text)) }

pub fn fraction(numerator: Int, denominator: Int) -> Ratio {
  Ratio.from_int(numerator).mul(Ratio.from_int(denominator).reciprocal())
}
