// Counts and defined constants, and the results that come from those alone. None is ever rounded.

import ./numeral { Numeral }
import ./problem { Problem, max_place }
import ./ratio { Ratio }

pub type ExactNumber { value: Ratio }

pub fn ExactNumber.from_int(number: Int) -> ExactNumber {
  ExactNumber { value: Ratio.from_int(number) }
}

// Both halves of the fraction have to be in range, so that it can be read back.
fn ExactNumber.new(value: Ratio) -> ExactNumber {
  if value.longest_half() - 1 > max_place { fail Problem.out_of_range }
  ExactNumber { value }
}

// Reads a numeral such as 2.54, or a fraction such as 5/9.
pub fn ExactNumber.parse(text: Str) -> ExactNumber {
  ExactNumber(parse_fraction(text)) catch :not_a_number(_) { fail Problem.not_a_number(text) }
}

fn parse_fraction(text: Str) -> Ratio {
  (above, below) = text.cut('/')
  numerator = Ratio.from_numeral(Numeral.parse(above))
  denominator = Ratio.from_numeral(Numeral.parse(below else "1"))
  numerator.mul(denominator.reciprocal())
}

pub fn ExactNumber.sign(self) -> Int { @value.sign() }

pub fn ExactNumber.to_ratio(self) -> Ratio { @value }

pub fn ExactNumber.neg(self) -> ExactNumber { ExactNumber { value: @value.neg() } }

pub fn ExactNumber.add(self, other: ExactNumber) -> ExactNumber {
  ExactNumber(@value.add(other.value))
}

pub fn ExactNumber.mul(self, other: ExactNumber) -> ExactNumber {
  ExactNumber(@value.mul(other.value))
}

pub fn ExactNumber.reciprocal(self) -> ExactNumber { ExactNumber { value: @value.reciprocal() } }

pub fn ExactNumber.plain(self) -> Text {
  if @numeral() is some(numeral) { numeral.plain() } else { @formula() }
}

pub fn ExactNumber.scientific(self) -> Text {
  if @numeral() is some(numeral) { numeral.scientific() } else { @formula() }
}

// Returns all of the number's decimal digits, or none if they don't end within the range of places.
fn ExactNumber.numeral(self) -> Numeral? {
  @value.round_to_place(try @value.final_place()) catch _ { return none }
}

fn ExactNumber.formula(self) -> Text { "{@value.numerator}/{@value.denominator}" }
