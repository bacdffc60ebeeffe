// Counts and defined constants, and the results that come from those alone. None is ever rounded.

import ./numeral { Numeral }
import ./problem { Problem, max_place, max_root_size }
import ./ratio { Ratio }
import ./whole_root { Degree }

// A root of a fraction's magnitude, with the fraction's sign. Any fixed count of digits for √2
// would limit some measurement, so a root isn't worked out until one says how many digits it needs.
// The degree is the lowest possible, so it's 1 for a rational number, and `==` compares values.
pub type ExactNumber { radicand: Ratio, degree: Degree = 1 }

ExactNumber is Equal

pub fn ExactNumber.from_int(number: Int) -> ExactNumber {
  ExactNumber { radicand: Ratio.from_int(number) }
}

fn ExactNumber.new(take radicand: Ratio, degree: Degree = 1) -> ExactNumber {
  claim if degree == 1 and succeeds { result.ratio() == old radicand }
  claim if degree == 1 {
    if (old radicand).fraction().fits_exactly() { succeeds } else { fails :out_of_range }
  }

  if degree > max_root_size { fail Problem.root_too_large }

  var number = ExactNumber { radicand, degree }
  for factor in 2..=degree {
    while number.degree % factor == 0 and number.radicand.exact_root(factor) is some(root) {
      decreases number.degree

      number = ExactNumber { radicand: root, degree: number.degree / factor }
    }
  }

  // Both halves of the fraction have to be in range, so that it can be read back.
  if number.radicand.longest_half() - 1 > max_place { fail Problem.out_of_range }
  number
}

// Reads a numeral such as 2.54, a fraction such as 5/9, or a root such as -(5/9)^(1/2).
pub fn ExactNumber.parse(text: Str) -> ExactNumber fails Problem {
  (opening, rest) = text.cut_text(")^(1/")
  closing = rest else return ExactNumber(parse_fraction(text))
  fraction = opening.trim_prefix("-").strip_prefix("(") else fail :not_a_number(text)
  degree = parse_degree(closing) else fail :not_a_number(text)
  root = ExactNumber(parse_fraction(fraction)).root(degree)
  if opening.starts_with("-") { root.neg() } else { root }
}

fn parse_degree(closing: Str) -> Degree? {
  digits = try closing.strip_suffix(")")
  Degree.of(try digits.to_int())
}

fn parse_fraction(text: Str) -> Ratio {
  (above, below) = text.cut('/')
  numerator = Ratio.from_numeral(Numeral.parse(above))
  denominator = Ratio.from_numeral(Numeral.parse(below else "1"))
  numerator.mul(denominator.reciprocal())
}

pub fn ExactNumber.sign(self) -> Int { @radicand.sign() }

// Returns the number itself if it's rational, and otherwise that many of its digits.
pub fn ExactNumber.to_digits(self, digits: Int) -> Ratio {
  if @degree == 1 { @radicand } else { @radicand.root(@degree, digits) }
}

// Returns the number itself if it's rational, and otherwise its digits at least as far as that
// place.
pub fn ExactNumber.to_place(self, place: Int) -> Ratio {
  if @degree == 1 { return @radicand }
  leading = @radicand.leading_place().floor_div(@degree)
  @to_digits(max(leading - place, 0) + 1)
}

// Returns the number's size. If that's irrational, it's rounded to that many digits.
pub fn ExactNumber.magnitude(self, digits: Int, rounding: Round) -> Ratio {
  claim if @ratio() is some(ratio) { succeeds and result == ratio.abs() }

  size = @radicand.abs()
  if @degree == 1 { size } else { size.rounded_root(@degree, digits, rounding) }
}

pub fn ExactNumber.neg(self) -> ExactNumber { ExactNumber { ..self, radicand: @radicand.neg() } }

pub fn ExactNumber.add(self, other: ExactNumber) -> ExactNumber {
  if @degree == 1 and other.degree == 1 { return ExactNumber(@radicand.add(other.radicand)) }
  if @sign() == 0 { return other }
  if other.sign() == 0 { return self }

  // Two roots add up to a third only if one is a rational multiple of the other, as in √8 + √2.
  if @degree != other.degree { fail Problem.irrational_sum }
  multiple =
    @radicand.mul(other.radicand.reciprocal()).exact_root(@degree) else fail Problem.irrational_sum
  ExactNumber(multiple.add(Ratio.from_int(1))).mul(other)
}

pub fn ExactNumber.mul(self, other: ExactNumber) -> ExactNumber {
  claim if succeeds and @ratio() is some(a) and other.ratio() is some(b) {
    result.ratio() == a.mul(b)
  }

  claim if @ratio() is some(a) and other.ratio() is some(b) {
    if a.mul(b).fraction().fits_exactly() { succeeds } else { fails :out_of_range }
  }

  degree = @degree / @degree.gcd(other.degree) * other.degree
  ExactNumber(
    @radicand.signed_pow(degree / @degree).mul(other.radicand.signed_pow(degree / other.degree)),
    degree,
  )
}

// What the exponent shares with the degree is cancelled first. Otherwise a cube root's cube would
// go by way of its square, which can be out of range when the answer isn't.
pub fn ExactNumber.pow(self, exponent: Int) -> ExactNumber {
  require exponent != 0

  base = if exponent < 0 { @radicand.reciprocal() } else { @radicand }
  common = @degree.gcd(exponent % @degree)
  times = i128(exponent / common)
  power = base.signed_pow(max(times, -times))
  ExactNumber(if exponent % 2 == 0 { power.abs() } else { power }, @degree / common)
}

pub fn ExactNumber.reciprocal(self) -> ExactNumber {
  ExactNumber { ..self, radicand: @radicand.reciprocal() }
}

pub fn ExactNumber.root(self, degree: Degree) -> ExactNumber {
  if @sign() < 0 and degree % 2 == 0 { fail Problem.negative_root }
  ExactNumber(@radicand, @degree.checked_mul(degree) else fail Problem.root_too_large)
}

pub fn ExactNumber.plain(self) -> Text {
  if @numeral() is some(numeral) { numeral.plain() } else { @formula() }
}

pub fn ExactNumber.scientific(self) -> Text {
  if @numeral() is some(numeral) { numeral.scientific() } else { @formula() }
}

// Returns all of the number's decimal digits, or none if they don't end within the range of places.
fn ExactNumber.numeral(self) -> Numeral? {
  if @degree > 1 { return none }
  @radicand.round_to_place(try @radicand.final_place()) catch _ { return none }
}

fn ExactNumber.formula(self) -> Text {
  if @degree == 1 { return @radicand.text() }
  "{if @sign() < 0 { "-" } else { "" }}({@radicand.abs().text()})^(1/{@degree})"
}

// Returns the number as a fraction, or none if it's held as a root.
pub spec fn ExactNumber.ratio(self) -> Ratio? {
  if @degree == 1 { @radicand } else { none }
}
