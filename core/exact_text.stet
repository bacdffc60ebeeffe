// Reads and prints exact numbers.

part of exact

// Reads a numeral such as 2.54, a fraction such as 5/9, a root such as -(5/9)^(1/2), or a multiple
// of a formula, such as -ln(2) or 5/9*e^(2).
pub fn ExactNumber.parse(text: Str) -> ExactNumber fails Problem {
  if not text.has('(') { return parse_fraction(text) }

  (opening, rest) = text.cut_text(")^(1/")
  closing = rest else return parse_multiple(text)
  fraction = opening.trim_prefix("-").strip_prefix("(") else fail :not_a_number(text)
  degree = parse_degree(closing) else fail :not_a_number(text)
  root = parse_fraction(fraction).root(degree)
  if opening.starts_with("-") { root.neg() } else { root }
}

fn parse_multiple(text: Str) -> ExactNumber {
  if text.cut('*') is (multiplier, some(formula)) {
    return parse_fraction(multiplier).mul(parse_formula(formula.trim()))
  }

  if text.strip_prefix("-") is some(formula) {
    parse_formula(formula).neg()
  } else {
    parse_formula(text)
  }
}

fn parse_formula(text: Str) -> ExactNumber {
  (symbol, closing) = text.cut('(')
  inside = closing?.strip_suffix(")") else fail Problem.not_a_number(text)
  match symbol {
    "log" => parse_fraction(inside).logarithm(:ten)
    "ln" => parse_fraction(inside).logarithm(:e)
    "10^" => parse_fraction(inside).antilogarithm(:ten)
    "e^" => parse_fraction(inside).antilogarithm(:e)
    else => fail Problem.not_a_number(text)
  }
}

fn parse_degree(closing: Str) -> Degree? {
  digits = try closing.strip_suffix(")")
  Degree.of(try digits.to_int())
}

fn parse_fraction(text: Str) -> ExactNumber {
  (above, below) = text.cut('/')
  numerator = Ratio.from_numeral(Numeral.parse(above))
  denominator = Ratio.from_numeral(Numeral.parse(below else "1"))
  ExactNumber.from_fraction(numerator.mul(denominator.reciprocal()))
}

pub fn ExactNumber.plain(self) -> Text {
  if @numeral() is some(numeral) { numeral.plain() } else { @expression() }
}

pub fn ExactNumber.scientific(self) -> Text {
  if @numeral() is some(numeral) { numeral.scientific() } else { @expression() }
}

pub fn ExactNumber.engineering(self) -> Text {
  claim if @numeral() is none {
    result == @scientific()
  } else {
    is_in_engineering_form(result) and Numeral.parse(result) == Numeral.parse(@scientific())
  }

  if @numeral() is some(numeral) { numeral.engineering() } else { @expression() }
}

// Returns all of the number's decimal digits, or none if they don't end within the range of places.
fn ExactNumber.numeral(self) -> Numeral? {
  :fraction(value) = self else return none
  shown_to_place(value, try value.final_place(), :strict) catch _ { return none }
}

// Prints as "5/9", "-(5/9)^(1/2)" or "5/9*e^(2)".
fn ExactNumber.expression(self) -> Text {
  match self {
    :fraction(value) => value.text()
    :radical(root) => root.text()
    :multiple(multiple) => multiple.text()
  }
}

fn Radical.text(self) -> Text {
  "{if @radicand.sign() < 0 { "-" } else { "" }}({@radicand.abs().text()})^(1/{@degree})"
}

fn Multiple.text(self) -> Text {
  match @multiplier.to_int() {
    some(1) => @formula.text()
    some(-1) => "-{@formula.text()}"
    else => "{@multiplier.text()}*{@formula.text()}"
  }
}
