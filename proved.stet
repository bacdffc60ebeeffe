// Laws about whole calculations, which say what must never happen to a user's result. This file is
// only here for its proofs, and users can't import it.
import ./sigfig { Figure }

pub type Form = plain | scientific | engineering

// A notebook that's saved as text and opened again has every reading as it was, with no digit more
// or less. No reading turns into an exact number, nor an exact number into a reading.
pub fn save_and_open(figure: Figure, form: Form) -> Figure {
  claim succeeds or figure.is_exact()
  claim if succeeds { result.significant_digits() == figure.significant_digits() }
  claim if succeeds { result.last_place() == figure.last_place() }
  claim if succeeds and not figure.is_exact() { result.plain() == figure.plain() }

  sigfig.parse(match form {
    :plain => figure.plain()
    :scientific => figure.scientific()
    :engineering => figure.engineering()
  })
}

// A guess never comes out looking exact, or more precise than it went in, wherever it is in a list.
pub fn total(terms: [Figure]) -> Figure {
  claim if succeeds {
    every term in terms { is_as_coarse(result, term) }
  }

  claim if succeeds and not result.is_exact() {
    any term in terms { is_to_blame(term, result) }
  }

  var sum = sigfig.count(0)
  for term in terms { sum = sum.add(term) }

  sum
}

spec fn is_as_coarse(sum: Figure, term: Figure) -> Bool {
  limit = term.last_place() else return true
  sum.last_place() is some(place) and place >= limit
}

spec fn is_to_blame(term: Figure, sum: Figure) -> Bool {
  sum.limited_by() == term.limited_by() and sum.last_place() == term.last_place()
}

// However many times a reading's units are converted, it loses no digit, and gains none. Nor does
// a cancelled difference come to look like a reading of zero.
pub fn convert(reading: Figure, factors: [Figure]) -> Figure {
  require factors.all(factor => factor.is_exact() and not factor.is_zero())
  claim if succeeds { result.significant_digits() == reading.significant_digits() }
  claim if succeeds { result.is_cancelled() == reading.is_cancelled() }

  var converted = reading
  for factor in factors { converted = converted.mul(factor) }

  converted
}

pub type Side = left | right | below

// A change of units by a power of ten never invents a place or loses one, whatever the reading
// hides. It prints the same digits, and is cancelled just if it was.
pub fn change_units(reading: Figure, factor: Figure, side: Side) -> Figure {
  claim every tens: Int {
    if succeeds and factor.is_power_of_ten(tens) and reading.last_place() is some(place) {
      result.last_place() == (if side is :below { place - tens } else { place + tens })
        and result.printed_digits() == reading.printed_digits()
        and result.is_cancelled() == reading.is_cancelled()
    }
  }

  match side {
    :left => factor.mul(reading)
    :right => reading.mul(factor)
    :below => reading.div(factor)
  }
}

pub type Base = ten | e

// A concentration that's turned into a pH and back gains no digit, loses none, and keeps its name.
// Nor is its pH ever refused as too coarse to turn back.
pub fn through_logarithm(reading: Figure, base: Base) -> Figure {
  claim if succeeds { result.significant_digits() == reading.significant_digits() }
  claim if succeeds { result.limited_by() == reading.limited_by() }
  claim never fails :coarse_exponent

  if base is :ten { reading.log().exp10() } else { reading.ln().exp() }
}
