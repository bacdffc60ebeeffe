// Laws about whole calculations, which say what must never happen to a user's result. This file is
// only here for its proofs, and users can't import it.
import ./sigfig { Figure }

// A guess never comes out looking exact, or more precise than it went in, wherever it is in a list.
pub fn total(terms: [Figure]) -> Figure {
  claim if succeeds {
    every term in terms { is_as_coarse(result, term) }
  }

  claim if succeeds and not result.is_exact() {
    any term in terms { is_to_blame(term, result) }
  }

  var sum = sigfig.count(0)
  for term in terms { sum = sum.add(term) }

  sum
}

spec fn is_as_coarse(sum: Figure, term: Figure) -> Bool {
  limit = term.last_place() else return true
  sum.last_place() is some(place) and place >= limit
}

spec fn is_to_blame(term: Figure, sum: Figure) -> Bool {
  sum.limited_by() == term.limited_by() and sum.last_place() == term.last_place()
}

// However many times a reading's units are converted, it loses no digit, and gains none.
pub fn convert(reading: Figure, factors: [Figure]) -> Figure {
  require factors.all(factor => factor.is_exact() and not factor.is_zero())
  claim if succeeds { result.significant_digits() == reading.significant_digits() }

  var converted = reading
  for factor in factors { converted = converted.mul(factor) }

  converted
}
