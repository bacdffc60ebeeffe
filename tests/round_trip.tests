// Mixes everything that the model leaves out, such as roots of zeros and sums of exact roots.

import sigfig { Figure, Problem, count, exact, measured, parse }

type Operation = add | sub | mul | div | pow | root | log | ln | exp10 | exp
type Small = Int where 1 <= it <= 7

// The operands count back from the newest figure.
type Step { operation: Operation, left: u8, right: u8, small: Small }

fn pick(figures: [Figure], back: u8) -> Figure {
  figures[figures.size - 1 - Int(back) % figures.size]
}

fn Step.apply(self, a: Figure, b: Figure) -> Figure {
  match @operation {
    :add => a.add(b)
    :sub => a.sub(b)
    :mul => a.mul(b)
    :div => a.div(b)
    :pow => a.pow(@small - 4)
    :root => a.root(@small)
    :log => a.log()
    :ln => a.ln()
    :exp10 => a.exp10()
    :exp => a.exp()
  }
}

fn is_exact_root(figure: Figure) -> Bool { figure.plain().contains(")^") }

fn is_irrational(figure: Figure) -> Bool { figure.plain().ends_with(") (exact)") }

fn is_formula(figure: Figure) -> Bool { is_irrational(figure) and not is_exact_root(figure) }

// Returns how many places the first digit is from the ones place.
fn distance(figure: Figure) -> Int { (figure.mul(measured("1")).last_place() else 0).abs() }

// Only a long number, or an exact root, can get out of range in one of these steps, unless it's an
// antilogarithm.
fn is_large(figure: Figure) -> Bool {
  if is_formula(figure) and distance(figure) > 1000 { return true }
  figure.plain().size > 1000 or (figure.last_place() else 0).abs() > 1000 or is_exact_root(figure)
}

fn Step.may_refuse(self, a: Figure, b: Figure, problem: Problem) -> Bool {
  match (@operation, problem) {
    (:div, :division_by_zero) => b.is_zero()
    (:pow, :division_by_zero) => a.is_zero() and @small < 4
    (:root, :negative_root) => a.plain().starts_with("-") and @small % 2 == 0
    (:add | :sub, :irrational_sum) => a.is_exact() and b.is_exact() and [a, b].any(is_exact_root)
    (:log | :ln, :no_logarithm) => a.is_zero() or a.plain().starts_with("-")
    (:exp10 | :exp, :coarse_exponent) => a.last_place() is some(place) and place > 0
    (:add | :sub | :mul | :div, :cannot_stay_exact) =>
      a.is_exact() and b.is_exact() and [a, b].any(is_formula)
    (:pow | :root, :cannot_stay_exact) => is_formula(a)
    (_, :cannot_stay_exact) => is_irrational(a)
    (:exp10 | :exp, :out_of_range) => is_large(a) or distance(a) >= 3
    (_, :out_of_range | :root_too_large) => is_large(a) or is_large(b)
    else => false
  }
}

test "whatever is calculated reads back with the same precision" (steps: List<Step>) {
  var figures: List<Figure> = [
    count(0),
    measured("0.0"),
    measured("1200"),
    measured("-0.0996"),
    exact("-5/9"),
    count(2).sqrt(),
  ]
  for step in steps {
    (a, b) = (pick(figures, step.left), pick(figures, step.right))
    figure = step.apply(a, b) catch problem {
      expect step.may_refuse(a, b, problem)
      continue
    }

    for text in [figure.plain(), figure.scientific(), figure.engineering()] {
      read_back = parse(text)
      expect read_back.significant_digits() == figure.significant_digits()
      expect read_back.last_place() == figure.last_place() and read_back.plain() == figure.plain()
    }

    // The guard digits never contradict what's printed.
    expect figure.add(count(0)).plain() == figure.plain()
    figures.push(figure)
  }
}
