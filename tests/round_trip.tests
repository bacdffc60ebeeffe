// Mixes everything that the model leaves out, such as roots of zeros and sums of exact roots.

import sigfig { Figure, count, exact, measured, parse }

type Operation = add | sub | mul | div | pow | root
type Small = Int where 1 <= it <= 7

// The operands count back from the newest figure.
type Step { operation: Operation, left: u8, right: u8, small: Small }

fn Step.apply(self, figures: [Figure]) -> Figure {
  a = figures[figures.size - 1 - Int(@left) % figures.size]
  b = figures[figures.size - 1 - Int(@right) % figures.size]
  match @operation {
    :add => a.add(b)
    :sub => a.sub(b)
    :mul => a.mul(b)
    :div => a.div(b)
    :pow => a.pow(@small - 4)
    :root => a.root(@small)
  }
}

test "whatever is calculated reads back with the same precision" (steps: List<Step>) {
  var figures: List<Figure> = [
    count(0),
    measured("0.0"),
    measured("1200"),
    measured("-0.0996"),
    exact("-5/9"),
    count(2).sqrt(),
  ]
  for step in steps {
    figure = step.apply(figures) catch _ { continue }
    for read_back in [parse(figure.plain()), parse(figure.scientific())] {
      expect read_back.significant_digits() == figure.significant_digits()
      expect read_back.last_place() == figure.last_place() and read_back.plain() == figure.plain()
    }

    // The guard digits never contradict what's printed.
    expect figure.add(count(0)).plain() == figure.plain()
    figures.push(figure)
  }
}
