// Gives the logarithms and antilogarithms their longest and hardest inputs, on the real clock. Each
// answer has to be right, and to come within ten seconds.

import sigfig { Figure, count, exact, measured, parse }

type Miss = too_slow(Text) | wrong(Text)

fn timed(name: Str, call: fn() -> Figure fails sigfig.Problem) -> Figure {
  start = Clock.monotonic()
  figure = call()
  elapsed = Clock.monotonic() - start
  Console.print("{name}: {elapsed}")
  if elapsed > 10s { fail Miss.too_slow(name) }
  figure
}

fn confirm(name: Str, expected: Figure, call: fn() -> Figure fails sigfig.Problem) {
  if timed(name, call).plain() != expected.plain() { fail Miss.wrong(name) }
}

fn longest_readings() {
  reading = measured("7.{"3".repeat(9999)}e10000")
  common = timed("log", () => reading.log())
  confirm("exp10", reading, () => common.exp10())
  natural = timed("ln", () => reading.ln())
  confirm("exp", reading, () => natural.exp())
}

fn longest_exact_numbers() {
  // Both halves of each fraction have 10,000 digits.
  argument = count(7).pow(11_832).div(count(3).pow(20_957))
  multiplier = count(11).pow(9602).div(count(13).pow(8977))
  longest = measured("{"7".repeat(9999)}.{"7".repeat(9998)}")
  for formula in [argument.log(), argument.ln(), argument.exp10(), argument.exp()] {
    multiple = timed("a multiple", () => formula.mul(multiplier))
    confirm("reading back", multiple, () => parse(multiple.plain()))
    confirm("mul and div", longest, () => longest.mul(multiple).div(multiple))
    confirm("add and sub", longest, () => longest.add(multiple).sub(multiple))
  }

  // Newton's method gives the same 20,000 digits.
  confirm("10^(1/2)", longest.mul(count(10).sqrt()), () => longest.mul(exact("0.5").exp10()))
}

// e^x × (2 - x)/(2 + x) is under 1 by x³/12, so here it takes 30,000 digits to find even the first.
fn longest_run_of_nines() {
  exponent = exact("1/4e10000")
  multiplier = count(2).sub(exponent).div(count(2).add(exponent))
  nearly_one = timed("nearly 1", () => exponent.exp().mul(multiplier))
  longest = measured("{"7".repeat(10_001)}.{"7".repeat(10_000)}")
  confirm("a product with it", longest, () => longest.mul(nearly_one))
  confirm("a sum with it", longest.add(count(1)), () => longest.add(nearly_one))

  // With a few digits fewer, one try falls just short, so the next is the longest of all.
  shorter = measured("{"7".repeat(9700)}.{"7".repeat(10_000)}")
  confirm("a shorter product", shorter, () => shorter.mul(nearly_one))
}

fn main() {
  longest_readings()
  longest_exact_numbers()
  longest_run_of_nines()
}
