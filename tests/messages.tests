// What a refusal says to the user.

import sigfig { Figure, Problem, count, measured }

fn refusal(call: fn() -> Figure fails Problem) -> Text {
  figure = call() catch problem { return "{problem}" }
  panic("it gave {figure}")
}

test "each refusal prints its own message" {
  expect refusal(() => measured("2,5")) == `"2,5" isn't a number such as 2.50 or 1.2e-3`
  expect refusal(() => measured("1e10001"))
    == "the number needs digits more than 10000 places from the ones place"
  expect refusal(() => measured("2.5").div(measured("0.0")))
    == "the divisor is zero, or can't be told from zero"
  expect refusal(() => measured("-4.0").sqrt()) == "a negative number has no root of even degree"
  expect refusal(() => measured("4.0").root(20_000))
    == "the root's degree times its count of digits is over 1000000"
  expect refusal(() => count(1).add(count(2).sqrt()))
    == "a sum of unlike exact roots, such as 1 + √2, can't be kept exact"
  expect refusal(() => count(1).add(count(2).ln()))
    == "a result such as 1 + ln 2 or log √2 can't be kept exact"
  expect refusal(() => measured("0.00").log())
    == "a number that's negative, or can't be told from zero, has no logarithm"
  expect refusal(() => measured("10").exp10())
    == "the exponent isn't known to the ones place, so the answer's size is unknown"
}
