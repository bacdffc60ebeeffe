// Only a test that has to look inside a figure goes here. The rest are in tests/, by rule.

test "a long calculation doesn't grow" {
  var x = measured("0.20000")
  for _ in 0..500 { x = x.mul(count(1).sub(x)).mul(exact("2.9")) }
  expect x.plain() == "0.65517"
  expect x.as_factor(5).value.longest_half() <= 60
}
