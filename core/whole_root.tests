test "a root is the largest number whose power isn't too large" (bytes: List<u8>, extra: u8) {
  (number, degree) = (Nat.from_bytes(bytes), Int(extra) + 1)
  root = whole_root(number, degree)
  expect root.pow(degree).compare(number) <= 0
  expect root.add(Nat.from_u64(1)).pow(degree).compare(number) > 0
}

test "a root steps up exactly at a perfect power" {
  root = Nat.from_u64(each(1, 2, 3, 10, 255, 256, 0xffff_ffff_ffff_ffff)).to_integer()
  degree = each(1, 2, 3, 7, 100)
  expect whole_root(root.pow(degree).magnitude, degree) == root.magnitude
  expect whole_root(root.pow(degree).sub_int(1).magnitude, degree) == root.sub_int(1).magnitude
}
