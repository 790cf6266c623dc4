test "a sum keeps what rounding took, from either side" {
  expect sum(1e30, -1.5) == Sum { rounded: 1e30, remainder: -1.5 }
  expect sum(-1.5, 1e30) == Sum { rounded: 1e30, remainder: -1.5 }
}

test "sums compare as whole numbers do" (a: i8, b: i8, c: i8, d: i8) {
  // Floats are 16 apart here.
  (first, second) = (sum(1e17 + 16.0 * F64(a), F64(b)), sum(1e17 + 16.0 * F64(c), F64(d)))
  expect (first < second) == (16 * Int(a) + Int(b) < 16 * Int(c) + Int(d))
}
