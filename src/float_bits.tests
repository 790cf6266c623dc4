test "sort keys are in the order of their numbers" {
  numbers = [-1e100, -1.5, -1.0, -5e-324, -0.0, 0.0, 5e-324, 1.0, 1.5, 1e100]
  for a in numbers {
    for b in numbers { expect (sort_key(a) < sort_key(b)) == (a < b) }
  }
}
