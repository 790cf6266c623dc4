test "a width still counts as equal once its slack is added" {
  expect not is_shorter(1.0, rounding_slack * rounding_slack)
}

test "the layout's tolerance covers the other allowances several times over" {
  expect 5.0 * (closeness + (rounding_slack * rounding_slack - 1.0)) < tolerance_per_width
}
