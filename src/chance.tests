test "a certainty stays exactly 1, and no chance exceeds it" (share: u32, other_share: u32) {
  (a, b) = (1.0 / (F64(share) + 1.0), 1.0 / (F64(other_share) + 1.0))
  expect either(a, 1.0) == 1.0 and either(1.0, a) == 1.0
  expect a <= either(a, b) <= 1.0
}

expect either(1e-20, 1e-20) == 2e-20
