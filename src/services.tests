test usable_mm {
  0.0        => 0
  0.3        => 0.3
  0.9999     => 0.9999
  0.9999999  => 0.999999
  none       => none
  -0.001     => none
  -9999.0    => none
  9999.0     => none
  9.96921e36 => none
}

test "an amount in hundredths is kept exactly, though its float may be just under it" {
  for units in 0..=200_000 {
    expect usable_mm(F64(units) / 100.0)?.units == units * 10_000
  }

  expect usable_mm(2000.01) is none
}
