test "saturation matches the published table" {
  published: [(Celsius, MgPerLiter); 9] = [
    (0, 14.62),
    (5, 12.77),
    (10, 11.29),
    (15, 10.08),
    (20, 9.09),
    (25, 8.26),
    (30, 7.56),
    (35, 6.95),
    (40, 6.41),
  ]
  for (temperature, expected) in published { expect saturation(temperature) == expected }
}

test "at every temperature, warmer water holds no more and its fish use no less" {
  for hundredths in -200..4000 {
    (cooler, warmer) = (Degrees.units(hundredths), Degrees.units(hundredths + 1))
    expect saturation(warmer) <= saturation(cooler)
    expect use_per_minute(1000, 300, 100, warmer) >= use_per_minute(1000, 300, 100, cooler)
  }
}

test "a tonne of fish in 1,000 m³ use 0.3 mg/L an hour at 20 °C, and half that at 10 °C" {
  expect use_per_minute(1000, 300, 1000, 20) * 60 == 300_000
  expect use_per_minute(1000, 300, 1000, 10) * 60 == 150_000
  expect use_per_minute(0, 300, 1000, 20) == 0
}

test "the fish's use is shown to the nearest 0.01 mg/L an hour" {
  expect use_per_hour(1000, 300, 1000, 10) == 0.15
  expect use_per_hour(1016, 300, 1000, 20) == 0.3
  expect use_per_hour(1000, 305, 1000, 20) == 0.31
}

test "warm water is easier to aerate" {
  expect inertia(1000, 20) == 545_400
  expect inertia(1000, 30) == 430_245
}

test "the rates fit their types at the ends of every range" {
  expect use_per_minute(100_000_000, 5_000, 1, 40) == 33_333_333_333_333
  expect use_per_hour(100_000_000, 5_000, 1, 40) == 2_000_000_000
  expect use_per_minute(1, 1, 10_000_000, -2) == 0
  expect inertia(1, 40) == 339
  expect inertia(10_000_000, -2) > 9_000_000_000
}
