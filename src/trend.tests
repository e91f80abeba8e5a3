const still = Conditions {
  volume: 1000,
  temperature: 20,
  aeration: 0,
  steady_since: 0,
  revision: 0,
}

fn use_of(levels: [(Minute, Measured)], conditions: Conditions = still) -> UsePerHour? {
  measure(levels.map(((at, oxygen)) => Level { at, oxygen }), conditions)
}

test "a use is rounded to the nearest hundredth, and up from halfway" {
  expect use_of([(0, 8), (120, 7.39)]) == 0.31
  expect use_of([(0, 8), (119, 7.4)]) == 0.3
  expect use_of([(0, 6.07), (60, 6.06)], Conditions { ..still, aeration: 1818 }) == 0.62
}

test "aerators add more in warm water, and nothing to water that's saturated" {
  warm = Conditions { ..still, temperature: 30, aeration: 1818 }
  expect use_of([(0, 4.56), (60, 4.56)], warm) == 0.76
  expect use_of([(0, 12), (60, 8)], warm) == 0
}

test "the largest use fits its type" {
  tiny = Conditions { ..still, volume: 1, temperature: each(-2, 40), aeration: 32_000_000 }
  expect use_of([(0, each<Measured>(0, 50)), (45, 0)], tiny) is some(use) and use > 10_000_000
}

test "a probe that posts every minute has at most eight earlier readings kept" {
  var trend = Trend {}
  for at in 1..600 {
    trend = trend.after(Level { at: at - 1, oxygen: 8 }, Level { at, oxygen: 8 }, 0, still)
    expect trend.earlier.size <= 8
  }

  expect trend.earlier.map(each => each.at) == [479, 494, 509, 524, 539, 554, 569, 584]
}
