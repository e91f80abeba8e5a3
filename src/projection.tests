const at_20_00 = 20 * 60
const at_06_30 = 30 * 60 + 30

fn one(oxygen: Measured, at: Minute = at_20_00) -> List<Sample> {
  [Sample { probe: "main", at, oxygen }]
}

// Its fish use 0.3 mg/L an hour.
const calm = Night {
  samples: one(8),
  dawn: at_06_30,
  temperature: 20,
  biomass: 1000,
  respiration: 300,
  volume: 1000,
  stress_line: 5,
  aerators: [],
}

fn paddle(on_since: Minute?) -> Aerator { Aerator { name: "paddle", rating: 2000, on_since } }

fn levels(night: Night) -> List<MgPerLiter> { project(night).hours.map(hour => hour.oxygen) }

test "with no aerator, the oxygen falls by what the fish use" {
  expect levels(calm) == [7.7, 7.4, 7.1, 6.8, 6.5, 6.2, 5.9, 5.6, 5.3, 5, 4.85]
}

fn measuring(measured_use: UsePerHour) -> Sample { Sample { ..one(8)[0], measured_use } }

test "a measured use falls by just that much each hour" {
  expect levels(Night { ..calm, samples: [measuring(0.7)] })[..4] == [7.3, 6.6, 5.9, 5.2]
  expect levels(Night { ..calm, samples: [measuring(0.5)] })[..4] == [7.5, 7, 6.5, 6]
}

test "a measured use only overrides the fish's if it's greater" {
  for hundredths in 0..100 {
    night = Night { ..calm, biomass: hundredths * 100, respiration: 100 }
    expect projections_of(night, measuring(MgPerLiter.units(hundredths)))[0].basis is :fish
    expect projections_of(night, measuring(MgPerLiter.units(hundredths + 1)))[0].basis is :measured
  }
}

test "touching the line isn't crossing it, and the last part of an hour before dawn counts" {
  expect project(calm).crossing == Hour { from: 30 * 60, until: at_06_30, oxygen: 4.85 }
  expect project(Night { ..calm, dawn: 30 * 60 }).crossing is none
}

test "the first hour ends on the clock" {
  expect project(Night { ..calm, samples: one(8, at_20_00 + 40) }).hours[0]
    == Hour { from: at_20_00 + 40, until: 21 * 60, oxygen: 7.9 }
}

test "a pen that's already below the line is warned about, however fast it recovers" {
  night = Night { ..calm, samples: one(4.99), aerators: [paddle(0)] }
  expect project(night).crossing == Hour { from: at_20_00, until: 21 * 60, oxygen: 4.99 }
}

test "the oxygen starts at saturation at most, and stops at zero" {
  expect levels(Night { ..calm, samples: one(14), biomass: 0 }).all(level => level == 9.09)
  expect levels(Night { ..calm, biomass: 10_000 })[..4] == [5, 2, 0, 0]
}

test "an aerator counts from when it's switched on" {
  expect levels(Night { ..calm, aerators: [paddle(none)] }) == levels(calm)
  late = levels(Night { ..calm, aerators: [paddle(23 * 60)] })
  expect late[..4] == [7.7, 7.4, 7.1, 7.1]
  expect late[10] > 7.5
}

test "a reading counts from its own hour, and an aerator brings each projection up" {
  night = Night { ..calm, samples: one(4, 22 * 60) + one(8), aerators: [paddle(0)] }
  (high, low) = (
    levels(Night { ..night, samples: one(8) }),
    levels(Night { ..night, samples: one(4, 22 * 60) }),
  )
  expect levels(night) == high[..2] + low
  expect project(night).crossing == Hour { from: 22 * 60, until: 23 * 60, oxygen: 4 }
}

test "three times the water, with three times the respiration and aeration, gives the same night" {
  small = Night { ..calm, biomass: 3000, aerators: [paddle(22 * 60)] }
  aerators = [Aerator { ..paddle(22 * 60), rating: 6000 }]
  expect levels(Night { ..small, volume: 3000, respiration: 900, aerators }) == levels(small)
}

test "an inflow above saturation mixes in at its full value, but no hour is above saturation" {
  rich = Night { ..calm, samples: one(6), inflow: Inflow { m3_h: 100, oxygen_mg_l: 20 } }
  expect levels(rich)[..5] == [6, 7.04, 7.99, 8.84, 9.09]
  expect levels(rich)[5..].all(level => level == 9.09)
}

// By the fish's 3 mg/L an hour and its inflow, this goes from 8 down to 7.08 and stays there.
const flushed = Night { ..calm, biomass: 10_000, inflow: Inflow { m3_h: 1800, oxygen_mg_l: 8.8 } }

test "with an inflow, each hour is the lower of the fish's projection and the measured fall" {
  expect levels(flushed)[..4] == [7.23, 7.1, 7.08, 7.08]
  expect levels(Night { ..flushed, samples: [measuring(0.3)] })[..5] == [7.23, 7.1, 7.08, 6.8, 6.5]
  expect levels(Night { ..flushed, samples: [measuring(0.05)] }) == levels(flushed)
  expect levels(Night { ..flushed, samples: [measuring(3.6)] })[..3] == [4.4, 0.8, 0]
}

test "a measured fall only counts against an inflow in the last 12 hours before dawn" {
  night = Night { ..flushed, samples: [measuring(0.3)] }
  expect project(Night { ..night, dawn: at_20_00 + 720 }).minimum() == 4.4
  expect project(Night { ..night, dawn: at_20_00 + 721 }).minimum() == 7.08
}

test "a probe that has measured no fall doesn't keep the inflow from raising it" {
  risen = Sample { ..measuring(0), oxygen: 4.5 }
  expect levels(Night { ..flushed, samples: [risen] })[..2] == [4.5, 6.64]
}

test "poor water lowers a projection by a measured use that's greater than the fish's" {
  well = Night { ..calm, inflow: Inflow { m3_h: 400, oxygen_mg_l: 2 } }
  expect levels(Night { ..well, samples: [measuring(0.6)] })[..3]
    == levels(Night { ..well, biomass: 2000 })[..3]
}

// The model's equation, dC/dt = k (saturation - C) - r, has an exact solution to compare with.
type Small = Int where 1 <= it <= 4000

test "the projection follows the exact solution" (
  biomass: Small,
  rating: Small,
  temperature: Celsius,
  reading: Measured,
) {
  aerators = [Aerator { name: "a", rating, on_since: 0 }]
  warmth = F64(temperature) - 20.0
  saturation = F64(water.saturation(temperature))
  used = F64(biomass) * 300.0 * (warmth * 0.069314718).exp() / 1e6
  transfer = F64(rating) / 1000.0 / 9.09 * 1.024.pow(warmth)
  (first, steady) = (min(F64(reading), saturation), saturation - used / transfer)
  for hour in project(Night {
    ..calm,
    biomass,
    temperature,
    samples: one(reading),
    aerators,
  }).hours {
    ends = [hour.from, hour.until].map(minute => {
      steady + (first - steady) * (-transfer * F64(minute - at_20_00) / 60.0).exp()
    })

    // It may be low by its rounding, and by the lag of moving in steps: a minute of respiration,
    // and a fifth of a minute of aeration. It's never high by more than its own small units add up
    // to.
    exact = max(min(ends[0], ends[1]), 0.0)
    lag = (used + 0.2 * transfer * (steady - first).abs()) / 60.0
    expect exact - 0.011 - lag <= F64(hour.oxygen) <= exact + 0.002
  }
}

// A plain model of one reading's level at each minute, in floats, from README.md's words.
fn modeled(night: Night, use_per_hour: F64, inflow: Inflow?) -> List<F64> {
  (saturation, volume) = (F64(water.saturation(night.temperature)), F64(night.volume))
  rating = F64(night.aerators.sum(each => each.rating))
  transfer = rating / volume / 9.09 * 1.024.pow(F64(night.temperature) - 20.0) / 60.0
  var level = min(F64(night.samples[0].oxygen), saturation), all: List<F64> = [level]
  for _ in at_20_00..night.dawn {
    level = saturation - (saturation - level) / (1.0 + transfer)
    if inflow is some(water_in) {
      q = F64(water_in.m3_h) / 60.0
      level = (level * volume + F64(water_in.oxygen_mg_l) * q) / (volume + q)
    }

    level = (level - use_per_hour / 60.0).clamp(0.0, saturation)
    all.push(level)
  }

  all
}

type Hundredths = Int where 0 <= it <= 200

test "a projection with an inflow follows the plain model" (
  biomass: Small,
  rating: Small?,
  temperature: Celsius,
  reading: Measured,
  use: Hundredths?,
  m3_h: Small,
  oxygen_mg_l: water.InflowOxygen,
) {
  inflow = Inflow { m3_h: m3_h * each(1, 25_000), oxygen_mg_l }
  measured_use = use.map(units => MgPerLiter.units(units))
  night = Night {
    ..calm,
    samples: [Sample { ..one(reading)[0], measured_use }],
    biomass,
    temperature,
    aerators: if rating is some(found) {
      [Aerator { name: "a", rating: found, on_since: 0 }]
    } else {
      []
    },
    inflow,
  }

  fish = F64(biomass) * 300.0 * 2.0.pow((F64(temperature) - 20.0) / 10.0) / 1e6
  measured = F64(use else 0) / 100.0
  var courses = List.filled(1, modeled(night, max(fish, measured), inflow))
  if measured > 0.0 { courses.push(modeled(night, measured, none)) }
  for hour in project(night).hours {
    var exact = F64.infinity()
    for course in courses {
      for minute in hour.from..=hour.until { exact = min(exact, course[minute - at_20_00]) }
    }

    // An hour is rounded down, and each minute is off by at most a few millionths.
    expect exact - 0.012 <= F64(hour.oxygen) <= exact + 0.002
  }
}

test "each hour is the lower of a reading's other projections and the plain model of its fall" (
  biomass: Small,
  running: Small,
  started: Small?,
  reading: Hundredths,
  use: Hundredths?,
  fall: Hundredths,
  inflow: Inflow?,
  is_daytime: Bool,
) {
  sample = Sample {
    ..one(MgPerLiter.units(480 + reading))[0],
    measured_use: use.map(units => MgPerLiter.units(units)),
  }

  new: Aerators = if started is some(rating) {
    [Aerator { name: "new", rating, on_since: at_20_00, revision: 3 }]
  } else {
    []
  }

  without = Night {
    ..calm,
    samples: [sample],
    dawn: at_06_30 + if is_daytime { 600 } else { 0 },
    biomass,
    aerators: new + [Aerator { name: "old", rating: running * 5, on_since: 0, revision: 1 }],
    inflow,
  }

  falling = Sample { ..sample, fall: Fall { per_hour: MgPerLiter.units(fall), revision: 2 } }
  (before, after) = (project(without), project(Night { ..without, samples: [falling] }))
  if fall == 0 or 480 + reading - fall >= 500 {
    expect after == before
    return
  }

  course = modeled(Night { ..without, aerators: new }, F64(fall) / 100.0, none)
  for i, hour in after.hours {
    var exact = F64(before.hours[i].oxygen)
    for minute in hour.from..=hour.until { exact = min(exact, course[minute - at_20_00]) }
    expect exact - 0.012 <= F64(hour.oxygen) <= exact + 0.002
  }

  by_fall = ProjectedReading { ..before.readings[0], basis: :fall, rate: MgPerLiter.units(fall) }
  expect after.readings == if after.hours == before.hours { before.readings } else { [by_fall] }
}

test "a fall that would only reach the line after dawn brings no warning" {
  sample = Sample { ..one(5.8)[0], fall: Fall { per_hour: 1.2, revision: 0 } }
  night = Night { ..calm, samples: [sample] }
  expect project(Night { ..night, dawn: at_20_00 + 40 }).crossing is none
  expect project(Night { ..night, dawn: at_20_00 + 41 }).crossing is not none
}

test "the largest night doesn't overflow" {
  aerators =
    List.filled(max_aerators, Aerator { name: "a", rating: 1_000_000, on_since: 0, revision: 1 })
  fall = each<Fall?>(none, Fall { per_hour: 2_400_000_000, revision: 0 })
  night = Night {
    ..calm,
    samples: [Sample { ..one(0)[0], measured_use: each<UsePerHour?>(none, 2_400_000_000), fall }],
    temperature: each(-2, 40),
    biomass: each(0, 100_000_000),
    respiration: 5_000,
    volume: each(1, 10_000_000),
    aerators,
    inflow: each<Inflow?>(none, Inflow { m3_h: 100_000_000, oxygen_mg_l: 20 }),
  }

  expect project(night).hours.size == 11
}
