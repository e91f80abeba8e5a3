type Probe = top | bottom | edge
type Step = Int where 0 <= it <= 8

fn reading(probe: Probe, step: Step, oxygen: Step) -> Reading {
  Reading {
    probe: probe.name,
    taken_at: Moment.epoch() + 20m * step,
    oxygen: water.MgPerLiter(oxygen),
  }
}

test "in any order, a pen keeps each probe's latest reading" (sent: List<(Probe, Step, Step)>) {
  var pen = Pen(Setup { volume_m3: 1000, stress_line_mg_l: 5 })
  for (probe, step, oxygen) in sent {
    pen = pen.with_reading(reading(probe, step, oxygen), Moment.epoch() + 24h, Day {
      began: 0,
      dawn: 1500,
    })
  }

  for probe in Probe.all {
    latest = sent.filter(each => each.0 == probe).min_by(each => (-each.1, each.2))
    expected: List<Reading> = if latest is some((_, step, oxygen)) {
      [reading(probe, step, oxygen)]
    } else {
      []
    }

    kept = pen.readings.filter(each => each.probe == probe.name)
    expect kept.map(each => Reading { ..each, trend: Trend {} }) == expected
  }
}

test "turning aerators on through the evening's list lowers no hour" (
  biomass: u16,
  temperature: Celsius,
  oxygen: Measured,
  later: Step,
) {
  aerators: AeratorSetups = [
    AeratorSetup { name: "a", oxygen_g_h: 700 },
    AeratorSetup { name: "b", oxygen_g_h: 90 },
  ]
  var pen = Pen(Setup { volume_m3: 1000, stress_line_mg_l: 5, aerators })
  (dusk, day) = (Moment.epoch(), Day { began: 0, dawn: 600 })
  pen = pen.with_reading(Reading { probe: "top", taken_at: dusk, oxygen }, dusk, day)
  pen = pen.with_evening(Evening { biomass, temperature, recorded_at: dusk }, ["a"])
  before = projection.project(pen.night(day) else panic("it has an evening and a reading"))
  pen = pen.with_evening(Evening { biomass, temperature, recorded_at: dusk + 1h * later }, [
    "a", "b",
  ])
  after = projection.project(pen.night(day) else panic("it has an evening and a reading"))
  for i, hour in before.hours { expect after.hours[i].oxygen >= hour.oxygen }
}

// Tenths of a mg/L above 6. A night from such a reading ends near the line.
type Tenths = Int where 0 <= it <= 20

test "each hour is the lowest that any probe's reading gives alone" (
  sent: List<(Probe, Step, Tenths)>,
) {
  var pen = Pen(Setup { volume_m3: 1000, stress_line_mg_l: 5 })
  (dusk, day) = (Moment.epoch(), Day { began: 0, dawn: 400 })
  pen = pen.with_evening(Evening { biomass: 1000, temperature: 20, recorded_at: dusk }, [])
  for (probe, step, tenths) in sent {
    oxygen = water.MgPerLiter.units(600 + tenths * 10)
    pen = pen.with_reading(Reading { ..reading(probe, step, 0), oxygen }, dusk + 3h, day)
  }

  hours = projection.project(pen.night(day) else return).hours
  alone = pen.readings.flat_map(each => {
    projection.project(Pen { ..pen, readings: [each] }.night(day) else panic("it counts")).hours
  })

  expect hours[0].from == alone.map(hour => hour.from).min()
  for hour in hours {
    expect hour.oxygen == alone.filter(own => own.until == hour.until).map(own => own.oxygen).min()
  }
}

fn with_aerators(aerators: [(Str, GramsPerHour)], running: [Name]) -> Pen {
  var pen = Pen(Setup { volume_m3: 1000, stress_line_mg_l: 5 })
  pen.aerators = aerators.map(((name, rating)) => Aerator { name, rating, on_since: none })
  pen.with_evening(Evening { biomass: 1000, temperature: 20, recorded_at: Moment.epoch() }, running)
}

test "only a start, a stop, a removal or a new rating changes the running aerators" {
  pen = with_aerators([("a", 700), ("b", 700), ("c", 700)], ["a", "b"])
  expect pen.has_aeration_of(with_aerators([("b", 700), ("a", 700)], ["a", "b"]))
  expect pen.has_aeration_of(
    with_aerators([("a", 700), ("b", 700), ("c", 9), ("d", 9)], ["a", "b"])
  )
  expect pen.has_aeration_of(pen.switched("a", true, 60).switched("c", false, 60))

  expect not pen.has_aeration_of(pen.switched("c", true, 60))
  expect not pen.has_aeration_of(pen.switched("b", false, 60))
  expect not pen.has_aeration_of(pen.switched("b", false, 60).switched("c", true, 60))
  expect not pen.has_aeration_of(with_aerators([("a", 700), ("c", 700)], ["a"]))
  expect not pen.has_aeration_of(with_aerators([("a", 701), ("b", 699)], ["a", "b"]))
}

test "a reading that an earlier release saved gives a rate, unless an aerator was started after it" {
  var pen = with_aerators([("a", 1818)], [])
  started = each(60, 61)
  pen.aerators[0].on_since = started
  pen.readings = [reading(:top, 3, 6)]
  pen = pen.with_reading(reading(:top, 6, 6), Moment.epoch() + 2h, Day { began: 0, dawn: 600 })
  expect (pen.readings[0].trend.measured_use is none) == (started == 61)
}
