type Probe = top | bottom | edge
type Step = Int where 0 <= it <= 8

fn reading(probe: Probe, step: Step, oxygen: Step) -> Reading {
  Reading {
    probe: probe.name,
    taken_at: Moment.epoch() + 20m * step,
    oxygen: water.MgPerLiter(oxygen),
  }
}

test "in any order, a pen keeps each probe's latest reading, unless it's an hour behind" (
  sent: List<(Probe, Step, Step)>,
) {
  var pen = Pen(Setup { volume_m3: 1000, stress_line_mg_l: 5 })
  for (probe, step, oxygen) in sent {
    pen.record_reading(reading(probe, step, oxygen), Moment.epoch() + 24h)
  }

  newest = sent.map(each => each.1).max() else return
  for probe in Probe.all {
    latest = sent
      .filter(each => each.0 == probe and each.1 >= newest - 3)
      .min_by(each => (-each.1, each.2))
    expected: List<Reading> = if latest is some((_, step, oxygen)) {
      [reading(probe, step, oxygen)]
    } else {
      []
    }

    expect pen.readings.filter(each => each.probe == probe.name) == expected
  }
}
