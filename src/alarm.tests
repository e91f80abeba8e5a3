import ./projection { Sample }

const tonight = Warning { dawn: 1800, crossing: 1500 }
const crew: List<Text> = ["ann@farm.example"]
const told = Told { warning: tonight, at: 1200, crew, lowest: 8 }
const calm = with_samples([Sample { probe: "top", at: 1100, oxygen: 8 }])

fn with_samples(samples: List<Sample>) -> Night {
  Night {
    samples,
    dawn: 1800,
    temperature: 20,
    biomass: 1000,
    respiration: 300,
    volume: 1000,
    stress_line: 5,
    aerators: [],
  }
}

test "a new night's warning, or an earlier crossing, is mailed at once" {
  expect plan(tonight, calm, crew, none, 1200) == :mail_now
  expect plan(Warning { dawn: 3240, crossing: 1860 }, calm, crew, told, 1801) == :mail_now
  expect plan(Warning { ..tonight, crossing: 1440 }, calm, crew, told, 1201) == :mail_now
}

test "the same warning is mailed once more, an hour before the crossing" {
  expect plan(tonight, calm, crew, told, 1205) == :wait_until(1440)
  expect plan(tonight, calm, crew, told, 1440) == :mail_now
  expect plan(tonight, calm, crew, Told { ..told, at: 1439 }, 1440) == :wait_until(1454)
  expect plan(tonight, calm, crew, Told { ..told, at: 1440 }, 1445) == :nothing_new
}

test "a warning that comes back is mailed, a quarter of an hour after the last at the soonest" {
  cleared = Told { ..told, has_cleared: true }
  expect plan(tonight, calm, crew, cleared, 1205) == :wait_until(1215)
  expect plan(tonight, calm, crew, cleared, 1215) == :mail_now
}

test "with the same aerators running, it waits two hours, or until an hour before the crossing" {
  cleared = Told { ..told, has_cleared: true, has_same_aeration: true }
  expect plan(tonight, calm, crew, cleared, each(1205, 1319)) == :wait_until(1320)
  expect plan(tonight, calm, crew, cleared, 1320) == :mail_now
  expect plan(tonight, calm, crew, Told { ..cleared, at: 1400 }, 1405) == :wait_until(1440)
  expect plan(tonight, calm, crew, Told { ..cleared, at: 1435 }, 1440) == :wait_until(1450)
  expect plan(tonight, calm, crew, Told { ..cleared, at: 1600 }, 1601) == :wait_until(1615)
  expect plan(Warning { ..tonight, crossing: 1440 }, calm, crew, cleared, 1201) == :mail_now
}

test "a mail that seems to be from the future holds nothing back" {
  expect plan(tonight, calm, crew, told, 1100) == :mail_now
}

test "a mail that went to another crew holds nothing back" {
  expect plan(tonight, calm, ["ann@farm.example", "bo@farm.example"], told, 1201) == :mail_now
}

test "once the crossing has passed, a reading from over an hour after the last mail brings another" {
  (last, dead) =
    (Told { ..told, at: 1500, lowest: 3 }, Sample { probe: "bottom", at: 1500, oxygen: 3 })
  live = Sample { probe: "top", at: 1560, oxygen: 8 }
  expect plan(tonight, with_samples([dead, live]), crew, last, 1600) == :nothing_new
  expect plan(tonight, with_samples([dead, Sample { ..live, at: 1561 }]), crew, last, 1600)
    == :mail_now
}

test "a reading that seems to be from the future doesn't put off the reminder" {
  ahead = Sample { probe: "top", at: 1700, oxygen: 8 }
  expect plan(tonight, with_samples([ahead]), crew, told, 1205) == :wait_until(1440)
}

fn plan_after_reading(oxygen: Measured, last: Told) -> Plan {
  plan(tonight, with_samples([Sample { probe: "top", at: 1201, oxygen }]), crew, last, 1201)
}

test "a fall is only urgent below the line, and any is if the last mail's reading wasn't saved" {
  last = Told { ..told, lowest: each<Measured?>(8, 5.99, none) }
  expect plan_after_reading(5, last) == :wait_until(1440)
  expect plan_after_reading(4.99, last) == :mail_now
}
