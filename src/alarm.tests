const tonight = Warning { dawn: 1800, crossing: 1500 }
const crew: List<Text> = ["ann@farm.example"]
const told = Told { warning: tonight, at: 1200, crew }

test "a new night's warning, or an earlier crossing, is mailed at once" {
  expect plan(tonight, [], crew, none, 1200) == :mail_now
  expect plan(Warning { dawn: 3240, crossing: 1860 }, [], crew, told, 1801) == :mail_now
  expect plan(Warning { ..tonight, crossing: 1440 }, [], crew, told, 1201) == :mail_now
}

test "the same warning is mailed once more, an hour before the crossing" {
  expect plan(tonight, [], crew, told, 1205) == :wait_until(1440)
  expect plan(tonight, [], crew, told, 1440) == :mail_now
  expect plan(tonight, [], crew, Told { ..told, at: 1439 }, 1440) == :wait_until(1454)
  expect plan(tonight, [], crew, Told { ..told, at: 1440 }, 1445) == :nothing_new
}

test "a warning that comes back is mailed, a quarter of an hour after the last at the soonest" {
  cleared = Told { ..told, has_cleared: true }
  expect plan(tonight, [], crew, cleared, 1205) == :wait_until(1215)
  expect plan(tonight, [], crew, cleared, 1215) == :mail_now
}

test "a mail that seems to be from the future holds nothing back" {
  expect plan(tonight, [], crew, told, 1100) == :mail_now
}

test "a mail that went to another crew holds nothing back" {
  expect plan(tonight, [], ["ann@farm.example", "bo@farm.example"], told, 1201) == :mail_now
}

test "once the crossing has passed, a reading from over an hour after the last mail brings another" {
  (last, dead) = (Told { ..told, at: 1500 }, Sample { probe: "bottom", at: 1500, oxygen: 3 })
  live = Sample { probe: "top", at: 1560, oxygen: 8 }
  expect plan(tonight, [dead, live], crew, last, 1600) == :nothing_new
  expect plan(tonight, [dead, Sample { ..live, at: 1561 }], crew, last, 1600) == :mail_now
}

test "a reading that seems to be from the future doesn't put off the reminder" {
  ahead = Sample { probe: "top", at: 1700, oxygen: 8 }
  expect plan(tonight, [ahead], crew, told, 1205) == :wait_until(1440)
}
