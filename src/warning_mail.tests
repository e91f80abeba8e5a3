import server/scenarios {
  Checkpoint, TestClient, becomes_true, checkpoint, kill, last_as_reply, move_clock, power_loss,
  start, wait,
}
import ./scenes { post_reading, record_evening, switch, with_gateway }

with scenarios

// Counts the warnings that have reached Ann, once the server has had time to send them.
pub fn warnings_to_ann(since: Checkpoint) -> Int {
  wait(5s)
  since.outgoing_calls("MAIL ann@farm.example")
    .count(letter => not letter.header("subject").contains("no readings"))
}

pub fn last_subject(since: Checkpoint) -> Text {
  last_as_reply(since.outgoing_calls("MAIL")).header("subject")
}

test "each of the crew is mailed when the forecast crosses the line, and reminded an hour before" {
  with_gateway((mara, gateway) => {
    since = checkpoint()
    _ = record_evening(mara, "north", 500)
    _ = post_reading(gateway, "north", 8.0)
    expect warnings_to_ann(since) == 0

    _ = record_evening(mara, "north", 2000)
    expect warnings_to_ann(since) == 1 and since.outgoing_calls("MAIL bo@farm.example").size == 1
    expect last_subject(since) == "Pen north: oxygen below the stress line from 01:00 AEDT"
    letter = last_as_reply(since.outgoing_calls("MAIL"))
    expect letter.contains("Lowest before sunrise: 1.49 mg/L")
    expect letter.contains("Aerators that are off: paddle, spare")

    // Neither a reading that says the same nor a restart repeats it.
    _ = post_reading(gateway, "north", 8.1)
    expect warnings_to_ann(since) == 1
    move_clock(3h + 58m)
    kill()
    start([])
    expect warnings_to_ann(since) == 1

    move_clock(2m)
    expect warnings_to_ann(since) == 2
    move_clock(5h)
    expect warnings_to_ann(since) == 2
  })
}

// Leaves the pen with a crossing five hours away.
pub fn warn(staff: TestClient, gateway: TestClient) {
  _ = record_evening(staff, "north", 2000)
  _ = post_reading(gateway, "north", 8.0)
}

test "an earlier crossing is mailed at once, and so is the next night's" {
  with_gateway((mara, gateway) => {
    since = checkpoint()
    warn(mara, gateway)
    expect warnings_to_ann(since) == 1
    _ = post_reading(gateway, "north", 5.3)
    expect warnings_to_ann(since) == 2 and last_subject(since).ends_with("20:00 AEDT")

    move_clock(24h)
    expect warnings_to_ann(since) == 2
    _ = post_reading(gateway, "north", 8.0)
    expect warnings_to_ann(since) == 3
  })
}

test "a warning that's caused by correcting the farm's longitude is mailed" {
  with_gateway((mara, gateway) => {
    since = checkpoint()
    _ = record_evening(mara, "north", 850)
    _ = post_reading(gateway, "north", 8.0)
    expect warnings_to_ann(since) == 0

    start(["LONGITUDE=117.33"])  // where the sun rises two hours later
    expect mara.get("/pens/north/forecast").text_at("status") == "warning"
    expect warnings_to_ann(since) == 1
  })
}

test "a low reading in a pen with no evening is mailed as soon as one is recorded" {
  scenes.with_evening_of(0, (mara, _) => {
    _ = mara.delete("/pens/north")
    _ = scenes.set_up_north(mara, scenes.North {})
    since = checkpoint()
    scenes.read_at("22:00", scenes.with_key(scenes.new_key(mara, "north")), "main", 1.5)
    expect scenes.north(mara).text_at("status") == "no_evening"
    expect scenes.count_mails(since, "") == 0

    scenes.set_clock("22:10")
    _ = record_evening(mara, "north", 1000)
    expect scenes.hour(scenes.north(mara), "crossing") == "22:00 to 23:00 at 1.20"
    expect scenes.count_mails(since, "") == 1
  })
}

test "an aerator calls off the reminder, and stopping it brings the warning back" {
  with_gateway((mara, gateway) => {
    since = checkpoint()
    warn(mara, gateway)
    expect warnings_to_ann(since) == 1
    _ = switch(mara, "north", "paddle", true)
    wait(1s)
    move_clock(4h + 30m)
    expect warnings_to_ann(since) == 1

    _ = switch(mara, "north", "paddle", false)
    expect warnings_to_ann(since) == 2
  })
}

test "a forecast that hovers at the line doesn't flood the crew" {
  with_gateway((mara, gateway) => {
    since = checkpoint()
    _ = record_evening(mara, "north", 100)
    for oxygen in [5.3, 5.4, 5.3, 5.4, 5.3] {
      _ = post_reading(gateway, "north", oxygen)
      expect warnings_to_ann(since) == 1
    }

    move_clock(119m)
    expect warnings_to_ann(since) == 1
    move_clock(1m)
    expect warnings_to_ann(since) == 2
  })
}

test "a warning that comes back only waits 15 minutes if the aerators changed after the mail" {
  with_gateway((mara, gateway) => {
    since = checkpoint()
    _ = record_evening(mara, "north", 100, ["paddle"])
    _ = post_reading(gateway, "north", 5.3)

    // All of this is within the mail's own minute, as is the change that brings the mail.
    _ = switch(mara, "north", "paddle", false)
    expect warnings_to_ann(since) == 1
    is_started = each(true, false)
    _ = switch(mara, "north", "spare", is_started)
    _ = switch(mara, "north", "spare", false)
    for oxygen in [5.4, 5.3] {
      _ = post_reading(gateway, "north", oxygen)
      expect warnings_to_ann(since) == 1
    }

    power_loss()
    start([])
    move_clock(14m)
    expect warnings_to_ann(since) == 1
    move_clock(1m)
    expect warnings_to_ann(since) == if is_started { 2 } else { 1 }
  })
}

test "whatever fails, a low reading that was saved reaches each of the crew" {
  with_gateway((mara, gateway) => {
    _ = record_evening(mara, "north", 2000)
    since = checkpoint()
    reply = simulate(() => {
      sent = post_reading(gateway, "north", 5.3)
      wait(2s)
      sent
    })

    is_saved = mara.get("/pens/north").int_at("readings.size") == 1
    if reply.end is :status(204) { expect is_saved }
    if not is_saved { return }

    for person in ["ann", "bo"] {
      expect becomes_true(
        20m,
        () => not since.outgoing_calls("MAIL {person}@farm.example").is_empty(),
      )
    }
  })
}

test "a fall of 1 mg/L below the last mail's reading is mailed at once" {
  scenes.with_evening_of(1000, (_, gateway) => {
    since = checkpoint()
    readings: [(Str, F64, Int); 5] = [
      ("20:00", 4.7, 1),
      ("20:05", 3.71, 1),
      ("20:06", 3.7, 2),
      ("20:07", 1.0, 3),
      ("20:08", 0.5, 3),
    ]
    for (clock_time, oxygen, mailed) in readings {
      scenes.read_at(clock_time, gateway, "main", oxygen)
      expect scenes.count_warnings(since) == mailed
    }
  })
}

// Every level is below the line, and some pairs are just under 1 mg/L apart.
type Halves = Int where 0 <= it <= 8
data Low { is_top: Bool, halves: Halves, is_just_over: Bool, restarts: Bool }
type Lows = List<Low> where it.size <= 10

test "below the line, the crew is mailed just when the oxygen is 1 mg/L worse than they know" (
  lows: Lows,
) {
  set_time_limit(2m)
  scenes.with_evening_of(1000, (_, gateway) => {
    since = checkpoint()
    var latest = Map<Text, Int>(), known: Int? = none, mailed = 0
    for minute, low in lows {
      probe = if low.is_top { "top" } else { "bottom" }
      hundredths = 450 - low.halves * 50 + if low.is_just_over { 1 } else { 0 }
      scenes.read_at("20:0{minute}", gateway, probe, F64(hundredths) / 100.0)
      if low.restarts { start([]) }

      latest[probe] = hundredths
      lowest = latest.values().sorted()[0]
      if known.map(level => lowest <= level - 100) else true {
        known = lowest
        mailed += 1
      }

      expect scenes.count_warnings(since) == mailed
    }
  })
}
