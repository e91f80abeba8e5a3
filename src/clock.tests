// What happens after the server's clock is set back, on the real server.
import server/scenarios { TestClient, checkpoint, move_clock }
import ./falls { two_aerators, with_failed_paddle }
import ./measured_use { measured, pond }
import ./scenes {
  North, count_mails, hour, north, post_reading, read_at, record_evening, set_clock, set_up_north,
  summary, switch, with_evening_of, with_gateway, with_north,
}

with scenarios

test "readings still count after the server's clock is set back" {
  with_gateway((mara, gateway) => {
    move_clock(3h)
    _ = post_reading(gateway, "north", 8.0)
    move_clock(-3h)
    _ = post_reading(gateway, "north", 4.0)
    expect mara.get("/pens/north").json_at("readings.0.oxygen_mg_l") == "4.00"
  })
}

test "a low probe still counts after the server's clock is set back" {
  with_evening_of(1000, (mara, gateway) => {
    read_at("21:00", gateway, "bottom", 3.0)
    read_at("20:30", gateway, "top", 8.0)
    forecast = north(mara)
    expect forecast.text_at("status") == "warning"
    expect hour(forecast, "hours.0") == "20:30 to 21:00 at 7.85"
    expect hour(forecast, "crossing") == "21:00 to 22:00 at 2.70"
  })
}

test "a low probe still counts after the clock is set back across sunrise" {
  with_evening_of(1000, (mara, gateway) => {
    read_at("07:00", gateway, "bottom", 3.0)
    read_at("04:00", gateway, "top", 8.0)
    expect hour(north(mara), "crossing") == "04:00 to 05:00 at 2.70"
  })
}

test "a reading from before the clock was set back doesn't hide a silence" {
  with_evening_of(100, (mara, gateway) => {
    read_at("23:00", gateway, "bottom", 8.0)
    read_at("20:00", gateway, "top", 8.0)
    _ = mara.put("/pens/north", `{"volume_m3":1000,"stress_line_mg_l":4}`)
    since = checkpoint()
    set_clock("22:00")
    expect north(mara).text_at("status") == "ok"
    for clock_time in ["22:01", "23:30"] {
      set_clock(clock_time)
      expect north(mara).text_at("status") == "stale"
      expect count_mails(since, "Pen north: no readings") == 1
    }
  })
}

const one_paddle = North { aerators: [("paddle", 3000)] }

// The fish use 0.6 mg/L an hour.
fn with_paddle_on_at_22_00(scene: fn(TestClient, TestClient)) {
  with_north(one_paddle, 2000, (mara, gateway) => {
    set_clock("22:00")
    _ = switch(mara, "north", "paddle", true)
    scene(mara, gateway)
  })
}

test "after the clock is set back, a running aerator counts from the next reading" {
  with_paddle_on_at_22_00((mara, gateway) => {
    scenarios.wait(5s)
    since = checkpoint()
    read_at("20:00", gateway, "main", 5.8)
    expect north(mara).text_at("status") == "ok" and north(mara).json_at("minimum_mg_l") == "5.80"
    expect mara.get("/pens/north").text_at("aerators.0.on_since") == "2027-03-01T20:00:00.000Z"
    expect count_mails(since, "") == 0
  })
}

test "any other save has it count too, and its reply says so" {
  with_paddle_on_at_22_00((mara, _) => {
    set_clock("20:00")
    reply = match each(0..3) {
      0 => set_up_north(mara, one_paddle)
      1 => record_evening(mara, "north", 2000, ["paddle"])
      else => switch(mara, "north", "paddle", true)
    }

    expect reply.text_at("aerators.0.on_since") == "2027-03-01T20:00:00.000Z"
    expect mara.get("/pens/north").body == reply.body
  })
}

test "measuring goes on after the clock is set back to before an aerator was started" {
  with_north(pond, 1000, (mara, gateway) => {
    set_clock("02:00")
    _ = switch(mara, "north", "paddle", true)
    read_at("02:00", gateway, "main", 7.09)
    read_at("03:00", gateway, "main", 7.09)
    read_at("20:00", gateway, "main", 6.09)
    expect measured(mara) == "0.40"
    read_at("21:00", gateway, "main", 6.09)
    expect measured(mara) == "0.60"
  })
}

test "a start counts in the reading's own minute, after the clock is set back, and as a restart" {
  with_failed_paddle((mara, gateway) => {
    read_at("00:20", gateway, "main", 5.73)
    if each(false, true) { set_clock("00:10") }
    aerator = each("spare", "paddle")
    _ = switch(mara, "north", aerator, false)
    _ = if each(false, true) {
      switch(mara, "north", aerator, true)
    } else {
      record_evening(mara, "north", 5000, ["paddle", aerator])
    }

    expect summary(mara).starts_with("ok")
    expect set_up_north(mara, two_aerators).status() == 200
    expect summary(mara).starts_with("ok")
    _ = switch(mara, "north", aerator, false)
    expect north(mara).text_at("status") == "warning"
  })
}

test "a start that's moved to before a reading, as the clock is set back, still acts on its fall" {
  with_failed_paddle((mara, gateway) => {
    read_at("00:20", gateway, "main", 5.73)
    set_clock("00:25")
    _ = switch(mara, "north", "spare", true)
    set_clock("00:10")
    _ = switch(mara, "north", "paddle", true)
    expect summary(mara).starts_with("ok, down to 5.73")
  })
}

test "a failed aerator isn't taken for a new one when its start and a reading are both moved" {
  with_north(two_aerators, 100, (mara, gateway) => {
    set_clock("07:00")
    _ = switch(mara, "north", "paddle", true)
    read_at("07:00", gateway, "main", 6.8)
    read_at("08:00", gateway, "main", 5.8)
    read_at("04:00", gateway, "top", 9.0)
    expect summary(mara) == "04:00 to 05:00 at 4.80, down to 3.80 by fall"
  })
}
