// What the probes measure, on the real server. The pen has 1,000 m³, a line of 3 and a paddle of
// 1,818 g/h. Its fish use 0.3 mg/L an hour, and the sun rises at 06:00.
import server/scenarios { TestClient, checkpoint, last_as_reply, move_clock, power_loss, start }
import ./scenes {
  North, count_warnings, north, post_reading, read_at, record_evening, set_clock, set_up_north,
  summary, switch, with_north,
}

with scenarios

pub const pond = North { line: 3.0, aerators: [("paddle", 1818)] }

fn read_all(gateway: TestClient, readings: [(Str, F64)]) {
  for (clock_time, oxygen) in readings { read_at(clock_time, gateway, "main", oxygen) }
}

pub fn measured(staff: TestClient) -> Text { north(staff).json_at("probes.0.measured_use_mg_l_h") }

fn crossing(staff: TestClient) -> Text { scenes.hour(north(staff), "crossing") }

fn switch_at(clock_time: Str, staff: TestClient, on: Bool) {
  set_clock(clock_time)
  expect switch(staff, "north", "paddle", on).status() == 200
}

test "a pond that falls faster than its fish explain is warned about" {
  with_north(pond, 1000, (mara, gateway) => {
    read_all(gateway, [("20:00", 7.6), ("21:00", 6.8), ("22:00", 6.0), ("23:00", 5.2)])
    expect crossing(mara) == "01:00 to 02:00 at 2.80"
  })
}

test "a measured use is projected, and an aerator acts on it without changing it" {
  with_north(pond, 1000, (mara, gateway) => {
    since = checkpoint()
    read_at("20:00", gateway, "main", 8.4)
    expect measured(mara) == "null" and summary(mara) == "ok, down to 5.40 by fish"
    expect north(mara).json_at("fish_use_mg_l_h") == "0.30"

    read_at("21:00", gateway, "main", 7.5)
    expect measured(mara) == "0.90"
    expect summary(mara) == "02:00 to 03:00 at 2.10, down to 0.00 by measured"
    expect count_warnings(since) == 1

    switch_at("21:05", mara, true)
    expect measured(mara) == "0.90"
      and north(mara).text_at("status") == "ok"
      and count_warnings(since) == 1
    switch_at("21:10", mara, false)
    expect crossing(mara) == "02:00 to 03:00 at 2.10"
    set_clock("21:14")
    expect count_warnings(since) == 1
    set_clock("21:15")
    expect count_warnings(since) == 2
  })
}

test "the board and the mail give both uses, beside just the reading that's projected by its own" {
  with_north(pond, 1000, (mara, gateway) => {
    since = checkpoint()
    read_at("20:00", gateway, "top", 8.0)
    read_at("20:00", gateway, "main", 8.4)
    read_at("21:00", gateway, "top", 7.8)
    read_at("21:00", gateway, "main", 7.5)
    for shown in [last_as_reply(since.outgoing_calls("MAIL")), mara.get("/board")] {
      expect shown.contains(
        "7.50 mg/L from main at 21:00 UTC, projected by its measured use of 0.90 mg/L an hour"
          + " (the fish alone use 0.30)"
      )
      expect shown.contains("7.80 mg/L from top at 21:00 UTC")
      expect shown.body.count("measured use") == 1
    }
  })
}

test "readings from 45 to 120 minutes apart give a rate, and without one the use stays" {
  with_north(pond, 1000, (mara, gateway) => {
    read_all(gateway, [("20:00", 8.4), ("20:44", 7.96)])
    expect measured(mara) == "null"
    read_at("20:45", gateway, "main", 7.95)
    expect measured(mara) == "0.60" and crossing(mara) == "05:00 to 06:00 at 2.40"
    read_at("22:45", gateway, "main", 6.15)
    expect measured(mara) == "0.90"
    read_at("00:46", gateway, "main", 6.0)
    expect measured(mara) == "0.90"
    expect summary(mara) == "04:00 to 05:00 at 2.19, down to 1.29 by measured"
  })
}

test "a stray reading doesn't move the measured use" {
  with_north(pond, 1000, (mara, gateway) => {
    for i in 0..8 {
      read_at("{20 + i / 4}:{(i % 4 * 15).zero_pad(2)}", gateway, "main", 8.4 - 0.15 * F64(i))
    }

    read_at("22:00", gateway, "main", 6.2)
    expect measured(mara) == "0.60"
    expect summary(mara) == "03:00 to 04:00 at 2.60, down to 1.40 by measured"
  })
}

test "a rise measures as no use, and the fish's is projected" {
  with_north(pond, 1000, (mara, gateway) => {
    read_all(gateway, [("20:00", 8.0), ("21:00", 8.2)])
    expect measured(mara) == "0.00" and summary(mara) == "ok, down to 5.50 by fish"
  })
}

test "a level above saturation is measured as saturation" {
  with_north(pond, 1000, (mara, gateway) => {
    read_all(gateway, [("20:00", 12.0), ("21:00", 8.49)])
    expect measured(mara) == "0.60" and summary(mara) == "ok, down to 3.09 by measured"
  })
}

test "a measured use is projected from 12 hours before sunrise, and forgotten at sunrise" {
  with_north(pond, 1000, (mara, gateway) => {
    // These are at 16:59 and 17:59, which `set_clock` would put on the next day.
    set_clock("18:00")
    move_clock(-61m)
    _ = post_reading(gateway, "north", 8.9)
    move_clock(1h)
    _ = post_reading(gateway, "north", 8.0)
    expect measured(mara) == "0.90" and summary(mara) == "ok, down to 4.39 by fish"

    read_at("18:00", gateway, "main", 7.99)
    expect north(mara).text_at("probes.0.projected_by") == "measured"
    expect crossing(mara) == "23:00 to 00:00 at 2.59"
    read_all(gateway, [("05:15", 4.0), ("06:15", 3.0)])
    expect measured(mara) == "null"
  })
}

test "what the aerators added is measured, but not across a change to them" {
  with_north(pond, 1000, (mara, gateway) => {
    _ = record_evening(mara, "north", 1000, ["paddle"])
    read_at("20:00", gateway, "main", 6.09)
    set_clock("20:30")
    _ = record_evening(mara, "north", 1000, ["paddle"])
    read_at("21:00", gateway, "main", 6.09)
    expect measured(mara) == "0.60" and north(mara).text_at("status") == "ok"

    switch_at("21:10", mara, false)
    expect crossing(mara) == "02:00 to 03:00 at 2.49"
    read_at("22:00", gateway, "main", 5.4)
    expect measured(mara) == "0.60"
    read_at("23:00", gateway, "main", 4.5)
    expect measured(mara) == "0.90" and crossing(mara) == "00:00 to 01:00 at 2.70"
  })
}

test "each probe is measured on its own, across a restart and until it's removed" {
  with_north(pond, 1000, (mara, gateway) => {
    read_at("20:00", gateway, "top", 8.0)
    read_at("20:00", gateway, "bottom", 8.4)
    start([])
    read_at("21:00", gateway, "top", 8.0)
    read_at("21:00", gateway, "bottom", 7.5)
    forecast = north(mara)
    expect forecast.text_at("probes.0.probe") == "bottom"
    expect measured(mara) == "0.90"
    expect summary(mara) == "02:00 to 03:00 at 2.10, down to 0.00 by measured"
    expect forecast.json_at("probes.1.measured_use_mg_l_h") == "0.00"
    expect forecast.text_at("probes.1.projected_by") == "fish"

    _ = mara.delete("/pens/north/probes/bottom")
    expect measured(mara) == "0.00" and summary(mara) == "ok, down to 5.30 by fish"
    read_at("22:00", gateway, "bottom", 6.6)
    expect measured(mara) == "null" and summary(mara) == "ok, down to 4.20 by fish"
  })
}

test "a warning that wobbles back is shown at once, and mailed two hours after the last" {
  with_north(pond, 1000, (mara, gateway) => {
    since = checkpoint()
    read_all(gateway, [("20:00", 8.4), ("21:00", 7.5)])
    expect count_warnings(since) == 1
    read_at("21:05", gateway, "main", 8.1)
    expect measured(mara) == "0.28" and north(mara).text_at("status") == "ok"
    read_at("21:10", gateway, "main", 7.7)
    expect measured(mara) == "0.60" and crossing(mara).starts_with("05:00 to 06:00")
    expect mara.get("/board").contains("Below 3.00 mg/L from 05:00 UTC")

    for (clock_time, mailed) in [("21:15", 1), ("22:59", 1), ("23:00", 2)] {
      set_clock(clock_time)
      expect count_warnings(since) == mailed
    }
  })
}

test "only a quarter hour's last reading is kept, and the higher of two middle rates is taken" {
  with_north(pond, 1000, (mara, gateway) => {
    read_all(gateway, [("20:00", 8.0), ("20:10", 8.4), ("20:40", 8.4), ("21:40", 7.5)])
    expect measured(mara) == "0.90"
  })
}

test "an older reading that arrives late isn't kept" {
  with_north(pond, 1000, (mara, gateway) => {
    read_at("21:00", gateway, "main", 7.5)
    expect post_reading(gateway, "north", 8.4, taken_at: "2027-03-01T20:00:00Z").status() == 204
    read_at("21:15", gateway, "main", 7.3)
    expect measured(mara) == "null"
  })
}

test "a reading that arrives after an aerator has started is from before the change" {
  with_north(pond, 1000, (mara, gateway) => {
    set_clock("20:01")
    _ = switch(mara, "north", "paddle", true)
    is_same_minute = each(true, false)
    taken_at = if is_same_minute { "2027-03-01T20:01:00Z" } else { "2027-03-01T20:00:59Z" }
    expect post_reading(gateway, "north", 6.09, taken_at: taken_at).status() == 204
    read_at("21:00", gateway, "main", 6.09)
    expect measured(mara) == if is_same_minute { "0.60" } else { "null" }
  })
}

test "setting a pen up again only stops a rate if a running aerator's rating changes" {
  with_north(pond, 1000, (mara, gateway) => {
    (is_on, rating) = (each(true, false), each(1818, 2000))
    _ = switch(mara, "north", "paddle", is_on)
    read_at("20:00", gateway, "main", 6.09)
    set_clock("20:30")
    rerated = North { ..pond, aerators: [("paddle", rating)] }
    for _ in 0..2 { expect set_up_north(mara, rerated).status() == 200 }
    read_at("21:00", gateway, "main", 6.09)
    expect measured(mara)
      == if not is_on { "0.00" } else if rating == 1818 { "0.60" } else { "null" }
  })
}

test "readings from before the first evening are kept, and measured with the probe's next" {
  with_north(pond, 1000, (mara, _) => {
    _ = mara.delete("/pens/north")
    expect set_up_north(mara, pond).status() == 201
    gateway = scenes.with_key(scenes.new_key(mara, "north"))
    read_all(gateway, [("20:00", 8.4), ("21:00", 7.5)])
    _ = record_evening(mara, "north", 1000)
    expect measured(mara) == "null"
    read_at("21:10", gateway, "main", 7.35)
    expect measured(mara) == "0.90"
  })
}

test "no setting changes a measured use, and nor does a power failure" {
  with_north(pond, 1000, (mara, gateway) => {
    read_all(gateway, [("20:00", 8.4), ("21:00", 7.5)])
    _ = mara.put(
      "/pens/north/evening",
      `{"biomass_kg":9,"temperature_c":30,"aerators_on":["paddle"]}`,
    )
    _ = mara.put("/pens/north", `{"volume_m3":5,"stress_line_mg_l":4}`)
    power_loss()
    start([])
    expect measured(mara) == "0.90"
  })
}
