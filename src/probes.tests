// A pen with several probes, on the real server. Its fish use 0.3 mg/L an hour.
import tasks
import server/scenarios { TestClient, checkpoint, last_as_reply }
import ./scenes {
  North, count_mails, count_warnings, hour, north, read_at, summary, with_evening_of, with_north,
}

with scenarios

test "a lower reading from one probe doesn't clear another's warning" {
  with_evening_of(1000, (mara, gateway) => {
    read_at("20:05", gateway, "bottom", 7.6)
    forecast = north(mara)
    expect forecast.text_at("status") == "warning" and forecast.json_at("minimum_mg_l") == "4.62"
    expect hour(forecast, "hours.0") == "20:05 to 21:00 at 7.32"
    expect hour(forecast, "crossing") == "05:00 to 06:00 at 4.62"

    for oxygen in [7.61, 7.59] {
      read_at("21:00", gateway, "top", oxygen)
      expect north(mara).body.cut_text(`"probes"`).0 == forecast.body.cut_text(`"probes"`).0
    }
  })
}

test "a forecast lists the readings that it projects, in order of name" {
  with_evening_of(1000, (mara, gateway) => {
    read_at("05:00", gateway, "dead", 7.0)
    read_at("07:00", gateway, "top", 12.0)
    read_at("07:30", gateway, "bottom", 7.6)
    (forecast, pen) = (north(mara), mara.get("/pens/north"))
    expect forecast.int_at("probes.size") == 2
    expect forecast.text_at("probes.0.probe") == "bottom"
    expect forecast.text_at("probes.1.probe") == "top"
    expect forecast.json_at("probes.1.oxygen_mg_l") == "12.00"
    expect forecast.text_at("probes.1.taken_at") == pen.text_at("readings.1.taken_at")
  })
}

test "a warning's mail and the board give each reading, with its probe and time" {
  with_evening_of(1000, (mara, gateway) => {
    read_at("20:05", gateway, "bottom", 7.6)
    since = checkpoint()
    read_at("21:00", gateway, "top", 4.0)
    for shown in [last_as_reply(since.outgoing_calls("MAIL")), mara.get("/board")] {
      expect shown.contains("7.60 mg/L from bottom at 20:05 UTC")
      expect shown.contains("4.00 mg/L from top at 21:00 UTC")
    }
  })
}

test "each hour has the lowest of the probes' projections, however far apart their readings are" {
  with_evening_of(1000, (mara, gateway) => {
    read_at("20:05", gateway, "bottom", 7.6)
    since = checkpoint()
    read_at("21:30", gateway, "top", 4.0)
    forecast = north(mara)
    expect hour(forecast, "hours.0") == "20:05 to 21:00 at 7.32"
    expect hour(forecast, "hours.1") == "21:00 to 22:00 at 3.85"
    expect hour(forecast, "hours.2") == "22:00 to 23:00 at 3.55"
    expect hour(forecast, "crossing") == hour(forecast, "hours.1")
    expect forecast.json_at("minimum_mg_l") == "1.45"

    letter = last_as_reply(since.outgoing_calls("MAIL"))
    expect letter.contains("7.60 mg/L from bottom at 20:05 UTC")
    expect letter.contains("4.00 mg/L from top at 21:30 UTC")
  })
}

// Each probe's name, what it's projected by, and its measured use.
fn probes(staff: TestClient) -> List<Text> {
  forecast = north(staff)
  List.filled_by(forecast.int_at("probes.size"), i => {
    probe = forecast.text_at("probes.{i}.probe")
    basis = forecast.text_at("probes.{i}.projected_by")
    "{probe} by {basis}, {forecast.json_at("probes.{i}.measured_use_mg_l_h")}"
  })
}

test "each reading is shown with its own basis, whatever order the probes are listed in" {
  with_north(North { aerators: [("paddle", 10_000)] }, 1000, (mara, gateway) => {
    _ = scenes.switch(mara, "north", "paddle", true)
    since = checkpoint()
    read_at("20:00", gateway, "top", 8.0)
    read_at("20:00", gateway, "deep", 7.0)
    read_at("21:00", gateway, "top", 8.0)
    read_at("21:00", gateway, "mid", 8.5)
    read_at("21:00", gateway, "deep", 5.9)
    expect hour(north(mara), "crossing") == "21:00 to 22:00 at 4.80"
    expect probes(mara) == ["deep by fall, 4.00", "mid by fish, null", "top by measured, 1.20"]

    text = """
      Pen north is projected to be below its stress line of 5.00 mg/L
      between 21:00 UTC and 22:00 UTC.

      Reading: 8.00 mg/L from top at 21:00 UTC, projected by its measured use of 1.20 mg/L an hour (the fish alone use 0.30)
      Reading: 8.50 mg/L from mid at 21:00 UTC
      Reading: 5.90 mg/L from deep at 21:00 UTC, projected by its fall of 1.10 mg/L an hour. Check the aerators and any inflow.
      Lowest before sunrise: 0.00 mg/L
      Sunrise: 06:00 UTC

      The pen has no more aerators to start.
      """
    expect count_mails(since, "") == 1
    for letter in since.outgoing_calls("MAIL") { expect letter.body.lines() == text.lines() }

    _ = mara.delete("/pens/north/probes/deep")
    expect summary(mara) == "ok, down to 7.97 by fish"
    expect probes(mara) == ["mid by fish, null", "top by measured, 1.20"]
  })
}

test "a low probe that has died counts until staff remove it, and the crew is told hourly" {
  with_evening_of(1000, (mara, gateway) => {
    since = checkpoint()
    read_at("20:00", gateway, "bottom", 3.0)
    expect count_warnings(since) == 1
    read_at("21:01", gateway, "top", 8.0)
    forecast = north(mara)
    expect forecast.text_at("status") == "warning" and forecast.json_at("minimum_mg_l") == "0.00"
    expect hour(forecast, "crossing") == "20:00 to 21:00 at 2.70"
    expect count_warnings(since) == 2

    expect gateway.delete("/pens/north/probes/bottom").status() == 401
    expect mara.delete("/pens/south/probes/bottom").status() == 404
    expect mara.delete("/pens/north/probes/bottom").status() == 204
    expect north(mara).text_at("status") == "ok" and north(mara).json_at("minimum_mg_l") == "5.30"
    expect hour(north(mara), "hours.0").starts_with("21:01")
    expect mara.delete("/pens/north/probes/bottom").status() == 404

    read_at("21:30", gateway, "bottom", 3.0)
    expect north(mara).text_at("status") == "warning"
    expect count_warnings(since) == 3
  })
}

test "removing one probe while another posts loses neither change" {
  with_evening_of(1000, (mara, gateway) => {
    read_at("20:00", gateway, "bottom", 3.0)
    _ = simulate(
      only: [],
      () => tasks.all(
        () => mara.delete("/pens/north/probes/bottom"),
        () => scenes.post_reading(gateway, "north", 8.0),
      ),
    )

    pen = mara.get("/pens/north")
    expect pen.int_at("readings.size") == 1 and pen.text_at("readings.0.probe") == "main"
  })
}
