// Pens that water flows through, on the real server. The pen has 1,000 m³, a line of 5 and a paddle
// of 3,000 g/h. Its fish use 3 mg/L an hour, and the sun rises at 06:00.
import server/scenarios { TestClient, checkpoint, last_as_reply, power_loss, start }
import ./scenes {
  North, count_mails, north, read_at, record_evening, set_clock, set_up_north, summary, switch,
  with_north,
}

with scenarios

fn flow(m3_h: Int, oxygen: Str) -> Text { "\{\"m3_h\":{m3_h},\"oxygen_mg_l\":{oxygen}}" }

fn fed_by(inflow: Str?) -> North { North { aerators: [("paddle", 3000)], inflow } }

test "each reply with a pen's settings gives its inflow, which stands until a setup has none" {
  with_north(fed_by(none), 10_000, (mara, _) => {
    expect mara.get("/pens/north").json_at("inflow") == "null"
    inflow = each(flow(1, "0.00"), flow(100_000_000, "20.00"))
    expect set_up_north(mara, fed_by(inflow)).json_at("inflow") == inflow
    expect record_evening(mara, "north", 5).json_at("inflow") == inflow
    expect switch(mara, "north", "paddle", true).json_at("inflow") == inflow

    power_loss()
    start([])
    expect mara.get("/pens/north").json_at("inflow") == inflow
    expect mara.get("/pens").json_at("pens.0.inflow") == inflow
    expect set_up_north(mara, fed_by(none)).json_at("inflow") == "null"
  })
}

test "an inflow's oxygen is read as the stress line is, with or without quotes and a last zero" {
  with_north(fed_by(none), 10_000, (mara, _) => {
    expect set_up_north(mara, fed_by(flow(700, each(`"8.8"`, "8.800")))).json_at("inflow")
      == flow(700, "8.80")
  })
}

test "an inflow that's incomplete or out of range is refused, and null removes one" {
  with_north(fed_by(flow(700, "8.8")), 10_000, (mara, _) => {
    before = mara.get("/pens/north").body
    refused: List<Text> = [
      `{}`,
      `{"m3_h":700}`,
      `{"oxygen_mg_l":8}`,
      `{"m3_h":0,"oxygen_mg_l":8}`,
      `{"m3_h":100000001,"oxygen_mg_l":8}`,
      `{"m3_h":700.5,"oxygen_mg_l":8}`,
      `{"m3_h":700,"oxygen_mg_l":-0.01}`,
      `{"m3_h":700,"oxygen_mg_l":20.01}`,
      `{"m3_h":700,"oxygen_mg_l":8.123}`,
      `{"m3_h":700,"oxygen_mg_l":null}`,
      `{"m3_h":"700","oxygen_mg_l":8}`,
      `{"m3_h":700,"oxygen_mg_l":"high"}`,
      `{"m3_h":700,"oxygen_mg_l":8,"tide":1}`,
      `[700,8]`,
      `700`,
    ]
    for inflow in refused {
      expect set_up_north(mara, fed_by(inflow)).status() == 400
      expect mara.get("/pens/north").body == before
    }

    expect set_up_north(mara, fed_by("null")).status() == 200
    expect mara.get("/pens/north").json_at("inflow") == "null"
  })
}

fn levels(staff: TestClient) -> List<Text> {
  forecast = north(staff)
  List.filled_by(forecast.int_at("hours.size"), i => forecast.json_at("hours.{i}.oxygen_mg_l"))
}

test "an inflow counts from the reading, whenever it was set, and until it's removed" {
  with_north(fed_by(none), 10_000, (mara, gateway) => {
    read_at("20:00", gateway, "main", 8.4)
    expect summary(mara) == "21:00 to 22:00 at 2.40, down to 0.00 by fish"

    set_clock("20:05")
    _ = set_up_north(mara, fed_by(flow(1800, "8.8")))
    expect summary(mara) == "ok, down to 7.08 by fish" and levels(mara)[0] == "7.30"
    start([])
    expect summary(mara) == "ok, down to 7.08 by fish" and levels(mara)[0] == "7.30"

    _ = set_up_north(mara, fed_by(none))
    expect summary(mara) == "21:00 to 22:00 at 2.40, down to 0.00 by fish"
  })
}

test "a weak inflow still brings a warning, which an aerator clears" {
  with_north(fed_by(flow(700, "8.8")), 10_000, (mara, gateway) => {
    since = checkpoint()
    read_at("20:00", gateway, "main", 8.4)
    expect summary(mara) == "22:00 to 23:00 at 4.95, down to 4.46 by fish"
      and count_mails(since, "Pen north") == 1
    _ = switch(mara, "north", "paddle", true)
    expect summary(mara) == "ok, down to 5.94 by fish"
  })
}

test "poor water lowers a pen that has no fish" {
  with_north(fed_by(flow(400, "2")), 10_000, (mara, gateway) => {
    _ = record_evening(mara, "north", 0)
    read_at("20:00", gateway, "main", 8.4)
    expect summary(mara) == "21:00 to 22:00 at 4.88, down to 2.11 by fish"
  })
}

test "a reading below the line is warned about, however fast the inflow brings it up" {
  with_north(fed_by(flow(1800, "8.8")), 10_000, (mara, gateway) => {
    read_at("20:00", gateway, "main", 4.5)
    expect summary(mara) == "20:00 to 21:00 at 4.50, down to 4.50 by fish"
      and levels(mara)[1] == "6.64"
  })
}

test "the largest flow holds the pen at its own level, less a minute of the fish's use" {
  with_north(fed_by(flow(100_000_000, "7")), 10_000, (mara, gateway) => {
    _ = record_evening(mara, "north", 1000)
    read_at("20:00", gateway, "main", 8.4)
    expect summary(mara) == "ok, down to 6.99 by fish"
      and levels(mara) == List.filled(10, Text("6.99"))
    _ = set_up_north(mara, fed_by(flow(100_000_000, "0")))
    expect levels(mara) == List.filled(10, Text("0.00"))
  })
}

// Its fish use 2.87 mg/L an hour, which the current makes up for.
fn with_cage(scene: fn(TestClient, TestClient)) {
  with_north(fed_by(none), 10_000, (mara, gateway) => {
    _ = mara.put(
      "/pens/north",
      `{"volume_m3":30000,"stress_line_mg_l":6,"inflow":{"m3_h":90000,"oxygen_mg_l":9.4}}`,
    )
    _ = mara.put("/pens/north/evening", `{"biomass_kg":500000,"temperature_c":12,"aerators_on":[]}`)
    scene(mara, gateway)
  })
}

test "a cage that the current keeps fresh is ok all night, and the crew gets no mail" {
  with_cage((mara, gateway) => {
    since = checkpoint()
    for i in 20..=29 {
      read_at("{(i % 24).zero_pad(2)}:00", gateway, "main", 8.4)
      expect summary(mara) == "ok, down to 8.39 by fish"
    }

    expect count_mails(since, "Pen north") == 0
  })
}

fn read_falling(gateway: TestClient) {
  for (clock_time, oxygen) in [("20:00", 8.4), ("21:00", 7.8), ("22:00", 7.2)] {
    read_at(clock_time, gateway, "main", oxygen)
  }
}

test "a cage whose readings fall is warned about, though its inflow should have held it up" {
  with_cage((mara, gateway) => {
    since = checkpoint()
    read_falling(gateway)
    expect summary(mara) == "00:00 to 01:00 at 5.40, down to 2.40 by measured"
      and count_mails(since, "Pen north") == 1
  })
}

test "a new inflow changes no measured use, and an aerator acts on the fall without hiding it" {
  with_north(fed_by(none), 10_000, (mara, gateway) => {
    read_falling(gateway)
    _ = set_up_north(mara, fed_by(flow(1800, "8.8")))
    expect north(mara).json_at("probes.0.measured_use_mg_l_h") == "0.60"
    expect summary(mara) == "01:00 to 02:00 at 4.80, down to 2.40 by measured"

    set_clock("00:00")
    _ = switch(mara, "north", "paddle", true)
    expect summary(mara) == "ok, down to 6.00 by measured"
  })
}

test "a reading is said to be projected by its measured use only where that makes it lower" {
  with_north(fed_by(flow(1800, "8.8")), 10_000, (mara, gateway) => {
    since = checkpoint()
    for probe in ["fast", "slow"] { read_at("20:00", gateway, probe, 8.4) }
    read_at("21:00", gateway, "slow", 8.35)
    read_at("21:00", gateway, "fast", 7.8)
    expect north(mara).text_at("probes.0.projected_by") == "measured"
    expect north(mara).text_at("probes.1.projected_by") == "fish"
    for shown in [last_as_reply(since.outgoing_calls("MAIL")), mara.get("/board")] {
      expect shown.contains("from fast at 21:00 UTC, projected by its measured use of 0.60 mg/L")
      expect shown.body.count("measured use") == 1
    }
  })
}

test "the board gives a pen's inflow, with or without a forecast, and across a restart" {
  with_north(fed_by(flow(1800, "8.8")), 10_000, (mara, gateway) => {
    shown = "<p>Inflow: 1,800 cubic meters an hour, with 8.80 mg/L of oxygen</p>"
    expect mara.get("/board").contains(shown)
    read_at("20:00", gateway, "main", 8.4)
    start([])
    expect mara.get("/board").contains(shown) and mara.get("/board").contains("Safe until sunrise")

    _ = set_up_north(mara, fed_by(flow(1, "0")))
    expect mara.get("/board").contains("Inflow: 1 cubic meter an hour, with 0.00 mg/L of oxygen")
    _ = set_up_north(mara, fed_by(none))
    expect not mara.get("/board").contains("Inflow")
  })
}

test "a warning's mail has a line for the inflow, if there is one" {
  has_inflow = each(true, false)
  setup = if has_inflow { fed_by(flow(700, "8.8")) } else { fed_by(none) }
  with_north(setup, 10_000, (_, gateway) => {
    since = checkpoint()
    read_at("20:00", gateway, "main", 8.4)
    lines = last_as_reply(since.outgoing_calls("MAIL")).body.lines()
    reading = lines.find("Reading: 8.40 mg/L from main at 20:00 UTC") else panic("it's given")
    if has_inflow {
      expect lines[reading + 1] == "Inflow: 700 cubic meters an hour, with 8.80 mg/L of oxygen"
      expect lines[reading + 2] == "Lowest before sunrise: 4.46 mg/L"
    } else {
      expect lines[reading + 1] == "Lowest before sunrise: 0.00 mg/L"
    }
  })
}
