// What the probes measure, on the real server. The pen has 1,000 m³, a line of 3 and a paddle of
// 1,818 g/h. Its fish use 0.3 mg/L an hour, and the sun rises at 06:00.
import json
import server/scenarios { TestClient, power_loss, start }
import ./scenes { north, read_at, record_evening, set_clock, switch }

with scenarios

fn with_pond(scene: fn(TestClient, TestClient)) {
  scenes.with_evening_of(1000, (mara, gateway) => {
    set_up_pond(mara, 1818)
    scene(mara, gateway)
  })
}

fn set_up_pond(manager: TestClient, rating: Int) {
  body = """
    \{"volume_m3":1000,"stress_line_mg_l":3,"aerators":[\{"name":"paddle","oxygen_g_h":{rating}}]}
    """
  expect manager.put("/pens/north", body).status() is 200 | 201
}

fn read_all(gateway: TestClient, readings: [(Str, F64)]) {
  for (clock_time, oxygen) in readings { read_at(clock_time, gateway, "main", oxygen) }
}

fn post_late(gateway: TestClient, taken_at: Str, oxygen: F64) {
  body = json.object().put("oxygen_mg_l", oxygen).put("taken_at", taken_at)
  expect gateway.post("/pens/north/readings", body.finish()).status() == 204
}

fn measured(staff: TestClient) -> Text { north(staff).json_at("probes.0.measured_use_mg_l_h") }

test "only a quarter hour's last reading is kept, and the higher of two middle rates is taken" {
  with_pond((mara, gateway) => {
    read_all(gateway, [("20:00", 8.0), ("20:10", 8.4), ("20:40", 8.4), ("21:40", 7.5)])
    expect measured(mara) == "0.90"
  })
}

test "an older reading that arrives late isn't kept" {
  with_pond((mara, gateway) => {
    read_at("21:00", gateway, "main", 7.5)
    post_late(gateway, "2027-03-01T20:00:00Z", 8.4)
    read_at("21:15", gateway, "main", 7.3)
    expect measured(mara) == "null"
  })
}

test "a reading that arrives after an aerator has started is from before the change" {
  with_pond((mara, gateway) => {
    set_clock("20:01")
    _ = switch(mara, "north", "paddle", true)
    is_same_minute = each(true, false)
    post_late(gateway, "2027-03-01T20:{if is_same_minute { "01:00" } else { "00:59" }}Z", 6.09)
    read_at("21:00", gateway, "main", 6.09)
    expect measured(mara) == if is_same_minute { "0.60" } else { "null" }
  })
}

test "setting a pen up again only stops a rate if a running aerator's rating changes" {
  with_pond((mara, gateway) => {
    (is_on, rating) = (each(true, false), each(1818, 2000))
    _ = switch(mara, "north", "paddle", is_on)
    read_at("20:00", gateway, "main", 6.09)
    set_clock("20:30")
    set_up_pond(mara, rating)
    set_up_pond(mara, rating)
    read_at("21:00", gateway, "main", 6.09)
    expect measured(mara)
      == if not is_on { "0.00" } else if rating == 1818 { "0.60" } else { "null" }
  })
}

test "readings from before the first evening are kept, and measured with the probe's next" {
  with_pond((mara, _) => {
    _ = mara.delete("/pens/north")
    set_up_pond(mara, 1818)
    gateway = scenes.with_key(scenes.new_key(mara, "north"))
    read_all(gateway, [("20:00", 8.4), ("21:00", 7.5)])
    _ = record_evening(mara, "north", 1000)
    expect measured(mara) == "null"
    read_at("21:10", gateway, "main", 7.35)
    expect measured(mara) == "0.90"
  })
}

test "no setting changes a measured use, and nor does a power failure" {
  with_pond((mara, gateway) => {
    read_all(gateway, [("20:00", 8.4), ("21:00", 7.5)])
    _ = mara.put(
      "/pens/north/evening",
      `{"biomass_kg":9,"temperature_c":30,"aerators_on":["paddle"]}`,
    )
    _ = mara.put("/pens/north", `{"volume_m3":5,"stress_line_mg_l":4}`)
    power_loss()
    start([])
    expect measured(mara) == "0.90"
  })
}

test "measuring goes on after the clock is set back to before an aerator was started" {
  with_pond((mara, gateway) => {
    set_clock("02:00")
    _ = switch(mara, "north", "paddle", true)
    read_all(gateway, [("02:00", 7.09), ("03:00", 7.09), ("20:00", 6.09)])
    expect measured(mara) == "0.40"
    read_at("21:00", gateway, "main", 6.09)
    expect measured(mara) == "0.60"
  })
}
