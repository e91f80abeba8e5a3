// Helpers for the tests that run the real server on a simulated network, disk and clock.
import json
import time
import server/scenarios {
  Checkpoint, Reply, TestClient, anonymous, as_user, checkpoint, move_clock, start, wait,
}
import ./main

// A scene begins at 09:00 UTC on 1 March 2027. At this farm in Tasmania that's 20:00, and the sun
// next rises at 19:51 UTC.
pub fn with_server(scene: fn()) {
  settings: List<Text> = [
    "MANAGER_NAME=mara",
    "MANAGER_PASSWORD=mara password",
    "LATITUDE=-42.88",
    "LONGITUDE=147.33",
    "TIME_ZONE=Australia/Hobart",
    "SMTP={scenarios.mail_relay_address("smtp")}",
    "MAIL_FROM=oxygen@farm.example",
    "NIGHT_CREW=ann@farm.example,bo@farm.example",
  ]
  scenarios.run(main.main, settings: settings, scene)
}

// Runs a scene with the manager and a gateway, at a pen called north.
pub fn with_gateway(scene: fn(TestClient, TestClient)) {
  with_server(() => {
    mara = manager()
    set_up_pen(mara, "north")
    scene(mara, with_key(new_key(mara, "north")))
  })
}

// A setup for north, which has 1,000 m³. Each aerator is a name and a rating in g/h. `inflow` is
// JSON, so that a test can send a bad one, and is left out if it's none.
pub data North { line: F64 = 5.0, aerators: List<(Text, Int)> = [], inflow: Text? = none }

pub fn set_up_north(manager: TestClient, setup: North) -> Reply {
  manager.put("/pens/north", setup.body())
}

fn North.body(self) -> Text {
  aerators = @aerators.map(((name, rating)) => {
    json.object().put("name", name).put("oxygen_g_h", rating).finish()
  })

  inflow = @inflow.map(value => ",\"inflow\":{value}") else ""
  """
    \{"volume_m3":1000,"stress_line_mg_l":{@line},"aerators":[{aerators.join(",")}]{inflow}}
    """
}

// Runs a scene from 19:00, at a farm on UTC where the sun next rises at 06:00. Its pen, north, has
// this setup, and an evening at 20 °C that has just been recorded, with every aerator off.
pub fn with_north(setup: North, biomass_kg: Int, scene: fn(TestClient, TestClient)) {
  with_gateway((mara, gateway) => {
    start(["LATITUDE=0", "LONGITUDE=2.25", "TIME_ZONE=UTC"])
    set_clock("19:00")
    expect set_up_north(mara, setup).status() == 200
    _ = record_evening(mara, "north", biomass_kg)
    expect north(mara).text_at("sunrise") == "2027-03-02T06:00:00.000Z"
    scene(mara, gateway)
  })
}

// The same, with a line of 4.75 mg/L and no aerators.
pub fn with_evening_of(biomass_kg: Int, scene: fn(TestClient, TestClient)) {
  with_north(North { line: 4.75 }, biomass_kg, scene)
}

pub fn server_time() -> Moment { Moment.from_ms(checkpoint().at) }

// Sets the clock to a time in UTC, from 18:00 on the scene's first day to 17:59 on its second.
pub fn set_clock(clock_time: Str) {
  date = if clock_time >= "18:00" { "2027-03-01" } else { "2027-03-02" }
  wanted = time.parse("{date}T{clock_time}:00Z") else panic("it's written as HH:MM")
  move_clock(wanted - server_time())
}

// Has one of north's probes take a reading at that time, and lets the server act on it.
pub fn read_at(clock_time: Str, gateway: TestClient, probe: Str, oxygen: F64) {
  set_clock(clock_time)
  expect post_reading(gateway, "north", oxygen, probe).status() == 204
  wait(5s)
}

pub fn north(staff: TestClient) -> Reply { staff.get("/pens/north/forecast") }

// The hour at this path in a forecast, as in "20:05 to 21:00 at 7.32".
pub fn hour(forecast: Reply, path: Str) -> Text {
  (from, until) = (forecast.text_at("{path}.from"), forecast.text_at("{path}.until"))
  "{from[11..16]} to {until[11..16]} at {forecast.json_at("{path}.oxygen_mg_l")}"
}

// North's crossing, or else its status, then its minimum and what its first probe is projected by.
pub fn summary(staff: TestClient) -> Text {
  forecast = north(staff)
  status = forecast.text_at("status")
  headline = if status == "warning" { hour(forecast, "crossing") } else { status }
  basis = forecast.text_at("probes.0.projected_by")
  "{headline}, down to {forecast.json_at("minimum_mg_l")} by {basis}"
}

// Counts the mails whose subject begins this way, once the server has had time to send them. Each
// of the crew has to have had as many.
pub fn count_mails(since: Checkpoint, subject: Str) -> Int {
  wait(5s)
  counts = ["ann", "bo"].map(person => {
    since.outgoing_calls("MAIL {person}@farm.example")
      .count(letter => letter.header("subject").starts_with(subject))
  })

  expect counts[0] == counts[1]
  counts[0]
}

pub fn count_warnings(since: Checkpoint) -> Int { count_mails(since, "Pen north: oxygen below") }

pub fn log_in(name: Str) -> TestClient {
  as_user(name)
    .with_login(anonymous().post("/login", "name={name}&password={name}+password", :form))
}

pub fn manager() -> TestClient { log_in("mara") }

// Sets up a pen of 1,000 m³ with a stress line of 5 mg/L and two aerators, which are off.
pub fn set_up_pen(manager: TestClient, id: Str) {
  reply = manager.put(
    "/pens/{id}",
    """
      \{"volume_m3":1000,"stress_line_mg_l":5,
        "aerators":[\{"name":"paddle","oxygen_g_h":2000},\{"name":"spare","oxygen_g_h":500}]}
      """,
  )
  expect reply.status() == 201
}

// At 20 °C, each tonne of fish in such a pen uses 0.3 mg/L an hour.
pub fn record_evening(staff: TestClient, id: Str, biomass_kg: Int, on: List<Text> = []) -> Reply {
  body = json.object().put("biomass_kg", biomass_kg).put("temperature_c", 20).put("aerators_on", on)
  staff.put("/pens/{id}/evening", body.finish())
}

pub fn switch(staff: TestClient, id: Str, aerator: Str, on: Bool) -> Reply {
  staff.put("/pens/{id}/aerators/{aerator}", json.object().put("on", on).finish())
}

pub fn new_key(manager: TestClient, id: Str) -> Reply {
  manager.post("/pens/{id}/keys", `{"label":"buoy","password":"mara password"}`)
}

pub fn with_key(key: Reply) -> TestClient {
  as_user("gateway").with_header("authorization", "Bearer {key.text_at("key")}")
}

// `probe` and `taken_at` are left out of the request if they're none.
pub fn post_reading(
  gateway: TestClient,
  id: Str,
  oxygen: F64,
  probe: Str? = none,
  taken_at: Str? = none,
) -> Reply {
  var body = json.object().put("oxygen_mg_l", oxygen)
  if probe is some(name) { body = body.put("probe", name) }
  if taken_at is some(date) { body = body.put("taken_at", date) }
  gateway.post("/pens/{id}/readings", body.finish())
}
