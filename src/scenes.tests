// Helpers for the tests that run the real server on a simulated network, disk and clock.
import json
import server/scenarios { Reply, TestClient, anonymous, as_user }
import ./main

// A scene begins at 09:00 UTC on 1 March 2027. At this farm in Tasmania that's 20:00, and the sun
// next rises at 19:51 UTC.
pub fn with_server(scene: fn()) {
  settings: List<Text> = [
    "MANAGER_NAME=mara",
    "MANAGER_PASSWORD=mara password",
    "LATITUDE=-42.88",
    "LONGITUDE=147.33",
    "TIME_ZONE=Australia/Hobart",
    "SMTP={scenarios.mail_relay_address("smtp")}",
    "MAIL_FROM=oxygen@farm.example",
    "NIGHT_CREW=ann@farm.example,bo@farm.example",
  ]
  scenarios.run(main.main, settings: settings, scene)
}

// Runs a scene with the manager and a gateway, at a pen called north.
pub fn with_gateway(scene: fn(TestClient, TestClient)) {
  with_server(() => {
    mara = manager()
    set_up_pen(mara, "north")
    scene(mara, with_key(new_key(mara, "north")))
  })
}

pub fn log_in(name: Str) -> TestClient {
  as_user(name)
    .with_login(anonymous().post("/login", "name={name}&password={name}+password", :form))
}

pub fn manager() -> TestClient { log_in("mara") }

// Sets up a pen of 1,000 m³ with a stress line of 5 mg/L and two aerators, which are off.
pub fn set_up_pen(manager: TestClient, id: Str) {
  reply = manager.put(
    "/pens/{id}",
    """
      \{"volume_m3":1000,"stress_line_mg_l":5,
        "aerators":[\{"name":"paddle","oxygen_g_h":2000},\{"name":"spare","oxygen_g_h":500}]}
      """,
  )
  expect reply.status() == 201
}

// At 20 °C, each tonne of fish in such a pen uses 0.3 mg/L an hour.
pub fn record_evening(staff: TestClient, id: Str, biomass_kg: Int, on: List<Text> = []) -> Reply {
  body = json.object().put("biomass_kg", biomass_kg).put("temperature_c", 20).put("aerators_on", on)
  staff.put("/pens/{id}/evening", body.finish())
}

pub fn switch(staff: TestClient, id: Str, aerator: Str, on: Bool) -> Reply {
  staff.put("/pens/{id}/aerators/{aerator}", json.object().put("on", on).finish())
}

pub fn new_key(manager: TestClient, id: Str) -> Reply {
  manager.post("/pens/{id}/keys", `{"label":"buoy","password":"mara password"}`)
}

pub fn with_key(key: Reply) -> TestClient {
  as_user("gateway").with_header("authorization", "Bearer {key.text_at("key")}")
}

pub fn post_reading(gateway: TestClient, id: Str, oxygen: F64) -> Reply {
  gateway.post("/pens/{id}/readings", json.object().put("oxygen_mg_l", oxygen).finish())
}
