import tasks
import server/scenarios { Reply, TestClient, anonymous, checkpoint, move_clock, power_loss, start }
import ./scenes { new_key, post_reading, server_time, set_up_pen, with_gateway, with_key }

with scenarios

test "a key posts its own pen's readings, and does nothing else" {
  with_gateway((mara, gateway) => {
    set_up_pen(mara, "south")
    expect post_reading(gateway, "north", 7.8349999).status() == 204
    expect mara.get("/pens/north").json_at("readings.0.oxygen_mg_l") == "7.83"

    refusal = post_reading(gateway, "south", 7.0)
    expect refusal.status() == 403 and refusal.text_at("error") == "wrong_pen"
    expect gateway.get("/pens/north").status() == 401
    expect scenes.switch(gateway, "north", "paddle", true).status() == 401
    expect post_reading(mara, "north", 7.0).status() == 401
    expect post_reading(anonymous(), "north", 7.0).status() == 401
    expect mara.get("/pens/south").int_at("readings.size") == 0
  })
}

test "a key needs a pen and the password, and ends when it's revoked or its pen is removed" {
  with_gateway((mara, gateway) => {
    expect new_key(mara, "south").status() == 404
    expect mara.post("/pens/north/keys", `{"label":"a","password":"a guess"}`).status() == 403

    second = new_key(mara, "north")
    expect mara.get("/pens/north/keys").int_at("keys.size") == 2
    expect not mara.get("/pens/north/keys").contains(second.text_at("key"))
    expect mara.delete("/pens/north/keys/{second.text_at("id")}").status() == 204
    expect post_reading(with_key(second), "north", 7.0).status() == 401
    expect post_reading(gateway, "north", 7.0).status() == 204

    _ = mara.delete("/pens/north")
    set_up_pen(mara, "north")
    expect post_reading(gateway, "north", 7.0).status() == 401
  })
}

test "an impossible reading is refused, and one from a clock that's a little fast counts as now" {
  with_gateway((mara, gateway) => {
    for oxygen in [-0.01, 50.01, 1e300] {
      expect post_reading(gateway, "north", oxygen).status() == 400
    }

    for time in ["2027-03-01T09:06:00Z", "9999-01-01T00:00:00Z", "1969-01-01T00:00:00Z"] {
      expect post_reading(gateway, "north", 7.0, taken_at: time).status() == 400
    }

    expect post_reading(gateway, "north", 7.0, taken_at: "2027-03-01T09:04:00Z").status() == 204
    expect mara.get("/pens/north").text_at("readings.0.taken_at").starts_with("2027-03-01T09:00")
  })
}

test "a reading may be dated from two days ago to five minutes ahead, and not a second further" {
  with_gateway((mara, gateway) => {
    too_old = post_reading(gateway, "north", 7.0, taken_at: "{server_time() - 48h - 1s}")
    expect too_old.status() == 400 and too_old.contains("too_old")
    too_new = post_reading(gateway, "north", 7.0, taken_at: "{server_time() + 5m + 1s}")
    expect too_new.status() == 400 and too_new.contains("in_future")
    expect mara.get("/pens/north").int_at("readings.size") == 0

    expect post_reading(gateway, "north", 7.0, taken_at: "{server_time() - 48h + 1s}").status()
      == 204
    expect mara.get("/pens/north").text_at("readings.0.taken_at").starts_with("2027-02-27T09:00:01")
    expect post_reading(gateway, "north", 7.0, taken_at: "{server_time() + 5m}").status() == 204
    expect mara.get("/pens/north").text_at("readings.0.taken_at").starts_with("2027-03-01T09:00:00")
  })
}

test "an older reading that arrives late is accepted, and changes nothing" {
  with_gateway((mara, gateway) => {
    _ = post_reading(gateway, "north", 8.0)
    before = mara.get("/pens/north").body
    expect post_reading(gateway, "north", 7.0, taken_at: "{server_time() - 1s}").status() == 204
    expect mara.get("/pens/north").body == before
  })
}

test "an older reading that arrives late changes nothing, even if its gateway's clock is fast" {
  with_gateway((mara, gateway) => {
    _ = post_reading(gateway, "north", 4.0, taken_at: "2027-03-01T09:04:00Z")
    move_clock(each(1s, 3m))
    expect post_reading(gateway, "north", 8.0, taken_at: "2027-03-01T09:02:00Z").status() == 204
    expect mara.get("/pens/north").json_at("readings.0.oxygen_mg_l") == "4.00"
  })
}

// A reading's date is in minutes after the first arrives, so it may be ahead of the server's clock.
type Dated = Int where -3 <= it <= 5
type Few = Int where 0 <= it <= 3
data Arrival { dated: Dated, oxygen: Few, pause: Few }
type Arrivals = List<Arrival> where it.size <= 8

test "however a probe's readings arrive, the one that it dated last is kept" (arrivals: Arrivals) {
  latest = arrivals.min_by(sent => (-sent.dated, sent.oxygen)) else return
  with_gateway((mara, gateway) => {
    first = server_time()
    for sent in arrivals {
      taken_at = "{first + 1m * sent.dated}"
      expect post_reading(gateway, "north", F64(sent.oxygen), taken_at: taken_at).status() == 204
      move_clock(1m * sent.pause)
    }

    expect mara.get("/pens/north").json_at("readings.0.oxygen_mg_l") == "{latest.oxygen}.00"
  })
}

fn post_from(gateway: TestClient, probe: Int) -> Int {
  post_reading(gateway, "north", 7.0, probe: "p{probe}").status()
}

test "probes that post at once are all saved, up to the limit" {
  with_gateway((mara, gateway) => {
    statuses = tasks.map_index(33, i => post_from(gateway, i))
    expect statuses.count(status => status == 204) == 32 and statuses.has(409)

    power_loss()
    start([])
    expect mara.get("/pens/north").int_at("readings.size") == 32
  })
}

test "a new probe takes the place of the one that's been silent longest, if that's since sunrise" {
  with_gateway((mara, gateway) => {
    for probe in 0..32 {
      expect post_from(gateway, probe) == 204
      move_clock(1m)
    }

    move_clock(10h + 18m)
    expect post_from(gateway, 32) == 409
    move_clock(1m)
    expect post_from(gateway, 0) == 204 and post_from(gateway, 32) == 204
    pen = mara.get("/pens/north")
    expect pen.int_at("readings.size") == 32 and pen.contains(`"p0"`) and not pen.contains(`"p1"`)

    for probe in 33..63 { expect post_from(gateway, probe) == 204 }
    expect post_from(gateway, 63) == 409
  })
}
