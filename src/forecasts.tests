import tasks
import server/scenarios { TestClient, move_clock }
import ./scenes { north, post_reading, record_evening, switch, with_gateway }

with scenarios

test "a pen has no forecast until it has an evening and a reading since the last sunrise" {
  with_gateway((mara, gateway) => {
    expect mara.get("/pens/south/forecast").status() == 404
    expect north(mara).text_at("status") == "no_evening"
    _ = record_evening(mara, "north", 100)
    expect north(mara).text_at("status") == "no_reading"
    expect north(mara).int_at("hours.size") == 0

    _ = post_reading(gateway, "north", 8.0)
    expect north(mara).text_at("status") == "ok" and north(mara).json_at("crossing") == "null"
    move_clock(10h + 50m)
    expect north(mara).text_at("status") == "stale"
    move_clock(1m)
    expect north(mara).text_at("status") == "no_reading"
  })
}

test "a reading just before sunrise is for the night that's ending, and one at sunrise for the next" {
  with_gateway((mara, gateway) => {
    _ = record_evening(mara, "north", 0)
    move_clock(10h + 50m + 58s)
    expect post_reading(gateway, "north", 4.0, taken_at: "2027-03-01T19:50:58Z").status() == 204
    expect north(mara).json_at("hours")
      == `[{"from":"2027-03-01T19:50:00.000Z","until":"2027-03-01T19:51:00.000Z","oxygen_mg_l":4.00}]`
    expect north(mara).text_at("status") == "warning"

    move_clock(2s)
    expect north(mara).text_at("status") == "no_reading"
    expect post_reading(gateway, "north", 4.0, taken_at: "2027-03-01T19:50:59.999Z").status() == 204
    expect north(mara).text_at("status") == "no_reading"

    expect post_reading(gateway, "north", 4.0, taken_at: "2027-03-01T19:51:00Z").status() == 204
    expect north(mara).text_at("crossing.from") == "2027-03-01T19:51:00.000Z"
    expect north(mara).text_at("sunrise") == "2027-03-02T19:52:00.000Z"
  })
}

test "the fish's use is shown once there's an evening, and a probe once it's projected" {
  with_gateway((mara, gateway) => {
    _ = post_reading(gateway, "north", 8.0)
    expect north(mara).json_at("fish_use_mg_l_h") == "null"
      and north(mara).json_at("probes") == "[]"
    _ = record_evening(mara, "north", 2000)
    expect north(mara).json_at("fish_use_mg_l_h") == "0.60"
      and north(mara).int_at("probes.size") == 1
    move_clock(11h)
    expect north(mara).json_at("fish_use_mg_l_h") == "0.60"
      and north(mara).json_at("probes") == "[]"
  })
}

test "a forecast runs to sunrise, and reports the first hour below the line" {
  with_gateway((mara, gateway) => {
    _ = record_evening(mara, "north", 2000)
    _ = post_reading(gateway, "north", 8.0)
    forecast = north(mara)
    expect forecast.text_at("status") == "warning"
    expect forecast.text_at("sunrise") == "2027-03-01T19:51:00.000Z"
    expect forecast.json_at("saturation_mg_l") == "9.09"
      and forecast.json_at("minimum_mg_l") == "1.49"
    expect forecast.int_at("hours.size") == 11
    expect forecast.text_at("hours.10.until") == forecast.text_at("sunrise")
    expect forecast.json_at("crossing")
      == `{"from":"2027-03-01T14:00:00.000Z","until":"2027-03-01T15:00:00.000Z","oxygen_mg_l":4.40}`
    expect mara.get("/forecasts").json_at("forecasts.0") == forecast.body
  })
}

test "an aerator clears a warning if it's started in time, and not if it's started too late" {
  with_gateway((mara, gateway) => {
    _ = record_evening(mara, "north", 2000)
    _ = post_reading(gateway, "north", 8.0)
    _ = switch(mara, "north", "paddle", true)
    expect north(mara).text_at("status") == "ok"

    _ = switch(mara, "north", "paddle", false)
    move_clock(6h)
    _ = switch(mara, "north", "paddle", true)
    expect north(mara).text_at("status") == "warning"
    expect north(mara).json_at("minimum_mg_l") == "4.40"
  })
}

test "a probe in good water doesn't hide one in bad water, even if that one falls silent" {
  with_gateway((mara, gateway) => {
    _ = record_evening(mara, "north", 0)
    _ = gateway.post("/pens/north/readings", `{"probe":"bottom","oxygen_mg_l":4.5}`)
    move_clock(59m)
    _ = post_reading(gateway, "north", 8.0)
    expect north(mara).json_at("minimum_mg_l") == "4.50"

    move_clock(2m)
    _ = post_reading(gateway, "north", 8.0)
    expect north(mara).json_at("minimum_mg_l") == "4.50"
  })
}

fn minimum(staff: TestClient) -> Text { north(staff).json_at("minimum_mg_l") }

test "each kind of change shows at once in a forecast that has been cached" {
  with_gateway((mara, gateway) => {
    _ = record_evening(mara, "north", 2000)
    _ = post_reading(gateway, "north", 8.0)
    expect minimum(mara) == "1.49" and minimum(mara) == "1.49"

    _ = post_reading(gateway, "north", 7.0)
    expect minimum(mara) == "0.49"
    _ = record_evening(mara, "north", 1000)
    expect minimum(mara) == "3.74"
    _ = switch(mara, "north", "paddle", true)
    expect minimum(mara) == "7.00"
    _ = mara.put("/pens/north", `{"volume_m3":2000,"stress_line_mg_l":5}`)
    expect minimum(mara) == "5.37"
  })
}

test "a forecast that's worked out while a reading is saved doesn't outlast it" {
  with_gateway((mara, gateway) => {
    _ = record_evening(mara, "north", 0)
    _ = post_reading(gateway, "north", 8.0)
    simulate(only: [], () => {
      _ = tasks.map_index(4, i => {
        if i > 0 { return north(mara).status() }
        status = post_reading(gateway, "north", 4.0).status()
        expect minimum(mara) == "4.00"
        status
      })
    })

    expect minimum(mara) == "4.00"
  })
}
