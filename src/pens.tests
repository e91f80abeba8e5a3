import tasks
import server/scenarios { anonymous, kill, start, wait }
import ./scenes { manager, set_up_pen, with_server }

with scenarios

const setup = `{"volume_m3":1000,"stress_line_mg_l":5}`

test "the manager sets up a pen, which survives a crash" {
  with_server(() => {
    mara = manager()
    expect anonymous().put("/pens/north", setup).status() == 401
    expect mara.put("/pens/north", setup).status() == 201

    kill()
    start([])
    expect mara.put("/pens/north", setup).status() == 200
  })
}

test "a setup that's out of range is refused" {
  with_server(() => {
    mara = manager()
    expect mara.put("/pens/North", setup).status() == 404
    expect mara.put("/pens/north", setup.replace("1000", "0")).status() == 400
    expect mara.put("/pens/north", setup.replace("5", "0")).status() == 400
    expect mara.put("/pens/north", `{"volume_m3":1000}`).status() == 400
    twice = `,"aerators":[{"name":"a","oxygen_g_h":1},{"name":"a","oxygen_g_h":1}]}`
    expect mara.put("/pens/north", setup.replace("}", twice)).status() == 400
  })
}

test "an evening turns on just the aerators that it names" {
  with_server(() => {
    mara = manager()
    expect scenes.record_evening(mara, "north", 1000).status() == 404
    set_up_pen(mara, "north")
    misspelled = scenes.record_evening(mara, "north", 1000, ["padle"])
    expect misspelled.status() == 400 and misspelled.text_at("error") == "unknown_aerator"
    expect scenes.record_evening(mara, "north", -1).status() == 400
    expect mara.get("/pens/north").json_at("evening") == "null"

    _ = scenes.record_evening(mara, "north", 1000, ["paddle", "spare"])
    wait(5m)
    _ = scenes.record_evening(mara, "north", 1200, ["paddle"])
    pen = mara.get("/pens/north")
    expect pen.int_at("evening.biomass_kg") == 1200
    expect pen.text_at("aerators.0.on_since") == "2027-03-01T09:00:00.000Z"
    expect pen.json_at("aerators.1.on_since") == "null"
  })
}

test "a new setup keeps the evening, and the state of each aerator that keeps its name" {
  with_server(() => {
    mara = manager()
    set_up_pen(mara, "north")
    _ = scenes.record_evening(mara, "north", 1000, ["paddle", "spare"])
    aerators = `,"aerators":[{"name":"new","oxygen_g_h":1},{"name":"paddle","oxygen_g_h":9}]}`
    pen = mara.put("/pens/north", setup.replace("}", aerators))
    expect pen.int_at("evening.biomass_kg") == 1000 and pen.int_at("aerators.size") == 2
    expect pen.json_at("aerators.0.on_since") == "null"
    expect pen.text_at("aerators.1.on_since") == "2027-03-01T09:00:00.000Z"
  })
}

test "when two aerators are switched on at once, both are on" {
  with_server(() => {
    mara = manager()
    set_up_pen(mara, "north")
    expect scenes.switch(mara, "north", "missing", true).status() == 404
    names = ["paddle", "spare"]
    _ = simulate(
      only: [],
      () => tasks.map_index(2, i => scenes.switch(mara, "north", names[i], true)),
    )
    expect not mara.get("/pens/north").contains(`"on_since":null`)
  })
}

test "a removed pen is gone" {
  with_server(() => {
    mara = manager()
    for id in ["south", "north"] { set_up_pen(mara, id) }
    expect mara.get("/pens").text_at("pens.0.id") == "north"
    expect mara.delete("/pens/north").status() == 204
    expect mara.delete("/pens/north").status() == 404
    expect mara.get("/pens").int_at("pens.size") == 1
  })
}

test "each setting that's sent is shown again, and goes into the forecast" {
  scenes.with_gateway((mara, gateway) => {
    _ = mara.put(
      "/pens/north",
      """
        \{"volume_m3":2500,"stress_line_mg_l":6.25,"respiration_mg_kg_h":450,
          "aerators":[\{"name":"jet","oxygen_g_h":700},\{"name":"spare","oxygen_g_h":90}]}
        """,
    )
    _ = mara.put("/pens/north/evening", `{"biomass_kg":4000,"temperature_c":10,"aerators_on":[]}`)
    _ = gateway.post(
      "/pens/north/readings",
      `{"probe":"deep","oxygen_mg_l":8.5,"taken_at":"2027-03-01T08:30:00Z"}`,
    )

    pen = mara.get("/pens/north")
    expect pen.int_at("volume_m3") == 2500 and pen.json_at("stress_line_mg_l") == "6.25"
    expect pen.int_at("respiration_mg_kg_h") == 450
    expect pen.json_at("aerators.0") == `{"name":"jet","oxygen_g_h":700,"on_since":null}`
    expect pen.json_at("aerators.1") == `{"name":"spare","oxygen_g_h":90,"on_since":null}`
    expect pen.int_at("evening.biomass_kg") == 4000
    expect pen.json_at("evening.temperature_c") == "10.00"
    expect pen.json_at("readings")
      == `[{"probe":"deep","taken_at":"2027-03-01T08:30:00.000Z","oxygen_mg_l":8.50}]`
    expect mara.get("/pens").json_at("pens.0") == pen.body

    // At 10 °C the fish use half of 4,000 × 450 mg an hour, which is 0.36 mg/L. So the water
    // reaches the line 6¼ hours after the reading, and falls for 11 hours and 21 minutes.
    forecast = mara.get("/pens/north/forecast")
    expect forecast.json_at("stress_line_mg_l") == "6.25"
    expect forecast.json_at("saturation_mg_l") == "11.29"
    expect forecast.json_at("crossing")
      == `{"from":"2027-03-01T14:00:00.000Z","until":"2027-03-01T15:00:00.000Z","oxygen_mg_l":6.16}`
    expect forecast.json_at("minimum_mg_l") == "4.41"

    // A setup that leaves the rate out goes back to the usual one.
    expect mara.put("/pens/north", setup).int_at("respiration_mg_kg_h") == 300
  })
}
