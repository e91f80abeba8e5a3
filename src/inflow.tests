// Pens that water flows through, on the real server. The pen has 1,000 m³, a line of 5 and a paddle
// of 3,000 g/h. Its fish use 3 mg/L an hour, and the sun rises at 06:00.
import server/scenarios { Reply, TestClient, power_loss, start }
import ./scenes { record_evening, switch }

with scenarios

fn flow(m3_h: Int, oxygen: Str) -> Text { "\{\"m3_h\":{m3_h},\"oxygen_mg_l\":{oxygen}}" }

// `inflow` is JSON, and is left out if it's none.
fn set_up(manager: TestClient, inflow: Str?) -> Reply {
  field = inflow.map(value => ",\"inflow\":{value}") else ""
  manager.put(
    "/pens/north",
    """
      \{"volume_m3":1000,"stress_line_mg_l":5,
        "aerators":[\{"name":"paddle","oxygen_g_h":3000}]{field}}
      """,
  )
}

fn with_pen(inflow: Str?, scene: fn(TestClient, TestClient)) {
  scenes.with_evening_of(10_000, (mara, gateway) => {
    expect set_up(mara, inflow).status() == 200
    scene(mara, gateway)
  })
}

test "each reply with a pen's settings gives its inflow, which stands until a setup has none" {
  with_pen(none, (mara, _) => {
    expect mara.get("/pens/north").json_at("inflow") == "null"
    inflow = each(flow(1, "0.00"), flow(100_000_000, "20.00"))
    expect set_up(mara, inflow).json_at("inflow") == inflow
    expect record_evening(mara, "north", 5).json_at("inflow") == inflow
    expect switch(mara, "north", "paddle", true).json_at("inflow") == inflow

    power_loss()
    start([])
    expect mara.get("/pens/north").json_at("inflow") == inflow
    expect mara.get("/pens").json_at("pens.0.inflow") == inflow
    expect set_up(mara, none).json_at("inflow") == "null"
  })
}

test "an inflow's oxygen is read as the stress line is, with or without quotes and a last zero" {
  with_pen(none, (mara, _) => {
    expect set_up(mara, flow(700, each(`"8.8"`, "8.800"))).json_at("inflow") == flow(700, "8.80")
  })
}

test "an inflow that's incomplete or out of range is refused, and null removes one" {
  with_pen(flow(700, "8.8"), (mara, _) => {
    before = mara.get("/pens/north").body
    refused: List<Text> = [
      `{}`,
      `{"m3_h":700}`,
      `{"oxygen_mg_l":8}`,
      `{"m3_h":0,"oxygen_mg_l":8}`,
      `{"m3_h":100000001,"oxygen_mg_l":8}`,
      `{"m3_h":700.5,"oxygen_mg_l":8}`,
      `{"m3_h":700,"oxygen_mg_l":-0.01}`,
      `{"m3_h":700,"oxygen_mg_l":20.01}`,
      `{"m3_h":700,"oxygen_mg_l":8.123}`,
      `{"m3_h":700,"oxygen_mg_l":null}`,
      `{"m3_h":"700","oxygen_mg_l":8}`,
      `{"m3_h":700,"oxygen_mg_l":"high"}`,
      `{"m3_h":700,"oxygen_mg_l":8,"tide":1}`,
      `[700,8]`,
      `700`,
    ]
    for inflow in refused {
      expect set_up(mara, inflow).status() == 400
      expect mara.get("/pens/north").body == before
    }

    expect set_up(mara, "null").status() == 200
    expect mara.get("/pens/north").json_at("inflow") == "null"
  })
}
