// An aerator that was started before the server's clock was set back. The pen has 1,000 m³, a line
// of 5 and a paddle of 3,000 g/h. Its fish use 0.6 mg/L an hour, and the sun rises at 06:00.
import server/scenarios { TestClient, checkpoint }
import ./scenes { North, north, read_at, set_clock, set_up_north, switch, with_north }

with scenarios

const one_paddle = North { aerators: [("paddle", 3000)] }

fn with_paddle_on_at_22_00(scene: fn(TestClient, TestClient)) {
  with_north(one_paddle, 2000, (mara, gateway) => {
    set_clock("22:00")
    _ = switch(mara, "north", "paddle", true)
    scene(mara, gateway)
  })
}

test "after the clock is set back, a running aerator counts from the next reading" {
  with_paddle_on_at_22_00((mara, gateway) => {
    scenarios.wait(5s)
    since = checkpoint()
    read_at("20:00", gateway, "main", 5.8)
    expect north(mara).text_at("status") == "ok" and north(mara).json_at("minimum_mg_l") == "5.80"
    expect mara.get("/pens/north").text_at("aerators.0.on_since") == "2027-03-01T20:00:00.000Z"
    expect scenes.count_mails(since, "") == 0
  })
}

test "any other save has it count too, and its reply says so" {
  with_paddle_on_at_22_00((mara, _) => {
    set_clock("20:00")
    reply = match each(0..3) {
      0 => set_up_north(mara, one_paddle)
      1 => scenes.record_evening(mara, "north", 2000, ["paddle"])
      else => switch(mara, "north", "paddle", true)
    }

    expect reply.text_at("aerators.0.on_since") == "2027-03-01T20:00:00.000Z"
    expect mara.get("/pens/north").body == reply.body
  })
}
