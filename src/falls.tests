// Pens that fall though their settings say they shouldn't, on the real server. The pen has 1,000 m³
// and a line of 5, and the sun rises at 06:00.
import server/scenarios { TestClient, checkpoint, last_as_reply, start }
import ./measured_use { measured }
import ./scenes {
  North, count_warnings, north, read_at, record_evening, set_clock, set_up_north, summary, switch,
  with_north,
}

with scenarios

pub const two_aerators = North { aerators: [("paddle", 10_000), ("spare", 10_000)] }

// The paddle fails at 23:00, and stays recorded as on. This ends with a reading of 5.98 at 00:10.
pub fn with_failed_paddle(scene: fn(TestClient, TestClient)) {
  with_north(two_aerators, 5000, (mara, gateway) => {
    since = checkpoint()
    _ = record_evening(mara, "north", 5000, ["paddle"])
    for i in 0..20 {
      clock_time = "{((21 + i / 6) % 24).zero_pad(2)}:{i % 6}0"
      read_at(clock_time, gateway, "main", 7.73 - 0.25 * F64(max(i - 12, 0)))
      expect north(mara).text_at("status") == "ok"
    }

    expect count_warnings(since) == 0
    scene(mara, gateway)
  })
}

test "a pen whose aerator has failed is warned about before it's below its line" {
  with_failed_paddle((mara, gateway) => {
    since = checkpoint()
    read_at("00:20", gateway, "main", 5.73)
    expect summary(mara) == "00:20 to 01:00 at 4.93, down to 0.00 by fall"
      and count_warnings(since) == 1
    expect measured(mara) == "3.60"

    for shown in [last_as_reply(since.outgoing_calls("MAIL")), mara.get("/board")] {
      expect shown.contains(
        "5.73 mg/L from main at 00:20 UTC, projected by its fall of 1.20 mg/L an hour."
          + " Check the aerators and any inflow."
      )
    }

    before = north(mara).body
    start([])
    expect north(mara).body == before and count_warnings(since) == 1
  })
}

test "an aerator that's started after the reading acts on its fall, and the next has none" {
  with_failed_paddle((mara, gateway) => {
    read_at("00:20", gateway, "main", 5.73)
    set_clock("00:25")
    _ = switch(mara, "north", "spare", true)
    expect summary(mara) == "ok, down to 5.63 by fall"
    read_at("00:30", gateway, "main", 5.9)
    expect summary(mara) == "ok, down to 5.90 by measured"
  })
}

test "a pen whose inflow fails over 12 hours before sunrise is warned about" {
  with_north(North { inflow: `{"m3_h":1800,"oxygen_mg_l":8.8}` }, 10_000, (mara, gateway) => {
    since = checkpoint()
    for (clock_time, oxygen) in [("15:00", 8.4), ("15:30", 7.6), ("16:00", 6.8)] {
      read_at(clock_time, gateway, "main", oxygen)
    }

    expect summary(mara) == "ok, down to 6.80 by fish" and count_warnings(since) == 0
    read_at("16:30", gateway, "main", 6.0)
    expect summary(mara) == "17:00 to 18:00 at 3.60, down to 0.00 by fall"
      and count_warnings(since) == 1
  })
}

test "a fall is only projected if an hour of it ends below the line, and not just on it" {
  with_north(North {}, 100, (mara, gateway) => {
    is_below = each(false, true)
    read_at("15:00", gateway, "main", if is_below { 6.99 } else { 7.0 })
    read_at("16:00", gateway, "main", if is_below { 5.99 } else { 6.0 })
    expect summary(mara)
      == if is_below {
        "16:00 to 17:00 at 4.99, down to 0.00 by fall"
      } else {
        "ok, down to 5.58 by fish"
      }
  })
}

test "no setting that starts no aerator clears a fall's warning, and nor does another probe" {
  with_failed_paddle((mara, gateway) => {
    read_at("00:20", gateway, "main", 5.73)
    _ = switch(mara, "north", "paddle", true)
    _ = record_evening(mara, "north", 0, ["paddle"])
    setup = `{"volume_m3":10,"stress_line_mg_l":5,"inflow":{"m3_h":9000,"oxygen_mg_l":9},`
      + `"aerators":[{"name":"paddle","oxygen_g_h":90000}]}`
    expect mara.put("/pens/north", setup).status() == 200
    read_at("00:21", gateway, "another", 9.0)
    expect summary(mara) == "00:20 to 01:00 at 4.93, down to 0.00 by fish"
    expect north(mara).text_at("probes.1.projected_by") == "fall"
  })
}

test "a fall goes by the pen's present line, and isn't kept for a reading with no rate" {
  with_north(North {}, 100, (mara, gateway) => {
    read_at("10:00", gateway, "main", 7.0)
    read_at("11:00", gateway, "main", 6.0)
    _ = set_up_north(mara, North { line: 5.01 })
    expect summary(mara) == "11:00 to 12:00 at 5.00, down to 0.00 by fall"
    read_at("13:01", gateway, "main", 5.9)
    expect summary(mara) == "ok, down to 5.39 by fish"
  })
}

test "a fall that would reach the line after sunrise brings no mail, and is then forgotten" {
  with_north(North {}, 0, (mara, gateway) => {
    read_at("04:30", gateway, "main", 7.0)
    since = checkpoint()
    read_at("05:30", gateway, "main", 5.8)
    expect summary(mara) == "ok, down to 5.20 by measured" and measured(mara) == "1.20"
    read_at("06:05", gateway, "main", 5.1)
    expect summary(mara) == "ok, down to 5.10 by fish" and measured(mara) == "null"
    expect scenes.count_mails(since, "") == 0
  })
}

test "whether a fall is projected goes by the reading as it was sent, even above saturation" {
  with_north(North { line: 8.5 }, 0, (mara, gateway) => {
    for i in 0..=6 {
      read_at("{10 + i / 4}:{(i % 4 * 15).zero_pad(2)}", gateway, "main", 9.0 - 0.25 * F64(i))
    }

    read_at("11:45", gateway, "main", 9.5)
    expect summary(mara) == "ok, down to 9.09 by fish" and measured(mara) == "1.00"
    read_at("11:46", gateway, "main", 9.49)
    expect summary(mara) == "12:00 to 13:00 at 7.85, down to 0.00 by fall"
  })
}
