import server/scenarios { OpenStream, TestClient, anonymous, becomes_true, move_clock, set_peer }
import ./scenes { post_reading, record_evening, set_up_pen, with_gateway }

with scenarios

test "a browser sees the pens once it has logged in" {
  with_gateway((_, _) => {
    var browser = anonymous().with_cookies()
    expect browser.get("/").contains("Log in") and not browser.get("/").contains("north")
    expect browser.post("/board", "name=mara&password=guess").contains("is wrong")
    expect browser.post("/board", "name=mara&password=mara+password").contains("north")
    expect browser.get("/board.js").contains("/board/events")
    expect anonymous().get("/board/events").status() == 401
  })
}

test "the board puts a warning first, and never calls a pen with no forecast safe" {
  with_gateway((mara, gateway) => {
    set_up_pen(mara, "east")
    _ = record_evening(mara, "north", 500)
    expect mara.get("/board").contains("no reading since sunrise")
    expect not mara.get("/board").contains("Safe")
    _ = post_reading(gateway, "north", 8.0)
    expect mara.get("/board").contains("Safe until sunrise")

    _ = record_evening(mara, "north", 2000)
    (above, below) = mara.get("/board").body.cut_text("<h2>east</h2>")
    expect above.contains("Below 5.00 mg/L from 01:00 AEDT") and above.count("class='low'") == 6
    expect below?.contains("record its biomass and temperature") == true
  })
}

test "the board lists warnings by their crossing, then stale pens, those with no forecast and safe ones" {
  scenes.with_server(() => {
    mara = scenes.manager()
    set_up_pen(mara, "g-stale")
    _ = record_evening(mara, "g-stale", 100)
    _ = scenes.with_key(scenes.new_key(mara, "g-stale"))
      .post("/pens/g-stale/readings", `{"oxygen_mg_l":8,"taken_at":"2027-03-01T06:59:00Z"}`)

    // Neither the ids nor the minimums are in the order of the crossings.
    pens: [(Str, Int, F64); 4] = [
      ("a-safe", 100, 8.0),
      ("b-late", 1500, 8.0),
      ("c-soon", 4000, 9.0),
      ("d-now", 100, 4.9),
    ]
    for (id, biomass_kg, oxygen) in pens {
      set_up_pen(mara, id)
      _ = record_evening(mara, id, biomass_kg)
      _ = post_reading(scenes.with_key(scenes.new_key(mara, id)), id, oxygen)
    }

    for id in ["e-no-reading", "f-no-evening"] { set_up_pen(mara, id) }
    _ = record_evening(mara, "e-no-reading", 100)

    expect cards(mara) == [
      "warning d-now: Below 5.00 mg/L from 20:00 AEDT",
      "warning c-soon: Below 5.00 mg/L from 23:00 AEDT",
      "warning b-late: Below 5.00 mg/L from 02:00 AEDT",
      "stale g-stale: Forecast out of date: check the pen",
      "no_evening f-no-evening: No forecast: record its biomass and temperature",
      "no_reading e-no-reading: No forecast: no reading since sunrise",
      "ok a-safe: Safe until sunrise",
    ]

    _ = record_evening(mara, "b-late", 8000)
    expect cards(mara)[1] == "warning b-late: Below 5.00 mg/L from 21:00 AEDT"
  })
}

test "the board shows when any silent pen's last reading was, whatever its status" {
  with_gateway((mara, gateway) => {
    if each(true, false) { _ = record_evening(mara, "north", each(0, 2000)) }
    _ = post_reading(gateway, "north", 8.0)
    expect not mara.get("/board").contains("Silent")
    move_clock(each(3h, 12h))
    expect mara.get("/board").contains("Silent: last reading 1 Mar 20:00")
  })
}

test "a card gives the aerators and the evening, and says when there has been no reading at all" {
  setup = scenes.North { aerators: [("paddle", 2000), ("spare", 500)] }
  scenes.with_north(setup, 2500, (mara, _) => {
    _ = scenes.switch(mara, "north", "paddle", true)
    scenes.set_clock("21:00")
    board = mara.get("/board")
    expect board.contains("Aerators: paddle on, spare off")
    expect board.contains("2,500 kg at 20.00 °C, recorded 1 Mar 19:00")
    expect not board.contains("Silent")

    scenes.set_clock("21:01")
    expect mara.get("/board").contains("Silent: no reading at all")
  })
}

// Each card's class, pen and headline, from the top of the board.
fn cards(staff: TestClient) -> List<Text> {
  board = staff.get("/board").body
  board.split_text("<article class=\"").list()[1..].map(card => {
    "{card.cut('"').0} {text_after(card, "<h2")}: {text_after(card, "headline")}"
  })
}

// The text in the first element whose tag has this word.
fn text_after(html: Str, word: Str) -> Text {
  (html.cut_text(word).1?.cut('>').1 else panic("the card has that element")).cut('<').0
}

fn events(live: OpenStream) -> Int { live.read_for(2s).size }

test "the board is told of each reading, each setting and sunrise, and is otherwise left alone" {
  with_gateway((mara, gateway) => {
    live = mara.stream("/board/events")
    expect events(live) == 1 and events(live) == 0
    _ = record_evening(mara, "north", 2000)
    expect events(live) == 1
    _ = post_reading(gateway, "north", 8.0)
    expect events(live) == 1
    move_clock(11h)
    expect events(live) == 1
    _ = mara.delete("/pens/north")
    expect events(live) == 1
  })
}

test "the board says so while mail isn't getting through" {
  with_gateway((mara, gateway) => {
    set_peer("smtp", :down)
    _ = record_evening(mara, "north", 2000)
    expect not mara.get("/board").contains("be mailed")
    _ = post_reading(gateway, "north", 8.0)
    expect becomes_true(30s, () => mara.get("/board").contains("be mailed"))
    set_peer("smtp", :ok)
    expect becomes_true(2m, () => not mara.get("/board").contains("be mailed"))
  })
}
