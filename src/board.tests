import server/scenarios { OpenStream, anonymous, becomes_true, move_clock, set_peer }
import ./scenes { post_reading, record_evening, set_up_pen, with_gateway }

with scenarios

test "a browser sees the pens once it has logged in" {
  with_gateway((_, _) => {
    var browser = anonymous().with_cookies()
    expect browser.get("/").contains("Log in") and not browser.get("/").contains("north")
    expect browser.post("/board", "name=mara&password=guess").contains("is wrong")
    expect browser.post("/board", "name=mara&password=mara+password").contains("north")
    expect browser.get("/board.js").contains("/board/events")
    expect anonymous().get("/board/events").status() == 401
  })
}

test "the board puts a warning first, and never calls a pen with no forecast safe" {
  with_gateway((mara, gateway) => {
    set_up_pen(mara, "east")
    _ = record_evening(mara, "north", 500)
    expect mara.get("/board").contains("no reading since sunrise")
    expect not mara.get("/board").contains("Safe")
    _ = post_reading(gateway, "north", 8.0)
    expect mara.get("/board").contains("Safe until sunrise")

    _ = record_evening(mara, "north", 2000)
    (above, below) = mara.get("/board").body.cut_text("<h2>east</h2>")
    expect above.contains("Below 5.00 mg/L from 01:00 AEDT") and above.count("class='low'") == 6
    expect below?.contains("record its biomass and temperature") == true
  })
}

fn events(live: OpenStream) -> Int { live.read_for(2s).size }

test "the board is told of each reading, each setting and sunrise, and is otherwise left alone" {
  with_gateway((mara, gateway) => {
    live = mara.stream("/board/events")
    expect events(live) == 1 and events(live) == 0
    _ = record_evening(mara, "north", 2000)
    expect events(live) == 1
    _ = post_reading(gateway, "north", 8.0)
    expect events(live) == 1
    move_clock(11h)
    expect events(live) == 1
    _ = mara.delete("/pens/north")
    expect events(live) == 1
  })
}

test "the board says so while mail isn't getting through" {
  with_gateway((mara, gateway) => {
    set_peer("smtp", :down)
    _ = record_evening(mara, "north", 2000)
    expect not mara.get("/board").contains("be mailed")
    _ = post_reading(gateway, "north", 8.0)
    expect becomes_true(30s, () => mara.get("/board").contains("be mailed"))
    set_peer("smtp", :ok)
    expect becomes_true(2m, () => not mara.get("/board").contains("be mailed"))
  })
}
