// A pen whose probes have stopped reporting, on the real server.
import server/scenarios {
  Checkpoint, checkpoint, kill, last_as_reply, set_disk_fault, set_peer, start, wait,
}
import ./scenes { count_mails, north, read_at, record_evening, set_clock, with_evening_of }

with scenarios

fn notices(since: Checkpoint) -> Int { count_mails(since, "Pen north: no readings") }

test "a pen is stale two hours after its last reading, and the crew is mailed every 12 hours" {
  with_evening_of(100, (mara, gateway) => {
    since = checkpoint()
    read_at("20:00", gateway, "main", 8.0)
    set_clock("22:00")
    before = north(mara)
    expect before.text_at("status") == "ok" and before.json_at("minimum_mg_l") == "7.70"
    expect count_mails(since, "") == 0

    set_clock("22:01")
    expect north(mara).body == before.body.replace(`"ok"`, `"stale"`)
    expect not mara.get("/board").body.lower_ascii().contains("safe")
    expect notices(since) == 1
    expect last_as_reply(since.outgoing_calls("MAIL")).contains("8.00 mg/L from main, 1 Mar 20:00")

    set_clock("23:00")
    kill()
    start([])
    expect notices(since) == 1
    set_clock("10:00")
    expect notices(since) == 1
    set_clock("10:01")
    expect north(mara).text_at("status") == "no_reading" and notices(since) == 2

    read_at("10:30", gateway, "main", 8.0)
    expect north(mara).text_at("status") == "ok"
    set_clock("12:30")
    expect notices(since) == 2
    set_clock("12:31")
    expect notices(since) == 3 and count_mails(since, "") == 3
  })
}

test "with no reading at all, silence counts from the evening, and is only mailed if there are fish" {
  with_evening_of(1000, (mara, _) => {
    since = checkpoint()
    for id in ["empty", "no-evening"] { scenes.set_up_pen(mara, id) }
    _ = record_evening(mara, "empty", 0)
    set_clock("21:00")
    expect count_mails(since, "") == 0
    set_clock("21:01")
    expect north(mara).text_at("status") == "no_reading" and notices(since) == 1

    set_clock("12:00")
    expect notices(since) == 2 and count_mails(since, "") == 2
  })
}

test "after an outage, the crew gets both the warning and the mail about silence" {
  with_evening_of(1000, (mara, gateway) => {
    set_peer("smtp", :down)
    since = checkpoint()
    read_at("20:00", gateway, "main", 4.0)
    for clock_time in ["20:01", "22:01", "22:30"] {
      set_clock(clock_time)
      wait(5s)
      expect north(mara).text_at("status") == "warning"
    }

    set_peer("smtp", :ok)
    wait(2m)
    expect count_mails(since, "Pen north: oxygen below") == 1 and notices(since) == 1
  })
}

test "a disk that refuses readings doesn't stop the mail about silence" {
  with_evening_of(100, (mara, gateway) => {
    since = checkpoint()
    read_at("20:00", gateway, "main", 8.0)
    set_disk_fault(:full)
    expect scenes.post_reading(gateway, "north", 8.0).status() == 507

    set_clock("22:01")
    wait(3m)
    expect north(mara).text_at("status") == "stale" and notices(since) == 1
  })
}
