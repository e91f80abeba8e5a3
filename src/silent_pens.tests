// A pen whose probes have stopped reporting, on the real server.
import server/scenarios {
  Behavior, becomes_true, set_peer_behavior, Checkpoint, TestClient, checkpoint, kill,
  last_as_reply, move_clock, power_loss, set_disk_fault, set_peer, start, wait,
}
import ./minutes { Minute, moment_of }
import ./scenes {
  count_mails, north, post_reading, read_at, record_evening, set_clock, with_evening_of,
}

with scenarios

fn notices(since: Checkpoint) -> Int { count_mails(since, "Pen north: no readings") }

test "a pen is stale two hours after its last reading, and the crew is mailed every 12 hours" {
  with_evening_of(100, (mara, gateway) => {
    since = checkpoint()
    read_at("20:00", gateway, "main", 8.0)
    set_clock("22:00")
    before = north(mara)
    expect before.text_at("status") == "ok" and before.json_at("minimum_mg_l") == "7.70"
    expect count_mails(since, "") == 0

    set_clock("22:01")
    expect north(mara).body == before.body.replace(`"ok"`, `"stale"`)
    expect not mara.get("/board").body.lower_ascii().contains("safe")
    expect notices(since) == 1
    expect last_as_reply(since.outgoing_calls("MAIL")).contains("8.00 mg/L from main, 1 Mar 20:00")

    set_clock("23:00")
    kill()
    start([])
    expect notices(since) == 1
    set_clock("10:00")
    expect notices(since) == 1
    set_clock("10:01")
    expect north(mara).text_at("status") == "no_reading" and notices(since) == 2

    read_at("10:30", gateway, "main", 8.0)
    expect north(mara).text_at("status") == "ok"
    set_clock("12:30")
    expect notices(since) == 2
    set_clock("12:31")
    expect notices(since) == 3 and count_mails(since, "") == 3
  })
}

test "with no reading at all, silence counts from the evening, and is only mailed if there are fish" {
  with_evening_of(1000, (mara, _) => {
    since = checkpoint()
    for id in ["empty", "no-evening"] { scenes.set_up_pen(mara, id) }
    _ = record_evening(mara, "empty", 0)
    set_clock("21:00")
    expect count_mails(since, "") == 0
    set_clock("21:01")
    expect north(mara).text_at("status") == "no_reading" and notices(since) == 1

    set_clock("12:00")
    expect notices(since) == 2 and count_mails(since, "") == 2
  })
}

test "after an outage, the crew gets both the warning and the mail about silence" {
  with_evening_of(1000, (mara, gateway) => {
    set_peer("smtp", :down)
    since = checkpoint()
    read_at("20:00", gateway, "main", 4.0)
    for clock_time in ["20:01", "22:01", "22:30"] {
      set_clock(clock_time)
      wait(5s)
      expect north(mara).text_at("status") == "warning"
    }

    set_peer("smtp", :ok)
    wait(2m)
    expect count_mails(since, "Pen north: oxygen below") == 1 and notices(since) == 1
  })
}

test "a disk that refuses readings doesn't stop the mail about silence" {
  with_evening_of(100, (mara, gateway) => {
    since = checkpoint()
    read_at("20:00", gateway, "main", 8.0)
    set_disk_fault(:full)
    expect post_reading(gateway, "north", 8.0).status() == 507

    set_clock("22:01")
    wait(3m)
    expect north(mara).text_at("status") == "stale" and notices(since) == 1
  })
}

test "a mail about silence that can't be sent shows on the board, and is tried past sunrise" {
  with_evening_of(100, (mara, gateway) => {
    read_at("03:50", gateway, "main", 8.0)
    wait(5s)
    set_peer("smtp", :down)
    since = checkpoint()
    set_clock("05:51")
    wait(10s)
    expect mara.get("/board").contains("couldn't be mailed")

    // Like a warning, it goes even if the trouble has passed, but not if the pen has been removed.
    read_at("06:30", gateway, "main", 8.0)
    is_removed = each(false, true)
    if is_removed { _ = mara.delete("/pens/north") }
    power_loss()
    start([])
    set_peer("smtp", :ok)
    wait(2m)
    expect notices(since) == if is_removed { 0 } else { 1 }
  })
}

test "on a disk that stays full, the mail is tried until it goes, and repeated after 12 hours" {
  with_evening_of(100, (_, _) => {
    since = checkpoint()
    set_disk_fault(:full)
    if each(false, true) {
      kill()
      start([])
    }

    set_peer_behavior("smtp", Behavior { response: :status(550), path: "ann@farm.example" })
    set_clock("21:01")
    wait(2m)
    expect since.outgoing_calls("MAIL bo@farm.example").size == 1
    set_peer("smtp", :ok)
    wait(1m)
    expect notices(since) == 1

    set_clock("09:00")
    wait(40s)
    expect notices(since) == 1
    wait(1m)
    expect notices(since) == 2
  })
}

test "a new crew is told of a standing silence" {
  with_evening_of(100, (_, _) => {
    set_clock("21:01")
    wait(5s)
    since = checkpoint()
    start(["NIGHT_CREW=cy@farm.example"])
    wait(5s)
    expect since.outgoing_calls("MAIL").size == 1
    expect last_as_reply(since.outgoing_calls("MAIL cy@farm.example"))
      .contains("Last reading: none")
  })
}

test "whatever fails as a pen falls silent, each of the crew is told" {
  set_time_limit(2m)
  with_evening_of(100, (_, _) => {
    since = checkpoint()
    simulate(() => {
      set_clock("21:01")
      wait(3s)
    })

    for person in ["ann", "bo"] {
      expect becomes_true(
        20m,
        () => not since.outgoing_calls("MAIL {person}@farm.example").is_empty(),
      )
    }
  })
}

type Probe = top | bottom

// In minutes. These add up to times on each side of two hours and of twelve.
table Span    | minutes: Int {
  moment      | 1
  hour        | 60
  two_hours   | 120
  three_hours | 180
  nearly_half | 719
}

type Action = nothing | reading(Probe, late_by: Span?) | remove(Probe) | evening(has_fish: Bool)

// What goes wrong while the clock moves on.
type Trouble = calm | power_failure | mail_outage | full_disk | failing_disk

data Step { action: Action, pause: Span, trouble: Trouble }
type Steps = List<Step> where it.size <= 10

// What has been sent about north, and how often the crew should have been told of its silence.
data Model {
  evening_at: Minute,
  has_fish: Bool = true,
  taken: List<(Probe, Minute)> = [],
  told_at: Minute? = none,  // in the present silence
  notices: Int = 0,
}

fn now() -> Minute { minutes.minute_of(scenes.server_time()) }

fn Model.send(edit self, staff: TestClient, gateway: TestClient, action: Action) {
  match action {
    :nothing => {}
    :reading(probe, late_by) => {
      at = now() - (late_by?.minutes else 0)
      @taken.push((probe, at))
      expect post_reading(gateway, "north", 8.0, probe.name, "{moment_of(at)}").status() == 204
    }
    :remove(probe) => {
      _ = staff.delete("/pens/north/probes/{probe.name}")
      @taken.retain(each => each.0 != probe)
    }
    :evening(has_fish) => {
      @evening_at = now()
      @has_fish = has_fish
      expect record_evening(staff, "north", if has_fish { 100 } else { 0 }).status() == 200
    }
  }
}

fn Model.check(edit self, staff: TestClient, since: Checkpoint) {
  is_silent = now() - (@taken.map(each => each.1).max() else @evening_at) > 120
  if not is_silent {
    @told_at = none
  } else if @has_fish and (@told_at.map(at => now() >= at + 720) else true) {
    @told_at = now()
    @notices += 1
  }

  expect notices(since) == @notices

  // The water is good, so the pen is safe whenever it has a forecast and isn't silent.
  forecast = north(staff)
  has_hours = forecast.int_at("hours.size") > 0
  expect forecast.text_at("status")
    == if not has_hours { "no_reading" } else if is_silent { "stale" } else { "ok" }
  board = staff.get("/board")
  expect board.contains("Safe") == (has_hours and not is_silent)
  expect board.contains("Silent") == is_silent
}

// It ends early in a minute, so that nothing falls due between a check and the next step.
fn pass_time(pause: Span, trouble: Trouble) {
  match trouble {
    :calm | :power_failure => {}
    :mail_outage => set_peer("smtp", :down, optional: true)
    :full_disk => set_disk_fault(:full, optional: true)
    :failing_disk => set_disk_fault(:error, optional: true)
  }

  move_clock(moment_of(now() + pause.minutes) - scenes.server_time())
  if trouble is :power_failure {
    power_loss()
    start([])
  } else if trouble is :mail_outage {
    wait(3s)
    set_peer("smtp", :ok, optional: true)
    wait(20s)
  }
}

test "whatever was sent and whatever fails, a silent pen isn't safe, and the crew is told" (
  steps: Steps,
) {
  set_time_limit(5m)
  with_evening_of(100, (mara, gateway) => {
    since = checkpoint()
    var model = Model { evening_at: now() }
    for step in steps {
      model.send(mara, gateway, step.action)
      model.check(mara, since)
      pass_time(step.pause, step.trouble)
      model.check(mara, since)

      // A disk that has recovered brings no second mail.
      if step.trouble is :full_disk | :failing_disk {
        set_disk_fault(:ok)
        wait(35s)
        model.check(mara, since)
      }
    }
  })
}
