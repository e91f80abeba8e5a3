// How queued letters reach a relay that's down, slow or refusing, on the real server.
import server/scenarios {
  Behavior, Checkpoint, TestClient, checkpoint, kill, move_clock, power_loss, set_peer,
  set_peer_behavior, start, wait,
}
import ./scenes { post_reading, record_evening, switch, with_gateway }
import ./warning_mail { last_subject, warn, warnings_to_ann }

with scenarios

test "mail goes through a relay that needs a login" {
  with_gateway((mara, gateway) => {
    kill()
    start(["SMTP_LOGIN=farm:secret@{scenarios.mail_relay_address("smtp").cut(':').0}"])
    since = checkpoint()
    warn(mara, gateway)
    expect warnings_to_ann(since) == 1
  })
}

test "after an outage and a power failure, just the latest warning arrives" {
  with_gateway((mara, gateway) => {
    set_peer("smtp", :down)
    warn(mara, gateway)
    wait(1m)
    _ = post_reading(gateway, "north", 5.3)
    wait(5m)
    power_loss()
    start([])

    since = checkpoint()
    set_peer("smtp", :ok)
    wait(3m)
    expect warnings_to_ann(since) == 1 and last_subject(since).ends_with("20:01 AEDT")
  })
}

// Has the relay answer Ann's address with this code, and take everyone else's mail.
fn refuse_ann(code: Int) {
  set_peer_behavior("smtp", Behavior { response: :status(code), path: "ann@farm.example" })
}

test "an address that the relay refuses holds up nobody else's mail, and the board says so" {
  with_gateway((mara, _) => {
    refuse_ann(each(450, 550))
    since = checkpoint()

    // More pens than the queue tries at once, so that Ann's letters could crowd Bo's out.
    for number in 1..=12 {
      id = "pen-{number}"
      scenes.set_up_pen(mara, id)
      _ = record_evening(mara, id, 2000)
      _ = post_reading(scenes.with_key(scenes.new_key(mara, id)), id, 8.0)
      wait(5s)
      expect since.outgoing_calls("MAIL bo@farm.example").size == number
    }

    wait(3m)
    expect warnings_to_ann(since) == 0 and since.outgoing_calls("MAIL bo@farm.example").size == 12
    expect mara.get("/board").contains("couldn't be mailed")
  })
}

test "correcting an address in the crew sends it the warning, and ends the tries to the old one" {
  with_gateway((mara, gateway) => {
    refuse_ann(550)
    _ = record_evening(mara, "north", 2000)
    _ = post_reading(gateway, "north", 5.3)
    wait(1m)
    expect mara.get("/board").contains("couldn't be mailed")

    since = checkpoint()
    start(["NIGHT_CREW=anne@farm.example,bo@farm.example"])
    wait(5s)
    expect since.outgoing_calls("MAIL anne@farm.example").size == 1

    after_restart = checkpoint()
    wait(5m)
    expect after_restart.outgoing_calls("RCPT").is_empty()
    expect not mara.get("/board").contains("couldn't be mailed")
  })
}

// A relay that's over its sending limit may answer as it does for an unknown address.
test "a mail that was refused is tried about once a minute, even if its warning has cleared" {
  with_gateway((mara, gateway) => {
    refuse_ann(each(450, 550))
    since = checkpoint()
    warn(mara, gateway)
    expect warnings_to_ann(since) == 0
    _ = switch(mara, "north", "paddle", true)
    wait(2m)

    before_last_minutes = checkpoint()
    wait(4m)
    expect 3 <= before_last_minutes.outgoing_calls("RCPT ann@farm.example").size <= 8

    set_peer("smtp", :ok)
    wait(90s)
    expect warnings_to_ann(since) == 1 and since.outgoing_calls("MAIL bo@farm.example").size == 1
    expect not mara.get("/board").contains("couldn't be mailed")
  })
}

test "no mail goes out after its sunrise, or for a pen that has been removed" {
  with_gateway((mara, gateway) => {
    set_peer("smtp", :down)
    warn(mara, gateway)
    wait(2s)
    if each(true, false) { move_clock(11h) } else { _ = mara.delete("/pens/north") }

    since = checkpoint()
    set_peer("smtp", :ok)
    wait(2m)
    expect warnings_to_ann(since) == 0
  })
}

// Gives a new pen 2,000 kg and a reading.
fn add_warned_pen(manager: TestClient, id: Str, oxygen: F64, late_by: Duration = 0s) {
  scenes.set_up_pen(manager, id)
  _ = record_evening(manager, id, 2000)
  gateway = scenes.with_key(scenes.new_key(manager, id))
  _ = post_reading(gateway, id, oxygen, taken_at: "{scenes.server_time() - late_by}")
}

fn mails_to(person: Str, since: Checkpoint) -> Int {
  since.outgoing_calls("MAIL {person}@farm.example").size
}

test "a relay that wants a login for one address holds up nobody else's warnings" {
  scenes.with_evening_of(0, (mara, _) => {
    refuse_ann(530)
    since = checkpoint()
    for number in 1..=20 { add_warned_pen(mara, "pen-{number}", 8.0) }
    wait(10s)
    expect mails_to("bo", since) == 20

    wait(6m)
    add_warned_pen(mara, "low", 2.0)
    wait(10s)
    expect mails_to("bo", since) == 21 and mails_to("ann", since) == 0
    expect mara.get("/board").contains("couldn't be mailed")

    set_peer("smtp", :ok)
    wait(2m)
    expect mails_to("ann", since) == 21 and mails_to("bo", since) == 21
  })
}

test "whatever code one address is refused with, the other has both kinds of mail within seconds" {
  set_time_limit(2m)
  scenes.with_evening_of(0, (mara, _) => {
    for code in 400..=599 {
      refuse_ann(code)

      // The second pen's mail follows Ann's refusals. Each pen is both warned about and silent.
      for id in ["first", "second"] {
        since = checkpoint()
        add_warned_pen(mara, id, 8.0, late_by: 3h)
        wait(3s)
        expect "{code}: {mails_to("ann", since)} and {mails_to("bo", since)}" == "{code}: 0 and 2"
      }

      for id in ["first", "second"] { _ = mara.delete("/pens/{id}") }
    }
  })
}

// Trying each letter every minute could get the farm's account at the relay locked.
test "a relay that refuses the server itself is left alone for a minute" {
  scenes.with_evening_of(0, (mara, _) => {
    scenarios.listen_at("relay", 2525)
    start(["SMTP=127.0.0.1:2525", "NIGHT_CREW=ann@farm.example"])
    add_warned_pen(mara, "first", 8.0)
    _ = scenarios.write("relay", "554 5.7.1 Access denied\r\n", 2s)

    scenarios.listen_at("relay", 2525)
    add_warned_pen(mara, "second", 8.0)
    expect scenarios.write("relay", "220 ready\r\n", 50s)[0].end is :refused
    expect scenarios.write("relay", "220 ready\r\n", 20s)[0].contains("EHLO")
  })
}

test "each letter has a Message-ID of its own" {
  with_gateway((mara, gateway) => {
    since = checkpoint()
    warn(mara, gateway)
    wait(5s)
    _ = post_reading(gateway, "north", 5.3)
    wait(5s)
    ids = since.outgoing_calls("MAIL").map(letter => letter.header("message-id"))
    expect Set.of(ids).size == 4 and ids.all(id => id.ends_with("@farm.example>"))
  })
}

test "a relay that takes minutes to confirm a mail isn't sent it again" {
  with_gateway((mara, gateway) => {
    set_peer("smtp", :slow(5m))
    since = checkpoint()
    warn(mara, gateway)
    wait(20m)
    expect warnings_to_ann(since) == 1 and not mara.get("/board").contains("couldn't be mailed")
  })
}
