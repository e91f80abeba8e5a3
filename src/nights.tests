// Plays drawn nights on the real server. After each step, the forecasts have to be those of what
// was sent, and each warning that's shown has to have been mailed.
import json
import server/scenarios {
  Checkpoint, Reply, TestClient, checkpoint, move_clock, power_loss, set_peer, start, wait,
}
import ./minutes { Minute, moment_of }
import ./projection { Aerator, Fall, Forecast, Hour, Night, Sample }
import ./scenes
import ./sun { Day, Place }
import ./trend_model { History, Pond, Seen, rounds_to }
import ./water { Inflow, MgPerLiter }

with scenarios

// There are few values of each kind, chosen so that warnings come, move and clear.
type PenId = north | south
type Probe = top | bottom
type Person = ann | bo | cy
type Level = Int where 0 <= it <= 5

data Flow { amount: Level, oxygen: Level }

type Action =
  | reading(Probe, Level, is_late: Bool)
  | evening(biomass: Level, warmth: Level, is_paddle_on: Bool)
  | remove(Probe)
  | switch(on: Bool)
  | setup(volume: Level, stress_line: Level, respiration: Level, inflow: Flow?)

table Pause | minutes: Int {
  moment    | 1
  short     | 7
  quarter   | 16
  hour      | 55
  long      | 200
}

type Trouble = calm | power_failure | mail_outage

// A restart with another of the farm's settings, which saves nothing about any pen.
type Restart = moved(Level) | new_crew(first: Person, second: Person?)

data Step { pen: PenId, action: Action, trouble: Trouble, restart: Restart?, pause: Pause }
type Steps = List<Step> where it.size <= 16

data Sent { probe: Probe, at: Minute, oxygen: MgPerLiter }

// A mail, the people whom it reached, and its lowest reading. `is_stale` is whether the pen has
// been shown without a warning since, and `was_switched` whether its paddle has started or stopped.
data Heard {
  by: List<Person>,
  at: Minute,
  dawn: Minute,
  crossing: Minute,
  lowest: MgPerLiter,
  is_stale: Bool = false,
  was_switched: Bool = false,
}

// What has been sent about a pen, and heard from it. It starts as `scenes.set_up_pen` leaves it.
data Model {
  id: Text,
  gateway: TestClient,
  place: Place = Place { latitude: -42.88, longitude: 147.33 },
  crew: List<Person> = [:ann, :bo],
  volume: Int = 1000,
  stress_line: MgPerLiter = 5,
  respiration: Int = 300,
  inflow: Inflow? = none,
  biomass: Int = 0,
  temperature: Int = 20,
  paddle_on_since: Minute? = none,
  switched_at: Minute = 0,
  readings: List<Sent> = [],
  read_before_start: Set<Probe> = Set(),  // those with no new reading since the paddle was started
  histories: Map<Probe, History> = Map(),
  // as shown, once they've been checked against the histories
  uses: Map<Probe, MgPerLiter> = Map(),
  heard: Heard? = none,
}

fn now() -> Minute { minutes.minute_of(scenes.server_time()) }

fn Model.today(self) -> Day { @place.day_around(now()) }

fn Model.send(edit self, staff: TestClient, action: Action) -> Reply {
  match action {
    :reading(probe, level, is_late) => {
      sent = Sent {
        probe,
        at: now() - if is_late { 40 } else { 0 },
        oxygen: MgPerLiter.units(950 - level * 90),
      }

      @measure(sent)
      @readings.push(sent)
      scenes.post_reading(@gateway, @id, F64(sent.oxygen), probe.name, "{moment_of(sent.at)}")
    }
    :evening(biomass, warmth, is_paddle_on) => {
      @biomass = 500 + biomass * 700
      @temperature = 23 - warmth * 3
      @set_paddle(is_paddle_on)
      running: List<Text> = if is_paddle_on { ["paddle"] } else { [] }
      body = json.object()
        .put("biomass_kg", @biomass)
        .put("temperature_c", @temperature)
        .put("aerators_on", running)
      staff.put("/pens/{@id}/evening", body.finish())
    }
    :remove(probe) => {
      @readings.retain(each => each.probe != probe)
      @histories[probe] = History {}
      staff.delete("/pens/{@id}/probes/{probe.name}")
    }
    :switch(on) => {
      @set_paddle(on)
      scenes.switch(staff, @id, "paddle", on)
    }
    :setup(volume, stress_line, respiration, inflow) => {
      @volume = 700 + volume * 200
      @stress_line = MgPerLiter.units(375 + stress_line * 50)
      @respiration = 220 + respiration * 70
      @inflow = inflow.map(flow => Inflow {
        m3_h: 50 + flow.amount * 150,
        oxygen_mg_l: MgPerLiter.units(1200 - flow.oxygen * 200),
      })

      sent = @inflow.map(
        it => json.object().put("m3_h", it.m3_h).put("oxygen_mg_l", it.oxygen_mg_l).finish()
      )
      staff.put(
        "/pens/{@id}",
        """
          \{"volume_m3":{@volume},"stress_line_mg_l":{@stress_line},"respiration_mg_kg_h":{@respiration},
            "aerators":[\{"name":"paddle","oxygen_g_h":2000}],"inflow":{sent else "null"}}
          """,
      )
    }
  }
}

fn Model.set_paddle(edit self, on: Bool) {
  if on == (@paddle_on_since is not none) { return }
  @heard = @heard.map(heard => Heard { ..heard, was_switched: true })
  @paddle_on_since = if on { now() } else { none }
  @switched_at = now()
  @read_before_start = Set.of(Probe.all)
}

fn Model.measure(edit self, sent: Sent) {
  own = @readings.filter(each => each.probe == sent.probe)
  if own.any(each => (each.at, -each.oxygen) >= (sent.at, -sent.oxygen)) { return }

  _ = @read_before_start.swap_remove(sent.probe)
  aeration = if @paddle_on_since is none { 0 } else { 2000 }
  pond = Pond { volume: @volume, temperature: @temperature, aeration, changed_at: @switched_at }
  sunrise = @today().began
  @histories.get_or_insert(sent.probe, History {})
    .add(Seen { at: sent.at, oxygen: F64(sent.oxygen) }, sunrise, pond)
}

fn Model.check_uses(edit self, shown: Reply) {
  counted = @counted().sorted_by(each => each.probe.name)
  expect shown.int_at("probes.size") == counted.size
  @uses.clear()
  for i, reading in counted {
    use = MgPerLiter.read(shown.json_at("probes.{i}.measured_use_mg_l_h"))
    expect rounds_to(@histories.get(reading.probe)?.use, use)
    if use is some(found) { @uses[reading.probe] = found }
  }
}

// The readings that README.md says count.
fn Model.counted(self) -> List<Sent> {
  Probe.all
    .filter_map(probe => {
      copy @readings.filter(each => each.probe == probe).min_by(each => (-each.at, each.oxygen))
    })
    .filter(each => each.at >= @today().began)
}

// Each hour has the lowest level that any reading's own projection has in it.
fn Model.forecast(self) -> Forecast? {
  all = @counted().flat_map(reading => @project_alone(reading).hours)
  if all.is_empty() { return none }
  hours = Set.of(all.map(hour => hour.until)).keys().sorted().map(until => {
    same = all.filter(hour => hour.until == until)
    Hour {
      from: same.map(hour => hour.from).sorted()[0],
      until,
      oxygen: same.map(hour => hour.oxygen).sorted()[0],
    }
  })

  Forecast { crossing: copy hours.first_where(hour => hour.oxygen < @stress_line), hours }
}

fn Model.project_alone(self, reading: Sent) -> Forecast {
  // No reply gives a fall, so this rounds the model's. Halfway goes up, however its float came out.
  fall = @histories.get(reading.probe)?.fall.map(exact => Fall {
    per_hour: MgPerLiter.from_float(exact + 1e-9, :half_even) else panic("it's a few mg/L"),
    revision: if @read_before_start.has(reading.probe) { 0 } else { 2 },
  })

  projection.project(Night {
    samples: [
      Sample {
        probe: reading.probe.name,
        at: reading.at,
        oxygen: reading.oxygen,
        measured_use: @uses.get(reading.probe),
        fall,
      },
    ],
    dawn: @today().dawn,
    temperature: water.Degrees(@temperature),
    biomass: @biomass,
    respiration: @respiration,
    volume: @volume,
    stress_line: @stress_line,
    aerators: [Aerator { name: "paddle", rating: 2000, on_since: @paddle_on_since, revision: 1 }],
    inflow: @inflow,
  })
}

fn hour_json(hour: Hour) -> Text {
  json.object()
    .put("from", moment_of(hour.from))
    .put("until", moment_of(hour.until))
    .put("oxygen_mg_l", hour.oxygen)
    .finish()
}

fn check_shown(shown: Reply, expected: Forecast?, is_silent: Bool) {
  forecast = expected else {
    expect shown.text_at("status") == "no_reading"
    return
  }

  expect shown.text_at("status")
    == if forecast.crossing is not none { "warning" } else if is_silent { "stale" } else { "ok" }
  expect shown.json_at("hours") == "[{forecast.hours.map(hour => hour_json(hour)).join(",")}]"
  expect shown.json_at("crossing") == (forecast.crossing.map(hour => hour_json(hour)) else "null")
  expect forecast.hours.map(hour => hour.oxygen).min() is some(lowest)
    and shown.json_at("minimum_mg_l") == "{lowest}"
}

fn Model.subjects_sent_to(self, person: Person, since: Checkpoint) -> List<Text> {
  since.outgoing_calls("MAIL {person.name}@farm.example")
    .map(letter => letter.header("subject"))
    .filter(subject => subject.starts_with("Pen {@id}: oxygen"))
}

fn Model.check_mail(edit self, crossing: Minute?, since: Checkpoint) {
  subjects = @subjects_sent_to(@crew[0], since)
  for person in Person.all {
    sent = @subjects_sent_to(person, since)
    if @crew.has(person) { expect sent.last() == subjects.last() } else { expect sent.is_empty() }
  }

  from = crossing else {
    expect subjects.is_empty()
    @heard = @heard.map(heard => Heard { ..heard, is_stale: true })
    return
  }

  lowest = @counted().map(each => each.oxygen).sorted()[0]
  if subjects.last() is some(subject) {
    local = from + 11 * 60
    expect subject.ends_with("from {(local / 60 % 24).zero_pad(2)}:{(local % 60).zero_pad(2)} AEDT")
    @heard = Heard { by: @crew, at: now(), dawn: @today().dawn, crossing: from, lowest }
  }

  // Each of the crew knows of tonight's warning, and doesn't think they have longer than they do.
  expect @heard is some(heard) and @crew.all(person => heard.by.has(person))
  expect @heard is some(heard) and heard.dawn == @today().dawn and heard.crossing <= from

  // Nor do they think that water below the line is 1 mg/L better than it is.
  if lowest < @stress_line { expect @heard is some(heard) and heard.lowest < lowest + 1 }

  // Nor is it left with just an old mail, when the warning has come back or is an hour away.
  if @heard is some(heard) and now() >= heard.at + 15 {
    if heard.was_switched or now() >= heard.at + 120 or now() >= from - 60 {
      expect not heard.is_stale
    }

    if now() >= from - 60 { expect heard.at >= from - 60 }
  }

  // Once the crossing has passed, no reading is over an hour newer than the last mail.
  if @heard is some(heard) and now() >= from {
    expect @counted().all(each => each.at <= heard.at + 60)
  }
}

fn check(edit pens: List<Model>, staff: TestClient, since: Checkpoint) {
  wait(3s)
  all = staff.get("/forecasts")
  for i in 0..pens.size {
    edit pen = pens[i]
    shown = staff.get("/pens/{pen.id}/forecast")
    pen.check_uses(shown)
    expected = pen.forecast()
    check_shown(shown, expected, pen.readings.all(each => now() - each.at > 120))
    expect all.json_at("forecasts.{i}") == shown.body
    pen.check_mail(expected?.crossing?.from, since)
  }
}

fn restart(edit pens: List<Model>, change: Restart) {
  match change {
    :moved(level) => {
      place = Place { latitude: -42.88 + F64(level) * 5.0, longitude: 167.33 - F64(level) * 15.0 }
      for edit pen in pens { pen.place = place }
      start(["LATITUDE={place.latitude}", "LONGITUDE={place.longitude}"])
    }
    :new_crew(first, second) => {
      var crew: List<Person> = [first]
      if second is some(person) { crew.push(person) }
      for edit pen in pens { pen.crew = crew }
      start(["NIGHT_CREW={crew.map(person => "{person.name}@farm.example").join(",")}"])
    }
  }
}

fn take_step(edit pens: List<Model>, staff: TestClient, step: Step) {
  before_action = checkpoint()
  if step.trouble is :mail_outage { set_peer("smtp", :down, optional: true) }
  is_unknown = step.action is :remove(probe)
    and not pens[Int(step.pen)].readings.any(each => each.probe == probe)
  status = pens[Int(step.pen)].send(staff, step.action).status()
  if is_unknown { expect status == 404 } else { expect status is 200 | 204 }
  match step.trouble {
    :calm => {}
    :power_failure => {
      power_loss()
      start([])
    }
    :mail_outage => {
      wait(2s)
      set_peer("smtp", :ok, optional: true)
      wait(20s)
    }
  }

  check(edit pens, staff, before_action)
  if step.restart is some(change) {
    before_restart = checkpoint()
    restart(edit pens, change)
    check(edit pens, staff, before_restart)
  }

  // Each step starts on a minute and ends within it, so no reminder falls due in the middle of one.
  before_pause = checkpoint()
  move_clock(moment_of(now() + step.pause.minutes) - Moment.from_ms(before_pause.at))
  check(edit pens, staff, before_pause)
}

fn play(steps: [Step]) {
  scenes.with_server(() => {
    mara = scenes.manager()
    var pens = List<Model>()
    for pen in PenId.all {
      scenes.set_up_pen(mara, pen.name)
      var model = Model { id: pen.name, gateway: scenes.with_key(scenes.new_key(mara, pen.name)) }
      _ = model.send(mara, :evening(Int(pen) + 1, 1, false))
      pens.push(model)
    }

    for pen in PenId.all {
      take_step(edit pens, mara, Step {
        pen,
        action: :reading(:top, 1, false),
        trouble: :calm,
        restart: none,
        pause: :moment,
      })
    }

    for step in steps { take_step(edit pens, mara, step) }
  })
}

test "on any night, each forecast is that of what was sent, and each warning is mailed in time" (
  steps: Steps,
) {
  set_time_limit(5m)
  play(steps)
}

// Drawn steps seldom give one probe enough readings to measure.
test "a night with a measured use that comes and goes, across failures and a move" {
  step = Step {
    pen: :north,
    action: :reading(:top, 1, false),
    trouble: each(:calm, :power_failure, :mail_outage),
    restart: none,
    pause: :hour,
  }

  play([
    step,
    Step { ..step, action: :reading(:top, 2, false), pause: :quarter },
    Step { ..step, action: :reading(:top, 0, false), pause: :quarter },
    Step { ..step, action: :reading(:top, 3, false), restart: :moved(2) },
    Step { ..step, action: :switch(true) },
    Step { ..step, action: :reading(:top, 3, true) },
    Step { ..step, action: :reading(:top, 4, false), pause: :long },
    Step { ..step, action: :remove(:top) },
    step,
  ])
}

test "a night with an inflow that comes, sours and goes while the readings fall" {
  step = Step {
    pen: :north,
    action: :setup(1, 3, 5, Flow { amount: 5, oxygen: 1 }),
    trouble: each(:calm, :power_failure, :mail_outage),
    restart: none,
    pause: :hour,
  }

  play([
    step,
    Step { ..step, action: :reading(:top, 2, false), pause: :quarter },
    Step { ..step, action: :switch(true), pause: :quarter },
    Step { ..step, action: :setup(1, 3, 5, Flow { amount: 5, oxygen: 5 }) },
    Step { ..step, action: :reading(:top, 0, false) },
    step,
    Step { ..step, action: :setup(1, 3, 5, none) },
  ])
}

test "a night when the paddle fails, and is stopped and started again" {
  step = Step {
    pen: :north,
    action: :switch(true),
    trouble: each(:calm, :power_failure, :mail_outage),
    restart: none,
    pause: :hour,
  }

  play([
    Step { ..step, action: :setup(0, 5, 0, Flow { amount: 5, oxygen: 0 }) },
    step,
    Step { ..step, action: :reading(:top, 1, false) },
    Step { ..step, action: :reading(:top, 3, false), pause: :short },
    Step { ..step, action: :switch(false), pause: :moment },
    Step { ..step, pause: :short },
    Step { ..step, action: :reading(:top, 3, false) },
    Step { ..step, action: :reading(:top, 4, false) },
  ])
}
