// Drawn readings and settings, saved as the routes save them but with no server, so that there can
// be enough of them to fill two hours.
import ./minutes { Minute, moment_of }
import ./pen { AeratorSetup, AeratorSetups, Evening, Name, Pen, Reading, Setup }
import ./projection { Forecast, Measured }
import ./state as stored { State }
import ./sun { Day }
import ./trend_model { History, Pond, Seen, rounds_to }
import ./trend
import ./water { GramsPerHour, Inflow, MgPerLiter }

type Probe = top | bottom
type Few = Int where 0 <= it <= 3
type Level = Int where 0 <= it <= 30

table Pause | minutes: Int {
  instant   | 0
  moment    | 1
  short     | 14
  quarter   | 15
  half      | 31
  span      | 45
  hour      | 60
}

type Setting =
  | switch(is_big: Bool, on: Bool)
  | evening(warmth: Few, is_big_on: Bool)
  | setup(volume: Few, has_big: Bool, is_small_rerated: Bool)
  | remove(Probe)

// Each of the readings is after a pause, and may be dated 20 minutes before it arrives.
data Posting { pause: Pause, probe: Probe, level: Level, is_late: Bool }
data Step { postings: List<Posting>, setting: Setting }

// `aerators` has each one's rating, and whether it's on.
data Model {
  now: Minute = 1200,
  volume: Int = 1000,
  temperature: Int? = none,
  aerators: Map<Text, (Int, Bool)> = Map(),
  changed_at: Int = 0,
  histories: Map<Probe, History> = Map(),
}

fn day_around(now: Minute) -> Day {
  Day { began: now - now % 1440, dawn: now - now % 1440 + 1440 }
}

fn Model.running(self) -> Map<Text, Int> {
  Map.of_pairs(@aerators.filter_map((name, state) => if state.1 { (name, state.0) } else { none }))
}

fn Model.post(edit self, pen: Pen, posting: Posting) -> Pen {
  @now += posting.pause.minutes
  (at, day) = (@now - if posting.is_late { 20 } else { 0 }, day_around(@now))
  oxygen = MgPerLiter.units(1000 - posting.level * 23)
  pond = @temperature.map(temperature => Pond {
    volume: @volume,
    temperature,
    aeration: @running().values().sum(),
    changed_at: @changed_at,
  })

  edit history = @histories.get_or_insert(posting.probe, History {})
  is_latest = history.seen.all(each => (each.at, -each.oxygen) < (at, -F64(oxygen)))
  if is_latest {
    history.add(Seen { at, oxygen: F64(oxygen) }, day.began, pond)
  }

  reading = Reading { probe: posting.probe.name, taken_at: moment_of(at) + 59s, oxygen }
  pen.with_reading(reading, moment_of(@now) + 59s, day)
}

fn Model.set(edit self, take pen: Pen, setting: Setting) -> Pen {
  match setting {
    :switch(is_big, on) => {
      name = if is_big { "big" } else { "small" }
      if edit @aerators.get(name) is some(state) { state.1 = on }
      pen.switched(name, on, @now)
    }
    :evening(warmth, is_big_on) => {
      temperature = 20 - warmth * 5
      @temperature = temperature
      for name in @aerators.keys() {
        @aerators[name] = (@aerators.get(name)?.0 else 0, is_big_on and name == "big")
      }

      running: List<Name> = if is_big_on { ["big"] } else { [] }
      evening = Evening {
        biomass: 1000,
        temperature: water.Degrees(temperature),
        recorded_at: moment_of(@now),
      }

      pen.with_evening(evening, running)
    }
    :setup(volume, has_big, is_small_rerated) => {
      @volume = 1000 + volume * 300
      var aerators = List.filled(1, AeratorSetup {
        name: "small",
        oxygen_g_h: if is_small_rerated { 450 } else { 400 },
      })

      if has_big {
        aerators.insert(volume % 2, AeratorSetup { name: "big", oxygen_g_h: 1818 })
      }

      @aerators = Map.of(
        aerators,
        each => (Text(each.name), (Int(each.oxygen_g_h), @running().has(each.name))),
      )
      pen.set_up(Setup { volume_m3: @volume, stress_line_mg_l: 3, aerators })
      pen
    }
    :remove(probe) => {
      @histories[probe] = History {}
      pen.without_probe(probe.name)
    }
  }
}

fn Model.change(edit self, edit state: State, setting: Setting) {
  running = @running()
  state.save_pen("north", @set(state.pen("north"), setting), moment_of(@now))
  if @running() != running { @changed_at = @now }
  @check(state.pen("north"))
}

fn Model.check(self, pen: Pen) {
  for reading in pen.readings.filter(each => each.is_in(day_around(@now))) {
    history = @histories.get(Probe.from_name(reading.probe) else panic("it was drawn"))
    expect rounds_to(history?.use, reading.trend.measured_use)
    expect rounds_to(history?.fall, reading.trend.fall?.per_hour)
  }
}

test "whatever is sent, each probe's measured use and fall are the model's" (
  steps: List<Step>,
  has_evening: Bool,
) {
  var model = Model {}, state = stored.empty()
  state.save_pen("north", Pen(Setup { volume_m3: 1000, stress_line_mg_l: 3 }), moment_of(model.now))
  model.change(edit state, :setup(0, true, false))
  if has_evening { model.change(edit state, :evening(0, true)) }
  for step in steps {
    for posting in step.postings {
      pen = model.post(state.pen("north"), posting)
      state.save_pen("north", pen, moment_of(model.now))
      model.check(state.pen("north"))
    }

    model.change(edit state, step.setting)
  }
}

// The probes post at least hourly. Times are in steps of five minutes, and a fall in hundredths of
// a mg/L for each step, so that no reading is rounded.
type Gap = Int where 1 <= it <= 12
type StepDrop = Int where 0 <= it <= 15
type RealStepDrop = Int where 1 <= it <= 15

fn with_level(pen: Pen, at: Minute, oxygen: Measured) -> Pen {
  reading = Reading { probe: "top", taken_at: moment_of(at), oxygen }
  pen.with_reading(reading, moment_of(at), day_around(at))
}

test "readings that have fallen steadily for two hours are projected to go on falling as fast" (
  before: List<(Gap, Measured)>,
  gaps: List<Gap>,
  usual_gap: Gap,
  fall: StepDrop,
) {
  expect_fall_to_go_on(
    Setup { volume_m3: 1000, stress_line_mg_l: 3 },
    100,
    before,
    gaps,
    usual_gap,
    fall,
  )
}

test "so are such readings in a pen with any inflow, whether its fish use more or less than that" (
  inflow: Inflow,
  biomass: u16,
  before: List<(Gap, Measured)>,
  gaps: List<Gap>,
  usual_gap: Gap,
  fall: RealStepDrop,
) {
  setup = Setup { volume_m3: 1000, stress_line_mg_l: 3, inflow }
  expect_fall_to_go_on(setup, biomass, before, gaps, usual_gap, fall)
}

fn expect_fall_to_go_on(
  setup: Setup,
  biomass: u16,
  before: [(Gap, Measured)],
  gaps: List<Gap>,
  usual_gap: Gap,
  fall: StepDrop,
) {
  evening = Evening { biomass, temperature: 20, recorded_at: moment_of(0) }
  (pen, last) =
    after_steady_fall(Pen(setup).with_evening(evening, []), 600, before, gaps, usual_gap, fall)
  for hour in forecast_at(last.at, pen).hours {
    expect hour.oxygen.units <= max(last.oxygen.units - fall * (hour.until - last.at) / 5, 0)
  }
}

fn forecast_at(now: Minute, pen: Pen) -> Forecast {
  projection.project(pen.night(day_around(now)) else panic("it has a reading"))
}

// Has the pen read whatever is in `before`, and then fall from 9.00 for two hours or a little more.
// Returns it with its last reading.
fn after_steady_fall(
  take pen: Pen,
  start: Minute,
  before: [(Gap, Measured)],
  gaps: List<Gap>,
  usual_gap: Gap,
  fall: StepDrop,
) -> (Pen, trend.Level) {
  var at = start
  for (gap, oxygen) in before.first_items(6) {
    pen = with_level(pen, at, oxygen)
    at += gap * 5
  }

  var steps = 0, level = 900
  pen = with_level(pen, at, 9)
  for gap in gaps + List.filled(24, usual_gap) {
    if steps >= 24 { break }
    steps += gap
    at += gap * 5
    level -= gap * fall
    pen = with_level(pen, at, MgPerLiter.units(level))
  }

  (pen, trend.Level { at, oxygen: MgPerLiter.units(level) })
}

// From this long after sunrise, the readings end at least an hour before the next.
type Start = Int where 0 <= it <= 840
type WithinHour = Int where 0 <= it <= 59

test "whatever its settings say, a pen that's falling to its line within the hour is warned about" (
  rating: GramsPerHour?,
  inflow: Inflow?,
  biomass: u16,
  start: Start,
  before: List<(Gap, Measured)>,
  gaps: List<Gap>,
  usual_gap: Gap,
  fall: RealStepDrop,
  minutes_left: WithinHour,
) {
  aerators: AeratorSetups = if rating is some(oxygen_g_h) {
    [AeratorSetup { name: "a", oxygen_g_h }]
  } else {
    []
  }

  setup = Setup { volume_m3: 1000, stress_line_mg_l: 3, aerators, inflow }
  evening = Evening { biomass, temperature: 20, recorded_at: moment_of(0) }
  (pen, last) =
    after_steady_fall(Pen(setup).with_evening(evening, ["a"]), start, before, gaps, usual_gap, fall)

  stress_line = MgPerLiter.units(last.oxygen.units - fall * minutes_left / 5)
  expect forecast_at(last.at, Pen { ..pen, stress_line }).crossing is some(crossing)
    and crossing.from <= last.at + minutes_left + 1
}
