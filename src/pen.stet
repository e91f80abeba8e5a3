// What is known about one pen, and the ways in which that changes.
part pen_proofs

import json { Json }
import ./minutes { Minute }
import ./projection { Aerator, Aerators, Measured, Night, Sample, StressLine }
import ./sun { Day }
import ./trend { Conditions, Level, Trend }
import ./water {
  Celsius, CubicMeters, GramsPerHour, Inflow, Kilograms, RespirationRate, UsePerHour,
}

// Names a pen, an aerator or a probe. It has one spelling, and is safe in a path and a subject
// line.
pub type Name = Text where is_name(it), "must be 1 to 40 of a-z, 0-9, - and _"

fn is_name(text: Str) -> Bool {
  1 <= text.size <= 40 and text.bytes.all(byte => byte is 'a'..='z' | '0'..='9' | '-' | '_')
}

pub data Pen {
  volume: CubicMeters,
  stress_line: StressLine,
  respiration: RespirationRate,
  aerators: Aerators,
  inflow: Inflow? = none,
  evening: Evening? = none,
  readings: List<Reading> = [],         // the latest from each probe
  posted_at: Moment? = none,            // the server's time when a reading last arrived
  aeration_changed_at: Minute? = none,  // set when this is saved, except by earlier releases
  revision: Int = 0,                    // the State's revision when this was last saved
}

// `taken_at` is never after the reading arrived. `lead` is how much later its gateway dated it.
pub data Reading {
  probe: Text,
  taken_at: Moment,
  oxygen: Measured,
  lead: Duration = 0s,
  trend: Trend = Trend {},
}

fn Reading.level(self) -> Level { Level { at: minutes.minute_of(@taken_at), oxygen: @oxygen } }

// The time by the gateway's own clock, which puts one probe's readings in order.
fn Reading.dated(self) -> Moment { @taken_at + @lead }

// It stands until staff record another.
pub data Evening { biomass: Kilograms, temperature: Celsius, recorded_at: Moment }

// The facts that seldom change, as the manager sends them.
pub data Setup is Json {
  volume_m3: CubicMeters,
  stress_line_mg_l: StressLine,
  respiration_mg_kg_h: RespirationRate = 300,
  aerators: AeratorSetups = [],
  inflow: Inflow? = none,
}

pub data AeratorSetup { name: Name, oxygen_g_h: GramsPerHour }

pub type AeratorSetups = List<AeratorSetup>
  where it.size <= projection.max_aerators and Set.of(it.map(each => each.name)).size == it.size,
    "must be at most 32, with different names"

// Whether the pen has the settings that the manager sent.
pub spec fn Pen.has_setup(self, setup: Setup) -> Bool {
  @volume == setup.volume_m3
    and @stress_line == setup.stress_line_mg_l
    and @respiration == setup.respiration_mg_kg_h
    and @inflow == setup.inflow
    and @aerators.size == setup.aerators.size
    and every i, sent in setup.aerators {
      @aerators[i].name == sent.name and @aerators[i].rating == sent.oxygen_g_h
    }
}

pub fn Pen.new(setup: Setup) -> Pen {
  claim result.has_setup(setup) and result.evening is none and result.readings.is_empty()
  claim every aerator in result.aerators { aerator.on_since is none }

  Pen {
    volume: setup.volume_m3,
    stress_line: setup.stress_line_mg_l,
    respiration: setup.respiration_mg_kg_h,
    aerators: setup.aerators.map(each => Aerator {
      name: each.name,
      rating: each.oxygen_g_h,
      on_since: none,
    }),
    inflow: setup.inflow,
  }
}

// An aerator that keeps its name stays on if it was on.
pub fn Pen.set_up(edit self, setup: Setup) {
  claim @has_setup(setup) and @evening == old @evening and @readings == old @readings
  claim @posted_at == old @posted_at and @aeration_changed_at == old @aeration_changed_at
  claim every aerator in @aerators {
    if (old @aerators).first_where(each => each.name == aerator.name) is some(before) {
      aerator == Aerator { ..before, rating: aerator.rating }
    } else {
      aerator.on_since is none
    }
  }

  new = Pen(setup)
  aerators = new.aerators.map(aerator => Aerator {
    ..(@aerators.first_where(each => each.name == aerator.name) else aerator),
    rating: aerator.rating,
  })

  self = Pen {
    ..self,
    volume: new.volume,
    stress_line: new.stress_line,
    respiration: new.respiration,
    aerators,
    inflow: new.inflow,
  }
}

pub fn Pen.has_aerator(self, name: Str) -> Bool { @aerators.any(each => each.name == name) }

// Whether the same aerators are running in both, with the same ratings, in whatever order.
pub fn Pen.has_aeration_of(self, other: Pen) -> Bool {
  claim result == (runs_all_of(self, other) and runs_all_of(other, self))

  @aerators.all(each => each.on_since is none or other.runs(each))
    and other.aerators.all(each => each.on_since is none or @runs(each))
}

spec fn runs_all_of(pen: Pen, other: Pen) -> Bool {
  every theirs in other.aerators {
    theirs.on_since is none or any ours in pen.aerators {
      ours.on_since is not none and ours.name == theirs.name and ours.rating == theirs.rating
    }
  }
}

fn Pen.runs(self, aerator: Aerator) -> Bool {
  @aerators.any(each => {
    each.on_since is not none and each.name == aerator.name and each.rating == aerator.rating
  })
}

// When the running aerators last changed. Earlier releases only saved when each was started.
pub fn Pen.steady_since(self) -> Minute {
  @aeration_changed_at else @aerators.filter_map(each => each.on_since).max() else 0
}

// Returns the pen with this aerator on or off. One that's on already keeps the time that it
// started.
pub fn Pen.switched(self, name: Str, on: Bool, now: Minute) -> Pen {
  claim result == Pen { ..self, aerators: result.aerators }
  claim if on { projection.runs_at_least(result.aerators, @aerators) }
  claim result.aerators.size == @aerators.size and every i, before in @aerators {
    result.aerators[i] == Aerator {
      ..before,
      on_since: if before.name != name {
        before.on_since
      } else if on {
        before.on_since else now
      } else {
        none
      },
      revision: if before.name == name and on and before.on_since is none {
        @revision
      } else {
        before.revision
      },
    }
  }

  aerators = @aerators.map(each => if each.name == name { @switch(each, on, now) } else { each })
  Pen { ..self, aerators }
}

// Returns the pen with this evening, and with just the aerators in `running` on.
pub fn Pen.with_evening(self, evening: Evening, running: [Name]) -> Pen {
  claim result == Pen { ..self, evening, aerators: result.aerators }
  claim result.aerators.size == @aerators.size and every i, before in @aerators {
    result.aerators[i] == Aerator {
      ..before,
      on_since: if running.any(name => name == before.name) {
        before.on_since else minutes.minute_of(evening.recorded_at)
      } else {
        none
      },
      revision: if running.any(name => name == before.name) and before.on_since is none {
        @revision
      } else {
        before.revision
      },
    }
  }

  now = minutes.minute_of(evening.recorded_at)
  aerators = @aerators.map(each => @switch(each, running.any(name => name == each.name), now))
  Pen { ..self, evening, aerators }
}

fn Pen.switch(self, aerator: Aerator, on: Bool, now: Minute) -> Aerator {
  if not on { return Aerator { ..aerator, on_since: none } }
  if aerator.on_since is not none { return aerator }
  Aerator { ..aerator, on_since: now, revision: @revision }
}

// After the clock is set back, a running aerator's start may be dated after `now`. It's running
// already, so it counts from now.
pub fn Pen.with_starts_by(self, now: Minute) -> Pen {
  claim result == Pen { ..self, aerators: result.aerators }
  claim result.aerators.size == @aerators.size and every i, before in @aerators {
    result.aerators[i]
      == if before.on_since is some(since) and since > now {
        Aerator { ..before, on_since: now }
      } else {
        before
      }
  }

  aerators =
    @aerators.map(each => Aerator { ..each, on_since: each.on_since.map(since => min(since, now)) })
  Pen { ..self, aerators }
}

pub const max_probes = 32

// Readings may arrive twice or out of order. Of two that a probe took at once, the lower is kept.
// `day` is the one that `now` is in.
pub fn Pen.with_reading(self, reading: Reading, now: Moment, day: Day) -> Pen {
  claim result == Pen { ..self, readings: result.readings }
  spec new = Reading { ..reading, trend: @trend_after(reading, day) }
  claim every kept in result.readings { kept == new or @readings.has(kept) }

  // The new reading replaces its probe's last, unless it's out of date.
  claim if not @readings.any(each => each.taken_at <= now and outdates(each, reading)) {
    result.readings.has(new)
      and every kept in result.readings { kept == new or kept.probe != reading.probe }
  } else {
    result.readings == @readings
  }

  // Another probe's is only lost to make room, and then only if it's from before sunrise.
  claim every earlier in @readings {
    result.readings.has(earlier)
      or earlier.probe == reading.probe
      or (@readings.size >= 32 and earlier.is_before(day))
  }

  claim if @readings.size <= 32 and @readings.any(each => each.is_before(day)) {
    result.readings.size <= 32
  }

  // After the clock is set back, a probe's reading from the future mustn't hide its new ones.
  if @readings.any(each => each.taken_at <= now and each.supersedes(reading)) { return self }

  var readings = @readings.filter(each => each.probe != reading.probe)
  if readings.size >= max_probes
      and readings.find_min_by(each => each.taken_at) is some(oldest)
      and readings[oldest].is_before(day) {
    _ = readings.remove(oldest)
  }

  readings.push(Reading { ..reading, trend: @trend_after(reading, day) })
  Pen { ..self, readings }
}

// A trend is kept with its probe's latest reading, so it ends when that's removed or the sun rises.
fn Pen.trend_after(self, reading: Reading, day: Day) -> Trend {
  last = @readings.first_where(each => each.probe == reading.probe and not each.is_before(day))
    else return Trend {}
  conditions = @evening.map(evening => Conditions {
    volume: @volume,
    temperature: evening.temperature,
    aeration: @aerators.sum(each => if each.on_since is none { 0 } else { each.rating }),
    steady_since: @steady_since(),
    revision: @revision,
  })

  last.trend.after(last.level(), reading.level(), day.began, conditions)
}

spec fn outdates(reading: Reading, other: Reading) -> Bool {
  if reading.probe != other.probe { return false }
  (sent, other_sent) = (reading.taken_at + reading.lead, other.taken_at + other.lead)
  if sent == other_sent { reading.oxygen <= other.oxygen } else { sent > other_sent }
}

fn Reading.supersedes(self, other: Reading) -> Bool {
  @probe == other.probe
    and (@dated() > other.dated() or (@dated() == other.dated() and @oxygen <= other.oxygen))
}

// Notes that a reading has arrived. If the clock has been set back, others may be dated after
// `now`. One that's dated after the coming sunrise couldn't be projected, so it counts as taken
// now.
pub fn Pen.posted(self, now: Moment, day: Day) -> Pen {
  claim result == Pen { ..self, readings: result.readings, posted_at: now }
  claim result.readings.size == @readings.size and every i, before in @readings {
    result.readings[i]
      == if before.is_after(day) { Reading { ..before, taken_at: now } } else { before }
  }

  readings =
    @readings.map(each => if each.is_after(day) { Reading { ..each, taken_at: now } } else { each })
  Pen { ..self, readings, posted_at: now }
}

pub fn Pen.has_probe(self, name: Str) -> Bool { @readings.any(each => each.probe == name) }

pub fn Pen.without_probe(self, name: Str) -> Pen {
  claim result == Pen { ..self, readings: result.readings }
  claim every kept in result.readings { kept.probe != name and @readings.has(kept) }
  claim every earlier in @readings { earlier.probe == name or result.readings.has(earlier) }

  Pen { ..self, readings: @readings.filter(each => each.probe != name) }
}

pub fn Pen.has_fish(self) -> Bool { @evening is some(evening) and evening.biomass > 0 }

pub fn Pen.newest_reading(self) -> Reading? {
  @readings.max_by(each => (not @is_misdated(each), each.taken_at))
}

// A reading that's dated after the last arrival is from before the clock was set back. It's older
// than it looks, so it mustn't hide a silence.
fn Pen.is_misdated(self, reading: Reading) -> Bool {
  @posted_at is some(posted_at) and reading.taken_at > posted_at
}

// The time that a silence is counted from.
pub fn Pen.last_heard(self) -> Moment? { @newest_reading()?.taken_at else @evening?.recorded_at }

const longest_quiet = 2h

// This goes by whole minutes, so after a reading at any time in 20:00, it's true from 22:01.
pub fn Pen.is_silent(self, now: Minute) -> Bool {
  claim result
    == if @readings.is_empty() {
      @evening is some(evening) and is_over_two_hours_ago(evening.recorded_at, now)
    } else if @readings.all(each => @is_misdated(each)) {
      @readings.all(each => is_over_two_hours_ago(each.taken_at, now))
    } else {
      @readings.all(each => is_over_two_hours_ago(each.taken_at, now) or @is_misdated(each))
    }

  @last_heard() is some(heard) and heard < minutes.moment_of(now) - longest_quiet
}

spec fn is_over_two_hours_ago(time: Moment, now: Minute) -> Bool {
  time + 2h < Moment.from_seconds(now * 60)
}

pub fn Pen.fish_use(self) -> UsePerHour? {
  evening = try @evening
  water.use_per_hour(evening.biomass, @respiration, @volume, evening.temperature)
}

// Returns what the forecast for the end of `day` depends on. That takes an evening, and a reading
// since the last sunrise.
pub fn Pen.night(self, day: Day) -> Night? {
  claim (result is not none) == (@evening is not none and @readings.any(each => each.is_in(day)))
  claim if result is some(night) {
    night.dawn == day.dawn
      and night.stress_line == @stress_line
      and night.aerators == @aerators
      and night.inflow == @inflow
      and night.volume == @volume
      and night.respiration == @respiration
      and @evening is some(evening)
      and night.temperature == evening.temperature
      and night.biomass == evening.biomass
  }

  // It has each of the readings since sunrise, and nothing else.
  claim if result is some(night) {
    (every each in @readings {
      if each.is_in(day) { night.samples.any(sample => is_sample_of(sample, each)) }
    })
      and every sample in night.samples {
        @readings.any(each => each.is_in(day) and is_sample_of(sample, each))
      }
  }

  evening = try @evening
  samples = @readings.filter_map(each => if each.is_in(day) { each.sample() } else { none })
  if samples.is_empty() { return none }
  Night {
    samples,
    dawn: day.dawn,
    temperature: evening.temperature,
    biomass: evening.biomass,
    respiration: @respiration,
    volume: @volume,
    stress_line: @stress_line,
    aerators: @aerators,
    inflow: @inflow,
  }
}

fn Reading.sample(self) -> Sample {
  Sample {
    probe: @probe,
    at: minutes.minute_of(@taken_at),
    oxygen: @oxygen,
    measured_use: @trend.measured_use,
    fall: @trend.fall,
  }
}

spec fn is_sample_of(sample: Sample, reading: Reading) -> Bool {
  sample.probe == reading.probe
    and sample.oxygen == reading.oxygen
    and sample.measured_use == reading.trend.measured_use
    and sample.fall == reading.trend.fall
    and sample.at == reading.taken_at.seconds() / 60
}

pub fn Reading.is_in(self, day: Day) -> Bool {
  minutes.moment_of(day.began) <= @taken_at < minutes.moment_of(day.dawn)
}

fn Reading.is_before(self, day: Day) -> Bool { @taken_at < minutes.moment_of(day.began) }

fn Reading.is_after(self, day: Day) -> Bool { @taken_at >= minutes.moment_of(day.dawn) }
