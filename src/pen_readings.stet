// Keeps the latest reading from each of a pen's probes.
part of pen

pub const max_probes = 32

// Returns the pen once this reading has arrived. `day` is the one that `now` is in.
pub fn Pen.after_arrival(self, reading: Reading, now: Moment, day: Day) -> Pen {
  Pen { ..@with_reading(reading, now, day).with_readings_redated(now, day), posted_at: now }
}

// Readings may arrive twice or out of order. Of two that a probe took at once, the lower is kept.
pub fn Pen.with_reading(self, reading: Reading, now: Moment, day: Day) -> Pen {
  claim result == Pen { ..self, readings: result.readings }
  spec new = Reading { ..reading, trend: @trend_after(reading, day) }
  claim every kept in result.readings { kept == new or @readings.has(kept) }

  // The new reading replaces its probe's last, unless it's out of date.
  claim if not @readings.any(each => each.taken_at <= now and outdates(each, reading)) {
    result.readings.has(new)
      and every kept in result.readings { kept == new or kept.probe != reading.probe }
  } else {
    result.readings == @readings
  }

  // Another probe's is only lost to make room, and then only if it's from before sunrise.
  claim every earlier in @readings {
    result.readings.has(earlier)
      or earlier.probe == reading.probe
      or (@readings.size >= 32 and earlier.is_before(day))
  }

  claim if @readings.size <= 32 and @readings.any(each => each.is_before(day)) {
    result.readings.size <= 32
  }

  if @readings.any(each => not each.is_ahead_of(now) and each.supersedes(reading)) { return self }

  var readings = @readings.filter(each => each.probe != reading.probe)
  if readings.size >= max_probes
      and readings.find_min_by(each => each.taken_at) is some(oldest)
      and readings[oldest].is_before(day) {
    _ = readings.remove(oldest)
  }

  readings.push(Reading { ..reading, trend: @trend_after(reading, day) })
  Pen { ..self, readings }
}

// A trend is kept with its probe's latest reading, so it ends when that's removed or the sun rises.
fn Pen.trend_after(self, reading: Reading, day: Day) -> Trend {
  last = @readings.first_where(each => each.probe == reading.probe and not each.is_before(day))
    else return Trend {}
  conditions = @evening.map(evening => Conditions {
    volume: @volume,
    temperature: evening.temperature,
    aeration: @aerators.sum(each => if each.on_since is none { 0 } else { each.rating }),
    steady_since: @steady_since(),
    revision: @revision,
  })

  last.trend.after(last.level(), reading.level(), day.began, conditions)
}

fn Reading.level(self) -> Level { Level { at: minutes.minute_of(@taken_at), oxygen: @oxygen } }

spec fn outdates(reading: Reading, other: Reading) -> Bool {
  if reading.probe != other.probe { return false }
  (sent, other_sent) = (reading.taken_at + reading.lead, other.taken_at + other.lead)
  if sent == other_sent { reading.oxygen <= other.oxygen } else { sent > other_sent }
}

fn Reading.supersedes(self, other: Reading) -> Bool {
  @probe == other.probe
    and (@dated() > other.dated() or (@dated() == other.dated() and @oxygen <= other.oxygen))
}

// The time by the gateway's own clock, which puts one probe's readings in order.
fn Reading.dated(self) -> Moment { @taken_at + @lead }

pub fn Pen.has_probe(self, name: Str) -> Bool { @readings.any(each => each.probe == name) }

// The search starts at `look_from`, since a good guess saves comparing most of the names.
pub fn Pen.reading_from(self, probe: Str, look_from: Size) -> read Reading? {
  require look_from <= @readings.size
  claim if result is some(found) { found.probe == probe } else { not @has_probe(probe) }

  @readings[look_from..].first_where(each => each.probe == probe)
    else @readings[..look_from].first_where(each => each.probe == probe)
}

pub fn Pen.without_probe(self, name: Str) -> Pen {
  claim result == Pen { ..self, readings: result.readings }
  claim every kept in result.readings { kept.probe != name and @readings.has(kept) }
  claim every earlier in @readings { earlier.probe == name or result.readings.has(earlier) }

  Pen { ..self, readings: @readings.filter(each => each.probe != name) }
}

pub fn Reading.is_in(self, day: Day) -> Bool {
  minutes.moment_of(day.began) <= @taken_at < minutes.moment_of(day.dawn)
}

fn Reading.is_before(self, day: Day) -> Bool { @taken_at < minutes.moment_of(day.began) }

fn Reading.is_after(self, day: Day) -> Bool { @taken_at >= minutes.moment_of(day.dawn) }
