// The level at each minute, as the claims speak of it, and the proofs of what moves it which way.
part of projection

// Whether the same aerators are listed, and each is on in `more` whenever it's on in `fewer`, and
// was started since any reading that it was started since there.
pub spec fn runs_at_least(more: [Aerator], fewer: [Aerator]) -> Bool {
  more.size == fewer.size and every i in 0..fewer.size {
    more[i].rating == fewer[i].rating
      and if fewer[i].on_since is some(since) {
        more[i].on_since is some(sooner)
          and sooner <= since
          and more[i].revision >= fewer[i].revision
      }
  }
}

pub proof fn aeration_never_lowers_an_hour(night: Night, more: Aerators) {
  require runs_at_least(more, night.aerators)

  claim if project(night) returns before {
    if project(Night { ..night, aerators: more }) returns after { is_no_lower(after, before) }
  }

  prove every projection: Projection, start: Int, from: Int, until: Int {
    lowest_between(projection, more, start, from, until)
      >= lowest_between(projection, night.aerators, start, from, until)
  } by {
    lowest_is_no_lower(projection, projection, more, night.aerators, start, from, until)
  }
}

// Whether the forecasts have the same hours, and none is lower `after` than `before`.
pub spec fn is_no_lower(after: Forecast, before: Forecast) -> Bool {
  after.hours.size == before.hours.size and every i, hour in before.hours {
    after.hours[i].from == hour.from and after.hours[i].oxygen >= hour.oxygen
  }
}

pub proof fn richer_inflow_never_lowers_an_hour(night: Night, richer: Inflow) {
  require night.inflow is some(poorer) and is_as_rich(richer, poorer)

  claim if project(night) returns before {
    if project(Night { ..night, inflow: richer }) returns after { is_no_lower(after, before) }
  }

  spec enriched = Night { ..night, inflow: richer }
  if project(night) returns before {
    if project(enriched) returns after {
      prove night.start() == enriched.start()
      prove every i, hour in before.hours { after.hours[i].oxygen >= hour.oxygen } by {
        spec clock_hour = night.start() / 60 + i
        prove is_lowest_of_all(hour.oxygen, night, clock_hour)
        prove is_lowest_of_all(after.hours[i].oxygen, enriched, clock_hour)
        prove every sample in night.samples {
          own_level(enriched, sample, clock_hour) >= own_level(night, sample, clock_hour)
        } by {
          lowest_is_no_lower(
            usual_projection(enriched, sample),
            usual_projection(night, sample),
            night.aerators,
            night.aerators,
            sample.at,
            max(clock_hour * 60, sample.at),
            min(clock_hour * 60 + 60, night.dawn),
          )
        }
      }
    }
  }
}

// Whether it's the same flow, with no less oxygen.
pub spec fn is_as_rich(inflow: Inflow, other: Inflow) -> Bool {
  inflow.m3_h == other.m3_h and inflow.oxygen_mg_l >= other.oxygen_mg_l
}

// With no inflow there's one projection, which only the aerators and the use move, unless a fall is
// within an hour of the line.
pub proof fn one_projection_without_inflow_or_fall(night: Night, sample: Sample, minute: Int) {
  require night.inflow is none, sample.at <= minute, not is_near_line(sample, night.stress_line)

  claim if projections_of(night, sample) returns projections {
    projections is [only]
      and own_level_at(night, sample, minute + 1) == max(
        only.saturation
          - (only.saturation - own_level_at(night, sample, minute)) * only.inertia / (
            only.inertia + aeration_at(night.aerators, none, minute)
          )
          - only.used,
        0,
      )
  }
}

pub proof fn measuring_never_raises_an_hour(night: Night, unmeasured: Night) {
  require unmeasured == Night { ..night, samples: unmeasured.samples }
  require unmeasured.samples.size == night.samples.size
  require every i, sample in night.samples {
    unmeasured.samples[i] == Sample { ..sample, measured_use: none, fall: none }
  }

  claim if project(night) returns ours {
    if project(unmeasured) returns by_fish {
      is_no_lower(by_fish, ours) and warns_no_later(ours, by_fish)
    }
  }

  if project(night) returns ours {
    if project(unmeasured) returns by_fish {
      prove night.start() == unmeasured.start()
      prove every i, hour in ours.hours { by_fish.hours[i].oxygen >= hour.oxygen } by {
        spec clock_hour = night.start() / 60 + i
        prove is_lowest_of_all(hour.oxygen, night, clock_hour)
        prove is_lowest_of_all(by_fish.hours[i].oxygen, unmeasured, clock_hour)
        prove every j, sample in night.samples {
          own_level(unmeasured, unmeasured.samples[j], clock_hour)
            >= own_level(night, sample, clock_hour)
        } by {
          lowest_is_no_lower(
            usual_projection(unmeasured, unmeasured.samples[j]),
            usual_projection(night, sample),
            night.aerators,
            night.aerators,
            sample.at,
            max(clock_hour * 60, sample.at),
            min(clock_hour * 60 + 60, night.dawn),
          )
        }
      }
    }
  }
}

// With no aerator running, each hour is as low as the measured use would bring the reading by its
// end, whatever flows in. The use is rounded down to a millionth of a mg/L a minute. A use of 0 is
// no fall, so an inflow may raise that reading.
pub proof fn a_measured_fall_goes_on(night: Night, sample: Sample, use: UsePerHour) {
  require night.samples.has(sample), sample.measured_use == use, night.dawn - sample.at <= 720
  require every aerator in night.aerators { aerator.on_since is none }
  require use > 0 or night.inflow is none

  claim if project(night) returns forecast {
    every hour in forecast.hours {
      if hour.until > sample.at {
        hour.oxygen.units * 10_000 <= max(
          sample.oxygen.units * 10_000 - use.units * 10_000 / 60 * (hour.until - sample.at),
          0,
        )
      }
    }
  }

  if project(night) returns forecast {
    prove every i, hour in forecast.hours {
      if hour.until > sample.at {
        hour.oxygen.units * 10_000 <= max(
          sample.oxygen.units * 10_000 - use.units * 10_000 / 60 * (hour.until - sample.at),
          0,
        )
      }
    } by {
      prove hour.oxygen.units <= own_level(night, sample, night.start() / 60 + i)
      still_water_falls(
        projection_without_inflow(night, sample) else usual_projection(night, sample),
        night.aerators,
        use.units * 10_000 / 60,
        sample.at,
        hour.until,
      )
    }
  }
}

// Whether the sample has a fall, and an hour of that would leave it below the line.
spec fn is_near_line(sample: Sample, line: StressLine) -> Bool {
  sample.fall is some(fall)
    and fall.per_hour > 0
    and sample.oxygen.units - fall.per_hour.units < line.units
}

// If a fall would take its reading below the line in some number of minutes, up to an hour and by
// dawn, the crossing begins no later. No setting matters, except an aerator that was started since.
pub proof fn a_fall_to_the_line_is_warned_about(
  night: Night,
  sample: Sample,
  fall: Fall,
  minutes: Int,
) {
  require night.samples.has(sample), sample.fall == fall
  require 0 <= minutes <= 60, sample.at + minutes <= night.dawn
  require sample.oxygen.units * 60 - fall.per_hour.units * minutes < night.stress_line.units * 60
  require every aerator in night.aerators {
    aerator.on_since is none or aerator.revision <= fall.revision
  }

  claim if project(night) returns forecast {
    forecast.crossing is some(crossing) and crossing.from <= sample.at + minutes
  }

  if projection_by_fall(night, sample) returns some(projection) {
    still_water_falls(projection, night.aerators, projection.used, sample.at, sample.at + minutes)
    prove own_level_at(night, sample, sample.at + minutes) < night.stress_line.units * 10_000
  }
}

proof fn still_water_falls(
  projection: Projection,
  aerators: [Aerator],
  fall: Int,
  start: Int,
  minute: Int,
) {
  require 0 <= fall <= projection.used, start <= minute, projection.inflow is none
  require every aerator in aerators {
    aerator.on_since is none or not is_counted(aerator, projection.started_after)
  }

  claim level_at(projection, aerators, start, minute)
    <= max(projection.first - fall * (minute - start), 0)
  decreases minute - start

  if minute > start {
    still_water_falls(projection, aerators, fall, start, minute - 1)
  }
}

pub proof fn more_samples_never_hide_a_warning(fewer: Night, more: Night) {
  require fewer == Night { ..more, samples: fewer.samples }
  require every sample in fewer.samples { more.samples.has(sample) }

  claim if project(fewer) returns own {
    if project(more) returns whole { warns_no_later(whole, own) }
  }

  if project(fewer) returns own {
    if project(more) returns whole {
      prove more.start() <= fewer.start()
      prove every i, hour in own.hours {
        whole.hours.get(fewer.start() / 60 - more.start() / 60 + i) is some(same)
          and same.from <= hour.from
          and same.oxygen <= hour.oxygen
      } by {
        spec clock_hour = fewer.start() / 60 + i
        prove is_lowest_of_all(hour.oxygen, fewer, clock_hour)

        // The same hour of `whole` is the lowest among those samples and more, so it's no higher.
        prove is_lowest_of_all(whole.hours[clock_hour - more.start() / 60].oxygen, more, clock_hour)
      }
    }
  }
}

pub spec fn warns_no_later(forecast: Forecast, other: Forecast) -> Bool {
  if other.crossing is some(theirs) { forecast.crossing is some(ours) and ours.from <= theirs.from }
}

spec fn is_counted(aerator: Aerator, started_after: Int?) -> Bool {
  if started_after is some(revision) { aerator.revision > revision }
}

spec fn output_at(aerator: Aerator, started_after: Int?, minute: Int) -> Int {
  if is_counted(aerator, started_after) and aerator.on_since is some(since) and since <= minute {
    aerator.rating
  } else {
    0
  }
}

spec fn aeration_at(aerators: [Aerator], started_after: Int?, minute: Int) -> Int {
  claim result >= 0

  aerators.sum(aerator => output_at(aerator, started_after, minute))
}

spec fn next_level(projection: Projection, level: Int, aeration: Int) -> Int {
  aired = aerated(projection, level, aeration)
  inflow = projection.inflow else return max(aired - projection.used, 0)
  min(max(mixed_with(inflow, projection.volume, aired) - projection.used, 0), projection.saturation)
}

spec fn aerated(projection: Projection, level: Int, aeration: Int) -> Int {
  gap = (projection.saturation - level) * projection.inertia
    / (projection.inertia + max(aeration, 0))
  projection.saturation - gap
}

// (level × volume + oxygen × q) ÷ (volume + q), where q is a sixtieth of an hour's flow.
spec fn mixed_with(inflow: Inflow, volume: CubicMeters, level: Int) -> Int {
  (level * volume * 60 + inflow.oxygen_mg_l.units * 10_000 * inflow.m3_h)
    / (volume * 60 + inflow.m3_h)
}

spec fn level_at(projection: Projection, aerators: [Aerator], start: Int, minute: Int) -> Int {
  claim 0 <= result <= projection.saturation
  decreases max(minute - start, 0)

  if minute <= start { return projection.first }
  next_level(
    projection,
    level_at(projection, aerators, start, minute - 1),
    aeration_at(aerators, projection.started_after, minute - 1),
  )
}

spec fn lowest_between(
  projection: Projection,
  aerators: [Aerator],
  start: Int,
  from: Int,
  until: Int,
) -> Int {
  claim result >= 0
  claim every minute in from..=until { result <= level_at(projection, aerators, start, minute) }
  decreases max(until - from, 0)

  level = level_at(projection, aerators, start, until)
  if until <= from {
    level
  } else {
    min(lowest_between(projection, aerators, start, from, until - 1), level)
  }
}

spec fn has_lowest_level(
  hour: Hour,
  projection: Projection,
  aerators: [Aerator],
  start: Int,
) -> Bool {
  hour.oxygen.units
    == lowest_between(projection, aerators, start, hour.from, hour.until) / ng_per_hundredth
}

// The lowest level that one sample's projection has in an hour on the clock, in hundredths.
spec fn own_level(night: Night, sample: Sample, clock_hour: Int) -> Int {
  (from, until) = (max(clock_hour * 60, sample.at), min(clock_hour * 60 + 60, night.dawn))
  first = lowest_between(usual_projection(night, sample), night.aerators, sample.at, from, until)
  by_use = if projection_without_inflow(night, sample) is some(projection) {
    lowest_between(projection, night.aerators, sample.at, from, until)
  } else {
    first
  }

  by_fall = if projection_by_fall(night, sample) is some(projection) {
    lowest_between(projection, night.aerators, sample.at, from, until)
  } else {
    first
  }

  min(first, min(by_use, by_fall)) / ng_per_hundredth
}

// The same for just these projections, as `course_from` takes them in.
spec fn lowest_of(projections: [Projection], night: Night, sample: Sample, clock_hour: Int) -> Int {
  require projections.size > 0

  (from, until) = (max(clock_hour * 60, sample.at), min(clock_hour * 60 + 60, night.dawn))
  last = projections.size - 1
  level =
    lowest_between(projections[last], night.aerators, sample.at, from, until) / ng_per_hundredth
  if last == 0 {
    level
  } else {
    min(lowest_of(projections[..last], night, sample, clock_hour), level)
  }
}

// The level of one sample's projection at a minute, or the lowest if it has several.
spec fn own_level_at(night: Night, sample: Sample, minute: Int) -> Int {
  first = level_at(usual_projection(night, sample), night.aerators, sample.at, minute)
  by_use = if projection_without_inflow(night, sample) is some(projection) {
    level_at(projection, night.aerators, sample.at, minute)
  } else {
    first
  }

  by_fall = if projection_by_fall(night, sample) is some(projection) {
    level_at(projection, night.aerators, sample.at, minute)
  } else {
    first
  }

  min(first, min(by_use, by_fall))
}

// Whether working out the sample's projections ends without a panic. A proof has to know that
// before it can use their claims.
spec fn can_be_projected(night: Night, sample: Sample) -> Bool {
  usual_projection(night, sample) returns _
    and projection_without_inflow(night, sample) returns _
    and projection_by_fall(night, sample) returns _
}

spec fn is_course(levels: [MgPerLiter], night: Night, sample: Sample) -> Bool {
  levels.size == night.dawn.ceil_div(60) - sample.at / 60
    and every i, level in levels { level.units == own_level(night, sample, sample.at / 60 + i) }
}

// Whether it's the lowest level in this hour, among the samples that were taken in it or before.
spec fn is_lowest_of_all(level: MgPerLiter, night: Night, clock_hour: Int) -> Bool {
  (every sample in night.samples {
    if sample.at / 60 <= clock_hour { level.units <= own_level(night, sample, clock_hour) }
  })
    and any sample in night.samples {
      sample.at / 60 <= clock_hour and level.units == own_level(night, sample, clock_hour)
    }
}

// The place in a night's hours of the one that has this minute. Dawn belongs to the last.
spec fn hour_with(minute: Int, start: Int, dawn: Int) -> Int {
  min(minute, dawn - 1) / 60 - start / 60
}

proof fn aeration_is_no_lower(more: [Aerator], fewer: [Aerator], started_after: Int?, minute: Int) {
  require runs_at_least(more, fewer)
  claim aeration_at(more, started_after, minute) >= aeration_at(fewer, started_after, minute)

  if more.size > 0 {
    aeration_is_no_lower(more[..more.size - 1], fewer[..fewer.size - 1], started_after, minute)
  }
}

// Whether they're the same, except that `mild` may use less and have a richer inflow.
spec fn is_as_mild(mild: Projection, harsh: Projection) -> Bool {
  mild == Projection { ..harsh, basis: mild.basis, used: mild.used, inflow: mild.inflow }
    and mild.used <= harsh.used
    and if harsh.inflow is some(poorer) {
      mild.inflow is some(richer) and is_as_rich(richer, poorer)
    } else {
      mild.inflow is none
    }
}

proof fn next_level_is_no_lower(
  mild: Projection,
  harsh: Projection,
  high: Int,
  low: Int,
  more: Int,
  less: Int,
) {
  require is_as_mild(mild, harsh), low <= high <= mild.saturation, 0 <= less <= more
  claim next_level(mild, high, more) >= next_level(harsh, low, less)

  spec from_high = aerated(mild, high, more)
  spec from_low = aerated(harsh, low, less)
  if mild.inflow is some(richer) and harsh.inflow is some(poorer) {
    mixing_is_no_lower(richer, poorer, mild.volume, from_high, from_low)
  }
}

proof fn mixing_is_no_lower(
  richer: Inflow,
  poorer: Inflow,
  volume: CubicMeters,
  high: Int,
  low: Int,
) {
  require is_as_rich(richer, poorer), low <= high
  claim mixed_with(richer, volume, high) >= mixed_with(poorer, volume, low)
}

proof fn level_is_no_lower(
  mild: Projection,
  harsh: Projection,
  more: [Aerator],
  fewer: [Aerator],
  start: Int,
  minute: Int,
) {
  require is_as_mild(mild, harsh), runs_at_least(more, fewer)
  claim level_at(mild, more, start, minute) >= level_at(harsh, fewer, start, minute)
  decreases max(minute - start, 0)

  if minute > start {
    level_is_no_lower(mild, harsh, more, fewer, start, minute - 1)

    // Each aerator that's running in `fewer` is running in `more`, so there's no less air.
    aeration_is_no_lower(more, fewer, mild.started_after, minute - 1)

    // The heart of it: water that starts no lower, gets no less air, takes in no poorer water and
    // uses no more ends the minute no lower.
    next_level_is_no_lower(
      mild,
      harsh,
      level_at(mild, more, start, minute - 1),
      level_at(harsh, fewer, start, minute - 1),
      aeration_at(more, mild.started_after, minute - 1),
      aeration_at(fewer, harsh.started_after, minute - 1),
    )
  }
}

proof fn lowest_is_no_lower(
  mild: Projection,
  harsh: Projection,
  more: [Aerator],
  fewer: [Aerator],
  start: Int,
  from: Int,
  until: Int,
) {
  require is_as_mild(mild, harsh), runs_at_least(more, fewer)
  claim lowest_between(mild, more, start, from, until)
    >= lowest_between(harsh, fewer, start, from, until)
  decreases max(until - from, 0)

  level_is_no_lower(mild, harsh, more, fewer, start, until)
  if until > from {
    lowest_is_no_lower(mild, harsh, more, fewer, start, from, until - 1)
  }
}
