// Projects a pen's oxygen from its readings until dawn, and finds where it crosses the stress line.
part projection_proofs

import json { Json }
import ./minutes { Minute }
import ./water {
  Celsius, CubicMeters, GramsPerHour, Inertia, Inflow, Kilograms, MgPerLiter, NgPerLiter,
  RespirationRate, UsePerHour, UsePerMinute, ng_per_hundredth,
}

pub type Measured = MgPerLiter where 0 <= it <= 50
pub type StressLine = MgPerLiter where 0 < it <= 20

// An aerator only counts from when it was switched on. Otherwise one that was started late would
// seem to undo the hours before. `revision` is the pen's when that was done.
pub data Aerator { name: Text, rating: GramsPerHour, on_since: Minute?, revision: Int = 0 }

pub const max_aerators = 32
pub type Aerators = List<Aerator> where it.size <= max_aerators

// How fast a probe's readings were falling, with nothing added for aerators. `revision` is the
// pen's when that was worked out. It tells which aerators were started later, even within a minute
// or after the clock is set back.
pub data Fall { per_hour: UsePerHour, revision: Int }

// A reading that counts, the minute that it's projected from, and what its probe has measured.
pub data Sample {
  probe: Text,
  at: Minute,
  oxygen: Measured,
  measured_use: UsePerHour? = none,
  fall: Fall? = none,
}

// All that a forecast depends on.
pub data Night {
  samples: List<Sample>,
  dawn: Minute,
  temperature: Celsius,
  biomass: Kilograms,
  respiration: RespirationRate,
  volume: CubicMeters,
  stress_line: StressLine,
  aerators: Aerators,
  inflow: Inflow? = none,
} where samples.size > 0 and every sample in samples { sample.at < dawn }

pub fn Night.start(self) -> Minute {
  claim @samples.any(each => each.at == result) and @samples.all(each => each.at >= result)

  @samples.map(each => each.at).min() else panic("a night has at least one sample")
}

pub fn Night.lowest_reading(self) -> Measured {
  claim @samples.any(each => each.oxygen == result) and @samples.all(each => each.oxygen >= result)

  @samples.map(each => each.oxygen).min() else panic("a night has at least one sample")
}

// What a reading is projected by.
pub type Basis = fish | measured | fall

// One way of projecting a reading, in the units that it's worked out in. `first` is the level that
// it starts at. With `started_after`, only the aerators that were started after that revision
// count.
data Projection {
  basis: Basis,
  used: UsePerMinute,
  inflow: Inflow?,
  started_after: Int?,
  first: NgPerLiter,
  saturation: NgPerLiter,
  inertia: Inertia,
  volume: CubicMeters,
} where first <= saturation

// Returns the reading's one to three projections. Each of its hours is the lowest of them, and its
// basis is that of the last one that's lower in some hour than those before it.
fn projections_of(night: Night, sample: Sample) -> List<Projection> {
  var all: List<Projection> = [usual_projection(night, sample)]
  if projection_without_inflow(night, sample) is some(found) { all.push(found) }
  if projection_by_fall(night, sample) is some(found) { all.push(found) }
  all
}

// Every reading gets this one, by all of the pen's settings and the greater of the two uses.
fn usual_projection(night: Night, sample: Sample) -> Projection {
  claim result.saturation == water.saturation(night.temperature).units * ng_per_hundredth
  claim result.used == max(
    water.use_per_minute(night.biomass, night.respiration, night.volume, night.temperature),
    if night.dawn - sample.at <= 720 and sample.measured_use is some(measured) {
      measured.units * ng_per_hundredth / 60
    } else {
      0
    },
  )
  claim result.inertia == water.inertia(night.volume, night.temperature)
  claim result.first == min(sample.oxygen.units * ng_per_hundredth, result.saturation)
  claim result.volume == night.volume and result.inflow == night.inflow
  claim result.started_after is none

  saturation = water.saturation(night.temperature).units * ng_per_hundredth
  fish = water.use_per_minute(night.biomass, night.respiration, night.volume, night.temperature)
  measured = night.timely_use(sample).map(use => water.per_minute(use)) else 0
  Projection {
    basis: if measured > fish { :measured } else { :fish },
    used: max(fish, measured),
    inflow: night.inflow,
    started_after: none,
    // Algae can leave the water above saturation by day, but that isn't counted on.
    first: min(sample.oxygen.units * ng_per_hundredth, saturation),
    saturation,
    inertia: water.inertia(night.volume, night.temperature),
    volume: night.volume,
  }
}

// A measured use has the inflow's effect in it already, so mixing that in again would level off a
// fall that's still going on. So a pen with an inflow is also projected by that use without it.
fn projection_without_inflow(night: Night, sample: Sample) -> Projection? {
  claim result
    == if night.inflow is not none
        and night.dawn - sample.at <= 720
        and sample.measured_use is some(use)
        and use > 0 {
          Projection {
            ..usual_projection(night, sample),
            basis: :measured,
            used: use.units * ng_per_hundredth / 60,
            inflow: none,
          }
        } else {
          none
        }

  measured = try night.timely_use(sample)
  if night.inflow is none or measured == 0 { return none }
  Projection {
    ..usual_projection(night, sample),
    basis: :measured,
    used: water.per_minute(measured),
    inflow: none,
  }
}

// The others trust the settings, but an aerator or an inflow may have failed. So a reading that's
// within an hour of the line is also projected by its fall, which has their effect in it already.
// Only an aerator that was started since adds anything.
fn projection_by_fall(night: Night, sample: Sample) -> Projection? {
  claim result
    == if sample.fall is some(found) and is_near_line(sample, night.stress_line) {
      Projection {
        ..usual_projection(night, sample),
        basis: :fall,
        used: found.per_hour.units * ng_per_hundredth / 60,
        inflow: none,
        started_after: found.revision,
      }
    } else {
      none
    }

  fall = try sample.fall
  if fall.per_hour == 0 or sample.oxygen - fall.per_hour >= night.stress_line { return none }
  Projection {
    ..usual_projection(night, sample),
    basis: :fall,
    used: water.per_minute(fall.per_hour),
    inflow: none,
    started_after: fall.revision,
  }
}

const measured_use_lead = 12 * 60

// Returns the sample's measured use, if it was taken near enough to dawn for that to count.
fn Night.timely_use(self, sample: Sample) -> UsePerHour? {
  if @dawn - sample.at <= measured_use_lead { sample.measured_use } else { none }
}

// An hour on the clock, or the part of one that's after the first reading and before dawn.
// `oxygen` is the lowest level in it, rounded down.
pub data Hour { from: Minute, until: Minute, oxygen: MgPerLiter }

// A reading, and what it's projected by. `rate` is that measured use or fall, and none for the
// fish.
pub data ProjectedReading {
  probe: Text,
  at: Minute,
  oxygen: Measured,
  basis: Basis,
  rate: UsePerHour?,
}

pub data Forecast { hours: List<Hour>, crossing: Hour?, readings: List<ProjectedReading> = [] }

pub fn Forecast.minimum(self) -> MgPerLiter {
  claim @hours.any(hour => hour.oxygen == result) and @hours.all(hour => hour.oxygen >= result)

  @hours.map(hour => hour.oxygen).min() else panic("a forecast has at least one hour")
}

pub Night is Json
pub Forecast is Json

// Each reading is projected on its own, since an older and higher one may end lower.
pub fn project(night: Night) -> Forecast {
  // The hours run from the earliest reading to dawn, with no gap.
  claim result.hours.size > 0 and result.hours[0].from == night.start()
  claim result.hours[result.hours.size - 1].until == night.dawn
  claim every i in 1..result.hours.size { result.hours[i].from == result.hours[i - 1].until }
  claim result.hours.size == night.dawn.ceil_div(60) - night.start() / 60
  claim every i, hour in result.hours {
    is_hour(hour, night.start() / 60 + i, night.start(), night.dawn)
  }

  claim every hour in result.hours { 0 <= hour.oxygen <= water.saturation(night.temperature) }

  // There's a crossing exactly when some hour is below the line, and it's the first such hour.
  claim (result.crossing is not none) == result.hours.any(hour => hour.oxygen < night.stress_line)
  claim if result.crossing is some(crossing) {
    result.hours.has(crossing)
      and crossing.oxygen < night.stress_line
      and every hour in result.hours {
        if hour.from < crossing.from { hour.oxygen >= night.stress_line }
      }
  }

  // Reporting by the hour hides nothing. If any reading's projection is below the line at any
  // minute up to dawn, there's a warning, and its crossing is no later than that minute.
  claim every sample in night.samples {
    every minute in sample.at..=night.dawn {
      if own_level_at(night, sample, minute) < night.stress_line.units * ng_per_hundredth {
        result.crossing is some(crossing) and crossing.from <= minute
      }
    }
  }

  // Whatever the model says, a pen that has been measured below the line is warned about at once.
  claim every sample in night.samples {
    result.hours[sample.at / 60 - night.start() / 60].oxygen <= sample.oxygen
      and if sample.oxygen < night.stress_line {
        result.crossing is some(crossing) and crossing.from <= sample.at
      }
  }

  claim every i, hour in result.hours {
    is_lowest_of_all(hour.oxygen, night, night.start() / 60 + i)
  }

  claim every sample in night.samples { can_be_projected(night, sample) }

  courses = night.samples.map(sample => course_from(night, sample))
  hours = lowest_hours(night, courses)
  prove every sample in night.samples {
    every minute in sample.at..=night.dawn {
      hours.get(hour_with(minute, night.start(), night.dawn)) is some(hour)
        and hour.from <= minute <= hour.until
        and hour.oxygen.units * ng_per_hundredth <= own_level_at(night, sample, minute)
    }
  }

  prove every sample in night.samples {
    hours.get(sample.at / 60 - night.start() / 60) is some(hour)
      and hour.from <= sample.at
      and hour.oxygen <= sample.oxygen
  } by {
    prove hour_with(sample.at, night.start(), night.dawn) == sample.at / 60 - night.start() / 60
  }

  crossing = hours.first_where(hour => hour.oxygen < night.stress_line)
  readings = List.filled_by(courses.size, i => night.samples[i].projected_by(courses[i].basis))
  Forecast { crossing, hours, readings }
}

fn Sample.projected_by(self, basis: Basis) -> ProjectedReading {
  rate = match basis {
    :fish => none
    :measured => @measured_use
    :fall => @fall?.per_hour
  }

  ProjectedReading { probe: @probe, at: @at, oxygen: @oxygen, basis, rate }
}

// The lowest level that any of one sample's projections has in each hour.
data Course { levels: List<MgPerLiter>, basis: Basis }

fn lowest_hours(night: Night, courses: [Course]) -> List<Hour> {
  proved require courses.size == night.samples.size
  proved require every i, sample in night.samples { is_course(courses[i].levels, night, sample) }
  claim result.size == night.dawn.ceil_div(60) - night.start() / 60
  claim every i, hour in result {
    is_hour(hour, night.start() / 60 + i, night.start(), night.dawn)
      and is_lowest_of_all(hour.oxygen, night, night.start() / 60 + i)
  }

  start = night.start()
  List.filled_by(night.dawn.ceil_div(60) - start / 60, i => {
    clock_hour = start / 60 + i
    Hour {
      from: max(clock_hour * 60, start),
      until: min(clock_hour * 60 + 60, night.dawn),
      oxygen: lowest_in(night, courses, clock_hour),
    }
  })
}

// A course that begins after this hour on the clock has no say in it.
fn lowest_in(night: Night, courses: [Course], clock_hour: Int) -> MgPerLiter {
  proved require courses.size == night.samples.size
  proved require every i, sample in night.samples { is_course(courses[i].levels, night, sample) }
  proved require night.start() / 60 <= clock_hour < night.dawn.ceil_div(60)
  claim is_lowest_of_all(result, night, clock_hour)

  var lowest: MgPerLiter? = none
  for i, sample in night.samples {
    invariant every earlier in night.samples[..i] {
      if earlier.at / 60 <= clock_hour {
        lowest is some(level) and level.units <= own_level(night, earlier, clock_hour)
      }
    }

    invariant if lowest is some(level) {
      any each in night.samples {
        each.at / 60 <= clock_hour and level.units == own_level(night, each, clock_hour)
      }
    }

    if sample.at / 60 > clock_hour { continue }
    own = courses[i].levels[clock_hour - sample.at / 60]
    lowest = min(lowest else own, own)
  }

  lowest else panic("the earliest sample's course has every hour")
}

fn course_from(night: Night, sample: Sample) -> Course {
  require sample.at < night.dawn
  claim is_course(result.levels, night, sample)
  claim can_be_projected(night, sample)

  projections = projections_of(night, sample)
  hours = project_hours(projections[0], night.aerators, sample.at, night.dawn)
  var course = Course { levels: hours.map(hour => hour.oxygen), basis: projections[0].basis }
  for i in 1..projections.size {
    invariant course.levels.size == hours.size
    invariant every j, level in course.levels {
      level.units == lowest_of(projections[..i], night, sample, sample.at / 60 + j)
    }

    other = project_hours(projections[i], night.aerators, sample.at, night.dawn)
    course = course.lowered_to(other, projections[i].basis)
  }

  course
}

// Takes in another projection of the same sample, and its basis too if it's lower in some hour.
fn Course.lowered_to(self, hours: [Hour], basis: Basis) -> Course {
  require hours.size == @levels.size

  levels = List.filled_by(@levels.size, i => min(@levels[i], hours[i].oxygen))
  Course { basis: if levels == @levels { @basis } else { basis }, levels }
}

fn project_hours(
  projection: Projection,
  aerators: Aerators,
  start: Minute,
  dawn: Minute,
) -> List<Hour> {
  require start < dawn
  claim result.size == dawn.ceil_div(60) - start / 60
  claim every i, hour in result { is_hour(hour, start / 60 + i, start, dawn) }
  claim every hour in result {
    0 <= hour.oxygen.units * ng_per_hundredth <= projection.saturation
  }

  claim every hour in result { has_lowest_level(hour, projection, aerators, start) }

  started_after = projection.started_after
  var hours = List<Hour>(), level = projection.first
  for clock_hour in start / 60..dawn.ceil_div(60) {
    invariant level == level_at(projection, aerators, start, min(max(clock_hour * 60, start), dawn))

    (from, until) = (max(clock_hour * 60, start), min(clock_hour * 60 + 60, dawn))

    // Adding up the aerators is most of a minute's work, and in most hours none of them starts.
    at_first = aeration(aerators, started_after, from)
    is_steady = not aerators.any(
      each => each.counts_from(started_after) is some(since) and from < since < until
    )
    var lowest = level
    for minute in from..until {
      invariant level == level_at(projection, aerators, start, minute)
      invariant lowest == lowest_between(projection, aerators, start, from, minute)

      grams_per_hour = if is_steady { at_first } else { aeration(aerators, started_after, minute) }
      level = after_a_minute(projection, level, grams_per_hour)
      lowest = min(lowest, level)
    }

    hours.push(Hour { from, until, oxygen: MgPerLiter.units(lowest / ng_per_hundredth) })
  }

  hours
}

spec fn is_hour(hour: Hour, clock_hour: Int, start: Int, dawn: Int) -> Bool {
  hour.from == max(clock_hour * 60, start) and hour.until == min(clock_hour * 60 + 60, dawn)
}

fn aeration(aerators: Aerators, started_after: Int?, minute: Minute) -> Int {
  claim result == aeration_at(aerators, started_after, minute)

  aerators.sum(aerator => aerator.output(started_after, minute))
}

fn Aerator.output(self, started_after: Int?, minute: Minute) -> Int {
  if @counts_from(started_after) is some(since) and since <= minute { @rating } else { 0 }
}

fn Aerator.counts_from(self, started_after: Int?) -> Minute? {
  if started_after is some(revision) and @revision <= revision { none } else { @on_since }
}

// The aerators close a share of the gap to saturation, any inflow mixes in, and then the pen uses
// what it can get.
fn after_a_minute(projection: Projection, level: NgPerLiter, grams_per_hour: Int) -> NgPerLiter {
  require level <= projection.saturation, 0 <= grams_per_hour <= max_aerators * 1_000_000
  claim result == next_level(projection, level, grams_per_hour)

  gap = (projection.saturation - level) * projection.inertia / (projection.inertia + grams_per_hour)
  aired = projection.saturation - gap
  inflow = projection.inflow else return max(aired - projection.used, 0)

  // Both amounts of water are in sixtieths of a cubic meter, so that a minute's flow is whole.
  (held, added) = (projection.volume * 60, inflow.m3_h)
  mixed = (aired * held + inflow.oxygen_mg_l.units * ng_per_hundredth * added) / (held + added)

  // An inflow may be above saturation, but a projection never is.
  (mixed - projection.used).clamp(0, projection.saturation)
}
