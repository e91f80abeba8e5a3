// Measures one probe's use and fall from its last two hours of readings. The fall is how fast they
// dropped, and the use is that plus what the aerators added.
import ./minutes { Minute }
import ./projection { Fall, Measured }
import ./water { Celsius, CubicMeters, MgPerLiter, UsePerHour, ng_per_hundredth }

// A reading, as it's kept for measuring.
pub data Level { at: Minute, oxygen: Measured }

// What a probe's readings have shown so far. `earlier` is those that are kept besides its latest.
// A measured use stands until there's another, but a fall is the latest reading's alone.
pub data Trend { earlier: List<Level> = [], measured_use: UsePerHour? = none, fall: Fall? = none }

// `aeration` is the running aerators' total rating, which has stood since `steady_since`.
// `revision` is the pen's.
pub data Conditions {
  volume: CubicMeters,
  temperature: Celsius,
  aeration: Int,
  steady_since: Minute,
  revision: Int,
}

const longest_span = 120
const shortest_span = 45

// Returns the trend once `latest` has replaced `last` as the probe's reading. A pen with no evening
// has no conditions.
pub fn Trend.after(
  self,
  last: Level,
  latest: Level,
  sunrise: Minute,
  conditions: Conditions?,
) -> Trend {
  earlier = (@earlier + [last]).filter(each => {
    each.at / 15 < latest.at / 15 and each.at >= max(sunrise, latest.at - longest_span)
  })

  known = conditions else return Trend { earlier, measured_use: @measured_use, fall: none }
  kept = earlier + [latest]
  fall = measure(kept, Conditions { ..known, aeration: 0 })
  Trend {
    earlier,
    measured_use: measure(kept, known) else @measured_use,
    fall: fall.map(per_hour => Fall { per_hour, revision: known.revision }),
  }
}

// The median rate, so that one stray reading can't move it far.
fn measure(kept: [Level], conditions: Conditions) -> UsePerHour? {
  claim (result is not none) == any first in kept {
    any second in kept { give_a_rate(first, second, conditions) }
  }

  // So if all of the readings are falling at some speed, no less than that is measured.
  claim if result is some(use) {
    any first in kept {
      any second in kept {
        give_a_rate(first, second, conditions) and covers_fall(use.units, first, second, conditions)
      }
    }
  }

  rates = rates_among(kept, conditions)
  if rates.is_empty() { return none }
  median = rates.sorted()[rates.size / 2]
  MgPerLiter.units(max(median, 0))
}

fn rates_among(kept: [Level], conditions: Conditions) -> List<Int> {
  claim result.is_empty() == not any first in kept {
    any second in kept { give_a_rate(first, second, conditions) }
  }

  claim every rate in result {
    any first in kept {
      any second in kept {
        give_a_rate(first, second, conditions) and covers_fall(rate, first, second, conditions)
      }
    }
  }

  levels = kept.filter(each => each.at >= conditions.steady_since)
  levels.flat_map(first => {
    levels
      .filter(second => second.at - first.at >= shortest_span)
      .map(second => rate_between(first, second, conditions))
  })
}

// The fall in an hour, plus what the aerators added, to the nearest hundredth of a mg/L.
fn rate_between(first: Level, second: Level, conditions: Conditions) -> Int {
  require first.at < second.at
  claim covers_fall(result, first, second, conditions)

  saturation = water.saturation(conditions.temperature).units * ng_per_hundredth
  from = min(first.oxygen.units * ng_per_hundredth, saturation)
  to = min(second.oxygen.units * ng_per_hundredth, saturation)
  fall = ((from - to) * 60).floor_div(second.at - first.at)
  added = water.added_per_hour(
    conditions.aeration,
    saturation - (from + to) / 2,
    conditions.volume,
    conditions.temperature,
  )
  (fall + added + ng_per_hundredth / 2).floor_div(ng_per_hundredth)
}

spec fn give_a_rate(first: Level, second: Level, conditions: Conditions) -> Bool {
  first.at >= conditions.steady_since and second.at >= first.at + 45
}

// Whether this many hundredths an hour is at least the fall between two readings, to within half of
// one. It says nothing of a fall from above saturation.
spec fn covers_fall(rate: Int, first: Level, second: Level, conditions: Conditions) -> Bool {
  first.oxygen > water.saturation(conditions.temperature)
    or second.oxygen > water.saturation(conditions.temperature)
    or (first.oxygen.units - second.oxygen.units) * 120 < (2 * rate + 1) * (second.at - first.at)
}
