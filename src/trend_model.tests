// A slow, plain model of measuring, from README.md's words. It only drops readings at sunrise.
import ./water { MgPerLiter }

pub data Seen { at: Int, oxygen: F64 }

// `aeration` is the running aerators' total, and `changed_at` the minute when they last changed.
pub data Pond { volume: Int, temperature: Int, aeration: Int, changed_at: Int }

// `seen` is each reading that has been a probe's latest, in order, and `use` and `fall` aren't
// rounded.
pub data History { seen: List<Seen> = [], use: F64? = none, fall: F64? = none }

// Takes a new latest reading. `pond` is none if there's no evening.
pub fn History.add(edit self, latest: Seen, sunrise: Int, pond: Pond?) {
  @seen.retain(each => each.at >= sunrise)
  if @seen.is_empty() { @use = none }
  @seen.push(latest)
  @fall = none
  Pond { volume, temperature, aeration, changed_at } = pond else return
  saturation = F64(water.saturation(water.Degrees(temperature)))

  var usable = List<Seen>(), rates = List<F64>(), falls = List<F64>()
  for i, each in @seen {
    is_last_of_quarter = not @seen[i + 1..].any(later => later.at / 15 == each.at / 15)
    is_kept = is_last_of_quarter and each.at >= sunrise and latest.at - each.at <= 120
    if is_kept and not (changed_at > each.at) {
      usable.push(Seen { at: each.at, oxygen: min(each.oxygen, saturation) })
    }
  }

  for i, first in usable {
    for second in usable[i..].filter(each => each.at - first.at >= 45) {
      fall = (first.oxygen - second.oxygen) / (F64(second.at - first.at) / 60.0)
      falls.push(fall)
      gap = saturation - (first.oxygen + second.oxygen) / 2.0
      rates.push(fall + F64(aeration) / F64(volume) * gap / 9.09 * 1.024.powi(temperature - 20))
    }
  }

  if rates.is_empty() { return }
  @use = max(median(rates), 0.0)
  @fall = max(median(falls), 0.0)
}

fn median(rates: [F64]) -> F64 { rates.sorted_by(rate => -rate)[(rates.size - 1) / 2] }

// Whether `shown` is the modeled rate to the nearest 0.01. One that's halfway may go either way,
// since the model's floats can't tell.
pub fn rounds_to(modeled: F64?, shown: MgPerLiter?) -> Bool {
  exact = modeled else return shown is none
  shown is some(rounded) and (F64(rounded) - exact).abs() <= 0.005_002
}
