// Works out when the sun rises at the farm.
import ./minutes { Minute }

// In degrees, north and east.
pub data Place { latitude: F64, longitude: F64 }

// The time from one sunrise up to the next, which is its dawn.
pub data Day { began: Minute, dawn: Minute } where began < dawn

const minutes_a_day = 24 * 60

pub fn Place.day_around(self, now: Minute) -> Day {
  claim result.began <= now < result.dawn

  // A date's sunrise is less than a day and a half from its noon in UTC.
  var date = now / minutes_a_day - 2
  while @sunrise(date + 1) <= now { date += 1 }
  (began, dawn) = (@sunrise(date), @sunrise(date + 1))
  if began > now { panic("the sun rose two dates ago") }
  Day { began, dawn }
}

// The usual sunrise equation, which is good to a few minutes. `date` counts days since 1970. On a
// date with no sunrise, this is when the sun is nearest to the horizon: noon in the polar night,
// and midnight under the midnight sun.
fn Place.sunrise(self, date: Int) -> Minute {
  mean_noon = F64(date) + 0.5 - @longitude / 360.0
  since_2000 = mean_noon - 10_957.5
  anomaly = (357.5291 + 0.98560028 * since_2000).to_radians()
  center = 1.9148 * anomaly.sin() + 0.02 * (2.0 * anomaly).sin()
  perihelion = 102.9372 + 0.0000471 * since_2000
  ecliptic = anomaly + (center + perihelion + 180.0).to_radians()
  noon = mean_noon + 0.0053 * anomaly.sin() - 0.0069 * (2.0 * ecliptic).sin()
  declination = (ecliptic.sin() * 23.4397.to_radians().sin()).asin()

  latitude = @latitude.to_radians()
  horizon = (-0.833).to_radians()  // allowing for refraction and the sun's size
  cosine =
    (horizon.sin() - latitude.sin() * declination.sin()) / (latitude.cos() * declination.cos())
  morning = cosine.clamp(-1.0, 1.0).acos().to_degrees() / 360.0
  ((noon - morning) * F64(minutes_a_day)).round().to_int(0, 5_000_000_000)
    else panic("the clock is set to after 1970")
}
