// The farm's settings, which main reads once and gives to the handlers and jobs.
import settings
import ./minutes
import ./sun { Day, Place }

pub data Farm { place: Place }

pub fn from_settings() -> Farm {
  latitude = settings.float("LATITUDE", -90.0, 90.0) else fail unset("LATITUDE")
  longitude = settings.float("LONGITUDE", -180.0, 180.0) else fail unset("LONGITUDE")
  Farm { place: Place { latitude, longitude } }
}

fn unset(name: Literal) -> settings.Invalid { settings.invalid(name, "it isn't set") }

pub fn day_around(now: Moment) -> Day {
  settings.Given<Farm>.get().place.day_around(minutes.minute_of(now))
}
