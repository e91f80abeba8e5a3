// The farm's settings, which main reads once and gives to the handlers and jobs.
import settings
import smtp
import tzdata
import zone
import ./minutes { Minute }
import ./sun { Day, Place }

pub data Farm {
  place: Place,
  time_zone: zone.Zone,
  mail_from: smtp.Address,
  night_crew: List<smtp.Address>,
  manager_name: Text?,
}

pub fn from_settings() -> Farm {
  latitude = settings.float("LATITUDE", -90.0, 90.0) else fail unset("LATITUDE")
  longitude = settings.float("LONGITUDE", -180.0, 180.0) else fail unset("LONGITUDE")
  Farm {
    place: Place { latitude, longitude },
    time_zone: settings.parsed("TIME_ZONE", tzdata.load, "a zone such as Europe/Oslo")
      else zone.Zone.new_utc(),
    mail_from: settings.parsed("MAIL_FROM", smtp.Address.parse, "an email address")
      else fail unset("MAIL_FROM"),
    night_crew: settings.parsed("NIGHT_CREW", parse_crew, "email addresses, separated by commas")
      else fail unset("NIGHT_CREW"),
    manager_name: settings.text("MANAGER_NAME").map(name => "{name}"),
  }
}

fn unset(name: Literal) -> settings.Invalid { settings.invalid(name, "it isn't set") }

// There's always at least one address, since a warning has to reach somebody.
fn parse_crew(text: Str) -> List<smtp.Address>? {
  var crew = List<smtp.Address>()
  for part in text.split(',') { crew.push(try smtp.Address.parse(part.trim())) }
  crew
}

expect parse_crew("a@farm.example, b@farm.example")?.size == 2
expect parse_crew(each("", "a@farm.example,", "a@farm.example b@farm.example")) is none

pub fn get() -> Frozen<Farm> { settings.Given<Farm>.get() }

pub fn crew_addresses() -> List<Text> { get().night_crew.map(address => Text(address.as_str())) }

pub fn day_around(now: Moment) -> Day { get().place.day_around(minutes.minute_of(now)) }

// The time as the farm's clocks show it, such as "03:00 CET".
pub fn clock_time(minute: Minute) -> Text {
  get().time_zone.format("%H:%M %Z", minutes.moment_of(minute))
}

pub fn date_and_time(moment: Moment) -> Text { get().time_zone.format("%-d %b %H:%M", moment) }
