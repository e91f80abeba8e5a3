import time

fn minute(text: Str) -> Minute {
  minutes.minute_of(time.parse(text) else panic("that's a time"))
}

fn rises_near(latitude: F64, longitude: F64, now: Str, expected: Str) -> Bool {
  (Place { latitude, longitude }.day_around(minute(now)).dawn - minute(expected)).abs() <= 2
}

test "sunrise matches the almanac in London, Sydney and Honolulu" {
  expect rises_near(51.5, -0.13, "2027-06-20T20:00:00Z", "2027-06-21T03:43:00Z")
  expect rises_near(51.5, -0.13, "2027-12-21T08:00:00Z", "2027-12-21T08:04:00Z")
  expect rises_near(-33.87, 151.21, "2027-06-20T09:00:00Z", "2027-06-20T21:00:00Z")
  expect rises_near(21.31, -157.86, "2027-12-21T05:00:00Z", "2027-12-21T17:04:00Z")
}

test "in Tromsø, dawn is at noon in the polar night, and at midnight under the midnight sun" {
  expect rises_near(69.65, 18.96, "2027-12-20T20:00:00Z", "2027-12-21T10:42:00Z")
  expect rises_near(69.65, 18.96, "2027-06-20T20:00:00Z", "2027-06-20T22:46:00Z")
}

type Latitude = Int where -90 <= it <= 90
type Longitude = Int where -180 <= it <= 180
type ThisCentury = Int where 15_000_000 <= it <= 70_000_000

test "everywhere, each day begins at the last one's dawn" (
  north: Latitude,
  east: Longitude,
  now: ThisCentury,
) {
  place = Place { latitude: F64(north), longitude: F64(east) }
  day = place.day_around(now)
  expect 11 * 60 <= day.dawn - day.began <= 37 * 60
  expect place.day_around(day.dawn - 1) == day
  expect place.day_around(day.dawn).began == day.dawn
}
