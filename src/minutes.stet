// The projection moves a minute at a time, so it counts time in whole minutes since 1970.

pub type Minute = Int where 0 <= it <= 5_000_000_000

// Returns the minute that `moment` is in.
pub fn minute_of(moment: Moment) -> Minute {
  Minute.of(moment.seconds() / 60) else panic("the time is between 1970 and the year 11,000")
}

pub fn moment_of(minute: Minute) -> Moment { Moment.from_seconds(minute * 60) }
