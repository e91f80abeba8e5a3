// Whether a pen's probes have stopped reporting.
part of pen

pub fn Pen.newest_reading(self) -> Reading? {
  @readings.max_by(each => (not @is_misdated(each), each.taken_at))
}

// The time that a silence is counted from.
pub fn Pen.last_heard(self) -> Moment? { @newest_reading()?.taken_at else @evening?.recorded_at }

const longest_quiet = 2h

// This goes by whole minutes, so after a reading at any time in 20:00, it's true from 22:01.
pub fn Pen.is_silent(self, now: Minute) -> Bool {
  claim result
    == if @readings.is_empty() {
      @evening is some(evening) and is_over_two_hours_ago(evening.recorded_at, now)
    } else if @readings.all(each => @is_misdated(each)) {
      @readings.all(each => is_over_two_hours_ago(each.taken_at, now))
    } else {
      @readings.all(each => is_over_two_hours_ago(each.taken_at, now) or @is_misdated(each))
    }

  @last_heard() is some(heard) and heard < minutes.moment_of(now) - longest_quiet
}

spec fn is_over_two_hours_ago(time: Moment, now: Minute) -> Bool {
  time + 2h < Moment.from_seconds(now * 60)
}
