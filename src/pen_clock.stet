// What a pen does when the server's clock is set back, which leaves some of its dates ahead.
// Such a date is older than it looks, and mustn't hide a reading, a silence or a running aerator.
// Nothing watches the clock, so this is only noticed when the pen is next sent something:
//
// - A reading that's dated ahead is still projected, since it may be the low one. But it can't
//   outrank its probe's next reading (`is_ahead_of`) or put off a silence (`is_misdated`). It keeps
//   its date, unless that would leave it out of the forecast (`with_readings_redated`).
// - The aerators' dates are moved back at every save (`with_aerators_redated`).
//
// Whether an aerator was started since a reading goes by revisions, so it needs no mending. A mail
// that's dated ahead holds no other back, which is for alarm.stet to decide.
part of pen

// No reading is saved with a date after its arrival. So if one is ahead of a later arrival, the
// clock was set back in between.
fn Reading.is_ahead_of(self, arrival: Moment) -> Bool { @taken_at > arrival }

fn Pen.is_misdated(self, reading: Reading) -> Bool {
  @posted_at is some(last_arrival) and reading.is_ahead_of(last_arrival)
}

// A reading that's dated after the coming sunrise couldn't be projected, so it counts as taken now.
pub fn Pen.with_readings_redated(self, now: Moment, day: Day) -> Pen {
  claim result == Pen { ..self, readings: result.readings }
  claim result.readings.size == @readings.size and every i, before in @readings {
    result.readings[i]
      == if before.is_after(day) { Reading { ..before, taken_at: now } } else { before }
  }

  readings =
    @readings.map(each => if each.is_after(day) { Reading { ..each, taken_at: now } } else { each })
  Pen { ..self, readings }
}

// A start that's dated ahead would leave a running aerator out of the forecast, and a change that's
// dated ahead would stop the probes measuring. Both have happened already, so they count from now.
pub fn Pen.with_aerators_redated(self, now: Minute) -> Pen {
  claim result
    == Pen { ..self, aerators: result.aerators, aeration_changed_at: min(@steady_since(), now) }
  claim result.aerators.size == @aerators.size and every i, before in @aerators {
    result.aerators[i]
      == if before.on_since is some(since) and since > now {
        Aerator { ..before, on_since: now }
      } else {
        before
      }
  }

  aerators =
    @aerators.map(each => Aerator { ..each, on_since: each.on_since.map(since => min(since, now)) })
  Pen { ..self, aerators, aeration_changed_at: min(@steady_since(), now) }
}
