// Reviews each pen's alarm, and queues a warning's mail when alarm.stet says that one is due.
// Saving a pen makes its alarm due for review, and so does starting the server. The review queues
// any mail in the change that records it as sent, so a crash can neither lose a warning nor forget
// one was sent.
import smtp
import server/http
import server/jobs
import server/rules
import server/saved_state { Tx }
import ./alarm { Told, Warning }
import ./farm
import ./mail_queue { Letter, add_warning, cancel_warning }
import ./minutes { Minute }
import ./projection { Forecast, Hour, Night }
import ./state { Alarm, State, database }
import ./wording

pub fn add_jobs(edit router: http.Router<Text>) {
  router.background(() => make_all_due())
  router.background(() => jobs.when_due(database, s => s.alarms.times(it => it.reviews), review))
}

// A review also depends on the farm's settings, which may have changed since the last start.
fn make_all_due() {
  database.change(rules.no_caller(), (state, tx) => {
    for id in state.pens.all().keys() { state.make_due(id, tx.now) }
  })
}

fn review(edit state: State, edit tx: Tx, id: Str) {
  // If the pen as it's saved has a warning, the review leaves the crew told of it.
  claim if succeeds {
    state.pens.row(id) is some(pen)
      and state.alarms.row(id) is some(reviewed)
      and any farm.day_around(now) returned day {
        now == tx.now
          and if pen.night(day) is some(night)
              and projection.project(night).crossing is some(hour) {
                covers(reviewed, night.dawn, hour.from, minutes.minute_of(now))
                  and alarm.knows_how_low(reviewed.told, night)
                  and any farm.get() returned here { went_to(reviewed.told, here.night_crew) }
              }
      }
  }

  // A mail is only recorded as sent if it has been queued.
  claim if succeeds {
    is_same_mail(state.alarms.row(id)?.told, (old state).alarms.row(id)?.told)
      or mail_crew(id: id) returned _
  }

  tx.allow_when_full()
  told = (state.alarms.get(id) else panic("a row that's due is there")).told
  found = state.pen(id).night(farm.day_around(tx.now))

  // The cache can't be used in a change, so this projects the night itself.
  next = if found is some(night) {
    raise_if_due(edit tx, id, night, projection.project(night), told)
  } else {
    cleared(told)
  }

  state.alarms.put(id, next)
}

// Whether the last mail was about this night, and gave the crew no longer than they have. Unless it
// went in the hour before the crossing, or later, another review has to be due by then, or in 15
// minutes.
spec fn covers(alarm: Alarm, dawn: Int, crossing: Int, now: Int) -> Bool {
  alarm.told is some(last)
    and last.warning.dawn == dawn
    and last.warning.crossing <= crossing
    and ((last.at >= crossing - 60 and not last.has_cleared)
      or (alarm.review_at is some(due) and due.seconds() <= max(crossing - 60, now + 15) * 60))
}

spec fn went_to(told: Told?, crew: [smtp.Address]) -> Bool {
  told is some(last)
    and last.crew.size == crew.size
    and every i, address in crew { last.crew[i] == address.as_str() }
}

spec fn is_same_mail(told: Told?, other: Told?) -> Bool {
  told?.warning == other?.warning
    and told?.at == other?.at
    and told?.crew == other?.crew
    and told?.lowest == other?.lowest
}

fn cleared(told: Told?) -> Alarm {
  Alarm { told: told.map(last => Told { ..last, has_cleared: true }) }
}

fn raise_if_due(edit tx: Tx, id: Str, night: Night, forecast: Forecast, told: Told?) -> Alarm {
  claim before mail_crew(_, _, mailed_night, mailed, crossing) {
    mailed_night == night and mailed == forecast and forecast.crossing == crossing
  }

  claim if forecast.crossing is some(hour) {
    covers(result, night.dawn, hour.from, minutes.minute_of(old tx.now))
      and alarm.knows_how_low(result.told, night)
  }

  claim is_same_mail(result.told, told) or result.told?.lowest == night.lowest_reading()

  crossing = forecast.crossing else return cleared(told)
  (warning, now) =
    (Warning { dawn: night.dawn, crossing: crossing.from }, minutes.minute_of(tx.now))
  crew = farm.crew_addresses()
  var last = told, plan = alarm.plan(warning, night, crew, told, now)
  if plan is :mail_now {
    mail_crew(edit tx, id, night, forecast, crossing)
    last = Told { warning, at: now, crew, lowest: night.lowest_reading(), has_same_aeration: true }

    // This mail may need a reminder in its turn, so ask what follows it.
    plan = alarm.plan(warning, night, crew, last, now)
  }

  if plan is :wait_until(due) {
    Alarm { told: last, review_at: minutes.moment_of(due) }
  } else {
    Alarm { told: last }
  }
}

fn mail_crew(edit tx: Tx, id: Str, night: Night, forecast: Forecast, crossing: Hour) {
  claim tx.now == old tx.now
  claim before cancel_warning(_, _) { not add_warning called }
  claim last farm.get() returned here
    and every address in here.night_crew { was_queued(id, address, night.dawn) }

  cancel_warning(edit tx, id)  // or an older warning could arrive after this one
  subject = wording.warning_subject(id, crossing)
  text = wording.warning_text(id, night, forecast, crossing)
  crew = farm.get().night_crew
  for done, address in crew {
    invariant every i in 0..done { was_queued(id, crew[i], night.dawn) }

    add_warning(edit tx, id, Letter { to: address.as_str(), subject, text, dawn: night.dawn })
  }
}

spec fn was_queued(id: Str, address: smtp.Address, dawn: Minute) -> Bool {
  any add_warning(_, owner, letter) returned _ {
    owner == id and letter.to == address.as_str() and letter.dawn == dawn
  }
}
