// The stored data, and the rules that every change to it has to pass.
import error
import server/saved_state { Tx }
import server/store
import ./alarm { Notice, Told }
import ./minutes
import ./pen { Pen, max_probes }

const max_pens = 500

// What the night crew has been told about a pen, and when to look at it again.
pub data Alarm { told: Told?, review_at: Moment? = none }

pub data AlarmIndexes { reviews: store.Due }

pub AlarmIndexes is store.Indexes<Text, Alarm> {
  fn add_keys(edit self, _id: Text, alarm: Alarm) { @reviews.add(alarm.review_at) }
}

pub type State {
  pub readonly pens: store.Table<Text, Pen> = store.Table(),
  pub alarms: store.Table<Text, Alarm, store.InMemory, AlarmIndexes> = store.Table(),
  pub notices: store.Table<Text, Notice> = store.Table(),

  // Counts the changes to all pens, so that one that's removed and set up again repeats no
  // revision.
  pub readonly revision: Int = 0,
}

pub State is store.Tables

pub const database = saved_state.Database<State>.new()

// Fails with 404 if there's no such pen.
pub fn State.pen(self, id: Str) -> Pen { error.found(@pens.get(id)) }

// Every route saves a pen through this, which is how they all keep to `rules`.
pub fn State.save_pen(edit self, id: Str, take pen: Pen, now: Moment) {
  claim @pens.differs_only_at(old @pens, id)
  claim @pens.row(id) == Pen {
    ..pen.with_aerators_redated(minutes.minute_of(now)),
    revision: @revision,
    aeration_changed_at: if pen.has_aeration_of((old @pens).row(id) else pen) {
      min(pen.steady_since(), minutes.minute_of(now))
    } else {
      minutes.minute_of(now)
    },
  }

  // Saving a pen doesn't change what the crew is taken to know, except of the running aerators.
  claim @alarms.row(id)?.told == (old @alarms).row(id)?.told.map(last => Told {
    ..last,
    has_same_aeration: last.has_same_aeration and pen.has_aeration_of((old @pens).row(id) else pen),
  })

  // Once a silence has ended, the mail about it doesn't stand in for one about the next.
  claim @notices.row(id)
    == if pen.is_silent(minutes.minute_of(now)) { (old @notices).row(id) } else { none }

  minute = minutes.minute_of(now)
  is_aeration_kept = pen.has_aeration_of(@pens.get(id) else pen)
  @revision += 1
  @pens.put(id, Pen { ..pen.with_aeration_dated(is_aeration_kept, minute), revision: @revision })
  @update_mail_records(id, is_aeration_kept, pen.is_silent(minute))
  @make_due(id, now)
}

// Notes what has changed since the last mails about a pen, which decides how soon another may go.
// This can't wait for a review, since the change may be undone before that runs.
fn State.update_mail_records(edit self, id: Str, is_aeration_kept: Bool, is_silent: Bool) {
  if not is_silent { @notices.remove(id) }
  if not is_aeration_kept and @alarms.get(id) is some(found) {
    told = found.told.map(last => Told { ..last, has_same_aeration: false })
    @alarms.put(id, Alarm { ..found, told })
  }
}

// Has the pen's alarm reviewed as soon as possible.
pub fn State.make_due(edit self, id: Str, now: Moment) {
  @alarms.put(id, Alarm { told: @alarms.get(id)?.told, review_at: now })
}

pub fn State.remove_pen(edit self, id: Str) {
  @revision += 1
  @pens.remove(id)
  @alarms.remove(id)
  @notices.remove(id)
}

pub State is saved_state.Stored {
  keeps_members = true
  keeps_jobs = true

  fn rules(before: State, after: State, edit tx: Tx) {
    // A new table won't compile until it's listed here.
    State { pens, alarms, notices: _, revision } = after

    // A cached forecast is found by its pen's revision, so this is what discards it.
    are_revised = revision >= before.revision and pens.all_changes(before.pens, (_, _, pen) => {
      revision > before.revision
        and (pen is none or (pen is some(saved) and before.revision < saved.revision <= revision))
    })

    kept_revised = tx.keeps_rule("every change to a pen gives it a new revision", are_revised)
    proved require kept_revised

    are_due = pens.all_changes(before.pens, (id, _, pen) => {
      if pen is none { not alarms.has(id) } else { alarms.get(id)?.review_at == tx.now }
    })

    kept_due = tx.keeps_rule("every change to a pen makes its alarm due for review", are_due)
    proved require kept_due

    // After the clock is set back, such a start would leave a running aerator out of the forecast.
    are_started = pens.all_changes(before.pens, (_, _, pen) => {
      pen is none
        or (pen is some(saved)
          and saved.aerators.all(each => (each.on_since else 0) <= minutes.minute_of(tx.now)))
    })

    kept_started = tx.keeps_rule("no pen is saved with an aerator's start dated ahead", are_started)
    proved require kept_started

    tx.guard_rule(
      "a farm has at most 500 pens",
      pens.size() <= max_pens,
      message: "The farm has too many pens.",
    )
    tx.guard_rule(
      "a pen has at most 32 probes",
      pens.all_new_values(before.pens, pen => pen.readings.size, size => size <= max_probes),
      message: "The pen has too many probes.",
    )
  }
}
