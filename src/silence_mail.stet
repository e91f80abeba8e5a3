// Mails the night crew about a pen with fish that has fallen silent. A full disk is one cause of
// that, and stops reviews and queues too. So this watches the pens by itself, and if it can't save
// its letters, it sends them directly.
import tasks
import server/http
import server/rules
import ./alarm { Notice }
import ./farm
import ./mail_queue { Letter }
import ./minutes
import ./pen { Pen }
import ./relay
import ./state { State, database }
import ./wording

pub fn add_jobs(edit router: http.Router<Text>) { router.background(() => watch_for_silence()) }

// A mail about the silence that's counted from `since`, which isn't saved yet. `reached` is the
// addresses that it has been sent to directly.
data Round { since: Moment?, notice: Notice, reached: List<Text> = [] }

fn watch_for_silence() {
  var unsaved = Map<Text, Round>()
  loop {
    var pause = 2s
    rounds = due_rounds(database.state(), unsaved, Clock.now())
    if rounds.is_empty() or try_to_queue(unsaved) {
      unsaved.clear()
    } else {
      unsaved = send_directly(rounds)
      pause = 30s
    }

    if tasks.sleep(pause) is not :woke { return }
  }
}

// Returns a round for each pen that the crew is due to be told about, going by what's saved.
fn due_rounds(state: State, unsaved: Map<Text, Round>, time: Moment) -> Map<Text, Round> {
  (now, crew) = (minutes.minute_of(time), farm.crew_addresses())
  var rounds = Map<Text, Round>()
  for row in state.pens.all() {
    (id, pen) = (row.key(), row.value())
    if not pen.has_fish() or not pen.is_silent(now) { continue }
    if not alarm.is_notice_due(state.notices.get(id), crew, now) { continue }

    rounds[id] = if unsaved.get(id) is some(begun)
        and begun.since == pen.last_heard()
        and not alarm.is_notice_due(begun.notice, crew, now) {
      begun
    } else {
      Round { since: pen.last_heard(), notice: Notice { at: now, crew } }
    }
  }

  rounds
}

// This leaves the store's reserve to warnings. If that ran out, queued letters would be stuck.
fn try_to_queue(unsaved: Map<Text, Round>) -> Bool {
  database.change(rules.no_caller(), (state, tx) => {
    for id, round in due_rounds(state, unsaved, tx.now) {
      mail_queue.cancel_notice(edit tx, id)
      for letter in letters_left(id, state.pen(id), round) {
        mail_queue.add_notice(edit tx, id, letter)
      }

      state.notices.put(id, round.notice)
    }
  }) catch e {
    Log.line("couldn't queue the mail about silent pens, so it's being sent directly: {e}")
    return false
  }

  true
}

// Tries each letter once, and returns the rounds with those who have now been reached.
fn send_directly(take rounds: Map<Text, Round>) -> Map<Text, Round> {
  for id in rounds.keys() {
    pen = database.state().pens.get(id) else continue
    edit round = rounds.get(id) else panic("it's one of the keys")
    for letter in letters_left(id, pen, round) {
      relay.deliver(letter.to, letter.subject, letter.text, none) catch e {
        Log.line("couldn't send a mail about a silent pen: {e}")
        continue
      }

      round.reached.push(letter.to)
    }
  }

  rounds
}

fn letters_left(id: Str, pen: Pen, round: Round) -> List<Letter> {
  // Each of the crew has either had the mail, or has a letter.
  claim every address in round.notice.crew {
    round.reached.has(address) or result.any(letter => letter.to == address)
  }

  (subject, text) = (wording.silence_subject(id), wording.silence_text(id, pen))

  // A letter mustn't be given up before the next one is due.
  dawn = farm.day_around(minutes.moment_of(round.notice.at) + 1m * alarm.notice_gap).dawn
  round.notice.crew
    .filter(address => not round.reached.has(address))
    .map(to => Letter { to, subject, text, dawn })
}
