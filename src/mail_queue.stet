// Keeps each letter until the relay has taken it. Warnings have one queue, and notices of silence
// another.
import error
import json { Json }
import server/http
import server/jobs
import server/saved_state { Tx }
import ./minutes { Minute }
import ./relay
import ./state { database }

// One mail to one person, so that a bad address holds up nobody else's. Its owner is the pen's id,
// and it's tried until `dawn`.
pub data Letter { to: Text, subject: Text, text: Text, dawn: Minute }
pub Letter is Json { is_saved = true }

data WarningLetters {}

WarningLetters is jobs.Queue {
  name = "night_mail"  // Queued letters are saved under this name, so it has to stay.
  Value = Letter
}

// A queue of their own, so that they neither replace a warning nor stand in front of one.
data SilenceLetters {}

SilenceLetters is jobs.Queue {
  name = "silence_mail"
  Value = Letter
}

// A warning goes stale in hours, so tries are never far apart.
const sending = jobs.Options { waits: [1s, 5s, 15s, 1m], keep_given_up_for: 12h }

pub fn add_jobs(edit router: http.Router<Text>) {
  router.background(() => WarningLetters {}.run_calls(database, :one_peer, send, sending))
  router.background(() => SilenceLetters {}.run_calls(database, :one_peer, send, sending))
}

pub fn add_warning(edit tx: Tx, id: Str, letter: Letter) {
  WarningLetters {}.add(edit tx, id, letter)
}

pub fn add_notice(edit tx: Tx, id: Str, letter: Letter) {
  SilenceLetters {}.add(edit tx, id, letter)
}

pub fn cancel_warning(edit tx: Tx, id: Str) { WarningLetters {}.remove_for(edit tx, id) }

pub fn cancel_notice(edit tx: Tx, id: Str) { SilenceLetters {}.remove_for(edit tx, id) }

// Drops any mail about this pen that hasn't gone yet.
pub fn cancel(edit tx: Tx, id: Str) {
  cancel_warning(edit tx, id)
  cancel_notice(edit tx, id)
}

// Whether a mail is being retried, or was given up in the last 12 hours.
pub fn is_failing(request: http.Request) -> Bool {
  all = database.jobs()
  database.read(request, _ => {
    not all.stuck(WarningLetters {}, 1).is_empty() or not all.stuck(SilenceLetters {}, 1).is_empty()
  })
}

fn send(job: jobs.Job<Letter>) {
  // A letter is only done once the relay has taken it, and only given up at its sunrise.
  claim if succeeds { relay.was_taken() }
  claim before jobs.give_up(_) {
    any Clock.now() returned now { now >= minutes.moment_of(job.value.dawn) }
  }

  if Clock.now() >= minutes.moment_of(job.value.dawn) {
    fail jobs.give_up(error.other("the sun rose before a warning could be mailed"))
  }

  relay.deliver(job.value.to, job.value.subject, job.value.text, job.idempotency_key)
}
