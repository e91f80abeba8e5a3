// Which of a pen's aerators are running, and switching them.
part of pen

pub fn Pen.has_aerator(self, name: Str) -> Bool { @aerators.any(each => each.name == name) }

// Whether the same aerators are running in both, with the same ratings, in whatever order.
pub fn Pen.has_aeration_of(self, other: Pen) -> Bool {
  claim result == (runs_all_of(self, other) and runs_all_of(other, self))

  @aerators.all(each => each.on_since is none or other.runs(each))
    and other.aerators.all(each => each.on_since is none or @runs(each))
}

spec fn runs_all_of(pen: Pen, other: Pen) -> Bool {
  every theirs in other.aerators {
    theirs.on_since is none or any ours in pen.aerators {
      ours.on_since is not none and ours.name == theirs.name and ours.rating == theirs.rating
    }
  }
}

fn Pen.runs(self, aerator: Aerator) -> Bool {
  @aerators.any(each => {
    each.on_since is not none and each.name == aerator.name and each.rating == aerator.rating
  })
}

// When the running aerators last changed. Earlier releases only saved when each was started.
pub fn Pen.steady_since(self) -> Minute {
  @aeration_changed_at else @aerators.filter_map(each => each.on_since).max() else 0
}

// Returns the pen with the aerators' dates that it's saved with. `is_kept` is whether the running
// aerators are as they were at its last save.
pub fn Pen.with_aeration_dated(self, is_kept: Bool, now: Minute) -> Pen {
  var pen = @with_aerators_redated(now)
  if not is_kept { pen.aeration_changed_at = now }
  pen
}

// Returns the pen with this aerator on or off. One that's on already keeps the time that it
// started.
pub fn Pen.switched(self, name: Str, on: Bool, now: Minute) -> Pen {
  claim result == Pen { ..self, aerators: result.aerators }
  claim if on { projection.runs_at_least(result.aerators, @aerators) }
  claim result.aerators.size == @aerators.size and every i, before in @aerators {
    result.aerators[i] == Aerator {
      ..before,
      on_since: if before.name != name {
        before.on_since
      } else if on {
        before.on_since else now
      } else {
        none
      },
      revision: if before.name == name and on and before.on_since is none {
        @revision
      } else {
        before.revision
      },
    }
  }

  aerators = @aerators.map(each => {
    if each.name == name { start_or_stop(each, on, now, @revision) } else { each }
  })

  Pen { ..self, aerators }
}

// Returns the pen with this evening, and with just the aerators in `running` on.
pub fn Pen.with_evening(self, evening: Evening, running: [Name]) -> Pen {
  claim result == Pen { ..self, evening, aerators: result.aerators }
  claim result.aerators.size == @aerators.size and every i, before in @aerators {
    result.aerators[i] == Aerator {
      ..before,
      on_since: if running.any(name => name == before.name) {
        before.on_since else minutes.minute_of(evening.recorded_at)
      } else {
        none
      },
      revision: if running.any(name => name == before.name) and before.on_since is none {
        @revision
      } else {
        before.revision
      },
    }
  }

  now = minutes.minute_of(evening.recorded_at)
  aerators = @aerators.map(each => {
    start_or_stop(each, running.any(name => name == each.name), now, @revision)
  })

  Pen { ..self, evening, aerators }
}

// A start notes the pen's revision, which tells what readings it came after.
fn start_or_stop(aerator: Aerator, on: Bool, now: Minute, revision: Int) -> Aerator {
  if not on { return Aerator { ..aerator, on_since: none } }
  if aerator.on_since is not none { return aerator }
  Aerator { ..aerator, on_since: now, revision }
}
