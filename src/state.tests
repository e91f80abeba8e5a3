// These tests break each rule in `State.rules` on purpose. The routes never do, so nothing else
// would notice if a rule were weakened or removed.
import ./minutes { Minute }
import ./pen { Setup }
import ./projection { Aerator }

const now = Moment.epoch()

pub fn empty() -> State { State {} }

fn a_pen() -> Pen { Pen(Setup { volume_m3: 1000, stress_line_mg_l: 5 }) }

// Returns whether the rules allow this edit to a farm with one pen, north.
fn is_allowed(make_edit: fn(edit State)) -> Bool {
  var before = State {}
  before.save_pen("north", a_pen(), now)
  var after = copy before, tx = saved_state.fake_tx("mara", now)
  make_edit(edit after)
  saved_state.run_rules(before, after, edit tx)
  tx.broken_rule is none
}

test "every change to a pen gives it a new revision" {
  expect is_allowed(state => state.save_pen("north", Pen { ..a_pen(), volume: 5 }, now))
  expect is_allowed(state => state.remove_pen("north"))
  expect not is_allowed(state => {
    state.pens.remove("north")
    state.alarms.remove("north")
  })

  expect not is_allowed(state => {
    state.save_pen("north", a_pen(), now)
    state.pens.put("north", Pen { ..a_pen(), volume: 5, revision: 1 })
  })
}

test "every change to a pen makes its alarm due for review" {
  expect not is_allowed(state => state.save_pen("north", a_pen(), now + 1h))
  expect not is_allowed(state => {
    state.save_pen("north", a_pen(), now)
    state.alarms.put("north", Alarm { told: none })
  })
}

test "no pen is saved with an aerator's start dated ahead" {
  on_since = each<Minute>(0, 1)
  aerators = [Aerator { name: "paddle", rating: 1, on_since }]
  expect (on_since == 0) == is_allowed(state => {
    state.save_pen("north", a_pen(), now)
    state.pens.put("north", Pen { ..state.pen("north"), aerators })
  })
}

test "a farm has at most 500 pens" {
  expect is_allowed(state => for i in 1..500 { state.save_pen("{i}", a_pen(), now) })
  expect not is_allowed(state => for i in 1..501 { state.save_pen("{i}", a_pen(), now) })
}
