// The keys that probe gateways use, and the route by which they post readings. Each key belongs to
// one pen, whose id is the key's "team".
import error
import json { Json }
import server/account
import server/api_keys
import server/http { Request, Response, SignedIn, Staff }
import server/members
import server/verbs { Verbs }
import ./accounts
import ./farm
import ./pen { Name, Pen, Reading }
import ./state { State, database }
import ./sun { Day }
import ./water { MgPerLiter }

pub fn add_routes(edit router: http.Router<Text>) {
  router.read("GET /pens/:id/keys", list_keys)
  router.write("DELETE /pens/:id/keys/:key_id", revoke_key)
  router.with(members.slow, group => group.write("POST /pens/:id/keys", create_key))

  // A gateway may not try again, so a busy server mustn't drop its reading.
  router.with(http.Options { caller_kinds: ["team_key"], slow: :finish }, group => {
    group.write("POST /pens/:id/readings", add_reading)
  })
}

data KeyList is Json { keys: List<api_keys.Key> }

fn list_keys(_: Staff<Text>, id: Name) -> KeyList {
  _ = database.state().pen(id)
  KeyList { keys: api_keys.list(database.members(), :team(id)) }
}

// It takes the password, so that a browser left logged in can't make a key that outlasts it.
data NewKey is Json { label: Text, password: account.Password }

fn create_key(
  manager: verbs.HasRole<Text, accounts.manager_role>,
  request: Request,
  id: Name,
  new: NewKey,
) -> Response {
  api_keys.create(
    request,
    manager.caller,
    new.password,
    new.label,
    database,
    password_grace: 0s,
    (state, _, key) => {
      _ = state.pen(id)
      http.json_of(201, key)
    },
    rights: :team(id),
  )
}

fn revoke_key(manager: Staff<Text>, request: Request, id: Name, key_id: Str) -> Response {
  database.write(request, manager, (_, tx) => {
    api_keys.revoke(edit tx, :team(id), key_id)
    http.empty(204)
  })
}

// A float, since a probe may send any number of places.
type ProbeValue = F64 where 0.0 <= it <= 50.0, "must be 0 to 50"

data NewReading is Json { oxygen_mg_l: ProbeValue, probe: Name = "main", taken_at: Moment? = none }

// How far ahead a gateway's clock may be. Such a reading counts as taken when it arrives.
const max_clock_lead = 5m

fn add_reading(gateway: SignedIn<Text>, request: Request, id: Name, new: NewReading) -> Response {
  claim before State.save_pen(state, saved_id, saved, now) {
    saved_id == id
      and now - 48h <= (new.taken_at else now) <= now + 5m
      and state.pens.row(id) is some(before)
      and any farm.day_around(asked) returned day {
        asked == now and is_with_reading(saved, before, new, now, day)
      }
  }

  claim before State.save_pen(_, saved_id, _, _) { is_key_for(gateway, saved_id) }
  claim before State.pen(_, asked_id) { asked_id == id and is_key_for(gateway, id) }
  claim before save_reading(_, _, key_for, _, _) {
    any api_keys.team_of(_, caller) returned team { identical(caller, gateway) and team == key_for }
  }

  database.write(request, gateway, (state, tx) => {
    save_reading(edit state, id, api_keys.team_of(tx.members, gateway), new, tx.now)
    http.empty(204)
  })
}

spec fn is_with_reading(saved: Pen, before: Pen, new: NewReading, now: Moment, day: Day) -> Bool {
  rounded = MgPerLiter.from_float(new.oxygen_mg_l, :half_even) else return false
  reading = Reading {
    probe: new.probe,
    taken_at: min(new.taken_at else now, now),
    oxygen: rounded,
    lead: max((new.taken_at else now) - now, 0s),
  }

  saved == Pen {
    ..before.with_reading(reading, now, day).with_readings_redated(now, day),
    posted_at: now,
  }
}

spec fn is_key_for(gateway: SignedIn<Text>, id: Str) -> Bool {
  any api_keys.team_of(_, caller) returned some(team) { identical(caller, gateway) and team == id }
}

// `key_for` is the pen whose key was sent.
fn save_reading(edit state: State, id: Str, key_for: Text?, new: NewReading, now: Moment) {
  // Another pen's key changes nothing, and gets the same refusal whatever is stored.
  claim if key_for != some(Text(id)) {
    identical(state, old state) and fails refusal and identical(refusal, wrong_pen())
  }

  claim succeeds
    == (key_for == some(Text(id))
      and (old state).pens.row(id) is not none
      and now - 48h <= (new.taken_at else now) <= now + 5m)

  if key_for != some(Text(id)) { fail wrong_pen() }

  taken_at = new.taken_at else now
  error.check(taken_at <= now + max_clock_lead, "taken_at is in the future", code: "in_future")
  error.check(taken_at >= now - 48h, "taken_at is over two days ago", code: "too_old")

  oxygen = MgPerLiter.from_float(new.oxygen_mg_l, :half_even) else panic("it's 0 to 50")
  lead = max(taken_at - now, 0s)
  reading = Reading { probe: new.probe, taken_at: min(taken_at, now), oxygen, lead }
  day = farm.day_around(now)
  state.save_pen(id, state.pen(id).after_arrival(reading, now, day), now)
}

fn wrong_pen() -> error.Error {
  error.forbidden("the key is for another pen", code: "wrong_pen")
}
