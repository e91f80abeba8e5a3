// The routes by which the manager sets up the pens, and staff record each evening.
import error
import json { Json }
import server/api_keys
import server/http { Request, Response, SignedIn, Staff }
import server/verbs { Verbs }
import ./mail_queue
import ./minutes
import ./pen { Evening, Name, Pen, Setup }
import ./state { State, database }
import ./water { Celsius, Inflow, Kilograms, MgPerLiter }

pub fn add_routes(edit router: http.Router<Text>) {
  router.read("GET /pens", list)
  router.read("GET /pens/:id", show)
  router.write("PUT /pens/:id", set_up)
  router.write("DELETE /pens/:id", remove)
  router.write("PUT /pens/:id/evening", record_evening)
  router.write("PUT /pens/:id/aerators/:name", switch_aerator)
  router.write("DELETE /pens/:id/probes/:name", remove_probe)
}

data PenView {
  id: Text,
  volume_m3: Int,
  stress_line_mg_l: MgPerLiter,
  respiration_mg_kg_h: Int,
  aerators: List<AeratorView>,
  inflow: Inflow?,
  evening: EveningView?,
  readings: List<ReadingView>,
}

PenView is Json { writes_null = true }

data AeratorView { name: Text, oxygen_g_h: Int, on_since: Moment? }
AeratorView is Json { writes_null = true }

data EveningView { biomass_kg: Int, temperature_c: Celsius, recorded_at: Moment }
data ReadingView { probe: Text, taken_at: Moment, oxygen_mg_l: MgPerLiter }
data PenList is Json { pens: List<PenView> }

fn view(id: Str, pen: Pen) -> PenView {
  PenView {
    id,
    volume_m3: pen.volume,
    stress_line_mg_l: pen.stress_line,
    respiration_mg_kg_h: pen.respiration,
    aerators: pen.aerators.map(each => AeratorView {
      name: each.name,
      oxygen_g_h: each.rating,
      on_since: each.on_since.map(since => minutes.moment_of(since)),
    }),
    inflow: pen.inflow,
    evening: pen.evening.map(evening => EveningView {
      biomass_kg: evening.biomass,
      temperature_c: evening.temperature,
      recorded_at: evening.recorded_at,
    }),
    readings: pen.readings.map(each => ReadingView {
      probe: each.probe,
      taken_at: each.taken_at,
      oxygen_mg_l: each.oxygen,
    }),
  }
}

fn list(_: SignedIn<Text>, request: Request) -> PenList {
  database.read(request, state => {
    PenList { pens: state.pens.all().to_list().map(((id, pen)) => view(id, pen)) }
  })
}

fn show(_: SignedIn<Text>, id: Name) -> PenView { view(id, database.state().pen(id)) }

fn set_up(manager: Staff<Text>, request: Request, id: Name, setup: Setup) -> Response {
  claim before State.save_pen(state, saved_id, saved, _) {
    saved_id == id
      and saved.has_setup(setup)
      and saved.evening == state.pens.row(id)?.evening
      and saved.readings == (state.pens.row(id)?.readings else [])
      and every aerator in saved.aerators {
        aerator.on_since
          == state.pens.row(id)?.aerators.first_where(each => each.name == aerator.name)?.on_since
      }
  }

  database.write(request, manager, (state, tx) => {
    status: u16 = if state.pens.has(id) { 200 } else { 201 }
    var pen = state.pens.get(id) else Pen(setup)
    pen.set_up(setup)
    state.save_pen(id, pen, tx.now)
    http.json_of(status, view(id, state.pen(id)))
  })
}

fn remove(manager: Staff<Text>, request: Request, id: Name) -> Response {
  database.write(request, manager, (state, tx) => {
    _ = state.pen(id)
    state.remove_pen(id)
    mail_queue.cancel(edit tx, id)
    api_keys.revoke_team_keys(edit tx, id)  // or they'd work for a new pen with the same id
    http.empty(204)
  })
}

// The aerators have no default, since leaving them out could mean either "none" or "as before".
data NewEvening is Json { biomass_kg: Kilograms, temperature_c: Celsius, aerators_on: List<Name> }

fn record_evening(caller: SignedIn<Text>, request: Request, id: Name, new: NewEvening) -> Response {
  claim before State.save_pen(state, saved_id, saved, now) {
    saved_id == id
      and state.pens.row(id) is some(before)
      and saved == before.with_evening(
        Evening { biomass: new.biomass_kg, temperature: new.temperature_c, recorded_at: now },
        new.aerators_on,
      )
  }

  database.write(request, caller, (state, tx) => {
    before = state.pen(id)
    are_known = new.aerators_on.all(name => before.has_aerator(name))
    error.check(are_known, "the pen has no such aerator", code: "unknown_aerator")
    evening = Evening {
      biomass: new.biomass_kg,
      temperature: new.temperature_c,
      recorded_at: tx.now,
    }

    pen = before.with_evening(evening, new.aerators_on)
    state.save_pen(id, pen, tx.now)
    http.json_of(200, view(id, state.pen(id)))
  })
}

data Switch is Json { on: Bool }

fn switch_aerator(
  caller: SignedIn<Text>,
  request: Request,
  id: Name,
  name: Name,
  switch: Switch,
) -> Response {
  claim before State.save_pen(state, saved_id, saved, now) {
    saved_id == id
      and state.pens.row(id) is some(before)
      and saved == before.switched(name, switch.on, minutes.minute_of(now))
  }

  database.write(request, caller, (state, tx) => {
    before = state.pen(id)
    if not before.has_aerator(name) { fail error.not_found() }
    pen = before.switched(name, switch.on, minutes.minute_of(tx.now))
    state.save_pen(id, pen, tx.now)
    http.json_of(200, view(id, state.pen(id)))
  })
}

fn remove_probe(caller: SignedIn<Text>, request: Request, id: Name, name: Name) -> Response {
  claim before State.save_pen(state, saved_id, saved, _) {
    saved_id == id and state.pens.row(id) is some(before) and saved == before.without_probe(name)
  }

  database.write(request, caller, (state, tx) => {
    before = state.pen(id)
    if not before.has_probe(name) { fail error.not_found() }
    state.save_pen(id, before.without_probe(name), tx.now)
    http.empty(204)
  })
}
