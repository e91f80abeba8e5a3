// The routes by which staff describe the pens.
import server/http { Request, Response, Staff }
import server/verbs { Verbs }
import ./pen { Name, Pen, Setup }
import ./state { database }

pub fn add_routes(edit router: http.Router<Text>) { router.write("PUT /pens/:id", set_up) }

fn set_up(manager: Staff<Text>, request: Request, id: Name, setup: Setup) -> Response {
  database.write(request, manager, (state, _) => {
    status: u16 = if state.pens.has(id) { 200 } else { 201 }
    state.pens.put(id, Pen { setup })
    http.json_of(status, setup)
  })
}
