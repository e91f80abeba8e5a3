// Logging in and out. Nobody signs themselves up, since every member can see the whole farm.
import server/http { Anyone, NoLimit, Request, Response, SignedIn }
import server/members
import server/verbs { Verbs }
import ./state { database }

// The role of the manager, who is the only one that a route taking `http.Staff` lets in.
pub const manager_role = 1

// Sessions are cookies, so that the hut's browser can hold one. They're long, because a board that
// has been logged out shows nothing.
pub const options = members.Options { token_transport: :cookie, lifetime: 24h * 365 }

pub fn add_routes(edit router: http.Router<Text>) {
  router.write("POST /logout", log_out)

  // These hash a password, so they get a longer time limit.
  router.with(members.slow, group => { group.write("POST /login", log_in) })
}

// server/members slows down guessing by itself.
fn log_in(_: Anyone<NoLimit>, request: Request) -> Response {
  members.log_in_by_name(request, database)
}

fn log_out(caller: SignedIn<Text>, request: Request) -> Response {
  members.log_out(request, caller, database)
}
