// Accounts. The manager adds each one, since every member can see the whole farm.
import json { Json }
import server/account
import server/http { Anyone, NoLimit, Request, Response, SignedIn, Staff }
import server/members
import server/verbs { Verbs }
import ./farm
import ./state { database }

// The role of each manager, who are the only ones that a route taking `http.Staff` lets in.
pub const manager_role = 1

// Sessions are cookies, so that the hut's browser can hold one. They're long, because a board that
// has been logged out shows nothing.
pub const options = members.Options { token_transport: :cookie, lifetime: 24h * 365 }

pub fn add_routes(edit router: http.Router<Text>) {
  router.write("POST /logout", log_out)
  router.read("GET /staff", list_staff)
  router.write("DELETE /staff/:id", remove_staff)

  // These hash a password, so they get a longer time limit.
  router.with(members.slow, group => {
    group.write("POST /login", log_in)
    group.write("PUT /password", change_password)
    group.with(http.Options { sensitive: true }, inner => inner.write("POST /staff", add_staff))
  })
}

// server/members slows down guessing by itself.
fn log_in(_: Anyone<NoLimit>, request: Request) -> Response {
  members.log_in_by_name(request, database)
}

fn log_out(caller: SignedIn<Text>, request: Request) -> Response {
  members.log_out(request, caller, database)
}

data NewPassword is Json { old_password: account.Password, new_password: account.Password }

fn change_password(caller: SignedIn<Text>, request: Request, new: NewPassword) -> Response {
  members.new_password(
    request,
    caller,
    new.old_password,
    new.new_password,
    database,
    (_, member) => member.to_response(),
  )
}

data NewStaff is Json { name: Text, password: Text }

fn add_staff(manager: Staff<Text>, request: Request, new: NewStaff) -> Response {
  hash = members.hash_password(new.password, database)
  database.write(request, manager, (_, tx) => {
    members.add_account(edit tx, new.name, hash, database).to_member().to_response(201)
  })
}

data StaffList is Json { staff: List<members.Member> }

fn list_staff(_: Staff<Text>) -> StaffList { StaffList { staff: database.members().list().items } }

fn remove_staff(manager: Staff<Text>, request: Request, id: Str) -> Response {
  name = farm.get().manager_name
  database.write(request, manager, (_, tx) => {
    // `as_staff` covers no manager, so it refuses the others and the caller's own account.
    is_named = name is some(named) and tx.members.by_name(named)?.id == manager.id
    permission = if is_named and id != manager.id {
      members.allowed_by_app()
    } else {
      members.as_staff(manager)
    }

    members.remove_account(edit tx, id, permission, database)
    http.empty(204)
  })
}
