import tasks
import server/access_test { Customer }
import server/request_search
import server/scenarios {
  Reply, TestClient, anonymous, checkpoint, count_writes_containing, wait, day, move_clock,
  send_sigterm, start,
}
import server/two_worlds
import ./scenes { manager, with_server }

with scenarios

fn hire(by: TestClient, name: Str) -> Reply {
  by.post("/staff", json.object().put("name", name).put("password", "{name} password").finish())
}

test "staff record evenings and switch aerators until they're removed, and manage nothing" {
  scenes.with_gateway((mara, _) => {
    id = hire(mara, "ann").text_at("id")
    expect hire(mara, "ann").status() == 409 and hire(anonymous(), "bo").status() == 401
    ann = scenes.log_in("ann")
    expect scenes.record_evening(ann, "north", 1000).status() == 200
    expect scenes.switch(ann, "north", "paddle", true).status() == 200
    expect hire(ann, "bo").status() == 403 and ann.delete("/pens/north").status() == 403
    expect ann.post("/pens/north/keys", `{"label":"a","password":"ann password"}`).status() == 403

    expect mara.get("/staff").int_at("staff.size") == 2
    expect mara.delete("/staff/{id}").status() == 204
    expect ann.get("/pens").status() == 401
  })
}

fn start_with_manager(name: Str) {
  start(["MANAGER_NAME={name}", "MANAGER_PASSWORD={name} password"])
}

fn try_login(name: Str) -> Reply {
  anonymous().post("/login", "name={name}&password={name}+password", :form)
}

test "a new manager removes the one who has left, whose gateway keys go on working" {
  scenes.with_gateway((mara, gateway) => {
    start_with_manager("nils")
    nils = scenes.log_in("nils")
    (maras_id, nils_id) = (try_login("mara").text_at("id"), try_login("nils").text_at("id"))
    expect mara.delete("/staff/{nils_id}").status() == 403
    expect nils.delete("/staff/{nils_id}").status() == 403
    expect nils.delete("/staff/{maras_id}").status() == 204
    expect mara.get("/pens").status() == 401 and try_login("mara").status() == 401

    start_with_manager(each("nils", "mara"))
    expect mara.get("/pens").status() == 401 and try_login("mara").status() == 401
    expect scenes.post_reading(gateway, "north", 8.0).status() == 204
  })
}

// Mara, Nils and Olga have each been the manager, in that order. Ann and Bo are staff.
const everyone: List<Text> = ["mara", "nils", "olga", "ann", "bo"]

test "whoever is named at the start, each removal is allowed or refused by the rule" {
  set_time_limit(2m)
  with_server(() => {
    for name in ["ann", "bo"] { _ = hire(manager(), name) }
    for name in ["nils", "olga"] { start_with_manager(name) }
    (named, by) = (each("olga", "mara", "NILS", "ann", ""), each(everyone))
    start_with_manager(named)

    caller = scenes.log_in(by)
    is_manager = by is "mara" | "nils" | "olga"
    for name in everyone {
      is_allowed = is_manager and name != by and (name is "ann" | "bo" or by == named.lower_ascii())
      (id, session) = (try_login(name).text_at("id"), scenes.log_in(name))
      expect caller.delete("/staff/{id}").status() == if is_allowed { 204 } else { 403 }
      expect session.get("/pens").status() == if is_allowed { 401 } else { 200 }
    }

    expect caller.delete("/staff/nobody").status() == if is_manager { 404 } else { 403 }
  })
}

// A removed manager's name can be given to a member of staff, who mustn't inherit anything by it.
test "a member of staff who has the manager's name can remove nobody" {
  with_server(() => {
    start_with_manager("nils")
    nils = scenes.log_in("nils")
    expect nils.delete("/staff/{try_login("mara").text_at("id")}").status() == 204
    expect hire(nils, "mara").status() == 201
    start_with_manager("mara")
    expect manager().delete("/staff/{try_login("nils").text_at("id")}").status() == 403
  })
}

test "when two managers remove each other at once, the one who is named remains" {
  with_server(() => {
    start_with_manager("nils")
    (mara, nils) = (manager(), scenes.log_in("nils"))
    (maras_id, nils_id) = (try_login("mara").text_at("id"), try_login("nils").text_at("id"))
    _ = simulate(
      only: [],
      () => tasks.all(
        () => mara.delete("/staff/{nils_id}"),
        () => nils.delete("/staff/{maras_id}"),
      ),
    )
    expect mara.get("/pens").status() == 401 and nils.get("/staff").int_at("staff.size") == 1
  })
}

test "a new password replaces the old one" {
  with_server(() => {
    change = `{"old_password":"mara password","new_password":"another password"}`
    expect manager().put("/password", change).status() == 200
    expect anonymous().post("/login", `{"name":"mara","password":"mara password"}`).status() == 401
    expect anonymous().post("/login", `{"name":"mara","password":"another password"}`).status()
      == 200
  })
}

// The board's script relies on getting the login form, and not an error, once a session has ended.
fn expect_logged_out(client: TestClient) {
  expect client.get("/pens").status() == 401
  expect client.get("/board").status() == 200 and client.get("/board").contains("Log in")
}

test "a session ends after 30 days without use" {
  with_server(() => {
    (used, unused) = (manager(), manager())
    move_clock(day * 30 - 1m)
    expect used.get("/pens").status() == 200
    move_clock(2m)
    expect_logged_out(unused)
    expect used.get("/pens").status() == 200
  })
}

test "a session that just loads the board lasts a year, across restarts" {
  with_server(() => {
    login = anonymous().post("/login", `{"name":"mara","password":"mara password"}`)
    expect login.header("set-cookie").contains("Max-Age=31536000;")
    hut = scenarios.as_user("hut").with_login(login)
    for _ in 0..13 {
      move_clock(day * 28)
      expect hut.get("/board").contains("Sunrise at")
      send_sigterm()
      start([])
    }

    move_clock(day - 1m)
    expect hut.get("/pens").status() == 200
    move_clock(2m)
    expect_logged_out(hut)
  })
}

test "logging out ends that session alone" {
  with_server(() => {
    (phone, hut) = (manager(), manager())
    expect phone.post("/logout", "").status() == 204
    expect_logged_out(phone)
    expect hut.get("/pens").status() == 200
  })
}

// The next two tests find every route by themselves, from the requests that this sends.
fn set_up_farm(name: Str) -> Customer {
  mara = manager()
  _ = hire(mara, name)
  crew = scenes.log_in(name)
  scenes.set_up_pen(mara, name)
  gateway = scenes.with_key(scenes.new_key(mara, name))
  _ = scenes.record_evening(crew, name, 2000, ["spare"])
  _ = scenes.switch(crew, name, "spare", false)
  _ = scenes.post_reading(gateway, name, 8.0)
  _ = crew.delete("/pens/{name}/probes/main")
  _ = scenes.post_reading(gateway, name, 8.0)
  Customer {
    people: [mara, crew, gateway],
    refused: [
      (crew, "/staff/*"),
      (crew, "/pens/:id/keys/*"),
      (crew, "PUT DELETE /pens/:id"),
      (crew, "/pens/:id/readings"),
      (gateway, "/* except /pens/:id/readings / /board /board.js /healthz /login"),
    ],
  }
}

test "each route lets in only those it's for" {
  set_time_limit(5m)

  // A new password would end the set-up's sessions, so that route has its own test above.
  access_test.run(with_server, set_up_farm, [:shared("/*"), :untested("PUT /password")])
}

test "neither a stranger nor another pen's gateway can tell that a pen exists, or how it is" {
  set_time_limit(5m)
  two_worlds.run(with_server, worlds => {
    mara = manager()
    scenes.set_up_pen(mara, "north")
    gateway = scenes.with_key(scenes.new_key(mara, "north"))
    _ = worlds.secretly(owner: mara, outsiders: [anonymous(), gateway], () => {
      scenes.set_up_pen(mara, "south")
      _ = scenes.record_evening(mara, "south", 2000)
      scenes.post_reading(scenes.with_key(scenes.new_key(mara, "south")), "south", 4.0)
    })

    for id in ["north", "south"] { _ = scenes.post_reading(gateway, id, 7.0) }
  })
}

test "no key or password is logged, mailed or saved as it is" {
  with_server(() => {
    since = checkpoint()
    mara = manager()
    _ = hire(mara, "ann")
    _ = anonymous().post("/board", "name=nobody&password=ann+password", :form)
    scenes.set_up_pen(mara, "north")
    key = scenes.new_key(mara, "north")
    _ = scenes.record_evening(mara, "north", 2000)
    for id in ["north", "south"] { _ = scenes.post_reading(scenes.with_key(key), id, 4.0) }
    wait(10s)

    // The pen's id shows that these searches do find what's there.
    expect since.places_reached("north").has(:log) and count_writes_containing("north") > 0
    for secret in [key.text_at("key"), "mara password", "ann password"] {
      expect since.places_reached(secret).is_empty() and count_writes_containing(secret) == 0
    }
  })
}

test "no sequence of requests breaks a rule or gets a 500" (seed: request_search.Seed) {
  request_search.run(with_server, seed, set_up_farm)
}
