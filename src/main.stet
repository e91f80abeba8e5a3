// Forecasts each fish pen's dissolved oxygen until sunrise. README.md has the routes and settings,
// and NOTES.md the rules that must always hold.

import cores
import settings
import system
import server/auth
import server/config
import server/http
import server/members
import server/saved_state
import ./accounts
import ./board
import ./farm
import ./forecasts
import ./gateways
import ./mail_queue
import ./pens
import ./relay
import ./silence_mail
import ./state { database }
import ./warning_mail

// GET /board is among these because it shows a stranger the login form.
spec fn is_for_strangers(route: Str) -> Bool {
  route is "GET /" | "GET /board" | "GET /board.js" | "POST /board" | "POST /login" | "GET /healthz"
}

fn add_routes(edit router: http.Router<Text>) {
  claim before http.Router.adds(_, route, _) {
    route.entry is :credential | :staff or is_for_strangers(route.text)
  }

  accounts.add_routes(edit router)
  pens.add_routes(edit router)
  gateways.add_routes(edit router)
  forecasts.add_routes(edit router)
  board.add_routes(edit router)
  warning_mail.add_jobs(edit router)
  silence_mail.add_jobs(edit router)
  mail_queue.add_jobs(edit router)
  router.health("/healthz", () => true)
}

fn sign_in(request: http.SignInRequest) -> auth.SignIn<Text> {
  members.identify_caller(request, database.members())
}

fn main() {
  system.private_file_modes()  // so that this machine's other users can't read what it saves
  host = settings.host("HOST") else "127.0.0.1"
  port = settings.port("PORT") else 8080
  http_config = http.Config {
    max_body: 16_384,
    staff_role: accounts.manager_role,
    logged_params: ["id"],
  }

  // Check the server's and the farm's settings first, since opening the data may upgrade it, and
  // that can't be undone. The manager's account, SMTP and SMTP_LOGIN are only checked once it's
  // open.
  http_config.validate(host)
  with settings.Given = settings.give(farm.from_settings()),
      settings.Given = settings.give(forecasts.new_cache()),
      saved_state.Store = database.open(saved_state.Options { members: accounts.options }) {
    members.add_admin_from_env("MANAGER_NAME", "MANAGER_PASSWORD", database, accounts.manager_role)
    cores.each(config.core_count(port), _ => {
      with settings.Given = settings.give(relay.from_settings()) {
        http.serve(
          host,
          port,
          http_config,
          sign_in,
          http.coded_errors,
          add_routes,
          store: database.upkeep(),
        )
      }
    })
  }
}
