// The routes for the hut's board, which is a page that loads itself again whenever it's told to.
import error
import server/http { Anyone, IfSignedIn, NoLimit, Request, Response, SignedIn }
import server/members
import server/page
import server/updates
import server/verbs { Verbs }
import ./board_page
import ./farm
import ./forecasts
import ./mail_queue
import ./state { database }

const script: Literal = embed "board.js"

pub fn add_routes(edit router: http.Router<Text>) {
  router.read("GET /", (_: Anyone) => http.redirect("/board"))
  router.read("GET /board.js", (_: Anyone) => http.asset("text/javascript", script))
  router.stream("GET /board/events", watch)
  router.with(forecasts.whole_farm, group => group.read("GET /board", show))
  router.with(members.slow, group => group.write("POST /board", log_in))
}

fn show(visitor: IfSignedIn<Text>, request: Request) -> Response {
  // Anyone may call this route, so a stranger's reply must be made without the farm's data.
  claim if visitor.caller is none {
    succeeds and identical(result, page.html(200, board_page.login_form(was_refused: false)))
  }

  if visitor.caller is none {
    return page.html(200, board_page.login_form(was_refused: false))
  }

  is_mail_failing = mail_queue.is_failing(request)
  page.html(200, board_page.board(forecasts.all_outlooks(), is_mail_failing, Clock.now()))
}

fn log_in(_: Anyone<NoLimit>, request: Request) -> Response {
  login = members.login_in(request, "name")
  members.log_in(
    request,
    login,
    database,
    (_, _) => http.redirect("/board"),
  ) catch error.Error { status: 401, .. } {
    page.html(401, board_page.login_form(was_refused: true))
  }
}

// Forecasts change when a pen does, and when the sun rises. A pen that falls silent shows when
// the page next loads itself, which it does twice a minute.
fn watch(caller: SignedIn<Text>, edit out: http.Stream, request: Request) {
  updates.notify_on_change(request, caller.id, edit out, () => {
    some((database.state().revision, farm.day_around(Clock.now()).dawn))
  })
}
