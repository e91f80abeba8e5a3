# Fish pen oxygen forecast

An HTTP service for one fish farm. Staff record each pen's biomass, evening temperature and aerators,
and probes post oxygen readings. It projects each pen's oxygen hour by hour until sunrise, mails the
night crew when that crosses the pen's stress line, and keeps a board for the hut up to date.

## Running it

Build it with `stet build`, and start it:

    LATITUDE=60.4 LONGITUDE=5.3 TIME_ZONE=Europe/Oslo \
    SMTP=log MAIL_FROM=oxygen@farm.example NIGHT_CREW=ann@farm.example,bo@farm.example \
    MANAGER_NAME=mara MANAGER_PASSWORD='a long password' tmp/main

Then log in, set up a pen, record its evening, make its gateway a key, and post a reading:

    api() { curl -sS -b tmp/cookies -c tmp/cookies -X "$1" "127.0.0.1:8080$2" ${3:+--json "$3"}; }
    api POST /login '{"name": "mara", "password": "a long password"}'
    api PUT /pens/north '{"volume_m3": 1000, "stress_line_mg_l": 5,
      "aerators": [{"name": "paddle", "oxygen_g_h": 2000}]}'
    api PUT /pens/north/evening '{"biomass_kg": 2000, "temperature_c": 20, "aerators_on": []}'
    KEY=$(api POST /pens/north/keys '{"label": "buoy", "password": "a long password"}' |
      sed 's/.*"key":"\([^"]*\)".*/\1/')
    curl -sS 127.0.0.1:8080/pens/north/readings -H "Authorization: Bearer $KEY" --json '{"oxygen_mg_l": 5.1}'
    api GET /pens/north/forecast
    api PUT /pens/north/aerators/paddle '{"on": true}'

The board is at http://127.0.0.1:8080/board, and any member of staff can log in to it.

| Setting | Meaning |
|-|-|
| `LATITUDE`, `LONGITUDE` | Where the farm is, in degrees north and east, which gives sunrise. Required |
| `NIGHT_CREW`, `MAIL_FROM` | The addresses that warnings go to, separated by commas, and come from. Required |
| `SMTP` | The relay as HOST:PORT, with TLS, or `log` to print mail instead. Required |
| `SMTP_LOGIN` | user:password@HOST, if the relay needs a login |
| `TIME_ZONE` | For the times in mail and on the board. UTC by default, and always in JSON |
| `MANAGER_NAME`, `MANAGER_PASSWORD` | Adds the manager's account, the first time that the name is seen |
| `HOST`, `PORT`, `DATA` | Where it listens and keeps its data: 127.0.0.1, 8080 and data/ |
| `HOSTS`, `STET_BEHIND_PROXY` | To serve other machines, put it behind a TLS proxy, and set these to its name and `https` |

## Routes

| Route | Who | Body or reply |
|-|-|-|
| `POST /login`, `POST /logout` | anyone, staff | `name`, `password`. The session is a cookie |
| `PUT /password` | staff | `old_password`, `new_password` |
| `GET`, `POST /staff`, `DELETE /staff/:id` | manager | `name`, `password` |
| `PUT`, `DELETE /pens/:id` | manager | `volume_m3`, `stress_line_mg_l`, and optionally `respiration_mg_kg_h` and `aerators` |
| `GET /pens`, `GET /pens/:id` | staff | The settings, and each probe's latest reading |
| `PUT /pens/:id/evening` | staff | `biomass_kg`, `temperature_c`, `aerators_on` |
| `PUT /pens/:id/aerators/:name` | staff | `on` |
| `GET`, `POST /pens/:id/keys`, `DELETE /pens/:id/keys/:key_id` | manager | `label`, `password`. The key is shown once |
| `POST /pens/:id/readings` | that pen's key | `oxygen_mg_l`, and optionally `probe` and `taken_at` |
| `GET /forecasts`, `GET /pens/:id/forecast` | staff | `status`, `sunrise`, `minimum_mg_l`, `crossing`, `hours` |
| `GET /board`, `GET /board/events` | staff | The hut's page, and the `changed` events that refresh it |

A forecast's `status` is `ok`, `warning`, `no_evening` or `no_reading`. Ids and names are up to 40 of
a-z, 0-9, - and _. A farm has up to 500 pens, each with up to 32 aerators and 32 probes.

## The forecast

It runs from the pen's latest reading since sunrise to the next sunrise. If there are several probes,
it starts from the lowest, leaving out any that's over an hour behind the newest. It moves a minute
at a time:

- **Fish** use 300 mg of oxygen per kg per hour at 20 °C, unless the pen gives another rate, and twice
  as much for each 10 °C more.
- **An aerator** adds its `oxygen_g_h`, which is its standard oxygen transfer rate, in proportion to
  the gap below saturation. It counts from when it's recorded as on.
- Nothing else adds or uses oxygen: not algae, wind, currents or the bottom.

Each of `hours` is an hour on the UTC clock, cut short by the reading or by sunrise, with the lowest
level in it. `crossing` is the first that's below the stress line, so start aerators before its `from`.

The crew is mailed as soon as a pen has a warning, again at once if the crossing comes nearer, and again
an hour before the crossing or if a cleared warning comes back. Those last two wait until 15 minutes
after the previous mail. The board says so if mail isn't getting through.

## What's proved, and what's only tested

Proved, for every input on which the code returns:

- Projected oxygen is never negative, and never above saturation for the pen's temperature. The value
  of saturation is only tested, against the published table.
- The hours run from the reading to dawn with no gap. There's a warning exactly when one is below the
  stress line, and the crossing is the first. A dip at any projected minute is warned about, with a
  crossing no later than the dip.
- Switching an aerator on never lowers any hour. Turning one on through the evening's list is only tested.
- The projection is given the pen's own settings, and the lowest of the readings that it has kept since
  sunrise. Which readings are kept is only tested.
- Every change to a pen, by any route, gives it a new revision and makes it due for a mail review. That
  the cache then serves the new forecast, and that the review runs, is tested.
- The rule for when to mail says "now" for a night's first warning and for any earlier crossing, and
  otherwise keeps a night's mails 15 minutes apart, unless the clock is set back. That the server acts
  on the rule, and delivers the mail, is only tested.

Only tested: that the projection follows the model's exact solution; sunrise; the JSON and the board's
HTML and events; who may use each route; mail across crashes, power failures and relay outages; and the
largest farm, on the built program. The board's script, src/board.js, has no automated test.

Checked at run time: the range of every input, and the limits on pens and probes.
