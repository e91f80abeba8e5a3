# Fish pen oxygen forecast

Fish use up the oxygen in their pen all night, so the dangerous hour is just before dawn. This is an HTTP
service that warns one farm's night crew in time to start aerators.

Staff record each pen's biomass, evening temperature and aerators, and probes post oxygen readings. The service
projects each pen's oxygen hour by hour until sunrise. If that falls below the pen's *stress line*, the lowest
level that's safe for its fish, it mails the crew. It also keeps a board for the hut up to date.

## Running it

Build it with `stet build`, and start it:

    LATITUDE=60.4 LONGITUDE=5.3 TIME_ZONE=Europe/Oslo \
    SMTP=log MAIL_FROM=oxygen@farm.example NIGHT_CREW=ann@farm.example,bo@farm.example \
    MANAGER_NAME=mara MANAGER_PASSWORD='a long password' tmp/main

In a second terminal, in the same folder, log in, set up a pen and record its evening. Then make a key for
the gateway that posts its probes' readings, post one, and ask for the forecast:

    api() { curl -sS -w '\n' -b tmp/cookies -c tmp/cookies -X "$1" "127.0.0.1:8080$2" ${3:+--json "$3"}; }
    api POST /login '{"name": "mara", "password": "a long password"}'
    api PUT /pens/north '{"volume_m3": 1000, "stress_line_mg_l": 5,
      "aerators": [{"name": "paddle", "oxygen_g_h": 2000}]}'
    api PUT /pens/north/evening '{"biomass_kg": 2000, "temperature_c": 20, "aerators_on": []}'
    KEY=$(api POST /pens/north/keys '{"label": "buoy", "password": "a long password"}' |
      sed 's/.*"key":"\([^"]*\)".*/\1/')
    curl -sS 127.0.0.1:8080/pens/north/readings -H "Authorization: Bearer $KEY" --json '{"oxygen_mg_l": 5.1}'
    api GET /pens/north/forecast

Each reply is a line of JSON, and the last is the forecast. Its times and levels depend on when you run this.
Here it is at 20:47 UTC on 7 January, laid out for reading and with ten of its hours left out:

    {"pen": "north", "status": "warning", "sunrise": "2027-01-08T08:39:00.000Z",
     "stress_line_mg_l": 5.00, "saturation_mg_l": 9.09, "fish_use_mg_l_h": 0.60, "minimum_mg_l": 0.00,
     "crossing": {"from": "2027-01-07T20:47:00.000Z", "until": "2027-01-07T21:00:00.000Z", "oxygen_mg_l": 4.97},
     "hours": [
       {"from": "2027-01-07T20:47:00.000Z", "until": "2027-01-07T21:00:00.000Z", "oxygen_mg_l": 4.97},
       {"from": "2027-01-07T21:00:00.000Z", "until": "2027-01-07T22:00:00.000Z", "oxygen_mg_l": 4.37},
       ...
       {"from": "2027-01-08T08:00:00.000Z", "until": "2027-01-08T08:39:00.000Z", "oxygen_mg_l": 0.00}],
     "probes": [{"probe": "main", "oxygen_mg_l": 5.10, "taken_at": "2027-01-07T20:47:45.071Z",
       "measured_use_mg_l_h": null, "projected_by": "fish"}]}

The `crossing` is the first hour that's below the line, so each of the crew gets this mail. With `SMTP=log`, it's
printed in the first terminal and isn't sent.

    Subject: Pen north: oxygen below the stress line from 21:47 CET

    Pen north is projected to be below its stress line of 5.00 mg/L
    between 21:47 CET and 22:00 CET.

    Reading: 5.10 mg/L from main at 21:47 CET
    Lowest before sunrise: 0.00 mg/L
    Sunrise: 09:39 CET

    Aerators that are off: paddle

Record that the paddle has been started. If you do so within ten minutes, before the pen reaches its line, the
forecast's `status` becomes `ok`:

    api PUT /pens/north/aerators/paddle '{"on": true}'
    api GET /pens/north/forecast

The board is at http://127.0.0.1:8080/board, and any member of staff can log in to it.

## Settings

| Setting | Meaning |
|-|-|
| `LATITUDE`, `LONGITUDE` | Where the farm is, in degrees north and east, which gives sunrise. Required |
| `NIGHT_CREW`, `MAIL_FROM` | The addresses that warnings go to, separated by commas, and come from. Required |
| `SMTP` | The relay as HOST:PORT, with TLS, or `log` to print mail instead. Required |
| `SMTP_LOGIN` | user:password@HOST, if the relay needs a login |
| `TIME_ZONE` | For the times in mail and on the board. UTC by default, and always in JSON |
| `MANAGER_NAME`, `MANAGER_PASSWORD` | Adds the manager's account, the first time that the name is seen. Only the manager named at this start can remove earlier ones |
| `HOST`, `PORT`, `DATA` | Where it listens and keeps its data: 127.0.0.1, 8080 and data/ |
| `HOSTS`, `STET_BEHIND_PROXY` | To serve other machines, put it behind a TLS proxy, and set these to its name and `https` |

## Routes

| Route | Who | Body or reply |
|-|-|-|
| `POST /login`, `POST /logout` | anyone, staff | `name`, `password`. The session is a cookie |
| `PUT /password` | staff | `old_password`, `new_password` |
| `GET`, `POST /staff`, `DELETE /staff/:id` | manager | `name`, `password` |
| `PUT`, `DELETE /pens/:id` | manager | `volume_m3`, `stress_line_mg_l`, and optionally `respiration_mg_kg_h`, `aerators` and `inflow` |
| `GET /pens`, `GET /pens/:id` | staff | The settings, and each probe's latest reading |
| `PUT /pens/:id/evening` | staff | `biomass_kg`, `temperature_c`, `aerators_on` |
| `PUT /pens/:id/aerators/:name` | staff | `on` |
| `DELETE /pens/:id/probes/:name` | staff | Removes that probe's reading. It counts again with its next |
| `GET`, `POST /pens/:id/keys`, `DELETE /pens/:id/keys/:key_id` | manager | `label`, `password`. The key is shown once |
| `POST /pens/:id/readings` | that pen's key | `oxygen_mg_l`, and optionally `probe` and `taken_at` |
| `GET /forecasts`, `GET /pens/:id/forecast` | staff | `status`, `sunrise`, `minimum_mg_l`, `crossing`, `hours`, `fish_use_mg_l_h`, `probes` |
| `GET /board`, `GET /board/events` | staff | The hut's page, and the `changed` events that refresh it |

To replace a manager, start with a new `MANAGER_NAME`, and have them remove the old one, who is a manager until
then. Gateway keys that a removed manager made go on working. Nobody can remove themselves.

A forecast's `status` is `ok`, `warning`, `stale`, `no_evening` or `no_reading`. Ids and names are up to
40 of a-z, 0-9, - and _. A farm has up to 500 pens, each with up to 32 aerators and 32 probes.

An `inflow` is the water that flows through a pen, such as `{"m3_h": 90000, "oxygen_mg_l": 9.4}`. It needs both
`m3_h`, a whole number from 1 to 100,000,000, and the incoming water's `oxygen_mg_l`, from 0 to 20 with at most
two places. A setup that leaves it out, or gives null, has none.

## The forecast

Each probe's latest reading since sunrise is projected on its own, from when it was taken to the next
sunrise. It *counts* until its own probe replaces it, the sun rises or staff remove it.

### What the probes measure

A pen's settings don't tell the whole story, since algae and mud use oxygen too, and an aerator can fail. So
the service works out two rates from each probe's last two hours of readings:

- A reading's *fall* is how fast the probe's readings have been dropping, in mg/L an hour.
- A probe's *measured use* is that drop plus what the running aerators added, which is how fast the oxygen is
  really being used.

Each probe is measured on its own, by whole minutes. Its last reading from each quarter hour on the UTC clock
is kept, if it's since sunrise and at most 120 minutes before its latest. With each new latest reading, every
two that are at least 45 minutes apart give a rate: the drop per hour, plus what the running aerators added.
A level above saturation counts as saturation. A reading gives no rate if a running aerator was started,
stopped, removed or given another rating in a later minute.

The measured use is the median rate (the higher of a middle two), to the nearest 0.01 mg/L an hour and at
least 0. With no rate or no evening it stays as it was. It's forgotten, with the kept readings, at sunrise or when
the probe is removed. A reading's fall is worked out in the same way, but with nothing added for aerators. With
no rate or no evening, that reading has no fall. No setting changes either of them.

### How a reading is projected

A projection moves a minute at a time:

- **Fish** use 300 mg of oxygen per kg per hour at 20 °C, unless the pen gives another rate, and twice
  as much for each 10 °C more.
- **An aerator** adds its `oxygen_g_h`, which is its standard oxygen transfer rate, in proportion to
  the gap below saturation. It counts from when it's recorded as on.
- **An inflow** mixes in after the aerators add their oxygen, and before the fish take theirs. With
  q = `m3_h` ÷ 60, the level becomes (level × `volume_m3` + `oxygen_mg_l` × q) ÷ (`volume_m3` + q). So poor
  water lowers it. Like the volume, it counts from each reading, whenever it was set.
- **A measured use** takes the place of the fish's if it's greater, and the reading was taken at most
  12 hours before sunrise. That's how algae and mud count.
- **An inflow doesn't offset a measured use**, which has the flow's effect in it already. So in a pen with an
  inflow, a reading from those 12 hours whose measured use is above 0.00 is projected a second time, by that
  use and the aerators alone. Each hour is the lower of the two.
- **A fall** counts at any time of day, since an aerator or an inflow may have failed. If it's above 0.00, and
  the reading less one hour's fall is below the line, the reading is also projected by that fall alone: with no
  fish, no inflow, and only the aerators that were started since. Each hour is the lowest of all the projections.
- Nothing else adds oxygen: not algae or wind.

### What a forecast shows

`probes` has each reading that's projected, in order of name: `probe`, `oxygen_mg_l`, `taken_at`,
`measured_use_mg_l_h` (null until there is one) and `projected_by`, which is `fall`, `measured` or `fish`. It's
`fall` if that projection is lower than the reading's others in some hour. Otherwise it's `measured` if that use
takes the place of the fish's, or if the second projection is the lower in some hour.
`fish_use_mg_l_h` is null with no evening.

Each of `hours` is an hour on the UTC clock, cut short by the earliest reading or by sunrise, with the
lowest level that any projection has in it. `crossing` is the first that's below the stress line, so
start aerators before its `from`. The board and a warning's mail give each reading that counts, with
both uses beside one that's projected by its measured use. Beside one that's projected by its fall, they give
that, and say to check the aerators and any inflow. They also give any inflow's two numbers.

## When the crew is mailed

The crew is mailed as soon as a pen has a warning, and again:

- at once, if the crossing is nearer than the last warning mail said, or `NIGHT_CREW` has changed
- at once, if a reading that counts is below the line, and at least 1.00 under the lowest reading in that
  night's last warning mail
- once the crossing has passed, for any probe's reading that's taken over an hour after that mail
- an hour before the crossing, but not within 15 minutes of that mail
- if a cleared warning comes back, but not within 15 minutes of that mail. If the running aerators haven't
  changed since the mail, this waits until two hours after it, or an hour before the crossing if that's sooner

Once a try at sending has failed, the board says that a warning couldn't be mailed.

A pen is *silent* when its newest reading, from any probe and either side of sunrise, was taken over two
hours ago. With no reading, that's counted from when its evening was last recorded. The board shows when a
silent pen's last reading was, and one that would be `ok` is `stale`. If its evening has any biomass, the
crew gets a "no readings" mail, and another every 12 hours while that silence lasts.

## Limits

### A pen in danger may be called safe, or nobody may be mailed

- Refused readings leave a pen `ok` until it's silent, two hours on. On a full disk they get 507, while /healthz
  still gives 200. One below 0, as from a probe in water with no oxygen, gets 400.
- A pen with no evening has no forecast, so even a reading below its line isn't mailed or on the board. Its
  first evening doesn't measure the readings before it. Each probe's next reading does.
- Sunrise ends every warning. A low reading that's taken before it and posted after it brings none.
- A fall that would only reach the line after sunrise brings no warning, since the forecast ends there. At 05:30,
  with sunrise at 06:00 and a line of 5, a reading of 5.80 with a fall of 1.20 is `ok`.
- Nobody is told of one dead probe while another posts. Its last reading is projected until sunrise, and then
  leaves the board.
- Each probe in a pen needs its own name. Gateways that leave out `probe` share `main`, and replace each
  other's readings.
- A reading that's dated before its probe's latest gets 204 and changes nothing. So a gateway whose clock steps
  back has its readings dropped with no sign, and a backlog that's sent newest first isn't measured.
- A reading above saturation counts as saturation, even 45.00 from a broken probe. So a fall above saturation
  isn't measured either.
- A sudden failure gives little notice, since a measured use and a fall lag the water by about an hour. A pen
  that falls fast may be below its line first.
- Measuring takes 45 minutes of unchanged aerators, and as long after sunrise. So an aerator that's switched
  every half hour stops it altogether.
- An evening doesn't lapse, so an aerator that's stopped has to be recorded as off. One on a timer is to
  be recorded as on only once it runs.
- Setting the server's clock back delays a silence by as much, if no reading arrives afterward.
- A morning's mail stands in for the evening's. If a warning lasts all day while its crossing moves later, the
  next mail may not go until an hour before that crossing.
- Mail goes at most eight letters at a time, so a relay that takes seconds to answer for one address slows the
  others' mail when many pens are warned about. One that takes a mail and doesn't confirm it is given ten minutes
  for each try. Eight of those stop all warnings for that long, and the board shows no trouble until a try has failed.
- A data file that's cut short may open with pens missing. The only sign is a line in the log about torn bytes.

### A safe pen may be warned about

- A daytime reading is projected to the next sunrise as if it were dark throughout, which errs low, and so can
  bring a warning in the morning.
- A measured use never counts in a pen's favor, so a cage that the current keeps fresh needs an `inflow`.
  Without one it's projected by its fish's use, as if the water were still.
- Since an inflow doesn't offset a measured use, a fall that the flow would have stopped can bring a warning, even
  one that the forecast foretold. So can stopping an aerator that the flow makes needless. Poor water may also
  count twice, where the measured use is greater than the fish's.
- A pen that levels off near its line may be warned about, by the fall that brought it there.

### What it assumes

- The water is fresh, and the model's numbers above stand.
- Probes post at least hourly, day and night.
- The inflow is the same all night, so a tidal site should give its weakest flow.

## What's proved, and what's only tested

`stet prove` checks the proofs, and `stet test --scripts` runs the tests.

Each point that's listed as proved holds for every input on which the code returns, trusting Stet's store and
server libraries. A reading only counts in a pen that has an evening. What's said of starting an aerator or
changing an inflow holds for the readings so far, and not for what later ones will measure.

### Warnings

It's proved that:

- Projected oxygen is never negative, and never above saturation for the pen's temperature.
- There's a warning exactly when an hour is below the stress line, and the crossing is the first such hour.
- If a reading that counts is below the line, or is projected to be at any minute, the crossing begins no later.
- Other probes' readings never hide or delay a warning.
- The hours run from the earliest reading that counts to dawn with no gap, and each has the lowest level of any
  projection.
- The projection is given the pen's own settings, and each reading that counts, with its measured use and its fall.

Saturation is only tested, against the published table. So are the rates of respiration and aeration, against the
model's exact solution. The time of sunrise, and which side of it a reading falls on, are only tested too.

### Aerators and inflows

It's proved that:

- Switching an aerator on never lowers any hour. Nor does adding one to the evening's list, though a new biomass
  or temperature that's sent with the list may.
- No pen is saved with an aerator's start dated ahead, and moving a start back lowers no hour.
- Raising an inflow's oxygen never lowers any hour.
- An inflow is mixed in by the formula above, rounded down to a millionth of a mg/L, except that no minute ends
  above saturation.
- With no inflow, a reading whose fall isn't projected has one projection, which only the aerators and its use move.

It's only tested that a pen with no inflow has none in its mail.

### Measured uses and falls

It's proved that:

- Measuring, whether of a use or of a fall, never raises an hour, and never hides or delays a warning.
- If a reading's fall would take it below the line within an hour, and by sunrise, there's a warning whose crossing
  begins no later, unless a running aerator was started since. That holds at any time of day, under any settings.
- A fall that's further from the line isn't projected.
- A reading from the last 12 hours before sunrise is projected by the greater of its measured use and the fish's.
  An earlier one's measured use doesn't count.
- With no aerator running, a reading from those 12 hours is projected to fall at least as fast as a measured use
  above 0.00, whatever flows in, to within a millionth of a mg/L a minute.
- A use or a fall that's worked out from readings below saturation is at least the slowest drop among their rates,
  to the nearest 0.01.

The rest of measuring is only tested, against a plain model. That covers which readings are kept and give rates,
the median, what the aerators added, that the results become the measured use and the fall, and when they're
forgotten. It's also only tested that an aerator is told apart as started since, by the order of the pen's saves.

### Silent pens

It's proved that:

- A pen whose readings are all over two hours old is never `ok`, and only a silent pen is `stale`. That goes by
  whole minutes on the server's clock.
- The rule for a "no readings" mail holds one back only if the same crew had one in the last 12 hours.
- Saving a pen that isn't silent forgets that mail.

Finding the silent pens that have fish, and mailing about them, are only tested.

### A warning's mail

A *review* of a pen decides whether to mail about it. It's proved that:

- Every change to a pen makes it due for a review.
- A mail is only recorded once a letter is queued for each of the crew.
- A letter is only done once the relay has taken it.
- After a review that finds a warning, the pen's last mail is to the present crew, about that night, and gives a
  crossing that's no later.
- After such a review, no reading that counts is both below the line and 1.00 or more under that mail's lowest.
- If that mail went over an hour before the crossing, another review is due by an hour before it, or within
  15 minutes.

The rule for when to mail again is proved to do the following:

- Once the crossing has passed, it mails for any reading that's taken over an hour after the last mail.
- It holds a warning that has come back for at most two hours after the last mail, or 15 minutes if the
  running aerators have changed.
- It keeps a night's mails 15 minutes apart, or two hours while the running aerators are the same and the
  crossing is over an hour off. The exceptions are a nearer crossing, a drop of 1.00 as above, another crew
  and a clock that's set back.

It's only tested that reviews run when they're due and at each start, that they follow that rule, and that they
keep track of whether the warning has cleared or the aerators have changed. What a letter says, who gets it, and
that it's tried until it goes, are only tested too.

### What's saved and served

It's proved that:

- The routes for a setup, an evening, a switch, a reading and a probe's removal save the values that they were
  given, in the pen that was named. They leave its other settings alone, except that an aerator's start that's
  dated ahead becomes the time of the save.
- A reading doesn't replace a later one from its probe, unless the clock has been set back to before that one.
- A reading never drops another probe's reading since sunrise.
- A pen with a reading from before sunrise has room for a new probe.
- A forecast is for the pen as it was saved when the request read it.
- Its reply has the projection's hours and crossing, and `minimum_mg_l` is the lowest hour.
- After any change to a pen, the cache is asked for a different entry.

It's only tested that values are read rightly from JSON, that a valid request is saved at all, and that the cache
returns the entry that's asked for. So are `probes` and `fish_use_mg_l_h`. The range of every input, and the limits
on pens and probes, are checked at run time.

### Access

It's proved that:

- Every route needs a session or a key, except `/`, `/board`, `/board.js`, `/login` and `/healthz`.
- A stranger who asks for `/board` always gets the same login form.
- A reading is only saved with its own pen's key, and another pen's key gets the same refusal whatever is stored.

It's only tested which other routes take a key, staff or just the manager, who may remove whom, and how long a
session lasts. It's also only tested that no reply tells an outsider of a pen, and that no key or password is
logged, mailed or saved as it is.

### What else the tests try

- Projections with an inflow or a fall are compared with a plain model.
- Two hours of steady fall have to be projected to go on, whatever came before them and whatever flows in. Within
  an hour of the line, they have to bring a warning under any settings and at any time of day.
- Random nights of readings and settings are played on two pens, with power failures, relay outages, and restarts
  with another place or crew. Each forecast has to be that of what was sent, and each warning that's
  shown has to be mailed to each of the crew in time.
- Random silences are played with late readings, removed probes, power failures, relay outages and a full or failing
  disk. A silent pen must never be called safe, and each of the crew has to get just the mails that are due.
- Mail has to survive crashes and a bad disk. An address that the relay promptly refuses, with any code from 400
  to 599, must hold up nobody else's.
- The tests read back the replies that show a pen's settings, and the board's HTML, order and events.
- The board's script is run under Node.js with a stand-in for a browser. No test uses a real browser.
  test/board_script.sh is skipped if there's no `nodejs`, and `NODEJS=node` gives it another name.
- The built program is run with the largest farm, and without a required setting.
