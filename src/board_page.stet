// Draws the hut's board.
import markup
import ./farm { clock_time }
import ./forecasts { Outlook, Projected, Status }
import ./minutes
import ./water
import ./wording

const style: Html = embed "board_style.html"

fn document(body: Html) -> Html {
  """
    <!doctype html>
    <html lang="en">
    <meta charset="utf-8">
    <meta name="viewport" content="width=device-width, initial-scale=1">
    <title>Pen oxygen</title>
    {style}
    {body}
    </html>
    """
}

pub fn login_form(was_refused: Bool) -> Html {
  refusal: Html = if was_refused {
    "<p class='trouble'>That name or password is wrong.</p>"
  } else {
    ""
  }

  document("""
    <h1>Pen oxygen</h1>
    {refusal}
    <form method="post" action="/board">
      <label>Name <input name="name" autocomplete="username" required></label>
      <label>Password <input name="password" type="password" required></label>
      <button>Log in</button>
    </form>
    """)
}

// The pens that need someone come first, with the nearest crossing at the top.
pub fn board(take outlooks: List<Outlook>, is_mail_failing: Bool, now: Moment) -> Html {
  ordered =
    outlooks.sorted_by(each => (Int(each.status()), each.projected?.forecast.crossing?.from else 0))
  cards = ordered.map(each => card(each))
  mail_trouble: Html = if is_mail_failing {
    "<p class='trouble'>A warning couldn't be mailed to the night crew. Tell them another way.</p>"
  } else {
    ""
  }

  document("""
    <p id="lost" class="trouble" role="alert" hidden>The server isn't answering, so this board is out of date.</p>
    <main id="pens">
      <h1>Pen oxygen</h1>
      <p>Sunrise at {clock_time(farm.day_around(now).dawn)}. Updated at {clock_time(minutes.minute_of(now))}.</p>
      {mail_trouble}
      <div class="cards">{cards}</div>
    </main>
    <script type="module" src="/board.js"></script>
    """)
}

fn card(outlook: Outlook) -> Html {
  forecast: Html = if outlook.projected is some(projected) {
    describe(projected, outlook.status())
  } else if outlook.status() is :no_evening {
    "<p class='headline'>No forecast: record its biomass and temperature</p>"
  } else {
    "<p class='headline'>No forecast: no reading since sunrise</p>"
  }

  silence: Html = if not outlook.is_silent {
    ""
  } else if outlook.pen.newest_reading() is some(last) {
    "<p class='trouble'>Silent: last reading {farm.date_and_time(last.taken_at)}</p>"
  } else {
    "<p class='trouble'>Silent: no reading at all</p>"
  }

  states = outlook.pen.aerators.map(
    each => "{each.name} {if each.on_since is none { "off" } else { "on" }}"
  )
  aerators = if states.is_empty() { "none" } else { states.join(", ") }
  inflow: Html = if outlook.pen.inflow is some(found) {
    "<p>{wording.describe_inflow(found)}</p>"
  } else {
    ""
  }

  evening: Html = if outlook.pen.evening is some(found) {
    "<p class='detail'>{found.biomass.with_commas()} kg at {found.temperature} °C, recorded {farm.date_and_time(found.recorded_at)}</p>"
  } else {
    ""
  }

  """
    <article class="{outlook.status().name}">
      <h2>{outlook.id}</h2>
      {forecast}
      {silence}
      <p>Aerators: {aerators}</p>{inflow}
      {evening}
    </article>
    """
}

fn describe(projected: Projected, status: Status) -> Html {
  Projected { night, forecast } = projected
  headline = if forecast.crossing is some(crossing) {
    "Below {night.stress_line} mg/L from {clock_time(crossing.from)}"
  } else if status is :ok {
    "Safe until sunrise"
  } else {
    "Forecast out of date: check the pen"
  }

  readings: List<Html> = wording.describe_readings(night, forecast).map(each => "<p>{each}</p>")
  """
    <p class="headline">{headline}</p>
    {readings}
    <p>Lowest before sunrise: {forecast.minimum()} mg/L</p>
    {chart(projected)}
    """
}

// A bar for each hour, against the stress line. The plot is 300 wide and 100 high.
fn chart(projected: Projected) -> Html {
  Projected { night, forecast } = projected
  top = max(water.saturation(night.temperature).units, night.stress_line.units) * 11 / 10
  count = forecast.hours.size
  var bars = List<Html>()
  for i, hour in forecast.hours {
    height = max(hour.oxygen.units * 100 / top, 2)  // so that an hour at zero still shows
    class = if hour.oxygen < night.stress_line { "low" } else { "fine" }
    bars.push(
      "<rect class='{class}' x='{i * 300 / count}' y='{100 - height}' width='{300 / count - 2}' height='{height}'></rect>"
    )
  }

  line_y = 100 - night.stress_line.units * 100 / top
  """
    <svg viewBox="0 0 300 118" role="img" aria-label="The lowest oxygen in each hour until sunrise">
      {bars}
      <line x1="0" x2="300" y1="{line_y}" y2="{line_y}"></line>
      <text x="0" y="115">{clock_time(night.start())}</text>
      <text x="300" y="115" text-anchor="end">{clock_time(night.dawn)}</text>
    </svg>
    """
}
