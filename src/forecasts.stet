// Each pen's forecast for the coming dawn, and the routes that show it.
import json { Json }
import settings
import server/cached
import server/http { SignedIn }
import server/saved_state
import server/verbs { Verbs }
import ./farm
import ./minutes { moment_of }
import ./pen { Name, Pen }
import ./projection { Basis, Forecast, Hour, Night, ProjectedReading }
import ./state { State, database }
import ./sun { Day }
import ./water { MgPerLiter }

pub fn add_routes(edit router: http.Router<Text>) {
  router.read("GET /pens/:id/forecast", show)
  router.with(whole_farm, group => group.read("GET /forecasts", list))
}

// For a route that may project every pen.
pub const whole_farm = http.Options { cpu: 5s }

// A pen that's silent or has no forecast has a status of its own, so that it's never taken for a
// safe one. The board lists pens in this order.
pub type Status = warning | stale | no_evening | no_reading | ok

pub data Outlook { id: Text, pen: Pen, day: Day, is_silent: Bool, projected: Projected? }
pub data Projected { night: Night, forecast: Forecast }

pub fn Outlook.status(self) -> Status {
  claim (result is :warning) == (@projected?.forecast.crossing is not none)
  claim (result is :ok | :stale) == (@projected is some(found) and found.forecast.crossing is none)
  claim if @is_silent { result is not :ok } else { result is not :stale }

  projected = @projected else return if @pen.evening is none { :no_evening } else { :no_reading }
  if projected.forecast.crossing is not none { :warning } else if @is_silent { :stale } else { :ok }
}

// An entry is only found by the revision that it was made for, so saving anything about the pen
// discards it. It's also worked out from its key alone, so one that's filled while a change is
// being saved can't be mistaken for the new forecast.
pub data CacheKey is Json { revision: Int, night: Night }

pub data Projector {}

pub Projector is cached.Source {
  name = "forecasts"
  ttl = 12h

  fn answer(self, key: CacheKey) -> Forecast {
    claim succeeds and result == projection.project(key.night)

    projection.project(key.night)
  }
}

// The cache keeps its keys and answers as JSON, so a field that was left out of that would serve
// the wrong forecast.
pub proof fn the_cache_loses_nothing(key: CacheKey, other: CacheKey, forecast: Forecast) {
  claim if json.encode(key) == json.encode(other) {
    json.try_decode<CacheKey>(json.encode(key)) == key and key == other
  }

  claim json.try_decode<Forecast>(json.encode(forecast)) == forecast
}

pub fn new_cache() -> cached.Cache<Projector> { cached.new(Projector {}) }

fn outlook(id: Str, take pen: Pen, day: Day, now: Moment) -> Outlook {
  claim if succeeds {
    result.id == id
      and result.pen == pen
      and result.day == day
      and result.is_silent == pen.is_silent(minutes.minute_of(now))
      and result.projected?.night == pen.night(day)
  }

  claim if succeeds and result.projected is some(found) {
    any cached.Cache<Projector>.ask(_, key) returned answer {
      key == CacheKey { revision: pen.revision, night: found.night } and found.forecast == answer
    }
  }

  is_silent = pen.is_silent(minutes.minute_of(now))
  night = pen.night(day) else return Outlook { id, pen, day, is_silent, projected: none }
  cache = settings.Given<cached.Cache<Projector>>.get()
  forecast = cache.ask(CacheKey { revision: pen.revision, night })
  Outlook { id, pen, day, is_silent, projected: Projected { night, forecast } }
}

// Returns every pen's outlook, in order of id.
pub fn all_outlooks() -> List<Outlook> {
  claim before outlook(_, _, day, now) {
    Clock.now() returned now and farm.day_around(now) returned day
  }

  claim if succeeds {
    last saved_state.Database<State>.state(_) returned state
      and result.size == state.pens.entries().size
      and every i, found in result { (found.id, found.pen) == state.pens.entries()[i] }
  }

  claim if succeeds {
    every found in result { outlook returned found }
  }

  pens = database.state().pens.all().to_list()
  now = Clock.now()
  day = farm.day_around(now)
  var outlooks = List<Outlook>()
  for (id, pen) in take pens { outlooks.push(outlook(id, pen, day, now)) }
  outlooks
}

data ForecastView {
  pen: Text,
  status: Status,
  sunrise: Moment,
  stress_line_mg_l: MgPerLiter,
  saturation_mg_l: MgPerLiter?,
  fish_use_mg_l_h: MgPerLiter?,
  minimum_mg_l: MgPerLiter?,
  crossing: HourView?,
  hours: List<HourView>,
  probes: List<ProbeView>,
}

ForecastView is Json { writes_null = true }

data HourView { from: Moment, until: Moment, oxygen_mg_l: MgPerLiter }
data ForecastList is Json { forecasts: List<ForecastView> }

data ProbeView {
  probe: Text,
  oxygen_mg_l: MgPerLiter,
  taken_at: Moment,
  measured_use_mg_l_h: MgPerLiter?,
  projected_by: Basis,
}

ProbeView is Json { writes_null = true }

fn view(outlook: Outlook) -> ForecastView {
  claim result.pen == outlook.id and result.status == outlook.status()
  claim result.sunrise == moment_of(outlook.day.dawn)
  claim result.stress_line_mg_l == outlook.pen.stress_line
  claim result.saturation_mg_l == outlook.pen.evening.map(it => water.saturation(it.temperature))
  claim if outlook.projected?.forecast is some(projected) {
    result.hours.size == projected.hours.size
      and (every i, hour in projected.hours { shows_hour(result.hours[i], hour) })
      and result.minimum_mg_l is some(minimum)
      and result.hours.any(hour => hour.oxygen_mg_l == minimum)
      and result.hours.all(hour => hour.oxygen_mg_l >= minimum)
  } else {
    result.hours.is_empty() and result.minimum_mg_l is none
  }

  claim if outlook.projected?.forecast.crossing is some(crossing) {
    result.crossing is some(shown) and shows_hour(shown, crossing)
  } else {
    result.crossing is none
  }

  ForecastView {
    pen: outlook.id,
    status: outlook.status(),
    sunrise: moment_of(outlook.day.dawn),
    stress_line_mg_l: outlook.pen.stress_line,
    saturation_mg_l: outlook.pen.evening.map(evening => water.saturation(evening.temperature)),
    fish_use_mg_l_h: outlook.pen.fish_use(),
    minimum_mg_l: outlook.projected.map(found => found.forecast.minimum()),
    crossing: outlook.projected?.forecast.crossing.map(hour => hour_view(hour)),
    hours: outlook.projected.map(found => found.forecast.hours.map(hour => hour_view(hour)))
      else [],
    probes: probe_views(outlook),
  }
}

fn probe_views(outlook: Outlook) -> List<ProbeView> {
  readings = outlook.projected?.forecast.readings else return []
  var views = List<ProbeView>()
  for done, projected in readings {
    // The reply gives more than a forecast keeps, such as the reading's exact time.
    reading = outlook.pen.reading_from(projected.probe, look_from: done)
      else panic("a forecast only has its pen's readings")
    views.push(ProbeView {
      probe: reading.probe,
      oxygen_mg_l: reading.oxygen,
      taken_at: reading.taken_at,
      measured_use_mg_l_h: reading.trend.measured_use,
      projected_by: projected.basis,
    })
  }

  views.sorted_by(each => each.probe[..])
}

spec fn shows_hour(shown: HourView, hour: Hour) -> Bool {
  shown.from.seconds() == hour.from * 60
    and shown.until.seconds() == hour.until * 60
    and shown.oxygen_mg_l == hour.oxygen
}

fn hour_view(hour: Hour) -> HourView {
  HourView { from: moment_of(hour.from), until: moment_of(hour.until), oxygen_mg_l: hour.oxygen }
}

fn show(_: SignedIn<Text>, id: Name) -> ForecastView {
  claim if succeeds {
    any outlook(_, _, _, _) returned found { result == view(found) }
  }

  claim before outlook(asked_id, pen, day, now) {
    asked_id == id
      and (any saved_state.Database<State>.state(_) returned state { state.pens.row(id) == pen })
      and Clock.now() returned now
      and farm.day_around(now) returned day
  }

  pen = database.state().pen(id)
  now = Clock.now()
  view(outlook(id, pen, farm.day_around(now), now))
}

fn list(_: SignedIn<Text>) -> ForecastList {
  claim if succeeds {
    any all_outlooks() returned all { result.forecasts == all.map(outlook => view(outlook)) }
  }

  ForecastList { forecasts: all_outlooks().map(outlook => view(outlook)) }
}
