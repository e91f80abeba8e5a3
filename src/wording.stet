// What each mail says, and the lines that the board shares with a warning's.
import ./farm
import ./pen { Pen }
import ./projection { Forecast, Hour, Night, ProjectedReading }
import ./water { Inflow }

pub fn describe_readings(night: Night, forecast: Forecast) -> List<Text> {
  forecast.readings.map(each => describe_reading(night, each))
}

fn describe_reading(night: Night, reading: ProjectedReading) -> Text {
  text = "{reading.oxygen} mg/L from {reading.probe} at {farm.clock_time(reading.at)}"
  rate = reading.rate else return text
  if reading.basis is :fall {
    "{text}, projected by its fall of {rate} mg/L an hour. Check the aerators and any inflow."
  } else {
    fish = water.use_per_hour(night.biomass, night.respiration, night.volume, night.temperature)
    "{text}, projected by its measured use of {rate} mg/L an hour (the fish alone use {fish})"
  }
}

pub fn describe_inflow(inflow: Inflow) -> Text {
  amount = "{inflow.m3_h.with_commas()} cubic {if inflow.m3_h == 1 { "meter" } else { "meters" }}"
  "Inflow: {amount} an hour, with {inflow.oxygen_mg_l} mg/L of oxygen"
}

pub fn warning_subject(id: Str, crossing: Hour) -> Text {
  "Pen {id}: oxygen below the stress line from {farm.clock_time(crossing.from)}"
}

pub fn warning_text(id: Str, night: Night, forecast: Forecast, crossing: Hour) -> Text {
  idle = night.aerators.filter(each => each.on_since is none).map(each => each.name)
  advice = if idle.is_empty() {
    "The pen has no more aerators to start."
  } else {
    "Aerators that are off: {idle.join(", ")}"
  }

  readings = describe_readings(night, forecast).map(each => "Reading: {each}")
  inflow = night.inflow.map(found => "\n{describe_inflow(found)}") else ""

  """
    Pen {id} is projected to be below its stress line of {night.stress_line} mg/L
    between {farm.clock_time(crossing.from)} and {farm.clock_time(crossing.until)}.

    {readings.join("\n")}{inflow}
    Lowest before sunrise: {forecast.minimum()} mg/L
    Sunrise: {farm.clock_time(night.dawn)}

    {advice}
    """
}

pub fn silence_subject(id: Str) -> Text { "Pen {id}: no readings for over two hours" }

pub fn silence_text(id: Str, pen: Pen) -> Text {
  last = if pen.newest_reading() is some(reading) {
    "{reading.oxygen} mg/L from {reading.probe}, {farm.date_and_time(reading.taken_at)}"
  } else {
    "none"
  }

  """
    Pen {id} has had no reading for over two hours, so its oxygen isn't known.

    Last reading: {last}

    Check the pen, its probes and their gateway, and that the server's disk isn't full.
    """
}
