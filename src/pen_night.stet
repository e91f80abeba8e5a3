// What a pen gives its forecast to work from.
part of pen

// Returns what the forecast for the end of `day` depends on. That takes an evening, and a reading
// since the last sunrise.
pub fn Pen.night(self, day: Day) -> Night? {
  claim (result is not none) == (@evening is not none and @readings.any(each => each.is_in(day)))
  claim if result is some(night) {
    night.dawn == day.dawn
      and night.stress_line == @stress_line
      and night.aerators == @aerators
      and night.inflow == @inflow
      and night.volume == @volume
      and night.respiration == @respiration
      and @evening is some(evening)
      and night.temperature == evening.temperature
      and night.biomass == evening.biomass
  }

  // It has each of the readings since sunrise, and nothing else.
  claim if result is some(night) {
    (every each in @readings {
      if each.is_in(day) { night.samples.any(sample => is_sample_of(sample, each)) }
    })
      and every sample in night.samples {
        @readings.any(each => each.is_in(day) and is_sample_of(sample, each))
      }
  }

  evening = try @evening
  samples = @readings.filter_map(each => if each.is_in(day) { each.sample() } else { none })
  if samples.is_empty() { return none }
  Night {
    samples,
    dawn: day.dawn,
    temperature: evening.temperature,
    biomass: evening.biomass,
    respiration: @respiration,
    volume: @volume,
    stress_line: @stress_line,
    aerators: @aerators,
    inflow: @inflow,
  }
}

fn Reading.sample(self) -> Sample {
  Sample {
    probe: @probe,
    at: minutes.minute_of(@taken_at),
    oxygen: @oxygen,
    measured_use: @trend.measured_use,
    fall: @trend.fall,
  }
}

spec fn is_sample_of(sample: Sample, reading: Reading) -> Bool {
  sample.probe == reading.probe
    and sample.oxygen == reading.oxygen
    and sample.measured_use == reading.trend.measured_use
    and sample.fall == reading.trend.fall
    and sample.at == reading.taken_at.seconds() / 60
}

pub fn Pen.fish_use(self) -> UsePerHour? {
  evening = try @evening
  water.use_per_hour(evening.biomass, @respiration, @volume, evening.temperature)
}
