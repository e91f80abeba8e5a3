// What is saved about one pen, and its setup. Each part has one more side of it.
part pen_aerators, pen_clock, pen_night, pen_proofs, pen_readings, pen_silence

import json { Json }
import ./minutes { Minute }
import ./projection { Aerator, Aerators, Measured, Night, Sample, StressLine }
import ./sun { Day }
import ./trend { Conditions, Level, Trend }
import ./water {
  Celsius, CubicMeters, GramsPerHour, Inflow, Kilograms, RespirationRate, UsePerHour,
}

// Names a pen, an aerator or a probe. It has one spelling, and is safe in a path and a subject
// line.
pub type Name = Text where is_name(it), "must be 1 to 40 of a-z, 0-9, - and _"

fn is_name(text: Str) -> Bool {
  1 <= text.size <= 40 and text.bytes.all(byte => byte is 'a'..='z' | '0'..='9' | '-' | '_')
}

pub data Pen {
  volume: CubicMeters,
  stress_line: StressLine,
  respiration: RespirationRate,
  aerators: Aerators,
  inflow: Inflow? = none,
  evening: Evening? = none,
  readings: List<Reading> = [],         // the latest from each probe
  posted_at: Moment? = none,            // the server's time when a reading last arrived
  aeration_changed_at: Minute? = none,  // set when this is saved, except by earlier releases
  revision: Int = 0,                    // the State's revision when this was last saved
}

// `taken_at` is never after the reading arrived. `lead` is how much later its gateway dated it.
pub data Reading {
  probe: Text,
  taken_at: Moment,
  oxygen: Measured,
  lead: Duration = 0s,
  trend: Trend = Trend {},
}

// It stands until staff record another.
pub data Evening { biomass: Kilograms, temperature: Celsius, recorded_at: Moment }

pub fn Pen.has_fish(self) -> Bool { @evening is some(evening) and evening.biomass > 0 }

// The facts that seldom change, as the manager sends them.
pub data Setup is Json {
  volume_m3: CubicMeters,
  stress_line_mg_l: StressLine,
  respiration_mg_kg_h: RespirationRate = 300,
  aerators: AeratorSetups = [],
  inflow: Inflow? = none,
}

pub data AeratorSetup { name: Name, oxygen_g_h: GramsPerHour }

pub type AeratorSetups = List<AeratorSetup>
  where it.size <= projection.max_aerators and Set.of(it.map(each => each.name)).size == it.size,
    "must be at most 32, with different names"

// Whether the pen has the settings that the manager sent.
pub spec fn Pen.has_setup(self, setup: Setup) -> Bool {
  @volume == setup.volume_m3
    and @stress_line == setup.stress_line_mg_l
    and @respiration == setup.respiration_mg_kg_h
    and @inflow == setup.inflow
    and @aerators.size == setup.aerators.size
    and every i, sent in setup.aerators {
      @aerators[i].name == sent.name and @aerators[i].rating == sent.oxygen_g_h
    }
}

pub fn Pen.new(setup: Setup) -> Pen {
  claim result.has_setup(setup) and result.evening is none and result.readings.is_empty()
  claim every aerator in result.aerators { aerator.on_since is none }

  Pen {
    volume: setup.volume_m3,
    stress_line: setup.stress_line_mg_l,
    respiration: setup.respiration_mg_kg_h,
    aerators: setup.aerators.map(each => Aerator {
      name: each.name,
      rating: each.oxygen_g_h,
      on_since: none,
    }),
    inflow: setup.inflow,
  }
}

// An aerator that keeps its name stays on if it was on.
pub fn Pen.set_up(edit self, setup: Setup) {
  claim @has_setup(setup) and @evening == old @evening and @readings == old @readings
  claim @posted_at == old @posted_at and @aeration_changed_at == old @aeration_changed_at
  claim every aerator in @aerators {
    if (old @aerators).first_where(each => each.name == aerator.name) is some(before) {
      aerator == Aerator { ..before, rating: aerator.rating }
    } else {
      aerator.on_since is none
    }
  }

  new = Pen(setup)
  aerators = new.aerators.map(aerator => Aerator {
    ..(@aerators.first_where(each => each.name == aerator.name) else aerator),
    rating: aerator.rating,
  })

  self = Pen {
    ..self,
    volume: new.volume,
    stress_line: new.stress_line,
    respiration: new.respiration,
    aerators,
    inflow: new.inflow,
  }
}
