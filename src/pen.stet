// What is known about one pen.
import json { Json }
import ./water { CubicMeters, MgPerLiter, RespirationRate }

pub type StressLine = MgPerLiter where 0 < it <= 20

// Names a pen, an aerator or a probe. It has one spelling, and is safe in a path and a subject
// line.
pub type Name = Text where is_name(it), "must be 1 to 40 of a-z, 0-9, - and _"

fn is_name(text: Str) -> Bool {
  1 <= text.size <= 40 and text.bytes.all(byte => byte is 'a'..='z' | '0'..='9' | '-' | '_')
}

// The facts that seldom change.
pub data Setup is Json {
  volume_m3: CubicMeters,
  stress_line_mg_l: StressLine,
  respiration_mg_kg_h: RespirationRate = 300,
}

pub data Pen { setup: Setup }
