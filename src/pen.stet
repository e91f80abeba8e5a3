// What is known about one pen.
import json { Json }

// A concentration of dissolved oxygen.
pub type MgPerLiter = Decimal(2)

pub type CubicMeters = Int where 1 <= it <= 10_000_000
pub type StressLine = MgPerLiter where 0 < it <= 20

// The milligrams of oxygen that a kilogram of fish uses in an hour at 20 °C.
pub type RespirationRate = Int where 1 <= it <= 5_000

// Names a pen, an aerator or a probe. It has one spelling, and is safe in a path and a subject
// line.
pub type Name = Text where is_name(it), "must be 1 to 40 of a-z, 0-9, - and _"

fn is_name(text: Str) -> Bool {
  1 <= text.size <= 40 and text.bytes.all(byte => byte is 'a'..='z' | '0'..='9' | '-' | '_')
}

// The facts that seldom change.
pub data Setup is Json {
  volume_m3: CubicMeters,
  stress_line_mg_l: StressLine,
  respiration_mg_kg_h: RespirationRate = 300,
}

pub data Pen { setup: Setup }
