// The physics and biology of a pen's water. Floats work out these rates, and the projection then
// uses whole numbers, so that its rules can be proved exactly.

// A concentration of dissolved oxygen.
pub type MgPerLiter = Decimal(2)

// The same in millionths of a mg/L, which is fine enough for what changes in a minute.
pub type NgPerLiter = Int where 0 <= it <= 15_500_000
pub const ng_per_hundredth = 10_000

pub type Degrees = Decimal(2)
pub type Celsius = Degrees where -2 <= it <= 40
pub type CubicMeters = Int where 1 <= it <= 10_000_000
pub type Kilograms = Int where 0 <= it <= 100_000_000

// The milligrams of oxygen that a kilogram of fish uses in an hour at 20 °C.
pub type RespirationRate = Int where 1 <= it <= 5_000

// An aerator's standard oxygen transfer rate: what it adds to water at 20 °C that has no oxygen.
pub type GramsPerHour = Int where 1 <= it <= 1_000_000

pub type CubicMetersPerHour = Int where 1 <= it <= 100_000_000
pub type InflowOxygen = MgPerLiter where 0 <= it <= 20

// The water that flows into a pen. As much flows out.
pub data Inflow { m3_h: CubicMetersPerHour, oxygen_mg_l: InflowOxygen }

pub type Saturation = MgPerLiter where 6 <= it <= 15.5

// The most oxygen that fresh water at sea level holds, by Benson and Krause's equation.
pub fn saturation(temperature: Celsius) -> Saturation {
  kelvin = F64(temperature) + 273.15
  logarithm = -139.34411
    + 1.575701e5 / kelvin
    - 6.642308e7 / kelvin.powi(2)
    + 1.243800e10 / kelvin.powi(3)
    - 8.621949e11 / kelvin.powi(4)
  hundredths = (logarithm.exp() * 100.0).round().to_int(600, 1550)
    else panic("water from -2 to 40 °C holds 6 to 15.5 mg/L")
  MgPerLiter.units(hundredths)
}

// In ng/L.
pub type UsePerMinute = Int where 0 <= it <= 40_000_000_000_000

// In mg/L.
pub type UsePerHour = MgPerLiter where 0 <= it <= 2_400_000_000

// This rounds down, as an hour's level does. Otherwise an hour at 0.70 would take 7.50 to 6.79.
pub fn per_minute(use: UsePerHour) -> UsePerMinute { use.units * ng_per_hundredth / 60 }

// How fast the fish draw the oxygen down.
pub fn use_per_minute(
  biomass: Kilograms,
  rate: RespirationRate,
  volume: CubicMeters,
  temperature: Celsius,
) -> UsePerMinute {
  mg_per_liter_minute = mg_per_hour(biomass, rate, temperature) / (F64(volume) * 1000.0) / 60.0
  (mg_per_liter_minute * 1e6).round().to_int(0, 40_000_000_000_000)
    else panic("the ranges of the inputs bound the result")
}

// The same use, as people are shown it.
pub fn use_per_hour(
  biomass: Kilograms,
  rate: RespirationRate,
  volume: CubicMeters,
  temperature: Celsius,
) -> UsePerHour {
  hundredths = mg_per_hour(biomass, rate, temperature) / (F64(volume) * 10.0)
  MgPerLiter.units(
    hundredths.round().to_int(0, 240_000_000_000)
      else panic("the ranges of the inputs bound the result")
  )
}

// The fish's respiration doubles with every 10 °C.
fn mg_per_hour(biomass: Kilograms, rate: RespirationRate, temperature: Celsius) -> F64 {
  F64(biomass) * F64(rate) * 2.0.pow((F64(temperature) - 20.0) / 10.0)
}

// In grams an hour, like an aerator's rating.
pub type Inertia = Int where 1 <= it <= 10_000_000_000

// How hard the pen is to aerate. Aerators whose ratings add up to `a` leave
// `inertia / (inertia + a)` of the gap to saturation after a minute. A rating is measured across a
// gap of 9.09 g/m³, and transfer is 2.4% faster for each degree above 20 °C.
pub fn inertia(volume: CubicMeters, temperature: Celsius) -> Inertia {
  grams_per_hour = F64(volume) * 9.09 * 60.0 / 1.024.pow(F64(temperature) - 20.0)
  grams_per_hour.round().to_int(1, 10_000_000_000)
    else panic("the ranges of the inputs bound the result")
}

// The ng/L that aerators with this total rating add in an hour, to water that's `gap` below
// saturation.
pub fn added_per_hour(
  rating: Int,
  gap: NgPerLiter,
  volume: CubicMeters,
  temperature: Celsius,
) -> Int {
  added = F64(rating) / F64(volume) * F64(gap) / 9.09 * 1.024.pow(F64(temperature) - 20.0)
  added.round().to_int(0, 100_000_000_000_000)
    else panic("the ranges of the inputs bound the result")
}
