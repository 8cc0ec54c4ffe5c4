// The chemistry: the stroke rate that a reading calls for, before the pump's limits and the cap.
part dose_spec

import ./reading { Measure, Reading, Thousandths }

// Strokes per minute.
pub type Rate = Tenths where it >= 0
pub type Tenths = Decimal(1)

// The learned part of the dose, in mg/L.
pub type Trim = Billionths where -100 <= it <= 100
pub type Billionths = Decimal(9)

// The setpoint minus the residual, in ppm.
pub type Gap = Thousandths where -1_000_000 <= it <= 1_000_000

pub type Ratio = Thousandths where 0 < it <= 100
pub type Gain = Thousandths where 0 <= it <= 10
pub type StrokeMass = Thousandths where 0 < it <= 1_000_000
pub type MaxDose = Thousandths where 0 < it <= 1000

pub data Dosing {
  setpoint_ppm: Measure,
  ratio: Ratio,           // The mass of sulfite that's fed for each unit mass of oxygen.
  gain: Gain,             // The extra ppm in the feedwater for each ppm that the residual is low.
  stroke_mg: StrokeMass,  // The sulfite that one stroke delivers.
  max_dose: MaxDose?,     // The ceiling on the dose, in mg/L, if there is one.
}

// Where a dose lies against the ceiling. If there's no ceiling, every dose is under it.
pub type Level = under_ceiling | at_ceiling | over_ceiling

const billionths_per_thousandth = 1_000_000

pub fn to_billionths(value: Measure) -> Billionths {
  Billionths.units(value.units * billionths_per_thousandth)
}

pub fn Dosing.gap(self, sample: Reading) -> Gap { @setpoint_ppm - sample.residual_ppm }

// Returns the sulfite to add to each liter of feedwater if there were no ceiling, in mg. Billionths
// are small enough that nothing is rounded.
pub fn Dosing.uncut_dose(self, sample: Reading, trim: Trim) -> Billionths {
  claim result.units == @formula(sample, trim)

  // Thousandths of a ppb are millionths of a mg/L, while those of a ppm are a thousand times that.
  demand = @ratio.units * sample.oxygen_ppb.units
  correction = @gain.units * @gap(sample).units * 1000

  // A high residual or a negative trim can cancel the demand, but a pump can't take sulfite out.
  Billionths.units(max(demand + correction + trim.units, 0))
}

pub fn Dosing.level(self, sample: Reading, trim: Trim) -> Level {
  claim (result is :under_ceiling) == @has_room_above(@formula(sample, trim))
  claim (result is :over_ceiling) == not @allows(@formula(sample, trim))

  most = @max_dose else return :under_ceiling
  excess = @uncut_dose(sample, trim) - to_billionths(most)
  if excess < 0 { :under_ceiling } else if excess == 0 { :at_ceiling } else { :over_ceiling }
}

pub fn Dosing.wanted_rate(self, sample: Reading, trim: Trim) -> Rate {
  claim @calls_for(sample, trim, result)
  claim not @overfeeds(sample.flow_m3h, result)
  claim never panics

  uncut = @uncut_dose(sample, trim)
  dose = if @max_dose is some(most) { min(uncut, to_billionths(most)) } else { uncut }

  // A thousandth of a cubic meter is a liter.
  needed_hourly = i128(dose.units) * sample.flow_m3h.units

  // What a tenth of a stroke a minute delivers in an hour, which is six strokes.
  tenth_hourly = 6 * to_billionths(@stroke_mg).units
  Tenths.units(Int((needed_hourly + tenth_hourly / 2) / tenth_hourly))
}
