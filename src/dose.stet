// The chemistry: the stroke rate that a reading calls for, before the pump's limits and the cap.
import ./reading { Measure, Reading, Thousandths }

// Strokes per minute.
pub type Rate = Tenths where it >= 0
pub type Tenths = Decimal(1)

// The learned part of the dose, in mg/L.
pub type Trim = Billionths where -100 <= it <= 100
pub type Billionths = Decimal(9)

// The setpoint minus the residual, in ppm.
pub type Gap = Thousandths where -1_000_000 <= it <= 1_000_000

pub type Ratio = Thousandths where 0 < it <= 100
pub type Gain = Thousandths where 0 <= it <= 10
pub type StrokeMass = Thousandths where 0 < it <= 1_000_000
pub type MaxDose = Thousandths where 0 < it <= 1000

pub data Dosing {
  setpoint_ppm: Measure,
  ratio: Ratio,           // The mass of sulfite that's fed for each unit mass of oxygen.
  gain: Gain,             // The extra ppm in the feedwater for each ppm that the residual is low.
  stroke_mg: StrokeMass,  // The sulfite that one stroke delivers.
  max_dose: MaxDose?,     // The ceiling on the dose, in mg/L, if there is one.
}

const billion = 1_000_000_000

pub fn Dosing.gap(self, sample: Reading) -> Gap { @setpoint_ppm - sample.residual_ppm }

// Returns the sulfite to add to each liter of feedwater if there were no ceiling, in mg. Billionths
// are small enough that nothing is rounded.
fn Dosing.uncut_dose(self, sample: Reading, trim: Trim) -> Billionths {
  demand = @ratio.units * sample.oxygen_ppb.units
  correction = @gain.units * @gap(sample).units * 1000

  // A high residual or a negative trim can cancel the demand, but a pump can't take sulfite out.
  Billionths.units(max(demand + correction + trim.units, 0))
}

fn Dosing.ceiling(self) -> Billionths? { Billionths.units((try @max_dose).units * 1_000_000) }

fn Dosing.cut(self, dose: Billionths) -> Billionths {
  if @ceiling() is some(ceiling) { min(dose, ceiling) } else { dose }
}

// Returns the dose as it was before the cut, or none if the ceiling doesn't cut it.
pub fn Dosing.dose_over_ceiling(self, sample: Reading, trim: Trim) -> Billionths? {
  spec uncut = @formula(sample, trim)
  claim (result is not none) == (@max_dose is some(most) and uncut > 1_000_000 * most.units)
  claim if result is some(reported) { reported.units == uncut }

  dose = @uncut_dose(sample, trim)
  if @cut(dose) < dose { dose } else { none }
}

// Whether the ceiling leaves no room for a larger dose than this reading's.
pub fn Dosing.is_at_ceiling(self, sample: Reading, trim: Trim) -> Bool {
  @ceiling() is some(ceiling) and @uncut_dose(sample, trim) >= ceiling
}

// Whether this reading's dose is cut, and would be cut with no trim too.
pub fn Dosing.is_cut_even_untrimmed(self, sample: Reading, trim: Trim) -> Bool {
  @dose_over_ceiling(sample, trim) is not none and @dose_over_ceiling(sample, 0) is not none
}

// README's dose before the ceiling, in billionths of a mg/L.
pub spec fn Dosing.formula(self, sample: Reading, trim: Billionths) -> Int {
  gap = @setpoint_ppm.units - sample.residual_ppm.units
  max(@ratio.units * sample.oxygen_ppb.units + 1000 * @gain.units * gap + trim.units, 0)
}

pub spec fn Dosing.has_room_above(self, billionths: Int) -> Bool {
  if @max_dose is some(most) { billionths < 1_000_000 * most.units } else { true }
}

pub spec fn Dosing.is_over_ceiling(self, billionths: Int) -> Bool {
  @max_dose is some(most) and billionths > 1_000_000 * most.units
}

// Whether `rate` is what README's formula gives, to the nearest tenth, with a half rounded up.
// The trim's `units` are billionths and the other values' are thousandths. Both sides are
// multiplied out so that they're exact.
spec fn Dosing.calls_for(self, sample: Reading, trim: Trim, rate: Rate) -> Bool {
  uncut = @formula(sample, trim)
  picograms_a_liter = if @max_dose is some(most) {
    min(uncut, 1_000_000 * most.units)
  } else {
    uncut
  }

  picograms_an_hour = picograms_a_liter * sample.flow_m3h.units

  // This is what one stroke a minute delivers in an hour. The bounds on the rate are in twentieths.
  one_stroke = 60 * @stroke_mg.units * 1_000_000
  (2 * rate.units - 1) * one_stroke <= 20 * picograms_an_hour < (2 * rate.units + 1) * one_stroke
}

// Whether `rate` puts more than the ceiling in each liter of this flow, by more than rounding it to
// a tenth can account for. Both sides are in twentieths of a microgram an hour.
pub spec fn Dosing.overfeeds(self, flow_m3h: Measure, rate: Rate) -> Bool {
  @max_dose is some(most)
    and (2 * rate.units - 1) * 60 * @stroke_mg.units > 20 * most.units * flow_m3h.units
}

pub fn Dosing.wanted_rate(self, sample: Reading, trim: Trim) -> Rate {
  claim @calls_for(sample, trim, result)
  claim not @overfeeds(sample.flow_m3h, result)
  claim never panics

  dose = @cut(@uncut_dose(sample, trim))

  // A thousandth of a cubic meter is a liter.
  needed_hourly = i128(dose.units) * sample.flow_m3h.units

  // What a tenth of a stroke a minute delivers in an hour, which is six strokes.
  tenth_hourly = 6 * @stroke_mg.units * (billion / 1000)
  Tenths.units(Int((needed_hourly + tenth_hourly / 2) / tenth_hourly))
}

// More oxygen never calls for less sulfite, and a higher residual never calls for more.
pub proof fn worse_water_never_gets_less(
  dosing: Dosing,
  trim: Trim,
  better: Reading,
  worse: Reading,
) {
  require worse.oxygen_ppb >= better.oxygen_ppb and worse.residual_ppm <= better.residual_ppm
  require worse.flow_m3h == better.flow_m3h

  claim dosing.wanted_rate(worse, trim) >= dosing.wanted_rate(better, trim)
}
