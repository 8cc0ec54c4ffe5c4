// README's formula for the rate, as the claims state it. It's written apart from the code in
// dose.stet. No spec function may call that code, or one slip could change both.
part of dose

pub spec fn billionths_in(value: Thousandths) -> Int { 1_000_000 * value.units }

// README's dose before the ceiling, in billionths of a mg/L.
pub spec fn Dosing.formula(self, sample: Reading, trim: Billionths) -> Int {
  gap = @setpoint_ppm.units - sample.residual_ppm.units
  max(@ratio.units * sample.oxygen_ppb.units + 1000 * @gain.units * gap + trim.units, 0)
}

// Whether the ceiling lets this dose through uncut.
pub spec fn Dosing.allows(self, billionths: Int) -> Bool {
  if @max_dose is some(most) { billionths <= billionths_in(most) } else { true }
}

// Whether it would let a larger one through too.
pub spec fn Dosing.has_room_above(self, billionths: Int) -> Bool {
  if @max_dose is some(most) { billionths < billionths_in(most) } else { true }
}

// Whether `rate` is what README's formula gives, to the nearest tenth, with a half rounded up.
// The trim's `units` are billionths and the other values' are thousandths. Both sides are
// multiplied out so that they're exact.
spec fn Dosing.calls_for(self, sample: Reading, trim: Trim, rate: Rate) -> Bool {
  uncut = @formula(sample, trim)
  picograms_a_liter = if @max_dose is some(most) { min(uncut, billionths_in(most)) } else { uncut }
  picograms_an_hour = picograms_a_liter * sample.flow_m3h.units

  // This is what one stroke a minute delivers in an hour. The bounds on the rate are in twentieths.
  one_stroke = 60 * billionths_in(@stroke_mg)
  (2 * rate.units - 1) * one_stroke <= 20 * picograms_an_hour < (2 * rate.units + 1) * one_stroke
}

// Whether `rate` puts more than the ceiling in each liter of this flow, by more than rounding it to
// a tenth can account for. Both sides are in twentieths of a microgram an hour.
pub spec fn Dosing.overfeeds(self, flow_m3h: Measure, rate: Rate) -> Bool {
  @max_dose is some(most)
    and (2 * rate.units - 1) * 60 * @stroke_mg.units > 20 * most.units * flow_m3h.units
}

// More oxygen never calls for less sulfite, and a higher residual never calls for more.
pub proof fn worse_water_never_gets_less(
  dosing: Dosing,
  trim: Trim,
  better: Reading,
  worse: Reading,
) {
  require worse.oxygen_ppb >= better.oxygen_ppb and worse.residual_ppm <= better.residual_ppm
  require worse.flow_m3h == better.flow_m3h

  claim dosing.wanted_rate(worse, trim) >= dosing.wanted_rate(better, trim)
}
