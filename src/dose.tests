import ./samples

const plant = Dosing { setpoint_ppm: 30, ratio: 7.88, gain: 0.5, stroke_mg: 20, max_dose: none }

fn rate(dosing: Dosing, oxygen: Measure, residual: Measure, flow: Measure, trim: Trim = 0) -> Rate {
  dosing.wanted_rate(samples.sample(Moment.epoch(), oxygen, residual, flow), trim)
}

// 100 ppb of oxygen takes 0.788 mg a liter, and 60 m³/h is 1,000 liters a minute.
expect rate(plant, 100, 30, 60) == 39.4

// Each ppm of gap is worth another 0.5 mg a liter, in either direction.
expect rate(plant, 100, 28, 60) == 89.4
expect rate(plant, 100, 31, 60) == 14.4
expect rate(plant, 100, 40, 60) == 0

expect rate(plant, 100, 0, 0) == 0

// The trim is added before a negative dose is taken as 0.
expect rate(plant, 100, 30, 60, trim: 0.212) == 50
expect rate(plant, 100, 30, 60, trim: -1) == 0
expect rate(plant, 100, 32, 60, trim: 0.5) == 14.4

// The ceiling is on the whole dose, with its gap and its trim.
const limited = Dosing { ..plant, max_dose: 1 }

expect rate(limited, 100, 30, 60) == 39.4
expect rate(limited, 1000, 30, 60) == 50
expect rate(limited, 100, 28, 60) == 50
expect rate(limited, 100, 30, 60, trim: 0.5) == 50
expect rate(limited, 100, 28, 60, trim: -1) == 39.4

test "the largest values don't overflow" {
  extreme = Dosing {
    setpoint_ppm: 1_000_000,
    ratio: 100,
    gain: 10,
    stroke_mg: 0.001,
    max_dose: none,
  }

  expect rate(extreme, 1_000_000, 0, 1_000_000) == 168_333_333_333_333_333.3
  expect rate(extreme, 1_000_000, 0, 1_000_000, trim: 100) == 168_335_000_000_000_000

  highest = Dosing { ..extreme, max_dose: 1000 }
  expect rate(highest, 1_000_000, 0, 1_000_000, trim: 100) == 16_666_666_666_666.7
}

test "it matches README's formula, worked in floats" (
  dosing: Dosing,
  oxygen: Measure,
  residual: Measure,
  flow: Measure,
  trim: Trim,
) {
  demand = F64(dosing.ratio) * F64(oxygen) / 1000
  correction = F64(dosing.gain) * F64(dosing.setpoint_ppm - residual)
  strokes_per_ppm = F64(flow) * 1000 / 60 / F64(dosing.stroke_mg)
  ceiling = if dosing.max_dose is some(most) { F64(most) } else { F64.infinity() }
  expected = min(max(demand + correction + F64(trim), 0), ceiling) * strokes_per_ppm

  // The rate is rounded to a tenth. The floats' own error grows with the terms, even if they
  // cancel.
  float_error = (demand + correction.abs() + F64(trim).abs()) * strokes_per_ppm * 1e-14
  expect (F64(rate(dosing, oxygen, residual, flow, trim)) - expected).abs() <= 0.05 + float_error
}
