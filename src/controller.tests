import ./reading { Measure, Thousandths }
import ./samples

// With these, a reading at 60 m³/h and the setpoint calls for one stroke a minute per ppb.
const plant = Settings {
  limits: Limits { min_rate: 5, max_rate: 120, safe_rate: 30, max_step: 10 },
  dosing: Dosing { setpoint_ppm: 30, ratio: 10, gain: 0.5, stroke_mg: 10, max_dose: none },
  trimming: Trimming { limit: 0, gain: 0.01, idle_flow: 0 },
  stale_after: 5m,
}

fn at(elapsed: Duration) -> Now {
  Now { wall: Moment.epoch() + 1000h + elapsed, monotonic: MonotonicTime.distant_past() + elapsed }
}

fn calling_for(rate: Measure, taken: Duration) -> Reading {
  samples.sample(at(taken).wall, rate, 30, 60)
}

fn Controller.rate_after_step(edit self, elapsed: Duration) -> Rate {
  _ = @step(at(elapsed).monotonic)
  @command.strokes_per_minute
}

test "each reading makes one capped step" {
  var controller = Controller.new(plant, at(0s))
  controller.offer(calling_for(45, 1s), at(1s))
  expect controller.step(at(5s).monotonic) is some(Step { from: 30, to: 40, target: 45, .. })
  expect controller.step(at(10s).monotonic) is none

  controller.offer(calling_for(45, 11s), at(11s))
  expect controller.rate_after_step(15s) == 45
}

test "of a burst of readings, only the newest is used" {
  var controller = Controller.new(plant, at(0s))
  controller.offer(calling_for(100, 1s), at(4s))
  controller.offer(calling_for(27, 3s), at(4s))
  expect controller.offer(calling_for(100, 2s), at(4s)) fails :not_newer
  expect controller.rate_after_step(5s) == 27
}

test "a reading as old as the latest one used is refused" {
  var controller = Controller.new(plant, at(0s))
  controller.offer(calling_for(33, 2s), at(2s))
  expect controller.rate_after_step(5s) == 33
  expect controller.offer(calling_for(100, each(1s, 2s)), at(6s)) fails :not_newer
  expect controller.rate_after_step(10s) == 33
}

test "a reading with an implausible date is refused, and doesn't lock out the next" {
  var controller = Controller.new(plant, at(0s))
  expect controller.offer(calling_for(100, each(301s, 9000h)), at(0s)) fails :in_the_future
  expect controller.offer(calling_for(100, each(-301s, -900h)), at(0s)) fails :expired
  controller.offer(calling_for(33, each(-300s, 0s, 300s)), at(0s))
  expect controller.rate_after_step(5s) == 33
}

test "without readings the rate goes back to the safe rate, until they return" {
  var controller = Controller.new(plant, at(0s))
  for i in 1..=3 {
    controller.offer(calling_for(55, i * 1s), at(i * 1s))
    _ = controller.step(at(i * 1s).monotonic)
  }

  expect controller.rate_after_step(302s) == 55
  expect controller.rate_after_step(303s) == 45
  expect controller.rate_after_step(304s) == 35
  expect controller.rate_after_step(305s) == 30
  expect controller.step(at(306s).monotonic) is none

  controller.offer(calling_for(0, 307s), at(307s))
  expect controller.rate_after_step(308s) == 20
}

test "a reading that waits out the stale timeout isn't used" {
  var controller = Controller.new(plant, at(0s))
  controller.offer(calling_for(100, 0s), at(0s))
  expect controller.rate_after_step(5m) == 30
}

test "a restart keeps the rate, the order of readings and the stale timeout" {
  saved = Command { strokes_per_minute: 80, latest_reading: at(0s).wall }
  var controller = Controller.resume(plant, saved, at(4m))
  expect controller.offer(calling_for(100, 0s), at(4m)) fails :not_newer
  expect controller.rate_after_step(299s) == 80
  expect controller.rate_after_step(300s) == 70
}

test "a clock that was set back doesn't put off the stale timeout" {
  saved = Command { strokes_per_minute: 80, latest_reading: at(9000h).wall }
  var controller = Controller.resume(plant, saved, at(0s))
  expect controller.rate_after_step(5m) == 70
}

test "a rate with no reading behind it goes to the safe rate at once" {
  settings = Settings { ..plant, stale_after: each(5m, 900_000h) }
  var controller = Controller.resume(settings, Command { strokes_per_minute: 80 }, at(0s))
  expect controller.rate_after_step(5s) == 70
}

test "new limits are taken up only if one step reaches them" {
  near = Controller.resume(plant, Command { strokes_per_minute: 130 }, at(0s))
  expect near.command.strokes_per_minute == 120
  expect Controller.resume(plant, Command { strokes_per_minute: 130.1 }, at(0s)) fails OutOfReach {
    rate: 130.1,
    step_needed: 10.1,
  }
}

// Returns the residual after a month of readings, one every five minutes. The boiler holds 20 m³,
// and 3% of its 60 m³/h is blown down, along with the sulfite in it. Oxygen uses up 0.2 mg/L.
fn settled_residual(limit: trim.TrimLimit) -> F64 {
  settings = Settings {
    ..plant,
    dosing: Dosing { ..plant.dosing, gain: 0.1 },
    trimming: Trimming { ..plant.trimming, limit },
  }

  var controller = Controller.new(settings, at(0s)), residual = 20.0
  for i in 0..30 * 24 * 12 {
    measured = Thousandths.from_float(residual, :half_up) else panic("the residual is finite")
    controller.offer(samples.sample(at(i * 5m).wall, 20, Measure(measured), 60), at(i * 5m))
    fed = F64(controller.rate_after_step(i * 5m)) / 100
    residual += (fed - 0.2 - 0.03 * residual) * 60 / 20 / 12
  }

  residual
}

test "with blowdown, the trim brings the residual to its setpoint" {
  expect (settled_residual(0) - 23.08).abs() < 0.01
  expect (settled_residual(2) - 30).abs() < 0.01
}

// In tenths of a mg/L, this is enough to be over the ceiling at any residual below, and any trim.
type LeakSize = Int where 56 <= it <= 10_000
type Residual = Int where 10 <= it <= 50
type TrimTenths = Int where -20 <= it <= 20

test "no leak moves the trim" (leak: List<(LeakSize, Residual)>, tenths: TrimTenths) {
  settings = Settings {
    ..plant,
    dosing: Dosing { ..plant.dosing, gain: 0.1, max_dose: 1.5 },
    trimming: Trimming { ..plant.trimming, limit: 2 },
  }

  saved = Command { strokes_per_minute: 30, trim_mg_l: Billionths(0.1) * tenths }
  var controller = Controller.resume(settings, saved, at(0s))
  for i, (size, residual) in leak {
    now = at(i * 1m)
    controller.offer(samples.sample(now.wall, Measure(10 * size), Measure(residual), 15), now)
    expect controller.rate_after_step(i * 1m) == 37.5
    expect controller.command.trim_mg_l == saved.trim_mg_l
  }
}
