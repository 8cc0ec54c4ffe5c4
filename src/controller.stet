// Decides what the pump is told at each step. It uses no ports: its caller says what time it is.
part controller_spec

import ./command_file { Command }
import ./dose { Billionths, Dosing, Rate, Trim, billionths_in }
import ./pump { Limits }
import ./reading { Reading }
import ./trim { Trimming }

pub data Settings { limits: Limits, dosing: Dosing, trimming: Trimming, stale_after: Duration }
  where stale_after > 0s

// The time is on both clocks. Readings are dated by the wall clock, but the stale timeout runs on
// the monotonic one, so that setting the clock can't put it off.
pub data Now { wall: Moment, monotonic: MonotonicTime }

pub data Received { sample: Reading, at: Moment }

pub type Controller {
  pub readonly settings: Settings,
  pub readonly command: Command,
  // The newest reading that has arrived since the last step.
  pub readonly waiting: Received? = none,
  pub readonly stale_at: MonotonicTime,
}
  claim @settings.limits.allows(@command.strokes_per_minute)
  claim @settings.trimming.allows(@command.trim_mg_l)
  claim if @waiting is some(next) { is_later(next.sample.taken_at, @command.latest_reading) }
  claim every method {
    @settings == old @settings
      and @settings.limits.is_within_cap(
        (old @command).strokes_per_minute,
        @command.strokes_per_minute,
      )
  }

// Why a reading that's intact isn't used.
pub table Refusal | message: LogLine {
  not_newer       | "it's no newer than a reading that was already taken"
  expired         | "it's older than the stale timeout"
  in_the_future   | "it's dated further ahead than the stale timeout"
}

// `target` is within the pump's limits. The step was capped if `to` falls short of it.
pub data Step { cause: Cause, from: Rate, to: Rate, target: Rate }

pub type Cause = reading(UsedReading) | stale

// What a reading called for, and what it did to the trim.
pub data UsedReading {
  sample: Reading,
  wanted: Rate,
  dose_before_cut: Billionths?,  // It's none unless the ceiling cut the dose.
  trim: Trim,                    // As the step left it.
  has_moved_trim_to_limit: Bool,
}

// Starts a pump that has never been given a command.
pub fn Controller.new(settings: Settings, now: Now) -> Controller {
  claim result.settings == settings and result.waiting is none
  claim result.command == Command { strokes_per_minute: settings.limits.safe_rate }
  claim result.stale_at == now.monotonic + settings.stale_after

  Controller {
    settings,
    command: Command { strokes_per_minute: settings.limits.safe_rate },
    stale_at: now.monotonic + settings.stale_after,
  }
}

// The limits have been changed, and no one step can bring the pump's rate within them.
pub data OutOfReach { rate: Rate, step_needed: Rate }

// Carries on from the command that an earlier run left.
pub fn Controller.resume(settings: Settings, saved: Command, now: Now) -> Controller {
  spec limits = settings.limits
  claim succeeds
    == limits.is_within_cap(saved.strokes_per_minute, limits.nearest(saved.strokes_per_minute))
  claim if succeeds {
    result.settings == settings
      and result.command.strokes_per_minute == limits.nearest(saved.strokes_per_minute)
      and result.command.latest_reading == saved.latest_reading
      and result.command.received_at == saved.received_at
      and result.command.trim_mg_l == settings.trimming.nearest(saved.trim_mg_l)
      and result.waiting is none
      and result.stale_at <= now.monotonic + settings.stale_after
      and result.keeps_timeout(saved, now)
  }

  rate = settings.limits.nearest(saved.strokes_per_minute)
  step_needed = (rate - saved.strokes_per_minute).abs()
  if step_needed > settings.limits.max_step {
    fail OutOfReach { rate: saved.strokes_per_minute, step_needed }
  }

  // The timeout doesn't start over, or frequent restarts could keep it from ever running out. An
  // arrival that's still ahead means that the clock was set back, by nobody knows how much.
  time_left = match saved.received_at else saved.latest_reading {
    some(since) if since <= now.wall => settings.stale_after - (now.wall - since)
    else => 0s
  }

  trim_mg_l = settings.trimming.nearest(saved.trim_mg_l)
  Controller {
    settings,
    command: Command { ..saved, strokes_per_minute: rate, trim_mg_l },
    stale_at: now.monotonic + time_left,
  }
}

fn Controller.refusal(self, sample: Reading, now: Moment) -> Refusal? {
  newest = if @waiting is some(other) { other.sample.taken_at } else { @command.latest_reading }
  if newest is some(taken_at) and sample.taken_at <= taken_at { return :not_newer }
  if now - sample.taken_at > @settings.stale_after { return :expired }
  if sample.taken_at - now > @settings.stale_after { return :in_the_future }
  none
}

// Keeps the reading for the next step, in place of any that was waiting, or fails with a Refusal.
pub fn Controller.offer(edit self, sample: Reading, now: Now) {
  claim succeeds
    == (is_later(sample.taken_at, old @command.latest_reading)
      and is_later(sample.taken_at, old @waiting?.sample.taken_at)
      and -@settings.stale_after <= now.wall - sample.taken_at <= @settings.stale_after)
  claim if succeeds {
    @waiting == Received { sample, at: now.wall }
      and @stale_at == now.monotonic + @settings.stale_after
  }

  claim @command == old @command

  // A refused reading doesn't even put off the stale timeout.
  claim if fails { self == old self }
  claim never panics

  if @refusal(sample, now.wall) is some(reason) { fail reason }
  @waiting = Received { sample, at: now.wall }
  @stale_at = now.monotonic + @settings.stale_after
}

pub fn Controller.is_stale(self, now: MonotonicTime) -> Bool { now >= @stale_at }

// Moves the rate one step. Returns none if there's nothing to act on, and the command is unchanged.
pub fn Controller.step(edit self, now: MonotonicTime) -> Step? {
  spec limits = (old @settings).limits
  spec was = old @command

  // Once the readings are stale, every step gains a whole cap on the safe rate, or reaches it.
  claim if now >= @stale_at {
    pump.distance(@command.strokes_per_minute, limits.safe_rate)
        == max(pump.distance(was.strokes_per_minute, limits.safe_rate) - limits.max_step.units, 0)
      and @command.latest_reading == was.latest_reading
      and @command.received_at == was.received_at
      and @command.trim_mg_l == was.trim_mg_l
  }

  // Until then, only a reading moves the rate or the trim, and each does so once.
  claim if now < @stale_at {
    if old @waiting is some(Received { sample, at }) {
      target = limits.nearest(@settings.dosing.wanted_rate(sample, Trim(was.trim_mg_l)))
      @command.strokes_per_minute == limits.step_toward(was.strokes_per_minute, target)
        and @command.latest_reading == sample.taken_at
        and @command.received_at == at
        and @settings.teaches(was, sample, @command)
    } else {
      @command == was
    }
  }

  // However wrong a reading is, it never speeds the pump up to feed more than the ceiling.
  claim if now < @stale_at and @command.strokes_per_minute > was.strokes_per_minute {
    old @waiting is some(Received { sample, .. })
      and not @settings.dosing.overfeeds(sample.flow_m3h, @command.strokes_per_minute)
  }

  // A step reports a cut just when it uses a reading whose dose was cut, and gives that dose.
  claim if now < @stale_at and old @waiting is some(next) {
    uncut = @settings.dosing.formula(next.sample, was.trim_mg_l)
    result is some(Step { cause: :reading(used), .. })
      and if used.dose_before_cut is some(reported) {
        reported.units == uncut and not @settings.dosing.allows(uncut)
      } else {
        @settings.dosing.allows(uncut)
      }
  } else {
    result is none or result is some(Step { cause: :stale, .. })
  }

  // The trim never winds up. It only rises while the residual is low and the pump and the ceiling
  // have room for more, and only falls while the residual is high and the pump has room to give
  // less.
  claim if @command.trim_mg_l != was.trim_mg_l {
    old @waiting is some(Received { sample, .. })
      and result is some(step)
      and if @command.trim_mg_l > was.trim_mg_l {
        sample.residual_ppm < @settings.dosing.setpoint_ppm
          and step.target <= @command.strokes_per_minute < limits.max_rate
          and @settings.dosing.has_room_above(@settings.dosing.formula(sample, was.trim_mg_l))
      } else {
        sample.residual_ppm > @settings.dosing.setpoint_ppm
          and limits.min_rate < @command.strokes_per_minute <= step.target
      }
  }

  // A reading that's over the ceiling both with the trim and without it may well be false, and the
  // trim isn't to blame for it. So however long such readings last, they leave no mark on the trim.
  claim if old @waiting is some(next)
      and @settings.dosing.max_dose is some(most)
      and @settings.dosing.formula(next.sample, was.trim_mg_l) > billionths_in(most)
      and @settings.dosing.formula(next.sample, 0) > billionths_in(most) {
    @command.trim_mg_l == was.trim_mg_l
  }

  claim @waiting is none and @stale_at == old @stale_at
  claim (result is none) == (@command == was)
  claim never panics

  waiting = @waiting.take()
  if @is_stale(now) { @step_toward_safe_rate() } else { @step_on(try waiting) }
}

fn Controller.step_toward_safe_rate(edit self) -> Step? {
  from = @command.strokes_per_minute
  target = @settings.limits.safe_rate
  if from == target { return none }

  to = @settings.limits.step_toward(from, target)
  @command.strokes_per_minute = to
  Step { cause: :stale, from, to, target }
}

fn Controller.step_on(edit self, received: Received) -> Step {
  proved require @waiting is none

  Settings { limits, dosing, trimming, .. } = @settings
  sample = received.sample
  from = @command.strokes_per_minute
  old_trim = Trim(@command.trim_mg_l)

  wanted = dosing.wanted_rate(sample, old_trim)
  target = limits.nearest(wanted)
  to = limits.step_toward(from, target)
  new_trim = @settings.trim_after(@command, sample, wanted, to)

  // The trim and the reading's date go in one command, so no crash can save one without the other.
  @command = Command {
    strokes_per_minute: to,
    latest_reading: sample.taken_at,
    received_at: received.at,
    trim_mg_l: new_trim,
  }

  is_cut = dosing.level(sample, old_trim) is :over_ceiling
  used = UsedReading {
    sample,
    wanted,
    dose_before_cut: if is_cut { dosing.uncut_dose(sample, old_trim) } else { none },
    trim: new_trim,
    has_moved_trim_to_limit: new_trim != old_trim and trimming.is_at_limit(new_trim),
  }

  Step { cause: :reading(used), from, to, target }
}

// Returns the trim after a step from `before` to `rate`, on a reading that called for `wanted`.
fn Settings.trim_after(self, before: Command, sample: Reading, wanted: Rate, rate: Rate) -> Trim {
  proved require @trimming.allows(before.trim_mg_l)

  kept = Trim(before.trim_mg_l)
  previous = before.latest_reading else return kept
  elapsed = sample.taken_at - previous
  if elapsed > @stale_after or sample.flow_m3h <= @trimming.idle_flow { return kept }

  // Such a reading may be false, as in an air leak, and the gap would then come from the overdose.
  level = @dosing.level(sample, kept)
  if level is :over_ceiling and @dosing.level(sample, 0) is :over_ceiling { return kept }

  // A gap that the pump is held back from closing would wind the trim up.
  may_rise = wanted <= rate < @limits.max_rate and level is :under_ceiling
  may_fall = @limits.min_rate < rate <= wanted
  adjusted = @trimming.adjusted(kept, @dosing.gap(sample), elapsed)
  is_allowed = if adjusted > kept { may_rise } else { may_fall }
  if is_allowed { adjusted } else { kept }
}
