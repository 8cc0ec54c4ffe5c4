// The loop that steps the rate and sends it to the pump, until the task is canceled or the pump is
// taken over.
import io
import logging
import tasks
import ./command_file { Command }
import ./controller { Controller, Step, UsedReading }
import ./dose { Rate, Trim }
import ./drop_folder
import ./intake
import ./pace { Pace }
import ./pump_lock { PumpLock }
import ./reading

pub fn run(
  edit state: Controller,
  readings: Path,
  pump_folder: Path,
  edit pace: Pace,
  edit lock: PumpLock,
) {
  proved require state.waiting is none
  spec settings = (old state).settings
  spec limits = settings.limits
  spec step_every = (old pace).step_every

  claim before send(folder, next) {
    folder == pump_folder
      and limits.allows(next.strokes_per_minute)
      and settings.trimming.allows(next.trim_mg_l)
  }

  // The first command is the one that it starts with. Each of the others is within the cap of the
  // one before, and is the very same if that one may not have been written.
  claim before send(_, next) {
    if send called {
      last send(_, previous) returned is_written
        and limits.is_within_cap(previous.strokes_per_minute, next.strokes_per_minute)
        and (is_written or next == previous)
    } else {
      next == (old state).command
    }
  }

  // There are just two reasons for a new command. Once the timeout is over, it's a step toward the
  // safe rate. Until then, it's a step toward what an accepted reading calls for, and that reading
  // is newer than the last one used.
  claim before send(_, next) {
    if last send(_, previous) returned _ and next != previous {
      from = previous.strokes_per_minute
      last Controller.step(stepped, now) returned _
        and if now >= stepped.stale_at {
          next.strokes_per_minute == limits.step_toward(from, limits.safe_rate)
            and next.latest_reading == previous.latest_reading
            and next.received_at == previous.received_at
            and next.trim_mg_l == previous.trim_mg_l
        } else {
          any Controller.offer(_, sample, arrival) returned _ {
            target = limits.nearest(settings.dosing.wanted_rate(sample, Trim(previous.trim_mg_l)))
            next.strokes_per_minute == limits.step_toward(from, target)
              and next.latest_reading == sample.taken_at
              and next.received_at == arrival.wall
              and controller.is_later(sample.taken_at, previous.latest_reading)
              and settings.teaches(previous, sample, next)
          }
        }
    }
  }

  // A new trim is only ever saved along with a newer reading's date, so no restart can learn it
  // again. And it never moves the way that the pump has no room to go.
  claim before send(_, next) {
    if last send(_, previous) returned _ and next.trim_mg_l != previous.trim_mg_l {
      previous.latest_reading is some(earlier)
        and next.latest_reading is some(later)
        and later > earlier
        and if next.trim_mg_l > previous.trim_mg_l {
          next.strokes_per_minute < limits.max_rate
        } else {
          next.strokes_per_minute > limits.min_rate
        }
    }
  }

  // Nothing but an accepted reading moves the timeout.
  claim before Controller.step(current, _) { intake.is_fed_by_offers(old state, current) }

  // The loop can't idle or hurry. Each wait is followed by a step, or by another try at a failed
  // write. No two steps share a wait, and what a step decides is sent before the next wait. Only
  // the first wait may be short, since an earlier run may have begun it.
  claim before intake.collect(_, current, duration) {
    (if intake.collect called { duration == step_every } else { duration <= step_every })
      and last send(_, sent) returned _
      and sent == current.command
      and after intake.collect returned _ { Controller.step called or send called }
  }

  claim before send(_, _) {
    after send returned true { Controller.step called }
  }

  claim before Controller.step(current, _) {
    last send(_, sent) returned true
      and sent == current.command
      and after Controller.step returned _ { intake.collect called }
  }

  // The time that's kept for the next run is that of a command which the pump is sure to have.
  claim before Pace.save(_, folder, command) {
    folder == pump_folder and last send(_, sent) returned true and sent == command
  }

  // A listing can take any length of time, so it's no job for the task that takes the steps.
  claim never uses Fs.list

  // The controller is only offered what a file in the drop folder says.
  claim before drop_folder.read(folder, _) { folder == readings }
  claim before Controller.offer(_, sample, _) {
    last drop_folder.read returned contents and reading.is_file_for(contents, sample)
  }

  // It's told the time as the clocks gave it, once the file was read or the wait was over.
  claim before Controller.offer(_, _, now) {
    last intake.now returned time
      and now == time
      and after drop_folder.read returned _ { intake.now called }
  }

  claim before Controller.step(_, now) {
    last Clock.monotonic returned monotonic
      and now == monotonic
      and after intake.collect returned _ { Clock.monotonic called }
  }

  var is_sent = send_and_begin_wait(pump_folder, state.command, edit pace, edit lock)
  intake.first_look(readings, edit state, pace.step_every)
  var wait = pace.time_left(), was_stale = false

  loop {
    invariant last send(_, previous) returned is_written
      and previous == state.command
      and is_written == is_sent
    invariant state.settings == settings and intake.is_fed_by_offers(old state, state)

    // Only the first wait can be short.
    invariant if intake.collect called { wait == step_every } else { wait <= step_every }

    intake.collect(readings, edit state, wait)
    wait = pace.step_every
    if tasks.is_canceled() { return }

    time = Clock.monotonic()
    log_staleness(was_stale, state.is_stale(time))
    was_stale = state.is_stale(time)

    // After a failed write, the pump may have either rate. Any further step could be two caps away
    // from it, so the same command is sent until it gets through.
    if is_sent { log_step(state.step(time) else continue) }
    is_sent = send_and_begin_wait(pump_folder, state.command, edit pace, edit lock)
  }
}

// Returns what `send` does.
fn send_and_begin_wait(
  pump_folder: Path,
  command: Command,
  edit pace: Pace,
  edit lock: PumpLock,
) -> Bool {
  is_sent = send(pump_folder, command, edit lock)
  pace.begin_wait()
  if is_sent { pace.save(pump_folder, command) }
  is_sent
}

// Returns whether the command is sure to be in the file.
fn send(pump_folder: Path, command: Command, edit lock: PumpLock) -> Bool {
  claim before command_file.save(folder, saved) { folder == pump_folder and saved == command }
  claim before command_file.save(_, _) { last PumpLock.confirm(_, command) returned _ }
  claim command_file.save called or PumpLock.confirm failed
  claim if succeeds { result == command_file.save returned _ }

  {
    lock.confirm(command)
    command_file.save(pump_folder, command)
  } catch io.Error(e) {
    if not tasks.is_canceled() {
      logging.error("can't write the command", [("reason", "{e}")])
    }

    return false
  }

  lock.note_saved(command)
  true
}

fn log_staleness(was_stale: Bool, is_stale: Bool) {
  if is_stale and not was_stale { logging.warn("readings are stale") }
  if was_stale and not is_stale { logging.info("readings have resumed") }
}

fn log_step(step: Step) {
  match step.cause {
    :reading(used) => log_rate_computed(used, step.to)
    :stale => logging.warn("moving to the safe rate", [("rate", "{step.to}")])
  }

  if step.to != step.target {
    fields: List<(LogLine, LogLine)> = [
      ("from", "{step.from}"),
      ("to", "{step.to}"),
      ("target", "{step.target}"),
    ]
    logging.warn("step capped", fields)
  }

  if step.cause is :reading(used) and used.has_moved_trim_to_limit {
    logging.warn("trim is at its limit", [("trim", "{used.trim}")])
  }
}

fn log_rate_computed(used: UsedReading, rate: Rate) {
  sample = used.sample
  logging.info("rate computed", [
    ("reading", "{sample.taken_at}"),
    ("oxygen_ppb", "{sample.oxygen_ppb}"),
    ("residual_ppm", "{sample.residual_ppm}"),
    ("flow_m3h", "{sample.flow_m3h}"),
    ("wanted", "{used.wanted}"),
    ("rate", "{rate}"),
    ("trim", "{used.trim}"),
  ])

  if used.dose_before_cut is some(uncut) { logging.warn("dose is limited", [("dose", "{uncut}")]) }
}
