// Remembers when the last step was taken, so that a restart keeps to the same pace. That has a file
// of its own, since the pump controller has no use for it.
import io
import json { Json }
import logging
import tasks
import unix { Process }
import ./command_file { Command }

// It names its command, so that it can't be taken for the time of a later one.
data LastStep { command: Command, at: Moment }

LastStep is Json { is_saved = true }

pub fn path_in(folder: Path) -> Path { "{folder}/.last-step.json" }

// Returns the latest that the last step may have been, or none if there's no telling.
pub fn load(folder: Path, command: Command) -> Moment? {
  found = json.decode_saved<LastStep>(io.read(path_in(folder))) catch _ { return none }
  if found.command != command { return none }

  // A power cut may have undone a later step that wasn't yet on the disk, but that the pump saw.
  booted_at = Clock.now() - Process.read_clock(:since_boot) / 1_000_000 * 1ms
  max(found.at, booted_at)
}

// Losing this only starts one wait over, so it isn't flushed to disk, and a failure is just logged.
pub fn save(folder: Path, command: Command, at: Moment) {
  claim never uses files except [io.save]
  claim before io.save(path, _, _) { path == path_in(folder) }

  io.save(path_in(folder), json.encode(LastStep { command, at }), durable: false) catch e {
    if not tasks.is_canceled() {
      logging.warn("can't save the step's time", [("reason", "{e}")])
    }
  }
}

// Returns the time that the wait for a run's first step counts from. A step that's unknown, or
// ahead of the clock, may have been only just taken.
pub fn waiting_since(last_step: Moment?, now: Moment) -> Moment { min(last_step else now, now) }

// It's negative if the step is overdue.
pub fn time_left(since: Moment, now: Moment, step_every: Duration) -> Duration {
  step_every - (now - waiting_since(since, now))
}
