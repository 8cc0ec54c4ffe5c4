// Keeps the steps to their pace across restarts. The time of the last step has a file of its own,
// since the pump controller has no use for it.
import io
import json { Json }
import logging
import tasks
import unix { Process }
import ./command_file { Command }

const nanoseconds_per_ms = 1_000_000

// It names its command, so that it can't be taken for the time of a later one.
data LastStep { command: Command, at: Moment }

LastStep is Json { is_saved = true }

pub type Pace {
  pub readonly step_every: Duration,
  earlier_step: Moment?,  // An earlier run's last step, until this run's first wait takes it over.
  waiting_since: Moment,
}

pub fn path_in(folder: Path) -> Path { "{folder}/.last-step.json" }

// Returns the pace of a run that found `saved` in the pump's folder, and will start with `first`.
pub fn Pace.resume(folder: Path, step_every: Duration, saved: Command?, first: Command) -> Pace {
  // A first command that moves the rate, to meet new limits, is a step in itself.
  earlier_step = match saved {
    some(command) if command.strokes_per_minute == first.strokes_per_minute => load(folder, command)
    else => none
  }

  Pace { step_every, earlier_step, waiting_since: Clock.now() }
}

// Returns the latest that the last step may have been, or none if there's no telling.
fn load(folder: Path, command: Command) -> Moment? {
  found = json.decode_saved<LastStep>(io.read(path_in(folder))) catch _ { return none }
  if found.command != command { return none }

  // A power cut may have undone a later step that wasn't yet on the disk, but that the pump saw.
  uptime = Duration.from_ms(Process.read_clock(:since_boot) / nanoseconds_per_ms)
  max(found.at, Clock.now() - uptime)
}

// Starts the wait that follows a command. A run's first carries on from the earlier run's last
// step. But one that's unknown, or ahead of the clock, may have been only just taken.
pub fn Pace.begin_wait(edit self) {
  now = Clock.now()
  @waiting_since = min(@earlier_step.take() else now, now)
}

// It's negative if the step is overdue, and at most a whole wait even if the clock is set back.
pub fn Pace.time_left(self) -> Duration { @step_every - max(Clock.now() - @waiting_since, 0s) }

// Saves when the wait after `command` began, for the next run. Losing that only starts one wait
// over, so it isn't flushed to disk, and a failure is just logged.
pub fn Pace.save(self, folder: Path, command: Command) {
  claim never uses files except [io.save]
  claim before io.save(path, _, _) { path == path_in(folder) }

  contents = json.encode(LastStep { command, at: @waiting_since })
  io.save(path_in(folder), contents, durable: false) catch e {
    if not tasks.is_canceled() {
      logging.warn("can't save the step's time", [("reason", "{e}")])
    }
  }
}
