// The command line, and all that's checked before the pump is given its first command.
must only panic explicitly

import cli
import io
import logging
import sockets
import tasks
import ./command_file { Command }
import ./controller { Controller, OutOfReach, Settings }
import ./dose { Dosing, Gain, MaxDose, Rate, Ratio, StrokeMass }
import ./drop_folder
import ./follower
import ./intake
import ./json_log { Backlog, JsonLog }
import ./pace { Pace }
import ./pump { Limits }
import ./pump_lock { PumpLock, TakenOver }
import ./reading { Measure }
import ./skips { SkipHistory, Skips }
import ./trim { TrimGain, TrimLimit, Trimming }
import ./unread { Unread, UnreadFiles }

// Nothing reaches the command file but the loop's commands, so the loop's claims cover them all.
claim never uses files except [files.read, io.lock, command_file.save, Pace.save]
claim never uses command_file.save except [follower.send]
claim never uses follower.send except [follower.run]
claim never uses Pace.save except [follower.run]
claim never uses follower.run except [serve]

// Sets a sulfite pump's stroke rate from analyzer readings. Rates are in strokes per minute.
data Options {
  readings: cli.File,          // the folder where analyzers drop readings
  pump: cli.File,              // the folder in which to write command.json
  setpoint: Measure,           // the sulfite residual to aim for
  stroke_mg: StrokeMass,       // the sulfite that one stroke delivers
  min_rate: Rate,              // the pump's lowest rate
  max_rate: Rate,              // the pump's highest rate
  safe_rate: Rate,             // the rate to move to when readings are stale
  max_step: Rate,              // the largest change in one step
  step_every: Duration = 5s,   // the time between steps
  stale_after: Duration = 5m,  // how long to hold the rate with no valid reading
  ratio: Ratio = 7.88,         // parts of sulfite for each part of oxygen
  gain: Gain = 0.5,            // extra ppm to feed for each ppm that the residual is low
  max_dose: MaxDose?,          // the largest dose, in mg/L, with no ceiling by default
  trim_limit: TrimLimit = 0,   // the largest trim either way, in mg/L, where 0 turns it off
  trim_gain: TrimGain = 0.01,  // mg/L of trim to learn in an hour for each ppm of gap
  idle_flow: Measure = 0,      // the flow, in m3/h, at or below which no trim is learned
}
  where min_rate <= safe_rate <= max_rate, "--safe-rate must be from --min-rate to --max-rate",
    max_step > 0, "--max-step must be above 0",
    0s < step_every < stale_after, "--step-every must be above 0s and below --stale-after"

Options is cli.Cli {
  readings as "--readings FOLDER"
  pump as "--pump FOLDER"
  setpoint as "--setpoint PPM"
  stroke_mg as "--stroke-mg MG"
}

fn Options.settings(self) -> Settings {
  Settings {
    limits: Limits {
      min_rate: @min_rate,
      max_rate: @max_rate,
      safe_rate: @safe_rate,
      max_step: @max_step,
    },
    dosing: Dosing {
      setpoint_ppm: @setpoint,
      ratio: @ratio,
      gain: @gain,
      stroke_mg: @stroke_mg,
      max_dose: @max_dose,
    },
    trimming: Trimming { limit: @trim_limit, gain: @trim_gain, idle_flow: @idle_flow },
    stale_after: @stale_after,
  }
}

data CantStart { reason: LogLine }

CantStart is Shown {
  fn text(self) -> LogLine { @reason }
}

// Takes up the pump where the last run left it, and commands it until stopped.
fn serve(options: Options) -> u8 {
  // The loop starts once, and every one of the operator's options reaches it unchanged.
  claim follower.run.calls.size <= 1
  claim before follower.run(start, drop_path, pump_path, pace) {
    limits = start.settings.limits
    dosing = start.settings.dosing
    trimming = start.settings.trimming
    limits.min_rate == options.min_rate
      and limits.max_rate == options.max_rate
      and limits.max_step == options.max_step
      and limits.safe_rate == options.safe_rate
      and dosing.setpoint_ppm == options.setpoint
      and dosing.ratio == options.ratio
      and dosing.gain == options.gain
      and dosing.stroke_mg == options.stroke_mg
      and dosing.max_dose == options.max_dose
      and trimming.limit == options.trim_limit
      and trimming.gain == options.trim_gain
      and trimming.idle_flow == options.idle_flow
      and start.settings.stale_after == options.stale_after
      and pace.step_every == options.step_every
      and drop_path == options.readings.path()
      and pump_path == options.pump.path()
  }

  // A rate that was read before the lock could be another copy's old one.
  claim before command_file.load(_) {
    last PumpLock.acquire(locked) returned _ and locked == options.pump.path()
  }

  // It starts within a step of the rate that's saved in the pump's folder, and keeps the saved
  // reading's times and what's left of its timeout. It keeps as much of the trim as the limit
  // allows.
  claim before follower.run(start, _, pump_path, _) {
    limits = start.settings.limits
    last command_file.load(loaded_from) returned found
      and loaded_from == pump_path
      and last intake.now returned now
      and if found is some(previous) {
        limits.is_within_cap(previous.strokes_per_minute, start.command.strokes_per_minute)
          and start.command.latest_reading == previous.latest_reading
          and start.command.received_at == previous.received_at
          and start.command.trim_mg_l == start.settings.trimming.nearest(previous.trim_mg_l)
          and start.keeps_timeout(previous, now)
      } else {
        start.command.strokes_per_minute == options.safe_rate
          and start.command.latest_reading is none
          and start.command.received_at is none
          and start.command.trim_mg_l == 0
          and start.stale_at == now.monotonic + options.stale_after
      }
  }

  pump_folder = options.pump.path()
  var lock = lock_pump(pump_folder)
  saved = load_command(pump_folder)
  var state = starting_state(options.settings(), saved)
  var pace = Pace.resume(pump_folder, options.step_every, saved, state.command)
  follow_with_log(options, edit state, edit pace, edit lock)
}

fn lock_pump(folder: Path) -> PumpLock {
  PumpLock.acquire(folder) catch io.Error { reason: :busy, .. } {
    fail CantStart { reason: "another copy is already commanding this pump" }
  }
}

fn load_command(folder: Path) -> Command? {
  command_file.load(folder) catch e {
    fail CantStart { reason: "can't tell the pump's rate from command.json: {e}" }
  }
}

fn starting_state(settings: Settings, saved: Command?) -> Controller {
  command = saved else return Controller.new(settings, intake.now())
  Controller.resume(settings, command, intake.now()) catch OutOfReach { rate, step_needed } {
    fail CantStart {
      reason: "the pump is at {rate}, and reaching its limits takes a --max-step of {step_needed}",
    }
  }
}

// Opens the log, and says there how the run began and ended. Returns the exit code.
fn follow_with_log(
  options: Options,
  edit state: Controller,
  edit pace: Pace,
  edit lock: PumpLock,
) -> u8 {
  proved require state.waiting is none

  with Log, Backlog = JsonLog.open() {
    logging.info("started", [("rate", "{state.command.strokes_per_minute}")])
    follow_until_signal(options, edit state, edit pace, edit lock) catch TakenOver(_) {
      logging.error("another copy has taken over this pump, or its command was replaced")
      json_log.finish()
      return 1
    }

    logging.info("stopped")
    json_log.finish()
  }

  0
}

// Runs the loop, with the tasks that watch the drop folder and flush the log beside it.
fn follow_until_signal(
  options: Options,
  edit state: Controller,
  edit pace: Pace,
  edit lock: PumpLock,
) {
  proved require state.waiting is none

  readings = options.readings.path()
  with Unread = UnreadFiles.new(), Skips = SkipHistory.new() {
    _ = sockets.until_signal([:int, :term, :hup], 5s, () => {
      tasks.cancel_when(
        () => follower.run(edit state, readings, options.pump.path(), edit pace, edit lock),
        () => {
          _ = tasks.all(() => drop_folder.keep_watching(readings), json_log.keep_flushing)
        },
      )
    })
  }
}

fn main() -> u8 {
  claim serve.calls.size <= 1
  claim before serve(given) { last cli.read<Options> returned given }

  options = cli.read<Options>("dose-follower") catch e { return cli.report(e) }
  {
    if io.is_same_file(options.readings.path(), options.pump.path()) {
      return cli.report(
        cli.invalid("dose-follower", "--readings and --pump must be different folders")
      )
    }

    serve(options)
  } catch e {
    io.report(1, "dose-follower: {e}")
  }
}
