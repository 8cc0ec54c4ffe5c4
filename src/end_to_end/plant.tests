// What the tests in this folder share. They run the real main on a simulated machine.
import file_details
import io
import json
import server/scenarios {
  CommandResult, HostProcess, main_host, read_file, run_command, start_command, wait, write_file,
}
import ../command_file { Command }
import ../dose { Billionths, Rate, Tenths }
import ../main
import ../reading { Measure }
import ../samples

// The program's options, as they're typed. One that's none is left out, and so has its default.
// With these values, a reading at 60 m³/h and the setpoint calls for one stroke a minute per ppb.
pub data Flags {
  readings: Text = "drop",
  pump: Text = "pump",
  setpoint: Text = "30",
  stroke_mg: Text = "10",
  min_rate: Text = "5",
  max_rate: Text = "120",
  safe_rate: Text = "30",
  max_step: Text = "10",
  ratio: Text? = "10",
  gain: Text? = none,
  step_every: Text? = none,
  stale_after: Text? = none,
  max_dose: Text? = none,
  trim_limit: Text? = none,
  trim_gain: Text? = none,
  idle_flow: Text? = none,
}

pub fn Flags.line(self) -> Text {
  flags: List<(Text, Text?)> = [
    ("--readings", @readings),
    ("--pump", @pump),
    ("--setpoint", @setpoint),
    ("--stroke-mg", @stroke_mg),
    ("--min-rate", @min_rate),
    ("--max-rate", @max_rate),
    ("--safe-rate", @safe_rate),
    ("--max-step", @max_step),
    ("--ratio", @ratio),
    ("--gain", @gain),
    ("--step-every", @step_every),
    ("--stale-after", @stale_after),
    ("--max-dose", @max_dose),
    ("--trim-limit", @trim_limit),
    ("--trim-gain", @trim_gain),
    ("--idle-flow", @idle_flow),
  ]
  flags.filter_map(((name, value)) => "{name} {try value}").join(" ")
}

// With these, a test has ten steps a second.
pub const brisk = Flags { gain: "0.1", step_every: "100ms" }

// With these, a reading with 20 ppb of oxygen at 60 m³/h calls for 20 strokes a minute, 10 more for
// each ppm of gap, and 100 more for each mg/L of trim.
pub const trimmed = Flags { max_step: "200", gain: "0.1", stale_after: "2h", trim_limit: "2" }

// --- Running the program

pub fn at_plant(scene: fn()) {
  scenarios.run(main.main, autostart: false, files: [("drop/.keep", ""), ("pump/.keep", "")], scene)
}

// Starts the program, and returns at once.
pub fn launch(flags: Flags = Flags {}) -> HostProcess { start_command(flags.line()) }

// Starts the program, and waits a second so that the tests' waits end between its steps.
pub fn start(flags: Flags = Flags {}) -> HostProcess {
  process = launch(flags)
  wait(1s)
  process
}

pub fn run_to_end(flags: Flags = Flags {}) -> CommandResult { run_command(flags.line()) }

pub fn stop(process: HostProcess, is_killed: Bool) {
  process.signal(if is_killed { :kill } else { :term })
  expect process.wait_for_exit(1s) is not none
}

pub fn refusal(reason: Str) -> CommandResult {
  CommandResult { exit_code: 1, stderr: "dose-follower: {reason}\n" }
}

// --- Playing the analyzers

pub fn calling_for(rate: Measure, age: Duration = 0s) -> Text {
  samples.file(Clock.now() - age, rate, 30, 60)
}

pub fn drop(name: Str, contents: Str) { write_file("drop/{name}", contents) }

// Drops a reading, which is dated now by default, and returns the rate and the trim after its step.
pub fn report(
  oxygen: Measure,
  residual: Measure,
  dated: Moment? = none,
  flow: Measure = 60,
) -> (Rate, Billionths) {
  taken_at = dated else Clock.now()
  drop("{taken_at.micros()}", samples.file(taken_at, oxygen, residual, flow))
  wait(5s)
  rate_and_trim()
}

// --- The pump's command

pub fn leave_command(command: Command) { write_file("pump/command.json", json.encode(command)) }

// Returns a command whose readings stopped an hour ago.
pub fn stale_command(rate: Rate) -> Command {
  long_ago = Clock.now() - 1h
  Command { strokes_per_minute: rate, latest_reading: long_ago, received_at: long_ago }
}

pub fn saved_text() -> Text {
  read_file("pump/command.json") else panic("there's no command")
}

pub fn parse_command(text: Str) -> Command {
  json.try_decode<Command>(text) else panic("the command is damaged")
}

pub fn saved_command() -> Command { parse_command(saved_text()) }

pub fn rate() -> Rate { saved_command().strokes_per_minute }

pub fn rate_and_trim() -> (Rate, Billionths) { (rate(), saved_command().trim_mg_l) }

pub fn rate_after(time: Duration) -> Rate {
  wait(time)
  rate()
}

// Waits for the rate to change, and returns by how much.
pub fn next_change() -> Tenths {
  before = rate()
  while rate() == before { wait(2ms) }
  rate() - before
}

// --- The log

pub fn times_logged(process: HostProcess, text: Str) -> Int { process.stderr().count(text) }

// Returns the value in each warning that has this message and this one field.
fn warnings(process: HostProcess, message: Str, field: Str) -> List<Text> {
  process.stderr().lines().filter_map(line => {
    (_, rest) = line.cut_text("\"level\":\"warn\",\"msg\":\"{message}\",\"{field}\":\"")
    Text((try rest).trim_suffix("\"}"))
  })
}

pub fn dose_warnings(process: HostProcess) -> List<Text> {
  warnings(process, "dose is limited", "dose")
}

pub fn limit_warnings(process: HostProcess) -> List<Text> {
  warnings(process, "trim is at its limit", "trim")
}

// --- Other changes to the disk

pub fn chmod(path: Path, mode: Int) {
  main_host().run_function(() => file_details.chmod(path, mode) catch e { panic("{e}") })
}

pub fn rename(from: Path, to: Path) {
  main_host().run_function(() => io.rename(from, to, durable: false) catch e { panic("{e}") })
}

pub fn link(target: Path, at: Path) {
  main_host().run_function(() => file_details.make_symlink(target, at) catch e { panic("{e}") })
}

pub fn remove_tree(path: Path) {
  main_host().run_function(() => io.remove_tree(path) catch e { panic("{e}") })
}
