// These tests run the real main on a simulated machine.
import json
import server/scenarios {
  CommandResult, HostProcess, read_file, run_command, set_disk_fault, start_command, wait,
  write_file,
}

// With these, a reading at 60 m³/h and the setpoint calls for one stroke a minute per ppb.
const plant = "--pump pump --setpoint 30 --ratio 10 --stroke-mg 10"
  + " --min-rate 5 --max-rate 120 --safe-rate 30 --max-step 10"

fn at_plant(scene: fn()) {
  scenarios.run(main, autostart: false, files: [("pump/.keep", "")], scene)
}

// Starts the program, and waits a second so that the tests' waits end between its steps.
fn start() -> HostProcess {
  process = start_command(plant)
  wait(1s)
  process
}

fn rate() -> Rate {
  text = read_file("pump/command.json") else panic("there's no command")
  command = json.try_decode<command_file.Command>(text) else panic("the command is damaged")
  command.strokes_per_minute
}

fn rate_after(time: Duration) -> Rate {
  wait(time)
  rate()
}

fn leave_pump_at(rate: Rate) {
  write_file("pump/command.json", "\{\"strokes_per_minute\":{rate}}")
}

fn times_logged(process: HostProcess, text: Str) -> Int { process.stderr().count(text) }

fn refusal(reason: Str) -> CommandResult {
  CommandResult { exit_code: 1, stderr: "dose-follower: {reason}\n" }
}

test "a new pump starts at the safe rate, and a signal leaves it there" with scenarios {
  at_plant(() => {
    process = start()
    expect rate() == 30
    process.signal(each(:term, :int, :hup))
    expect process.wait_for_exit(1s) == 0 and rate() == 30
  })
}

test "with no readings, the rate moves to the safe rate a step at a time" with scenarios {
  at_plant(() => {
    leave_pump_at(55)
    process = start()
    expect [rate(), rate_after(5s), rate_after(5s), rate_after(5s)] == [55, 45, 35, 30]
    expect rate_after(10m) == 30
    expect times_logged(process, "readings are stale") == 1
    expect times_logged(process, "moving to the safe rate") == 3
    expect times_logged(process, "step capped") == 2
  })
}

test "steps don't pile up while the command can't be written" with scenarios {
  at_plant(() => {
    leave_pump_at(100)
    process = start()
    set_disk_fault(:full)
    expect rate_after(30s) == 100 and times_logged(process, "can't write the command") == 6
    set_disk_fault(:ok)
    expect [rate_after(5s), rate_after(5s)] == [90, 80]
  })
}

test "of two copies that start together, one runs" with scenarios {
  at_plant(() => {
    copies = [start_command(plant), start_command(plant)]
    wait(1s)
    expect copies.count(process => process.exit_code() is none) == 1
    expect run_command(plant) == refusal("another copy is already commanding this pump")
  })
}

test "it won't start if one step can't reach the limits" with scenarios {
  at_plant(() => {
    leave_pump_at(140)
    expect run_command(plant)
      == refusal("the pump is at 140.0, and reaching its limits takes a --max-step of 20.0")
    expect rate() == 140

    _ = start_command(plant.replace("--max-step 10", "--max-step 20"))
    expect rate_after(1s) == 120
  })
}

test "it won't start from a damaged command" with scenarios {
  at_plant(() => {
    write_file("pump/command.json", "\{")
    result = run_command(plant)
    expect result.exit_code == 1 and result.stderr.contains("can't tell the pump's rate")
    expect read_file("pump/command.json") == "\{"
  })
}

test "settings that can't work are refused" with scenarios {
  (good, bad) = each(
    ("--safe-rate 30", "--safe-rate 121"),
    ("--min-rate 5", "--min-rate -1"),
    ("--max-step 10", "--max-step 0"),
    ("--stroke-mg 10", "--stroke-mg 0"),
    ("--ratio 10", "--step-every 0s"),
    ("--ratio 10", "--stale-after 5s"),
  )
  at_plant(() => {
    result = run_command(plant.replace(good, bad))
    expect result.exit_code == 2 and result.stderr.contains(bad.cut(' ').0)
    expect read_file("pump/command.json") is none
  })
}
