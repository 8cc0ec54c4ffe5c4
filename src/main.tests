// These tests run the real main on a simulated machine.
import tasks
import server/scenarios { main_host, move_clock, read_file, set_disk_fault, wait, write_file }
import ./command_file { Command }
import ./dose { Billionths, Tenths }
import ./samples
import ./end_to_end/plant {
  Flags, at_plant, brisk, calling_for, dose_warnings, drop, launch, leave_command, limit_warnings,
  next_change, rate, rate_after, rate_and_trim, report, saved_command, saved_text, stale_command,
  start, stop, times_logged, trimmed,
}

// With these, a reading at 60 m³/h calls for 100 strokes a minute for each mg/L of its dose.
const unlimited = Flags { max_step: "200", gain: "0.1" }
const limited = Flags { ..unlimited, max_dose: "0.8" }

// With these, three minutes at a residual of 34 take 0.2 off the trim, if the reading teaches.
const quick_to_learn = Flags { max_step: "200", gain: "0.1", trim_limit: "2", trim_gain: "1" }

test "steps don't pile up while the command can't be written" with scenarios {
  at_plant(() => {
    leave_command(Command { strokes_per_minute: 100 })
    process = start()
    set_disk_fault(:full)
    expect rate_after(30s) == 100 and times_logged(process, "can't write the command") == 6
    set_disk_fault(:ok)
    expect [rate_after(5s), rate_after(5s)] == [90, 80]
  })
}

test "a restart uses what landed meanwhile, and nothing twice" with scenarios {
  at_plant(() => {
    drop("yesterday", calling_for(0, 24h))
    drop("first", calling_for(100))
    first = start()
    expect rate_after(5s) == 40
    first.signal(:kill)

    second = start()
    expect rate_after(20s) == 40 and times_logged(second, `"count":"2"`) == 1
    second.signal(:kill)

    drop("second", calling_for(100))
    _ = start()
    expect rate_after(20s) == 50
  })
}

test "whatever fails, the pump sees whole commands, each within a cap of the last" with scenarios {
  at_plant(() => {
    main_host().start_service(Flags {}.line())
    wait(1s)

    // The readings pull both ways, so a step from a rate that the pump doesn't have would show.
    files = [calling_for(100, 3s), calling_for(0, 2s), calling_for(100, 1s)]

    // The pump controller has a task of its own, since time also passes while `simulate` is ending.
    // It looks often while there are faults, so as to see each command. A simulated machine is back
    // from a power cut at once, with its uptime running on, so a step may closely follow one that
    // the cut undid.
    (_, seen) = tasks.all(
      () => simulate(
        () => for i, file in files {
          drop("{i}", file)
          wait(5s)
        }
      ),
      () => List.filled_by(2000, _ => rate_after(10ms)) + List.filled_by(380, _ => rate_after(1s)),
    )

    for i in 1..seen.size { expect (seen[i] - seen[i - 1]).abs() <= 10 }
    expect seen.last() == 30
  })
}

test "a restart doesn't halt the move to the safe rate if an analyzer runs fast" with scenarios {
  at_plant(() => {
    leave_command(Command { strokes_per_minute: 70 })
    drop("fast", calling_for(70, -4m))
    process = start()
    expect rate_after(305s) == 50
    process.signal(:kill)
    _ = start()
    expect rate_after(10s) == 30
  })
}

test "restarts don't put off the stale timeout after the clock is set back" with scenarios {
  at_plant(() => {
    drop("good", calling_for(38))
    var process = start()
    expect rate_after(5s) == 38
    move_clock(-24h)
    for _ in 0..3 {
      process.signal(:kill)
      process = start()
      wait(4m)
    }

    expect rate() == 30
  })
}

test "quick restarts don't put off the move to the safe rate, or speed it up" with scenarios {
  (runs, seconds, is_killed) = each((8, 4, false), (32, 1, true))
  at_plant(() => {
    leave_command(stale_command(120))
    var before = rate(), changed_at = Clock.now()
    for _ in 0..runs {
      process = launch()
      for _ in 0..seconds * 10 {
        if rate_after(100ms) != before {
          expect before - rate() == 10 and Clock.now() - changed_at >= 4.9s
          before = rate()
          changed_at = Clock.now()
        }
      }

      stop(process, is_killed)
    }

    expect rate() == 60
  })
}

test "good readings are used in runs that are shorter than a step" with scenarios {
  at_plant(() => {
    for i in 0..5 {
      drop("{i}", calling_for(90))
      process = launch()
      wait(4s)
      stop(process, is_killed: false)
    }

    expect rate() == 60
  })
}

test "a reading that's there at the start comes before the safe rate" with scenarios {
  has_run_before = each(false, true)
  at_plant(() => {
    leave_command(stale_command(80))
    if has_run_before {
      stop(start(), is_killed: false)
      wait(1m)
    }

    for i in 0..20 { drop("old{i}", calling_for(0, 24h)) }
    drop("new", calling_for(110))
    _ = launch()
    expect next_change() == 10
  })
}

// Runs until the pump has stepped from 80 to 70, and a second more.
fn stop_after_a_step() {
  leave_command(stale_command(80))
  process = start()
  expect rate_after(5s) == 70
  stop(process, is_killed: true)
}

test "after a long stop, one step is taken at once and no more are made up" with scenarios {
  at_plant(() => {
    stop_after_a_step()
    wait(1h)
    _ = launch()
    expect [rate_after(100ms), rate_after(4.8s), rate_after(200ms)] == [60, 60, 50]
  })
}

type Doubt = no_time | damaged_time | other_command | clock_set_back | new_limits

test "if the last step may have been just now, a run begins with a whole wait" with scenarios {
  doubt = each(Doubt.all)
  at_plant(() => {
    stop_after_a_step()
    wait(1m)
    var flags = Flags {}
    match doubt {
      :no_time => scenarios.remove_file("pump/.last-step.json")
      :damaged_time => write_file("pump/.last-step.json", "\{")
      :other_command => leave_command(Command { strokes_per_minute: 70 })
      :clock_set_back => move_clock(-24h)
      :new_limits => flags = Flags { max_rate: "65" }
    }

    // But the next run doesn't begin it again.
    process = start(flags)
    before = rate()
    stop(process, is_killed: true)
    _ = start(flags)
    expect [rate_after(2.9s), rate_after(200ms)] == [before, before - 10]
  })
}

// The pump may have seen a step that a power cut then undid, along with its time.
test "no step comes sooner than a whole wait after the machine starts" with scenarios {
  at_plant(() => {
    leave_command(Command { strokes_per_minute: 80 })
    write_file(
      "pump/.last-step.json",
      "\{\"command\":{saved_text()},\"at\":\"{Clock.now() - 1h}\"}",
    )
    wait(2s)
    _ = launch()
    expect [rate_after(2.9s), rate_after(200ms)] == [80, 70]
  })
}

test "a file that hangs doesn't use up every short run" with scenarios {
  at_plant(() => {
    leave_command(stale_command(80))
    drop("hung", "junk")
    set_disk_fault(:stalled("drop/hung"))
    for _ in 0..12 { stop(start(), is_killed: true) }
    expect rate() == 60
  })
}

test "steps go on if their time can't be saved" with scenarios {
  at_plant(() => {
    leave_command(stale_command(50))
    write_file("pump/.last-step.json/in the way", "")
    process = start()
    expect [rate_after(5s), rate_after(5s), rate_after(1m)] == [40, 30, 30]
    expect times_logged(process, "can't save the step's time") == 3
  })
}

type Hundredths = Int where 0 <= it <= 250
data Run { up: Hundredths, is_killed: Bool, down: Hundredths }
type Runs = List<Run> where it.size <= 8

// The pump is on its way down to the safe rate, so every step shows.
test "however it's restarted, no step is early or late" (runs: Runs) with scenarios {
  at_plant(() => {
    leave_command(stale_command(120))
    flags = Flags { max_step: "1", step_every: "1s" }
    var before = rate(), changed_at = Clock.now(), waits_from: Moment? = none
    for run in runs {
      process = launch(flags)
      started = Clock.now()
      waits_from = waits_from else started
      for tick in 0..=run.up + run.down {
        if tick == run.up { stop(process, run.is_killed) }
        if rate_after(10ms) != before {
          expect before - rate() == 1 and Clock.now() - changed_at >= 990ms
          before = rate()
          changed_at = Clock.now()
          waits_from = changed_at
        }

        if waits_from is some(since) {
          if tick < run.up { expect Clock.now() < max(since + 1s, started) + 100ms }

          // A run that ends just as a wait begins may not have saved that time.
          if tick == run.up and Clock.now() - since < 100ms { waits_from = none }
        }
      }
    }
  })
}

test "readings that arrive while writes fail make one step, on the newest" with scenarios {
  at_plant(() => {
    _ = start()
    drop("first", calling_for(100))
    set_disk_fault(:error)
    expect rate_after(5s) == 30

    // The analyzers' own writes aren't affected.
    drop("second", calling_for(100))
    expect rate_after(5s) == 30
    drop("third", calling_for(43))
    expect rate_after(5s) == 30

    set_disk_fault(:ok)
    expect [rate_after(5s), rate_after(5s), rate_after(5s)] == [40, 43, 43]
  })
}

test "a command that couldn't be written is still sent once its reading is stale" with scenarios {
  at_plant(() => {
    _ = start()
    drop("high", calling_for(100))
    set_disk_fault(:full)
    expect rate_after(10m) == 30
    set_disk_fault(:ok)
    expect [rate_after(5s), rate_after(5s)] == [40, 30]
  })
}

test "once the pump's disk stops hanging, steps carry on within the cap" with scenarios {
  at_plant(() => {
    leave_command(Command { strokes_per_minute: 70 })
    _ = start()
    set_disk_fault(:stalled("pump"))
    expect rate_after(10m) == 70
    set_disk_fault(:ok)
    expect [rate_after(1s), rate_after(5s)] == [60, 50]
  })
}

test "a saved trim is cut to the limit without moving the rate, and then dosed" with scenarios {
  (saved, kept, expected) = each(
    (Billionths(0.05), Billionths(0.05), Rate(25)),
    (Billionths(0.100000001), Billionths(0.1), Rate(30)),
    (Billionths(5000), Billionths(0.1), Rate(30)),
    (Billionths(-5000), Billionths(-0.1), Rate(10)),
  )
  at_plant(() => {
    leave_command(Command { strokes_per_minute: 41, trim_mg_l: saved })
    _ = start(Flags { ..trimmed, trim_limit: "0.1" })
    expect rate_and_trim() == (41, kept)
    expect report(20, 30) == (expected, kept)
  })
}

test "stale readings keep the trim, and it isn't added to the safe rate" with scenarios {
  trim_mg_l = each(Billionths(2), Billionths(-2))
  at_plant(() => {
    leave_command(Command { strokes_per_minute: 55, trim_mg_l })
    _ = start(Flags { trim_limit: "2" })
    expect [rate_after(5s), rate_after(5s), rate_after(5s), rate_after(10m)] == [45, 35, 30, 30]
    expect saved_command().trim_mg_l == trim_mg_l
  })
}

test "a step doses with the trim as it stood, and then learns from the gap" with scenarios {
  at_plant(() => {
    began = Clock.now()
    _ = start(trimmed)
    expect report(20, 28, began - 90m) == (40, 0)
    expect report(20, 28, began - 60m) == (40, 0.01)
    expect report(20, 28, began - 30m) == (41, 0.02)
    expect report(20, 31, began) == (12, 0.015)
  })
}

test "without --trim-limit there's no trim" with scenarios {
  at_plant(() => {
    began = Clock.now()
    process = start(Flags { ..trimmed, trim_limit: none })
    for (residual, age, expected) in [(28, 90m, 40), (28, 60m, 40), (28, 30m, 40), (31, 0m, 10)] {
      expect report(20, Measure(residual), began - age) == (Rate(expected), 0)
      expect not saved_text().contains("trim_mg_l") and limit_warnings(process).is_empty()
    }
  })
}

test "the trim doesn't rise while the cap holds the rate down" with scenarios {
  at_plant(() => {
    began = Clock.now()
    _ = start(Flags { ..trimmed, max_step: "10" })
    expect report(20, 25, began - 90m) == (40, 0)
    expect report(20, 25, began - 84m) == (50, 0)
    expect report(20, 25, began - 78m) == (60, 0)
    expect report(20, 25, began - 72m) == (70, 0.005)
    expect report(20, 25, began - 66m) == (70.5, 0.01)
  })
}

test "while the cap holds the rate up, the trim may rise but doesn't fall" with scenarios {
  at_plant(() => {
    began = Clock.now()
    leave_command(Command { strokes_per_minute: 50, latest_reading: began - 90m })
    _ = start(Flags { ..trimmed, max_step: "10" })
    expect report(20, 29.5, began - 78m) == (40, 0.001)
    expect report(20, 31, began - 72m) == (30, 0.001)
    expect report(20, 31, began - 66m) == (20, 0.001)
    expect report(20, 31, began - 60m) == (10.1, 0)
  })
}

test "the trim doesn't rise at the pump's maximum, or fall at its minimum" with scenarios {
  at_plant(() => {
    began = Clock.now()
    leave_command(Command { strokes_per_minute: 120, latest_reading: began - 90m, trim_mg_l: 1.5 })
    _ = start(trimmed)
    expect report(20, 29, began - 60m) == (120, 1.5)
    expect report(20, 32, began - 30m) == (120, 1.49)
    expect report(20, 50, began) == (5, 1.49)
  })
}

test "nor does it when a reading calls for exactly the pump's limit" with scenarios {
  at_plant(() => {
    began = Clock.now()
    _ = start(trimmed)
    expect report(20, 30, began - 90m) == (20, 0)
    expect report(20, 20, began - 60m) == (120, 0)
    expect report(20, 31.5, began - 30m) == (5, 0)
  })
}

test "an idle reading teaches nothing, but the next one's hours count from it" with scenarios {
  at_plant(() => {
    began = Clock.now()
    _ = start(Flags { ..trimmed, idle_flow: "10" })
    expect report(20, 28, began - 90m) == (40, 0)
    expect report(20, 28, began - 60m, flow: 10) == (6.7, 0)
    expect report(20, 28, began - 30m) == (40, 0.01)
  })
}

test "by default, only no flow at all is idle" with scenarios {
  at_plant(() => {
    began = Clock.now()
    _ = start(trimmed)
    expect report(20, 28, began - 90m) == (40, 0)
    expect report(20, 28, began - 60m, flow: 0) == (5, 0)
    expect report(20, 28, began - 30m, flow: 0.001) == (5, 0.01)
  })
}

test "a skipped reading counts for nothing, and a long silence teaches nothing" with scenarios {
  (ahead, expected) = each((40m, Billionths(0.05)), (41m, Billionths(0.01)))
  at_plant(() => {
    began = Clock.now()
    _ = start(trimmed)
    expect report(20, 28, began - 110m) == (40, 0)
    expect report(20, 28, began - 80m) == (40, 0.01)
    expect report(20, 10, began - 85m) == (40, 0.01)
    drop("altered", samples.file(began - 50m, 20, 11, 60).replace("ppm=11", "ppm=10"))
    wait(5s)
    expect rate_and_trim() == (40, 0.01)
    expect report(20, 28, began + ahead) == (41, expected)
  })
}

test "a reading that's replaced before its step counts for nothing" with scenarios {
  at_plant(() => {
    began = Clock.now()
    process = start(trimmed)
    expect report(20, 28, began - 90m) == (40, 0)
    drop("replaced", samples.file(began - 60m, 20, 25, 60))
    wait(1s)
    expect report(20, 28, began - 30m) == (40, 0.02)
    expect times_logged(process, "reading replaced before its step") == 1
  })
}

test "a --trim-gain of 0 freezes the trim, which is still dosed" with scenarios {
  at_plant(() => {
    began = Clock.now()
    leave_command(Command { strokes_per_minute: 30, latest_reading: began - 90m, trim_mg_l: 0.5 })
    _ = start(Flags { ..trimmed, trim_gain: "0" })
    expect report(20, 28, began - 60m) == (90, 0.5)
    expect report(20, 31, began - 30m) == (60, 0.5)
  })
}

test "a change is rounded to nine decimals, a half away from zero" with scenarios {
  at_plant(() => {
    began = Clock.now()
    _ = start(Flags { ..trimmed, trim_gain: "0.001" })
    expect report(20, 30.001, began - 90m) == (20, 0)
    expect report(20, 30.001, began - 90m + 9s) == (20, -0.000000003)
  })
}

test "the trim stops at its limit, and only the reading that takes it there warns" with scenarios {
  at_plant(() => {
    began = Clock.now()
    process = start(Flags { ..trimmed, trim_limit: "0.015" })
    expect report(20, 28, began - 90m) == (40, 0)
    expect report(20, 28, began - 60m) == (40, 0.01) and limit_warnings(process).is_empty()
    expect times_logged(process, `"rate":"40.0","trim":"0.010000000"}`) == 1
    expect report(20, 28, began - 30m) == (41, 0.015) and limit_warnings(process) == ["0.015000000"]
    expect report(20, 28, began) == (41.5, 0.015) and limit_warnings(process) == ["0.015000000"]
  })
}

test "it warns again at the other limit, or once the trim has left and come back" with scenarios {
  at_plant(() => {
    began = Clock.now()
    process = start(Flags { ..trimmed, trim_limit: "0.005" })
    expect report(20, 28, began - 90m) == (40, 0)
    expect report(20, 28, began - 60m) == (40, 0.005)
    expect report(20, 31, began) == (10.5, -0.005)
    expect report(20, 29, began + 6m) == (29.5, -0.004)
    expect report(20, 31, began + 12m) == (9.6, -0.005)
    expect limit_warnings(process) == ["0.005000000", "-0.005000000", "-0.005000000"]
  })
}

test "a restart carries on from the trim, and a limit of 0 clears it" with scenarios {
  at_plant(() => {
    began = Clock.now()
    var process = start(trimmed)
    for age in [90m, 60m, 30m] { _ = report(20, 28, began - age) }

    stop(process, is_killed: true)
    process = start(trimmed)
    wait(20s)
    expect rate_and_trim() == (41, 0.02)

    stop(process, is_killed: true)
    process = start(Flags { ..trimmed, trim_limit: "0.015" })
    expect rate_and_trim() == (41, 0.015)
    expect report(20, 30, began) == (21.5, 0.015)
    expect limit_warnings(process).is_empty()

    hurried = Flags { ..trimmed, stale_after: "2s", step_every: "100ms" }
    stop(process, is_killed: true)
    process = start(hurried)
    wait(2s)
    expect rate_and_trim() == (30, 0.015)

    stop(process, is_killed: true)
    _ = start(Flags { ..trimmed, trim_limit: "0" })
    expect not saved_text().contains("trim_mg_l")
  })
}

test "a write that fails again and again teaches the trim once" with scenarios {
  is_killed = each(false, true)
  at_plant(() => {
    began = Clock.now()
    process = start(trimmed)
    expect report(20, 28, began - 90m) == (40, 0)
    set_disk_fault(:full)
    expect report(20, 28, began - 60m) == (40, 0)
    wait(1m)
    if is_killed { process.signal(:kill) }
    set_disk_fault(:ok)
    if is_killed { _ = start(trimmed) }
    wait(1m)
    expect rate_and_trim() == (40, 0.01)
  })
}

// The gap is steady, so whichever readings get used, the trim has to grow by 0.001 for every three
// minutes between their dates. A lesson that's lost or repeated would show.
test "whatever fails, each reading that's used teaches the trim once" with scenarios {
  at_plant(() => {
    first = Clock.now() - 30m
    leave_command(Command { strokes_per_minute: 40, latest_reading: first })
    main_host().start_service(trimmed.line())
    wait(1s)

    (_, seen) = tasks.all(
      () => simulate(
        () => for i in 1..=3 {
          drop("{i}", samples.file(first + i * 3m, 20, 28, 60))
          wait(5s)
        }
      ),
      () => List.filled_by(100, _ => {
        wait(1s)
        saved_command()
      }),
    )

    for command in seen {
      latest = command.latest_reading else panic("the latest reading was lost")
      expect command.trim_mg_l == Billionths(0.001) * ((latest - first) / 3m)
    }

    // The faults have moved the steps off their beat, so this one may still be being written.
    _ = report(20, 28, first + 30m)
    wait(100ms)
    expect saved_command().trim_mg_l == 0.01
  })
}

test "--max-dose may be from 0.001 to 1000" with scenarios {
  (max_dose, expected) = each(("0.001", Rate(5)), ("1000", Rate(120)))
  at_plant(() => {
    process = start(Flags { ..unlimited, max_dose })
    expect report(400, 28) == (expected, 0) and process.exit_code() is none
  })
}

test "a dose above the ceiling is cut to it, with a warning" with scenarios {
  at_plant(() => {
    process = start(limited)
    expect report(20, 28) == (40, 0) and times_logged(process, `"level":"warn"`) == 0
    expect report(400, 28) == (80, 0) and dose_warnings(process) == ["4.200000000"]
    expect times_logged(process, `"wanted":"80.0","rate":"80.0"`) == 1
    expect saved_text().count("\":") == 3  // The command has only the rate and the two times.
  })
}

test "without --max-dose there's no ceiling" with scenarios {
  at_plant(() => {
    process = start(unlimited)
    expect [report(20, 28), report(400, 28)] == [(40, 0), (120, 0)]
    expect dose_warnings(process).is_empty()
    expect times_logged(process, `"wanted":"420.0","rate":"120.0"`) == 1
  })
}

test "a dose of exactly the ceiling isn't cut" with scenarios {
  at_plant(() => {
    process = start(limited)
    expect report(80, 30) == (80, 0) and dose_warnings(process).is_empty()
    expect report(80.001, 30) == (80, 0) and dose_warnings(process) == ["0.800010000"]
  })
}

test "the rate for a dose that's cut follows the flow" with scenarios {
  at_plant(() => {
    process = start(limited)
    expect [report(400, 30, flow: 15), report(400, 30, flow: 45)] == [(20, 0), (60, 0)]
    expect dose_warnings(process) == ["4.000000000", "4.000000000"]
    expect report(400, 30, flow: 0) == (5, 0) and dose_warnings(process).size == 3
  })
}

test "the gap counts toward the ceiling, either way" with scenarios {
  at_plant(() => {
    process = start(limited)
    expect report(0, 10) == (80, 0) and dose_warnings(process) == ["2.000000000"]
    expect report(100, 35) == (50, 0) and dose_warnings(process) == ["2.000000000"]
  })
}

test "the trim counts toward the ceiling, either way" with scenarios {
  (trim_mg_l, oxygen, expected, warned) = each(
    (Billionths(0.5), Measure(40), Rate(80), "0.900000000"),
    (Billionths(-0.5), Measure(100), Rate(50), ""),
  )
  at_plant(() => {
    leave_command(Command { strokes_per_minute: 30, trim_mg_l })
    process = start(Flags { ..limited, trim_limit: "2", trim_gain: "0" })
    expect report(oxygen, 30) == (expected, trim_mg_l)
    expect dose_warnings(process).join(" ") == warned
  })
}

test "the ceiling doesn't touch the safe rate" with scenarios {
  at_plant(() => {
    process = start(Flags { ..unlimited, max_dose: "0.1", stale_after: "2s", step_every: "100ms" })
    drop("reading", samples.file(Clock.now(), 20, 30, 60))
    expect [rate_after(1s), rate_after(2s)] == [10, 30]
      and dose_warnings(process) == ["0.200000000"]
  })
}

test "the cap and the pump's minimum outrank the ceiling" with scenarios {
  at_plant(() => {
    _ = start(Flags { max_dose: "0.01" })
    expect List.filled_by(4, _ => report(400, 30)) == [(20, 0), (10, 0), (5, 0), (5, 0)]
  })
}

test "a reading that's skipped or replaced doesn't warn of its dose" with scenarios {
  at_plant(() => {
    process = start(limited)
    drop("replaced", calling_for(400))
    wait(1s)
    expect report(20, 28) == (40, 0)
    drop("older", calling_for(400, 1m))
    drop("altered", calling_for(400).replace("ppb=400", "ppb=401"))
    expect rate_after(5s) == 40 and dose_warnings(process).is_empty()
    expect times_logged(process, "reading replaced before its step") == 1
    expect times_logged(process, "reading skipped") == 2
  })
}

test "a dose that's cut warns once, however many tries its command takes" with scenarios {
  at_plant(() => {
    process = start(Flags { max_step: "200", gain: "0.1", max_dose: "0.8" })
    set_disk_fault(:full)
    expect report(400, 30) == (30, 0) and rate_after(20s) == 30
    set_disk_fault(:ok)
    expect rate_after(20s) == 80 and dose_warnings(process) == ["4.000000000"]
  })
}

// A residual of 24 makes a dose of exactly the ceiling.
test "the trim doesn't rise while the dose is at its ceiling" with scenarios {
  at_plant(() => {
    began = Clock.now()
    _ = start(Flags { ..trimmed, max_dose: "0.8" })
    expect report(20, 10, began - 90m) == (80, 0)
    expect report(20, 10, began - 60m) == (80, 0)
    expect report(20, 24, began - 30m) == (80, 0)
    expect report(20, 24.001, began) == (80, 0.029995)
  })
}

test "a trim that holds the dose at its ceiling may fall, but doesn't rise" with scenarios {
  at_plant(() => {
    began = Clock.now()
    leave_command(Command { strokes_per_minute: 80, latest_reading: began - 90m, trim_mg_l: 1.5 })
    process = start(Flags { ..trimmed, max_dose: "0.8" })
    expect report(20, 29, began - 60m) == (80, 1.5)
    expect report(20, 32, began - 30m) == (80, 1.49)

    // Each dose has the trim as it stood before its step.
    expect dose_warnings(process) == ["1.800000000", "1.500000000"]
  })
}

test "an air leak leaves the trim as it was" with scenarios {
  (trim_mg_l, afterward) =
    each((Billionths(0), Rate(20)), (Billionths(0.5), Rate(70)), (Billionths(-0.5), Rate(5)))
  at_plant(() => {
    leave_command(Command { strokes_per_minute: 30, trim_mg_l })
    _ = start(Flags { ..quick_to_learn, max_dose: "1.5" })
    began = Clock.now()
    _ = report(1000, 34, began - 3m, flow: 15)
    expect report(1000, 34, began, flow: 15) == (37.5, trim_mg_l)
    expect report(20, 30) == (afterward, trim_mg_l)
  })
}

test "a reading teaches unless it's cut both with the trim and without it" with scenarios {
  with_ceiling = Flags { ..quick_to_learn, max_dose: "1.5" }
  (flags, trim_mg_l, oxygen, expected) = each(
    (with_ceiling, Billionths(2), Measure(20), (Rate(37.5), Billionths(1.8))),
    (with_ceiling, Billionths(2), Measure(190), (Rate(37.5), Billionths(1.8))),
    (with_ceiling, Billionths(2), Measure(190.001), (Rate(37.5), Billionths(2))),
    (with_ceiling, Billionths(-0.5), Measure(200), (Rate(27.5), Billionths(-0.7))),
    (with_ceiling, Billionths(-0.5), Measure(240), (Rate(37.5), Billionths(-0.7))),
    (quick_to_learn, Billionths(0), Measure(1000), (Rate(120), Billionths(-0.2))),
  )
  at_plant(() => {
    leave_command(Command { strokes_per_minute: 30, trim_mg_l })
    _ = start(flags)
    began = Clock.now()
    _ = report(oxygen, 34, began - 3m, flow: 15)
    expect report(oxygen, 34, began, flow: 15) == expected
  })
}

test "the next reading's hours count from one that an air leak spoiled" with scenarios {
  at_plant(() => {
    began = Clock.now()
    _ = start(Flags { ..trimmed, max_dose: "0.8" })
    expect report(20, 28, began - 90m) == (40, 0)
    drop("leak", samples.file(began - 60m, 1000, 34, 60))
    expect rate_after(5s) == 80
    expect report(20, 28, began - 30m) == (40, 0.01)
  })
}

// The residual is this many tenths of a ppm below its setpoint.
type TenthsLow = Int where -20 <= it <= 20

type Event =
  | report(ppb: u8, tenths_low: TenthsLow, age_seconds: i8, is_whole: Bool, is_idle: Bool)
  | silence(seconds: u8)
  | restart(is_power_cut: Bool)

type Events = List<Event> where it.size <= 25

table TrimRoom | flag: Str? | billionths: Int {
  off          | none       | 0
  narrow       | "0.01"     | 10_000_000
  wide         | "2"        | 2_000_000_000
}

table Ceiling | flag: Str? | billionths: Int? {
  off         | none       | none
  low         | "0.3"      | 300_000_000
  high        | "1.5"      | 1_500_000_000
}

// The model is written from SPEC.md and README.md, and shares no code with the program. A restart
// changes nothing in it, unless a power cut has lost the last step's time, which costs a step. Its
// rates are in tenths, and its trim and doses are in billionths.
test "it matches a plain model" (events: Events, room: TrimRoom, ceiling: Ceiling) with scenarios {
  at_plant(() => {
    flags = Flags {
      step_every: "1s",
      stale_after: "200s",
      trim_gain: "3",
      idle_flow: "30",
      trim_limit: room.flag,
      max_dose: ceiling.flag,
    }

    var process = launch(flags)
    wait(500ms)

    // Times are whole seconds from here, and each step is half a second after one.
    began = Clock.now()
    var now = 0, expected = 300, learned = 0, latest: Int? = none, stale_at = 200
    var warned: List<Text> = []
    for index, event in events {
      var wanted: Int? = none, change = 0, seconds = 1, is_at_ceiling = false
      match event {
        :report(ppb, tenths_low, age, is_whole, is_idle) => {
          taken = now - Int(age)
          residual = Measure(reading.Thousandths.units(30_000 - 100 * tenths_low))
          flow = if is_idle { 30 } else { 60 }
          file = samples.file(began + taken * 1s, Measure(ppb), residual, Measure(flow))
          drop("{index}", if is_whole { file } else { file.first_bytes(Int(ppb) % file.size) })
          if is_whole and (latest is none or latest is some(used) and taken > used) {
            uncut = max((Int(ppb) + 5 * tenths_low) * 10_000_000 + learned, 0)
            per_liter = min(uncut, ceiling.billionths else uncut)
            if per_liter < uncut { warned.push("{Billionths.units(uncut)}") }
            is_at_ceiling = per_liter == ceiling.billionths
            wanted = (per_liter * flow + 30_000_000) / 60_000_000
            is_suspect = per_liter < uncut and per_liter < (Int(ppb) + 5 * tenths_low) * 10_000_000
            if not (is_idle or is_suspect)
                and latest is some(previous)
                and taken - previous <= 200 {
              size = (tenths_low.abs() * 300_000_000 * (taken - previous) + 1800) / 3600
              change = tenths_low.sign() * size
            }

            latest = taken
            stale_at = now + 200
          }
        }
        :silence(length) => seconds = length
        :restart(is_power_cut) => {
          last_step = read_file("pump/.last-step.json")
          if is_power_cut { scenarios.power_loss() } else { process.signal(:kill) }
          is_remembered = read_file("pump/.last-step.json") == last_step
          expect is_remembered or is_power_cut

          // The new run starts just as a step is due.
          wait(500ms)
          process = launch(flags)
          warned.clear()
          wait(500ms)
          if is_remembered and now >= stale_at { expected += (300 - expected).clamp(-100, 100) }
          now += 1
        }
      }

      for _ in 0..seconds {
        if now >= stale_at { wanted = 300 }
        if wanted is some(goal) {
          expected += (goal.clamp(50, 1200) - expected).clamp(-100, 100)
          may_rise = expected >= goal and expected < 1200 and not is_at_ceiling
          may_fall = expected <= goal and expected > 50
          if change > 0 and may_rise { learned = min(learned + change, room.billionths) }
          if change < 0 and may_fall { learned = max(learned + change, -room.billionths) }
        }

        now += 1
        wait(1s)
        expect rate_and_trim() == (Rate(Tenths.units(expected)), Billionths.units(learned))
      }

      expect dose_warnings(process) == warned
    }
  })
}

test "deleting latest_reading recovers from a clock that was ahead" with scenarios {
  at_plant(() => {
    flags = Flags { ..brisk, max_step: "200", trim_limit: "2" }
    tomorrow = Clock.now() + 24h
    leave_command(Command {
      strokes_per_minute: 30,
      latest_reading: tomorrow,
      received_at: tomorrow,
      trim_mg_l: 0.1,
    })

    process = start(flags)
    expect report(20, 28) == (30, 0.1) and times_logged(process, "no newer") == 1

    stop(process, is_killed: false)
    leave_command(Command { ..saved_command(), latest_reading: none })
    _ = start(flags)
    expect rate_and_trim() == (50, 0.1)
  })
}
