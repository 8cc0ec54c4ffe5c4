// What a new run carries on from: the readings, the stale timeout, the trim and the pace.
import server/scenarios { move_clock, set_disk_fault, wait, write_file }
import ../command_file { Command }
import ../dose { Billionths, Rate }
import ./plant {
  Flags, at_plant, brisk, calling_for, drop, launch, leave_command, limit_warnings, next_change,
  rate, rate_after, rate_and_trim, report, saved_command, saved_text, stale_command, start, stop,
  times_logged, trimmed,
}

test "a restart uses what landed meanwhile, and nothing twice" with scenarios {
  at_plant(() => {
    drop("yesterday", calling_for(0, 24h))
    drop("first", calling_for(100))
    first = start()
    expect rate_after(5s) == 40
    first.signal(:kill)

    second = start()
    expect rate_after(20s) == 40 and times_logged(second, `"count":"2"`) == 1
    second.signal(:kill)

    drop("second", calling_for(100))
    _ = start()
    expect rate_after(20s) == 50
  })
}

test "a reading that's there at the start comes before the safe rate" with scenarios {
  has_run_before = each(false, true)
  at_plant(() => {
    leave_command(stale_command(80))
    if has_run_before {
      stop(start(), is_killed: false)
      wait(1m)
    }

    for i in 0..20 { drop("old{i}", calling_for(0, 24h)) }
    drop("new", calling_for(110))
    _ = launch()
    expect next_change() == 10
  })
}

test "deleting latest_reading recovers from a clock that was ahead" with scenarios {
  at_plant(() => {
    flags = Flags { ..brisk, max_step: "200", trim_limit: "2" }
    tomorrow = Clock.now() + 24h
    leave_command(Command {
      strokes_per_minute: 30,
      latest_reading: tomorrow,
      received_at: tomorrow,
      trim_mg_l: 0.1,
    })

    process = start(flags)
    expect report(20, 28) == (30, 0.1) and times_logged(process, "no newer") == 1

    stop(process, is_killed: false)
    leave_command(Command { ..saved_command(), latest_reading: none })
    _ = start(flags)
    expect rate_and_trim() == (50, 0.1)
  })
}

test "a restart doesn't halt the move to the safe rate if an analyzer runs fast" with scenarios {
  at_plant(() => {
    leave_command(Command { strokes_per_minute: 70 })
    drop("fast", calling_for(70, -4m))
    process = start()
    expect rate_after(305s) == 50
    process.signal(:kill)
    _ = start()
    expect rate_after(10s) == 30
  })
}

test "restarts don't put off the stale timeout after the clock is set back" with scenarios {
  at_plant(() => {
    drop("good", calling_for(38))
    var process = start()
    expect rate_after(5s) == 38
    move_clock(-24h)
    for _ in 0..3 {
      process.signal(:kill)
      process = start()
      wait(4m)
    }

    expect rate() == 30
  })
}

test "a saved trim is cut to the limit without moving the rate, and then dosed" with scenarios {
  (saved, kept, expected) = each(
    (Billionths(0.05), Billionths(0.05), Rate(25)),
    (Billionths(0.100000001), Billionths(0.1), Rate(30)),
    (Billionths(5000), Billionths(0.1), Rate(30)),
    (Billionths(-5000), Billionths(-0.1), Rate(10)),
  )
  at_plant(() => {
    leave_command(Command { strokes_per_minute: 41, trim_mg_l: saved })
    _ = start(Flags { ..trimmed, trim_limit: "0.1" })
    expect rate_and_trim() == (41, kept)
    expect report(20, 30) == (expected, kept)
  })
}

test "a restart carries on from the trim, and a limit of 0 clears it" with scenarios {
  at_plant(() => {
    began = Clock.now()
    var process = start(trimmed)
    for age in [90m, 60m, 30m] { _ = report(20, 28, began - age) }

    stop(process, is_killed: true)
    process = start(trimmed)
    wait(20s)
    expect rate_and_trim() == (41, 0.02)

    stop(process, is_killed: true)
    process = start(Flags { ..trimmed, trim_limit: "0.015" })
    expect rate_and_trim() == (41, 0.015)
    expect report(20, 30, began) == (21.5, 0.015)
    expect limit_warnings(process).is_empty()

    hurried = Flags { ..trimmed, stale_after: "2s", step_every: "100ms" }
    stop(process, is_killed: true)
    process = start(hurried)
    wait(2s)
    expect rate_and_trim() == (30, 0.015)

    stop(process, is_killed: true)
    _ = start(Flags { ..trimmed, trim_limit: "0" })
    expect not saved_text().contains("trim_mg_l")
  })
}

test "quick restarts don't put off the move to the safe rate, or speed it up" with scenarios {
  (runs, seconds, is_killed) = each((8, 4, false), (32, 1, true))
  at_plant(() => {
    leave_command(stale_command(120))
    var before = rate(), changed_at = Clock.now()
    for _ in 0..runs {
      process = launch()
      for _ in 0..seconds * 10 {
        if rate_after(100ms) != before {
          expect before - rate() == 10 and Clock.now() - changed_at >= 4.9s
          before = rate()
          changed_at = Clock.now()
        }
      }

      stop(process, is_killed)
    }

    expect rate() == 60
  })
}

test "good readings are used in runs that are shorter than a step" with scenarios {
  at_plant(() => {
    for i in 0..5 {
      drop("{i}", calling_for(90))
      process = launch()
      wait(4s)
      stop(process, is_killed: false)
    }

    expect rate() == 60
  })
}

test "a file that hangs doesn't use up every short run" with scenarios {
  at_plant(() => {
    leave_command(stale_command(80))
    drop("hung", "junk")
    set_disk_fault(:stalled("drop/hung"))
    for _ in 0..12 { stop(start(), is_killed: true) }
    expect rate() == 60
  })
}

// Runs until the pump has stepped from 80 to 70, and a second more.
fn stop_after_a_step() {
  leave_command(stale_command(80))
  process = start()
  expect rate_after(5s) == 70
  stop(process, is_killed: true)
}

test "after a long stop, one step is taken at once and no more are made up" with scenarios {
  at_plant(() => {
    stop_after_a_step()
    wait(1h)
    _ = launch()
    expect [rate_after(100ms), rate_after(4.8s), rate_after(200ms)] == [60, 60, 50]
  })
}

type Doubt = no_time | damaged_time | other_command | clock_set_back | new_limits

test "if the last step may have been just now, a run begins with a whole wait" with scenarios {
  doubt = each(Doubt.all)
  at_plant(() => {
    stop_after_a_step()
    wait(1m)
    var flags = Flags {}
    match doubt {
      :no_time => scenarios.remove_file("pump/.last-step.json")
      :damaged_time => write_file("pump/.last-step.json", "\{")
      :other_command => leave_command(Command { strokes_per_minute: 70 })
      :clock_set_back => move_clock(-24h)
      :new_limits => flags = Flags { max_rate: "65" }
    }

    // But the next run doesn't begin it again.
    process = start(flags)
    before = rate()
    stop(process, is_killed: true)
    _ = start(flags)
    expect [rate_after(2.9s), rate_after(200ms)] == [before, before - 10]
  })
}

// The pump may have seen a step that a power cut then undid, along with its time.
test "no step comes sooner than a whole wait after the machine starts" with scenarios {
  at_plant(() => {
    leave_command(Command { strokes_per_minute: 80 })
    write_file(
      "pump/.last-step.json",
      "\{\"command\":{saved_text()},\"at\":\"{Clock.now() - 1h}\"}",
    )
    wait(2s)
    _ = launch()
    expect [rate_after(2.9s), rate_after(200ms)] == [80, 70]
  })
}

type Hundredths = Int where 0 <= it <= 250
data Run { up: Hundredths, is_killed: Bool, down: Hundredths }
type Runs = List<Run> where it.size <= 8

// The pump is on its way down to the safe rate, so every step shows.
test "however it's restarted, no step is early or late" (runs: Runs) with scenarios {
  at_plant(() => {
    leave_command(stale_command(120))
    flags = Flags { max_step: "1", step_every: "1s" }
    var before = rate(), changed_at = Clock.now(), waits_from: Moment? = none
    for run in runs {
      process = launch(flags)
      started = Clock.now()
      waits_from = waits_from else started
      for tick in 0..=run.up + run.down {
        if tick == run.up { stop(process, run.is_killed) }
        if rate_after(10ms) != before {
          expect before - rate() == 1 and Clock.now() - changed_at >= 990ms
          before = rate()
          changed_at = Clock.now()
          waits_from = changed_at
        }

        if waits_from is some(since) {
          if tick < run.up { expect Clock.now() < max(since + 1s, started) + 100ms }

          // A run that ends just as a wait begins may not have saved that time.
          if tick == run.up and Clock.now() - since < 100ms { waits_from = none }
        }
      }
    }
  })
}
