// How readings and the stale timeout move the rate, within one run.
import sim
import tasks
import server/scenarios { move_clock, wait }
import ../command_file { Command }
import ../dose { Rate }
import ../reading { Measure }
import ./plant {
  Flags, at_plant, calling_for, drop, leave_command, rate, rate_after, start, times_logged,
}

test "readings move the rate, within the cap and the limits" with scenarios {
  at_plant(() => {
    process = start()
    for (wanted, expected) in [(33, 33), (500, 43), (0, 33), (0, 23), (0, 13), (0, 5), (0, 5)] {
      drop("latest", calling_for(Measure(wanted)))
      expect rate_after(5s) == Rate(expected)
    }

    expect times_logged(process, "rate computed") == 7
    expect times_logged(process, "step capped") == 4
    expect times_logged(process, "reading skipped") == 0
  })
}

test "analyzers that all report at once cause one step, on the newest reading" with scenarios {
  at_plant(() => {
    process = start()
    files = [calling_for(100, 3s), calling_for(27, 1s), calling_for(100, 2s)]

    // Longer delays could spread the burst over two steps, and each would rightly use a reading.
    sim.set_max_delay(100ms)
    simulate(only: [], () => { _ = tasks.map_index(3, i => drop("{i}", files[i])) })
    expect rate_after(1m) == 27 and times_logged(process, "rate computed") == 1
  })
}

test "of two readings with the same date, the first is used" with scenarios {
  at_plant(() => {
    process = start(Flags { gain: "0.1", step_every: "2s" })
    (first, second) = (calling_for(35), calling_for(38))
    drop("first", first)
    expect rate_after(100ms) == 30 and times_logged(process, "reading accepted") == 1
    drop("second", second)
    expect rate_after(1s) == 35 and times_logged(process, "no newer") == 1
  })
}

test "a reading that came too early is used if it's delivered again in time" with scenarios {
  at_plant(() => {
    process = start()
    early = calling_for(35, -6m)
    for _ in 0..2 {
      drop("early", early)
      expect rate_after(10s) == 30 and times_logged(process, "reading skipped") == 1
    }

    wait(1m)
    drop("early", early)
    expect rate_after(5s) == 35
  })
}

test "with no readings, the rate moves to the safe rate a step at a time" with scenarios {
  at_plant(() => {
    leave_command(Command { strokes_per_minute: 55 })
    process = start()
    expect [rate(), rate_after(5s), rate_after(5s), rate_after(5s)] == [55, 45, 35, 30]
    expect rate_after(10m) == 30
    expect times_logged(process, "readings are stale") == 1
    expect times_logged(process, "moving to the safe rate") == 3
    expect times_logged(process, "step capped") == 2
  })
}

test "setting the clock back doesn't put off the stale timeout" with scenarios {
  at_plant(() => {
    _ = start()
    drop("good", calling_for(38))
    expect rate_after(5s) == 38
    move_clock(-24h)
    expect [rate_after(290s), rate_after(10s)] == [38, 30]
  })
}
