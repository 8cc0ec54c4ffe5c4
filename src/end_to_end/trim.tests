// What the trim learns, and when it learns nothing. restarts.tests and failed_writes.tests check
// that it's kept.
import server/scenarios { wait }
import ../command_file { Command }
import ../dose { Billionths, Rate }
import ../reading { Measure }
import ../samples
import ./plant {
  Flags, at_plant, dose_warnings, drop, leave_command, limit_warnings, rate_after, rate_and_trim,
  report, saved_command, saved_text, start, times_logged, trimmed,
}

test "a step doses with the trim as it stood, and then learns from the gap" with scenarios {
  at_plant(() => {
    began = Clock.now()
    _ = start(trimmed)
    expect report(20, 28, began - 90m) == (40, 0)
    expect report(20, 28, began - 60m) == (40, 0.01)
    expect report(20, 28, began - 30m) == (41, 0.02)
    expect report(20, 31, began) == (12, 0.015)
  })
}

test "without --trim-limit there's no trim" with scenarios {
  at_plant(() => {
    began = Clock.now()
    process = start(Flags { ..trimmed, trim_limit: none })
    for (residual, age, expected) in [(28, 90m, 40), (28, 60m, 40), (28, 30m, 40), (31, 0m, 10)] {
      expect report(20, Measure(residual), began - age) == (Rate(expected), 0)
      expect not saved_text().contains("trim_mg_l") and limit_warnings(process).is_empty()
    }
  })
}

test "a --trim-gain of 0 freezes the trim, which is still dosed" with scenarios {
  at_plant(() => {
    began = Clock.now()
    leave_command(Command { strokes_per_minute: 30, latest_reading: began - 90m, trim_mg_l: 0.5 })
    _ = start(Flags { ..trimmed, trim_gain: "0" })
    expect report(20, 28, began - 60m) == (90, 0.5)
    expect report(20, 31, began - 30m) == (60, 0.5)
  })
}

test "a change is rounded to nine decimals, a half away from zero" with scenarios {
  at_plant(() => {
    began = Clock.now()
    _ = start(Flags { ..trimmed, trim_gain: "0.001" })
    expect report(20, 30.001, began - 90m) == (20, 0)
    expect report(20, 30.001, began - 90m + 9s) == (20, -0.000000003)
  })
}

test "stale readings keep the trim, and it isn't added to the safe rate" with scenarios {
  trim_mg_l = each(Billionths(2), Billionths(-2))
  at_plant(() => {
    leave_command(Command { strokes_per_minute: 55, trim_mg_l })
    _ = start(Flags { trim_limit: "2" })
    expect [rate_after(5s), rate_after(5s), rate_after(5s), rate_after(10m)] == [45, 35, 30, 30]
    expect saved_command().trim_mg_l == trim_mg_l
  })
}

test "the trim stops at its limit, and only the reading that takes it there warns" with scenarios {
  at_plant(() => {
    began = Clock.now()
    process = start(Flags { ..trimmed, trim_limit: "0.015" })
    expect report(20, 28, began - 90m) == (40, 0)
    expect report(20, 28, began - 60m) == (40, 0.01) and limit_warnings(process).is_empty()
    expect times_logged(process, `"rate":"40.0","trim":"0.010000000"}`) == 1
    expect report(20, 28, began - 30m) == (41, 0.015) and limit_warnings(process) == ["0.015000000"]
    expect report(20, 28, began) == (41.5, 0.015) and limit_warnings(process) == ["0.015000000"]
  })
}

test "it warns again at the other limit, or once the trim has left and come back" with scenarios {
  at_plant(() => {
    began = Clock.now()
    process = start(Flags { ..trimmed, trim_limit: "0.005" })
    expect report(20, 28, began - 90m) == (40, 0)
    expect report(20, 28, began - 60m) == (40, 0.005)
    expect report(20, 31, began) == (10.5, -0.005)
    expect report(20, 29, began + 6m) == (29.5, -0.004)
    expect report(20, 31, began + 12m) == (9.6, -0.005)
    expect limit_warnings(process) == ["0.005000000", "-0.005000000", "-0.005000000"]
  })
}

test "an idle reading teaches nothing, but the next one's hours count from it" with scenarios {
  at_plant(() => {
    began = Clock.now()
    _ = start(Flags { ..trimmed, idle_flow: "10" })
    expect report(20, 28, began - 90m) == (40, 0)
    expect report(20, 28, began - 60m, flow: 10) == (6.7, 0)
    expect report(20, 28, began - 30m) == (40, 0.01)
  })
}

test "by default, only no flow at all is idle" with scenarios {
  at_plant(() => {
    began = Clock.now()
    _ = start(trimmed)
    expect report(20, 28, began - 90m) == (40, 0)
    expect report(20, 28, began - 60m, flow: 0) == (5, 0)
    expect report(20, 28, began - 30m, flow: 0.001) == (5, 0.01)
  })
}

test "a skipped reading counts for nothing, and a long silence teaches nothing" with scenarios {
  (ahead, expected) = each((40m, Billionths(0.05)), (41m, Billionths(0.01)))
  at_plant(() => {
    began = Clock.now()
    _ = start(trimmed)
    expect report(20, 28, began - 110m) == (40, 0)
    expect report(20, 28, began - 80m) == (40, 0.01)
    expect report(20, 10, began - 85m) == (40, 0.01)
    drop("altered", samples.file(began - 50m, 20, 11, 60).replace("ppm=11", "ppm=10"))
    wait(5s)
    expect rate_and_trim() == (40, 0.01)
    expect report(20, 28, began + ahead) == (41, expected)
  })
}

test "a reading that's replaced before its step counts for nothing" with scenarios {
  at_plant(() => {
    began = Clock.now()
    process = start(trimmed)
    expect report(20, 28, began - 90m) == (40, 0)
    drop("replaced", samples.file(began - 60m, 20, 25, 60))
    wait(1s)
    expect report(20, 28, began - 30m) == (40, 0.02)
    expect times_logged(process, "reading replaced before its step") == 1
  })
}

test "the trim doesn't rise while the cap holds the rate down" with scenarios {
  at_plant(() => {
    began = Clock.now()
    _ = start(Flags { ..trimmed, max_step: "10" })
    expect report(20, 25, began - 90m) == (40, 0)
    expect report(20, 25, began - 84m) == (50, 0)
    expect report(20, 25, began - 78m) == (60, 0)
    expect report(20, 25, began - 72m) == (70, 0.005)
    expect report(20, 25, began - 66m) == (70.5, 0.01)
  })
}

test "while the cap holds the rate up, the trim may rise but doesn't fall" with scenarios {
  at_plant(() => {
    began = Clock.now()
    leave_command(Command { strokes_per_minute: 50, latest_reading: began - 90m })
    _ = start(Flags { ..trimmed, max_step: "10" })
    expect report(20, 29.5, began - 78m) == (40, 0.001)
    expect report(20, 31, began - 72m) == (30, 0.001)
    expect report(20, 31, began - 66m) == (20, 0.001)
    expect report(20, 31, began - 60m) == (10.1, 0)
  })
}

test "the trim doesn't rise at the pump's maximum, or fall at its minimum" with scenarios {
  at_plant(() => {
    began = Clock.now()
    leave_command(Command { strokes_per_minute: 120, latest_reading: began - 90m, trim_mg_l: 1.5 })
    _ = start(trimmed)
    expect report(20, 29, began - 60m) == (120, 1.5)
    expect report(20, 32, began - 30m) == (120, 1.49)
    expect report(20, 50, began) == (5, 1.49)
  })
}

test "nor does it when a reading calls for exactly the pump's limit" with scenarios {
  at_plant(() => {
    began = Clock.now()
    _ = start(trimmed)
    expect report(20, 30, began - 90m) == (20, 0)
    expect report(20, 20, began - 60m) == (120, 0)
    expect report(20, 31.5, began - 30m) == (5, 0)
  })
}

// A residual of 24 makes a dose of exactly the ceiling.
test "the trim doesn't rise while the dose is at its ceiling" with scenarios {
  at_plant(() => {
    began = Clock.now()
    _ = start(Flags { ..trimmed, max_dose: "0.8" })
    expect report(20, 10, began - 90m) == (80, 0)
    expect report(20, 10, began - 60m) == (80, 0)
    expect report(20, 24, began - 30m) == (80, 0)
    expect report(20, 24.001, began) == (80, 0.029995)
  })
}

test "a trim that holds the dose at its ceiling may fall, but doesn't rise" with scenarios {
  at_plant(() => {
    began = Clock.now()
    leave_command(Command { strokes_per_minute: 80, latest_reading: began - 90m, trim_mg_l: 1.5 })
    process = start(Flags { ..trimmed, max_dose: "0.8" })
    expect report(20, 29, began - 60m) == (80, 1.5)
    expect report(20, 32, began - 30m) == (80, 1.49)

    // Each dose has the trim as it stood before its step.
    expect dose_warnings(process) == ["1.800000000", "1.500000000"]
  })
}

// With these, three minutes at a residual of 34 take 0.2 off the trim, if the reading teaches.
const quick_to_learn = Flags { max_step: "200", gain: "0.1", trim_limit: "2", trim_gain: "1" }

test "an air leak leaves the trim as it was" with scenarios {
  (trim_mg_l, afterward) =
    each((Billionths(0), Rate(20)), (Billionths(0.5), Rate(70)), (Billionths(-0.5), Rate(5)))
  at_plant(() => {
    leave_command(Command { strokes_per_minute: 30, trim_mg_l })
    _ = start(Flags { ..quick_to_learn, max_dose: "1.5" })
    began = Clock.now()
    _ = report(1000, 34, began - 3m, flow: 15)
    expect report(1000, 34, began, flow: 15) == (37.5, trim_mg_l)
    expect report(20, 30) == (afterward, trim_mg_l)
  })
}

test "a reading teaches unless it's cut both with the trim and without it" with scenarios {
  with_ceiling = Flags { ..quick_to_learn, max_dose: "1.5" }
  (flags, trim_mg_l, oxygen, expected) = each(
    (with_ceiling, Billionths(2), Measure(20), (Rate(37.5), Billionths(1.8))),
    (with_ceiling, Billionths(2), Measure(190), (Rate(37.5), Billionths(1.8))),
    (with_ceiling, Billionths(2), Measure(190.001), (Rate(37.5), Billionths(2))),
    (with_ceiling, Billionths(-0.5), Measure(200), (Rate(27.5), Billionths(-0.7))),
    (with_ceiling, Billionths(-0.5), Measure(240), (Rate(37.5), Billionths(-0.7))),
    (quick_to_learn, Billionths(0), Measure(1000), (Rate(120), Billionths(-0.2))),
  )
  at_plant(() => {
    leave_command(Command { strokes_per_minute: 30, trim_mg_l })
    _ = start(flags)
    began = Clock.now()
    _ = report(oxygen, 34, began - 3m, flow: 15)
    expect report(oxygen, 34, began, flow: 15) == expected
  })
}

test "the next reading's hours count from one that an air leak spoiled" with scenarios {
  at_plant(() => {
    began = Clock.now()
    _ = start(Flags { ..trimmed, max_dose: "0.8" })
    expect report(20, 28, began - 90m) == (40, 0)
    drop("leak", samples.file(began - 60m, 1000, 34, 60))
    expect rate_after(5s) == 80
    expect report(20, 28, began - 30m) == (40, 0.01)
  })
}
