// The ceiling on the dose. trim.tests has what it does to the trim.
import server/scenarios { wait }
import ../command_file { Command }
import ../dose { Billionths, Rate }
import ../reading { Measure }
import ../samples
import ./plant {
  Flags, at_plant, calling_for, dose_warnings, drop, leave_command, rate_after, report, saved_text,
  start, times_logged,
}

// With these, a reading at 60 m³/h calls for 100 strokes a minute for each mg/L of its dose.
const unlimited = Flags { max_step: "200", gain: "0.1" }
const limited = Flags { ..unlimited, max_dose: "0.8" }

test "--max-dose may be from 0.001 to 1000" with scenarios {
  (max_dose, expected) = each(("0.001", Rate(5)), ("1000", Rate(120)))
  at_plant(() => {
    process = start(Flags { ..unlimited, max_dose })
    expect report(400, 28) == (expected, 0) and process.exit_code() is none
  })
}

test "a dose above the ceiling is cut to it, with a warning" with scenarios {
  at_plant(() => {
    process = start(limited)
    expect report(20, 28) == (40, 0) and times_logged(process, `"level":"warn"`) == 0
    expect report(400, 28) == (80, 0) and dose_warnings(process) == ["4.200000000"]
    expect times_logged(process, `"wanted":"80.0","rate":"80.0"`) == 1
    expect saved_text().count("\":") == 3  // The command has only the rate and the two times.
  })
}

test "without --max-dose there's no ceiling" with scenarios {
  at_plant(() => {
    process = start(unlimited)
    expect [report(20, 28), report(400, 28)] == [(40, 0), (120, 0)]
    expect dose_warnings(process).is_empty()
    expect times_logged(process, `"wanted":"420.0","rate":"120.0"`) == 1
  })
}

test "a dose of exactly the ceiling isn't cut" with scenarios {
  at_plant(() => {
    process = start(limited)
    expect report(80, 30) == (80, 0) and dose_warnings(process).is_empty()
    expect report(80.001, 30) == (80, 0) and dose_warnings(process) == ["0.800010000"]
  })
}

test "the rate for a dose that's cut follows the flow" with scenarios {
  at_plant(() => {
    process = start(limited)
    expect [report(400, 30, flow: 15), report(400, 30, flow: 45)] == [(20, 0), (60, 0)]
    expect dose_warnings(process) == ["4.000000000", "4.000000000"]
    expect report(400, 30, flow: 0) == (5, 0) and dose_warnings(process).size == 3
  })
}

test "the gap counts toward the ceiling, either way" with scenarios {
  at_plant(() => {
    process = start(limited)
    expect report(0, 10) == (80, 0) and dose_warnings(process) == ["2.000000000"]
    expect report(100, 35) == (50, 0) and dose_warnings(process) == ["2.000000000"]
  })
}

test "the trim counts toward the ceiling, either way" with scenarios {
  (trim_mg_l, oxygen, expected, warned) = each(
    (Billionths(0.5), Measure(40), Rate(80), "0.900000000"),
    (Billionths(-0.5), Measure(100), Rate(50), ""),
  )
  at_plant(() => {
    leave_command(Command { strokes_per_minute: 30, trim_mg_l })
    process = start(Flags { ..limited, trim_limit: "2", trim_gain: "0" })
    expect report(oxygen, 30) == (expected, trim_mg_l)
    expect dose_warnings(process).join(" ") == warned
  })
}

test "the ceiling doesn't touch the safe rate" with scenarios {
  at_plant(() => {
    process = start(Flags { ..unlimited, max_dose: "0.1", stale_after: "2s", step_every: "100ms" })
    drop("reading", samples.file(Clock.now(), 20, 30, 60))
    expect [rate_after(1s), rate_after(2s)] == [10, 30]
      and dose_warnings(process) == ["0.200000000"]
  })
}

test "the cap and the pump's minimum outrank the ceiling" with scenarios {
  at_plant(() => {
    _ = start(Flags { max_dose: "0.01" })
    expect List.filled_by(4, _ => report(400, 30)) == [(20, 0), (10, 0), (5, 0), (5, 0)]
  })
}

test "a reading that's skipped or replaced doesn't warn of its dose" with scenarios {
  at_plant(() => {
    process = start(limited)
    drop("replaced", calling_for(400))
    wait(1s)
    expect report(20, 28) == (40, 0)
    drop("older", calling_for(400, 1m))
    drop("altered", calling_for(400).replace("ppb=400", "ppb=401"))
    expect rate_after(5s) == 40 and dose_warnings(process).is_empty()
    expect times_logged(process, "reading replaced before its step") == 1
    expect times_logged(process, "reading skipped") == 2
  })
}
