// These tests run the real main on a simulated machine.
import server/scenarios { read_file, wait }
import ./command_file { Command }
import ./dose { Billionths, Tenths }
import ./samples
import ./end_to_end/plant {
  Flags, at_plant, calling_for, dose_warnings, drop, launch, leave_command, limit_warnings,
  rate_after, rate_and_trim, report, saved_command, saved_text, start, times_logged, trimmed,
}

// With these, a reading at 60 m³/h calls for 100 strokes a minute for each mg/L of its dose.
const unlimited = Flags { max_step: "200", gain: "0.1" }
const limited = Flags { ..unlimited, max_dose: "0.8" }

// With these, three minutes at a residual of 34 take 0.2 off the trim, if the reading teaches.
const quick_to_learn = Flags { max_step: "200", gain: "0.1", trim_limit: "2", trim_gain: "1" }

test "stale readings keep the trim, and it isn't added to the safe rate" with scenarios {
  trim_mg_l = each(Billionths(2), Billionths(-2))
  at_plant(() => {
    leave_command(Command { strokes_per_minute: 55, trim_mg_l })
    _ = start(Flags { trim_limit: "2" })
    expect [rate_after(5s), rate_after(5s), rate_after(5s), rate_after(10m)] == [45, 35, 30, 30]
    expect saved_command().trim_mg_l == trim_mg_l
  })
}

test "a step doses with the trim as it stood, and then learns from the gap" with scenarios {
  at_plant(() => {
    began = Clock.now()
    _ = start(trimmed)
    expect report(20, 28, began - 90m) == (40, 0)
    expect report(20, 28, began - 60m) == (40, 0.01)
    expect report(20, 28, began - 30m) == (41, 0.02)
    expect report(20, 31, began) == (12, 0.015)
  })
}

test "without --trim-limit there's no trim" with scenarios {
  at_plant(() => {
    began = Clock.now()
    process = start(Flags { ..trimmed, trim_limit: none })
    for (residual, age, expected) in [(28, 90m, 40), (28, 60m, 40), (28, 30m, 40), (31, 0m, 10)] {
      expect report(20, Measure(residual), began - age) == (Rate(expected), 0)
      expect not saved_text().contains("trim_mg_l") and limit_warnings(process).is_empty()
    }
  })
}

test "the trim doesn't rise while the cap holds the rate down" with scenarios {
  at_plant(() => {
    began = Clock.now()
    _ = start(Flags { ..trimmed, max_step: "10" })
    expect report(20, 25, began - 90m) == (40, 0)
    expect report(20, 25, began - 84m) == (50, 0)
    expect report(20, 25, began - 78m) == (60, 0)
    expect report(20, 25, began - 72m) == (70, 0.005)
    expect report(20, 25, began - 66m) == (70.5, 0.01)
  })
}

test "while the cap holds the rate up, the trim may rise but doesn't fall" with scenarios {
  at_plant(() => {
    began = Clock.now()
    leave_command(Command { strokes_per_minute: 50, latest_reading: began - 90m })
    _ = start(Flags { ..trimmed, max_step: "10" })
    expect report(20, 29.5, began - 78m) == (40, 0.001)
    expect report(20, 31, began - 72m) == (30, 0.001)
    expect report(20, 31, began - 66m) == (20, 0.001)
    expect report(20, 31, began - 60m) == (10.1, 0)
  })
}

test "the trim doesn't rise at the pump's maximum, or fall at its minimum" with scenarios {
  at_plant(() => {
    began = Clock.now()
    leave_command(Command { strokes_per_minute: 120, latest_reading: began - 90m, trim_mg_l: 1.5 })
    _ = start(trimmed)
    expect report(20, 29, began - 60m) == (120, 1.5)
    expect report(20, 32, began - 30m) == (120, 1.49)
    expect report(20, 50, began) == (5, 1.49)
  })
}

test "nor does it when a reading calls for exactly the pump's limit" with scenarios {
  at_plant(() => {
    began = Clock.now()
    _ = start(trimmed)
    expect report(20, 30, began - 90m) == (20, 0)
    expect report(20, 20, began - 60m) == (120, 0)
    expect report(20, 31.5, began - 30m) == (5, 0)
  })
}

test "an idle reading teaches nothing, but the next one's hours count from it" with scenarios {
  at_plant(() => {
    began = Clock.now()
    _ = start(Flags { ..trimmed, idle_flow: "10" })
    expect report(20, 28, began - 90m) == (40, 0)
    expect report(20, 28, began - 60m, flow: 10) == (6.7, 0)
    expect report(20, 28, began - 30m) == (40, 0.01)
  })
}

test "by default, only no flow at all is idle" with scenarios {
  at_plant(() => {
    began = Clock.now()
    _ = start(trimmed)
    expect report(20, 28, began - 90m) == (40, 0)
    expect report(20, 28, began - 60m, flow: 0) == (5, 0)
    expect report(20, 28, began - 30m, flow: 0.001) == (5, 0.01)
  })
}

test "a skipped reading counts for nothing, and a long silence teaches nothing" with scenarios {
  (ahead, expected) = each((40m, Billionths(0.05)), (41m, Billionths(0.01)))
  at_plant(() => {
    began = Clock.now()
    _ = start(trimmed)
    expect report(20, 28, began - 110m) == (40, 0)
    expect report(20, 28, began - 80m) == (40, 0.01)
    expect report(20, 10, began - 85m) == (40, 0.01)
    drop("altered", samples.file(began - 50m, 20, 11, 60).replace("ppm=11", "ppm=10"))
    wait(5s)
    expect rate_and_trim() == (40, 0.01)
    expect report(20, 28, began + ahead) == (41, expected)
  })
}

test "a reading that's replaced before its step counts for nothing" with scenarios {
  at_plant(() => {
    began = Clock.now()
    process = start(trimmed)
    expect report(20, 28, began - 90m) == (40, 0)
    drop("replaced", samples.file(began - 60m, 20, 25, 60))
    wait(1s)
    expect report(20, 28, began - 30m) == (40, 0.02)
    expect times_logged(process, "reading replaced before its step") == 1
  })
}

test "a --trim-gain of 0 freezes the trim, which is still dosed" with scenarios {
  at_plant(() => {
    began = Clock.now()
    leave_command(Command { strokes_per_minute: 30, latest_reading: began - 90m, trim_mg_l: 0.5 })
    _ = start(Flags { ..trimmed, trim_gain: "0" })
    expect report(20, 28, began - 60m) == (90, 0.5)
    expect report(20, 31, began - 30m) == (60, 0.5)
  })
}

test "a change is rounded to nine decimals, a half away from zero" with scenarios {
  at_plant(() => {
    began = Clock.now()
    _ = start(Flags { ..trimmed, trim_gain: "0.001" })
    expect report(20, 30.001, began - 90m) == (20, 0)
    expect report(20, 30.001, began - 90m + 9s) == (20, -0.000000003)
  })
}

test "the trim stops at its limit, and only the reading that takes it there warns" with scenarios {
  at_plant(() => {
    began = Clock.now()
    process = start(Flags { ..trimmed, trim_limit: "0.015" })
    expect report(20, 28, began - 90m) == (40, 0)
    expect report(20, 28, began - 60m) == (40, 0.01) and limit_warnings(process).is_empty()
    expect times_logged(process, `"rate":"40.0","trim":"0.010000000"}`) == 1
    expect report(20, 28, began - 30m) == (41, 0.015) and limit_warnings(process) == ["0.015000000"]
    expect report(20, 28, began) == (41.5, 0.015) and limit_warnings(process) == ["0.015000000"]
  })
}

test "it warns again at the other limit, or once the trim has left and come back" with scenarios {
  at_plant(() => {
    began = Clock.now()
    process = start(Flags { ..trimmed, trim_limit: "0.005" })
    expect report(20, 28, began - 90m) == (40, 0)
    expect report(20, 28, began - 60m) == (40, 0.005)
    expect report(20, 31, began) == (10.5, -0.005)
    expect report(20, 29, began + 6m) == (29.5, -0.004)
    expect report(20, 31, began + 12m) == (9.6, -0.005)
    expect limit_warnings(process) == ["0.005000000", "-0.005000000", "-0.005000000"]
  })
}

test "--max-dose may be from 0.001 to 1000" with scenarios {
  (max_dose, expected) = each(("0.001", Rate(5)), ("1000", Rate(120)))
  at_plant(() => {
    process = start(Flags { ..unlimited, max_dose })
    expect report(400, 28) == (expected, 0) and process.exit_code() is none
  })
}

test "a dose above the ceiling is cut to it, with a warning" with scenarios {
  at_plant(() => {
    process = start(limited)
    expect report(20, 28) == (40, 0) and times_logged(process, `"level":"warn"`) == 0
    expect report(400, 28) == (80, 0) and dose_warnings(process) == ["4.200000000"]
    expect times_logged(process, `"wanted":"80.0","rate":"80.0"`) == 1
    expect saved_text().count("\":") == 3  // The command has only the rate and the two times.
  })
}

test "without --max-dose there's no ceiling" with scenarios {
  at_plant(() => {
    process = start(unlimited)
    expect [report(20, 28), report(400, 28)] == [(40, 0), (120, 0)]
    expect dose_warnings(process).is_empty()
    expect times_logged(process, `"wanted":"420.0","rate":"120.0"`) == 1
  })
}

test "a dose of exactly the ceiling isn't cut" with scenarios {
  at_plant(() => {
    process = start(limited)
    expect report(80, 30) == (80, 0) and dose_warnings(process).is_empty()
    expect report(80.001, 30) == (80, 0) and dose_warnings(process) == ["0.800010000"]
  })
}

test "the rate for a dose that's cut follows the flow" with scenarios {
  at_plant(() => {
    process = start(limited)
    expect [report(400, 30, flow: 15), report(400, 30, flow: 45)] == [(20, 0), (60, 0)]
    expect dose_warnings(process) == ["4.000000000", "4.000000000"]
    expect report(400, 30, flow: 0) == (5, 0) and dose_warnings(process).size == 3
  })
}

test "the gap counts toward the ceiling, either way" with scenarios {
  at_plant(() => {
    process = start(limited)
    expect report(0, 10) == (80, 0) and dose_warnings(process) == ["2.000000000"]
    expect report(100, 35) == (50, 0) and dose_warnings(process) == ["2.000000000"]
  })
}

test "the trim counts toward the ceiling, either way" with scenarios {
  (trim_mg_l, oxygen, expected, warned) = each(
    (Billionths(0.5), Measure(40), Rate(80), "0.900000000"),
    (Billionths(-0.5), Measure(100), Rate(50), ""),
  )
  at_plant(() => {
    leave_command(Command { strokes_per_minute: 30, trim_mg_l })
    process = start(Flags { ..limited, trim_limit: "2", trim_gain: "0" })
    expect report(oxygen, 30) == (expected, trim_mg_l)
    expect dose_warnings(process).join(" ") == warned
  })
}

test "the ceiling doesn't touch the safe rate" with scenarios {
  at_plant(() => {
    process = start(Flags { ..unlimited, max_dose: "0.1", stale_after: "2s", step_every: "100ms" })
    drop("reading", samples.file(Clock.now(), 20, 30, 60))
    expect [rate_after(1s), rate_after(2s)] == [10, 30]
      and dose_warnings(process) == ["0.200000000"]
  })
}

test "the cap and the pump's minimum outrank the ceiling" with scenarios {
  at_plant(() => {
    _ = start(Flags { max_dose: "0.01" })
    expect List.filled_by(4, _ => report(400, 30)) == [(20, 0), (10, 0), (5, 0), (5, 0)]
  })
}

test "a reading that's skipped or replaced doesn't warn of its dose" with scenarios {
  at_plant(() => {
    process = start(limited)
    drop("replaced", calling_for(400))
    wait(1s)
    expect report(20, 28) == (40, 0)
    drop("older", calling_for(400, 1m))
    drop("altered", calling_for(400).replace("ppb=400", "ppb=401"))
    expect rate_after(5s) == 40 and dose_warnings(process).is_empty()
    expect times_logged(process, "reading replaced before its step") == 1
    expect times_logged(process, "reading skipped") == 2
  })
}

// A residual of 24 makes a dose of exactly the ceiling.
test "the trim doesn't rise while the dose is at its ceiling" with scenarios {
  at_plant(() => {
    began = Clock.now()
    _ = start(Flags { ..trimmed, max_dose: "0.8" })
    expect report(20, 10, began - 90m) == (80, 0)
    expect report(20, 10, began - 60m) == (80, 0)
    expect report(20, 24, began - 30m) == (80, 0)
    expect report(20, 24.001, began) == (80, 0.029995)
  })
}

test "a trim that holds the dose at its ceiling may fall, but doesn't rise" with scenarios {
  at_plant(() => {
    began = Clock.now()
    leave_command(Command { strokes_per_minute: 80, latest_reading: began - 90m, trim_mg_l: 1.5 })
    process = start(Flags { ..trimmed, max_dose: "0.8" })
    expect report(20, 29, began - 60m) == (80, 1.5)
    expect report(20, 32, began - 30m) == (80, 1.49)

    // Each dose has the trim as it stood before its step.
    expect dose_warnings(process) == ["1.800000000", "1.500000000"]
  })
}

test "an air leak leaves the trim as it was" with scenarios {
  (trim_mg_l, afterward) =
    each((Billionths(0), Rate(20)), (Billionths(0.5), Rate(70)), (Billionths(-0.5), Rate(5)))
  at_plant(() => {
    leave_command(Command { strokes_per_minute: 30, trim_mg_l })
    _ = start(Flags { ..quick_to_learn, max_dose: "1.5" })
    began = Clock.now()
    _ = report(1000, 34, began - 3m, flow: 15)
    expect report(1000, 34, began, flow: 15) == (37.5, trim_mg_l)
    expect report(20, 30) == (afterward, trim_mg_l)
  })
}

test "a reading teaches unless it's cut both with the trim and without it" with scenarios {
  with_ceiling = Flags { ..quick_to_learn, max_dose: "1.5" }
  (flags, trim_mg_l, oxygen, expected) = each(
    (with_ceiling, Billionths(2), Measure(20), (Rate(37.5), Billionths(1.8))),
    (with_ceiling, Billionths(2), Measure(190), (Rate(37.5), Billionths(1.8))),
    (with_ceiling, Billionths(2), Measure(190.001), (Rate(37.5), Billionths(2))),
    (with_ceiling, Billionths(-0.5), Measure(200), (Rate(27.5), Billionths(-0.7))),
    (with_ceiling, Billionths(-0.5), Measure(240), (Rate(37.5), Billionths(-0.7))),
    (quick_to_learn, Billionths(0), Measure(1000), (Rate(120), Billionths(-0.2))),
  )
  at_plant(() => {
    leave_command(Command { strokes_per_minute: 30, trim_mg_l })
    _ = start(flags)
    began = Clock.now()
    _ = report(oxygen, 34, began - 3m, flow: 15)
    expect report(oxygen, 34, began, flow: 15) == expected
  })
}

test "the next reading's hours count from one that an air leak spoiled" with scenarios {
  at_plant(() => {
    began = Clock.now()
    _ = start(Flags { ..trimmed, max_dose: "0.8" })
    expect report(20, 28, began - 90m) == (40, 0)
    drop("leak", samples.file(began - 60m, 1000, 34, 60))
    expect rate_after(5s) == 80
    expect report(20, 28, began - 30m) == (40, 0.01)
  })
}

// The residual is this many tenths of a ppm below its setpoint.
type TenthsLow = Int where -20 <= it <= 20

type Event =
  | report(ppb: u8, tenths_low: TenthsLow, age_seconds: i8, is_whole: Bool, is_idle: Bool)
  | silence(seconds: u8)
  | restart(is_power_cut: Bool)

type Events = List<Event> where it.size <= 25

table TrimRoom | flag: Str? | billionths: Int {
  off          | none       | 0
  narrow       | "0.01"     | 10_000_000
  wide         | "2"        | 2_000_000_000
}

table Ceiling | flag: Str? | billionths: Int? {
  off         | none       | none
  low         | "0.3"      | 300_000_000
  high        | "1.5"      | 1_500_000_000
}

// The model is written from SPEC.md and README.md, and shares no code with the program. A restart
// changes nothing in it, unless a power cut has lost the last step's time, which costs a step. Its
// rates are in tenths, and its trim and doses are in billionths.
test "it matches a plain model" (events: Events, room: TrimRoom, ceiling: Ceiling) with scenarios {
  at_plant(() => {
    flags = Flags {
      step_every: "1s",
      stale_after: "200s",
      trim_gain: "3",
      idle_flow: "30",
      trim_limit: room.flag,
      max_dose: ceiling.flag,
    }

    var process = launch(flags)
    wait(500ms)

    // Times are whole seconds from here, and each step is half a second after one.
    began = Clock.now()
    var now = 0, expected = 300, learned = 0, latest: Int? = none, stale_at = 200
    var warned: List<Text> = []
    for index, event in events {
      var wanted: Int? = none, change = 0, seconds = 1, is_at_ceiling = false
      match event {
        :report(ppb, tenths_low, age, is_whole, is_idle) => {
          taken = now - Int(age)
          residual = Measure(reading.Thousandths.units(30_000 - 100 * tenths_low))
          flow = if is_idle { 30 } else { 60 }
          file = samples.file(began + taken * 1s, Measure(ppb), residual, Measure(flow))
          drop("{index}", if is_whole { file } else { file.first_bytes(Int(ppb) % file.size) })
          if is_whole and (latest is none or latest is some(used) and taken > used) {
            uncut = max((Int(ppb) + 5 * tenths_low) * 10_000_000 + learned, 0)
            per_liter = min(uncut, ceiling.billionths else uncut)
            if per_liter < uncut { warned.push("{Billionths.units(uncut)}") }
            is_at_ceiling = per_liter == ceiling.billionths
            wanted = (per_liter * flow + 30_000_000) / 60_000_000
            is_suspect = per_liter < uncut and per_liter < (Int(ppb) + 5 * tenths_low) * 10_000_000
            if not (is_idle or is_suspect)
                and latest is some(previous)
                and taken - previous <= 200 {
              size = (tenths_low.abs() * 300_000_000 * (taken - previous) + 1800) / 3600
              change = tenths_low.sign() * size
            }

            latest = taken
            stale_at = now + 200
          }
        }
        :silence(length) => seconds = length
        :restart(is_power_cut) => {
          last_step = read_file("pump/.last-step.json")
          if is_power_cut { scenarios.power_loss() } else { process.signal(:kill) }
          is_remembered = read_file("pump/.last-step.json") == last_step
          expect is_remembered or is_power_cut

          // The new run starts just as a step is due.
          wait(500ms)
          process = launch(flags)
          warned.clear()
          wait(500ms)
          if is_remembered and now >= stale_at { expected += (300 - expected).clamp(-100, 100) }
          now += 1
        }
      }

      for _ in 0..seconds {
        if now >= stale_at { wanted = 300 }
        if wanted is some(goal) {
          expected += (goal.clamp(50, 1200) - expected).clamp(-100, 100)
          may_rise = expected >= goal and expected < 1200 and not is_at_ceiling
          may_fall = expected <= goal and expected > 50
          if change > 0 and may_rise { learned = min(learned + change, room.billionths) }
          if change < 0 and may_fall { learned = max(learned + change, -room.billionths) }
        }

        now += 1
        wait(1s)
        expect rate_and_trim() == (Rate(Tenths.units(expected)), Billionths.units(learned))
      }

      expect dose_warnings(process) == warned
    }
  })
}
