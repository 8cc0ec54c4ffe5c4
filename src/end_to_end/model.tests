// The whole program against a plain model, on generated events.
import server/scenarios { read_file, wait }
import ../dose { Billionths, Rate, Tenths }
import ../reading { Measure }
import ../samples
import ./plant { Flags, at_plant, dose_warnings, drop, launch, rate_and_trim, report }

// The residual is this many tenths of a ppm below its setpoint.
type TenthsLow = Int where -20 <= it <= 20

type Event =
  | report(ppb: u8, tenths_low: TenthsLow, age_seconds: i8, is_whole: Bool, is_idle: Bool)
  | silence(seconds: u8)
  | restart(is_power_cut: Bool)

type Events = List<Event> where it.size <= 25

table TrimRoom | flag: Str? | billionths: Int {
  off          | none       | 0
  narrow       | "0.01"     | 10_000_000
  wide         | "2"        | 2_000_000_000
}

table Ceiling | flag: Str? | billionths: Int? {
  off         | none       | none
  low         | "0.3"      | 300_000_000
  high        | "1.5"      | 1_500_000_000
}

// The model is written from SPEC.md and README.md, and shares no code with the program. A restart
// changes nothing in it, unless a power cut has lost the last step's time, which costs a step. Its
// rates are in tenths, and its trim and doses are in billionths.
test "it matches a plain model" (events: Events, room: TrimRoom, ceiling: Ceiling) with scenarios {
  at_plant(() => {
    flags = Flags {
      step_every: "1s",
      stale_after: "200s",
      trim_gain: "3",
      idle_flow: "30",
      trim_limit: room.flag,
      max_dose: ceiling.flag,
    }

    var process = launch(flags)
    wait(500ms)

    // Times are whole seconds from here, and each step is half a second after one.
    began = Clock.now()
    var now = 0, expected = 300, learned = 0, latest: Int? = none, stale_at = 200
    var warned: List<Text> = []
    for index, event in events {
      var wanted: Int? = none, change = 0, seconds = 1, is_at_ceiling = false
      match event {
        :report(ppb, tenths_low, age, is_whole, is_idle) => {
          taken = now - Int(age)
          residual = Measure(reading.Thousandths.units(30_000 - 100 * tenths_low))
          flow = if is_idle { 30 } else { 60 }
          file = samples.file(began + taken * 1s, Measure(ppb), residual, Measure(flow))
          drop("{index}", if is_whole { file } else { file.first_bytes(Int(ppb) % file.size) })
          if is_whole and (latest is none or latest is some(used) and taken > used) {
            uncut = max((Int(ppb) + 5 * tenths_low) * 10_000_000 + learned, 0)
            per_liter = min(uncut, ceiling.billionths else uncut)
            if per_liter < uncut { warned.push("{Billionths.units(uncut)}") }
            is_at_ceiling = per_liter == ceiling.billionths
            wanted = (per_liter * flow + 30_000_000) / 60_000_000
            is_suspect = per_liter < uncut and per_liter < (Int(ppb) + 5 * tenths_low) * 10_000_000
            if not (is_idle or is_suspect)
                and latest is some(previous)
                and taken - previous <= 200 {
              size = (tenths_low.abs() * 300_000_000 * (taken - previous) + 1800) / 3600
              change = tenths_low.sign() * size
            }

            latest = taken
            stale_at = now + 200
          }
        }
        :silence(length) => seconds = length
        :restart(is_power_cut) => {
          last_step = read_file("pump/.last-step.json")
          if is_power_cut { scenarios.power_loss() } else { process.signal(:kill) }
          is_remembered = read_file("pump/.last-step.json") == last_step
          expect is_remembered or is_power_cut

          // The new run starts just as a step is due.
          wait(500ms)
          process = launch(flags)
          warned.clear()
          wait(500ms)
          if is_remembered and now >= stale_at { expected += (300 - expected).clamp(-100, 100) }
          now += 1
        }
      }

      for _ in 0..seconds {
        if now >= stale_at { wanted = 300 }
        if wanted is some(goal) {
          expected += (goal.clamp(50, 1200) - expected).clamp(-100, 100)
          may_rise = expected >= goal and expected < 1200 and not is_at_ceiling
          may_fall = expected <= goal and expected > 50
          if change > 0 and may_rise { learned = min(learned + change, room.billionths) }
          if change < 0 and may_fall { learned = max(learned + change, -room.billionths) }
        }

        now += 1
        wait(1s)
        expect rate_and_trim() == (Rate(Tenths.units(expected)), Billionths.units(learned))
      }

      expect dose_warnings(process) == warned
    }
  })
}
