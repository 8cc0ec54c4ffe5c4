// What happens when the pump's folder can't be written, or the machine fails in the middle.
import tasks
import server/scenarios { main_host, set_disk_fault, wait, write_file }
import ../command_file { Command }
import ../dose { Billionths }
import ../samples
import ./plant {
  Flags, at_plant, calling_for, dose_warnings, drop, leave_command, parse_command, rate_after,
  rate_and_trim, report, saved_command, saved_text, stale_command, start, times_logged, trimmed,
}

test "steps don't pile up while the command can't be written" with scenarios {
  at_plant(() => {
    leave_command(Command { strokes_per_minute: 100 })
    process = start()
    set_disk_fault(:full)
    expect rate_after(30s) == 100 and times_logged(process, "can't write the command") == 6
    set_disk_fault(:ok)
    expect [rate_after(5s), rate_after(5s)] == [90, 80]
  })
}

test "readings that arrive while writes fail make one step, on the newest" with scenarios {
  at_plant(() => {
    _ = start()
    drop("first", calling_for(100))
    set_disk_fault(:error)
    expect rate_after(5s) == 30

    // The analyzers' own writes aren't affected.
    drop("second", calling_for(100))
    expect rate_after(5s) == 30
    drop("third", calling_for(43))
    expect rate_after(5s) == 30

    set_disk_fault(:ok)
    expect [rate_after(5s), rate_after(5s), rate_after(5s)] == [40, 43, 43]
  })
}

test "a command that couldn't be written is still sent once its reading is stale" with scenarios {
  at_plant(() => {
    _ = start()
    drop("high", calling_for(100))
    set_disk_fault(:full)
    expect rate_after(10m) == 30
    set_disk_fault(:ok)
    expect [rate_after(5s), rate_after(5s)] == [40, 30]
  })
}

test "once the pump's disk stops hanging, steps carry on within the cap" with scenarios {
  at_plant(() => {
    leave_command(Command { strokes_per_minute: 70 })
    _ = start()
    set_disk_fault(:stalled("pump"))
    expect rate_after(10m) == 70
    set_disk_fault(:ok)
    expect [rate_after(1s), rate_after(5s)] == [60, 50]
  })
}

test "steps go on if their time can't be saved" with scenarios {
  at_plant(() => {
    leave_command(stale_command(50))
    write_file("pump/.last-step.json/in the way", "")
    process = start()
    expect [rate_after(5s), rate_after(5s), rate_after(1m)] == [40, 30, 30]
    expect times_logged(process, "can't save the step's time") == 3
  })
}

test "a dose that's cut warns once, however many tries its command takes" with scenarios {
  at_plant(() => {
    process = start(Flags { max_step: "200", gain: "0.1", max_dose: "0.8" })
    set_disk_fault(:full)
    expect report(400, 30) == (30, 0) and rate_after(20s) == 30
    set_disk_fault(:ok)
    expect rate_after(20s) == 80 and dose_warnings(process) == ["4.000000000"]
  })
}

test "a write that fails again and again teaches the trim once" with scenarios {
  is_killed = each(false, true)
  at_plant(() => {
    began = Clock.now()
    process = start(trimmed)
    expect report(20, 28, began - 90m) == (40, 0)
    set_disk_fault(:full)
    expect report(20, 28, began - 60m) == (40, 0)
    wait(1m)
    if is_killed { process.signal(:kill) }
    set_disk_fault(:ok)
    if is_killed { _ = start(trimmed) }
    wait(1m)
    expect rate_and_trim() == (40, 0.01)
  })
}

// Returns what was in the command file at each look, without repeats, which are slow to parse.
fn commands_seen(looks: Size, apart: Duration) -> List<Text> {
  var texts = List.filled_by(looks, _ => {
    wait(apart)
    saved_text()
  })

  texts.dedup()
  texts
}

test "whatever fails, the pump sees whole commands, each within a cap of the last" with scenarios {
  at_plant(() => {
    main_host().start_service(Flags {}.line())
    wait(1s)

    // The readings pull both ways, so a step from a rate that the pump doesn't have would show.
    files = [calling_for(100, 3s), calling_for(0, 2s), calling_for(100, 1s)]

    // The pump controller has a task of its own, since time also passes while `simulate` is ending.
    // It looks often while there are faults, so as to see each command. A simulated machine is back
    // from a power cut at once, with its uptime running on, so a step may closely follow one that
    // the cut undid.
    (_, texts) = tasks.all(
      () => simulate(
        () => for i, file in files {
          drop("{i}", file)
          wait(5s)
        }
      ),
      () => commands_seen(looks: 2000, apart: 10ms) + commands_seen(looks: 380, apart: 1s),
    )

    seen = texts.map(text => parse_command(text).strokes_per_minute)
    for i in 1..seen.size { expect (seen[i] - seen[i - 1]).abs() <= 10 }
    expect seen.last() == 30
  })
}

// The gap is steady, so whichever readings get used, the trim has to grow by 0.001 for every three
// minutes between their dates. A lesson that's lost or repeated would show.
test "whatever fails, each reading that's used teaches the trim once" with scenarios {
  at_plant(() => {
    first = Clock.now() - 30m
    leave_command(Command { strokes_per_minute: 40, latest_reading: first })
    main_host().start_service(trimmed.line())
    wait(1s)

    (_, seen) = tasks.all(
      () => simulate(
        () => for i in 1..=3 {
          drop("{i}", samples.file(first + i * 3m, 20, 28, 60))
          wait(5s)
        }
      ),
      () => List.filled_by(100, _ => {
        wait(1s)
        saved_command()
      }),
    )

    for command in seen {
      latest = command.latest_reading else panic("the latest reading was lost")
      expect command.trim_mg_l == Billionths(0.001) * ((latest - first) / 3m)
    }

    // The faults have moved the steps off their beat, so this one may still be being written.
    _ = report(20, 28, first + 30m)
    wait(100ms)
    expect saved_command().trim_mg_l == 0.01
  })
}
