// Steps keep their pace, and readings are found, whatever state the drop folder is in.
import server/scenarios { set_disk_fault, wait, write_file }
import ../command_file { Command }
import ../dose { Rate }
import ./plant {
  Flags, at_plant, brisk, calling_for, drop, launch, leave_command, link, next_change, rate,
  rate_after, remove_tree, rename, stale_command, start, times_logged,
}

test "a drop folder that's missing at the start is watched once it's made" with scenarios {
  at_plant(() => {
    remove_tree("drop")
    leave_command(stale_command(50))
    process = launch(brisk)
    expect [next_change(), next_change()] == [-10, -10] and rate_after(1s) == 30
    expect times_logged(process, "can't watch for readings") == 1
    expect times_logged(process, "watching for readings") == 0

    drop("first", calling_for(38))
    expect rate_after(1s) == 38 and times_logged(process, "watching for readings") == 1
  })
}

test "while the drop folder is gone the rate goes safe, and its return is noticed" with scenarios {
  at_plant(() => {
    process = start()
    drop("first", calling_for(38))
    expect rate_after(5s) == 38

    remove_tree("drop")
    expect rate_after(6m) == 30 and times_logged(process, "can't watch for readings") == 1

    drop("second", calling_for(35))
    expect rate_after(10s) == 35
  })
}

test "a link to the drop folder may be pointed at another" with scenarios {
  at_plant(() => {
    write_file("a/.keep", "")
    link("a", "current")
    process = start(Flags { ..brisk, readings: "current" })
    write_file("a/first", calling_for(35))
    expect rate_after(1s) == 35

    write_file("b/second", calling_for(38))
    link("b", "next")
    rename("next", "current")
    expect rate_after(1s) == 38

    logged = process.stderr()
    write_file("a/third", calling_for(45))
    expect rate_after(1s) == 38 and process.stderr() == logged
  })
}

test "while the drop folder's disk hangs the rate goes safe, and then it recovers" with scenarios {
  at_plant(() => {
    process = start()
    drop("first", calling_for(38))
    expect rate_after(5s) == 38

    set_disk_fault(:stalled("drop"))
    drop("unreachable", "")
    expect rate_after(6m) == 30 and times_logged(process, "can't watch for readings") == 1

    set_disk_fault(:ok)
    drop("second", calling_for(35))
    expect rate_after(10s) == 35
  })
}

test "a file that's slow to answer at the start is still read" with scenarios {
  at_plant(() => {
    drop("slow", calling_for(35))
    set_disk_fault(:stalled("drop/slow"))
    _ = start()
    set_disk_fault(:ok)
    expect rate_after(5s) == 35
  })
}

test "a steady stream of bad files doesn't delay a step" with scenarios {
  at_plant(() => {
    leave_command(Command { strokes_per_minute: 70 })
    _ = start()
    for expected in [60, 50, 40, 30] {
      for i in 0..10 {
        drop("junk{i}", "{expected}")
        wait(500ms)
      }

      expect rate() == Rate(expected)
    }
  })
}

test "steps and new readings don't wait for a long listing to be read" with scenarios {
  at_plant(() => {
    leave_command(Command { strokes_per_minute: 40 })
    for i in 0..300 { drop("old{i}", calling_for(100, 1h)) }
    process = launch(Flags { step_every: "20ms" })
    expect rate_after(100ms) == 30
    drop("new", calling_for(35))
    expect rate_after(100ms) == 35 and times_logged(process, "old readings skipped") == 0
    wait(5s)
    expect times_logged(process, `"count":"300"`) == 1
  })
}

test "a reading that lands while old ones are looked through makes the next step" with scenarios {
  at_plant(() => {
    for i in 0..300 { drop("old{i}", calling_for(100, 24h)) }
    process = launch(Flags { step_every: "100ms" })
    wait(150ms)
    drop("new", calling_for(40))
    expect rate_after(100ms) == 40 and times_logged(process, "old readings skipped") == 0
  })
}

type OldCount = Int where 0 <= it <= 200
type StepCount = Int where 1 <= it <= 3
type Millis = Int where 0 <= it <= 70

// The pump is on its way down to the safe rate, so every step shows, and one that has the reading
// goes up instead.
test "whenever a reading lands, the next step uses it" (
  old_files: OldCount,
  steps: StepCount,
  delay: Millis,
) with scenarios {
  at_plant(() => {
    leave_command(Command { strokes_per_minute: 100 })
    for i in 0..old_files { drop("old{i}", calling_for(100, 24h)) }
    _ = launch(Flags { step_every: "100ms" })
    for _ in 0..steps { expect next_change() == -10 }
    wait(delay * 1ms)
    drop("new", calling_for(120))
    expect next_change() == 10
  })
}

type JunkCount = Int where 0 <= it <= 30
type Trouble = junk(JunkCount) | hang_folder | hang_file(JunkCount) | recover | restart
type Troubles = List<Trouble> where it.size <= 10

test "nothing in the drop folder stops the steps, or the stop" (troubles: Troubles) with scenarios {
  at_plant(() => {
    leave_command(Command { strokes_per_minute: 120 })
    flags = Flags { max_step: "1" }
    var process = launch(flags)
    wait(1s)

    for trouble in troubles {
      before = rate()
      match trouble {
        :junk(count) => for i in 0..=count { drop("{i}", "junk") }
        :hang_folder => set_disk_fault(:stalled("drop"), optional: true)
        :hang_file(i) => {
          drop("{i}", "junk")
          set_disk_fault(:stalled("drop/{i}"), optional: true)
        }
        :recover => set_disk_fault(:ok)
        :restart => {
          process.signal(:term)
          expect process.wait_for_exit(1s) == 0
          process = launch(flags)
        }
      }

      // That's the time between steps, and two seconds for a call that gets no answer.
      expect rate_after(7.5s) < before
    }
  })
}
