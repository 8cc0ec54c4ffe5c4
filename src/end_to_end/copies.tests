// Only one copy of the program may command a pump, even if its folder is replaced.
import server/scenarios { HostProcess, wait, write_file }
import ../command_file { Command }
import ./plant {
  Flags, at_plant, calling_for, drop, launch, leave_command, rate, rate_after, refusal, remove_tree,
  run_to_end, saved_text, start, times_logged,
}

// Puts a new folder in place of the pump's, with the same command, as a restore or a move would.
fn replace_pump_folder() {
  command = saved_text()
  remove_tree("pump")
  write_file("pump/command.json", command)
}

test "of two copies that start together, one runs" with scenarios {
  at_plant(() => {
    copies = [launch(), launch()]
    wait(1s)
    expect copies.count(process => process.exit_code() is none) == 1
    expect run_to_end() == refusal("another copy is already commanding this pump")
  })
}

test "deleting the lock file doesn't let a second copy in" with scenarios {
  at_plant(() => {
    _ = start()
    scenarios.remove_file("pump/.lock")
    expect run_to_end() == refusal("another copy is already commanding this pump")
  })
}

test "a copy carries on in the pump's new folder, and locks it" with scenarios {
  keeps_command = each(true, false)
  at_plant(() => {
    _ = start()
    replace_pump_folder()
    if not keeps_command { scenarios.remove_file("pump/command.json") }
    drop("high", calling_for(100))
    expect rate_after(5s) == 40
    expect run_to_end() == refusal("another copy is already commanding this pump")
  })
}

test "a copy stops if another has taken over the pump's new folder" with scenarios {
  at_plant(() => {
    first = start()
    replace_pump_folder()
    second = launch(Flags { readings: "other" })
    for i in 1..=3 {
      write_file("other/{i}", calling_for(100))
      wait(5.1s)
    }

    expect rate() == 60
    drop("low", calling_for(0))
    expect rate_after(10s) == 60
    expect first.exit_code() == 1 and second.exit_code() is none
    expect times_logged(first, "another copy has taken over this pump") == 1
  })
}

test "a copy stops if the pump's new folder has a rate that it didn't write" with scenarios {
  at_plant(() => {
    process = start()
    replace_pump_folder()
    leave_command(Command { strokes_per_minute: 90 })
    drop("low", calling_for(0))
    expect rate_after(10s) == 90 and process.exit_code() == 1
  })
}

type Meddling = replace_folder | delete_lock | start_copy | kill_newest | raise | lower
type Meddlings = List<Meddling> where it.size <= 12

// Each copy has analyzers of its own. The newest copy's call for more, and the oldest's for less,
// so one that steps from a rate that the pump doesn't have would show.
test "however many copies are started, the cap holds" (meddlings: Meddlings) with scenarios {
  at_plant(() => {
    var copies: List<(HostProcess, Text)> = [(start(), "drop")]
    for index, meddling in meddlings {
      before = rate()
      copies.retain(((process, _)) => process.exit_code() is none)
      match meddling {
        :replace_folder => replace_pump_folder()
        :delete_lock => scenarios.remove_file("pump/.lock")
        :start_copy => {
          write_file("drop{index}/.keep", "")
          copies.push((launch(Flags { readings: "drop{index}" }), "drop{index}"))
        }
        :kill_newest => if copies.pop() is some((process, _)) { process.signal(:kill) }
        :raise => if copies.last() is some((_, folder)) {
          write_file("{folder}/{index}", calling_for(100))
        }
        :lower => if copies.first() is some((_, folder)) {
          write_file("{folder}/{index}", calling_for(0))
        }
      }

      expect (rate_after(6s) - before).abs() <= 10
    }
  })
}
