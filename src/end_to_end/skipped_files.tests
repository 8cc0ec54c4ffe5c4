// Which files are skipped, and which of those get a warning.
import server/scenarios { wait }
import ../dose { Rate }
import ../samples
import ./plant {
  Flags, at_plant, brisk, calling_for, chmod, drop, rate_after, rename, start, stop, times_logged,
}

table BadFile | reason: Str {
  empty       | "half-written"
  cut_off     | "half-written"
  altered     | "fails its checksum"
  older       | "no newer"
  repeated    | "no newer"
  next_year   | "further ahead"
  huge        | "can't be read"
}

test "bad files are logged, and neither move the rate nor put off the timeout" with scenarios {
  bad = each(BadFile.all)
  at_plant(() => {
    process = start()
    good = calling_for(38)
    older = calling_for(100, 1s)
    drop("good", good)

    for minute in 1..=4 {
      expect rate_after(1m) == 38
      drop("bad{minute}", match bad {
        :empty => ""
        :cut_off => calling_for(100).trim_end()
        :altered => calling_for(100).replace("flow_m3h=60", "flow_m3h=61")
        :older => older
        :repeated => good
        :next_year => calling_for(100, -9000h)
        :huge => "x".repeat(5000)
      })
    }

    expect [rate_after(55s), rate_after(10s)] == [38, 30]
    expect times_logged(process, bad.reason) == 4 and times_logged(process, "rate computed") == 1

    drop("good again", calling_for(35))
    expect rate_after(5s) == 35 and times_logged(process, "readings have resumed") == 1
  })
}

test "a value may have a sign, an exponent or spare zeros, but no fourth decimal" with scenarios {
  at_plant(() => {
    process = start(brisk)
    for (oxygen, expected) in [("+35", 35), ("3.8e1", 38), ("36.0000", 36), ("37.0001", 36)] {
      body = "time={Clock.now()}\noxygen_ppb={oxygen}\nresidual_ppm=30\nflow_m3h=60\n"
      drop(oxygen, samples.sealed(body))
      expect rate_after(1s) == Rate(expected)
    }

    expect times_logged(process, "reading skipped") == 1
    expect times_logged(process, `"file":"37.0001","reason":"a value isn't a number`) == 1
  })
}

test "a file may have 4,096 bytes, and no more" with scenarios {
  (size, expected) = each((4096, Rate(35)), (4097, Rate(30)))
  at_plant(() => {
    _ = start()
    body = "time={Clock.now()}\noxygen_ppb=35\nresidual_ppm=30\nflow_m3h=60\n"
    zeros = "0".repeat(size - samples.sealed(body).size)
    drop("padded", samples.sealed(body.replace("ppb=", "ppb={zeros}")))
    expect rate_after(5s) == expected
  })
}

test "hidden files and subfolders are ignored" with scenarios {
  at_plant(() => {
    drop("archive/before", calling_for(100))
    process = start()
    drop(".partial", calling_for(100))
    drop("archive/after", calling_for(100))
    expect rate_after(10s) == 30 and times_logged(process, "skipped") == 0
  })
}

test "a file that's only made readable after it lands is used" with scenarios {
  at_plant(() => {
    drop("locked", calling_for(35))
    chmod("drop/locked", 0o200)
    process = start()
    expect rate_after(5s) == 30 and times_logged(process, "can't be read") == 1
    chmod("drop/locked", 0o644)
    expect rate_after(5s) == 35
  })
}

test "other bad files warn each time that they're written" with scenarios {
  at_plant(() => {
    process = start()
    for _ in 0..3 {
      drop("file", "junk")
      wait(1s)
    }

    expect times_logged(process, "half-written") == 3
  })
}

test "a file that's too large warns once, and a reading may then take its name" with scenarios {
  at_plant(() => {
    process = start(Flags { step_every: "100ms" })
    for size in 5000..=5100 {
      drop("file", "x".repeat(size))
      wait(30ms)
    }

    expect times_logged(process, "reading skipped") == 1 and times_logged(process, "too large") == 1
    drop("file", calling_for(40))
    expect rate_after(200ms) == 40
  })
}

test "a file that's too large warns once through renames, and again in a new run" with scenarios {
  at_plant(() => {
    first = start(brisk)
    drop("large", "x".repeat(5000))
    wait(1s)
    expect times_logged(first, "too large") == 1

    rename("drop/large", "drop/renamed")
    wait(1s)
    drop(".another", "x".repeat(5000))
    rename("drop/.another", "drop/renamed")
    wait(1s)
    expect times_logged(first, "reading skipped") == 1

    stop(first, is_killed: true)
    second = start(brisk)
    expect times_logged(second, "too large") == 1 and times_logged(second, "reading skipped") == 1
  })
}

test "a file warns again once it has stopped being too large, or has gone" with scenarios {
  at_plant(() => {
    process = start()
    between = each("small", "removed", "moved out", "moved aside")
    drop("file", "x".repeat(5000))
    wait(1s)
    match between {
      "small" => drop("file", calling_for(40))
      "removed" => scenarios.remove_file("drop/file")
      "moved out" => rename("drop/file", "elsewhere")
      else => rename("drop/file", "drop/aside")
    }

    wait(1s)
    drop("file", "x".repeat(5000))
    wait(1s)
    expect times_logged(process, "too large") == 2 and times_logged(process, "skipped") == 2
  })
}

test "of the files that are gone before they're read, one warns between readings" with scenarios {
  at_plant(() => {
    process = start()
    for round in 1..=2 {
      process.signal(:stop)
      for name in ["a", "b"] {
        drop(name, "")
        scenarios.remove_file("drop/{name}")
      }

      process.signal(:cont)
      wait(1s)
      expect times_logged(process, "no such file") == round
      drop("good", calling_for(40))
      wait(1s)
    }
  })
}

type LogSize = Int where 1 <= it <= 6000

// The ways that another program might keep the log in the drop folder.
type Keeping = one_file | unreadable_file | last_line | file_per_line | rotated(at: LogSize)

// So many that a warning for each would be enough to fill the next.
const old_logs = 50

fn keep_line(keeping: Keeping, number: Int, line: Str, edit current: Text) {
  if keeping is :last_line | :file_per_line { current.clear() }
  if keeping is :rotated(size) and current.size >= size {
    for i in reverse 0..old_logs { rename("drop/log{i}", "drop/log{i + 1}") }
    current.clear()
  }

  current += "{line}\n"
  drop(if keeping is :file_per_line { "log{number}" } else { "log0" }, current)
}

type Delivery = good | junk | huge
type Deliveries = List<Delivery> where it.size <= 5

test "however the log is kept in the drop folder, it comes to rest" (
  keeping: Keeping,
  deliveries: Deliveries,
) with scenarios {
  at_plant(() => {
    drop("log0", "")
    if keeping is :unreadable_file { chmod("drop/log0", 0o200) }
    if keeping is :rotated(_) {
      for i in 1..old_logs { drop("log{i}", "x".repeat(5000)) }
    }

    process = start(Flags { step_every: "100ms" })
    for index, delivery in deliveries {
      drop("{index}", match delivery {
        :good => calling_for(40)
        :junk => "junk"
        :huge => "x".repeat(5000)
      })
    }

    var kept = 0, current: Text = ""
    loop {
      wait(200ms)
      lines = process.stderr().lines().map(line => Text(line))
      if lines.size == kept { break }
      expect lines.size < 500
      for number in kept..lines.size { keep_line(keeping, number, lines[number], edit current) }
      kept = lines.size
    }

    expect process.exit_code() is none
  })
}
