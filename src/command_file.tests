import system { FakeDisk }
import time

with Fs, Disk, FileInfo, FileControl = FakeDisk.new()

test "the file has the form that README.md gives" {
  save(".", Command {
    strokes_per_minute: 40,
    latest_reading: time.parse("2027-01-07T08:00:00Z"),
    received_at: time.parse("2027-01-07T08:00:02Z"),
  })

  expect io.read_text("command.json")
    == `{"strokes_per_minute":40.0,"latest_reading":"2027-01-07T08:00:00.000Z",`
      + `"received_at":"2027-01-07T08:00:02.000Z"}`
}

// If a time lost its microseconds, the reading would look new again after a restart.
test "a command is loaded exactly as it was saved" {
  command = Command {
    strokes_per_minute: 0.1,
    latest_reading: each(none, time.parse("2027-01-07T08:00:00.123456Z")),
  }

  save(".", command)
  expect load(".") == command
}

test "a command that doesn't say when its reading arrived is loaded" {
  io.save("command.json", `{"strokes_per_minute":40.0,"latest_reading":"2027-01-07T08:00:00.000Z"}`)
  expect load(".")
    == Command { strokes_per_minute: 40, latest_reading: time.parse("2027-01-07T08:00:00Z") }
}

test "a missing file is told apart from a damaged one" {
  expect load(".") is none
  io.save("command.json", each("", "\{}", `{"strokes_per_minute":4`, `{"strokes_per_minute":-4}`))
  expect load(".") fails json.Error { .. }
}

test "the trim is a number, which is absent while it's 0" {
  save(".", Command { strokes_per_minute: 0, trim_mg_l: -0.000000003 })
  expect io.read_text("command.json") == `{"strokes_per_minute":0.0,"trim_mg_l":-0.000000003}`
  save(".", Command { strokes_per_minute: 0, trim_mg_l: 0 })
  expect io.read_text("command.json") == `{"strokes_per_minute":0.0}`
}

test "a trim is loaded however it's spelled, but is never rounded or guessed" {
  spelling = each("-0.000000003", "-3e-09", "-0.0000000030")
  io.save("command.json", "\{\"strokes_per_minute\":40,\"trim_mg_l\":{spelling}}")
  expect load(".") == Command { strokes_per_minute: 40, trim_mg_l: -0.000000003 }

  damage = each("0.0000000001", "1e10", "null", "true")
  io.save("command.json", "\{\"strokes_per_minute\":40,\"trim_mg_l\":{damage}}")
  expect load(".") fails json.Error { .. }
}
