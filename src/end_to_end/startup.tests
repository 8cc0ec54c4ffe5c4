// The options, and what the program checks before it gives its first command.
import io
import server/scenarios { main_host, read_file, wait, write_file }
import ../command_file { Command }
import ../dose { Rate }
import ../samples
import ./plant {
  Flags, at_plant, brisk, drop, launch, leave_command, link, next_change, rate, rate_after, refusal,
  run_to_end, saved_text, start,
}

test "a new pump starts at the safe rate, and a signal leaves it there" with scenarios {
  at_plant(() => {
    process = start()
    expect rate() == 30
    process.signal(each(:term, :int, :hup))
    expect process.wait_for_exit(1s) == 0 and rate() == 30
  })
}

// This leaves --ratio, --gain and --step-every at their defaults.
test "README's example gives its rate, and logs how it got there" with scenarios {
  at_plant(() => {
    process = launch(Flags { ratio: none })
    wait(1s)
    taken_at = Clock.now()
    drop("first", samples.file(taken_at, 12.5, 28, 45))
    expect [rate_after(3.9s), rate_after(200ms)] == [30, 40]

    // Each line begins with its time.
    expect process.stderr().lines().map(line => line.cut(',').1 else line) == [
      `"level":"info","msg":"started","rate":"30.0"}`,
      `"level":"info","msg":"watching for readings","folder":"drop"}`,
      `"level":"info","msg":"reading accepted","file":"first","reading":"` + "{taken_at}\"}",
      `"level":"info","msg":"rate computed","reading":"`
        + "{taken_at}"
        + `","oxygen_ppb":"12.500","residual_ppm":"28.000","flow_m3h":"45.000",`
        + `"wanted":"82.4","rate":"40.0","trim":"0.000000000"}`,
      `"level":"warn","msg":"step capped","from":"30.0","to":"40.0","target":"82.4"}`,
    ]
  })
}

// The reading has 50 ppb of oxygen and a residual of 29.5, in 500 liters a minute.
test "each dosing option moves the rate" with scenarios {
  (flags, expected) = each(
    (Flags { setpoint: "30" }, Rate(37.5)),
    (Flags { setpoint: "32" }, Rate(87.5)),
    (Flags { setpoint: "29" }, Rate(12.5)),
    (Flags { ratio: "14" }, Rate(47.5)),
    (Flags { gain: "2" }, Rate(75)),
    (Flags { gain: "0" }, Rate(25)),
    (Flags { stroke_mg: "25" }, Rate(15)),
  )
  at_plant(() => {
    _ = launch(Flags { ..flags, max_step: "100" })
    drop("reading", samples.file(Clock.now(), 50, 29.5, 30))
    expect rate_after(6s) == expected
  })
}

test "settings that can't work are refused" with scenarios {
  (flags, blamed) = each(
    (Flags { safe_rate: "121" }, "--safe-rate"),
    (Flags { pump: "drop" }, "--pump"),
    (Flags { min_rate: "-1" }, "--min-rate"),
    (Flags { max_step: "0" }, "--max-step"),
    (Flags { stroke_mg: "0" }, "--stroke-mg"),
    (Flags { step_every: "0s" }, "--step-every"),
    (Flags { stale_after: "5s" }, "--stale-after"),
    (Flags { max_dose: "0" }, "--max-dose"),
    (Flags { max_dose: "-1" }, "--max-dose"),
    (Flags { max_dose: "0.0001" }, "--max-dose"),
    (Flags { max_dose: "1000.001" }, "--max-dose"),
    (Flags { trim_limit: "-1" }, "--trim-limit"),
    (Flags { trim_limit: "100.001" }, "--trim-limit"),
    (Flags { trim_limit: "0.0001" }, "--trim-limit"),
    (Flags { trim_gain: "-0.001" }, "--trim-gain"),
    (Flags { trim_gain: "10.001" }, "--trim-gain"),
    (Flags { idle_flow: "-0.001" }, "--idle-flow"),
    (Flags { idle_flow: "1000000.001" }, "--idle-flow"),
  )
  at_plant(() => {
    result = run_to_end(flags)
    expect result.exit_code == 2 and result.stderr.contains(blamed)
    expect read_file("pump/command.json") is none
  })
}

test "it won't start without the pump's folder" with scenarios {
  at_plant(() => {
    result = run_to_end(Flags { pump: "absent" })
    expect result.exit_code == 1 and result.stderr.contains("no such file or folder")
  })
}

test "it won't start if the pump's folder is a link to the drop folder" with scenarios {
  at_plant(() => {
    link("drop", "linked")
    result = run_to_end(Flags { ..brisk, pump: "linked" })
    expect result.exit_code == 2 and result.stderr.contains("must be different folders")
    main_host().run_function(() => {
      expect (io.list_names("drop") catch e { panic("{e}") }) == [".keep"]
    })
  })
}

test "it won't start from a damaged command" with scenarios {
  at_plant(() => {
    write_file("pump/command.json", "\{")
    result = run_to_end()
    expect result.exit_code == 1 and result.stderr.contains("can't tell the pump's rate")
    expect read_file("pump/command.json") == "\{"
  })
}

test "it won't start if one step can't reach the limits" with scenarios {
  at_plant(() => {
    leave_command(Command { strokes_per_minute: 140 })
    expect run_to_end()
      == refusal("the pump is at 140.0, and reaching its limits takes a --max-step of 20.0")
    expect rate() == 140

    _ = launch(Flags { max_step: "20" })
    expect rate_after(1s) == 120
  })
}

test "a rate below a new minimum is raised to it, but only if one step reaches" with scenarios {
  at_plant(() => {
    flags = Flags { ..brisk, min_rate: "20" }
    leave_command(Command { strokes_per_minute: 9.9 })
    left = saved_text()
    expect run_to_end(flags)
      == refusal("the pump is at 9.9, and reaching its limits takes a --max-step of 10.1")
    expect saved_text() == left

    leave_command(Command { strokes_per_minute: 12 })
    _ = launch(flags)
    expect next_change() == 8
  })
}
