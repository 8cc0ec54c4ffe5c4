# Scavenger Dose Follower
This Linux program sets the speed of the pump that feeds sodium sulfite to a steam boiler.

The water that's fed to a boiler still has a little oxygen dissolved in it, which corrodes the
boiler's tubes. Sulfite reacts with that oxygen and removes it. Plants feed slightly more than the
oxygen needs, and the sulfite that's left over in the boiler's water is called the *residual*. A low
residual means that the tubes may be unprotected, while a high one wastes chemical and fouls the
water. So operators choose a residual to aim for, which is the *setpoint*.

Instruments called *analyzers* measure the oxygen, the residual and the flow of feedwater, and drop
each *reading* into a folder as a small file. The program watches that folder, and works out the
*dose*, which is how much sulfite each liter of feedwater needs. The pump delivers a fixed amount
with each stroke, so the dose and the flow give a *rate* in strokes per minute. The program writes
that rate to a *command* file, which the pump's own controller reads.

The rate always stays within the pump's limits, and changes in steps that are no larger than a
*cap*. Damaged and outdated files are skipped. If good readings stop coming, they're said to be
*stale*, and the rate moves to a safe one that the operators have chosen.

## Running it
Run this in a shell, from the top of the project. It builds the program, starts it on two new
folders, plays the part of an analyzer, and shows the command after one step. It needs python3.

    stet build
    plant=$(mktemp -d)
    mkdir "$plant/drop" "$plant/pump"
    tmp/main --readings "$plant/drop" --pump "$plant/pump" --setpoint 30 --stroke-mg 10 \
      --min-rate 5 --max-rate 120 --safe-rate 30 --max-step 10 &
    sleep 1

    printf 'time=%s\noxygen_ppb=12.5\nresidual_ppm=28\nflow_m3h=45\n' "$(date -u +%FT%TZ)" |
      python3 -c 'import sys, zlib; s = sys.stdin.read(); print(f"{s}crc32={zlib.crc32(s.encode()):08x}")' \
      > "$plant/drop/first"
    sleep 6
    cat "$plant/pump/command.json"
    kill $!

The log says that the reading calls for 82.4 strokes a minute, and the command has a rate of 40.0.
Here is why, with `--ratio` at its default of 7.88 and `--gain` at its default of 0.5:

1. The oxygen is 12.5 parts per billion (ppb), or 0.0125 mg/L. Removing it takes 7.88 times as much
   sulfite, which is 0.0985 mg/L.
2. The residual is 28 parts per million (ppm), which is 2 below the setpoint. Each of those adds 0.5
   mg/L, so the dose is 1.0985 mg/L.
3. The flow is 45 m³/h, or 750 liters a minute, so the pump has to deliver 824 mg a minute. At 10 mg
   a stroke, that's 82.4 strokes.
4. With no earlier command, the pump starts at the safe rate of 30. A reading gets one step, and the
   cap is 10, so the rate goes to 40.

### The options
| Option | Default | What it is |
|-|-|-|
| `--readings` | required | The drop folder, where analyzers put their readings |
| `--pump` | required | The folder in which to write the command |
| `--setpoint` | required | The residual to aim for, in ppm |
| `--stroke-mg` | required | The mg of sulfite that one stroke delivers |
| `--min-rate`, `--max-rate` | required | The pump's limits, in strokes per minute |
| `--safe-rate` | required | The rate to move to when readings are stale |
| `--max-step` | required | The cap, which is the largest change of rate in one step |
| `--step-every` | 5s | The time between steps |
| `--stale-after` | 5m | The stale timeout, which is how long the rate holds with no valid reading |
| `--ratio` | 7.88 | The mg of sulfite to feed for each mg of oxygen |
| `--gain` | 0.5 | The extra mg/L to feed for each ppm that the residual is low |
| `--max-dose` | none | The ceiling on the dose, in mg/L |

The trim has three more, which are given below, and `--help` has the ranges. To change an option,
restart the program, which carries on from the same rate.

### In a plant
The program logs each computed rate, capped step and skipped reading to standard error, as lines of
JSON. A log that nobody reads, or whose disk is full, doesn't hold up the pump: after a megabyte,
lines are counted and dropped. The log may be kept in the drop folder, where it's skipped like any
stray file.

It exits with 0 at SIGTERM, SIGINT or SIGHUP, with 1 if it can't start or another copy takes over
the pump, and with 2 for a wrong option. **While it isn't running, the command stays as it was,** so
have a supervisor restart it.

**The pump controller should raise an alarm of its own** in each of these cases:
- The command's `received_at` is older than the stale timeout, or stays absent for that long. That
  means that readings have stopped, the program is down or its disk has hung.
- `received_at` is ahead of the clock. That means that the clock has been put back, and true
  readings may now be skipped as older than the last one used. NOTES.md says how to recover.

The file's own age is a worse guide, since each start rewrites the command, and so a program that
keeps restarting keeps it looking fresh.

## The files
A reading has these five lines, in this order, each ending in LF or CR LF. The time is RFC 3339.
Values are from 0 to 1000000, with up to three decimals. The last line has eight hex digits, the
CRC-32 (zlib's) of every byte before that line.

    time=2027-01-07T08:00:00Z
    oxygen_ppb=12.5
    residual_ppm=28
    flow_m3h=45
    crc32=40f4ef76

Hidden files and subfolders are ignored. The folder has to be on a local disk, since Linux doesn't
report what other machines write to a network share. The program never removes a reading, and it
reads them all when it starts, which takes about 45 seconds for half a million. Steps and new
readings don't wait for that, or for the folder to be listed, however long that takes.

The command is command.json in the `--pump` folder, which has to exist. The two times are how the
program remembers the date of the last reading that it used, and when that arrived. They're absent
until it has used one. The number `trim_mg_l` follows them, unless the trim is 0.

    {"strokes_per_minute":40.0,"latest_reading":"2027-01-07T08:00:00.000Z","received_at":"2027-01-07T08:00:02.000Z"}

**Nobody may edit the command while the program runs.** It's only read at the start, so the next
step would overwrite the edit, and could move the pump by more than the cap.

The program also keeps .last-step.json there, with the time of its last step. The pump controller
can ignore it, and it's safe to delete.

## The rate
A reading calls for the rate that this formula gives. The trim is 0 unless it's turned on.

    gap                = setpoint − residual_ppm
    dose, in mg/L      = ratio × oxygen_ppb / 1000 + gain × gap + trim, or 0 if that's less,
                         and then cut to max-dose if it's above that
    strokes per minute = dose × flow in L/min / stroke-mg, to the nearest tenth

`--max-dose` is the ceiling on the dose, in mg/L: above 0 and at most 1000, with up to three
decimals. Without it there's no ceiling. It limits the harm of a false reading, as when air leaks
into the oxygen analyzer's sample line, at flows too low for `--max-rate` to help. Each step that
uses a reading whose dose was cut warns "dose is limited", with the `dose` before the cut.

The ceiling is on what a reading calls for, which is `wanted` in the log. The pump can still feed
more than that at `--min-rate`, at `--safe-rate`, or while the cap slows its way down.

Every `--step-every` (5 s), the program takes at most one step, of at most `--max-step`:
- If a valid reading has arrived since the last step, it steps toward the rate that the newest one
  calls for, or the pump's nearest limit.
- If none has arrived for `--stale-after` (5 minutes), it steps toward `--safe-rate`.
- Otherwise the rate holds.

A restart keeps to that pace, however short the runs are. If a step fell due while the program was
down, it takes one as soon as it has looked in the drop folder, and doesn't make up the others.

A reading is valid if it's whole, passes its checksum, is newer than the latest one used and any
that's waiting for its step, and is dated within `--stale-after` of this machine's clock. NOTES.md
has the finer rules.

## The trim
A boiler loses sulfite in the water that's drained to keep it clean, which is called blowdown, and
the pump's solution may be weaker than it should be. Either makes the residual settle below its
setpoint. The program can slowly learn the missing dose, which is the *trim*. It's off by default.
To turn it on, add these options, as a starting point:

    --gain 0.1 --trim-limit 2 --idle-flow 1

**Set `--idle-flow` above what the flow meter reads when the boiler is at rest,** and below its
lowest working flow. Otherwise an idle boiler teaches the trim. With the default of 0, twelve hours
at 0.01 m³/h and a residual of 10 are enough to take the trim to its limit of 2.

| Option | Range | Default | What it is |
|-|-|-|-|
| `--trim-limit` | 0 to 100 | 0 | The largest trim either way, in mg/L |
| `--trim-gain` | 0 to 10 | 0.01 | The mg/L learned per hour for each ppm of gap. 0 freezes the trim |
| `--idle-flow` | 0 to 1000000 | 0 | The flow, in m³/h, at or below which nothing is learned |

Each has up to three decimals. The trim starts at 0, and may be negative. A step that uses a reading
works out its rate with the trim as it stood. Then the trim changes by

    trim-gain × gap × the hours between this reading's date and that of the last one used

That's rounded to nine decimals, a half away from zero, and the trim stops at its limit. A reading
still sets the rate, but teaches nothing, if it:
- is the first ever used, or is dated more than `--stale-after` after the last one used;
- has a flow at or below `--idle-flow`;
- has a dose that's cut to `--max-dose`, and would be cut with a trim of 0 too;
- would raise the trim, when the new rate is below what it called for, or is the pump's maximum;
- would raise the trim, when its dose is at or above `--max-dose`;
- would lower the trim, when the new rate is above what it called for, or is the pump's minimum.

The next reading's hours count from it all the same. One that's skipped, or replaced before its
step, counts for nothing. While readings are stale the trim is kept, and isn't added to the safe
rate.

So an air leak that's over the ceiling leaves the trim as it was, while a trim that itself takes the
dose over the ceiling can still fall. **Other false readings still teach:** those whose dose is
within the ceiling, with the trim or without it, and all of them if there's no `--max-dose`.

Each "rate computed" line in the log has the `trim` after its step. A reading that takes the trim to
either limit also warns "trim is at its limit".

A restart carries on from the trim in the command. If that's beyond the limit, the first command
cuts it, without moving the rate. So **starting once with a limit of 0, or without `--trim-limit`,
clears the trim.** Do that before going back to a build that has no trim, which would refuse the
command.

## What's proved
Stet's compiler proves each of these for every input, from the claims in the source.

**The command**
- Every command that's written is within the pump's minimum and maximum.
- A run's first command is within the cap (`--max-step`) of the one that it finds in the file. If
  there's no file, it's the safe rate, whatever the pump was doing.
- Each later command is within the cap of the one that the run wrote before it. After a failed
  write, only that same command is written next, even if the timeout has run out meanwhile.
- From a run's first command on, there are just two reasons for a new one. Once the timeout is over,
  it's a step toward the safe rate. Until then, it's a step toward what an accepted reading calls
  for, and that reading is newer than the last one used. A step goes as far as the cap lets it.
- The command file is only ever replaced whole, by a save that's flushed to disk, and reads back as
  exactly what was saved. A file that can't be read is never taken for a missing one.

**The readings**
- A file's contents count as a reading exactly when they're the five lines above and the checksum
  matches. The reading's time and values are the ones in the bytes that the checksum covers.
- A good file that's cut off at any byte is refused.
- Readings only come from files in the `--readings` folder. One that has been read is accepted
  exactly when it's newer than any that's used or waiting, and is dated within `--stale-after` of
  the clock, ahead or behind.
- Parsing a file, judging its reading and working out a step never crash the program.

**The timeout**
- Only an accepted reading renews the timeout. A restart counts it from the command's `received_at`,
  which is when the last reading used was accepted. If that's ahead of the clock, the timeout is
  over.
- After the timeout, each step gets a whole cap closer to the safe rate, or reaches it.
- Over and over, the program waits for readings, takes one step, and writes any new command. A
  failed write is tried again in place of the next step. Each wait is for `--step-every`, except
  that a run's first, which follows a look in the drop folder, may be shorter. The length of those
  two is only tested.

**The dose**
- The rate that a reading calls for is exactly the formula above, with the options that were given,
  and with a half rounded up.
- At the same flow and trim, more oxygen never calls for a lower rate, nor a higher residual for a
  higher one. The limits and the cap never reverse that.
- No reading calls for a rate that feeds more than `--max-dose` at that reading's flow, or speeds
  the pump up to one, apart from the rounding to a tenth of a stroke. A pump that's already feeding
  more comes down by only one capped step for each reading.
- A step is marked for the "dose is limited" warning exactly when its reading's dose was above
  `--max-dose`, with the dose before the cut. Writing the warning to the log is only tested.

**The trim**
- Every command's trim is within the limit, and all of the above holds whatever the trim is.
- A run starts from the saved trim, cut to the limit, or from 0 if there's no command.
- After that, only a step on an accepted reading changes it, exactly as the rules above say. The
  new trim is saved in the same command as that reading's date, which is later than the last one
  used. So neither a restart nor another try at a write learns from a reading twice.
- It only rises when the residual is low, the dose is under any ceiling, and the new rate is under
  the pump's maximum and isn't held down by the cap. It only falls when the residual is high, and
  the new rate is over the minimum and isn't held up by the cap.
- A reading that's over the ceiling both with the trim and without it never changes the trim.

The proofs stop at Stet's library and the operating system. They take it on trust that the clocks
are right, that a save is atomic and durable, and that the library reads options, numbers, dates and
checksums correctly. They say in what order things happen, but not how long they take, or that
every file gets read. They cover what this program writes, and not what anyone else puts in the
command file, or what the pump does with it.

## What's only tested
Tests check each of these on chosen and generated cases, but no proof covers them.

- Files are noticed and read in time for the next step, even while old ones are looked through, and
  an accepted reading is kept until its step.
- A wait lasts about `--step-every`, even amid bad files, with a file or a drop folder that doesn't
  answer, with a slow listing, or with a log that nobody reads. The program runs until it's
  signaled. So reaching the safe rate *on time* is only tested.
- Restarts neither put off steps nor hurry them, and a reading that's in a small folder at the start
  comes before the safe rate.
- The options have the names and defaults above. The command file has its name, and leaves out a
  trim of 0.
- The log says what happened, and one that's kept in the drop folder stops growing.
- The command file stays whole, and its trim true to its reading, through crashes, power cuts and
  disk faults on a simulated machine.
- Two copies never both command the pump, even if its folder is replaced.
- The trim brings the residual to its setpoint, in a simple model of a boiler with blowdown.
- The whole program matches a plain model, through restarts and power cuts.

The options' ranges, and the saved rate's, are checked when the program starts.

## Working on it
A change has to pass `stet prove --thorough`, and then `stet test --thorough --scripts`.

In src/, main.stet starts the program, and follower.stet is its loop. A file goes from
drop_folder.stet through intake.stet to controller.stet, which decides each step with dose.stet,
trim.stet and pump.stet. skips.stet decides which skipped files warn, and pace.stet keeps the pace
across restarts. The files that end in _spec.stet have the rules that the claims check the code
against.

The tests in src/end_to_end/ run the whole program on a simulated machine, with a file for each
subject and their helpers in plant.tests. The scripts in test/ run the built program with real files
and signals. They share test/rig.py, and need python3, flock and strace. Those in slow/ take
minutes, so run each by hand in an empty folder, with `PROGRAM` set to the built program's path.
