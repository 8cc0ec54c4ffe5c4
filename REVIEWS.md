# Reviews

## 2027-01-07, at e540362
Tried on the built program, with real files and signals:
- 900 random readings against an exact model of README's rate, ceiling and trim, with kills between
  runs, and the ticket's cases 1 to 4. All matched.
- Odd file names, numbers, dates and options, and damaged or extreme commands.
- Folders that are linked, repointed, replaced, missing or inside each other.
- A log that's closed, full, unread on a socket or a terminal, or kept in the drop folder.
- Failed writes, a leased file, quick restarts, 24,000 readings in one run, and a folder of 525,600
  files, also while they were deleted or had their modes changed.

Hung disks, power cuts and setting the clock weren't tried.

Unless a case says otherwise, the options are `--readings drop --pump pump --setpoint 30 --ratio 10
--gain 0.1 --stroke-mg 10 --min-rate 5 --max-rate 120 --safe-rate 30 --max-step 10`. The cases with
readings had a `--max-step` of 200 and shorter steps, where that made no difference.

### Bugs, worst first
**1. With its log in the drop folder, the program logs without end and fills the disk.**
- Input: start it with `2>> drop/follower.log`, and drop a dozen good readings, a step apart, so
  that the log passes 4,096 bytes. Nothing warns against keeping the log there.
- Right answer: the log is skipped like any other stray file, and grows by a few lines a reading.
  Refusing to start would do too. NOTES.md says only that a file of that size is skipped.
- What it did: all was well for ten readings. From the eleventh, with no more input, it wrote
  `"msg":"reading skipped","file":"follower.log","reason":"it can't be read: it's too large"` about
  20,000 times a second, and kept a core busy. That was 28 MB in ten seconds, or about 10 GB an
  hour. A restart with the same log began again at once. Steps went on meanwhile, but a full disk
  would stop new readings, and the command too if it's on that disk. I stopped it before then.

**2. Restarts that come faster than `--step-every` put off the safe rate for as long as they last.**
- Input: a command with a rate of 120, whose two times are an hour old, and an empty drop folder.
  Start the program, send SIGTERM after 4 seconds, and do that eight times.
- Right answer: the rate moves toward 30, as it does in one run, which reached 100 in 11 seconds.
  Rule 5 in NOTES.md says that restarts don't put that off, and gives no exception.
- What it did: after 32 seconds the rate was still 120.0, and no run had logged "readings are
  stale". It takes a restart loop to see this, and README's alarm on `received_at` would go off.

**3. While a large folder is looked through, a new reading misses its step.** This one is small.
- Input: start it on a folder of 525,600 old readings. While it reads them, drop a good reading just
  after a step.
- Right answer: the next step uses it, 5 seconds later. README says that a step uses a reading that
  has arrived since the last one, and that new readings don't wait for the look.
- What it did: the rate changed after 10 seconds, a step late, each time until the look was over.

### For the owner to decide
README.md or NOTES.md allows each of these, but they could hurt. All were seen.
- **An air leak teaches the trim to underdose.** With `--max-dose 1.5 --trim-limit 2`, twelve hours
  of 1000 ppb, with a residual of 34 and a flow of 15, took the trim to −0.48. The next true
  reading, 20 ppb at the setpoint, then called for no sulfite at all. Should a reading whose dose
  was cut teach anything? This belongs with the open question in NOTES.md.
- **The pump can stay over the ceiling until more readings come.** At a rate of 80, with
  `--max-dose 0.8`, a reading at a flow of 15 called for 20. The rate went to 70 and held there,
  which is 2.8 mg/L, since a reading gets only one step.
- **An edited or deleted command isn't put right until the next step, which may never come.** With
  stale readings and the pump at its safe rate, an edit to 999 stood, and a deleted file stayed
  missing. Nothing was logged.
- **A lost or restored command lets the pump jump.** Deleting it before a restart took the rate from
  100 to 30 at once. When the pump's folder was swapped for an older copy, the program exited, and
  left that copy's 100 in place of 50.
- **One reading that's dated ahead shuts out true ones** for up to `--stale-after`, and its rate
  holds meanwhile. One that was refused as too far ahead was used after a restart.
- **A flood of changes delays new readings.** After `chmod -R` on the 525,600 files, a good reading
  waited 62 seconds. Deleting 400,000 of them during the first look logged 265,000 lines.
- **A good reading that's leased for over 2 seconds is dropped.** It wasn't read again when the
  reader that held the lease let go.
- **After failed writes, a stale reading's command is still sent.** The rate went from 30 to 40, and
  then back.

## 2027-01-07, again, at 0306e7b
**No new bug was found.** The code hasn't changed since the review above, so its three bugs stand.

Tried on the built program, with the same options, and with shorter steps and timeouts or a larger
cap where that made no difference:
- Failing and slow disks, made with strace: errors in writing, syncing, renaming, reading, listing,
  locking and starting the watch, and delays in syncing, listing and writing the log.
- 393 rounds of three copies that started together and were killed or signaled while two analyzers
  wrote. Of the 1,225 changes that a reader saw, none was half-written, broke the cap or the limits,
  went back to an older reading, or moved the trim without a new one.
- A command file that's locked, leased or a link, and a log that's shared with a supervisor, has a
  size limit, or is unread while the folders are swapped for links, files and pipes. Also `nohup`,
  and a pause that's longer than the timeout.
- Readings that are written a byte at a time, through a memory map or as an unnamed file, or swapped
  in. Leap seconds, offsets, odd folder names and huge timeouts.
- 1,500 replacements of the drop folder and 60,000 subfolders, with no growth in memory or open
  files. A folder of 3,153,600 files took 400 MB at the start, and delayed the first step by 7 s.

Power cuts weren't tried, and the clock wasn't really set: a command with future times stood in for
that.

### For the owner to decide
These are besides the ones above, worst first. README.md or NOTES.md allows each, and all were seen.
- **After the clock is put back, README's alarm stays silent.** With both of the command's times a
  year ahead, every true reading was skipped and the pump went to its safe rate, as NOTES.md says.
  But `received_at` stayed a year ahead, so it's never "older than the stale timeout". Should the
  alarm also go off when it's in the future?
- **A flow meter that doesn't quite read 0 winds the trim up.** With `--trim-limit 2` and the default
  `--idle-flow`, twelve hours of readings at 0.01 m³/h and a residual of 10 took the trim to 2. The
  next, 20 ppb at the setpoint and a flow of 60, called for 220 strokes in place of 20. README's
  starting point for the trim leaves out `--idle-flow`, which is there to prevent this. (The
  readings were backdated, with `--stale-after 48h`.)
- **A drop folder that takes over a minute to list is never read, and slows every step.** With the
  large folder's listing slowed by strace, none of the good readings dropped in 215 seconds was
  used. Steps toward the safe rate came 65 seconds apart, in place of 5. Nothing removes old
  readings, so a folder on a slow disk can grow into this.
- **An analyzer whose clock is fast shuts out the others for good.** With one 30 seconds ahead, and
  reporting more often than that, its 20 ppb set the rate, and the other's 90 ppb never did.
- **A lease on command.json, or a log whose disk hangs, holds the pump at its rate.** A write lease
  that wasn't given up, as by a file server whose client has gone, kept the rate at 100 for 45
  seconds after the log said "moving to the safe rate". No error was logged, and SIGTERM then took 5
  seconds and didn't exit with 0. A write to the log that hung for 10 seconds held the steps as long.
- **A reading that was refused as too far ahead can come back without a restart.** Once the clock
  had caught up, a `chmod` of its file got it used, and the rate went from 30 to 110.
- **One failed read loses a good reading.** After a single I/O error, it wasn't tried again.
- **Two kinds of unused reading are never logged as skipped.** One is a half-written file that's
  delivered by a hard link. The other is a reading that's accepted while writes fail, and goes stale
  before they work again. The log's last word on it is "reading accepted".
