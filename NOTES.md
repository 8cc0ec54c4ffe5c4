# Notes

## Rules that must always hold
1. The pump is never told to run below its minimum or above its maximum, whatever the trim.
2. No step changes the rate by more than the cap, whatever the trim, and even across a restart or a
   failed write.
3. A reading file that's half-written, fails its checksum or is no newer than the latest one used
   never changes the rate, even after a restart.
4. When no valid reading arrives within the stale timeout, the rate moves to the safe rate, a capped
   step at a time, whatever the trim. Bad files, restarts and slow listings don't put that off, and
   restarts don't speed it up.
5. With the same trim, more oxygen never calls for less sulfite, and a higher residual never calls
   for more.
6. No reading calls for a dose above `--max-dose`.
7. The trim stays within its limit, and never winds up: no reading raises it when the pump can't
   give more, or lowers it when the pump can't give less. It can't give more at or above
   `--max-dose`.
8. Only a reading that's used teaches the trim, and only once, whatever the crashes, restarts or
   failed writes. One that's over the ceiling both with the trim and without it never does.
9. The pump controller never sees a half-written command.
10. The program's own log never keeps it logging without end.

## Other rules

### Starting
- `--readings` and `--pump` have to be different folders.
- A damaged command stops the program from starting, since the size of the first step would be
  unknown. A saved trim that needs more than nine decimals, or is beyond about 9 billion, counts as
  damage.
- Deleting the command before a restart loses the trim, and may make the pump jump to the safe rate.
- If new limits are within a step of the current rate, the first command moves to the nearer one.
  If they're further, the program refuses to start. To make the jump, start it once with a larger
  cap.
- If the command has no `received_at`, the stale timeout counts from its `latest_reading`. If it has
  neither, readings are stale from the start.

### A run's first step
- It comes `--step-every` after the last step that made a new command. A first command that moves
  the rate to meet new limits counts as a step, and so does the machine's own start, since a power
  cut may have undone one.
- If the program can't tell when the last step was, it counts from its start, and the runs that
  follow do too. That's so if .last-step.json is missing, damaged, ahead of the clock or for another
  command, as it may be after a power cut or a kill in the middle of a step.
- If .last-step.json can't be written, that warns and the steps go on, but each run then begins with
  a whole wait.
- The first step waits up to half a second for the files in the drop folder to be listed and read.
  So where that's slow, runs of under half a second take no step.

### The pump's folder
- The program locks the `--pump` folder, and the file .lock in it, for as long as it runs. If the
  folder is replaced, it locks the new one before its next write. It exits instead if another copy
  got there first, or if the command there isn't its own, and a restart carries on from that one.
- So putting back an older copy of that folder can make the pump jump to the rate in it.
- A command that's edited or deleted isn't noticed or put right until the next step, which may never
  come.
- A lease on command.json holds the pump at its rate, with no error logged. A signal then takes 5
  seconds to end the program, which doesn't exit with 0.
- A failed write doesn't end the program. It's logged, and tried again at each step.
- A command that couldn't be written keeps the trim that it learned. If its reading is stale by the
  time that it gets through, the rate can go one step away from the safe rate before it turns back.

### Clocks
- A file that's found in the folder counts as arriving when it's read. So a restart can use a
  reading that was refused earlier as dated too far ahead, if the clock has caught up.
- So can any later change to that reading's file, even a `chmod`, with no restart.
- A reading that's dated ahead shuts out true ones, and its rate holds, for up to `--stale-after`.
- An analyzer whose clock is fast, and that reports often enough, shuts out the others for good.
- If the clocks were wrongly set ahead and are put back, true readings are skipped as older, and the
  rate goes to the safe rate. To recover, stop the program and delete `latest_reading` from
  command.json. The trim is kept, and the next reading counts as the first ever used.
- A clock that's set forward between runs can bring one step early.

### The drop folder
- A reading may begin with a byte order mark, and its values may have a plus sign or an exponent.
- Symbolic links, pipes and files of over 4,096 bytes are skipped.
- A file that can't be read within 2 seconds is skipped, and a step can be late by that time.
- A good reading whose one read fails, as under a lease, isn't tried again until its file changes or
  the folder is looked through.
- A missing drop folder doesn't end the program. It's logged, and tried again at each step. One that
  doesn't answer in 2 seconds counts as missing, unless it's being listed. A disk that hangs just as
  the program or the watch starts can still stall the program.
- A look through the whole folder goes from the last name to the first. One also follows a flood of
  more files than Linux will report, and a reading that lands in that flood waits for its turn.
- A flood of changes to old files, as from `chmod -R`, can delay a new reading by a minute for each
  half a million.
- A look holds every name in memory, which takes about 100 MB for each million files.

### The dose and the trim
- With no flow, the rate goes to the pump's minimum, which only stops the pump if it's 0.
- For learning, what a reading calls for is the rate to the nearest tenth, after the dose's ceiling
  and before the pump's limits and the cap.
- A dose that's cut warns even if the cut makes no difference to the rate, as with no flow. It warns
  once, however many tries its command takes to write.
- A saved trim that's cut to the limit at a start doesn't warn that it's at its limit. A reading
  that takes the trim from one limit straight to the other does.
- The command and the log give the trim with all nine decimals.

### Which skipped files are logged
- A half-written file is logged when it's closed, renamed in or found in a look through the folder,
  and not at each write. So one that's delivered by a hard link isn't logged as it lands.
- A reading that's accepted while writes fail, and goes stale before they work again, is never
  logged as skipped.
- A reading that's noticed twice running, with the same name and contents, is logged once, unless it
  came too early the first time and is accepted the second.
- Old readings that are found in a look through the folder get one line between them.
- A pipe, or a file that's too large, warns once for as long as it stays so, even if it's renamed
  within the folder or another such file is renamed over it. A restart, or a new look through the
  folder, warns again.
- A small file that holds one of the program's own "reading skipped" lines gets no warning.
- Of the files that are gone before they can be read, only the first after each accepted reading
  warns.
- The last three serve rule 10. But the program can't recognize a log that's made afresh for each
  line, if it's unreadable or too large.

### The log
- A log whose disk hangs holds the pump at its rate until the write ends.
- "watching for readings" is only logged once the first listing has ended, though readings that land
  meanwhile are used.
- Once a line is dropped, so are the rest until the reader has caught up, and then one line says how
  many. At a signal, the program waits up to a second for the reader.
- After a line fails to be written, it's tried again on a new line. That leaves a blank line before
  it, or the part that got through.
