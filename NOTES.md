# Notes

## Open questions
- **What do the analyzers and the pump controller speak?** The spec gives no formats or units, so
  README.md defines them. Check them against the real equipment.
- **Is the dose formula the plant's?** It's the oxygen demand plus a share of the residual's gap,
  with no integral term. So blowdown makes the residual settle a little below its setpoint.
- **Which wins if new pump limits are more than one step away from the current rate?** No command
  could keep both rule 1 and rule 2, so the program refuses to start. An operator who wants the jump
  starts it once with a larger cap.
- **Is a reading with an implausible date valid?** Not here, if it's further from this machine's
  clock than the stale timeout. One from next year would lock out every true reading, and one from
  yesterday would dose for water that's long gone.

## Rules that must always hold
1. The pump is never told to run below its minimum or above its maximum.
2. No step changes the rate by more than the cap, even across a restart or a failed write.
3. A reading file that's half-written or fails its checksum never changes the rate.
4. A reading that's no newer than the latest one used never changes the rate, even after a restart.
5. When no valid reading arrives within the stale timeout, the rate moves to the safe rate, a capped
   step at a time. Bad files don't put that off.
6. More oxygen never calls for less sulfite, and a higher residual never calls for more.
7. The pump controller never sees a half-written command.
