# Notes

## Open questions about the spec
- **Should a watchdog that was held up withdraw the permit?** It doesn't, and that can hide a
  violation. A step is timed as its checkpoints are read, since a faulty process can't be trusted to
  time itself, so the time can be off by as long as the watchdog was held up. With limits of 100 to
  300 ms, a pause of 150 ms lets steps of 5 ms and of 400 ms pass, and the permit goes on. A pause can
  also get a legal step blamed. The alternatives are a limit in the plan on how late the watchdog
  may wake, or the kernel's times of arrival, which go by the wall clock and so can jump.
- **May a process stay in a legal inner loop forever?** It may, since the spec only limits the time
  between checkpoints. A plan with `retry` to `retry` permits motion for as long as that goes on,
  and is accepted even if no path leads from `retry` back to the start. To bound a loop, name its
  turns: `retry_1`, `retry_2` and so on. The alternative is a longest time for a whole cycle.
- **Who may send a process's checkpoints?** Anyone who can reach the port. So a leftover copy of a
  process can keep the permit going after the real one has died. The alternative is to tie each
  process to the address that it first sends from after a reset.
- **How long does a reset stay good?** Until it's used. A process has no deadline before its first
  checkpoint, so one that's started hours after the reset earns the permit with no operator there.
  The alternative is a longest time for `standby`.
- **Does a start count as a reset?** We assume not. A kill just after a violation loses its record,
  and the next run can't know of that, so every start sends `stop` until an operator resets it.
- **What is a clean cycle?** We take it to run from a process's `start` checkpoint to its next one,
  with both after the reset and every step between them legal.
- **Is a message that names no known process a violation?** We assume so, since it may come from a
  process whose memory is damaged. So stray traffic on the checkpoint port stops the robot.
- **Can the way to the watchdog lose checkpoints?** We assume that it's one machine, or a link that
  doesn't. A lost legal checkpoint usually shows as a violation, but a lost illegal one isn't seen.
  The watchdog's own socket counts what it drops, and any such drop is a violation. The alternative
  is for each process to number its checkpoints.
- **Should it run on a system that doesn't count a socket's drops?** We assume not, since an illegal
  checkpoint could be lost there while the permit went on. `run` refuses to start. Linux counts them.

## Rules that must always hold
1. No permit pulse is sent after a violation until an operator resets the watchdog and every process
   completes a clean cycle. Restarting the watchdog is no way around that.
2. A checkpoint off the legal path never extends a deadline.
3. The first recorded cause is never overwritten, in memory or on disk.
4. Every checkpoint that is out of order or dropped by the watchdog's socket is a violation. As long
   as the watchdog keeps up, so is every one that is early, late or missing, and software that keeps
   to its plan is never stopped.
5. A violation holds the robot at once and stops it after the hold time, whatever the disk, the
   terminal, an operator or a flood of checkpoints is doing.

## Other rules that a user would notice
- After a reset, a process's first checkpoint may be any in its plan, and it's judged from there on.
- A process has no deadline until that first checkpoint, so a dead one keeps the signal at `standby`.
- A violation counts from when it's read, so one pulse can cross with it on the way.
- A pulse that can't be written within `pulse_ms` is given up.
- A violation in `standby` is like any other: it holds, stops, is saved and needs another reset.
- Checkpoints are neither judged nor kept from a violation, or from the start, until the reset.
- At a branch, the slowest step sets the deadline. Missing it is `overdue`, and a checkpoint that
  meets it but exceeds its own step's limit is `too_late`.
- If several rules are found broken at once, the cause is the deadline that was missed first.
- A dropped checkpoint is `lost_checkpoints`. It's noticed after those that were waiting have been
  judged, so one of them may get the blame, even if it's only out of order because of the gap.
- A plan is refused if it has an unknown field, a repeated process or step, a checkpoint that no step
  leaves, or a start that's on no cycle. A name is one word of visible ASCII characters.
- No `permit` is sent while checkpoints are waiting to be read, so a long backlog leaves a gap in
  the pulses. After a violation, at most 200 more are read before the `hold` is sent.
- An operator's command waits 5 s for its answer, and a reset that hasn't been taken up by then
  never is. That goes by the wall clock. After "no answer", `status` tells whether it was taken up.
- A reset is refused while checkpoints are arriving faster than they can be read.
- A record that can't be saved is tried again each second, and the status says why it failed. At a
  shutdown it gets one more try of up to 3 s, and is then printed to standard error, with exit code 1.
- SIGINT, SIGTERM and SIGHUP send `stop` at once, with no hold, and end the run with exit code 0.
  It's 101 if a line of output was left half written. If a hung disk won't let go, the signal itself
  ends the run after 8 s.
- Only one watchdog can use a folder at a time.
