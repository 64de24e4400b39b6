# Notes

## Rules that must always hold
1. No permit pulse is sent after a violation until an operator resets the watchdog and every process
   completes a clean cycle. Restarting the watchdog is no way around that, and nor is a reset whose
   command ended before it was taken up, even by a kill.
2. A checkpoint off the legal path never extends a deadline, and no checkpoint at all moves an open
   span's deadline.
3. The first recorded cause is never overwritten, in memory or on disk.
4. Every checkpoint that reaches the watchdog's socket, and is out of order or dropped there, is a
   violation, whatever marks came before it. As long as the watchdog keeps up, so is every one that is
   early, late or missing, and software that keeps to its plan is never stopped. README.md's limits
   on a shared port, and on a reset in the middle of a span, are the exceptions.
5. No permit rests on a checkpoint that was timed more than `max_lag_ms` after it reached the
   watchdog. That's how far off a step's or a span's time may be in rule 4.
6. No permit is given while a span is open past its `max_ms`, or rests on a span that closed too early
   or on a turn too many. With `max_standby_ms`, none is first earned later than that after the reset.
7. After a violation, a listening robot gets `hold` at once and `stop` after the hold time, whatever
   pulses it missed, and whatever the disk, the terminal, an operator or a flood of checkpoints is doing.
8. If `check` gives no warning, no process can keep the permit forever without returning to its start.
9. No accepted `history` stops healthy software or loses a record, given the room that README.md names
   under Limits.

## Other rules that a user would notice

### Checking a plan
- A plan is refused for its first mistake. The file's form comes first, such as an unknown field. Then
  each process is checked in the order below, and where several steps, spans or marks have a mistake,
  the first written is named. Too long a `history` comes last.
  1. An earlier process has its name.
  2. A step is listed twice.
  3. A step leads to a checkpoint that no step leaves.
  4. The start is on no cycle.
  5. A step's `from` has no path to the start.
  6. A span has a mistake. In order, these are a checkpoint that the process lacks (as it does any
     mark), an earlier span's `from` and `to`, no path of one step or more that avoids arriving in
     `unless`, and a `max_ms` below the least sum of `min_ms` on such a path.
  7. A mark is named by a step, or else repeats an earlier mark.
  8. A step has `max_turns`, and leaves or reaches the start.
- The limit on `history` covers its default, so a plan of over 40,000 processes has to set a shorter one.
- `check` warns of a loop that can be reached from the start, avoids it, and has no step with
  `max_turns`. It names the first `from` written that's on one. Only a span from start to start with
  nothing in `unless` silences that, even if another span bounds the loop. `run` gives no warning.
- A name is one word of visible ASCII characters.

### Judging checkpoints
- Checkpoints and marks are only judged and kept from a reset until a violation.
- A reset forgets open spans and counts of turns. A process's first checkpoint after it may be any in
  its plan. It's no turn and closes nothing, but may open spans.
- A process has no deadline of its own until that first checkpoint, so a dead one keeps the signal at
  `standby` until `max_standby_ms` runs out, or forever if the plan has none.
- A clean cycle runs from a process's `start` checkpoint to its next one, with both after the reset
  and every step between them legal.
- Every rule applies in `standby` too. A violation there holds, stops, is saved and needs another reset.
- `max_standby_ms` is inclusive, counts from each accepted reset, and ends once the permit is earned.
- A span whose `from` is in its own `unless` is dropped there and opened afresh, so it times the way
  from the latest `from`. One whose `to` is in its `unless` has no path, and is refused.
- A checkpoint in `unless` that comes after the span's deadline is too late to drop it.
- A mark is no sign of life. It starts no deadline, and one that comes after a deadline finds it missed.
- A name that's only another process's mark is kept in the history as a checkpoint.
- The watchdog can't tell who sent a message. So stray traffic on the port stops the robot, and a
  leftover copy of a process can keep the permit going after the real one has died.
- A checkpoint that's lost on the way to the watchdog usually shows as a violation if it was legal.

### Which rule gets the blame
- `held_up` comes ahead of anything else that's found after the hold-up, and the checkpoints that
  waited are neither judged nor kept.
- If several other rules are found broken at once, the cause is the deadline that was missed first.
  In a tie, the steps' deadlines of all processes come first, then spans in the plan's order, and
  then `max_standby_ms`.
- A checkpoint is blamed on its path and its step's times first, then on its turns, and then on the
  first span written. One that breaks any rule closes, drops and opens nothing, and completes no cycle.
- A dropped checkpoint or mark is `lost_checkpoints`. It's noticed after those that were waiting have
  been judged, so one of them may get the blame, even if it's only out of order because of the gap.

### Pulses and keeping up
- A violation and its hold count from when it's noticed, so one pulse can cross with it on the way, or
  go out at the end of a hold-up.
- No `permit` is sent while checkpoints are waiting to be read, so a long backlog leaves a gap in
  the pulses. After a violation, at most 200 more are read before the `hold` is sent.
- A pulse that can't be written within `pulse_ms` is given up. That wait counts toward `max_lag_ms`.
- A hold-up counts from when the socket was last found empty. An idle watchdog looks four times in
  each `max_lag_ms`, so a hold-up of under half the limit is no violation in itself.
- A hold-up while a reset is being taken up counts too, since checkpoints may have arrived in it.
- `max_lag_ms` can't be kept to if it's shorter than the machine takes to wake, some tenths of a
  millisecond. The plan is accepted, and each reset is followed by `held_up`.

### Resets
- A start doesn't count as a reset, since a kill just after a violation loses its record.
- An operator's command waits 5 s for its answer, and a reset that hasn't been taken up by then
  never is. That goes by the wall clock. After "no answer" or Ctrl-C, `status` tells whether it had
  already been taken up. A caller withdraws its reset even by closing just its sending side.
- A reset is refused while checkpoints are arriving faster than they can be read.

### Records
- A recorded span always has `unless`, even if it's empty. A cause's `from` or `last` is never a mark.
  `no_clean_cycle` lists its processes in the plan's order.
- In `recent`, entries with the same time are in the plan's order of processes, and a process's own
  checkpoints and marks are in the order that they came.
- A record only counts as saved once it's written and synced. One that can't be is tried again each
  second, and the status says why it failed.

### Starting and shutting down
- `run` refuses to start on a system that doesn't count a socket's drops. Linux counts them.
- Only one watchdog can use a folder at a time, as long as nobody moves or replaces it.
- SIGINT, SIGTERM and SIGHUP send `stop` at once, with no hold, and end the run with exit code 0.
  It's 101 if a line of output was left half written. A signal that comes while the plan is being read
  just ends the command.
- A shutdown's 3 s for an unsaved record cover any try that's under way and one more. The record is
  then printed to standard error, with exit code 1.
- If a hung disk won't let go, the signal itself ends the run after 8 s. A plan whose record can pass
  25 MB gets 1 s more for each further 5 MB, so that there's time to print it.
