# Notes

## Open questions about the spec
- Should `max_turns` also be refused on any other step that no cycle can take twice, such as the middle
  one of `a`, `b`, `c`, `a`? It limits nothing there either, but is accepted.

## Rules that must always hold
1. No permit pulse is sent after a violation until an operator resets the watchdog and every process
   completes a clean cycle. Restarting the watchdog is no way around that.
2. A checkpoint off the legal path never extends a deadline.
3. The first recorded cause is never overwritten, in memory or on disk.
4. Every checkpoint that reaches the watchdog's socket, and is out of order or dropped there, is a
   violation. As long as the watchdog keeps up and has its port to itself, so is every one that is
   early, late or missing, and software that keeps to its plan is never stopped. For this, a step's
   or a span's time may be off by up to `max_lag_ms`, and a span is timed from the first `from` after
   a reset, so a reset in the middle of one can lead to `span_too_early`.
5. A violation holds the robot at once and stops it after the hold time, whatever the disk, the
   terminal, an operator or a flood of checkpoints is doing.
6. With `max_standby_ms`, no permit is first earned later than that after the reset.
7. No permit rests on a checkpoint that was timed more than `max_lag_ms` after it reached the
   watchdog.
8. No permit is given while a span is open past its `max_ms`, and no checkpoint moves an open span's
   deadline.
9. No permit rests on a span that closed too early, or on a turn too many.
10. If `check` gives no warning, no process can keep the permit forever without returning to its
    start.
11. A mark never makes a checkpoint that's out of order legal.
12. A plan with no marks is judged and recorded just as it was before there were marks.
13. No permit rests on a reset whose command ended before it was taken up, even by a kill.
14. A listening robot gets `hold` and `stop` on time, whatever pulses it missed.
15. No accepted `history` stops healthy software or loses a record, given the room that README.md
    names under Limits.

## Other rules that a user would notice
- A start doesn't count as a reset, since a kill just after a violation loses its record.
- A clean cycle runs from a process's `start` checkpoint to its next one, with both after the reset
  and every step between them legal.
- Spans and `max_turns` apply in `standby` too. A reset forgets open spans and counts of turns. A
  process's first checkpoint after it is no turn and closes nothing, but may open spans.
- A span whose `from` is in its own `unless` is dropped there and opened afresh, so it times the way
  from the latest `from`. One whose `to` is in its `unless` has no path, and is refused.
- A checkpoint in `unless` that comes after the span's deadline is too late to drop it.
- A checkpoint is blamed on its path and its step's times first, then on its turns, and then on the
  first span written. One that breaks any rule closes, drops and opens nothing, and completes no cycle.
- The cause of `too_many_turns` has `process` and `step`. That of `span_too_early` has `process`,
  `span` and `took_ms`, and that of `span_overdue` has `process`, `span` and `last`, the last legal
  checkpoint. A recorded span always has `unless`, even if it's empty.
- A mark is no sign of life. It starts and moves no deadline, a step is timed from the checkpoint
  before it, and a cause's `from` or `last` is never a mark. One that comes after a deadline finds it
  missed.
- On its way in, a mark is a checkpoint like any other. It counts toward `max_backlog`, a dropped one
  is `lost_checkpoints`, and it's only kept from a reset until a violation.
- A name that's only another process's mark is judged and kept as a checkpoint.
- In a record's `recent`, entries with the same time are in the plan's order of processes, and a
  process's own checkpoints and marks are in the order that they came.
- Anyone who can reach the port may send a process's checkpoints, so a leftover copy of a process
  can keep the permit going after the real one has died.
- A message that names no known process is a violation, so stray traffic on the port stops the robot.
- The way to the watchdog is taken to lose nothing. A checkpoint that's lost on it usually shows as
  a violation if it was legal, and isn't seen if it wasn't.
- `run` refuses to start on a system that doesn't count a socket's drops. Linux counts them.
- After a reset, a process's first checkpoint may be any in its plan, and it's judged from there on.
- A process has no deadline of its own until that first checkpoint, so a dead one keeps the signal at
  `standby` until `max_standby_ms` runs out, or forever if the plan has none.
- `max_standby_ms` is inclusive, counts from each accepted reset, and ends once the permit is earned.
  Missing it is `no_clean_cycle`, which names the processes that lack one, in the plan's order.
- A violation counts from when it's noticed, so one pulse can cross with it on the way, or go out at
  the end of a hold-up.
- A pulse that can't be written within `pulse_ms` is given up. That wait counts toward `max_lag_ms`.
- A violation in `standby` is like any other: it holds, stops, is saved and needs another reset.
- Checkpoints are neither judged nor kept from a violation, or from the start, until the reset.
- At a branch, the slowest step sets the deadline. Missing it is `overdue`, and a checkpoint that
  meets it but exceeds its own step's limit is `too_late`.
- `held_up` takes the blame ahead of anything else that's found after the hold-up, and the checkpoints
  that waited are neither judged nor kept. The hold counts from when it's noticed.
- Its `took_ms` counts from when the socket was last found empty. An idle watchdog looks four times in
  each `max_lag_ms`, so a hold-up of under half the limit is no violation in itself.
- `max_lag_ms` can't be kept to if it's shorter than the machine takes to wake, some tenths of a
  millisecond. The plan is accepted, and each reset is followed by `held_up`.
- A hold-up while a reset is being taken up counts too, since checkpoints may have arrived in it.
- If several other rules are found broken at once, the cause is the deadline that was missed first.
  In a tie, the steps' deadlines of all processes come first, then spans in the plan's order, and
  then `max_standby_ms`.
- A dropped checkpoint is `lost_checkpoints`. It's noticed after those that were waiting have been
  judged, so one of them may get the blame, even if it's only out of order because of the gap.
- A plan is refused if it has an unknown field, a repeated process or step, a checkpoint that no step
  leaves, or a start that's on no cycle. A name is one word of visible ASCII characters.
- It's also refused if any checkpoint has no path to its process's start. That's reported after the
  process's other mistakes, and names the first such `from` in the order written.
- After those, it's refused for the process's first span that has a mistake. In order, these are a
  checkpoint that the process lacks, an earlier span's `from` and `to`, no path of one step or more
  that avoids arriving in `unless`, and a `max_ms` below the least sum of `min_ms` on such a path.
- Next, it's refused for the process's first mark that a step names, or else that repeats an earlier
  mark. A span that names a mark is refused before that, as naming a checkpoint that the process lacks.
- A process's last mistake is the first step written that has `max_turns` and leaves or reaches its
  start.
- Too long a `history` is a plan's last mistake. The default counts too, so a plan of over 40,000
  processes has to set a shorter one.
- `check` warns of a loop that can be reached from the start, avoids it, and has no step with
  `max_turns`. It names the first `from` written that's on one. Only a span from start to start with
  nothing in `unless` silences that, even if another span bounds the loop. `run` gives no warning.
- No `permit` is sent while checkpoints are waiting to be read, so a long backlog leaves a gap in
  the pulses. After a violation, at most 200 more are read before the `hold` is sent.
- An operator's command waits 5 s for its answer, and a reset that hasn't been taken up by then
  never is. That goes by the wall clock. After "no answer" or Ctrl-C, `status` tells whether it had
  already been taken up. A caller withdraws its reset even by closing just its sending side.
- A reset is refused while checkpoints are arriving faster than they can be read.
- A record that can't be saved is tried again each second, and the status says why it failed. At a
  shutdown it gets up to 3 s, for any try that's under way and one more, and is then printed to
  standard error, with exit code 1.
- SIGINT, SIGTERM and SIGHUP send `stop` at once, with no hold, and end the run with exit code 0.
  It's 101 if a line of output was left half written. If a hung disk won't let go, the signal itself
  ends the run after 8 s. A plan whose record can pass 25 MB gets 1 s more for each further 5 MB, so
  that there's time to print it. A signal that comes while the plan is being read just ends the command.
- Only one watchdog can use a folder at a time, as long as nobody moves or replaces it.
