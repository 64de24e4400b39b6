# Notes

## Open questions about the spec
- **Does a start count as a reset?** We assume not. The watchdog can't know whether its last run
  died between a violation and its record, so every start sends `stop` until an operator resets it.
- **What is a clean cycle?** We take it to run from a process's `start` checkpoint to its next one,
  with both after the reset and every step between them legal.
- **May a process stay in a legal inner loop forever?** It may, since the spec only limits the time
  between checkpoints. A plan with `retry` to `retry` permits motion for as long as that goes on. To
  bound a loop, name its turns: `retry_1`, `retry_2` and so on.
- **Is a message that names no known process a violation?** We assume so, since it may come from a
  process whose memory is damaged. So stray traffic on the checkpoint port stops the robot.
- **Whose clock times a step?** The watchdog's, as it reads each checkpoint, since a faulty process
  can't be trusted to time itself. A plan's limits need room for the bench's scheduling delays.
- **Can the way to the watchdog lose checkpoints?** We assume that it's one machine, or a link that
  doesn't. A lost legal checkpoint usually shows as a violation, but a lost illegal one isn't seen.
  A full socket would lose them too, so falling `max_backlog` behind is a violation of its own.

## Rules that must always hold
1. No permit pulse is sent after a violation until an operator resets the watchdog and every process
   completes a clean cycle. Restarting the watchdog is no way around that.
2. A checkpoint off the legal path never extends a deadline.
3. The first recorded cause is never overwritten, in memory or on disk.
4. Every checkpoint that is early, late, out of order or missing is a violation, and software that
   keeps to its plan is never stopped, as long as the watchdog keeps up.
5. A violation holds the robot at once and stops it after the hold time, whatever the disk, the
   terminal or an operator is doing.
