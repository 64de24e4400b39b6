# Reviews
Each describes the program as it was then. Bugs 1 to 5 have since been fixed.

## 2027-01-07, after marks were added
I found three bugs, all with a large `history`. None gave a permit that shouldn't have been given,
and I found nothing wrong in how marks are judged, kept or refused.

### Bugs, worst first
All were seen on the built program, on a machine with 4 cores, 23 GB and a healthy disk. The plan
has `"pulse_ms": 20, "hold_ms": 100` and processes `p0`, `p1` and so on. Each has the start `a`, and
steps from `a` to `b` and back, with `"min_ms": 0, "max_ms": 60000`.

**1. A shutdown loses a large record.**
- Input: 100 processes and `"history": 100000`, which is 200 s at README.md's 50,000 checkpoints a
  second. To fill it sooner, I set `"max_backlog": 1000000, "max_lag_ms": 60000`. Reset, have each
  process send 100,000 legal checkpoints, ending with `b`, and send `p0 b` again. Send SIGTERM one
  second later.
- Right answer: the record is saved, or else printed to standard error with exit code 1, as NOTES.md
  says. SPEC.md has every violation save its checkpoints and its rule.
- What it did, in 2 runs of 2: the signal ended it after 8 s, with "the grace period after a signal
  ran out". The folder had no record, and standard error had only a list of waiting tasks. Just the
  status line's summary was left. With no SIGTERM, the same record is saved in 7 s. With a `history`
  of 70,000 the record was printed, but the signal still ended the run. With 50,000 it was printed,
  with exit code 1.

**2. A larger record is never saved, so no reset is ever accepted, and the disk gets the blame.**
- Input: the same with `"history": 250000`, 250,000 checkpoints from each process, and no SIGTERM.
- Right answer: the plan was accepted, and there's memory and disk to spare, so the record is saved
  and the operator can then reset.
- What it did, in the one run: after 10 s the status became "not saved: the disk didn't answer in
  time", though no file had been begun. Standard error had "task stopped: it used its 10000 ms of
  processor time", and the retries fared no better. After a minute, `reset` was refused with "the
  violation's record hasn't been saved yet". The only way on is a restart, and SIGTERM then lost the
  record, as in bug 1.

**3. A long `history` stops a robot that keeps to its plan.**
- Input: 10 processes and `"history": 1000000`, with the default `max_backlog` and `max_lag_ms`.
  Reset, and have each process send its next legal checkpoint every millisecond.
- Right answer: the permit goes on. It did for all 280 s of the same load with a `history` of 50. That
  setting only says how much goes in a record, and README.md says that pulses go out on time with a
  long history.
- What it did, in 3 runs of 3: it held and stopped the robot. Two were `held_up`, by 52 and 54 ms,
  when each process had sent about 131,072 checkpoints. One was `fell_behind`, just after 65,536.
- It also happens at README.md's own load, with 100 processes, a checkpoint from each every 2 ms and a
  `max_backlog` of 2,000. With a `history` of 20,000, 2 runs of 3 ended in `fell_behind` after 17 s,
  just after 8,192 checkpoints each. With 50, both runs kept the permit for their 40 s.

### For the owner to decide
README.md or NOTES.md names the first five, and I tried each.
- **Should a burst of marks stop the robot?** The ticket has a mark legal "as often as it comes". With
  the defaults, sending marks back to back was `fell_behind` in 1 run of 5 for 300 marks, 1 of 5 for
  1,000, and 3 of 5 for 5,000. A larger `max_backlog` allows for them, but also for checkpoints.
- **Should `check` refuse a `max_turns` that can never apply?** On a step that leaves or reaches the
  start, it's accepted without a word. With a limit of 1 on both `a` to `b` and `b` to `a`, some 20
  cycles kept the permit, though an engineer may take that for a limit on cycles.
- **Should `run` warn of a loop with no limit, as `check` does?** It printed nothing, and a process
  that repeated `b` kept the permit for as long as I let it.
- **Is a `max_lag_ms` of 50 a safe default for a plan with shorter limits?** With a `min_ms` of 30, a
  pause of about 32 ms let a step of 4 ms pass, and another made a legal step `too_early`. `check`
  doesn't say that such a limit is within the error.
- **May a kill lose the record?** SIGKILL within about 3 ms of a violation left none in 17 runs of 40,
  though the robot had been sent `hold`. SIGTERM lost none of 40.
- **Should a run end when its folder is removed or moved?** It carries on, but `status` can't reach it
  any more. A violation still holds and stops the robot, and its record is printed at the shutdown.

### What else I tried, and found right
- Marks before the first checkpoint, with quotes in their names, from the wrong process, beyond
  `history`, across a reset, and as all that a process sends. Each mistake in them, and their order.
- Plans that are cut short, or have a repeated field, a byte-order mark, or tiny or huge settings.
- A folder with a long or odd name, behind a link, or with a plain file called `control`. A second
  watchdog on the same port or folder, and the watchdog's pulses sent to its own port.
- 200 resets at once, 1,500 silent operators, closed or full output, a single core, and a shutdown
  with an illegal checkpoint still unread.

I didn't try a suspended machine or a network that loses datagrams, which README.md rules out.

## 2027-01-07, a second look
The code is the same as above, so those three bugs are still open. I looked elsewhere, and found two
small ones. Neither gave a permit after a violation without a reset.

### Bugs, worst first
Both were seen on the built program. The plan has one process, `arm`, with the start `a`, and steps
from `a` to `b` and back, with `"min_ms": 0, "max_ms": 60000`.

**4. A robot that has just reconnected isn't sent its `hold`, or its last `stop`.**
- Input: `"pulse_ms": 1000, "hold_ms": 500`, with the robot on the loopback address. Reset, and send
  `arm a`, `arm b`, `arm a` to earn the permit. Close the robot's socket for 1.1 s, so that it misses
  one pulse, and bind it again. Before the next pulse, either send `arm a` or send SIGTERM.
- Right answer: the robot is listening and the network loses nothing, so it gets `hold` at once and
  `stop` 500 ms later, or `stop` at once for SIGTERM. That's NOTES.md's rule 5 and its line on signals.
- What it did, in 5 runs of 5 each: after the violation, the robot got no `hold` at all. Its first
  datagram was `stop 6`, 502 ms later. After SIGTERM it got nothing, and the exit code was 0.
- With a `pulse_ms` of 20 and a gap of 25 ms, `hold` came 21 ms late, and SIGTERM again sent nothing
  (5 of 5 each). When the robot missed no pulse, both came at once in all 20 runs. A robot that moves
  only while `permit` pulses come still halts, but it can miss the staged hold.

**5. A reset that the operator has canceled is still taken up.**
- Input: start a run, and pause it with SIGSTOP, as a stand-in for a watchdog that's slow to answer.
  Run `reset`, and after 1 s end it with SIGINT, as Ctrl-C does. Let the watchdog go on 2 s later, and
  send `arm a`, `arm b`, `arm a`.
- Right answer: the signal stays at `stop`. README.md says that a reset "expires when its command
  stops waiting", and this operator has withdrawn it and seen no answer.
- What it did, in 5 runs of 5: it accepted the reset 2 s after the command had ended, and gave the
  permit. The window is the 5 s that NOTES.md gives a command.

### For the owner to decide
- **May a reset in the middle of a span stop healthy software?** Take the steps `sense` to `plan`,
  `plan` to `sense`, `plan` to `move` and `move` to `sense`, and a span from `sense` to `move` with a
  `min_ms` of 100. Send `sense`, `plan`, `sense`, `plan`, `move`, 30 ms apart. With the reset before
  them, that's legal. With it just before the second `sense`, it's `span_too_early`, at 60 ms. That
  follows from "a reset forgets open spans", but NOTES.md's rule 4 says that such software is never
  stopped.
- **Should another program be able to share the `--listen` port?** After the start, the same user can
  bind it with `SO_REUSEPORT`, as a logger might. That program then takes some senders' checkpoints,
  and the watchdog says nothing of it. Four healthy processes were stopped as `overdue` in 10 runs of
  10. In another run, five `arm wrong` from new sockets went unseen, and the permit went on. README.md
  only says that the way to the port is taken to lose nothing.
- **Should `check` refuse limits that no process can meet?** It refuses a span that's too short for
  its steps, but accepts one with a `min_ms` of 100 on a cycle whose steps allow 40 ms at most. It
  also accepts a `max_standby_ms` of 50 where a cycle takes at least 200 ms.
- **Should a run keep to the folder that it locked?** I renamed a run's folder, and started a second
  run under the old name. The first run's record went among the second's, and `status` answered for
  the second. When the folder was a link that I pointed elsewhere, the record followed the link.

### What else I tried, and found right
- 6,000 drawn plans against a separate model of `check`, with fractions, spans, turns and loops.
- 900 drawn series of checkpoints and marks on 300 running plans, against a separate model. It
  compared the signal, the rule blamed and `recent`, over three resets each. No deadline was in play.
- 400,000 checkpoints under a stream of `status` calls, with a `pulse_ms` of 0.3 and a `max_lag_ms`
  of 9.9 or 1,000. None was lost, and memory didn't grow. A 30 s flood of 60 KB datagrams, too.
- `run`, at a gentle rate, on 100,000 steps, spans or marks, and on 10,000 processes. The hold's length,
  in 200 runs. Resets that were waiting when a hold-up was found, which were all refused.
- A terminal that's paused or hung up, Ctrl-C twice, `nohup`, no standard streams, full standard
  error, a limit on file sizes, few file descriptors, and rubbish on the operator's socket.
- Host names, wildcard and IPv6 listening addresses, and two runs started at once on one port.

I didn't try setting the wall clock during a run, or a robot on another machine.
