#!/usr/bin/env python3
"""Has strace hang the calls that the built watchdog makes to a disk. A simulated disk only holds up
the task that calls it, while a real one can hold up that task's whole thread.

A call hangs for longer than this script will wait, so a busy machine can't change the outcome.
"""
import contextlib
import itertools
import os
import re
import shutil
import signal
import subprocess
import sys

from helpers import benches

# A killed watchdog may outlast its strace by a moment, so each has a port of its own.
PORTS = itertools.count(benches.PORT)

if not shutil.which("strace") or subprocess.run(["strace", "-o", os.devnull, "true"]).returncode:
    with open(os.environ["SKIP_FILE"], "w") as file:
        file.write("strace can't be used here")
    sys.exit()


@contextlib.contextmanager
def traced(folder, *strace_options):
    """Runs a bench with its trace in FOLDER.trace, its output in FOLDER.out and its errors in FOLDER.err."""
    strace = ["strace", "-f", "-o", f"{folder}.trace", *strace_options]
    with open(f"{folder}.out", "w") as output, open(f"{folder}.err", "w") as errors:
        with benches.running(folder, next(PORTS), strace, output, errors, pulse_ms=20, hold_ms=1000) as bench:
            yield bench


def hang(calls, path):
    return "-P", os.path.abspath(path), "-e", f"inject=/{calls}:delay_enter=100s"


def play_violation(bench):
    bench.reset()
    bench.send_clean_cycle()
    bench.expect_changes("standby", "permit")
    bench.send(b"arm wrong")
    bench.expect_changes("hold", "stop")


# Any call to a disk can hang, so the thread that sends the pulses mustn't make one between them.
with traced("healthy", "-y", "-s", "200") as bench:
    play_violation(bench)
    bench.wait_until_saved()
    bench.reset()
    bench.expect_changes("standby")

calls = [line.split(maxsplit=1) for line in open("healthy.trace")]
pulses = [n for n, (_, call) in enumerate(calls) if re.search(r'"(standby|permit|hold|stop) \d', call)]
[pulsing_thread] = {calls[n][0] for n in pulses}
to_disk = [(thread, call) for thread, call in calls[pulses[0]:pulses[-1]] if "healthy" in call]
assert to_disk, "the trace doesn't show the record or the output"
blocking = [call for thread, call in to_disk if thread == pulsing_thread]
assert not blocking, "".join(["the thread that pulses made these calls:\n", *blocking])

# The disk hangs as the record is given its name.
with traced("naming", *hang("^(rename|link)", "naming")) as bench:
    play_violation(bench)
    assert bench.status().endswith("(not saved yet)\n")

    # A shutdown still prints the record. strace ignores this signal.
    os.killpg(bench.watchdog.pid, signal.SIGTERM)
    benches.wait_until(lambda: "out_of_order" in open("naming.err").read())

# The output goes to a file on a disk that has hung.
with traced("printing", *hang("write", "printing.out")) as bench:
    play_violation(bench)
    bench.wait_until_saved()
