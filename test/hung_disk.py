#!/usr/bin/env python3
"""Has strace hang the calls that the built watchdog, $PROGRAM, makes to a disk. A simulated disk
only holds up the task that calls it, while a real one can hold up that task's whole thread.

A call hangs for longer than this script will wait, so a busy machine can't change the outcome.
"""
import contextlib
import itertools
import json
import os
import re
import shutil
import signal
import socket
import subprocess
import sys
import time

PROGRAM = os.environ["PROGRAM"]
PORTS = itertools.count(int(os.environ["PORT"]))
ARM = {"name": "arm", "start": "a", "steps": [{"from": "a", "to": "a", "min_ms": 0, "max_ms": 60000}]}

if not shutil.which("strace") or subprocess.run(["strace", "-o", os.devnull, "true"]).returncode:
    with open(os.environ["SKIP_FILE"], "w") as file:
        file.write("strace can't be used here")
    sys.exit()

with open("plan.json", "w") as file:
    json.dump({"pulse_ms": 20, "hold_ms": 1000, "max_lag_ms": 60000, "processes": [ARM]}, file)


def wait_until(condition):
    give_up = time.monotonic() + 20
    while not condition():
        assert time.monotonic() < give_up, "it never happened"
        time.sleep(0.001)


class Bench:
    def __init__(self, folder, port, robot, group):
        self.folder, self.port, self.robot, self.group = folder, port, robot, group

    def wait_for(self, wanted):
        wait_until(lambda: self.robot.recv(100).split()[0] == wanted)

    def operate(self, command):
        arguments = [PROGRAM, command, "--folder", self.folder]
        return subprocess.run(arguments, capture_output=True, text=True, check=True).stdout

    def play_violation(self):
        self.wait_for(b"stop")
        self.operate("reset")
        for message, answer in [(b"arm a", b"standby"), (b"arm a", b"permit"), (b"arm b", b"hold")]:
            self.robot.sendto(message, ("127.0.0.1", self.port))
            self.wait_for(answer)
        self.wait_for(b"stop")


@contextlib.contextmanager
def traced_watchdog(folder, *strace_options):
    """Runs a watchdog whose output goes to FOLDER.out, and its errors to FOLDER.err."""
    port = next(PORTS)
    robot = socket.socket(socket.AF_INET, socket.SOCK_DGRAM)
    robot.bind(("127.0.0.1", 0))
    robot.settimeout(20)
    with open(f"{folder}.out", "w") as output, open(f"{folder}.err", "w") as errors:
        strace = subprocess.Popen(
            ["strace", "-f", "-o", f"{folder}.trace", *strace_options,
             PROGRAM, "run", "plan.json", "--folder", folder, "--listen", f"127.0.0.1:{port}",
             "--robot", f"127.0.0.1:{robot.getsockname()[1]}"],
            stdout=output, stderr=errors, start_new_session=True,
        )
    try:
        yield Bench(folder, port, robot, strace.pid)
    finally:
        os.killpg(strace.pid, signal.SIGKILL)
        strace.wait()


def hang(calls, path):
    return "-P", os.path.abspath(path), "-e", f"inject=/{calls}:delay_enter=100s"


# Any call to a disk can hang, so the thread that sends the pulses mustn't make one between them.
with traced_watchdog("healthy", "-y", "-s", "200") as bench:
    bench.play_violation()
    wait_until(lambda: "(saved in" in bench.operate("status"))
    bench.operate("reset")
    bench.wait_for(b"standby")

calls = [line.split(maxsplit=1) for line in open("healthy.trace")]
pulses = [n for n, (_, call) in enumerate(calls) if re.search(r'"(standby|permit|hold|stop) \d', call)]
[pulsing_thread] = {calls[n][0] for n in pulses}
to_disk = [(thread, call) for thread, call in calls[pulses[0]:pulses[-1]] if "healthy" in call]
assert to_disk, "the trace doesn't show the record or the output"
blocking = [call for thread, call in to_disk if thread == pulsing_thread]
assert not blocking, "".join(["the thread that pulses made these calls:\n", *blocking])

# The disk hangs as the record is given its name.
with traced_watchdog("naming", *hang("^(rename|link)", "naming")) as bench:
    bench.play_violation()
    assert bench.operate("status").endswith("(not saved yet)\n")

    # A shutdown still prints the record. strace ignores this signal.
    os.killpg(bench.group, signal.SIGTERM)
    wait_until(lambda: "out_of_order" in open("naming.err").read())

# The output goes to a file on a disk that has hung.
with traced_watchdog("printing", *hang("write", "printing.out")) as bench:
    bench.play_violation()
    wait_until(lambda: "(saved in" in bench.operate("status"))
