#!/usr/bin/env python3
"""Gives the built watchdog, $PROGRAM, a violation whose record has a very long history. A simulated
clock doesn't count the time that it takes to compute.

It measures the CPU time of the thread that pulses, so that a busy machine can't change the outcome.
"""
import glob
import json
import os
import socket
import subprocess
import time

PROGRAM = os.environ["PROGRAM"]
PORT = int(os.environ["PORT"])
ARM = {"name": "arm", "start": "a", "steps": [{"from": "a", "to": "a", "min_ms": 0, "max_ms": 60000}]}
HISTORY, BURST, HOLD_MS = 1_000_000, 100, 50

robot = socket.socket(socket.AF_INET, socket.SOCK_DGRAM)
robot.bind(("127.0.0.1", 0))
robot.settimeout(20)


def send(message):
    robot.sendto(message, ("127.0.0.1", PORT))


def status():
    """It's answered once the checkpoints before it have been read."""
    with socket.socket(socket.AF_UNIX) as control:
        control.connect("bench/control")
        control.sendall(b'"status"\n')
        return json.loads(control.makefile().readline())["text"]


def cpu_ms(pid):
    """Returns the time that the main thread has used."""
    return int(open(f"/proc/{pid}/task/{pid}/schedstat").read().split()[0]) / 1e6


with open("plan.json", "w") as file:
    json.dump({"pulse_ms": 600000, "hold_ms": HOLD_MS, "max_lag_ms": 60000, "history": HISTORY,
               "processes": [ARM]}, file)

watchdog = subprocess.Popen(
    [PROGRAM, "run", "plan.json", "--folder", "bench", "--listen", f"127.0.0.1:{PORT}",
     "--robot", f"127.0.0.1:{robot.getsockname()[1]}"],
    stdout=subprocess.DEVNULL,
)
try:
    assert robot.recv(100) == b"stop 1\n"
    subprocess.run([PROGRAM, "reset", "--folder", "bench"], capture_output=True, check=True)
    assert robot.recv(100) == b"standby 2\n"
    for _ in range(HISTORY // BURST):
        for _ in range(BURST):
            send(b"arm a")
        assert status().startswith("permit")
    assert robot.recv(100) == b"permit 3\n"

    before = cpu_ms(watchdog.pid)
    send(b"arm b")
    while not robot.recv(100).startswith(b"stop"):
        pass

    give_up = time.monotonic() + 60
    while "(saved in" not in status():
        assert time.monotonic() < give_up, "the record wasn't saved"
        time.sleep(0.2)
    busy = cpu_ms(watchdog.pid) - before
    assert busy < HOLD_MS, f"the thread that pulses was busy for {busy} ms"

    # Whatever it does at the reset counts toward `max_lag_ms`.
    before = cpu_ms(watchdog.pid)
    subprocess.run([PROGRAM, "reset", "--folder", "bench"], capture_output=True, check=True)
    assert status().startswith("standby")
    busy = cpu_ms(watchdog.pid) - before
    assert busy < 10, f"the reset kept the thread that pulses busy for {busy} ms"
finally:
    watchdog.kill()

[recent] = [json.load(open(path))["recent"] for path in glob.glob("bench/*.json")]
assert len(recent) == HISTORY and recent[-1]["checkpoint"] == "b"
