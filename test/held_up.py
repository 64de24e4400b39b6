#!/usr/bin/env python3
"""Leaves the built watchdog, $PROGRAM, idle on real sockets and a real clock, and then pauses it.

The longest lag is loose, so that a busy machine can't cause a violation of its own.
"""
import glob
import json
import os
import signal
import socket
import subprocess
import time

PROGRAM = os.environ["PROGRAM"]
PORT = int(os.environ["PORT"])
ARM = {"name": "arm", "start": "a", "steps": [{"from": "a", "to": "a", "min_ms": 0, "max_ms": 60000}]}
MAX_LAG = 3

robot = socket.socket(socket.AF_INET, socket.SOCK_DGRAM)
robot.bind(("127.0.0.1", 0))
robot.settimeout(20)


def send(message):
    robot.sendto(message, ("127.0.0.1", PORT))


def operate(command):
    arguments = [PROGRAM, command, "--folder", "bench"]
    return subprocess.run(arguments, capture_output=True, text=True, check=True).stdout


with open("plan.json", "w") as file:
    json.dump({"pulse_ms": 600000, "hold_ms": 50, "max_lag_ms": MAX_LAG * 1000, "processes": [ARM]}, file)

watchdog = subprocess.Popen(
    [PROGRAM, "run", "plan.json", "--folder", "bench", "--listen", f"127.0.0.1:{PORT}",
     "--robot", f"127.0.0.1:{robot.getsockname()[1]}"],
    stdout=subprocess.DEVNULL,
)
try:
    assert robot.recv(100) == b"stop 1\n"
    operate("reset")
    assert robot.recv(100) == b"standby 2\n"
    send(b"arm a")
    send(b"arm a")
    assert robot.recv(100) == b"permit 3\n"

    time.sleep(MAX_LAG + 0.5)
    assert operate("status").startswith("permit")

    watchdog.send_signal(signal.SIGSTOP)
    os.waitpid(watchdog.pid, os.WUNTRACED)
    send(b"arm wrong")
    time.sleep(MAX_LAG)
    watchdog.send_signal(signal.SIGCONT)
    assert [robot.recv(100), robot.recv(100)] == [b"hold 4\n", b"stop 5\n"]

    watchdog.terminate()
    assert watchdog.wait(20) == 0
finally:
    watchdog.kill()

[record] = [json.load(open(path)) for path in glob.glob("bench/*.json")]
assert record["cause"]["rule"] == "held_up" and record["cause"]["took_ms"] > MAX_LAG * 1000, record
assert [heard["checkpoint"] for heard in record["recent"]] == ["a", "a"], record
