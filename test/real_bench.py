#!/usr/bin/env python3
"""Runs the built watchdog, $PROGRAM, on real sockets, with several processes sending at once.

The plan's times are loose, so that a busy machine can't cause a violation of its own.
"""
import glob
import json
import os
import signal
import socket
import subprocess
import threading
import time

PROGRAM = os.environ["PROGRAM"]
PORT = int(os.environ["PORT"])
NAMES = [f"joint_{n}" for n in range(8)]

robot = socket.socket(socket.AF_INET, socket.SOCK_DGRAM)
robot.bind(("127.0.0.1", 0))
robot.settimeout(20)
sender = socket.socket(socket.AF_INET, socket.SOCK_DGRAM)
finished = threading.Event()
current = "stop"


def send(message):
    sender.sendto(message, ("127.0.0.1", PORT))


def play(name):
    while not finished.is_set():
        for checkpoint in ("sense", "move"):
            send(f"{name} {checkpoint}".encode())
            time.sleep(0.2)


def expect_signals(*expected):
    """Expects the robot's signal to go through exactly these changes."""
    global current
    for wanted in expected:
        give_up = time.monotonic() + 20
        while (heard := robot.recv(100).split()[0].decode()) == current:
            assert time.monotonic() < give_up, f"still {current}, and not {wanted}"
        assert heard == wanted, f"{heard} came after {current}, and not {wanted}"
        current = heard


def operate(command):
    return subprocess.run([PROGRAM, command, "--folder", "bench"], capture_output=True, text=True)


def reset_once_saved():
    give_up = time.monotonic() + 20
    while "(saved in" not in operate("status").stdout:
        assert time.monotonic() < give_up, "the record wasn't saved"
        time.sleep(0.05)
    assert operate("reset").returncode == 0


def full_pipe():
    """Returns both ends of a pipe that has no room left."""
    reader, writer = os.pipe()
    os.set_blocking(writer, False)
    try:
        while True:
            os.write(writer, b"x" * 4096)
    except BlockingIOError:
        os.set_blocking(writer, True)
    return reader, writer


steps = [
    {"from": "sense", "to": "move", "min_ms": 0, "max_ms": 60000},
    {"from": "move", "to": "sense", "min_ms": 0, "max_ms": 60000},
]
processes = [{"name": name, "start": "sense", "steps": steps} for name in NAMES + ["flood"]]
with open("plan.json", "w") as file:
    json.dump({"pulse_ms": 20, "hold_ms": 2000, "max_lag_ms": 60000, "processes": processes}, file)

# Nobody reads the watchdog's output, which mustn't hold anything up.
unread, output = full_pipe()
watchdog = subprocess.Popen(
    [PROGRAM, "run", "plan.json", "--folder", "bench", "--listen", f"127.0.0.1:{PORT}",
     "--robot", f"127.0.0.1:{robot.getsockname()[1]}"],
    stdout=output,
)
try:
    assert robot.recv(100) == b"stop 1\n"
    for name in NAMES:
        threading.Thread(target=play, args=(name,), daemon=True).start()

    def earn_permit():
        for checkpoint in (b"sense", b"move", b"sense"):
            send(b"flood " + checkpoint)
        expect_signals("standby", "permit")

    # The largest datagram that UDP carries.
    assert operate("reset").returncode == 0
    earn_permit()
    send(b"\xff" * 65507)
    expect_signals("hold", "stop")

    # And the smallest, which mustn't be taken for an empty socket.
    reset_once_saved()
    earn_permit()
    send(b"")
    expect_signals("hold", "stop")

    # Nor may it matter that the output is closed.
    os.close(unread)

    # An illegal checkpoint is lost behind legal ones, which overflow the socket.
    reset_once_saved()
    earn_permit()
    watchdog.send_signal(signal.SIGSTOP)
    os.waitpid(watchdog.pid, os.WUNTRACED)
    for _ in range(20000):
        send(b"flood move")
        send(b"flood sense")
    send(b"flood sense")
    watchdog.send_signal(signal.SIGCONT)
    expect_signals("hold", "stop")

    reset_once_saved()
    earn_permit()
    watchdog.terminate()
    expect_signals("stop")
    assert watchdog.wait(20) == 0

    rules = [json.load(open(path))["cause"]["rule"] for path in sorted(glob.glob("bench/*.json"))]
    assert rules == ["unreadable_message", "unreadable_message", "fell_behind"], rules
finally:
    finished.set()
    watchdog.kill()
