#!/usr/bin/env python3
"""Overflows the real socket of the built watchdog, $PROGRAM, with fewer than `max_backlog`
checkpoints. Only a real socket counts what it drops.

The plan's times are loose, so that a busy machine can't cause a violation of its own.
"""
import glob
import json
import os
import select
import signal
import socket
import subprocess
import time

PROGRAM = os.environ["PROGRAM"]
PORT = int(os.environ["PORT"])
ARM = {"name": "arm", "start": "a", "steps": [{"from": "a", "to": "a", "min_ms": 0, "max_ms": 60000}]}

robot = socket.socket(socket.AF_INET, socket.SOCK_DGRAM)
robot.bind(("127.0.0.1", 0))
robot.settimeout(20)
sender = socket.socket(socket.AF_INET, socket.SOCK_DGRAM)


def send(message):
    sender.sendto(message, ("127.0.0.1", PORT))


def next_signal():
    return robot.recv(100).split()[0].decode()


def wait_until(condition):
    give_up = time.monotonic() + 20
    while not condition():
        assert time.monotonic() < give_up, "it never happened"


def earn_permit(folder):
    reset = [PROGRAM, "reset", "--folder", folder]
    wait_until(lambda: subprocess.run(reset, capture_output=True).returncode == 0)
    wait_until(lambda: next_signal() == "standby")
    send(b"arm a")
    send(b"arm a")
    wait_until(lambda: next_signal() == "permit")


def send_while_paused(watchdog, messages):
    watchdog.send_signal(signal.SIGSTOP)
    os.waitpid(watchdog.pid, os.WUNTRACED)
    for message in messages:
        send(message)
    while select.select([robot], [], [], 0)[0]:
        next_signal()
    watchdog.send_signal(signal.SIGCONT)


def lose_an_illegal_checkpoint(folder, settings, burst, padding):
    with open("plan.json", "w") as file:
        plan = {"pulse_ms": 20, "hold_ms": 1000, "max_lag_ms": 60000, "processes": [ARM]}
        json.dump({**plan, **settings}, file)

    legal, illegal = b"arm a" + b" " * padding, b"arm wrong" + b" " * padding
    watchdog = subprocess.Popen(
        [PROGRAM, "run", "plan.json", "--folder", folder, "--listen", f"127.0.0.1:{PORT}",
         "--robot", f"127.0.0.1:{robot.getsockname()[1]}"],
        stdout=subprocess.DEVNULL,
    )
    try:
        earn_permit(folder)
        send_while_paused(watchdog, [legal] * burst + [illegal])

        # The pause may have caught one permit on its way out.
        signals = [next_signal(), next_signal()]
        assert signals in (["hold", "hold"], ["permit", "hold"]), signals

        # Neither that loss nor one at `stop` counts after a reset, and a burst that fits is fine.
        wait_until(lambda: next_signal() == "stop")
        send_while_paused(watchdog, [legal] * burst)
        earn_permit(folder)
        send_while_paused(watchdog, [legal] * 5)
        assert [next_signal() for _ in range(5)] == ["permit"] * 5
    finally:
        watchdog.kill()
        watchdog.wait()

    [cause] = [json.load(open(path))["cause"] for path in glob.glob(f"{folder}/*.json")]
    assert cause["rule"] == "lost_checkpoints" and 0 < cause["checkpoints"] <= burst, cause


lose_an_illegal_checkpoint("padded", {}, burst=190, padding=20000)
lose_an_illegal_checkpoint("long", {"max_backlog": 5000}, burst=50000, padding=0)
