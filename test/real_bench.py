#!/usr/bin/env python3
"""Runs the built watchdog on real sockets, with several processes sending at once."""
import os
import threading
import time

from helpers import benches

JOINTS = [f"joint_{n}" for n in range(8)]


def keep_cycling(bench, name):
    while bench.watchdog.returncode is None:
        for checkpoint in ("a", "b"):
            bench.send(f"{name} {checkpoint}".encode())
            time.sleep(0.2)


def earn_permit(bench):
    bench.reset()
    bench.send_clean_cycle()
    bench.expect_changes("standby", "permit")


def expect_violation(bench):
    bench.expect_changes("hold", "stop")
    bench.wait_until_saved()


def full_pipe():
    """Returns both ends of a pipe that has no room left."""
    reader, writer = os.pipe()
    os.set_blocking(writer, False)
    try:
        while True:
            os.write(writer, b"x" * 4096)
    except BlockingIOError:
        os.set_blocking(writer, True)
    return reader, writer


# Nobody reads the watchdog's output, which mustn't hold anything up.
unread, output = full_pipe()
processes = [benches.process(name) for name in JOINTS + ["arm"]]
with benches.running(processes=processes, pulse_ms=20, hold_ms=2000, stdout=output) as bench:
    for name in JOINTS:
        threading.Thread(target=keep_cycling, args=(bench, name), daemon=True).start()

    # The largest datagram that UDP carries.
    earn_permit(bench)
    bench.send(b"\xff" * 65507)
    expect_violation(bench)

    # And the smallest, which mustn't be taken for an empty socket.
    earn_permit(bench)
    bench.send(b"")
    expect_violation(bench)

    # Nor may it matter that the output is closed.
    os.close(unread)

    # An illegal checkpoint is lost behind legal ones, which overflow the socket.
    earn_permit(bench)
    with bench.paused():
        bench.send(*[b"arm b", b"arm a"] * 20000, b"arm a")
    expect_violation(bench)

    earn_permit(bench)
    bench.watchdog.terminate()
    bench.expect_changes("stop")
    assert bench.watchdog.wait(benches.PATIENCE) == 0

    rules = [record["cause"]["rule"] for record in bench.records()]
    assert rules == ["unreadable_message", "unreadable_message", "fell_behind"], rules
