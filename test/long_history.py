#!/usr/bin/env python3
"""Gives the built watchdog a violation whose record has a very long history. A simulated clock doesn't
count the time that it takes to compute.

It measures the CPU time of the thread that pulses, so that a busy machine can't change the outcome.
"""
from helpers import benches

HISTORY, HOLD_MS = 1_000_000, 50
BURST = [b"arm a", b"arm b"] * 50

with benches.running(history=HISTORY, hold_ms=HOLD_MS) as bench:
    bench.reset()
    assert bench.next_pulse() == "standby 2\n"
    for _ in range(HISTORY // len(BURST)):
        assert bench.status_after(BURST).startswith("permit")
    assert bench.next_pulse() == "permit 3\n"

    before = bench.cpu_ms()
    bench.send(b"arm wrong")
    while bench.next_signal() != "stop":
        pass

    bench.wait_until_saved(patience=60)
    busy = bench.cpu_ms() - before
    assert busy < HOLD_MS, f"the thread that pulses was busy for {busy} ms"

    # Whatever it does at the reset counts toward `max_lag_ms`.
    before = bench.cpu_ms()
    bench.reset()
    assert bench.status().startswith("standby")
    busy = bench.cpu_ms() - before
    assert busy < 10, f"the reset kept the thread that pulses busy for {busy} ms"

    [recent] = [record["recent"] for record in bench.records()]
    assert len(recent) == HISTORY and recent[-1]["checkpoint"] == "wrong"
