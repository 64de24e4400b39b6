#!/usr/bin/env python3
"""Leaves the built watchdog idle on real sockets and a real clock, and then pauses it."""
import time

from helpers import benches

MAX_LAG = 3  # seconds, so that a busy machine can't cause a violation of its own

with benches.running(max_lag_ms=MAX_LAG * 1000) as bench:
    bench.reset()
    assert bench.next_pulse() == "standby 2\n"
    bench.send_clean_cycle()
    assert bench.next_pulse() == "permit 3\n"

    time.sleep(MAX_LAG + 0.5)
    assert bench.status().startswith("permit")

    with bench.paused():
        bench.send(b"arm wrong")
        time.sleep(MAX_LAG)
    assert [bench.next_pulse(), bench.next_pulse()] == ["hold 4\n", "stop 5\n"]

    bench.watchdog.terminate()
    assert bench.watchdog.wait(benches.PATIENCE) == 0

    [record] = bench.records()
    assert record["cause"]["rule"] == "held_up" and record["cause"]["took_ms"] > MAX_LAG * 1000, record
    assert [heard["checkpoint"] for heard in record["recent"]] == ["a", "b", "a"], record
