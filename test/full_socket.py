#!/usr/bin/env python3
"""Overflows the real socket of the built watchdog with fewer than `max_backlog` checkpoints. Only a
real socket counts what it drops.
"""
import select

from helpers import benches


def earn_permit(bench):
    benches.wait_until(lambda: bench.operate("reset", check=False).returncode == 0)
    bench.expect_changes("standby")
    bench.send_clean_cycle()
    bench.expect_changes("permit")


def send_while_paused(bench, messages):
    """The robot then only hears the pulses that come after the pause."""
    with bench.paused():
        bench.send(*messages)
        while select.select([bench.robot], [], [], 0)[0]:
            bench.next_pulse()


def lose_an_illegal_checkpoint(burst, padding, **plan):
    spaces = b" " * padding
    legal, illegal = [b"arm b" + spaces, b"arm a" + spaces] * (burst // 2), b"arm wrong" + spaces
    with benches.running(pulse_ms=20, hold_ms=1000, **plan) as bench:
        earn_permit(bench)
        send_while_paused(bench, legal + [illegal])

        # The pause may have caught one permit on its way out.
        signals = [bench.next_signal(), bench.next_signal()]
        assert signals in (["hold", "hold"], ["permit", "hold"]), signals

        # Neither that loss nor one at `stop` counts after a reset, and a burst that fits is fine.
        bench.expect_changes("stop")
        send_while_paused(bench, legal)
        earn_permit(bench)
        send_while_paused(bench, legal[:5])
        assert [bench.next_signal() for _ in range(5)] == ["permit"] * 5

        [cause] = [record["cause"] for record in bench.records()]
        assert cause["rule"] == "lost_checkpoints" and 0 < cause["checkpoints"] <= burst, cause


lose_an_illegal_checkpoint(burst=190, padding=20000)
lose_an_illegal_checkpoint(burst=50000, padding=0, max_backlog=5000)
