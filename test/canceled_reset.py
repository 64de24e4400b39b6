#!/usr/bin/env python3
"""Ends a real `reset` command while the built watchdog is paused."""
import signal
import subprocess
import time

from helpers import benches

with benches.running() as bench:
    for ending in (signal.SIGTERM, signal.SIGKILL):
        with bench.paused():
            operator = subprocess.Popen(bench.command_line("reset"))
            time.sleep(0.5)
            operator.send_signal(ending)
            assert operator.wait() == -ending

        time.sleep(0.2)
        bench.send_clean_cycle()
        assert bench.status() == "stop: waiting for the first reset\n"

    bench.reset()
    bench.send_clean_cycle()
    assert [bench.next_signal(), bench.next_signal()] == ["standby", "permit"]
