#!/usr/bin/env python3
"""Ends a real `reset` command while the built watchdog is paused."""
import os
import signal
import time

from helpers import benches

with benches.running([benches.process("arm")]) as bench:
    for ending in (signal.SIGTERM, signal.SIGKILL):
        bench.watchdog.send_signal(signal.SIGSTOP)
        os.waitpid(bench.watchdog.pid, os.WUNTRACED)
        operator = bench.start_reset()
        time.sleep(0.5)
        operator.send_signal(ending)
        assert operator.wait() == -ending

        bench.watchdog.send_signal(signal.SIGCONT)
        time.sleep(0.2)
        bench.send(b"arm a", b"arm b", b"arm a")
        assert bench.status() == "stop: waiting for the first reset"

    bench.reset()
    bench.send(b"arm a", b"arm b", b"arm a")
    assert [bench.next_signal(), bench.next_signal()] == ["standby", "permit"]
