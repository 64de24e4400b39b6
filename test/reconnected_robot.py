#!/usr/bin/env python3
"""Has the robot of the built watchdog miss a signal, which a real socket reports at its next write."""
from helpers import benches

for wanted in ("hold", "stop"):
    with benches.running(hold_ms=600000) as bench:
        bench.reset()
        assert bench.next_signal() == "standby"
        bench.robot.close()
        bench.send_clean_cycle()
        assert bench.status().startswith("permit")

        bench.connect_robot()
        if wanted == "hold":
            bench.send(b"arm a")
        else:
            bench.watchdog.terminate()
        assert bench.next_pulse() == f"{wanted} 4\n"
