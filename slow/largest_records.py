#!/usr/bin/env python3
"""Expects no largest record to be lost, whatever its plan and however the run ends. It takes several
minutes, 10 GB of memory and 5 GB of disk. Run it from the project's top:

    stet build -o tmp/watchdog && cd tmp && PROGRAM=./watchdog PORT=7400 ../slow/largest_records.py
"""
import os
import sys

sys.path.insert(0, os.path.join(os.path.dirname(__file__), "..", "test"))
from helpers import benches
from helpers.large_records import after_violation, saved_records, shut_down


def is_saved(bench):
    status = bench.status()
    assert "(not saved:" not in status, status[-100:]
    return "(saved in" in status


for process_count, name_size in [(1, 3), (100, 200), (10, 1000)]:
    with after_violation(process_count, name_size) as bench:
        benches.wait_until(lambda: is_saved(bench), patience=60)
        bench.reset()
        assert saved_records(bench) == 1

    with after_violation(process_count, name_size) as bench:
        exit_code = shut_down(bench)

        # With longer names, a healthy disk may need more than the 3 s that it's given.
        assert exit_code == 0 or name_size > 3

    with after_violation(process_count, name_size, is_disk_lost=True) as bench:
        assert shut_down(bench) == 1

# A terminal takes its time.
with after_violation(100, 3, is_disk_lost=True) as bench:
    assert shut_down(bench, bytes_per_second=10e6) == 1
