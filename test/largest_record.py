#!/usr/bin/env python3
"""Shuts the built watchdog down just after a violation with the longest history that it accepts.
slow/largest_records.py has more cases.
"""
from helpers import large_records

with large_records.after_violation(process_count=100, name_size=64) as bench:
    large_records.shut_down(bench)
