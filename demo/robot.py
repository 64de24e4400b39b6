#!/usr/bin/env python3
"""A pretend robot for plan.json. It sends its checkpoints, and prints what the watchdog tells it.

Two seconds into each permit, its arm makes the mistake that's named on the command line.
"""
import socket
import sys
import threading
import time

MISTAKES = ("none", "early", "late", "skip", "loop", "stuck")
mistake = sys.argv[1] if len(sys.argv) > 1 else "none"
if mistake not in MISTAKES:
    sys.exit(f"usage: robot.py [{'|'.join(MISTAKES)}]")

line = socket.socket(socket.AF_INET, socket.SOCK_DGRAM)
line.bind(("127.0.0.1", 7401))
permitted_since = None


def reach(message, then_work=0.05):
    line.sendto(message.encode(), ("127.0.0.1", 7400))
    time.sleep(then_work)


def arm():
    while True:
        since = permitted_since
        fault = mistake if since and time.monotonic() - since > 2 else "none"
        reach("arm sense", {"early": 0, "late": 0.4}.get(fault, 0.05))
        if fault == "loop":
            for _ in range(10):
                reach("arm sense")
        if fault != "skip":
            reach("arm plan")
        # Every step here is legal and on time, and the arm goes round for as long as it's let.
        while fault == "stuck" and permitted_since:
            reach("arm retry")
            reach("arm plan")
        reach("arm move")


def vision():
    while True:
        reach("vision grab", 0.1)
        reach("vision track", 0.1)


for process in (arm, vision):
    threading.Thread(target=process, daemon=True).start()

# A robot has to stop by itself when the pulses do, since the watchdog may have been killed.
line.settimeout(0.2)
told = None
while True:
    try:
        signal = line.recv(100).split()[0].decode()
    except socket.timeout:
        signal = "no pulses"
    except KeyboardInterrupt:
        break
    if signal != told:
        print(signal, flush=True)
        told = signal
        permitted_since = time.monotonic() if signal == "permit" else None
