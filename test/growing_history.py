#!/usr/bin/env python3
"""Fills the longest histories that the built watchdog accepts, and expects no burst of checkpoints to
keep the thread that pulses busy for long. It goes by that thread's CPU time.
"""
from helpers import benches

BURST, MAX_BUSY_MS = 100, 5


def slow_bursts(process_count, sent_names):
    """Returns the time of each slow burst, by how many checkpoints came before it."""
    names = [f"p{n}" for n in range(process_count)]
    cycle = [f"{name} {checkpoint}".encode() for checkpoint in sent_names for name in names]
    processes = [benches.process(name, marks=["pedal"]) for name in names]
    history = benches.MAX_KEPT // process_count
    slow = {}
    with benches.running(processes=processes, history=history) as bench:
        bench.reset()
        used = bench.cpu_ms()

        # It goes on a little, so that the oldest are pushed out.
        for sent in range(0, process_count * (history + 100), BURST):
            burst = (cycle[n % len(cycle)] for n in range(sent, sent + BURST))
            assert bench.status_after(burst).startswith(("standby", "permit"))
            before, used = used, bench.cpu_ms()
            if used - before > MAX_BUSY_MS:
                slow[sent] = used - before
    return slow


def expect_no_stall(*shape):
    """A busy machine can slow any burst, but not the same one twice."""
    if first := slow_bursts(*shape):
        stalls = {sent: ms for sent, ms in slow_bursts(*shape).items() if sent in first}
        assert not stalls, f"{shape}: {stalls}"


for shape in [(100, ["a", "b"]), (1, ["a", "b"]), (10, ["pedal"])]:
    expect_no_stall(*shape)
