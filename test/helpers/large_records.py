"""Gives the built watchdog the largest record that a plan can have."""
import contextlib
import shutil
import subprocess
import time

from helpers import benches

BURST = 50
ENTRIES = 2 * benches.MAX_KEPT  # There are as many marks as checkpoints.


def whole_records(stream, bytes_per_second=float("inf")):
    """Reads to the end, and returns 0 if there was no record, or 1 for one that has every entry.

    It counts braces, and not lines, since a development build also prints notes on long tasks.
    """
    objects, end = 0, b""
    while piece := stream.read(1 << 20):
        assert objects or b"{" not in piece or b'"rule": "out_of_order"' in piece, piece[:1000]
        objects, end = objects + piece.count(b"{"), (end + piece)[-10000:]
        time.sleep(len(piece) / bytes_per_second)
    if not objects:
        return 0

    assert objects == 2 + ENTRIES and b'"checkpoint": "b"\n    }\n  ]\n}\n' in end, (objects, end)
    return 1


def saved_records(bench):
    return sum(whole_records(open(path, "rb")) for path in bench.record_paths())


@contextlib.contextmanager
def after_violation(process_count, name_size, is_disk_lost=False):
    """Fills the history with checkpoints and marks, and breaks the plan."""
    names = [f"p{n}".ljust(name_size, "_") for n in range(process_count)]
    cycle = [f"{name} {word}".encode() for word in ("a", "pedal", "b", "pedal") for name in names]
    processes = [benches.process(name, marks=["pedal"]) for name in names]
    history = benches.MAX_KEPT // process_count
    with benches.running(processes=processes, history=history, stderr=subprocess.PIPE) as bench:
        bench.reset()
        for sent in range(0, ENTRIES, BURST):
            burst = (cycle[n % len(cycle)] for n in range(sent, sent + BURST))
            assert bench.status_after(burst).startswith(("standby", "permit"))

        if is_disk_lost:
            shutil.rmtree(bench.folder)
        bench.send(f"{names[-1]} b".encode())
        assert [bench.next_signal() for _ in range(4)] == ["standby", "permit", "hold", "stop"]
        yield bench


def shut_down(bench, bytes_per_second=float("inf")):
    """Expects the record to be saved, or else printed with exit code 1. Returns the exit code."""
    bench.watchdog.terminate()
    printed = whole_records(bench.watchdog.stderr, bytes_per_second)
    assert bench.watchdog.wait() == printed
    assert printed or saved_records(bench) == 1
    return printed
