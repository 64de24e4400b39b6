"""Runs the built watchdog, $PROGRAM, with a robot to hear it."""
import contextlib
import json
import os
import socket
import subprocess
import tempfile
import time

PROGRAM = os.environ["PROGRAM"]
PORT = int(os.environ["PORT"])
MAX_KEPT = 2_000_000  # `history` times the number of processes


def process(name, **fields):
    """Returns a process that goes from `a` to `b` and back."""
    steps = [{"from": here, "to": there, "min_ms": 0, "max_ms": 600000} for here, there in ("ab", "ba")]
    return {"name": name, "start": "a", "steps": steps, **fields}


def wait_until(condition):
    give_up = time.monotonic() + 60
    while not condition():
        assert time.monotonic() < give_up, "it never happened"
        time.sleep(0.02)


class Bench:
    def __init__(self, folder):
        self.folder, self.robot_port, self.watchdog = folder, 0, None
        self.sender = socket.socket(socket.AF_INET, socket.SOCK_DGRAM)
        self.sender.connect(("127.0.0.1", PORT))
        self.connect_robot()

    def connect_robot(self):
        self.robot = socket.socket(socket.AF_INET, socket.SOCK_DGRAM)
        self.robot.bind(("127.0.0.1", self.robot_port))
        self.robot.settimeout(20)
        self.robot_port = self.robot.getsockname()[1]

    def next_signal(self):
        return self.robot.recv(100).split()[0].decode()

    def send(self, *messages):
        for message in messages:
            self.sender.send(message)

    def status(self):
        """It's answered once the checkpoints before it have been read."""
        with socket.socket(socket.AF_UNIX) as control:
            control.connect(f"{self.folder}/control")
            control.sendall(b'"status"\n')
            return json.loads(control.makefile().readline())["text"]

    def cpu_ms(self):
        """Returns the time that the thread that pulses has used."""
        with open(f"/proc/{self.watchdog.pid}/task/{self.watchdog.pid}/schedstat") as file:
            return int(file.read().split()[0]) / 1e6

    def start_reset(self):
        return subprocess.Popen([PROGRAM, "reset", "--folder", self.folder], stdout=subprocess.DEVNULL)

    def reset(self):
        assert self.start_reset().wait() == 0


@contextlib.contextmanager
def running(processes, stderr=None, **settings):
    """Unless they're set, the plan's times are loose, so that a busy machine can't cause a violation."""
    with tempfile.TemporaryDirectory(dir=".") as folder:
        bench = Bench(os.path.relpath(folder))
        with open("plan.json", "w") as file:
            plan = {"pulse_ms": 600000, "hold_ms": 50, "max_lag_ms": 600000, "processes": processes}
            json.dump({**plan, **settings}, file)

        bench.watchdog = subprocess.Popen(
            [PROGRAM, "run", "plan.json", "--folder", bench.folder, "--listen", f"127.0.0.1:{PORT}",
             "--robot", f"127.0.0.1:{bench.robot_port}"],
            stdout=subprocess.DEVNULL, stderr=stderr,
        )
        try:
            assert bench.next_signal() == "stop"
            yield bench
        finally:
            bench.watchdog.kill()
            bench.watchdog.wait()
