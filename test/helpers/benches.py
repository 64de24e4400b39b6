"""Runs the built watchdog, $PROGRAM, with a robot to hear it.

Every script gets its bench from `running`, and passes only what matters to its own test.
"""
import contextlib
import glob
import json
import os
import shutil
import signal
import socket
import subprocess
import time

PROGRAM = os.environ["PROGRAM"]
PORT = int(os.environ["PORT"])
MAX_KEPT = 2_000_000  # `history` times the number of processes
PATIENCE = 20  # seconds to wait for something that should happen soon

# No script lasts this long. It's the default for a plan's limits, so that a busy machine can't cause
# a violation, and for its pulse, so that the robot only hears the changes.
NEVER_MS = 600_000


def process(name, **fields):
    """Returns a process that goes from `a` to `b` and back."""
    steps = [{"from": here, "to": there, "min_ms": 0, "max_ms": NEVER_MS} for here, there in ("ab", "ba")]
    return {"name": name, "start": "a", "steps": steps, **fields}


def wait_until(condition, patience=PATIENCE):
    """It seldom looks, since asking the watchdog adds to the CPU time that some scripts measure."""
    give_up = time.monotonic() + patience
    while not condition():
        assert time.monotonic() < give_up, "it never happened"
        time.sleep(0.2)


class Bench:
    """Plays the processes, the robot and the operator of one watchdog."""

    def __init__(self, folder, port):
        self.folder, self.port, self.watchdog = folder, port, None
        self.sender = socket.socket(socket.AF_INET, socket.SOCK_DGRAM)
        self.robot_port, self.last_signal = 0, None
        self.connect_robot()

    # The processes

    def send(self, *messages):
        for message in messages:
            self.sender.sendto(message, ("127.0.0.1", self.port))

    def send_clean_cycle(self):
        """Afterward, the arm's only legal checkpoint is `b`."""
        self.send(b"arm a", b"arm b", b"arm a")

    # The robot

    def connect_robot(self):
        self.robot = socket.socket(socket.AF_INET, socket.SOCK_DGRAM)
        self.robot.bind(("127.0.0.1", self.robot_port))
        self.robot.settimeout(PATIENCE)
        self.robot_port = self.robot.getsockname()[1]

    def next_pulse(self):
        pulse = self.robot.recv(100).decode()
        self.last_signal = pulse.split()[0]
        return pulse

    def next_signal(self):
        return self.next_pulse().split()[0]

    def expect_changes(self, *signals):
        """Expects the signal to go through exactly these changes, however often each is pulsed."""
        for wanted in signals:
            previous, give_up = self.last_signal, time.monotonic() + PATIENCE
            while (heard := self.next_signal()) == previous:
                assert time.monotonic() < give_up, f"still {previous}, and not {wanted}"
            assert heard == wanted, f"{heard} came after {previous}, and not {wanted}"

    # The operator

    def command_line(self, command):
        return [PROGRAM, command, "--folder", self.folder]

    def operate(self, command, check=True):
        return subprocess.run(self.command_line(command), stdout=subprocess.PIPE, text=True, check=check)

    def reset(self):
        self.operate("reset")

    def status(self):
        return self.operate("status").stdout

    def status_after(self, burst):
        """Sends a burst that fits in the socket, and returns the status once it has been read.

        This asks over the operator's socket, since a command for each burst would be too slow.
        """
        self.send(*burst)
        with socket.socket(socket.AF_UNIX) as control:
            control.connect(f"{self.folder}/control")
            control.sendall(b'"status"\n')
            return json.loads(control.makefile().readline())["text"]

    def wait_until_saved(self, patience=PATIENCE):
        wait_until(lambda: "(saved in" in self.status(), patience)

    def record_paths(self):
        return sorted(glob.glob(f"{self.folder}/*.json"))

    def records(self):
        return [json.load(open(path)) for path in self.record_paths()]

    # The watchdog's machine

    @contextlib.contextmanager
    def paused(self):
        self.watchdog.send_signal(signal.SIGSTOP)
        os.waitpid(self.watchdog.pid, os.WUNTRACED)
        yield
        self.watchdog.send_signal(signal.SIGCONT)

    def cpu_ms(self):
        """Returns the time that the thread that pulses has used."""
        with open(f"/proc/{self.watchdog.pid}/task/{self.watchdog.pid}/schedstat") as file:
            return int(file.read().split()[0]) / 1e6


@contextlib.contextmanager
def running(folder="bench", port=PORT, tracer=(), stdout=subprocess.DEVNULL, stderr=None, **plan):
    """Starts a watchdog, and yields its bench once the first pulse has come. Its folder ends with it.

    Any other keyword sets that field of the plan. A tracer is a command to run the watchdog under.
    It takes the watchdog's place in the bench, and leads a process group that has them both.
    """
    defaults = {"pulse_ms": NEVER_MS, "hold_ms": 50, "max_lag_ms": NEVER_MS, "processes": [process("arm")]}
    with open("plan.json", "w") as file:
        json.dump({**defaults, **plan}, file)

    bench = Bench(folder, port)
    addresses = ["--listen", f"127.0.0.1:{port}", "--robot", f"127.0.0.1:{bench.robot_port}"]
    bench.watchdog = subprocess.Popen(
        [*tracer, *bench.command_line("run"), "plan.json", *addresses],
        stdout=stdout, stderr=stderr, start_new_session=bool(tracer),
    )
    try:
        assert bench.next_pulse() == "stop 1\n"
        yield bench
    finally:
        if tracer:
            os.killpg(bench.watchdog.pid, signal.SIGKILL)
        else:
            bench.watchdog.kill()
        bench.watchdog.wait()
        shutil.rmtree(folder, ignore_errors=True)
