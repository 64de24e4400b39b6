// These tests run the real main on a simulated machine.
import net
import sim
import tasks
import server/scenarios { CommandResult, HostProcess, run_command, start_command, wait, write_file }

with scenarios

const demo_plan: [u8] = embed "../demo/plan.json"

const run_arguments = "run plan.json --listen 127.0.0.1:7400 --robot 127.0.0.1:7401"

// The test's ends of the watchdog's sockets.
type Bench { to_watchdog: net.Socket, robot: net.Socket }

fn on_bench(scene: fn()) {
  sim.set_max_delay(0ms)
  scenarios.run(main, autostart: false, files: [("plan.json", demo_plan)], scene)
}

fn Bench.new() -> Bench {
  :ok(to_watchdog) = take Udp.connect("127.0.0.1", 7400) else panic("no socket")
  :ok(robot) = take Udp.listen("127.0.0.1", 7401) else panic("no socket")
  Bench { to_watchdog, robot }
}

fn Bench.send(self, message: Str) { _ = Udp.write(@to_watchdog, message) }

// Returns the datagrams that the robot has been sent since the last call.
fn Bench.pulses(self) -> List<Text> {
  var pulses = List<Text>(), datagram = List<u8>()
  while Udp.receive_now(@robot, edit datagram, 100) is :ok(_, _) {
    pulses.push(datagram.utf8_lossy())
    datagram.clear()
  }

  pulses
}

fn start_watchdog() -> HostProcess {
  watchdog = start_command(run_arguments)
  wait(10ms)
  watchdog
}

test "check lists a plan's processes, or says what's wrong" {
  on_bench(() => {
    expect run_command("check plan.json")
      == CommandResult { stdout: "arm: 4 steps\nvision: 2 steps\n" }
    expect run_command("check x")
      == CommandResult { exit_code: 2, stderr: "watchdog: x: no such file or folder\n" }

    write_file("bad.json", demo_plan.replace(`"to": "move"`, `"to": "mvoe"`))
    expect run_command("check bad.json")
      == CommandResult { exit_code: 2, stderr: "watchdog: bad.json: arm: no step leaves mvoe\n" }
  })
}

test "the robot is told to stop at every pulse, and once more at a shutdown" {
  on_bench(() => {
    bench = Bench.new()
    watchdog = start_watchdog()
    bench.send("arm sense")
    wait(40ms)
    expect bench.pulses() == ["stop 1\n", "stop 2\n", "stop 3\n"]

    watchdog.signal(each(:term, :int, :hup))
    expect watchdog.wait_for_exit(1s) == 0
    expect bench.pulses() == ["stop 4\n"]
  })
}

test "a port that's taken is reported" {
  on_bench(() => {
    _taken = Udp.listen("127.0.0.1", 7400)
    stderr = "watchdog: can't listen on port 7400: the address is already in use\n"
    expect run_command(run_arguments) == CommandResult { exit_code: 2, stderr }
  })
}
