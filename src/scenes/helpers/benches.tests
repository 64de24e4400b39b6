// Runs the real main on a simulated machine, where a scene plays the processes, the robot and the
// operator.
import io
import json
import net
import sim
import tasks
import server/scenarios { CommandResult, HostProcess, run_command, start_command, wait, write_file }
import /src/drafts { Draft }
import /src/main { main_on_bench }
import ./samples { demo_file }

pub const run_arguments =
  "run plan.json --listen 127.0.0.1:7400 --robot 127.0.0.1:7401 --folder bench"

// The machine has the demo's plan, until the scene writes another.
pub fn on_bench(scene: fn()) {
  sim.set_max_delay(0ms)
  scenarios.run(main_on_bench, autostart: false, files: [("plan.json", demo_file)], scene)
}

pub fn write_plan(plan: Draft) { write_file("plan.json", plan.file()) }

// The test's ends of the watchdog's sockets.
pub type Bench { to_watchdog: net.Socket, robot: net.Socket }

pub fn Bench.new() -> Bench {
  :ok(to_watchdog) = take Udp.connect("127.0.0.1", 7400) else panic("no socket")
  :ok(robot) = take Udp.listen("127.0.0.1", 7401) else panic("no socket")
  Bench { to_watchdog, robot }
}

pub fn Bench.send(self, message: Str) { _ = Udp.write(@to_watchdog, message) }

// Returns the datagrams that the robot has been sent since the last call.
pub fn Bench.pulses(self) -> List<Text> {
  var pulses = List<Text>(), datagram = List<u8>()
  while Udp.receive_now(@robot, edit datagram, 100) is :ok(_, _) {
    pulses.push(datagram.utf8_lossy())
    datagram.clear()
  }

  pulses
}

// Like `pulses`, but gives just the signals, each once for as long as it lasted.
pub fn Bench.signals(self) -> Text {
  var signals = @pulses().map(pulse => copy pulse.cut(' ').0)
  signals.dedup()
  signals.join(" ")
}

// Closes the robot's socket for a time, and binds it again.
pub fn Bench.unplug_robot(edit self, length: Duration) {
  Udp.close(@robot)
  wait(length)
  :ok(robot) = take Udp.listen("127.0.0.1", 7401) else panic("no socket")
  @robot = robot
}

// Plays a process, which sends these checkpoints in turn with a gap after each.
pub fn Bench.play(self, process: Str, checkpoints: [Str], gap: Duration, cycles: Int) {
  for _ in 0..cycles {
    for checkpoint in checkpoints {
      @send("{process} {checkpoint}")
      wait(gap)
    }
  }
}

// Plays both processes at once for 300 ms. Afterward, the arm is due at `sense` within 250 ms.
pub fn Bench.behave(self) {
  _ = tasks.all(
    () => @play("arm", ["sense", "plan", "move"], 50ms, 2),
    () => @play("vision", ["grab", "track"], 75ms, 2),
  )
}

pub fn status() -> Text { run_command("status --folder bench").stdout }
pub fn reset() -> CommandResult { run_command("reset --folder bench") }

pub fn refused(reason: Str) -> CommandResult {
  CommandResult { exit_code: 1, stderr: "watchdog: refused: {reason}\n" }
}

pub fn start_watchdog() -> HostProcess {
  watchdog = start_command(run_arguments)
  wait(10ms)
  watchdog
}

pub fn pause(watchdog: HostProcess, length: Duration) {
  watchdog.signal(:stop)
  wait(length)
  watchdog.signal(:cont)
}

// Earns the permit with the demo's plan.
pub fn start_permitted(bench: Bench) -> HostProcess {
  watchdog = start_watchdog()
  expect reset()
    == CommandResult { stdout: "standby: waiting for a clean cycle from arm, vision\n" }
  bench.behave()
  expect bench.signals() == "stop standby permit"
  watchdog
}

// Earns the permit with a plan for the pump.
pub fn start_pump(bench: Bench) -> HostProcess {
  watchdog = start_watchdog()
  expect reset().exit_code == 0
  for _ in 0..2 { bench.send("pump tick") }
  wait(1ms)
  expect bench.signals() == "stop standby permit"
  watchdog
}

// Earns the permit. The arm was last at `sense`, 20 ms ago.
pub fn start_arm(bench: Bench, plan: Draft) {
  write_plan(plan)
  _ = start_watchdog()
  expect reset().exit_code == 0
  bench.play("arm", ["sense", "plan", "move", "sense"], 20ms, 1)
  expect bench.signals() == "stop standby permit"
}

// Returns the text of each saved record, oldest first.
pub fn saved_records() -> List<Text> {
  names = io.list_names("bench").filter(name => name.ends_with(".json"))
  names.map(name => io.read_text("bench/{name}"))
}

pub fn saved_cause() -> Text { json.parse(saved_records()[0]).at("cause").json() }

// Returns what the first record has in `recent`, in the form that it was sent.
pub fn saved_messages() -> List<Text> {
  json.parse(saved_records()[0]).at("recent").items().map(entry => {
    "{entry.at("process").text()} {entry.at("checkpoint").text()}"
  })
}
