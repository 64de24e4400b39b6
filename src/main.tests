// How a run starts, and what it prints. The other tests of the whole program are in scenes/.
import server/scenarios { CommandResult, run_command, wait }
import ./scenes/helpers/benches {
  Bench, on_bench, reset, run_arguments, start_permitted, start_watchdog, write_plan,
}
import ./scenes/helpers/samples { pump_plan }

with scenarios, main

test "a port that's taken is reported" {
  on_bench(() => {
    _taken = Udp.listen("127.0.0.1", 7400)
    stderr = "watchdog: can't listen on port 7400: the address is already in use\n"
    expect run_command(run_arguments) == CommandResult { exit_code: 2, stderr }
  })
}

test "a folder has one watchdog, and an operator is told if it has none" {
  on_bench(() => {
    result = reset()
    expect result.exit_code == 2 and result.stdout == ""
    expect result.stderr.contains("no answer from a watchdog in bench")
    _ = start_watchdog()
    expect run_command(run_arguments)
      == CommandResult { exit_code: 2, stderr: "watchdog: another watchdog is using bench\n" }
  })
}

test "each change is printed with its time" {
  on_bench(() => {
    bench = Bench.new()
    watchdog = start_permitted(bench)
    bench.send("arm move")
    wait(1s)

    lines = watchdog.stdout().lines().map(line => copy line)
    expect lines.all(line => line.starts_with("2027-03-01T"))
    cause = "arm went from move to move, and not to sense"
    saved = "saved in {io.list_names("bench").last() else "nothing"}"
    expect lines.map(line => copy (line.cut(' ').1 else "")) == [
      "stop: waiting for the first reset",
      "standby: waiting for a clean cycle from arm, vision",
      "permit: every process is keeping to its plan",
      "hold: {cause} (not saved yet)",
      "hold: {cause} ({saved})",
      "stop: {cause} ({saved})",
    ]
  })
}

test "the stop at a shutdown is printed too" {
  on_bench(() => {
    watchdog = start_permitted(Bench.new())
    watchdog.signal(:term)
    expect watchdog.wait_for_exit(1s) == 0
    expect watchdog.stdout().ends_with(" stop: the watchdog is shutting down\n")
  })
}

type Ending = signaled | socket_failed

test "whenever and however a run ends, the output has every signal that the robot was sent" {
  (message_count, ending) = (each(0..=3), each(Ending.all))
  on_bench(() => {
    write_plan(pump_plan())
    bench = Bench.new()
    watchdog = start_watchdog()
    expect reset().exit_code == 0
    bench.play("pump", ["tick", "tick", "tock"][..message_count], each(0ms, 1ms, 600ms), 1)
    match ending {
      :signaled => watchdog.signal(:term)
      :socket_failed => Drops.set(none)
    }

    expect watchdog.wait_for_exit(1s) is not none
    var printed = watchdog.stdout().lines().map(line => copy (line.words().get(1) else ""))
    printed.dedup()
    expect printed.join(" ").replace(":", "") == bench.signals()
  })
}

test "the watch goes on when nobody reads its output" {
  on_bench(() => {
    bench = Bench.new()
    watchdog = start_permitted(bench)
    watchdog.close_output()
    wait(1s)
    expect bench.signals() == "permit hold stop" and watchdog.exit_code() is none
  })
}
