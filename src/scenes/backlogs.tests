// Checkpoints that come faster than they can be read, and those that the socket drops.
import server/scenarios { CommandResult, run_command, wait }
import /src/drafts { Draft }
import /src/main { Drops, Flood }
import ./helpers/benches {
  Bench, on_bench, reset, run_arguments, start_permitted, start_pump, start_watchdog, status,
  write_plan,
}
import ./helpers/samples { pump_plan }

with scenarios, main

// The simulated socket has room for 256 datagrams, so the longer bursts lose the illegal one.
test "no permit is sent when an illegal checkpoint is queued or lost behind legal ones" {
  (burst, cause) = each(
    (150, "pump went from tick to tock"),
    (256, "the watchdog fell 200 checkpoints behind"),
    (1000, "the watchdog fell 200 checkpoints behind"),
  )
  on_bench(() => {
    write_plan(Draft { ..pump_plan(), max_lag_ms: 1000 })
    bench = Bench.new()
    watchdog = start_watchdog()
    expect reset().exit_code == 0

    watchdog.signal(:stop)
    for _ in 0..burst { bench.send("pump tick") }
    bench.send("pump tock")
    wait(50ms)
    watchdog.signal(:cont)
    wait(50ms)
    expect bench.signals() == "stop standby hold" and status().starts_with("hold: {cause}")
  })
}

test "the plan's max_backlog is how many checkpoints in a row it takes to fall behind" {
  max_backlog = each(3, 199, 201, 5000)
  on_bench(() => {
    write_plan(Draft { ..pump_plan(), max_backlog })
    bench = Bench.new()
    _ = start_pump(bench)
    for (backlog, signal) in [(max_backlog - 1, "permit"), (max_backlog, "hold")] {
      // The checkpoint that wakes the watchdog wasn't waiting, and so doesn't count.
      Flood.start(backlog)
      bench.send("pump tick")
      wait(50ms)
      expect bench.signals().ends_with(signal)
    }

    expect status().starts_with("hold: the watchdog fell {max_backlog} checkpoints behind")
  })
}

test "a flood delays neither the hold nor the stop, however large the backlog may be" {
  is_checkpoint_lost = each(false, true)
  on_bench(() => {
    write_plan(Draft { ..pump_plan(), hold_ms: 2, max_backlog: 1_000_000_000 })
    bench = Bench.new()
    _ = start_pump(bench)

    Flood.start(100_000)
    if is_checkpoint_lost { Drops.set(1) }
    bench.send(if is_checkpoint_lost { "pump tick" } else { "pump tock" })
    wait(5ms)
    expect bench.signals() == "hold stop" and Flood.is_on()
  })
}

test "a dropped checkpoint is a violation, but not one from before the reset" {
  (earlier, later, lost) =
    each((0, 1, "1 checkpoint"), (7, 10, "3 checkpoints"), (4_294_967_295, 1, "2 checkpoints"))
  on_bench(() => {
    bench = Bench.new()
    Drops.set(earlier)
    _ = start_permitted(bench)

    Drops.set(later)
    wait(21ms)
    expect bench.signals() == "hold"
    expect status().starts_with("hold: the watchdog's socket dropped {lost} (")
  })
}

test "nothing is permitted unless dropped checkpoints can be counted" {
  on_bench(() => {
    bench = Bench.new()
    watchdog = start_permitted(bench)
    Drops.set(none)
    expect watchdog.wait_for_exit(1s) == 1 and bench.signals() == "stop"
    expect watchdog.stderr() == "watchdog: a socket failed\n"

    stderr = "watchdog: this system doesn't report the checkpoints that a socket drops\n"
    expect run_command(run_arguments) == CommandResult { exit_code: 2, stderr }
  })
}
