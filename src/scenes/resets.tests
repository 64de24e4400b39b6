// Only an operator's reset ends a stop, and only while its command is waiting.
import net
import tasks
import server/scenarios { start_command, wait }
import /src/drafts { Draft }
import /src/main { Flood }
import ./helpers/benches {
  Bench, on_bench, refused, reset, start_permitted, start_pump, start_watchdog, status, write_plan,
}
import ./helpers/samples { demo_plan, pump_plan }

with scenarios, main

test "neither time nor good behavior nor a datagram ends a stop" {
  on_bench(() => {
    write_plan(Draft { ..pump_plan(), pulse_ms: 3_600_000 })
    bench = Bench.new()
    _ = start_pump(bench)
    bench.send("pump tock")
    wait(48h)
    for message in ["reset", `"reset"`] { bench.send(message) }
    bench.play("pump", ["tick"], 100ms, 5)
    expect bench.signals() == "hold stop"
    expect status().starts_with("stop: pump went from tick to tock")
  })
}

test "a restart is no way around the reset" {
  on_bench(() => {
    bench = Bench.new()
    watchdog = start_permitted(bench)
    bench.send("arm move")
    watchdog.signal(each(:kill, :term))
    expect watchdog.wait_for_exit(1s) is not none
    _ = bench.pulses()

    _ = start_watchdog()
    bench.behave()
    expect bench.signals() == "stop" and status() == "stop: waiting for the first reset\n"
  })
}

test "a reset is refused until the checkpoints from before it have been read" {
  on_bench(() => {
    write_plan(pump_plan())
    bench = Bench.new()
    _ = start_watchdog()

    Flood.start(100_000)
    for _ in 0..2 { bench.send("pump tick") }
    expect reset() == refused("checkpoints are arriving faster than they can be read")
    expect Flood.is_on()

    wait(1s)
    expect not Flood.is_on() and reset().exit_code == 0
    wait(100ms)
    expect bench.signals() == "stop standby"
  })
}

test "a reset that's waiting as the hold ends doesn't take the place of the stop" {
  on_bench(() => {
    bench = Bench.new()
    watchdog = start_permitted(bench)
    bench.send("arm move")
    wait(100ms)

    watchdog.signal(:stop)
    operator = start_command("reset --folder bench")
    wait(1s)
    watchdog.signal(:cont)
    expect operator.wait_for_exit(1s) is not none
    wait(100ms)
    expect bench.signals().starts_with("hold stop")
  })
}

test "a reset that got no answer isn't carried out when the watchdog comes back" {
  on_bench(() => {
    watchdog = start_watchdog()
    watchdog.signal(:stop)
    expect reset().exit_code == 2

    wait(1h)
    watchdog.signal(:cont)
    wait(100ms)
    expect status() == "stop: waiting for the first reset\n"
  })
}

test "a reset whose command was canceled or killed gives no permit, and the next one does" {
  on_bench(() => {
    bench = Bench.new()
    watchdog = start_watchdog()
    watchdog.signal(:stop)
    operator = start_command("reset --folder bench")
    wait(1s)
    operator.signal(each(:int, :term, :hup, :kill))
    expect operator.wait_for_exit(1s) is not none

    wait(2s)
    watchdog.signal(:cont)
    wait(10ms)
    bench.behave()
    expect bench.signals() == "stop" and status() == "stop: waiting for the first reset\n"

    expect reset().exit_code == 0
    bench.behave()
    expect bench.signals().ends_with("standby permit")
  })
}

test "wherever the watchdog is held up, a reset takes effect while its command waits, or never" {
  (head_start, length) = (100us * each(0..15), each(4900ms, 5100ms, 1h))
  on_bench(() => {
    write_plan(Draft { ..demo_plan(), max_lag_ms: 7_200_000 })
    bench = Bench.new()
    watchdog = start_watchdog()
    operator = start_command("reset --folder bench")
    wait(head_start)
    watchdog.signal(:stop)
    wait(length)
    (has_ended, signals_by_then) = (operator.exit_code() is not none, bench.signals())
    watchdog.signal(:cont)
    wait(200ms)

    if has_ended {
      expect bench.signals() == signals_by_then.words().last()
    } else {
      expect operator.exit_code() == 0 and bench.signals().ends_with("standby")
    }
  })
}

test "wherever the watchdog is held up, of two resets only one that's still waiting takes effect" {
  (head_start, are_killed) = (100us * each(0..15), [each(true, false), each(true, false)])
  on_bench(() => {
    write_plan(Draft { ..pump_plan(), max_lag_ms: 60_000 })
    bench = Bench.new()
    watchdog = start_pump(bench)
    bench.send("pump tock")
    wait(600ms)

    operators = are_killed.map(_ => start_command("reset --folder bench"))
    wait(head_start)
    watchdog.signal(:stop)
    wait(100ms)
    was_taken_up = bench.signals().ends_with("standby")
    for i, operator in operators {
      if not are_killed[i] { continue }
      operator.signal(:kill)
      expect operator.wait_for_exit(1s) is not none
    }

    watchdog.signal(:cont)
    wait(100ms)
    bench.play("pump", ["tick"], 10ms, 2)
    expect bench.signals().ends_with("permit") == (was_taken_up or are_killed.has(false))
  })
}

test "of several resets at once, one is accepted, and a silent or garbled caller delays nobody" {
  on_bench(() => {
    _ = start_watchdog()
    _silent = net.connect_at("bench/control")
    garbled = net.connect_at("bench/control")
    garbled.add("rest\n")
    simulate(only: [], () => {
      expect tasks.map_index(3, _ => reset().exit_code).sorted() == [0, 1, 1]
    })
  })
}
