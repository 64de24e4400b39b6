// What the robot is sent, and when.
import server/scenarios { wait }
import /src/drafts { Draft }
import /src/main { Jam }
import /src/monitors { Signal }
import ./helpers/benches {
  Bench, on_bench, pause, reset, saved_records, start_pump, start_watchdog, write_plan,
}
import ./helpers/samples { pump_plan }

with scenarios, main

type Absence = Duration where 0ms <= it <= 100ms

test "the robot is told to stop at every pulse, and once more at a shutdown" {
  on_bench(() => {
    bench = Bench.new()
    watchdog = start_watchdog()
    bench.send("arm sense")
    wait(40ms)
    expect bench.pulses() == ["stop 1\n", "stop 2\n", "stop 3\n"]

    watchdog.signal(each(:term, :int, :hup))
    expect watchdog.wait_for_exit(1s) == 0
    expect bench.pulses() == ["stop 4\n"]
  })
}

test "every signal is repeated at the plan's interval, and the pulses are numbered in turn" {
  pulse_ms = each(7, 20)
  on_bench(() => {
    write_plan(Draft { ..pump_plan(), pulse_ms: F64(pulse_ms) })
    bench = Bench.new()
    _ = start_watchdog()
    var count = 0
    for signal in [Signal.stop, :standby, :permit, :hold, :stop] {
      match signal {
        :standby => expect reset().exit_code == 0
        :permit => bench.play("pump", ["tick"], 0ms, 2)
        :hold => bench.send("pump tock")
        :stop => wait(500ms)
      }

      wait(500us)
      count += bench.pulses().size
      for _ in 0..15 {
        wait(1ms * pulse_ms)
        count += 1
        expect bench.pulses() == ["{signal.name} {count}\n"]
      }
    }
  })
}

test "a late pulse doesn't shift the rhythm, and missed ones aren't made up for" {
  on_bench(() => {
    bench = Bench.new()
    watchdog = start_watchdog()
    expect bench.pulses() == ["stop 1\n"]

    // That was about 8 ms ago. The next is held up until 28 ms, and the third still comes at 40 ms.
    pause(watchdog, 20ms)
    wait(15ms)
    expect bench.pulses() == ["stop 2\n", "stop 3\n"]

    pause(watchdog, 1s)
    wait(19ms)
    expect bench.pulses() == ["stop 4\n"]
  })
}

test "a permit that's stuck in a write is given up, so it doesn't go out long after a violation" {
  on_bench(() => {
    write_plan(pump_plan())
    bench = Bench.new()
    _ = start_pump(bench)

    Jam.start(200ms)
    wait(100ms)
    bench.send("pump tock")
    wait(50ms)
    expect saved_records().size == 1 and bench.signals() == ""
    wait(100ms)
    expect bench.signals() == "hold"
  })
}

test "a robot that has missed a pulse gets its hold at once, or its stop at a shutdown" {
  is_shut_down = each(false, true)
  on_bench(() => {
    write_plan(Draft { ..pump_plan(max_ms: 60_000), pulse_ms: 1000 })
    var bench = Bench.new()
    watchdog = start_pump(bench)
    bench.unplug_robot(1100ms)
    if is_shut_down { watchdog.signal(:term) } else { bench.send("pump tock") }
    wait(1ms)
    expect bench.pulses() == [if is_shut_down { "stop 5\n" } else { "hold 5\n" }]
  })
}

test "whatever a robot missed, it gets each change at once and each pulse once" (
  absences: [(Absence, Absence); 4],
  before_shutdown: Absence,
) {
  on_bench(() => {
    write_plan(pump_plan())
    var bench = Bench.new(), stop_time = Clock.monotonic()
    watchdog = start_watchdog()
    for i, signal in [Signal.standby, :permit, :hold, :stop] {
      (before_change, before_pulse) = absences[i]
      if signal is :stop { wait(stop_time - Clock.monotonic() - before_change - 1ms) }
      bench.unplug_robot(before_change)
      match signal {
        :standby => expect reset().exit_code == 0
        :permit => bench.play("pump", ["tick"], 0ms, 2)
        :hold => bench.send("pump tock")
        :stop => wait(2ms)
      }

      stop_time = Clock.monotonic() + 500ms
      wait(1ms)
      expect bench.signals().ends_with(signal.name)

      bench.unplug_robot(before_pulse)
      wait(20ms)
      expect bench.pulses().map(pulse => copy pulse.cut(' ').0) == [signal.name]
    }

    bench.unplug_robot(before_shutdown)
    watchdog.signal(:term)
    wait(1ms)
    expect bench.signals() == "stop"
  })
}
