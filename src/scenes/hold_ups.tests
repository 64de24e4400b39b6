// A watchdog that's held up for longer than `max_lag_ms` takes the blame itself.
import json
import tasks
import server/scenarios { wait }
import /src/drafts { Draft, plan_of, process, step }
import /src/main { Drops, Flood, Jam }
import ./helpers/benches {
  Bench, on_bench, pause, reset, saved_records, start_pump, start_watchdog, status, write_plan,
}
import ./helpers/samples { pump_plan }

with scenarios, main

const one_step_plan = plan_of([process("arm", "a", [step("a", "a", min_ms: 100, max_ms: 300)])])

type Meanwhile = silence | legal | illegal | backlog | loss

// Resets the watchdog, and sends "arm a" at each of these times after that. Meanwhile it's paused
// from one time until another.
fn Bench.play_with_pause(self, times: [Duration], from: Duration, until: Duration) {
  watchdog = start_watchdog()
  expect reset().exit_code == 0
  start = Clock.monotonic()
  _ = tasks.all(
    () => {
      for time in times {
        wait(start + time - Clock.monotonic())
        @send("arm a")
      }
    },
    () => {
      wait(from)
      pause(watchdog, until - from)
    },
  )
  wait(1ms)
}

test "a held-up watchdog stops the robot and takes the blame, whatever it missed" {
  (times, from, until) = each(
    ([0ms, 200ms, 205ms, 500ms, 700ms], 202ms, 352ms),  // a step that's too short
    ([0ms, 200ms, 310ms, 710ms, 900ms], 300ms, 450ms),  // one that's too long
    ([0ms, 200ms, 400ms, 600ms, 800ms], 390ms, 540ms),  // nothing wrong
  )
  on_bench(() => {
    write_plan(one_step_plan)
    bench = Bench.new()
    bench.play_with_pause(times, from, until)
    expect status().contains(": the watchdog was held up")
    wait(500ms)
    expect bench.signals() == "stop standby permit hold stop"
  })
}

// This goes by when the checkpoints were really sent. All but one of the steps take 200 ms.
test "wherever a pause falls, no step is misjudged by more than the longest lag" {
  took = each(5ms, 49ms, 150ms, 250ms, 351ms, 400ms)
  times = [0ms, 200ms, 200ms + took, 400ms + took, 600ms + took, 800ms + took]

  // The pause catches either end of that step, or comes between checkpoints.
  from = each(100ms, 200ms, 200ms + took) - each(1ms, 20ms)
  length = each(24ms, 51ms, 150ms)
  on_bench(() => {
    write_plan(one_step_plan)
    bench = Bench.new()
    bench.play_with_pause(times, from, from + length)
    verdict = status()
    if verdict.starts_with("permit") {
      expect 50ms <= took <= 350ms and length <= 50ms
    } else if verdict.contains(": the watchdog") {
      expect length >= 25ms
    } else {
      expect verdict.contains(": arm") and not (150ms <= took <= 250ms)
    }
  })
}

test "being idle isn't being held up, and nor is a pause of under half the limit" {
  // A simulated pause lasts for whole milliseconds.
  (max_lag, harmless, too_long) =
    each((2500us, 1ms, 3ms), (9ms, 4ms, 10ms), (50ms, 24ms, 51ms), (10s, 4999ms, 10_001ms))
  eighths = each(0..8)
  on_bench(() => {
    max_lag_ms = F64(max_lag.micros()) / 1000.0
    write_plan(Draft { ..pump_plan(max_ms: 3_600_000), pulse_ms: 3_600_000, max_lag_ms })
    bench = Bench.new()
    watchdog = start_pump(bench)
    wait(max_lag * 20 + max_lag * eighths / 8)
    pause(watchdog, harmless)
    wait(max_lag * 20)
    expect bench.signals() == "" and status().starts_with("permit")

    pause(watchdog, too_long)
    wait(1ms)
    expect bench.signals() == "hold" and status().starts_with("hold: the watchdog was held up")
  })
}

test "a hold-up takes the blame for all that came in it, and the hold counts from its end" {
  (meanwhile, length) = (each(Meanwhile.all), each(100ms, 1s))
  on_bench(() => {
    write_plan(pump_plan())
    bench = Bench.new()
    watchdog = start_pump(bench)
    watchdog.signal(:stop)
    match meanwhile {
      :silence => {}
      :legal => bench.send("pump tick")
      :illegal => bench.send("pump tock")
      :backlog => bench.play("pump", ["tick"], 0ms, 250)
      :loss => Drops.set(1)
    }

    wait(length)
    watchdog.signal(:cont)
    wait(499ms)
    expect bench.signals() == "hold"
    wait(2ms)
    expect bench.signals() == "stop"

    [record] = saved_records().map(text => json.parse(text))[..] else panic("not one record")
    cause = record.at("cause")
    expect cause.at("rule").text() == "held_up" and cause.at("max_ms").int() == 50
    expect 0.0 <= cause.at("took_ms").float() - F64(length.ms()) < 2.0
    expect record.at("recent").items().count() == 2
  })
}

test "a hold-up only counts from a reset until a violation" {
  on_bench(() => {
    bench = Bench.new()
    watchdog = start_watchdog()
    pause(watchdog, 1s)
    expect reset().exit_code == 0
    bench.behave()
    bench.send("arm move")
    wait(1ms)
    pause(watchdog, 1s)
    expect status().starts_with("stop: arm went from move to move")

    expect reset().exit_code == 0
    wait(1s)
    expect bench.signals() == "stop standby permit hold stop standby"
    pause(watchdog, 1s)
    expect status().starts_with("hold: the watchdog was held up")
  })
}

test "a flood that never lets up, or a write that's stuck, is a hold-up too" {
  is_flooded = each(true, false)
  on_bench(() => {
    write_plan(Draft { ..pump_plan(), pulse_ms: 100, max_backlog: 1_000_000_000, max_lag_ms: 5 })
    bench = Bench.new()
    _ = start_pump(bench)
    if is_flooded { Flood.start(100_000) } else { Jam.start(150ms) }
    wait(200ms)
    expect status().starts_with("hold: the watchdog was held up")
  })
}
