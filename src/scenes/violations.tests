// A process that breaks its plan holds and stops the robot.
import json
import tasks
import server/scenarios { wait }
import /src/drafts { Draft, plan_of, span }
import /src/main
import ./helpers/benches {
  Bench, on_bench, refused, reset, saved_cause, saved_records, start_arm, start_permitted,
  start_pump, start_watchdog, status, write_plan,
}
import ./helpers/samples { demo_plan, pump_plan, retrying_arm }

with scenarios, main

const cycle_span = span("sense", "sense", min_ms: 50, max_ms: 210)

test "a violation holds and stops the robot, until a reset and a clean cycle from every process" {
  on_bench(() => {
    bench = Bench.new()
    _ = start_permitted(bench)
    expect status() == "permit: every process is keeping to its plan\n"
    expect reset() == refused("there's no violation to reset")

    bench.send("arm move")
    bench.behave()
    expect status().starts_with("hold: arm went from move to move, and not to sense")
    expect reset() == refused("the robot hasn't been stopped yet")
    for _ in 0..5 { bench.behave() }
    expect status().starts_with("stop: arm went from move to move, and not to sense")
    expect bench.signals() == "hold stop"

    expect reset().exit_code == 0
    bench.play("arm", ["sense", "plan", "move"], 50ms, 2)
    expect status() == "standby: waiting for a clean cycle from vision\n"
    expect bench.signals() == "standby"
    bench.behave()
    expect bench.signals() == "standby permit"
  })
}

test "silence holds the robot at the deadline, and stops it after the hold time, between pulses" {
  on_bench(() => {
    write_plan(Draft { ..demo_plan(), pulse_ms: 60_000 })
    bench = Bench.new()
    _ = start_permitted(bench)
    for (time, signals) in [(249ms, ""), (3ms, "hold"), (497ms, ""), (3ms, "stop")] {
      wait(time)
      expect bench.signals() == signals
    }

    expect status().starts_with("stop: arm didn't reach sense within 300ms of move")
  })
}

test "any datagram is judged, whether it wakes the watchdog or is queued behind another" {
  datagram: Text = each("", " ", "\n", "\u{0}", "pump tick{" ".repeat(65_497)}x")
  is_queued = each(false, true)
  on_bench(() => {
    write_plan(pump_plan())
    bench = Bench.new()
    _ = start_pump(bench)

    if is_queued { bench.send("pump tick") }
    bench.send(datagram)
    wait(1ms)
    expect bench.signals() == "hold"
    expect status().starts_with("hold: a message wasn't a process and a checkpoint")
  })
}

test "a reset runs out between pulses with no checkpoint at all, and each has its own time" {
  on_bench(() => {
    write_plan(Draft {
      ..demo_plan(),
      pulse_ms: 60_000,
      max_lag_ms: 60_000,
      max_standby_ms: 1500.5,
    })

    bench = Bench.new()
    _ = start_watchdog()
    wait(10s)
    expect reset().exit_code == 0
    wait(1s)
    expect reset() == refused("there's no violation to reset")
    for (time, signals) in [(495ms, "stop standby"), (8ms, "hold"), (490ms, ""), (10ms, "stop")] {
      wait(time)
      expect bench.signals() == signals
    }

    bench.behave()
    expect status().starts_with("stop: no clean cycle came from arm, vision within 1.5005s of the")
    expect json.parse(saved_records()[0]).at("cause").at("rule").text() == "no_clean_cycle"

    expect reset().exit_code == 0
    wait(1200ms)
    for _ in 0..10 { bench.behave() }
    expect bench.signals() == "standby permit"
  })
}

test "a turn too many holds and stops the robot, and is saved" {
  on_bench(() => {
    bench = Bench.new()
    start_arm(bench, plan_of([retrying_arm(max_turns: 3)]))
    bench.play("arm", ["plan", "retry"], 20ms, 4)
    expect bench.signals() == "permit"
    bench.play("arm", ["plan", "retry"], 20ms, 20)
    expect bench.signals() == "hold stop"
    expect status().starts_with("stop: arm went from retry to plan more than 3 times in one cycle")
    expect saved_cause()
      == `{"rule":"too_many_turns","process":"arm",`
        + `"step":{"from":"retry","to":"plan","min_ms":2,"max_ms":40,"max_turns":3}}`
  })
}

test "a span runs out between pulses, whether or not checkpoints keep coming" {
  (is_looping, last) = each((true, "retry"), (false, "plan"))
  on_bench(() => {
    bench = Bench.new()
    arm = retrying_arm(spans: [cycle_span], max_ms: 400)
    start_arm(bench, Draft { pulse_ms: 60_000, processes: [arm] })
    if is_looping {
      bench.play("arm", ["plan", "retry"], 18ms, 5)
    } else {
      bench.play("arm", ["plan"], 180ms, 1)
    }

    for (time, signals) in [(9ms, ""), (3ms, "hold"), (497ms, ""), (3ms, "stop")] {
      wait(time)
      expect bench.signals() == signals
    }

    expect status().starts_with("stop: arm didn't finish the span from sense to sense within 210ms")
    expect saved_cause()
      == `{"rule":"span_overdue","process":"arm",`
        + `"span":{"from":"sense","to":"sense","min_ms":50,"max_ms":210,"unless":[]},`
        + "\"last\":\"{last}\"\}"
  })
}

test "a span that closes too early holds and stops the robot, and is saved" {
  on_bench(() => {
    bench = Bench.new()
    start_arm(bench, plan_of([retrying_arm(spans: [cycle_span])]))
    bench.play("arm", ["plan", "move", "sense"], 12ms, 20)
    expect bench.signals().ends_with("hold stop")

    cause = json.parse(saved_cause())
    expect cause.at("rule").text() == "span_too_early" and cause.at("process").text() == "arm"
    expect cause.at("span").at("min_ms").int() == 50
    expect (cause.at("took_ms").float() - 44.0).abs() < 1.0
  })
}

test "the demo's plan catches a stuck loop by its turns, or by its cycle if it's slow" {
  (gap, cause) = each(
    (50ms, "arm went from plan to retry more than 3 times in one cycle"),
    (200ms, "arm didn't finish the span from sense to sense within 1s, and was last at retry"),
  )
  on_bench(() => {
    bench = Bench.new()
    _ = start_permitted(bench)
    _ = tasks.all(
      () => {
        bench.play("arm", ["sense"], 220ms, 1)
        bench.play("arm", ["plan", "retry"], gap, 2s / (gap * 2))
      },
      () => bench.play("vision", ["grab", "track"], 100ms, 10),
    )
    expect bench.signals() == "permit hold stop" and status().starts_with("stop: {cause}")
  })
}
