// Marks are legal anywhere, and excuse nothing.
import tasks
import server/scenarios { wait }
import /src/drafts { Draft, plan_of, span }
import /src/main
import ./helpers/benches {
  Bench, on_bench, reset, saved_cause, saved_messages, start_arm, start_watchdog, status,
  write_plan,
}
import ./helpers/samples { demo_plan, retrying_arm }

with scenarios, main

const two_marks: List<Text> = ["log_flush", "pedal"]

test "marks keep the permit, excuse no skipped checkpoint, and are saved among the checkpoints" {
  on_bench(() => {
    bench = Bench.new()
    start_arm(bench, Draft { history: 3, processes: [retrying_arm(marks: two_marks)] })
    bench.play("arm", ["pedal", "plan", "pedal", "move", "log_flush", "sense"], 10ms, 2)
    bench.play("arm", ["pedal"], 0ms, 100)
    wait(1ms)
    expect bench.signals() == "permit"

    bench.play("arm", ["log_flush", "move", "pedal"], 0ms, 1)
    wait(1s)
    expect bench.signals() == "hold stop"
    expect saved_cause()
      == `{"rule":"out_of_order","process":"arm","from":"sense","to":"move","expected":["plan"]}`
    expect saved_messages()
      == ["arm move", "arm sense", "arm pedal", "arm pedal", "arm log_flush", "arm move"]
  })
}

test "marks that keep coming put off neither a step's deadline nor a span's" {
  (max_ms, gaps, cause) = each(
    (40, 4, "arm didn't reach plan within 40ms of sense"),
    (400, 38, "arm didn't finish the span from sense to sense within 210ms, and was last at sense"),
  )
  on_bench(() => {
    bench = Bench.new()
    cycle = span("sense", "sense", min_ms: 50, max_ms: 210)
    start_arm(bench, plan_of([retrying_arm([cycle], two_marks, max_ms: F64(max_ms))]))
    bench.play("arm", ["pedal"], 4900us, gaps)
    expect bench.signals() == "permit"
    bench.play("arm", ["pedal"], 5ms, 200)
    expect bench.signals().ends_with("hold stop") and status().starts_with("stop: {cause}")
  })
}

test "processes may send their marks at once, from the reset on, but not each other's" {
  on_bench(() => {
    var plan = demo_plan()
    plan.processes[0].marks = two_marks
    plan.processes[1].marks = ["pedal", "move"]
    write_plan(plan)
    bench = Bench.new()
    _ = start_watchdog()
    expect reset().exit_code == 0
    bench.send("arm pedal")
    _ = tasks.all(
      () => bench.behave(),
      () => bench.play("arm", ["pedal", "log_flush"], 5ms, 30),
      () => bench.play("vision", ["pedal", "move"], 3ms, 50),
    )
    expect bench.signals() == "stop standby permit"

    bench.send("vision log_flush")
    wait(10ms)
    expect status().starts_with("hold: vision went from track to log_flush, and not to grab")
    saved = saved_messages()
    expect saved.count(message => message.starts_with("arm")) == 6 + 50
    expect saved.count(message => message.starts_with("vision")) == 5 + 50
  })
}
