// What `check` says of a plan, and which plans both it and `run` refuse.
import server/scenarios { CommandResult, run_command, write_file }
import /src/drafts { Draft, DraftProcess, DraftSpan, plan_of, process, span, step }
import /src/main
import ./helpers/benches { on_bench, run_arguments, write_plan }
import ./helpers/samples { arm, demo_plan, retrying_arm, vision }

with scenarios, main

fn expect_listing(plan: Draft, stdout: Str) {
  on_bench(() => {
    write_plan(plan)
    expect run_command("check plan.json") == CommandResult { stdout }
  })
}

fn expect_refusal_of_file(file: Str, reason: Str) {
  on_bench(() => {
    write_file("plan.json", file)
    expect run_command(each("check plan.json", run_arguments))
      == CommandResult { exit_code: 2, stderr: "watchdog: plan.json: {reason}\n" }
  })
}

fn expect_refusal(plan: Draft, reason: Str) { expect_refusal_of_file(plan.file(), reason) }

fn no_effect(name: Str, from: Str, to: Str, start: Str) -> Text {
  "{name}: max_turns has no effect on the step from {from} to {to}, as {start} is the start"
}

test "check lists a plan's processes, or says what's wrong" {
  on_bench(() => {
    expect run_command("check plan.json")
      == CommandResult { stdout: "arm: 6 steps, 1 span\nvision: 2 steps\n" }
    expect run_command("check x")
      == CommandResult { exit_code: 2, stderr: "watchdog: x: no such file or folder\n" }

    write_file("bad.json", demo_plan().file_with_typo(`"to":"move"`, `"to":"mvoe"`))
    expect run_command("check bad.json")
      == CommandResult { exit_code: 2, stderr: "watchdog: bad.json: arm: no step leaves mvoe\n" }
  })
}

test "check counts the spans, and warns of a loop that has no limit" {
  two_spans = [span("sense", "sense", 30, 200), span("sense", "move", 0, 20, unless: ["sense"])]
  three_loops = DraftProcess {
    name: "arm",
    start: "sense",
    steps: [
      step("boot", "boot"),
      step("boot", "sense"),
      step("sense", "plan"),
      step("plan", "retry", max_turns: 3),
      step("retry", "plan"),
      step("plan", "move"),
      step("wait", "move"),
      step("move", "wait"),
      step("move", "sense"),
    ],
    spans: [span("sense", "sense", 0, 500, unless: ["wait"])],
  }

  self_loop = [
    step("boot", "sense"),
    step("sense", "move"),
    step("move", "retry"),
    step("retry", "retry"),
    step("retry", "sense"),
  ]
  (processes, stdout): (List<DraftProcess>, Str) = each(
    (
      [retrying_arm(two_spans), vision([span("grab", "grab", 40.5, 600)])],
      "arm: 5 steps, 2 spans\nvision: 2 steps, 1 span\n",
    ),
    (
      [three_loops, vision()],
      "arm: 9 steps, 1 span\narm: no limit on the turns at wait\nvision: 2 steps\n",
    ),
    (
      [retrying_arm([span("sense", "move", 0, 200)])],
      "arm: 5 steps, 1 span\narm: no limit on the turns at plan\n",
    ),
    ([retrying_arm(spans: [], max_turns: 1)], "arm: 5 steps\n"),
    ([process("arm", "sense", self_loop)], "arm: 5 steps\narm: no limit on the turns at retry\n"),
  )
  expect_listing(plan_of(processes), stdout)
}

test "check counts the marks last, and they make no difference to its warning" {
  (processes, stdout): (List<DraftProcess>, Str) = each(
    (
      [retrying_arm([span("sense", "sense", 30, 200)], ["log_flush", "pedal"]), vision(marks: [])],
      "arm: 5 steps, 1 span, 2 marks\nvision: 2 steps\n",
    ),
    (
      [arm(marks: ["pedal"]), vision(marks: ["pedal", "move"])],
      "arm: 3 steps, 1 mark\nvision: 2 steps, 2 marks\n",
    ),
    (
      [retrying_arm(marks: ["pedal"])],
      "arm: 5 steps, 1 mark\narm: no limit on the turns at plan\n",
    ),
  )
  expect_listing(plan_of(processes), stdout)
}

test "max_turns may be on a step to another process's start" {
  steps = arm().steps + [step("plan", "grab", max_turns: 3), step("grab", "plan")]
  plan = plan_of([process("arm", "sense", steps), vision()])
  expect_listing(plan, "arm: 5 steps\nvision: 2 steps\n")
}

test "max_turns may be on a step away from the start that no cycle can take twice" {
  steps = [step("sense", "plan"), step("plan", "move", max_turns: 1), step("move", "sense")]
  expect_listing(plan_of([process("arm", "sense", steps)]), "arm: 3 steps\n")
}

test "check accepts the longest history" {
  heart = process("heart", "beat", [step("beat", "beat", 0.5, 0.5)])
  (history, processes, stdout): (Int, List<DraftProcess>, Str) = each(
    (1_000_000, [arm(marks: ["pedal"]), vision()], "arm: 3 steps, 1 mark\nvision: 2 steps\n"),
    (2_000_000, [heart], "heart: 1 step\n"),
  )
  expect_listing(Draft { history, processes }, stdout)
}

test "neither check nor run accepts a misspelled setting" {
  file = Draft { max_backlog: 500, processes: [arm()] }.file_with_typo("max_backlog", "max_backlg")
  expect_refusal_of_file(file, "line 1: max_backlg isn't allowed here. Did you mean max_backlog?")
}

test "neither check nor run accepts a repeated process or step, or a step that leads nowhere" {
  misspelled = arm().steps + [step("plan", "mvoe")]
  (processes, reason): (List<DraftProcess>, Str) = each(
    ([arm(), arm()], "arm is listed twice"),
    ([process("arm", "sense", misspelled)], "arm: no step leaves mvoe"),
    (
      [process("arm", "sense", misspelled + [step("sense", "plan", 5, 90)])],
      "arm: the step from sense to plan is listed twice",
    ),
  )
  expect_refusal(plan_of(processes), reason)
}

test "neither check nor run accepts a plan with a dead end" {
  cycle = [step("sense", "move"), step("move", "sense")]
  stuck = process("arm", "sense", cycle + [step("move", "retry"), step("retry", "retry")])
  expect_refusal(plan_of([stuck]), "arm: no path leads from retry back to sense")
}

test "neither check nor run accepts a max_turns of 0" {
  plan = plan_of([retrying_arm(max_turns: 0)])
  expect_refusal(plan, `"processes[0].steps[4].max_turns": must be above 0`)
}

test "neither check nor run accepts a mistake in a span" {
  to_move = span("sense", "move", 0, 60)
  skipping = DraftProcess {
    ..retrying_arm([DraftSpan { ..to_move, max_ms: 19.5, unless: ["skip"] }]),
    steps: [step("sense", "skip", 1), step("skip", "move", 1)] + retrying_arm().steps,
  }

  (mistaken, reason) = each(
    (
      retrying_arm([DraftSpan { ..to_move, unless: ["idle"] }]),
      "names idle, which isn't one of its checkpoints",
    ),
    (
      retrying_arm([to_move, DraftSpan { ..to_move, max_ms: 90, unless: ["retry"] }]),
      "is listed twice",
    ),
    (retrying_arm([DraftSpan { ..to_move, unless: ["plan"] }]), "has no path that avoids plan"),
    (skipping, "takes at least 20ms, over its longest time of 19.5ms"),
  )
  expect_refusal(plan_of([mistaken]), "arm: the span from sense to move {reason}")
}

test "neither check nor run accepts a mistake in a mark, or a span that names one" {
  (mistaken, reason) = each(
    (arm(marks: ["sense"]), "the mark sense is also a checkpoint"),
    (arm(marks: ["pedal", "move", "pedal"]), "the mark move is also a checkpoint"),
    (arm(marks: ["pedal", "pedal", "move"]), "the mark pedal is listed twice"),
    (
      arm([span("sense", "move", 0, 15)], marks: ["move"]),
      "the span from sense to move takes at least 20ms, over its longest time of 15ms",
    ),
    (
      arm([span("sense", "move", 0, 80, unless: ["pedal"])], marks: ["pedal"]),
      "the span from sense to move names pedal, which isn't one of its checkpoints",
    ),
  )
  expect_refusal(plan_of([mistaken]), "arm: {reason}")
}

test "neither check nor run accepts max_turns on a step that leaves or reaches the start" {
  first_limited = [step("sense", "plan", max_turns: 1), step("plan", "move"), step("move", "sense")]
  parking = [
    step("sense", "plan"),
    step("plan", "retry", max_turns: 3),
    step("retry", "plan"),
    step("plan", "park"),
    step("park", "sense", max_turns: 2),
    step("plan", "move"),
    step("move", "sense", max_turns: 2),
  ]
  (mistaken, reason): (DraftProcess, Text) = each(
    (process("arm", "sense", first_limited), no_effect("arm", "sense", "plan", start: "sense")),
    (process("arm", "sense", parking), no_effect("arm", "park", "sense", start: "sense")),
    (
      process("heart", "beat", [step("beat", "beat", max_turns: 3)]),
      no_effect("heart", "beat", "beat", start: "beat"),
    ),
    (
      process("arm", "sense", first_limited, marks: ["pedal", "pedal"]),
      "arm: the mark pedal is listed twice",
    ),
  )
  expect_refusal(plan_of([mistaken]), reason)
}

test "neither check nor run accepts too long a history, which is a plan's last mistake" {
  heart = process("heart", "beat", [step("beat", "beat")])
  limited = process("vision", "grab", [step("grab", "track"), step("track", "grab", max_turns: 5)])
  (history, processes, reason): (Int, List<DraftProcess>, Text) = each(
    (666_667, [arm(), vision(), heart], "history can be at most 666666 with 3 processes"),
    (1_000_001, [arm(), limited], no_effect("vision", "track", "grab", start: "grab")),
  )
  expect_refusal(Draft { history, processes }, reason)
}
