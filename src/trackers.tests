import ./fixtures { arm, at }

fn Tracker.outcome(edit self, checkpoint: Str, time: Duration) -> Text {
  @advance(Visit { checkpoint, at: at(time) })?.describe() else "ok"
}

fn arm_at(checkpoint: Str) -> Tracker {
  var tracker = Tracker.new(arm())
  expect tracker.outcome(checkpoint, 0ms) == "ok"
  tracker
}

fn outcome_of_step(from: Str, to: Str, took: Duration) -> Text {
  var tracker = arm_at(from)
  tracker.outcome(to, took)
}

test "a step's limits are inclusive" {
  expect outcome_of_step("sense", "plan", each(2ms, 5ms)) == "ok"
  expect outcome_of_step("sense", "plan", 1999us)
    == "arm went from sense to plan in 1.999ms, under the shortest time of 2ms"
  expect outcome_of_step("sense", "plan", 5001us)
    == "arm went from sense to plan in 5.001ms, over the longest time of 5ms"
}

test "each branch has its own limits, and the slowest sets the deadline" {
  expect outcome_of_step("plan", "move", 6ms) == "ok"
  expect outcome_of_step("plan", "sense", 6ms).ends_with("over the longest time of 4ms")

  tracker = arm_at("plan")
  expect not tracker.is_overdue(at(10ms)) and tracker.is_overdue(at(10_001us))
  expect tracker.overdue_cause().describe() == "arm didn't reach move or sense within 10ms of plan"
}

test "a repeated, skipped or unknown checkpoint is out of order, and leaves the deadline alone" {
  checkpoint = each("sense", "move", "dance")
  var tracker = arm_at("sense")
  expect tracker.outcome(checkpoint, 3ms) == "arm went from sense to {checkpoint}, and not to plan"
  expect tracker.deadline() == at(5ms)
}

test "a process that hasn't been heard from has no deadline, and must begin within its plan" {
  var tracker = Tracker.new(arm())
  expect tracker.outcome("dance", 0ms) == "arm has no checkpoint called dance"
  expect not tracker.is_overdue(MonotonicTime.distant_future())
}

test "the part of a cycle that's under way doesn't count as a clean one" {
  var tracker = arm_at("move")
  expect tracker.outcome("sense", 3ms) == "ok" and tracker.progress is :in_first_cycle
  expect tracker.outcome("plan", 6ms) == "ok" and tracker.progress is :in_first_cycle
  expect tracker.outcome("sense", 9ms) == "ok" and tracker.progress is :cycled
}
