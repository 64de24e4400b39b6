import ./fixtures { arm, at, retrying_arm, span }
import ./plans { Span, Step }

fn Tracker.outcome(edit self, checkpoint: Str, time: Duration) -> Text {
  @advance(Visit { checkpoint, at: at(time) })?.describe() else "ok"
}

fn arm_at(checkpoint: Str) -> Tracker {
  var tracker = Tracker.new(arm())
  expect tracker.outcome(checkpoint, 0ms) == "ok"
  tracker
}

fn outcome_of_step(from: Str, to: Str, took: Duration) -> Text {
  var tracker = arm_at(from)
  tracker.outcome(to, took)
}

test "a step's limits are inclusive" {
  expect outcome_of_step("sense", "plan", each(2ms, 5ms)) == "ok"
  expect outcome_of_step("sense", "plan", 1999us)
    == "arm went from sense to plan in 1.999ms, under the shortest time of 2ms"
  expect outcome_of_step("sense", "plan", 5001us)
    == "arm went from sense to plan in 5.001ms, over the longest time of 5ms"
}

test "each branch has its own limits, and the slowest sets the deadline" {
  expect outcome_of_step("plan", "move", 6ms) == "ok"
  expect outcome_of_step("plan", "sense", 6ms).ends_with("over the longest time of 4ms")

  tracker = arm_at("plan")
  expect not tracker.is_overdue(at(10ms)) and tracker.is_overdue(at(10_001us))
  expect tracker.overdue_cause().describe() == "arm didn't reach move or sense within 10ms of plan"
}

test "a repeated, skipped or unknown checkpoint is out of order, and leaves the deadline alone" {
  checkpoint = each("sense", "move", "dance")
  var tracker = arm_at("sense")
  expect tracker.outcome(checkpoint, 3ms) == "arm went from sense to {checkpoint}, and not to plan"
  expect tracker.deadline() == at(5ms)
}

test "a process that hasn't been heard from has no deadline, and must begin within its plan" {
  var tracker = Tracker.new(arm())
  expect tracker.outcome("dance", 0ms) == "arm has no checkpoint called dance"
  expect not tracker.is_overdue(MonotonicTime.distant_future())
}

test "the part of a cycle that's under way doesn't count as a clean one" {
  var tracker = arm_at("move")
  expect tracker.outcome("sense", 3ms) == "ok" and tracker.progress is :in_first_cycle
  expect tracker.outcome("plan", 6ms) == "ok" and tracker.progress is :in_first_cycle
  expect tracker.outcome("sense", 9ms) == "ok" and tracker.progress is :cycled
}

// Visits these checkpoints 2 ms apart, and returns the first rule that's broken.
fn Tracker.walk(edit self, checkpoints: Str) -> Text {
  for checkpoint in checkpoints.words() {
    time = if @last is some(last) { last.at + 2ms } else { at(0ms) }
    if @advance(Visit { checkpoint, at: time }) is some(cause) { return cause.describe() }
  }

  "ok"
}

test "a step's turns are counted from the first checkpoint, and again from each start" {
  var tracker = Tracker.new(retrying_arm(max_turns: 2))
  expect tracker.walk(each("plan", "retry plan", "sense plan retry plan retry plan sense plan"))
    == "ok"
  expect tracker.walk("retry plan retry plan") == "ok"
  expect tracker.walk("retry") == "arm went from plan to retry more than 2 times in one cycle"
}

test "a step's own times take the blame ahead of its turns" {
  var tracker = Tracker.new(retrying_arm(max_turns: 1))
  expect tracker.walk("plan retry plan") == "ok"
  expect tracker.outcome("retry", 4ms).ends_with("under the shortest time of 1ms")
  expect tracker.outcome("retry", 11ms).ends_with("over the longest time of 6ms")
  expect tracker.outcome("retry", 5ms).ends_with("more than 1 time in one cycle")
  expect tracker.deadline() == at(14ms)
}

test "a step that leaves or reaches the start never runs out of turns" {
  steps = arm().steps.map(step => Step { ..step, max_turns: 1 })
  var tracker = Tracker.new(Process { ..arm(), steps })
  expect tracker.walk("move sense plan sense plan move sense plan sense") == "ok"
}

fn arm_with(spans: [Span]) -> Tracker { Tracker.new(Process { ..retrying_arm(), spans }) }

test "a span's limits are inclusive, and it closes by any path" {
  var tracker = arm_with([span("sense", "move", 9ms, 11ms)])
  expect tracker.walk("sense plan retry plan") == "ok"
  expect not tracker.is_overdue(at(11ms)) and tracker.is_overdue(at(11_001us))
  expect tracker.overdue_cause().describe()
    == "arm didn't finish the span from sense to move within 11ms, and was last at plan"
  expect tracker.outcome("move", 8999us)
    == "arm went from sense to move in 8.999ms, under the span's shortest time of 9ms"
  expect tracker.outcome("move", 9ms) == "ok" and tracker.deadline() == at(14ms)
}

test "passing from again doesn't restart a span, unless that drops it" {
  (unless, deadline): (List<plans.Name>, Duration) = each(([], 7ms), (["plan"], 11ms))
  var tracker = arm_with([Span { ..span("plan", "move", 0ms, 7ms), unless }])
  expect tracker.walk("plan retry plan") == "ok" and tracker.deadline() == at(deadline)
}

test "a span that's dropped or was never opened isn't judged" {
  var tracker = arm_with([Span { ..span("sense", "move", 9ms, 9ms), unless: ["retry"] }])
  expect tracker.walk(each("plan move", "sense plan retry plan move")) == "ok"
  expect not tracker.is_span_due_first()
}

test "a span from start to start limits every cycle" {
  var tracker = arm_with([span("sense", "sense", 5ms, 7ms)])
  expect tracker.walk("sense plan move sense plan move sense plan") == "ok"
  expect tracker.deadline() == at(19ms)
  expect tracker.walk("sense").ends_with("in 4ms, under the span's shortest time of 5ms")
}

test "turns take the blame ahead of the first span written, and what's blamed changes nothing" {
  (max_turns, blame) = each((1, "more than 1 time in one cycle"), (2, "shortest time of 8ms"))
  spans = [span("retry", "retry", 8ms, 9ms), span("plan", "retry", 2ms, 3ms)]
  var tracker = Tracker.new(Process { ..retrying_arm(max_turns), spans })
  expect tracker.walk("plan retry plan") == "ok"
  expect tracker.outcome("retry", 5ms).ends_with(blame) and tracker.deadline() == at(7ms)
}
