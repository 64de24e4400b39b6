import json
import ./fixtures { at, span }
import ./messages
import ./plans { Plan, Process, Span }

fn Monitor.hear_all(edit self, heard: [(Str, Duration)]) {
  for (text, time) in heard { @hear(messages.parse(text), at(time)) }
}

fn Monitor.cause(self) -> Text {
  if @latch is :tripped(violation) { violation.cause.describe() } else { "none" }
}

// Both processes have completed a cycle at 4 ms. The arm is due by 9 ms, and the pump by 24 ms.
fn permitted(plan: Plan = fixtures.plan()) -> Monitor {
  var monitor = Monitor.new(plan)
  monitor.reset(at(0ms))
  monitor.hear_all([("arm sense", 0ms), ("pump tick", 0ms), ("arm plan", 2ms), ("arm sense", 4ms)])
  expect monitor.signal(at(4ms)) is :standby
  monitor.hear_all([("pump tick", 4ms)])
  expect monitor.signal(at(4ms)) is :permit
  monitor
}

fn in_standby(limit: Duration) -> Monitor {
  var monitor = Monitor.new(Plan { ..fixtures.plan(), max_standby: limit })
  monitor.reset(at(100ms))
  monitor
}

test "nothing is permitted or judged before the first reset" {
  var monitor = Monitor.new(fixtures.plan())
  monitor.hear_all([("pump tick", 0ms), ("pump tick", 2ms), ("noise", 3ms)])
  expect monitor.latch is :never_reset and monitor.signal(at(3ms)) is :stop
}

test "a violation holds and then stops, and a reset has to wait for the stop and the record" {
  var monitor = permitted()
  expect monitor.reset(at(4ms)) fails :already_armed
  monitor.hear_all([("arm move", 5ms)])
  expect monitor.signal(at(5ms)) is :hold and monitor.signal(at(10_999us)) is :hold
  expect monitor.reset(at(10_999us)) fails :still_holding
  expect monitor.next_change(at(5ms)) == at(11ms) and monitor.next_change(at(11ms)) is none
  expect monitor.signal(at(11ms)) is :stop

  expect monitor.reset(at(11ms)) fails :not_saved
  monitor.note_saving(:failed("the disk is full"))
  expect monitor.reset(at(11ms)) fails :not_saved
  monitor.note_saving(:saved("first.json"))
  monitor.reset(at(11ms))
  expect monitor.signal(at(11ms)) is :standby and monitor.next_change(at(11ms)) is none
}

test "the first cause outlasts later violations and later good behavior" {
  var monitor = permitted()
  monitor.hear_all([("arm move", 5ms), ("arm plan", 7ms), ("noise", 8ms), ("arm sense", 9ms)])
  monitor.check_deadlines(at(1h))
  expect monitor.cause() == "arm went from sense to move, and not to plan"
}

test "one process's heartbeats don't cover for another's silence" {
  var monitor = permitted()
  monitor.hear_all([("pump tick", 6ms), ("pump tick", 9ms)])
  expect monitor.signal(at(9ms)) is :permit and monitor.next_change(at(9ms)) == at(9001us)
  monitor.hear_all([("pump tick", 11ms)])
  expect monitor.cause() == "arm didn't reach plan within 5ms of sense"
}

test "the earliest missed deadline is the cause, even when it's noticed after others" {
  var monitor = permitted()
  monitor.hear_all([("arm plan", 9ms), ("arm move", 19ms), ("arm sense", 23ms), ("noise", 1h)])
  expect monitor.cause() == "pump didn't reach tick within 20ms of tick"
}

test "the longest lag is inclusive, and counts from when the watchdog last caught up" {
  var monitor = permitted(Plan { ..fixtures.plan(), max_lag: 4ms })
  monitor.catch_up(at(3ms))
  monitor.hear_all([("arm plan", 7ms)])
  expect monitor.signal(at(7ms)) is :permit
  match each(0..4) {
    0 => monitor.hear_all([("pump tick", 7001us)])
    1 => monitor.check_deadlines(at(7001us))
    2 => monitor.fall_behind(200, at(7001us))
    else => monitor.lose(1, at(7001us))
  }

  expect monitor.cause()
    == "the watchdog was held up: it went 4.001ms without catching up, over the longest lag of 4ms"
}

test "a message from outside the plan is a violation" {
  (text, cause) = each(
    ("leg tick", "leg isn't in the plan, and sent tick"),
    ("reset", "a message wasn't a process and a checkpoint: \"reset\""),
  )
  var monitor = permitted()
  monitor.hear_all([(text, 5ms)])
  expect monitor.cause() == cause
}

test "cycles from before a reset don't count, and a violation in standby needs another reset" {
  var monitor = permitted()
  monitor.hear_all([("noise", 5ms), ("arm sense", 8ms), ("pump tick", 9ms)])
  monitor.note_saving(:saved("first.json"))
  monitor.reset(at(11ms))
  monitor.hear_all([
    ("arm plan", 11ms),
    ("arm sense", 12ms),
    ("pump tick", 12ms),
    ("pump tick", 13ms),
  ])
  expect monitor.signal(at(13ms)) is :standby

  monitor.hear_all([("pump tick", 13ms), ("arm plan", 15ms), ("arm sense", 16ms)])
  expect monitor.signal(at(16ms)) is :hold
  expect monitor.cause().starts_with("pump went from tick to tick in 0")
}

test "the limit on standby is inclusive, and ends once the permit is earned" {
  var monitor = in_standby(6ms)
  monitor.hear_all([
    ("arm sense", 100ms),
    ("pump tick", 100ms),
    ("arm plan", 102ms),
    ("arm sense", 104ms),
  ])
  var late = copy monitor
  late.hear_all([("pump tick", 106_001us)])
  expect late.cause() == "no clean cycle came from pump within 6ms of the reset"

  monitor.hear_all([("pump tick", 106ms), ("arm plan", 108ms)])
  expect monitor.signal(at(108ms)) is :permit and monitor.next_change(at(108ms)) == at(118_001us)
}

test "the limit on standby is a deadline like the others, and loses a tie" {
  (limit, cause) = each(
    (4999us, "no clean cycle came from arm, pump within 4.999ms of the reset"),
    (5ms, "arm didn't reach plan within 5ms of sense"),
    (5001us, "arm didn't reach plan within 5ms of sense"),
  )
  var monitor = in_standby(limit)
  monitor.hear_all([("arm sense", 100ms), ("noise", 1h)])
  expect monitor.cause() == cause
}

test "turns count in standby too, and a reset forgets them" {
  var monitor = Monitor.new(Plan { ..fixtures.plan(), processes: [fixtures.retrying_arm(1)] })
  for start in [0ms, 100ms] {
    monitor.reset(at(start))
    monitor.hear_all([("arm plan", start), ("arm retry", start + 1ms), ("arm plan", start + 2ms)])
    expect monitor.signal(at(start + 2ms)) is :standby
    monitor.hear_all([("arm retry", start + 3ms)])
    expect monitor.cause() == "arm went from plan to retry more than 1 time in one cycle"
    monitor.note_saving(:saved("record.json"))
  }
}

test "in a tie, any step's deadline comes first, then spans in order, and then standby" {
  (arm_limit, pump_heard, cause) = each(
    (20ms, 100ms, "pump didn't reach tick within 20ms of tick"),
    (
      20ms,
      101ms,
      "arm didn't finish the span from sense to move within 20ms, and was last at plan",
    ),
    (21ms, 101ms, "arm didn't finish the span from plan to move within 15ms, and was last at plan"),
  )
  arm_spans = [span("sense", "move", 0ms, arm_limit), span("plan", "move", 0ms, 15ms)]
  arm = Process { ..fixtures.retrying_arm(), spans: arm_spans }
  pump = Process { ..fixtures.pump(), spans: [span("tick", "tick", 0ms, 120ms - pump_heard)] }
  var monitor = Monitor.new(Plan { ..fixtures.plan(), max_standby: 20ms, processes: [arm, pump] })
  monitor.reset(at(100ms))
  monitor.hear_all([("arm sense", 100ms), ("pump tick", pump_heard), ("arm plan", 105ms)])
  monitor.hear_all([("arm retry", 110ms), ("arm plan", 115ms), ("noise", 1h)])
  expect monitor.cause() == cause
}

test "a cycle that's too short earns no permit, and a reset forgets the open spans" {
  pump = Process { ..fixtures.pump(), spans: [span("tick", "tick", 5ms, 8ms)] }
  var monitor = Monitor.new(Plan { ..fixtures.plan(), processes: [pump] })
  monitor.reset(at(0ms))
  monitor.hear_all([("pump tick", 0ms), ("pump tick", 4ms)])
  expect monitor.signal(at(4ms)) is :hold and monitor.unready() == ["pump"]

  monitor.note_saving(:saved("record.json"))
  monitor.reset(at(100ms))
  monitor.hear_all([("pump tick", 100ms), ("pump tick", 105ms)])
  expect monitor.signal(at(113ms)) is :permit and monitor.signal(at(113_001us)) is not :permit
}

test "a mark is legal anywhere, and its process carries on from where it was" {
  (next, time, cause) = each(
    ("arm plan", 6ms, "none"),
    ("arm plan", 9ms, "none"),
    ("arm plan", 5999us, "arm went from sense to plan in 1.999ms, under the shortest time of 2ms"),
    ("arm move", 6ms, "arm went from sense to move, and not to plan"),
    ("arm sense", 6ms, "arm went from sense to sense, and not to plan"),
    ("pump pedal", 6ms, "pump went from tick to pedal, and not to tick"),
  )
  var monitor = permitted(fixtures.plan_with_marks())
  monitor.hear_all([("arm pedal", 4ms), ("arm pedal", 4ms), ("arm log_flush", 5ms), (next, time)])
  expect monitor.cause() == cause
}

test "a process that only sends marks misses its deadline" {
  var monitor = permitted(fixtures.plan_with_marks())
  monitor.hear_all([("arm pedal", 6ms), ("arm pedal", 9ms)])
  expect monitor.signal(at(9ms)) is :permit and monitor.next_change(at(9ms)) == at(9001us)
  monitor.hear_all([("arm pedal", 9001us)])
  expect monitor.cause() == "arm didn't reach plan within 5ms of sense"
}

test "marks before the first checkpoint start no deadline and earn nothing" {
  var monitor = Monitor.new(fixtures.plan_with_marks())
  monitor.reset(at(0ms))
  monitor.hear_all([("arm pedal", 0ms), ("arm pedal", 1h)])
  expect monitor.signal(at(1h)) is :standby and monitor.next_change(at(1h)) is none

  (next, cause) = each(("arm move", "none"), ("pump pedal", "pump has no checkpoint called pedal"))
  monitor.hear_all([(next, 1h)])
  expect monitor.cause() == cause
}

// A slow model, which keeps no state but the checkpoints since the reset. It leaves the marks out.
data Logged { process: Process, checkpoint: Text, time: Duration }

fn visits_of(log: [Logged], process: Process) -> List<Logged> {
  log.filter(entry => entry.process.name == process.name)
}

// Returns the rule that the next checkpoint breaks, by its name in a record.
fn model_broken_rule(log: [Logged], next: Logged) -> Text? {
  steps = next.process.steps
  earlier = visits_of(log, next.process)
  last = earlier.last() else {
    return if steps.any(step => step.from == next.checkpoint) { none } else { "unknown_checkpoint" }
  }

  step = steps.first_where(step => step.from == last.checkpoint and step.to == next.checkpoint)
    else return "out_of_order"
  if next.time < last.time + step.shortest { return "too_early" }
  if next.time > last.time + step.longest { return "too_late" }

  last_start = earlier.find_last_where(entry => entry.checkpoint == next.process.start) else 0
  cycle = earlier[last_start..].map(entry => entry.checkpoint) + [next.checkpoint]
  var turns = 0
  for i in 1..cycle.size {
    if cycle[i - 1] == step.from and cycle[i] == step.to { turns += 1 }
  }

  if step.max_turns is some(limit) and turns > limit { return "too_many_turns" }
  if model_short_span(log, next) is not none { "span_too_early" } else { none }
}

// An open span dates from the first `from` that nothing has closed or dropped since.
fn model_opened(log: [Logged], process: Process, span: Span) -> Duration? {
  visits = visits_of(log, process)
  enders = span.unless + [span.to]
  for i, visit in visits {
    has_ended = visits[i + 1..].any(later => enders.has(later.checkpoint))
    if visit.checkpoint == span.from and not has_ended { return visit.time }
  }

  none
}

// Returns the first span that the next checkpoint closes too early, as a record has it.
fn model_short_span(log: [Logged], next: Logged) -> Text? {
  for span in next.process.spans {
    took = next.time - (model_opened(log, next.process, span) else continue)
    if span.to == next.checkpoint and took < span.shortest {
      return ",\"span\":{json.encode(span)},\"took_ms\":{took.ms()}\}"
    }
  }

  none
}

fn model_deadline(log: [Logged], process: Process) -> Duration? {
  visits = visits_of(log, process)
  last = try visits.last()
  ways_on = process.steps.filter(step => step.from == last.checkpoint)
  ways_on.map(step => last.time + step.longest).max()
}

fn model_unready(log: [Logged], plan: Plan) -> List<Text> {
  plan.processes
    .filter(
      process => visits_of(log, process).count(entry => entry.checkpoint == process.start) < 2
    )
    .map(process => process.name)
}

data Deadline { due: Duration, blame: Text }

// Returns every deadline, in the order that settles a tie.
fn model_deadlines(log: [Logged], plan: Plan, reset_time: Duration) -> List<Deadline> {
  var deadlines = plan.processes.filter_map(process => {
    Deadline { due: try model_deadline(log, process), blame: blaming(process, "overdue") }
  })

  for process in plan.processes {
    visits = visits_of(log, process)
    for span in process.spans {
      due = (model_opened(log, process, span) else continue) + span.longest
      facts = ",\"span\":{json.encode(span)},\"last\":\"{visits[visits.size - 1].checkpoint}\"\}"
      deadlines.push(Deadline { due, blame: blaming(process, "span_overdue") + facts })
    }
  }

  unready = model_unready(log, plan)
  if plan.max_standby is some(limit) and not unready.is_empty() {
    blame = `{"rule":"no_clean_cycle","max_ms":9,"processes":` + json.encode(unready)
    deadlines.push(Deadline { due: reset_time + limit, blame })
  }

  deadlines
}

type Gap = Int where 0 <= it <= 6

// Most actions follow the plan, so that runs get as far as a permit. An arm that can retry does
// that in place of giving up.
type Action = arm_goes_on | arm_gives_up | pump_ticks | arm_sends(Checkpoint) | reset
type Checkpoint = sense | plan | move | retry | dance

fn checkpoint_for(plan: Plan, action: Action, log: [Logged], time: Duration) -> Logged? {
  (arm, pump) = (plan.processes[0], plan.processes[1])
  visits = visits_of(log, arm)
  from = visits.last()?.checkpoint else "move"
  ways_on = arm.steps.filter(step => step.from == from)
  match action {
    :arm_goes_on => Logged { process: arm, checkpoint: ways_on[0].to, time }
    :arm_gives_up => Logged { process: arm, checkpoint: ways_on[ways_on.size - 1].to, time }
    :pump_ticks => Logged { process: pump, checkpoint: "tick", time }
    :arm_sends(checkpoint) => Logged { process: arm, checkpoint: checkpoint.name, time }
    :reset => none
  }
}

// Returns how a cause begins in a record.
fn blaming(process: Process, rule: Str) -> Text {
  "\{\"rule\":\"{rule}\",\"process\":\"{process.name}\""
}

data DrawnSpan { from: Checkpoint, to: Checkpoint, unless: Checkpoint?, least: Gap, spare: Gap }

// The limits let the arm through the cycle that every comparison begins with.
fn DrawnSpan.span(self) -> Span {
  shortest = if @from == @to or @to is :move | :retry { 1ms * @least } else { 0ms }
  Span {
    from: @from.name,
    to: @to.name,
    shortest: if @to is :sense { min(shortest, 4ms) } else { shortest },
    longest: max(shortest, 4ms) + 2ms * @spare,
    unless: if @unless is some(other) and other != @to { [other.name] } else { [] },
  }
}

fn compare_with_model(plan: Plan, actions: [(Gap, Action)]) {
  var reset_time = 0ms
  var monitor = permitted(plan), time = 4ms, caught_up = 0ms, blame: Text? = none, stop_time = 0ms
  var log = [
    (0, "sense", 0ms),
    (1, "tick", 0ms),
    (0, "plan", 2ms),
    (0, "sense", 4ms),
    (1, "tick", 4ms),
  ].map(((index, checkpoint, when)) => Logged {
    process: plan.processes[index],
    checkpoint,
    time: when,
  })

  for (gap, action) in actions {
    time += 1ms * gap
    next = checkpoint_for(plan, action, log, time)
    if next is some(entry) {
      monitor.hear(:checkpoint(entry.process.name, entry.checkpoint), at(time))
    } else {
      monitor.check_deadlines(at(time))
      monitor.catch_up(at(time))
      monitor.note_saving(:saved("record.json"))
      monitor.reset(at(time)) catch Refusal(_) {}
    }

    if blame is none {
      stop_time = time + plan.hold_time
      missed = model_deadlines(log, plan, reset_time).filter(deadline => deadline.due < time)
      if time > caught_up + plan.max_lag {
        blame = `{"rule":"held_up","took_ms":` + "{(time - caught_up).ms()},\"max_ms\":8\}"
      } else if missed.sorted_by(deadline => deadline.due).first() is some(first) {
        blame = first.blame
      } else if next is some(entry) and not entry.process.marks.has(entry.checkpoint) {
        if model_broken_rule(log, entry) is some(rule) {
          facts = if rule == "span_too_early" { model_short_span(log, entry) } else { none }
          blame = blaming(entry.process, rule) + (facts else "")
        } else {
          log.push(entry)
        }
      }
    } else if action is :reset and time >= stop_time {
      blame = none
      reset_time = time
      log.clear()
    }

    if next is none { caught_up = time }
    if blame is some(cause) {
      expect monitor.signal(at(time)) == if time < stop_time { :hold } else { :stop }
      :tripped(violation) = monitor.latch else panic("it holds or stops")
      expect json.encode(violation.cause).starts_with(cause)
    } else {
      have_cycled = model_unready(log, plan).is_empty()
      expect monitor.signal(at(time)) == if have_cycled { :permit } else { :standby }
      deadlines = model_deadlines(log, plan, reset_time).map(deadline => deadline.due)
      expect monitor.next_change(at(time)) == deadlines.min().map(due => at(due + 1us))
    }
  }
}

test "the signal, the blame and the next deadline match the model" (actions: List<(Gap, Action)>) {
  plan = Plan { ..fixtures.plan(), max_lag: each(24h, 8ms), max_standby: each(none, 9ms) }
  compare_with_model(plan, actions)
}

test "the signal, the blame and the next deadline match the model when the arm has a loop with a limit" (
  actions: List<(Gap, Action)>,
) {
  processes = [fixtures.retrying_arm(max_turns: each(1, 2)), fixtures.pump()]
  compare_with_model(Plan { ..fixtures.plan(), processes }, actions)
}

test "the signal, the blame and the next deadline match the model with any spans" (
  drawn: [DrawnSpan; 3],
  spare: Gap,
  actions: List<(Gap, Action)>,
) {
  arm = Process { ..fixtures.retrying_arm(max_turns: 2), spans: drawn.map(span => span.span()) }
  pump = Process { ..fixtures.pump(), spans: [span("tick", "tick", 2ms, 14ms + 1ms * spare)] }
  plan = Plan { ..fixtures.plan(), max_standby: each(none, 9ms), processes: [arm, pump] }
  compare_with_model(plan, actions)
}

// Where there's no action, the arm sends a mark. Its checkpoint `move` is one of the pump's marks.
test "the signal, the blame and the next deadline match the model with marks" (
  drawn: [DrawnSpan; 2],
  actions: List<(Gap, Action?)>,
) {
  spans = drawn.map(span => span.span())
  arm = Process { ..fixtures.retrying_arm(max_turns: 2), spans, marks: ["pedal", "dance"] }
  processes = [arm, Process { ..fixtures.pump(), marks: ["move"] }]
  compare_with_model(
    Plan { ..fixtures.plan(), max_lag: each(24h, 8ms), max_standby: each(none, 9ms), processes },
    actions.map(((gap, action)) => (gap, action else :arm_sends(:dance))),
  )
}
