import ./fixtures { at }
import ./messages

fn Monitor.hear_all(edit self, heard: [(Str, Duration)]) {
  for (text, time) in heard { @hear(messages.parse(text), at(time)) }
}

fn Monitor.cause(self) -> Text {
  if @latch is :tripped(violation) { violation.cause.describe() } else { "none" }
}

// Both processes have completed a cycle at 4 ms. The arm is due by 9 ms, and the pump by 24 ms.
fn permitted() -> Monitor {
  var monitor = Monitor.new(fixtures.plan())
  monitor.reset(at(0ms))
  monitor.hear_all([("arm sense", 0ms), ("pump tick", 0ms), ("arm plan", 2ms), ("arm sense", 4ms)])
  expect monitor.signal(at(4ms)) is :standby
  monitor.hear_all([("pump tick", 4ms)])
  expect monitor.signal(at(4ms)) is :permit
  monitor
}

test "nothing is permitted or judged before the first reset" {
  var monitor = Monitor.new(fixtures.plan())
  monitor.hear_all([("pump tick", 0ms), ("pump tick", 2ms), ("noise", 3ms)])
  expect monitor.latch is :never_reset and monitor.signal(at(3ms)) is :stop
}

test "a violation holds and then stops, and a reset has to wait for the stop and the record" {
  var monitor = permitted()
  expect monitor.reset(at(4ms)) fails :already_armed
  monitor.hear_all([("arm move", 5ms)])
  expect monitor.signal(at(5ms)) is :hold and monitor.signal(at(10_999us)) is :hold
  expect monitor.reset(at(10_999us)) fails :still_holding
  expect monitor.next_change(at(5ms)) == at(11ms) and monitor.next_change(at(11ms)) is none
  expect monitor.signal(at(11ms)) is :stop

  expect monitor.reset(at(11ms)) fails :not_saved
  monitor.note_saving(:failed("the disk is full"))
  expect monitor.reset(at(11ms)) fails :not_saved
  monitor.note_saving(:saved("first.json"))
  monitor.reset(at(11ms))
  expect monitor.signal(at(11ms)) is :standby and monitor.next_change(at(11ms)) is none
}

test "the first cause outlasts later violations and later good behavior" {
  var monitor = permitted()
  monitor.hear_all([("arm move", 5ms), ("arm plan", 7ms), ("noise", 8ms), ("arm sense", 9ms)])
  monitor.check_deadlines(at(1h))
  expect monitor.cause() == "arm went from sense to move, and not to plan"
}

test "one process's heartbeats don't cover for another's silence" {
  var monitor = permitted()
  monitor.hear_all([("pump tick", 6ms), ("pump tick", 9ms)])
  expect monitor.signal(at(9ms)) is :permit and monitor.next_change(at(9ms)) == at(9001us)
  monitor.hear_all([("pump tick", 11ms)])
  expect monitor.cause() == "arm didn't reach plan within 5ms of sense"
}

test "the earliest missed deadline is the cause, even when it's noticed after others" {
  var monitor = permitted()
  monitor.hear_all([("arm plan", 9ms), ("arm move", 19ms), ("arm sense", 23ms), ("noise", 1h)])
  expect monitor.cause() == "pump didn't reach tick within 20ms of tick"
}

test "a message from outside the plan is a violation" {
  (text, cause) = each(
    ("leg tick", "leg isn't in the plan, and sent tick"),
    ("reset", "a message wasn't a process and a checkpoint: \"reset\""),
  )
  var monitor = permitted()
  monitor.hear_all([(text, 5ms)])
  expect monitor.cause() == cause
}

test "cycles from before a reset don't count, and a violation in standby needs another reset" {
  var monitor = permitted()
  monitor.hear_all([("noise", 5ms), ("arm sense", 8ms), ("pump tick", 9ms)])
  monitor.note_saving(:saved("first.json"))
  monitor.reset(at(11ms))
  monitor.hear_all([
    ("arm plan", 11ms),
    ("arm sense", 12ms),
    ("pump tick", 12ms),
    ("pump tick", 13ms),
  ])
  expect monitor.signal(at(13ms)) is :standby

  monitor.hear_all([("pump tick", 13ms), ("arm plan", 15ms), ("arm sense", 16ms)])
  expect monitor.signal(at(16ms)) is :hold
  expect monitor.cause().starts_with("pump went from tick to tick in 0")
}
