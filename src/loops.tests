import ./fixtures { at, retrying_arm, span }
import ./plans { Span, Step }
import ./trackers { Tracker, Visit }

test "only a span from start to start with nothing in unless silences the warning" {
  cycle = span("sense", "sense", 0ms, 1s)
  others = [
    Span { ..cycle, unless: ["move"] },
    span("sense", "move", 0ms, 1s),
    span("plan", "sense", 0ms, 1s),
    span("plan", "plan", 0ms, 1s),
  ]
  expect first_unlimited(Process { ..retrying_arm(), spans: others }) == "plan"
  expect first_unlimited(Process { ..retrying_arm(), spans: others[1..] + [cycle] }) is none
}

type Spot = a | b | c | d | e

// Each step takes 1 ms, and those that are marked have two turns. Every spot leads to the start,
// `a`.
fn process_of(drawn: [(Spot, Spot, Bool)]) -> Process {
  var steps = List<Step>()
  for (from, to, is_limited) in drawn + Spot.all.map(spot => (spot, Spot.a, false)) {
    if steps.any(step => step.from == from.name and step.to == to.name) { continue }
    max_turns: Int? = if is_limited { 2 } else { none }
    steps.push(Step { from: from.name, to: to.name, shortest: 1ms, longest: 1ms, max_turns })
  }

  Process { name: "arm", start: "a", steps }
}

// Whether a walk of one to `length` steps leads from one checkpoint to the other.
fn leads(steps: [Step], from: Str, to: Str, length: Int) -> Bool {
  length > 0 and steps.any(step => {
    step.from == from and (step.to == to or leads(steps, step.to, to, length - 1))
  })
}

test "the checkpoint that's named is the first on such a loop" (drawn: List<(Spot, Spot, Bool)>) {
  process = process_of(drawn)
  free =
    process.steps.filter(step => step.from != "a" and step.to != "a" and step.max_turns is none)
  first = process.steps.first_where(step => {
    leads(process.steps, "a", step.from, 4) and leads(free, step.from, step.from, 4)
  })

  expect first_unlimited(process) == first?.from
}

// Whether the tracker would accept this many more steps, none of them to the start.
fn can_stay_away(tracker: Tracker, steps: Int) -> Bool {
  last = tracker.last else panic("it has been at the start")
  steps == 0 or tracker.process.steps.any(step => {
    if step.from != last.checkpoint or step.to == "a" { return false }
    var next = copy tracker
    visit = Visit { checkpoint: step.to, at: last.at + 1ms }
    not next.is_overdue(visit.at) and next.advance(visit) is none and can_stay_away(next, steps - 1)
  })
}

// A step among `a`, `b` and `c` is missing, unlimited or limited. Those to the start are all there.
test "of all plans of three checkpoints, just those with a warning let a process stay away" {
  (spots, is_cycle_limited) = ([Spot.a, :b, :c], each(false, true))
  for chosen in 0..3.pow(6) {
    var drawn = List<(Spot, Spot, Bool)>()
    for i in 0..6 {
      kind = chosen / 3.pow(i) % 3
      if kind > 0 { drawn.push((spots[i / 2], spots[1 + i % 2], kind == 2)) }
    }

    var process = process_of(drawn)
    if is_cycle_limited { process.spans.push(span("a", "a", 0ms, 4ms)) }
    var tracker = Tracker.new(process)
    expect tracker.advance(Visit { checkpoint: "a", at: at(0ms) }) is none

    // Four steps with two turns each can't account for so long a walk.
    expect can_stay_away(tracker, 20) == (first_unlimited(process) is not none)
  }
}
