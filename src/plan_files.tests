import ./drafts { Draft, DraftProcess, DraftSpan, DraftStep, plan_of, process, span, step }
import ./plans { Span, Step }

// The checkpoints of a drawn plan.
type Spot = a | b | c | d | e
type Least = Int where 0 <= it <= 5

// Returns a plan whose one process, the arm, starts at `a`.
fn arm_plan(
  steps: List<DraftStep>,
  spans: List<DraftSpan>? = none,
  marks: List<Text>? = none,
) -> Draft {
  plan_of([process("arm", "a", steps, spans, marks)])
}

const heartbeat: List<DraftStep> = [step("a", "a")]
const round_trip: List<DraftStep> = [step("a", "b"), step("b", "a")]

fn refusal_of_file(source: Str) -> Text {
  _ = parse(source) catch e { return e.reason }
  "accepted"
}

fn refusal(draft: Draft) -> Text { refusal_of_file(draft.file()) }
fn refusal_of_steps(steps: List<DraftStep>) -> Text { refusal(arm_plan(steps)) }

// Whether a walk of at most `length` steps leads from this checkpoint to the start.
fn leads_to_start(steps: [(Str, Str)], checkpoint: Str, length: Int) -> Bool {
  length > 0 and steps.any(((from, to)) => {
    from == checkpoint and (to == "a" or leads_to_start(steps, to, length - 1))
  })
}

// Returns the least time of any walk of one to `length` steps that closes the span.
fn least_walk(
  steps: [(Spot, Spot, Int)],
  from: Spot,
  to: Spot,
  unless: [Spot],
  length: Int,
) -> Int? {
  if length == 0 { return none }
  steps
    .filter_map(((here, next, ms)) => {
      if here != from or unless.has(next) { return none }
      if next == to { ms } else { ms + try least_walk(steps, next, to, unless, length - 1) }
    })
    .min()
}

test "times are read as milliseconds, with fractions" {
  plan = parse(arm_plan([step("a", "a", 0.25, 1.5)]).file())
  expect plan.pulse_interval == 20ms and plan.hold_time == 500ms
  expect plan.processes[0].steps == [Step { from: "a", to: "a", shortest: 250us, longest: 1500us }]
}

test "the longest lag is 50 ms unless it's set, and has to be above 0" {
  plan = arm_plan(heartbeat)
  expect parse(plan.file()).max_lag == 50ms
  expect parse(Draft { ..plan, max_lag_ms: 2.5 }.file()).max_lag == 2500us
  expect refusal(Draft { ..plan, max_lag_ms: each(0.0, -1.0) }).ends_with("must be above 0")
}

test "standby has no limit unless one is set, which has to be above 0" {
  plan = arm_plan(heartbeat)
  expect parse(plan.file()).max_standby is none
  expect parse(Draft { ..plan, max_standby_ms: 1500.5 }.file()).max_standby == 1_500_500us
  expect refusal(Draft { ..plan, max_standby_ms: each(0.0, -1.0) }).ends_with("must be above 0")
}

test "a step's turns have no limit unless one is set, which is a whole number above 0" {
  limited = arm_plan([step("b", "b", max_turns: 3)] + round_trip)
  expect parse(limited.file()).processes[0].steps[0].max_turns == 3
  expect refusal_of_steps([step("b", "b", max_turns: each(0, -1))] + round_trip)
    .ends_with("must be above 0")

  not_whole = each(`"max_turns":1.5`, `"max_turns":"3"`)
  expect refusal_of_file(limited.file_with_typo(`"max_turns":3`, not_whole)).contains("max_turns")
}

test "a span's limits are read like a step's, and unless is optional" {
  steps = [step("a", "a", min_ms: 1)] + round_trip
  plan = parse(arm_plan(steps, [span("a", "a", 0.5, 1.5, unless: ["b"]), span("a", "b")]).file())
  expect plan.processes[0].spans == [
    Span { from: "a", to: "a", shortest: 500us, longest: 1500us, unless: ["b"] },
    Span { from: "a", to: "b", shortest: 0ms, longest: 50ms },
  ]

  expect refusal(arm_plan(steps, [span("a", "b", 6, 5)])).contains("min_ms is above max_ms")
  expect refusal(arm_plan(steps, [span("a", "b", -1, 5)])).contains("can't be negative")
  expect refusal(arm_plan(steps, [span("a", "b", 0, 0)])).contains("must be above 0")

  misspelled = arm_plan(steps, [span("a", "b", unless: [])]).file_with_typo("unless", "until")
  expect refusal_of_file(misspelled).contains("isn't allowed here")
}

test "a path may branch, loop, and lead into the cycle from outside it" {
  steps = [step("boot", "a"), step("a", "b"), step("b", "b"), step("b", "a"), step("a", "a")]
  expect refusal_of_steps(steps) == "accepted"

  retrying = [step("a", "b"), step("b", "retry"), step("retry", "retry"), step("retry", "a")]
  expect refusal_of_steps([step("boot", "a")] + retrying) == "accepted"
}

test "paths that are ambiguous or can't be kept to are refused" {
  expect refusal_of_steps([step("a", "a"), step("a", "a", 2, 9)])
    == "arm: the step from a to a is listed twice"
  expect refusal_of_steps([step("a", "a"), step("a", "typo")]) == "arm: no step leaves typo"
  expect refusal_of_steps([step("a", "b"), step("b", "b")]) == "arm: no path leads from a back to a"
  expect refusal_of_steps([]) == "arm: no path leads from a back to a"
}

test "a dead end is refused in any process, even out of reach, but after other mistakes" {
  expect refusal_of_steps(round_trip + [step("spare", "spare")])
    == "arm: no path leads from spare back to a"

  search = round_trip + [step("b", "search"), step("widen", "search"), step("search", "widen")]
  expect refusal(plan_of([process("arm", "a", round_trip), process("vision", "a", search)]))
    == "vision: no path leads from widen back to a"

  expect refusal_of_steps(search + [step("b", "typo")]) == "arm: no step leaves typo"
  expect refusal_of_steps(search + round_trip) == "arm: the step from a to b is listed twice"
  expect refusal_of_steps([step("b", "b"), step("a", "b")]) == "arm: no path leads from a back to a"
}

test "impossible times and names are refused" {
  expect refusal_of_steps([step("a", "a", 6, 5)]).ends_with("min_ms is above max_ms")
  expect refusal_of_steps([step("a", "a", -1, 5)]).ends_with("can't be negative")
  expect refusal_of_steps([step("a", "a", 0, 0)]).ends_with("must be above 0")
  expect refusal_of_steps([step("a", "a", 0, 1e300)]).contains("max_ms")
  expect refusal_of_steps([step("a", each("", "b c", "é"))]).contains("must be one word")
}

test "a plan needs processes with names of their own, and no unknown fields" {
  plan = arm_plan(heartbeat)
  expect refusal(plan_of([])).ends_with("there are no processes to watch")
  expect refusal(plan_of(plan.processes + plan.processes)) == "arm is listed twice"
  expect refusal_of_file(plan.file_with_typo("hold_ms", "hold")).contains("hold")

  // An optional field that's misspelled would otherwise get its default.
  misspelled = Draft { ..plan, max_backlog: 5 }.file_with_typo("max_backlog", "max_backlg")
  expect refusal_of_file(misspelled).contains("max_backlg")
}

test "every process of a long plan is kept, in order" {
  names = List.filled_by(100, n => "joint_{n}")
  plan = plan_of(names.map(name => process(name, "a", heartbeat)))
  expect parse(plan.file()).processes.map(kept => kept.name) == names
}

test "of all the paths among three checkpoints, just those that always lead back are accepted" {
  names: [Str; 3] = ["a", "b", "c"]
  for chosen in 0..512 {
    var steps = List<(Str, Str)>()
    for bit in 0..9 {
      if ((chosen >> bit) & 1) == 1 { steps.push((names[bit / 3], names[bit % 3])) }
    }

    has_dead_end = steps.any(((from, to)) => {
      not leads_to_start(steps, from, 3) or not leads_to_start(steps, to, 3)
    })

    is_accepted = refusal_of_steps(steps.map(((from, to)) => step(from, to))) == "accepted"
    expect is_accepted == (leads_to_start(steps, "a", 3) and not has_dead_end)
  }
}

test "the dead end that's named is the first that a step leaves" (drawn: List<(Spot, Spot)>) {
  // The start is on a cycle and each spot has a step, so that there's no other mistake.
  var steps = List<(Str, Str)>()
  for (from, to) in drawn { steps.push_unique((from.name, to.name)) }
  for (_, to) in drawn { steps.push_unique((to.name, to.name)) }
  steps.push_unique(("a", "a"))

  dead_end = steps.first_where(((from, _)) => not leads_to_start(steps, from, 5))
  expect refusal_of_steps(steps.map(((from, to)) => step(from, to)))
    == if dead_end is some((from, _)) {
      "arm: no path leads from {from} back to a"
    } else {
      "accepted"
    }
}

test "a span that's ambiguous or can never close in time is refused" {
  steps = [step("a", "b", 2), step("b", "c", 2.5), step("c", "a", 1), step("a", "c", 5)]
  (spans, reason): (List<DraftSpan>, Str) = each(
    ([span("x", "y", unless: ["z"])], "x to y names x, which isn't one of its checkpoints"),
    ([span("a", "y", unless: ["z"])], "a to y names y, which isn't one of its checkpoints"),
    ([span("a", "b", unless: ["b", "z"])], "a to b names z, which isn't one of its checkpoints"),
    ([span("a", "b"), span("a", "b", unless: ["z"])], "a to b names z, which"),
    ([span("a", "b"), span("a", "b", unless: ["b"])], "a to b is listed twice"),
    ([span("a", "b", unless: ["b"])], "a to b has no path that avoids b"),
    ([span("a", "a", unless: ["b", "c"])], "a to a has no path that avoids b and c"),
    ([span("a", "c", 0, 4.499)], "a to c takes at least 4.5ms, over its longest time of 4.499ms"),
    ([span("a", "c", 0, 4.5, unless: ["b"])], "a to c takes at least 5ms"),
    ([span("a", "a", 0, 5), span("x", "a")], "a to a takes at least 5.5ms"),
    ([span("a", "c", 0, 4.5, unless: ["a"]), span("c", "a"), span("a", "a", 0, 5.5)], "accepted"),
  )
  expect refusal(arm_plan(steps, spans)).trim_prefix("arm: the span from ").starts_with(reason)
}

test "a span's mistake comes after its own process's others, and before the next process's" {
  dead_end = [step("a", "a"), step("b", "b")]
  expect refusal(arm_plan(dead_end, [span("a", "x")])) == "arm: no path leads from b back to a"

  first = process("arm", "a", heartbeat, [span("a", "x")])
  expect refusal(plan_of([first, process("vision", "a", dead_end)])).contains("names x")
}

test "a span is refused just when no walk closes it in time" (
  drawn: List<(Spot, Spot, Least)>,
  from: Spot,
  to: Spot,
  barred: [Spot?; 2],
  longest: Least,
) {
  // Each spot has a step to the start, so that there's no other mistake.
  var steps = List<(Spot, Spot, Int)>()
  for (here, next, ms) in drawn + Spot.all.map(spot => (spot, Spot.a, Least(5))) {
    if not steps.any(other => other.0 == here and other.1 == next) { steps.push((here, next, ms)) }
  }

  unless = barred.filter_map(spot => spot)
  outcome = refusal(arm_plan(steps.map(((here, next, ms)) => step(here.name, next.name, F64(ms))), [
    span(from.name, to.name, 0, F64(longest + 1), unless.map(spot => spot.name)),
  ]))
  match least_walk(steps, from, to, unless, 5) {
    none => expect outcome.contains("has no path")
    some(ms) if ms > longest + 1 => expect outcome.contains("takes at least {ms}ms,")
    some(_) => expect outcome == "accepted"
  }
}

test "marks are optional, and their names have the form of a checkpoint's" {
  expect parse(arm_plan(round_trip, spans: [], marks: []).file())
    == parse(arm_plan(round_trip).file())
  expect parse(arm_plan(round_trip, marks: ["pedal", "A"]).file()).processes[0].marks
    == ["pedal", "A"]
  expect refusal(arm_plan(round_trip, marks: [each("", "b c", "é")])).contains("must be one word")
}

test "the mark that's named is the first that's a checkpoint or a repeat" (drawn: List<Spot>) {
  marks: List<Text> = drawn.map(spot => spot.name)
  mistakes = List.filled_by(marks.size, i => i).filter_map(i => {
    if marks[i] is "a" | "b" { return "arm: the mark {marks[i]} is also a checkpoint" }
    if marks[..i].has(marks[i]) { "arm: the mark {marks[i]} is listed twice" } else { none }
  })

  expect refusal(arm_plan(round_trip, marks: marks)) == (mistakes.first() else "accepted")
}

test "a mark's mistake comes after its own process's others, and before the next process's" {
  with_mark = each(span("pedal", "a"), span("a", "pedal"), span("a", "b", unless: ["pedal"]))
  expect refusal(arm_plan(round_trip, [with_mark], marks: ["a", "pedal"]))
    .ends_with("names pedal, which isn't one of its checkpoints")

  dead_end = [step("a", "b"), step("b", "c")]
  expect refusal(arm_plan(dead_end, marks: ["c"])) == "arm: no step leaves c"

  first = process("arm", "a", round_trip, marks: ["b"])
  expect refusal(plan_of([first, process("vision", "a", dead_end, marks: ["c"])]))
    == "arm: the mark b is also a checkpoint"
}

test "the max_turns that's named is the first at the start" (drawn: List<(Spot, Spot, Bool)>) {
  // Each spot has a step to the start, so that there's no other mistake.
  var steps = List<(Spot, Spot, Bool)>()
  for (from, to, is_limited) in drawn + Spot.all.map(spot => (spot, Spot.a, false)) {
    if not steps.any(other => other.0 == from and other.1 == to) {
      steps.push((from, to, is_limited))
    }
  }

  outcome = refusal_of_steps(steps.map(((from, to, is_limited)) => {
    step(from.name, to.name, max_turns: if is_limited { 1 } else { none })
  }))

  match steps.first_where(((from, to, is_limited)) => is_limited and [from, to].has(:a)) {
    none => expect outcome == "accepted"
    some((from, to, _)) => expect outcome.starts_with(
      "arm: max_turns has no effect on the step from {from.name} to {to.name},"
    )
  }
}

test "a max_turns at the start comes after its own process's mistakes, and before the next's" {
  limited = step("a", "a", max_turns: 1)
  expect refusal_of_steps([limited, step("b", "b")]) == "arm: no path leads from b back to a"
  expect refusal(arm_plan([limited], [span("a", "x")])).contains("names x")
  expect refusal(plan_of([process("arm", "a", [limited]), process("vision", "a", [])]))
    .contains("no effect")
}

test "the longest history is shared among the processes, with marks or without" {
  (count, most) = each((1, 2_000_000), (2, 1_000_000), (3, 666_666), (100, 20_000))
  marks: List<Text> = each([], ["pedal"])
  plan = plan_of(List.filled_by(count, n => process("joint_{n}", "a", round_trip, marks: marks)))
  expect refusal(Draft { ..plan, history: most }) == "accepted"
  expect refusal(Draft { ..plan, history: each(most + 1, Int.max_value()) })
    .starts_with("history can be at most {most} ")
}

test "a damaged plan is read or refused, without a panic" (position: u16, new_byte: u8?) {
  var source = arm_plan(round_trip).file().into_bytes()
  index = Int(position) % source.size
  if new_byte is some(byte) { source[index] = byte } else { source.truncate(index) }
  _ = parse(source) catch InvalidPlan(_) { return }
}
