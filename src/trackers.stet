// Follows one process along its legal paths.
import ./causes {
  Cause, ExtraTurn, LongSpan, MistimedStep, ShortSpan, Silence, UnknownName, WrongOrder,
}
import ./plans { Process }
import ./spans { Spans, closes_none_early, has_overdue_span }
import ./turns { Turns, has_turn_left }

pub data Visit { checkpoint: Text, at: MonotonicTime }

// A cycle begins at one visit to the start, and is complete at the next.
pub table CycleProgress | starts: Int {
  before_start          | 0
  in_first_cycle        | 1
  cycled                | 2
}

pub type Tracker {
  pub readonly process: Process,
  pub readonly last: Visit? = none,
  pub readonly progress: CycleProgress = :before_start,
  // The longest time of any step from `last`. It's kept because deadlines are checked so often.
  longest_wait: Duration = 0s,
  turns: Turns,
  spans: Spans,
  // Every visit that has been accepted.
  pub readonly path: ProofOnly<List<Visit>> = proof_only([]),
}
  claim @last == @path.last()
  claim every i in 1..@path.size { is_legal_step(@process, @path[i - 1], @path[i]) }
  claim @progress.starts == min(2, @path.count(visit => visit.checkpoint == @process.start))
  claim if @last is some(visit) { is_longest_wait(@process, visit.checkpoint, @longest_wait) }
  claim has_kept_limits(@process, @path)
  claim @turns.is_count_of(@process, @path) and @spans.is_timing_of(@process, @path)

// The plan has this step, and its time is within the step's limits.
pub spec fn is_legal_step(process: Process, from: Visit, to: Visit) -> Bool {
  any step in process.steps {
    step.from == from.checkpoint
      and step.to == to.checkpoint
      and step.shortest <= to.at - from.at <= step.longest
  }
}

// A process may be anywhere in its plan when it's first heard from.
pub spec fn may_follow(process: Process, last: Visit?, next: Visit) -> Bool {
  match last {
    some(from) => is_legal_step(process, from, next)
    none => any step in process.steps { step.from == next.checkpoint }
  }
}

// The visit breaks none of the process's rules, if it comes after this path.
pub spec fn may_extend(process: Process, path: [Visit], next: Visit) -> Bool {
  may_follow(process, path.last(), next)
    and has_turn_left(process, path, next)
    and closes_none_early(process, path, next)
}

// No visit on the path was a turn too many, or closed a span too early.
spec fn has_kept_limits(process: Process, path: [Visit]) -> Bool {
  opaque
  every i in 0..path.size {
    has_turn_left(process, path[..i], path[i]) and closes_none_early(process, path[..i], path[i])
  }
}

spec fn is_longest_wait(process: Process, from: Text, wait: Duration) -> Bool {
  (every step in process.steps {
    if step.from == from { step.longest <= wait }
  }) and (any step in process.steps { step.from == from and step.longest == wait } or wait == 0s)
}

pub fn Tracker.new(process: Process) -> Tracker {
  Tracker { process, turns: Turns.new(process), spans: Spans.new(process) }
}

// Moves on to the visit if it's legal. Otherwise returns the rule that it breaks.
pub fn Tracker.advance(edit self, visit: Visit) -> Cause? {
  claim (result is none) == may_extend(@process, old @path, visit)
  claim if result is none { @path == old @path + [visit] and @process == old @process }

  // A checkpoint off the legal path never extends a deadline, or counts toward a cycle.
  claim if result is not none { self == old self and @deadline() == (old self).deadline() }

  if @step_fault(visit) is some(cause) { return cause }
  if @turn_or_span_fault(visit) is some(cause) { return cause }
  @turns.count(@last, visit, proof_only(@process), @path)
  @spans.pass(visit, proof_only(@process), @path)
  if visit.checkpoint == @process.start {
    @progress = if @progress is :before_start { :in_first_cycle } else { :cycled }
  }

  @last = visit
  @longest_wait = longest_wait_after(@process, visit.checkpoint)
  @path = proof_only(@path + [visit])
  none
}

// Returns the last moment at which the next checkpoint can be in time, once there has been a first.
fn Tracker.step_deadline(self) -> MonotonicTime? { (try @last).at + @longest_wait }

// Returns the earliest of that and the deadlines of the open spans.
pub fn Tracker.deadline(self) -> MonotonicTime? { min(try @step_deadline(), @spans.deadline) }

// Whether a span sets the deadline. In a tie, the step does.
pub fn Tracker.is_span_due_first(self) -> Bool { @deadline() != @step_deadline() }

pub fn Tracker.is_overdue(self, now: MonotonicTime) -> Bool {
  // A process is overdue just when it's too late for every step that it could take, or a span is
  // open past its longest time.
  claim result
    == (has_overdue_span(@process, @path, now)
      or (@last is some(last) and now > last.at and every step in @process.steps {
        if step.from == last.checkpoint { now - last.at > step.longest }
      }))

  @deadline() is some(deadline) and now > deadline
}

// Returns the rule that the process breaks by missing its deadline.
pub fn Tracker.overdue_cause(self) -> Cause {
  from = @last?.checkpoint else panic("a process has no deadline before its first checkpoint")
  if @is_span_due_first() {
    span = @spans.first_due() else panic("an open span sets the deadline")
    return :span_overdue(LongSpan { process: @process.name, span, last: from })
  }

  expected = successors(@process, from)
  :overdue(Silence { process: @process.name, from, longest: @longest_wait, expected })
}

// Returns what's wrong with the step to this visit by itself, which is its order or its time.
fn Tracker.step_fault(self, visit: Visit) -> Cause? {
  claim (result is none) == may_follow(@process, @last, visit)
  claim result is none
    | some(:unknown_checkpoint(_) | :out_of_order(_) | :too_early(_) | :too_late(_))

  process = @process.name
  to = visit.checkpoint
  last = @last else {
    if @process.steps.any(step => step.from == to) { return none }
    return :unknown_checkpoint(UnknownName { process, checkpoint: to })
  }

  from = last.checkpoint
  took = visit.at - last.at
  var cause: Cause? = none
  for step in @process.steps {
    if step.from != from or step.to != to { continue }
    if step.shortest <= took <= step.longest { return none }
    mistimed = MistimedStep { process, step, took }
    cause = if took < step.shortest { :too_early(mistimed) } else { :too_late(mistimed) }
  }

  cause else :out_of_order(WrongOrder { process, from, to, expected: successors(@process, from) })
}

// Returns the limit across several steps that a legal one breaks: on turns, or else on a span.
fn Tracker.turn_or_span_fault(self, visit: Visit) -> Cause? {
  claim (result is none)
    == (has_turn_left(@process, @path, visit) and closes_none_early(@process, @path, visit))
  claim result is none | some(:too_many_turns(_) | :span_too_early(_))

  last = try @last
  if @turns.used_up(last.checkpoint, visit.checkpoint) is some(step) {
    return :too_many_turns(ExtraTurn { process: @process.name, step })
  }

  (span, took) = try @spans.closed_early_by(visit)
  :span_too_early(ShortSpan { process: @process.name, span, took })
}

fn longest_wait_after(process: Process, checkpoint: Text) -> Duration {
  claim is_longest_wait(process, checkpoint, result)

  var longest = 0s
  for step in process.steps {
    if step.from == checkpoint { longest = max(longest, step.longest) }
  }

  longest
}

fn successors(process: Process, checkpoint: Str) -> List<Text> {
  process.steps.filter(step => step.from == checkpoint).map(step => step.to)
}
