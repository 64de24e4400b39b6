// The engineers' description of each process: its legal steps from one checkpoint to the next, and
// the shortest and longest time for each, and for spans of several.
import json { Json }
import time { Milliseconds }
import ./path_search

// The most that `history` times the number of processes may be.
const max_total_history = 2_000_000

// A checkpoint's message is two names with a space between them.
pub type Name = Text where is_name(it), "must be one word of visible ASCII characters"

type NonNegativeTime = Milliseconds where it >= 0s, "can't be negative"
pub type Count = Int where it > 0, "must be above 0"
pub type PositiveTime = Milliseconds where it > 0s, "must be above 0"

// Both limits are inclusive.
pub data Step {
  from: Name,
  to: Name,
  shortest: NonNegativeTime,
  longest: PositiveTime,
  max_turns: Count? = none,  // how often it may be taken between visits to the start
} where shortest <= longest, "min_ms is above max_ms"

// Limits the time from one checkpoint to the next visit to another, by any path. A checkpoint in
// `unless` drops it unjudged. Both limits are inclusive.
pub data Span {
  from: Name,
  to: Name,
  shortest: NonNegativeTime,
  longest: PositiveTime,
  unless: List<Name> = [],
} where shortest <= longest, "min_ms is above max_ms"

// A cycle runs from `start` back to `start`.
pub data Process {
  name: Name,
  start: Name,
  steps: List<Step>,
  spans: List<Span> = [],
  marks: List<Name> = [],  // what it may send from anywhere, without moving on
}

pub data Plan {
  pulse_interval: PositiveTime,
  hold_time: PositiveTime,  // from a violation to the stop
  history: Count = 50,  // how many checkpoints of each process go in a record, and as many marks
  // Finding this many checkpoints waiting in a row is a violation, since they're being timed late.
  max_backlog: Count = 200,
  max_lag: PositiveTime = 50ms,  // how long the watchdog may go without finding its socket empty
  max_standby: PositiveTime? = none,  // how long after a reset the permit can be earned
  processes: List<Process>,
} where not processes.is_empty(), "there are no processes to watch"

pub Step is Json {
  shortest as "min_ms"
  longest as "max_ms"
}

pub Span is Json {
  shortest as "min_ms"
  longest as "max_ms"
}

Process is Json

Plan is Json {
  pulse_interval as "pulse_ms"
  hold_time as "hold_ms"
  max_lag as "max_lag_ms"
  max_standby as "max_standby_ms"
}

pub data InvalidPlan { reason: Text }

pub fn is_name(text: Str) -> Bool {
  not text.is_empty() and text.bytes.all(byte => byte is '!'..='~')
}

pub spec fn is_mark(process: Process, name: Text) -> Bool {
  any mark in process.marks { mark == name }
}

// No step names a mark.
pub spec fn has_marks_apart(process: Process) -> Bool {
  every step in process.steps {
    not is_mark(process, step.from) and not is_mark(process, step.to)
  }
}

spec fn has_turns_off_start(process: Process) -> Bool {
  every step in process.steps {
    step.max_turns is none or (step.from != process.start and step.to != process.start)
  }
}

// Unknown fields are refused, so that a misspelled limit can't go unnoticed.
pub fn parse(source: [u8]) -> Plan {
  // The plan is used just as it was written, and each name means one process.
  claim if succeeds {
    json.decode_strict<Plan>(source) returns written and result == written
  }

  claim if succeeds {
    every j in 0..result.processes.size {
      every i in 0..j { result.processes[i].name != result.processes[j].name }
    }
  }

  // No checkpoint can pass for a mark, which would be legal anywhere.
  claim if succeeds {
    every process in result.processes { has_marks_apart(process) }
  }

  // No limit on turns is put where the counts begin again.
  claim if succeeds {
    every process in result.processes { has_turns_off_start(process) }
  }

  // No history is too long to keep and to save.
  claim if succeeds { result.history * result.processes.size <= 2_000_000 }

  plan = json.decode_strict<Plan>(source) catch e { fail InvalidPlan { reason: "{e}" } }
  var names = Set<Text>()
  for process in plan.processes {
    if not names.add(process.name) {
      fail InvalidPlan { reason: "{process.name} is listed twice" }
    }

    mistake = process.mistake()
      else process.span_mistake()
      else process.mark_mistake()
      else process.turns_mistake()
    if mistake is some(reason) { fail InvalidPlan { reason: "{process.name}: {reason}" } }
  }

  most = max_total_history / plan.processes.size
  if plan.history > most {
    processes = plan.processes.size.with_noun("process", "processes")
    fail InvalidPlan { reason: "history can be at most {most} with {processes}" }
  }

  plan
}

// Finds what makes the paths ambiguous, or impossible for a healthy process to keep to.
fn Process.mistake(self) -> Text? {
  var successors = Map<Text, Set<Text>>()
  for step in @steps {
    if not successors.get_or_insert(step.from, Set()).add(step.to) {
      return "the step from {step.from} to {step.to} is listed twice"
    }
  }

  for step in @steps {
    if not successors.has(step.to) { return "no step leaves {step.to}" }
  }

  way_back = path_search.leading_to_start(self)
  if not way_back.has(@start) { return "no path leads from {@start} back to {@start}" }

  // A process that's stuck in a dead end would keep the permit forever.
  dead_end = try @steps.first_where(step => not way_back.has(step.from))
  "no path leads from {dead_end.from} back to {@start}"
}

// The steps that leave each checkpoint.
pub type Exits = Map<Text, List<Step>>

pub fn Process.exits(self) -> Exits {
  var exits = Exits()
  for step in @steps { exits.get_or_insert(step.from, []).push(step) }
  exits
}

// Finds the first span that's ambiguous, or can never close in time. The steps have no mistake, so
// one leaves every checkpoint.
fn Process.span_mistake(self) -> Text? {
  if @spans.is_empty() { return none }
  exits = @exits()
  var listed = Set<(Text, Text)>()
  for span in @spans {
    subject = "the span from {span.from} to {span.to}"
    names = [span.from, span.to] + span.unless
    if names.first_where(name => not exits.has(name)) is some(unknown) {
      return "{subject} names {unknown}, which isn't one of its checkpoints"
    }

    if not listed.add((span.from, span.to)) { return "{subject} is listed twice" }
    least = path_search.least_time(span, exits) else {
      avoiding = if span.unless.is_empty() {
        ""
      } else {
        " that avoids {span.unless.join(" and ")}"
      }

      return "{subject} has no path{avoiding}"
    }

    if least > span.longest {
      return "{subject} takes at least {least}, over its longest time of {span.longest}"
    }
  }

  none
}

// Finds the first mark that's ambiguous.
fn Process.mark_mistake(self) -> Text? {
  claim if result is none { has_marks_apart(self) }

  if @marks.is_empty() { return none }
  checkpoints = Set<Text>.of(@steps.flat_map(step => [step.from, step.to]))
  var listed = Set<Text>()
  for mark in @marks {
    if checkpoints.has(mark) { return "the mark {mark} is also a checkpoint" }
    if not listed.add(mark) { return "the mark {mark} is listed twice" }
  }

  none
}

// Finds the first `max_turns` on a step that leaves or reaches the start.
fn Process.turns_mistake(self) -> Text? {
  claim (result is none) == has_turns_off_start(self)

  idle = try @steps.first_where(step => {
    step.max_turns is not none and (step.from == @start or step.to == @start)
  })

  "max_turns has no effect on the step from {idle.from} to {idle.to}, as {@start} is the start"
}
