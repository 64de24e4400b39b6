// The engineers' description of each process: its legal steps from one checkpoint to the next, and
// the shortest and longest time for each, and for spans of several.
import json { Json }
import time { Milliseconds }

// A checkpoint's message is two names with a space between them.
pub type Name = Text where is_name(it), "must be one word of visible ASCII characters"

type NonNegativeTime = Milliseconds where it >= 0s, "can't be negative"
pub type Count = Int where it > 0, "must be above 0"
pub type PositiveTime = Milliseconds where it > 0s, "must be above 0"

// Both limits are inclusive.
pub data Step {
  from: Name,
  to: Name,
  shortest: NonNegativeTime,
  longest: PositiveTime,
  max_turns: Count? = none,  // how often it may be taken between visits to the start
} where shortest <= longest, "min_ms is above max_ms"

// Limits the time from one checkpoint to the next visit to another, by any path. A checkpoint in
// `unless` drops it unjudged. Both limits are inclusive.
pub data Span {
  from: Name,
  to: Name,
  shortest: NonNegativeTime,
  longest: PositiveTime,
  unless: List<Name> = [],
} where shortest <= longest, "min_ms is above max_ms"

// A cycle runs from `start` back to `start`.
pub data Process {
  name: Name,
  start: Name,
  steps: List<Step>,
  spans: List<Span> = [],
  marks: List<Name> = [],  // what it may send from anywhere, without moving on
}

pub data Plan {
  pulse_interval: PositiveTime,
  hold_time: PositiveTime,  // from a violation to the stop
  history: Count = 50,  // how many checkpoints of each process go in a record, and as many marks
  // Finding this many checkpoints waiting in a row is a violation, since they're being timed late.
  max_backlog: Count = 200,
  max_lag: PositiveTime = 50ms,  // how long the watchdog may go without finding its socket empty
  max_standby: PositiveTime? = none,  // how long after a reset the permit can be earned
  processes: List<Process>,
} where not processes.is_empty(), "there are no processes to watch"

pub Step is Json {
  shortest as "min_ms"
  longest as "max_ms"
}

pub Span is Json {
  shortest as "min_ms"
  longest as "max_ms"
}

pub Process is Json

pub Plan is Json {
  pulse_interval as "pulse_ms"
  hold_time as "hold_ms"
  max_lag as "max_lag_ms"
  max_standby as "max_standby_ms"
}

pub fn is_name(text: Str) -> Bool {
  not text.is_empty() and text.bytes.all(byte => byte is '!'..='~')
}

// Returns each name that a step has.
pub fn Process.checkpoints(self) -> Set<Str> {
  claim every step in @steps { result.has(step.from) and result.has(step.to) }

  var checkpoints = Set<Str>()
  for step in @steps {
    checkpoints.add(step.from)
    checkpoints.add(step.to)
  }

  checkpoints
}

// The steps that leave each checkpoint.
pub type Exits = Map<Str, List<read Step>>

pub fn Process.exits(self) -> Exits {
  var exits = Exits()
  for step in @steps { exits.get_or_insert(step.from, []).push(step) }
  exits
}

pub spec fn is_mark(process: Process, name: Text) -> Bool {
  any mark in process.marks { mark == name }
}

// No step names a mark.
pub spec fn has_marks_apart(process: Process) -> Bool {
  every step in process.steps {
    not is_mark(process, step.from) and not is_mark(process, step.to)
  }
}
