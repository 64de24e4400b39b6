// Counts how often one process has taken each step that has a `max_turns`.
import ./plans { Count, Process, Step }
import ./trackers { Visit }

data Counter { step: Step, limit: Count, taken: Int = 0 }

pub type Turns { start: Text, counters: List<Counter> }

// How often the path has taken the step since its last visit to the start.
spec fn turns_taken(step: Step, start: Text, path: [Visit]) -> Int {
  last = path.last() else return 0
  if last.checkpoint == start { return 0 }
  before = path[..path.size - 1]
  turns_taken(step, start, before) + if takes(step, before, last) { 1 } else { 0 }
}

spec fn takes(step: Step, path: [Visit], next: Visit) -> Bool {
  path.last() is some(last) and last.checkpoint == step.from and next.checkpoint == step.to
}

// The visit isn't a turn too many, if it comes after this path.
pub spec fn has_turn_left(process: Process, path: [Visit], next: Visit) -> Bool {
  every step in process.steps {
    if step.max_turns is some(limit) and takes(step, path, next) {
      turns_taken(step, process.start, path) < limit
    }
  }
}

pub fn Turns.new(process: Process) -> Turns {
  counters = process.steps.filter_map(step => Counter { step, limit: try step.max_turns })
  Turns { start: process.start, counters }
}

// Returns the step between these checkpoints, if it has no turns left.
pub fn Turns.used_up(self, from: Text, to: Text) -> Step? {
  @counters.first_where(
    counter => counter.is_for(from, to) and counter.taken >= counter.limit
  )?.step
}

// Counts a step. Reaching the start begins every count again.
pub fn Turns.count(edit self, from: Text, to: Text) {
  for edit counter in @counters {
    if to == @start { counter.taken = 0 } else if counter.is_for(from, to) { counter.taken += 1 }
  }
}

fn Counter.is_for(self, from: Text, to: Text) -> Bool { @step.from == from and @step.to == to }
