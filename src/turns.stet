// Counts how often one process has taken each step that has a `max_turns`.
import ./plans { Count, Process, Step }
import ./trackers { Visit }

data Counter { step: Step, limit: Count, taken: Int = 0 }

pub type Turns { start: Text, counters: List<Counter> }

// How often the path has taken the step since its last visit to the start.
pub spec fn turns_taken(step: Step, start: Text, path: [Visit]) -> Int {
  claim result >= 0

  last = path.last() else return 0
  if last.checkpoint == start { return 0 }
  before = path[..path.size - 1]
  turns_taken(step, start, before) + if takes(step, before, last) { 1 } else { 0 }
}

spec fn takes(step: Step, path: [Visit], next: Visit) -> Bool {
  path.last() is some(last) and last.checkpoint == step.from and next.checkpoint == step.to
}

// The visit isn't a turn too many, if it comes after this path.
pub spec fn has_turn_left(process: Process, path: [Visit], next: Visit) -> Bool {
  opaque
  every step in process.steps {
    if step.max_turns is some(limit) and takes(step, path, next) {
      turns_taken(step, process.start, path) < limit
    }
  }
}

// Each step with a limit has a counter, which has that step's turns on the path.
pub spec fn Turns.is_count_of(self, process: Process, path: [Visit]) -> Bool {
  opaque
  @start == process.start
    and (every step in process.steps {
      step.max_turns is none or any counter in @counters { counter.step == step }
    })
    and every counter in @counters {
      process.steps.has(counter.step)
        and counter.step.max_turns == counter.limit
        and counter.taken == turns_taken(counter.step, @start, path)
    }
}

pub fn Turns.new(process: Process) -> Turns {
  claim result.is_count_of(process, [])

  counters = process.steps.filter_map(step => Counter { step, limit: try step.max_turns })
  Turns { start: process.start, counters }
}

// Returns the step between these checkpoints, if it has no turns left.
pub fn Turns.used_up(self, from: Text, to: Text) -> Step? {
  @counters.first_where(
    counter => counter.is_for(from, to) and counter.taken >= counter.limit
  )?.step
}

// Counts the step from the last visit, if there was one. Reaching the start begins every count
// again.
pub fn Turns.count(
  edit self,
  last: Visit?,
  next: Visit,
  process: ProofOnly<Process>,
  path: ProofOnly<List<Visit>>,
) {
  proved require @is_count_of(process, path) and last == path.last()
  claim @is_count_of(process, path + [next])

  (from, to) = ((last else return).checkpoint, next.checkpoint)
  for edit counter in @counters {
    if to == @start { counter.taken = 0 } else if counter.is_for(from, to) { counter.taken += 1 }
  }
}

fn Counter.is_for(self, from: Text, to: Text) -> Bool { @step.from == from and @step.to == to }
