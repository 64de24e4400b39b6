// Searches the paths that a process's steps make.
import ./plans { Exits, Process, Span }

// Returns the checkpoints from which one or more steps lead to the start.
pub fn leading_to_start(process: Process) -> Set<Str> {
  var predecessors = Map<Str, List<Str>>()
  for step in process.steps { predecessors.get_or_insert(step.to, []).push(step.from) }

  var reached = Set<Str>(), pending: List<Str> = [process.start]
  while pending.pop() is some(checkpoint) {
    for previous in predecessors.get(checkpoint) else continue {
      if reached.add(previous) { pending.push(previous) }
    }
  }

  reached
}

// Returns the least sum of the steps' shortest times, on a path of one step or more that closes the
// span. This is Dijkstra's search.
pub fn least_time(span: Span, exits: Exits) -> Duration? {
  var arrivals = Heap<Arrival>(), reached_or_barred = Set<Text>.of(span.unless)
  leave(Arrival { checkpoint: span.from, time: 0s }, exits, edit arrivals)
  while arrivals.pop(Arrival.is_before) is some(arrival) {
    if not reached_or_barred.add(arrival.checkpoint) { continue }
    if arrival.checkpoint == span.to { return arrival.time }
    leave(arrival, exits, edit arrivals)
  }

  none
}

data Arrival { checkpoint: Text, time: Duration }

fn Arrival.is_before(self, other: Arrival) -> Bool { @time < other.time }

// Adds where each step from this checkpoint arrives, at the soonest.
fn leave(from: Arrival, exits: Exits, edit arrivals: Heap<Arrival>) {
  for step in exits.get(from.checkpoint) else panic("a step leaves every checkpoint") {
    arrival = Arrival { checkpoint: step.to, time: from.time + step.shortest }
    arrivals.push(arrival, Arrival.is_before)
  }
}
