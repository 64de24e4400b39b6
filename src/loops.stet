// Looks in a plan for loops in which a process could keep the permit forever.
import graph
import ./plans { Process }

// Returns the first checkpoint, by the steps' `from`, on a loop that the process can get into from
// its start, and that avoids both the start and every step with a limit on its turns.
pub fn first_unlimited(process: Process) -> Text? {
  start = process.start
  if process.spans.any(span => span.from == start and span.to == start and span.unless.is_empty()) {
    return none
  }

  exits = process.exits()
  in_reach = graph.reachable<Text>([start], checkpoint => {
    (exits.get(checkpoint) else panic("a step leaves every checkpoint")).map(step => step.to)
  })

  unlimited = process.steps
    .filter(step => step.max_turns is none and step.to != start and in_reach.has(step.from))
    .map(step => (Text(step.from), Text(step.to)))

  var on_loop = Set<Text>()
  for (from, to) in unlimited {
    if from == to { on_loop.add(from) }
  }

  for group in graph.strongly_connected_components(in_reach.keys(), unlimited) {
    if group.size > 1 { on_loop.extend(group) }
  }

  process.steps.first_where(step => on_loop.has(step.from))?.from
}
