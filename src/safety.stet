// What a permit must never rest on. These claims go by the checkpoints alone, and not by how spans
// are timed or turns are counted, so that a slip in those rules can't hide in both.
import ./monitors { Monitor }
import ./plans { Span, Step, has_marks_apart, is_mark }
import ./spans { opened_at }
import ./trackers { Tracker, Visit }
import ./turns { turns_taken }

// This visit was to the span's `from`, and nothing has closed or dropped the span since.
spec fn is_running_from(span: Span, path: [Visit], i: Int) -> Bool {
  0 <= i < path.size and path[i].checkpoint == span.from and every j in i + 1..path.size {
    path[j].checkpoint != span.to and every name in span.unless { name != path[j].checkpoint }
  }
}

spec fn is_in_order(path: [Visit]) -> Bool {
  every i in 1..path.size { path[i - 1].at <= path[i].at }
}

// How often the step was taken between these two visits.
spec fn times_taken(step: Step, path: [Visit], first: Int, last: Int) -> Int {
  range_list(first, last)
    .count(i => path[i].checkpoint == step.from and path[i + 1].checkpoint == step.to)
}

// No permit is given while a span is open past its longest time. That counts from every `from` that
// is still unanswered, so no later checkpoint can have moved the deadline.
pub proof fn no_permit_past_a_span(
  monitor: Monitor,
  now: MonotonicTime,
  tracker: Tracker,
  span: Span,
  i: Int,
) {
  require monitor.trackers.has(tracker), tracker.process.spans.has(span)
  require is_running_from(span, tracker.path, i), now - tracker.path[i].at > span.longest
  claim monitor.signal(now) is not :permit

  opened_by_then(span, tracker.path, i)
}

// No accepted checkpoint closed a span too early.
pub proof fn no_span_closed_early(tracker: Tracker, span: Span, i: Int, end: Int) {
  require tracker.process.spans.has(span), 0 <= end < tracker.path.size
  require is_running_from(span, tracker.path[..end], i), tracker.path[end].checkpoint == span.to
  claim any first in 0..end {
    is_running_from(span, tracker.path[..end], first)
      and tracker.path[end].at - tracker.path[first].at >= span.shortest
  }

  opened_by_then(span, tracker.path[..end], i)
  opened_at_a_visit(span, tracker.path[..end])
}

// No stretch of accepted checkpoints has a turn too many, unless it passes through the start.
pub proof fn no_turn_too_many(tracker: Tracker, step: Step, first: Int, last: Int) {
  require tracker.process.steps.has(step), 0 <= first <= last < tracker.path.size
  require every i in first + 1..last { tracker.path[i].checkpoint != tracker.process.start }
  claim if step.max_turns is some(limit) { times_taken(step, tracker.path, first, last) <= limit }
  decreases last

  if first < last {
    no_turn_too_many(tracker, step, first, last - 1)
    all_are_counted(step, tracker.process.start, tracker.path, first, last - 1)
  }
}

// A mark never costs a permit that's standing. Unless it finds a violation, it leaves the monitor
// as it was, so no number of marks moves a deadline or changes how anything later is judged.
pub proof fn no_mark_leaves_a_trace(
  monitor: Monitor,
  process: Text,
  mark: Text,
  now: MonotonicTime,
) {
  require tracker_of(monitor, process) is some(tracker) and is_mark(tracker.process, mark)
  claim if monitor.signal(now) is :permit { after_hearing(monitor, process, mark, now) == monitor }
  claim after_hearing(monitor, process, mark, now) == monitor
    or after_hearing(monitor, process, mark, now).latch is :tripped(_)
}

// A checkpoint that's out of order is still a violation after a mark. `plan_files.parse` only
// accepts a process that has its marks apart.
pub proof fn no_mark_excuses_a_wrong_order(
  monitor: Monitor,
  tracker: Tracker,
  mark: Text,
  marked_at: MonotonicTime,
  next: Visit,
) {
  require tracker_of(monitor, tracker.process.name) == tracker, has_marks_apart(tracker.process)
  require is_mark(tracker.process, mark)
  require any step in tracker.process.steps { step.from == next.checkpoint }
  require tracker.path.last() is some(last) and every step in tracker.process.steps {
    step.from != last.checkpoint or step.to != next.checkpoint
  }

  spec marked = after_hearing(monitor, tracker.process.name, mark, marked_at)
  claim after_hearing(marked, tracker.process.name, next.checkpoint, next.at).latch is not :armed
}

spec fn tracker_of(monitor: Monitor, process: Text) -> Tracker? {
  monitor.trackers[try monitor.trackers.find_where(tracker => tracker.process.name == process)]
}

fn after_hearing(take monitor: Monitor, process: Text, name: Text, now: MonotonicTime) -> Monitor {
  monitor.hear(:checkpoint(process, name), now)
  monitor
}

proof fn opened_by_then(span: Span, path: [Visit], i: Int) {
  require is_in_order(path), is_running_from(span, path, i)
  claim opened_at(span, path) is some(opened) and opened <= path[i].at
  decreases path.size

  if i < path.size - 1 {
    opened_by_then(span, path[..path.size - 1], i)
  } else {
    opened_by_the_end(span, path)
  }
}

proof fn opened_by_the_end(span: Span, path: [Visit]) {
  require is_in_order(path)
  claim if opened_at(span, path) is some(opened) {
    path.size > 0 and opened <= path[path.size - 1].at
  }

  decreases path.size

  if path.size > 0 { opened_by_the_end(span, path[..path.size - 1]) }
}

proof fn opened_at_a_visit(span: Span, path: [Visit]) {
  claim if opened_at(span, path) is some(opened) {
    any i in 0..path.size { is_running_from(span, path, i) and path[i].at == opened }
  }

  decreases path.size

  if path.size > 0 { opened_at_a_visit(span, path[..path.size - 1]) }
}

proof fn all_are_counted(step: Step, start: Text, path: [Visit], first: Int, last: Int) {
  require 0 <= first <= last < path.size
  require every i in first + 1..=last { path[i].checkpoint != start }
  claim times_taken(step, path, first, last) <= turns_taken(step, start, path[..last + 1])
  decreases last

  if first < last { all_are_counted(step, start, path, first, last - 1) }
}
