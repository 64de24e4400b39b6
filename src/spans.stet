// Times one process's spans, each from the checkpoint that opens it until one closes or drops it.
import ./plans { Process, Span }
import ./trackers { Visit }

data Stopwatch { span: Span, opened: MonotonicTime? = none }

pub type Spans {
  stopwatches: List<Stopwatch>,
  // The earliest deadline of an open span. It's kept because deadlines are checked so often.
  pub readonly deadline: MonotonicTime = MonotonicTime.distant_future(),
}

// When the span was opened, if it's open at the end of the path.
pub spec fn opened_at(span: Span, path: [Visit]) -> MonotonicTime? {
  last = path.last() else return none
  if not ends(span, last) and opened_at(span, path[..path.size - 1]) is some(time) { return time }
  if last.checkpoint == span.from { last.at } else { none }
}

// The visit closes the span or drops it.
spec fn ends(span: Span, visit: Visit) -> Bool {
  visit.checkpoint == span.to or span.unless.any(name => name == visit.checkpoint)
}

// The visit closes no span too early, if it comes after this path.
pub spec fn closes_none_early(process: Process, path: [Visit], next: Visit) -> Bool {
  opaque
  every span in process.spans {
    if next.checkpoint == span.to and opened_at(span, path) is some(opened) {
      next.at - opened >= span.shortest
    }
  }
}

pub spec fn has_overdue_span(process: Process, path: [Visit], now: MonotonicTime) -> Bool {
  opaque
  any span in process.spans {
    opened_at(span, path) is some(opened) and now - opened > span.longest
  }
}

// Each span has a stopwatch that agrees with the path, and the deadline is the earliest of theirs.
pub spec fn Spans.is_timing_of(self, process: Process, path: [Visit]) -> Bool {
  opaque
  @stopwatches.size == process.spans.size
    and (every i in 0..@stopwatches.size {
      @stopwatches[i].span == process.spans[i]
        and @stopwatches[i].opened == opened_at(process.spans[i], path)
    })
    and is_earliest(@deadline, @stopwatches)
}

spec fn is_earliest(deadline: MonotonicTime, stopwatches: [Stopwatch]) -> Bool {
  (every stopwatch in stopwatches {
    if stopwatch.opened is some(opened) { deadline <= opened + stopwatch.span.longest }
  })
    and (deadline == MonotonicTime.distant_future() or any stopwatch in stopwatches {
      stopwatch.opened is some(opened) and deadline == opened + stopwatch.span.longest
    })
}

pub fn Spans.new(process: Process) -> Spans {
  claim result.is_timing_of(process, [])

  Spans { stopwatches: process.spans.map(span => Stopwatch { span }) }
}

// Returns the first span that the visit would close too early, and the time that it took.
pub fn Spans.closed_early_by(self, visit: Visit) -> (Span, Duration)? {
  for stopwatch in @stopwatches {
    took = visit.at - (stopwatch.opened else continue)
    if visit.checkpoint == stopwatch.span.to and took < stopwatch.span.shortest {
      return (stopwatch.span, took)
    }
  }

  none
}

// Closes or drops the spans that end at the visit, and then opens those that begin there.
pub fn Spans.pass(
  edit self,
  visit: Visit,
  process: ProofOnly<Process>,
  path: ProofOnly<List<Visit>>,
) {
  proved require @is_timing_of(process, path)
  claim @is_timing_of(process, path + [visit])

  for edit stopwatch in @stopwatches { stopwatch.pass(visit) }

  // The stopwatches now agree with the longer path, and only the deadline is left to mend.
  prove every i in 0..@stopwatches.size {
    @stopwatches[i].span == process.spans[i]
      and @stopwatches[i].opened == opened_at(process.spans[i], path + [visit])
  }

  @deadline = MonotonicTime.distant_future()
  for stopwatch in @stopwatches {
    if stopwatch.deadline() is some(deadline) { @deadline = min(@deadline, deadline) }
  }
}

// Returns the open span with the earliest deadline. In a tie, that's the first written.
pub fn Spans.first_due(self) -> Span? {
  @stopwatches.first_where(stopwatch => stopwatch.deadline() == @deadline)?.span
}

fn Stopwatch.pass(edit self, visit: Visit) {
  claim @span == old @span
  claim every path: [Visit] {
    if old @opened == opened_at(@span, path) { @opened == opened_at(@span, path + [visit]) }
  }

  if visit.checkpoint == @span.to or @span.unless.any(name => name == visit.checkpoint) {
    @opened = none
  }

  if visit.checkpoint == @span.from and @opened is none { @opened = visit.at }
}

fn Stopwatch.deadline(self) -> MonotonicTime? { (try @opened) + @span.longest }
