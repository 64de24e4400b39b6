// Reads a plan's file, or refuses it for its first mistake.
import json
import ./path_search
import ./plans { Exits, Plan, Process, has_marks_apart }

// The most that `history` times the number of processes may be.
const max_total_history = 2_000_000

pub data InvalidPlan { reason: Text }

spec fn has_turns_off_start(process: Process) -> Bool {
  every step in process.steps {
    step.max_turns is none or (step.from != process.start and step.to != process.start)
  }
}

// Unknown fields are refused, so that a misspelled limit can't go unnoticed.
pub fn parse(source: [u8]) -> Plan {
  // The plan is used just as it was written, and each name means one process.
  claim if succeeds {
    json.decode_strict<Plan>(source) returns written and result == written
  }

  claim if succeeds {
    every j in 0..result.processes.size {
      every i in 0..j { result.processes[i].name != result.processes[j].name }
    }
  }

  // No checkpoint can pass for a mark, which would be legal anywhere.
  claim if succeeds {
    every process in result.processes { has_marks_apart(process) }
  }

  // No limit on turns is put where the counts begin again.
  claim if succeeds {
    every process in result.processes { has_turns_off_start(process) }
  }

  // No history is too long to keep and to save.
  claim if succeeds { result.history * result.processes.size <= 2_000_000 }

  plan = json.decode_strict<Plan>(source) catch e { fail InvalidPlan { reason: "{e}" } }
  var names = Set<Text>()
  for process in plan.processes {
    if not names.add(process.name) {
      fail InvalidPlan { reason: "{process.name} is listed twice" }
    }

    if first_mistake(process) is some(reason) {
      fail InvalidPlan { reason: "{process.name}: {reason}" }
    }
  }

  most = max_total_history / plan.processes.size
  if plan.history > most {
    processes = plan.processes.size.with_noun("process", "processes")
    fail InvalidPlan { reason: "history can be at most {most} with {processes}" }
  }

  plan
}

fn first_mistake(process: Process) -> Text? {
  claim if result is none { has_marks_apart(process) and has_turns_off_start(process) }

  exits = process.exits()
  step_mistake(process, exits)
    else span_mistake(process, exits)
    else mark_mistake(process)
    else turns_mistake(process)
}

// Finds what makes the paths ambiguous, or impossible for a healthy process to keep to.
fn step_mistake(process: Process, exits: Exits) -> Text? {
  var listed = Set<(Str, Str)>()
  for step in process.steps {
    if not listed.add((step.from, step.to)) {
      return "the step from {step.from} to {step.to} is listed twice"
    }
  }

  for step in process.steps {
    if not exits.has(step.to) { return "no step leaves {step.to}" }
  }

  way_back = path_search.leading_to_start(process)
  if not way_back.has(process.start) {
    return "no path leads from {process.start} back to {process.start}"
  }

  // A process that's stuck in a dead end would keep the permit forever.
  dead_end = try process.steps.first_where(step => not way_back.has(step.from))
  "no path leads from {dead_end.from} back to {process.start}"
}

// Finds the first span that's ambiguous, or can never close in time. The steps have no mistake, so
// one leaves every checkpoint.
fn span_mistake(process: Process, exits: Exits) -> Text? {
  var listed = Set<(Str, Str)>()
  for span in process.spans {
    subject = "the span from {span.from} to {span.to}"
    names = [span.from, span.to] + span.unless
    if names.first_where(name => not exits.has(name)) is some(unknown) {
      return "{subject} names {unknown}, which isn't one of its checkpoints"
    }

    if not listed.add((span.from, span.to)) { return "{subject} is listed twice" }
    least = path_search.least_time(span, exits) else {
      avoiding = if span.unless.is_empty() {
        ""
      } else {
        " that avoids {span.unless.join(" and ")}"
      }

      return "{subject} has no path{avoiding}"
    }

    if least > span.longest {
      return "{subject} takes at least {least}, over its longest time of {span.longest}"
    }
  }

  none
}

// Finds the first mark that's ambiguous.
fn mark_mistake(process: Process) -> Text? {
  claim if result is none { has_marks_apart(process) }

  if process.marks.is_empty() { return none }
  checkpoints = process.checkpoints()
  var listed = Set<Text>()
  for mark in process.marks {
    if checkpoints.has(mark) { return "the mark {mark} is also a checkpoint" }
    if not listed.add(mark) { return "the mark {mark} is listed twice" }
  }

  none
}

// Finds the first `max_turns` on a step that leaves or reaches the start.
fn turns_mistake(process: Process) -> Text? {
  claim (result is none) == has_turns_off_start(process)

  idle = try process.steps.first_where(step => {
    step.max_turns is not none and (step.from == process.start or step.to == process.start)
  })

  "max_turns has no effect on the step from {idle.from} to {idle.to}, as {process.start} is the start"
}
