// The ways in which a rule can be broken. Each has the facts that an engineer needs to see why.
import json { Json }
import time { Milliseconds }
import ./plans { Span, Step }

pub type Cause =
  | too_early(MistimedStep)
  | too_late(MistimedStep)
  | out_of_order(WrongOrder)
  | overdue(Silence)
  | unknown_checkpoint(UnknownName)
  | unknown_process(UnknownName)
  | unreadable_message(UnreadableMessage)
  | fell_behind(Backlog)
  | lost_checkpoints(Loss)
  | held_up(Lag)
  | no_clean_cycle(LongStandby)
  | too_many_turns(ExtraTurn)
  | span_too_early(ShortSpan)
  | span_overdue(LongSpan)

pub data MistimedStep { process: Text, step: Step, took: Milliseconds }
pub data WrongOrder { process: Text, from: Text, to: Text, expected: List<Text> }
pub data Silence { process: Text, from: Text, longest: Milliseconds, expected: List<Text> }
pub data UnknownName { process: Text, checkpoint: Text }
pub data UnreadableMessage { excerpt: Text }
pub data Backlog { checkpoints: Int }
pub data Loss { checkpoints: Int }
pub data Lag { took: Milliseconds, longest: Milliseconds }
pub data LongStandby { longest: Milliseconds, processes: List<Text> }
pub data ExtraTurn { process: Text, step: Step }
pub data ShortSpan { process: Text, span: Span, took: Milliseconds }
pub data LongSpan { process: Text, span: Span, last: Text }

pub Cause is Json { tag = :member("rule") }
MistimedStep is Json { took as "took_ms" }
ShortSpan is Json { took as "took_ms" }
Silence is Json { longest as "max_ms" }
LongStandby is Json { longest as "max_ms" }

Lag is Json {
  took as "took_ms"
  longest as "max_ms"
}

pub fn Cause.describe(self) -> Text {
  match self {
    :too_early(fault) => "{fault.describe()}, under the shortest time of {fault.step.shortest}"
    :too_late(fault) => "{fault.describe()}, over the longest time of {fault.step.longest}"
    :out_of_order(fault) =>
      "{fault.process} went from {fault.from} to {fault.to}, and not to {either(fault.expected)}"
    :overdue(fault) =>
      "{fault.process} didn't reach {either(fault.expected)} within {fault.longest} of {fault.from}"
    :unknown_checkpoint(fault) => "{fault.process} has no checkpoint called {fault.checkpoint}"
    :unknown_process(fault) => "{fault.process} isn't in the plan, and sent {fault.checkpoint}"
    :unreadable_message(fault) => "a message wasn't a process and a checkpoint: \"{fault.excerpt}\""
    :fell_behind(backlog) =>
      "the watchdog fell {backlog.checkpoints} checkpoints behind, and may have lost some"
    :lost_checkpoints(loss) =>
      "the watchdog's socket dropped {loss.checkpoints.with_noun("checkpoint", "checkpoints")}"
    :held_up(lag) => "the watchdog was held up: {lag.describe()}"
    :no_clean_cycle(fault) =>
      "no clean cycle came from {fault.processes.join(", ")} within {fault.longest} of the reset"
    :too_many_turns(fault) => fault.describe()
    :span_too_early(fault) =>
      "{fault.describe()}, under the span's shortest time of {fault.span.shortest}"
    :span_overdue(fault) => "{fault.describe()}, and was last at {fault.last}"
  }
}

fn MistimedStep.describe(self) -> Text {
  "{@process} went from {@step.from} to {@step.to} in {@took}"
}

fn ExtraTurn.describe(self) -> Text {
  limit = @step.max_turns else panic("only a step with a limit has too many turns")
  times = limit.with_noun("time", "times")
  "{@process} went from {@step.from} to {@step.to} more than {times} in one cycle"
}

fn ShortSpan.describe(self) -> Text { "{@process} went from {@span.from} to {@span.to} in {@took}" }

fn LongSpan.describe(self) -> Text {
  "{@process} didn't finish the span from {@span.from} to {@span.to} within {@span.longest}"
}

fn Lag.describe(self) -> Text {
  "it went {@took} without catching up, over the longest lag of {@longest}"
}

fn either(checkpoints: [Text]) -> Text { checkpoints.join(" or ") }
