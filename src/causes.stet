// The ways in which a rule can be broken. Each has the facts that an engineer needs to see why.
import time { Milliseconds }
import ./plans { Step }

pub type Cause =
  | too_early(MistimedStep)
  | too_late(MistimedStep)
  | out_of_order(WrongTurn)
  | overdue(Silence)
  | unknown_checkpoint(UnknownCheckpoint)

pub data MistimedStep { process: Text, step: Step, took: Milliseconds }
pub data WrongTurn { process: Text, from: Text, to: Text, expected: List<Text> }
pub data Silence { process: Text, from: Text, longest: Milliseconds, expected: List<Text> }
pub data UnknownCheckpoint { process: Text, checkpoint: Text }

pub fn Cause.describe(self) -> Text {
  match self {
    :too_early(fault) => "{fault.describe()}, under the shortest time of {fault.step.shortest}"
    :too_late(fault) => "{fault.describe()}, over the longest time of {fault.step.longest}"
    :out_of_order(fault) =>
      "{fault.process} went from {fault.from} to {fault.to}, and not to {either(fault.expected)}"
    :overdue(fault) =>
      "{fault.process} didn't reach {either(fault.expected)} within {fault.longest} of {fault.from}"
    :unknown_checkpoint(fault) => "{fault.process} has no checkpoint called {fault.checkpoint}"
  }
}

fn MistimedStep.describe(self) -> Text {
  "{@process} went from {@step.from} to {@step.to} in {@took}"
}

fn either(checkpoints: [Text]) -> Text { checkpoints.join(" or ") }
