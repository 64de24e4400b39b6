// The latest checkpoints of each process. Each has its own share, so that a fast process can't
// push out the last words of one that has gone silent.
import ./messages { Message }
import ./plans { Name, Plan }

pub data Heard { process: Text, checkpoint: Text, at: MonotonicTime }

pub type History { share: Int, by_process: Map<Name, Deque<Heard>> }

pub fn History.new(plan: Plan) -> History {
  by_process = Map.of(plan.processes, process => (process.name, Deque<Heard>()))
  History { share: plan.history, by_process }
}

// A message from outside the plan isn't kept, since the violation that it causes quotes it.
pub fn History.add(edit self, message: Message, at: MonotonicTime) {
  :checkpoint(process, checkpoint) = message else return
  edit recent = @by_process.get(process) else return
  if recent.size == @share { recent.pop_front() }
  recent.push_back(Heard { process, checkpoint, at })
}

// Returns all that has been kept, and starts afresh. No checkpoint is copied.
pub fn History.hand_over(edit self) -> History {
  fresh = Map.of(@by_process.keys(), process => (process, Deque<Heard>()))
  History { share: @share, by_process: replace(edit @by_process, fresh) }
}

// Returns the checkpoints of all the processes, oldest first.
pub fn History.timeline(self) -> List<Heard> {
  var timeline = List<Heard>()
  for _, recent in @by_process {
    for heard in recent { timeline.push(heard) }
  }

  timeline.sort_by(heard => heard.at)
  timeline
}
