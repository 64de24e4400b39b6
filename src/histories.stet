// The latest checkpoints and marks of each process. Each has its own share of both, so that neither
// a fast process nor a chatty mark can push out the last words of one that has gone silent.
import ./messages { Message }
import ./plans { Count, Name, Plan, Process }
import ./rings { Ring }

pub data Label { process: Text, checkpoint: Text, is_mark: Bool = false }

// The label is shared, so long names take no more room or time than short ones. `number` counts up
// as messages arrive, since two can have the same time.
pub data Heard { label: Frozen<Label>, at: MonotonicTime, number: Int }

// The label of each name that's in one process's plan.
type Labels = Frozen<Map<Text, Frozen<Label>>>

// What has been kept of one process.
data Recent { labels: Labels, checkpoints: Ring<Heard>, marks: Ring<Heard> }

pub type History { share: Count, by_process: Map<Name, Recent>, added: Int = 0 }

fn labels_of(process: Process) -> Labels {
  checkpoints = process.checkpoints().map(checkpoint => Label { process: process.name, checkpoint })
  marks =
    process.marks.map(mark => Label { process: process.name, checkpoint: mark, is_mark: true })
  Frozen.of(Map.of(checkpoints + marks, label => (label.checkpoint, Frozen.of(label))))
}

fn Recent.new(labels: Labels, share: Count) -> Recent {
  Recent { labels, checkpoints: rings.new(share), marks: rings.new(share) }
}

pub fn History.new(plan: Plan) -> History {
  by_process = Map.of(plan.processes, process => {
    (process.name, Recent.new(labels_of(process), plan.history))
  })

  History { share: plan.history, by_process }
}

// A message from outside the plan isn't kept, since the violation that it causes quotes it.
pub fn History.add(edit self, message: Message, at: MonotonicTime) {
  :checkpoint(process, checkpoint) = message else return
  edit recent = @by_process.get(process) else return
  label = recent.labels.value.get(checkpoint) else Frozen.of(Label { process, checkpoint })
  edit kept = if label.is_mark { recent.marks } else { recent.checkpoints }
  kept.add(Heard { label, at, number: @added })
  @added += 1
}

// Returns all that has been kept, and starts afresh. No checkpoint or mark is copied.
pub fn History.hand_over(edit self) -> History {
  var fresh = History { share: @share, by_process: Map() }
  for process, recent in @by_process {
    fresh.by_process[process] = Recent.new(recent.labels, @share)
  }

  replace(edit self, fresh)
}

// Returns the checkpoints and marks of all the processes, oldest first. A tie goes by the plan's
// order of processes, and then by arrival.
pub fn History.timeline(self) -> List<Heard> {
  var timeline = List<Heard>()
  for _, recent in @by_process {
    first = timeline.size
    recent.checkpoints.copy_to(edit timeline)
    recent.marks.copy_to(edit timeline)
    timeline[first..].sort_by(heard => heard.number)
  }

  timeline.sort_by(heard => heard.at)
  timeline
}
