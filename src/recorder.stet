// Saves records away from the task that pulses the robot, so that a bad disk can't delay a stop.
import cores
import io
import tasks
import ./monitors { Saving }
import ./records { Record }

const retry_delay = 1s

// Makes one attempt to save the record.
pub fn save(record: Record, folder: Path) -> Saving {
  claim if result is :saved(name) { Record.save(record, folder) returned name }

  name = cores.without_blocking(() => record.save(folder)) catch e {
    return match e {
      io.Error(reason) => :failed(reason.unquoted())
      cores.Interrupted(_) => :failed("the disk didn't answer in time")
    }
  }

  :saved(name)
}

// Tries until the record is saved or the task is canceled, and reports how each attempt went.
pub fn keep_trying(record: Record, folder: Path, report: fn(Saving)) {
  loop {
    outcome = save(record, folder)
    report(outcome)
    if outcome is :saved(_) or tasks.sleep(retry_delay) is not :woke { return }
  }
}
