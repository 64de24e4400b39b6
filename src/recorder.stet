// Saves records away from the thread that pulses the robot, so that a bad disk can't delay a stop.
import cores
import io
import tasks
import server/mailbox
import ./monitors { Saving }
import ./records { Record }

const retry_delay = 1s

const no_answer = Saving.failed("the disk didn't answer in time")

// The way to the thread that writes the records.
pub locked port Writer = mailbox.Mailbox<Record, Saving>

// A long history is slow to free, which would hold the watch up at the reset. So that thread keeps
// each record until the next, and frees it then.
shared port Latest = Shelf { keep }
type Shelf { record: Record? = none }

fn Shelf.keep(edit self, record: Record) { @record = record }

// Writes each record that `save` is given, until it's canceled.
pub fn serve(folder: Path) {
  with Latest = Shelf {} {
    mailbox.serve_each(Writer, record => {
      claim last write(record, folder) returned result

      Latest.keep(record)
      write(record, folder)
    })
  }
}

// Makes one attempt to save the record.
pub fn save(record: Record) -> Saving {
  claim if result is :saved(_) { last mailbox.call<Record, Saving>(_, record) returned result }

  mailbox.call(Writer, record) catch _ { no_answer }
}

// Most calls to a hung disk can be abandoned here, so that they don't hold up a shutdown.
fn write(record: Record, folder: Path) -> Saving {
  claim if result is :saved(name) { Record.save(record, folder) returned name }

  name = cores.without_blocking(() => record.save(folder)) catch e {
    return match e {
      io.Error(reason) => :failed(reason.unquoted())
      cores.Interrupted(_) => no_answer
    }
  }

  :saved(name)
}

// Tries until the record is saved or the task is canceled, and reports how each attempt went.
pub fn keep_trying(record: Record, report: fn(Saving)) {
  loop {
    outcome = save(record)
    report(outcome)
    if outcome is :saved(_) or tasks.sleep(retry_delay) is not :woke { return }
  }
}
