// Saves records away from the thread that pulses the robot, so that a bad disk can't delay a stop.
import cores
import io
import tasks
import server/mailbox
import ./monitors { Saving }
import ./records { Record }

const retry_delay = 1s

const no_answer = Saving.failed("the disk didn't answer in time")

// The way to the thread that writes the records.
pub locked port Writer = mailbox.Mailbox<Record, Saving>

data Write { record: Record, outcome: Saving }

fn Write.has_saved(self, record: Record) -> Bool { @outcome is :saved(_) and @record == record }

// Writes each record that `save` is given, until it's canceled. A write has no limit on its time,
// and goes on if its caller leaves, so a shutdown doesn't have to begin a large record again.
pub fn serve(folder: Path) {
  claim before Writer.reply(ticket, outcome) {
    last mailbox.receive<Record, Saving> returned some((asker, record))
      and asker == ticket
      and last write(written, folder) returned outcome
      and written == record
  }

  // The last write is kept for two reasons:
  // - A saved record isn't written again, though a shutdown that missed the answer asks for it.
  // - A long history is slow to free, which would hold the watch up at the reset. While it's kept
  //   here, it's this thread that frees it, at the next record.
  var last_write: Write? = none
  while mailbox.receive(Writer) is some((ticket, record)) {
    invariant if last_write is some(kept) {
      last write(written, folder) returned outcome
        and written == kept.record
        and outcome == kept.outcome
    }

    outcome = if last_write is some(kept) and kept.has_saved(record) {
      kept.outcome
    } else {
      write(record, folder)
    }

    Writer.reply(ticket, outcome)
    last_write = Write { record, outcome }
  }

  Writer.close()
}

// Makes one attempt to save the record.
pub fn save(record: Record) -> Saving {
  claim if result is :saved(_) { last mailbox.call<Record, Saving>(_, record) returned result }

  mailbox.call(Writer, record) catch _ { no_answer }
}

// Most calls to a hung disk can be abandoned here, so that they don't hold up a shutdown. A lack
// of memory only ends the attempt.
fn write(record: Record, folder: Path) -> Saving {
  claim if result is :saved(name) { Record.save(record, folder) returned name }

  name = tasks.isolated(() => cores.without_blocking(() => record.save(folder))) catch e {
    return match e {
      io.Error(reason) => :failed(reason.unquoted())
      cores.Interrupted(_) => no_answer
      tasks.StopReport(report) => :failed("{report}")
    }
  }

  :saved(name)
}

// Tries until the record is saved or the task is canceled, and reports how each attempt went.
pub fn keep_trying(record: Record, report: fn(Saving)) {
  loop {
    outcome = save(record)
    report(outcome)
    if outcome is :saved(_) or tasks.sleep(retry_delay) is not :woke { return }
  }
}
