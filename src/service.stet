// Runs the watchdog's tasks side by side, and winds them up in order.
import json
import net
import queue
import tasks
import server/mailbox
import ./control
import ./histories
import ./plans { Plan }
import ./recorder
import ./records { Record }
import ./shutdown
import ./watching { Inbox, Unsaved, Watch }

pub data Endpoints { checkpoints: net.Socket, robot: net.Socket, operators: net.Conn }

pub type Failure = socket_failed | record_lost(Record, reason: Text)

// Runs until it's canceled.
pub fn run(plan: Plan, take endpoints: Endpoints) {
  // This is the thread that pulses, so it leaves disks, terminals and long jobs to the others.
  claim never uses files
  claim never uses Stdout
  claim never uses Log
  claim never uses histories.History.timeline

  Endpoints { checkpoints, robot, operators } = take endpoints
  var watch = Watch.new(plan, checkpoints, robot)
  with Inbox = mailbox.new(), Unsaved = queue.Queue<Record>.new(1) {
    (unsaved, _, _) = tasks.race(
      () => {
        watch.run() catch watching.SocketFailed(_) {}
        watch.finish()
      },
      () => serve_operators(operators),
      () => save_records(),
    )
    if unsaved is some(record) { save_last(record) }
  }

  // Without a cancel, the race only ends if the socket for checkpoints or operators has failed.
  if not tasks.is_canceled() { fail Failure.socket_failed }
}

fn serve_operators(listener: net.Conn) {
  // It only passes on a command that was read from the operator's socket.
  claim before watching.ask(request) {
    any json.decode<control.Command> returned command {
      request is :command(asked, _) and asked == command
    }
  }

  control.serve(listener, (command, caller) => watching.ask(:command(command, caller)))
}

fn save_records() {
  // It only passes on how an attempt to save went, and gives no command.
  claim before watching.ask(request) {
    request is :note_saving(outcome) and last recorder.save returned outcome
  }

  while queue.pop(watching.unsaved) is :ok(record) {
    recorder.keep_trying(record, outcome => {
      // This only fails at a shutdown, which then sees to the record itself.
      _ = watching.ask(:note_saving(outcome)) catch _ { return }
    })
  }
}

fn save_last(record: Record) {
  if tasks.uncanceled(shutdown.save_time, () => recorder.save(record)) is :failed(reason) {
    fail Failure.record_lost(record, reason)
  }
}
