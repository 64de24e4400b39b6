// Prints lines from a task of their own, so that a paused terminal or a full pipe can't delay a
// stop.
import io
import queue
import tasks

pub shared port Unprinted = queue.Queue<Text> { handle }

// It needs no limit, since only a few lines come between one reset and the next.
pub fn new_queue() -> queue.Queue<Text> { queue.Queue<Text>.new(Size.largest()) }

pub fn announce(text: Str) {
  if not queue.try_put(unprinted, "{Clock.now()} {text}\n") { panic("the queue is never full") }
}

// Runs until it's canceled, and then takes a moment to print what's left.
pub fn print_all() {
  while queue.pop(unprinted) is :ok(line) { print(line) }
  tasks.uncanceled(100ms, () => print(queue.drain(unprinted).join("")))
}

// Losing the output is no reason to stop watching. The status command and the records still work.
fn print(text: Str) {
  io.write_stdout(text) catch _ {}
}

fn unprinted(take request: queue.Request<Text>) -> queue.Response<Text> {
  Unprinted.handle(request)
}
