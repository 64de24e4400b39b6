// Prints lines from a thread of their own, so that a paused terminal, a full pipe or a hung disk
// can't delay a stop.
import io
import queue

pub locked port Unprinted = queue.Queue<Text> { handle }

// It needs no limit, since only a few lines come between one reset and the next.
pub fn new_queue() -> queue.Queue<Text> { queue.Queue<Text>.new(Size.largest()) }

pub fn announce(text: Str) {
  if not queue.try_put(unprinted, "{Clock.now()} {text}\n") { panic("the queue is never full") }
}

// Runs until it's canceled.
pub fn print_all() {
  while queue.pop(unprinted) is :ok(line) {
    // Losing the output is no reason to stop watching. The status and the records still work.
    io.write_stdout(line) catch _ {}
  }
}

fn unprinted(take request: queue.Request<Text>) -> queue.Response<Text> {
  Unprinted.handle(request)
}
