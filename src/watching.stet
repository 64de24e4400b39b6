// The one task that owns the monitor. It judges the checkpoints and pulses the robot, so that
// nothing can come between a violation and the end of the permit.
import net
import tasks
import ./messages
import ./monitors { Monitor }
import ./plans { Plan }
import ./robot

const max_datagram_bytes = 65_535

// A flood of checkpoints can only delay a hold or a stop by this many.
const max_batch = 256

pub data SocketFailed {}

type Watch { checkpoints: net.Socket, line: robot.Line, monitor: Monitor, datagram: List<u8> = [] }

// Runs until it's canceled. However it ends, the last thing that the robot is told is to stop.
pub fn run(plan: Plan, take checkpoints: net.Socket, take to_robot: net.Socket) {
  line = robot.Line.new(to_robot, plan.pulse_interval)
  var watch = Watch { checkpoints, line, monitor: Monitor.new(plan) }
  watch.repeat_rounds() catch e {
    watch.line.finish()
    fail e
  }

  watch.line.finish()
}

fn Watch.repeat_rounds(edit self) {
  while tasks.yield_now() {
    is_caught_up = @hear_backlog()
    now = Clock.monotonic()
    @monitor.check_deadlines(now)
    @line.pulse(@monitor, now, is_caught_up)
    if is_caught_up { @wait(now) }
  }
}

// Judges the checkpoints that have arrived. Returns false if there may be more.
fn Watch.hear_backlog(edit self) -> Bool {
  for _ in 0..max_batch {
    match Udp.receive_now(@checkpoints, edit @datagram, max_datagram_bytes) {
      :ok(_, _) => @hear_datagram()
      :empty => return true
      :refused | :closed => fail SocketFailed {}
    }
  }

  false
}

// Waits for a checkpoint, or until there's something to send.
fn Watch.wait(edit self, now: MonotonicTime) {
  var until = @line.next_pulse
  if @monitor.next_change(now) is some(change) { until = min(until, change) }

  outcome = tasks.limit_waits(until - Clock.monotonic(), () => {
    Udp.receive(@checkpoints, edit @datagram, max_datagram_bytes)
  })

  match outcome {
    :ok(_, _) => @hear_datagram()
    :timed_out | :canceled => {}
    :refused | :closed | :malformed => fail SocketFailed {}
  }
}

fn Watch.hear_datagram(edit self) {
  @monitor.hear(messages.parse(@datagram), Clock.monotonic())
  @datagram.clear()
}
