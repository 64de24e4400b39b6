// The one task that owns the monitor. It judges the checkpoints and pulses the robot, so that
// nothing can come between a violation and the end of the permit.
import net
import tasks
import server/mailbox
import ./control { Answer, Command }
import ./messages
import ./monitors { Monitor }
import ./plans { Plan }
import ./robot

const max_datagram_bytes = 65_535

pub data SocketFailed {}

// Other tasks reach the monitor only by asking this one.
shared port Inbox = mailbox.Mailbox<Command, Answer>
const has_mail = tasks.Notify.new()

pub data Endpoints { checkpoints: net.Socket, robot: net.Socket, operators: net.Conn }

type Watch {
  checkpoints: net.Socket,
  max_backlog: Int,
  line: robot.Line,
  monitor: Monitor,
  datagram: List<u8> = [],
}

// Runs until it's canceled.
pub fn run(plan: Plan, take endpoints: Endpoints) {
  Endpoints { checkpoints, robot: to_robot, operators } = take endpoints
  line = robot.Line.new(to_robot, plan.pulse_interval)
  var watch = Watch { checkpoints, max_backlog: plan.max_backlog, line, monitor: Monitor.new(plan) }
  with Inbox = mailbox.new() {
    tasks.cancel_when(() => watch.run(), () => control.serve(operators, command => ask(command)))
  }
}

fn ask(command: Command) -> Answer {
  has_mail.wake_all()
  mailbox.call(Inbox, command)
}

// However this ends, the last thing that the robot is told is to stop.
fn Watch.run(edit self) {
  @repeat_rounds() catch e {
    @line.finish()
    fail e
  }

  @line.finish()
}

fn Watch.repeat_rounds(edit self) {
  while tasks.yield_now() {
    is_caught_up = @hear_backlog()
    now = Clock.monotonic()
    @monitor.check_deadlines(now)
    while Inbox.try_receive() is some((ticket, command)) {
      Inbox.reply(ticket, @obey(command, now, is_caught_up))
    }

    @line.pulse(@monitor, now)
    if is_caught_up { @wait(now) }
  }
}

fn Watch.obey(edit self, command: Command, now: MonotonicTime, is_caught_up: Bool) -> Answer {
  match command {
    :status => {}
    // Checkpoints from before the reset mustn't count toward a clean cycle.
    :reset if not is_caught_up => return Answer {
      text: "checkpoints are arriving faster than they can be read",
      is_refusal: true,
    }
    :reset => @monitor.reset(now) catch refusal {
      return Answer { text: refusal.reason, is_refusal: true }
    }
  }

  Answer { text: @monitor.status(now) }
}

// Judges the checkpoints that have arrived. Returns false if there may be more.
fn Watch.hear_backlog(edit self) -> Bool {
  // The permit is never left standing while a checkpoint is unread.
  claim if succeeds {
    @monitor.latch is not :armed or last Udp.receive_now returned :empty
  }

  for _ in 0..@max_backlog {
    match Udp.receive_now(@checkpoints, edit @datagram, max_datagram_bytes) {
      :ok(_, _) => @hear_datagram()
      :empty => return true
      :refused | :closed => fail SocketFailed {}
    }
  }

  @monitor.fall_behind(@max_backlog, Clock.monotonic())
  false
}

// Waits for a checkpoint or a command, or until there's something to send.
fn Watch.wait(edit self, now: MonotonicTime) {
  var until = @line.next_pulse
  if @monitor.next_change(now) is some(change) { until = min(until, change) }

  outcome = tasks.limit_waits(until - Clock.monotonic(), () => {
    tasks.cancel_on_wake(
      has_mail,
      () => Udp.receive(@checkpoints, edit @datagram, max_datagram_bytes),
    )
  })

  match outcome {
    :ok(_, _) => @hear_datagram()
    :timed_out | :canceled => {}
    :refused | :closed | :malformed => fail SocketFailed {}
  }
}

fn Watch.hear_datagram(edit self) {
  @monitor.hear(messages.parse(@datagram), Clock.monotonic())
  @datagram.clear()
}
