// The one task that owns the monitor. It judges the checkpoints and pulses the robot, so that
// nothing can come between a violation and the end of the permit. Whatever may wait for a disk or a
// person is left to other tasks.
import net
import queue
import sockets
import tasks
import server/mailbox
import ./announcements
import ./control { Answer, Caller, Command }
import ./histories { History }
import ./messages
import ./monitors { Monitor, Refusal, Saving, Signal }
import ./plans { Count, Plan }
import ./records { Record }
import ./robot

const max_datagram_bytes = 65_535

// After a violation, no more datagrams than this are read in a row, so that a flood can't put off
// the hold or the stop.
const batch_size = 200

// An idle watch looks at its socket this many times in each `max_lag`. So a hold-up of half that
// limit still leaves a quarter of it for waking late.
const looks_per_lag = 4

// An ordinary wait may run a millisecond over, which would use up too much of a lag below this.
const short_lag = 10ms

// Other tasks reach the monitor only by asking this one.
pub type Request = command(Command, Caller) | note_saving(Saving)
pub shared port Inbox = mailbox.Mailbox<Request, Answer>
const has_mail = tasks.Notify.new()

// The records that are waiting to be saved. There's at most one, since a reset waits for it.
pub shared port Unsaved = queue.Queue<Record> { handle }

pub data SocketFailed {}

pub type Watch {
  checkpoints: net.Socket,
  max_backlog: Count,
  // The socket's count of dropped datagrams, as it was last read.
  dropped: u32 = 0,
  line: robot.Line,
  monitor: Monitor,
  history: History,
  // The record of the current violation, once it has been queued.
  record: Record? = none,
  announced: (Signal, Saving)? = none,
  datagram: List<u8> = [],
}
  // A record has the cause of the violation that's latched, and so the first since the reset.
  claim if @record is some(record) {
    @monitor.latch is :tripped(violation) and record.cause == violation.cause
  }

  // The plan's settings stay as they are.
  claim every method {
    @max_backlog == old @max_backlog and @line.interval == old @line.interval
  }

  // Only an operator's request can end a violation or replace its cause.
  claim every method except [answer, run] {
    if old @monitor.latch is not :armed { @monitor.latch == old @monitor.latch }
  }

pub fn ask(request: Request) -> Answer {
  has_mail.wake_all()
  mailbox.call(Inbox, request)
}

pub fn unsaved(take request: queue.Request<Record>) -> queue.Response<Record> {
  Unsaved.handle(request)
}

// Returns how many datagrams the socket has dropped, or none if the system doesn't say. The count
// wraps around.
pub fn count_dropped(socket: net.Socket) -> u32? {
  claim if result is some(dropped) {
    last Datagrams.get_option(socket, :dropped) returned :ok(:number(count))
      and dropped == u32.wrap(count)
  }

  :ok(:number(count)) = Datagrams.get_option(socket, :dropped) else return none
  u32.wrap(count)
}

pub fn Watch.new(plan: Plan, take checkpoints: net.Socket, take to_robot: net.Socket) -> Watch {
  claim result.max_backlog == plan.max_backlog and result.line.interval == plan.pulse_interval
  claim result.monitor == Monitor.new(plan) and identical(result.history, History.new(plan))

  Watch {
    checkpoints,
    max_backlog: plan.max_backlog,
    line: robot.Line.new(to_robot, plan.pulse_interval),
    monitor: Monitor.new(plan),
    history: History.new(plan),
  }
}

spec fn has_heard_each_read() -> Bool {
  Watch.hear_datagram.calls.size
    == Udp.receive_now.calls.count(call => call.result is some(:ok(_, _)))
      + Udp.receive.calls.count(call => call.result is some(:ok(_, _)))
}

// The last read found nothing, and the drops have been checked since.
spec fn is_socket_drained() -> Bool {
  last Udp.receive_now returned :empty
    and (after Udp.receive_now returned _ { Watch.check_losses returned _ })
    and (after Udp.receive returned _ { Udp.receive_now called })
}

// Each violation that the monitor has found has been followed by a reset.
spec fn is_reset_since_finding() -> Bool {
  (after Monitor.hear(monitor) returned _ { monitor.latch is :armed or Monitor.reset returned _ })
    and (after Monitor.check_deadlines(monitor) returned _ {
      monitor.latch is :armed or Monitor.reset returned _
    })
}

// So has each backlog and each loss that it was told of.
spec fn is_reset_since_violation() -> Bool {
  is_reset_since_finding()
    and (after Monitor.fall_behind returned _ { Monitor.reset returned _ })
    and (after Monitor.lose returned _ { Monitor.reset returned _ })
}

// There has been a reset, and no hold or stop has been sent since.
spec fn is_reset_since_halt() -> Bool {
  Monitor.reset returned _ and after robot.Line.send(_, signal) returned _ {
    signal is :standby | :permit or Monitor.reset returned _
  }
}

// A read skips a datagram that's over its limit, and UDP carries at most 65,527 bytes.
spec fn can_hold_any_datagram(buffer: [u8], max_bytes: Int) -> Bool {
  buffer.is_empty() and max_bytes >= 65_527
}

// Runs until it's canceled. Call `finish` afterward, even if this fails.
pub fn Watch.run(edit self) {
  proved require @monitor.latch is :never_reset and @line.last_sent is none

  // Each datagram that's read is heard exactly once, before the next read and the next pulse.
  claim before Udp.receive_now { has_heard_each_read() }
  claim before Udp.receive { has_heard_each_read() }
  claim before robot.Line.pulse { has_heard_each_read() }

  // It's read whole, and by itself.
  claim before Udp.receive_now(_, buffer, max_bytes) { can_hold_any_datagram(buffer, max_bytes) }
  claim before Udp.receive(_, buffer, max_bytes) { can_hold_any_datagram(buffer, max_bytes) }

  // Nothing from before a reset is left unread, where it could count toward the clean cycle.
  claim before Monitor.reset { is_socket_drained() }

  // No violation is cleared until the robot has been told to stop.
  claim before Monitor.reset(monitor) {
    monitor.latch is :armed or last robot.Line.send(_, :stop) returned _
  }

  // The permit is never left standing over a checkpoint that's unread or lost.
  claim before robot.Line.pulse(_, monitor, _) {
    monitor.latch is not :armed or is_socket_drained()
  }

  // No permit is sent after a violation until a reset.
  claim before robot.Line.send(_, signal) { signal is not :permit or is_reset_since_violation() }

  // What the robot sees: no permit before the first reset, or after a hold or stop until the next.
  claim before robot.Line.send(_, signal) { signal is not :permit or is_reset_since_halt() }

  // The signal comes from the monitor that has just checked its deadlines, by the real clock.
  claim before robot.Line.pulse(_, monitor, now) {
    last Clock.monotonic returned now
      and (monitor.latch is not :armed
        or not monitor.trackers.any(tracker => tracker.is_overdue(now)))
  }

  // The monitor is only told that it has caught up as of a time before an empty read, and only once
  // it has looked for a hold-up since. So no checkpoint is timed more than `max_lag` late.
  claim before Monitor.catch_up(monitor, time) {
    last Watch.hear_backlog returned some(time)
      and last Clock.monotonic returned now
      and (after Watch.hear_backlog returned _ { Clock.monotonic called })
      and (monitor.latch is not :armed or now - monitor.caught_up <= monitor.max_lag)
  }

  claim before Monitor.reset(_, now) { last Clock.monotonic returned now }
  claim before Monitor.check_deadlines(_, now) { last Clock.monotonic returned now }

  claim before Watch.answer(_, request) {
    last Inbox.try_receive returned some((_, asked)) and asked == request
  }

  // The line gets to pulse after every batch of checkpoints, and before every wait.
  claim before Watch.hear_backlog {
    after Watch.hear_backlog returned _ { robot.Line.pulse called }
  }

  claim before Watch.wait(_, now) {
    last robot.Line.pulse(_, _, now) returned _
      and after Watch.hear_backlog returned _ { robot.Line.pulse called }
  }

  while tasks.yield_now() {
    invariant has_heard_each_read()
    invariant @line.last_sent != :stop or last robot.Line.send(_, :stop) returned _
    invariant @monitor.latch is not :armed or is_reset_since_violation()
    invariant @monitor.latch is not :armed or is_reset_since_halt()

    caught_up = @hear_backlog()
    is_caught_up = caught_up is not none
    @check_losses()
    now = Clock.monotonic()
    @monitor.check_deadlines(now)
    if caught_up is some(time) { @monitor.catch_up(time) }
    while Inbox.try_receive() is some((ticket, request)) {
      invariant @monitor.latch is not :armed
        or not @monitor.trackers.any(tracker => tracker.is_overdue(now))

      // A reset may arm the latch here, but only if the socket was drained above.
      invariant if is_caught_up { is_socket_drained() } else { @monitor.latch is not :armed }
      invariant @monitor.latch is not :armed or is_reset_since_violation()
      invariant @monitor.latch is not :armed or is_reset_since_halt()

      Inbox.reply(ticket, @answer(request, now, is_caught_up))
    }

    // So any permit comes from a monitor that has been reset since the last hold or stop.
    prove @monitor.signal(now) is not :permit or is_reset_since_halt()
    @line.pulse(@monitor, now)
    @queue_record()
    @announce_change(now)

    // Only the wait is left to account for, which makes for a much shorter search.
    prove has_heard_each_read() and (@monitor.latch is not :armed or is_reset_since_violation())
    if is_caught_up { @wait(now) }
  }
}

// Stops the robot, and returns any record that isn't known to be saved.
pub fn Watch.finish(edit self) -> Record? {
  claim robot.Line.finish called
  claim (result is not none) == (@monitor.latch is :tripped(_) and @monitor.saving is not :saved(_))

  @line.finish()
  announcements.announce("stop: the watchdog is shutting down")
  @queue_record()
  if @monitor.saving is :saved(_) { none } else { @record }
}

fn Watch.announce_change(edit self, now: MonotonicTime) {
  state = (@monitor.signal(now), @monitor.saving)
  if state == @announced { return }
  announcements.announce(@monitor.status(now))
  @announced = state
}

fn Watch.answer(edit self, request: Request, now: MonotonicTime, is_caught_up: Bool) -> Answer {
  claim before Monitor.reset(_, _) {
    request is :command(:reset(expires), _)
      and is_caught_up
      and last Clock.now returned time
      and time < expires
  }

  // No reset is taken up once its command has ended.
  claim before Monitor.reset(_, _) {
    request is :command(_, caller) and last Net.peek(caller) returned :quiet
  }

  claim before Monitor.note_saving(_, outcome) { request == :note_saving(outcome) }
  claim is_caught_up or @monitor.latch == old @monitor.latch
  claim Monitor.reset returned _
    or (@monitor.latch == old @monitor.latch and @monitor.trackers == old @monitor.trackers)

  match request {
    :command(:status, _) => {}
    :command(:reset(expires), caller) => {
      if @reset_refusal(expires, caller, is_caught_up) is some(refusal) {
        return Answer.refusal(refusal)
      }

      @monitor.reset(now) catch refusal { return Answer.refusal(refusal) }
      @record = none
    }
    :note_saving(outcome) => @monitor.note_saving(outcome)
  }

  Answer { text: @monitor.status(now) }
}

// Returns any reason to refuse a reset that the monitor can't see for itself.
fn Watch.reset_refusal(self, expires: Moment, caller: Caller, is_caught_up: Bool) -> Refusal? {
  if Clock.now() >= expires { return :expired }

  // Checkpoints from before the reset mustn't count toward a clean cycle.
  if not is_caught_up { return :not_caught_up }

  // The monitor's signal turns to `stop` a moment before the robot is told.
  if @monitor.latch is not :armed and @line.last_sent != :stop { return :still_holding }

  // This comes last, so that nothing is done between the look and the reset.
  if Net.peek(caller) is not :quiet { return :withdrawn }
  none
}

// Hands a new violation over to be saved.
fn Watch.queue_record(edit self) {
  claim (@record is not none) == (@monitor.latch is :tripped(_))
  claim Unsaved.handle.calls.size == if @record == old @record { 0 } else { 1 }
  claim before Unsaved.handle(request) {
    request is :put(record)
      and old @monitor.latch is :tripped(violation)
      and record.cause == violation.cause
  }

  if @record is not none { return }
  :tripped(violation) = @monitor.latch else return
  time = Clock.now() - (Clock.monotonic() - violation.at)
  record = Record.new(violation, @history.hand_over(), time)
  if not queue.try_put(unsaved, record) { panic("the last record was saved before the reset") }
  @record = record
}

// Judges the checkpoints that have arrived. Returns a time before which none is left unheard, or
// none if there may be more.
fn Watch.hear_backlog(edit self) -> MonotonicTime? {
  // The permit is never left standing while a checkpoint is unread.
  claim if succeeds {
    if result is not none {
      last Udp.receive_now returned :empty
    } else {
      @monitor.latch is not :armed
    }
  }

  // Whatever is still unread came after that time.
  claim if succeeds and result is some(time) {
    last Clock.monotonic returned time
      and after Clock.monotonic returned _ { Udp.receive_now called }
  }

  claim before Watch.hear_datagram(watch) {
    last Udp.receive_now(_, read, _) returned :ok(_, _) and watch.datagram == read
  }

  // It falls behind exactly when it finds `max_backlog` checkpoints in a row.
  claim if succeeds {
    Watch.hear_datagram.calls.size <= @max_backlog
      and (Monitor.fall_behind called) == (Watch.hear_datagram.calls.size == @max_backlog)
  }

  claim has_heard_each_read()
  claim old @monitor.latch is :armed or @monitor.latch == old @monitor.latch
  claim @monitor.latch is not :armed or is_reset_since_violation()

  for heard in 0..@max_backlog {
    invariant has_heard_each_read() and Watch.hear_datagram.calls.size == heard
    invariant @monitor.latch is not :armed or is_reset_since_violation()

    if heard > 0 and heard % batch_size == 0 {
      @check_losses()
      if @monitor.latch is not :armed { return none }
    }

    // The clock comes first, since checkpoints could arrive in a hold-up just after the read.
    before_read = Clock.monotonic()
    @datagram.clear()
    match Udp.receive_now(@checkpoints, edit @datagram, max_datagram_bytes) {
      :ok(_, _) => @hear_datagram()
      :empty => return before_read
      :refused | :closed => fail SocketFailed {}
    }
  }

  @monitor.fall_behind(@max_backlog, Clock.monotonic())
  none
}

// A full socket drops datagrams without a word, and how many it holds depends on their size. So an
// empty socket only means that everything was heard if its count of drops, read afterward, is
// unchanged.
fn Watch.check_losses(edit self) {
  claim if succeeds {
    last count_dropped(@checkpoints) returned some(count) and count == @dropped
  }

  claim if succeeds and old @monitor.latch is :armed {
    (@monitor.latch is :armed) == (@dropped == old @dropped)
  }

  dropped = count_dropped(@checkpoints) else fail SocketFailed {}
  if dropped != @dropped { @monitor.lose(dropped -% @dropped, Clock.monotonic()) }
  @dropped = dropped
}

fn Watch.wake_time(self, now: MonotonicTime) -> MonotonicTime {
  // It's in time for the next pulse, and for any deadline or stop.
  claim result <= @line.next_pulse
  claim if @monitor.next_change(now) is some(change) { result <= change }

  // Being idle is never taken for being held up.
  claim if @monitor.latch is :armed { result <= @monitor.caught_up + @monitor.max_lag / 4 }

  var time = @line.next_pulse
  if @monitor.next_change(now) is some(change) { time = min(time, change) }
  if @monitor.latch is :armed {
    time = min(time, @monitor.caught_up + @monitor.max_lag / looks_per_lag)
  }

  time
}

// Waits for a checkpoint or a command, or until there's something to send or to check.
fn Watch.wait(edit self, now: MonotonicTime) {
  claim before Watch.hear_datagram(watch) {
    last Udp.receive(_, read, _) returned :ok(_, _) and watch.datagram == read
  }

  claim has_heard_each_read()
  claim every Monitor.hear(monitor) returned _ { monitor == @monitor }
  claim old @monitor.latch is :armed or @monitor.latch == old @monitor.latch
  claim @monitor.latch is not :armed or is_reset_since_finding()

  @datagram.clear()
  time_left = @wake_time(now) - Clock.monotonic()
  outcome = limit_wait(time_left, is_precise: @monitor.max_lag < short_lag, () => {
    tasks.cancel_on_wake(
      has_mail,
      () => Udp.receive(@checkpoints, edit @datagram, max_datagram_bytes),
    )
  })

  match outcome {
    :ok(_, _) => @hear_datagram()
    :timed_out | :canceled => {}
    :refused | :closed | :malformed => fail SocketFailed {}
  }
}

// A precise limit costs a task for each wait.
inline fn limit_wait<R: Any>(time: Duration, is_precise: Bool, wait: fn() -> R) -> R {
  if not is_precise { return tasks.limit_waits(time, wait) }
  tasks.cancel_when(wait, () => { _ = Timer.sleep(time) })
}

fn Watch.hear_datagram(edit self) {
  // While the latch is armed, any datagram at all goes to the monitor, once, with the time just
  // read.
  claim Monitor.hear.calls.size == if old @monitor.latch is :armed { 1 } else { 0 }
  claim every Monitor.hear(monitor) returned _ { monitor == @monitor }
  claim before Monitor.hear(monitor, message, now) {
    monitor == old @monitor
      and message == messages.parse(old @datagram)
      and last Clock.monotonic returned now
  }

  // Any violation that it leads to stays latched.
  claim @monitor.latch is not :armed or is_reset_since_finding()

  // One that waited through a hold-up isn't kept.
  claim before History.add(_, _, at) { at - old @monitor.caught_up <= old @monitor.max_lag }

  // The history stops at a violation, so that it ends with the checkpoints that led up to it.
  if @monitor.latch is :armed {
    message = messages.parse(@datagram)
    now = Clock.monotonic()
    if not @monitor.is_held_up(now) { @history.add(message, now) }
    @monitor.hear(message, now)
  }
}
