// Judges all the processes together, and decides what the robot is told. It has no clock of its
// own, so each call is given the time.
import ./causes { Backlog, Cause, Lag, LongStandby, Loss, UnknownName, UnreadableMessage }
import ./messages { Message }
import ./plans { Plan, PositiveTime, is_mark }
import ./trackers { Tracker, Visit, may_extend }

// What the robot is told. Only `permit` lets it move. `standby` lasts from a reset until every
// process has completed a clean cycle.
pub type Signal = standby | permit | hold | stop

pub data Violation { cause: Cause, at: MonotonicTime }

// Checkpoints are only judged while the latch is armed, and only a reset arms it.
pub type Latch = never_reset | armed | tripped(Violation)

// How far the record of a violation has got.
pub type Saving = pending | failed(reason: Text) | saved(file_name: Text)

// Every reason to refuse a reset. `Monitor.reset` and `Watch.reset_refusal` find them.
pub table Refusal | reason: Str {
  expired         | "the reset took too long to arrive"
  not_caught_up   | "checkpoints are arriving faster than they can be read"
  still_holding   | "the robot hasn't been stopped yet"
  withdrawn       | "the reset was withdrawn"
  already_armed   | "there's no violation to reset"
  not_saved       | "the violation's record hasn't been saved yet"
}

pub type Monitor {
  pub readonly hold_time: Duration,
  pub readonly max_lag: Duration,
  pub readonly max_standby: PositiveTime?,
  pub readonly last_reset: MonotonicTime = MonotonicTime.distant_past(),
  // Every checkpoint that reached the watchdog before this time has been heard.
  pub readonly caught_up: MonotonicTime = MonotonicTime.distant_past(),
  pub readonly trackers: List<Tracker>,
  pub readonly latch: Latch = :never_reset,
  pub readonly saving: Saving = :pending,
}
  // A violation can't inherit the saved record of an earlier one.
  claim @latch is :tripped(_) or @saving is :pending
  claim every method except [note_saving, reset] { @saving == old @saving }
  claim every method except [catch_up] { @caught_up == old @caught_up }
  claim every method except [reset] { @last_reset == old @last_reset }

  // A cycle that ends after `max_standby` earns nothing.
  claim if @max_standby is some(limit) { has_started_in_time(@trackers, @last_reset, limit) }

  // Nothing but a reset ends a violation or replaces its cause.
  claim every method except [reset] {
    if old @latch is not :armed { @latch == old @latch }
  }

  // A hold-up takes the blame ahead of anything else, and only when there has been one.
  claim every method {
    if old @latch is :armed and @latch is :tripped(violation) {
      took = violation.at - @caught_up
      if violation.cause is :held_up(lag) {
        took > @max_lag and lag.took == took and lag.longest == @max_lag
      } else {
        took <= @max_lag
      }
    }
  }

  // No deadline moves at a violation, or after it until the reset.
  claim every method {
    if @latch is not :armed { @trackers == old @trackers }
  }

  claim every method {
    @hold_time == old @hold_time
      and @max_lag == old @max_lag
      and @max_standby == old @max_standby
      and @trackers.size == old @trackers.size
      and every i in 0..@trackers.size { @trackers[i].process == (old @trackers)[i].process }
  }

// The process has been at its start twice since the reset. A Tracker's own claim says that every
// step in between was legal.
spec fn has_clean_cycle(tracker: Tracker) -> Bool {
  tracker.path.count(visit => visit.checkpoint == tracker.process.start) >= 2
}

// How often the process was at its start, no later than `limit` after the reset.
spec fn starts_within(tracker: Tracker, reset: MonotonicTime, limit: Duration) -> Int {
  tracker.path.count(
    visit => visit.checkpoint == tracker.process.start and visit.at - reset <= limit
  )
}

// Whatever part of a first cycle a process is credited with came within `limit` of the reset.
spec fn has_started_in_time(all: [Tracker], reset: MonotonicTime, limit: Duration) -> Bool {
  every tracker in all {
    starts_within(tracker, reset, limit) >= tracker.progress.starts
  }
}

// The time for earning the permit has run out, and it hasn't been earned.
spec fn is_standby_over(monitor: Monitor, now: MonotonicTime) -> Bool {
  opaque
  monitor.max_standby is some(limit)
    and now - monitor.last_reset > limit
    and any tracker in monitor.trackers { not has_clean_cycle(tracker) }
}

pub fn Monitor.new(plan: Plan) -> Monitor {
  claim result.latch is :never_reset and result.hold_time == plan.hold_time
  claim result.max_lag == plan.max_lag and result.max_standby == plan.max_standby
  claim result.trackers.map(tracker => tracker.process) == plan.processes

  Monitor {
    hold_time: plan.hold_time,
    max_lag: plan.max_lag,
    max_standby: plan.max_standby,
    trackers: plan.processes.map(Tracker.new),
  }
}

// A checkpoint that's read now may have waited for too long to be timed.
pub fn Monitor.is_held_up(self, now: MonotonicTime) -> Bool { now - @caught_up > @max_lag }

// Notes that no checkpoint was waiting at this time. Check the deadlines first, or a hold-up that
// has just ended would go unnoticed.
pub fn Monitor.catch_up(edit self, time: MonotonicTime) {
  claim @caught_up == time and @latch == old @latch and @trackers == old @trackers

  @caught_up = time
}

fn Monitor.hold_up(self, now: MonotonicTime) -> Cause? {
  if @is_held_up(now) { :held_up(Lag { took: now - @caught_up, longest: @max_lag }) } else { none }
}

// Every violation is latched here, and only the first since the reset. A hold-up takes the blame
// from any other cause, since it may be why that rule was broken.
fn Monitor.trip(edit self, take cause: Cause, now: MonotonicTime) {
  proved require cause is not :held_up(_) or @is_held_up(now)

  if @latch is :armed {
    @latch = :tripped(Violation { cause: @hold_up(now) else cause, at: now })
  }
}

pub fn Monitor.signal(self, now: MonotonicTime) -> Signal {
  claim (result is :permit)
    == (@latch is :armed
      and now - @caught_up <= @max_lag
      and every tracker in @trackers { has_clean_cycle(tracker) and not tracker.is_overdue(now) })

  // No permit is first earned later than `max_standby` after the reset.
  claim if result is :permit and @max_standby is some(limit) {
    every tracker in @trackers { starts_within(tracker, @last_reset, limit) >= 2 }
  }

  claim if @latch is :never_reset { result is :stop }
  claim if @latch is :armed { result is :standby | :permit }
  claim if @latch is :tripped(violation) {
    if now - violation.at < @hold_time { result is :hold } else { result is :stop }
  }

  match @latch {
    :never_reset => :stop
    :tripped(violation) => if now - violation.at < @hold_time { :hold } else { :stop }
    :armed => {
      is_ready =
        @trackers.all(tracker => tracker.progress is :cycled and not tracker.is_overdue(now))
      if is_ready and not @is_held_up(now) { :permit } else { :standby }
    }
  }
}

// Trips the latch if the watchdog has been held up, or else if a deadline has been missed.
pub fn Monitor.check_deadlines(edit self, now: MonotonicTime) {
  claim @trackers == old @trackers
  claim if old @latch is :armed {
    if now - @caught_up > @max_lag
        or is_standby_over(old self, now)
        or @trackers.any(tracker => tracker.is_overdue(now)) {
      @latch is :tripped(violation) and violation.at == now
    } else {
      @latch is :armed
    }
  }

  if @latch is :armed and (@hold_up(now) else @missed_deadline(now)) is some(cause) {
    @trip(cause, now)
  }
}

// Blames the deadline that was missed first. In a tie, steps come first, then spans in the plan's
// order, and then the limit on standby.
fn Monitor.missed_deadline(self, now: MonotonicTime) -> Cause? {
  claim (result is not none)
    == (is_standby_over(self, now) or @trackers.any(tracker => tracker.is_overdue(now)))
  claim result is none | some(:overdue(_) | :span_overdue(_) | :no_clean_cycle(_))

  standby_end = @standby_deadline() else MonotonicTime.distant_future()
  if @trackers.any(tracker => tracker.is_overdue(now)) {
    first = @trackers.min_by(tracker => {
      (tracker.deadline() else MonotonicTime.distant_future(), tracker.is_span_due_first())
    }) else panic("an overdue tracker was just found")

    if first.deadline() is some(deadline) and deadline <= standby_end {
      return first.overdue_cause()
    }
  }

  if now <= standby_end { return none }
  :no_clean_cycle(LongStandby { longest: try @max_standby, processes: @unready() })
}

// Returns the last moment at which the permit can be earned, if there's a limit and it hasn't been.
fn Monitor.standby_deadline(self) -> MonotonicTime? {
  limit = try @max_standby
  if @trackers.all(tracker => tracker.progress is :cycled) { none } else { @last_reset + limit }
}

// Returns the processes that still lack a clean cycle.
fn Monitor.unready(self) -> List<Text> {
  @trackers.filter_map(tracker => {
    if tracker.progress is :cycled { none } else { tracker.process.name }
  })
}

pub fn Monitor.hear(edit self, message: Message, now: MonotonicTime) {
  // A message is a violation just when it comes after any deadline or a hold-up, or it isn't a mark
  // and is off its process's path or over its limits.
  claim if old @latch is :armed {
    if now - @caught_up <= @max_lag
        and not is_standby_over(old self, now)
        and is_legal(old @trackers, message, now) {
      @latch is :armed
    } else {
      @latch is :tripped(violation) and violation.at == now
    }
  }

  // A legal checkpoint is added to the path of its own process, and to no other. A mark changes no
  // process at all.
  claim if @latch is :armed and message is :checkpoint(process, checkpoint) {
    every i in 0..@trackers.size {
      if (old @trackers).find_where(tracker => tracker.process.name == process) == i
          and not is_mark((old @trackers)[i].process, checkpoint) {
        @trackers[i].path == (old @trackers)[i].path + [Visit { checkpoint, at: now }]
      } else {
        @trackers[i] == (old @trackers)[i]
      }
    }
  }

  // A deadline that has already passed is the earlier cause.
  @check_deadlines(now)
  if @latch is :armed and follow(edit @trackers, message, now) is some(cause) { @trip(cause, now) }
}

spec fn is_legal(all: [Tracker], message: Message, now: MonotonicTime) -> Bool {
  not all.any(tracker => tracker.is_overdue(now))
    and message is :checkpoint(process, checkpoint)
    and all.find_where(tracker => tracker.process.name == process) is some(i)
    and (is_mark(all[i].process, checkpoint)
      or may_extend(all[i].process, all[i].path, Visit { checkpoint, at: now }))
}

// Passes a message to the tracker of its process, and returns any rule that it breaks. A tracker
// never hears of a mark, so the process carries on from where it was.
fn follow(edit all: List<Tracker>, message: Message, now: MonotonicTime) -> Cause? {
  match message {
    :unreadable(excerpt) => :unreadable_message(UnreadableMessage { excerpt })
    :checkpoint(process, checkpoint) => {
      index = all.find_where(tracker => tracker.process.name == process)
        else return :unknown_process(UnknownName { process, checkpoint })
      if all[index].process.marks.any(mark => mark == checkpoint) { return none }
      all[index].advance(Visit { checkpoint, at: now })
    }
  }
}

// Trips the latch because checkpoints aren't being judged as they come.
pub fn Monitor.fall_behind(edit self, checkpoints: Int, now: MonotonicTime) {
  claim @latch is not :armed
  claim if old @latch is :armed { @latch is :tripped(violation) and violation.at == now }

  @trip(:fell_behind(Backlog { checkpoints }), now)
}

// Trips the latch because checkpoints were lost, and any of them could have been illegal.
pub fn Monitor.lose(edit self, checkpoints: Int, now: MonotonicTime) {
  claim if old @latch is :armed { @latch is :tripped(violation) and violation.at == now }

  @trip(:lost_checkpoints(Loss { checkpoints }), now)
}

pub fn Monitor.note_saving(edit self, outcome: Saving) {
  claim @saving == if @latch is :tripped(_) { outcome } else { :pending }

  if @latch is :tripped(_) { @saving = outcome }
}

// The operator's reset. It forgets every path, so that only later cycles count.
pub fn Monitor.reset(edit self, now: MonotonicTime) {
  claim succeeds == old (@signal(now) is :stop and (@latch is :never_reset or @saving is :saved(_)))
  claim if fails { self == old self }
  claim if succeeds {
    @latch is :armed
      and @last_reset == now
      and every tracker in @trackers { tracker.path.is_empty() }
  }

  match @signal(now) {
    :standby | :permit => fail Refusal.already_armed
    :hold => fail Refusal.still_holding
    :stop => if @latch is :tripped(_) and @saving is not :saved(_) { fail Refusal.not_saved }
  }

  @trackers = @trackers.map(tracker => Tracker.new(tracker.process))
  @latch = :armed
  @last_reset = now
  @saving = :pending
}

// Returns when the signal will change if nothing more is heard and the watchdog keeps up, or none
// if it won't.
pub fn Monitor.next_change(self, now: MonotonicTime) -> MonotonicTime? {
  // Sleeping until then misses no stop and no deadline.
  claim every later: MonotonicTime {
    if now <= later and not (result is some(change) and change <= later) {
      if @latch is :armed {
        not @trackers.any(tracker => tracker.is_overdue(later)) and not is_standby_over(self, later)
      } else {
        @signal(later) == @signal(now)
      }
    }
  }

  match @latch {
    :never_reset => none
    :tripped(violation) => if @signal(now) is :hold { violation.at + @hold_time } else { none }
    // A checkpoint at the deadline itself is still in time.
    :armed => {
      var deadlines = @trackers.filter_map(tracker => tracker.deadline())
      if @standby_deadline() is some(deadline) { deadlines.push(deadline) }
      (try deadlines.min()) + 1us
    }
  }
}

// Returns the signal and the reason for it, for an operator.
pub fn Monitor.status(self, now: MonotonicTime) -> Text {
  unready = @unready()
  reason: Text = match @latch {
    :never_reset => "waiting for the first reset"
    :tripped(violation) => "{violation.cause.describe()} ({@saving.describe()})"
    :armed if unready.is_empty() => "every process is keeping to its plan"
    :armed => "waiting for a clean cycle from {unready.join(", ")}"
  }

  "{@signal(now).name}: {reason}"
}

fn Saving.describe(self) -> Text {
  match self {
    :pending => "not saved yet"
    :failed(reason) => "not saved: {reason}"
    :saved(file_name) => "saved in {file_name}"
  }
}
