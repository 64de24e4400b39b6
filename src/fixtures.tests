// A small bench for the tests of the rules.
import ./plans { Count, Name, Plan, Process, Span, Step }

// After `plan`, the arm may move within 10 ms or give up within 4 ms.
pub fn arm() -> Process {
  Process {
    name: "arm",
    start: "sense",
    steps: [
      Step { from: "sense", to: "plan", shortest: 2ms, longest: 5ms },
      Step { from: "plan", to: "move", shortest: 1ms, longest: 10ms },
      Step { from: "plan", to: "sense", shortest: 0ms, longest: 4ms },
      Step { from: "move", to: "sense", shortest: 1ms, longest: 5ms },
    ],
  }
}

// This arm may also go from `plan` to `retry` and back, which takes up to 6 ms each way.
pub fn retrying_arm(max_turns: Count? = none) -> Process {
  retries: List<Step> = [
    Step { from: "plan", to: "retry", shortest: 1ms, longest: 6ms, max_turns },
    Step { from: "retry", to: "plan", shortest: 0ms, longest: 6ms },
  ]
  Process { ..arm(), steps: arm().steps + retries }
}

pub fn span(from: Name, to: Name, shortest: Duration, longest: Duration) -> Span {
  Span { from, to, shortest, longest }
}

// The pump has a single checkpoint.
pub fn pump() -> Process {
  Process {
    name: "pump",
    start: "tick",
    steps: [Step { from: "tick", to: "tick", shortest: 1ms, longest: 20ms }],
  }
}

// Its lag is so long that a test needn't have the monitor catch up.
pub fn plan() -> Plan {
  Plan { pulse_interval: 2ms, hold_time: 6ms, max_lag: 24h, processes: [arm(), pump()] }
}

// Here the arm has two marks, and the pump has none.
pub fn plan_with_marks() -> Plan {
  Plan { ..plan(), processes: [Process { ..arm(), marks: ["log_flush", "pedal"] }, pump()] }
}

pub fn at(time: Duration) -> MonotonicTime { MonotonicTime.distant_past() + time }
