// The time that a shutdown has. After SIGINT, SIGTERM or SIGHUP:
// 1. `Watch.finish` tells the robot to stop at once, and returns any record that isn't saved yet.
// 2. `service.save_last` waits up to `save_time` for that record. That covers any write that's
//    under way, and one more.
// 3. If it still isn't saved, `main.run_service` prints it. `print_time` is allowed for that.
// 4. `threads.run_with_helpers` cancels the other threads. A hung disk may not let them go, so the
//    signal itself ends the run once `time_limit` has passed.
import ./plans { Plan }
import ./records

pub const save_time = 3s

const min_print_time = 5s
const printed_bytes_per_ms = 5000  // Even a terminal should take this many.

// Allows for the largest record that the plan can have, since the limit is set before there is one.
fn print_time(plan: Plan) -> Duration {
  max(Duration.from_ms(records.max_recent_bytes(plan) / printed_bytes_per_ms), min_print_time)
}

pub fn time_limit(plan: Plan) -> Duration { save_time + print_time(plan) }
