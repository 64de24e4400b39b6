// Runs the work that touches a disk on threads of its own. A task isn't enough, since some calls to
// a hung disk block their whole thread, such as a print to a file or the renaming of a record.
import cores
import tasks

// How long the helpers get to finish after the work has.
const wind_down_time = 100ms

locked port Work = Completion { has_ended, end }
type Completion { is_over: Bool = false }
const work_ended = tasks.Notify.new()

fn Completion.has_ended(self) -> Bool { @is_over }

fn Completion.end(edit self) {
  @is_over = true
  work_ended.wake_all()
}

// Runs `work` on this thread, and each helper on another. A cancel only reaches `work`, so it can
// still use the helpers as it shuts down.
pub fn run_with_helpers<R: Owned>(
  first: concurrent fn(),
  second: concurrent fn(),
  work: concurrent fn() -> R,
) -> R {
  with Work = Completion {} {
    (_, outcome) = tasks.all(
      () => tasks.uncanceled(forever, () => {
        cores.each(3, core => match core {
          1 => tasks.cancel_when(first, () => wait_for_wind_down())
          2 => tasks.cancel_when(second, () => wait_for_wind_down())
          else => {}  // Core 0 is this thread.
        })
      }),
      () => {
        outcome = work()
        Work.end()
        outcome
      },
    )

    outcome
  }
}

fn wait_for_wind_down() {
  if work_ended.wait_until(forever, () => Work.has_ended()) { _ = tasks.sleep(wind_down_time) }
}
