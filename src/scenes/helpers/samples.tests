// The plans and processes that the scenes start from.
import json
import /src/drafts { Draft, DraftProcess, DraftSpan, plan_of, process, step }

pub const demo_file: [u8] = embed "../../../demo/plan.json"

pub fn demo_plan() -> Draft { json.decode_strict<Draft>(demo_file) }

// Its one process, the pump, only sends `tick`.
pub fn pump_plan(max_ms: F64 = 900) -> Draft {
  plan_of([process("pump", "tick", [step("tick", "tick", 0, max_ms)])])
}

pub fn arm(spans: List<DraftSpan>? = none, marks: List<Text>? = none) -> DraftProcess {
  steps = [step("sense", "plan"), step("plan", "move"), step("move", "sense")]
  process("arm", "sense", steps, spans, marks)
}

// This arm may also go round `plan` and `retry`. `max_ms` is the longest time of every step.
pub fn retrying_arm(
  spans: List<DraftSpan>? = none,
  marks: List<Text>? = none,
  max_turns: Int? = none,
  max_ms: F64 = 40,
) -> DraftProcess {
  steps = [
    step("sense", "plan", 10, max_ms),
    step("plan", "move", 10, max_ms),
    step("move", "sense", 10, max_ms),
    step("plan", "retry", 2, max_ms),
    step("retry", "plan", 2, max_ms, max_turns),
  ]
  process("arm", "sense", steps, spans, marks)
}

pub fn vision(spans: List<DraftSpan>? = none, marks: List<Text>? = none) -> DraftProcess {
  steps = [step("grab", "track", 20, 500), step("track", "grab", 20, 500)]
  process("vision", "grab", steps, spans, marks)
}
