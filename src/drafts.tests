// Plans as an engineer would write them, for the tests that read a plan's file. A draft may have
// mistakes. It spells out the fields itself, so that it can't share a slip with plans.stet.
import json { Json }

// A field that's none is left out of the file.
pub data Draft {
  pulse_ms: F64 = 20,
  hold_ms: F64 = 500,
  history: Int? = none,
  max_backlog: Int? = none,
  max_lag_ms: F64? = none,
  max_standby_ms: F64? = none,
  processes: List<DraftProcess>,
}

pub data DraftProcess {
  name: Text,
  start: Text,
  steps: List<DraftStep>,
  spans: List<DraftSpan>? = none,
  marks: List<Text>? = none,
}

pub data DraftStep { from: Text, to: Text, min_ms: F64, max_ms: F64, max_turns: Int? = none }
pub data DraftSpan { from: Text, to: Text, min_ms: F64, max_ms: F64, unless: List<Text>? = none }

pub Draft is Json

pub fn plan_of(take processes: List<DraftProcess>) -> Draft { Draft { processes } }

pub fn process(
  name: Str,
  start: Str,
  take steps: List<DraftStep>,
  take spans: List<DraftSpan>? = none,
  take marks: List<Text>? = none,
) -> DraftProcess {
  DraftProcess { name, start, steps, spans, marks }
}

pub fn step(
  from: Str,
  to: Str,
  min_ms: F64 = 10,
  max_ms: F64 = 40,
  max_turns: Int? = none,
) -> DraftStep {
  DraftStep { from, to, min_ms, max_ms, max_turns }
}

pub fn span(
  from: Str,
  to: Str,
  min_ms: F64 = 0,
  max_ms: F64 = 50,
  take unless: List<Text>? = none,
) -> DraftSpan {
  DraftSpan { from, to, min_ms, max_ms, unless }
}

pub fn Draft.file(self) -> Text { json.encode(self) }

// Returns the file with a mistake that a draft can't hold, such as an unknown field.
pub fn Draft.file_with_typo(self, right: Str, wrong: Str) -> Text {
  expect @file().count(right) == 1
  @file().replace(right, wrong)
}
