// The saved record of a violation: the broken rule, and the checkpoints that led up to it.
import io
import json
import time { Milliseconds }
import ./causes { Cause }
import ./histories { History, Label }
import ./monitors { Violation }
import ./plans { Name, Plan }

// The most bytes that an entry in `recent` has, apart from its names.
const max_entry_overhead = 100

// The history may be very long, so it's shared, and only put in order when the record is written.
pub data Record { time: Moment, cause: Cause, at: MonotonicTime, history: Frozen<History> }

// `time` is the date of the violation.
pub fn Record.new(violation: Violation, take history: History, time: Moment) -> Record {
  Record { time, cause: violation.cause, at: violation.at, history: Frozen.of(history) }
}

// `recent` may have millions of entries, so they're written straight in their final layout.
pub fn Record.text(self) -> Text {
  var text = "\{"
  add_field(edit text, "time", json.encode(@time))
  add_field(edit text, "summary", json.encode(@cause.describe()))
  add_field(edit text, "cause", json.encode(@cause))

  text.add("\n  \"recent\": [")
  timeline = @history.value.timeline()
  for i, heard in timeline {
    add_entry(edit text, @at - heard.at, heard.label.value)
    text.add(if i + 1 < timeline.size { "," } else { "\n  " })
  }

  text.add("]\n\}\n")
  text
}

// Adds one of the fields that come before `recent`, indented to its place in the record.
fn add_field(edit text: Text, name: Str, encoded: Str) {
  value = json.pretty(encoded).replace("\n", "\n  ")
  text.add("\n  \"{name}\": {value},")
}

// `before` is the time from this checkpoint to the violation.
fn add_entry(edit text: Text, before: Milliseconds, label: Label) {
  text.add("\n    \{\n      \"ms_before\": ")
  json.encode_to<Milliseconds>(before, edit text)
  text.add(",\n      \"process\": ")
  json.quote_into(edit text, label.process)
  text.add(",\n      \"checkpoint\": ")
  json.quote_into(edit text, label.checkpoint)
  text.add("\n    \}")
}

// Returns an upper bound on the bytes that a plan's own checkpoints and marks take in a record.
pub fn max_recent_bytes(plan: Plan) -> Int {
  plan.history * plan.processes.sum(process => {
    max_entry_bytes(process.name, process.checkpoints().keys())
      + max_entry_bytes(process.name, process.marks)
  })
}

fn max_entry_bytes(process: Name, names: [Str]) -> Int {
  longest = names.map(name => json.quote(name).size).max() else return 0
  max_entry_overhead + json.quote(process).size + longest
}

// Saves the record in a file that's named for its time, and returns that name. It's safe to repeat
// after a failure, and doesn't make a second copy.
pub fn Record.save(self, folder: Path) -> Text {
  claim if succeeds { last save_if_free(_, text) returned true and text == @text() }

  text = @text()
  stem = "violation-{"{@time}".replace(":", "")}"
  var name = "{stem}.json", attempt = 1

  // Another record can only have this time if the clock has been set back.
  while not save_if_free("{folder}/{name}", text) {
    attempt += 1
    name = "{stem}-{attempt}.json"
  }

  name
}

// Returns false if the path holds something else.
fn save_if_free(path: Path, text: Str) -> Bool {
  // It's only true once the file has this text, and is synced.
  claim if succeeds and result {
    io.save_new(path, text.bytes) returned _
      or (last io.read(path) returned found
        and found == text.bytes
        and io.sync_parent(path) returned _)
  }

  io.save_new(path, text) catch io.Error { reason: :exists, .. } {
    if io.read(path) != text.bytes { return false }
    io.sync_parent(path)  // The earlier attempt may have failed just before this.
  }

  true
}
