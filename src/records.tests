import system { FakeDisk }
import ./causes { MistimedStep }
import ./fixtures { at }
import ./plans { Name, Plan, Process }

with Fs, Disk, FileInfo, FileControl = FakeDisk.new()

fn early_step(took: Duration) -> Record {
  var history = History.new(fixtures.plan())
  history.add(:checkpoint("arm", "sense"), at(0ms))
  history.add(:checkpoint("arm", "plan"), at(took))
  cause = Cause.too_early(MistimedStep { process: "arm", step: fixtures.arm().steps[0], took })
  Record.new(Violation { cause, at: at(took) }, history, Moment.from_ms(1_800_000_000_250))
}

test "a record has the broken rule and the recent checkpoints" {
  expected = `
    {"time":"2027-01-15T08:00:00.250Z",
    "summary":"arm went from sense to plan in 1.5ms, under the shortest time of 2ms",
    "cause":{"rule":"too_early","process":"arm",
    "step":{"from":"sense","to":"plan","min_ms":2,"max_ms":5},"took_ms":1.5},
    "recent":[{"ms_before":1.5,"process":"arm","checkpoint":"sense"},
    {"ms_before":0,"process":"arm","checkpoint":"plan"}]}
    `
  expect early_step(1500us).text() == "{json.pretty(expected.replace("\n", ""))}\n"
}

data Contents { time: Moment, summary: Text, cause: Cause, recent: List<Entry> }
data Entry { ms_before: Milliseconds, process: Text, checkpoint: Text }

Contents is json.Json

type Gap = Duration where 0s <= it <= 1000h

test "a record is laid out as the library would" (process: Name, sent: List<(Name, Gap)>) {
  var history = History.new(Plan {
    ..fixtures.plan(),
    history: 1 + sent.size,
    processes: [Process { ..fixtures.arm(), name: process }],
  })

  var time = 0s, times = List<Duration>()
  for (checkpoint, gap) in sent {
    history.add(:checkpoint(process, checkpoint), at(time))
    times.push(time)
    time += gap
  }

  record = Record { ..early_step(1ms), at: at(time), history: Frozen.of(history) }
  recent = List.filled_by(sent.size, i => Entry {
    ms_before: time - times[i],
    process,
    checkpoint: sent[i].0,
  })

  contents = Contents {
    time: record.time,
    summary: record.cause.describe(),
    cause: record.cause,
    recent,
  }

  expect record.text() == "{json.pretty(json.encode(contents))}\n"
}

test "a full history takes most of the bytes that its plan allows for" (
  name: Name,
  mark: Name,
  age: Gap,
) {
  marks: List<Name> = each([], ["!{mark}", "pedal"])
  plan = Plan {
    ..fixtures.plan(),
    processes: [Process { ..fixtures.arm(), name: "!{name}", marks }, fixtures.pump()],
  }

  var history = History.new(plan)
  empty = Record { ..early_step(1ms), at: at(age), history: Frozen.of(history) }
  for _ in 0..plan.history {
    for process in plan.processes {
      for sent in [process.start] + process.marks.first_items(1) {
        history.add(:checkpoint(process.name, sent), at(0s))
      }
    }
  }

  size = Record { ..empty, history: Frozen.of(history) }.text().size - empty.text().size
  expect max_recent_bytes(plan) / 2 < size <= max_recent_bytes(plan)
}

test "a record is saved once, and never over another from the same moment" {
  io.make_folders("bench")
  (first, second) = (early_step(1ms), early_step(0ms))
  for _ in 0..2 {
    expect first.save("bench") == "violation-2027-01-15T080000.250Z.json"
    expect second.save("bench") == "violation-2027-01-15T080000.250Z-2.json"
  }

  expect io.list_names("bench").map(name => io.read_text("bench/{name}"))
    == [second.text(), first.text()]
}
