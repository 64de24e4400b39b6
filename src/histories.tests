import ./fixtures { at }

test "each process keeps its own latest checkpoints, and they're merged by time" {
  var history = History.new(Plan { ..fixtures.plan(), history: 2 })
  history.add(:checkpoint("pump", "tick"), at(1ms))
  for n in 2..=9 { history.add(:checkpoint("arm", "step_{n}"), at(1ms * n)) }
  history.add(:checkpoint("stranger", "hello"), at(10ms))
  history.add(:checkpoint("pump", "tock"), at(11ms))

  kept = history.hand_over()
  expect kept.timeline().map(heard => heard.label.checkpoint)
    == ["tick", "step_8", "step_9", "tock"]
  expect history.timeline().is_empty()
}

fn History.names(self) -> Text { @timeline().map(heard => heard.label.checkpoint).join(" ") }

test "marks and checkpoints don't push each other out, before or after a hand-over" {
  var history = History.new(Plan { ..fixtures.plan_with_marks(), history: 2 })
  gap = each(1ms, 0ms)
  for (sent, kept) in [
    ("sense pedal plan pedal pedal log_flush move", "plan pedal log_flush move"),
    ("sense plan pedal pedal pedal log_flush", "sense plan pedal log_flush"),
    ("pedal sense plan move sense", "pedal move sense"),
  ] {
    for n, name in sent.words().list() { history.add(:checkpoint("arm", name), at(gap * n)) }
    expect history.hand_over().names() == kept
  }
}

type Sender = arm | pump
type Word = sense | tick | pedal | log_flush
type Share = Int where 1 <= it <= 3
data Sent { sender: Sender, word: Word, is_later: Bool }

test "the timeline matches a model that keeps everything" (share: Share, all: List<Sent>) {
  plan = Plan { ..each(fixtures.plan(), fixtures.plan_with_marks()), history: share }
  kinds = all.map(sent => {
    (sent.sender, plan.processes[Int(sent.sender)].marks.has(sent.word.name))
  })

  var history = History.new(plan), time = 0ms, kept = List<(Duration, Sender, Word)>()
  for i, sent in all {
    if sent.is_later { time += 1us }
    history.add(:checkpoint(sent.sender.name, sent.word.name), at(time))
    if kinds[i..].count(kind => kind == kinds[i]) <= share {
      kept.push((time, sent.sender, sent.word))
    }
  }

  kept.sort_by(((when, sender, _)) => (when, Int(sender)))
  expect history.timeline().map(heard => (heard.at, heard.label.process, heard.label.checkpoint))
    == kept.map(((when, sender, word)) => (at(when), Text(sender.name), Text(word.name)))
}
