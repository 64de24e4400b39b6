import ./fixtures { at }

test "each process keeps its own latest checkpoints, and they're merged by time" {
  var history = History.new(Plan { ..fixtures.plan(), history: 2 })
  history.add(:checkpoint("pump", "tick"), at(1ms))
  for n in 2..=9 { history.add(:checkpoint("arm", "step_{n}"), at(1ms * n)) }
  history.add(:checkpoint("stranger", "hello"), at(10ms))
  history.add(:checkpoint("pump", "tock"), at(11ms))

  kept = history.hand_over()
  expect kept.timeline().map(heard => heard.checkpoint) == ["tick", "step_8", "step_9", "tock"]
  expect history.timeline().is_empty()
}
