import ./fixtures

// Each of the pump's checkpoints is allowed 112 bytes.
test "a shutdown has 8 s, and 1 s more for each 5 MB that a record can have over 25 MB" {
  (history, limit) = each((50, 8s), (220_000, 8s), (250_000, 8600ms), (2_000_000, 47_800ms))
  expect time_limit(Plan { ..fixtures.plan(), history, processes: [fixtures.pump()] }) == limit
}
