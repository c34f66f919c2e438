import ./services { Services }

// Returns an outbox that earns a token every 10 ms, in which three answers were queued at time 100.
fn three_waiting() -> (Outbox, List<AnswerId>) {
  offered = Services.parse("a=1\na=2\na=3")
  ids = copy offered.answers_for("a")
  var outbox = Outbox.new(Rate { capacity: 1, refill_ms: 10 }, ids.size)
  for id in ids { outbox.add(id, 100) }
  (outbox, ids)
}

test "answers go in order, one for each token, and a repeated query adds no copy" {
  var (outbox, ids) = three_waiting()
  outbox.add(ids[1], 100)
  for place, answer in ids {
    expect outbox.next_answer() == answer
    expect outbox.take_turn(none, 5)
      == Decision { time: 100 + 10 * place, answer, asked_at: 100, outcome: :sent }
  }

  expect outbox.is_empty()
}

test "the window includes its edge, and a canceled copy leaves its token for the next" {
  var (outbox, ids) = three_waiting()
  expect outbox.take_turn(95, 5).outcome == :canceled(95)
  expect outbox.take_turn(94, 5)
    == Decision { time: 100, answer: ids[1], asked_at: 100, outcome: :sent }
}
