import ./services { Services }

// Returns an outbox that earns a token every 10 ms, in which three answers were queued at time 100.
fn three_waiting(delays: [Millis; 3] = [0, 0, 0]) -> (Outbox, List<AnswerId>) {
  offered = Services.parse("a=1\na=2\na=3")
  ids = copy offered.answers_for("a")
  var outbox = Outbox.new(Rate { capacity: 1, refill_ms: 10 }, ids.size)
  for at, id in ids { outbox.add(id, 100, delays[at], none) }
  (outbox, ids)
}

fn Outbox.decide_next(edit self) -> Decision { @take_turn(@next_turn() else panic("no turn")) }

test "answers go in order, one for each token" {
  var (outbox, ids) = three_waiting()
  for place, answer in ids {
    expect outbox.has(answer)
    expect outbox.decide_next()
      == Decision { time: 100 + 10 * place, answer, asked_at: 100, outcome: :sent }
  }

  expect outbox.is_empty() and outbox.next_turn() is none
}

test "a canceled copy leaves its token for the next" {
  var (outbox, ids) = three_waiting()
  outbox.hear(ids[0], 100)
  expect outbox.decide_next().outcome == :canceled(100)
  expect outbox.decide_next()
    == Decision { time: 100, answer: ids[1], asked_at: 100, outcome: :sent }
}

test "a copy that's heard waits neither for a token nor for the copies ahead of it" {
  var (outbox, ids) = three_waiting()
  expect outbox.decide_next().outcome == :sent
  outbox.hear(ids[2], 103)
  expect outbox.decide_next()
    == Decision { time: 103, answer: ids[2], asked_at: 100, outcome: :canceled(103) }
  expect outbox.next_turn() == 110
}

test "a copy that isn't ready holds up no other, and keeps its place" {
  var (outbox, ids) = three_waiting([5, 0, 0])
  for (time, at) in [(100, 1), (110, 0), (120, 2)] {
    expect outbox.decide_next() == Decision { time, answer: ids[at], asked_at: 100, outcome: :sent }
  }
}

test "a canceled copy's ready time brings no turn" {
  var (outbox, ids) = three_waiting([20, 50, Int.max_value()])
  expect outbox.next_turn() == 120
  for (time, at, next) in [(101, 0, some(150)), (102, 1, none), (103, 2, none)] {
    outbox.hear(ids[at], time)
    expect outbox.decide_next().time == time
    expect outbox.next_turn() == next
  }
}

test "hurried copies go in the order of the queue, one for each token, whatever their delays" {
  var (outbox, ids) = three_waiting([Int.max_value(), 500, each(0, 3, 4, 50)])
  outbox.hurry(103)
  for place, answer in ids {
    expect outbox.decide_next()
      == Decision { time: 103 + 10 * place, answer, asked_at: 100, outcome: :sent }
  }

  expect outbox.is_empty()
}
