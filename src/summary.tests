import ./bucket { Rate }
import ./replay { Settings }

// Each copy is sent as soon as it's ready.
fn summed_up(input: Str, window_ms: Millis) -> List<Tally> {
  offered = Services.parse("a=1\nb=1 delay 30")
  log = Log.parse(input, offered)
  settings = Settings { rate: Rate { capacity: 9, refill_ms: 1 }, window_ms, delay_ms: 0 }
  tallies(replay.run(log, offered, settings, :hash, [7; 16]), log, offered, window_ms)
}

test "an empty log has no tallies, and an interface with no decisions has zeros" {
  expect summed_up("", 50).is_empty()
  expect summed_up("0 e query fax\n1 w answer a=1", 50) == [Tally {}, Tally {}]
}

test "a send is repeated up to one window later, that end included" {
  (time, repeated) = each((11, 1), (60, 1), (61, 0))
  expect summed_up("10 e query a\n{time} e answer a=1", 50) == [Tally { sent: 1, repeated }]
  expect summed_up("10 e query a\n{time} e answer a=1", 0) == [Tally { sent: 1 }]
}

test "the window runs from the send, and not from the query" {
  expect summed_up("0 e query b\n80 e answer b=1", 50)
    == [Tally { sent: 1, repeated: 1, longest_wait: 30 }]
}

test "a send counts once however often it's repeated, and one hearing can repeat several" {
  sends = "0 e query a\n20 e query a\n30 e query a"
  expect summed_up("{sends}\n60 e answer a=1\n61 e answer a=1\n999 e answer a=1", 50)
    == [Tally { sent: 3, repeated: 2 }]
}

test "a similar answer, or one on another interface, repeats nothing" {
  heard = each("w answer a=1", "e answer a=11", "e answer b=1")
  expect summed_up("0 e query a\n1 {heard}", 50)[0] == Tally { sent: 1 }
}

test "a canceled copy is neither repeated nor the longest wait" {
  expect summed_up("0 e query b\n20 e answer b=1\n21 e answer b=1", 50) == [Tally { canceled: 1 }]
}

test "a window may reach past the latest time" {
  end = Int.max_value()
  expect summed_up("5 e query a\n{end} e answer a=1", end) == [Tally { sent: 1, repeated: 1 }]
}
