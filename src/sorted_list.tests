import ./set_checks { answers, check_against_history }

test "it agrees with a record of everything that was heard" (window_ms: u8, seed: u32) {
  check_against_history(SortedList.new(window_ms), window_ms, seed)
}

test "a sweep keeps what's at the window's edge, and drops what's past it" {
  var set = SortedList.new(10)
  set.add(Heard { interface: 0, answer: "past=edge", time: 0 })
  set.add(Heard { interface: 0, answer: "at=edge", time: 1 })
  for answer in answers {
    set.add(Heard { interface: 0, answer: answer.bytes, time: 11 })
  }

  expect set.last_heard(0, "past=edge") is none
  expect set.last_heard(0, "at=edge") == 1
}

test "its size follows the window, and not the log" {
  var set = SortedList.new(3)
  for time, answer in answers { set.add(Heard { interface: 0, answer: answer.bytes, time }) }
  expect set.entries.size <= min_sweep_size
}
