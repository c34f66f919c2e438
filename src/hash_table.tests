import ./set_checks { answers, check_against_history }

const fixed_key: SecretKey = [7; 16]

test "with any key, it agrees with a record of everything that was heard" (
  key: SecretKey,
  window_ms: u8,
  seed: u32,
) {
  check_against_history(HashTable.new(window_ms, key), window_ms, seed)
}

test "a rebuild keeps what's at the window's edge, and drops what's past it" {
  var set = HashTable.new(10, fixed_key)
  set.add(Heard { interface: 0, answer: "past=edge", time: 0 })
  set.add(Heard { interface: 0, answer: "at=edge", time: 1 })
  for answer in answers {
    set.add(Heard { interface: 0, answer: answer.bytes, time: 11 })
  }

  expect set.last_heard(0, "past=edge") is none
  expect set.last_heard(0, "at=edge") == 1
}

test "it shrinks again after a burst" {
  var set = HashTable.new(3, fixed_key)
  for answer in answers {
    set.add(Heard { interface: 0, answer: answer.bytes, time: 0 })
  }

  expect set.slots.size > min_slots

  for time in 0..1000 { set.add(Heard { interface: time, answer: "a=b", time }) }
  expect set.slots.size == min_slots
}

test "the same hash isn't taken for the same answer" {
  var set = HashTable.new(10, fixed_key)
  set.add(Heard { interface: 0, answer: "a=1", time: 0 })
  hash = set.hash(0, "a=1")
  expect set.slots[set.find_slot(hash, 0, "a=1")] != empty
  expect set.slots[set.find_slot(hash, 0, "a=2")] == empty
  expect set.slots[set.find_slot(hash, 1, "a=1")] == empty
}

test "each run's key gives other hashes" {
  expect HashTable.new(0, random_key()).hash(0, "a=1")
    != HashTable.new(0, random_key()).hash(0, "a=1")
}
