// Tries to take a token at each time, and returns the times that got one.
fn granted(rate: Rate, times: [Millis]) -> List<Millis> {
  var bucket = Bucket.new(rate), successes = List<Millis>()
  for time in times {
    if bucket.take_token(time) { successes.push(time) }
  }

  successes
}

const two_per_ten = Rate { capacity: 2, refill_ms: 10 }

test "a burst empties the bucket, and tokens come back one at a time" {
  expect granted(two_per_ten, [0, 0, 0, 9, 10, 10, 19, 20]) == [0, 0, 10, 20]
}

test "a long silence fills the bucket only to its capacity" {
  expect granted(two_per_ten, [0, 0, 9000, 9000, 9000]) == [0, 0, 9000, 9000]
}

test "part of a token is kept, unless the bucket is full" {
  expect granted(two_per_ten, [0, 0, 15, 20]) == [0, 0, 15, 20]
  expect granted(two_per_ten, [5, 5, 10, 14, 15]) == [5, 5, 15]
}

test "the next token's time" {
  var bucket = Bucket.new(Rate { capacity: 1, refill_ms: 10 })
  expect bucket.next_token_at(3) == 3
  expect bucket.take_token(3)
  expect bucket.next_token_at(4) == 13
  expect bucket.next_token_at(50) == 50
}

test "the largest numbers don't overflow" {
  end = Int.max_value()
  expect granted(Rate { capacity: end, refill_ms: 1 }, [0, end, end]) == [0, end, end]

  var bucket = Bucket.new(Rate { capacity: 1, refill_ms: end })
  expect bucket.take_token(1)
  expect bucket.next_token_at(1) is none
}
