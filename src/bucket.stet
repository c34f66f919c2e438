// A token bucket, which limits how fast one interface may send.

// A time in the log, or a length of time, in milliseconds.
pub type Millis = Int where it >= 0
pub type Positive = Int where it >= 1

// A bucket holds up to `capacity` tokens, and earns one every `refill_ms` while it has room.
pub data Rate { capacity: Positive, refill_ms: Positive }

// When a bucket that will be full at `full_at` first holds a token.
pub spec fn Rate.first_token_at(self, full_at: Int) -> Int {
  full_at - (@capacity - 1) * @refill_ms
}

// `tokens` is the count at `counted_at`, which is when the next token began to be earned.
// `spent` has the time at which each token was taken.
pub type Bucket {
  pub readonly rate: Rate,
  pub readonly tokens: Int,
  pub readonly counted_at: Millis,
  pub readonly spent: ProofOnly<List<Millis>>,
}
  claim 0 <= @tokens <= @rate.capacity

  // There's never a flood: any run of sends is at most one bucketful, plus what was earned
  // between the first of them and the last.
  claim every first in 0..@spent.size {
    every last in first..@spent.size {
      (last - first + 1 - @rate.capacity) * @rate.refill_ms <= @spent[last] - @spent[first]
    }
  }

  // That stays true because it would hold even if all the remaining tokens were spent at once.
  claim every first in 0..@spent.size {
    (@spent.size - first + @tokens - @rate.capacity) * @rate.refill_ms
      <= @counted_at - @spent[first]
  }

pub fn Bucket.new(rate: Rate) -> Bucket {
  claim result.rate == rate and result.tokens == rate.capacity
  claim result.full_at() == 0 and result.spent.is_empty()

  Bucket { rate, tokens: rate.capacity, counted_at: 0, spent: proof_only([]) }
}

// How many tokens the bucket holds at `now`, if none is taken before then.
pub spec fn Bucket.tokens_at(self, now: Int) -> Int {
  min(@tokens + (now - @counted_at) / @rate.refill_ms, @rate.capacity)
}

// When the bucket will be full again, if no token is taken before then.
pub spec fn Bucket.full_at(self) -> Int {
  @counted_at + (@rate.capacity - @tokens) * @rate.refill_ms
}

// Returns the first time from `now` on at which the bucket holds a token, or none if that's too
// late to be a Millis.
pub fn Bucket.next_token_at(self, now: Millis) -> Millis? {
  require now >= @counted_at
  claim if result is some(time) { time >= now and @tokens_at(time) >= 1 }
  claim if result is some(time) and time > now { @tokens_at(time - 1) == 0 }
  claim if result is none { @tokens_at(Int.max_value()) == 0 }

  spec first = max(now, @rate.first_token_at(@full_at()))
  claim if result is some(time) { time == first } else { first > Int.max_value() }

  if @tokens > 0 { return now }
  max(now, try @counted_at.checked_add(@rate.refill_ms))
}

// Takes a token if the bucket holds one at `now`, and returns whether it did.
pub fn Bucket.take_token(edit self, now: Millis) -> Bool {
  require now >= @counted_at
  claim result == ((old self).tokens_at(now) >= 1)
  claim @tokens_at(now) == (old self).tokens_at(now) - Int(result)
  claim @spent == if result { old @spent + [now] } else { old @spent }
  claim @rate == old @rate and @counted_at <= now
  claim if result {
    @full_at() == max((old self).full_at(), now) + @rate.refill_ms
  }

  earned = (now - @counted_at) / @rate.refill_ms
  if earned >= @rate.capacity - @tokens {
    @tokens = @rate.capacity
    @counted_at = now
  } else {
    @tokens += earned
    @counted_at += earned * @rate.refill_ms  // This keeps the part of a token that's been earned.
  }

  if @tokens == 0 { return false }
  @tokens -= 1
  @spent = proof_only(@spent + [now])
  true
}
