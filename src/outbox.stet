// One interface's pending answers, and the decision to send or cancel each of them.
import ./bucket { Bucket, Millis, Rate }
import ./services { AnswerId }
import ./suppression { is_recent }

pub type Outcome = sent | canceled(heard_at: Millis)

pub data Decision { time: Millis, answer: AnswerId, asked_at: Millis, outcome: Outcome }

// The next token would come after the largest time that there is.
pub data OutOfTime {}

OutOfTime is Shown {
  fn text(self) -> LogLine {
    "an answer would have to wait past the latest time, 2^63 - 1"
  }
}

data Pending { answer: AnswerId, asked_at: Millis }

// `is_pending` says which of our answers are in the queue, and `clock` is the time of the latest
// query or turn.
pub type Outbox { bucket: Bucket, queue: Deque<Pending>, is_pending: List<Bool>, clock: Millis }
  claim @bucket.counted_at <= @clock

pub fn Outbox.new(rate: Rate, answer_count: Size) -> Outbox {
  claim result.bucket.rate == rate

  Outbox {
    bucket: Bucket.new(rate),
    queue: Deque(),
    is_pending: List.filled(answer_count, false),
    clock: 0,
  }
}

pub fn Outbox.is_empty(self) -> Bool { @queue.is_empty() }

// Queues a copy of the answer, unless one is already waiting, which then serves this query too.
pub fn Outbox.add(edit self, answer: AnswerId, now: Millis) {
  require now >= @clock
  claim identical(@bucket, old @bucket)

  @clock = now
  if @is_pending[Int(answer)] { return }
  @is_pending[Int(answer)] = true
  @queue.push_back(Pending { answer, asked_at: now })
}

// Returns the answer that has waited longest.
pub fn Outbox.next_answer(self) -> AnswerId {
  require not @is_empty()

  @queue[0].answer
}

// Returns when that answer's turn comes, which is as soon as the bucket holds a token.
pub fn Outbox.next_turn(self) -> Millis { @bucket.next_token_at(@clock) else fail OutOfTime {} }

// Sends or cancels the next answer, given when another host was last heard to send it here.
pub fn Outbox.take_turn(edit self, last_heard: Millis?, window_ms: Millis) -> Decision {
  require not @is_empty()

  claim @bucket.rate == old @bucket.rate

  // A send needs a token and uses it, and a canceled copy uses none.
  claim if succeeds and result.outcome is :sent {
    (old @bucket).tokens_at(result.time) >= 1
      and @bucket.tokens_at(result.time) == (old @bucket).tokens_at(result.time) - 1
      and @bucket.spent == old @bucket.spent + [result.time]
  }

  claim if succeeds and result.outcome is :canceled(_) { identical(@bucket, old @bucket) }

  // It's canceled if it was heard within the window, and for no other reason.
  claim if succeeds {
    (result.outcome is :canceled(_))
      == (last_heard is some(heard_at) and result.time <= heard_at + window_ms)
  }

  // No answer waits while the bucket holds a token, and a turn fails only if none will ever come.
  claim if succeeds and result.time > old @clock { (old @bucket).tokens_at(result.time - 1) == 0 }
  claim if fails { (old @bucket).tokens_at(Int.max_value()) == 0 }

  time = @next_turn()
  Pending { answer, asked_at } = @queue.remove(0)
  @is_pending[Int(answer)] = false
  @clock = time
  if last_heard is some(heard_at) and is_recent(heard_at, time, window_ms) {
    return Decision { time, answer, asked_at, outcome: :canceled(heard_at) }
  }

  _ = @bucket.take_token(time)  // The claim about sends shows that there is one.
  Decision { time, answer, asked_at, outcome: :sent }
}
