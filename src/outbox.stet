// One interface's pending answers, and the decision to send or cancel each of them.
import ./bucket { Bucket, Millis, Rate }
import ./services { AnswerId }
import ./suppression { is_recent }

pub type Outcome = sent | canceled(heard_at: Millis)

pub data Decision { time: Millis, answer: AnswerId, asked_at: Millis, outcome: Outcome }

// The next token would come after the largest time that there is.
pub data OutOfTime {}

OutOfTime is Shown {
  fn text(self) -> LogLine {
    "an answer would have to wait past the latest time, 2^63 - 1"
  }
}

pub data Pending { answer: AnswerId, asked_at: Millis }

// `is_pending` says which of our answers are in the queue, and `clock` is the time of the latest
// query or turn.
pub type Outbox {
  pub readonly bucket: Bucket,
  queue: Deque<Pending>,
  is_pending: List<Bool>,
  pub readonly clock: Millis,
}
  claim @bucket.counted_at <= @clock
  claim every index, is_pending in @is_pending {
    is_pending == any pending in @waiting() { Int(pending.answer) == index }
  }
  claim every later in 0..@queue.size {
    every earlier in 0..later { @waiting()[earlier].answer != @waiting()[later].answer }
  }

pub spec fn Outbox.waiting(self) -> [Pending] { @queue.items() }

// When the next turn comes, even if that's too late to be a Millis.
pub spec fn Outbox.due_at(self) -> Int {
  max(@clock, @bucket.rate.first_token_at(@bucket.full_at()))
}

pub fn Outbox.new(rate: Rate, answer_count: Size) -> Outbox {
  claim result.bucket.rate == rate
  claim result.bucket.full_at() == 0 and result.bucket.spent.is_empty()
  claim result.waiting().is_empty() and result.clock == 0

  Outbox {
    bucket: Bucket.new(rate),
    queue: Deque(),
    is_pending: List.filled(answer_count, false),
    clock: 0,
  }
}

pub fn Outbox.is_empty(self) -> Bool { @queue.is_empty() }

// Queues a copy of the answer, unless one is already waiting, which then serves this query too.
pub fn Outbox.add(edit self, answer: AnswerId, now: Millis) {
  require now >= @clock
  claim identical(@bucket, old @bucket) and @clock == now

  spec before = (old self).waiting()
  claim @waiting()
    == if before.any(pending => pending.answer == answer) {
      before
    } else {
      before + [Pending { answer, asked_at: now }]
    }

  @clock = now
  if @is_pending[Int(answer)] { return }
  @is_pending[Int(answer)] = true
  @queue.push_back(Pending { answer, asked_at: now })
}

// Returns the answer that has waited longest.
pub fn Outbox.next_answer(self) -> AnswerId {
  require not @is_empty()

  @queue[0].answer
}

// Returns when that answer's turn comes, which is as soon as the bucket holds a token.
pub fn Outbox.next_turn(self) -> Millis {
  claim if succeeds { result == @due_at() } else { @due_at() > Int.max_value() }

  @bucket.next_token_at(@clock) else fail OutOfTime {}
}

// Sends or cancels the next answer, given when another host was last heard to send it here.
pub fn Outbox.take_turn(edit self, last_heard: Millis?, window_ms: Millis) -> Decision {
  require not @is_empty()

  claim @bucket.rate == old @bucket.rate

  // The answer that has waited longest leaves the queue, when it's due.
  spec first = (old self).waiting()[0]
  claim if succeeds {
    result.answer == first.answer
      and result.asked_at == first.asked_at
      and @waiting() == (old self).waiting()[1..]
  }

  claim if succeeds { result.time == (old self).due_at() and @clock == result.time }
  claim fails == ((old self).due_at() > Int.max_value())

  // A send needs a token and uses it, and a canceled copy uses none.
  claim if succeeds and result.outcome is :sent {
    (old @bucket).tokens_at(result.time) >= 1
      and @bucket.tokens_at(result.time) == (old @bucket).tokens_at(result.time) - 1
      and @bucket.spent == old @bucket.spent + [result.time]
      and @bucket.full_at() == max((old @bucket).full_at(), result.time) + @bucket.rate.refill_ms
  }

  claim if succeeds and result.outcome is :canceled(_) { identical(@bucket, old @bucket) }

  // It's canceled if it was heard within the window, and for no other reason.
  claim if succeeds {
    (result.outcome is :canceled(_))
      == (last_heard is some(heard_at) and result.time <= heard_at + window_ms)
  }

  claim if succeeds and result.outcome is :canceled(heard_at) { last_heard == heard_at }

  // No answer waits while the bucket holds a token, and a turn fails only if none will ever come.
  claim if succeeds and result.time > old @clock { (old @bucket).tokens_at(result.time - 1) == 0 }
  claim if fails { (old @bucket).tokens_at(Int.max_value()) == 0 }

  time = @next_turn()
  Pending { answer, asked_at } = @queue.remove(0)
  @is_pending[Int(answer)] = false
  @clock = time
  if last_heard is some(heard_at) and is_recent(heard_at, time, window_ms) {
    return Decision { time, answer, asked_at, outcome: :canceled(heard_at) }
  }

  _ = @bucket.take_token(time)  // The claim about sends shows that there is one.
  Decision { time, answer, asked_at, outcome: :sent }
}
