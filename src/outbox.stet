// One interface's pending answers, and the decision to send or cancel each of them.
import ./bucket { Bucket, Millis, Rate }
import ./queue { Pending, Queue, first_ready_at }
import ./services { AnswerId }

pub type Outcome = sent | canceled(heard_at: Millis)

pub data Decision { time: Millis, answer: AnswerId, asked_at: Millis, outcome: Outcome }

// A copy would have no token, or not be ready, until after the largest time that there is.
pub data OutOfTime {}

OutOfTime is Shown {
  fn text(self) -> LogLine {
    "an answer would have to wait past the latest time, 2^63 - 1"
  }
}

// `clock` is the time at which a copy was last queued, heard, hurried or decided.
pub type Outbox { pub readonly bucket: Bucket, queue: Queue, pub readonly clock: Millis }
  claim @bucket.counted_at <= @clock and @queue.is_not_ahead_of(@clock)
  claim every pending in @queue.items() { pending.asked_at <= @clock }

pub spec fn Outbox.waiting(self) -> [Pending] { @queue.items() }

// When the bucket holds a token, even if that's too late to be a Millis.
pub spec fn Outbox.token_at(self) -> Int {
  max(@clock, @bucket.rate.first_token_at(@bucket.full_at()))
}

// When the next turn comes. A copy that was heard waits neither for a token nor to be ready.
pub spec fn Outbox.due_at(self) -> Int {
  if @waiting().any(pending => pending.heard_at is not none) { return @clock }
  max(@token_at(), first_ready_at(@waiting()))
}

pub spec fn Outbox.has_turn(self) -> Bool {
  not @waiting().is_empty() and @due_at() <= Int.max_value()
}

pub fn Outbox.new(rate: Rate, answer_count: Size) -> Outbox {
  claim result.bucket.rate == rate
  claim result.bucket.full_at() == 0 and result.bucket.spent.is_empty()
  claim result.waiting().is_empty() and result.clock == 0

  Outbox { bucket: Bucket.new(rate), queue: Queue.new(answer_count), clock: 0 }
}

pub fn Outbox.is_empty(self) -> Bool {
  claim result == @waiting().is_empty()

  @queue.is_empty()
}

pub fn Outbox.has(self, answer: AnswerId) -> Bool {
  claim result == @waiting().any(pending => pending.answer == answer)

  @queue.has(answer)
}

// Queues a copy of the answer. `heard_at` is its latest hearing, if that's within the window.
pub fn Outbox.add(edit self, answer: AnswerId, now: Millis, delay_ms: Millis, heard_at: Millis?) {
  require now >= @clock and not @has(answer)
  claim identical(@bucket, old @bucket) and @clock == now
  claim @waiting() == (old self).waiting() + [Pending { answer, asked_at: now, delay_ms, heard_at }]

  @clock = now
  @queue.push(Pending { answer, asked_at: now, delay_ms, heard_at })
}

// Notes that another host gave an answer that's waiting, so that its copy is canceled at `now`.
pub fn Outbox.hear(edit self, answer: AnswerId, now: Millis) {
  require now >= @clock
  proved require @waiting().any(pending => pending.answer == answer)
  claim identical(@bucket, old @bucket) and @clock == now
  claim @waiting() == (old self).waiting().map(pending => {
    if pending.answer == answer { Pending { ..pending, heard_at: now } } else { pending }
  })

  @clock = now
  @queue.mark_heard(answer, now)
}

// Ends the delay of every copy that's waiting. Each still needs a token.
pub fn Outbox.hurry(edit self, now: Millis) {
  require now >= @clock
  claim identical(@bucket, old @bucket) and @clock == now
  claim @waiting() == (old self).waiting().map(pending => pending.hurried(now))

  @clock = now
  @queue.hurry(now)
}

// Returns when a copy can next be sent or canceled. That's none if nothing is waiting, or if that
// would be too late to be a Millis.
pub fn Outbox.next_turn(self) -> Millis? {
  claim if @has_turn() { result is some(time) and time == @due_at() } else { result is none }

  // No ready copy waits while the bucket holds a token, or is given up on if one will ever come.
  claim every pending in @waiting() {
    if result is some(time) and time > max(@clock, pending.ready_at()) {
      @bucket.tokens_at(time - 1) == 0
    }
  }

  claim every pending in @waiting() {
    if result is none and pending.ready_at() <= Int.max_value() {
      @bucket.tokens_at(Int.max_value()) == 0
    }
  }

  if @queue.is_empty() { return none }
  if @queue.has_heard() { return @clock }
  @bucket.next_token_at(try @queue.next_ready_at(@clock))
}

// Sends or cancels one copy, at the time that `next_turn` gave.
pub fn Outbox.take_turn(edit self, time: Millis) -> Decision {
  proved require @has_turn() and time == @due_at()

  claim @bucket.rate == old @bucket.rate
  claim result.time == time and @clock == time

  // The first copy that was heard leaves, unless there's a token and a ready one is ahead of it.
  spec before = (old self).waiting()
  spec had_token = (old self).token_at() <= time
  spec at = before.find_where(pending => pending.can_leave(time, had_token)) else 0
  claim result.answer == before[at].answer and result.asked_at == before[at].asked_at
  claim @waiting() == before.without(at)

  // It's canceled if it was heard, and for no other reason.
  claim result.outcome
    == if before[at].heard_at is some(heard_at) { :canceled(heard_at) } else { :sent }

  claim if result.outcome is :sent { before[at].ready_at() <= time }

  // A send needs a token and uses it, and a canceled copy uses none.
  claim if result.outcome is :sent {
    (old @bucket).tokens_at(time) >= 1
      and @bucket.tokens_at(time) == (old @bucket).tokens_at(time) - 1
      and @bucket.spent == old @bucket.spent + [time]
      and @bucket.full_at() == max((old @bucket).full_at(), time) + @bucket.rate.refill_ms
  }

  claim if result.outcome is :canceled(_) { identical(@bucket, old @bucket) }

  has_token = @bucket.next_token_at(time) == time
  Pending { answer, asked_at, heard_at, .. } = @queue.pop(time, has_token)
  @clock = time
  if heard_at is some(hearing) {
    return Decision { time, answer, asked_at, outcome: :canceled(hearing) }
  }

  _ = @bucket.take_token(time)  // The claim about sends shows that there is one.
  Decision { time, answer, asked_at, outcome: :sent }
}
