// What one interface should do with a log, said plainly, with no suppression set and no heap.
// `replay.run` is proved to do just this. None of it is compiled.
part copy_proofs, isolation_proofs, plan_proofs, timing_proofs

import ./bucket { Millis, Rate }
import ./log { Event, is_in_order, ups_ask_for_all }
import ./outbox { Decision, Outcome }
import ./queue { Pending, first_ready_at }
import ./rules { asks_for, decisions_on, events_on, is_up, last_heard, times_sent, uses_all }
import ./schedule { Entry }
import ./services { AnswerId }

// All that an interface's decisions depend on.
pub spec data Given {
  interface: Int,
  events: List<Event>,
  answers: List<List<u8>>,
  own_delays: List<Millis?>,
  rate: Rate,
  window_ms: Millis,
  delay_ms: Millis,
}

// `full_at` is when the bucket will be full again, and `clock` is the time at which a copy was
// last queued, heard, hurried or decided.
pub spec data Plan {
  full_at: Int = 0,
  clock: Millis = 0,
  waiting: List<Pending> = [],
  decided: List<Decision> = [],
}

// What's been decided by the end. Anything that's still waiting would need too late a time.
pub spec fn Given.plan(self) -> Plan {
  @after_events(@events.size).after_turns(Int.max_value(), @rate)
}

// Turns in an event's own millisecond come after it.
pub spec fn Given.after_events(self, count: Int) -> Plan {
  event = @events.get(count - 1) else return Plan {}
  plan = @after_events(count - 1).after_turns(event.time - 1, @rate)
  if event.interface != @interface { return plan }
  match event.message {
    :query(ours) => plan.after_query(ours, event.time, self, count - 1)
    :answer(heard) => plan.after_hearing(heard, event.time, self)
    :up(ours) => plan.after_query(ours, event.time, self, count - 1).hurried(event.time)
  }
}

// `seen` is how many events came before the query.
pub spec fn Plan.after_query(self, ours: [AnswerId], now: Millis, given: Given, seen: Int) -> Plan {
  answer = ours.last() else return self
  @after_query(ours[..ours.size - 1], now, given, seen).with_copy(Pending {
    answer,
    asked_at: now,
    delay_ms: given.delay_of(answer),
    heard_at: given.recent_hearing(answer, now, seen),
  })
}

pub spec fn Given.delay_of(self, answer: AnswerId) -> Millis {
  if @own_delays.get(Int(answer)) is some(some(own)) { own } else { @delay_ms }
}

pub spec fn Given.recent_hearing(self, answer: AnswerId, now: Int, seen: Int) -> Millis? {
  if 0 <= seen <= @events.size
      and @answers.get(Int(answer)) is some(bytes)
      and last_heard(@events[..seen], @interface, bytes, now) is some(heard_at)
      and now - heard_at <= @window_ms {
    heard_at
  } else {
    none
  }
}

// A copy that's already waiting serves the new query too.
pub spec fn Plan.with_copy(self, new: Pending) -> Plan {
  if @waiting.any(pending => pending.answer == new.answer) { return self }
  Plan { ..self, clock: new.asked_at, waiting: @waiting + [new] }
}

// When the interface comes up, every copy stops waiting for its delay, and keeps its place.
pub spec fn Plan.hurried(self, now: Millis) -> Plan {
  Plan { ..self, clock: now, waiting: @waiting.map(pending => pending.hurried(now)) }
}

pub spec fn Plan.after_hearing(self, heard: [u8], now: Millis, given: Given) -> Plan {
  if not @waiting.any(pending => given.is_copy_of(pending, heard)) { return self }
  waiting = @waiting.map(pending => {
    if given.is_copy_of(pending, heard) { Pending { ..pending, heard_at: now } } else { pending }
  })

  Plan { ..self, clock: now, waiting }
}

pub spec fn Given.is_copy_of(self, pending: Pending, heard: [u8]) -> Bool {
  @answers.get(Int(pending.answer)) is some(bytes) and bytes == heard
}

pub spec fn Plan.after_turns(self, through: Int, rate: Rate) -> Plan {
  decreases @waiting.size

  if not @has_turn_by(through, rate) { return self }
  @after_turn(rate).after_turns(through, rate)
}

pub spec fn Plan.has_turn_by(self, through: Int, rate: Rate) -> Bool {
  not @waiting.is_empty() and @due_at(rate) <= min(through, Int.max_value())
}

pub spec fn Plan.token_at(self, rate: Rate) -> Int { max(@clock, rate.first_token_at(@full_at)) }

// A turn comes at once if a copy was heard, and otherwise as soon as the bucket holds a token and
// some copy is ready.
pub spec fn Plan.due_at(self, rate: Rate) -> Int {
  if @waiting.any(pending => pending.heard_at is not none) { return @clock }
  max(@token_at(rate), first_ready_at(@waiting))
}

// Copies leave in the order of the queue: those that were heard, and while there's a token, those
// that are ready.
pub spec fn Plan.after_turn(self, rate: Rate) -> Plan {
  require @has_turn_by(Int.max_value(), rate)

  time = @due_at(rate)
  has_token = @token_at(rate) <= time
  at = @waiting.find_where(pending => pending.can_leave(time, has_token)) else 0
  Pending { answer, asked_at, heard_at, .. } = @waiting[at]
  outcome: Outcome = if heard_at is some(hearing) { :canceled(hearing) } else { :sent }
  Plan {
    full_at: if outcome is :sent { max(@full_at, time) + rate.refill_ms } else { @full_at },
    clock: time,
    waiting: @waiting.without(at),
    decided: @decided + [Decision { time, answer, asked_at, outcome }],
  }
}

// A copy is left that nobody else gave, and its turn would come after the latest time.
pub spec fn Plan.is_stuck(self, rate: Rate) -> Bool {
  not @waiting.is_empty() and @due_at(rate) > Int.max_value()
}
