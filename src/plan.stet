// What one interface should do with a log, said plainly, with no suppression set and no heap.
// `replay.run` is proved to do just this. None of it is compiled.
part plan_proofs

import ./bucket { Millis, Rate }
import ./log { Event, is_in_order }
import ./outbox { Decision, Outcome, Pending }
import ./rules { Entry, asks_for, decisions_on, last_heard }
import ./services { AnswerId }

// All that an interface's decisions depend on.
pub spec data Given {
  interface: Int,
  events: List<Event>,
  answers: List<List<u8>>,
  rate: Rate,
  window_ms: Int,
}

// `full_at` is when the bucket will be full again, and `clock` is the time of the latest query or
// turn.
pub spec data Plan {
  full_at: Int = 0,
  clock: Millis = 0,
  waiting: List<Pending> = [],
  decided: List<Decision> = [],
}

// What's been decided by the end. Anything that's still waiting would need too late a time.
pub spec fn Given.plan(self) -> Plan {
  @after_events(@events.size).after_turns(Int.max_value(), self)
}

// Turns in an event's own millisecond come after it.
pub spec fn Given.after_events(self, count: Int) -> Plan {
  event = @events.get(count - 1) else return Plan {}
  plan = @after_events(count - 1).after_turns(event.time - 1, self)
  if event.interface == @interface and event.message is :query(ours) {
    plan.after_query(ours, event.time)
  } else {
    plan
  }
}

pub spec fn Plan.after_query(self, ours: [AnswerId], now: Millis) -> Plan {
  answer = ours.last() else return self
  @after_query(ours[..ours.size - 1], now).with_copy(answer, now)
}

pub spec fn Plan.with_copy(self, answer: AnswerId, now: Millis) -> Plan {
  if @waiting.any(pending => pending.answer == answer) { return Plan { ..self, clock: now } }
  Plan { ..self, clock: now, waiting: @waiting + [Pending { answer, asked_at: now }] }
}

pub spec fn Plan.after_turns(self, through: Int, given: Given) -> Plan {
  decreases @waiting.size

  if not @has_turn_by(through, given.rate) { return self }
  @after_turn(given).after_turns(through, given)
}

pub spec fn Plan.has_turn_by(self, through: Int, rate: Rate) -> Bool {
  not @waiting.is_empty() and @due_at(rate) <= min(through, Int.max_value())
}

// A turn comes as soon as the bucket holds a token.
pub spec fn Plan.due_at(self, rate: Rate) -> Int { max(@clock, rate.first_token_at(@full_at)) }

pub spec fn Plan.after_turn(self, given: Given) -> Plan {
  require @has_turn_by(Int.max_value(), given.rate)

  time = @due_at(given.rate)
  Pending { answer, asked_at } = @waiting[0]
  outcome = given.outcome(answer, time)
  Plan {
    full_at: if outcome is :sent { max(@full_at, time) + given.rate.refill_ms } else { @full_at },
    clock: time,
    waiting: @waiting[1..],
    decided: @decided + [Decision { time, answer, asked_at, outcome }],
  }
}

pub spec fn Given.outcome(self, answer: AnswerId, now: Int) -> Outcome {
  if @answers.get(Int(answer)) is some(bytes)
      and last_heard(@events, @interface, bytes, now) is some(heard_at)
      and now - heard_at <= @window_ms {
    :canceled(heard_at)
  } else {
    :sent
  }
}

// A copy is waiting, and the next token would come after the latest time that there is.
pub spec fn Plan.is_stuck(self, rate: Rate) -> Bool {
  not @waiting.is_empty() and rate.first_token_at(@full_at) > Int.max_value()
}
