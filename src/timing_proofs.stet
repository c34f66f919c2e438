// Why a plan sends no copy too soon, and leaves no ready copy waiting while there's a token.
part of plan

spec fn Given.ready_at(self, decision: Decision) -> Int {
  rules.ready_at(decision, @own_delays, @delay_ms)
}

// The bucket was last full at one of the sends, and has been earning their tokens back ever since.
spec fn is_full_at(full_at: Int, sends: [Millis], rate: Rate) -> Bool {
  if sends.is_empty() { return full_at == 0 }
  any first in 0..sends.size {
    full_at == sends[first] + (sends.size - first) * rate.refill_ms
  }
}

spec fn Plan.is_on_time(self, given: Given) -> Bool {
  sends = times_sent(@decided)
  is_full_at(@full_at, sends, given.rate)
    and (every time in sends { time <= @clock })
    and (every pending in @waiting {
      pending.delay_ms == given.delay_of(pending.answer)
        and every now in pending.ready_at()..@clock { uses_all(given.rate, sends, now) }
    })
    and every decision in @decided {
      rules.is_on_time(decision, given.ready_at(decision), given.rate, sends)
    }
}

proof fn one_more_send(full_at: Int, sends: [Millis], rate: Rate, time: Millis) {
  require is_full_at(full_at, sends, rate)
  claim is_full_at(max(full_at, time) + rate.refill_ms, sends + [time], rate)
}

proof fn stays_used(rate: Rate, sends: [Millis], time: Millis) {
  claim every now: Int {
    if uses_all(rate, sends, now) { uses_all(rate, sends + [time], now) }
  }
}

// Until the next turn is due, a ready copy waits only for a token.
proof fn waiting_is_on_time(plan: Plan, until: Millis, given: Given) {
  require plan.is_on_time(given), plan.has_reached(until, given.rate)
  claim Plan { ..plan, clock: until }.is_on_time(given)
}

proof fn turn_is_on_time(plan: Plan, given: Given) {
  require plan.is_on_time(given), plan.has_turn_by(Int.max_value(), given.rate)
  claim plan.after_turn(given.rate).is_on_time(given)

  time = plan.due_at(given.rate)
  waiting_is_on_time(plan, time, given)
  one_more_send(plan.full_at, times_sent(plan.decided), given.rate, time)
  stays_used(given.rate, times_sent(plan.decided), time)
}

proof fn turns_are_on_time(plan: Plan, through: Int, given: Given) {
  spec next = plan.after_turns(through, given.rate)

  require plan.is_on_time(given)
  decreases plan.waiting.size

  claim next.is_on_time(given)
  claim next.clock <= max(plan.clock, through) and not next.has_turn_by(through, given.rate)

  if plan.has_turn_by(through, given.rate) {
    turn_is_on_time(plan, given)
    turns_are_on_time(plan.after_turn(given.rate), through, given)
  }
}

proof fn query_is_on_time(plan: Plan, ours: [AnswerId], now: Millis, given: Given, seen: Int) {
  spec next = plan.after_query(ours, now, given, seen)

  require plan.is_on_time(given), plan.has_reached(now, given.rate)

  claim next.is_on_time(given) and next.has_reached(now, given.rate)

  if ours.size > 0 {
    query_is_on_time(plan, ours[..ours.size - 1], now, given, seen)
    waiting_is_on_time(plan.after_query(ours[..ours.size - 1], now, given, seen), now, given)
  }
}

proof fn hearing_is_on_time(plan: Plan, heard: [u8], now: Millis, given: Given) {
  spec next = plan.after_hearing(heard, now, given)

  require plan.is_on_time(given), plan.has_reached(now, given.rate)

  claim next.is_on_time(given) and next.clock <= now
}

proof fn events_are_on_time(given: Given, count: Int) {
  spec next = given.after_events(count)

  require is_in_order(given.events), 0 <= count <= given.events.size

  claim next.is_on_time(given)
  claim next.clock <= if count == 0 { 0 } else { given.events[count - 1].time }

  if count > 0 {
    event = given.events[count - 1]
    events_are_on_time(given, count - 1)
    turns_are_on_time(given.after_events(count - 1), event.time - 1, given)
    plan = given.after_events(count - 1).after_turns(event.time - 1, given.rate)
    match event.message {
      :query(ours) | :up(ours) => query_is_on_time(plan, ours, event.time, given, count - 1)
      :answer(heard) => hearing_is_on_time(plan, heard, event.time, given)
    }
  }
}

pub proof fn decision_is_on_time(given: Given, decision: Decision) {
  spec decided = given.plan().decided
  spec ready = rules.ready_at(decision, given.own_delays, given.delay_ms)

  require is_in_order(given.events), decided.has(decision)

  claim rules.is_on_time(decision, ready, given.rate, times_sent(decided))

  events_are_on_time(given, given.events.size)
  turns_are_on_time(given.after_events(given.events.size), Int.max_value(), given)
}
