// Why a plan sends no copy too soon, and leaves no ready copy waiting while there's a token.
part of plan

spec fn Given.ready_at(self, decision: Decision) -> Int {
  rules.delay_ends_at(@events, @interface, decision.asked_at, @delay_of(decision.answer))
}

// When the copy is ready, going by the first `seen` events.
spec fn Given.ready_so_far(self, pending: Pending, seen: Int) -> Int {
  events = @events[..seen.clamp(0, @events.size)]
  rules.delay_ends_at(events, @interface, pending.asked_at, @delay_of(pending.answer))
}

// The bucket was last full at one of the sends, and has been earning their tokens back ever since.
spec fn is_full_at(full_at: Int, sends: [Millis], rate: Rate) -> Bool {
  if sends.is_empty() { return full_at == 0 }
  any first in 0..sends.size {
    full_at == sends[first] + (sends.size - first) * rate.refill_ms
  }
}

spec fn Plan.is_on_time(self, given: Given, seen: Int) -> Bool {
  sends = times_sent(@decided)
  0 <= seen <= given.events.size
    and is_full_at(@full_at, sends, given.rate)
    and (every time in sends { time <= @clock })
    and (every pending in @waiting {
      pending.asked_at <= @clock
        and pending.ready_at() == given.ready_so_far(pending, seen)
        and every now in pending.ready_at()..@clock { uses_all(given.rate, sends, now) }
    })
    and every decision in @decided {
      rules.is_on_time(decision, given.ready_at(decision), given.rate, sends)
    }
}

proof fn one_more_send(full_at: Int, sends: [Millis], rate: Rate, time: Millis) {
  require is_full_at(full_at, sends, rate)
  claim is_full_at(max(full_at, time) + rate.refill_ms, sends + [time], rate)
}

proof fn stays_used(rate: Rate, sends: [Millis], time: Millis) {
  claim every now: Int {
    if uses_all(rate, sends, now) { uses_all(rate, sends + [time], now) }
  }
}

// Until the next turn is due, a ready copy waits only for a token.
proof fn waiting_is_on_time(plan: Plan, until: Millis, given: Given, seen: Int) {
  require plan.is_on_time(given, seen), plan.has_reached(until, given.rate)
  claim Plan { ..plan, clock: until }.is_on_time(given, seen)
}

// An `up` that's still to come can't have ended a delay by `now`.
proof fn later_ups_end_nothing(given: Given, seen: Int, now: Int) {
  require 0 <= seen <= given.events.size
  require every at, event in given.events { at < seen or event.time > now }
  claim every pending: Pending {
    min(given.ready_so_far(pending, seen), now + 1)
      == min(given.ready_so_far(pending, given.events.size), now + 1)
  }
}

proof fn turn_is_on_time(plan: Plan, given: Given, seen: Int) {
  require plan.is_on_time(given, seen), plan.has_turn_by(Int.max_value(), given.rate)
  require every at, event in given.events { at < seen or event.time > plan.due_at(given.rate) }
  claim plan.after_turn(given.rate).is_on_time(given, seen)

  time = plan.due_at(given.rate)
  waiting_is_on_time(plan, time, given, seen)
  later_ups_end_nothing(given, seen, time)
  one_more_send(plan.full_at, times_sent(plan.decided), given.rate, time)
  stays_used(given.rate, times_sent(plan.decided), time)
}

proof fn turns_are_on_time(plan: Plan, through: Int, given: Given, seen: Int) {
  spec next = plan.after_turns(through, given.rate)

  require plan.is_on_time(given, seen)
  require every at, event in given.events { at < seen or event.time > through }
  decreases plan.waiting.size

  claim next.is_on_time(given, seen)
  claim next.clock <= max(plan.clock, through) and not next.has_turn_by(through, given.rate)

  if plan.has_turn_by(through, given.rate) {
    turn_is_on_time(plan, given, seen)
    turns_are_on_time(plan.after_turn(given.rate), through, given, seen)
  }
}

spec fn Plan.has(self, answer: AnswerId) -> Bool {
  any pending in @waiting { pending.answer == answer }
}

// After an `up` at `now` every answer is waiting, so a query then can't make a delayed copy.
spec fn Plan.has_all_if_up(self, now: Int, given: Given, seen: Int) -> Bool {
  every at, event in given.events {
    if at < seen and is_up(event, given.interface) and event.time >= now {
      @clock >= now and every answer in event.message.asked() { @has(answer) }
    }
  }
}

proof fn query_is_on_time(plan: Plan, ours: [AnswerId], now: Millis, given: Given, seen: Int) {
  spec next = plan.after_query(ours, now, given, seen)

  require plan.is_on_time(given, seen), plan.has_reached(now, given.rate)
  require every event in given.events[..seen] {
    if is_up(event, given.interface) and event.time >= now {
      every answer in ours { plan.has(answer) }
    }
  }

  claim next.is_on_time(given, seen) and next.has_reached(now, given.rate)
  claim next.clock >= plan.clock
  claim every answer: AnswerId {
    if plan.has(answer) or ours.has(answer) { next.has(answer) }
  }

  if ours.size > 0 {
    query_is_on_time(plan, ours[..ours.size - 1], now, given, seen)
    waiting_is_on_time(plan.after_query(ours[..ours.size - 1], now, given, seen), now, given, seen)
  }
}

proof fn hearing_is_on_time(plan: Plan, heard: [u8], now: Millis, given: Given, seen: Int) {
  spec next = plan.after_hearing(heard, now, given)

  require plan.is_on_time(given, seen), plan.has_reached(now, given.rate)

  claim next.is_on_time(given, seen) and plan.clock <= next.clock <= now
  claim every answer: AnswerId {
    if plan.has(answer) { next.has(answer) }
  }
}

proof fn hurrying_is_on_time(plan: Plan, now: Millis, given: Given, seen: Int) {
  spec next = plan.hurried(now)

  require plan.is_on_time(given, seen), plan.has_reached(now, given.rate)
  require given.events.get(seen) is some(event)
    and is_up(event, given.interface)
    and event.time == now

  claim next.is_on_time(given, seen + 1)
  claim every answer: AnswerId {
    if plan.has(answer) { next.has(answer) }
  }

  waiting_is_on_time(plan, now, given, seen)
}

proof fn events_are_on_time(given: Given, count: Int) {
  spec next = given.after_events(count)
  spec now = if count == 0 { 0 } else { given.events[count - 1].time }

  require is_in_order(given.events), ups_ask_for_all(given.events), 0 <= count <= given.events.size

  claim next.is_on_time(given, count) and next.clock <= now
  claim next.has_all_if_up(now, given, count)

  if count > 0 {
    seen = count - 1
    events_are_on_time(given, seen)
    turns_are_on_time(given.after_events(seen), now - 1, given, seen)
    plan = given.after_events(seen).after_turns(now - 1, given.rate)
    prove plan.has_all_if_up(now, given, seen)
    if given.events[seen].interface == given.interface {
      match given.events[seen].message {
        :query(ours) => query_is_on_time(plan, ours, now, given, seen)
        :answer(heard) => hearing_is_on_time(plan, heard, now, given, seen)
        :up(ours) => {
          query_is_on_time(plan, ours, now, given, seen)
          hurrying_is_on_time(plan.after_query(ours, now, given, seen), now, given, seen)
        }
      }
    }
  }
}

pub proof fn decision_is_on_time(given: Given, entry: Entry) {
  spec decided = given.plan().decided
  spec ready = rules.ready_at(entry, given.events, given.own_delays, given.delay_ms)

  require is_in_order(given.events), ups_ask_for_all(given.events)
  require entry.interface == given.interface, decided.has(entry.decision)

  claim rules.is_on_time(entry.decision, ready, given.rate, times_sent(decided))

  count = given.events.size
  events_are_on_time(given, count)
  turns_are_on_time(given.after_events(count), Int.max_value(), given, count)
}
