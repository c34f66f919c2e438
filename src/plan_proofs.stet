// Why a plan keeps the rules, and why one that runs out of time never recovers.
part of plan

// A query on this interface, at this time, asked for the answer.
spec fn Given.was_asked(self, answer: AnswerId, time: Int) -> Bool {
  any event in @events { event.time == time and asks_for(event, @interface, answer) }
}

// Each copy was asked for, and each decision went by what was heard.
spec fn Plan.is_justified(self, given: Given) -> Bool {
  (every pending in @waiting {
    pending.asked_at <= @clock and given.was_asked(pending.answer, pending.asked_at)
  })
    and every decision in @decided {
      decision.asked_at <= decision.time
        and given.was_asked(decision.answer, decision.asked_at)
        and decision.outcome == given.outcome(decision.answer, decision.time)
    }
}

// A query at `time` has had the answer decided, or has a copy of it waiting.
spec fn Plan.covers(self, answer: AnswerId, time: Int) -> Bool {
  (any decision in @decided {
    decision.answer == answer and decision.asked_at <= time <= decision.time
  })
    or any pending in @waiting {
      pending.answer == answer and pending.asked_at <= time <= @clock
    }
}

proof fn turns_keep_rules(plan: Plan, through: Int, given: Given) {
  spec next = plan.after_turns(through, given)

  require plan.is_justified(given)
  decreases plan.waiting.size

  claim next.is_justified(given) and next.clock <= max(plan.clock, through)
  claim not next.has_turn_by(through, given.rate)
  claim every answer: AnswerId {
    every time: Millis {
      if plan.covers(answer, time) { next.covers(answer, time) }
    }
  }

  if plan.has_turn_by(through, given.rate) {
    turns_keep_rules(plan.after_turn(given), through, given)
  }
}

proof fn query_keeps_rules(plan: Plan, ours: [AnswerId], now: Millis, given: Given) {
  spec next = plan.after_query(ours, now)

  require plan.is_justified(given), plan.clock <= now
  require every answer in ours { given.was_asked(answer, now) }

  claim next.is_justified(given) and next.clock <= now
  claim every answer in ours { next.covers(answer, now) }
  claim every answer: AnswerId {
    every time: Millis {
      if plan.covers(answer, time) { next.covers(answer, time) }
    }
  }

  if ours.size > 0 { query_keeps_rules(plan, ours[..ours.size - 1], now, given) }
}

spec fn Plan.covers_all(self, events: [Event], interface: Int) -> Bool {
  every event in events {
    if event.interface == interface and event.message is :query(ours) {
      every answer in ours { @covers(answer, event.time) }
    }
  }
}

proof fn events_keep_rules(given: Given, count: Int) {
  spec next = given.after_events(count)

  require is_in_order(given.events), 0 <= count <= given.events.size

  claim next.is_justified(given) and next.covers_all(given.events[..count], given.interface)
  claim next.clock <= if count == 0 { 0 } else { given.events[count - 1].time }

  if count > 0 {
    event = given.events[count - 1]
    events_keep_rules(given, count - 1)
    turns_keep_rules(given.after_events(count - 1), event.time - 1, given)
    if event.interface == given.interface and event.message is :query(ours) {
      query_keeps_rules(
        given.after_events(count - 1).after_turns(event.time - 1, given),
        ours,
        event.time,
        given,
      )
    }
  }
}

proof fn plan_keeps_rules(given: Given) {
  spec final = given.plan()

  require is_in_order(given.events)

  claim final.is_justified(given) and final.covers_all(given.events, given.interface)
  claim final.waiting.is_empty() or final.is_stuck(given.rate)

  events_keep_rules(given, given.events.size)
  turns_keep_rules(given.after_events(given.events.size), Int.max_value(), given)
}

// One of the plan's decisions is right for the log.
pub proof fn decision_is_right(given: Given, entry: Entry) {
  require is_in_order(given.events), entry.0 == given.interface, given.plan().decided.has(entry.1)
  claim rules.is_no_echo(entry, given.events, given.answers, given.window_ms)
  claim rules.is_fair_cancel(entry, given.events, given.answers, given.window_ms)
  claim rules.was_asked_for(entry, given.events)

  plan_keeps_rules(given)
}

pub proof fn query_is_served(given: Given, schedule: [Entry], event: Event) {
  require is_in_order(given.events), event.interface == given.interface, given.events.has(event)
  require decisions_on(schedule, given.interface) == given.plan().decided,
    not given.plan().is_stuck(given.rate)
  claim rules.is_served(event, schedule)

  plan_keeps_rules(given)
}

pub proof fn query_stays_stuck(plan: Plan, ours: [AnswerId], done: Int, now: Millis, rate: Rate) {
  require 0 <= done <= ours.size, plan.after_query(ours[..done], now).is_stuck(rate)
  decreases ours.size
  claim plan.after_query(ours, now).is_stuck(rate)

  if done < ours.size {
    query_stays_stuck(plan, ours[..ours.size - 1], done, now, rate)
  }
}

pub proof fn log_stays_stuck(given: Given, done: Int) {
  require 0 <= done <= given.events.size, given.after_events(done).is_stuck(given.rate)
  decreases given.events.size - done
  claim given.plan().is_stuck(given.rate)

  if done < given.events.size {
    event = given.events[done]
    if event.message is :query(ours) {
      query_stays_stuck(given.after_events(done), ours, 0, event.time, given.rate)
    }

    log_stays_stuck(given, done + 1)
  }
}

// Wherever a plan gets stuck, it's still stuck at the end.
pub proof fn ends_stuck(given: Given, done: Int) {
  require 0 <= done < given.events.size
  claim if given.after_events(done + 1).is_stuck(given.rate)
      or given.after_events(done)
        .after_turns(given.events[done].time - 1, given)
        .is_stuck(given.rate) {
    given.plan().is_stuck(given.rate)
  }

  event = given.events[done]
  before = given.after_events(done).after_turns(event.time - 1, given)
  if before.is_stuck(given.rate) and event.message is :query(ours) {
    query_stays_stuck(before, ours, 0, event.time, given.rate)
  }

  if given.after_events(done + 1).is_stuck(given.rate) { log_stays_stuck(given, done + 1) }
}
