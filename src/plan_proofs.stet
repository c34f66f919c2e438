// Why a plan keeps the rules.
part of plan

// A query or an `up` on this interface, at this time, asked for the answer.
spec fn Given.was_asked(self, answer: AnswerId, time: Int) -> Bool {
  any event in @events { event.time == time and asks_for(event, @interface, answer) }
}

// Another host gave the copy's answer, in the window before its query or later.
spec fn Given.cancels(self, event: Event, pending: Pending) -> Bool {
  @answers.get(Int(pending.answer)) is some(answer)
    and rules.is_hearing(event, @interface, answer)
    and pending.asked_at - @window_ms <= event.time
}

// The copy was asked for. If any of the first `seen` events cancels it, it's marked with the latest
// of them, and the clock hasn't moved since it first could be canceled.
spec fn Given.explains(self, pending: Pending, clock: Int, seen: Int) -> Bool {
  pending.asked_at <= clock
    and @was_asked(pending.answer, pending.asked_at)
    and (every at, event in @events {
      if at < seen and @cancels(event, pending) {
        pending.heard_at is some(heard_at)
          and event.time <= heard_at
          and clock == max(pending.asked_at, event.time)
      }
    })
    and if pending.heard_at is some(heard_at) {
      clock - @window_ms <= heard_at <= clock
        and any event in @events { event.time == heard_at and @cancels(event, pending) }
    }
}

spec fn Given.allows(self, entry: Entry) -> Bool {
  rules.is_no_echo(entry, @events, @answers, @window_ms)
    and rules.is_fair_cancel(entry, @events, @answers, @window_ms)
    and rules.is_prompt_cancel(entry, @events, @answers, @window_ms)
    and rules.was_asked_for(entry, @events)
}

spec fn Plan.is_justified(self, given: Given, seen: Int) -> Bool {
  (every pending in @waiting { given.explains(pending, @clock, seen) })
    and every decision in @decided { given.allows(Entry { interface: given.interface, decision }) }
}

// A query at `time` has had the answer decided, or has a copy of it waiting.
spec fn Plan.covers(self, answer: AnswerId, time: Int, rate: Rate) -> Bool {
  (any decision in @decided {
    decision.answer == answer and decision.asked_at <= time <= decision.time
  })
    or any pending in @waiting {
      pending.answer == answer and pending.asked_at <= time <= @due_at(rate)
    }
}

// No query up to `now` that the earlier plan covered has been dropped.
spec fn Plan.keeps_queries_of(self, earlier: Plan, now: Int, rate: Rate) -> Bool {
  every answer: AnswerId {
    every time: Millis {
      if time <= now and earlier.covers(answer, time, rate) { @covers(answer, time, rate) }
    }
  }
}

// The turns before `now` have been taken, and no later ones.
spec fn Plan.has_reached(self, now: Int, rate: Rate) -> Bool {
  @clock <= now and not @has_turn_by(now - 1, rate)
}

proof fn turns_keep_rules(plan: Plan, through: Int, given: Given, seen: Int) {
  spec next = plan.after_turns(through, given.rate)

  require plan.is_justified(given, seen)
  require every at, event in given.events { at < seen or event.time > through }
  decreases plan.waiting.size

  claim next.is_justified(given, seen) and next.clock <= max(plan.clock, through)
  claim not next.has_turn_by(through, given.rate)
  claim next.keeps_queries_of(plan, Int.max_value(), given.rate)

  if plan.has_turn_by(through, given.rate) {
    turns_keep_rules(plan.after_turn(given.rate), through, given, seen)
  }
}

proof fn query_keeps_rules(plan: Plan, ours: [AnswerId], now: Millis, given: Given, seen: Int) {
  spec next = plan.after_query(ours, now, given, seen)

  require plan.is_justified(given, seen), plan.has_reached(now, given.rate)
  require every answer in ours { given.was_asked(answer, now) }
  require 0 <= seen <= given.events.size, every event in given.events[..seen] { event.time <= now }

  claim next.is_justified(given, seen) and next.has_reached(now, given.rate)
  claim every answer in ours { next.covers(answer, now, given.rate) }
  claim next.keeps_queries_of(plan, now, given.rate)

  if ours.size > 0 {
    query_keeps_rules(plan, ours[..ours.size - 1], now, given, seen)
  }
}

proof fn hearing_keeps_rules(plan: Plan, heard: [u8], now: Millis, given: Given, seen: Int) {
  spec next = plan.after_hearing(heard, now, given)

  require plan.is_justified(given, seen), plan.has_reached(now, given.rate)
  require 0 <= seen < given.events.size, every event in given.events[..seen] { event.time <= now }
  require rules.is_hearing(given.events[seen], given.interface, heard),
    given.events[seen].time == now

  claim next.is_justified(given, seen + 1) and next.clock <= now
  claim next.keeps_queries_of(plan, now, given.rate)
}

proof fn hurrying_keeps_rules(plan: Plan, now: Millis, given: Given, seen: Int) {
  spec next = plan.hurried(now)

  require plan.is_justified(given, seen), plan.has_reached(now, given.rate)

  claim next.is_justified(given, seen) and next.keeps_queries_of(plan, now, given.rate)
}

spec fn Plan.covers_all(self, events: [Event], given: Given) -> Bool {
  every event in events {
    if event.interface == given.interface and event.message is :query(ours) | :up(ours) {
      every answer in ours { @covers(answer, event.time, given.rate) }
    }
  }
}

proof fn events_keep_rules(given: Given, count: Int) {
  spec next = given.after_events(count)

  require is_in_order(given.events), 0 <= count <= given.events.size

  claim next.is_justified(given, count) and next.covers_all(given.events[..count], given)
  claim next.clock <= if count == 0 { 0 } else { given.events[count - 1].time }

  if count > 0 {
    event = given.events[count - 1]
    events_keep_rules(given, count - 1)
    turns_keep_rules(given.after_events(count - 1), event.time - 1, given, count - 1)
    plan = given.after_events(count - 1).after_turns(event.time - 1, given.rate)
    if event.interface == given.interface {
      match event.message {
        :query(ours) => query_keeps_rules(plan, ours, event.time, given, count - 1)
        :answer(heard) => hearing_keeps_rules(plan, heard, event.time, given, count - 1)
        :up(ours) => {
          query_keeps_rules(plan, ours, event.time, given, count - 1)
          queued = plan.after_query(ours, event.time, given, count - 1)
          hurrying_keeps_rules(queued, event.time, given, count - 1)
        }
      }
    }
  }
}

proof fn plan_keeps_rules(given: Given) {
  spec final = given.plan()

  require is_in_order(given.events)

  claim final.is_justified(given, given.events.size) and final.covers_all(given.events, given)
  claim final.waiting.is_empty() or final.is_stuck(given.rate)

  events_keep_rules(given, given.events.size)
  turns_keep_rules(given.after_events(given.events.size), Int.max_value(), given, given.events.size)
}

// One of the plan's decisions is right for the log.
pub proof fn decision_is_right(given: Given, entry: Entry) {
  require is_in_order(given.events),
    entry.interface == given.interface,
    given.plan().decided.has(entry.decision)
  claim rules.is_no_echo(entry, given.events, given.answers, given.window_ms)
  claim rules.is_fair_cancel(entry, given.events, given.answers, given.window_ms)
  claim rules.is_prompt_cancel(entry, given.events, given.answers, given.window_ms)
  claim rules.was_asked_for(entry, given.events)

  plan_keeps_rules(given)
}

pub proof fn query_is_served(given: Given, schedule: [Entry], event: Event) {
  require is_in_order(given.events), event.interface == given.interface, given.events.has(event)
  require decisions_on(schedule, given.interface) == given.plan().decided,
    not given.plan().is_stuck(given.rate)
  claim rules.is_served(event, schedule)

  plan_keeps_rules(given)
}

pub proof fn stuck_copy_was_not_heard(given: Given) {
  require is_in_order(given.events), given.plan().is_stuck(given.rate)
  claim any event in given.events {
    rules.needs_send(event, given.events, given.answers, given.window_ms)
  }

  plan_keeps_rules(given)
}
