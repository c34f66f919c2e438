// Why the lines of one interface change nothing in another's plan.
part of plan

// The two differ at most in the lines of other interfaces.
spec fn Given.is_like(self, other: Given, count: Int, other_count: Int) -> Bool {
  identical(self, Given { ..other, events: @events })
    and 0 <= count <= @events.size
    and 0 <= other_count <= other.events.size
    and events_on(@events[..count], @interface)
      == events_on(other.events[..other_count], @interface)
}

// Stopping part of the way makes no difference to the turns.
proof fn turns_resume(plan: Plan, first: Int, through: Int, rate: Rate) {
  require first <= through
  decreases plan.waiting.size

  claim plan.after_turns(first, rate).after_turns(through, rate) == plan.after_turns(through, rate)

  if plan.has_turn_by(first, rate) { turns_resume(plan.after_turn(rate), first, through, rate) }
}

proof fn hears_own_lines(events: [Event], interface: Int, answer: [u8], now: Int) {
  claim last_heard(events, interface, answer, now)
    == last_heard(events_on(events, interface), interface, answer, now)

  if events.size > 0 {
    hears_own_lines(events[..events.size - 1], interface, answer, now)
  }
}

proof fn queries_are_alike(
  plan: Plan,
  ours: [AnswerId],
  now: Millis,
  a: Given,
  b: Given,
  a_seen: Int,
  b_seen: Int,
) {
  require a.is_like(b, a_seen, b_seen)
  claim plan.after_query(ours, now, a, a_seen) == plan.after_query(ours, now, b, b_seen)

  if ours.last() is some(answer) {
    queries_are_alike(plan, ours[..ours.size - 1], now, a, b, a_seen, b_seen)
    if a.answers.get(Int(answer)) is some(bytes) {
      // Both last hearings are that of the interface's own lines.
      hears_own_lines(a.events[..a_seen], a.interface, bytes, now)
      hears_own_lines(b.events[..b_seen], a.interface, bytes, now)
    }
  }
}

proof fn events_are_alike(a: Given, b: Given, a_count: Int, b_count: Int, through: Int) {
  require a.is_like(b, a_count, b_count), is_in_order(a.events), is_in_order(b.events)
  require a_count == 0 or a.events[a_count - 1].time - 1 <= through
  require b_count == 0 or b.events[b_count - 1].time - 1 <= through
  decreases a_count + b_count

  claim a.after_events(a_count).after_turns(through, a.rate)
    == b.after_events(b_count).after_turns(through, a.rate)

  if a.events.get(a_count - 1) is some(last) and last.interface != a.interface {
    events_are_alike(a, b, a_count - 1, b_count, through)
    turns_resume(a.after_events(a_count - 1), last.time - 1, through, a.rate)
  } else if b.events.get(b_count - 1) is some(last) and last.interface != a.interface {
    events_are_alike(a, b, a_count, b_count - 1, through)
    turns_resume(b.after_events(b_count - 1), last.time - 1, through, a.rate)
  } else if a.events.get(a_count - 1) is some(last) {
    events_are_alike(a, b, a_count - 1, b_count - 1, last.time - 1)
    plan = a.after_events(a_count - 1).after_turns(last.time - 1, a.rate)
    queries_are_alike(plan, last.message.asked(), last.time, a, b, a_count - 1, b_count - 1)
  }
}

pub proof fn plans_are_alike(a: Given, b: Given) {
  require identical(a, Given { ..b, events: a.events })
  require is_in_order(a.events), is_in_order(b.events)
  require events_on(a.events, a.interface) == events_on(b.events, a.interface)
  claim a.plan() == b.plan()

  events_are_alike(a, b, a.events.size, b.events.size, Int.max_value())
}
