// Why a plan never has two copies of one answer waiting.
part of plan

// Nothing was decided from `now` on, and each copy was made after the one before it had left.
spec fn Plan.has_single_copies(self, now: Int) -> Bool {
  @waiting.all_distinct(pending => pending.answer)
    and rules.never_overlap(@decided)
    and every decision in @decided {
      decision.time < now and every pending in @waiting {
        pending.answer != decision.answer or decision.time < pending.asked_at
      }
    }
}

proof fn turns_keep_single_copies(plan: Plan, through: Int, rate: Rate) {
  require plan.has_single_copies(through + 1)
  decreases plan.waiting.size

  claim plan.after_turns(through, rate).has_single_copies(through + 1)

  if plan.has_turn_by(through, rate) {
    turns_keep_single_copies(plan.after_turn(rate), through, rate)
  }
}

proof fn query_keeps_single_copies(
  plan: Plan,
  ours: [AnswerId],
  now: Millis,
  given: Given,
  seen: Int,
) {
  require plan.has_single_copies(now)
  claim plan.after_query(ours, now, given, seen).has_single_copies(now)

  if ours.size > 0 {
    query_keeps_single_copies(plan, ours[..ours.size - 1], now, given, seen)
  }
}

proof fn events_keep_single_copies(given: Given, count: Int) {
  spec now = if count == 0 { 0 } else { given.events[count - 1].time }

  require is_in_order(given.events), 0 <= count <= given.events.size

  claim given.after_events(count).has_single_copies(now)

  if count > 0 {
    events_keep_single_copies(given, count - 1)
    turns_keep_single_copies(given.after_events(count - 1), now - 1, given.rate)
    plan = given.after_events(count - 1).after_turns(now - 1, given.rate)
    query_keeps_single_copies(plan, given.events[count - 1].message.asked(), now, given, count - 1)
  }
}

pub proof fn copies_never_overlap(given: Given) {
  require is_in_order(given.events)
  claim rules.never_overlap(given.plan().decided)

  events_keep_single_copies(given, given.events.size)
  turns_keep_single_copies(given.after_events(given.events.size), Int.max_value(), given.rate)
}
