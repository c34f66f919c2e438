// Why a schedule that follows the plans keeps the rules, and how two replays compare.
part of replay

proof fn plans_keep_rules(schedule: [Entry], log: Log, offered: Services, settings: Settings) {
  require follows_plans(schedule, log, offered, settings),
    not runs_out_of_time(log, offered, settings)
  claim every entry in schedule {
    rules.is_no_echo(entry, log.events, offered.answers, settings.window_ms)
      and rules.is_fair_cancel(entry, log.events, offered.answers, settings.window_ms)
      and rules.is_prompt_cancel(entry, log.events, offered.answers, settings.window_ms)
      and rules.was_asked_for(entry, log.events)
  } by {
    plan.decision_is_right(given(log, offered, settings, entry.interface), entry)
  }

  claim every entry in schedule {
    spec ready = rules.ready_at(entry, log.events, offered.delays, settings.delay_ms)
    rules.is_on_time(entry.decision, ready, settings.rate, send_times(schedule, entry.interface))
  } by {
    rules.sends_are_listed(schedule, entry.interface)
    plan.decision_is_on_time(given(log, offered, settings, entry.interface), entry)
  }

  claim every interface in 0..log.interfaces.size {
    rules.never_overlap(decisions_on(schedule, interface))
  } by {
    plan.copies_never_overlap(given(log, offered, settings, interface))
  }

  claim every event in log.events { rules.is_served(event, schedule) } by {
    plan.query_is_served(given(log, offered, settings, event.interface), schedule, event)
  }
}

// Both designs, with any key, make the same decisions in the same order. They refuse the same logs
// too, since `runs_out_of_time` doesn't ask which design is used.
pub proof fn designs_agree(
  log: Log,
  offered: Services,
  settings: Settings,
  key: SecretKey,
  other_key: SecretKey,
) {
  claim if run(log, offered, settings, :hash, key) returns hashed
      and run(log, offered, settings, :sorted, other_key) returns sorted {
    hashed == sorted
  }

  if run(log, offered, settings, :hash, key) returns hashed
      and run(log, offered, settings, :sorted, other_key) returns sorted {
    rules.one_way_to_merge(hashed, sorted, log.interfaces.size)
  }
}

// Whatever `up`s or other lines the other interfaces have, an interface's decisions are the same.
pub proof fn interfaces_are_isolated(
  log: Log,
  other_log: Log,
  interface: InterfaceId,
  offered: Services,
  settings: Settings,
  design: Design,
  key: SecretKey,
) {
  require interface < log.interfaces.size, interface < other_log.interfaces.size
  require rules.events_on(log.events, interface) == rules.events_on(other_log.events, interface)
  claim if run(log, offered, settings, design, key) returns schedule
      and run(other_log, offered, settings, design, key) returns other {
    decisions_on(schedule, interface) == decisions_on(other, interface)
  }

  plan.plans_are_alike(
    given(log, offered, settings, interface),
    given(other_log, offered, settings, interface),
  )
}
