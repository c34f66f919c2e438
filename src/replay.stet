// Replays a log, and lists what we would have sent or canceled on each interface.
part replay_proofs, scheduler, scheduler_proofs

import ./bucket { Millis, Rate }
import ./hash_table { HashTable, SecretKey }
import ./log { Event, InterfaceId, Log }
import ./outbox { Decision, OutOfTime, Outbox }
import ./plan { Given, Plan }
import ./rules { decisions_on, is_listed_in_order, is_no_later, keeps_to, send_times }
import ./schedule { Entry, Schedule }
import ./services { AnswerId, Services }
import ./sorted_list { SortedList }
import ./suppression { Heard, SuppressionSet, is_recent, is_up_to_date }

// `delay_ms` is for the answers that have no delay of their own.
pub data Settings { rate: Rate, window_ms: Millis, delay_ms: Millis }

pub type Design = hash | sorted

// What the interface's plan is made from.
pub spec fn given(log: Log, offered: Services, settings: Settings, interface: Int) -> Given {
  Given {
    interface,
    events: log.events,
    answers: offered.answers,
    own_delays: offered.delays,
    rate: settings.rate,
    window_ms: settings.window_ms,
    delay_ms: settings.delay_ms,
  }
}

// The schedule has what each interface's plan decides, and nothing else.
pub spec fn follows_plans(
  schedule: [Entry],
  log: Log,
  offered: Services,
  settings: Settings,
) -> Bool {
  is_listed_in_order(schedule)
    and (every entry in schedule { entry.interface < log.interfaces.size })
    and every interface in 0..log.interfaces.size {
      decisions_on(schedule, interface) == given(log, offered, settings, interface).plan().decided
    }
}

// Some interface is left with a copy that could only be sent after the latest time.
pub spec fn runs_out_of_time(log: Log, offered: Services, settings: Settings) -> Bool {
  any interface in 0..log.interfaces.size {
    given(log, offered, settings, interface).plan().is_stuck(settings.rate)
  }
}

// Only the hash table uses `key`, and no decision depends on it.
pub fn run(
  log: Log,
  offered: Services,
  settings: Settings,
  design: Design,
  key: SecretKey,
) -> Schedule {
  // Each interface does just what src/plan.stet says.
  claim if succeeds { follows_plans(result, log, offered, settings) }
  claim fails == runs_out_of_time(log, offered, settings)

  // Each interface keeps to the rate that the user gave.
  claim if succeeds {
    every interface in 0..log.interfaces.size {
      keeps_to(settings.rate, send_times(result, interface))
    }
  }

  // No copy is sent before its delay has passed or an `up` has ended it, and no ready copy waits
  // while there's a token.
  claim if succeeds {
    every entry in result {
      spec ready = rules.ready_at(entry, log.events, offered.delays, settings.delay_ms)
      rules.is_on_time(entry.decision, ready, settings.rate, send_times(result, entry.interface))
    }
  }

  // We never send an answer that was heard on its interface while its copy waited, or within the
  // window before its query.
  claim if succeeds {
    every entry in result {
      rules.is_no_echo(entry, log.events, offered.answers, settings.window_ms)
    }
  }

  // We only cancel one that was, and the time that's reported is that of such a hearing.
  claim if succeeds {
    every entry in result {
      rules.is_fair_cancel(entry, log.events, offered.answers, settings.window_ms)
    }
  }

  // It's canceled as soon as it can be, and that hearing is the latest.
  claim if succeeds {
    every entry in result {
      rules.is_prompt_cancel(entry, log.events, offered.answers, settings.window_ms)
    }
  }

  // No query or `up` is forgotten, and nothing is announced unasked.
  claim if succeeds {
    every event in log.events { rules.is_served(event, result) }
  }

  claim if succeeds {
    every entry in result { rules.was_asked_for(entry, log.events) }
  }

  // Two copies of one answer never wait on an interface together, or leave in one millisecond.
  claim if succeeds {
    every interface in 0..log.interfaces.size {
      rules.never_overlap(decisions_on(result, interface))
    }
  }

  // A copy that could be canceled never gets the replay refused.
  claim if fails {
    any event in log.events {
      rules.needs_send(event, log.events, offered.answers, settings.window_ms)
    }
  }

  claim terminates

  // The schedule can't show which set was used, but `compare` reports its time under that name.
  claim if design is :hash { SortedList.new never called }
  claim if design is :sorted { HashTable.new never called }

  prove every interface in 0..log.interfaces.size {
    if given(log, offered, settings, interface).plan().is_stuck(settings.rate) {
      any event in log.events {
        rules.needs_send(event, log.events, offered.answers, settings.window_ms)
      }
    }
  } by {
    plan.stuck_copy_was_not_heard(given(log, offered, settings, interface))
  }

  schedule = match design {
    :hash => run_with(log, offered, settings, HashTable.new(settings.window_ms, key))
    :sorted => run_with(log, offered, settings, SortedList.new(settings.window_ms))
  }

  proof plans_keep_rules(schedule, log, offered, settings)
  schedule
}

// Takes in the log a line at a time, with a suppression set that starts empty.
fn run_with(
  log: Log,
  offered: Services,
  settings: Settings,
  take set: any SuppressionSet,
) -> Schedule {
  proved require set.window() == settings.window_ms
  proved require every heard: Heard { not set.holds(heard) }
  claim if succeeds { follows_plans(result, log, offered, settings) }
  claim fails == runs_out_of_time(log, offered, settings)
  claim if succeeds {
    every interface in 0..log.interfaces.size {
      keeps_to(settings.rate, send_times(result, interface))
    }
  }

  var scheduler = Scheduler {
    log,
    offered,
    settings,
    outboxes: log.interfaces.map(_ => Outbox.new(settings.rate, offered.answers.size)),
  }

  spec start = scheduler
  spec var now = 0
  for done, Event { time, interface, message } in log.events {
    invariant now == if done == 0 { 0 } else { log.events[done - 1].time }

    // The scheduler has caught up with the last event, and each interface is on its plan.
    invariant scheduler.is_for_same_replay(start)
      and scheduler.is_sound()
      and scheduler.has_reached(now)
    invariant every each in 0..log.interfaces.size {
      scheduler.plan(each) == start.given(each).after_events(done)
    }

    // The set has taken in the events so far, which is all that a query asks it about.
    invariant set.window() == settings.window_ms and is_up_to_date(set, log.events[..done], now)

    proof suppression.stays_up_to_date(set, log.events[..done], now, time)

    // Turns in this same millisecond wait, since a later line of it may still cancel them.
    scheduler.take_turns(through: time - 1)
    spec now = time
    match message {
      :query(ours) => scheduler.queue_all(interface, ours, time, set, proof_only(done))
      :answer(answer) => {
        set.add(Heard { interface, answer, time })
        scheduler.hear(interface, answer, time)
      }
      :up(ours) => {
        scheduler.queue_all(interface, ours, time, set, proof_only(done))
        scheduler.hurry(interface, time)
      }
    }
  }

  // A copy that can never be sent could still be canceled, right up to the end of the log.
  scheduler.take_turns(through: Int.max_value())
  if scheduler.outboxes.any(outbox => not outbox.is_empty()) { fail OutOfTime {} }
  take scheduler.schedule
}
