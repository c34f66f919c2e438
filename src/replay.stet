// Replays a log, and lists what we would have sent or canceled on each interface.
part scheduler

import ./bucket { Millis, Rate }
import ./hash_table { HashTable, SecretKey }
import ./log { Event, InterfaceId, Log }
import ./outbox { Decision, Outbox }
import ./plan { Given, Plan }
import ./rules { decisions_on, is_listed_in_order, is_no_later, keeps_to, send_times }
import ./services { AnswerId, Services }
import ./sorted_list { SortedList }
import ./suppression { Heard, SuppressionSet, is_up_to_date }

pub data Settings { rate: Rate, window_ms: Millis }

// In order of time, and then of interface.
pub type Schedule = List<(InterfaceId, Decision)>

pub type Design = hash | sorted

pub spec fn given(log: Log, offered: Services, settings: Settings, interface: Int) -> Given {
  Given {
    interface,
    events: log.events,
    answers: offered.answers,
    rate: settings.rate,
    window_ms: settings.window_ms,
  }
}

// Only the hash table uses `key`, and no decision depends on it.
pub fn run(
  log: Log,
  offered: Services,
  settings: Settings,
  design: Design,
  key: SecretKey,
) -> Schedule {
  claim if succeeds { is_listed_in_order(result) }

  claim if succeeds {
    every entry in result { entry.0 < log.interfaces.size }
  }

  claim if succeeds {
    every interface in 0..log.interfaces.size {
      spec plan = given(log, offered, settings, interface).plan()
      decisions_on(result, interface) == plan.decided and plan.waiting.is_empty()
    }
  }

  // Each interface keeps to the rate that the user gave.
  claim if succeeds {
    every interface in 0..log.interfaces.size {
      keeps_to(settings.rate, send_times(result, interface))
    }
  }

  // The schedule can't show which set was used, but `compare` reports its time under that name.
  claim if design is :hash { SortedList.new never called }
  claim if design is :sorted { HashTable.new never called }

  match design {
    :hash => run_with(log, offered, settings, HashTable.new(settings.window_ms, key))
    :sorted => run_with(log, offered, settings, SortedList.new(settings.window_ms))
  }
}

fn run_with(
  log: Log,
  offered: Services,
  settings: Settings,
  take set: any SuppressionSet,
) -> Schedule {
  proved require set.window() == settings.window_ms
  proved require every heard: Heard { not set.holds(heard) }
  claim if succeeds {
    every entry in result { entry.0 < log.interfaces.size }
  }

  claim if succeeds {
    every interface in 0..log.interfaces.size {
      spec plan = given(log, offered, settings, interface).plan()
      decisions_on(result, interface) == plan.decided and plan.waiting.is_empty()
    }
  }

  claim if succeeds { is_listed_in_order(result) }
  claim if succeeds {
    every interface in 0..log.interfaces.size {
      keeps_to(settings.rate, send_times(result, interface))
    }
  }

  var scheduler = Scheduler {
    log,
    offered,
    settings,
    outboxes: log.interfaces.map(_ => Outbox.new(settings.rate, offered.answers.size)),
  }

  spec start = scheduler
  spec var now = 0
  for done, Event { time, interface, message } in log.events {
    invariant now == if done == 0 { 0 } else { log.events[done - 1].time }
    invariant scheduler.is_for_same_replay(start)
      and scheduler.is_sound()
      and scheduler.has_reached(now)
    invariant set.window() == settings.window_ms and is_up_to_date(set, log.events[..done], now)
    invariant every each in 0..log.interfaces.size {
      scheduler.plan(each) == start.given(each).after_events(done)
    }

    prove every later in now..time { is_up_to_date(set, log.events, later) } by {
      suppression.stays_up_to_date(set, log.events, done, now, later)
    }

    // Turns in this same millisecond wait, since a later line of it may still cancel them.
    scheduler.take_turns(through: time - 1, set)
    spec now = time
    match message {
      :query(ours) => scheduler.queue_all(interface, ours, time)
      :answer(answer) => set.add(Heard { interface, answer, time })
    }
  }

  prove every later in now..=Int.max_value() { is_up_to_date(set, log.events, later) } by {
    suppression.stays_up_to_date(set, log.events, log.events.size, now, later)
  }

  scheduler.take_turns(through: Int.max_value(), set)
  take scheduler.schedule
}
