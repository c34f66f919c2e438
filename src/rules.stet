// The words in which `replay.run` claims the rules of a schedule. None of this is compiled.
part rules_proofs

import ./bucket { Millis, Rate }
import ./log { Event }
import ./outbox { Decision }
import ./schedule { Entry }
import ./services { AnswerId }

// By time, and then by interface.
pub spec fn is_listed_in_order(schedule: [Entry]) -> Bool {
  every later in 0..schedule.size {
    every earlier in 0..later {
      is_no_later(schedule[earlier], schedule[later].decision.time, schedule[later].interface)
    }
  }
}

pub spec fn is_no_later(entry: Entry, time: Int, interface: Int) -> Bool {
  entry.decision.time < time or (entry.decision.time == time and entry.interface <= interface)
}

pub spec fn decisions_on(schedule: [Entry], interface: Int) -> [Decision] {
  schedule.filter(entry => entry.interface == interface).map(entry => entry.decision)
}

pub spec fn events_on(events: [Event], interface: Int) -> [Event] {
  events.filter(event => event.interface == interface)
}

pub spec fn send_times(schedule: [Entry], interface: Int) -> [Millis] {
  schedule
    .filter(entry => entry.interface == interface and entry.decision.outcome is :sent)
    .map(entry => entry.decision.time)
}

// Any run of sends is at most one bucketful, plus one for each refill time that it spans.
pub spec fn keeps_to(rate: Rate, times: [Millis]) -> Bool {
  every first in 0..times.size {
    every last in first..times.size {
      (last - first + 1 - rate.capacity) * rate.refill_ms <= times[last] - times[first]
    }
  }
}

// The bucket is empty at the end of this millisecond: one more send in it would break the rate.
pub spec fn uses_all(rate: Rate, times: [Millis], now: Int) -> Bool {
  any first in 0..times.size {
    any last in first..times.size {
      times[last] <= now
        and (last - first + 2 - rate.capacity) * rate.refill_ms > now - times[first]
    }
  }
}

// When the entry's copy was ready, or would have been.
pub spec fn ready_at(entry: Entry, events: [Event], own_delays: [Millis?], default_ms: Int) -> Int {
  Entry { interface, decision } = entry
  delay_ms = match own_delays.get(Int(decision.answer)) {
    some(some(own)) => own
    else => default_ms
  }

  delay_ends_at(events, interface, decision.asked_at, delay_ms)
}

pub spec fn is_up(event: Event, interface: Int) -> Bool {
  event.interface == interface and event.message is :up(_)
}

// A delay lasts its full time, or until the interface comes up if that's sooner.
pub spec fn delay_ends_at(events: [Event], interface: Int, asked_at: Int, delay_ms: Int) -> Int {
  claim result <= asked_at + delay_ms
  claim every event in events {
    if is_up(event, interface) and event.time >= asked_at { result <= event.time }
  }

  claim result == asked_at + delay_ms or any event in events {
    is_up(event, interface) and event.time >= asked_at and event.time == result
  }

  event = events.last() else return asked_at + delay_ms
  end = delay_ends_at(events[..events.size - 1], interface, asked_at, delay_ms)
  if is_up(event, interface) and event.time >= asked_at { min(end, event.time) } else { end }
}

// A copy isn't sent before it's ready. From then until it's sent or canceled, the interface's
// other sends leave no token for it.
pub spec fn is_on_time(decision: Decision, ready: Int, rate: Rate, sends: [Millis]) -> Bool {
  (if decision.outcome is :sent { decision.time >= ready })
    and every now in ready..decision.time { uses_all(rate, sends, now) }
}

// Another host gave this very answer on this interface.
pub spec fn is_hearing(event: Event, interface: Int, answer: [u8]) -> Bool {
  event.interface == interface and event.message is :answer(heard) and heard == answer
}

// The time of the latest such event that's no later than `now`.
pub spec fn last_heard(events: [Event], interface: Int, answer: [u8], now: Int) -> Millis? {
  claim if result is some(time) {
    time <= now
      and any event in events { is_hearing(event, interface, answer) and event.time == time }
  }

  claim every event in events {
    if is_hearing(event, interface, answer) and event.time <= now {
      result is some(time) and event.time <= time
    }
  }

  event = events.last() else return none
  earlier = last_heard(events[..events.size - 1], interface, answer, now)
  if is_hearing(event, interface, answer) and event.time <= now {
    max(event.time, earlier else 0)
  } else {
    earlier
  }
}

// Another host gave the entry's answer while its copy waited, or in the window before its query.
spec fn suppresses(event: Event, entry: Entry, answers: [List<u8>], window_ms: Int) -> Bool {
  Entry { interface, decision } = entry
  answers.get(Int(decision.answer)) is some(answer)
    and is_hearing(event, interface, answer)
    and decision.asked_at - window_ms <= event.time <= decision.time
}

pub spec fn is_no_echo(entry: Entry, events: [Event], answers: [List<u8>], window_ms: Int) -> Bool {
  if entry.decision.outcome is :sent {
    every event in events { not suppresses(event, entry, answers, window_ms) }
  }
}

pub spec fn is_fair_cancel(
  entry: Entry,
  events: [Event],
  answers: [List<u8>],
  window_ms: Int,
) -> Bool {
  if entry.decision.outcome is :canceled(heard_at) {
    entry.decision.time - heard_at <= window_ms and any event in events {
      event.time == heard_at and suppresses(event, entry, answers, window_ms)
    }
  }
}

// No hearing could have canceled the copy sooner, and none is later than the one that's given.
pub spec fn is_prompt_cancel(
  entry: Entry,
  events: [Event],
  answers: [List<u8>],
  window_ms: Int,
) -> Bool {
  if entry.decision.outcome is :canceled(heard_at) {
    every event in events {
      if suppresses(event, entry, answers, window_ms) {
        entry.decision.time == max(entry.decision.asked_at, event.time) and event.time <= heard_at
      }
    }
  }
}

pub spec fn asks_for(event: Event, interface: Int, answer: AnswerId) -> Bool {
  event.interface == interface and event.message.asked().has(answer)
}

pub spec fn was_asked_for(entry: Entry, events: [Event]) -> Bool {
  Entry { interface, decision } = entry
  decision.asked_at <= decision.time and any event in events {
    event.time == decision.asked_at and asks_for(event, interface, decision.answer)
  }
}

// If the event is a query or an `up`, each of our answers to it has a turn at that time or later.
pub spec fn is_served(event: Event, schedule: [Entry]) -> Bool {
  if event.message is :query(ours) | :up(ours) {
    every answer in ours {
      any entry in schedule {
        entry.interface == event.interface
          and entry.decision.answer == answer
          and entry.decision.asked_at <= event.time <= entry.decision.time
      }
    }
  }
}

// Each copy of an answer was asked for in a later millisecond than the one before it left in.
pub spec fn never_overlap(decisions: [Decision]) -> Bool {
  every later in 0..decisions.size {
    every earlier in 0..later {
      if decisions[earlier].answer == decisions[later].answer {
        decisions[earlier].time < decisions[later].asked_at
      }
    }
  }
}

// The event asks for an answer that no other host gave, in the window before it or ever after.
pub spec fn needs_send(event: Event, events: [Event], answers: [List<u8>], window_ms: Int) -> Bool {
  any answer in event.message.asked() {
    every other in events {
      not (answers.get(Int(answer)) is some(bytes)
        and is_hearing(other, event.interface, bytes)
        and event.time - window_ms <= other.time)
    }
  }
}
