// The words in which `replay.run` claims the rules of a schedule. None of this is compiled.
import ./bucket { Millis, Rate }
import ./log { Event, InterfaceId }
import ./outbox { Decision }

// A line of a schedule.
pub type Entry = (InterfaceId, Decision)

// By time, and then by interface.
pub spec fn is_listed_in_order(schedule: [Entry]) -> Bool {
  every later in 0..schedule.size {
    every earlier in 0..later {
      is_no_later(schedule[earlier], schedule[later].1.time, schedule[later].0)
    }
  }
}

pub spec fn is_no_later(entry: Entry, time: Int, interface: Int) -> Bool {
  entry.1.time < time or (entry.1.time == time and entry.0 <= interface)
}

pub spec fn decisions_on(schedule: [Entry], interface: Int) -> [Decision] {
  schedule.filter(entry => entry.0 == interface).map(entry => entry.1)
}

pub spec fn send_times(schedule: [Entry], interface: Int) -> [Millis] {
  schedule
    .filter(entry => entry.0 == interface and entry.1.outcome is :sent)
    .map(entry => entry.1.time)
}

// Any run of sends is at most one bucketful, plus one for each refill time that it spans.
pub spec fn keeps_to(rate: Rate, times: [Millis]) -> Bool {
  every first in 0..times.size {
    every last in first..times.size {
      (last - first + 1 - rate.capacity) * rate.refill_ms <= times[last] - times[first]
    }
  }
}

// Another host gave this very answer on this interface.
pub spec fn is_hearing(event: Event, interface: Int, answer: [u8]) -> Bool {
  event.interface == interface and event.message is :answer(heard) and heard == answer
}

// The time of the latest such event that's no later than `now`.
pub spec fn last_heard(events: [Event], interface: Int, answer: [u8], now: Int) -> Millis? {
  claim if result is some(time) {
    time <= now
      and any event in events { is_hearing(event, interface, answer) and event.time == time }
  }

  claim every event in events {
    if is_hearing(event, interface, answer) and event.time <= now {
      result is some(time) and event.time <= time
    }
  }

  event = events.last() else return none
  earlier = last_heard(events[..events.size - 1], interface, answer, now)
  if is_hearing(event, interface, answer) and event.time <= now {
    max(event.time, earlier else 0)
  } else {
    earlier
  }
}
