// The suppression window, and what a set of recently heard answers has to do.
import ./bucket { Millis }
import ./log { Event, InterfaceId }
import ./rules

// An answer that another host sent. It borrows from the log.
pub data Heard { interface: InterfaceId, answer: [u8], time: Millis }

pub fn Heard.is_of(self, interface: InterfaceId, answer: [u8]) -> Bool {
  @interface == interface and @answer == answer
}

// Whether something that was heard at `heard_at` is still within the window at `now`.
pub fn is_recent(heard_at: Millis, now: Millis, window_ms: Millis) -> Bool {
  now - heard_at <= window_ms
}

// Holds the last hearing of each answer on each interface, for at least the window. Each design is
// proved to keep these claims, and they're all that the replay relies on.
pub trait SuppressionSet {
  spec window(self) -> Int
  spec holds(self, heard: Heard) -> Bool

  // Times must not go backward from one call to the next.
  add(edit self, take heard: Heard)
    claim @window() == (old self).window()
    claim @holds(heard)
    // It replaces the answer's earlier hearing, and makes none up.
    claim every other: Heard {
      if @holds(other) and other != heard {
        (old self).holds(other) and not other.is_of(heard.interface, heard.answer)
      }
    }
    // It forgets no other answer that's still within the window.
    claim every other: Heard {
      if (old self).holds(other) and heard.time - other.time <= @window() {
        @holds(other) or other.is_of(heard.interface, heard.answer)
      }
    }

  // Returns when the answer was last heard on the interface. An answer that has left the window
  // may or may not have been forgotten, so the caller still has to check the time.
  last_heard(self, interface: InterfaceId, answer: [u8]) -> Millis?
    claim if result is some(time) { @holds(Heard { interface, answer, time }) }
    claim every heard: Heard {
      if @holds(heard) and heard.is_of(interface, answer) { result == heard.time }
    }
}

// At `now`, the set holds only last hearings, and has all of those that are within the window.
pub spec fn is_up_to_date(set: any SuppressionSet, events: [Event], now: Int) -> Bool {
  every heard: Heard {
    spec is_last = rules.last_heard(events, heard.interface, heard.answer, now) == heard.time
    if set.holds(heard) { is_last } else { not is_last or now - heard.time > set.window() }
  }
}

// A set that has taken in some events stays right about them as time passes.
pub proof fn stays_up_to_date(set: any SuppressionSet, events: [Event], from: Int, now: Int) {
  require from <= now, every event in events { event.time <= from }
  require is_up_to_date(set, events, from)
  claim is_up_to_date(set, events, now)
}
