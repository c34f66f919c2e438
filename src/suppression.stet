// The suppression window, and what a set of recently heard answers has to do.
import ./bucket { Millis }
import ./log { InterfaceId }

// An answer that another host sent. It borrows from the log.
pub data Heard { interface: InterfaceId, answer: [u8], time: Millis }

pub fn Heard.is_of(self, interface: InterfaceId, answer: [u8]) -> Bool {
  @interface == interface and @answer == answer
}

// Whether something that was heard at `heard_at` is still within the window at `now`.
pub fn is_recent(heard_at: Millis, now: Millis, window_ms: Millis) -> Bool {
  now - heard_at <= window_ms
}

pub trait SuppressionSet {
  // Times must not go backward from one call to the next.
  add(edit self, take heard: Heard)

  // Returns when the answer was last heard on the interface. An answer that has left the window
  // may or may not have been forgotten, so the caller still has to check the time.
  last_heard(self, interface: InterfaceId, answer: [u8]) -> Millis?
}
