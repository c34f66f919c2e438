// What a replay gives: every decision that was made, on any interface.
import ./log { InterfaceId }
import ./outbox { Decision }

// A line of the schedule.
pub data Entry { interface: InterfaceId, decision: Decision }

// In order of time, and then of interface.
pub type Schedule = List<Entry>
