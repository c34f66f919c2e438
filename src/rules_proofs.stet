// How a whole schedule relates to the decisions on each of its interfaces.
part of rules

// Each interface's decisions can be listed together in only one order.
pub proof fn one_way_to_merge(a: [Entry], b: [Entry], interface_count: Int) {
  require is_listed_in_order(a), every entry in a { entry.interface < interface_count }
  require is_listed_in_order(b), every entry in b { entry.interface < interface_count }
  require every interface in 0..interface_count {
    decisions_on(a, interface) == decisions_on(b, interface)
  }

  decreases a.size
  claim a == b

  if a.last() is some(last) {
    ends_with(a, last.interface)
    is_listed(b, last.interface, last.decision)
  }

  if b.last() is some(last) {
    ends_with(b, last.interface)
    is_listed(a, last.interface, last.decision)
  }

  if a.size > 0 and b.size > 0 {
    prove a[a.size - 1].interface == b[b.size - 1].interface

    // Both end in the same entry, so they still agree without it.
    prove every interface in 0..interface_count {
      decisions_on(a[..a.size - 1], interface) == decisions_on(b[..b.size - 1], interface)
    } by {
      ends_with(a, interface)
      ends_with(b, interface)
    }

    one_way_to_merge(a[..a.size - 1], b[..b.size - 1], interface_count)
  }
}

proof fn ends_with(schedule: [Entry], interface: Int) {
  require schedule.size > 0

  spec last = schedule[schedule.size - 1]
  spec earlier = decisions_on(schedule[..schedule.size - 1], interface)
  claim decisions_on(schedule, interface)
    == if last.interface == interface { earlier + [last.decision] } else { earlier }
}

pub proof fn is_listed(schedule: [Entry], interface: Int, decision: Decision) {
  claim decisions_on(schedule, interface).has(decision)
    == any entry in schedule { entry.interface == interface and entry.decision == decision }
}

pub spec fn times_sent(decisions: [Decision]) -> [Millis] {
  decisions.filter(decision => decision.outcome is :sent).map(decision => decision.time)
}

pub proof fn sends_are_listed(schedule: [Entry], interface: Int) {
  claim send_times(schedule, interface) == times_sent(decisions_on(schedule, interface))

  if schedule.size > 0 { sends_are_listed(schedule[..schedule.size - 1], interface) }
}
