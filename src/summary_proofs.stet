// What a tally means, in the words of `tallies`' claim. None of this is compiled.
part of summary

// The tally is right for the interface's entries.
spec fn Tally.describes(
  self,
  interface: Int,
  schedule: [Entry],
  events: [Event],
  answers: [List<u8>],
  window_ms: Int,
) -> Bool {
  @sent == schedule.count(entry => is_send_on(entry, interface))
    and @canceled == schedule.count(
      entry => entry.interface == interface and entry.decision.outcome is :canceled(_)
    )
    and @repeated == count_repeated(schedule, interface, events, answers, window_ms)
    and is_longest_wait(@longest_wait, schedule, interface)
}

spec fn is_send_on(entry: Entry, interface: Int) -> Bool {
  entry.interface == interface and entry.decision.outcome is :sent
}

spec fn count_repeated(
  schedule: [Entry],
  interface: Int,
  events: [Event],
  answers: [List<u8>],
  window_ms: Int,
) -> Int {
  schedule.count(
    entry => is_send_on(entry, interface) and is_repeated(entry, events, answers, window_ms)
  )
}

// The identical answer was heard on the entry's interface after it, and at most one window later.
spec fn is_repeated(entry: Entry, events: [Event], answers: [List<u8>], window_ms: Int) -> Bool {
  Entry { interface, decision } = entry
  answers.get(Int(decision.answer)) is some(answer) and any event in events {
    is_hearing(event, interface, answer) and decision.time < event.time <= decision.time + window_ms
  }
}

spec fn is_longest_wait(wait: Int, schedule: [Entry], interface: Int) -> Bool {
  wait >= 0
    and (every entry in schedule {
      if is_send_on(entry, interface) { entry.decision.time - entry.decision.asked_at <= wait }
    })
    and (wait == 0 or any entry in schedule {
      is_send_on(entry, interface) and entry.decision.time - entry.decision.asked_at == wait
    })
}

// It has the first hearing of each answer from event `from` on, and nothing else.
spec fn has_first_hearings(
  hearings: Hearings,
  events: [Event],
  from: Int,
  answers: [List<u8>],
) -> Bool {
  every interface: InterfaceId {
    every answer: AnswerId {
      if answers.get(Int(answer)) is some(bytes) {
        (every at, event in events {
          if at >= from and is_hearing(event, interface, bytes) {
            hearings.get((interface, answer)) is some(first) and first <= event.time
          }
        })
          and if hearings.get((interface, answer)) is some(first) {
            any at, event in events {
              at >= from and is_hearing(event, interface, bytes) and event.time == first
            }
          }
      } else {
        not hearings.has((interface, answer))
      }
    }
  }
}

proof fn one_more_entry(
  schedule: [Entry],
  at: Int,
  events: [Event],
  answers: [List<u8>],
  window_ms: Int,
) {
  require 0 <= at < schedule.size
  claim every interface: InterfaceId {
    count_repeated(schedule[at..], interface, events, answers, window_ms)
      == count_repeated(schedule[at + 1..], interface, events, answers, window_ms) + Int(
        is_send_on(schedule[at], interface)
          and is_repeated(schedule[at], events, answers, window_ms)
      )
  }
}
