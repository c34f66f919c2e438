// Sums up a schedule for each interface, to show what a delay saves and costs.
part summary_proofs

import ./bucket { Millis }
import ./log { Event, InterfaceId, Log }
import ./rules { is_hearing, is_listed_in_order }
import ./schedule { Entry }
import ./services { AnswerId, Services }

// `repeated` counts the sends after which another host gave the same answer within the window.
pub data Tally { sent: Int = 0, canceled: Int = 0, repeated: Int = 0, longest_wait: Int = 0 }

// When each of our answers is first heard on each interface, from some event of the log on.
type Hearings = Map<(InterfaceId, AnswerId), Millis>

// Returns a tally for each of the log's interfaces.
pub fn tallies(schedule: [Entry], log: Log, offered: Services, window_ms: Millis) -> List<Tally> {
  proved require is_listed_in_order(schedule)
  claim result.size == log.interfaces.size
  claim every interface, tally in result {
    tally.describes(interface, schedule, log.events, offered.answers, window_ms)
  }

  var all = List.filled(log.interfaces.size, Tally {})

  // Going backward through the schedule and the log together finds each send's next hearing.
  var hearings: Hearings = Map(), from = log.events.size
  for done, Entry { interface, decision } in reverse schedule {
    invariant all.size == log.interfaces.size and 0 <= from <= log.events.size
    invariant has_first_hearings(hearings, log.events, from, offered.answers)
    invariant every at in from..log.events.size {
      every earlier in 0..done { schedule[earlier].decision.time < log.events[at].time }
    }

    invariant every each, tally in all {
      tally.describes(each, schedule[done..], log.events, offered.answers, window_ms)
    }

    while from > 0 and log.events[from - 1].time > decision.time {
      invariant 0 <= from <= log.events.size
      invariant has_first_hearings(hearings, log.events, from, offered.answers)
      invariant every at in from..log.events.size { decision.time < log.events[at].time }

      from -= 1
      note_hearing(edit hearings, log.events[from], offered)
    }

    prove is_repeated(Entry { interface, decision }, log.events, offered.answers, window_ms)
      == (hearings.get((interface, decision.answer)) is some(first)
        and first - decision.time <= window_ms)

    proof one_more_entry(schedule, done, log.events, offered.answers, window_ms)
    edit tally = all[interface]
    match decision.outcome {
      :canceled(_) => tally.canceled += 1
      :sent => {
        tally.sent += 1
        tally.longest_wait = max(tally.longest_wait, decision.time - decision.asked_at)
        if hearings.get((interface, decision.answer)) is some(heard_at)
            and heard_at - decision.time <= window_ms {
          tally.repeated += 1
        }
      }
    }
  }

  all
}

fn note_hearing(edit hearings: Hearings, event: Event, offered: Services) {
  if event.message is :answer(heard) and offered.id_of(heard) is some(answer) {
    hearings[(event.interface, answer)] = event.time
  }
}
