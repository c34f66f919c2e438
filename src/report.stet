// Writes a schedule as text, a line for each decision or a summary for each interface.
import ./log { Log }
import ./schedule { Entry, Schedule }
import ./services { Services }
import ./summary { Tally }

// Passes each line to `write`, with its newline.
pub fn each_line<E>(schedule: Schedule, log: Log, offered: Services, write: fn([u8]) fails E) {
  var line = List<u8>()
  for Entry { interface, decision } in schedule {
    line.clear()
    line.extend_number(decision.time, 10)
    line.push(' ')
    line.extend(log.interfaces[interface])
    line.extend(match decision.outcome {
      :sent => " sent "
      :canceled(_) => " canceled "
    })

    line.extend(offered.answers[decision.answer])
    line.extend(" asked ")
    line.extend_number(decision.asked_at, 10)
    if decision.outcome is :canceled(heard_at) {
      line.extend(" heard ")
      line.extend_number(heard_at, 10)
    }

    line.push('\n')
    write(line)
  }
}

// Passes each interface's line to `write`, with its newline.
pub fn each_tally<E>(tallies: [Tally], log: Log, write: fn([u8]) fails E) {
  for interface, Tally { sent, canceled, repeated, longest_wait } in tallies {
    write(concat([
      log.interfaces[interface],
      " sent {sent} canceled {canceled} repeated {repeated} longest-wait {longest_wait}\n",
    ]))
  }
}

pub fn totals(schedule: Schedule) -> Text {
  sent = schedule.count(entry => entry.decision.outcome is :sent)
  "{sent} sent, {schedule.size - sent} canceled"
}
