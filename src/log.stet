// A recorded log of each interface's queries and answers, and of when it came up.
import ./bucket { Millis }
import ./lines { Line }
import ./names
import ./services { AnswerId, Services }

// Interfaces are numbered in the order that the log first names them.
pub type InterfaceId = Size

// A query is kept as our answers to it, so that timing a replay doesn't time looking those up. An
// `up` has all of our answers.
pub type Message = query([AnswerId]) | answer([u8]) | up([AnswerId])

// Our answers that the line calls for.
pub spec fn Message.asked(self) -> [AnswerId] {
  match self {
    :query(ours) | :up(ours) => ours
    :answer(_) => []
  }
}

pub data Event { time: Millis, interface: InterfaceId, message: Message }

// The events borrow from the log's bytes and from the services.
pub type Log { pub readonly interfaces: List<List<u8>>, pub readonly events: List<Event> }
  claim is_in_order(@events) and ups_ask_for_all(@events)
  claim every event in @events { event.interface < @interfaces.size }
  claim every name in @interfaces { names.is_visible(name) }

pub spec fn is_in_order(events: [Event]) -> Bool {
  every later in 0..events.size {
    every earlier in 0..later { events[earlier].time <= events[later].time }
  }
}

// An `up` has every answer that any line asks for.
pub spec fn ups_ask_for_all(events: [Event]) -> Bool {
  every event in events {
    if event.message is :up(all) {
      every other in events {
        every answer in other.message.asked() { all.has(answer) }
      }
    }
  }
}

pub fn Log.parse(input: [u8], offered: Services) -> Log {
  claim if input.has(0) { fails }

  // An `up` has each of our answers once, in the order of the services file.
  claim if succeeds {
    every event in result.events {
      if event.message is :up(all) { all == offered.all }
    }
  }

  var ids = Map<List<u8>, InterfaceId>(), events = List<Event>()
  for line in lines.of(input) {
    invariant every name, id in ids { id < ids.size and names.is_visible(name) }
    invariant every event in events { event.interface < ids.size }
    invariant every event in events {
      (if event.message is :up(all) { all == offered.all })
        and every answer in event.message.asked() { offered.all.has(answer) }
    }

    var words = line.text.words()
    digits = words.next() else fail line.bad(:bad_fields)
    name = words.next() else fail line.bad(:bad_fields)
    next_id = ids.size
    interface = ids.get_or_insert(name, next_id)
    if interface == next_id { names.check(name, line) }

    kind = words.next() else fail line.bad(:bad_fields)
    subject = words.next()
    if kind == "up" {
      if subject is not none { fail line.bad(:bad_up) }
    } else if subject is none or words.next() is not none {
      fail line.bad(:bad_fields)
    }

    time = digits.parse_digits(10) else fail line.bad(:bad_time)
    if events.last() is some(previous) and time < previous.time { fail line.bad(:out_of_order) }
    message: Message = if subject is some(word) {
      parse_message(line, kind, word, offered)
    } else {
      :up(offered.all)
    }

    events.push(Event { time, interface, message })
  }

  Log { interfaces: ids.keys(), events }
}

fn parse_message(line: Line, kind: [u8], subject: [u8], offered: Services) -> Message {
  claim if succeeds {
    result is not :up(_) and every answer in result.asked() { offered.all.has(answer) }
  }

  if kind == "query" {
    if subject.has('=') { fail line.bad(:bad_query) }
    :query(offered.answers_for(subject))
  } else if kind == "answer" {
    if services.service_of(subject) is none { fail line.bad(:bad_answer) }
    :answer(subject)
  } else {
    fail line.bad(:bad_fields)
  }
}
