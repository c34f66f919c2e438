// A recorded log of each interface's queries and answers, and of when it came up.
import ./bucket { Millis }
import ./damage
import ./lines { Line }
import ./services { AnswerId, Services }

// Interfaces are numbered in the order that the log first names them.
pub type InterfaceId = Size

// A query is kept as our answers to it, so that timing a replay doesn't time looking those up. An
// `up` has all of our answers.
pub type Message = query([AnswerId]) | answer([u8]) | up([AnswerId])

// Our answers that the line calls for.
pub spec fn Message.asked(self) -> [AnswerId] {
  match self {
    :query(ours) | :up(ours) => ours
    :answer(_) => []
  }
}

pub data Event { time: Millis, interface: InterfaceId, message: Message }

// The events borrow from the log's bytes and from the services.
pub type Log { pub readonly interfaces: List<List<u8>>, pub readonly events: List<Event> }
  claim is_in_order(@events) and ups_ask_for_all(@events)
  claim every event in @events { event.interface < @interfaces.size }
  claim every name in @interfaces { damage.is_visible(name) }

pub spec fn is_in_order(events: [Event]) -> Bool {
  every later in 0..events.size {
    every earlier in 0..later { events[earlier].time <= events[later].time }
  }
}

// An `up` has every answer that any line asks for.
pub spec fn ups_ask_for_all(events: [Event]) -> Bool {
  every event in events {
    if event.message is :up(all) {
      every other in events {
        every answer in other.message.asked() { all.has(answer) }
      }
    }
  }
}

// A line with several mistakes is refused for the first of these that it has:
// 1. a zero byte
// 2. a character that doesn't show in the interface's name
// 3. too few words or too many
// 4. a time that isn't a number, or is earlier than the one before it
// 5. an unknown kind, or a subject that doesn't suit its kind
pub fn Log.parse(input: [u8], offered: Services) -> Log {
  claim if input.has(0) { fails }

  // An `up` has each of our answers once, in the order of the services file.
  claim if succeeds {
    every event in result.events {
      if event.message is :up(all) { all == offered.all }
    }
  }

  var ids = Map<List<u8>, InterfaceId>(), events = List<Event>()
  for line in lines.of(input) {
    invariant every name, id in ids { id < ids.size and damage.is_visible(name) }
    invariant every event in events { event.interface < ids.size }
    invariant every event in events {
      (if event.message is :up(all) { all == offered.all })
        and every answer in event.message.asked() { offered.all.has(answer) }
    }

    var words = line.text.words()
    digits = words.next() else fail line.bad(:bad_fields)
    name = words.next() else fail line.bad(:bad_fields)
    interface = number_interface(edit ids, name, line)
    form = read_form(edit words, line)
    time = digits.parse_digits(10) else fail line.bad(:bad_time)
    if events.last() is some(previous) and time < previous.time { fail line.bad(:out_of_order) }
    events.push(Event { time, interface, message: form.message(line, offered) })
  }

  Log { interfaces: ids.keys(), events }
}

// Returns the interface's number, which is the next one if its name is new. Only a new name has to
// be checked, since the others passed on their first line, and a log may repeat one millions of
// times.
fn number_interface(edit ids: Map<List<u8>, InterfaceId>, name: [u8], line: Line) -> InterfaceId {
  next_id = ids.size
  interface = ids.get_or_insert(name, next_id)
  is_new = interface == next_id
  if is_new and damage.in_name(name) is some(problem) { fail line.bad(problem) }
  interface
}

// The words after a line's interface, once they've been counted. A kind that's `unknown` isn't
// refused yet, since a bad time is reported ahead of it.
type Form = query(service: [u8]) | answer([u8]) | up | unknown

// Nothing follows an `up`, and one word follows any other kind.
fn read_form(edit words: ByteWordParts, line: Line) -> Form {
  kind = words.next() else fail line.bad(:bad_fields)
  if kind == "up" {
    if words.next() is not none { fail line.bad(:bad_up) }
    return :up
  }

  subject = words.next() else fail line.bad(:bad_fields)
  if words.next() is not none { fail line.bad(:bad_fields) }
  if kind == "query" {
    :query(subject)
  } else if kind == "answer" {
    :answer(subject)
  } else {
    :unknown
  }
}

fn Form.message(self, line: Line, offered: Services) -> Message {
  match self {
    :query(service) => {
      if service.has('=') { fail line.bad(:bad_query) }
      :query(offered.answers_for(service))
    }
    :answer(heard) => {
      if services.service_of(heard) is none { fail line.bad(:bad_answer) }
      :answer(heard)
    }
    :up => :up(offered.all)
    :unknown => fail line.bad(:bad_fields)
  }
}
