// The services that we offer, and our answers for each.
import ./bucket { Millis }
import ./damage
import ./lines { Line }

pub type AnswerId = index of Services.answers

// `delays` has each answer's own delay, if it has one. `all` has every id, in the file's order.
pub type Services {
  pub readonly answers: List<List<u8>>,
  pub readonly delays: List<Millis?>,
  pub readonly all: List<AnswerId>,
  by_service: Map<List<u8>, List<AnswerId>>,
  ids: Map<List<u8>, AnswerId>,
}
  claim @delays.size == @answers.size
  claim @all.size == @answers.size and every index, id in @all { Int(id) == index }
  claim is_index(@by_service, @answers)
  claim has_each_id(@ids, @answers)
  claim every answer in @answers { damage.is_visible(answer) }

spec fn has_each_id(ids: Map<List<u8>, AnswerId>, answers: [List<u8>]) -> Bool {
  (every answer, id in ids { Int(id) < answers.size and answers[Int(id)] == answer })
    and every index, answer in answers { ids.get(answer) is some(id) and Int(id) == index }
}

// Each answer is listed under its service, and nothing else is.
spec fn is_index(by_service: Map<List<u8>, List<AnswerId>>, answers: [List<u8>]) -> Bool {
  (every service, ids in by_service {
    every id in ids {
      Int(id) < answers.size and service_of(answers[Int(id)]) == service
    }
  })
    and every index, answer in answers {
      service_of(answer) is some(service)
        and by_service.get(service) is some(ids)
        and any id in ids { Int(id) == index }
    }
}

// Returns the service that an answer is for, or none if it isn't of the form SERVICE=DETAILS.
pub fn service_of(answer: [u8]) -> [u8]? {
  spec end = answer.find_where(byte => byte == '=') else 0
  claim if 0 < end < answer.size - 1 { result == answer[..end] } else { result is none }

  (service, details) = answer.cut('=')
  if service.is_empty() or (try details).is_empty() { none } else { service }
}

// Reads a services file, which has one answer on each line.
pub fn Services.parse(input: [u8]) -> Services {
  claim if input.has(0) { fails }

  var services = Services { answers: [], delays: [], all: [], by_service: Map(), ids: Map() }
  for line in lines.of(input) {
    invariant is_index(services.by_service, services.answers)
    invariant has_each_id(services.ids, services.answers)

    (answer, delay_ms) = parse_line(line)
    service = service_of(answer) else fail line.bad(:bad_answer)
    if services.ids.get(answer) is some(listed) {
      if services.delays[Int(listed)] != delay_ms { fail line.bad(:other_delay) }
    } else {
      services.answers.push(answer)
      services.delays.push(delay_ms)
      id = AnswerId.at(services.answers, services.answers.size - 1)
      services.all.push(id)
      services.by_service.get_or_insert(service, []).push(id)
      services.ids[answer] = id
    }
  }

  services
}

// Returns the line's first word, and the delay that follows it, if any does.
fn parse_line(line: Line) -> ([u8], Millis?) {
  var words = line.text.words()
  answer = words.next() else panic("a blank line wasn't skipped")
  if damage.in_services_line(line.text, answer) is some(problem) { fail line.bad(problem) }

  keyword = words.next() else return (answer, none)
  if keyword != "delay" { fail line.bad(:bad_answer) }
  digits = words.next() else fail line.bad(:bad_delay)
  delay_ms = digits.parse_digits(10) else fail line.bad(:bad_delay)
  if words.next() is not none { fail line.bad(:bad_delay) }
  (answer, delay_ms)
}

// Returns our answers to a query, in the file's order. It's empty for a service that we don't
// offer.
pub fn Services.answers_for(self, service: [u8]) -> [AnswerId] {
  from self
  claim every id in result {
    Int(id) < @answers.size and service_of(@answers[id]) == service
  }

  claim every id in result { @all.has(id) }
  claim every index, answer in @answers {
    if service_of(answer) == service {
      any id in result { Int(id) == index }
    }
  }

  prove every id in @by_service.get(service) else [] { @all[Int(id)] == id }
  @by_service.get(service) else []
}

// Returns which of our answers is identical to this one, if any is.
pub fn Services.id_of(self, answer: [u8]) -> AnswerId? {
  claim if result is some(id) { Int(id) < @answers.size }
  claim every index, ours in @answers {
    (ours == answer) == (result is some(id) and Int(id) == index)
  }

  @ids.get(answer)
}
