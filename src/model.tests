// A slow model of the replay, and logs to try it on. It calls none of the program's code.
import random

pub type Kind = query | answer | up

// An `up` has an empty subject.
pub data Line { time: Int, interface: Text, kind: Kind, subject: Text }

// `own_delays` has one for each of `our_answers`.
pub data Rules {
  capacity: Int,
  refill_ms: Int,
  window_ms: Int,
  delay_ms: Int,
  own_delays: List<Int?>,
}

// `heard` is none for an answer that was sent.
pub data Row { time: Int, interface: Text, answer: Text, asked: Int, heard: Int? }

pub const our_answers: List<Text> = ["print=a", "scan=a", "print=ab", "print=b"]

// The log has ties, silences, and enough other answers to make both sets sweep out old ones.
pub fn random_log(size: Int, seed: u32, has_ups: Bool) -> List<Line> {
  var rng = random.new(seed), time = 0, log = List<Line>()
  for _ in 0..size {
    time += if rng.below(50) == 0 { rng.below(60) } else { rng.below(2) }
    interface = ["eth0", "eth1", "wlan0"][rng.below(3)]
    if has_ups and rng.below(15) == 0 {
      log.push(Line { time, interface, kind: :up, subject: "" })
      continue
    }

    is_query = rng.below(3) == 0
    subject: Text = if is_query {
      ["print", "scan", "fax"][rng.below(3)]
    } else if rng.below(3) == 0 {
      our_answers[rng.below(our_answers.size)]
    } else {
      "print={rng.below(40)}"
    }

    log.push(Line { time, interface, kind: if is_query { :query } else { :answer }, subject })
  }

  log
}

pub fn Line.asks_for(self, interface: Str, answer: Str) -> Bool {
  @interface == interface
    and (@kind is :up or (@kind is :query and answer.starts_with("{@subject}=")))
}

// Whether the interface came up at some time from `first` to `last`.
pub fn came_up(log: [Line], interface: Str, first: Int, last: Int) -> Bool {
  log.any(line => line.kind is :up and line.interface == interface and first <= line.time <= last)
}

pub fn Rules.delay_of(self, answer: Str) -> Int {
  at = our_answers.find_where(ours => ours == answer) else panic("not ours: {answer}")
  @own_delays[at] else @delay_ms
}

pub fn last_heard_in_window(
  log: [Line],
  interface: Str,
  answer: Str,
  now: Int,
  rules: Rules,
) -> Int? {
  log.last_where(line => {
    now - rules.window_ms <= line.time <= now
      and line.kind is :answer
      and line.interface == interface
      and line.subject == answer
  })?.time
}

// `level` is in parts of a token, one of which drips in each millisecond.
data Link { name: Text, level: Int, waiting: List<(Text, Int)> }

// Steps through every millisecond.
pub fn modeled(log: [Line], rules: Rules) -> List<Row> {
  full = rules.capacity * rules.refill_ms
  var links = List<Link>(), rows = List<Row>(), now = 0, next = 0
  while next < log.size or links.any(link => not link.waiting.is_empty()) {
    while log.get(next) is some(line) and line.time == now {
      next += 1
      if not links.any(link => link.name == line.interface) {
        links.push(Link { name: line.interface, level: full, waiting: [] })
      }

      for edit link in links {
        for answer in our_answers {
          if line.asks_for(link.name, answer) and link.waiting.all(each => each.0 != answer) {
            link.waiting.push((answer, now))
          }
        }
      }
    }

    for edit link in links {
      for (answer, asked) in replace(edit link.waiting, []) {
        heard = last_heard_in_window(log, link.name, answer, now, rules)
        is_ready = now >= asked + rules.delay_of(answer) or came_up(log, link.name, asked, now)
        if heard is none and (not is_ready or link.level < rules.refill_ms) {
          link.waiting.push((answer, asked))
        } else {
          if heard is none { link.level -= rules.refill_ms }
          rows.push(Row { time: now, interface: link.name, answer, asked, heard })
        }
      }

      link.level = min(link.level + 1, full)
    }

    now += 1
  }

  rows
}

// What `summary` prints for a replay that listed these rows.
pub fn summary_of(rows: [Row], log: [Line], rules: Rules) -> Text {
  var names = List<Text>(), text = ""
  for line in log { names.push_unique(line.interface) }
  for name in names {
    sends = rows.filter(row => row.interface == name and row.heard is none)
    canceled = rows.count(row => row.interface == name and row.heard is not none)
    repeated = sends.count(row => {
      last_heard_in_window(log, name, row.answer, row.time + rules.window_ms, rules) is some(time)
        and time > row.time
    })

    longest = sends.map(row => row.time - row.asked).max() else 0
    text.add("{name} sent {sends.size} canceled {canceled}")
    text.add(" repeated {repeated} longest-wait {longest}\n")
  }

  text
}
