// Random logs and settings, checked against the slow model and against the rules themselves.
import server/scenarios { CommandResult }
import /src/main { file_of, replayed, run_on }
import /src/model { Line, Row, Rules, our_answers }

type Small = Int where 1 <= it <= 30
type Delay = Int where 0 <= it <= 40

// What's drawn for one run of a test.
data Trial {
  size: u8,
  seed: u32,
  has_ups: Bool,
  capacity: Small,
  refill_ms: Small,
  window_ms: u8,
  delay_ms: Delay,
  own_delays: [Delay?; 4],
}

fn Trial.log(self) -> List<Line> { model.random_log(@size, @seed, @has_ups) }

fn Trial.rules(self) -> Rules {
  Rules {
    capacity: @capacity,
    refill_ms: @refill_ms,
    window_ms: @window_ms,
    delay_ms: @delay_ms,
    own_delays: @own_delays.map(delay => delay.map(ms => Int(ms))),
  }
}

fn services_lines(rules: Rules) -> List<Text> {
  List.filled_by(our_answers.size, at => {
    answer = our_answers[at]
    if rules.own_delays[at] is some(ms) { "{answer} delay {ms}" } else { answer }
  })
}

fn options_of(rules: Rules) -> Text {
  "--capacity {rules.capacity} --refill-ms {rules.refill_ms}"
    + " --window-ms {rules.window_ms} --delay-ms {rules.delay_ms}"
}

fn log_lines(log: [Line]) -> List<Text> {
  log.map(line => "{line.time} {line.interface} {line.kind.name} {line.subject}")
}

// What the tool lists for the log, in the model's terms.
fn listed_rows(log: [Line], rules: Rules) -> List<Row> {
  replayed(services_lines(rules), options_of(rules), log_lines(log)).map(line => parse_row(line))
}

fn parse_row(text: Str) -> Row {
  words = text.split(' ').list()
  heard: Int? = match words {
    [_, _, "sent", _, "asked", _] => none
    [_, _, "canceled", _, "asked", _, "heard", time] => number(time)
    else => panic("not a decision: {text}")
  }

  Row {
    time: number(words[0]),
    interface: words[1],
    answer: words[3],
    asked: number(words[5]),
    heard,
  }
}

fn number(word: Str) -> Int { word.to_int() else panic("not a number: {word}") }

test "both designs match a model" (trial: Trial) with scenarios {
  log = model.random_log(2 * Int(trial.size), trial.seed, trial.has_ups)
  expect listed_rows(log, trial.rules()) == model.modeled(log, trial.rules())
}

// Each of the other decisions leaves an old turn behind, so the turns are renewed many times.
test "a copy with a long delay keeps its turn while many others come and go" with scenarios {
  log = model.random_log(1000, each(1, 2, 3), has_ups: false)
  rules = Rules {
    capacity: 2,
    refill_ms: 3,
    window_ms: 0,
    delay_ms: 1,
    own_delays: [none, 900, 0, 7],
  }

  quiet = log.filter(line => line.subject != "scan=a")
  expect listed_rows(quiet, rules) == model.modeled(quiet, rules)
}

test "summary describes the schedule that replay lists" (trial: Trial) with scenarios {
  rules = trial.rules()
  ours = file_of(services_lines(rules))
  log = file_of(log_lines(trial.log()))
  listing = run_on("replay {options_of(rules)}", ours, log)
  stdout = model.summary_of(listing.stdout.lines().map(parse_row), trial.log(), rules)
  expect run_on("summary {options_of(rules)}", ours, log)
    == CommandResult { stdout, stderr: listing.stderr }
}

test "there's no flood, no echo, no needless silence and no answer unasked" (trial: Trial)
    with scenarios {
  log = trial.log()
  rules = trial.rules()
  rows = listed_rows(log, rules)
  for row in rows {
    expect row.heard == model.last_heard_in_window(log, row.interface, row.answer, row.time, rules)
    expect log.any(line => line.time == row.asked and line.asks_for(row.interface, row.answer))
    expect row.heard is not none
      or row.time >= row.asked + rules.delay_of(row.answer)
      or model.came_up(log, row.interface, row.asked, row.time)

    // No other copy of the answer was waiting at the same time.
    expect rows.count(other => {
      (other.interface, other.answer) == (row.interface, row.answer)
        and other.asked <= row.time <= other.time
    }) == 1

    // No copy goes on waiting once it could be canceled.
    for earlier in row.asked..row.time {
      expect model.last_heard_in_window(log, row.interface, row.answer, earlier, rules) is none
    }
  }

  for on_interface in rows
      .filter(row => row.heard is none)
      .group_by(row => row.interface)
      .values() {
    for at, first in on_interface {
      for before, last in on_interface[at..] {
        expect before + 1 <= rules.capacity + (last.time - first.time) / rules.refill_ms
      }
    }
  }

  // A query waits for its delay, and then for at most one token for each of our answers. An
  // `up` waits only for the tokens.
  for line in log {
    for answer in our_answers.filter(ours => line.asks_for(line.interface, ours)) {
      delay = if line.kind is :up { 0 } else { rules.delay_of(answer) }
      latest = line.time + delay + our_answers.size * rules.refill_ms
      expect rows.any(row => {
        line.time <= row.time <= latest and row.interface == line.interface and row.answer == answer
      })
    }
  }
}

test "an interface's ups change nothing on the others" (trial: Trial) with scenarios {
  log = Trial { ..trial, has_ups: true }.log()
  without = log.filter(line => line.kind is not :up or line.interface != "eth0")
  rules = Rules { ..trial.rules(), own_delays: [none, 90, 0, none] }
  expect listed_rows(log, rules).filter(row => row.interface != "eth0")
    == listed_rows(without, rules).filter(row => row.interface != "eth0")
}
