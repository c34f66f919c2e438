// Replays a log, and lists what we would have sent or canceled on each interface.
import ./bucket { Millis, Rate }
import ./hash_table { HashTable, SecretKey }
import ./log { Event, InterfaceId, Log }
import ./outbox { Decision, Outbox }
import ./services { AnswerId, Services }
import ./sorted_list { SortedList }
import ./suppression { Heard, SuppressionSet }

pub data Settings { rate: Rate, window_ms: Millis }

// In order of time, and then of interface.
pub type Schedule = List<(InterfaceId, Decision)>

pub type Design = hash | sorted

// Only the hash table uses `key`, and no decision depends on it.
pub fn run(
  log: Log,
  offered: Services,
  settings: Settings,
  design: Design,
  key: SecretKey,
) -> Schedule {
  // The schedule can't show which set was used, but `compare` reports its time under that name.
  claim if design is :hash { SortedList.new never called }
  claim if design is :sorted { HashTable.new never called }

  match design {
    :hash => run_with(log, offered, settings, HashTable.new(settings.window_ms, key))
    :sorted => run_with(log, offered, settings, SortedList.new(settings.window_ms))
  }
}

fn run_with(
  log: Log,
  offered: Services,
  settings: Settings,
  take set: any SuppressionSet,
) -> Schedule {
  var scheduler = Scheduler {
    offered,
    window_ms: settings.window_ms,
    outboxes: log.interfaces.map(_ => Outbox.new(settings.rate, offered.answers.size)),
  }

  for Event { time, interface, message } in log.events {
    // Turns in this same millisecond wait, since a later line of it may still cancel them.
    scheduler.take_turns(through: time - 1, set)
    match message {
      :query(ours) => for answer in ours { scheduler.queue(interface, answer, time) }
      :answer(answer) => set.add(Heard { interface, answer, time })
    }
  }

  scheduler.take_turns(through: Int.max_value(), set)
  take scheduler.schedule
}

data Turn { time: Millis, interface: InterfaceId }

fn is_before(a: Turn, b: Turn) -> Bool { (a.time, a.interface) < (b.time, b.interface) }

// `turns` has one entry for each outbox that isn't empty.
type Scheduler {
  offered: read Services,
  window_ms: Millis,
  outboxes: List<Outbox>,
  turns: Heap<Turn> = Heap(),
  schedule: Schedule = [],
}

fn Scheduler.queue(edit self, interface: InterfaceId, answer: AnswerId, now: Millis) {
  edit outbox = @outboxes[interface]
  was_empty = outbox.is_empty()
  outbox.add(answer, now)
  if was_empty {
    @turns.push(Turn { time: outbox.next_turn(), interface }, is_before)
  }
}

fn Scheduler.take_turns(edit self, through: Int, set: any SuppressionSet) {
  while @turns.peek() is some(turn) and turn.time <= through {
    interface = turn.interface
    edit outbox = @outboxes[interface]
    last_heard = set.last_heard(interface, @offered.answers[outbox.next_answer()])
    @schedule.push((interface, outbox.take_turn(last_heard, @window_ms)))
    if outbox.is_empty() {
      @turns.pop(is_before)
    } else {
      @turns.replace_first(Turn { time: outbox.next_turn(), interface }, is_before)
    }
  }
}
