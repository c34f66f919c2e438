// Replays a log, and lists what we would have sent or canceled on each interface.
import ./bucket { Millis, Rate }
import ./hash_table { HashTable, SecretKey }
import ./log { Event, InterfaceId, Log }
import ./outbox { Decision, Outbox }
import ./rules { is_listed_in_order, is_no_later, keeps_to, send_times }
import ./services { AnswerId, Services }
import ./sorted_list { SortedList }
import ./suppression { Heard, SuppressionSet }

pub data Settings { rate: Rate, window_ms: Millis }

// In order of time, and then of interface.
pub type Schedule = List<(InterfaceId, Decision)>

pub type Design = hash | sorted

// Only the hash table uses `key`, and no decision depends on it.
pub fn run(
  log: Log,
  offered: Services,
  settings: Settings,
  design: Design,
  key: SecretKey,
) -> Schedule {
  claim if succeeds { is_listed_in_order(result) }

  // Each interface keeps to the rate that the user gave.
  claim if succeeds {
    every interface in 0..log.interfaces.size {
      keeps_to(settings.rate, send_times(result, interface))
    }
  }

  // The schedule can't show which set was used, but `compare` reports its time under that name.
  claim if design is :hash { SortedList.new never called }
  claim if design is :sorted { HashTable.new never called }

  match design {
    :hash => run_with(log, offered, settings, HashTable.new(settings.window_ms, key))
    :sorted => run_with(log, offered, settings, SortedList.new(settings.window_ms))
  }
}

fn run_with(
  log: Log,
  offered: Services,
  settings: Settings,
  take set: any SuppressionSet,
) -> Schedule {
  claim if succeeds { is_listed_in_order(result) }
  claim if succeeds {
    every interface in 0..log.interfaces.size {
      keeps_to(settings.rate, send_times(result, interface))
    }
  }

  var scheduler = Scheduler {
    offered,
    settings,
    outboxes: log.interfaces.map(_ => Outbox.new(settings.rate, offered.answers.size)),
  }

  spec var now = 0
  for done, Event { time, interface, message } in log.events {
    invariant now == if done == 0 { 0 } else { log.events[done - 1].time }
    invariant scheduler.outboxes.size == log.interfaces.size
    invariant scheduler.is_sound() and scheduler.settings == settings and scheduler.has_reached(now)

    // Turns in this same millisecond wait, since a later line of it may still cancel them.
    scheduler.take_turns(through: time - 1, set)
    spec now = time
    match message {
      :query(ours) => for answer in ours {
        invariant scheduler.outboxes.size == log.interfaces.size
        invariant scheduler.is_sound()
          and scheduler.settings == settings
          and scheduler.has_reached(now)

        scheduler.queue(interface, answer, time)
      }
      :answer(answer) => set.add(Heard { interface, answer, time })
    }
  }

  scheduler.take_turns(through: Int.max_value(), set)
  take scheduler.schedule
}

data Turn { time: Millis, interface: InterfaceId }

fn is_before(a: Turn, b: Turn) -> Bool { (a.time, a.interface) < (b.time, b.interface) }

type Scheduler {
  offered: read Services,
  settings: Settings,
  outboxes: List<Outbox>,
  turns: Heap<Turn> = Heap(),
  schedule: Schedule = [],
}

// What holds between calls. It can't be a claim on the type, since a failure leaves it broken.
spec fn Scheduler.is_sound(self) -> Bool {
  has_each_turn(@turns.items(), @outboxes)
    and is_heap(@turns.items(), is_before)
    and is_listed_in_order(@schedule)
    and (every entry in @schedule { entry.0 < @outboxes.size })
    and (every entry in @schedule {
      every turn in @turns.items() { is_no_later(entry, turn.time, turn.interface) }
    })
    and every interface, outbox in @outboxes {
      outbox.bucket.rate == @settings.rate
        and outbox.bucket.spent == send_times(@schedule, interface)
    }
}

// There's one turn for each outbox that isn't empty, at the time that it's due.
spec fn has_each_turn(turns: [Turn], outboxes: [Outbox]) -> Bool {
  (every turn in turns {
    turn.interface < outboxes.size
      and not outboxes[turn.interface].waiting().is_empty()
      and turn.time == outboxes[turn.interface].due_at()
  })
    and turns.all_distinct(turn => turn.interface)
    and every interface, outbox in outboxes {
      outbox.waiting().is_empty() or any turn in turns { turn.interface == interface }
    }
}

// The turns before `now` have been taken, and no others.
spec fn Scheduler.has_reached(self, now: Int) -> Bool {
  (every entry in @schedule { entry.1.time < now })
    and every turn in @turns.items() { turn.time >= now }
}

fn Scheduler.queue(edit self, interface: InterfaceId, answer: AnswerId, now: Millis) {
  proved require @is_sound() and @has_reached(now)
  claim @outboxes.size == old @outboxes.size and @settings == old @settings
  claim if succeeds { @is_sound() and @has_reached(now) }

  edit outbox = @outboxes[interface]
  was_empty = outbox.is_empty()
  outbox.add(answer, now)
  if was_empty {
    @turns.push(Turn { time: outbox.next_turn(), interface }, is_before)
  }
}

fn Scheduler.take_turns(edit self, through: Int, set: any SuppressionSet) {
  proved require @is_sound()
  proved require every entry in @schedule { entry.1.time <= through }
  claim @outboxes.size == old @outboxes.size and @settings == old @settings
  claim if succeeds { @is_sound() and @has_reached(through + 1) }

  while @turns.peek() is some(turn) and turn.time <= through {
    invariant @outboxes.size == old @outboxes.size and @settings == old @settings
    invariant @is_sound()
    invariant every entry in @schedule { entry.1.time <= through }

    @take_turn(turn.interface, set)
  }

  proof heap_root_is_minimum(@turns.items(), is_before)
}

fn Scheduler.take_turn(edit self, interface: InterfaceId, set: any SuppressionSet) {
  proved require @is_sound()
  proved require @turns.size > 0 and @turns.items()[0].interface == interface
  claim @outboxes.size == old @outboxes.size and @settings == old @settings
  claim if succeeds { @is_sound() }
  claim if succeeds {
    @schedule.size > 0
      and @schedule[..@schedule.size - 1] == old @schedule
      and @schedule[@schedule.size - 1].1.time == (old @turns).items()[0].time
  }

  proof heap_root_is_minimum(@turns.items(), is_before)
  edit outbox = @outboxes[interface]
  last_heard = set.last_heard(interface, @offered.answers[outbox.next_answer()])
  @schedule.push((interface, outbox.take_turn(last_heard, @settings.window_ms)))
  if outbox.is_empty() {
    @turns.pop(is_before)
  } else {
    @turns.replace_first(Turn { time: outbox.next_turn(), interface }, is_before)
  }
}
