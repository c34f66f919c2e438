// Takes the turns of all the interfaces in order of time, and adds each decision to the schedule.
part of replay

data Turn { time: Millis, interface: InterfaceId }

fn is_before(a: Turn, b: Turn) -> Bool { (a.time, a.interface) < (b.time, b.interface) }

// Only claims read `log`.
type Scheduler {
  log: read Log,
  offered: read Services,
  settings: Settings,
  outboxes: List<Outbox>,
  turns: Heap<Turn> = Heap(),
  schedule: Schedule = [],
}

// What holds between calls. It can't be a claim on the type, since a failure leaves it broken.
spec fn Scheduler.is_sound(self) -> Bool {
  has_each_turn(@turns.items(), @outboxes)
    and is_heap(@turns.items(), is_before)
    and is_listed_in_order(@schedule)
    and (every entry in @schedule { entry.0 < @outboxes.size })
    and (every entry in @schedule {
      every turn in @turns.items() { is_no_later(entry, turn.time, turn.interface) }
    })
    and @keeps_buckets()
}

// Each bucket has the user's rate, and has paid for each of its interface's sends.
spec fn Scheduler.keeps_buckets(self) -> Bool {
  every interface, outbox in @outboxes {
    outbox.bucket.rate == @settings.rate and outbox.bucket.spent == send_times(@schedule, interface)
  }
}

// There's one turn for each outbox that isn't empty, at the time that it's due.
spec fn has_each_turn(turns: [Turn], outboxes: [Outbox]) -> Bool {
  (every turn in turns {
    turn.interface < outboxes.size
      and not outboxes[turn.interface].waiting().is_empty()
      and turn.time == outboxes[turn.interface].due_at()
  })
    and turns.all_distinct(turn => turn.interface)
    and every interface, outbox in outboxes {
      outbox.waiting().is_empty() or any turn in turns { turn.interface == interface }
    }
}

// The turns before `now` have been taken, and no others.
spec fn Scheduler.has_reached(self, now: Int) -> Bool {
  (every entry in @schedule { entry.1.time < now })
    and every turn in @turns.items() { turn.time >= now }
}

spec fn Scheduler.is_for_same_replay(self, other: Scheduler) -> Bool {
  identical(@log, other.log)
    and identical(@offered, other.offered)
    and @settings == other.settings
    and @outboxes.size == other.outboxes.size
}

spec fn Scheduler.given(self, interface: Int) -> Given {
  given(@log, @offered, @settings, interface)
}

// How far an interface has got with its plan.
spec fn Scheduler.plan(self, interface: Int) -> Plan {
  outbox = @outboxes.get(interface) else return Plan {}
  Plan {
    full_at: outbox.bucket.full_at(),
    clock: outbox.clock,
    waiting: outbox.waiting(),
    decided: decisions_on(@schedule, interface),
  }
}

fn Scheduler.queue_all(edit self, interface: InterfaceId, ours: [AnswerId], now: Millis) {
  proved require @is_sound() and @has_reached(now) and interface < @outboxes.size
  claim @is_for_same_replay(old self)
  claim if succeeds { @is_sound() and @has_reached(now) }
  spec planned = (old self).plan(interface).after_query(ours, now)
  claim if succeeds { @plan(interface) == planned } else { planned.is_stuck(@settings.rate) }

  claim every other in 0..@outboxes.size {
    other == interface or @plan(other) == (old self).plan(other)
  }

  for done, answer in ours {
    invariant @plan(interface) == (old self).plan(interface).after_query(ours[..done], now)
    invariant every other in 0..@outboxes.size {
      other == interface or @plan(other) == (old self).plan(other)
    }

    proof if (old self).plan(interface)
        .after_query(ours[..done + 1], now)
        .is_stuck(@settings.rate) {
      plan.query_stays_stuck((old self).plan(interface), ours, done + 1, now, @settings.rate)
    }

    @queue(interface, answer, now)
  }
}

fn Scheduler.queue(edit self, interface: InterfaceId, answer: AnswerId, now: Millis) {
  proved require @is_sound() and @has_reached(now)
  claim @is_for_same_replay(old self)
  claim if succeeds { @is_sound() and @has_reached(now) }
  claim @plan(interface) == (old self).plan(interface).with_copy(answer, now)
  claim if fails { @plan(interface).is_stuck(@settings.rate) }
  claim every other in 0..@outboxes.size {
    other == interface or @plan(other) == (old self).plan(other)
  }

  edit outbox = @outboxes[interface]
  was_empty = outbox.is_empty()
  outbox.add(answer, now)
  if was_empty {
    @turns.push(Turn { time: outbox.next_turn(), interface }, is_before)
  }
}

spec fn Scheduler.waiting_count(self) -> Int {
  claim result >= 0

  @outboxes.sum(outbox => outbox.waiting().size)
}

// The set is right at any time from the next turn up to `through`.
spec fn Scheduler.can_rely_on(self, set: any SuppressionSet, through: Int) -> Bool {
  every turn in @turns.items() {
    every now in turn.time..=through { is_up_to_date(set, @log.events, now) }
  }
}

fn Scheduler.take_turns(edit self, through: Int, set: any SuppressionSet) {
  proved require @is_sound()
  proved require every entry in @schedule { entry.1.time <= through }
  proved require set.window() == @settings.window_ms
  proved require @can_rely_on(set, through)
  claim terminates
  claim @is_for_same_replay(old self)
  claim if succeeds { @is_sound() and @has_reached(through + 1) }
  claim if fails {
    any each in 0..@outboxes.size {
      (old self).plan(each).after_turns(through, @given(each)).is_stuck(@settings.rate)
    }
  }

  claim if succeeds {
    every each in 0..@outboxes.size {
      @plan(each) == (old self).plan(each).after_turns(through, @given(each))
    }
  }

  while @turns.peek() is some(turn) and turn.time <= through {
    decreases @waiting_count()

    // Each turn keeps the scheduler sound, and is one step of its interface's plan.
    invariant @is_sound()
    invariant @can_rely_on(set, through)
    invariant every each in 0..@outboxes.size {
      @plan(each).after_turns(through, @given(each))
        == (old self).plan(each).after_turns(through, @given(each))
    }

    spec next = @plan(turn.interface).after_turn(@given(turn.interface))
    prove (old self).plan(turn.interface).after_turns(through, @given(turn.interface))
      == next.after_turns(through, @given(turn.interface))

    @take_turn(turn.interface, set)
  }
}

// Takes the first of the turns, which is the interface's.
fn Scheduler.take_turn(edit self, interface: InterfaceId, set: any SuppressionSet) {
  spec first = (old @turns).items()[0]
  proved require @is_sound() and @turns.size > 0 and first.interface == interface
  proved require set.window() == @settings.window_ms and is_up_to_date(set, @log.events, first.time)
  claim @is_for_same_replay(old self)
  claim @plan(interface) == (old self).plan(interface).after_turn(@given(interface))
  claim every other in 0..@outboxes.size {
    other == interface or @plan(other) == (old self).plan(other)
  }

  claim if succeeds { @is_sound() } else { @plan(interface).is_stuck(@settings.rate) }
  claim @waiting_count() < (old self).waiting_count()
  claim every entry in @schedule { entry.1.time <= first.time }
  claim if succeeds {
    every turn in @turns.items() { turn.time >= first.time }
  }

  proof heap_root_is_minimum(@turns.items(), is_before)
  spec turns = @turns.items()
  @decide(interface, set)
  outbox = @outboxes[interface]
  if outbox.is_empty() {
    @turns.pop(is_before)
    proof permutation_distinct(@turns.items() + [first], turns, turn => turn.interface)
    proof permutation_has_same_items(@turns.items() + [first], turns)
    prove every turn in @turns.items() { turn.interface != interface }
    prove has_each_turn(@turns.items(), @outboxes)
  } else {
    next = Turn { time: outbox.next_turn(), interface }
    @turns.replace_first(next, is_before)
    prove has_each_turn(turns.with_item_at(0, next), @outboxes)
    proof in_any_order(turns.with_item_at(0, next), @turns.items(), @outboxes)
  }
}

proof fn in_any_order(turns: [Turn], reordered: [Turn], outboxes: [Outbox]) {
  require has_each_turn(turns, outboxes), is_permutation(reordered, turns)
  claim has_each_turn(reordered, outboxes)
}

// Sends or cancels the interface's next answer.
fn Scheduler.decide(edit self, interface: InterfaceId, set: any SuppressionSet) {
  spec before = (old @outboxes)[interface]
  proved require interface < @outboxes.size
    and not before.waiting().is_empty()
    and before.due_at() <= Int.max_value()
  proved require @keeps_buckets()
  proved require set.window() == @settings.window_ms
    and is_up_to_date(set, @log.events, before.due_at())
  claim succeeds and @is_for_same_replay(old self) and @turns == old @turns
  claim @keeps_buckets() and @waiting_count() < (old self).waiting_count()
  claim @plan(interface) == (old self).plan(interface).after_turn(@given(interface))
  claim every other in 0..@outboxes.size {
    other == interface
      or (identical(@outboxes[other], (old @outboxes)[other])
        and @plan(other) == (old self).plan(other))
  }

  claim @outboxes[interface].clock == before.due_at()
  claim @schedule.last() is some(entry)
    and entry.0 == interface
    and entry.1.time == before.due_at()
    and @schedule == old @schedule + [entry]

  edit outbox = @outboxes[interface]
  answer = @offered.answers[outbox.next_answer()]
  last_heard = set.last_heard(interface, answer)
  spec truth = rules.last_heard(@log.events, interface, answer, before.due_at())
  prove if truth is some(time) and before.due_at() - time <= @settings.window_ms {
    set.holds(Heard { interface, answer, time })
  }

  decision = outbox.take_turn(last_heard, @settings.window_ms)
  @schedule.push((interface, decision))
  prove decisions_on(@schedule, interface) == decisions_on(old @schedule, interface) + [decision]
}
