// What holds of a scheduler, in the words of its functions' claims. None of this is compiled.
part of replay

// What holds between calls. It can't be a claim on the type, since helpers break it for a while.
spec fn Scheduler.is_sound(self) -> Bool {
  has_each_turn(@turns.items(), @outboxes)
    and is_heap(@turns.items(), is_before)
    and is_listed_in_order(@schedule)
    and (every entry in @schedule { entry.interface < @outboxes.size })
    and (every entry in @schedule {
      every turn in @turns.items() { is_no_later(entry, turn.time, turn.interface) }
    })
    and @keeps_buckets()
}

// Each bucket has the user's rate, and has paid for each of its interface's sends.
spec fn Scheduler.keeps_buckets(self) -> Bool {
  every interface, outbox in @outboxes {
    outbox.bucket.rate == @settings.rate and outbox.bucket.spent == send_times(@schedule, interface)
  }
}

// There's a turn for each outbox at the time that it's due. A line of the log can move that
// time, and the old turn is then left in the heap for a while.
spec fn has_each_turn(turns: [Turn], outboxes: [Outbox]) -> Bool {
  (every turn in turns { turn.interface < outboxes.size }) and every interface, outbox in outboxes {
    if outbox.has_turn() {
      any turn in turns { turn.interface == interface and turn.time == outbox.due_at() }
    }
  }
}

// The turns before `now` have been taken, and no others.
spec fn Scheduler.has_reached(self, now: Int) -> Bool {
  (every entry in @schedule { entry.decision.time < now })
    and (every turn in @turns.items() { turn.time >= now })
    and every outbox in @outboxes { outbox.clock <= now }
}

// The outbox hasn't got past `now`, and isn't due before it.
spec fn is_due_from(outbox: Outbox, now: Int) -> Bool {
  outbox.clock <= now and (not outbox.has_turn() or outbox.due_at() >= now)
}

spec fn Scheduler.is_for_same_replay(self, other: Scheduler) -> Bool {
  identical(@log, other.log)
    and identical(@offered, other.offered)
    and @settings == other.settings
    and @outboxes.size == other.outboxes.size
}

spec fn Scheduler.given(self, interface: Int) -> Given {
  given(@log, @offered, @settings, interface)
}

// How far an interface has got with its plan.
spec fn Scheduler.plan(self, interface: Int) -> Plan {
  outbox = @outboxes.get(interface) else return Plan {}
  plan_of(outbox, decisions_on(@schedule, interface))
}

spec fn plan_of(outbox: Outbox, decided: [Decision]) -> Plan {
  Plan { full_at: outbox.bucket.full_at(), clock: outbox.clock, waiting: outbox.waiting(), decided }
}

spec fn Scheduler.changes_only(self, interface: Int, before: Scheduler) -> Bool {
  @is_for_same_replay(before) and every other in 0..@outboxes.size {
    other == interface or @plan(other) == before.plan(other)
  }
}

spec fn Scheduler.waiting_count(self) -> Int {
  claim result >= 0

  @outboxes.sum(outbox => outbox.waiting().size)
}
