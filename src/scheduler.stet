// Takes the turns of all the interfaces in order of time, and adds each decision to the schedule.
// An interface has a turn whenever its outbox is due to send or cancel a copy.
part of replay

// Without these, a log with one or two interfaces could have its turns renewed every few lines.
const max_spare_turns = 8

data Turn { time: Millis, interface: InterfaceId }

fn is_before(a: Turn, b: Turn) -> Bool { (a.time, a.interface) < (b.time, b.interface) }

// Only claims read `log`.
type Scheduler {
  log: read Log,
  offered: read Services,
  settings: Settings,
  outboxes: List<Outbox>,
  turns: Heap<Turn> = Heap(),
  schedule: Schedule = [],
}

// For a query or an `up`, queues a copy of each answer that it asks for. A copy that's already
// waiting serves this line too. The set has taken in the first `seen` events.
fn Scheduler.queue_all(
  edit self,
  interface: InterfaceId,
  ours: [AnswerId],
  now: Millis,
  set: any SuppressionSet,
  seen: ProofOnly<Int>,
) {
  proved require @is_sound() and @has_reached(now) and interface < @outboxes.size
  proved require 0 <= seen <= @log.events.size
  proved require set.window() == @settings.window_ms
    and is_up_to_date(set, @log.events[..seen], now)
  claim @changes_only(interface, old self) and @is_sound() and @has_reached(now)
  claim @plan(interface)
    == (old self).plan(interface).after_query(ours, now, @given(interface), seen)

  spec given = @given(interface)
  spec start = @plan(interface)
  spec bucket = @outboxes[interface].bucket
  events_seen: ProofOnly<List<Event>> = proof_only(@log.events[..seen])

  offered = @offered
  settings = @settings
  @change_outbox(interface, (edit outbox) => {
    for done, answer in ours {
      invariant identical(outbox.bucket, bucket) and is_due_from(outbox, now)
      invariant plan_of(outbox, start.decided) == start.after_query(ours[..done], now, given, seen)

      if outbox.has(answer) { continue }
      bytes = offered.answers[answer]
      heard_at = recent_hearing(set, interface, bytes, now, settings.window_ms, events_seen)
      delay_ms = offered.delays[Int(answer)] else settings.delay_ms
      outbox.add(answer, now, delay_ms, heard_at)
    }
  })
}

// Returns when the answer was last heard on the interface, if that's within the window.
fn recent_hearing(
  set: any SuppressionSet,
  interface: InterfaceId,
  answer: [u8],
  now: Millis,
  window_ms: Millis,
  events_seen: ProofOnly<List<Event>>,
) -> Millis? {
  proved require set.window() == window_ms and is_up_to_date(set, events_seen, now)
  spec truth = rules.last_heard(events_seen, interface, answer, now)
  claim if truth is some(time) and now - time <= window_ms {
    result == time
  } else {
    result is none
  }

  prove if truth is some(time) and now - time <= window_ms {
    set.holds(Heard { interface, answer, time })
  }

  heard_at = try set.last_heard(interface, answer)
  if is_recent(heard_at, now, window_ms) { heard_at } else { none }
}

// If a copy of this answer is waiting on the interface, it's now due to be canceled.
fn Scheduler.hear(edit self, interface: InterfaceId, heard: [u8], now: Millis) {
  proved require @is_sound() and @has_reached(now) and interface < @outboxes.size
  claim @changes_only(interface, old self) and @is_sound() and @has_reached(now)
  claim @plan(interface) == (old self).plan(interface).after_hearing(heard, now, @given(interface))

  if @outboxes[interface].is_empty() { return }
  if @offered.id_of(heard) is some(answer) and @outboxes[interface].has(answer) {
    @change_outbox(interface, (edit outbox) => outbox.hear(answer, now))
  }
}

// Makes every copy that's waiting on the interface ready.
fn Scheduler.hurry(edit self, interface: InterfaceId, now: Millis) {
  proved require @is_sound() and @has_reached(now) and interface < @outboxes.size
  claim @changes_only(interface, old self) and @is_sound() and @has_reached(now)
  claim @plan(interface) == (old self).plan(interface).hurried(now)

  @change_outbox(interface, (edit outbox) => outbox.hurry(now))
}

// A line of the log changes an outbox only through here, since that can move its turn. The outbox
// gets a new turn, unless the one that it has is still at the right time.
inline fn Scheduler.change_outbox(edit self, interface: InterfaceId, change: fn(edit Outbox)) {
  edit outbox = @outboxes[interface]
  was_due = outbox.next_turn()
  change(edit outbox)
  if outbox.next_turn() is some(time) and was_due != time {
    @turns.push(Turn { time, interface }, is_before)
  }
}

// Takes every turn up to the end of millisecond `through`, by time and then by interface. Each one
// sends or cancels a copy, unless it's an old turn whose outbox is now due at another time.
fn Scheduler.take_turns(edit self, through: Int) {
  proved require @is_sound()
  proved require every entry in @schedule { entry.decision.time <= through }
  proved require every outbox in @outboxes { outbox.clock <= through + 1 }
  claim terminates
  claim @is_for_same_replay(old self) and @is_sound() and @has_reached(through + 1)
  claim every each in 0..@outboxes.size {
    @plan(each) == (old self).plan(each).after_turns(through, @settings.rate)
  }

  while @turns.peek() is some(turn) and turn.time <= through {
    decreases @waiting_count() + @turns.size

    // Each turn keeps the scheduler sound, and is at most one step of its interface's plan.
    invariant @is_sound()
    invariant every each in 0..@outboxes.size {
      @plan(each).after_turns(through, @settings.rate)
        == (old self).plan(each).after_turns(through, @settings.rate)
    }

    if @outboxes[turn.interface].next_turn() == turn.time { @take_turn(turn) } else { @drop_turn() }
  }

  // Renewing visits every outbox, and leaves each at most one turn. Waiting for twice that many
  // spreads its cost over as many new turns as there are outboxes.
  if @turns.size > 2 * @outboxes.size + max_spare_turns { @renew_turns() }
}

// Leaves each outbox just the turn that's due. While one copy has a long delay, every other copy on
// its interface leaves an old turn behind, and the heap would grow with the log.
fn Scheduler.renew_turns(edit self) {
  proved require has_each_turn(@turns.items(), @outboxes)
  claim has_each_turn(@turns.items(), @outboxes) and is_heap(@turns.items(), is_before)
  claim every turn in @turns.items() { (old @turns).items().has(turn) }

  @turns.clear()
  for interface, outbox in @outboxes {
    if outbox.next_turn() is some(time) { @turns.push(Turn { time, interface }, is_before) }
  }
}

// Drops the first of the turns, whose outbox is no longer due at that time.
fn Scheduler.drop_turn(edit self) { @turns.pop(is_before) }

// Takes the first of the turns.
fn Scheduler.take_turn(edit self, turn: Turn) {
  proved require @is_sound() and @turns.size > 0 and @turns.items()[0] == turn
  proved require @outboxes[turn.interface].has_turn()
    and @outboxes[turn.interface].due_at() == turn.time
  claim @changes_only(turn.interface, old self) and @is_sound()
  claim @plan(turn.interface) == (old self).plan(turn.interface).after_turn(@settings.rate)
  claim @waiting_count() < (old self).waiting_count() and @turns.size <= old @turns.size
  claim every entry in @schedule { entry.decision.time <= turn.time }

  proof heap_root_is_minimum(@turns.items(), is_before)
  @decide(turn.interface, turn.time)
  if @outboxes[turn.interface].next_turn() is some(time) {
    @turns.replace_first(Turn { ..turn, time }, is_before)
  } else {
    @turns.pop(is_before)
  }
}

// Sends or cancels one of the interface's copies.
fn Scheduler.decide(edit self, interface: InterfaceId, time: Millis) {
  spec before = (old @outboxes)[interface]
  proved require interface < @outboxes.size and before.has_turn() and before.due_at() == time
  proved require @keeps_buckets()
  claim @changes_only(interface, old self) and @turns == old @turns
  claim @keeps_buckets() and @waiting_count() < (old self).waiting_count()
  claim @plan(interface) == (old self).plan(interface).after_turn(@settings.rate)
  claim every other in 0..@outboxes.size {
    other == interface or identical(@outboxes[other], (old @outboxes)[other])
  }

  claim @outboxes[interface].clock == time
  claim @schedule.last() is some(entry)
    and entry.interface == interface
    and entry.decision.time == time
    and @schedule == old @schedule + [entry]

  decision = @outboxes[interface].take_turn(time)
  @schedule.push(Entry { interface, decision })
  prove decisions_on(@schedule, interface) == decisions_on(old @schedule, interface) + [decision]
}
