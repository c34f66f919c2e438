// Takes the turns of all the interfaces in order of time, and adds each decision to the schedule.
part of replay

const max_spare_turns = 8

data Turn { time: Millis, interface: InterfaceId }

fn is_before(a: Turn, b: Turn) -> Bool { (a.time, a.interface) < (b.time, b.interface) }

// Only claims read `log`.
type Scheduler {
  log: read Log,
  offered: read Services,
  settings: Settings,
  outboxes: List<Outbox>,
  turns: Heap<Turn> = Heap(),
  schedule: Schedule = [],
}

// Queues a copy of each answer, unless one is already waiting, which then serves this query too.
// The set has taken in the first `seen` events.
fn Scheduler.queue_all(
  edit self,
  interface: InterfaceId,
  ours: [AnswerId],
  now: Millis,
  set: any SuppressionSet,
  seen: ProofOnly<Int>,
) {
  proved require @is_sound() and @has_reached(now) and interface < @outboxes.size
  proved require 0 <= seen <= @log.events.size
  proved require set.window() == @settings.window_ms
    and is_up_to_date(set, @log.events[..seen], now)
  claim @changes_only(interface, old self) and @is_sound() and @has_reached(now)
  claim @plan(interface)
    == (old self).plan(interface).after_query(ours, now, @given(interface), seen)

  was_due = @outboxes[interface].next_turn()
  for done, answer in ours {
    invariant @changes_only(interface, old self)
    invariant @is_awaiting_turn(interface, now, old self)
    invariant @plan(interface)
      == (old self).plan(interface).after_query(ours[..done], now, @given(interface), seen)

    if @outboxes[interface].has(answer) { continue }
    heard_at = @recent_hearing(interface, answer, now, set, seen)
    delay_ms = @offered.delays[Int(answer)] else @settings.delay_ms
    @outboxes[interface].add(answer, now, delay_ms, heard_at)
  }

  @add_turn(interface, was_due)
}

// Returns when the answer was last heard on the interface, if that's within the window.
fn Scheduler.recent_hearing(
  self,
  interface: InterfaceId,
  answer: AnswerId,
  now: Millis,
  set: any SuppressionSet,
  seen: ProofOnly<Int>,
) -> Millis? {
  proved require 0 <= seen <= @log.events.size
  proved require set.window() == @settings.window_ms
    and is_up_to_date(set, @log.events[..seen], now)
  claim result == @given(interface).recent_hearing(answer, now, seen)

  bytes = @offered.answers[answer]
  spec truth = rules.last_heard(@log.events[..seen], interface, bytes, now)
  prove if truth is some(time) and now - time <= @settings.window_ms {
    set.holds(Heard { interface, answer: bytes, time })
  }

  heard_at = try set.last_heard(interface, bytes)
  if is_recent(heard_at, now, @settings.window_ms) { heard_at } else { none }
}

// If a copy of this answer is waiting on the interface, it's now due to be canceled.
fn Scheduler.hear(edit self, interface: InterfaceId, heard: [u8], now: Millis) {
  proved require @is_sound() and @has_reached(now) and interface < @outboxes.size
  claim @changes_only(interface, old self) and @is_sound() and @has_reached(now)
  claim @plan(interface) == (old self).plan(interface).after_hearing(heard, now, @given(interface))

  edit outbox = @outboxes[interface]
  if not outbox.is_empty() and @offered.id_of(heard) is some(answer) and outbox.has(answer) {
    was_due = outbox.next_turn()
    outbox.hear(answer, now)
    prove @is_awaiting_turn(interface, now, old self)
    @add_turn(interface, was_due)

    // These steps keep the proof quick.
    prove every turn in (old @turns).items() { @turns.items().has(turn) }
    prove every turn in @turns.items() { turn.time >= now and turn.interface < @outboxes.size }
    prove has_each_turn(@turns.items(), @outboxes)
    prove @keeps_buckets()
  }
}

// Makes every copy that's waiting on the interface ready.
fn Scheduler.hurry(edit self, interface: InterfaceId, now: Millis) {
  proved require @is_sound() and @has_reached(now) and interface < @outboxes.size
  claim @changes_only(interface, old self) and @is_sound() and @has_reached(now)
  claim @plan(interface) == (old self).plan(interface).hurried(now)

  was_due = @outboxes[interface].next_turn()
  @outboxes[interface].hurry(now)
  prove @is_awaiting_turn(interface, now, old self)
  @add_turn(interface, was_due)

  // These steps keep the proof quick.
  prove every turn in (old @turns).items() { @turns.items().has(turn) }
  prove every turn in @turns.items() { turn.time >= now and turn.interface < @outboxes.size }
  prove has_each_turn(@turns.items(), @outboxes)
  prove @keeps_buckets()
}

// Gives the interface a new turn, unless the one that it has is still at the right time.
fn Scheduler.add_turn(edit self, interface: InterfaceId, was_due: Millis?) {
  if @outboxes[interface].next_turn() is some(time) and was_due != time {
    @turns.push(Turn { time, interface }, is_before)
  }
}

fn Scheduler.take_turns(edit self, through: Int) {
  proved require @is_sound()
  proved require every entry in @schedule { entry.decision.time <= through }
  proved require every outbox in @outboxes { outbox.clock <= through + 1 }
  claim terminates
  claim @is_for_same_replay(old self) and @is_sound() and @has_reached(through + 1)
  claim every each in 0..@outboxes.size {
    @plan(each) == (old self).plan(each).after_turns(through, @settings.rate)
  }

  while @turns.peek() is some(turn) and turn.time <= through {
    decreases @waiting_count() + @turns.size

    // Each turn keeps the scheduler sound, and is at most one step of its interface's plan.
    invariant @is_sound()
    invariant every each in 0..@outboxes.size {
      @plan(each).after_turns(through, @settings.rate)
        == (old self).plan(each).after_turns(through, @settings.rate)
    }

    if @outboxes[turn.interface].next_turn() == turn.time { @take_turn(turn) } else { @drop_turn() }
  }

  if @turns.size > 2 * @outboxes.size + max_spare_turns { @renew_turns() }
}

// Leaves each outbox just the turn that's due. While one copy has a long delay, every other copy on
// its interface leaves an old turn behind, and the heap would grow with the log.
fn Scheduler.renew_turns(edit self) {
  proved require has_each_turn(@turns.items(), @outboxes)
  claim has_each_turn(@turns.items(), @outboxes) and is_heap(@turns.items(), is_before)
  claim every turn in @turns.items() { (old @turns).items().has(turn) }

  @turns.clear()
  for interface, outbox in @outboxes {
    if outbox.next_turn() is some(time) { @turns.push(Turn { time, interface }, is_before) }
  }
}

// Drops the first of the turns, whose outbox is no longer due at that time.
fn Scheduler.drop_turn(edit self) { @turns.pop(is_before) }

// Takes the first of the turns.
fn Scheduler.take_turn(edit self, turn: Turn) {
  proved require @is_sound() and @turns.size > 0 and @turns.items()[0] == turn
  proved require @outboxes[turn.interface].has_turn()
    and @outboxes[turn.interface].due_at() == turn.time
  claim @changes_only(turn.interface, old self) and @is_sound()
  claim @plan(turn.interface) == (old self).plan(turn.interface).after_turn(@settings.rate)
  claim @waiting_count() < (old self).waiting_count() and @turns.size <= old @turns.size
  claim every entry in @schedule { entry.decision.time <= turn.time }

  proof heap_root_is_minimum(@turns.items(), is_before)
  @decide(turn.interface, turn.time)
  if @outboxes[turn.interface].next_turn() is some(time) {
    @turns.replace_first(Turn { ..turn, time }, is_before)
  } else {
    @turns.pop(is_before)
  }
}

// Sends or cancels one of the interface's copies.
fn Scheduler.decide(edit self, interface: InterfaceId, time: Millis) {
  spec before = (old @outboxes)[interface]
  proved require interface < @outboxes.size and before.has_turn() and before.due_at() == time
  proved require @keeps_buckets()
  claim @changes_only(interface, old self) and @turns == old @turns
  claim @keeps_buckets() and @waiting_count() < (old self).waiting_count()
  claim @plan(interface) == (old self).plan(interface).after_turn(@settings.rate)
  claim every other in 0..@outboxes.size {
    other == interface or identical(@outboxes[other], (old @outboxes)[other])
  }

  claim @outboxes[interface].clock == time
  claim @schedule.last() is some(entry)
    and entry.interface == interface
    and entry.decision.time == time
    and @schedule == old @schedule + [entry]

  decision = @outboxes[interface].take_turn(time)
  @schedule.push(Entry { interface, decision })
  prove decisions_on(@schedule, interface) == decisions_on(old @schedule, interface) + [decision]
}
