// The copies that are waiting on one interface. One that's ready or has been heard can leave from
// anywhere in the queue, and no call has to search it.
part queue_proofs

import ./bucket { Millis }
import ./lineup { Lineup, Place }
import ./services { AnswerId }

// `heard_at` is the hearing that's about to cancel the copy, if there is one.
pub data Pending { answer: AnswerId, asked_at: Millis, delay_ms: Millis, heard_at: Millis? }

// This may be too late to be a Millis.
pub spec fn Pending.ready_at(self) -> Int { @asked_at + @delay_ms }

// The copy, with its delay cut short if that would last past `now`.
pub spec fn Pending.hurried(self, now: Millis) -> Pending {
  if @asked_at <= now < @ready_at() { Pending { ..self, delay_ms: now - @asked_at } } else { self }
}

// Whether the copy could be canceled at `now`, or else sent if there's a token.
pub spec fn Pending.can_leave(self, now: Int, has_token: Bool) -> Bool {
  @heard_at is not none or (has_token and @ready_at() <= now)
}

// The earliest time at which any of the copies is ready.
pub spec fn first_ready_at(copies: [Pending]) -> Int {
  claim every pending in copies { result <= pending.ready_at() }
  claim copies.is_empty() or any pending in copies { result == pending.ready_at() }

  last = copies.last() else return 0
  if copies.size == 1 { return last.ready_at() }
  min(first_ready_at(copies[..copies.size - 1]), last.ready_at())
}

// Each copy gets the next ticket, and is in the slot at `ticket - first_ticket`. It leaves a gap
// there, until the gap reaches the front. `heard` has the tickets of the copies that were heard.
//
// Any other copy's ticket is in `delayed`, by its ready time, and later in `ready`, by its place in
// the queue. It's in neither if it will never be ready. The ticket of a copy that has left stays
// there until it comes first.
//
// `tickets` has each answer's latest ticket. `is_pending` is kept beside it since a query asks
// about all of a service's answers, and a byte is far quicker to test.
pub type Queue {
  slots: Deque<Pending?>,
  first_ticket: Size,
  heard: Heap<Size>,
  delayed: Lineup,
  ready: Lineup,
  tickets: Map<AnswerId, Size>,
  is_pending: List<Bool>,
}
  claim @slots.size == 0 or @slots.items()[0] is not none
  claim finds_each_copy(@slots.items(), @first_ticket, @tickets, @is_pending)
  claim lists_heard_copies(@slots.items(), @first_ticket, @heard.items())
  claim is_heap(@heard.items(), is_earlier)
  claim lists_other_copies(@slots.items(), @first_ticket, @delayed, @ready)
  claim starts_with_copy(@delayed, @slots.items(), @first_ticket)
  claim starts_with_copy(@ready, @slots.items(), @first_ticket)

// The copies, in the order that they were queued.
pub spec fn Queue.items(self) -> [Pending] { copies_in(@slots.items()) }

// No copy has been taken for ready that isn't ready at `now`.
pub spec fn Queue.is_not_ahead_of(self, now: Int) -> Bool {
  are_ready(@ready, @slots.items(), @first_ticket, now)
}

fn is_earlier(a: Size, b: Size) -> Bool { a < b }

pub fn Queue.new(answer_count: Size) -> Queue {
  claim result.items().is_empty() and result.is_not_ahead_of(0)

  Queue {
    slots: Deque(),
    first_ticket: 0,
    heard: Heap(),
    delayed: Lineup.new(),
    ready: Lineup.new(),
    tickets: Map(),
    is_pending: List.filled(answer_count, false),
  }
}

pub fn Queue.is_empty(self) -> Bool {
  claim result == @items().is_empty()

  @slots.is_empty()
}

pub fn Queue.has(self, answer: AnswerId) -> Bool {
  claim result == @items().any(pending => pending.answer == answer)

  @is_pending[Int(answer)]
}

pub fn Queue.has_heard(self) -> Bool {
  claim result == @items().any(pending => pending.heard_at is not none)

  not @heard.is_empty()
}

// Returns the first time from `now` on at which a copy is ready, or none if none ever will be.
pub fn Queue.next_ready_at(self, now: Millis) -> Millis? {
  proved require @is_not_ahead_of(now)
  proved require every pending in @items() { pending.heard_at is none }
  spec first = max(now, first_ready_at(@items()))
  claim if result is some(time) {
    not @items().is_empty() and time == first
  } else {
    @items().is_empty() or first > Int.max_value()
  }

  if @ready.first() is not none { now } else { max(now, (try @delayed.first()).rank) }
}

pub fn Queue.push(edit self, pending: Pending) {
  require not @has(pending.answer)
  proved require @is_not_ahead_of(pending.asked_at)
  claim @items() == (old self).items() + [pending] and @is_not_ahead_of(pending.asked_at)

  ticket: Size = @first_ticket + @slots.size
  @slots.push_back(pending)
  @tickets[pending.answer] = ticket
  @is_pending[Int(pending.answer)] = true
  if pending.heard_at is not none {
    @heard.push(ticket, is_earlier)
  } else if pending.delay_ms == 0 {
    @ready.add(Place { rank: ticket, ticket })
  } else if pending.asked_at.checked_add(pending.delay_ms) is some(ready_at) {
    @delayed.add(Place { rank: ready_at, ticket })
  }
}

pub fn Queue.mark_heard(edit self, answer: AnswerId, now: Millis) {
  proved require @items().any(pending => pending.answer == answer) and @is_not_ahead_of(now)
  claim @is_not_ahead_of(now)
  claim @items() == (old self).items().map(pending => {
    if pending.answer == answer { Pending { ..pending, heard_at: now } } else { pending }
  })

  ticket = @tickets[answer]
  pending = @slots[ticket - @first_ticket] else panic("a ticket's copy has left")
  proof marking(@slots.items(), ticket - @first_ticket, answer, now)
  @slots.set(ticket - @first_ticket, Pending { ..pending, heard_at: now })
  if pending.heard_at is none { @heard.push(ticket, is_earlier) }
}

// Makes every copy ready by `now`.
pub fn Queue.hurry(edit self, now: Millis) {
  proved require @is_not_ahead_of(now)
  proved require every pending in @items() { pending.asked_at <= now }
  claim @items() == (old self).items().map(pending => pending.hurried(now))
  claim @is_not_ahead_of(now)

  @end_delays(now)
  spec before = @slots.items()

  // This goes by `tickets`, since the slots may have any number of gaps, and `delayed` lacks the
  // copies that would never be ready.
  for _, ticket in @tickets {
    invariant @slots.size == before.size and every at, slot in before {
      @slots.items()[at] == hurried_slot(slot, now)
        or (@slots.items()[at] == slot and slot is some(pending) and _rest.has(pending.answer))
    }

    invariant lists_ready_copies(@slots.items(), @first_ticket, @ready, now)

    at = ticket - @first_ticket
    if @slots.get(at) is some(some(pending)) and pending.delay_ms > now - pending.asked_at {
      @slots.set(at, Pending { ..pending, delay_ms: now - pending.asked_at })
      @ready.add(Place { rank: ticket, ticket })
    }
  }

  proof hurrying(before, @slots.items(), now)
  @delayed = Lineup.new()
}

// Removes the first copy that can leave at `now`.
pub fn Queue.pop(edit self, now: Millis, has_token: Bool) -> Pending {
  proved require @items().any(pending => pending.can_leave(now, has_token))
  proved require @is_not_ahead_of(now)
  spec at = (old self).items().find_where(pending => pending.can_leave(now, has_token)) else 0
  claim result == (old self).items()[at] and @items() == (old self).items().without(at)
  claim @is_not_ahead_of(now)

  @end_delays(now)
  ticket = @first_to_leave(has_token)
  proof first_leaving(@slots.items(), ticket - @first_ticket, now, has_token)
  @remove(ticket - @first_ticket, proof_only(now))
}

// Moves the copies that are ready by `now` from `delayed` to `ready`.
fn Queue.end_delays(edit self, now: Millis) {
  proved require @is_not_ahead_of(now)
  claim @slots.items() == (old @slots).items() and @is_not_ahead_of(now)
  claim if @delayed.first() is some(place) { place.rank > now }

  while @delayed.first() is some(Place { rank, ticket }) and rank <= now {
    decreases @delayed.count()
    invariant lists_other_copies(@slots.items(), @first_ticket, @delayed, @ready)
    invariant starts_with_copy(@delayed, @slots.items(), @first_ticket)
    invariant starts_with_copy(@ready, @slots.items(), @first_ticket)

    @ready.add(Place { rank: ticket, ticket })
    @delayed.remove_first()
    skip_gaps(edit @delayed, @slots, @first_ticket)
  }
}

// Returns the ticket of the first copy that can leave.
fn Queue.first_to_leave(self, has_token: Bool) -> Size {
  if has_token and @ready.first() is some(place) {
    min(place.ticket, @heard.peek() else place.ticket)
  } else {
    @heard.peek() else panic("no copy can leave")
  }
}

fn Queue.remove(edit self, at: Int, now: ProofOnly<Int>) -> Pending {
  proved require @is_not_ahead_of(now)
  proved require 0 <= at < @slots.size and @slots.items()[at] is not none
  proved require every ticket in @heard.items() { ticket >= @first_ticket + at }
  spec ahead = copies_in((old @slots).items()[..at]).size
  claim (old self).items().get(ahead) == result and @items() == (old self).items().without(ahead)
  claim @is_not_ahead_of(now)

  proof heap_root_is_minimum(@heard.items(), is_earlier)
  proof removing(@slots.items(), at)
  spec heard = @heard.items()
  pending = @slots[at] else panic("a ticket's copy has left")
  @slots.set(at, none)
  @is_pending[Int(pending.answer)] = false
  if pending.heard_at is not none {
    prove heard[0] == @first_ticket + at
    @heard.pop(is_earlier)
    proof permutation_distinct(@heard.items() + [heard[0]], heard, ticket => ticket)
  }

  while not @slots.is_empty() and @slots[0] is none {
    invariant finds_each_copy(@slots.items(), @first_ticket, @tickets, @is_pending)
    invariant lists_heard_copies(@slots.items(), @first_ticket, @heard.items())
    invariant lists_other_copies(@slots.items(), @first_ticket, @delayed, @ready)
    invariant are_ready(@ready, @slots.items(), @first_ticket, now)

    proof skipping_gap(@slots.items())
    @slots.pop_front()
    @first_ticket += 1
  }

  skip_gaps(edit @delayed, @slots, @first_ticket)
  skip_gaps(edit @ready, @slots, @first_ticket)
  pending
}

// Drops tickets from the front of the lineup, until it comes to one whose copy is still waiting.
fn skip_gaps(edit places: Lineup, slots: Deque<Pending?>, first_ticket: Size) {
  claim starts_with_copy(places, slots.items(), first_ticket)
  claim places.count() <= (old places).count()
  claim drops_only_gaps(places, old places, slots.items(), first_ticket)

  while places.first() is some(place)
      and slots.get(place.ticket - first_ticket) is not some(some(_)) {
    decreases places.count()

    places.remove_first()
  }
}
