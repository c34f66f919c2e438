// What holds of a queue's slots, and how a change to one slot changes the list of copies.
part of queue

spec fn copies_in(slots: [Pending?]) -> [Pending] {
  claim every pending in result {
    any slot in slots { slot == pending }
  }

  claim every slot in slots {
    if slot is some(pending) { result.has(pending) }
  }

  if slots.size == 0 { return [] }
  earlier = copies_in(slots[..slots.size - 1])
  if slots[slots.size - 1] is some(pending) { earlier + [pending] } else { earlier }
}

// Just the answers that have a copy are pending, and each one's ticket leads to that copy.
spec fn finds_each_copy(
  slots: [Pending?],
  first_ticket: Int,
  tickets: Map<AnswerId, Size>,
  is_pending: [Bool],
) -> Bool {
  (every at, slot in slots {
    if slot is some(pending) {
      Int(pending.answer) < is_pending.size
        and is_pending[Int(pending.answer)]
        and tickets.get(pending.answer) is some(ticket)
        and ticket == first_ticket + at
    }
  })
    and every index, flag in is_pending {
      if flag {
        any slot in slots { slot is some(pending) and Int(pending.answer) == index }
      }
    }
}

// `heard` has the ticket of each copy that was heard, once, and no other.
spec fn lists_heard_copies(slots: [Pending?], first_ticket: Int, heard: [Size]) -> Bool {
  heard.all_distinct(ticket => ticket)
    and (every ticket in heard {
      0 <= ticket - first_ticket < slots.size and is_heard(slots[ticket - first_ticket])
    })
    and every at, slot in slots {
      if is_heard(slot) {
        any ticket in heard { ticket == first_ticket + at }
      }
    }
}

// The copy that has the ticket, unless it has left.
spec fn copy_for(slots: [Pending?], first_ticket: Int, ticket: Int) -> Pending? {
  if 0 <= ticket - first_ticket < slots.size { slots[ticket - first_ticket] } else { none }
}

// Each copy that could yet be sent is in one of the lineups, with the right rank.
spec fn lists_other_copies(
  slots: [Pending?],
  first_ticket: Int,
  delayed: Lineup,
  ready: Lineup,
) -> Bool {
  (every place: Place {
    if ready.has(place) {
      place.ticket < first_ticket + slots.size and place.rank == place.ticket
    }
  })
    and (every place: Place {
      if delayed.has(place) {
        place.ticket < first_ticket + slots.size
          and if copy_for(slots, first_ticket, place.ticket) is some(pending) {
            place.rank == pending.ready_at()
          }
      }
    })
    and every at, slot in slots {
      if slot is some(pending)
          and pending.heard_at is none
          and pending.ready_at() <= Int.max_value() {
        any place: Place {
          place.ticket == first_ticket + at and (delayed.has(place) or ready.has(place))
        }
      }
    }
}

// Each copy that could be sent at `now` is in `ready`, by its place in the queue.
spec fn lists_ready_copies(slots: [Pending?], first_ticket: Int, ready: Lineup, now: Int) -> Bool {
  (every place: Place {
    if ready.has(place) {
      place.ticket < first_ticket + slots.size and place.rank == place.ticket
    }
  })
    and every at, slot in slots {
      if slot is some(pending) and pending.heard_at is none and pending.ready_at() <= now {
        any place: Place { place.ticket == first_ticket + at and ready.has(place) }
      }
    }
}

spec fn starts_with_copy(places: Lineup, slots: [Pending?], first_ticket: Int) -> Bool {
  if places.first() is some(place) { copy_for(slots, first_ticket, place.ticket) is not none }
}

spec fn drops_only_gaps(kept: Lineup, all: Lineup, slots: [Pending?], first_ticket: Int) -> Bool {
  every place: Place {
    if kept.has(place) {
      all.has(place)
    } else {
      not all.has(place) or copy_for(slots, first_ticket, place.ticket) is none
    }
  }
}

spec fn are_ready(places: Lineup, slots: [Pending?], first_ticket: Int, now: Int) -> Bool {
  every place: Place {
    if places.has(place) and copy_for(slots, first_ticket, place.ticket) is some(pending) {
      pending.ready_at() <= now
    }
  }
}

spec fn is_heard(slot: Pending?) -> Bool { slot is some(pending) and pending.heard_at is not none }

proof fn skipping_gap(slots: [Pending?]) {
  require slots.size > 0, slots[0] is none
  claim copies_in(slots[1..]) == copies_in(slots)
}

proof fn removing(slots: [Pending?], at: Int) {
  require 0 <= at < slots.size, slots[at] is not none

  spec ahead = copies_in(slots[..at]).size
  claim ahead < copies_in(slots).size and slots[at] == copies_in(slots)[ahead]
  claim copies_in(slots.with_item_at(at, none)) == copies_in(slots).without(ahead)
}

proof fn first_leaving(slots: [Pending?], at: Int, now: Int, has_token: Bool) {
  require 0 <= at < slots.size, slots[at] is some(first) and first.can_leave(now, has_token)
  require every earlier in 0..at {
    if slots[earlier] is some(pending) { not pending.can_leave(now, has_token) }
  }

  claim copies_in(slots).find_where(pending => pending.can_leave(now, has_token))
    == copies_in(slots[..at]).size
}

proof fn marking(slots: [Pending?], at: Int, answer: AnswerId, now: Millis) {
  require 0 <= at < slots.size, slots[at] is not none
  require every place, slot in slots {
    if slot is some(pending) { (pending.answer == answer) == (place == at) }
  }

  claim if slots[at] is some(marked) {
    copies_in(slots.with_item_at(at, Pending { ..marked, heard_at: now }))
      == copies_in(slots).map(pending => {
        if pending.answer == answer { Pending { ..pending, heard_at: now } } else { pending }
      })
  }
}

spec fn hurried_slot(slot: Pending?, now: Millis) -> Pending? {
  if slot is some(pending) { pending.hurried(now) } else { none }
}

proof fn hurrying(before: [Pending?], after: [Pending?], now: Millis) {
  require after.size == before.size,
    every at, slot in before { after[at] == hurried_slot(slot, now) }
  claim copies_in(after) == copies_in(before).map(pending => pending.hurried(now))

  if before.size > 0 {
    hurrying(before[..before.size - 1], after[..after.size - 1], now)
  }
}
