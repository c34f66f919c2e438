// What holds of a queue's slots, and how a change to one slot changes the list of copies.
part of queue

spec fn copies_in(slots: [Pending?]) -> [Pending] {
  claim every pending in result {
    any slot in slots { slot == pending }
  }

  claim every slot in slots {
    if slot is some(pending) { result.has(pending) }
  }

  if slots.size == 0 { return [] }
  earlier = copies_in(slots[..slots.size - 1])
  if slots[slots.size - 1] is some(pending) { earlier + [pending] } else { earlier }
}

// Just the answers that have a copy are pending, and each one's ticket leads to that copy.
spec fn finds_each_copy(
  slots: [Pending?],
  first_ticket: Int,
  tickets: Map<AnswerId, Size>,
  is_pending: [Bool],
) -> Bool {
  (every at, slot in slots {
    if slot is some(pending) {
      Int(pending.answer) < is_pending.size
        and is_pending[Int(pending.answer)]
        and tickets.get(pending.answer) is some(ticket)
        and ticket == first_ticket + at
    }
  })
    and every index, flag in is_pending {
      if flag {
        any slot in slots { slot is some(pending) and Int(pending.answer) == index }
      }
    }
}

// `heard` has the ticket of each copy that was heard, once, and no other.
spec fn lists_heard_copies(slots: [Pending?], first_ticket: Int, heard: [Size]) -> Bool {
  heard.all_distinct(ticket => ticket)
    and (every ticket in heard {
      0 <= ticket - first_ticket < slots.size and is_heard(slots[ticket - first_ticket])
    })
    and every at, slot in slots {
      if is_heard(slot) {
        any ticket in heard { ticket == first_ticket + at }
      }
    }
}

spec fn is_heard(slot: Pending?) -> Bool { slot is some(pending) and pending.heard_at is not none }

proof fn skipping_gap(slots: [Pending?]) {
  require slots.size > 0, slots[0] is none
  claim copies_in(slots[1..]) == copies_in(slots)
}

proof fn removing(slots: [Pending?], at: Int) {
  require 0 <= at < slots.size, slots[at] is not none

  spec ahead = copies_in(slots[..at]).size
  claim ahead < copies_in(slots).size and slots[at] == copies_in(slots)[ahead]
  claim copies_in(slots.with_item_at(at, none)) == copies_in(slots).without(ahead)
}

proof fn first_heard(slots: [Pending?], at: Int) {
  require 0 <= at < slots.size, is_heard(slots[at])
  require every earlier in 0..at { not is_heard(slots[earlier]) }
  claim copies_in(slots).find_where(pending => pending.heard_at is not none)
    == copies_in(slots[..at]).size
}

proof fn marking(slots: [Pending?], at: Int, answer: AnswerId, now: Millis) {
  require 0 <= at < slots.size, slots[at] is not none
  require every place, slot in slots {
    if slot is some(pending) { (pending.answer == answer) == (place == at) }
  }

  claim if slots[at] is some(marked) {
    copies_in(slots.with_item_at(at, Pending { ..marked, heard_at: now }))
      == copies_in(slots).map(pending => {
        if pending.answer == answer { Pending { ..pending, heard_at: now } } else { pending }
      })
  }
}
