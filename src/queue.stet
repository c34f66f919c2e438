// The copies that are waiting on one interface. One that has been heard can leave from anywhere in
// the queue, and no call has to search it.
part queue_proofs

import ./bucket { Millis }
import ./services { AnswerId }

// `heard_at` is the hearing that's about to cancel the copy, if there is one.
pub data Pending { answer: AnswerId, asked_at: Millis, heard_at: Millis? }

// Each copy gets the next ticket, and is in the slot at `ticket - first_ticket`. It leaves a gap
// there, until the gap reaches the front. `heard` has the tickets of the copies that were heard.
//
// `tickets` has each answer's latest ticket. `is_pending` is kept beside it since a query asks
// about all of a service's answers, and a byte is far quicker to test.
pub type Queue {
  slots: Deque<Pending?>,
  first_ticket: Size,
  heard: Heap<Size>,
  tickets: Map<AnswerId, Size>,
  is_pending: List<Bool>,
}
  claim @slots.size == 0 or @slots.items()[0] is not none
  claim finds_each_copy(@slots.items(), @first_ticket, @tickets, @is_pending)
  claim lists_heard_copies(@slots.items(), @first_ticket, @heard.items())
  claim is_heap(@heard.items(), is_earlier)

// The copies, in the order that they were queued.
pub spec fn Queue.items(self) -> [Pending] { copies_in(@slots.items()) }

fn is_earlier(a: Size, b: Size) -> Bool { a < b }

pub fn Queue.new(answer_count: Size) -> Queue {
  claim result.items().is_empty()

  Queue {
    slots: Deque(),
    first_ticket: 0,
    heard: Heap(),
    tickets: Map(),
    is_pending: List.filled(answer_count, false),
  }
}

pub fn Queue.is_empty(self) -> Bool {
  claim result == @items().is_empty()

  @slots.is_empty()
}

pub fn Queue.has(self, answer: AnswerId) -> Bool {
  claim result == @items().any(pending => pending.answer == answer)

  @is_pending[Int(answer)]
}

pub fn Queue.has_heard(self) -> Bool {
  claim result == @items().any(pending => pending.heard_at is not none)

  not @heard.is_empty()
}

pub fn Queue.push(edit self, pending: Pending) {
  require not @has(pending.answer)
  claim @items() == (old self).items() + [pending]

  ticket: Size = @first_ticket + @slots.size
  @slots.push_back(pending)
  @tickets[pending.answer] = ticket
  @is_pending[Int(pending.answer)] = true
  if pending.heard_at is not none { @heard.push(ticket, is_earlier) }
}

pub fn Queue.mark_heard(edit self, answer: AnswerId, now: Millis) {
  proved require @items().any(pending => pending.answer == answer)
  claim @items() == (old self).items().map(pending => {
    if pending.answer == answer { Pending { ..pending, heard_at: now } } else { pending }
  })

  ticket = @tickets[answer]
  pending = @slots[ticket - @first_ticket] else panic("a ticket's copy has left")
  proof marking(@slots.items(), ticket - @first_ticket, answer, now)
  @slots.set(ticket - @first_ticket, Pending { ..pending, heard_at: now })
  if pending.heard_at is none { @heard.push(ticket, is_earlier) }
}

pub fn Queue.pop_first(edit self) -> Pending {
  require not @is_empty()
  claim result == (old self).items()[0] and @items() == (old self).items().without(0)

  @remove(0)
}

pub fn Queue.pop_first_heard(edit self) -> Pending {
  require @has_heard()
  spec at = (old self).items().find_where(pending => pending.heard_at is not none) else 0
  claim result == (old self).items()[at] and @items() == (old self).items().without(at)

  ticket = @heard.peek() else panic("no copy was heard")
  proof first_heard(@slots.items(), ticket - @first_ticket)
  @remove(ticket - @first_ticket)
}

fn Queue.remove(edit self, at: Int) -> Pending {
  proved require 0 <= at < @slots.size and @slots.items()[at] is not none
  proved require every ticket in @heard.items() { ticket >= @first_ticket + at }
  spec ahead = copies_in((old @slots).items()[..at]).size
  claim (old self).items().get(ahead) == result and @items() == (old self).items().without(ahead)

  proof heap_root_is_minimum(@heard.items(), is_earlier)
  proof removing(@slots.items(), at)
  spec heard = @heard.items()
  pending = @slots[at] else panic("a ticket's copy has left")
  @slots.set(at, none)
  @is_pending[Int(pending.answer)] = false
  if pending.heard_at is not none {
    prove heard[0] == @first_ticket + at
    @heard.pop(is_earlier)
    proof permutation_distinct(@heard.items() + [heard[0]], heard, ticket => ticket)
  }

  while not @slots.is_empty() and @slots[0] is none {
    invariant finds_each_copy(@slots.items(), @first_ticket, @tickets, @is_pending)
    invariant lists_heard_copies(@slots.items(), @first_ticket, @heard.items())

    proof skipping_gap(@slots.items())
    @slots.pop_front()
    @first_ticket += 1
  }

  pending
}
