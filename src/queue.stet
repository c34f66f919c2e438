// The copies that are waiting on one interface. One that has been heard can leave from anywhere in
// the queue, and no call has to search it.
import ./bucket { Millis }
import ./services { AnswerId }

// `heard_at` is the hearing that's about to cancel the copy, if there is one.
pub data Pending { answer: AnswerId, asked_at: Millis, heard_at: Millis? }

// Each copy gets the next ticket, and is in the slot at `ticket - first_ticket`. It leaves a gap
// there, until the gap reaches the front. `heard` has the tickets of the copies that were heard.
//
// `tickets` has each answer's latest ticket. `is_pending` is kept beside it since a query asks
// about all of a service's answers, and a byte is far quicker to test.
pub type Queue {
  slots: Deque<Pending?>,
  first_ticket: Size,
  heard: Heap<Size>,
  tickets: Map<AnswerId, Size>,
  is_pending: List<Bool>,
}

// The copies, in the order that they were queued.
pub spec fn Queue.items(self) -> [Pending] { copies_in(@slots.items()) }

spec fn copies_in(slots: [Pending?]) -> [Pending] {
  if slots.size == 0 { return [] }
  earlier = copies_in(slots[..slots.size - 1])
  if slots[slots.size - 1] is some(pending) { earlier + [pending] } else { earlier }
}

fn is_earlier(a: Size, b: Size) -> Bool { a < b }

pub fn Queue.new(answer_count: Size) -> Queue {
  Queue {
    slots: Deque(),
    first_ticket: 0,
    heard: Heap(),
    tickets: Map(),
    is_pending: List.filled(answer_count, false),
  }
}

pub fn Queue.is_empty(self) -> Bool { @slots.is_empty() }

pub fn Queue.has(self, answer: AnswerId) -> Bool { @is_pending[Int(answer)] }

pub fn Queue.has_heard(self) -> Bool { not @heard.is_empty() }

pub fn Queue.push(edit self, pending: Pending) {
  require not @has(pending.answer)

  ticket: Size = @first_ticket + @slots.size
  @slots.push_back(pending)
  @tickets[pending.answer] = ticket
  @is_pending[Int(pending.answer)] = true
  if pending.heard_at is not none { @heard.push(ticket, is_earlier) }
}

pub fn Queue.mark_heard(edit self, answer: AnswerId, now: Millis) {
  require @has(answer)

  ticket = @tickets[answer]
  pending = @slots[ticket - @first_ticket] else panic("a ticket's copy has left")
  @slots.set(ticket - @first_ticket, Pending { ..pending, heard_at: now })
  if pending.heard_at is none { @heard.push(ticket, is_earlier) }
}

pub fn Queue.pop_first(edit self) -> Pending {
  require not @is_empty()

  @remove(0)
}

pub fn Queue.pop_first_heard(edit self) -> Pending {
  require @has_heard()

  ticket = @heard.peek() else panic("no copy was heard")
  @remove(ticket - @first_ticket)
}

// No copy that's ahead of this one may have been heard.
fn Queue.remove(edit self, at: Int) -> Pending {
  pending = @slots[at] else panic("a ticket's copy has left")
  @slots.set(at, none)
  @is_pending[Int(pending.answer)] = false
  if pending.heard_at is not none { @heard.pop(is_earlier) }
  while not @slots.is_empty() and @slots[0] is none {
    @slots.pop_front()
    @first_ticket += 1
  }

  pending
}
