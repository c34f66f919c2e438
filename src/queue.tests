import ./services { Services }

type Which = Int where 0 <= it < 5
type Short = Int where 0 <= it < 8

type Step =
  | push(Which, delay_ms: Short, heard_at: u8?)
  | mark_heard(Which)
  | hurry
  | pop(has_token: Bool)

fn five_answers() -> List<AnswerId> {
  offered = Services.parse("a=1\na=2\na=3\na=4\na=5")
  copy offered.answers_for("a")
}

test "heard copies leave in the order that they were queued, and the rest keep theirs" {
  ids = five_answers()
  var queue = Queue.new(ids.size)
  for answer in ids {
    queue.push(Pending { answer, asked_at: 0, delay_ms: 0, heard_at: none })
  }

  for at in [3, 1, 3] { queue.mark_heard(ids[at], 7) }
  for at in [1, 3] {
    expect queue.pop(7, has_token: false)
      == Pending { answer: ids[at], asked_at: 0, delay_ms: 0, heard_at: 7 }
  }

  expect not queue.has_heard()
  queue.push(Pending { answer: ids[1], asked_at: 8, delay_ms: 0, heard_at: none })
  for at in [0, 2, 4, 1] { expect queue.pop(8, has_token: true).answer == ids[at] }
  expect queue.is_empty()
}

test "it behaves as a plain list does" (steps: List<Step>) {
  ids = five_answers()
  var queue = Queue.new(ids.size), list = List<Pending>()
  for now, step in steps {
    match step {
      :push(which, delay_ms, heard_at) => if list.all(pending => pending.answer != ids[which]) {
        pending = Pending {
          answer: ids[which],
          asked_at: now,
          delay_ms,
          heard_at: heard_at.map(at => Int(at)),
        }

        queue.push(pending)
        list.push(pending)
      }
      :mark_heard(which) => if list.find_where(each => each.answer == ids[which]) is some(at) {
        queue.mark_heard(ids[which], now)
        list[at].heard_at = now
      }
      :hurry => {
        queue.hurry(now)
        for edit pending in list {
          pending.delay_ms = min(pending.delay_ms, now - pending.asked_at)
        }
      }
      :pop(has_token) => {
        first = list.find_where(pending => {
          pending.heard_at is not none or (has_token and pending.asked_at + pending.delay_ms <= now)
        })

        if first is some(at) { expect queue.pop(now, has_token) == list.remove(at) }
      }
    }

    expect queue.is_empty() == list.is_empty()
    expect queue.has_heard() == list.any(pending => pending.heard_at is not none)
    if not queue.has_heard() {
      expect queue.next_ready_at(now)
        == list.map(pending => max(now, pending.asked_at + pending.delay_ms)).min()
    }

    for id in ids {
      expect queue.has(id) == list.any(pending => pending.answer == id)
    }
  }
}
