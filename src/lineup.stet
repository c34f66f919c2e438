// A priority queue of tickets. They mostly arrive in order of rank, and those that do take constant
// time, however many there are. Only the others go through a heap.

pub data Place { rank: Int, ticket: Size }

pub type Lineup { in_order: Deque<Place>, others: Heap<Place> }
  claim is_ranked(@in_order.items()) and is_heap(@others.items(), is_before)

fn is_before(a: Place, b: Place) -> Bool { (a.rank, a.ticket) < (b.rank, b.ticket) }

spec fn is_ranked(places: [Place]) -> Bool {
  every later in 0..places.size {
    every earlier in 0..later { not is_before(places[later], places[earlier]) }
  }
}

pub spec fn Lineup.has(self, place: Place) -> Bool {
  @in_order.items().has(place) or @others.items().has(place)
}

pub spec fn Lineup.count(self) -> Int { @in_order.size + @others.size }

pub fn Lineup.new() -> Lineup {
  claim result.first() is none

  Lineup { in_order: Deque(), others: Heap() }
}

// Returns the place with the lowest rank, and of those the lowest ticket.
pub fn Lineup.first(self) -> Place? {
  claim if result is some(first) { @has(first) }
  claim every place: Place {
    if @has(place) { result is some(first) and not is_before(place, first) }
  }

  proof heap_root_is_minimum(@others.items(), is_before)
  if @is_led_by_other() { @others.peek() } else { @in_order.first() }
}

pub fn Lineup.add(edit self, new: Place) {
  claim every place: Place { @has(place) == (place == new or (old self).has(place)) }
  claim @first() == new or @first() == (old self).first()

  if @in_order.last() is some(last) and is_before(new, last) {
    @others.push(new, is_before)
  } else {
    @in_order.push_back(new)
  }
}

pub fn Lineup.remove_first(edit self) {
  proved require @first() is not none
  claim @count() < (old self).count()
  claim every place: Place {
    if @has(place) { (old self).has(place) }
  }

  claim every place: Place {
    if (old self).has(place) { @has(place) or (old self).first() == place }
  }

  if @is_led_by_other() { @others.pop(is_before) } else { @in_order.pop_front() }
}

fn Lineup.is_led_by_other(self) -> Bool {
  other = @others.peek() else return false
  is_before(other, @in_order.first() else return true)
}
