// A suppression set that's a list, sorted by interface and then by answer. A lookup is a binary
// search, and adding a new answer moves all those that come after it.
import ./bucket { Millis }
import ./log { InterfaceId }
import ./suppression { Heard, SuppressionSet, is_recent }

const min_sweep_size = 16

// `order` is the sorted list. It holds positions in `entries`, so that an insertion moves 4 bytes
// for each answer and not 32. Expired entries are swept out whenever the list has grown by a
// quarter, which costs a constant for each add.
pub type SortedList { window_ms: Millis, entries: List<Heard>, order: List<u32>, sweep_size: Int }
  // `order` lists each of the entries, in order, and no two are of the same answer.
  claim every index in @order { index < @entries.size }
  claim every index in 0..@entries.size {
    any listed in @order { listed == index }
  }
  claim every later in 0..@order.size {
    every earlier in 0..later {
      sorts_before(@entries[@order[earlier]], @entries[@order[later]])
    }
  }

spec fn sorts_before(a: Heard, b: Heard) -> Bool {
  a.interface < b.interface or (a.interface == b.interface and a.answer < b.answer)
}

pub fn SortedList.new(window_ms: Millis) -> SortedList {
  claim result.window() == window_ms
  claim every heard: Heard { not result.holds(heard) }

  SortedList { window_ms, entries: [], order: [], sweep_size: min_sweep_size }
}

pub SortedList is SuppressionSet {
  spec fn window(self) -> Int { @window_ms }
  spec fn holds(self, heard: Heard) -> Bool { @entries.has(heard) }

  fn add(edit self, take heard: Heard) {
    if @entries.size >= @sweep_size { @sweep(heard.time) }

    at = @position(heard.interface, heard.answer)
    if @order.get(at) is some(index) and @entries[index].is_of(heard.interface, heard.answer) {
      @entries[index].time = heard.time
    } else {
      @order.insert(at, u32(@entries.size))
      @entries.push(heard)
    }
  }

  fn last_heard(self, interface: InterfaceId, answer: [u8]) -> Millis? {
    entry = @entries[try @order.get(@position(interface, answer))]
    if entry.is_of(interface, answer) { entry.time } else { none }
  }
}

// Returns where the answer is in `order`, or else where it belongs.
fn SortedList.position(self, interface: InterfaceId, answer: [u8]) -> Int {
  spec sought = Heard { interface, answer, time: 0 }
  claim 0 <= result <= @order.size
  claim every at in 0..@order.size { sorts_before(@entries[@order[at]], sought) == (at < result) }

  @order.partition_point(index => {
    entry = @entries[index]
    if entry.interface == interface { entry.answer < answer } else { entry.interface < interface }
  })
}

fn SortedList.sweep(edit self, now: Millis) {
  claim @window_ms == old @window_ms
  claim every heard in @entries { (old @entries).has(heard) }
  claim every heard in old @entries { now - heard.time > @window_ms or @entries.has(heard) }

  var kept = List<Heard>()
  for at, index in @order {
    invariant every later in 0..kept.size {
      every earlier in 0..later { sorts_before(kept[earlier], kept[later]) }
    }

    invariant every heard in kept {
      every later in at..@order.size { sorts_before(heard, @entries[@order[later]]) }
    }

    if is_recent(@entries[index].time, now, @window_ms) { kept.push(@entries[index]) }
  }

  @entries = kept
  @order = List.filled_by(@entries.size, index => u32(index))
  @sweep_size = max(@entries.size + @entries.size / 4, min_sweep_size)
}
