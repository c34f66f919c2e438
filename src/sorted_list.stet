// A suppression set that's a list, sorted by interface and then by answer. A lookup is a binary
// search, and adding a new answer moves all those that come after it.
import ./bucket { Millis }
import ./log { InterfaceId }
import ./suppression { Heard, SuppressionSet, is_recent }

const min_sweep_size = 16

// `order` is the sorted list. It holds positions in `entries`, so that an insertion moves 4 bytes
// for each answer and not 32. Expired entries are swept out whenever the list has grown by a
// quarter, which costs a constant for each add.
pub type SortedList { window_ms: Millis, entries: List<Heard>, order: List<u32>, sweep_size: Int }

pub fn SortedList.new(window_ms: Millis) -> SortedList {
  SortedList { window_ms, entries: [], order: [], sweep_size: min_sweep_size }
}

pub SortedList is SuppressionSet {
  fn add(edit self, take heard: Heard) {
    if @entries.size >= @sweep_size { @sweep(heard.time) }

    at = @position(heard.interface, heard.answer)
    if @order.get(at) is some(index) and @entries[index].is_of(heard.interface, heard.answer) {
      @entries[index].time = heard.time
    } else {
      @order.insert(at, u32(@entries.size))
      @entries.push(heard)
    }
  }

  fn last_heard(self, interface: InterfaceId, answer: [u8]) -> Millis? {
    entry = @entries[try @order.get(@position(interface, answer))]
    if entry.is_of(interface, answer) { entry.time } else { none }
  }
}

// Returns where the answer is in `order`, or else where it belongs.
fn SortedList.position(self, interface: InterfaceId, answer: [u8]) -> Int {
  @order.partition_point(index => {
    entry = @entries[index]
    if entry.interface == interface { entry.answer < answer } else { entry.interface < interface }
  })
}

fn SortedList.sweep(edit self, now: Millis) {
  var kept = List<Heard>()
  for index in @order {
    if is_recent(@entries[index].time, now, @window_ms) { kept.push(@entries[index]) }
  }

  @entries = kept
  @order = List.filled_by(@entries.size, index => u32(index))
  @sweep_size = max(@entries.size + @entries.size / 4, min_sweep_size)
}
