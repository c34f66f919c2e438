// A suppression set that's a list, sorted by interface and then by answer. A lookup is a binary
// search, and adding a new answer moves all those that come after it.
import ./bucket { Millis }
import ./log { InterfaceId }
import ./suppression { Heard, SuppressionSet, is_recent }

const min_sweep_size = 16

// Expired entries are swept out whenever the list has doubled, which costs a constant for each add.
pub type SortedList { window_ms: Millis, entries: List<Heard>, sweep_size: Int }

pub fn SortedList.new(window_ms: Millis) -> SortedList {
  SortedList { window_ms, entries: [], sweep_size: min_sweep_size }
}

pub SortedList is SuppressionSet {
  fn add(edit self, take heard: Heard) {
    if @entries.size >= @sweep_size { @sweep(heard.time) }

    at = @position(heard.interface, heard.answer)
    if at < @entries.size and @entries[at].is_of(heard.interface, heard.answer) {
      @entries[at].time = heard.time
    } else {
      @entries.insert(at, heard)
    }
  }

  fn last_heard(self, interface: InterfaceId, answer: [u8]) -> Millis? {
    entry = try @entries.get(@position(interface, answer))
    if entry.is_of(interface, answer) { entry.time } else { none }
  }
}

// Returns where the answer is, or else where it belongs.
fn SortedList.position(self, interface: InterfaceId, answer: [u8]) -> Int {
  @entries.partition_point(entry => {
    if entry.interface == interface { entry.answer < answer } else { entry.interface < interface }
  })
}

fn SortedList.sweep(edit self, now: Millis) {
  @entries.retain(entry => is_recent(entry.time, now, @window_ms))
  @sweep_size = max(2 * @entries.size, min_sweep_size)
}
