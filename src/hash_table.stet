// A suppression set that's a hash table, with open addressing. Other hosts choose the answers, so
// they're hashed with a secret key, and nobody can send answers that all collide.
import siphash
import ./bucket { Millis }
import ./log { InterfaceId }
import ./suppression { Heard, SuppressionSet, is_recent }

pub type SecretKey = [u8; 16]

const min_slots = 64

// The hash is kept so that a rebuild doesn't have to work it out again.
data TableEntry { hash: u64, heard: Heard }

// A slot is 8 bytes, so a search seldom leaves its cache line. `tag` is the top of the entry's
// hash, and rules out nearly every other answer without reading its entry.
data Slot { tag: u32, entry: u32 }

const empty = Slot { tag: 0, entry: 0 }

// The number of slots is a power of two, and at most half of them are used. Nothing is removed
// except by a rebuild, so an empty slot always ends a search.
pub type HashTable {
  key: SecretKey,
  window_ms: Millis,
  entries: List<TableEntry>,
  slots: List<Slot>,
} where slots.size > 0
  claim is_power_of_two(@slots.size)
  claim every entry in @entries {
    entry.hash == siphash.siphash13(@key, u64(entry.heard.interface), entry.heard.answer)
  }
  claim are_distinct(@entries)
  claim is_index(@slots, @entries)
  claim used_count(@slots) == @entries.size <= @slots.size / 2
  claim every method { @key == old @key }

spec fn used_count(slots: [Slot]) -> Int { slots.count(slot => slot != empty) }

spec fn is_power_of_two(n: Int) -> Bool { n > 0 and (n & (n - 1)) == 0 }

// No two entries are of the same answer.
spec fn are_distinct(entries: [TableEntry]) -> Bool {
  every later in 0..entries.size {
    every earlier in 0..later {
      not entries[earlier].heard.is_of(entries[later].heard.interface, entries[later].heard.answer)
    }
  }
}

// Each slot in use points at an entry, and each entry can be found.
spec fn is_index(slots: [Slot], entries: [TableEntry]) -> Bool {
  (every slot in slots { slot == empty or slot.entry < entries.size })
    and every index, entry in entries { leads_to(slots, entry.hash, index) }
}

// A search for the hash gets to the slot of entry `index` before it meets an empty one.
spec fn leads_to(slots: [Slot], hash: u64, index: Int) -> Bool {
  any at, slot in slots {
    slot != empty and slot.entry == index and slot.tag == tag_of(hash) and reaches(slots, hash, at)
  }
}

spec fn reaches(slots: [Slot], hash: u64, at: Int) -> Bool {
  every passed in 0..slots.size {
    if is_between(home(hash, slots.size), passed, at) { slots[passed] != empty }
  }
}

// Where a search for the hash starts.
spec fn home(hash: u64, slot_count: Int) -> Int {
  opaque

  claim if slot_count > 0 { 0 <= result < slot_count }

  Int(hash) & (slot_count - 1)
}

// Whether a search that goes from `start` to `end`, wrapping around, passes over `at`.
spec fn is_between(start: Int, at: Int, end: Int) -> Bool {
  if start <= end { start <= at < end } else { start <= at or at < end }
}

pub fn random_key() -> SecretKey {
  claim any Random.bytes(_) returned drawn { result[..] == drawn }

  var key: SecretKey = [0; 16]
  key.copy_from(Random.bytes(key.size))
  key
}

pub fn HashTable.new(window_ms: Millis, key: SecretKey) -> HashTable {
  claim result.key == key and result.window() == window_ms
  claim every heard: Heard { not result.holds(heard) }

  HashTable { key, window_ms, entries: [], slots: List.filled(min_slots, empty) }
}

pub HashTable is SuppressionSet {
  spec fn window(self) -> Int { @window_ms }

  spec fn holds(self, heard: Heard) -> Bool {
    any entry in @entries { entry.heard == heard }
  }

  fn add(edit self, take heard: Heard) {
    if @entries.size >= @slots.size / 2 { @rebuild(heard.time) }

    hash = @hash(heard.interface, heard.answer)
    at = @find_slot(hash, heard.interface, heard.answer)
    if @slots[at] == empty {
      @slots[at] = Slot { tag: tag_of(hash), entry: u32(@entries.size) }
      @entries.push(TableEntry { hash, heard })
    } else {
      @entries[@slots[at].entry].heard.time = heard.time
    }
  }

  fn last_heard(self, interface: InterfaceId, answer: [u8]) -> Millis? {
    slot = @slots[@find_slot(@hash(interface, answer), interface, answer)]
    if slot == empty { none } else { @entries[slot.entry].heard.time }
  }
}

fn HashTable.hash(self, interface: InterfaceId, answer: [u8]) -> u64 {
  siphash.siphash13(@key, u64(interface), answer)
}

// The low bit is set, so that no slot in use looks empty.
fn tag_of(hash: u64) -> u32 { u32(hash >> 32) | 1 }

// Returns the slot that has the answer, or else the empty one where it belongs. The whole answer is
// compared, so a collision can cost time but never changes a decision.
inline fn HashTable.find_slot(self, hash: u64, interface: InterfaceId, answer: [u8]) -> Int {
  claim 0 <= result < @slots.size
  claim @slots[result] == empty or @entries[@slots[result].entry].heard.is_of(interface, answer)
  claim reaches(@slots, hash, result)
  claim if @slots[result] == empty {
    every entry in @entries {
      not (entry.hash == hash and entry.heard.is_of(interface, answer))
    }
  }

  tag = tag_of(hash)
  probe(
    @slots,
    hash,
    slot => slot.tag == tag and @entries[slot.entry].heard.is_of(interface, answer),
  )
}

// Returns the first slot on the hash's path that's empty or that matches.
inline fn probe(slots: [Slot], hash: u64, matches: fn(Slot) -> Bool) -> Int {
  require slots.size > 0
  proved require is_power_of_two(slots.size) and used_count(slots) < slots.size
  claim terminates
  claim 0 <= result < slots.size and reaches(slots, hash, result)
  claim slots[result] == empty or matches(slots[result])

  mask = slots.size - 1
  var at = Int(hash & u64(mask))
  spec free = slots.find_where(slot => slot == empty) else 0
  prove slots[free] == empty
  while slots[at] != empty and not matches(slots[at]) {
    decreases if at <= free { free - at } else { free + slots.size - at }
    invariant 0 <= at < slots.size
    invariant every passed in 0..slots.size {
      if is_between(home(hash, slots.size), passed, at) {
        slots[passed] != empty and not matches(slots[passed])
      }
    }

    prove ((at + 1) & mask) == if at == mask { 0 } else { at + 1 } by bits
    at = (at + 1) & mask
  }

  at
}

// Drops the expired entries, and grows or shrinks the table until it's at most a quarter full. As
// many adds as there are entries left can then come before the next rebuild.
fn HashTable.rebuild(edit self, now: Millis) {
  claim @window_ms == old @window_ms and @entries.size < @slots.size / 2
  claim every entry in @entries { (old @entries).has(entry) }
  claim every entry in old @entries { now - entry.heard.time > @window_ms or @entries.has(entry) }

  @entries.retain(entry => is_recent(entry.heard.time, now, @window_ms))

  var slot_count: Size = min_slots
  while slot_count < 4 * @entries.size { slot_count *= 2 }

  var slots = List.filled(slot_count, empty)
  for index, entry in @entries {
    invariant slots.size == slot_count and used_count(slots) == index
    invariant is_index(slots, @entries[..index])

    at = probe(slots, entry.hash, _ => false)
    slots[at] = Slot { tag: tag_of(entry.hash), entry: u32(index) }
    prove leads_to(slots, entry.hash, index)
    prove every done in 0..index { leads_to(slots, @entries[done].hash, done) }
  }

  @slots = slots
}
