// A suppression set that's a hash table, with open addressing. Other hosts choose the answers, so
// they're hashed with a secret key, and nobody can send answers that all collide.
import siphash
import ./bucket { Millis }
import ./log { InterfaceId }
import ./suppression { Heard, SuppressionSet, is_recent }

pub type SecretKey = [u8; 16]

const min_slots = 64

// The hash is kept so that a rebuild doesn't have to work it out again.
data Entry { hash: u64, heard: Heard }

// A slot is 8 bytes, so a search seldom leaves its cache line. `tag` is the top of the entry's
// hash, and rules out nearly every other answer without reading its entry.
data Slot { tag: u32, entry: u32 }

const empty = Slot { tag: 0, entry: 0 }

// The number of slots is a power of two, and at most half of them are used. Nothing is removed
// except by a rebuild, so an empty slot always ends a search.
pub type HashTable { key: SecretKey, window_ms: Millis, entries: List<Entry>, slots: List<Slot> }
  where slots.size > 0

pub fn random_key() -> SecretKey {
  claim any Random.bytes(_) returned drawn { result[..] == drawn }

  var key: SecretKey = [0; 16]
  key.copy_from(Random.bytes(key.size))
  key
}

pub fn HashTable.new(window_ms: Millis, key: SecretKey) -> HashTable {
  HashTable { key, window_ms, entries: [], slots: List.filled(min_slots, empty) }
}

pub HashTable is SuppressionSet {
  fn add(edit self, take heard: Heard) {
    if @entries.size >= @slots.size / 2 { @rebuild(heard.time) }

    hash = @hash(heard.interface, heard.answer)
    at = @find_slot(hash, heard.interface, heard.answer)
    if @slots[at] == empty {
      @slots[at] = Slot { tag: tag_of(hash), entry: u32(@entries.size) }
      @entries.push(Entry { hash, heard })
    } else {
      @entries[@slots[at].entry].heard.time = heard.time
    }
  }

  fn last_heard(self, interface: InterfaceId, answer: [u8]) -> Millis? {
    slot = @slots[@find_slot(@hash(interface, answer), interface, answer)]
    if slot == empty { none } else { @entries[slot.entry].heard.time }
  }
}

fn HashTable.hash(self, interface: InterfaceId, answer: [u8]) -> u64 {
  siphash.siphash13(@key, u64(interface), answer)
}

// The low bit is set, so that no slot in use looks empty.
fn tag_of(hash: u64) -> u32 { u32(hash >> 32) | 1 }

// Returns the slot that has the answer, or else the empty one where it belongs. The whole answer is
// compared, so a collision can cost time but never changes a decision.
inline fn HashTable.find_slot(self, hash: u64, interface: InterfaceId, answer: [u8]) -> Int {
  tag = tag_of(hash)
  probe(
    @slots,
    hash,
    slot => slot.tag == tag and @entries[slot.entry].heard.is_of(interface, answer),
  )
}

// Returns the first slot on the hash's path that's empty or that matches.
inline fn probe(slots: [Slot], hash: u64, matches: fn(Slot) -> Bool) -> Int {
  require slots.size > 0

  mask = slots.size - 1
  var at = Int(hash & u64(mask))
  while slots[at] != empty and not matches(slots[at]) { at = (at + 1) & mask }
  at
}

// Drops the expired entries, and grows or shrinks the table until it's at most a quarter full. As
// many adds as there are entries left can then come before the next rebuild.
fn HashTable.rebuild(edit self, now: Millis) {
  @entries.retain(entry => is_recent(entry.heard.time, now, @window_ms))

  var slot_count: Size = min_slots
  while slot_count < 4 * @entries.size { slot_count *= 2 }
  var slots = List.filled(slot_count, empty)
  for index, entry in @entries {
    slots[probe(slots, entry.hash, _ => false)] = Slot {
      tag: tag_of(entry.hash),
      entry: u32(index),
    }
  }

  @slots = slots
}
