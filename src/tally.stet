// Counts keys on many threads, with no counter shared between two of them.
//
// The keys are divided into shards by their hash. First each thread sorts the keys that it has
// found into an `Outbox` of its own. Then each shard, on one thread, counts its part of every
// outbox.
import parallel

const shard_bits = 6
const shard_count = 1 << shard_bits
const initial_slots = 8
const batch_size = 2048

// A large table isn't in the cache, so a later key's slot is fetched while this one is handled.
const prefetch_distance = 40

pub trait Hashed {
  // The seed is drawn for each run, so that it's hard to prepare a text whose keys collide.
  hash(self, seed: u64) -> u64

  // Any value, to put in the slots that aren't in use.
  filler() -> Self

  // These are `==` and a conditional assignment, with no branch if the key's type allows.
  is_same(self, other: Self) -> Bool
  set_if(edit self, condition: Bool, other: Self)
}

// Multiplies, and folds the upper half of the product into the lower.
pub inline fn mix(a: u64, b: u64) -> u64 { (a *% b) ^ a.mul_high(b) }

// Returns `a` if the condition holds and otherwise `b`, with no branch.
pub inline fn choose(condition: Bool, a: u64, b: u64) -> u64 {
  b ^ ((a ^ b) & (0 -% u64(Int(condition))))
}

// This is 2^64 over the golden ratio.
pub const golden: u64 = 0x9e37_79b9_7f4a_7c15

// It takes the hash's top bits, because the tables use the bottom ones.
inline fn shard_of(hash: u64) -> Int { Int(hash >> (64 - shard_bits)) }

// A slot is empty if its value is 0.
type Slot<K> { key: K, value: Int }

// A hash table with open addressing. Its size is a power of two, and it's never full.
type Table<K> { slots: List<Slot<K>>, used: Size }

// The slot to look in next for one of a batch's keys.
//
// Whether a slot has the key is hard to predict. So instead of branching on that, a sweep looks in
// one slot for each key of a batch, and keeps the probes that met another key for the next sweep.
type Probe { key: Int, slot: Int }

fn empty_slots<K: Hashed + Copy + Owned>(size: Size) -> List<Slot<K>> {
  List.filled(size, Slot { key: K.filler(), value: 0 })
}

inline fn home(hash: u64, size: Size) -> Int { Int(hash & u64(size - 1)) }

// Adds a key that isn't in the slots yet.
inline fn place<K: Hashed + Owned>(edit slots: [Slot<K>], take slot: Slot<K>, seed: u64) {
  var at = home(slot.key.hash(seed), slots.size)
  while slots[at].value != 0 { at = (at + 1) & (slots.size - 1) }
  slots[at] = slot
}

fn Table.count_batch<K: Hashed + Copy + Owned>(edit self, batch: [K], seed: u64) {
  // Every key may be new.
  while @used + batch.size > @slots.size / 4 * 3 { @grow(seed) }

  edit slots = @slots[..]
  var probes =
    List.filled_by(batch.size, i => Probe { key: i, slot: home(batch[i].hash(seed), slots.size) })
  var added: Size = 0
  while not probes.is_empty() {
    var unsettled: Size = 0
    for probe in probes.first_items(prefetch_distance) { slots.prefetch(probe.slot) }
    for i in 0..probes.size {
      if probes.get(i + prefetch_distance) is some(later) { slots.prefetch(later.slot) }

      probe = probes[i]
      next = (probe.slot + 1) & (slots.size - 1)
      edit slot = slots[probe.slot]
      is_new = slot.value == 0
      slot.key.set_if(is_new, batch[probe.key])
      is_counted = slot.key.is_same(batch[probe.key])
      slot.value += Int(is_counted)
      added += Int(is_new)
      probes[unsettled] = Probe { ..probe, slot: next }
      unsettled += Int(not is_counted)
    }

    probes.truncate(unsettled)
  }

  @used += added
}

fn Table.grow<K: Hashed + Copy + Owned>(edit self, seed: u64) {
  var larger = empty_slots<K>(2 * @slots.size)
  for slot in take @slots.take() {
    if slot.value != 0 { place(edit larger, slot, seed) }
  }

  @slots = larger
}

// Keys on their way from the thread that found them to the shards that count them.
pub type Outbox<K> { by_shard: List<List<K>> }

pub type Tally<K> { shards: List<Table<K>>, seed: u64 }

pub fn Tally.new<K: Hashed + Copy + Owned>(seed: u64) -> Tally<K> {
  Tally {
    shards: List.filled_by(shard_count, _ => Table {
      slots: empty_slots<K>(initial_slots),
      used: 0,
    }),
    seed,
  }
}

pub fn deal<K: Hashed + Copy + Owned>(keys: [K], seed: u64) -> Outbox<K> {
  var by_shard = List.filled_by(shard_count, _ => List<K>())
  for edit own in by_shard { own.reserve(keys.size / shard_count * 5 / 4) }
  for key in keys { by_shard[shard_of(key.hash(seed))].push(key) }
  Outbox { by_shard }
}

// The outboxes have to have been dealt with this tally's seed.
pub fn Tally.add<K: Hashed + Copy + Owned>(edit self, outboxes: [Outbox<K>]) {
  @shards.parallel_each((shard, edit table) => {
    for outbox in outboxes {
      for batch in outbox.by_shard[shard].chunks(batch_size) { table.count_batch(batch, @seed) }
    }
  })
}

// The number of different keys.
pub fn Tally.size(self) -> Int { @shards.sum(table => table.used) }

// Returns the keys that reached the minimum, with their counts, in no particular order.
pub fn Tally.frequent<K: Copy>(take self, minimum: Int) -> List<(K, Int)> {
  require minimum >= 1

  var kept = List.filled_by(shard_count, _ => List<(K, Int)>())
  edit shards = @shards[..]
  parallel.each_index(shard_count, shard => {
    for slot in take shards[shard].slots.take() {
      if slot.value >= minimum { kept[shard].push((slot.key, slot.value)) }
    }
  })

  kept.flatten()
}

// Gives each key a number. It never changes, so all threads can read it at once. Its shards are all
// of one size and in one list, so that a lookup needn't find its shard first.
pub type Index<K> { slots: List<Slot<K>>, shard_size: Size, seed: u64 }

// The keys have to be different from each other, and no number may be 0.
pub fn Index.of<K: Hashed + Copy + Owned>(entries: [(K, u32)], seed: u64) -> Index<K> {
  var by_shard = List.filled_by(shard_count, _ => List<Size>())
  for i, (key, _) in entries { by_shard[shard_of(key.hash(seed))].push(i) }

  // Many lookups find nothing, and those are only quick if at least half of the slots are empty.
  largest = by_shard.map(own => own.size).max() else panic("there are shards")
  shard_size = 2 << largest.bit_width()
  var slots = empty_slots<K>(shard_count * shard_size)
  slots.parallel_chunks(shard_size, (start, edit shard) => {
    for i in by_shard[start / shard_size] {
      (key, number) = entries[i]
      place(edit shard, Slot { key, value: Int(number) }, seed)
    }
  })

  Index { slots, shard_size, seed }
}

// Returns each key's number, or 0 if it has none.
pub fn Index.numbers_of<K: Hashed>(self, keys: [K]) -> List<u32> {
  var numbers = List<u32>.filled(keys.size, 0), probes = List<Probe>()
  slots = @slots[..]
  mask = @shard_size - 1
  for start in 0..keys.size by batch_size {
    batch = keys[start..min(start + batch_size, keys.size)]
    edit found = numbers[start..start + batch.size]
    for i, key in batch {
      hash = key.hash(@seed)
      probes.push(Probe { key: i, slot: shard_of(hash) * @shard_size + home(hash, @shard_size) })
    }

    while not probes.is_empty() {
      var unsettled: Size = 0
      for probe in probes.first_items(prefetch_distance) { slots.prefetch(probe.slot) }
      for i in 0..probes.size {
        if probes.get(i + prefetch_distance) is some(later) { slots.prefetch(later.slot) }

        probe = probes[i]
        slot = slots[probe.slot]
        found[probe.key] = u32(slot.value)
        probes[unsettled] = Probe {
          ..probe,
          slot: (probe.slot & ~mask) | ((probe.slot + 1) & mask),
        }

        unsettled += Int((not slot.key.is_same(batch[probe.key])) & (slot.value != 0))
      }

      probes.truncate(unsettled)
    }
  }

  numbers
}
