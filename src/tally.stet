// Counts keys on many threads, with no counter shared between two of them.
//
// The keys are divided into shards by their hash. First each thread sorts the keys that it has
// found into an `Outbox` of its own. Then each shard, on one thread, counts its part of every
// outbox.
import parallel

const shard_bits = 6
const shard_count = 1 << shard_bits
const initial_slots = 8

// A large table isn't in the cache, so a later key's slot is fetched while this one is handled.
const prefetch_distance = 40

pub trait Hashed {
  // The seed is drawn for each run, so that nobody can prepare a text whose keys collide.
  hash(self, seed: u64) -> u64

  // Any value, to put in the slots that aren't in use.
  filler() -> Self
}

// Multiplies, and folds the upper half of the product into the lower.
pub inline fn mix(a: u64, b: u64) -> u64 { (a *% b) ^ a.mul_high(b) }

// This is 2^64 over the golden ratio.
pub const golden: u64 = 0x9e37_79b9_7f4a_7c15

// It takes the hash's top bits, because the tables use the bottom ones.
inline fn shard_of(hash: u64) -> Int { Int(hash >> (64 - shard_bits)) }

// A slot is empty if its value is 0.
type Slot<K> { key: K, value: Int }

// A hash table with open addressing. Its size is a power of two, and it's never full.
type Table<K> { slots: List<Slot<K>>, used: Size }

fn empty_table<K: Hashed + Copy + Owned>(size: Size) -> Table<K> {
  Table { slots: List.filled(size, Slot { key: K.filler(), value: 0 }), used: 0 }
}

inline fn Table.home(self, hash: u64) -> Int { Int(hash & u64(@slots.size - 1)) }

// Returns the slot that holds the key, or else the empty one where it belongs.
inline fn Table.find<K: Equal>(self, key: K, hash: u64) -> Int {
  var at = @home(hash)
  while @slots[at].key != key and @slots[at].value != 0 { at = (at + 1) & (@slots.size - 1) }
  at
}

fn Table.count_all<K: Hashed + Equal + Copy + Owned>(edit self, keys: [K], seed: u64) {
  for i, key in keys {
    if keys.get(i + prefetch_distance) is some(later) { @slots.prefetch(@home(later.hash(seed))) }

    edit slot = @slots[@find(key, key.hash(seed))]
    slot.value += 1
    if slot.value > 1 { continue }

    slot.key = key
    @used += 1
    if @used > @slots.size / 4 * 3 { @grow(seed) }
  }
}

fn Table.grow<K: Hashed + Equal + Copy + Owned>(edit self, seed: u64) {
  var larger = empty_table<K>(2 * @slots.size)
  for slot in take @slots.take() {
    if slot.value != 0 {
      larger.slots[larger.find(slot.key, slot.key.hash(seed))] = slot
    }
  }

  @slots = take larger.slots
}

// Keys on their way from the thread that found them to the shards that count them.
pub type Outbox<K> { by_shard: List<List<K>> }

pub type Tally<K> { shards: List<Table<K>>, seed: u64 }

pub fn Tally.new<K: Hashed + Copy + Owned>(seed: u64) -> Tally<K> {
  Tally { shards: List.filled_by(shard_count, _ => empty_table<K>(initial_slots)), seed }
}

pub fn deal<K: Hashed + Copy + Owned>(keys: [K], seed: u64) -> Outbox<K> {
  var by_shard = List.filled_by(shard_count, _ => List<K>())
  for key in keys { by_shard[shard_of(key.hash(seed))].push(key) }
  Outbox { by_shard }
}

// The outboxes have to have been dealt with this tally's seed.
pub fn Tally.add<K: Hashed + Equal + Copy + Owned>(edit self, outboxes: [Outbox<K>]) {
  @shards.parallel_each((shard, edit table) => {
    for outbox in outboxes { table.count_all(outbox.by_shard[shard], @seed) }
  })
}

// The number of different keys.
pub fn Tally.size(self) -> Int { @shards.sum(table => table.used) }

// Returns the keys that reached the minimum, with their counts, in no particular order.
pub fn Tally.frequent<K: Copy>(take self, minimum: Int) -> List<(K, Int)> {
  require minimum >= 1

  var kept = List.filled_by(shard_count, _ => List<(K, Int)>())
  edit shards = @shards[..]
  parallel.each_index(shard_count, shard => {
    for slot in take shards[shard].slots.take() {
      if slot.value >= minimum { kept[shard].push((slot.key, slot.value)) }
    }
  })

  kept.flatten()
}

// Gives each key a number. It never changes, so all threads can read it at once.
pub type Index<K> { shards: List<Table<K>>, seed: u64 }

// The keys have to be different from each other, and no number may be 0.
pub fn Index.of<K: Hashed + Equal + Copy + Owned>(entries: [(K, u32)], seed: u64) -> Index<K> {
  var by_shard = List.filled_by(shard_count, _ => List<Size>())
  for i, (key, _) in entries { by_shard[shard_of(key.hash(seed))].push(i) }

  shards = parallel.map(by_shard, own => {
    // Many lookups find nothing, and those are only quick if at least half of the slots are empty.
    var table = empty_table<K>(2 << own.size.bit_width())
    for i in own {
      (key, number) = entries[i]
      table.slots[table.find(key, key.hash(seed))] = Slot { key, value: Int(number) }
    }

    table.used = own.size
    table
  })

  Index { shards, seed }
}

// Returns each key's number, or 0 if it has none.
pub fn Index.numbers_of<K: Hashed + Equal>(self, keys: [K]) -> List<u32> {
  hashes = keys.map(key => key.hash(@seed))
  List.filled_by(keys.size, i => {
    if hashes.get(i + prefetch_distance) is some(later) {
      ahead = @shards[shard_of(later)]
      ahead.slots.prefetch(ahead.home(later))
    }

    table = @shards[shard_of(hashes[i])]
    u32(table.slots[table.find(keys[i], hashes[i])].value)
  })
}
