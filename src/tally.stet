// A hash table of counts, for the keys that one shard gets from text that isn't held.
import ./boxes { KeyBox, PackedKey, Width }
import ./hashing { choose, scramble }

const initial_slots = 8
const batch_size = 2048

// A large table isn't in the cache, so a later key's slot is fetched while this one is handled.
const prefetch_distance = 40

// A slot is empty if its count is 0.
data Slot { key: PackedKey, count: Int }

// It uses open addressing. Its size is a power of two, and it's never full.
pub type Tally { slots: List<Slot>, used: Size, seed: u64 }

// The slot to look in next for one of a batch's keys.
//
// Whether a slot has the key is hard to predict. So instead of branching on that, a sweep looks in
// one slot for each key of a batch, and keeps the probes that met another key for the next sweep.
data Probe { key: PackedKey, slot: Int }

pub fn Tally.new(seed: u64) -> Tally { Tally { slots: empty_slots(initial_slots), used: 0, seed } }

fn empty_slots(size: Size) -> List<Slot> { List.filled(size, Slot { key: 0, count: 0 }) }

inline fn home(key: PackedKey, seed: u64, size: Size) -> Int {
  Int(scramble(key, seed) & u64(size - 1))
}

pub fn Tally.add(edit self, dealt: [KeyBox], width: Width) {
  var batch = List<PackedKey>()
  for i, box in dealt {
    boxes.prefetch_box(dealt, i + 1)
    boxes.for_each_key(box, width, key => {
      batch.push(key)
      if batch.size == batch_size {
        @count_batch(batch)
        batch.clear()
      }
    })
  }

  @count_batch(batch)
}

fn Tally.count_batch(edit self, batch: [PackedKey]) {
  // Every key may be new.
  while @used + batch.size > @slots.size / 4 * 3 { @grow() }

  edit slots = @slots[..]
  var probes = batch.map(key => Probe { key, slot: home(key, @seed, slots.size) })
  var added: Size = 0
  while not probes.is_empty() {
    var unsettled: Size = 0
    for probe in probes.first_items(prefetch_distance) { slots.prefetch(probe.slot) }
    for i in 0..probes.size {
      if probes.get(i + prefetch_distance) is some(later) { slots.prefetch(later.slot) }

      probe = probes[i]
      next = (probe.slot + 1) & (slots.size - 1)
      edit slot = slots[probe.slot]
      is_new = slot.count == 0
      slot.key = choose(is_new, probe.key, slot.key)
      is_counted = slot.key == probe.key
      slot.count += Int(is_counted)
      added += Int(is_new)
      probes[unsettled] = Probe { ..probe, slot: next }
      unsettled += Int(not is_counted)
    }

    probes.truncate(unsettled)
  }

  @used += added
}

fn Tally.grow(edit self) {
  var larger = empty_slots(2 * @slots.size)
  for slot in take @slots.take() {
    if slot.count == 0 { continue }
    var at = home(slot.key, @seed, larger.size)
    while larger[at].count != 0 { at = (at + 1) & (larger.size - 1) }
    larger[at] = slot
  }

  @slots = larger
}

// Removes and returns each key and its count, in no particular order.
pub fn Tally.drain(edit self) -> List<(PackedKey, Int)> {
  Tally { slots, used, .. } = replace(edit self, Tally.new(@seed))
  var counts = List.filled(used + 1, (u64(0), 0)), kept: Size = 0
  for slot in slots {
    counts[kept] = (slot.key, slot.count)
    kept += Int(slot.count != 0)
  }

  counts.truncate(kept)
  counts
}
