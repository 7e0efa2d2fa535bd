// A hash table of counts, for the keys that one shard gets from text that isn't held.
import ./boxes { KeyBox, PackedKey, Width }
import ./hashing { choose, scramble }
import ./sieve { times_tallied }

const initial_slots = 8
const batch_size = 2048

// A large table isn't in the cache, so a later key's slot is fetched while this one is handled.
const prefetch_distance = 40

// A slot is empty if its count is 0.
data Slot { key: PackedKey, count: Int }

// It uses open addressing. Its size is a power of two, and it's never full.
pub type Tally { slots: List<Slot>, used: Size, seed: u64 }

// The slot to look in next for one of a batch's keys.
//
// Whether a slot has the key is hard to predict. So instead of branching on that, a sweep looks in
// one slot for each key of a batch, and keeps the probes that met another key for the next sweep.
data Probe { key: PackedKey, slot: Int }

pub fn Tally.new(seed: u64) -> Tally {
  claim every key: PackedKey { result.count_of(key) == 0 }

  Tally { slots: empty_slots(initial_slots), used: 0, seed }
}

pub spec fn Tally.count_of(self, key: PackedKey) -> Int { count_in(@slots, key) }

// Each key and its count, in no particular order.
pub spec fn Tally.entries(self) -> [(PackedKey, Int)] {
  claim every key: PackedKey { times_tallied(result, key) == @count_of(key) }

  entries_in(@slots)
}

spec fn count_in(slots: [Slot], key: PackedKey) -> Int {
  slots.sum(slot => if slot.key == key { slot.count } else { 0 })
}

spec fn entries_in(slots: [Slot]) -> [(PackedKey, Int)] {
  claim every key: PackedKey { times_tallied(result, key) == count_in(slots, key) }

  slot = slots.last() else return []
  entries_in(slots[..slots.size - 1]) + if slot.count != 0 { [(slot.key, slot.count)] } else { [] }
}

spec fn waiting(probes: [Probe], key: PackedKey) -> Int { probes.count(probe => probe.key == key) }

fn empty_slots(size: Size) -> List<Slot> { List.filled(size, Slot { key: 0, count: 0 }) }

inline fn home(key: PackedKey, seed: u64, size: Size) -> Int {
  Int(scramble(key, seed) & u64(size - 1))
}

pub fn Tally.add(edit self, dealt: [KeyBox], width: Width) {
  // Each key is counted once, as itself.
  claim every key: PackedKey {
    @count_of(key) == (old self).count_of(key) + boxes.times_held(dealt, width, key)
  }

  var batch = List<PackedKey>()
  for i, box in dealt {
    invariant every key: PackedKey {
      @count_of(key) + batch.count_of(key)
        == (old self).count_of(key) + boxes.times_held(dealt[..i], width, key)
    }

    boxes.prefetch_box(dealt, i + 1)
    spec var done = 0
    for at in 0..box.size - 7 by width {
      invariant at == done * width and 0 <= done <= boxes.keys_in(box, width)
      invariant every key: PackedKey {
        @count_of(key) + batch.count_of(key)
          == (old self).count_of(key)
            + boxes.times_held(dealt[..i], width, key)
            + boxes.times_among(box, width, done, key)
      }

      prove boxes.nth_key(box, width, done) == boxes.key_at(box, at, width)
      spec done += 1
      batch.push(boxes.key_at(box, at, width))
      if batch.size == batch_size {
        @count_batch(batch)
        batch.clear()
      }
    }
  }

  @count_batch(batch)
}

fn Tally.count_batch(edit self, batch: [PackedKey]) {
  claim every key: PackedKey {
    @count_of(key) == (old self).count_of(key) + batch.count_of(key)
  }

  // Every key may be new.
  while @used + batch.size > @slots.size / 4 * 3 {
    invariant every key: PackedKey { @count_of(key) == (old self).count_of(key) }

    @grow()
  }

  edit slots = @slots[..]
  var probes = batch.map(key => Probe { key, slot: home(key, @seed, slots.size) })
  var added: Size = 0
  while not probes.is_empty() {
    invariant every key: PackedKey {
      count_in(slots, key) + waiting(probes, key) == (old self).count_of(key) + batch.count_of(key)
    }

    var unsettled: Size = 0
    for probe in probes.first_items(prefetch_distance) { slots.prefetch(probe.slot) }
    spec swept = probes
    for i in 0..probes.size {
      invariant unsettled <= i and probes.size == swept.size and probes[i..] == swept[i..]
      invariant every key: PackedKey {
        count_in(slots, key) + waiting(probes[..unsettled], key) + waiting(swept[i..], key)
          == (old self).count_of(key) + batch.count_of(key)
      }

      if probes.get(i + prefetch_distance) is some(later) { slots.prefetch(later.slot) }

      probe = probes[i]
      next = (probe.slot + 1) & (slots.size - 1)
      is_counted = try_slot(edit slots, probe, edit added)
      spec kept = probes[..unsettled]
      probes[unsettled] = Probe { ..probe, slot: next }
      unsettled += Int(not is_counted)
      prove probes[..unsettled]
        == if is_counted { kept } else { kept + [Probe { ..probe, slot: next }] }
      prove every key: PackedKey {
        waiting(probes[..unsettled], key)
          == waiting(kept, key) + Int(not is_counted and key == probe.key)
      }
    }

    probes.truncate(unsettled)
  }

  @used += added
}

// Counts a probe's key and returns true, unless its slot has another key.
inline fn try_slot(edit slots: [Slot], probe: Probe, edit added: Size) -> Bool {
  claim every key: PackedKey {
    count_in(slots, key) == count_in(old slots, key) + Int(result and key == probe.key)
  }

  edit slot = slots[probe.slot]
  is_new = slot.count == 0
  slot.key = choose(is_new, probe.key, slot.key)
  is_counted = slot.key == probe.key
  slot.count += Int(is_counted)
  added += Int(is_new)
  is_counted
}

fn Tally.grow(edit self) {
  claim every key: PackedKey { @count_of(key) == (old self).count_of(key) }

  var larger = empty_slots(2 * @slots.size)
  for done, slot in take @slots.take() {
    invariant every key: PackedKey { count_in(larger, key) == count_in((old @slots)[..done], key) }

    if slot.count == 0 { continue }
    var at = home(slot.key, @seed, larger.size)
    while larger[at].count != 0 { at = (at + 1) & (larger.size - 1) }
    larger[at] = slot
  }

  @slots = larger
}

// Removes and returns each key and its count, in no particular order.
pub fn Tally.drain(edit self) -> List<(PackedKey, Int)> {
  claim result == (old self).entries()
  claim every key: PackedKey { @count_of(key) == 0 }

  Tally { slots, used, .. } = replace(edit self, Tally.new(@seed))
  var counts = List.filled(used + 1, (u64(0), 0)), kept: Size = 0
  for slot in slots {
    counts[kept] = (slot.key, slot.count)
    kept += Int(slot.count != 0)
  }

  counts.truncate(kept)
  counts
}
