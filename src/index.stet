// Finds the ids of frequent pairs, for text that isn't held. It never changes, so all threads can
// read it at once.
import ./boxes { Packing, shard_count }
import ./hashing { scramble }
import ./listing { Id, no_id }
import ./pairs { Pair }

const batch_size = 512

// A hash table of ids, with open addressing. Its shards are all of one size and in one list, so
// that they can be filled side by side. The pairs themselves stay in their level.
pub type Index { slots: List<Id>, shard_size: Size, packing: Packing, seed: u64 }

// The slot to look in next for one of the pairs. tally.stet says why they're probed in sweeps.
data Probe { pair: Int, slot: Int }

// The id of `pairs[i]` is i + 1, and shard s has those from `bounds[s]` up to `bounds[s + 1]`.
pub fn Index.of(pairs: [Pair], bounds: [Id], packing: Packing, seed: u64) -> Index {
  // Many lookups find nothing, and those are only quick if at least half of the slots are empty.
  var largest: Size = 0
  for shard in 0..shard_count { largest = max(largest, bounds[shard + 1] - bounds[shard]) }
  shard_size = 2 << largest.bit_width()

  var slots = List.filled(shard_count * shard_size, no_id)
  slots.parallel_chunks(shard_size, (start, edit own) => {
    for i in bounds[start / shard_size]..bounds[start / shard_size + 1] {
      var at = home(pairs[i], seed, own.size)
      while own[at] != no_id { at = (at + 1) & (own.size - 1) }
      own[at] = i + 1
    }
  })

  Index { slots, shard_size, packing, seed }
}

inline fn home(pair: Pair, seed: u64, size: Size) -> Int {
  Int(scramble(pair.bits, seed) & u64(size - 1))
}

// Returns the id of each of `wanted`, or `no_id`. `pairs` is what the index was made of.
pub fn Index.ids_of(self, wanted: [Pair], pairs: [Pair]) -> List<Id> {
  var ids = List.filled(wanted.size, no_id), probes = List<Probe>()
  if pairs.is_empty() { return ids }

  slots = @slots[..]
  mask = @shard_size - 1
  for start in 0..wanted.size by batch_size {
    for i in start..min(start + batch_size, wanted.size) {
      shard = @packing.shard_of(wanted[i].front(), wanted[i].back())
      slot = Int(shard) * @shard_size + home(wanted[i], @seed, @shard_size)
      slots.prefetch(slot)
      probes.push(Probe { pair: i, slot })
    }

    while not probes.is_empty() {
      for probe in probes {
        ids[probe.pair] = slots[probe.slot]
        pairs.prefetch(Int(slots[probe.slot]) - 1)
      }

      var unsettled: Size = 0
      for i in 0..probes.size {
        probe = probes[i]
        id = ids[probe.pair]
        probes[unsettled] = Probe {
          ..probe,
          slot: (probe.slot & ~mask) | ((probe.slot + 1) & mask),
        }

        unsettled += Int((pairs[max(id, 1) - 1].bits != wanted[probe.pair].bits) & (id != no_id))
      }

      probes.truncate(unsettled)
    }
  }

  ids
}
