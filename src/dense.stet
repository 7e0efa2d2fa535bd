// Finds the frequent keys of a shard whose keys are of two bytes, with a counter for each that
// there could be. Over half of the pairs of words in prose go to such shards.
import ./boxes { KeyBox, PackedKey }
import ./sieve { Frequent, true_count }

const key_count = 1 << 16

// With fewer keys than this, clearing the counters would take longer than sifting.
pub const fewest_keys = 1 << 13

// Does what a sieve's `sift` and `answer` would. Returns none, and changes nothing, if every key is
// frequent, since an answer wouldn't then fit in its key's place.
pub fn sift(edit held: [KeyBox], tallied: [(PackedKey, Int)], minimum: Int) -> Frequent? {
  require minimum >= 1
  claim if result is some(frequent) { frequent.is_right(old held, 2, tallied, minimum) }
  claim if result is none {
    held == old held
      and every key in 0..key_count { true_count(held, 2, tallied, u64(key)) >= minimum }
  }

  var counts = List.filled(key_count, 0)
  for i, box in held {
    count_keys(box, edit counts, held[min(i + 1, held.size - 1)])
  }

  for i, (key, count) in tallied {
    invariant every other: PackedKey {
      true_count(held, 2, tallied[..i], other)
        == if other < key_count { counts[Int(other)] } else { 0 }
    }

    counts[Int(key)] += count
  }

  var frequent = Frequent { keys: [], counts: [] }, answers = List<u16>.filled(key_count, 0)
  for key, count in counts {
    invariant frequent.keys.size == frequent.counts.size <= key
    invariant frequent.keys.size < key or every other in 0..key { counts[other] >= minimum }
    invariant every i, other in frequent.keys {
      other < key and frequent.counts[i] == counts[Int(other)] >= minimum
    }

    invariant every other in 0..key { counts[other] < minimum or frequent.keys.has(u64(other)) }

    if count >= minimum {
      frequent.keys.push(u64(key))
      frequent.counts.push(count)
      answers[key] = try u16.of(frequent.keys.size)
    }
  }

  for i in 0..held.size {
    boxes.prefetch_box(held, i + 1)
    size = boxes.key_count(held[i], 2)
    held[i].truncate(2 * size)
    answer_keys(edit held[i], answers)
    held[i].grow_to(boxes.answers_size(size, is_wide: false), 0)
  }

  frequent
}

fn count_keys(box: [u8], edit counts: [Int], next_box: [u8]) {
  require counts.size == key_count
  claim every key: PackedKey {
    boxes.times_among(box, 2, max((box.size - 6) / 2, 0), key)
      == if key < key_count { counts[Int(key)] - (old counts)[Int(key)] } else { 0 }
  }

  spec var done = 0
  for at in 0..box.size - 7 by 2 {
    invariant 2 * done == at
    invariant every key: PackedKey {
      boxes.times_among(box, 2, done, key)
        == if key < key_count { counts[Int(key)] - (old counts)[Int(key)] } else { 0 }
    }

    spec done += 1
    next_box.prefetch(at)
    counts[box.load_le16(at)] += 1
  }
}

fn answer_keys(edit keys: [u8], answers: [u16]) {
  require answers.size == key_count

  for at in 0..keys.size - 1 by 2 { keys.store_le16(at, answers[keys.load_le16(at)]) }
}
