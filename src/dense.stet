// Finds the frequent keys of a shard whose keys are of two bytes, with a counter for each that
// there could be. Over half of the pairs of words in prose go to such shards.
import ./boxes { KeyBox, PackedKey }
import ./sieve { Frequent }

const key_count = 1 << 16

// With fewer keys than this, clearing the counters would take longer than sifting.
pub const fewest_keys = 1 << 13

// Does what a sieve's `sift` and `answer` would. Returns none, and changes nothing, if every key is
// frequent, since an answer wouldn't then fit in its key's place.
pub fn sift(edit held: [KeyBox], tallied: [(PackedKey, Int)], minimum: Int) -> Frequent? {
  require minimum >= 1

  var counts = List.filled(key_count, 0)
  for i, box in held {
    count_keys(box, edit counts, held[min(i + 1, held.size - 1)])
  }

  for (key, count) in tallied { counts[Int(key)] += count }

  var frequent = Frequent { keys: [], counts: [] }, answers = List<u16>.filled(key_count, 0)
  for key, count in counts {
    if count >= minimum {
      frequent.keys.push(u64(key))
      frequent.counts.push(count)
      answers[key] = try u16.of(frequent.keys.size)
    }
  }

  for i in 0..held.size {
    boxes.prefetch_box(held, i + 1)
    size = boxes.key_count(held[i], 2)
    held[i].truncate(2 * size)
    answer_keys(edit held[i], answers)
    held[i].grow_to(boxes.answers_size(size, is_wide: false), 0)
  }

  frequent
}

fn count_keys(box: [u8], edit counts: [Int], next_box: [u8]) {
  require counts.size == key_count

  for at in 0..box.size - 7 by 2 {
    next_box.prefetch(at)
    counts[box.load_le16(at)] += 1
  }
}

fn answer_keys(edit keys: [u8], answers: [u16]) {
  require answers.size == key_count

  for at in 0..keys.size - 1 by 2 { keys.store_le16(at, answers[keys.load_le16(at)]) }
}
