import ./samples { box_with }

type Minimum = Int where 1 <= it <= 4

// Compares the frequent keys with a Map's, and checks the answer to each key.
fn check_sift(
  held: [List<PackedKey>],
  tallied: [(PackedKey, Int)],
  minimum: Int,
  seed: u64,
  width: Width,
) {
  var model = Map.of_pairs(tallied.list())
  for key in held.flatten() { model.increment(key) }

  // It has been used before, as it usually is.
  var sieve = Sieve.new(), dealt = held.map(keys => box_with(keys, width))
  earlier = [box_with([1, 1, 2], 1)].list()
  _ = sieve.sift(earlier, 1, [(3, 1 << 20)], 1, seed)

  frequent = sieve.sift(dealt, width, tallied, minimum, seed)
  sieve.answer(edit dealt, width)
  expect List.filled_by(frequent.keys.size, i => (frequent.keys[i], frequent.counts[i])).sorted()
    == model.map((key, count) => (key, count)).filter(((_, count)) => count >= minimum).sorted()

  for i, keys in held {
    answers = if boxes.has_wide_answers(frequent.keys.size) {
      dealt[i].load_le32s(answer => Int(answer))
    } else {
      dealt[i].load_le16s(answer => Int(answer))
    }

    expect answers[keys.size..].all(answer => answer == 0)
    expect answers[..keys.size].map(answer => frequent.keys.get(answer - 1) else u64.max_value())
      == keys.map(key => if (model.get(key) else 0) >= minimum { key } else { u64.max_value() })
  }
}

test "a sieve agrees with a Map" (
  held: List<List<u8>>,
  tallied: List<(u8, Minimum)>,
  minimum: Minimum,
  seed: u64,
  width: Width,
) {
  check_sift(
    held.map(keys => keys.map(key => u64(key))),
    Map.of_pairs(tallied).map((key, count) => (u64(key), Int(count))),
    minimum,
    seed,
    width,
  )
}

test "counts and minimums can be too large for a cell" {
  held = [List.filled(0x1_0002, u64(7)), List.filled_by(300, i => u64(i))].list()
  tallied: List<(PackedKey, Int)> = [(8, 0xfffe), (9, 0xffff), (10, 1 << 40), (1000, 0x8000)]
  check_sift(
    held,
    tallied,
    each(1, 0x8000, 0x8001, 0x1_0000, 0x1_0003, 1 << 40, 1 << 41),
    seed: 1,
    2,
  )
}

test "answers and cells take four bytes if two are too few" {
  size = each(0xfffe, 0xffff, 0x2_0000)  // One more key is only in the tally.
  check_sift([List.filled_by(size, i => u64(i))], [(5, 2), (1 << 20, 1)], 1, seed: 1, 3)
}
