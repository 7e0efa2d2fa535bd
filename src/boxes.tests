import ./samples { box_with, for_each_key }

test "a pair is found again from its shard and its key, which fits its width" (
  a: Id,
  b: Id,
  c: Id,
  is_ranked: Bool,
  small: (u16, u16),
  seed: u64,
) {
  ids = max(max(a, b), c)
  packing = Packing.new(ids, is_ranked, seed)
  for (front, back) in [
    (a, b),
    (ids, ids),
    (u32(small.0 % 0x2000), u32(small.1 % 0x1000)),
    (4095, 2047),
    (4096, 2047),
    (4095, 2048),
  ] {
    if max(front, back) > ids { continue }
    key = packing.key_of(front, back)
    expect key.bit_width() <= 8 * packing.width_of(packing.shard_of(front, back))
    expect packing.pair_of(packing.shard_of(front, back), key).bits == Pair(front, back).bits
  }
}

test "a box has the keys that were put in it" (drawn: List<u64>, width: Width) {
  keys = drawn.map(key => key >> (64 - 8 * width))
  box = box_with(keys, width)
  var found = List<PackedKey>()
  for_each_key(box, width, key => found.push(key))
  expect found == keys
  expect key_count(box, width) == keys.size
}
