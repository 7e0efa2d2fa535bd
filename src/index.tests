test "an index has the ids that it was given, and no others" (
  known: List<(u8, u16)>,
  others: List<(u8, u16)>,
  seed: u64,
) {
  // Every pair is put in one of two shards, so that they collide.
  packing = Packing.new(0xffff, is_ranked: false, seed)
  listed = Set.of(known).keys().map(((front, back)) => crowded(packing, front, back))
  pairs = Set.of(listed.map(pair => pair.bits))
    .keys()
    .map(bits => Pair(Id(bits >> 32), Id.wrap(bits)))
    .sorted_by(pair => packing.shard_of(pair.front(), pair.back()))
  bounds = List.filled_by(shard_count + 1, shard => {
    Id(pairs.count(pair => packing.shard_of(pair.front(), pair.back()) < shard))
  })

  asked =
    others.map(((front, back)) => crowded(packing, front, back)) + listed + [Pair(no_id, no_id)]
  expect Index.of(pairs, bounds, packing, seed).ids_of(asked, pairs)
    == asked.map(pair => Id((pairs.find_where(other => other.bits == pair.bits) else -1) + 1))
}

fn crowded(packing: Packing, front: u8, back: u16) -> Pair {
  packing.pair_of(u8(back % 2), packing.key_of(front, back))
}
