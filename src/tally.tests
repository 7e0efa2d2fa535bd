import ./samples { box_with }

fn tallied(rounds: [List<List<PackedKey>>], seed: u64) -> List<(PackedKey, Int)> {
  var tally = Tally.new(seed)
  for round in rounds { tally.add(round.map(keys => box_with(keys, 3)), 3) }
  counts = tally.drain().sorted()
  expect tally.drain().is_empty()
  counts
}

test "a tally agrees with a Map" (drawn: List<List<List<u8>>>, seed: u64) {
  rounds = drawn.map(round => round.map(keys => keys.map(key => u64(key))))
  var model = Map<PackedKey, Int>()
  for key in rounds.flatten().flatten() { model.increment(key) }
  expect tallied(rounds, seed) == model.map((key, count) => (key, count)).sorted()
}

test "no count is lost as the table grows" {
  keys = List.filled_by(256 * 40, i => u64(i))
  expect tallied([[keys[..5000].list(), keys], [keys[..100].list()]], seed: 7)
    == List.filled_by(keys.size, i => (keys[i], 1 + Int(i < 5000) + Int(i < 100)))
}
