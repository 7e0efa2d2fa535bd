// Keys with the same `bucket` have the same hash, so they have to be told apart in the table.
data TestKey { bucket: u8, name: u8 }

TestKey is Hashed {
  fn hash(self, seed: u64) -> u64 { mix(u64(@bucket) ^ seed, golden) }
  fn filler() -> TestKey { TestKey { bucket: 0, name: 0 } }
  fn is_same(self, other: TestKey) -> Bool { self == other }

  fn set_if(edit self, condition: Bool, other: TestKey) {
    if condition { self = other }
  }
}

TestKey is Ordered

type Minimum = Int where 1 <= it <= 4

fn tallied(rounds: [List<List<TestKey>>], seed: u64) -> Tally<TestKey> {
  var counts = Tally<TestKey>.new(seed)
  for round in rounds { counts.add(round.map(keys => deal(keys, seed))) }
  counts
}

test "a tally agrees with a Map" (rounds: List<List<List<TestKey>>>, minimum: Minimum, seed: u64) {
  var model = Map<TestKey, Int>()
  for key in rounds.flatten().flatten() { model.increment(key) }

  counts = tallied(rounds, seed)
  expect counts.size() == model.size
  expect counts.frequent(minimum).sorted()
    == model.map((key, count) => (key, count)).filter(((_, count)) => count >= minimum).sorted()
}

test "no count is lost as the tables grow" {
  keys = List.filled_by(256 * 40, i => TestKey { bucket: u8(i / 40), name: u8(i % 40) })
  counts = tallied([[keys[..5000].list(), keys], [keys[..100].list()]], seed: 7)
  expect counts.size() == keys.size
  expect counts.frequent(2).sorted() == List.filled_by(5000, i => (keys[i], 2 + Int(i < 100)))
}

test "an index has the numbers that it was given, and no others" (
  known: List<TestKey>,
  others: List<TestKey>,
  seed: u64,
) {
  keys = Set.of(known).keys()
  index = Index.of(List.filled_by(keys.size, i => (keys[i], u32(i + 1))), seed)
  asked = others + known + [TestKey.filler()]
  expect index.numbers_of(asked) == asked.map(key => u32((keys.find(key) else -1) + 1))
}
