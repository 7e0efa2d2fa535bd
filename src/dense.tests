import ./samples { box_with }

type Minimum = Int where 1 <= it <= 4

test "a dense count agrees with a Map, and answers each key" (
  drawn: List<List<u8>>,
  tallied: List<(u8, Minimum)>,
  minimum: Minimum,
) {
  held = drawn.map(keys => keys.map(key => u64(key) * 0x101))
  counted = Map.of_pairs(tallied).map((key, count) => (u64(key) * 0x101, Int(count)))
  var model = Map.of_pairs(counted), dealt = held.map(keys => box_with(keys, 2))
  for key in held.flatten() { model.increment(key) }

  frequent = sift(edit dealt, counted, minimum) else panic("few keys are frequent")
  expect List.filled_by(frequent.keys.size, i => (frequent.keys[i], frequent.counts[i]))
    == model.map((key, count) => (key, count)).filter(((_, count)) => count >= minimum).sorted()

  for i, keys in held {
    var expected = keys.map(key => (frequent.keys.find(key) else -1) + 1)
    expected.grow_to(boxes.answers_size(keys.size, is_wide: false) / 2, 0)
    expect dealt[i].load_le16s(answer => Int(answer)) == expected
  }
}

test "a dense count leaves the keys alone if all of them are frequent" {
  all = [box_with(List.filled_by(key_count, key => u64(key)), 2)].list()
  var dealt = copy all
  expect sift(edit dealt, [], 1) is none
  expect dealt == all
}
