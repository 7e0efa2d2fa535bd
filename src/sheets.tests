import ./samples { for_each_key }

// Small ids repeat, and 0 stands for a stop or a rare word.
type SmallId = u32 where it <= 3

const packing = Packing.new(0x2_0000, is_ranked: true, seed: 1)

// The candidates in the order of the text, from the boxes that they were dealt to.
fn pairs_in(dealt: Dealt) -> List<(Id, Id)> {
  var keys = List.filled(shard_count, Deque<u64>())
  for shard, box in dealt.boxes {
    for_each_key(box, packing.width_of(u8(shard)), key => keys[shard].push_back(key))
  }

  found = dealt.sheet.shards.map(shard => {
    pair = packing.pair_of(shard, keys[shard].pop_front() else panic("a key is missing"))
    (pair.front(), pair.back())
  })

  expect keys.all(rest => rest.is_empty())
  found
}

fn plain_pairs(ids: [Id]) -> List<(Id, Id)> {
  List
    .filled_by(max(ids.size - 1, 0), i => (ids[i], ids[i + 1]))
    .filter(((front, back)) => front != no_id and back != no_id)
}

// The ids are repeated, so that they cross from one stretch into the next.
fn long_run(ids: [SmallId], times: Int) -> List<Id> { ids.map(id => Id(id)).repeat(times) }

test "each two ids in a row are dealt, once" (drawn: List<SmallId>, times: u8) {
  ids = long_run(drawn, times % 64)
  var dealer = Dealer.new(packing, 100)
  for _ in 0..2 { expect pairs_in(dealer.deal_ids(ids)) == plain_pairs(ids) }
}

test "a word sheet's pairs are dealt once, whether or not their numbers fit in two bytes" {
  ids = List.filled_by(0x1_0003, number => Id(if number % 5 == 1 { 0 } else { number + 7 }))
  numbers = List.filled_by(
    each(0, 1, 64, 1024, 2500, span_size + 70),
    i => Number(0xfffb + (i * i + i / 7) % 8),
  )
  var sheet = WordSheet.new(), dealer = Dealer.new(packing, 100)
  for part in numbers.chunks(100) { sheet.add(part) }
  dealer.add_words(sheet.drain(), ids)
  expect pairs_in(dealer.finish()) == plain_pairs(numbers.map(number => ids[number]))
}

test "no pair crosses from one word sheet into the next" (drawn: List<List<SmallId>>) {
  var dealer = Dealer.new(packing, 100), sheet = WordSheet.new()
  for numbers in drawn {
    sheet.add(long_run(numbers, 1))
    dealer.add_words(sheet.drain(), [0, 1, 2, 3])
  }

  expect pairs_in(dealer.finish()) == drawn.flat_map(ids => plain_pairs(long_run(ids, 1)))
}

test "each two answers in a row are dealt, once" (drawn: List<SmallId>, times: u8, is_wide: Bool) {
  check_answers(long_run(drawn, times % 64), is_wide)
}

test "pairs of ids and of answers are dealt once across spans, and when trays overflow" {
  ids = List.filled_by(
    3 * span_size + each(-1, 0, 1),
    i => Id(if i % 97 == 0 { 0 } else { 1 + (i + i / 11) % 3 }),
  )
  var dealer = Dealer.new(packing, 100)
  expect pairs_in(dealer.deal_ids(ids)) == plain_pairs(ids)
  check_answers(ids, is_wide: false)
}

test "an answer can stand for the very last id" {
  var ids = List<Id>()
  read_answers(
    concat([[0, 0, 9, 0], [0; answer_row - 4]]),
    Id.max_value() - 9,
    Id.max_value(),
    edit ids,
  )
  expect ids[..2] == [no_id, Id.max_value()]
}

fn check_answers(ids: [Id], is_wide: Bool) {
  var dealer = Dealer.new(packing, 100)
  var dealt = dealer.deal_ids(ids)

  // A pair is rare if its ids are the same, and else is answered with its second id.
  wide_shard = Int(packing.shard_of(1, 2))
  bounds = List.filled_by(
    shard_count + 1,
    shard => Id(3 * shard + if is_wide and shard > wide_shard { 0xffff } else { 0 }),
  )
  for shard, edit box in dealt.boxes {
    var answers = List<u8>()
    for_each_key(box, packing.width_of(u8(shard)), key => {
      pair = packing.pair_of(u8(shard), key)
      answer = if pair.front() == pair.back() { 0 } else { pair.back() }
      if is_wide and shard == wide_shard {
        answers.put_le32(answer)
      } else {
        answers.put_le16(u16(answer))
      }
    })

    answers.grow_to(answers.size.round_up(answer_row), 0)
    box = answers
  }

  longer = List.filled_by(max(ids.size - 1, 0), i => {
    (front, back) = (ids[i], ids[i + 1])
    if front == back or min(front, back) == no_id {
      no_id
    } else {
      bounds[packing.shard_of(front, back)] + back
    }
  })

  dealer.add_answers(dealt, bounds)
  expect pairs_in(dealer.finish()) == plain_pairs(longer)

  // When sheets are joined, no pair crosses from one into the next.
  for _ in 0..2 { dealer.add_answers(dealt, bounds) }
  expect pairs_in(dealer.finish()) == plain_pairs(longer).repeat(2)
}
