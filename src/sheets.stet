// A batch of text, in the forms in which it's held from one pass to the next.
//
// At first it's a `WordSheet`, with a number for each token. Then it's a `Sheet`, which has only
// where its candidates are and which shard each went to. The shards' answers to those are the ids
// that the next length's candidates are made of, so the text needn't be read again.
import hint
import masks
import ./boxes { KeyBox, Packing, Shard, shard_count }
import ./dictionary { Number }
import ./listing { Id, no_id }

// Ids are turned into pairs this many at a time, so that they stay in the cache.
const stretch_size = 1024

// In a `WordSheet`, this stands for the next of the large numbers.
const escape: u16 = 0xffff

// The number that each token has in one thread's dictionary. Most fit in two bytes.
pub type WordSheet { small: List<u16> = [], large: List<Number> = [] }

pub fn WordSheet.new() -> WordSheet { WordSheet {} }
pub fn WordSheet.size(self) -> Size { @small.size }

pub simd fn WordSheet.add(edit self, numbers: [Number]) {
  var at: Size = 0
  while at + 64 <= numbers.size {
    group = numbers[at..at + 64]
    var small = [u16(0); 64]
    for k in 0..64 { small[k] = u16(min(group[k], u32(escape))) }
    @small.extend(small)
    for_each_bit(masks.bitmask_x64(k => group[k] >= u32(escape)), k => @large.push(group[k]))
    at += 64
  }

  for number in numbers[at..] {
    @small.push(u16(min(number, u32(escape))))
    if number >= u32(escape) { @large.push(number) }
  }
}

// Returns a copy that has no room to spare, and empties this one.
pub fn WordSheet.drain(edit self) -> WordSheet {
  exact = WordSheet { small: copy @small, large: copy @large }
  @small.clear()
  @large.clear()
  exact
}

// A bit for each token, which is set if a candidate ends there, and the shard of each candidate.
pub type Sheet { ends: List<u64>, shards: List<Shard> }

// A sheet, and its box for each shard.
pub data Dealt { sheet: Sheet, boxes: List<KeyBox> }

pub fn Dealt.empty() -> Dealt { Dealt { sheet: Sheet { ends: [], shards: [] }, boxes: [] } }

// The id before a stretch, and then the stretch's.
type Stretch = [Id; 1 + stretch_size]

// Finds candidates, and sorts them into boxes. It's used for several sheets, to save on allocating.
pub type Dealer {
  packing: Packing,
  keys: List<List<u8>>,
  ends: List<u64> = [],
  shards: List<Shard> = [],
  answered: List<Id> = [],
}

pub fn Dealer.new(packing: Packing) -> Dealer {
  Dealer { packing, keys: List.filled(shard_count, List<u8>()) }
}

// `ids[i]` is the id of the phrase that ends at token i, or of the one that starts there.
pub fn Dealer.deal_ids(edit self, ids: [Id]) -> Dealt {
  var stretch: Stretch = [no_id; 1 + stretch_size]
  for part in ids.chunks(stretch_size) {
    stretch[1..1 + part.size].copy_from(part)
    @deal_stretch(edit stretch, part.size)
  }

  @finish()
}

// `ids` has the id for each number of the sheet's dictionary. Several word sheets can be added
// before `finish` is called, and no pair crosses from one into the next.
pub simd fn Dealer.add_words(edit self, sheet: WordSheet, ids: [Id]) {
  var stretch: Stretch = [no_id; 1 + stretch_size], used: Size = 0
  for part in sheet.small.chunks(stretch_size) {
    for number in sheet.large[used..].first_items(part.size / 8) { ids.prefetch(number) }
    edit found = stretch[1..1 + part.size]
    for i, number in part { found[i] = ids[number] }

    var at: Size = 0
    while at + 64 <= part.size {
      group = part[at..at + 64]
      for_each_bit(masks.bitmask_x64(k => group[k] == escape), k => {
        found[at + k] = ids[sheet.large[used]]
        used += 1
      })

      at += 64
    }

    for i in at..part.size {
      if part[i] == escape {
        found[i] = ids[sheet.large[used]]
        used += 1
      }
    }

    @deal_stretch(edit stretch, part.size)
  }
}

// Deals the next length's candidates. `last.boxes` has the shards' answers, and shard s has the ids
// after `bounds[s]`, up to `bounds[s + 1]`.
pub simd fn Dealer.deal_answers(edit self, take last: Dealt, bounds: [Id]) -> Dealt {
  Dealt { sheet, boxes: answers } = take last
  var next = [u32(0); shard_count], answered = @answered.take(), size: Size = 0
  answered.grow_to(sheet.shards.size, no_id)
  for shard, box in answers {
    boxes.prefetch_box(answers, shard + 2)
    next[shard] = u32(size)
    size += read_answers(box, bounds[shard], bounds[shard + 1], edit answered[size..])
  }

  var stretch: Stretch = [no_id; 1 + stretch_size], used: Size = 0
  for part in sheet.ends.chunks(stretch_size / 64) {
    stretch[1..].fill(no_id)
    used += place_answers(part, sheet.shards[used..], answered, edit next, edit stretch)
    @deal_stretch(edit stretch, 64 * part.size)
  }

  @answered = answered
  @finish()
}

// Turns one shard's answers into ids, and returns how many there are.
inline fn read_answers(box: [u8], after: Id, last: Id, edit ids: [Id]) -> Size {
  if boxes.has_wide_answers(last - after) {
    for i, edit id in ids[..box.size / 4] { id = id_for(box.load_le32(4 * i), after) }
    box.size / 4
  } else {
    for i, edit id in ids[..box.size / 2] { id = id_for(box.load_le16(2 * i), after) }
    box.size / 2
  }
}

inline fn id_for(answer: u32, after: Id) -> Id {
  if answer == 0 { no_id } else { Id(Int(after) + Int(answer)) }
}

// Puts each candidate's id where it ends, and returns how many there were.
simd fn place_answers(
  ends: [u64],
  shards: [Shard],
  answered: [Id],
  edit next: [u32; shard_count],
  edit stretch: Stretch,
) -> Size {
  require ends.size <= stretch_size / 64

  hint.no_inline()

  var used: Size = 0
  for group, bits in ends {
    edit ids = stretch[1 + 64 * group..1 + 64 * group + 64]
    var rest = bits
    for shard in shards[used..used + bits.count_ones()] {
      at = next[shard]
      ids[rest.trailing_zeros()] = answered[at]
      next[shard] = at + 1
      rest = masks.clear_first_set_bit(rest)
    }

    used += bits.count_ones()
  }

  used
}

// Deals each two ids in a row, and leaves the stretch ready for the ids that follow.
simd fn Dealer.deal_stretch(edit self, edit stretch: Stretch, size: Size) {
  require size <= stretch_size

  hint.no_inline()

  stretch[1 + size..].fill(no_id)
  packing = @packing
  var shards = [u8(0); 64], kept = [u8(0); 64]
  edit keys = @keys[..shard_count]
  for start in 0..size by 64 {
    ids = stretch[start..start + 65]
    ends = masks.bitmask_x64(k => min(ids[k], ids[k + 1]) != no_id)
    @ends.push(ends)
    for k in 0..64 { shards[k] = packing.shard_of(ids[k], ids[k + 1]) }

    var rest = ends
    for edit shard in kept[..ends.count_ones()] {
      k = rest.trailing_zeros()
      rest = masks.clear_first_set_bit(rest)
      shard = shards[k]
      boxes.put_key(edit keys[shards[k]], packing.key_of(ids[k], ids[k + 1]), packing.width)
    }

    dealt = @shards.size + ends.count_ones()
    @shards.extend(kept)
    @shards.truncate(dealt)
  }

  stretch[0] = stretch[size]
}

pub fn Dealer.finish(edit self) -> Dealt {
  dealt = Dealt {
    sheet: Sheet { ends: copy @ends, shards: copy @shards },
    boxes: @keys.map(keys => boxes.box_of(keys, @packing.width)),
  }

  @ends.clear()
  @shards.clear()
  for edit keys in @keys { keys.clear() }
  dealt
}

inline fn for_each_bit(bits: u64, visit: fn(Int)) {
  var rest = bits
  while rest != 0 {
    visit(masks.first_set_bit(rest))
    rest = masks.clear_first_set_bit(rest)
  }
}
