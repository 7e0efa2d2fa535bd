// A batch of text, in the forms in which it's held from one pass to the next.
//
// At first it's a `WordSheet`, with a number for each token. Then it's a `Sheet`, which has only
// where its candidates are and which shard each went to. The shards' answers to those are the ids
// that the next length's candidates are made of, so the text needn't be read again.
import arrays
import hint
import masks
import ./bits
import ./boxes { KeyBox, PackedKey, Packing, Shard, answer_row, shard_count }
import ./dictionary { Number }
import ./listing { Id, no_id }

// Ids are turned into pairs this many at a time, so that they stay in the cache.
const stretch_size = 512

// Ids are found this many at a time. Finding them and dealing them each fill the first-level cache,
// so they shouldn't take turns often.
const span_size = 32 * stretch_size

// In a `WordSheet`, this stands for the next of the large numbers.
const escape: u16 = 0xffff

// The number that each token has in one thread's dictionary. Most fit in two bytes.
pub type WordSheet { small: List<u16> = [], large: List<Number> = [] }

pub fn WordSheet.new() -> WordSheet { WordSheet {} }
pub fn WordSheet.size(self) -> Size { @small.size }

pub simd fn WordSheet.add(edit self, numbers: [Number]) {
  var at: Size = 0
  while at + 64 <= numbers.size {
    group = numbers[at..at + 64]
    var small = [u16(0); 64]
    for k in 0..64 { small[k] = u16(min(group[k], u32(escape))) }
    @small.extend(small)
    bits.for_each(bits.mask_of(k => group[k] >= u32(escape)), k => @large.push(group[k]))
    at += 64
  }

  for number in numbers[at..] {
    @small.push(u16(min(number, u32(escape))))
    if number >= u32(escape) { @large.push(number) }
  }
}

// Returns a copy that has no room to spare, and empties this one.
pub fn WordSheet.drain(edit self) -> WordSheet {
  exact = WordSheet { small: copy @small, large: copy @large }
  @small.clear()
  @large.clear()
  exact
}

// A bit for each token, which is set if a candidate ends there, and the shard of each candidate.
pub type Sheet { ends: List<u64>, shards: List<Shard> }

// A sheet, and its box for each shard.
pub data Dealt { sheet: Sheet, boxes: List<KeyBox> }

pub fn Dealt.empty() -> Dealt { Dealt { sheet: Sheet { ends: [], shards: [] }, boxes: [] } }

// Finds candidates, and sorts them into boxes. It's used for several sheets, to save on allocating.
//
// Each shard has a tray of `tray_size` bytes in `trays`, which is filled up to `tops[shard]`. A
// tray is emptied into the shard's `overflow` when it's past its limit, and so has no room for a
// stretch.
pub type Dealer {
  packing: Packing,
  tray_size: Size,
  trays: List<u8>,
  tops: [Size; shard_count],
  limits: [Size; shard_count],
  scratch: Scratch = Scratch {},
  overflow: List<List<u8>>,
  ends: List<u64> = [],
  shards: List<Shard> = [],
  answered: List<Id> = [],
  span: List<Id> = [],  // The id before a span, and then the span's.
}

// It's fastest for sheets of about this many tokens.
pub fn Dealer.new(packing: Packing, tokens: Size) -> Dealer {
  margin = stretch_size * packing.width + 8

  // An odd number of cache lines keeps the trays from competing for the same part of the cache.
  tray_size = 64 * ((margin + tokens * packing.width / shard_count).ceil_div(64) | 1)
  var tops: [Size; shard_count] = [0; shard_count]
  for shard in 0..shard_count { tops[shard] = shard * tray_size }
  Dealer {
    packing,
    tray_size,
    tops,
    limits: arrays.map(tops, top => Size(top + tray_size - margin)),
    trays: List.filled(shard_count * tray_size, 0),
    overflow: List.filled(shard_count, List<u8>()),
  }
}

// `ids[i]` is the id of the phrase that ends at token i, or of the one that starts there.
pub fn Dealer.deal_ids(edit self, ids: [Id]) -> Dealt {
  @start_spans(ids.size)
  for part in ids.chunks(span_size) {
    @span[1..1 + part.size].copy_from(part)
    @deal_span(part.size)
  }

  @finish()
}

// `ids` has the id for each number of the sheet's dictionary. Several word sheets can be added
// before `finish` is called, and no pair crosses from one into the next.
pub simd fn Dealer.add_words(edit self, sheet: WordSheet, ids: [Id]) {
  @start_spans(sheet.size())
  var used: Size = 0
  for part in sheet.small.chunks(span_size) {
    edit found = @span[1..1 + part.size]
    for i, number in part { found[i] = ids[number] }

    var at: Size = 0
    while at + 64 <= part.size {
      group = part[at..at + 64]
      bits.for_each(masks.bitmask_x64(k => group[k] == escape), k => {
        if sheet.large.get(used + 24) is some(later) { ids.prefetch(later) }
        found[at + k] = ids[sheet.large[used]]
        used += 1
      })

      at += 64
    }

    for i in at..part.size {
      if part[i] == escape {
        found[i] = ids[sheet.large[used]]
        used += 1
      }
    }

    @deal_span(part.size)
  }
}

// Deals the next length's candidates. `last.boxes` has the shards' answers, and shard s has the ids
// after `bounds[s]`, up to `bounds[s + 1]`.
pub simd fn Dealer.deal_answers(edit self, take last: Dealt, bounds: [Id]) -> Dealt {
  Dealt { sheet, boxes: answers } = take last
  var next: [Size; shard_count] = [0; shard_count], answered = @answered.take()
  answered.clear()
  for shard, box in answers {
    boxes.prefetch_box(answers, shard + 2)
    next[shard] = answered.size
    read_answers(box, bounds[shard], bounds[shard + 1], edit answered)
  }

  @start_spans(64 * sheet.ends.size)
  var used: Size = 0
  for part in sheet.ends.chunks(span_size / 64) {
    used += place_answers(part, sheet.shards[used..], answered, edit next, edit @span[1..])
    @deal_span(64 * part.size)
  }

  @answered = answered
  @finish()
}

// Turns one shard's answers into ids.
inline fn read_answers(box: [u8], after: Id, last: Id, edit ids: List<Id>) {
  if boxes.has_wide_answers(last - after) {
    for at in 0..box.size by 4 { ids.push(id_for(box.load_le32(at), after)) }
  } else if after > Id.max_value() - 0xffff {
    for at in 0..box.size by 2 { ids.push(id_for(box.load_le16(at), after)) }
  } else {
    // No sum can overflow here, so this is vector code.
    for at in 0..box.size by answer_row {
      bytes = box[at..at + answer_row]
      var row = [no_id; answer_row / 2]
      for k in 0..answer_row / 2 { row[k] = id_for(bytes.load_le16(2 * k), after) }
      ids.extend(row)
    }
  }
}

inline fn id_for(answer: u32, after: Id) -> Id {
  answer + if answer == 0 { 0 } else { after }
}

// Puts each candidate's id where it ends, and returns how many there were.
simd fn place_answers(
  ends: [u64],
  shards: [Shard],
  answered: [Id],
  edit next: [Size; shard_count],
  edit span: [Id],
) -> Size {
  hint.no_inline()

  var used: Size = 0
  for group, mask in ends {
    edit ids = span[64 * group..64 * group + 64]
    ids.copy_from([no_id; 64])
    var rest = mask
    for shard in shards[used..used + mask.count_ones()] {
      at = next[shard]
      ids[lowest_bit(rest)] = answered[at]
      answered.prefetch(at + 16)
      next[shard] = at + 1
      rest = masks.clear_first_set_bit(rest)
    }

    used += mask.count_ones()
  }

  used
}

fn Dealer.start_spans(edit self, tokens: Size) {
  @span.grow_to(1 + min(tokens.round_up(stretch_size), span_size), no_id)
  @span[0] = no_id
}

// Deals each two ids in a row, and leaves the span ready for the ids that follow.
simd fn Dealer.deal_span(edit self, size: Size) {
  hint.no_inline()

  @span[1 + size..1 + size.round_up(stretch_size)].fill(no_id)
  for start in 0..size by stretch_size {
    fill_trays(
      @span[start..start + 1 + stretch_size],
      @packing,
      edit @scratch,
      edit @tops,
      edit @trays,
    )
    @ends.extend(@scratch.ends[..min(size - start, stretch_size).ceil_div(64)])
    @shards.extend(@scratch.dealt_to[..@scratch.dealt])
    for first in 0..shard_count by 16 {
      full = masks.bitmask_x16(k => @tops[first + k] > @limits[first + k])
      bits.for_each(full, k => @empty_tray(first + k))
    }
  }

  @span[0] = @span[size]
}

// What's worked out for one stretch. The first three have an item for each token.
data Scratch {
  shards: [Shard; stretch_size] = [0; stretch_size],
  keys: [PackedKey; stretch_size] = [0; stretch_size],
  ends: [u64; stretch_size / 64] = [0; stretch_size / 64],
  dealt_to: [Shard; stretch_size] = [0; stretch_size],
  dealt: Size = 0,
}

// Marks where each candidate ends, notes its shard, and adds its key to that shard's tray.
simd fn fill_trays(
  stretch: [Id],
  packing: Packing,
  edit scratch: Scratch,
  edit tops: [Size; shard_count],
  edit trays: [u8],
) {
  require stretch.size == 1 + stretch_size

  hint.no_inline()

  for group in 0..stretch_size / 64 {
    ids = stretch[64 * group..64 * group + 65]
    scratch.ends[group] = bits.mask_of(k => min(ids[k], ids[k + 1]) != no_id)
    for k in 0..64 {
      scratch.shards[64 * group + k] = packing.shard_of(ids[k], ids[k + 1])
    }

    for k in 0..64 {
      scratch.keys[64 * group + k] = packing.key_of(ids[k], ids[k + 1])
    }
  }

  var dealt: Size = 0
  for group in 0..stretch_size / 64 {
    var rest = scratch.ends[group]
    (shards, keys) =
      (scratch.shards[64 * group..64 * group + 64], scratch.keys[64 * group..64 * group + 64])
    edit noted = scratch.dealt_to[dealt..dealt + rest.count_ones()]
    for edit shard in noted {
      k = lowest_bit(rest)
      rest = masks.clear_first_set_bit(rest)
      (own, key) = (shards[k], keys[k])
      shard = own
      top = tops[own]
      trays.store_le64(top, key)
      trays.prefetch(top + 64)
      tops[own] = top + packing.width
    }

    dealt += noted.size
  }

  scratch.dealt = dealt
}

fn Dealer.empty_tray(edit self, shard: Int) {
  start = shard * @tray_size
  @overflow[shard].extend(@trays[start..@tops[shard]])
  @tops[shard] = start
}

pub fn Dealer.finish(edit self) -> Dealt {
  var dealt = Dealt { sheet: Sheet { ends: copy @ends, shards: copy @shards }, boxes: [] }
  dealt.boxes.reserve_exact(shard_count)
  for shard in 0..shard_count {
    start = shard * @tray_size
    dealt.boxes.push(boxes.box_of(@overflow[shard], @trays[start..@tops[shard]], @packing.width))
    @overflow[shard].clear()
    @tops[shard] = start
  }

  @ends.clear()
  @shards.clear()
  dealt
}

// `mask` mustn't be 0.
inline fn lowest_bit(mask: u64) -> Int { masks.first_set_bit(mask) & 63 }
