// A batch of text, in the forms in which it's held from one pass to the next.
//
// At first it's a `WordSheet`, with a number for each token. Then it's a `Sheet`, which has only
// the shard that each candidate went to, and which of them are neighbors. The shards' answers to
// those are the ids that the next length's candidates are made of, so the text needn't be read
// again.
part picking

import masks
import ./bits
import ./boxes { KeyBox, PackedKey, Packing, Shard, Width, answer_row, shard_count }
import ./dictionary { Number }
import ./listing { Id, no_id }

// Ids are turned into pairs this many at a time, so that they stay in the cache.
const stretch_size = 512

// Ids are found this many at a time. Finding them and dealing them each fill the first-level cache,
// so they shouldn't take turns often.
const span_size = 32 * stretch_size

// In a `WordSheet`, this stands for the next of the large numbers.
const escape: u16 = 0xffff

// The number that each token has in one thread's dictionary. Most fit in two bytes.
pub type WordSheet { small: List<u16> = [], large: List<Number> = [] }

pub fn WordSheet.new() -> WordSheet { WordSheet {} }
pub fn WordSheet.size(self) -> Size { @small.size }

pub simd fn WordSheet.add(edit self, numbers: [Number]) {
  var at: Size = 0
  while at + 64 <= numbers.size {
    group = numbers[at..at + 64]
    var small = [u16(0); 64]
    for k in 0..64 { small[k] = u16(min(group[k], u32(escape))) }
    @small.extend(small)
    bits.for_each(bits.mask_of(k => group[k] >= u32(escape)), k => @large.push(group[k]))
    at += 64
  }

  for number in numbers[at..] {
    @small.push(u16(min(number, u32(escape))))
    if number >= u32(escape) { @large.push(number) }
  }
}

// Returns a copy that has no room to spare, and empties this one.
pub fn WordSheet.drain(edit self) -> WordSheet {
  exact = WordSheet { small: copy @small, large: copy @large }
  @small.clear()
  @large.clear()
  exact
}

// The shard of each candidate, and a bit that's set if it starts one word after the one before it.
pub type Sheet { shards: List<Shard>, follows: List<u64> }

pub fn Sheet.size(self) -> Size { @shards.size }

// A candidate's shard, with `follows_tag` added if that bit is set.
type Tag = u16

const follows_tag: Tag = 0x100

// In a span of words, each starts one word after the one before it.
const all_follow = [u64.max_value(); span_size / 64]

// A sheet, and its box for each shard.
pub data Dealt { sheet: Sheet, boxes: List<KeyBox> }

// Finds candidates, and sorts them into boxes. It's used for several sheets, to save on allocating.
//
// Each shard has a tray of `tray_size` bytes in `trays`, which is filled up to `tops[shard]`. A
// tray is emptied into the shard's `overflow` when it's past its limit, and so has no room for a
// stretch.
pub type Dealer {
  packing: Packing,
  widths: [Width; shard_count],
  tray_size: Size,
  trays: List<u8>,
  tops: [Size; shard_count],
  limits: [Size; shard_count],
  scratch: Scratch = Scratch {},
  overflow: List<List<u8>>,
  tags: List<Tag> = [],
  answered: List<Id> = [],
  span: List<Id> = [],  // The id before a span, and then the span's.
}
  claim @trays.size == shard_count * @tray_size
  claim every shard, width in @widths { width == @packing.width_of(u8(shard)) }

  // No tray runs into the next, even if all of a stretch goes to one shard.
  claim every shard, top in @tops { shard * @tray_size <= top <= @limits[shard] }
  claim every shard, limit in @limits {
    has_room(@tray_size, shard, limit, stretch_size * @widths[shard])
  }

// It's fastest for sheets of about this many tokens.
pub fn Dealer.new(packing: Packing, tokens: Size) -> Dealer {
  margin = stretch_size * packing.widest + 8

  // An odd number of cache lines keeps the trays from competing for the same part of the cache.
  tray_size = 64 * ((margin + tokens * packing.widest / shard_count).ceil_div(64) | 1)
  var tops: [Size; shard_count] = [0; shard_count], limits: [Size; shard_count] = [0; shard_count]
  var widths: [Width; shard_count] = [1; shard_count]
  for shard in 0..shard_count {
    tops[shard] = shard * tray_size
    limits[shard] = (shard + 1) * tray_size - margin
    widths[shard] = packing.width_of(u8(shard))
  }

  Dealer {
    packing,
    widths,
    tray_size,
    tops,
    limits,
    trays: List.filled(shard_count * tray_size, 0),
    overflow: List.filled(shard_count, List<u8>()),
  }
}

// `ids[i]` is the id of the phrase that starts at token i.
pub fn Dealer.deal_ids(edit self, ids: [Id]) -> Dealt {
  @start_spans(ids.size)
  for part in ids.chunks(span_size) {
    @span[1..1 + part.size].copy_from(part)
    @deal_span(part.size, all_follow)
  }

  @finish()
}

// `ids` has the id for each number of the sheet's dictionary. Several sheets can be added
// before `finish` is called, and no pair crosses from one into the next.
pub simd fn Dealer.add_words(edit self, sheet: WordSheet, ids: [Id]) {
  @start_spans(sheet.size())
  var used: Size = 0
  for part in sheet.small.chunks(span_size) {
    edit found = @span[1..1 + part.size]
    for i, number in part { found[i] = ids[number] }

    var at: Size = 0
    while at + 64 <= part.size {
      group = part[at..at + 64]
      bits.for_each(masks.bitmask_x64(k => group[k] == escape), k => {
        if sheet.large.get(used + 24) is some(later) { ids.prefetch(later) }
        found[at + k] = ids[sheet.large[used]]
        used += 1
      })

      at += 64
    }

    for i in at..part.size {
      if part[i] == escape {
        found[i] = ids[sheet.large[used]]
        used += 1
      }
    }

    @deal_span(part.size, all_follow)
  }
}

// Deals the next length's candidates. `last.boxes` has the shards' answers, and shard s has the ids
// after `bounds[s]`, up to `bounds[s + 1]`.
pub fn Dealer.add_answers(edit self, take last: Dealt, bounds: [Id]) {
  Dealt { sheet, boxes: answers } = take last
  var next: [Size; shard_count] = [0; shard_count], answered = @answered.take()
  answered.clear()
  for shard, box in answers {
    boxes.prefetch_box(answers, shard + 2)
    next[shard] = answered.size
    read_answers(box, bounds[shard], bounds[shard + 1], edit answered)
  }

  @start_spans(sheet.shards.size)
  for start in 0..sheet.shards.size by span_size {
    shards = sheet.shards[start..].first_items(span_size)
    place_answers(shards, answered, edit next, edit @span[1..1 + shards.size])
    @deal_span(shards.size, sheet.follows[start / 64..])
  }

  @answered = answered
}

// Turns one shard's answers into ids.
simd fn read_answers(box: [u8], after: Id, last: Id, edit ids: List<Id>) {
  if boxes.has_wide_answers(last - after) {
    for at in 0..box.size by 4 { ids.push(id_for(box.load_le32(at), after)) }
  } else if after > Id.max_value() - 0xffff {
    for at in 0..box.size by 2 { ids.push(id_for(box.load_le16(at), after)) }
  } else {
    // No sum can overflow here, so this is vector code.
    for at in 0..box.size by answer_row {
      bytes = box[at..at + answer_row]
      var row = [no_id; answer_row / 2]
      for k in 0..answer_row / 2 { row[k] = id_for(bytes.load_le16(2 * k), after) }
      ids.extend(row)
    }
  }
}

inline fn id_for(answer: u32, after: Id) -> Id {
  answer + if answer == 0 { 0 } else { after }
}

// Puts the candidates' ids back in the order of the text.
simd fn place_answers(
  shards: [Shard],
  answered: [Id],
  edit next: [Size; shard_count],
  edit ids: [Id],
) {
  require ids.size == shards.size

  for i, shard in shards {
    at = next[shard]
    ids[i] = answered[at]
    answered.prefetch(at + 16)
    next[shard] = at + 1
  }
}

fn Dealer.start_spans(edit self, tokens: Size) {
  @span.grow_to(1 + min(tokens.round_up(stretch_size), span_size), no_id)
  @span[0] = no_id
}

// Deals each two ids of which the second follows the first, and leaves the span ready for more ids.
simd fn Dealer.deal_span(edit self, size: Size, follows: [u64]) {
  // No candidate is lost or repeated where one stretch meets the next, or made up of padding.
  spec ids = (old @span).first_items(1 + size)
  spec continues = ids.get(0) != no_id and is_set((old @scratch).candidates, stretch_size - 1)
  claim @tags == old @tags + tags_before(ids, follows, @packing, continues, size)

  // Each shard gets the key of each of its candidates, in order, and nothing else.
  claim every shard in 0..shard_count {
    @keys_for(shard)
      == (old self).keys_for(shard) + keys_before(ids, follows, @packing, shard, size)
  }

  @span[1 + size..1 + size.round_up(stretch_size)].fill(no_id)
  spec var done = 0
  for start in 0..size by stretch_size {
    invariant done == min(start, size)
    invariant @trays.size == shard_count * @tray_size
    invariant every shard, top in @tops { shard * @tray_size <= top <= @limits[shard] }
    invariant every shard in 0..shard_count {
      @keys_for(shard)
        == (old self).keys_for(shard) + keys_before(ids, follows, @packing, shard, done)
    }

    invariant @tags == old @tags + tags_before(ids, follows, @packing, continues, done)
    invariant is_set(@scratch.candidates, stretch_size - 1)
      == if start == 0 {
        is_set((old @scratch).candidates, stretch_size - 1)
      } else {
        is_candidate(ids, follows, start - 1)
      }

    find_candidates(
      @span[start..start + 1 + stretch_size],
      follows[start / 64..start / 64 + stretch_size / 64],
      @packing,
      edit @scratch,
    )
    prove start % stretch_size == 0
    prove start % 64 == 0
    prove start + stretch_size <= size.round_up(stretch_size)
    prove ids.size == 1 + size
    prove every i in start..start + stretch_size + 1 {
      @span[i] == if i <= size { ids[i] } else { no_id }
    }

    prove every i in 0..stretch_size {
      is_set(follows[start / 64..start / 64 + stretch_size / 64], i) == is_set(follows, start + i)
    }

    prove every i in 0..stretch_size {
      is_set(@scratch.candidates, i) == is_candidate(ids, follows, start + i)
    }

    prove every i in 0..min(stretch_size, size - start) {
      @scratch.tags[i] == tag_at(ids, follows, @packing, continues, start + i)
    }

    prove every i in 0..stretch_size + 1 {
      tags_before(ids, follows, @packing, continues, min(start + i, size))
        == tags_before(ids, follows, @packing, continues, start)
          + picked(@scratch.candidates, @scratch.tags, i)
    }

    prove every shard, width in @widths {
      keys_before(ids, follows, @packing, shard, min(start + stretch_size, size))
        == keys_before(ids, follows, @packing, shard, start)
          + picked_keys(@scratch, shard, width, stretch_size)
    } by {
      stretch_has_its_keys(ids, follows, @packing, @scratch, u8(shard), start, stretch_size)
    }

    dealt = fill_trays(edit @scratch, @widths, edit @tops, edit @trays, proof_only(@tray_size))
    @tags.extend(@scratch.dealt[..dealt])
    spec done = min(start + stretch_size, size)
    prove @tags == old @tags + tags_before(ids, follows, @packing, continues, done)
    empty_full_trays(@trays, @tray_size, @limits, edit @tops, edit @overflow)
  }

  @span[0] = @span[size]
}

// What's worked out for one stretch. The first three have an item for each id, and for the pair
// that it ends.
data Scratch {
  tags: [Tag; stretch_size] = [0; stretch_size],
  keys: [PackedKey; stretch_size] = [0; stretch_size],
  candidates: [u64; stretch_size / 64] = [0; stretch_size / 64],
  dealt: [Tag; stretch_size] = [0; stretch_size],
}

// `scratch` has to be as the stretch before this one left it, unless this one begins with `no_id`.
inline fn find_candidates(stretch: [Id], follows: [u64], packing: Packing, edit scratch: Scratch) {
  require stretch.size == 1 + stretch_size, follows.size == stretch_size / 64

  // A pair is picked exactly when both of its parts are frequent, and are neighbors in the text.
  claim every i in 0..stretch_size {
    is_set(scratch.candidates, i) == is_candidate(stretch, follows, i)
  }

  // Each has its own key and shard, and its tag says whether the pair before it was picked.
  claim every i in 0..stretch_size {
    scratch.keys[i] == packing.key_of(stretch[i], stretch[i + 1])
  }

  spec continues = stretch[0] != no_id and is_set((old scratch).candidates, stretch_size - 1)
  claim every i in 0..stretch_size {
    scratch.tags[i] == tag_at(stretch, follows, packing, continues, i)
  }

  var before = if stretch[0] == no_id { 0 } else { scratch.candidates[stretch_size / 64 - 1] }
  for group in 0..stretch_size / 64 {
    invariant has_bit(before, 63)
      == if group == 0 { continues } else { is_candidate(stretch, follows, 64 * group - 1) }

    invariant every i in 0..64 * group {
      scratch.tags[i] == tag_at(stretch, follows, packing, continues, i)
    }

    ids = stretch[64 * group..64 * group + 65]
    found = bits.mask_of(k => min(ids[k], ids[k + 1]) != no_id) & follows[group]
    scratch.candidates[group] = found
    after_another = (found <<% 1) | (before >> 63)

    before = found
    for k in 0..64 {
      shard = packing.shard_of(ids[k], ids[k + 1])
      scratch.tags[64 * group + k] = if (after_another >> k) & 1 != 0 {
        Tag(shard) | follows_tag
      } else {
        shard
      }
    }

    for k in 0..64 {
      scratch.keys[64 * group + k] = packing.key_of(ids[k], ids[k + 1])
    }
  }
}

// Adds each candidate's key to its shard's tray and its tag to `scratch.dealt`. Returns how many
// there are.
simd fn fill_trays(
  edit scratch: Scratch,
  widths: [Width; shard_count],
  edit tops: [Size; shard_count],
  edit trays: [u8],
  tray_size: ProofOnly<Size>,
) -> Size {
  proved require trays.size == shard_count * tray_size
  proved require every shard, top in tops {
    has_room(tray_size, shard, top, stretch_size * widths[shard])
  }

  claim are_filled(trays, tops, old trays, old tops, tray_size, old scratch, widths, stretch_size)

  // Every candidate is dealt once, in the order of the text, and nothing else is.
  claim scratch.dealt[..result] == picked(scratch.candidates, scratch.tags, stretch_size)

  var count: Size = 0
  for group in 0..stretch_size / 64 {
    invariant count <= 64 * group
    invariant are_filled(
      trays,
      tops,
      old trays,
      old tops,
      tray_size,
      old scratch,
      widths,
      64 * group,
    )
    invariant scratch.dealt[..count] == picked(scratch.candidates, scratch.tags, 64 * group)

    var rest = scratch.candidates[group]
    (tags, keys) =
      (scratch.tags[64 * group..64 * group + 64], scratch.keys[64 * group..64 * group + 64])
    edit dealt = scratch.dealt[count..count + rest.count_ones()]
    spec earlier = picked(scratch.candidates, scratch.tags, 64 * group)
    spec var from = 0
    for n in 0..dealt.size {
      invariant 0 <= from <= 64 and rest.count_ones() == dealt.size - n
      invariant every k in 0..64 {
        has_bit(rest, k) == (k >= from and has_bit(scratch.candidates[group], k))
      }

      invariant earlier + dealt[..n] == picked(scratch.candidates, scratch.tags, 64 * group + from)
      invariant are_filled(
        trays,
        tops,
        old trays,
        old tops,
        tray_size,
        old scratch,
        widths,
        64 * group + from,
      )

      k = lowest_bit(rest)
      proof none_is_picked(scratch.candidates, scratch.tags, group, from, k)
      proof no_key_is_picked(old scratch, widths, group, from, k)
      proof one_bit_fewer(rest)
      spec from = k + 1
      rest = masks.clear_first_set_bit(rest)
      (tag, key) = (tags[k], keys[k])
      dealt[n] = tag
      shard = tag % follows_tag
      top = tops[shard]
      prove top + widths[shard] <= (old tops)[shard] + stretch_size * widths[shard]
      proof trays_are_apart(tops, old tops, tray_size, old scratch, widths, shard, 64 * group + k)
      spec unfilled = trays
      store_key(edit trays, top, key, proof_only(widths[shard]))
      prove tray_of(trays, tray_size, shard, top + widths[shard])
        == tray_of(unfilled, tray_size, shard, top) + boxes.key_bytes(key, widths[shard])
      prove every other, end in tops {
        other == shard
          or tray_of(trays, tray_size, other, end) == tray_of(unfilled, tray_size, other, end)
      }

      tops[shard] = top + widths[shard]
    }

    proof none_is_picked(scratch.candidates, scratch.tags, group, from, 64)
    proof no_key_is_picked(old scratch, widths, group, from, 64)
    count += dealt.size
  }

  count
}

// It stores all eight bytes, and the next key overwrites those that aren't needed.
inline fn store_key(edit trays: [u8], top: Size, key: PackedKey, width: ProofOnly<Width>) {
  claim top + 8 <= trays.size and trays[top..top + width] == boxes.key_bytes(key, width)
  claim every at in 0..trays.size { top <= at < top + 8 or trays[at] == (old trays)[at] }

  trays.store_le64(top, key)
  trays.prefetch(top + 64)
}

inline fn empty_full_trays(
  trays: [u8],
  tray_size: Size,
  limits: [Size; shard_count],
  edit tops: [Size; shard_count],
  edit overflow: [List<u8>],
) {
  proved require every shard, top in tops { shard * tray_size <= min(top, limits[shard]) }
  claim every shard, top in tops { shard * tray_size <= top <= limits[shard] }
  claim have_same_keys(trays, tray_size, tops, overflow, old tops, old overflow)

  for first in 0..shard_count by 16 {
    invariant every shard, top in tops {
      shard * tray_size <= top and (shard >= first or top <= limits[shard])
    }

    var full = u64(masks.bitmask_x16(k => tops[first + k] > limits[first + k]))
    while full != 0 {
      invariant every shard, top in tops {
        shard * tray_size <= top
          and (shard >= first + 16 or has_bit(full, shard - first) or top <= limits[shard])
      }

      invariant have_same_keys(trays, tray_size, tops, overflow, old tops, old overflow)

      shard = first + masks.first_set_bit(full)
      overflow[shard].extend(trays[shard * tray_size..tops[shard]])
      tops[shard] = shard * tray_size
      full = masks.clear_first_set_bit(full)
    }
  }
}

simd fn sheet_of(tags: [Tag], size: Size) -> Sheet {
  proved require size <= tags.size
  claim result.has_tags(tags[..size])

  var sheet = Sheet { shards: [], follows: [] }
  sheet.shards.reserve_exact(tags.size)
  sheet.follows.reserve_exact(tags.size / 64)
  for start in 0..tags.size by 64 {
    invariant 64 * sheet.follows.size == start <= tags.size and sheet.has_tags(tags[..start])

    group = tags[start..start + 64]
    var shards = [u8(0); 64]
    for k in 0..64 { shards[k] = u8(group[k] % follows_tag) }
    sheet.shards.extend(shards)
    sheet.follows.push(masks.bitmask_x64(k => group[k] >= follows_tag))
  }

  sheet.shards.truncate(size)
  sheet
}

pub fn Dealer.finish(edit self) -> Dealt {
  // The sheet and its boxes have all that was dealt, and none of it is left for the next sheet.
  claim result.sheet.has_tags(old @tags) and @tags.is_empty()
  claim result.boxes.size == shard_count
  claim every shard, box in result.boxes {
    boxes.is_box_of(box, (old self).keys_for(shard), @widths[shard]) and @keys_for(shard).size == 0
  }

  size = @tags.size
  @tags.grow_to(size.round_up(stretch_size), 0)
  var dealt = Dealt { sheet: sheet_of(@tags, size), boxes: [] }
  dealt.boxes.reserve_exact(shard_count)
  for shard in 0..shard_count {
    start = shard * @tray_size
    dealt.boxes.push(boxes.box_of(@overflow[shard], @trays[start..@tops[shard]], @widths[shard]))
    @overflow[shard].clear()
    @tops[shard] = start
  }

  @tags.clear()
  dealt
}

// `mask` mustn't be 0.
inline fn lowest_bit(mask: u64) -> Int { masks.first_set_bit(mask) & 63 }
