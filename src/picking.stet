// Which phrases a dealer should pick, and what it should put in each tray. None of this is
// compiled.
part of sheets

spec fn is_set(mask: [u64], i: Int) -> Bool {
  0 <= i < 64 * mask.size and has_bit(mask[i / 64], i % 64)
}

// Whether `ids[i]` and `ids[i + 1]` make a phrase to tally. A stop or a rare part has no id.
spec fn is_candidate(ids: [Id], follows: [u64], i: Int) -> Bool {
  0 <= i < ids.size - 1 and ids[i] != no_id and ids[i + 1] != no_id and is_set(follows, i)
}

// `continues` says whether the pair before the first was a candidate.
spec fn tag_at(ids: [Id], follows: [u64], packing: Packing, continues: Bool, i: Int) -> Tag {
  require 0 <= i < ids.size - 1

  is_after_another = if i == 0 { continues } else { is_candidate(ids, follows, i - 1) }
  Tag(packing.shard_of(ids[i], ids[i + 1])) + if is_after_another { follows_tag } else { 0 }
}

// The tags of the candidates before `end`, in order.
spec fn tags_before(
  ids: [Id],
  follows: [u64],
  packing: Packing,
  continues: Bool,
  end: Int,
) -> [Tag] {
  if end <= 0 { return [] }
  earlier = tags_before(ids, follows, packing, continues, end - 1)
  if not is_candidate(ids, follows, end - 1) { return earlier }
  earlier + [tag_at(ids, follows, packing, continues, end - 1)]
}

// The tags before `end` whose bits are set.
spec fn picked(candidates: [u64], tags: [Tag], end: Int) -> [Tag] {
  if end <= 0 or end > tags.size { return [] }
  picked(candidates, tags, end - 1) + if is_set(candidates, end - 1) { [tags[end - 1]] } else { [] }
}

// The keys that one shard gets from the candidates before `end`, in order.
spec fn keys_before(ids: [Id], follows: [u64], packing: Packing, shard: Int, end: Int) -> [u8] {
  if end <= 0 { return [] }
  earlier = keys_before(ids, follows, packing, shard, end - 1)
  if not is_candidate(ids, follows, end - 1) { return earlier }
  (front, back) = (ids[end - 1], ids[end])
  if packing.shard_of(front, back) != shard { return earlier }
  earlier + boxes.key_bytes(packing.key_of(front, back), packing.width_of(u8(shard)))
}

// The keys before `end` whose bits are set, and whose tags name this shard.
spec fn picked_keys(scratch: Scratch, shard: Int, width: Width, end: Int) -> [u8] {
  claim result.size <= max(end, 0) * width

  if end <= 0 or end > stretch_size { return [] }
  earlier = picked_keys(scratch, shard, width, end - 1)
  is_own = is_set(scratch.candidates, end - 1) and scratch.tags[end - 1] % follows_tag == shard
  if is_own { earlier + boxes.key_bytes(scratch.keys[end - 1], width) } else { earlier }
}

spec fn Sheet.has_tags(self, tags: [Tag]) -> Bool {
  @shards.size == tags.size and every i, tag in tags {
    @shards[i] == tag % follows_tag and is_set(@follows, i) == (tag >= follows_tag)
  }
}

// What's in a shard's tray.
spec fn tray_of(trays: [u8], tray_size: Int, shard: Int, top: Int) -> [u8] {
  if 0 <= shard * tray_size <= top <= trays.size { trays[shard * tray_size..top] } else { [] }
}

// Whether a tray has room for this many more bytes, and for all eight that the last key stores.
spec fn has_room(tray_size: Int, shard: Int, top: Int, bytes: Int) -> Bool {
  shard * tray_size <= top and top + bytes + 8 <= (shard + 1) * tray_size
}

// The keys that have been dealt to a shard since the last `finish`.
spec fn Dealer.keys_for(self, shard: Int) -> [u8] {
  require 0 <= shard < shard_count

  (@overflow.get(shard) else []) + tray_of(@trays, @tray_size, shard, @tops[shard])
}

proof fn none_is_picked(candidates: [u64], tags: [Tag], group: Int, from: Int, to: Int) {
  require 0 <= group < candidates.size, 0 <= from <= to <= 64, tags.size == 64 * candidates.size
  require every k in from..to { not has_bit(candidates[group], k) }
  claim picked(candidates, tags, 64 * group + to) == picked(candidates, tags, 64 * group + from)

  if from < to { none_is_picked(candidates, tags, group, from, to - 1) }
}

proof fn one_bit_fewer(mask: u64) {
  require mask != 0
  claim masks.clear_first_set_bit(mask).count_ones() == mask.count_ones() - 1
}

proof fn no_key_is_picked(
  scratch: Scratch,
  widths: [Width; shard_count],
  group: Int,
  from: Int,
  to: Int,
) {
  require 0 <= group < stretch_size / 64, 0 <= from <= to <= 64
  require every k in from..to { not has_bit(scratch.candidates[group], k) }
  claim every shard, width in widths {
    picked_keys(scratch, shard, width, 64 * group + to)
      == picked_keys(scratch, shard, width, 64 * group + from)
  }

  if from < to { no_key_is_picked(scratch, widths, group, from, to - 1) }
}

proof fn stretch_has_its_keys(
  ids: [Id],
  follows: [u64],
  packing: Packing,
  scratch: Scratch,
  shard: Shard,
  start: Int,
  end: Int,
) {
  require 0 <= start < ids.size, 0 <= end <= stretch_size
  require every i in 0..stretch_size {
    is_set(scratch.candidates, i) == is_candidate(ids, follows, start + i)
  }

  require every i in 0..min(stretch_size, ids.size - 1 - start) {
    scratch.keys[i] == packing.key_of(ids[start + i], ids[start + i + 1])
      and scratch.tags[i] % follows_tag == packing.shard_of(ids[start + i], ids[start + i + 1])
  }

  claim keys_before(ids, follows, packing, shard, min(start + end, ids.size - 1))
    == keys_before(ids, follows, packing, shard, start)
      + picked_keys(scratch, shard, packing.width_of(shard), end)

  if end > 0 {
    stretch_has_its_keys(ids, follows, packing, scratch, shard, start, end - 1)
  }
}

// Whether each tray has what it had before, and then its keys from before `end`.
spec fn are_filled(
  trays: [u8],
  tops: [Size; shard_count],
  old_trays: [u8],
  old_tops: [Size; shard_count],
  tray_size: Int,
  scratch: Scratch,
  widths: [Width; shard_count],
  end: Int,
) -> Bool {
  (every shard, width in widths {
    tops[shard] == old_tops[shard] + picked_keys(scratch, shard, width, end).size
  })
    and every shard, width in widths {
      tray_of(trays, tray_size, shard, tops[shard])
        == tray_of(old_trays, tray_size, shard, old_tops[shard])
          + picked_keys(scratch, shard, width, end)
    }
}

spec fn have_same_keys(
  trays: [u8],
  tray_size: Int,
  tops: [Size; shard_count],
  overflow: [List<u8>],
  old_tops: [Size; shard_count],
  old_overflow: [List<u8>],
) -> Bool {
  every shard in 0..shard_count {
    (overflow.get(shard) else []) + tray_of(trays, tray_size, shard, tops[shard])
      == (old_overflow.get(shard) else []) + tray_of(trays, tray_size, shard, old_tops[shard])
  }
}

proof fn trays_are_apart(
  tops: [Size; shard_count],
  old_tops: [Size; shard_count],
  tray_size: Size,
  scratch: Scratch,
  widths: [Width; shard_count],
  shard: Int,
  end: Int,
) {
  require 0 <= shard < shard_count, 0 <= end <= stretch_size
  require every other, top in old_tops {
    has_room(tray_size, other, top, stretch_size * widths[other])
  }

  require every other, width in widths {
    tops[other] == old_tops[other] + picked_keys(scratch, other, width, end).size
  }

  claim every other in 0..shard { tops[other] <= tops[shard] }
  claim every other in shard + 1..shard_count { tops[shard] + 8 <= other * tray_size }
}
