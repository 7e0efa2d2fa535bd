// How pairs travel from the thread that found them to the shard that counts them.
//
// A pair is split into its shard and a key, and the two together have exactly the pair's bits. So a
// key takes only as many bytes as the number of ids calls for, which is typically two to five.
import ./hashing { scramble }
import ./listing { Id }
import ./pairs { Pair }

pub const shard_count = 256

pub type Shard = u8
pub type Width = Int where 1 <= it <= 7

// It fits in `Width` bytes.
pub type PackedKey = u64

// The keys that one sheet has for one shard, end to end. Unless it's empty, it ends in padding, so
// that each key can be read with one load.
pub type KeyBox = List<u8>

// Pairs of common words have half of the shards to themselves, and keys of two bytes.
const first_dense_shard = 128
const dense_fronts = 4096
const dense_backs = 2048
const dense_stride = dense_backs / first_dense_shard

// The packing for one length of phrase. Its factors are drawn for each run, so that it's hard to
// prepare a text whose pairs all go to one shard.
pub type Packing {
  pub readonly ids: Id,                 // No id is greater.
  hidden_bits: Int where 7 <= it <= 8,  // How many low bits of the second id are left to the shard.
  dense_fronts: u32,                    // It's 0 if no shard is dense.
  stride: u32,
  pub readonly widest: Width,
  front_factor: u32,
  back_factor: u32,
}
  claim @dense_fronts == if @hidden_bits == 7 { dense_fronts } else { 0 }
  claim @stride == (@ids >> @hidden_bits) + 1
  claim @widest >= 2 and (@ids + 1) * @stride <= 1 << (8 * @widest)

// `ids` is the number of frequent phrases that are one word shorter. `is_ranked` says whether the
// common ones have the low ids.
pub fn Packing.new(ids: Id, is_ranked: Bool, seed: u64) -> Packing {
  // With one bit more in a key, the very largest ids wouldn't fit in seven bytes.
  has_dense = is_ranked and ids < 1 << 31
  hidden_bits = if has_dense { 7 } else { 8 }
  stride = (ids >> hidden_bits) + 1
  largest = (u64(ids) + 1) * u64(stride) - 1
  factors = scramble(1, seed)
  Packing {
    ids,
    hidden_bits,
    dense_fronts: if has_dense { dense_fronts } else { 0 },
    stride,
    widest: max(largest.bit_width().ceil_div(8), 2),
    front_factor: u32.wrap(factors) | 1,
    back_factor: u32(factors >> 32) | 1,
  }
}

fn Packing.is_dense_shard(self, shard: Shard) -> Bool {
  @dense_fronts > 0 and shard >= first_dense_shard
}

pub fn Packing.width_of(self, shard: Shard) -> Width {
  if @is_dense_shard(shard) { 2 } else { @widest }
}

inline fn Packing.is_dense(self, front: Id, back: Id) -> Bool {
  (front < @dense_fronts) & (back < dense_backs)
}

pub inline fn Packing.key_of(self, front: Id, back: Id) -> PackedKey {
  stride = if @is_dense(front, back) { dense_stride } else { @stride }
  u64(front) * u64(stride) + u64(back >> @hidden_bits)
}

// The key lacks the low bits of `back`, which this hides under a hash of the rest.
pub inline fn Packing.shard_of(self, front: Id, back: Id) -> Shard {
  hidden = (back ^ @scrambled(front, back >> @hidden_bits)) & @hidden_mask()
  u8.wrap(if @is_dense(front, back) { hidden | first_dense_shard } else { hidden })
}

inline fn Packing.scrambled(self, front: Id, upper: u32) -> u32 {
  (front *% @front_factor +% upper *% @back_factor) >> 24
}

inline fn Packing.hidden_mask(self) -> u32 { (1 << @hidden_bits) - 1 }

pub fn Packing.pair_of(self, shard: Shard, key: PackedKey) -> Pair {
  stride = u64(if @is_dense_shard(shard) { dense_stride } else { @stride })
  (front, upper) = (Id(key / stride), u32(key % stride))
  Pair(front, (upper << @hidden_bits) | ((u32(shard) ^ @scrambled(front, upper)) & @hidden_mask()))
}

pub spec fn fits(key: PackedKey, width: Width) -> Bool { key < 1 << (8 * width) }

// A key loses no bit in its shard's box.
pub proof fn keys_fit(packing: Packing, front: Id, back: Id) {
  require front <= packing.ids, back <= packing.ids
  claim fits(packing.key_of(front, back), packing.width_of(packing.shard_of(front, back)))
}

// A shard and a key give back the pair that they were made from.
pub proof fn pairs_are_found_again(packing: Packing, front: Id, back: Id) {
  require front <= packing.ids, back <= packing.ids

  spec pair = packing.pair_of(packing.shard_of(front, back), packing.key_of(front, back))
  claim pair.front() == front and pair.back() == back

  (shard, upper) = (packing.shard_of(front, back), back >> packing.hidden_bits)
  stride = if packing.is_dense(front, back) { dense_stride } else { packing.stride }
  prove packing.is_dense_shard(shard) == packing.is_dense(front, back)
  prove upper < stride
  prove packing.key_of(front, back) / stride == front
  prove packing.key_of(front, back) % stride == upper
  prove (u32(shard) ^ packing.scrambled(front, upper)) & packing.hidden_mask()
    == back & packing.hidden_mask()
}

// Different pairs never share a counter.
pub proof fn counters_are_not_shared(packing: Packing, a: (Id, Id), b: (Id, Id)) {
  require max(a.0, a.1) <= packing.ids, max(b.0, b.1) <= packing.ids
  require packing.shard_of(a.0, a.1) == packing.shard_of(b.0, b.1)
  require packing.key_of(a.0, a.1) == packing.key_of(b.0, b.1)
  claim a == b

  pairs_are_found_again(packing, a.0, a.1)
  pairs_are_found_again(packing, b.0, b.1)
}

// Makes a box, with no room to spare, of the keys in `first` and `second`.
pub fn box_of(first: [u8], second: [u8], width: Width) -> KeyBox {
  claim is_box_of(result, first + second, width)
  claim if (first.size + second.size) % width == 0 {
    key_count(result, width) == (first.size + second.size) / width
  }

  var box = List<u8>()
  size = first.size + second.size
  if size == 0 { return box }

  box.reserve_exact(max(size + 8 - width, answers_size(size / width, is_wide: false)))
  box.extend(first)
  box.extend(second)
  box.extend([u8(0); 8][..8 - width])
  box
}

pub spec fn is_box_of(box: [u8], keys: [u8], width: Width) -> Bool {
  keys.is_prefix_of(box) and box.size == if keys.size == 0 { 0 } else { keys.size + 8 - width }
}

pub inline fn key_count(box: [u8], width: Width) -> Size {
  if box.is_empty() { 0 } else { (box.size - 8) / width + 1 }
}

// `at` is in bytes.
pub inline fn key_at(box: [u8], at: Int, width: Width) -> PackedKey {
  box.load_le64(at) & ((u64(1) << (8 * width)) - 1)
}

// What a box has of a key.
pub spec fn key_bytes(key: PackedKey, width: Width) -> [u8] {
  claim result.size == width

  range_list(0, width).map(k => u8.wrap(key >> (8 * k)))
}

// A key is read back from its own bytes, whatever follows them.
pub proof fn keys_are_read_back(box: [u8], at: Size, width: Width, key: PackedKey) {
  require at + 8 <= box.size, fits(key, width)
  require box[at..at + width] == key_bytes(key, width)
  claim key_at(box, at, width) == key by { cases width }
}

// How often a key is among the first `count` of a box.
pub spec fn times_among(box: [u8], width: Width, count: Int, key: PackedKey) -> Int {
  claim result >= 0

  if count <= 0 { return 0 }
  times_among(box, width, count - 1, key) + Int(nth_key(box, width, count - 1) == key)
}

pub spec fn nth_key(box: [u8], width: Width, n: Int) -> PackedKey {
  at = n * width
  if 0 <= at <= box.size - 8 { box.load_le64(at) & u64((1 << (8 * width)) - 1) } else { 0 }
}

pub spec fn times_held(held: [KeyBox], width: Width, key: PackedKey) -> Int {
  claim result >= 0

  box = held.last() else return 0
  times_held(held[..held.size - 1], width, key) + times_among(box, width, keys_in(box, width), key)
}

pub spec fn keys_in(box: [u8], width: Width) -> Int {
  claim result >= 0

  if box.size < 8 { 0 } else { (box.size - 8) / width + 1 }
}

pub proof fn keys_end(box: [u8], width: Width, n: Int) {
  require n >= 0
  claim (n < keys_in(box, width)) == (n * width <= box.size - 8)
}

// Boxes are scattered in memory, so a loop over them fetches a later one as it goes.
pub inline fn prefetch_box(boxes: [List<u8>], i: Int) {
  if boxes.get(i) is some(box) {
    for at in 0..min(box.size, 4096) by 64 { box.prefetch(at) }
  }
}

// A shard answers each key in the key's own box, with the pair's number among the shard's frequent
// ones. That counts from 1, or is 0 if the pair is rare. It takes two bytes, or four if it must.
pub fn has_wide_answers(frequent: Int) -> Bool { frequent > 0xffff }

// Answers are padded with zeros to a multiple of this many bytes, so that vectors can read them.
pub const answer_row = 32

pub fn answers_size(keys: Size, is_wide: Bool) -> Size {
  (keys * if is_wide { 4 } else { 2 }).round_up(answer_row)
}

// Turns the boxes of each sheet into the boxes of each shard, or the other way.
pub fn transpose(take rows: List<List<KeyBox>>, width: Size) -> List<List<KeyBox>> {
  var columns = List.filled_by(width, _ => List<KeyBox>())
  for edit column in columns { column.reserve_exact(rows.size) }
  for row in take rows {
    for i, box in take row { columns[i].push(box) }
  }

  columns
}
