// How pairs travel from the thread that found them to the shard that counts them.
//
// A pair is split into its shard and a key, and the two together have exactly the pair's bits. So a
// key takes only as many bytes as the number of ids calls for, which is typically three to five.
import ./hashing { scramble }
import ./listing { Id }
import ./pairs { Pair }

pub const shard_count = 256

pub type Shard = u8
pub type Width = Int where 1 <= it <= 7

// It fits in `Width` bytes.
pub type PackedKey = u64

// The keys that one batch has for one shard, end to end. Unless it's empty, it ends in padding, so
// that each key can be read with one load.
pub type KeyBox = List<u8>

// The packing for one length of phrase. Its factors are drawn for each run, so that it's hard to
// prepare a text whose pairs all go to one shard.
pub type Packing { stride: u32, pub readonly width: Width, front_factor: u32, back_factor: u32 }

// `ids` is the number of frequent phrases that are one word shorter.
pub fn Packing.new(ids: Id, seed: u64) -> Packing {
  stride = (ids >> 8) + 1
  largest = (u64(ids) + 1) * u64(stride) - 1
  factors = scramble(1, seed)
  Packing {
    stride,
    width: max(largest.bit_width().ceil_div(8), 1),
    front_factor: u32.wrap(factors) | 1,
    back_factor: u32(factors >> 32) | 1,
  }
}

pub inline fn Packing.key_of(self, front: Id, back: Id) -> PackedKey {
  u64(front) * u64(@stride) + u64(back >> 8)
}

// The key lacks the last byte of `back`, which this hides under a hash of the rest.
pub inline fn Packing.shard_of(self, front: Id, back: Id) -> Shard {
  u8.wrap(back ^ ((front *% @front_factor +% (back >> 8) *% @back_factor) >> 24))
}

pub fn Packing.pair_of(self, shard: Shard, key: PackedKey) -> Pair {
  front = Id(key / u64(@stride))
  upper = Id(key % u64(@stride)) << 8
  Pair(front, upper | u32(shard ^ @shard_of(front, upper)))
}

// Makes a box, with no room to spare, of the keys in `first` and `second`.
pub fn box_of(first: [u8], second: [u8], width: Width) -> KeyBox {
  var box = List<u8>()
  size = first.size + second.size
  if size == 0 { return box }

  box.reserve_exact(max(size + 8 - width, answers_size(size / width, is_wide: false)))
  box.extend(first)
  box.extend(second)
  box.extend([u8(0); 8][..8 - width])
  box
}

pub inline fn key_count(box: [u8], width: Width) -> Size {
  if box.is_empty() { 0 } else { (box.size - 8) / width + 1 }
}

// `at` is in bytes.
pub inline fn key_at(box: [u8], at: Int, width: Width) -> PackedKey {
  box.load_le64(at) & ((u64(1) << (8 * width)) - 1)
}

pub inline fn for_each_key(box: [u8], width: Width, visit: fn(PackedKey)) {
  for at in 0..box.size - 7 by width { visit(key_at(box, at, width)) }
}

// Boxes are scattered in memory, so a loop over them fetches a later one as it goes.
pub inline fn prefetch_box(boxes: [List<u8>], i: Int) {
  if boxes.get(i) is some(box) {
    for at in 0..min(box.size, 4096) by 64 { box.prefetch(at) }
  }
}

// A shard answers each key in the key's own box, with the pair's number among the shard's frequent
// ones. That counts from 1, or is 0 if the pair is rare. It takes two bytes, or four if it must.
pub fn has_wide_answers(frequent: Int) -> Bool { frequent > 0xffff }

// Answers are padded with zeros to a multiple of this many bytes, so that vectors can read them.
pub const answer_row = 32

pub fn answers_size(keys: Size, is_wide: Bool) -> Size {
  (keys * if is_wide { 4 } else { 2 }).round_up(answer_row)
}

// Turns the boxes of each batch into the boxes of each shard, or the other way.
pub fn transpose(take rows: List<List<KeyBox>>, width: Size) -> List<List<KeyBox>> {
  var columns = List.filled_by(width, _ => List<KeyBox>())
  for edit column in columns { column.reserve_exact(rows.size) }
  for row in take rows {
    for i, box in take row { columns[i].push(box) }
  }

  columns
}
