// Finds the frequent keys of one shard, with tables that fit in a core's cache.
//
// Most different keys are rare, and a table of them all would be large. So keys are first counted
// in small *cells*, which several may share. A key can only be frequent if its cell is, and only
// those keys are then told apart.
part sieve_hashes

import masks
import ./bits
import ./boxes { KeyBox, PackedKey, Width }
import ./hashing { scramble }

// A cell is first a count, and then the number of an entry.
type Cell = u16

// Keys are checked against their entries this many at a time.
const group_size = 1024

// When a cell is full, this much of its count is moved out.
const spill: Cell = 0x8000

// The keys that reached the minimum, and their counts.
pub data Frequent { keys: List<PackedKey>, counts: List<Int> }

// Whether these are exactly the keys that reach the minimum, each once and with its true count.
pub spec fn Frequent.is_right(
  self,
  held: [KeyBox],
  width: Width,
  tallied: [(PackedKey, Int)],
  minimum: Int,
) -> Bool {
  @keys.size == @counts.size
    and (every i, key in @keys { @counts[i] == true_count(held, width, tallied, key) })
    and (every key: PackedKey {
      @keys.has(key) == (true_count(held, width, tallied, key) >= minimum)
    })
    and (every j in 0..@keys.size {
      every i in 0..j { @keys[i] != @keys[j] }
    })
}

pub spec fn true_count(
  held: [KeyBox],
  width: Width,
  tallied: [(PackedKey, Int)],
  key: PackedKey,
) -> Int {
  boxes.times_held(held, width, key) + times_tallied(tallied, key)
}

pub spec fn times_tallied(tallied: [(PackedKey, Int)], key: PackedKey) -> Int {
  (other, count) = tallied.last() else return 0
  times_tallied(tallied[..tallied.size - 1], key) + if other == key { count } else { 0 }
}

// It's kept from one shard to the next, only so that its memory can be used again.
//
// Each cell that reaches the minimum has an entry, which begins with the cell's whole count, and is
// given to the first of its keys. Any other key of that cell gets an entry that's chained to that
// one, and takes its count from it. Entry 0 stands for all of the other cells.
pub type Sieve {
  cells: List<Cell> = [],
  // They take the cells' place if there are too many entries for those.
  wide_cells: List<u32> = [],
  spilled: Map<Int, Int> = Map(),
  passed: List<Size> = [],
  hashes: List<Hash> = [],
  counts: List<Int> = [],
  next: List<u32> = [],
  entries_of_keys: List<u32> = [],
  answers: List<u32> = [],
  frequent: Size = 0,
}

pub fn Sieve.new() -> Sieve { Sieve {} }

// A key times a random odd number, in the top `width` bytes. Different keys have different hashes,
// and whatever is above a key's own bytes is multiplied away, so it can be loaded with no mask.
type Hash = u64

// No key has this hash, since its lowest byte isn't zero.
const no_hash: Hash = 1

inline fn cell_of(hash: Hash, cells: Size) -> Int { Int(hash.mul_high(u64(cells))) }

// Returns the odd number's inverse modulo 2^64. Each step doubles the number of bits that are
// right.
fn inverse(odd: u64) -> u64 {
  proved require odd % 2 == 1
  claim odd *% result == 1

  var close = odd
  proof odd_squares(odd)
  for step in 0..5 {
    invariant (odd *% close) % right_below(step) == 1

    proof right_bits_double(odd, close, step)
    close = close *% (2 -% odd *% close)
  }

  close
}

// Counts the keys in `held`, along with those that `tallied` has counted already.
pub fn Sieve.sift(
  edit self,
  held: [KeyBox],
  width: Width,
  tallied: [(PackedKey, Int)],
  minimum: Int,
  seed: u64,
) -> Frequent {
  require minimum >= 1

  // The higher the minimum is, the more keys can share a cell and still not reach it.
  total = held.sum(box => boxes.key_count(box, width))
  size = (3 * (total + 2 * tallied.size) / minimum.clamp(3, 32) + 1).round_up(64)
  (odd, shift) = (scramble(2, seed) | 1, 64 - 8 * width)
  factor = odd <<% shift
  undo = inverse(odd)

  @cells.clear()
  @cells.grow_to(size, 0)
  @spilled.clear()
  for i, box in held {
    var at: Size = 0
    loop {
      at = count_in_cells(box, at, width, factor, edit @cells, following(held, i))
      if at > box.size - 8 { break }
      @add_to_cell(cell_of(box.load_le64(at) *% factor, size), 1)
      at += width
    }
  }

  for (key, count) in tallied { @add_to_cell(cell_of(key *% factor, size), count) }

  @make_entries(minimum)
  @find_entries(held, width, factor, total)
  for (key, count) in tallied {
    cell = cell_of(key *% factor, size)
    first = if @wide_cells.is_empty() { u32(@cells[cell]) } else { @wide_cells[cell] }
    if first != 0 { _ = @settle(first, key *% factor, count) }
  }

  var frequent = Frequent { keys: [], counts: [] }
  @answers.clear()
  for entry, count in @counts {
    if count >= minimum {
      frequent.keys.push((@hashes[entry] *% undo) >> shift)
      frequent.counts.push(count)
    }

    @answers.push(if count >= minimum { u32(frequent.keys.size) } else { 0 })
  }

  @frequent = frequent.keys.size
  frequent
}

// Boxes are scattered in memory, so a loop over one fetches the next as it goes.
inline fn following(held: [KeyBox], i: Int) -> [u8] { held[min(i + 1, held.size - 1)] }

// Counts the keys from `start` on. Stops at one whose cell is full, and returns where it stopped.
simd fn count_in_cells(
  box: [u8],
  start: Size,
  width: Width,
  factor: u64,
  edit cells: [Cell],
  next_box: [u8],
) -> Size {
  last = box.size - 8
  var at = start
  while at <= last {
    next_box.prefetch(at)
    edit cell = cells[cell_of(box.load_le64(at) *% factor, cells.size)]
    count = cell
    if count == Cell.max_value() { break }
    cell = count + 1
    at += width
  }

  at
}

fn Sieve.add_to_cell(edit self, cell: Int, count: Int) {
  total = Int(@cells[cell]) + count
  @cells[cell] = Cell.of(total) else {
    @spilled.get_or_insert(cell, 0) += total - spill
    spill
  }
}

// Turns each cell from a count into an entry's number.
simd fn Sieve.make_entries(edit self, minimum: Int) {
  least = Cell(min(minimum, spill))
  @passed.clear()
  for start in 0..@cells.size by 64 {
    group = @cells[start..start + 64]
    bits.for_each(masks.bitmask_x64(k => group[k] >= least), k => @passed.push(start + k))
  }

  @counts.clear()
  @counts.push(0)
  for cell in @passed {
    @counts.push(
      Int(@cells[cell]) + if @cells[cell] >= spill { @spilled.get(cell) else 0 } else { 0 }
    )
  }

  @wide_cells.clear()
  if @passed.size <= Cell.max_value() {
    @cells.fill(0)
    for i, cell in @passed { @cells[cell] = Cell(i + 1) }
  } else {
    @wide_cells.grow_to(@cells.size, 0)
    for i, cell in @passed { @wide_cells[cell] = u32(i + 1) }
  }

  @hashes.clear()
  @hashes.grow_to(@counts.size, no_hash)
  @next.clear()
  @next.grow_to(@counts.size, 0)
}

// Notes the entry of each of the `total` keys in the boxes.
simd fn Sieve.find_entries(edit self, held: [KeyBox], width: Width, factor: u64, total: Size) {
  var entries = @entries_of_keys.take(), differences = [u64(0); group_size], done: Size = 0
  entries.grow_to(total + 16, 0)
  for i, box in held {
    count = boxes.key_count(box, width)
    for start in 0..count by group_size {
      bytes = box[start * width..]
      size = min(group_size, count - start)
      edit group = entries[done + start..done + start + size.round_up(16)]
      ahead = if start + size < count { bytes[size * width..] } else { following(held, i) }
      if @wide_cells.is_empty() {
        guess(
          bytes,
          width,
          factor,
          @cells,
          cell => u32(cell),
          @hashes,
          edit group[..size],
          edit differences,
          ahead,
        )
      } else {
        guess(
          bytes,
          width,
          factor,
          @wide_cells,
          cell => cell,
          @hashes,
          edit group[..size],
          edit differences,
          ahead,
        )
      }

      // Whatever follows the last key counts as being in a cell that didn't pass.
      for k in size..group.size { group[k] = 0 }
      for first in 0..size by 64 {
        var missed: u64 = 0
        for part in 0..min(4, (group.size - first) / 16) {
          at = first + 16 * part
          (own, different) = (group[at..at + 16], differences[at..at + 16])
          missed |= u64(
            masks.bitmask_x16(k => different[k] != 0) & masks.bitmask_x16(k => own[k] != 0)
          ) << (16 * part)
        }

        bits.for_each(missed, k => {
          group[first + k] =
            @settle(group[first + k], bytes.load_le64((first + k) * width) *% factor, 1)
        })
      }
    }

    done += count
  }

  @entries_of_keys = entries
}

// Gives each key the first entry of its cell, and notes how its hash differs from that entry's.
simd fn guess<C: Plain>(
  box: [u8],
  width: Width,
  factor: u64,
  cells: [C],
  widen: fn(C) -> u32,
  hashes: [Hash],
  edit entries: [u32],
  edit differences: [u64; group_size],
  ahead: [u8],
) {
  require entries.size <= group_size

  // Two loops leave fewer values to keep in registers, and let more loads be under way at once.
  var at: Size = 0
  for i in 0..entries.size {
    ahead.prefetch(at)
    hash = box.load_le64(at) *% factor
    differences[i] = hash
    entries[i] = widen(cells[cell_of(hash, cells.size)])
    at += width
  }

  for i, entry in entries { differences[i] ^= hashes[entry] }
}

// Returns the entry of a key that has `count` of the count in its cell's first entry.
inline fn Sieve.settle(edit self, first: u32, hash: Hash, count: Int) -> u32 {
  if @hashes[first] == no_hash {
    @hashes[first] = hash
    return first
  }

  var entry = first
  while @hashes[entry] != hash {
    if @next[entry] == 0 {
      @next[entry] = u32(@hashes.size)
      @hashes.push(hash)
      @counts.push(0)
      @next.push(0)
    }

    entry = @next[entry]
  }

  @counts[first] -= count
  @counts[entry] += count
  entry
}

// Replaces the keys in the boxes that were just sifted with their answers.
pub fn Sieve.answer(self, edit held: [KeyBox], width: Width) {
  is_wide = boxes.has_wide_answers(@frequent)
  narrow = if is_wide { [] } else { @answers.map(answer => u16(answer)) }
  var done: Size = 0
  for i in 0..held.size {
    if held.get(i + 1) is some(next) {
      for at in 0..min(boxes.key_count(next, width) * 2, 4096) by 64 { next.prefetch(at) }
    }

    edit box = held[i]
    entries = @entries_of_keys[done..done + boxes.key_count(box, width)]
    done += entries.size
    size = entries.size * if is_wide { 4 } else { 2 }
    box.grow_to(size, 0)
    box.truncate(size)
    if is_wide {
      for k, entry in entries { box.store_le32(4 * k, @answers[entry]) }
    } else {
      write_narrow(entries, narrow, edit box)
    }

    box.grow_to(boxes.answers_size(entries.size, is_wide), 0)
  }
}

inline fn write_narrow(entries: [u32], answers: [u16], edit box: [u8]) {
  require box.size == 2 * entries.size

  for k, entry in entries { box.store_le16(2 * k, answers[entry]) }
}
