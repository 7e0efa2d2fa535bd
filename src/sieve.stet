// Finds the frequent keys of one shard, with tables that fit in a core's cache.
//
// Most different keys are rare, and a table of them all would be large. So keys are first counted
// in small *cells*, which several may share. A key can only be frequent if its cell is, and only
// those keys are then told apart.
part sieve_hashes, sieve_counts

import masks
import ./boxes { KeyBox, PackedKey, Width }
import ./hashing { scramble }

// A cell is first a count, and then the number of an entry.
type Cell = u16

// Keys are checked against their entries this many at a time.
const group_size = 1024

// When a cell is full, this much of its count is moved out.
const spill: Cell = 0x8000

// The keys that reached the minimum, and their counts.
pub data Frequent { keys: List<PackedKey>, counts: List<Int> }

// Whether these are exactly the keys that reach the minimum, each once and with its true count.
pub spec fn Frequent.is_right(
  self,
  held: [KeyBox],
  width: Width,
  tallied: [(PackedKey, Int)],
  minimum: Int,
) -> Bool {
  @keys.size == @counts.size
    and (every i, key in @keys { @counts[i] == true_count(held, width, tallied, key) })
    and (every key: PackedKey {
      @keys.has(key) == (true_count(held, width, tallied, key) >= minimum)
    })
    and (every j in 0..@keys.size {
      every i in 0..j { @keys[i] != @keys[j] }
    })
}

pub spec fn true_count(
  held: [KeyBox],
  width: Width,
  tallied: [(PackedKey, Int)],
  key: PackedKey,
) -> Int {
  boxes.times_held(held, width, key) + times_tallied(tallied, key)
}

pub spec fn times_tallied(tallied: [(PackedKey, Int)], key: PackedKey) -> Int {
  (other, count) = tallied.last() else return 0
  times_tallied(tallied[..tallied.size - 1], key) + if other == key { count } else { 0 }
}

// It's kept from one shard to the next, only so that its memory can be used again.
//
// Each cell that reaches the minimum has an entry, which begins with the cell's whole count, and is
// given to the first of its keys. Any other key of that cell gets an entry that's chained to that
// one, and takes its count from it. Entry 0 stands for all of the other cells.
pub type Sieve {
  cells: List<Cell> = [],
  // They take the cells' place if there are too many entries for those.
  wide_cells: List<u32> = [],
  spilled: Map<Int, Int> = Map(),
  passed: List<Size> = [],
  hashes: List<Hash> = [],
  counts: List<Int> = [],
  next: List<u32> = [],
  entries_of_keys: List<u32> = [],
  answers: List<u32> = [],
  frequent: Size = 0,
  marks: ProofOnly<List<Mark>> = proof_only([]),  // All that's being sifted.
}

pub fn Sieve.new() -> Sieve { Sieve {} }

// A key times a random odd number, in the top `width` bytes. Different keys have different hashes,
// and whatever is above a key's own bytes is multiplied away, so it can be loaded with no mask.
type Hash = u64

// No key has this hash, since its lowest byte isn't zero.
const no_hash: Hash = 1

inline fn cell_of(hash: Hash, cells: Size) -> Int {
  claim result == cell_for(hash, cells)

  Int(hash.mul_high(u64(cells)))
}

// Returns the odd number's inverse modulo 2^64. Each step doubles the number of bits that are
// right.
fn inverse(odd: u64) -> u64 {
  proved require odd % 2 == 1
  claim odd *% result == 1

  var close = odd
  for step in 0..5 {
    proof right_bits_double(odd, close, step)
    close = close *% (2 -% odd *% close)
  }

  close
}

// Counts the keys in `held`, along with those that `tallied` has counted already.
pub fn Sieve.sift(
  edit self,
  held: [KeyBox],
  width: Width,
  tallied: [(PackedKey, Int)],
  minimum: Int,
  seed: u64,
) -> Frequent {
  require minimum >= 1
  require every box in held { box.is_empty() or box.size >= 8 }
  require every entry in tallied { entry.0 >> (8 * width) == 0 and entry.1 >= 0 }
  claim result.is_right(held, width, tallied, minimum)

  // The higher the minimum is, the more keys can share a cell and still not reach it.
  total = held.sum(box => boxes.key_count(box, width))
  size = (3 * (total + 2 * tallied.size) / minimum.clamp(3, 32) + 1).round_up(64)
  odd = scramble(2, seed) | 1
  factor = odd <<% (64 - 8 * width)
  undo = inverse(odd)

  @marks = proof_only(marks_of(held, width, tallied, factor))
  proof marks_are_laid_out(held, width, tallied, odd, undo)
  prove every end in 0..held.size + 1 {
    keys_before(held, width, end) == held[..end].sum(box => boxes.key_count(box, width))
  }

  prove @marks.size == total + tallied.size

  @fill_cells(held, width, tallied, factor, size)
  @make_entries(minimum)
  @find_entries(held, width, factor, total)
  @settle_tallied(tallied, factor)
  proof entries_are_exact(self, minimum)
  proof marks_are_keys(held, width, tallied, odd, undo)
  frequent = @keep_frequent(minimum, undo, width)
  proof list_is_right(self, frequent, held, width, tallied, minimum, odd, undo)
  frequent
}

// Counts every key in one of `size` cells.
inline fn Sieve.fill_cells(
  edit self,
  held: [KeyBox],
  width: Width,
  tallied: [(PackedKey, Int)],
  factor: u64,
  size: Size,
) {
  proved require has_boxes(@marks, held, width, factor), has_tallied(@marks, tallied, factor)
  proved require @marks.size == keys_before(held, width, held.size) + tallied.size
  proved require are_sound(@marks), @marks.size <= Int.max_value(), size > 0
  claim @cells.size == size and @has_counted(@marks.size)

  @cells.clear()
  @cells.grow_to(size, 0)
  @spilled.clear()
  for i, box in held {
    invariant @cells.size == size and @has_counted(keys_before(held, width, i))

    spec base = keys_before(held, width, i)
    var at: Size = 0
    loop {
      invariant @cells.size == size and @has_counted(base + at / width)

      at = count_in_cells(
        box,
        at,
        width,
        factor,
        edit @cells,
        following(held, i),
        @marks,
        proof_only(base),
      )
      proof boxes.keys_end(box, width, at / width)
      if at > box.size - 8 { break }
      prove @marks[base + at / width] == Mark { hash: box.load_le64(at) *% factor, count: 1 }
      @add_to_cell(cell_of(box.load_le64(at) *% factor, size), 1)
      prove (at + width) / width == at / width + 1
      at += width
    }
  }

  for i, (key, count) in tallied {
    invariant @cells.size == size and @has_counted(@marks.size - tallied.size + i)

    @add_to_cell(cell_of(key *% factor, size), count)
  }
}

inline fn Sieve.settle_tallied(edit self, tallied: [(PackedKey, Int)], factor: u64) {
  proved require has_tallied(@marks, tallied, factor), @has_settled(@marks.size - tallied.size)
  claim @has_settled(@marks.size)

  for i, (key, count) in tallied {
    spec done = @marks.size - tallied.size + i
    cell = cell_of(key *% factor, @cells.size)
    first = if @wide_cells.is_empty() { u32(@cells[cell]) } else { @wide_cells[cell] }
    if first != 0 {
      _ = @settle(first, key *% factor, count, proof_only(done))
    } else {
      proof guesses_need_no_settling(self, done, done + 1)
    }
  }
}

// Returns the entries that reach the minimum, and gives each entry its answer.
inline fn Sieve.keep_frequent(edit self, minimum: Int, undo: u64, width: Width) -> Frequent {
  proved require @hashes.size == @counts.size
  claim lists(result, @hashes, @counts, @counts.size, minimum, undo, width)

  var frequent = Frequent { keys: [], counts: [] }
  @answers.clear()
  for entry, count in @counts {
    if count >= minimum {
      frequent.keys.push((@hashes[entry] *% undo) >> (64 - 8 * width))
      frequent.counts.push(count)
    }

    @answers.push(if count >= minimum { u32(frequent.keys.size) } else { 0 })
  }

  @frequent = frequent.keys.size
  frequent
}

// Boxes are scattered in memory, so a loop over one fetches the next as it goes.
inline fn following(held: [KeyBox], i: Int) -> [u8] { held[min(i + 1, held.size - 1)] }

// Counts the keys from `start` on. Stops at one whose cell is full, and returns where it stopped.
simd fn count_in_cells(
  box: [u8],
  start: Size,
  width: Width,
  factor: u64,
  edit cells: [Cell],
  next_box: [u8],
  marks: ProofOnly<List<Mark>>,
  base: ProofOnly<Int>,
) -> Size {
  proved require has_box(marks, base, box, width, factor)
  proved require start % width == 0, start / width <= boxes.keys_in(box, width)
  claim result % width == 0 and result / width <= boxes.keys_in(box, width)
  claim have_grown(cells, old cells, marks, base + start / width, base + result / width)

  last = box.size - 8
  var at = start
  spec var done = start / width
  while at <= last {
    invariant at == done * width and 0 <= done <= boxes.keys_in(box, width)

    prove marks[base + done] == Mark { hash: box.load_le64(at) *% factor, count: 1 }
    next_box.prefetch(at)
    edit cell = cells[cell_of(box.load_le64(at) *% factor, cells.size)]
    count = cell
    if count == Cell.max_value() { break }
    cell = count + 1
    at += width
    spec done += 1
  }

  at
}

fn Sieve.add_to_cell(edit self, cell: Int, count: Int) {
  proved require @spills_only_when_full(), count >= 0
  claim @spills_only_when_full() and @cells.size == old @cells.size
  claim every other in 0..@cells.size {
    @load(other) == (old self).load(other) + if other == cell { count } else { 0 }
  }

  total = Int(@cells[cell]) + count
  @cells[cell] = Cell.of(total) else {
    @spilled.get_or_insert(cell, 0) += total - spill
    spill
  }
}

// Turns each cell from a count into an entry's number.
simd fn Sieve.make_entries(edit self, minimum: Int) {
  proved require @has_counted(@marks.size), @cells.size > 0
  proved require are_sound(@marks), @marks.size <= Int.max_value()
  claim @has_settled(0) and @drops_only_rare_cells(minimum)

  find_passed(@cells, Cell(min(minimum, spill)), edit @passed)

  @counts.clear()
  @counts.push(0)
  for cell in @passed {
    @counts.push(
      Int(@cells[cell]) + if @cells[cell] >= spill { @spilled.get(cell) else 0 } else { 0 }
    )
  }

  @number_cells()
  @hashes.clear()
  @hashes.grow_to(@counts.size, no_hash)
  @next.clear()
  @next.grow_to(@counts.size, 0)
}

// Lists the cells that have at least this count.
inline fn find_passed(cells: [Cell], least: Cell, edit passed: List<Size>) {
  claim rise_below(passed, cells.size)
  claim every cell in 0..cells.size { cells[cell] < least or passed.has(cell) }

  passed.clear()
  for start in 0..cells.size by 64 {
    group = cells[start..start + 64]
    var rest = masks.bitmask_x64(k => group[k] >= least)
    spec var from = start
    while rest != 0 {
      invariant start <= from <= start + 64 and rise_below(passed, from)
      invariant every cell in 0..from { cells[cell] < least or passed.has(cell) }
      invariant every cell in start..start + 64 {
        has_bit(rest, cell - start) == (cell >= from and cells[cell] >= least)
      }

      next = start + masks.first_set_bit(rest)
      passed.push(next)
      rest = masks.clear_first_set_bit(rest)
      spec from = next + 1
    }
  }
}

// Gives each cell that passed its entry's number, and the others 0.
inline fn Sieve.number_cells(edit self) {
  proved require rise_below(@passed, @cells.size), @cells.size > 0
  claim @cells.size == old @cells.size and @has_numbered(@passed.size)

  @wide_cells.clear()
  if @passed.size <= Cell.max_value() {
    @cells.fill(0)
    for i, cell in @passed { @cells[cell] = Cell(i + 1) }
  } else {
    @wide_cells.grow_to(@cells.size, 0)
    for i, cell in @passed { @wide_cells[cell] = u32(i + 1) }
  }
}

// Notes the entry of each of the `total` keys in the boxes.
simd fn Sieve.find_entries(edit self, held: [KeyBox], width: Width, factor: u64, total: Size) {
  proved require has_boxes(@marks, held, width, factor), @has_settled(0)
  claim @has_settled(keys_before(held, width, held.size))

  var entries = @entries_of_keys.take(), differences = [u64(0); group_size], done: Size = 0
  entries.grow_to(total + 16, 0)
  for i, box in held {
    invariant done == keys_before(held, width, i) and @has_settled(done)

    count = boxes.key_count(box, width)
    for start in 0..count by group_size {
      bytes = box[start * width..]
      size = min(group_size, count - start)
      edit group = entries[done + start..done + start + size.round_up(16)]
      ahead = if start + size < count { bytes[size * width..] } else { following(held, i) }
      if @wide_cells.is_empty() {
        guess(
          bytes,
          width,
          factor,
          @cells,
          cell => u32(cell),
          @hashes,
          edit group[..size],
          edit differences,
          ahead,
        )
      } else {
        guess(
          bytes,
          width,
          factor,
          @wide_cells,
          cell => cell,
          @hashes,
          edit group[..size],
          edit differences,
          ahead,
        )
      }

      prove every k in 0..size {
        @marks[done + start + k] == Mark { hash: hash_at(bytes, width, factor, k), count: 1 }
      } by {
        hashes_shift(box, width, factor, start, k)
      }

      // Whatever follows the last key counts as being in a cell that didn't pass.
      group[size..].fill(0)
      @settle_group(bytes, width, factor, size, edit group, differences, proof_only(done + start))
    }

    done += count
  }

  @entries_of_keys = entries
}

// Mends the wrong guesses among a group's keys, which come after `done` others.
inline fn Sieve.settle_group(
  edit self,
  bytes: [u8],
  width: Width,
  factor: u64,
  size: Size,
  edit group: [u32],
  differences: [u64; group_size],
  done: ProofOnly<Int>,
) {
  proved require @has_settled(done), done + size <= @marks.size
  proved require size <= group.size <= group_size, group.size % 16 == 0
  proved require every k in size..group.size { group[k] == 0 }
  proved require every k in 0..size {
    @marks[done + k] == Mark { hash: hash_at(bytes, width, factor, k), count: 1 }
  }

  proved require every k in 0..size { @is_guess(@marks[done + k].hash, group[k], differences[k]) }
  claim @has_settled(done + size)

  for first in 0..size by 64 {
    invariant every k in size..group.size { group[k] == 0 }
    invariant every k in first..size { @is_guess(@marks[done + k].hash, group[k], differences[k]) }

    var missed = misses_from(first, group, differences)
    spec var from = first
    while missed != 0 {
      invariant first <= from <= min(first + 64, size) and @has_settled(done + from)
      invariant every k in from..size { @is_guess(@marks[done + k].hash, group[k], differences[k]) }
      invariant every k in first..first + 64 {
        has_bit(missed, k - first) == (k >= from and is_miss(group, differences, k))
      }

      at = first + masks.first_set_bit(missed)
      prove has_bit(missed, at - first)
      prove from <= at < size
      proof no_miss_between(self, group, differences, done, from, at)
      prove bytes.size < at * width + 8
        or bytes.load_le64(at * width) *% factor == hash_at(bytes, width, factor, at)
      group[at] =
        @settle(group[at], bytes.load_le64(at * width) *% factor, 1, proof_only(done + at))
      missed = masks.clear_first_set_bit(missed)
      spec from = at + 1
    }

    proof no_miss_between(self, group, differences, done, from, min(first + 64, size))
  }
}

// Returns a bit for each of 64 keys, which is set if its guess has to be mended.
inline fn misses_from(first: Size, group: [u32], differences: [u64; group_size]) -> u64 {
  proved require first <= group.size <= group_size, first % 16 == 0, group.size % 16 == 0
  claim every k in 0..64 { has_bit(result, k) == is_miss(group, differences, first + k) }

  var missed: u64 = 0
  for part in 0..min(4, (group.size - first) / 16) {
    invariant every k in 0..64 {
      has_bit(missed, k) == (k < 16 * part and is_miss(group, differences, first + k))
    }

    at = first + 16 * part
    (own, different) = (group[at..at + 16], differences[at..at + 16])
    found = masks.bitmask_x16(k => different[k] != 0) & masks.bitmask_x16(k => own[k] != 0)
    missed |= u64(found) << (16 * part)
  }

  missed
}

// Gives each key the first entry of its cell, and notes how its hash differs from that entry's.
simd fn guess<C: Plain>(
  box: [u8],
  width: Width,
  factor: u64,
  cells: [C],
  widen: fn(C) -> u32,
  hashes: [Hash],
  edit entries: [u32],
  edit differences: [u64; group_size],
  ahead: [u8],
) {
  require entries.size <= group_size
  proved require cells.size > 0
  claim every i in 0..entries.size {
    entries[i] == widen(cells[cell_for(hash_at(box, width, factor, i), cells.size)])
  }

  claim every i in 0..entries.size {
    differences[i] != 0 or hashes.get(entries[i]) == hash_at(box, width, factor, i)
  }

  // Two loops leave fewer values to keep in registers, and let more loads be under way at once.
  var at: Size = 0
  for i in 0..entries.size {
    invariant at == i * width

    ahead.prefetch(at)
    hash = box.load_le64(at) *% factor
    differences[i] = hash
    entries[i] = widen(cells[cell_of(hash, cells.size)])
    at += width
  }

  for i, entry in entries {
    invariant every k in i..entries.size { differences[k] == hash_at(box, width, factor, k) }
    invariant every k in 0..i {
      differences[k] != 0 or hashes.get(entries[k]) == hash_at(box, width, factor, k)
    }

    differences[i] ^= hashes[entry]
  }
}

// Returns the entry of a key that has `count` of the count in its cell's first entry.
inline fn Sieve.settle(edit self, first: u32, hash: Hash, count: Int, done: ProofOnly<Int>) -> u32 {
  proved require @has_settled(done), done < @marks.size, @marks[done] == Mark { hash, count }
  proved require first != 0, first == @first_entry(@cell(hash))
  claim @has_settled(done + 1) and @hashes.get(result) == hash
  claim every entry, was in old @hashes { was == no_hash or @hashes.get(entry) == was }

  if @hashes[first] == no_hash {
    @hashes[first] = hash
    return first
  }

  var entry = first
  while @hashes[entry] != hash {
    invariant @has_settled(done)
    invariant entry < @hashes.size
      and @hashes[entry] != no_hash
      and @cell(@hashes[entry]) == @cell(hash)
    invariant every earlier in 0..entry { @hashes[earlier] != hash }

    if @next[entry] == 0 {
      @next[entry] = u32(@hashes.size)
      @hashes.push(hash)
      @counts.push(0)
      @next.push(0)
    }

    entry = @next[entry]
  }

  @counts[first] -= count
  @counts[entry] += count
  entry
}

// Replaces the keys in the boxes that were just sifted with their answers.
pub fn Sieve.answer(self, edit held: [KeyBox], width: Width) {
  is_wide = boxes.has_wide_answers(@frequent)
  narrow = if is_wide { [] } else { @answers.map(answer => u16(answer)) }
  var done: Size = 0
  for i in 0..held.size {
    if held.get(i + 1) is some(next) {
      for at in 0..min(boxes.key_count(next, width) * 2, 4096) by 64 { next.prefetch(at) }
    }

    edit box = held[i]
    entries = @entries_of_keys[done..done + boxes.key_count(box, width)]
    done += entries.size
    size = entries.size * if is_wide { 4 } else { 2 }
    box.grow_to(size, 0)
    box.truncate(size)
    if is_wide {
      for k, entry in entries { box.store_le32(4 * k, @answers[entry]) }
    } else {
      write_narrow(entries, narrow, edit box)
    }

    box.grow_to(boxes.answers_size(entries.size, is_wide), 0)
  }
}

inline fn write_narrow(entries: [u32], answers: [u16], edit box: [u8]) {
  require box.size == 2 * entries.size

  for k, entry in entries { box.store_le16(2 * k, answers[entry]) }
}
