// Finds the frequent keys of one shard, with tables that fit in a core's cache.
//
// Most different keys are rare, and a table of them all would be large. So keys are first counted
// in small *cells*, which several may share. A key can only be frequent if its cell is, and only
// those keys are then told apart.
import hint
import masks
import ./boxes { KeyBox, PackedKey, Width }
import ./hashing { scramble }

// A cell is first a count, and then the number of an entry, from the start of its block's entries.
type Cell = u16

const block_bits = 15
const block_size = 1 << block_bits

// When a cell is full, this much of its count is moved out.
const spill: Cell = 0x8000

// No key is this large.
const no_key: PackedKey = u64.max_value()

// The keys that reached the minimum, and their counts.
pub data Frequent { keys: List<PackedKey>, counts: List<Int> }

// It's kept from one shard to the next, only so that its memory can be used again.
//
// Each cell that reaches the minimum has an entry, which begins with the cell's whole count, and is
// given to the first of its keys. Any other key of that cell gets an entry that's chained to that
// one, and takes its count from it. Each block's first entry stands for all of its other cells.
pub type Sieve {
  cells: List<Cell> = [],
  spilled: Map<Int, Int> = Map(),
  block_starts: List<u32> = [],
  keys: List<PackedKey> = [],
  counts: List<Int> = [],
  next: List<u32> = [],
  entries_of_keys: List<u32> = [],
}

pub fn Sieve.new() -> Sieve { Sieve {} }

// A random odd factor is a universal hash.
type Hash { factor: u64, shift: Int where 0 <= it < 64 }

inline fn Hash.cell_of(self, key: PackedKey) -> Int {
  Int(((key *% @factor) >> @shift) & (u64.max_value() >> 1))
}

// Counts the keys in `held`, along with those that `tallied` has counted already. Replaces each box
// with its answers.
pub fn Sieve.sift(
  edit self,
  edit held: [KeyBox],
  width: Width,
  tallied: [(PackedKey, Int)],
  minimum: Int,
  seed: u64,
) -> Frequent {
  require minimum >= 1

  total = held.sum(box => boxes.key_count(box, width))
  bits = max((total / 2 + tallied.size).bit_width(), 6)
  hash = Hash { factor: scramble(2, seed) | 1, shift: 64 - bits }

  @cells.clear()
  @cells.grow_to(1 << bits, 0)
  @spilled.clear()
  for i in 0..held.size {
    boxes.prefetch_box(held, i + 1)
    count_in_cells(held[i], width, hash, edit @cells, edit @spilled)
  }

  for (key, count) in tallied {
    add_to_cell(hash.cell_of(key), count, edit @cells, edit @spilled)
  }

  @make_entries(minimum)
  @entries_of_keys.grow_to(total, 0)
  var done: Size = 0
  for i in 0..held.size {
    boxes.prefetch_box(held, i + 1)
    done = @find_entries(held[i], width, hash, done)
  }

  for (key, count) in tallied {
    cell = hash.cell_of(key)
    if @cells[cell] != 0 { _ = @settle(@first_entry(cell), key, count) }
  }

  var frequent = Frequent { keys: [], counts: [] }
  answers = List.filled_by(@keys.size, entry => {
    if @counts[entry] < minimum { return u32(0) }
    frequent.keys.push(@keys[entry])
    frequent.counts.push(@counts[entry])
    u32(frequent.keys.size)
  })

  done = 0
  for i in 0..held.size {
    boxes.prefetch_box(held, i + 1)
    entries = @entries_of_keys[done..done + boxes.key_count(held[i], width)]
    answer(edit held[i], entries, answers, boxes.has_wide_answers(frequent.keys.size))
    done += entries.size
  }

  frequent
}

fn count_in_cells(
  box: [u8],
  width: Width,
  hash: Hash,
  edit cells: [Cell],
  edit spilled: Map<Int, Int>,
) {
  boxes.for_each_key(box, width, key => {
    cell = hash.cell_of(key)
    count = cells[cell]
    if count < Cell.max_value() {
      cells[cell] = count + 1
    } else {
      add_to_cell(cell, 1, edit cells, edit spilled)
    }
  })
}

fn add_to_cell(cell: Int, count: Int, edit cells: [Cell], edit spilled: Map<Int, Int>) {
  hint.no_inline()
  total = Int(cells[cell]) + count
  cells[cell] = Cell.of(total) else {
    spilled.get_or_insert(cell, 0) += total - spill
    spill
  }
}

// Turns each cell from a count into an entry's number.
simd fn Sieve.make_entries(edit self, minimum: Int) {
  @counts.clear()
  @block_starts.clear()
  least = Cell(min(minimum, spill))
  for start in 0..@cells.size by 64 {
    if start % block_size == 0 {
      @block_starts.push(u32(@counts.size))
      @counts.push(0)
    }

    edit group = @cells[start..start + 64]
    var passed = masks.bitmask_x64(k => group[k] >= least)
    for k in 0..64 {
      group[k] = if group[k] >= least { group[k] } else { 0 }
    }

    while passed != 0 {
      k = masks.first_set_bit(passed)
      passed = masks.clear_first_set_bit(passed)
      count = Int(group[k]) + if group[k] >= spill { @spilled.get(start + k) else 0 } else { 0 }
      group[k] = Cell(@counts.size - @block_starts[start >> block_bits])
      @counts.push(count)
    }
  }

  @keys.clear()
  @keys.grow_to(@counts.size, no_key)
  @next.clear()
  @next.grow_to(@counts.size, 0)
}

inline fn Sieve.first_entry(self, cell: Int) -> u32 {
  @block_starts[cell >> block_bits] + @cells[cell]
}

// Notes the entry of each key in the box, from `entries_of_keys[start]` on. Returns where that
// ends.
fn Sieve.find_entries(edit self, box: [u8], width: Width, hash: Hash, start: Size) -> Size {
  var at = start
  boxes.for_each_key(box, width, key => {
    cell = hash.cell_of(key)
    var entry = @first_entry(cell)

    // It's hard to predict whether the cell passed, so both tests are in one branch.
    if min(@keys[entry] ^ key, u64(@cells[cell])) != 0 { entry = @settle(entry, key, 1) }
    @entries_of_keys[at] = entry
    at += 1
  })

  at
}

// Returns the entry of a key that has `count` of the count in its cell's first entry.
fn Sieve.settle(edit self, first: u32, key: PackedKey, count: Int) -> u32 {
  hint.no_inline()
  if @keys[first] == no_key { @keys[first] = key }

  var entry = first
  while @keys[entry] != key {
    if @next[entry] == 0 {
      @next[entry] = u32(@keys.size)
      @keys.push(key)
      @counts.push(0)
      @next.push(0)
    }

    entry = @next[entry]
  }

  @counts[first] -= count
  @counts[entry] += count
  entry
}

fn answer(edit box: KeyBox, entries: [u32], answers: [u32], is_wide: Bool) {
  size = entries.size * if is_wide { 4 } else { 2 }
  box.grow_to(size, 0)
  box.truncate(size)
  edit bytes = box[..size]
  if is_wide {
    for i, entry in entries { bytes.store_le32(4 * i, answers[entry]) }
  } else {
    for i, entry in entries { bytes.store_le16(2 * i, u16(answers[entry])) }
  }
}
