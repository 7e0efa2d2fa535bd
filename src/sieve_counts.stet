// What a sieve's tables hold at each stage, and why its list is then right. None of this is
// compiled.
part of sieve

// A key in a box, with a count of 1, or a key of the tally. A sieve meets the boxes' first.
data Mark { hash: Hash, count: Int }

spec fn hash_at(box: [u8], width: Width, factor: u64, n: Int) -> Hash {
  at = n * width
  if 0 <= at <= box.size - 8 { box.load_le64(at) *% factor } else { 0 }
}

spec fn cell_for(hash: Hash, cells: Int) -> Int {
  opaque

  claim cells <= 0 or 0 <= result < cells

  hash * cells / (1 << 64)
}

spec fn marks_of(held: [KeyBox], width: Width, tallied: [(PackedKey, Int)], factor: u64) -> [Mark] {
  (key, count) = tallied.last() else return held_marks(held, width, factor, held.size)
  marks_of(held, width, tallied[..tallied.size - 1], factor) + [Mark { hash: key *% factor, count }]
}

spec fn held_marks(held: [KeyBox], width: Width, factor: u64, end: Int) -> [Mark] {
  claim result.size == keys_before(held, width, end)

  if end <= 0 or end > held.size { return [] }
  held_marks(held, width, factor, end - 1)
    + box_marks(held[end - 1], width, factor, boxes.keys_in(held[end - 1], width))
}

spec fn box_marks(box: [u8], width: Width, factor: u64, end: Int) -> [Mark] {
  claim result.size == max(end, 0)
  claim every n, mark in result {
    mark == Mark { hash: hash_at(box, width, factor, n), count: 1 }
  }

  if end <= 0 { return [] }
  box_marks(box, width, factor, end - 1)
    + [Mark { hash: hash_at(box, width, factor, end - 1), count: 1 }]
}

spec fn keys_before(held: [KeyBox], width: Width, end: Int) -> Int {
  claim result >= 0

  if end <= 0 or end > held.size { return 0 }
  keys_before(held, width, end - 1) + boxes.keys_in(held[end - 1], width)
}

spec fn has_box(marks: [Mark], base: Int, box: [u8], width: Width, factor: u64) -> Bool {
  (box.size == 0 or box.size >= 8)
    and 0 <= base <= marks.size - boxes.keys_in(box, width)
    and every n in 0..boxes.keys_in(box, width) {
      marks[base + n] == Mark { hash: hash_at(box, width, factor, n), count: 1 }
    }
}

spec fn has_boxes(marks: [Mark], held: [KeyBox], width: Width, factor: u64) -> Bool {
  every i, box in held {
    has_box(marks, keys_before(held, width, i), box, width, factor)
  }
}

spec fn has_tallied(marks: [Mark], tallied: [(PackedKey, Int)], factor: u64) -> Bool {
  tallied.size <= marks.size and every i, entry in tallied {
    marks[marks.size - tallied.size + i] == Mark { hash: entry.0 *% factor, count: entry.1 }
  }
}

spec fn are_sound(marks: [Mark]) -> Bool {
  every mark in marks { mark.hash != no_hash and mark.count >= 0 }
}

// What the marks before `end` add up to, for one hash.
spec fn hash_count(marks: [Mark], end: Int, hash: Hash) -> Int {
  if end <= 0 or end > marks.size { return 0 }
  mark = marks[end - 1]
  hash_count(marks, end - 1, hash) + if mark.hash == hash { mark.count } else { 0 }
}

// The same, for one of `size` cells.
spec fn cell_count(marks: [Mark], end: Int, size: Int, cell: Int) -> Int {
  if end <= 0 or end > marks.size { return 0 }
  mark = marks[end - 1]
  cell_count(marks, end - 1, size, cell)
    + if cell_for(mark.hash, size) == cell { mark.count } else { 0 }
}

// The first stage: the cells count the marks.

spec fn Sieve.load(self, cell: Int) -> Int {
  (@cells.get(cell) else 0) + (@spilled.get(cell) else 0)
}

spec fn Sieve.spills_only_when_full(self) -> Bool {
  every cell in 0..@cells.size { @cells[cell] >= spill or not @spilled.has(cell) }
}

spec fn Sieve.has_counted(self, end: Int) -> Bool {
  @spills_only_when_full()
    and every cell in 0..@cells.size { @load(cell) == cell_count(@marks, end, @cells.size, cell) }
}

spec fn have_grown(cells: [Cell], before: [Cell], marks: [Mark], from: Int, to: Int) -> Bool {
  cells.size == before.size and every cell in 0..cells.size {
    cells[cell] >= before[cell]
      and cells[cell] - before[cell]
        == cell_count(marks, to, cells.size, cell) - cell_count(marks, from, cells.size, cell)
  }
}

// The second stage: each cell that may have a frequent key gets an entry.

spec fn Sieve.cell(self, hash: Hash) -> Int { cell_for(hash, @cells.size) }

spec fn Sieve.cell_total(self, cell: Int) -> Int {
  cell_count(@marks, @marks.size, @cells.size, cell)
}

spec fn Sieve.first_entry(self, cell: Int) -> Int {
  if @wide_cells.size == 0 {
    Int(@cells.get(cell) else 0)
  } else {
    Int(@wide_cells.get(cell) else 0)
  }
}

spec fn rise_below(numbers: [Int], end: Int) -> Bool {
  (every number in numbers { 0 <= number < end }) and every j in 0..numbers.size {
    every i in 0..j { numbers[i] < numbers[j] }
  }
}

spec fn Sieve.has_numbered(self, end: Int) -> Bool {
  0 <= end <= @passed.size
    and (@wide_cells.size == 0 or @wide_cells.size == @cells.size)
    and (every i in 0..end {
      @passed[i] < @cells.size and @first_entry(@passed[i]) == i + 1
    })
    and every cell in 0..@cells.size {
      @first_entry(cell) == 0
        or (@first_entry(cell) <= end and @passed[@first_entry(cell) - 1] == cell)
    }
}

spec fn Sieve.drops_only_rare_cells(self, minimum: Int) -> Bool {
  every cell in 0..@cells.size { @first_entry(cell) != 0 or @cell_total(cell) < minimum }
}

// The third stage: the marks before `end` have been told apart.

spec fn Sieve.has_settled(self, end: Int) -> Bool {
  0 <= end <= @marks.size <= Int.max_value()
    and are_sound(@marks)
    and @cells.size > 0
    and @has_numbered(@passed.size)
    and @has_chains()
    and @has_counts(end)
}

// Each hash has at most one entry, and a cell's entries are chained in order from its first.
spec fn Sieve.has_chains(self) -> Bool {
  @passed.size < @hashes.size
    and @next.size == @hashes.size
    and @hashes[0] == no_hash
    and (every entry in 1..@hashes.size { @is_in_chain(entry) })
    and every later in 1..@hashes.size {
      every entry in 1..later {
        if @hashes[entry] != no_hash
            and @hashes[later] != no_hash
            and @cell(@hashes[entry]) == @cell(@hashes[later]) {
          @hashes[entry] != @hashes[later] and 0 < @next[entry] <= later
        }
      }
    }
}

spec fn Sieve.is_in_chain(self, entry: Int) -> Bool {
  require 0 < entry < @hashes.size, @next.size == @hashes.size

  (hash, next) = (@hashes[entry], @next[entry])
  if hash == no_hash { return entry <= @passed.size and next == 0 }
  first = @first_entry(@cell(hash))
  0 < first <= entry
    and (entry > @passed.size or first == entry)
    and @hashes[first] != no_hash
    and (next == 0
      or (max(entry, @passed.size) < next < @hashes.size and @cell(@hashes[next]) == @cell(hash)))
}

// An entry has its hash's count. A cell's first also has all of the cell that isn't settled yet.
spec fn Sieve.has_counts(self, end: Int) -> Bool {
  @passed.size < @hashes.size
    and @counts.size == @hashes.size
    and @counts[0] == 0
    and hash_count(@marks, end, no_hash) == 0
    and (every entry in 1..@hashes.size {
      @counts[entry] == hash_count(@marks, end, @hashes[entry]) + @unsettled(entry, end)
    })
    and every hash: Hash {
      hash_count(@marks, end, hash) == 0 or @first_entry(@cell(hash)) == 0 or @hashes.has(hash)
    }
}

spec fn Sieve.unsettled(self, entry: Int, end: Int) -> Int {
  cell = @passed.get(entry - 1) else return 0
  @cell_total(cell) - cell_count(@marks, end, @cells.size, cell)
}

spec fn Sieve.is_guess(self, hash: Hash, entry: u32, difference: u64) -> Bool {
  entry == @first_entry(@cell(hash)) and (difference != 0 or @hashes.get(entry) == hash)
}

spec fn is_miss(group: [u32], differences: [u64], k: Int) -> Bool {
  0 <= k < min(group.size, differences.size) and group[k] != 0 and differences[k] != 0
}

spec fn Sieve.is_guessed_right(self, hash: Hash) -> Bool {
  @first_entry(@cell(hash)) == 0 or @hashes.get(@first_entry(@cell(hash))) == hash
}

proof fn guesses_need_no_settling(sieve: Sieve, from: Int, to: Int) {
  require sieve.has_settled(from), from <= to <= sieve.marks.size
  require every n in from..to { sieve.is_guessed_right(sieve.marks[n].hash) }
  claim sieve.has_settled(to)

  if from < to { guesses_need_no_settling(sieve, from, to - 1) }
}

proof fn no_miss_between(
  sieve: Sieve,
  group: [u32],
  differences: [u64],
  done: Int,
  from: Int,
  to: Int,
) {
  require 0 <= from <= to <= min(group.size, differences.size), 0 <= done <= sieve.marks.size - to
  require sieve.has_settled(done + from)
  require every k in from..to {
    sieve.is_guess(sieve.marks[done + k].hash, group[k], differences[k])
  }

  require every k in from..to { not is_miss(group, differences, k) }
  claim sieve.has_settled(done + to)

  if from < to {
    no_miss_between(sieve, group, differences, done, from, to - 1)
  }
}

proof fn hashes_shift(box: [u8], width: Width, factor: u64, start: Size, n: Size) {
  require start * width <= box.size
  claim hash_at(box[start * width..], width, factor, n) == hash_at(box, width, factor, start + n)
}

// The last stage: the entries that reach the minimum are listed.

// Whether each hash that reaches the minimum has one entry that does, with its count.
spec fn Sieve.is_exact(self, minimum: Int) -> Bool {
  @counts.size == @hashes.size
    and (every entry, hash in @hashes { @counts[entry] == hash_count(@marks, @marks.size, hash) })
    and (every hash: Hash {
      hash_count(@marks, @marks.size, hash) < minimum or @hashes.has(hash)
    })
    and every later in 0..@hashes.size {
      every entry in 0..later { @counts[entry] == 0 or @hashes[entry] != @hashes[later] }
    }
}

proof fn entries_are_exact(sieve: Sieve, minimum: Int) {
  require sieve.has_settled(sieve.marks.size), sieve.drops_only_rare_cells(minimum), minimum >= 1
  claim sieve.is_exact(minimum)

  // A cell is as frequent as any of its keys, so no frequent key was in one that was dropped.
  prove every hash: Hash {
    hash_count(sieve.marks, sieve.marks.size, hash) <= sieve.cell_total(sieve.cell(hash))
  } by {
    cells_are_as_frequent(sieve.marks, sieve.marks.size, sieve.cells.size, hash)
  }
}

proof fn cells_are_as_frequent(marks: [Mark], end: Int, size: Int, hash: Hash) {
  require are_sound(marks)
  claim hash_count(marks, end, hash) <= cell_count(marks, end, size, cell_for(hash, size))
}

// The entries before `end` that reach the minimum.
spec fn reaching(counts: [Int], end: Int, minimum: Int) -> [Int] {
  require 0 <= end <= counts.size
  claim rise_below(result, end)
  claim every entry in result { counts[entry] >= minimum }
  claim every entry in 0..end { counts[entry] < minimum or result.has(entry) }

  if end == 0 { return [] }
  reaching(counts, end - 1, minimum) + if counts[end - 1] >= minimum { [end - 1] } else { [] }
}

spec fn lists(
  frequent: Frequent,
  hashes: [Hash],
  counts: [Int],
  end: Int,
  minimum: Int,
  undo: u64,
  width: Width,
) -> Bool {
  require 0 <= end <= counts.size, counts.size == hashes.size

  entries = reaching(counts, end, minimum)
  frequent.keys.size == entries.size
    and frequent.counts.size == entries.size
    and every i, entry in entries {
      frequent.keys[i] == key_for(hashes[entry], undo, width)
        and frequent.counts[i] == counts[entry]
    }
}

spec fn is_hash(hash: Hash, odd: u64, undo: u64, width: Width) -> Bool {
  key_for(hash, undo, width) *% factor_of(odd, width) == hash
}

spec fn count_keys(
  marks: [Mark],
  held: [KeyBox],
  width: Width,
  tallied: [(PackedKey, Int)],
  odd: u64,
  undo: u64,
) -> Bool {
  (every key: PackedKey {
    boxes.fits(key, width) or true_count(held, width, tallied, key) == 0
  })
    and every hash: Hash {
      hash_count(marks, marks.size, hash)
        == if is_hash(hash, odd, undo, width) {
          true_count(held, width, tallied, key_for(hash, undo, width))
        } else {
          0
        }
    }
}

proof fn list_is_right(
  sieve: Sieve,
  frequent: Frequent,
  held: [KeyBox],
  width: Width,
  tallied: [(PackedKey, Int)],
  minimum: Int,
  odd: u64,
  undo: u64,
) {
  require minimum >= 1, odd *% undo == 1, sieve.is_exact(minimum)
  require count_keys(sieve.marks, held, width, tallied, odd, undo)
  require lists(frequent, sieve.hashes, sieve.counts, sieve.counts.size, minimum, undo, width)
  claim frequent.is_right(held, width, tallied, minimum)

  prove every key: PackedKey {
    if true_count(held, width, tallied, key) >= minimum { frequent.keys.has(key) }
  } by {
    hashes_are_undone(key, odd, undo, width)
    prove hash_count(sieve.marks, sieve.marks.size, key *% factor_of(odd, width)) >= minimum
  }
}

proof fn marks_are_laid_out(
  held: [KeyBox],
  width: Width,
  tallied: [(PackedKey, Int)],
  odd: u64,
  undo: u64,
) {
  require every box in held { box.size == 0 or box.size >= 8 }
  require odd *% undo == 1, every entry in tallied { boxes.fits(entry.0, width) and entry.1 >= 0 }

  spec factor = factor_of(odd, width)
  spec marks = marks_of(held, width, tallied, factor)
  claim marks.size == keys_before(held, width, held.size) + tallied.size
  claim has_boxes(marks, held, width, factor)
    and has_tallied(marks, tallied, factor)
    and are_sound(marks)

  if tallied.last() is some((key, _)) {
    marks_are_laid_out(held, width, tallied[..tallied.size - 1], odd, undo)
    hashes_are_undone(key, odd, undo, width)
  } else {
    boxes_are_laid_out(held, width, odd, undo, held.size)
  }
}

proof fn boxes_are_laid_out(held: [KeyBox], width: Width, odd: u64, undo: u64, end: Int) {
  require every box in held { box.size == 0 or box.size >= 8 }
  require odd *% undo == 1, 0 <= end <= held.size

  spec factor = factor_of(odd, width)
  spec marks = held_marks(held, width, factor, end)
  claim every i in 0..end {
    has_box(marks, keys_before(held, width, i), held[i], width, factor)
  }

  claim are_sound(marks)

  if end > 0 {
    boxes_are_laid_out(held, width, odd, undo, end - 1)
    prove every n in 0..boxes.keys_in(held[end - 1], width) {
      hash_at(held[end - 1], width, factor, n) != no_hash
    } by {
      boxed_hash(held[end - 1], width, odd, undo, n)
    }
  }
}

proof fn boxed_hash(box: [u8], width: Width, odd: u64, undo: u64, n: Int) {
  require odd *% undo == 1

  spec hash = hash_at(box, width, factor_of(odd, width), n)
  claim hash != no_hash and is_hash(hash, odd, undo, width)
  claim key_for(hash, undo, width) == boxes.nth_key(box, width, n)

  at = n * width
  if 0 <= at <= box.size - 8 { later_bytes_vanish(box.load_le64(at), odd, width) }
  hashes_are_undone(boxes.nth_key(box, width, n), odd, undo, width)
}

proof fn marks_are_keys(
  held: [KeyBox],
  width: Width,
  tallied: [(PackedKey, Int)],
  odd: u64,
  undo: u64,
) {
  require odd *% undo == 1, every entry in tallied { boxes.fits(entry.0, width) }
  decreases held.size + tallied.size

  spec factor = factor_of(odd, width)
  claim count_keys(marks_of(held, width, tallied, factor), held, width, tallied, odd, undo)

  if tallied.last() is some((key, count)) {
    earlier = tallied[..tallied.size - 1]
    marks_are_keys(held, width, earlier, odd, undo)
    hashes_are_undone(key, odd, undo, width)
    counts_join(
      marks_of(held, width, earlier, factor),
      [Mark { hash: key *% factor, count }],
      marks_of(held, width, tallied, factor).size,
    )
  } else if held.last() is some(box) {
    earlier = held[..held.size - 1]
    size = boxes.keys_in(box, width)
    marks_are_keys(earlier, width, tallied, odd, undo)
    prove every end in 0..held.size {
      held_marks(held, width, factor, end) == held_marks(earlier, width, factor, end)
    }

    box_marks_are_keys(box, width, odd, undo, size, size)
    counts_join(
      marks_of(earlier, width, tallied, factor),
      box_marks(box, width, factor, size),
      marks_of(held, width, tallied, factor).size,
    )
  }
}

proof fn box_marks_are_keys(box: [u8], width: Width, odd: u64, undo: u64, size: Int, end: Int) {
  require odd *% undo == 1, 0 <= end <= size
  claim every hash: Hash {
    hash_count(box_marks(box, width, factor_of(odd, width), size), end, hash)
      == if is_hash(hash, odd, undo, width) {
        boxes.times_among(box, width, end, key_for(hash, undo, width))
      } else {
        0
      }
  }

  if end > 0 {
    box_marks_are_keys(box, width, odd, undo, size, end - 1)
    boxed_hash(box, width, odd, undo, end - 1)
  }
}

proof fn counts_join(first: [Mark], second: [Mark], end: Int) {
  require 0 <= end <= first.size + second.size
  claim every hash: Hash {
    hash_count(first + second, end, hash)
      == hash_count(first, min(end, first.size), hash) + hash_count(second, end - first.size, hash)
  }

  if end > 0 { counts_join(first, second, end - 1) }
}
