// Numbers and counts words. Each thread fills a dictionary of its own.
import ./listing { Spellings }
import ./words { Key, Place, Salt, Tokens, stop_key, stretch_size, token_room }

// Words are numbered in the order in which they come, so common ones are close together in memory.
pub type Number = u32

pub const no_number: Number = 0
pub const stop_number: Number = 1

// The number of the first real word.
pub const first_number: Number = 2

// A lookup leaves the fast path if its word is away from its home slot, so a table is kept at most
// a quarter full. Once it has this many slots, the words that are still to come are rare, and it
// may be half full.
const large_table = 1 << 21

fn slots_for(words: Size) -> Size { max(min(4 * words, large_table), 2 * words) }

// A word that doesn't fit in a key is entered under a made-up one. Its lower half is a hash of the
// word, and its upper half has this bit, the word's place in `long_words` and then a zero byte. No
// key from a text is like that, since it would have a byte after its padding.
const long_mark: u64 = 1 << 63

// A number for each token of a stretch.
type Numbers = [Number; token_room]

// How many tokens ahead memory is fetched.
const lead = 64

// Room to work on one stretch. It's large, so it's best kept from one text to the next.
pub type Scratch { tokens: Tokens, numbers: Numbers, missed: [u16; stretch_size] }

pub fn Scratch.new() -> Box<Scratch> {
  Box.of(Scratch { tokens: Tokens {}, numbers: [no_number; token_room], missed: [0; stretch_size] })
}

data Entry { key: Key, count: Int }

// `slots` is a hash table of numbers, with open addressing, and its size is a power of two.
pub type Dictionary { slots: List<Number>, entries: List<Entry>, long_words: Spellings, salt: Salt }

pub fn Dictionary.new(seed: u64) -> Dictionary {
  var dictionary = Dictionary {
    slots: List.filled(64, no_number),
    entries: [Entry { key: Key { low: 0, high: 1 }, count: 0 }],  // It matches nothing.
    long_words: Spellings.new(),
    salt: Salt.new(seed),
  }

  _ = dictionary.enter(stop_key, [])
  dictionary
}

// Every number is less than this.
pub fn Dictionary.end(self) -> Size { @entries.size }

pub fn Dictionary.count_of(self, number: Int) -> Int { @entries[number].count }

pub fn Dictionary.add_spelling(self, number: Int, edit spellings: Spellings) {
  key = @entries[number].key
  if not key.is_whole() { return spellings.push(@long_word(key)) }

  bytes = key.bytes()
  spellings.push(bytes[..bytes.find_or_end(0)])
}

// It's the same in each dictionary that has the same seed.
pub fn Dictionary.hash_of(self, number: Int) -> u32 { @hash(@entries[number].key) }

// Counts the words of a cleaned text, and passes on its tokens' numbers and hashes, some at a time.
pub inline fn Dictionary.count_text(
  edit self,
  cleaned: [u8],
  edit scratch: Scratch,
  found: fn([Number], [u32]),
) {
  edit tokens = scratch.tokens
  edit numbers = scratch.numbers
  edit missed = scratch.missed
  for base in 0..cleaned.size by stretch_size {
    tokens.scan(cleaned, base, @salt)
    misses = count_guesses(@slots, edit @entries, tokens, edit numbers, edit missed)
    var place = Place.first()
    for i in missed[..misses] { @prefetch_second(tokens.hashes[i]) }
    for i in missed[..misses] {
      key = tokens.key(i)
      numbers[i] = if key.is_whole() {
        @enter(key, [])
      } else {
        word = words.first_word(cleaned[base + tokens.start_of(i, edit place)..])
        @enter(@long_key(word), word)
      }

      @entries[numbers[i]].count += 1
    }

    found(numbers[..tokens.size], tokens.hashes[..tokens.size])
  }
}

// Returns the number of each of a cleaned text's tokens, or `no_number` if it has none.
pub fn Dictionary.numbers_in(self, cleaned: [u8]) -> List<Number> {
  var tokens = Tokens {}, numbers = [no_number; token_room], missed = [u16(0); stretch_size]
  var all = List<Number>()
  all.reserve(cleaned.size / 4)
  for base in 0..cleaned.size by stretch_size {
    tokens.scan(cleaned, base, @salt)
    misses = @check_guesses(tokens, edit numbers, edit missed)
    var place = Place.first()
    for i in missed[..misses] { @prefetch_second(tokens.hashes[i]) }
    for i in missed[..misses] {
      key = tokens.key(i)
      numbers[i] = if key.is_whole() {
        @slots[@slot_for(key, [])]
      } else {
        word = words.first_word(cleaned[base + tokens.start_of(i, edit place)..])
        @slots[@slot_for(@long_key(word), word)]
      }
    }

    all.extend(numbers[..tokens.size])
  }

  all
}

// Adds a word of another dictionary, which has the same seed, and its count. Returns its number
// here.
pub fn Dictionary.merge_word(edit self, other: Dictionary, number: Int) -> Number {
  entry = other.entries[number]
  own = @enter(entry.key, other.long_word(entry.key))
  @entries[own].count += entry.count
  own
}

pub inline fn Dictionary.prefetch_word(self, number: Int) { @entries.prefetch(number) }

pub inline fn Dictionary.prefetch_home(self, hash: u32) {
  @slots.prefetch(Int(hash) & (@slots.size - 1))
}

// Each token is first given the number in its home slot, which is nearly always the right one. That
// is done a `lead` before the token is checked, and the slot is fetched another `lead` before that.
inline fn start_guessing(slots: [Number], entries: [Entry], tokens: Tokens, edit numbers: Numbers) {
  for i in 0..lead { slots.prefetch(Int(tokens.hashes[i]) & (slots.size - 1)) }
  for i in 0..lead { guess(slots, entries, tokens, edit numbers, i) }
}

inline fn guess(slots: [Number], entries: [Entry], tokens: Tokens, edit numbers: Numbers, i: Int) {
  slots.prefetch(Int(tokens.hashes[i + lead]) & (slots.size - 1))
  number = slots[Int(tokens.hashes[i]) & (slots.size - 1)]
  numbers[i] = number
  entries.prefetch(number)
}

// Counts the tokens that are guessed right. Lists the others in `missed`, and returns how many.
// It has no vector code, but `simd` keeps it from being inlined where registers are short.
simd fn count_guesses(
  slots: [Number],
  edit entries: [Entry],
  tokens: Tokens,
  edit numbers: Numbers,
  edit missed: [u16; stretch_size],
) -> Size {
  var misses: Size = 0
  start_guessing(slots, entries, tokens, edit numbers)
  for i in 0..tokens.size {
    guess(slots, entries, tokens, edit numbers, i + lead)
    edit entry = entries[numbers[i]]
    if is_same(entry.key, tokens.key(i)) {
      entry.count += 1
    } else {
      missed[misses] = u16(i)
      misses += 1
    }
  }

  misses
}

// Lists the tokens that are guessed wrong in `missed`, and returns how many.
simd fn Dictionary.check_guesses(
  self,
  tokens: Tokens,
  edit numbers: Numbers,
  edit missed: [u16; stretch_size],
) -> Size {
  (slots, entries) = (@slots[..], @entries[..])
  var misses: Size = 0
  start_guessing(slots, entries, tokens, edit numbers)
  for i in 0..tokens.size {
    guess(slots, entries, tokens, edit numbers, i + lead)
    number = numbers[i]

    // If the home slot is empty, then the word isn't here, unless it's entered under a made-up key.
    missed[misses] = u16(i)
    key = tokens.key(i)
    misses += Int(
      (not is_same(entries[number].key, key)) & ((number != no_number) | (not key.is_whole()))
    )
  }

  misses
}

inline fn is_same(a: Key, b: Key) -> Bool { ((a.low ^ b.low) | (a.high ^ b.high)) == 0 }

inline fn Dictionary.prefetch_second(self, hash: u32) {
  @entries.prefetch(@slots[(Int(hash) + 1) & (@slots.size - 1)])
}

// Returns a word's number, which may be new. `long_word` is its spelling if its key is made up.
fn Dictionary.enter(edit self, key: Key, long_word: [u8]) -> Number {
  slot = @slot_for(key, long_word)
  if @slots[slot] != no_number { return @slots[slot] }

  number = Number(@entries.size)
  @slots[slot] = number
  if key.is_whole() {
    @entries.push(Entry { key, count: 0 })
  } else {
    @entries.push(Entry {
      key: Key { ..key, high: long_mark | (u64(@long_words.size()) << 8) },
      count: 0,
    })

    @long_words.push(long_word)
  }

  if slots_for(@entries.size) > @slots.size { @resize(2 * @slots.size) }
  number
}

// Returns the slot that has the word, or else the empty one where it would go.
inline fn Dictionary.slot_for(self, key: Key, long_word: [u8]) -> Int {
  mask = @slots.size - 1
  var slot = Int(@hash(key)) & mask
  while @slots[slot] != no_number {
    other = @entries[@slots[slot]].key
    if other.low == key.low {
      is_found = if key.is_whole() {
        other.high == key.high
      } else {
        @long_word(other) == long_word
      }

      if is_found { break }
    }

    slot = (slot + 1) & mask
  }

  slot
}

// Frees the hash table. Afterward, words can only be reached by their numbers.
pub fn Dictionary.close(edit self) { @slots = [] }

// Makes room for this many more words.
pub fn Dictionary.reserve(edit self, words: Size) {
  @entries.reserve(words)
  wanted = slots_for(@entries.size + words)
  if wanted > @slots.size { @resize(1 << (wanted - 1).bit_width()) }
}

// The words go back in by their numbers, so that the common ones get their home slots.
fn Dictionary.resize(edit self, size: Size) {
  @slots = []
  var slots = List.filled(size, no_number)
  for number in stop_number..@entries.size {
    if @entries.get(number + lead) is some(later) {
      slots.prefetch(Int(@hash(later.key)) & (size - 1))
    }

    var slot = Int(@hash_of(number)) & (size - 1)
    while slots[slot] != no_number { slot = (slot + 1) & (size - 1) }
    slots[slot] = Number(number)
  }

  @slots = slots
}

inline fn Dictionary.hash(self, key: Key) -> u32 {
  if key.is_whole() { key.hash(@salt) } else { u32.wrap(key.low) }
}

fn Dictionary.long_key(self, word: [u8]) -> Key {
  Key { low: words.hash_long(word, @salt), high: long_mark }
}

// Returns the word that a made-up key stands for, or nothing for any other key.
fn Dictionary.long_word(self, key: Key) -> [u8] {
  if key.is_whole() { [] } else { @long_words.at(Int((key.high ^ long_mark) >> 8)) }
}
