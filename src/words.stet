// Turns cleaned text into keys that are quick to hash and compare.
import masks
import siphash
import ./hashing { scramble }
import ./prose { gap, stop }

const key_size = 16
const block_size = 64

// A text is scanned this much at a time, so that its tokens stay in the cache.
pub const stretch_size = 8192

// The first 16 bytes of a word, padded with zeros, which no word contains. A stop's is all zeros.
pub data Key { low: u64, high: u64 }

pub const stop_key = Key { low: 0, high: 0 }

// Whether the key ends in padding, and so has all of its word.
pub inline fn Key.is_whole(self) -> Bool { @high >> 56 == 0 }

pub fn Key.bytes(self) -> [u8; key_size] {
  var bytes = [u8(0); key_size]
  bytes.store_le64(0, @low)
  bytes.store_le64(8, @high)
  bytes
}

// It's drawn for each run, so that it's hard to prepare a text whose words collide.
pub type Salt { low: u64, high: u64 }

pub fn Salt.new(seed: u64) -> Salt { Salt { low: scramble(3, seed), high: scramble(4, seed) } }

// It only multiplies 32-bit numbers, as every vector unit can.
pub inline fn Key.hash(self, salt: Salt) -> u32 {
  sum = halves_multiplied(@low ^ salt.low) +% halves_multiplied(@high ^ salt.high)
  u32.wrap(sum ^ (sum >> 32))
}

inline fn halves_multiplied(bits: u64) -> u64 { (bits & 0xffff_ffff) * (bits >> 32) }

// For a word that doesn't fit in a key.
pub fn hash_long(word: [u8], salt: Salt) -> u64 {
  siphash.siphash13(Key { low: salt.low, high: salt.high }.bytes(), 0, word)
}

// The number of tokens in a block is hard to predict, so this many are taken at once, whether
// they're there or not.
const tokens_at_once = 13

// Loops over the tokens may run this far past the last one.
pub const token_room = stretch_size + 128

// The words and stops that start in one stretch of a text. Only the first `size` of each are used.
pub data Tokens {
  size: Int where 0 <= it <= stretch_size = 0,
  lows: [u64; token_room] = [0; token_room],
  highs: [u64; token_room] = [0; token_room],
  hashes: [u32; token_room] = [0; token_room],
  // A bit for each byte.
  starts: [u64; stretch_size / block_size] = [0; stretch_size / block_size],
}

pub inline fn Tokens.key(self, i: Int) -> Key { Key { low: @lows[i], high: @highs[i] } }

// A stretch is read up to here, since each load is of a whole key.
const window_size = stretch_size + key_size

// Finds the tokens that start in the stretch of `cleaned` that begins at `base`.
pub fn Tokens.scan(edit self, cleaned: [u8], base: Size, salt: Salt) {
  follows_word = base > 0 and cleaned[base - 1] > gap
  size = min(stretch_size, cleaned.size - base)
  if base + window_size <= cleaned.size {
    return @scan_window(cleaned[base..base + window_size], size, follows_word, salt)
  }

  var padded = [gap; window_size]
  padded[..cleaned.size - base].copy_from(cleaned[base..])
  @scan_window(padded, size, follows_word, salt)
}

simd fn Tokens.scan_window(edit self, window: [u8], size: Size, follows_word: Bool, salt: Salt) {
  require window.size == window_size, size <= stretch_size

  var count: Size = 0, carry = u64(Int(follows_word))
  for base in 0..size by block_size {
    block = window[base..base + block_size + key_size]
    in_word = masks.bitmask_x64(k => block[k] > gap)
    var starts = (in_word & ~((in_word <<% 1) | carry)) | masks.bitmask_x64(k => block[k] == stop)
    carry = in_word >> 63
    @starts[base / block_size] = starts

    var at = count
    count += starts.count_ones()
    loop {
      edit lows = @lows[at..at + tokens_at_once]
      edit highs = @highs[at..at + tokens_at_once]
      for k in 0..tokens_at_once {
        lows[k] = block.load_le64(starts.trailing_zeros())
        highs[k] = block.load_le64(starts.trailing_zeros() + 8)
        starts = masks.clear_first_set_bit(starts)
      }

      if starts == 0 { break }
      at += tokens_at_once
    }
  }

  @size = count
  for first in 0..count by 16 {
    edit lows = @lows[first..first + 16]
    edit highs = @highs[first..first + 16]
    edit hashes = @hashes[first..first + 16]
    var low = [u64(0); 16], high = [u64(0); 16]
    for k in 0..16 {
      low[k] = lows[k] & word_bytes(lows[k])
      high[k] = if end_flags(lows[k]) == 0 { highs[k] & word_bytes(highs[k]) } else { 0 }
    }

    lows.copy_from(low)
    highs.copy_from(high)
    for k in 0..16 { hashes[k] = Key { low: low[k], high: high[k] }.hash(salt) }
  }
}

// Sets the top bit of the first byte that's outside a word, if there's one, and of no earlier byte.
inline fn end_flags(bytes: u64) -> u64 {
  (bytes -% 0x2121_2121_2121_2121) & ~bytes & 0x8080_8080_8080_8080
}

// A mask for the bytes before the first that's outside a word.
inline fn word_bytes(bytes: u64) -> u64 {
  flags = end_flags(bytes) >> 7
  (flags -% 1) & ~flags
}

// A token's place in the stretch. It's found by going on from an earlier token's.
pub type Place { block: Size = 0, tokens_before: Size = 0 }

pub fn Place.first() -> Place { Place {} }

// Returns where token i starts. `place` mustn't have been used for a later token.
pub fn Tokens.start_of(self, i: Int, edit place: Place) -> Size {
  while place.tokens_before + @starts[place.block].count_ones() <= i {
    place.tokens_before += @starts[place.block].count_ones()
    place.block += 1
  }

  var starts = @starts[place.block]
  for _ in place.tokens_before..i { starts = masks.clear_first_set_bit(starts) }
  place.block * block_size + masks.first_set_bit(starts)
}

// Returns the word that `rest` begins with.
pub fn first_word(rest: [u8]) -> [u8] {
  rest[..rest.find_where(byte => byte <= gap) else rest.size]
}
