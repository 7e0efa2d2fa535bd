// Turns cleaned text into keys that are quick to hash and compare.
import masks
import ./hashing { mix, scramble }
import ./prose { gap, stop }

const key_size = 16
const block_size = 64

// A text is scanned this much at a time, so that its tokens stay in the cache.
pub const stretch_size = 2048

// The first 16 bytes of a word, padded with zeros, which no word contains. A stop's is all zeros.
pub data Key { low: u64, high: u64 }

pub const stop_key = Key { low: 0, high: 0 }

// Whether the key ends in padding, and so has all of its word.
pub inline fn Key.is_whole(self) -> Bool { @high >> 56 == 0 }

pub fn Key.spelling(self) -> List<u8> {
  var bytes = concat([@low.le_bytes(), @high.le_bytes()])
  bytes.truncate(bytes.find_or_end(0))
  bytes
}

// It's drawn for each run, so that it's hard to prepare a text whose words collide.
pub type Salt { low: u64, high: u64 }

pub fn Salt.new(seed: u64) -> Salt { Salt { low: scramble(3, seed), high: scramble(4, seed) } }

pub inline fn Key.hash(self, salt: Salt) -> u32 {
  u32.wrap(mix(@low ^ salt.low, @high ^ salt.high))
}

// The words and stops that start in one stretch of a text. Only the first `size` of each are used.
pub data Tokens {
  size: Size = 0,
  starts: [u16; stretch_size + 16] = [0; stretch_size + 16],
  keys: [Key; stretch_size] = [stop_key; stretch_size],
  hashes: [u32; stretch_size] = [0; stretch_size],
}

// Item n keeps the first n bytes of a key.
const size_masks: List<[u8; key_size]> = List.filled_by(key_size + 1, size => {
  var mask = [u8(0); key_size]
  mask[..size].fill(0xff)
  mask
})

// A stretch is read up to here, since each load is of a whole vector.
const window_size = stretch_size + key_size

// Finds the tokens that start in the stretch of `cleaned` that begins at `base`. Each word's home
// in `slots` is fetched meanwhile.
pub fn Tokens.scan(edit self, cleaned: [u8], base: Size, salt: Salt, slots: [u32]) {
  follows_word = base > 0 and cleaned[base - 1] > gap
  size = min(stretch_size, cleaned.size - base)
  if base + window_size <= cleaned.size {
    return @scan_window(cleaned[base..base + window_size], size, follows_word, salt, slots)
  }

  var padded = [gap; window_size]
  padded[..cleaned.size - base].copy_from(cleaned[base..])
  @scan_window(padded, size, follows_word, salt, slots)
}

simd fn Tokens.scan_window(
  edit self,
  window: [u8],
  size: Size,
  follows_word: Bool,
  salt: Salt,
  slots: [u32],
) {
  require window.size == window_size, size <= stretch_size, slots.size > 0

  var count: Size = 0, carry = u64(Int(follows_word))
  for base in 0..size by block_size {
    block = window[base..base + block_size]
    in_word = masks.bitmask_x64(k => block[k] > gap)
    var starts = (in_word & ~((in_word <<% 1) | carry)) | masks.bitmask_x64(k => block[k] == stop)
    carry = in_word >> 63

    // The number of tokens in a block is hard to predict, so this writes 14 whether they're there
    // or not.
    var at = count
    count += starts.count_ones()
    loop {
      edit found = @starts[at..at + 14]
      for k in 0..14 {
        found[k] = u16(base + starts.trailing_zeros())
        starts = masks.clear_first_set_bit(starts)
      }

      if starts == 0 { break }
      at += 14
    }
  }

  @size = count
  mask = slots.size - 1
  for i, start in @starts[..count] {
    bytes = window[start..Int(start) + key_size]
    kept = size_masks[masks.bitmask_x16(k => bytes[k] <= gap).trailing_zeros()]
    key = Key {
      low: bytes.load_le64(0) & kept.load_le64(0),
      high: bytes.load_le64(8) & kept.load_le64(8),
    }

    hash = key.hash(salt)
    @keys[i] = key
    @hashes[i] = hash
    slots.prefetch(Int(hash) & mask)
  }
}

// Returns the word that `rest` begins with.
pub fn first_word(rest: [u8]) -> [u8] {
  rest[..rest.find_where(byte => byte <= gap) else rest.size]
}
