// Turns cleaned text into keys that are quick to hash and compare.
import masks
import xxh
import ./prose { gap, stop }
import ./tally { Hashed, choose, golden, mix }

const short_size = 16
const block_size = 64

// A word of up to 16 bytes, padded with zeros, which no word contains.
pub type ShortWord { low: u64, high: u64 }

pub const no_word = ShortWord { low: 0, high: 0 }

pub ShortWord is Hashed {
  fn hash(self, seed: u64) -> u64 { mix(mix(@low ^ seed, @high ^ seed.rotate_left(32)), golden) }
  fn filler() -> ShortWord { no_word }
  fn is_same(self, other: ShortWord) -> Bool { ((@low ^ other.low) | (@high ^ other.high)) == 0 }

  fn set_if(edit self, condition: Bool, other: ShortWord) {
    @low = choose(condition, other.low, @low)
    @high = choose(condition, other.high, @high)
  }
}

pub fn ShortWord.of(spelling: [u8]) -> ShortWord? {
  if spelling.size > short_size { return none }

  var padded = [u8(0); short_size]
  padded[..spelling.size].copy_from(spelling)
  ShortWord { low: padded.load_le64(0), high: padded.load_le64(8) }
}

pub fn ShortWord.spelling(self) -> List<u8> {
  var bytes = concat([@low.le_bytes(), @high.le_bytes()])
  bytes.truncate(bytes.find_or_end(0))
  bytes
}

pub data LongWord { spelling: List<u8> }

pub LongWord is Hashed {
  fn hash(self, seed: u64) -> u64 { xxh.xxh64(@spelling, seed) }
  fn filler() -> LongWord { LongWord { spelling: [] } }
  fn is_same(self, other: LongWord) -> Bool { @spelling == other.spelling }

  fn set_if(edit self, condition: Bool, other: LongWord) {
    if condition { @spelling = other.spelling }
  }
}

// `short` has an item for each word and each stop, in order. It's `no_word` for a stop, and also
// for `long[i]`, whose place is `long_places[i]`.
pub data Tokens { short: List<ShortWord>, long: List<LongWord>, long_places: List<Size> }

// Item n keeps the first n bytes of a ShortWord.
const size_masks: List<ShortWord> = List.filled_by(short_size + 1, size => {
  ShortWord { low: byte_mask(min(size, 8)), high: byte_mask(max(size - 8, 0)) }
})

fn byte_mask(bytes: Int) -> u64 {
  if bytes == 8 { u64.max_value() } else { (1 << (8 * bytes)) - 1 }
}

pub simd fn tokens_of(cleaned: [u8]) -> Tokens {
  // The padding lets every load be a whole vector.
  text = concat([cleaned, [gap; 2 * block_size]])
  var tokens = Tokens { short: [], long: [], long_places: [] }
  var follows_word: u64 = 0
  for base in 0..cleaned.size by block_size {
    block = text[base..base + 2 * block_size]
    in_word = masks.bitmask_x64(k => block[k] > gap)
    var starts =
      (in_word & ~((in_word <<% 1) | follows_word)) | masks.bitmask_x64(k => block[k] == stop)
    follows_word = in_word >> 63

    while starts != 0 {
      at = masks.first_set_bit(starts)
      starts = masks.clear_first_set_bit(starts)
      size = masks.bitmask_x32(k => block[at + k] <= gap).trailing_zeros()
      if size > short_size {
        tokens.push_long(text[base + at..])
        continue
      }

      mask = size_masks[size]
      low = block.load_le64(at) & mask.low
      tokens.short.push(ShortWord { low, high: block.load_le64(at + 8) & mask.high })
    }
  }

  tokens
}

// Adds the word at the start of `rest`.
fn Tokens.push_long(edit self, rest: [u8]) {
  size = rest.find_where(byte => byte <= gap) else panic("the text is padded with gaps")
  @long.push(LongWord { spelling: rest[..size] })
  @long_places.push(@short.size)
  @short.push(no_word)
}
