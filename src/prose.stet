// Finds the words of a text and the ends of its sentences.
//
// `clean` settles both, and writes the answer in a form that needs no context to read: each word
// in lower case, with only `gap` and `stop` bytes between the words.
part breaks, blocks, rejoining

import masks
import ./hyphens { end_of_break }
import ./nearby
import ./plain_pass {
  blanks_end, cleaned_at, cleaned_before, cleaned_text, encoded, ends_in_word,
  follows_hyphen_or_blank, follows_joiner, has_blank, has_digit, has_joiner, has_letter,
  hyphen_size, is_blank_from, is_in_break, is_inside_char, role_at, sequel, spelled, starts_break,
  width_at, word_goes_on,
}
import ./plain_steps { is_left_out }
import ./roles {
  Role, WordChar, common_roles, is_inside_number, is_letter_at, last_joiner_size, letters_of,
  role_of,
}

// Every byte of a word is greater than both of these.
pub const gap: u8 = ' '
pub const stop: u8 = '\n'

// `clean` settles this many bytes at once. With one more on each side, they fill a vector.
const block_size = 62
const block_bits: u64 = (1 << block_size) - 1

// Returns the words of `text`, with a `gap` or a `stop` for each character that's outside them.
// With `rejoin`, it leaves out each break in a word.
pub fn clean(text: [u8], rejoin: Bool) -> List<u8> {
  claim result == cleaned_text(text, rejoin)

  var out = List<u8>()
  append_cleaned(edit out, text, rejoin)
  out
}

// Appends what `clean` would return.
pub simd fn append_cleaned(edit out: List<u8>, text: [u8], rejoin: Bool) {
  proved require not ends_in_word(out)
  claim out == old out + cleaned_text(text, rejoin)

  var at: Size = 0
  while at < text.size {
    // Each step ends between two characters, and outside any break.
    invariant at <= text.size and not is_inside_char(text, at)
    invariant not is_inside_break(text, at, rejoin)

    // What's been appended is what the plain pass has made by here.
    invariant out == old out + cleaned_before(text, at, rejoin)

    if 0 < at and at + 64 <= text.size {
      unsettled = clean_block(text[at - 1..at + 64], edit out, rejoin)
      spec settled = if unsettled == 0 { block_size } else { unsettled.trailing_zeros() }
      prove every k in 0..settled { not has_bit(unsettled, k) }
      proof settled_bytes_are_right(text, at, settled, rejoin)
      if unsettled == 0 {
        at += block_size
        continue
      }

      at += unsettled.trailing_zeros()
      out.truncate(out.size - block_size + unsettled.trailing_zeros())
    }

    // Other scripts would waste a block on each character, so this goes on until ASCII.
    loop {
      invariant out == old out + cleaned_before(text, at, rejoin)
      invariant not is_inside_break(text, at, rejoin)

      if rejoin and follows_word(out) and end_of_break(text, at) is some(end) {
        proof breaks_are_skipped(text, at)
        at = end
      }

      proof plain_steps.one_more_char(text, at, rejoin)
      proof kept_chars_begin_no_break(text, at, rejoin)
      proof plain_steps.joiners_in_words_lead_on(text, at, rejoin)
      at += clean_char(text, at, edit out)
      if at + 1 >= text.size or (text[at] | text[at + 1]) < 0x80 { break }
    }
  }
}

// Cleans a block of ASCII and of the letters from À to ÿ. Returns a bit for each byte that it can't
// settle, and what it appends is right up to the first of those. The block begins at `around[1]`.
inline fn clean_block(around: [u8], edit out: List<u8>, rejoin: Bool) -> u64 {
  require around.size == 65
  claim out == old out + cleaned_block(around)
  claim result <= block_bits
  claim every k in 0..block_size { has_bit(result, k) == is_unsettled(around, k + 1, rejoin) }

  // Bit k of these is about `around[k]`, which is the byte before the block's byte k.
  digits = masks.bitmask_x64(k => around[k] -% '0' < 10)
  letters = masks.bitmask_x64(k => (around[k] | 0x20) -% 'a' < 26) | digits
  apostrophes = masks.bitmask_x64(k => around[k] == '\'')
  points = masks.bitmask_x64(k => (around[k] | 2) == '.')  // These are periods and commas.
  terminals_here =
    masks.bitmask_x64(k => (around[k] == '.') | (around[k] == '!') | (around[k] == '?'))
  lines = masks.bitmask_x64(k => around[k] == '\n')
  unprinted = masks.bitmask_x64(k => around[k] <= ' ')
  others = masks.bitmask_x64(k => around[k] >= 0x80)

  // This leaves out × and ÷, and a letter whose second byte is in the next block.
  second_bytes = masks.bitmask_x64(k => (around[k] -% 0x80 < 0x40) & ((around[k] | 0x20) != 0xb7))
  accented = masks.bitmask_x64(k => around[k] == 0xc3) & (second_bytes >> 1) & (block_bits - 1)

  kept = letters | others | (apostrophes & between(letters)) | (points & between(digits))
  stops = terminals_here | (lines & (lines >> 1))
  prove every k in 0..64 { has_bit(digits, k) == has_digit(around, k) }
  prove every k in 1..63 { has_bit(kept, k) == is_kept(around, k) }
  prove every k in 0..64 { has_bit(accented, k) == is_accented(around, k) }

  var cleaned = [gap; 64]
  for k in 0..64 {
    // This bit puts a letter in lower case, or the second byte of À to Þ. ß has no other case, and
    // the first byte of those letters mustn't change. The other bytes that are kept have it
    // already.
    byte = around[k + 1]
    lower = if (byte == 0x9f) | (byte == 0xc3) { byte } else { byte | 0x20 }
    cleaned[k] = if ((kept >> 1) >> k) & 1 != 0 {
      lower
    } else if ((stops >> 1) >> k) & 1 != 0 {
      stop
    } else {
      gap
    }
  }

  size = out.size + block_size
  out.extend(cleaned)
  out.truncate(size)

  breaks = if rejoin {
    masks.bitmask_x64(k => around[k] == '-') & ((unprinted | others) >> 1)
  } else {
    0
  }

  prove every k in 1..63 { has_bit(breaks, k) == (rejoin and may_break(around, k)) }

  unsettled = (others & ~(accented | (accented <<% 1)))
    | (apostrophes & ((others <<% 1) | (others >> 1)))
    | (lines & (((unprinted & ~lines) | others) >> 1))
  prove every k in 1..63 { has_bit(unsettled, k) == is_unsettled(around, k, false) }
  ((unsettled | breaks) >> 1) & block_bits
}

// The bits that have a bit of `mask` on each side.
inline fn between(mask: u64) -> u64 {
  claim every k in 1..63 {
    has_bit(result, k) == (has_bit(mask, k - 1) and has_bit(mask, k + 1))
  }

  (mask <<% 1) & (mask >> 1)
}

// Cleans the character at `text[at]`, and returns its size.
inline fn clean_char(text: [u8], at: Size, edit out: List<u8>) -> Size {
  proved require at < text.size
  proved require if ends_in_word(out) and has_joiner(text, at) and follows_joiner(text, at) {
    sequel(text, at) is not :nothing
  }

  claim out == old out + cleaned_at(text, at, ends_in_word(old out))
  claim result == max(width_at(text, at), 1)

  // A byte that isn't UTF-8 is most likely a letter in an older encoding, so it stays in its word.
  (c, width) = text.decode_char(at) else {
    out.push(text[at])
    return 1
  }

  match role_of(c) {
    :letter(lower) => push_letter(edit out, lower)
    :apostrophe if follows_word(out) and is_letter_at(text, at + width) => out.push('\'')
    // Only a run's first joiner has to look for its end. If that's a gap, so are the others.
    :joiner(spelling)
        if follows_word(out)
          and (last_joiner_size(text[..at]) > 0 or leads_to_letter(text, at)) => {
      if spelling is some(kept) and next_spelling(text, at + width) != kept {
        push_char(edit out, kept)
      }
    }
    _ if is_inside_number(text, at) => out.push(text[at])
    _ if starts_blank_line(text, at) => out.push(stop)
    :terminal => out.push(stop)
    :apostrophe | :joiner(_) | :blank | :separator => out.push(gap)
  }

  width
}

// Whether what's appended next comes directly after a word.
inline fn follows_word(out: [u8]) -> Bool { out.last() is some(last) and last > gap }

// Whether a letter follows the joiners from `start` on.
fn leads_to_letter(text: [u8], start: Size) -> Bool {
  claim result == (sequel(text, start) is not :nothing)

  var at = start
  while text.decode_char(at) is some((c, width)) and role_of(c) is :joiner(_) {
    invariant (sequel(text, at) is :nothing) == (sequel(text, start) is :nothing)

    at += width
  }

  is_letter_at(text, at)
}

// Returns the first of the joiners from `start` on that isn't a soft hyphen.
fn next_spelling(text: [u8], start: Size) -> WordChar? {
  claim if sequel(text, start) is :joiner(next) { result == next }
  claim if sequel(text, start) is :letter { result is none }

  var at = start
  while text.decode_char(at) is some((c, width)) and role_of(c) is :joiner(spelling) {
    invariant sequel(text, at) == sequel(text, start)

    if spelling is not none { return spelling }
    at += width
  }

  none
}

fn starts_blank_line(text: [u8], at: Size) -> Bool {
  claim result == (text[at] == '\n' and is_blank_from(text, at + 1))

  if text[at] != '\n' { return false }

  var next = at + 1
  while text.decode_char(next) is some((c, width)) and role_of(c) is :blank {
    invariant is_blank_from(text, next) == is_blank_from(text, at + 1)

    if text[next] == '\n' { return true }
    next += width
  }

  false
}

inline fn push_letter(edit out: List<u8>, letter: Char) {
  claim out == old out + spelled(letter)

  if letters_of(letter) is some(letters) {
    out.extend(letters)
  } else {
    push_char(edit out, letter)
  }
}

// Appends a character as UTF-8.
inline fn push_char(edit out: List<u8>, c: Char) {
  claim out == old out + encoded(c)

  code = Int(c)
  size = c.utf8_size()
  if size == 1 { return out.push(u8(code)) }

  out.push(u8.wrap(0xf00 >> size) | u8(code >> (6 * (size - 1))))
  for k in reverse 0..size - 1 { out.push(0x80 | u8((code >> (6 * k)) & 0x3f)) }
}
