// What a word is, and where a sentence ends.
//
// `clean` settles both, and writes the answer in a form that needs no context to read: each word
// in lower case, with only `gap` and `stop` bytes between the words.
part cuts, breaks, blocks, blank_runs, joiner_runs, rejoining

import masks
import unicode
import ./nearby { end_alike, have_same_start, start_alike }
import ./plain_pass {
  Sequel, blank_size_before, blanks_end, cleaned_at, cleaned_before, cleaned_text, encoded,
  ends_in_word, follows_hyphen, follows_hyphen_or_blank, follows_joiner, has_blank, has_digit,
  has_joiner, has_letter, hyphen_size, is_blank_from, is_in_break, is_inside_char,
  joiner_size_before, role_at, sequel, spelled, starts_break, width_at, word_goes_on,
}
import ./plain_steps { added_at, is_in_word, is_left_out }

// Every byte of a word is greater than both of these.
pub const gap: u8 = ' '
pub const stop: u8 = '\n'

// `clean` settles this many bytes at once. With one more on each side, they fill a vector.
const block_size = 62
const block_bits: u64 = (1 << block_size) - 1

// A cut can be judged from this many bytes after it, which are enough for two joiners and one more
// character.
pub const cut_reach = 10

// When words are rejoined, it takes this many: a hyphen, the five bytes that `append_text` may
// leave of the blanks after it, and one more character.
pub const break_reach = 12

// In bytes. A cut can also depend on the one character before it.
pub const longest_char = 4

// Without its soft hyphens and repeats, a long run of joiners is this again and again.
pub const joiner_pair: [u8] = "\u{200d}\u{200c}".bytes

// The first and last code point of each range of characters that Unicode says end a sentence.
const terminals: List<Int> =
  unicode.property_ranges("Sentence_Terminal") else panic("Unicode defines this property")

pub type WordChar = Char where Int(it) > gap

// What a character does, before its neighbors are taken into account.
pub type Role =
  | letter(lower: WordChar)  // It's part of a word, as digits and accents are too.
  | apostrophe               // It's part of a word only if it stands between two letters.
  // It's invisible, and is in a word if its run is between two letters.
  | joiner(spelling: WordChar?)
  | blank  // It's a line feed, or may be on a line that counts as blank.
  | separator
  | terminal

// Looking a role up is much faster than working it out. This covers Latin, Greek, Cyrillic, Hebrew,
// Arabic, the scripts of India and common punctuation.
pub const common_roles: List<Role> =
  List.filled_by(0x2100, code => find_role(Char.of(u32(code)) else panic("not a surrogate")))

fn find_role(c: Char) -> Role {
  match c {
    '\'' | '’' => return :apostrophe
    '\u{200c}' | '\u{200d}' => return :joiner(c)  // These are part of Persian and Indic spelling.
    '\u{ad}' => return :joiner(none)  // A soft hyphen only marks where a line may break.
    // A paragraph separator is white space too, but it ends a sentence even on a line with words.
    '…' | '\u{2029}' => return :terminal
    // Unicode's property leaves out the Greek question mark, the sof pasuq and the Tibetan shads.
    '\u{37e}' | '\u{5c3}' | '\u{f0d}'..='\u{f12}' => return :terminal
    '\t'..='\r' | ' ' | '\u{85}' | '\u{a0}' | '\u{1680}' | '\u{2000}'..='\u{200a}' | '\u{2028}'
      | '\u{202f}' | '\u{205f}' | '\u{3000}' => return :blank
    else => {}
  }

  if unicode.is_default_ignorable(c) { return :separator }

  match unicode.category(c) {
    :uppercase_letter | :lowercase_letter | :titlecase_letter | :modifier_letter | :other_letter
      | :nonspacing_mark | :spacing_mark | :enclosing_mark | :decimal_number | :letter_number
      | :other_number => :letter(unicode.lower_char(c))
    else => {
      is_terminal = terminals.chunks(2).any(range => range[0] <= Int(c) <= range[1])
      if is_terminal { :terminal } else { :separator }
    }
  }
}

// The letters that a ligature counts as.
pub table letters_of(ligature: Char) -> Str? {
  '\u{fb00}'               => "ff"
  '\u{fb01}'               => "fi"
  '\u{fb02}'               => "fl"
  '\u{fb03}'               => "ffi"
  '\u{fb04}'               => "ffl"
  '\u{fb05}' or '\u{fb06}' => "st"
  else                     => none
}

pub inline fn role_of(c: Char) -> Role {
  if Int(c) < common_roles.size { common_roles[Int(c)] } else { find_role(c) }
}

// Returns the words of `text`, with a `gap` or a `stop` for each character that's outside them.
// With `rejoin`, it leaves out each *break*, which is a hyphen that cuts a word in two at the end
// of a line, and the blanks after it.
pub fn clean(text: [u8], rejoin: Bool) -> List<u8> {
  claim result == cleaned_text(text, rejoin)

  var out = List<u8>()
  append_cleaned(edit out, text, rejoin)
  out
}

// Appends what `clean` would return.
pub simd fn append_cleaned(edit out: List<u8>, text: [u8], rejoin: Bool) {
  proved require not ends_in_word(out)
  claim out == old out + cleaned_text(text, rejoin)

  var at: Size = 0
  while at < text.size {
    // Each step ends between two characters, and outside any break.
    invariant at <= text.size and not is_inside_char(text, at)
    invariant not is_inside_break(text, at, rejoin)

    // What's been appended is what the plain pass has made by here.
    invariant out == old out + cleaned_before(text, at, rejoin)

    if 0 < at and at + 64 <= text.size {
      unsettled = clean_block(text[at - 1..at + 64], edit out, rejoin)
      spec settled = if unsettled == 0 { block_size } else { unsettled.trailing_zeros() }
      prove every k in 0..settled { not has_bit(unsettled, k) }
      proof settled_bytes_are_right(text, at, settled, rejoin)
      if unsettled == 0 {
        at += block_size
        continue
      }

      at += unsettled.trailing_zeros()
      out.truncate(out.size - block_size + unsettled.trailing_zeros())
    }

    // Other scripts would waste a block on each character, so this goes on until ASCII.
    loop {
      invariant out == old out + cleaned_before(text, at, rejoin)
      invariant not is_inside_break(text, at, rejoin)

      if rejoin and follows_word(out) and end_of_break(text, at) is some(end) {
        proof breaks_are_skipped(text, at)
        at = end
      }

      proof plain_steps.one_more_char(text, at, rejoin)
      proof kept_chars_begin_no_break(text, at, rejoin)
      proof plain_steps.joiners_in_words_lead_on(text, at, rejoin)
      at += clean_char(text, at, edit out)
      if at + 1 >= text.size or (text[at] | text[at + 1]) < 0x80 { break }
    }
  }
}

// Whether the text on each side of `at` can be cleaned by itself, whatever comes before and after
// `text`. That's so in front of a character that can't be in a word or in the middle of a blank
// line. For some, such as an apostrophe, it takes what comes next to tell. With `rejoin`,
// the place mustn't be part of a break either.
pub fn can_cut(text: [u8], at: Size, rejoin: Bool) -> Bool {
  require 0 < at < text.size
  claim result == is_cut(text, at, rejoin)

  // A text can be cut wherever a word ends, so only a single word ever has to be held whole.
  // - That leaves out a word whose last character may have begun before the text.
  // - With `rejoin`, it also leaves out a hyphen whose blanks reach the text's last three bytes.
  // - A run of more than two joiners is cut before its last two, where this claim applies again.
  claim if ends_word(text, at, rejoin) and at + cut_reach <= text.size {
    result or (rejoin and is_open_hyphen(text, at)) or has_three_joiners(text, at)
  }

  (c, width) = text.decode_char(at) else return false
  match role_of(c) {
    :letter(_) => false
    :blank if rejoin and ends_in_hyphen(text[..at]) => false
    _ if rejoin and may_start_break(text, at) => false
    :apostrophe => text.decode_char(at + width) is not none and not is_letter_at(text, at + width)
    :joiner(_) => run_ends_soon(text, at + width)
    _ if may_continue_number(text, at) => text.get(at + 1) is some(next) and not next.is_digit()
    :blank => not may_end_a_char(text[..at]) and last_blank_size(text[..at]) == 0
    :separator | :terminal => true
  }
}

// Whether a run of joiners ends at `at` or one joiner later, and not at a letter. Its last joiner
// may look like the start of a break, so there has to be a cut before that too. Looking further
// would go over a long run again at each of its places.
fn run_ends_soon(text: [u8], at: Size) -> Bool {
  claim result == ends_run_soon(text, at)

  (c, width) = text.decode_char(at) else return false
  end = if role_of(c) is :joiner(_) { at + width } else { at }
  text.decode_char(end) is some((next, _)) and role_of(next) is not :letter(_) | :joiner(_)
}

// Whether this is a hyphen that may break a word, here or with more text after it.
fn may_start_break(text: [u8], at: Size) -> Bool {
  require 0 < at < text.size
  claim result == (starts_break(text, at) or is_open_hyphen(text, at))

  (end, _) = skip_blanks(text, end_of_hyphen(text, at) else return false)
  end + longest_char > text.size or end_of_break(text, at) is not none
}

fn ends_in_hyphen(text: [u8]) -> Bool {
  claim result == follows_hyphen(text, text.size)

  text.ends_with("-") or text.ends_with("\u{ad}") or text.ends_with("\u{2010}")
}

// Whether all of this may be the end of a character that began before it, such as a blank.
fn may_end_a_char(text: [u8]) -> Bool {
  text.size < longest_char and text.all(byte => 0x80 <= byte < 0xc0)
}

// Returns the size of the blank that ends the text, or 0 if none does.
inline fn last_blank_size(text: [u8]) -> Size {
  claim result == blank_size_before(text, text.size)

  for size in 1..=longest_char {
    if text.decode_char(text.size - size) is some((c, width)) {
      return if width == size and role_of(c) is :blank { size } else { 0 }
    }
  }

  0
}

// Returns the size of the joiner that ends the text, or 0 if none does.
inline fn last_joiner_size(text: [u8]) -> Size {
  claim result == joiner_size_before(text, text.size)

  match text {
    [.., 0xc2, 0xad] => 2               // U+00AD
    [.., 0xe2, 0x80, 0x8c | 0x8d] => 3  // U+200C and U+200D
    else => 0
  }
}

// Appends `more`, leaving out blanks and joiners that change no word or sentence. A run of either
// has no place to cut, so it would otherwise be held whole.
pub fn append_text(edit text: List<u8>, more: [u8]) {
  claim text == appended(old text, more)

  for byte in more {
    text.push(byte)
    size = last_blank_size(text)
    is_needless = if byte == '\n' {
      text.ends_with("\n\n\n")
    } else {
      size > 0 and last_blank_size(text[..text.size - size]) > 0
    }

    if is_needless { text.truncate(text.size - size) } else { drop_spare_joiner(edit text) }
  }
}

// If the text ends in three joiners, drops the middle one if it's a soft hyphen or a repeat. Two
// always stay, since a soft hyphen by itself could break a word.
inline fn drop_spare_joiner(edit text: List<u8>) {
  claim text == without_spare_joiner(old text)

  end = text.size - last_joiner_size(text)
  if end == text.size { return }

  start = end - last_joiner_size(text[..end])
  if start == end or last_joiner_size(text[..start]) == 0 { return }
  if end - start == 2 or text[start - 1] == text[end - 1] { text.remove_range(start, end) }
}

// Cleans a block of ASCII and of the letters from À to ÿ. Returns a bit for each byte that it can't
// settle, and what it appends is right up to the first of those. The block begins at `around[1]`.
inline fn clean_block(around: [u8], edit out: List<u8>, rejoin: Bool) -> u64 {
  require around.size == 65
  claim out == old out + cleaned_block(around)
  claim result <= block_bits
  claim every k in 0..block_size { has_bit(result, k) == is_unsettled(around, k + 1, rejoin) }

  // Bit k of these is about `around[k]`, which is the byte before the block's byte k.
  digits = masks.bitmask_x64(k => around[k] -% '0' < 10)
  letters = masks.bitmask_x64(k => (around[k] | 0x20) -% 'a' < 26) | digits
  apostrophes = masks.bitmask_x64(k => around[k] == '\'')
  points = masks.bitmask_x64(k => (around[k] | 2) == '.')  // These are periods and commas.
  terminals_here =
    masks.bitmask_x64(k => (around[k] == '.') | (around[k] == '!') | (around[k] == '?'))
  lines = masks.bitmask_x64(k => around[k] == '\n')
  unprinted = masks.bitmask_x64(k => around[k] <= ' ')
  others = masks.bitmask_x64(k => around[k] >= 0x80)

  // This leaves out × and ÷, and a letter whose second byte is in the next block.
  second_bytes = masks.bitmask_x64(k => (around[k] -% 0x80 < 0x40) & ((around[k] | 0x20) != 0xb7))
  accented = masks.bitmask_x64(k => around[k] == 0xc3) & (second_bytes >> 1) & (block_bits - 1)

  kept = letters | others | (apostrophes & between(letters)) | (points & between(digits))
  stops = terminals_here | (lines & (lines >> 1))
  prove every k in 0..64 { has_bit(digits, k) == has_digit(around, k) }
  prove every k in 1..63 { has_bit(kept, k) == is_kept(around, k) }
  prove every k in 0..64 { has_bit(accented, k) == is_accented(around, k) }

  var cleaned = [gap; 64]
  for k in 0..64 {
    // This bit puts a letter in lower case, or the second byte of À to Þ. ß has no other case, and
    // the first byte of those letters mustn't change. The other bytes that are kept have it
    // already.
    byte = around[k + 1]
    lower = if (byte == 0x9f) | (byte == 0xc3) { byte } else { byte | 0x20 }
    cleaned[k] = if ((kept >> 1) >> k) & 1 != 0 {
      lower
    } else if ((stops >> 1) >> k) & 1 != 0 {
      stop
    } else {
      gap
    }
  }

  size = out.size + block_size
  out.extend(cleaned)
  out.truncate(size)

  breaks = if rejoin {
    masks.bitmask_x64(k => around[k] == '-') & ((unprinted | others) >> 1)
  } else {
    0
  }

  prove every k in 1..63 { has_bit(breaks, k) == (rejoin and may_break(around, k)) }

  unsettled = (others & ~(accented | (accented <<% 1)))
    | (apostrophes & ((others <<% 1) | (others >> 1)))
    | (lines & (((unprinted & ~lines) | others) >> 1))
  prove every k in 1..63 { has_bit(unsettled, k) == is_unsettled(around, k, false) }
  ((unsettled | breaks) >> 1) & block_bits
}

// The bits that have a bit of `mask` on each side.
inline fn between(mask: u64) -> u64 {
  claim every k in 1..63 {
    has_bit(result, k) == (has_bit(mask, k - 1) and has_bit(mask, k + 1))
  }

  (mask <<% 1) & (mask >> 1)
}

// Cleans the character at `text[at]`, and returns its size.
inline fn clean_char(text: [u8], at: Size, edit out: List<u8>) -> Size {
  proved require at < text.size
  proved require if ends_in_word(out) and has_joiner(text, at) and follows_joiner(text, at) {
    sequel(text, at) is not :nothing
  }

  claim out == old out + cleaned_at(text, at, ends_in_word(old out))
  claim result == max(width_at(text, at), 1)

  // A byte that isn't UTF-8 is most likely a letter in an older encoding, so it stays in its word.
  (c, width) = text.decode_char(at) else {
    out.push(text[at])
    return 1
  }

  match role_of(c) {
    :letter(lower) => push_letter(edit out, lower)
    :apostrophe if follows_word(out) and is_letter_at(text, at + width) => out.push('\'')
    // Only a run's first joiner has to look for its end. If that's a gap, so are the others.
    :joiner(spelling)
        if follows_word(out)
          and (last_joiner_size(text[..at]) > 0 or leads_to_letter(text, at)) => {
      if spelling is some(kept) and next_spelling(text, at + width) != kept {
        push_char(edit out, kept)
      }
    }
    _ if is_inside_number(text, at) => out.push(text[at])
    _ if starts_blank_line(text, at) => out.push(stop)
    :terminal => out.push(stop)
    :apostrophe | :joiner(_) | :blank | :separator => out.push(gap)
  }

  width
}

// Whether what's appended next comes directly after a word.
inline fn follows_word(out: [u8]) -> Bool { out.last() is some(last) and last > gap }

fn is_letter_at(text: [u8], at: Size) -> Bool {
  claim result == has_letter(text, at)

  (c, _) = text.decode_char(at) else return at < text.size
  role_of(c) is :letter(_)
}

// Whether a letter follows the joiners from `start` on.
fn leads_to_letter(text: [u8], start: Size) -> Bool {
  claim result == (sequel(text, start) is not :nothing)

  var at = start
  while text.decode_char(at) is some((c, width)) and role_of(c) is :joiner(_) {
    invariant (sequel(text, at) is :nothing) == (sequel(text, start) is :nothing)

    at += width
  }

  is_letter_at(text, at)
}

// Returns the first of the joiners from `start` on that isn't a soft hyphen.
fn next_spelling(text: [u8], start: Size) -> WordChar? {
  claim if sequel(text, start) is :joiner(next) { result == next }
  claim if sequel(text, start) is :letter { result is none }

  var at = start
  while text.decode_char(at) is some((c, width)) and role_of(c) is :joiner(spelling) {
    invariant sequel(text, at) == sequel(text, start)

    if spelling is not none { return spelling }
    at += width
  }

  none
}

// Whether this is a period or a comma between two digits, as in 3.14 or 1,000.
fn is_inside_number(text: [u8], at: Size) -> Bool {
  may_continue_number(text, at) and text.get(at + 1) is some(next) and next.is_digit()
}

fn may_continue_number(text: [u8], at: Size) -> Bool {
  text[at] is '.' | ',' and at > 0 and text[at - 1].is_digit()
}

fn starts_blank_line(text: [u8], at: Size) -> Bool {
  claim result == (text[at] == '\n' and is_blank_from(text, at + 1))

  if text[at] != '\n' { return false }

  var next = at + 1
  while text.decode_char(next) is some((c, width)) and role_of(c) is :blank {
    invariant is_blank_from(text, next) == is_blank_from(text, at + 1)

    if text[next] == '\n' { return true }
    next += width
  }

  false
}

// If a word that ends at `at` is broken there, returns where it goes on. It never does after the
// end of a sentence, so a second line feed rules that out, as does a paragraph separator.
fn end_of_break(text: [u8], at: Size) -> Size? {
  claim (result is not none) == starts_break(text, at)
  claim if result is some(end) { end == blanks_end(text, at + hyphen_size(text, at)) }

  (end, line_feeds) = skip_blanks(text, try end_of_hyphen(text, at))
  if line_feeds != 1 or not is_letter_at(text, end) { return none }
  if text[at - 1].is_digit() or text[end].is_digit() { none } else { end }
}

inline fn end_of_hyphen(text: [u8], at: Size) -> Size? {
  claim (result is none) == (hyphen_size(text, at) == 0)
  claim if result is some(end) { end == at + hyphen_size(text, at) }

  match text[at..] {
    ['-', ..] => at + 1
    [0xc2, 0xad, ..] => at + 2        // U+00AD
    [0xe2, 0x80, 0x90, ..] => at + 3  // U+2010
    else => none
  }
}

// Returns where the blanks from `start` on end, and how many of them are line feeds.
fn skip_blanks(text: [u8], start: Size) -> (Size, Size) {
  claim result.0 == blanks_end(text, start)
  claim word_goes_on(text, start, 0) == word_goes_on(text, result.0, result.1)

  var end = start, line_feeds: Size = 0
  while text.decode_char(end) is some((c, width)) and role_of(c) is :blank {
    invariant blanks_end(text, end) == blanks_end(text, start)
    invariant word_goes_on(text, end, line_feeds) == word_goes_on(text, start, 0)

    line_feeds += Int(text[end] == '\n')
    end += width
  }

  (end, line_feeds)
}

inline fn push_letter(edit out: List<u8>, letter: Char) {
  claim out == old out + spelled(letter)

  if letters_of(letter) is some(letters) {
    out.extend(letters)
  } else {
    push_char(edit out, letter)
  }
}

// Appends a character as UTF-8.
inline fn push_char(edit out: List<u8>, c: Char) {
  claim out == old out + encoded(c)

  code = Int(c)
  size = c.utf8_size()
  if size == 1 { return out.push(u8(code)) }

  out.push(u8.wrap(0xf00 >> size) | u8(code >> (6 * (size - 1))))
  for k in reverse 0..size - 1 { out.push(0x80 | u8((code >> (6 * k)) & 0x3f)) }
}
