// Judges where a text can be cut, so that each side can be cleaned by itself.
part safe_cuts

import ./hyphens { end_of_break, end_of_hyphen, skip_blanks }
import ./nearby { end_alike, start_alike }
import ./plain_pass {
  blank_size_before, blanks_end, cleaned_at, cleaned_text, follows_hyphen, has_blank, has_digit,
  has_joiner, hyphen_size, is_in_break, role_at, starts_break, width_at, word_goes_on,
}
import ./plain_steps { added_at }
import ./prose { gap, stop }
import ./roles { is_letter_at, last_blank_size, longest_char, may_continue_number, role_of }

// A cut can be judged from this many bytes after it, which are enough for two joiners and one more
// character.
const cut_reach = 10

// When words are rejoined, it takes this many: a hyphen, the five bytes that `append_trimmed` may
// leave of the blanks after it, and one more character.
const break_reach = 12

// Whether the text on each side of `at` can be cleaned by itself, whatever comes before and after
// `text`. That's so in front of a character that can't be in a word or in the middle of a blank
// line. For some, such as an apostrophe, it takes what comes next to tell. With `rejoin`,
// the place mustn't be part of a break either.
pub fn can_cut(text: [u8], at: Size, rejoin: Bool) -> Bool {
  require 0 < at < text.size
  claim result == is_cut(text, at, rejoin)

  // A text can be cut wherever a word ends, so only a single word ever has to be held whole.
  // - That leaves out a word whose last character may have begun before the text.
  // - With `rejoin`, it also leaves out a hyphen whose blanks reach the text's last three bytes.
  // - A run of more than two joiners is cut before its last two, where this claim applies again.
  claim if ends_word(text, at, rejoin) and at + cut_reach <= text.size {
    result or (rejoin and is_open_hyphen(text, at)) or has_three_joiners(text, at)
  }

  (c, width) = text.decode_char(at) else return false
  match role_of(c) {
    :letter(_) => false
    :blank if rejoin and ends_in_hyphen(text[..at]) => false
    _ if rejoin and may_start_break(text, at) => false
    :apostrophe => text.decode_char(at + width) is not none and not is_letter_at(text, at + width)
    :joiner(_) => run_ends_soon(text, at + width)
    _ if may_continue_number(text, at) => text.get(at + 1) is some(next) and not next.is_digit()
    :blank => not may_end_a_char(text[..at]) and last_blank_size(text[..at]) == 0
    :separator | :terminal => true
  }
}

// Returns the last cut that's so near `joint`, where two chunks meet, that it may take both to
// judge it. With tiny chunks, those are all the cuts there are.
pub fn last_cut_near(text: [u8], joint: Size, rejoin: Bool) -> Size? {
  claim if result is some(at) { is_cut(text, at, rejoin) }

  // A cut can depend on the one character before it, too.
  end = min(joint + longest_char, text.size)
  for at in reverse max(joint - reach(rejoin) + 1, 1)..end {
    if can_cut(text, at, rejoin) { return at }
  }

  none
}

// How many bytes after a cut it can take to judge it.
pub fn reach(rejoin: Bool) -> Size {
  if rejoin { break_reach } else { cut_reach }
}

// Whether a run of joiners ends at `at` or one joiner later, and not at a letter. Its last joiner
// may look like the start of a break, so there has to be a cut before that too. Looking further
// would go over a long run again at each of its places.
fn run_ends_soon(text: [u8], at: Size) -> Bool {
  claim result == ends_run_soon(text, at)

  (c, width) = text.decode_char(at) else return false
  end = if role_of(c) is :joiner(_) { at + width } else { at }
  text.decode_char(end) is some((next, _)) and role_of(next) is not :letter(_) | :joiner(_)
}

// Whether this is a hyphen that may break a word, here or with more text after it.
fn may_start_break(text: [u8], at: Size) -> Bool {
  require 0 < at < text.size
  claim result == (starts_break(text, at) or is_open_hyphen(text, at))

  (end, _) = skip_blanks(text, end_of_hyphen(text, at) else return false)
  end + longest_char > text.size or end_of_break(text, at) is not none
}

fn ends_in_hyphen(text: [u8]) -> Bool {
  claim result == follows_hyphen(text, text.size)

  text.ends_with("-") or text.ends_with("\u{ad}") or text.ends_with("\u{2010}")
}

// Whether all of this may be the end of a character that began before it, such as a blank.
fn may_end_a_char(text: [u8]) -> Bool {
  text.size < longest_char and text.all(byte => 0x80 <= byte < 0xc0)
}
