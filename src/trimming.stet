// Shortens the runs of blanks and of joiners in a seam's raw bytes. A run has no place to cut, so
// it would otherwise be held whole. A blank or a joiner is *spare* if the text has the same words
// and sentences without it.
part blank_runs, joiner_runs

import ./nearby { end_alike, have_same_start }
import ./plain_pass {
  Sequel, blank_size_before, cleaned_before, cleaned_text, ends_in_word, follows_joiner, has_blank,
  has_digit, has_joiner, is_blank_from, joiner_size_before, sequel, width_at, word_goes_on,
}
import ./plain_steps { is_in_word }
import ./prose { gap, stop }
import ./roles { last_blank_size, last_joiner_size }

// Once it's trimmed, a long run of joiners is this again and again.
pub const joiner_pair: [u8] = "\u{200d}\u{200c}".bytes

// Appends `more`, and drops the blanks and joiners that it shows to be spare.
pub fn append_trimmed(edit text: List<u8>, more: [u8]) {
  claim text == with_trimmed(old text, more)

  for byte in more { push_trimmed(edit text, byte) }
}

// A blank is spare if it's a third line feed in a row, or any other blank after a blank.
inline fn push_trimmed(edit text: List<u8>, byte: u8) {
  claim text == with_end_trimmed(old text + [byte])

  text.push(byte)
  size = last_blank_size(text)
  is_spare = if byte == '\n' {
    text.ends_with("\n\n\n")
  } else {
    size > 0 and last_blank_size(text[..text.size - size]) > 0
  }

  prove spare_blank_size(text) == if is_spare { size } else { 0 }
  if is_spare { text.truncate(text.size - size) } else { drop_spare_joiner(edit text) }
}

// If the text ends in three joiners, drops the middle one if it's a soft hyphen or a repeat. Two
// always stay, since a soft hyphen by itself could break a word.
inline fn drop_spare_joiner(edit text: List<u8>) {
  claim text == without_spare_joiner(old text)

  end = text.size - last_joiner_size(text)
  if end == text.size { return }

  start = end - last_joiner_size(text[..end])
  if start == end or last_joiner_size(text[..start]) == 0 { return }
  if end - start == 2 or text[start - 1] == text[end - 1] { text.remove_range(start, end) }
}

// What `append_trimmed` makes of the two.
pub spec fn with_trimmed(text: [u8], more: [u8]) -> [u8] {
  byte = more.last() else return text
  with_end_trimmed(with_trimmed(text, more[..more.size - 1]) + [byte])
}

spec fn with_end_trimmed(text: [u8]) -> [u8] {
  size = spare_blank_size(text)
  if size > 0 { text[..text.size - size] } else { without_spare_joiner(text) }
}
