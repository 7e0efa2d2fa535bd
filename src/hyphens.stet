// Finds *breaks*. A break is a hyphen that cuts a word in two at the end of a line, and the blanks
// after it.
import ./plain_pass { blanks_end, hyphen_size, starts_break, word_goes_on }
import ./roles { is_letter_at, role_of }

// If a word that ends at `at` is broken there, returns where it goes on. It never does after the
// end of a sentence, so a second line feed rules that out, as does a paragraph separator.
pub fn end_of_break(text: [u8], at: Size) -> Size? {
  claim (result is not none) == starts_break(text, at)
  claim if result is some(end) { end == blanks_end(text, at + hyphen_size(text, at)) }

  (end, line_feeds) = skip_blanks(text, try end_of_hyphen(text, at))
  if line_feeds != 1 or not is_letter_at(text, end) { return none }
  if text[at - 1].is_digit() or text[end].is_digit() { none } else { end }
}

pub inline fn end_of_hyphen(text: [u8], at: Size) -> Size? {
  claim (result is none) == (hyphen_size(text, at) == 0)
  claim if result is some(end) { end == at + hyphen_size(text, at) }

  match text[at..] {
    ['-', ..] => at + 1
    [0xc2, 0xad, ..] => at + 2        // U+00AD
    [0xe2, 0x80, 0x90, ..] => at + 3  // U+2010
    else => none
  }
}

// Returns where the blanks from `start` on end, and how many of them are line feeds.
pub fn skip_blanks(text: [u8], start: Size) -> (Size, Size) {
  claim result.0 == blanks_end(text, start)
  claim word_goes_on(text, start, 0) == word_goes_on(text, result.0, result.1)

  var end = start, line_feeds: Size = 0
  while text.decode_char(end) is some((c, width)) and role_of(c) is :blank {
    invariant blanks_end(text, end) == blanks_end(text, start)
    invariant word_goes_on(text, end, line_feeds) == word_goes_on(text, start, 0)

    line_feeds += Int(text[end] == '\n')
    end += width
  }

  (end, line_feeds)
}
