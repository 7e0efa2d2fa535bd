// Why skipping a break in a word whole does what the plain pass does. None of this is compiled.
part of prose

// Whether the plain pass has left out part of a break by here, and hasn't reached its end.
spec fn is_inside_break(text: [u8], at: Int, rejoin: Bool) -> Bool {
  rejoin
    and ends_in_word(cleaned_before(text, at, rejoin))
    and follows_hyphen_or_blank(text, at)
    and sequel(text, at) is :nothing
}

proof fn breaks_are_skipped(text: [u8], at: Int) {
  require starts_break(text, at), is_left_out(text, at, true)

  spec end = blanks_end(text, at + hyphen_size(text, at))
  claim cleaned_before(text, end, true) == cleaned_before(text, at, true)
  claim has_letter(text, end) and not is_inside_char(text, end) and not is_in_break(text, end)

  plain_steps.one_more_char(text, at, true)
  blanks_are_skipped(text, at + hyphen_size(text, at), 0)
  if hyphen_size(text, end) > 0 { plain_steps.hyphen_roles(text, end) }
}

proof fn blanks_are_skipped(text: [u8], at: Int, line_feeds: Int) {
  require follows_hyphen_or_blank(text, at), word_goes_on(text, at, line_feeds)
  require ends_in_word(cleaned_before(text, at, true)), not is_inside_char(text, at)
  decreases text.size - at

  spec end = blanks_end(text, at)
  claim cleaned_before(text, end, true) == cleaned_before(text, at, true)
  claim has_letter(text, end) and not is_inside_char(text, end)

  if has_blank(text, at) {
    plain_steps.one_more_char(text, at, true)
    blanks_are_skipped(text, at + width_at(text, at), line_feeds + Int(text[at] == '\n'))
  }
}

proof fn kept_chars_begin_no_break(text: [u8], at: Int, rejoin: Bool) {
  require 0 <= at < text.size, not is_inside_char(text, at), not is_left_out(text, at, rejoin)

  spec next = at + max(width_at(text, at), 1)
  claim not is_inside_break(text, next, rejoin)

  if hyphen_size(text, at) > 0 { plain_steps.hyphen_roles(text, at) }
  if text[at] < 0x80 { ascii_roles(text, at) }
}
