// What a break in a word is, and why skipping it whole does what the plain pass does. None of this
// is compiled.
part of prose

// Whether the plain pass leaves this character out when it rejoins words, if it's in a word. It's
// only still in one after a hyphen or a blank if it left that out too.
spec fn is_in_break(text: [u8], at: Int) -> Bool {
  starts_break(text, at) or (has_blank(text, at) and follows_hyphen_or_blank(text, at))
}

spec fn starts_break(text: [u8], at: Int) -> Bool {
  hyphen_size(text, at) > 0
    and not has_digit(text, at - 1)
    and word_goes_on(text, at + hyphen_size(text, at), 0)
}

// Whether blanks lead from here to a letter on the line after the hyphen's, which isn't a digit.
// `line_feeds` of them have been passed already.
spec fn word_goes_on(text: [u8], at: Int, line_feeds: Int) -> Bool {
  decreases text.size - at

  if has_blank(text, at) {
    word_goes_on(text, at + width_at(text, at), line_feeds + Int(text[at] == '\n'))
  } else {
    line_feeds == 1 and has_letter(text, at) and not has_digit(text, at)
  }
}

// The size of the U+002D, U+00AD or U+2010 that starts at `at`, or 0 if none does.
spec fn hyphen_size(text: [u8], at: Int) -> Int {
  claim result == 0 or result == width_at(text, at)

  if text.get(at) == '-' { return 1 }
  if text.get(at) == 0xc2 and text.get(at + 1) == 0xad { return 2 }
  if text.get(at) == 0xe2 and text.get(at + 1) == 0x80 and text.get(at + 2) == 0x90 { 3 } else { 0 }
}

spec fn follows_hyphen(text: [u8], at: Int) -> Bool {
  hyphen_size(text, at - 1) == 1 or hyphen_size(text, at - 2) == 2 or hyphen_size(text, at - 3) == 3
}

spec fn follows_hyphen_or_blank(text: [u8], at: Int) -> Bool {
  follows_hyphen(text, at) or blank_size_before(text, at) > 0
}

spec fn blanks_end(text: [u8], at: Int) -> Int {
  decreases text.size - at
  claim at <= result <= max(at, text.size) and not has_blank(text, result)

  if has_blank(text, at) { blanks_end(text, at + width_at(text, at)) } else { at }
}

// Whether this is a hyphen, and the text may end before the first character after its blanks does.
spec fn is_open_hyphen(text: [u8], at: Int) -> Bool {
  hyphen_size(text, at) > 0 and blanks_end(text, at + hyphen_size(text, at)) + 4 > text.size
}

spec fn is_left_out(text: [u8], at: Int, rejoin: Bool) -> Bool {
  rejoin and ends_in_word(cleaned_before(text, at, rejoin)) and is_in_break(text, at)
}

// Whether the plain pass has left out part of a break by here, and hasn't reached its end.
spec fn is_inside_break(text: [u8], at: Int, rejoin: Bool) -> Bool {
  rejoin
    and ends_in_word(cleaned_before(text, at, rejoin))
    and follows_hyphen_or_blank(text, at)
    and sequel(text, at) is :nothing
}

const hyphen_roles_agree: Bool =
  common_roles[0xad] is :joiner(none) and common_roles[0x2010] is :separator

proof fn hyphen_roles(text: [u8], at: Int) {
  require hyphen_size(text, at) > 0
  claim role_at(text, at) is some(:joiner(none) | :separator)

  prove hyphen_roles_agree
}

proof fn breaks_are_skipped(text: [u8], at: Int) {
  require starts_break(text, at), is_left_out(text, at, true)

  spec end = blanks_end(text, at + hyphen_size(text, at))
  claim cleaned_before(text, end, true) == cleaned_before(text, at, true)
  claim has_letter(text, end) and not is_inside_char(text, end) and not is_in_break(text, end)

  one_more_char(text, at, true)
  blanks_are_skipped(text, at + hyphen_size(text, at), 0)
  if hyphen_size(text, end) > 0 { hyphen_roles(text, end) }
}

proof fn blanks_are_skipped(text: [u8], at: Int, line_feeds: Int) {
  require follows_hyphen_or_blank(text, at), word_goes_on(text, at, line_feeds)
  require ends_in_word(cleaned_before(text, at, true)), not is_inside_char(text, at)
  decreases text.size - at

  spec end = blanks_end(text, at)
  claim cleaned_before(text, end, true) == cleaned_before(text, at, true)
  claim has_letter(text, end) and not is_inside_char(text, end)

  if has_blank(text, at) {
    one_more_char(text, at, true)
    blanks_are_skipped(text, at + width_at(text, at), line_feeds + Int(text[at] == '\n'))
  }
}

proof fn kept_chars_begin_no_break(text: [u8], at: Int, rejoin: Bool) {
  require 0 <= at < text.size, not is_inside_char(text, at), not is_left_out(text, at, rejoin)

  spec next = at + max(width_at(text, at), 1)
  claim not is_inside_break(text, next, rejoin)

  if hyphen_size(text, at) > 0 { hyphen_roles(text, at) }
  if text[at] < 0x80 { ascii_roles(text, at) }
}
