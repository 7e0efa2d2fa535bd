// What rejoining does to a text, and what it never does. None of this is compiled.
part of prose

// Rejoining changes only the gaps, so it loses no letter and no end of a sentence, and adds none.
pub proof fn only_gaps_are_lost(text: [u8]) {
  claim without_gaps(cleaned_text(text, true)) == without_gaps(cleaned_text(text, false))

  only_gaps_are_lost_from(text, 0)
}

spec fn without_gaps(cleaned: [u8]) -> [u8] { cleaned.filter(byte => byte != gap) }

// Whether the two passes agree up to `at`. They only differ on being in a word inside a break, or
// at the letter that ends it.
spec fn passes_agree(text: [u8], at: Int) -> Bool {
  (joined, apart) = (cleaned_before(text, at, true), cleaned_before(text, at, false))
  without_gaps(joined) == without_gaps(apart)
    and if ends_in_word(joined) and follows_hyphen_or_blank(text, at) and not has_joiner(text, at) {
      has_letter(text, at) or word_goes_on(text, at, 0) or word_goes_on(text, at, 1)
    } else {
      ends_in_word(joined) == ends_in_word(apart)
    }
}

proof fn only_gaps_are_lost_from(text: [u8], at: Int) {
  require 0 <= at <= text.size, not is_inside_char(text, at), passes_agree(text, at)
  decreases text.size - at
  claim passes_agree(text, text.size)

  if at < text.size {
    passes_go_on_agreeing(text, at)
    only_gaps_are_lost_from(text, at + max(width_at(text, at), 1))
  }
}

proof fn passes_go_on_agreeing(text: [u8], at: Int) {
  require 0 <= at < text.size, not is_inside_char(text, at), passes_agree(text, at)

  spec next = at + max(width_at(text, at), 1)
  claim passes_agree(text, next) and not is_inside_char(text, next)

  plain_steps.one_more_char(text, at, true)
  plain_steps.one_more_char(text, at, false)
  if is_left_out(text, at, true) {
    breaks_have_only_gaps(text, at, ends_in_word(cleaned_before(text, at, false)))
  } else {
    kept_chars_begin_no_break(text, at, true)
  }
}

proof fn breaks_have_only_gaps(text: [u8], at: Int, follows_word: Bool) {
  require starts_break(text, at)
    or (has_blank(text, at) and (word_goes_on(text, at, 0) or word_goes_on(text, at, 1)))

  spec next = at + width_at(text, at)
  claim cleaned_at(text, at, follows_word) == [gap]
  claim word_goes_on(text, next, 0) or word_goes_on(text, next, 1)

  if hyphen_size(text, at) > 0 { plain_steps.hyphen_roles(text, at) }
  if text[at] < 0x80 { ascii_roles(text, at) }
  if text[at] == '\n' {
    plain_steps.blank_lines_end_words(text, next, 2)
    if is_blank_from(text, next) { plain_steps.blank_lines_end_words(text, next, 1) }
  }
}

// A word whose letter at `last` is followed by a hyphen, and which goes on at `rest` on the next
// line, is cleaned just as if it had been written whole.
// - That leaves out a rest that begins with a stray byte which could complete a character.
pub proof fn broken_words_are_whole(text: [u8], last: Int, line_feed: Int, rest: Int) {
  spec hyphen = last + max(width_at(text, last), 1)

  require starts_letter(text, last), not has_digit(text, hyphen - 1), hyphen_size(text, hyphen) > 0
  require are_spaces(text, hyphen + hyphen_size(text, hyphen), line_feed)
  require text.get(line_feed) == '\n', are_spaces(text, line_feed + 1, rest)
  require has_letter(text, rest), not has_digit(text, rest), not is_continuation_byte(text, rest)

  spec whole = text[..hyphen] + text[rest..]
  claim cleaned_text(text, true) == cleaned_text(whole, true)

  ascii_roles(text, line_feed)
  spaces_are_passed(text, hyphen + hyphen_size(text, hyphen), line_feed, 0)
  spaces_are_passed(text, line_feed + 1, rest, 1)
  prove starts_break(text, hyphen) and blanks_end(text, hyphen + hyphen_size(text, hyphen)) == rest

  // Both texts are cleaned as the part before the hyphen, and then the rest.
  letters_end_a_part(text, last)
  breaks_are_skipped(text, hyphen)
  letters_begin_a_part(text, rest)

  letters_are_kept(text, last, rest)
  letters_end_a_part(whole, last)
  letters_begin_a_part(whole, hyphen)  // Its rest begins where the hyphen was.
}

spec fn starts_letter(text: [u8], at: Int) -> Bool {
  at >= 0 and has_letter(text, at) and not is_inside_char(text, at)
}

// Whether these are all blanks, and none is a line feed.
spec fn are_spaces(text: [u8], at: Int, end: Int) -> Bool {
  decreases text.size - at
  claim if result { at <= end }

  at == end
    or (has_blank(text, at) and text[at] != '\n' and are_spaces(text, at + width_at(text, at), end))
}

proof fn spaces_are_passed(text: [u8], at: Int, end: Int, line_feeds: Int) {
  require are_spaces(text, at, end)
  decreases text.size - at
  claim blanks_end(text, at) == blanks_end(text, end)
  claim word_goes_on(text, at, line_feeds) == word_goes_on(text, end, line_feeds)

  if at != end {
    spaces_are_passed(text, at + width_at(text, at), end, line_feeds)
  }
}

proof fn letters_are_kept(text: [u8], last: Int, rest: Int) {
  spec end = last + max(width_at(text, last), 1)

  require starts_letter(text, last), end <= rest
  require has_letter(text, rest), not is_continuation_byte(text, rest)

  spec whole = text[..end] + text[rest..]
  claim width_at(whole, last) == width_at(text, last)
  claim starts_letter(whole, last) and starts_letter(whole, end)
}

// What's made of a text up to the end of a letter doesn't depend on what follows.
proof fn letters_end_a_part(text: [u8], last: Int) {
  require starts_letter(text, last)

  spec end = last + max(width_at(text, last), 1)
  claim cleaned_before(text, end, true) == cleaned_text(text[..end], true)
  claim ends_in_word(cleaned_before(text, end, true))

  part = text[..end]
  prove width_at(part, last) == width_at(text, last) and role_at(part, last) == role_at(text, last)
  if hyphen_size(text, last) > 0 { plain_steps.hyphen_roles(text, last) }
  nearby.starts_are_cleaned_alike(text, part, last, last, true)
  plain_steps.one_more_char(text, last, true)
  plain_steps.one_more_char(part, last, true)
}

// What's made of a text from the start of a letter on doesn't depend on what came before.
proof fn letters_begin_a_part(text: [u8], first: Int) {
  require starts_letter(text, first)

  spec part = text[first..]
  claim cleaned_text(text, true) == cleaned_before(text, first, true) + cleaned_text(part, true)

  if hyphen_size(text, first) > 0 { plain_steps.hyphen_roles(text, first) }
  nearby.ends_are_cleaned_alike(text, first, part, 0, part.size, true)
}
