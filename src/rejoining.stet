// What rejoining does to a text, and what it never does. None of this is compiled.
part of prose

// Rejoining takes away only gaps, so it loses no letter and no end of a sentence, and adds none.
pub proof fn only_gaps_are_lost(text: [u8]) {
  claim without_gaps(cleaned_text(text, true)) == without_gaps(cleaned_text(text, false))

  only_gaps_are_lost_from(text, 0)
}

spec fn without_gaps(cleaned: [u8]) -> [u8] { cleaned.filter(byte => byte != gap) }

// Whether the two passes agree up to `at`. They only differ on being in a word inside a break, or
// at the letter that ends it.
spec fn passes_agree(text: [u8], at: Int) -> Bool {
  (joined, apart) = (cleaned_before(text, at, true), cleaned_before(text, at, false))
  without_gaps(joined) == without_gaps(apart)
    and if ends_in_word(joined) and follows_hyphen_or_blank(text, at) {
      has_letter(text, at) or word_goes_on(text, at, 0) or word_goes_on(text, at, 1)
    } else {
      ends_in_word(joined) == ends_in_word(apart)
    }
}

proof fn only_gaps_are_lost_from(text: [u8], at: Int) {
  require 0 <= at <= text.size, not is_inside_char(text, at), passes_agree(text, at)
  decreases text.size - at
  claim passes_agree(text, text.size)

  if at < text.size {
    passes_go_on_agreeing(text, at)
    only_gaps_are_lost_from(text, at + max(width_at(text, at), 1))
  }
}

proof fn passes_go_on_agreeing(text: [u8], at: Int) {
  require 0 <= at < text.size, not is_inside_char(text, at), passes_agree(text, at)

  spec next = at + max(width_at(text, at), 1)
  claim passes_agree(text, next) and not is_inside_char(text, next)

  (joined, apart) = (cleaned_before(text, at, true), cleaned_before(text, at, false))
  added = cleaned_at(text, at, ends_in_word(apart))
  one_more_char(text, at, true)
  one_more_char(text, at, false)
  last_char(text, at)
  if hyphen_size(text, at) > 0 { hyphen_roles(text, at) }
  if is_left_out(text, at, true) {
    breaks_have_only_gaps(text, at, ends_in_word(apart))
    prove without_gaps(apart + [gap]) == without_gaps(apart)
  } else {
    kept_chars_begin_no_break(text, at, true)
    prove cleaned_at(text, at, ends_in_word(joined)) == added
    prove without_gaps(joined + added) == without_gaps(apart + added)
  }
}

proof fn breaks_have_only_gaps(text: [u8], at: Int, follows_word: Bool) {
  require starts_break(text, at)
    or (has_blank(text, at) and (word_goes_on(text, at, 0) or word_goes_on(text, at, 1)))

  spec next = at + width_at(text, at)
  claim cleaned_at(text, at, follows_word) == [gap]
  claim word_goes_on(text, next, 0) or word_goes_on(text, next, 1)

  if hyphen_size(text, at) > 0 { hyphen_roles(text, at) }
  if text[at] < 0x80 { ascii_roles(text, at) }
  if text[at] == '\n' {
    blank_lines_end_words(text, next, 2)
    if is_blank_from(text, next) { blank_lines_end_words(text, next, 1) }
  }
}
