// Where a text can be cut, and why that doesn't change how it's cleaned. None of this is compiled.
part of cuts

// The places that `can_cut` allows.
pub spec fn is_cut(text: [u8], at: Int, rejoin: Bool) -> Bool {
  0 < at < text.size
    and (role_at(text, at) is some(:blank | :separator | :terminal) or joins_nothing(text, at))
    and not (text[at] is '.' | ',' and has_digit(text, at - 1) and may_be_digit(text, at + 1))
    and not (has_blank(text, at) and may_follow_blank(text, at))
    and not (rejoin and (is_in_break(text, at) or is_open_hyphen(text, at)))
}

// Whether this is a hyphen, and the text may end before the first character after its blanks does.
spec fn is_open_hyphen(text: [u8], at: Int) -> Bool {
  hyphen_size(text, at) > 0 and blanks_end(text, at + hyphen_size(text, at)) + 4 > text.size
}

// Whether a blank ends here, or a character that began before the text may.
spec fn may_follow_blank(text: [u8], at: Int) -> Bool {
  blank_size_before(text, at) > 0 or (at < 4 and every k in 0..at { is_continuation_byte(text, k) })
}

// Whether this is an apostrophe or a joiner, and enough follows to tell that it's outside any word.
spec fn joins_nothing(text: [u8], at: Int) -> Bool {
  next = at + width_at(text, at)
  match role_at(text, at) {
    some(:apostrophe) => role_at(text, next) is not none | some(:letter(_))
    some(:joiner(_)) => ends_run_soon(text, next)
    else => false
  }
}

spec fn ends_run_soon(text: [u8], at: Int) -> Bool {
  end = if has_joiner(text, at) { at + width_at(text, at) } else { at }
  role_at(text, end) is some(:apostrophe | :blank | :separator | :terminal)
}

spec fn may_be_digit(text: [u8], at: Int) -> Bool { at >= text.size or has_digit(text, at) }

// Whether the plain pass would end a word here, if the byte before were the last of one.
spec fn ends_word(text: [u8], at: Int, rejoin: Bool) -> Bool {
  0 < at < text.size
    and text[at - 1] > gap
    and not may_follow_blank(text, at)
    and not (rejoin and is_in_break(text, at))
    and cleaned_at(text, at, true) is [prose.gap] | [prose.stop]
}

spec fn has_three_joiners(text: [u8], at: Int) -> Bool {
  second = at + width_at(text, at)
  has_joiner(text, at)
    and has_joiner(text, second)
    and has_joiner(text, second + width_at(text, second))
}

// A chunk can judge a cut without seeing the rest of its file.
pub proof fn cuts_need_no_context(before: [u8], chunk: [u8], after: [u8], at: Int, rejoin: Bool) {
  require is_cut(chunk, at, rejoin)
  claim is_cut(before + chunk + after, before.size + at, rejoin)

  nearby.inner_role_is_kept(before, chunk, after, at)
  if joins_nothing(chunk, at) {
    next = at + width_at(chunk, at)
    nearby.inner_role_is_kept(before, chunk, after, next)
    if has_joiner(chunk, at) and has_joiner(chunk, next) {
      nearby.inner_role_is_kept(before, chunk, after, next + width_at(chunk, next))
    }
  }

  if rejoin and hyphen_size(chunk, at) > 0 {
    inner_blanks_are_kept(before, chunk, after, at + hyphen_size(chunk, at), 0)
  }
}

proof fn inner_blanks_are_kept(before: [u8], chunk: [u8], after: [u8], at: Int, line_feeds: Int) {
  spec text = before + chunk + after

  require 0 <= at, blanks_end(chunk, at) + 4 <= chunk.size
  decreases chunk.size - at

  claim blanks_end(text, before.size + at) == before.size + blanks_end(chunk, at)
  claim word_goes_on(text, before.size + at, line_feeds) == word_goes_on(chunk, at, line_feeds)

  if has_blank(chunk, at) {
    next = at + width_at(chunk, at)
    inner_blanks_are_kept(before, chunk, after, next, line_feeds + Int(chunk[at] == '\n'))
  }
}

// The two sides of a cut can be cleaned apart, and the second doesn't begin inside a word.
pub proof fn cuts_keep_cleaning(text: [u8], at: Int, rejoin: Bool) {
  require is_cut(text, at, rejoin)
  claim cleaned_text(text, rejoin)
    == cleaned_text(text[..at], rejoin) + cleaned_text(text[at..], rejoin)
  claim cleaned_text(text[at..], rejoin).size > 0 and cleaned_text(text[at..], rejoin)[0] <= gap

  // The first side is cleaned as if the text ended at the cut.
  cuts_look_like_ends(text, at, rejoin)
  nearby.starts_are_cleaned_alike(text, text[..at], at, at, rejoin)

  // The second is cleaned as if it began there.
  cuts_look_like_starts(text, at, rejoin)
  nearby.ends_are_cleaned_alike(text, at, text[at..], 0, text.size - at, rejoin)
}

// What follows a cut can still be cut at the same places.
pub proof fn later_cuts_are_kept(text: [u8], cut: Int, at: Int, rejoin: Bool) {
  require is_cut(text, cut, rejoin), at > 0, is_cut(text, cut + at, rejoin)
  claim is_cut(text[cut..], at, rejoin)

  nearby.later_chars_are_alike(text, cut, text[cut..], 0, at, false)
  nearby.later_runs_are_alike(text, cut, text[cut..], 0, at + hyphen_size(text, cut + at), 0)
}

// From before a cut, the text might as well end there.
proof fn cuts_look_like_ends(text: [u8], cut: Int, rejoin: Bool) {
  require is_cut(text, cut, rejoin)
  claim start_alike(text, text[..cut], cut, rejoin)
}

// From a cut on, the text might as well begin there.
proof fn cuts_look_like_starts(text: [u8], cut: Int, rejoin: Bool) {
  require is_cut(text, cut, rejoin)

  spec right = text[cut..]
  claim end_alike(text, cut, right, 0, rejoin)
  claim added_at(right, 0, rejoin) == [gap] or added_at(right, 0, rejoin) == [stop]

  cuts_look_like_ends(text, cut, rejoin)
  nearby.later_runs_are_alike(text, cut, right, 0, 1, 0)
}
