// Why a long run of joiners needn't be held whole. None of this is compiled.
part of trimming

pub spec fn without_spare_joiner(text: [u8]) -> [u8] {
  end = text.size - joiner_size_before(text, text.size)
  start = end - joiner_size_before(text, end)
  is_spare = start < end < text.size
    and follows_joiner(text, start)
    and (end - start == 2 or text[start - 1] == text[end - 1])
  if is_spare { text[..start] + text[end..] } else { text }
}

// Before a joiner, all that matters of its run is what a word would go on with.
proof fn joiners_are_reached_alike(a: [u8], b: [u8], at: Int, rejoin: Bool) {
  require has_joiner(a, at), has_joiner(b, at), sequel(a, at) == sequel(b, at)
  require every k in 0..at { a[k] == b[k] }
  claim cleaned_before(a, at, rejoin) == cleaned_before(b, at, rejoin)

  if a[at] < 0x80 { prose.ascii_roles(a, at) }
  nearby.starts_are_cleaned_alike(a, b, at, at, rejoin)
}

spec fn is_inside_run(text: [u8], at: Int) -> Bool {
  follows_joiner(text, at) and has_joiner(text, at)
}

// What's made of a text from the inside of a run on depends only on whether that's in a word.
proof fn runs_are_left_alike(a: [u8], i: Int, b: [u8], j: Int, rejoin: Bool) {
  require is_inside_run(a, i), is_inside_run(b, j), a[i..] == b[j..]
  require is_in_word(a, i, rejoin) == is_in_word(b, j, rejoin)

  spec start = cleaned_before(b, j, rejoin)
  claim start.is_prefix_of(cleaned_text(b, rejoin))
  claim cleaned_text(a, rejoin)
    == cleaned_before(a, i, rejoin) + cleaned_text(b, rejoin)[start.size..]

  nearby.later_chars_are_alike(a, i, b, j, 0, is_in_word(a, i, rejoin))
  nearby.ends_are_cleaned_alike(a, i, b, j, a.size - i, rejoin)
}

// Whether `text[start..end]` is a soft hyphen or a repeat, between two other joiners.
pub spec fn is_spare_joiner(text: [u8], start: Int, end: Int) -> Bool {
  start == end - joiner_size_before(text, end)
    and is_inside_run(text, end)
    and follows_joiner(text, start)
    and (end - start == 2 or text[start - 1] == text[end - 1])
}

// Returns where the joiner that's dropped starts and ends, in a text that has more around it.
pub spec fn dropped_joiner(before: [u8], text: [u8]) -> (Int, Int) {
  end = text.size - joiner_size_before(text, text.size)
  (before.size + end - joiner_size_before(text, end), before.size + end)
}

pub proof fn dropped_joiners_are_spare(before: [u8], text: [u8], rest: [u8]) {
  require without_spare_joiner(text) != text

  spec whole = before + text + rest
  spec start = dropped_joiner(before, text).0
  spec end = dropped_joiner(before, text).1
  claim is_spare_joiner(whole, start, end)
  claim whole[..start] + whole[end..] == before + without_spare_joiner(text) + rest
}

// A spare joiner adds nothing to a word, and only a gap anywhere else.
pub proof fn spare_joiners_add_nothing(text: [u8], start: Int, end: Int, rejoin: Bool) {
  require is_spare_joiner(text, start, end)

  spec without = text[..start] + text[end..]
  spec earlier = cleaned_before(without, start, rejoin)
  spec shorter = cleaned_text(without, rejoin)
  claim earlier.is_prefix_of(shorter)
  claim cleaned_text(text, rejoin)
    == earlier + (if ends_in_word(earlier) { [] } else { [gap] }) + shorter[earlier.size..]

  spare_joiners_change_no_start(text, start, end, rejoin)
  runs_are_left_alike(text, end, without, start, rejoin)
}

proof fn spare_joiners_change_no_start(text: [u8], start: Int, end: Int, rejoin: Bool) {
  require is_spare_joiner(text, start, end)

  spec without = text[..start] + text[end..]
  spec earlier = cleaned_before(without, start, rejoin)
  claim is_inside_run(without, start)
  claim cleaned_before(text, end, rejoin)
    == earlier + if ends_in_word(earlier) { [] } else { [gap] }

  first = start - joiner_size_before(text, start)
  prove joiner_size_before(without, start) == start - first
  nearby.later_runs_are_alike(text, end, without, start, 0, 0)
  plain_steps.one_more_joiner(text, end, rejoin)
  plain_steps.one_more_joiner(text, start, rejoin)
  plain_steps.one_more_joiner(without, start, rejoin)
  joiners_are_reached_alike(text, without, first, rejoin)
}

spec fn follows_pair(text: [u8], at: Int) -> Bool {
  joiner_size_before(text, at) == 3
    and text[at - 1] == 0x8c
    and joiner_size_before(text, at - 3) == 3
    and text[at - 4] == 0x8d
}

pub spec fn ends_in_pairs(text: [u8]) -> Bool {
  follows_pair(text, text.size) and follows_pair(text, text.size - 6)
}

// What's made of a text that ends in two pairs, up to the second, if `after` follows it.
pub spec fn cleaned_to_pair(before: [u8], after: [u8], rejoin: Bool) -> [u8] {
  cleaned_before(before + after, before.size - 6, rejoin)
}

proof fn pairs_lead_on(text: [u8], end: Int) {
  require follows_pair(text, end)
  claim has_joiner(text, end - 6)
  claim sequel(text, end - 6)
    == if sequel(text, end) is :nothing { :nothing } else { Sequel.joiner('\u{200d}') }

  plain_steps.joiner_roles(text, end)
  plain_steps.one_more_joiner(text, end - 3, false)
}

// One more pair in a long run adds itself to a word, and only two gaps anywhere else.
pub proof fn one_more_pair(before: [u8], after: [u8], rejoin: Bool) {
  require ends_in_pairs(before)

  spec earlier = cleaned_to_pair(before, after, rejoin)
  spec shorter = cleaned_text(before + after, rejoin)
  claim earlier.is_prefix_of(shorter)
  claim cleaned_to_pair(before, joiner_pair + after, rejoin) == earlier
  claim cleaned_text(before + joiner_pair + after, rejoin)
    == earlier
      + (if ends_in_word(earlier) { joiner_pair } else { [gap, gap] })
      + shorter[earlier.size..]

  (long, short, end) = (before + joiner_pair + after, before + after, before.size)
  pairs_lead_on(long, end)
  pairs_lead_on(short, end)
  nearby.later_runs_are_alike(long, end, short, end - 6, 0, 0)
  joiners_are_reached_alike(long, short, end - 6, rejoin)
  middle_pairs_are_cleaned(long, end, rejoin)
  runs_are_left_alike(long, end, short, end - 6, rejoin)
}

proof fn middle_pairs_are_cleaned(text: [u8], end: Int, rejoin: Bool) {
  require follows_pair(text, end - 6), follows_pair(text, end), follows_pair(text, end + 6)

  spec earlier = cleaned_before(text, end - 6, rejoin)
  claim cleaned_before(text, end, rejoin)
    == earlier + if ends_in_word(earlier) { joiner_pair } else { [gap, gap] }

  pairs_lead_on(text, end + 6)
  plain_steps.one_more_joiner(text, end, rejoin)
  plain_steps.one_more_joiner(text, end - 3, rejoin)
  plain_steps.joiners_in_words_lead_on(text, end - 6, rejoin)
}

// A run that's outside any word when a letter follows it is so whatever follows.
pub proof fn letters_keep_pairs(before: [u8], after: [u8], rejoin: Bool) {
  require ends_in_pairs(before), not ends_in_word(cleaned_to_pair(before, ['a'], rejoin))
  claim not ends_in_word(cleaned_to_pair(before, after, rejoin))

  (text, other, end) = (before + after, before + ['a'], before.size)
  prose.ascii_roles(other, end)
  pairs_lead_on(text, end)
  pairs_lead_on(other, end)
  plain_steps.joiners_in_words_lead_on(text, end - 6, rejoin)
  if sequel(text, end) is not :nothing { joiners_are_reached_alike(text, other, end - 6, rejoin) }
}
