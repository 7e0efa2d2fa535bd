// Why a spare blank can be dropped. None of this is compiled.
part of trimming

// How many bytes of a spare blank are dropped from the end of a text.
pub spec fn spare_blank_size(text: [u8]) -> Int {
  claim 0 <= result <= text.size

  if text.last() == '\n' {
    return Int(is_spare_blank(text, text.size - 2) and text[text.size - 2] == '\n')
  }

  size = blank_size_before(text, text.size)
  if size > 0 and blank_size_before(text, text.size - size) > 0 { size } else { 0 }
}

// Whether this is a space after a blank, or the second of three ends of lines.
pub spec fn is_spare_blank(text: [u8], at: Int) -> Bool {
  0 < at < text.size
    and if text[at] == '\n' {
      text[at - 1] == '\n' and text.get(at + 1) == '\n'
    } else {
      has_blank(text, at) and blank_size_before(text, at) > 0
    }
}

pub spec fn without_char(text: [u8], at: Int) -> [u8] {
  require 0 <= at < text.size

  text[..at] + text[at + width_at(text, at)..]
}

// The blank that's dropped is still spare with more around the text.
pub proof fn dropped_blanks_are_spare(before: [u8], text: [u8], rest: [u8]) {
  spec kept = text.size - spare_blank_size(text)

  require kept < text.size

  spec spare = before.size + kept - Int(text.last() == '\n')
  claim is_spare_blank(before + text + rest, spare)
  claim without_char(before + text + rest, spare) == before + text[..kept] + rest

  if text.last() != '\n' {
    nearby.inner_role_is_kept(before, text, rest, kept)
    nearby.inner_role_is_kept(before, text, rest, kept - blank_size_before(text, kept))
  }
}

// A spare blank only adds a gap outside any word, or a stop after a stop. In a break, it adds
// nothing at all.
pub proof fn spare_blanks_add_nothing(text: [u8], at: Int, rejoin: Bool) {
  require is_spare_blank(text, at)

  spec start = cleaned_before(text, at, rejoin)
  spec shorter = cleaned_text(without_char(text, at), rejoin)
  claim start.size > 0 and (rejoin or not ends_in_word(start)) and start.is_prefix_of(shorter)
  claim if text[at] == '\n' and not ends_in_word(start) { start[start.size - 1] == stop }
  claim if ends_in_word(start) {
    cleaned_text(text, rejoin) == shorter
  } else {
    cleaned_text(text, rejoin)
      == start + [if text[at] == '\n' { stop } else { gap }] + shorter[start.size..]
  }

  spare_blanks_follow_blanks(text, at)
  plain_steps.one_more_blank(text, at - blank_size_before(text, at), rejoin)
  plain_steps.one_more_blank(text, at, rejoin)
  spare_blanks_change_no_start(text, at, rejoin)
  spare_blanks_change_no_end(text, at, rejoin)
  next = at + width_at(text, at)
  nearby.ends_are_cleaned_alike(text, next, without_char(text, at), at, text.size - next, rejoin)
}

proof fn spare_blanks_follow_blanks(text: [u8], at: Int) {
  require is_spare_blank(text, at)
  claim has_blank(text, at) and blank_size_before(text, at) > 0
  claim if text[at] == '\n' { is_blank_from(text, at) and is_blank_from(text, at + 1) }

  if text[at] == '\n' { prose.ascii_roles(text, at - 1) }
}

// The blank before a spare one looks the same from the front without it.
proof fn spare_blanks_change_no_start(text: [u8], spare: Int, rejoin: Bool) {
  require is_spare_blank(text, spare)

  spec shorter = without_char(text, spare)
  claim cleaned_before(text, spare, rejoin) == cleaned_before(shorter, spare, rejoin)

  first = spare - blank_size_before(text, spare)
  spare_blanks_follow_blanks(text, spare)
  blank_before_is_kept(text, spare)
  nearby.later_runs_are_alike(text, spare + width_at(text, spare), shorter, spare, 0, 0)
  spare_blanks_change_no_break(text, spare, Int(text[first] == '\n'))
  spare_blanks_change_no_break(text, spare, 1 + Int(text[first] == '\n'))
  nearby.starts_are_cleaned_alike(text, shorter, first, first, rejoin)
  nearby.earlier_neighbors_are_alike(text, shorter, spare, first)
  plain_steps.one_more_blank(text, first, rejoin)
  plain_steps.one_more_blank(shorter, first, rejoin)
}

proof fn blank_before_is_kept(text: [u8], spare: Int) {
  require is_spare_blank(text, spare)

  spec first = spare - blank_size_before(text, spare)
  spec shorter = without_char(text, spare)
  claim have_same_start(text, shorter, first) and have_same_start(text, shorter, spare)
  claim width_at(text, first) == spare - first and has_blank(text, first)
  claim width_at(shorter, first) == spare - first and has_blank(shorter, first)
  claim not has_digit(text, first) and text[first] == shorter[first]

  spare_blanks_follow_blanks(text, spare)
  if text[first] < 0x80 { prose.ascii_roles(text, first) }
}

proof fn spare_blanks_change_no_break(text: [u8], spare: Int, line_feeds: Size) {
  require is_spare_blank(text, spare), text[spare] != '\n' or line_feeds > 0
  claim word_goes_on(text, spare, line_feeds)
    == word_goes_on(without_char(text, spare), spare, line_feeds)

  spare_blanks_follow_blanks(text, spare)
  nearby.later_runs_are_alike(
    text,
    spare + width_at(text, spare),
    without_char(text, spare),
    spare,
    0,
    line_feeds,
  )
  if text[spare] == '\n' { plain_steps.blank_lines_end_words(text, spare, line_feeds) }
}

// What follows a spare blank follows a blank without it too.
proof fn spare_blanks_change_no_end(text: [u8], spare: Int, rejoin: Bool) {
  spec next = spare + width_at(text, spare)

  require is_spare_blank(text, spare)

  spec shorter = without_char(text, spare)

  require is_in_word(text, next, rejoin) == is_in_word(shorter, spare, rejoin)

  claim end_alike(text, next, shorter, spare, rejoin)

  blank_before_is_kept(text, spare)
  plain_steps.one_more_blank(text, spare, rejoin)
  if next < text.size {
    nearby.later_chars_are_alike(text, next, shorter, spare, 0, is_in_word(text, next, rejoin))
  }
}
