// Why `append_text` can leave out some blanks. None of this is compiled.
part of prose

pub spec fn appended(text: [u8], more: [u8]) -> [u8] {
  byte = more.last() else return text
  earlier = appended(text, more[..more.size - 1])
  if is_left_out(earlier, byte) { earlier } else { earlier + [byte] }
}

pub spec fn is_left_out(text: [u8], byte: u8) -> Bool {
  if byte != '\n' { return is_spare_blank(text + [byte], text.size) }
  text.last() == byte and is_spare_blank(text + [byte], text.size - 1)
}

// Whether this is a space after a blank, or the second of three ends of lines.
pub spec fn is_spare_blank(text: [u8], at: Int) -> Bool {
  0 < at < text.size
    and if text[at] == '\n' {
      text[at - 1] == '\n' and text.get(at + 1) == '\n'
    } else {
      text[at - 1] is ' ' | '\t' | '\r' | '\n' and text[at] is ' ' | '\t' | '\r'
    }
}

// A spare blank only adds a gap outside any word, or a stop after a stop.
pub proof fn spare_blanks_add_nothing(text: [u8], at: Int) {
  require is_spare_blank(text, at)

  spec start = cleaned_before(text, at)
  spec shorter = cleaned_text(text.without(at))
  claim start.size > 0 and not ends_in_word(start) and start.is_prefix_of(shorter)
  claim if text[at] == '\n' { start[start.size - 1] == stop }
  claim cleaned_text(text)
    == start + [if text[at] == '\n' { stop } else { gap }] + shorter[start.size..]

  ascii_roles(text, at - 1)
  ascii_roles(text, at)
  one_more_char(text, at - 1)
  one_more_char(text, at)
  start_is_kept(text, at, at)
  end_is_kept(text, at, text.size - 1)
}

proof fn start_is_kept(text: [u8], spare: Int, end: Int) {
  require is_spare_blank(text, spare), 0 <= end <= spare
  claim cleaned_before(text, end) == cleaned_before(text.without(spare), end)

  if end > 0 {
    at = end - 1
    start_is_kept(text, spare, at)

    earlier_char_is_kept(text, spare, at, ends_in_word(cleaned_before(text, at)))
  }
}

proof fn earlier_role_is_kept(text: [u8], spare: Int, at: Int) {
  require is_spare_blank(text, spare), at < spare
  claim width_at(text, at) == width_at(text.without(spare), at)
  claim role_at(text, at) == role_at(text.without(spare), at)
}

proof fn earlier_char_is_kept(text: [u8], spare: Int, at: Int, follows_word: Bool) {
  require is_spare_blank(text, spare), 0 <= at < spare
  claim cleaned_at(text, at, follows_word) == cleaned_at(text.without(spare), at, follows_word)

  ascii_roles(text, spare - 1)
  if at < spare - 1 { earlier_role_is_kept(text, spare, at + width_at(text, at)) }
  earlier_blank_is_kept(text, spare, at + 1)
}

proof fn earlier_blank_is_kept(text: [u8], spare: Int, at: Int) {
  require is_spare_blank(text, spare), 0 <= at <= spare
  decreases spare - at
  claim is_blank_from(text, at) == is_blank_from(text.without(spare), at)

  if at < spare {
    earlier_blank_is_kept(text, spare, at + 1)
  } else {
    later_byte_is_kept(text, spare, at)
  }
}

proof fn later_byte_is_kept(text: [u8], spare: Int, at: Int) {
  require 0 <= spare < text.size, spare <= at

  spec shorter = text.without(spare)
  claim width_at(text, at + 1) == width_at(shorter, at)
    and role_at(text, at + 1) == role_at(shorter, at)
  claim is_blank_from(text, at + 1) == is_blank_from(shorter, at)
}

proof fn end_is_kept(text: [u8], spare: Int, end: Int) {
  require is_spare_blank(text, spare), spare <= end < text.size

  spec shorter = text.without(spare)
  spec start = cleaned_before(shorter, spare)

  require not ends_in_word(start), not ends_in_word(cleaned_before(text, spare + 1))

  claim start.is_prefix_of(cleaned_before(shorter, end))
  claim cleaned_before(text, end + 1)
    == cleaned_before(text, spare + 1) + cleaned_before(shorter, end)[start.size..]

  if end > spare {
    end_is_kept(text, spare, end - 1)
    prove ends_in_word(cleaned_before(text, end)) == ends_in_word(cleaned_before(shorter, end - 1))
    later_char_is_kept(text, spare, end - 1, ends_in_word(cleaned_before(text, end)))
  }
}

proof fn later_char_is_kept(text: [u8], spare: Int, at: Int, follows_word: Bool) {
  require is_spare_blank(text, spare), spare <= at < text.size - 1
  claim is_inside_char(text, at + 1) == is_inside_char(text.without(spare), at)
  claim cleaned_at(text, at + 1, follows_word) == cleaned_at(text.without(spare), at, follows_word)

  later_byte_is_kept(text, spare, at + width_at(text, at + 1))
}
