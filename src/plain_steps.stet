// What the plain pass does at each kind of character. None of this is compiled.
import ./plain_pass {
  cleaned_at, cleaned_before, ends_in_word, follows_joiner, has_blank, has_digit, has_joiner,
  hyphen_size, is_blank_from, is_in_break, is_inside_char, joiner_size_before, role_at, sequel,
  width_at, word_goes_on,
}
import ./prose { gap, stop }
import ./roles { Role, WordChar, common_roles }

pub spec fn is_in_word(text: [u8], at: Int, rejoin: Bool) -> Bool {
  ends_in_word(cleaned_before(text, at, rejoin))
}

pub spec fn is_left_out(text: [u8], at: Int, rejoin: Bool) -> Bool {
  rejoin and is_in_word(text, at, rejoin) and is_in_break(text, at)
}

pub spec fn added_at(text: [u8], at: Int, rejoin: Bool) -> [u8] {
  require 0 <= at < text.size

  if is_left_out(text, at, rejoin) {
    []
  } else {
    cleaned_at(text, at, is_in_word(text, at, rejoin))
  }
}

pub proof fn one_more_char(text: [u8], at: Int, rejoin: Bool) {
  require 0 <= at < text.size, not is_inside_char(text, at)

  spec next = at + max(width_at(text, at), 1)
  spec earlier = cleaned_before(text, at, rejoin)
  claim cleaned_before(text, next, rejoin)
    == if is_left_out(text, at, rejoin) {
      earlier
    } else {
      earlier + cleaned_at(text, at, ends_in_word(earlier))
    }

  claim not is_inside_char(text, next)
}

pub proof fn one_more_blank(text: [u8], at: Int, rejoin: Bool) {
  require has_blank(text, at)

  spec end = at + width_at(text, at)
  claim cleaned_before(text, end, rejoin)
    == cleaned_before(text, at, rejoin)
      + if is_left_out(text, at, rejoin) {
        []
      } else {
        [if text[at] == '\n' and is_blank_from(text, at + 1) { stop } else { gap }]
      }

  claim not has_digit(text, end - 1)

  if text[at] < 0x80 { prose.ascii_roles(text, at) }
  one_more_char(text, at, rejoin)
}

pub proof fn blank_lines_end_words(text: [u8], at: Int, line_feeds: Int) {
  require line_feeds > 1 or (line_feeds == 1 and is_blank_from(text, at))
  decreases text.size - at
  claim not word_goes_on(text, at, line_feeds)

  if has_blank(text, at) {
    blank_lines_end_words(text, at + width_at(text, at), line_feeds + Int(text[at] == '\n'))
  }
}

const hyphen_roles_agree: Bool =
  common_roles[0xad] is :joiner(none) and common_roles[0x2010] is :separator

pub proof fn hyphen_roles(text: [u8], at: Int) {
  require hyphen_size(text, at) > 0
  claim role_at(text, at) is some(:joiner(none) | :separator)

  prove hyphen_roles_agree
}

const joiner_roles_agree: Bool = common_roles[0xad] == :joiner(none)
  and common_roles[0x200c] == :joiner('\u{200c}')
  and common_roles[0x200d] == :joiner('\u{200d}')

spec fn joiner_ending_in(byte: u8) -> WordChar? {
  if byte == 0xad { none } else if byte == 0x8c { '\u{200c}' } else { '\u{200d}' }
}

pub proof fn joiner_roles(text: [u8], end: Int) {
  require follows_joiner(text, end)

  spec at = end - joiner_size_before(text, end)
  claim width_at(text, at) == end - at and not is_inside_char(text, at)
  claim role_at(text, at) == Role.joiner(joiner_ending_in(text[end - 1]))

  prove joiner_roles_agree
}

// What the plain pass makes of the joiner that ends at `end`, if another follows it.
pub proof fn one_more_joiner(text: [u8], end: Int, rejoin: Bool) {
  require follows_joiner(text, end), has_joiner(text, end)

  spec at = end - joiner_size_before(text, end)
  spec earlier = cleaned_before(text, at, rejoin)
  spec spelling = joiner_ending_in(text[end - 1])
  claim has_joiner(text, at)
  claim sequel(text, at)
    == if sequel(text, end) is not :nothing and spelling is some(kept) {
      :joiner(kept)
    } else {
      sequel(text, end)
    }

  claim cleaned_before(text, end, rejoin)
    == earlier
      + if not ends_in_word(earlier) or sequel(text, end) is :nothing {
        [gap]
      } else if sequel(text, at) == sequel(text, end) {
        []
      } else {
        text[at..end]
      }

  joiner_roles(text, end)
  one_more_char(text, at, rejoin)
  prove not is_in_break(text, at)
}

// A joiner only stays in its word if a letter ends its run.
pub proof fn joiners_in_words_lead_on(text: [u8], at: Int, rejoin: Bool) {
  claim if ends_in_word(cleaned_before(text, at, rejoin))
      and has_joiner(text, at)
      and follows_joiner(text, at) {
    sequel(text, at) is not :nothing
  }

  if has_joiner(text, at) and follows_joiner(text, at) { one_more_joiner(text, at, rejoin) }
}
