// The *plain pass* reads a text from start to end, one character at a time. It defines the words
// and sentences that the fast code has to find, so every proof about them rests on it. None of this
// is compiled.
import ./prose { gap, stop }
import ./roles { Role, WordChar, letters_of, role_of }

// What one plain pass makes of a text.
pub spec fn cleaned_text(text: [u8], rejoin: Bool) -> [u8] {
  cleaned_before(text, text.size, rejoin)
}

pub spec fn cleaned_before(text: [u8], end: Int, rejoin: Bool) -> [u8] {
  if end <= 0 or end > text.size { return [] }
  earlier = cleaned_before(text, end - 1, rejoin)
  if is_inside_char(text, end - 1) { return earlier }
  if rejoin and ends_in_word(earlier) and is_in_break(text, end - 1) { return earlier }
  earlier + cleaned_at(text, end - 1, ends_in_word(earlier))
}

pub spec fn ends_in_word(cleaned: [u8]) -> Bool {
  cleaned.size > 0 and cleaned[cleaned.size - 1] > gap
}

// What becomes of the character or the stray byte at `at`.
pub spec fn cleaned_at(text: [u8], at: Int, follows_word: Bool) -> [u8] {
  require 0 <= at < text.size

  role = role_at(text, at) else return [text[at]]
  if role is :letter(lower) { return spelled(lower) }

  next = at + width_at(text, at)
  if role is :apostrophe and follows_word and has_letter(text, next) { return ['\''] }
  if role is :joiner(spelling) and follows_word and sequel(text, next) is not :nothing {
    // Of the joiners that repeat each other, only the last is kept.
    kept = spelling else return []
    return if sequel(text, next) == :joiner(kept) { [] } else { encoded(kept) }
  }

  if text[at] is '.' | ',' and has_digit(text, at - 1) and has_digit(text, at + 1) {
    return [text[at]]
  }

  if role is :terminal or (text[at] == '\n' and is_blank_from(text, at + 1)) {
    [stop]
  } else {
    [gap]
  }
}

// What a word goes on with, apart from soft hyphens. That's nothing unless a letter follows any
// joiners.
pub type Sequel = nothing | letter | joiner(WordChar)

pub spec fn sequel(text: [u8], at: Int) -> Sequel {
  decreases text.size - at

  if role_at(text, at) is some(:joiner(spelling)) {
    rest = sequel(text, at + width_at(text, at))
    return if rest is not :nothing and spelling is some(kept) { :joiner(kept) } else { rest }
  }

  if has_letter(text, at) { :letter } else { :nothing }
}

// Whether the line has nothing but blanks from here to its end.
pub spec fn is_blank_from(text: [u8], at: Int) -> Bool {
  decreases text.size - at

  has_blank(text, at) and (text[at] == '\n' or is_blank_from(text, at + width_at(text, at)))
}

// Whether the plain pass leaves this character out when it rejoins words, if it's in a word. It's
// only still in one after a hyphen or a blank if it left that out too.
pub spec fn is_in_break(text: [u8], at: Int) -> Bool {
  starts_break(text, at) or (has_blank(text, at) and follows_hyphen_or_blank(text, at))
}

pub spec fn starts_break(text: [u8], at: Int) -> Bool {
  hyphen_size(text, at) > 0
    and not has_digit(text, at - 1)
    and word_goes_on(text, at + hyphen_size(text, at), 0)
}

// Whether blanks lead from here to a letter on the line after the hyphen's, which isn't a digit.
// `line_feeds` of them have been passed already.
pub spec fn word_goes_on(text: [u8], at: Int, line_feeds: Int) -> Bool {
  decreases text.size - at

  if has_blank(text, at) {
    word_goes_on(text, at + width_at(text, at), line_feeds + Int(text[at] == '\n'))
  } else {
    line_feeds == 1 and has_letter(text, at) and not has_digit(text, at)
  }
}

pub spec fn blanks_end(text: [u8], at: Int) -> Int {
  decreases text.size - at
  claim at <= result <= max(at, text.size) and not has_blank(text, result)

  if has_blank(text, at) { blanks_end(text, at + width_at(text, at)) } else { at }
}

// The size of the U+002D, U+00AD or U+2010 that starts at `at`, or 0 if none does.
pub spec fn hyphen_size(text: [u8], at: Int) -> Int {
  claim result == 0 or result == width_at(text, at)

  if text.get(at) == '-' { return 1 }
  if text.get(at) == 0xc2 and text.get(at + 1) == 0xad { return 2 }
  if text.get(at) == 0xe2 and text.get(at + 1) == 0x80 and text.get(at + 2) == 0x90 { 3 } else { 0 }
}

pub spec fn follows_hyphen(text: [u8], at: Int) -> Bool {
  hyphen_size(text, at - 1) == 1 or hyphen_size(text, at - 2) == 2 or hyphen_size(text, at - 3) == 3
}

pub spec fn follows_hyphen_or_blank(text: [u8], at: Int) -> Bool {
  follows_hyphen(text, at) or blank_size_before(text, at) > 0
}

// The size of the character that starts at `at`, or 0 if none does.
pub spec fn width_at(text: [u8], at: Int) -> Int {
  claim 0 <= result <= 4 and (result == 0 or 0 <= at <= text.size - result)

  if 0 <= at < text.size and utf8_whole(text, at) { utf8_width(text[at]) } else { 0 }
}

pub spec fn is_inside_char(text: [u8], at: Int) -> Bool {
  width_at(text, at - 1) > 1 or width_at(text, at - 2) > 2 or width_at(text, at - 3) > 3
}

pub spec fn role_at(text: [u8], at: Int) -> Role? {
  if width_at(text, at) == 0 { none } else { first_role(text[at..at + width_at(text, at)]) }
}

spec fn first_role(bytes: [u8]) -> Role? {
  require bytes.size <= 4

  (c, _) = try bytes.decode_char(0)
  role_of(c)
}

pub spec fn has_letter(text: [u8], at: Int) -> Bool {
  at < text.size and role_at(text, at) is none | some(:letter(_))
}

pub spec fn has_digit(text: [u8], at: Int) -> Bool {
  0 <= at < text.size and '0' <= text[at] <= '9'
}

pub spec fn has_blank(text: [u8], at: Int) -> Bool { role_at(text, at) is some(:blank) }

pub spec fn has_joiner(text: [u8], at: Int) -> Bool { role_at(text, at) is some(:joiner(_)) }

// The size of the blank that ends at `end`, or 0 if none does.
pub spec fn blank_size_before(text: [u8], end: Int) -> Int {
  if width_at(text, end - 1) == 1 and has_blank(text, end - 1) { return 1 }
  if width_at(text, end - 2) == 2 and has_blank(text, end - 2) { return 2 }
  if width_at(text, end - 3) == 3 and has_blank(text, end - 3) { return 3 }
  if width_at(text, end - 4) == 4 and has_blank(text, end - 4) { 4 } else { 0 }
}

// The size of the U+00AD, U+200C or U+200D that ends at `end`, or 0 if none does.
pub spec fn joiner_size_before(text: [u8], end: Int) -> Int {
  if text.get(end - 2) == 0xc2 and text.get(end - 1) == 0xad { return 2 }
  is_zero_width = text.get(end - 3) == 0xe2
    and text.get(end - 2) == 0x80
    and text.get(end - 1) is some(0x8c | 0x8d)
  if is_zero_width { 3 } else { 0 }
}

pub spec fn follows_joiner(text: [u8], at: Int) -> Bool { joiner_size_before(text, at) > 0 }

pub spec fn spelled(letter: Char) -> [u8] {
  if letters_of(letter) is some(letters) { letters.bytes } else { encoded(letter) }
}

pub spec fn encoded(c: Char) -> [u8] {
  code = Int(c)
  if code < 0x80 { return [u8(code)] }
  if code < 0x800 { return [u8(0xc0 + code / 0x40), trailing(code)] }
  if code < 0x1_0000 {
    return [u8(0xe0 + code / 0x1000), trailing(code / 0x40), trailing(code)]
  }

  [u8(0xf0 + code / 0x4_0000), trailing(code / 0x1000), trailing(code / 0x40), trailing(code)]
}

spec fn trailing(code: Size) -> u8 { u8(0x80 + code % 0x40) }
