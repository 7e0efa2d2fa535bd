// What cleaning gives, a byte at a time, and why a cut doesn't change that. None of this is
// compiled.
part of prose

// What one plain pass makes of a text.
pub spec fn cleaned_text(text: [u8], rejoin: Bool) -> [u8] {
  cleaned_before(text, text.size, rejoin)
}

pub spec fn cleaned_before(text: [u8], end: Int, rejoin: Bool) -> [u8] {
  if end <= 0 or end > text.size { return [] }
  earlier = cleaned_before(text, end - 1, rejoin)
  if is_inside_char(text, end - 1) { return earlier }
  if rejoin and ends_in_word(earlier) and is_in_break(text, end - 1) { return earlier }
  earlier + cleaned_at(text, end - 1, ends_in_word(earlier))
}

pub spec fn ends_in_word(cleaned: [u8]) -> Bool {
  cleaned.size > 0 and cleaned[cleaned.size - 1] > gap
}

// What becomes of the character or the stray byte at `at`.
spec fn cleaned_at(text: [u8], at: Int, follows_word: Bool) -> [u8] {
  require 0 <= at < text.size

  role = role_at(text, at) else return [text[at]]
  if role is :letter(lower) { return spelled(lower) }

  next = at + width_at(text, at)
  if role is :apostrophe and follows_word and has_letter(text, next) { return ['\''] }
  if role is :joiner(spelling) and follows_word and sequel(text, next) is not :nothing {
    // Of the joiners that repeat each other, only the last is kept.
    kept = spelling else return []
    return if sequel(text, next) == :joiner(kept) { [] } else { encoded(kept) }
  }

  if text[at] is '.' | ',' and has_digit(text, at - 1) and has_digit(text, at + 1) {
    return [text[at]]
  }

  if role is :terminal or (text[at] == '\n' and is_blank_from(text, at + 1)) {
    [stop]
  } else {
    [gap]
  }
}

// What a word goes on with, apart from soft hyphens. That's nothing unless a letter follows any
// joiners.
type Sequel = nothing | letter | joiner(WordChar)

spec fn sequel(text: [u8], at: Int) -> Sequel {
  decreases text.size - at

  if role_at(text, at) is some(:joiner(spelling)) {
    rest = sequel(text, at + width_at(text, at))
    return if rest is not :nothing and spelling is some(kept) { :joiner(kept) } else { rest }
  }

  if has_letter(text, at) { :letter } else { :nothing }
}

// The size of the character that starts at `at`, or 0 if none does.
spec fn width_at(text: [u8], at: Int) -> Int {
  claim 0 <= result <= 4 and (result == 0 or 0 <= at <= text.size - result)

  if 0 <= at < text.size and utf8_whole(text, at) { utf8_width(text[at]) } else { 0 }
}

spec fn is_inside_char(text: [u8], at: Int) -> Bool {
  width_at(text, at - 1) > 1 or width_at(text, at - 2) > 2 or width_at(text, at - 3) > 3
}

spec fn role_at(text: [u8], at: Int) -> Role? {
  if width_at(text, at) == 0 { none } else { first_role(text[at..at + width_at(text, at)]) }
}

spec fn first_role(bytes: [u8]) -> Role? {
  require bytes.size <= 4

  (c, _) = try bytes.decode_char(0)
  role_of(c)
}

spec fn has_letter(text: [u8], at: Int) -> Bool {
  at < text.size and role_at(text, at) is none | some(:letter(_))
}

spec fn has_digit(text: [u8], at: Int) -> Bool { 0 <= at < text.size and '0' <= text[at] <= '9' }

spec fn has_blank(text: [u8], at: Int) -> Bool { role_at(text, at) is some(:blank) }

spec fn has_joiner(text: [u8], at: Int) -> Bool { role_at(text, at) is some(:joiner(_)) }

spec fn has_three_joiners(text: [u8], at: Int) -> Bool {
  second = at + width_at(text, at)
  has_joiner(text, at)
    and has_joiner(text, second)
    and has_joiner(text, second + width_at(text, second))
}

// The size of the U+00AD, U+200C or U+200D that ends at `end`, or 0 if none does.
spec fn joiner_size_before(text: [u8], end: Int) -> Int {
  if text.get(end - 2) == 0xc2 and text.get(end - 1) == 0xad { return 2 }
  is_zero_width = text.get(end - 3) == 0xe2
    and text.get(end - 2) == 0x80
    and text.get(end - 1) is some(0x8c | 0x8d)
  if is_zero_width { 3 } else { 0 }
}

spec fn follows_joiner(text: [u8], at: Int) -> Bool { joiner_size_before(text, at) > 0 }

// Whether the line has nothing but blanks from here to its end.
spec fn is_blank_from(text: [u8], at: Int) -> Bool {
  decreases text.size - at

  has_blank(text, at) and (text[at] == '\n' or is_blank_from(text, at + width_at(text, at)))
}

// The size of the blank that ends at `end`, or 0 if none does.
spec fn blank_size_before(text: [u8], end: Int) -> Int {
  if width_at(text, end - 1) == 1 and has_blank(text, end - 1) { return 1 }
  if width_at(text, end - 2) == 2 and has_blank(text, end - 2) { return 2 }
  if width_at(text, end - 3) == 3 and has_blank(text, end - 3) { return 3 }
  if width_at(text, end - 4) == 4 and has_blank(text, end - 4) { 4 } else { 0 }
}

spec fn spelled(letter: Char) -> [u8] {
  if letters_of(letter) is some(letters) { letters.bytes } else { encoded(letter) }
}

spec fn encoded(c: Char) -> [u8] {
  code = Int(c)
  if code < 0x80 { return [u8(code)] }
  if code < 0x800 { return [u8(0xc0 + code / 0x40), trailing(code)] }
  if code < 0x1_0000 {
    return [u8(0xe0 + code / 0x1000), trailing(code / 0x40), trailing(code)]
  }

  [u8(0xf0 + code / 0x4_0000), trailing(code / 0x1000), trailing(code / 0x40), trailing(code)]
}

spec fn trailing(code: Size) -> u8 { u8(0x80 + code % 0x40) }

// Whether the plain pass would end a word here, if the byte before were the last of one.
spec fn ends_word(text: [u8], at: Int, rejoin: Bool) -> Bool {
  0 < at < text.size
    and text[at - 1] > gap
    and not may_follow_blank(text, at)
    and not (rejoin and is_in_break(text, at))
    and cleaned_at(text, at, true) is [prose.gap] | [prose.stop]
}

// The places that `can_cut` allows.
pub spec fn is_cut(text: [u8], at: Int, rejoin: Bool) -> Bool {
  0 < at < text.size
    and (role_at(text, at) is some(:blank | :separator | :terminal) or joins_nothing(text, at))
    and not (text[at] is '.' | ',' and has_digit(text, at - 1) and may_be_digit(text, at + 1))
    and not (has_blank(text, at) and may_follow_blank(text, at))
    and not (rejoin and (is_in_break(text, at) or is_open_hyphen(text, at)))
}

// Whether a blank ends here, or a character that began before the text may.
spec fn may_follow_blank(text: [u8], at: Int) -> Bool {
  blank_size_before(text, at) > 0 or (at < 4 and every k in 0..at { is_continuation_byte(text, k) })
}

// Whether this is an apostrophe or a joiner, and enough follows to tell that it's outside any word.
spec fn joins_nothing(text: [u8], at: Int) -> Bool {
  next = at + width_at(text, at)
  match role_at(text, at) {
    some(:apostrophe) => role_at(text, next) is not none | some(:letter(_))
    some(:joiner(_)) => ends_run_soon(text, next)
    else => false
  }
}

spec fn ends_run_soon(text: [u8], at: Int) -> Bool {
  end = if has_joiner(text, at) { at + width_at(text, at) } else { at }
  role_at(text, end) is some(:apostrophe | :blank | :separator | :terminal)
}

spec fn may_be_digit(text: [u8], at: Int) -> Bool { at >= text.size or has_digit(text, at) }

// A chunk can judge a cut without seeing the rest of its file.
pub proof fn cuts_need_no_context(before: [u8], chunk: [u8], after: [u8], at: Int, rejoin: Bool) {
  require is_cut(chunk, at, rejoin)
  claim is_cut(before + chunk + after, before.size + at, rejoin)

  inner_role_is_kept(before, chunk, after, at)
  if joins_nothing(chunk, at) {
    next = at + width_at(chunk, at)
    inner_role_is_kept(before, chunk, after, next)
    if has_joiner(chunk, at) and has_joiner(chunk, next) {
      inner_role_is_kept(before, chunk, after, next + width_at(chunk, next))
    }
  }

  if rejoin and hyphen_size(chunk, at) > 0 {
    inner_blanks_are_kept(before, chunk, after, at + hyphen_size(chunk, at), 0)
  }
}

proof fn inner_blanks_are_kept(before: [u8], chunk: [u8], after: [u8], at: Int, line_feeds: Int) {
  spec text = before + chunk + after

  require 0 <= at, blanks_end(chunk, at) + 4 <= chunk.size
  decreases chunk.size - at

  claim blanks_end(text, before.size + at) == before.size + blanks_end(chunk, at)
  claim word_goes_on(text, before.size + at, line_feeds) == word_goes_on(chunk, at, line_feeds)

  if has_blank(chunk, at) {
    next = at + width_at(chunk, at)
    inner_blanks_are_kept(before, chunk, after, next, line_feeds + Int(chunk[at] == '\n'))
  }
}

proof fn inner_role_is_kept(before: [u8], chunk: [u8], after: [u8], at: Int) {
  spec text = before + chunk + after

  require 0 <= at < chunk.size
  require width_at(chunk, at) > 0 or 0 < width_at(text, before.size + at) <= chunk.size - at

  claim width_at(text, before.size + at) == width_at(chunk, at)
  claim role_at(text, before.size + at) == role_at(chunk, at)
}

// The two sides of a cut can be cleaned apart, and the second doesn't begin inside a word.
pub proof fn cuts_keep_cleaning(text: [u8], at: Int, rejoin: Bool) {
  require is_cut(text, at, rejoin)
  claim cleaned_text(text, rejoin)
    == cleaned_text(text[..at], rejoin) + cleaned_text(text[at..], rejoin)
  claim cleaned_text(text[at..], rejoin).size > 0 and cleaned_text(text[at..], rejoin)[0] <= gap

  cuts_look_like_ends(text, at, rejoin)
  starts_are_cleaned_alike(text, text[..at], at, at, rejoin)
  cuts_look_like_starts(text, at, rejoin)
  ends_are_cleaned_alike(text, at, text[at..], 0, text.size - at, rejoin)
}

// What follows a cut can still be cut at the same places.
pub proof fn later_cuts_are_kept(text: [u8], cut: Int, at: Int, rejoin: Bool) {
  require is_cut(text, cut, rejoin), at > 0, is_cut(text, cut + at, rejoin)
  claim is_cut(text[cut..], at, rejoin)

  later_chars_are_alike(text, cut, text[cut..], 0, at, false)
  later_runs_are_alike(text, cut, text[cut..], 0, at + hyphen_size(text, cut + at), 0)
}

// From before a cut, the text might as well end there.
proof fn cuts_look_like_ends(text: [u8], cut: Int, rejoin: Bool) {
  require is_cut(text, cut, rejoin)
  claim start_alike(text, text[..cut], cut, rejoin)

  if text[cut] < 0x80 { ascii_roles(text, cut) }
}

// From a cut on, the text might as well begin there.
proof fn cuts_look_like_starts(text: [u8], cut: Int, rejoin: Bool) {
  require is_cut(text, cut, rejoin)

  spec right = text[cut..]
  claim end_alike(text, cut, right, 0, rejoin)
  claim added_at(right, 0, rejoin) == [gap] or added_at(right, 0, rejoin) == [stop]

  cuts_look_like_ends(text, cut, rejoin)
  later_roles_are_alike(text, cut, right, 0, 0)
  later_runs_are_alike(text, cut, right, 0, 1, 0)
}

// The roles that `clean_block` takes for granted, for ASCII and from À to ÿ.
fn block_role(code: u8) -> Role {
  match code {
    'A'..='Z' | 0xc0..=0xd6 | 0xd8..=0xde => :letter(Char(code + 0x20))
    '0'..='9' | 'a'..='z' | 0xdf..=0xf6 | 0xf8..=0xff => :letter(Char(code))
    '\'' => :apostrophe
    '.' | '!' | '?' => :terminal
    '\t'..='\r' | ' ' => :blank
    else => :separator
  }
}

fn has_block_roles(roles: [Role]) -> Bool {
  roles.size >= 0x100
    and every code in 0..0x100 { 0x80 <= code < 0xc0 or roles[code] == block_role(u8(code)) }
}

const block_roles_agree: Bool = has_block_roles(common_roles)

proof fn block_roles(code: u8) {
  require code < 0x80 or code >= 0xc0
  claim role_of(Char(code)) == block_role(code)

  prove block_roles_agree
}

proof fn ascii_roles(text: [u8], at: Int) {
  require 0 <= at < text.size, text[at] < 0x80
  claim role_at(text, at) == block_role(text[at])

  block_roles(text[at])
}
