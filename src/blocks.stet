// Why the vector code cleans a text as one plain pass does. None of this is compiled.
part of prose

// What `clean_block` appends. `around` has a block, with one byte before it and two after.
spec fn cleaned_block(around: [u8]) -> [u8] {
  require around.size == 65
  claim result.size == block_size
  claim every k in 0..block_size { result[k] == cleaned_byte(around, k + 1) }

  range_list(0, block_size).map(k => cleaned_byte(around, k + 1))
}

spec fn cleaned_byte(around: [u8], k: Int) -> u8 {
  if k <= 0 or k >= around.size - 1 { return gap }
  if not is_kept(around, k) {
    return if is_stop(around, k) { stop } else { gap }
  }

  if around[k] is 0x9f | 0xc3 { around[k] } else { around[k] | 0x20 }
}

spec fn is_alphanumeric(byte: u8) -> Bool { byte is '0'..='9' | 'A'..='Z' | 'a'..='z' }

spec fn is_kept(around: [u8], k: Int) -> Bool {
  require 0 < k < around.size - 1

  is_alphanumeric(around[k])
    or around[k] >= 0x80
    or (around[k] == '\'' and is_alphanumeric(around[k - 1]) and is_alphanumeric(around[k + 1]))
    or (around[k] is '.' | ',' and has_digit(around, k - 1) and has_digit(around, k + 1))
}

spec fn is_stop(around: [u8], k: Int) -> Bool {
  require 0 <= k < around.size - 1

  around[k] is '.' | '!' | '?' or (around[k] == '\n' and around[k + 1] == '\n')
}

// Whether a letter from À to ÿ starts here, and is all in the block.
spec fn is_accented(around: [u8], k: Int) -> Bool {
  require around.size == 65

  0 < k < block_size and around[k] == 0xc3 and ends_accented(around[k + 1])
}

spec fn ends_accented(byte: u8) -> Bool { 0x80 <= byte < 0xc0 and byte != 0x97 and byte != 0xb7 }

spec fn is_unsettled(around: [u8], k: Int, rejoin: Bool) -> Bool {
  require around.size == 65, 0 < k < 64

  (around[k] >= 0x80 and not is_accented(around, k) and not is_accented(around, k - 1))
    or (around[k] == '\'' and (around[k - 1] >= 0x80 or around[k + 1] >= 0x80))
    or (around[k] == '\n' and not (' ' < around[k + 1] < 0x80) and around[k + 1] != '\n')
    or (rejoin and may_break(around, k))
}

spec fn may_break(around: [u8], k: Int) -> Bool {
  require 0 <= k < around.size - 1

  around[k] == '-' and not (' ' < around[k + 1] < 0x80)
}

// The roles that `clean_block` takes for granted, for ASCII and from À to ÿ.
fn block_role(code: u8) -> Role {
  match code {
    'A'..='Z' | 0xc0..=0xd6 | 0xd8..=0xde => :letter(Char(code + 0x20))
    '0'..='9' | 'a'..='z' | 0xdf..=0xf6 | 0xf8..=0xff => :letter(Char(code))
    '\'' => :apostrophe
    '.' | '!' | '?' => :terminal
    '\t'..='\r' | ' ' => :blank
    else => :separator
  }
}

fn has_block_roles(roles: [Role]) -> Bool {
  roles.size >= 0x100
    and every code in 0..0x100 { 0x80 <= code < 0xc0 or roles[code] == block_role(u8(code)) }
}

const block_roles_agree: Bool = has_block_roles(common_roles)

proof fn block_roles(code: u8) {
  require code < 0x80 or code >= 0xc0
  claim role_of(Char(code)) == block_role(code)

  prove block_roles_agree
}

pub proof fn ascii_roles(text: [u8], at: Int) {
  require 0 <= at < text.size, text[at] < 0x80
  claim role_at(text, at) == block_role(text[at])

  block_roles(text[at])
}

// A block is right up to its first unsettled byte.
proof fn settled_bytes_are_right(text: [u8], at: Int, size: Int, rejoin: Bool) {
  require 0 < at <= text.size - 64, 0 <= size <= block_size, not is_inside_char(text, at)

  spec around = text[at - 1..at + 64]

  require every k in 0..size { not is_unsettled(around, k + 1, rejoin) }
  require not is_accented(around, size), not is_inside_break(text, at, rejoin)
  decreases size

  claim cleaned_before(text, at + size, rejoin)
    == cleaned_before(text, at, rejoin) + cleaned_block(around)[..size]
  claim not is_inside_char(text, at + size) and not is_inside_break(text, at + size, rejoin)

  if size > 0 and around[size] < 0x80 {
    settled_bytes_are_right(text, at, size - 1, rejoin)
    ascii_is_outside_breaks(text, at, size - 1, rejoin)
    ascii_is_right(text, at, size - 1, ends_in_word(cleaned_before(text, at + size - 1, rejoin)))
    kept_chars_begin_no_break(text, at + size - 1, rejoin)
  } else if size > 0 {
    settled_bytes_are_right(text, at, size - 2, rejoin)
    accented_is_right(
      text,
      at + size - 2,
      ends_in_word(cleaned_before(text, at + size - 2, rejoin)),
    )
  }
}

// A settled byte is kept, and if it's an apostrophe, the byte before says whether it's in a word.
proof fn ascii_is_outside_breaks(text: [u8], at: Int, k: Int, rejoin: Bool) {
  require 0 < at <= text.size - 64, 0 <= k < block_size, text[at + k] < 0x80

  spec here = at + k

  require not is_unsettled(text[at - 1..at + 64], k + 1, rejoin)
  require not is_inside_break(text, here, rejoin)

  claim not is_left_out(text, here, rejoin)
  claim if text[here] == '\'' {
    ends_in_word(cleaned_before(text, here, rejoin)) == is_alphanumeric(text[here - 1])
  }

  ascii_roles(text, here)
  if rejoin and text[here] == '-' { ascii_roles(text, here + 1) }
}

proof fn ascii_is_right(text: [u8], at: Int, k: Int, follows_word: Bool) {
  require 0 < at <= text.size - 64, 0 <= k < block_size, text[at + k] < 0x80

  spec around = text[at - 1..at + 64]

  require not is_unsettled(around, k + 1, false)
  require text[at + k] != '\'' or follows_word == is_alphanumeric(text[at + k - 1])

  claim cleaned_at(text, at + k, follows_word) == [cleaned_byte(around, k + 1)]

  here = at + k
  ascii_roles(text, here)
  if text[here] == '\n' {
    ascii_roles(text, here + 1)
    prove is_blank_from(text, here + 1) == (text[here + 1] == '\n')
  }

  if text[here] == '\'' {
    ascii_roles(text, here + 1)
    prove has_letter(text, here + 1) == is_alphanumeric(text[here + 1])
  }
}

proof fn accented_is_right(text: [u8], at: Int, follows_word: Bool) {
  require 0 <= at < text.size - 1, text[at] == 0xc3, ends_accented(text[at + 1])
  claim cleaned_at(text, at, follows_word)
    == [0xc3, if text[at + 1] == 0x9f { 0x9f } else { text[at + 1] | 0x20 }]
  claim not is_in_break(text, at)

  block_roles(text[at + 1] + 0x40)
  prove role_at(text, at) == block_role(text[at + 1] + 0x40)
}
