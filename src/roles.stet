// What each character does in a text, and which kind of character is next to a place in one.
import unicode
import ./plain_pass { blank_size_before, has_letter, joiner_size_before }
import ./prose { gap }

// In bytes.
pub const longest_char = 4

// The first and last code point of each range of characters that Unicode says end a sentence.
const terminals: List<Int> =
  unicode.property_ranges("Sentence_Terminal") else panic("Unicode defines this property")

pub type WordChar = Char where Int(it) > gap

// What a character does, before its neighbors are taken into account.
pub type Role =
  | letter(lower: WordChar)  // It's part of a word, as digits and accents are too.
  | apostrophe               // It's part of a word only if it stands between two letters.
  // It's invisible, and is in a word if its run is between two letters.
  | joiner(spelling: WordChar?)
  | blank  // It's a line feed, or may be on a line that counts as blank.
  | separator
  | terminal

// Looking a role up is much faster than working it out. This covers Latin, Greek, Cyrillic, Hebrew,
// Arabic, the scripts of India and common punctuation.
pub const common_roles: List<Role> =
  List.filled_by(0x2100, code => find_role(Char.of(u32(code)) else panic("not a surrogate")))

fn find_role(c: Char) -> Role {
  match c {
    '\'' | '’' => return :apostrophe
    '\u{200c}' | '\u{200d}' => return :joiner(c)  // These are part of Persian and Indic spelling.
    '\u{ad}' => return :joiner(none)  // A soft hyphen only marks where a line may break.
    // A paragraph separator is white space too, but it ends a sentence even on a line with words.
    '…' | '\u{2029}' => return :terminal
    // Unicode's property leaves out the Greek question mark, the sof pasuq and the Tibetan shads.
    '\u{37e}' | '\u{5c3}' | '\u{f0d}'..='\u{f12}' => return :terminal
    '\t'..='\r' | ' ' | '\u{85}' | '\u{a0}' | '\u{1680}' | '\u{2000}'..='\u{200a}' | '\u{2028}'
      | '\u{202f}' | '\u{205f}' | '\u{3000}' => return :blank
    else => {}
  }

  if unicode.is_default_ignorable(c) { return :separator }

  match unicode.category(c) {
    :uppercase_letter | :lowercase_letter | :titlecase_letter | :modifier_letter | :other_letter
      | :nonspacing_mark | :spacing_mark | :enclosing_mark | :decimal_number | :letter_number
      | :other_number => :letter(unicode.lower_char(c))
    else => {
      is_terminal = terminals.chunks(2).any(range => range[0] <= Int(c) <= range[1])
      if is_terminal { :terminal } else { :separator }
    }
  }
}

// The letters that a ligature counts as.
pub table letters_of(ligature: Char) -> Str? {
  '\u{fb00}'               => "ff"
  '\u{fb01}'               => "fi"
  '\u{fb02}'               => "fl"
  '\u{fb03}'               => "ffi"
  '\u{fb04}'               => "ffl"
  '\u{fb05}' or '\u{fb06}' => "st"
  else                     => none
}

pub inline fn role_of(c: Char) -> Role {
  if Int(c) < common_roles.size { common_roles[Int(c)] } else { find_role(c) }
}

pub fn is_letter_at(text: [u8], at: Size) -> Bool {
  claim result == has_letter(text, at)

  (c, _) = text.decode_char(at) else return at < text.size
  role_of(c) is :letter(_)
}

// Returns the size of the blank that ends the text, or 0 if none does.
pub inline fn last_blank_size(text: [u8]) -> Size {
  claim result == blank_size_before(text, text.size)

  for size in 1..=longest_char {
    if text.decode_char(text.size - size) is some((c, width)) {
      return if width == size and role_of(c) is :blank { size } else { 0 }
    }
  }

  0
}

// Returns the size of the joiner that ends the text, or 0 if none does.
pub inline fn last_joiner_size(text: [u8]) -> Size {
  claim result == joiner_size_before(text, text.size)

  match text {
    [.., 0xc2, 0xad] => 2               // U+00AD
    [.., 0xe2, 0x80, 0x8c | 0x8d] => 3  // U+200C and U+200D
    else => 0
  }
}

// Whether this is a period or a comma between two digits, as in 3.14 or 1,000.
pub fn is_inside_number(text: [u8], at: Size) -> Bool {
  may_continue_number(text, at) and text.get(at + 1) is some(next) and next.is_digit()
}

pub fn may_continue_number(text: [u8], at: Size) -> Bool {
  text[at] is '.' | ',' and at > 0 and text[at - 1].is_digit()
}
