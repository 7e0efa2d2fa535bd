// Texts for tests to draw, and a way to read what `prose` makes of them.
import ./boxes { KeyBox, PackedKey, Width }
import ./prose { gap, stop }

// There are few pieces, so that phrases repeat. They have every kind of character that `prose`
// tells apart, and words on both sides of the 16 bytes that fit in a short word.
pub table Piece | bytes: [u8] {
  a             | "a ".bytes
  b             | "B ".bytes
  run           | "a b a b a b a b a b a b a b a b a ".bytes
  letter        | "a".bytes
  sixteen       | "abcdefghijklmnop".bytes
  digit         | "1".bytes
  space         | " ".bytes
  tab           | "\t".bytes
  line          | "\n".bytes
  windows_line  | "\r\n".bytes
  page_break    | "\n\u{c}".bytes
  no_break      | "\u{a0}".bytes
  wide_line     | "\u{3000}\n".bytes
  paragraph     | "\u{2029}".bytes
  period        | ".".bytes
  comma         | ",".bytes
  question      | "?".bytes
  apostrophe    | "'".bytes
  curly         | "’".bytes
  soft_hyphen   | "\u{ad}".bytes
  non_joiner    | "\u{200c}".bytes
  joiners       | "\u{200d}\u{ad}\u{200d}\u{200c}".bytes
  hyphen        | "-".bytes
  true_hyphen   | "\u{2010}".bytes
  broken        | "a-\n".bytes
  dash          | "—".bytes
  full_stop     | "。".bytes
  accented      | "É".bytes
  grows         | "Ⱥ".bytes
  shrinks       | "\u{212a}".bytes
  ligature      | "\u{fb03}".bytes
  four_bytes    | "𐐀".bytes
  emoji         | "😀".bytes
  nul           | [0]
  lead_byte     | [0xe2]
  trailing_byte | [0x80]
}

pub table Joiner | text: Str {
  soft_hyphen    | "\u{ad}"
  non_joiner     | "\u{200c}"
  joiner         | "\u{200d}"
}

pub fn run_of(joiners: [Joiner]) -> Text { joiners.map(joiner => joiner.text).join("") }

pub fn text_of(pieces: [Piece]) -> List<u8> { pieces.flat_map(piece => copy piece.bytes) }

pub fn phrases_in(cleaned: [u8], length: Int) -> List<List<u8>> {
  var found = List<List<u8>>()
  for sentence in cleaned.split(stop) {
    words = sentence.split(gap).filter(word => word.size > 0)
    for end in length..=words.size { found.push(words[end - length..end].join(" ")) }
  }

  found
}

pub fn box_with(keys: [PackedKey], width: Width) -> KeyBox {
  var bytes = List<u8>()
  for key in keys { bytes.extend(key.le_bytes()[..width]) }
  boxes.box_of(bytes, [], width)
}

pub fn for_each_key(box: [u8], width: Width, visit: fn(PackedKey)) {
  for at in 0..box.size - 7 by width { visit(boxes.key_at(box, at, width)) }
}
