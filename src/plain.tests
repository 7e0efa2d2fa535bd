// The plain version, which the tests compare the program with. It's written from README.md's
// rules, and calls none of the program's code.
import unicode

// A character, or else a byte that isn't part of one.
type Symbol = char(Char) | stray(u8)

fn symbols_of(text: [u8]) -> List<Symbol> {
  var symbols = List<Symbol>(), at = 0
  while at < text.size {
    if text.decode_char(at) is some((c, size)) {
      symbols.push(:char(c))
      at += size
    } else {
      symbols.push(:stray(text[at]))
      at += 1
    }
  }

  symbols
}

// Unicode's own tables say which letters each ligature stands for.
fn spelled_out(symbols: [Symbol]) -> List<Symbol> {
  symbols.flat_map(symbol => match symbol {
    :char(c) if 0xfb00 <= Int(c) <= 0xfb06 => symbols_of(unicode.fold_full("{c}"))
    else => [symbol]
  })
}

fn is_letter(symbol: Symbol?) -> Bool {
  match symbol {
    none => false
    some(:stray(_)) => true
    some(:char(c)) =>
      unicode.category(c).label[0] is 'L' | 'M' | 'N' and not unicode.is_default_ignorable(c)
  }
}

fn is_digit(symbol: Symbol?) -> Bool { symbol is some(:char('0'..='9')) }

fn is_invisible(symbol: Symbol?) -> Bool {
  symbol is some(:char('\u{ad}' | '\u{200c}' | '\u{200d}'))
}

// Returns how the invisible joiner at `at` is spelled, or none if its run is outside any word.
fn spelling_in_run(symbols: [Symbol], at: Int, joiner: Char) -> List<u8>? {
  if not is_letter(symbols[..at].last_where(symbol => not is_invisible(symbol))) { return none }
  if not is_letter(symbols[at..].first_where(symbol => not is_invisible(symbol))) { return none }

  is_repeat = symbols[..at].last_where(symbol => symbol != :char('\u{ad}')) == symbols[at]
  if joiner == '\u{ad}' or is_repeat { [] } else { copy "{joiner}".bytes }
}

// Returns how a symbol is spelled in its word, or none if it's outside any word.
fn spelling(symbols: [Symbol], at: Int) -> List<u8>? {
  (before, after) = (symbols.get(at - 1), symbols.get(at + 1))
  is_inside = is_letter(before) and is_letter(after)
  match symbols[at] {
    :stray(byte) => [byte]
    :char(c) if is_letter(symbols[at]) => copy "{unicode.lower_char(c)}".bytes
    :char('\'' | '’') if is_inside => ['\'']
    :char(c) if is_invisible(symbols[at]) => spelling_in_run(symbols, at, c)
    :char(c) if c is '.' | ',' and is_digit(before) and is_digit(after) => copy "{c}".bytes
    :char(_) => none
  }
}

// Whether a blank line may have this symbol on it.
fn is_space(symbol: Symbol) -> Bool {
  :char(c) = symbol else return false
  Int(c) is 0x09 | 0x0b..=0x0d | 0x20 | 0x85 | 0xa0 | 0x1680 | 0x2000..=0x200a | 0x2028 | 0x2029
    | 0x202f | 0x205f | 0x3000
}

// README.md's list is written out, so that a change to Unicode's tables is noticed.
fn is_closing_sign(c: Char) -> Bool {
  Int(c) is 0x21 | 0x2e | 0x3f | 0x37e | 0x589 | 0x5c3 | 0x61d..=0x61f | 0x6d4 | 0x700..=0x702
    | 0x7f9 | 0x837 | 0x839 | 0x83d..=0x83e | 0x964..=0x965 | 0xf0d..=0xf12 | 0x104a..=0x104b
    | 0x1362 | 0x1367..=0x1368 | 0x166e | 0x1735..=0x1736 | 0x17d4..=0x17d5 | 0x1803 | 0x1809
    | 0x1944..=0x1945 | 0x1aa8..=0x1aab | 0x1b4e..=0x1b4f | 0x1b5a..=0x1b5b | 0x1b5e..=0x1b5f
    | 0x1b7d..=0x1b7f | 0x1c3b..=0x1c3c | 0x1c7e..=0x1c7f | 0x2024 | 0x2026 | 0x2029
    | 0x203c..=0x203d | 0x2047..=0x2049 | 0x2cf9..=0x2cfb | 0x2e2e | 0x2e3c | 0x2e53..=0x2e54
    | 0x3002 | 0xa4ff | 0xa60e..=0xa60f | 0xa6f3 | 0xa6f7 | 0xa876..=0xa877 | 0xa8ce..=0xa8cf
    | 0xa92f | 0xa9c8..=0xa9c9 | 0xaa5d..=0xaa5f | 0xaaf0..=0xaaf1 | 0xabeb | 0xfe12
    | 0xfe15..=0xfe16 | 0xfe52 | 0xfe56..=0xfe57 | 0xff01 | 0xff0e | 0xff1f | 0xff61
    | 0x10a56..=0x10a57 | 0x10f55..=0x10f59 | 0x10f86..=0x10f89 | 0x11047..=0x11048
    | 0x110be..=0x110c1 | 0x11141..=0x11143 | 0x111c5..=0x111c6 | 0x111cd | 0x111de..=0x111df
    | 0x11238..=0x11239 | 0x1123b..=0x1123c | 0x112a9 | 0x113d4..=0x113d5 | 0x1144b..=0x1144c
    | 0x115c2..=0x115c3 | 0x115c9..=0x115d7 | 0x11641..=0x11642 | 0x1173c..=0x1173e | 0x11944
    | 0x11946 | 0x11a42..=0x11a43 | 0x11a9b..=0x11a9c | 0x11c41..=0x11c42 | 0x11ef7..=0x11ef8
    | 0x11f43..=0x11f44 | 0x16a6e..=0x16a6f | 0x16af5 | 0x16b37..=0x16b38 | 0x16b44
    | 0x16d6e..=0x16d6f | 0x16e98 | 0x1bc9f | 0x1da88
}

fn ends_sentence(symbols: [Symbol], at: Int) -> Bool {
  match symbols[at] {
    :char('\n') => symbols[..at].last_where(symbol => not is_space(symbol)) is some(:char('\n'))
    :char(c) => is_closing_sign(c)
    :stray(_) => false
  }
}

// If this is the hyphen of a broken word, returns where the word goes on.
fn rest_of_word(symbols: [Symbol], at: Int) -> Int? {
  if symbols[at] is not :char('-' | '\u{2010}' | '\u{ad}') { return none }
  line_end = at + 1 + try symbols[at + 1..].find_where(symbol => not is_space(symbol))
  if symbols[line_end] is not :char('\n') { return none }

  next = line_end
    + try symbols[line_end..].find_where(symbol => not is_space(symbol) and symbol != :char('\n'))
  meeting = [symbols.get(at - 1), symbols.get(next)]
  if meeting.any(symbol => not is_letter(symbol) or is_digit(symbol)) { return none }

  for skipped in at..next {
    if ends_sentence(symbols, skipped) { return none }
  }

  next
}

fn unbroken(symbols: [Symbol]) -> List<Symbol> {
  var kept = List<Symbol>(), at = 0
  while at < symbols.size {
    at = rest_of_word(symbols, at) else at
    kept.push(symbols[at])
    at += 1
  }

  kept
}

// Returns the words of each sentence that has any.
pub fn sentences(text: [u8], rejoin: Bool = false) -> List<List<List<u8>>> {
  written = spelled_out(symbols_of(text))
  symbols = if rejoin { unbroken(written) } else { written }
  var found = List<List<List<u8>>>(), sentence = List<List<u8>>(), word = List<u8>()
  for at in 0..=symbols.size {
    if at < symbols.size and spelling(symbols, at) is some(bytes) {
      word.extend(bytes)
      continue
    }

    if not word.is_empty() { sentence.push(word.take()) }
    is_end = at == symbols.size or ends_sentence(symbols, at)
    if is_end and not sentence.is_empty() { found.push(sentence.take()) }
  }

  found
}

// Returns each run of `length` words that's inside a sentence, with spaces between its words.
pub fn phrases(text: [u8], length: Int, rejoin: Bool = false) -> List<List<u8>> {
  var found = List<List<u8>>()
  for words in sentences(text, rejoin) {
    for end in length..=words.size { found.push(words[end - length..end].join(" ")) }
  }

  found
}

// Counts every phrase in one pass, and returns the listed ones in order, with their counts.
fn listed(
  files: [List<u8>],
  minimum: Int,
  max_words: Int,
  rejoin: Bool = false,
) -> List<(Int, List<u8>)> {
  var counts = Map<List<u8>, Int>()
  for text in files {
    for length in 1..=max_words {
      for phrase in phrases(text, length, rejoin) { counts.increment(phrase) }
    }
  }

  counts
    .map((phrase, count) => (-count, phrase))
    .sorted()
    .filter(((negated, _)) => -negated >= minimum)
    .map(((negated, phrase)) => (-negated, phrase))
}

// Returns the list that the program should print.
pub fn report(files: [List<u8>], minimum: Int, max_words: Int, rejoin: Bool = false) -> List<u8> {
  listed(files, minimum, max_words, rejoin)
    .flat_map(((count, phrase)) => concat(["{count}\t", phrase, "\n"]))
}

// Each context and start has a group of words, with their counts.
pub type Table = Map<(List<u8>, List<u8>), List<(List<u8>, Int)>>

fn starts_of(word: [u8], letters: Int) -> List<List<u8>> {
  characters = symbols_of(word).map(symbol => match symbol {
    :char(c) => copy "{c}".bytes
    :stray(byte) => [byte]
  })

  List.filled_by(min(letters, characters.size) + 1, count => characters[..count].join(""))
}

pub fn table_of(files: [List<u8>], minimum: Int, max_words: Int, keep: Int, letters: Int) -> Table {
  var groups = Table()
  for (count, phrase) in listed(files, minimum, max_words) {
    words = phrase.split(' ').list()
    (context, word) = (words[..words.size - 1].join(" "), words[words.size - 1])
    for start in starts_of(word, letters) {
      groups.get_or_insert((context, start), []).push((copy word, count))
    }
  }

  for _, edit group in groups {
    group.sort_by(((word, count)) => (-count, word[..]))
    group.truncate(keep)
  }

  groups
}

fn without_first_word(context: [u8]) -> [u8] { context.cut(' ').1 else [] }

pub fn lookup(groups: Table, context: [u8], start: [u8], keep: Int) -> List<List<u8>> {
  var found = List<List<u8>>(), rest = context
  loop {
    for (word, _) in groups.get((copy rest, copy start)) else [] {
      if found.size < keep and not found.has(word) { found.push(word) }
    }

    if rest.is_empty() { return found }
    rest = without_first_word(rest)
  }
}

pub fn compacted(full: Table, keep: Int) -> Table {
  var groups = full
  groups.retain(((context, start), _) => {
    context.is_empty()
      or lookup(full, context, start, keep)
        != lookup(full, without_first_word(context), start, keep)
  })

  groups
}

pub fn table_text(groups: Table) -> List<u8> {
  var text = List<u8>()
  for (context, start) in groups.keys().sorted() {
    for (word, count) in groups.get((context, start)) else panic("it's a key") {
      text.append(concat([context, "\t", start, "\t", word, "\t{count}\n"]))
    }
  }

  text
}
