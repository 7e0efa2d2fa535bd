// The plain version, which the tests compare the program with. It's written from README.md's
// rules, and calls none of the program's code.
import unicode

const terminals: List<Int> = unicode.property_ranges("STerm") else []

// A character, or else a byte that isn't part of one.
type Symbol = char(Char) | stray(u8)

fn symbols_of(text: [u8]) -> List<Symbol> {
  var symbols = List<Symbol>(), at = 0
  while at < text.size {
    if text.decode_char(at) is some((c, size)) {
      symbols.push(:char(c))
      at += size
    } else {
      symbols.push(:stray(text[at]))
      at += 1
    }
  }

  symbols
}

fn is_letter(symbol: Symbol?) -> Bool {
  match symbol {
    none => false
    some(:stray(_)) => true
    some(:char(c)) =>
      unicode.category(c).label[0] is 'L' | 'M' | 'N' and not unicode.is_default_ignorable(c)
  }
}

fn is_digit(symbol: Symbol?) -> Bool { symbol is some(:char('0'..='9')) }

// Returns how a symbol is spelled in its word, or none if it's outside any word.
fn spelling(symbols: [Symbol], at: Int) -> List<u8>? {
  (before, after) = (symbols.get(at - 1), symbols.get(at + 1))
  is_inside = is_letter(before) and is_letter(after)
  match symbols[at] {
    :stray(byte) => [byte]
    :char(c) if is_letter(symbols[at]) => copy "{unicode.lower_char(c)}".bytes
    :char('\'' | '’') if is_inside => ['\'']
    :char('\u{ad}') if is_inside => []
    :char(c) if c is '\u{200c}' | '\u{200d}' and is_inside => copy "{c}".bytes
    :char(c) if c is '.' | ',' and is_digit(before) and is_digit(after) => copy "{c}".bytes
    :char(_) => none
  }
}

// Whether a blank line may have this symbol on it.
fn is_space(symbol: Symbol) -> Bool {
  :char(c) = symbol else return false
  Int(c) is 0x09 | 0x0b..=0x0d | 0x20 | 0x85 | 0xa0 | 0x1680 | 0x2000..=0x200a | 0x2028 | 0x2029
    | 0x202f | 0x205f | 0x3000
}

fn ends_sentence(symbols: [Symbol], at: Int) -> Bool {
  match symbols[at] {
    :char('\n') => symbols[..at].last_where(symbol => not is_space(symbol)) is some(:char('\n'))
    :char('…' | '\u{2029}') => true
    :char(c) => terminals.chunks(2).any(range => range[0] <= Int(c) <= range[1])
    :stray(_) => false
  }
}

// If this is the hyphen of a broken word, returns where the word goes on.
fn rest_of_word(symbols: [Symbol], at: Int) -> Int? {
  if symbols[at] is not :char('-' | '\u{2010}' | '\u{ad}') { return none }
  line_end = at + 1 + try symbols[at + 1..].find_where(symbol => not is_space(symbol))
  if symbols[line_end] is not :char('\n') { return none }

  next = line_end
    + try symbols[line_end..].find_where(symbol => not is_space(symbol) and symbol != :char('\n'))
  meeting = [symbols.get(at - 1), symbols.get(next)]
  if meeting.any(symbol => not is_letter(symbol) or is_digit(symbol)) { return none }

  for skipped in at..next {
    if ends_sentence(symbols, skipped) { return none }
  }

  next
}

fn unbroken(symbols: [Symbol]) -> List<Symbol> {
  var kept = List<Symbol>(), at = 0
  while at < symbols.size {
    at = rest_of_word(symbols, at) else at
    kept.push(symbols[at])
    at += 1
  }

  kept
}

// Returns the words of each sentence that has any.
pub fn sentences(text: [u8], rejoin: Bool = false) -> List<List<List<u8>>> {
  symbols = if rejoin { unbroken(symbols_of(text)) } else { symbols_of(text) }
  var found = List<List<List<u8>>>(), sentence = List<List<u8>>(), word = List<u8>()
  for at in 0..=symbols.size {
    if at < symbols.size and spelling(symbols, at) is some(bytes) {
      word.extend(bytes)
      continue
    }

    if not word.is_empty() { sentence.push(word.take()) }
    is_end = at == symbols.size or ends_sentence(symbols, at)
    if is_end and not sentence.is_empty() { found.push(sentence.take()) }
  }

  found
}

// Returns each run of `length` words that's inside a sentence, with spaces between its words.
pub fn phrases(text: [u8], length: Int, rejoin: Bool = false) -> List<List<u8>> {
  var found = List<List<u8>>()
  for words in sentences(text, rejoin) {
    for end in length..=words.size { found.push(words[end - length..end].join(" ")) }
  }

  found
}

// Counts every phrase in one pass, and returns the listed ones in order, with their counts.
fn listed(
  files: [List<u8>],
  minimum: Int,
  max_words: Int,
  rejoin: Bool = false,
) -> List<(Int, List<u8>)> {
  var counts = Map<List<u8>, Int>()
  for text in files {
    for length in 1..=max_words {
      for phrase in phrases(text, length, rejoin) { counts.increment(phrase) }
    }
  }

  counts
    .map((phrase, count) => (-count, phrase))
    .sorted()
    .filter(((negated, _)) => -negated >= minimum)
    .map(((negated, phrase)) => (-negated, phrase))
}

// Returns the list that the program should print.
pub fn report(files: [List<u8>], minimum: Int, max_words: Int, rejoin: Bool = false) -> List<u8> {
  listed(files, minimum, max_words, rejoin)
    .flat_map(((count, phrase)) => concat(["{count}\t", phrase, "\n"]))
}

// Each context and start has a group of words, with their counts.
pub type Table = Map<(List<u8>, List<u8>), List<(List<u8>, Int)>>

fn starts_of(word: [u8], letters: Int) -> List<List<u8>> {
  characters = symbols_of(word).map(symbol => match symbol {
    :char(c) => copy "{c}".bytes
    :stray(byte) => [byte]
  })

  List.filled_by(min(letters, characters.size) + 1, count => characters[..count].join(""))
}

pub fn table_of(files: [List<u8>], minimum: Int, max_words: Int, keep: Int, letters: Int) -> Table {
  var groups = Table()
  for (count, phrase) in listed(files, minimum, max_words) {
    words = phrase.split(' ').list()
    (context, word) = (words[..words.size - 1].join(" "), words[words.size - 1])
    for start in starts_of(word, letters) {
      groups.get_or_insert((context, start), []).push((copy word, count))
    }
  }

  for _, edit group in groups {
    group.sort_by(((word, count)) => (-count, word[..]))
    group.truncate(keep)
  }

  groups
}

fn without_first_word(context: [u8]) -> [u8] { context.cut(' ').1 else [] }

pub fn lookup(groups: Table, context: [u8], start: [u8], keep: Int) -> List<List<u8>> {
  var found = List<List<u8>>(), rest = context
  loop {
    for (word, _) in groups.get((copy rest, copy start)) else [] {
      if found.size < keep and not found.has(word) { found.push(word) }
    }

    if rest.is_empty() { return found }
    rest = without_first_word(rest)
  }
}

pub fn compacted(full: Table, keep: Int) -> Table {
  var groups = full
  groups.retain(((context, start), _) => {
    context.is_empty()
      or lookup(full, context, start, keep)
        != lookup(full, without_first_word(context), start, keep)
  })

  groups
}

pub fn table_text(groups: Table) -> List<u8> {
  var text = List<u8>()
  for (context, start) in groups.keys().sorted() {
    for (word, count) in groups.get((context, start)) else panic("it's a key") {
      text.append(concat([context, "\t", start, "\t", word, "\t{count}\n"]))
    }
  }

  text
}
