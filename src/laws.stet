// Why cutting and pruning change no count. These are facts about lists of tokens, and none of this
// is compiled.
part of tokens

// The count of one plain pass. A phrase has no stop in it, so it never matches across one.
pub spec fn occurrences(tokens: [Token], phrase: [Token]) -> Int {
  claim result >= 0

  if tokens.size == 0 or tokens.size < phrase.size { return 0 }
  occurrences(tokens[..tokens.size - 1], phrase) + if ends_in(tokens, phrase) { 1 } else { 0 }
}

spec fn ends_in(tokens: [Token], phrase: [Token]) -> Bool {
  phrase.size <= tokens.size and tokens[tokens.size - phrase.size..] == phrase
}

pub spec fn is_phrase(tokens: [Token]) -> Bool {
  tokens.size > 0 and every token in tokens { token.size > 0 }
}

pub spec fn outline(middle: [Token], length: Int) -> [Token] {
  require length >= 1

  if middle.size < length { return middle }
  middle[..length - 1] + [Token()] + middle[middle.size - (length - 1)..]
}

// Counting a middle by itself, and leaving its outline in the seam, gives the count of one pass.
pub proof fn outlines_keep_counts(
  before: [Token],
  middle: [Token],
  after: [Token],
  phrase: [Token],
) {
  require is_phrase(phrase)
  claim occurrences(before + middle + after, phrase)
    == occurrences(middle, phrase)
      + occurrences(before + outline(middle, phrase.size) + after, phrase)

  if middle.size >= phrase.size {
    kept = phrase.size - 1
    opening = middle[..kept]
    closing = middle[middle.size - kept..]

    // Divide the text at the middle's opening and at its closing, and the seam at its stop.
    overlaps_keep_counts(before, opening, middle[kept..] + after, phrase)
    overlaps_keep_counts(middle[..middle.size - kept], closing, after, phrase)
    stops_divide_counts(before + opening, closing + after, phrase)
  }
}

// A text can be counted in two parts that share one token fewer than the phrase has, as the seam is
// when it's drained.
pub proof fn overlaps_keep_counts(
  before: [Token],
  shared: [Token],
  after: [Token],
  phrase: [Token],
) {
  require shared.size == phrase.size - 1
  claim occurrences(before + shared + after, phrase)
    == occurrences(before + shared, phrase) + occurrences(shared + after, phrase)

  if after.size > 0 {
    rest = after[..after.size - 1]
    overlaps_keep_counts(before, shared, rest, phrase)
  }
}

proof fn stops_divide_counts(before: [Token], after: [Token], phrase: [Token]) {
  require is_phrase(phrase)
  claim occurrences(before + [Token()] + after, phrase)
    == occurrences(before, phrase) + occurrences(after, phrase)

  if after.size > 0 { stops_divide_counts(before, after[..after.size - 1], phrase) }
}

// If a phrase reaches the minimum, so do its two shorter parts. So pruning loses none that does.
pub proof fn parts_are_as_frequent(tokens: [Token], phrase: [Token]) {
  require phrase.size >= 2
  claim occurrences(tokens, phrase) <= occurrences(tokens, phrase[1..])
  claim occurrences(tokens, phrase) <= occurrences(tokens, phrase[..phrase.size - 1])
  claim if tokens.size > 0 {
    occurrences(tokens, phrase) <= occurrences(tokens[..tokens.size - 1], phrase[..phrase.size - 1])
  }

  if tokens.size >= phrase.size {
    rest = tokens[..tokens.size - 1]
    parts_are_as_frequent(rest, phrase)
  }
}
