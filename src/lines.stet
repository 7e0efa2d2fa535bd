// What's printed for the ranked phrases. None of this is compiled.
part of ranking

spec fn list_text(runs: [Run], words: Spellings) -> [u8] {
  run = runs.last() else return []
  list_text(runs[..runs.size - 1], words) + lines_text(run.count, run.phrases, words)
}

// Each line has a count, a tab and a phrase.
spec fn lines_text(count: Int, phrases: [Words], words: Spellings) -> [u8] {
  phrase = phrases.last() else return []
  line = signed_decimal(count) + ['\t'] + spelled(phrase, words) + ['\n']
  lines_text(count, phrases[..phrases.size - 1], words) + line
}

spec fn pieces_text(pieces: [List<Span>], runs: [Run], words: Spellings) -> [u8] {
  piece = pieces.last() else return []
  pieces_text(pieces[..pieces.size - 1], runs, words) + piece_text(piece, runs, words)
}

spec fn piece_text(piece: [Span], runs: [Run], words: Spellings) -> [u8] {
  span = piece.last() else return []
  piece_text(piece[..piece.size - 1], runs, words) + span_text(span, runs, words)
}

spec fn span_text(span: Span, runs: [Run], words: Spellings) -> [u8] {
  run = runs.get(span.run) else return []
  if span.start > span.end or span.end > run.phrases.size { return [] }
  lines_text(run.count, run.phrases[span.start..span.end], words)
}

spec fn have_phrases(runs: [Run], words: Spellings) -> Bool {
  every run in runs {
    every phrase in run.phrases { is_printable(phrase, words) }
  }
}

spec fn is_printable(phrase: Words, words: Spellings) -> Bool {
  phrase[0] != 0 and is_phrase(phrase, words.bounds.size - 1)
}

spec fn are_stamps(stamps: [Stamp], words: Spellings) -> Bool {
  every i, stamp in stamps { is_stamp(stamp, words, i) }
}

spec fn is_stamp(stamp: Stamp, words: Spellings, i: Int) -> Bool {
  if stamp[15] == too_long {
    i > 0
  } else {
    stamp[15] < 16 and stamp[..stamp[15]] == spaced(words, i)
  }
}

spec fn spaced(words: Spellings, i: Int) -> [u8] {
  if i == 0 { [] } else { words.word(i - 1) + [' '] }
}

spec fn spaced_from(phrase: Words, words: Spellings, at: Int) -> [u8] {
  decreases longest_phrase - at

  if at < 0 or at >= longest_phrase { return [] }
  spaced(words, phrase[at]) + spaced_from(phrase, words, at + 1)
}

// Putting a space after each word gives the phrase and one more space.
proof fn spaces_can_follow(phrase: Words, words: Spellings, at: Int) {
  require is_printable(phrase, words), 0 <= at <= longest_phrase
  decreases longest_phrase - at
  claim spelled_from(phrase, words, at) + [' ']
    == if at == 0 { spaced_from(phrase, words, at) } else { [' '] + spaced_from(phrase, words, at) }

  if at < longest_phrase { spaces_can_follow(phrase, words, at + 1) }
}

proof fn lines_join(count: Int, first: [Words], second: [Words], words: Spellings) {
  claim lines_text(count, first + second, words)
    == lines_text(count, first, words) + lines_text(count, second, words)

  if second.size > 0 { lines_join(count, first, second[..second.size - 1], words) }
}
