// Why the bytes that a `Loose` drops change no count. None of this is compiled.
part of loose

// Whether the two have the same words and sentences, whatever comes next.
spec fn Loose.has_tokens_of(self, other: Loose, rejoin: Bool) -> Bool {
  every rest: List<u8> {
    text_tokens(@text() + rest, rejoin) == text_tokens(other.text() + rest, rejoin)
  }
}

spec fn with_pairs(text: [u8], pairs: Int) -> [u8] {
  if pairs <= 0 { text } else { with_pairs(text, pairs - 1) + joiner_pair }
}

// Adding bytes gives the counts that they'd have in full, whatever text and tokens are around them.
pub proof fn Loose.adding_keeps_counts(
  self,
  bytes: [u8],
  before: [Token],
  rest: [u8],
  later: [Token],
  phrase: [Token],
  rejoin: Bool,
) {
  require is_phrase(phrase)
  claim occurrences(before + text_tokens(@text_with(bytes) + rest, rejoin) + later, phrase)
    == occurrences(before + text_tokens(@text() + bytes + rest, rejoin) + later, phrase)

  trimming_keeps_counts(before, @unfolded(), @recent, bytes, rest, later, phrase, rejoin)
}

// The blanks and joiners that are trimmed change no count.
pub proof fn trimming_keeps_counts(
  before: [Token],
  start: [u8],
  text: [u8],
  more: [u8],
  rest: [u8],
  later: [Token],
  phrase: [Token],
  rejoin: Bool,
) {
  require is_phrase(phrase)
  decreases more.size
  claim occurrences(
    before + text_tokens(start + trimming.with_trimmed(text, more) + rest, rejoin) + later,
    phrase,
  ) == occurrences(before + text_tokens(start + text + more + rest, rejoin) + later, phrase)

  if more.last() is some(byte) {
    earlier = trimming.with_trimmed(text, more[..more.size - 1])
    trimming_keeps_counts(
      before,
      start,
      text,
      more[..more.size - 1],
      [byte] + rest,
      later,
      phrase,
      rejoin,
    )
    longer = earlier + [byte]
    kept = longer.size - trimming.spare_blank_size(longer)
    if kept < longer.size {
      trimming.dropped_blanks_are_spare(start, longer, rest)
      spare_blanks_keep_counts(
        before,
        start + longer + rest,
        start.size + kept - Int(byte == '\n'),
        later,
        phrase,
        rejoin,
      )
    } else if trimming.without_spare_joiner(longer) != longer {
      trimming.dropped_joiners_are_spare(start, longer, rest)
      (first, end) = trimming.dropped_joiner(start, longer)
      spare_joiners_keep_tokens(start + longer + rest, first, end, rejoin)
    }
  }
}

// A soft hyphen or a repeat between two other joiners changes no word and no sentence.
pub proof fn spare_joiners_keep_tokens(text: [u8], start: Int, end: Int, rejoin: Bool) {
  require trimming.is_spare_joiner(text, start, end)

  spec without = text[..start] + text[end..]
  claim text_tokens(text, rejoin) == text_tokens(without, rejoin)

  trimming.spare_joiners_add_nothing(text, start, end, rejoin)
  earlier = plain_pass.cleaned_before(without, start, rejoin)
  later = cleaned_text(without, rejoin)[earlier.size..]
  if not ends_in_word(earlier) { gaps_add_no_token(earlier, later) }
}

// Nor do more pairs in a run that's outside any word.
proof fn unspelled_pairs_keep_tokens(before: [u8], pairs: Int, after: [u8], rejoin: Bool) {
  require trimming.ends_in_pairs(before), not ends_in_word(cleaned_to_pair(before, after, rejoin))
  decreases pairs
  claim text_tokens(with_pairs(before, pairs) + after, rejoin)
    == text_tokens(before + after, rejoin)

  if pairs > 0 {
    trimming.one_more_pair(before, after, rejoin)
    unspelled_pairs_keep_tokens(before, pairs - 1, joiner_pair + after, rejoin)
    earlier = cleaned_to_pair(before, after, rejoin)
    later = cleaned_text(before + after, rejoin)[earlier.size..]
    gaps_add_no_token(earlier, later)
  }
}

proof fn gaps_add_no_token(start: [u8], end: [u8]) {
  require not ends_in_word(start)
  claim tokens_of(start + [gap] + end) == tokens_of(start + end)

  tokens_join(start, [gap] + end)
}

proof fn spare_blanks_keep_counts(
  before: [Token],
  text: [u8],
  at: Int,
  later: [Token],
  phrase: [Token],
  rejoin: Bool,
) {
  require is_phrase(phrase), trimming.is_spare_blank(text, at)
  claim occurrences(before + text_tokens(text, rejoin) + later, phrase)
    == occurrences(before + text_tokens(trimming.without_char(text, at), rejoin) + later, phrase)

  trimming.spare_blanks_add_nothing(text, at, rejoin)
  start = plain_pass.cleaned_before(text, at, rejoin)
  end = cleaned_text(trimming.without_char(text, at), rejoin)[start.size..]
  prove cleaned_text(trimming.without_char(text, at), rejoin) == start + end
  if ends_in_word(start) { return }

  tokens_join(start, end)
  if text[at] == '\n' {
    sentence = start[..start.size - 1]
    prove start == sentence + [stop]
    tokens_join(sentence, [stop])
    tokens_join(start, [stop] + end)
    prove text_tokens(text, rejoin) == tokens_of(sentence) + [Token()] + [Token()] + tokens_of(end)
    prove text_tokens(trimming.without_char(text, at), rejoin)
      == tokens_of(sentence) + [Token()] + tokens_of(end)
    two_stops_count_as_one(before + tokens_of(sentence), tokens_of(end) + later, phrase)
  } else {
    tokens_join(start, [gap] + end)
    prove text_tokens(text, rejoin) == text_tokens(trimming.without_char(text, at), rejoin)
  }
}

proof fn two_stops_count_as_one(before: [Token], after: [Token], phrase: [Token]) {
  require is_phrase(phrase)
  claim occurrences(before + [Token()] + [Token()] + after, phrase)
    == occurrences(before + [Token()] + after, phrase)
}
