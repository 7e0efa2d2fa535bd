// Ties the bytes of a text to the lists of tokens that laws.stet is about. None of this is
// compiled.
part of seams

// The words and the ends of sentences that one plain pass finds in a text.
spec fn text_tokens(text: [u8], rejoin: Bool) -> [Token] { tokens_of(cleaned_text(text, rejoin)) }

spec fn tokens_of(cleaned: [u8]) -> [Token] {
  decreases cleaned.size
  claim result.size <= cleaned.size and are_tokens(result)

  if cleaned.size == 0 { return [] }
  size = word_size(cleaned)
  rest = tokens_of(cleaned[max(size, 1)..])
  if cleaned[0] == gap { rest } else { [cleaned[..size]] + rest }
}

spec fn are_tokens(tokens: [Token]) -> Bool {
  every token in tokens { is_token(token) }
}

spec fn is_token(token: [u8]) -> Bool {
  every byte in token { byte > gap }
}

spec fn word_size(cleaned: [u8]) -> Int {
  cleaned.find_where(byte => byte <= gap) else cleaned.size
}

// A cut that `can_cut` allows in a chunk leaves the words and the ends of sentences as they were,
// whatever comes before and after the chunk.
pub proof fn cuts_keep_tokens(before: [u8], chunk: [u8], after: [u8], at: Int, rejoin: Bool) {
  require is_cut(chunk, at, rejoin)

  spec left = before + chunk[..at]
  spec right = chunk[at..] + after
  claim text_tokens(before + chunk + after, rejoin)
    == text_tokens(left, rejoin) + text_tokens(right, rejoin)

  text = before + chunk + after
  cuts.cuts_need_no_context(before, chunk, after, at, rejoin)
  cuts.cuts_keep_cleaning(text, left.size, rejoin)
  tokens_join(cleaned_text(left, rejoin), cleaned_text(right, rejoin))
}

// No phrase crosses the end of a sentence.
pub proof fn sentences_are_counted_apart(first: [u8], second: [u8], phrase: [Token]) {
  require is_phrase(phrase)
  claim occurrences(tokens_of(first + [stop] + second), phrase)
    == occurrences(tokens_of(first), phrase) + occurrences(tokens_of(second), phrase)

  tokens_join(first, [stop] + second)
  stops_divide_counts(tokens_of(first), tokens_of(second), phrase)
}

proof fn tokens_join(left: [u8], right: [u8]) {
  require not ends_in_word(left) or right.size == 0 or right[0] <= gap
  decreases left.size
  claim tokens_of(left + right) == tokens_of(left) + tokens_of(right)

  if left.size > 0 {
    size = word_size(left)
    tokens_join(left[max(size, 1)..], right)
  }
}

// `start` is where the word that ends the text begins, or the text's size if no word does.
proof fn last_token(cleaned: [u8], start: Int) {
  require cleaned.size > 0, 0 <= start <= cleaned.size, not ends_in_word(cleaned[..start])
  require every at in start..cleaned.size { cleaned[at] > gap }

  spec end = min(start, cleaned.size - 1)
  claim tokens_of(cleaned)
    == tokens_of(cleaned[..end])
      + if cleaned[cleaned.size - 1] == gap { [] } else { [cleaned[start..]] }

  tokens_join(cleaned[..end], cleaned[end..])
}

// The blanks and joiners that the seam leaves out change no count.
pub proof fn trimming_keeps_counts(
  before: [Token],
  start: [u8],
  text: [u8],
  more: [u8],
  rest: [u8],
  later: [Token],
  phrase: [Token],
  rejoin: Bool,
) {
  require is_phrase(phrase)
  decreases more.size
  claim occurrences(
    before + text_tokens(start + trimming.with_trimmed(text, more) + rest, rejoin) + later,
    phrase,
  ) == occurrences(before + text_tokens(start + text + more + rest, rejoin) + later, phrase)

  if more.last() is some(byte) {
    earlier = trimming.with_trimmed(text, more[..more.size - 1])
    trimming_keeps_counts(
      before,
      start,
      text,
      more[..more.size - 1],
      [byte] + rest,
      later,
      phrase,
      rejoin,
    )
    longer = earlier + [byte]
    kept = longer.size - trimming.spare_blank_size(longer)
    if kept < longer.size {
      trimming.dropped_blanks_are_spare(start, longer, rest)
      spare_blanks_keep_counts(
        before,
        start + longer + rest,
        start.size + kept - Int(byte == '\n'),
        later,
        phrase,
        rejoin,
      )
    } else if trimming.without_spare_joiner(longer) != longer {
      trimming.dropped_joiners_are_spare(start, longer, rest)
      (first, end) = trimming.dropped_joiner(start, longer)
      spare_joiners_keep_tokens(start + longer + rest, first, end, rejoin)
    }
  }
}

// A soft hyphen or a repeat between two other joiners changes no word and no sentence.
pub proof fn spare_joiners_keep_tokens(text: [u8], start: Int, end: Int, rejoin: Bool) {
  require trimming.is_spare_joiner(text, start, end)

  spec without = text[..start] + text[end..]
  claim text_tokens(text, rejoin) == text_tokens(without, rejoin)

  trimming.spare_joiners_add_nothing(text, start, end, rejoin)
  earlier = plain_pass.cleaned_before(without, start, rejoin)
  later = cleaned_text(without, rejoin)[earlier.size..]
  if not ends_in_word(earlier) { gaps_add_no_token(earlier, later) }
}

// Nor do more pairs in a run that's outside any word.
proof fn unspelled_pairs_keep_tokens(before: [u8], pairs: Int, after: [u8], rejoin: Bool) {
  require trimming.ends_in_pairs(before), not ends_in_word(cleaned_to_pair(before, after, rejoin))
  decreases pairs
  claim text_tokens(with_pairs(before, pairs) + after, rejoin)
    == text_tokens(before + after, rejoin)

  if pairs > 0 {
    trimming.one_more_pair(before, after, rejoin)
    unspelled_pairs_keep_tokens(before, pairs - 1, joiner_pair + after, rejoin)
    earlier = cleaned_to_pair(before, after, rejoin)
    later = cleaned_text(before + after, rejoin)[earlier.size..]
    gaps_add_no_token(earlier, later)
  }
}

proof fn gaps_add_no_token(start: [u8], end: [u8]) {
  require not ends_in_word(start)
  claim tokens_of(start + [gap] + end) == tokens_of(start + end)

  tokens_join(start, [gap] + end)
}

proof fn spare_blanks_keep_counts(
  before: [Token],
  text: [u8],
  at: Int,
  later: [Token],
  phrase: [Token],
  rejoin: Bool,
) {
  require is_phrase(phrase), trimming.is_spare_blank(text, at)
  claim occurrences(before + text_tokens(text, rejoin) + later, phrase)
    == occurrences(before + text_tokens(trimming.without_char(text, at), rejoin) + later, phrase)

  trimming.spare_blanks_add_nothing(text, at, rejoin)
  start = plain_pass.cleaned_before(text, at, rejoin)
  end = cleaned_text(trimming.without_char(text, at), rejoin)[start.size..]
  prove cleaned_text(trimming.without_char(text, at), rejoin) == start + end
  if ends_in_word(start) { return }

  tokens_join(start, end)
  if text[at] == '\n' {
    sentence = start[..start.size - 1]
    prove start == sentence + [stop]
    tokens_join(sentence, [stop])
    tokens_join(start, [stop] + end)
    prove text_tokens(text, rejoin) == tokens_of(sentence) + [Token()] + [Token()] + tokens_of(end)
    prove text_tokens(trimming.without_char(text, at), rejoin)
      == tokens_of(sentence) + [Token()] + tokens_of(end)
    two_stops_count_as_one(before + tokens_of(sentence), tokens_of(end) + later, phrase)
  } else {
    tokens_join(start, [gap] + end)
    prove text_tokens(text, rejoin) == text_tokens(trimming.without_char(text, at), rejoin)
  }
}

proof fn two_stops_count_as_one(before: [Token], after: [Token], phrase: [Token]) {
  require is_phrase(phrase)
  claim occurrences(before + [Token()] + [Token()] + after, phrase)
    == occurrences(before + [Token()] + after, phrase)
}
