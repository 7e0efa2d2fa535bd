// The words and the ends of sentences of a text, as a list of tokens. Only the type is compiled.
part laws

import ./cuts { is_cut }
import ./plain_pass { cleaned_text, ends_in_word }
import ./prose { gap, stop }

// A cleaned word, or nothing for the end of a sentence.
pub type Token = List<u8>

// The words and the ends of sentences that one plain pass finds in a text.
pub spec fn text_tokens(text: [u8], rejoin: Bool) -> [Token] {
  tokens_of(cleaned_text(text, rejoin))
}

pub spec fn tokens_of(cleaned: [u8]) -> [Token] {
  decreases cleaned.size
  claim result.size <= cleaned.size and are_tokens(result)

  if cleaned.size == 0 { return [] }
  size = word_size(cleaned)
  rest = tokens_of(cleaned[max(size, 1)..])
  if cleaned[0] == gap { rest } else { [cleaned[..size]] + rest }
}

pub spec fn are_tokens(tokens: [Token]) -> Bool {
  every token in tokens { is_token(token) }
}

pub spec fn is_token(token: [u8]) -> Bool {
  every byte in token { byte > gap }
}

spec fn word_size(cleaned: [u8]) -> Int {
  cleaned.find_where(byte => byte <= gap) else cleaned.size
}

// A cut that `can_cut` allows in a chunk leaves the words and the ends of sentences as they were,
// whatever comes before and after the chunk.
pub proof fn cuts_keep_tokens(before: [u8], chunk: [u8], after: [u8], at: Int, rejoin: Bool) {
  require is_cut(chunk, at, rejoin)

  spec left = before + chunk[..at]
  spec right = chunk[at..] + after
  claim text_tokens(before + chunk + after, rejoin)
    == text_tokens(left, rejoin) + text_tokens(right, rejoin)

  text = before + chunk + after
  cuts.cuts_need_no_context(before, chunk, after, at, rejoin)
  cuts.cuts_keep_cleaning(text, left.size, rejoin)
  tokens_join(cleaned_text(left, rejoin), cleaned_text(right, rejoin))
}

// No phrase crosses the end of a sentence.
pub proof fn sentences_are_counted_apart(first: [u8], second: [u8], phrase: [Token]) {
  require is_phrase(phrase)
  claim occurrences(tokens_of(first + [stop] + second), phrase)
    == occurrences(tokens_of(first), phrase) + occurrences(tokens_of(second), phrase)

  tokens_join(first, [stop] + second)
  stops_divide_counts(tokens_of(first), tokens_of(second), phrase)
}

pub proof fn tokens_join(left: [u8], right: [u8]) {
  require not ends_in_word(left) or right.size == 0 or right[0] <= gap
  decreases left.size
  claim tokens_of(left + right) == tokens_of(left) + tokens_of(right)

  if left.size > 0 {
    size = word_size(left)
    tokens_join(left[max(size, 1)..], right)
  }
}

// `start` is where the word that ends the text begins, or the text's size if no word does.
pub proof fn last_token(cleaned: [u8], start: Int) {
  require cleaned.size > 0, 0 <= start <= cleaned.size, not ends_in_word(cleaned[..start])
  require every at in start..cleaned.size { cleaned[at] > gap }

  spec end = min(start, cleaned.size - 1)
  claim tokens_of(cleaned)
    == tokens_of(cleaned[..end])
      + if cleaned[cleaned.size - 1] == gap { [] } else { [cleaned[start..]] }

  tokens_join(cleaned[..end], cleaned[end..])
}
