// Ties the bytes of a text to the lists of tokens that laws.stet is about. None of this is
// compiled.
part of seams

// The words and the ends of sentences that one plain pass finds in a text.
spec fn text_tokens(text: [u8]) -> [Token] { tokens_of(cleaned_text(text)) }

spec fn tokens_of(cleaned: [u8]) -> [Token] {
  decreases cleaned.size
  claim result.size <= cleaned.size

  if cleaned.size == 0 { return [] }
  size = word_size(cleaned)
  rest = tokens_of(cleaned[max(size, 1)..])
  if cleaned[0] == gap { rest } else { [cleaned[..size]] + rest }
}

spec fn word_size(cleaned: [u8]) -> Int {
  cleaned.find_where(byte => byte <= gap) else cleaned.size
}

// A cut that `can_cut` allows in a chunk leaves the words and the ends of sentences as they were,
// whatever comes before and after the chunk.
pub proof fn cuts_keep_tokens(before: [u8], chunk: [u8], after: [u8], at: Int) {
  require is_cut(chunk, at)

  spec left = before + chunk[..at]
  spec right = chunk[at..] + after
  claim text_tokens(before + chunk + after) == text_tokens(left) + text_tokens(right)

  text = before + chunk + after
  prose.cuts_need_no_context(before, chunk, after, at)
  prose.cuts_keep_cleaning(text, left.size)
  prove text[..left.size] == left and text[left.size..] == right
  tokens_join(cleaned_text(left), cleaned_text(right))
}

proof fn tokens_join(left: [u8], right: [u8]) {
  require not ends_in_word(left) or right.size == 0 or right[0] <= gap
  decreases left.size
  claim tokens_of(left + right) == tokens_of(left) + tokens_of(right)

  if left.size > 0 {
    size = word_size(left)
    prove word_size(left + right) == size
    prove (left + right)[max(size, 1)..] == left[max(size, 1)..] + right
    tokens_join(left[max(size, 1)..], right)
  }
}

// `start` is where the word that ends the text begins, or the text's size if no word does.
proof fn last_token(cleaned: [u8], start: Int) {
  require cleaned.size > 0, 0 <= start <= cleaned.size, not ends_in_word(cleaned[..start])
  require every at in start..cleaned.size { cleaned[at] > gap }

  spec end = min(start, cleaned.size - 1)
  claim tokens_of(cleaned)
    == tokens_of(cleaned[..end])
      + if cleaned[cleaned.size - 1] == gap { [] } else { [cleaned[start..]] }

  tokens_join(cleaned[..end], cleaned[end..])
  prove word_size(cleaned[end..]) == cleaned.size - start
}
