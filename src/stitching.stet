// Why the seam and the middles together have the counts of one pass. None of this is compiled.
//
// A seam *owes* the phrases of its own text and of all that's still to come. A new one owes the
// whole count. Each chunk pays its middle's share of that, and each drain pays its result's.
part of seams

// A phrase to count, the rest of the current file, and the tokens that come after that file.
data Query { phrase: List<Token>, rest: List<u8>, later: List<Token> }

spec fn Seam.is_for(self, query: Query) -> Bool {
  is_phrase(query.phrase) and query.phrase.size == @length
}

spec fn Seam.owed(self, query: Query) -> Int {
  occurrences(
    @tokens + text_tokens(@loose.text() + query.rest, @rejoin) + query.later,
    query.phrase,
  )
}

// What's owed if these bytes come next.
spec fn Seam.owed_after(self, bytes: [u8], query: Query) -> Int {
  occurrences(
    @tokens + text_tokens(@loose.text() + bytes + query.rest, @rejoin) + query.later,
    query.phrase,
  )
}

// What's owed if these edges come next.
spec fn Seam.owed_with(self, edges: Edges, query: Query) -> Int {
  match edges {
    :uncut(bytes) => @owed_after(bytes, query)
    :cut(head, kept, tail) => @owed_with_cut(head, kept, tail, query)
    :file_end => occurrences(
      @tokens
        + text_tokens(@loose.text(), @rejoin)
        + [Token()]
        + text_tokens(query.rest, @rejoin)
        + query.later,
      query.phrase,
    )
  }
}

spec fn Seam.owed_with_cut(self, head: [u8], kept: [Token], tail: [u8], query: Query) -> Int {
  occurrences(
    @tokens + text_tokens(@loose.text() + head, @rejoin) + @after_head(kept, tail, query),
    query.phrase,
  )
}

spec fn Seam.after_head(self, kept: [Token], tail: [u8], query: Query) -> [Token] {
  outline(kept, @length) + text_tokens(tail + query.rest, @rejoin) + query.later
}

spec fn Edges.has_tokens(self) -> Bool {
  if self is :cut(_, kept, _) { are_tokens(kept) } else { true }
}

// Wherever a chunk begins and ends, each phrase of one pass is in its middle or left to the seam.
pub proof fn edges_keep_counts(seam: Seam, chunk: [u8], edges: Edges, query: Query) {
  require are_edges_of(edges, chunk, seam.rejoin), seam.is_for(query)

  spec middle = middle_of(chunk, edges)
  claim seam.owed_after(chunk, query)
    == occurrences(text_tokens(middle, seam.rejoin), query.phrase) + seam.owed_with(edges, query)
  claim edges.has_tokens()

  if edges is :cut(head, _, tail) {
    two_cuts_keep_tokens(seam.loose.text(), head, middle, tail, query.rest, seam.rejoin)
    outlines_can_be_shortened(text_tokens(middle, seam.rejoin), seam.length)
    outlines_keep_counts(
      seam.tokens + text_tokens(seam.loose.text() + head, seam.rejoin),
      text_tokens(middle, seam.rejoin),
      text_tokens(tail + query.rest, seam.rejoin) + query.later,
      query.phrase,
    )
  }
}

proof fn two_cuts_keep_tokens(
  before: [u8],
  head: [u8],
  middle: [u8],
  tail: [u8],
  after: [u8],
  rejoin: Bool,
) {
  spec chunk = head + middle + tail

  require is_cut(chunk, head.size, rejoin), is_cut(chunk, head.size + middle.size, rejoin)

  claim text_tokens(before + chunk + after, rejoin)
    == text_tokens(before + head, rejoin)
      + text_tokens(middle, rejoin)
      + text_tokens(tail + after, rejoin)

  if middle.size > 0 {
    cuts.later_cuts_are_kept(chunk, head.size, middle.size, rejoin)
    cuts_keep_tokens([], middle + tail, after, middle.size, rejoin)
  }
}

proof fn draining_keeps_counts(tokens: [Token], after: [Token], phrase: [Token]) {
  require is_phrase(phrase)

  spec kept = tokens.size - (phrase.size - 1)
  claim if kept > 0 {
    occurrences(tokens + after, phrase)
      == occurrences(tokens, phrase) + occurrences(tokens[kept..] + after, phrase)
  }
}

proof fn one_more_token(cleaned: [u8], token: [u8]) {
  require not ends_in_word(cleaned)

  spec added = token + [if token.size == 0 { stop } else { gap }]
  claim if is_token(token) { tokens_of(cleaned + added) == tokens_of(cleaned) + [token] }
}

// An outline for the longest phrases can stand in for its middle, in making one for shorter ones.
pub proof fn outlines_can_be_shortened(middle: [Token], length: Length) {
  claim outline(outline(middle, longest_phrase), length) == outline(middle, length)
}
