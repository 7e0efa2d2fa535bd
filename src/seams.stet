// Repairs the words and phrases that are cut at the edges of chunks.
//
// A thread counts the *middle* of its chunk, which runs from the first place where the text can
// safely be cut to the last. It hands on the raw bytes on either side, and an *outline* of the
// middle, which is its first and last few words with a stop between them. Joining all of these in
// order gives the *seam*: a short text whose phrases are exactly those that no middle had.
part stitching

import ./cuts { is_cut }
import ./loose { Loose }
import ./plain_pass { cleaned_text, ends_in_word }
import ./prose { gap, stop }
import ./tokens {
  Token, are_tokens, cuts_keep_tokens, is_phrase, is_token, last_token, occurrences, outline,
  outlines_keep_counts, text_tokens, tokens_of,
}

pub const longest_phrase = 5

// The number of words in a phrase.
pub type Length = Int where 1 <= it <= longest_phrase

// What the seam needs from a chunk. Its outline is for the longest phrases, and serves for any.
pub type Edges =
  | uncut(bytes: List<u8>)
  | cut(head: List<u8>, outline: List<Token>, tail: List<u8>)
  | file_end

// About how much memory they take.
pub fn Edges.bytes(self) -> Size {
  overhead = 48  // For each list.
  match self {
    :uncut(bytes) => bytes.size + 3 * overhead
    :cut(head, outline, tail) =>
      head.size + outline.sum(token => token.size + overhead) + tail.size + 3 * overhead
    :file_end => 2 * overhead
  }
}

// Appends a chunk's cleaned middle and a stop to `middles`, and returns its edges.
pub fn split(chunk: [u8], edit middles: List<u8>, rejoin: Bool) -> Edges {
  proved require not ends_in_word(middles)
  claim not ends_in_word(middles)

  // Every byte is in the edges or the middle, which is cut out only where that's safe.
  claim are_edges_of(result, chunk, rejoin)
  claim middles
    == old middles
      + if result is :uncut(_) {
        []
      } else {
        cleaned_text(middle_of(chunk, result), rejoin) + [stop]
      }

  var first: Size = 1
  while first < chunk.size and not cuts.can_cut(chunk, first, rejoin) { first += 1 }
  if first >= chunk.size { return :uncut(chunk) }

  var last: Size = chunk.size - 1
  while not cuts.can_cut(chunk, last, rejoin) {
    invariant first <= last < chunk.size

    last -= 1
  }

  start = middles.size
  prose.append_cleaned(edit middles, chunk[first..last], rejoin)
  edges = Edges.cut(chunk[..first], outline_of(middles[start..]), chunk[last..])
  middles.push(stop)
  edges
}

spec fn are_edges_of(edges: Edges, chunk: [u8], rejoin: Bool) -> Bool {
  match edges {
    :uncut(bytes) => bytes == chunk
    :cut(head, kept, tail) => chunk == head + middle_of(chunk, edges) + tail
      and is_cut(chunk, head.size, rejoin)
      and is_cut(chunk, chunk.size - tail.size, rejoin)
      and kept == outline(text_tokens(middle_of(chunk, edges), rejoin), longest_phrase)
    :file_end => false
  }
}

spec fn middle_of(chunk: [u8], edges: Edges) -> [u8] {
  :cut(head, _, tail) = edges else return []
  if head.size + tail.size > chunk.size { [] } else { chunk[head.size..chunk.size - tail.size] }
}

// A phrase that's partly outside the middle has at most `longest_phrase - 1` of its tokens, so that
// many are kept at each end. A middle that's too short to hold a phrase is kept whole, since one
// may span it.
fn outline_of(middle: [u8]) -> List<Token> {
  claim result == outline(tokens_of(middle), longest_phrase)

  opening = first_tokens(middle, longest_phrase)
  if opening.size < longest_phrase { return opening }
  opening[..longest_phrase - 1] + [Token()] + last_tokens(middle, longest_phrase - 1)
}

// Appends the outline of `tokens` for phrases of this length.
fn add_outline(edit seam: List<Token>, tokens: [Token], length: Length) {
  claim seam == old seam + outline(tokens, length)

  if tokens.size < length { return seam.extend(tokens) }
  seam.extend(tokens[..length - 1])
  seam.push([])
  seam.extend(tokens[tokens.size - (length - 1)..])
}

fn first_tokens(cleaned: [u8], limit: Size) -> List<Token> {
  claim result == tokens_of(cleaned)[..min(limit, tokens_of(cleaned).size)]

  var tokens = List<Token>(), at = 0
  while at < cleaned.size and tokens.size < limit {
    invariant tokens + tokens_of(cleaned[at..]) == tokens_of(cleaned)

    size = cleaned[at..].find_where(byte => byte <= gap) else (cleaned.size - at)
    if cleaned[at] != gap { tokens.push(cleaned[at..at + size]) }
    at += max(size, 1)
  }

  tokens
}

fn last_tokens(cleaned: [u8], limit: Size) -> List<Token> {
  claim result == tokens_of(cleaned)[max(tokens_of(cleaned).size - limit, 0)..]

  var tokens = List<Token>(), end = cleaned.size
  while end > 0 and tokens.size < limit {
    invariant tokens_of(cleaned[..end]) + tokens.reversed() == tokens_of(cleaned)

    start = if cleaned[..end].find_last_where(byte => byte <= gap) is some(at) { at + 1 } else { 0 }
    proof last_token(cleaned[..end], start)
    if cleaned[end - 1] != gap { tokens.push(cleaned[start..end]) }
    end = min(start, end - 1)
  }

  tokens.reverse()
  tokens
}

pub type Seam {
  pub readonly length: Length,
  rejoin: Bool,
  tokens: List<Token> = [],
  loose: Loose = Loose.new(),
}

pub fn Seam.new(length: Length, rejoin: Bool) -> Seam { Seam { length, rejoin } }

pub fn Seam.of(edges: [Edges], length: Length, rejoin: Bool) -> Seam {
  var seam = Seam.new(length, rejoin)
  for edge in edges { seam.add(edge) }
  seam
}

// Adds the next chunk's edges.
pub fn Seam.add(edit self, edges: Edges) {
  // Repairing the text at the edges changes no phrase's count.
  claim every query: Query {
    if @is_for(query) { @owed(query) == (old self).owed_with(edges, query) }
  }

  // The end of a file leaves no bytes that a drain would miss.
  claim if edges is :file_end { @loose.text().size == 0 }
  claim if are_tokens(old @tokens) and edges.has_tokens() { are_tokens(@tokens) }

  match edges {
    :uncut(bytes) => @add_uncut(bytes)
    :cut(head, outline, tail) => @add_cut(head, outline, tail)
    :file_end => {
      // The end of a file ends its last word and sentence.
      @add_cleaned(@loose.drain(@rejoin))
      @tokens.push([])
    }
  }
}

fn Seam.add_uncut(edit self, bytes: [u8]) {
  claim every query: Query {
    if @is_for(query) { @owed(query) == (old self).owed_after(bytes, query) }
  } by {
    (old @loose).adding_keeps_counts(
      bytes,
      old @tokens,
      query.rest,
      query.later,
      query.phrase,
      @rejoin,
    )
  }

  claim if are_tokens(old @tokens) { are_tokens(@tokens) }

  if @loose.add_and_cut(bytes, @rejoin) is some(cleaned) { @add_cleaned(cleaned) }
}

fn Seam.add_cut(edit self, head: [u8], outline: [Token], tail: [u8]) {
  claim every query: Query {
    if @is_for(query) {
      @owed(query) == (old self).owed_with_cut(head, outline, tail, query)
    }
  } by {
    later = @after_head(outline, tail, query)
    (old @loose).adding_keeps_counts(head, old @tokens, [], later, query.phrase, @rejoin)
  }

  claim if are_tokens(old @tokens) and are_tokens(outline) { are_tokens(@tokens) }

  @loose.add(head)
  @add_cleaned(@loose.drain(@rejoin))
  add_outline(edit @tokens, outline, @length)
  @loose.add_tail(tail)
}

fn Seam.add_cleaned(edit self, cleaned: [u8]) {
  claim @tokens == old @tokens + tokens_of(cleaned)

  @tokens.append(first_tokens(cleaned, cleaned.size))
}

// Returns a cleaned text with the phrases that have been repaired since the last call. The last few
// tokens stay, since they may begin a phrase that the next chunk ends.
pub fn Seam.drain(edit self) -> List<u8> {
  // Each phrase is either in the result or still in the seam, and never in both.
  claim every query: Query {
    if @is_for(query) and are_tokens(old @tokens) {
      (old self).owed(query) == occurrences(tokens_of(result), query.phrase) + @owed(query)
    }
  } by {
    draining_keeps_counts(
      old @tokens,
      text_tokens(@loose.text() + query.rest, @rejoin) + query.later,
      query.phrase,
    )
  }

  // The tokens that stay are too few for a phrase, so none is left out after the last drain.
  claim @tokens.size < @length
  claim if are_tokens(old @tokens) { are_tokens(@tokens) }

  // These hold no phrase. Returning them anyway would copy a huge word again in every round.
  if @tokens.size < @length { return [] }

  var cleaned = List<u8>()
  for done, token in @tokens {
    invariant if are_tokens(@tokens) { tokens_of(cleaned) == @tokens[..done] }

    proof one_more_token(cleaned, token)
    cleaned.extend(token)
    cleaned.push(if token.is_empty() { stop } else { gap })
  }

  @tokens = copy @tokens.last_items(@length - 1)
  cleaned
}
