// The raw bytes that a seam has been given since its last cut.
//
// A run of joiners can't be cut, since only its end tells whether it's in a word. Without its
// repeats, a long one is the same pair again and again, so those pairs are counted and not kept.
part of seams

const two_pairs: List<u8> = joiner_pair + joiner_pair
const three_pairs: List<u8> = two_pairs + joiner_pair

// It stands for `earlier`, then this many `pairs`, and then `recent`.
type Loose { earlier: List<u8> = [], pairs: Size = 0, recent: List<u8> = [] }
  claim if @earlier.is_empty() { @pairs == 0 } else { trimming.ends_in_pairs(@earlier) }

// Counts the pairs of a long run that goes on past `recent[..joint]`.
fn Loose.fold(edit self, joint: Size, rejoin: Bool) {
  claim @has_tokens_of(old self, rejoin)

  // Three pairs may straddle the joint, or have been brought together by dropping a joiner there.
  from = max(joint - three_pairs.size - joiner_pair.size, 0)
  if @recent[from..].find_bytes(three_pairs) is some(at)
      and (from + at > 0 or @earlier.is_empty()) {
    @start_run(from + at + two_pairs.size, rejoin)
  }

  if not @earlier.is_empty() { @count_pairs() }
}

// Turns to the run that has two pairs before `recent[end]`.
fn Loose.start_run(edit self, end: Size, rejoin: Bool) {
  proved require end <= @recent.size and trimming.ends_in_pairs(@recent[..end])
  claim @has_tokens_of(old self, rejoin)

  // The last run may have ended at a letter.
  @unfold("a", rejoin)
  prove every rest: List<u8> {
    text_tokens(@earlier + @recent + rest, rejoin) == text_tokens((old self).text() + rest, rejoin)
  } by {
    if @earlier != (old self).folded() {
      trimming.letters_keep_pairs(@earlier, @recent + rest, rejoin)
      unspelled_pairs_keep_tokens(@earlier, old @pairs, @recent + rest, rejoin)
    }
  }

  @earlier.extend(@recent[..end])
  @recent.remove_range(0, end)
}

// Counts the pairs that `recent` begins with, but leaves one for `append_trimmed` to look back at.
fn Loose.count_pairs(edit self) {
  proved require not @earlier.is_empty()
  claim @text() == (old self).text()

  var counted: Size = 0
  while @recent[counted..].starts_with(two_pairs) {
    // Each pair that's counted stands for one that's about to be removed.
    invariant counted <= @recent.size and @folded() == (old self).folded() + @recent[..counted]

    counted += joiner_pair.size
    @pairs += 1
  }

  @recent.remove_range(0, counted)
}

// Writes the pairs out, unless they'd be outside any word if `after` followed them.
fn Loose.unfold(edit self, after: [u8], rejoin: Bool) {
  claim @pairs == 0 and @recent == old @recent
  claim @earlier == (old self).folded()
    or (@earlier == old @earlier
      and not @earlier.is_empty()
      and not ends_in_word(cleaned_to_pair(@earlier, after, rejoin)))

  pairs = replace(edit @pairs, 0)

  // Asking costs as much as `earlier` is long, so it's only done where that could save more.
  if pairs * joiner_pair.size > @earlier.size and not spells_pairs(@earlier, after, rejoin) {
    return
  }

  for done in 0..pairs {
    invariant @earlier == with_pairs(old @earlier, done)

    @earlier.extend(joiner_pair)
  }
}

// In a word, one more pair adds all of its bytes. Anywhere else, it only adds two gaps.
fn spells_pairs(before: [u8], after: [u8], rejoin: Bool) -> Bool {
  proved require trimming.ends_in_pairs(before)
  claim result == ends_in_word(cleaned_to_pair(before, after, rejoin))

  proof trimming.one_more_pair(before, after, rejoin)
  prose.clean(before + joiner_pair + after, rejoin).size
    == prose.clean(before + after, rejoin).size + joiner_pair.size
}

// Empties it, and returns its bytes, or fewer that have the same words and sentences.
fn Loose.drain(edit self, rejoin: Bool) -> List<u8> {
  claim text_tokens(result, rejoin) == text_tokens((old self).text(), rejoin)
  claim @earlier.is_empty() and @recent.is_empty()

  recent = @recent.take()
  if @earlier.is_empty() { return recent }

  @unfold(recent, rejoin)
  prove text_tokens(@earlier + recent, rejoin) == text_tokens((old self).text(), rejoin) by {
    if @earlier != (old self).folded() {
      unspelled_pairs_keep_tokens(@earlier, old @pairs, recent, rejoin)
    }
  }

  @earlier.extend(recent)
  @earlier.take()
}
