// The raw bytes that a seam has been given since its last cut.
//
// A run of joiners can't be cut, since only its end tells whether it's in a word. Without its
// repeats, a long one is the same pair again and again, so those pairs are counted and not kept.
part of seams

const joiner_pair: [u8] = "\u{200d}\u{200c}".bytes
const two_pairs: [u8] = "\u{200d}\u{200c}\u{200d}\u{200c}".bytes
const three_pairs: [u8] = "\u{200d}\u{200c}\u{200d}\u{200c}\u{200d}\u{200c}".bytes

// It stands for `earlier`, then this many `pairs`, and then `recent`.
type Loose { earlier: List<u8> = [], pairs: Size = 0, recent: List<u8> = [] }

// Counts the pairs of a long run that goes on past `recent[..joint]`. One stays in `recent`, for
// `append_text` to look back at.
fn Loose.fold(edit self, joint: Size, rejoin: Bool) {
  // Three pairs may straddle the joint, or have been brought together by dropping a joiner there.
  from = max(joint - three_pairs.size - joiner_pair.size, 0)
  if @recent[from..].find_bytes(three_pairs) is some(at)
      and (from + at > 0 or @earlier.is_empty()) {
    // This is another run, so the last one may have ended at a letter.
    @unfold("a", rejoin)
    end = from + at + two_pairs.size
    @earlier.extend(@recent[..end])
    @recent.remove_range(0, end)
  }

  if @earlier.is_empty() { return }

  var counted: Size = 0
  while @recent[counted..].starts_with(two_pairs) {
    counted += joiner_pair.size
    @pairs += 1
  }

  @recent.remove_range(0, counted)
}

// Writes the pairs out, unless they'd be outside any word if `after` followed them.
fn Loose.unfold(edit self, after: [u8], rejoin: Bool) {
  pairs = replace(edit @pairs, 0)

  // Asking costs as much as `earlier` is long, so it's only done where that could save more.
  if pairs * joiner_pair.size > @earlier.size and not spells_pairs(@earlier, after, rejoin) {
    return
  }

  for _ in 0..pairs { @earlier.extend(joiner_pair) }
}

// In a word, one more pair adds all of its bytes. Anywhere else, it only adds two gaps.
fn spells_pairs(before: [u8], after: [u8], rejoin: Bool) -> Bool {
  prose.clean(before + joiner_pair + after, rejoin).size
    == prose.clean(before + after, rejoin).size + joiner_pair.size
}

// Empties it, and returns bytes that have the same words and sentences.
fn Loose.drain(edit self, rejoin: Bool) -> List<u8> {
  recent = @recent.take()
  if @earlier.is_empty() { return recent }

  @unfold(recent, rejoin)
  @earlier.extend(recent)
  @earlier.take()
}
