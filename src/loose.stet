// The raw bytes that a seam has been given since its last cut.
//
// A run of joiners can't be cut, since only its end tells whether it's in a word. Once it's
// trimmed, a long one is the same pair again and again, so it's *folded*: its pairs are counted and
// not kept.
part loose_counts

import ./cuts { is_cut }
import ./plain_pass { cleaned_text, ends_in_word }
import ./prose { gap, stop }
import ./tokens {
  Token, cuts_keep_tokens, is_phrase, occurrences, text_tokens, tokens_join, tokens_of,
}
import ./trimming { cleaned_to_pair, joiner_pair }

const two_pairs: List<u8> = joiner_pair + joiner_pair
const three_pairs: List<u8> = two_pairs + joiner_pair

// It stands for `earlier`, then this many `pairs`, and then `recent`.
pub type Loose { earlier: List<u8> = [], pairs: Size = 0, recent: List<u8> = [] }
  claim if @earlier.is_empty() { @pairs == 0 } else { trimming.ends_in_pairs(@earlier) }

// The bytes that it stands for.
pub spec fn Loose.text(self) -> [u8] { @unfolded() + @recent }

// The same once `bytes` are added, which leaves out their spare blanks and joiners.
pub spec fn Loose.text_with(self, bytes: [u8]) -> [u8] {
  @unfolded() + trimming.with_trimmed(@recent, bytes)
}

// What comes before `recent`, with the pairs written out.
spec fn Loose.unfolded(self) -> [u8] { with_pairs(@earlier, @pairs) }

pub fn Loose.new() -> Loose {
  claim result.text().size == 0

  Loose {}
}

pub fn Loose.add(edit self, bytes: [u8]) {
  claim @text() == (old self).text_with(bytes)

  trimming.append_trimmed(edit @recent, bytes)
}

// Adds what follows a chunk's last cut. That's never longer than a chunk, so it isn't trimmed.
pub fn Loose.add_tail(edit self, tail: [u8]) {
  claim @text() == (old self).text() + tail

  @recent.extend(tail)
}

// Adds a chunk that has no cut of its own. If there's one where it meets the bytes before it,
// drains those up to that cut.
pub fn Loose.add_and_cut(edit self, chunk: [u8], rejoin: Bool) -> List<u8>? {
  claim every rest: List<u8> {
    text_tokens((old self).text_with(chunk) + rest, rejoin)
      == (if result is some(drained) { tokens_of(drained) } else { [] })
        + text_tokens(@text() + rest, rejoin)
  }

  joint = @recent.size
  @add(chunk)
  if cuts.last_cut_near(@recent, joint, rejoin) is some(cut) { return @drain_before(cut, rejoin) }

  @fold(joint, rejoin)
  none
}

// Empties it, and returns a cleaned text that has its words and sentences.
pub fn Loose.drain(edit self, rejoin: Bool) -> List<u8> {
  claim tokens_of(result) == text_tokens((old self).text(), rejoin)
  claim @text().size == 0

  if @earlier.is_empty() { return prose.clean(@recent.take(), rejoin) }

  if @has_many_pairs() and not spells_pairs(@earlier, @recent, rejoin) {
    proof unspelled_pairs_keep_tokens(@earlier, @pairs, @recent, rejoin)
    @pairs = 0
  }

  @unfold()
  @earlier.extend(@recent.take())
  prose.clean(@earlier.take(), rejoin)
}

fn Loose.drain_before(edit self, cut: Size, rejoin: Bool) -> List<u8> {
  proved require is_cut(@recent, cut, rejoin)
  claim every rest: List<u8> {
    text_tokens((old self).text() + rest, rejoin)
      == tokens_of(result) + text_tokens(@text() + rest, rejoin)
  } by {
    cuts_keep_tokens((old self).unfolded(), old @recent, rest, cut, rejoin)
  }

  kept = @recent.split_off(cut)
  drained = @drain(rejoin)
  @recent = kept
  drained
}

// Counts the pairs of a long run that goes on past `recent[..joint]`.
fn Loose.fold(edit self, joint: Size, rejoin: Bool) {
  claim @has_tokens_of(old self, rejoin)

  // Three pairs may straddle the joint, or have been brought together by dropping a joiner there.
  from = max(joint - three_pairs.size - joiner_pair.size, 0)
  if @recent[from..].find_bytes(three_pairs) is some(at)
      and (from + at > 0 or @earlier.is_empty()) {
    @start_run(from + at + two_pairs.size, rejoin)
  }

  if not @earlier.is_empty() { @count_pairs() }
}

// Turns to the run that has two pairs before `recent[end]`.
fn Loose.start_run(edit self, end: Size, rejoin: Bool) {
  proved require end <= @recent.size and trimming.ends_in_pairs(@recent[..end])
  claim @has_tokens_of(old self, rejoin)

  // Only one run can be folded, so the last one's pairs are dropped or written out. Its end may be
  // yet to come, so they're only dropped if no end could put them in a word.
  if @has_many_pairs() and not may_spell_pairs(@earlier, rejoin) {
    prove every rest: List<u8> {
      text_tokens(@earlier + @recent + rest, rejoin) == text_tokens(@text() + rest, rejoin)
    } by {
      trimming.letters_keep_pairs(@earlier, @recent + rest, rejoin)
      unspelled_pairs_keep_tokens(@earlier, @pairs, @recent + rest, rejoin)
    }

    @pairs = 0
  }

  @unfold()
  @earlier.extend(@recent[..end])
  @recent.remove_range(0, end)
}

// Counts the pairs that `recent` begins with, but leaves one for `append_trimmed` to look back at.
fn Loose.count_pairs(edit self) {
  proved require not @earlier.is_empty()
  claim @text() == (old self).text()

  var counted: Size = 0
  while @recent[counted..].starts_with(two_pairs) {
    // Each pair that's counted stands for one that's about to be removed.
    invariant counted <= @recent.size and @unfolded() == (old self).unfolded() + @recent[..counted]

    counted += joiner_pair.size
    @pairs += 1
  }

  @recent.remove_range(0, counted)
}

// Writes the pairs out.
fn Loose.unfold(edit self) {
  claim @earlier == (old self).unfolded() and @pairs == 0 and @recent == old @recent

  for done in 0..replace(edit @pairs, 0) {
    invariant @earlier == with_pairs(old @earlier, done)

    @earlier.extend(joiner_pair)
  }
}

// Asking whether the pairs are in a word costs as much as `earlier` is long, so it's only done
// where dropping them could save more.
fn Loose.has_many_pairs(self) -> Bool { @pairs * joiner_pair.size > @earlier.size }

// Whether anything that might follow would put the run that ends `before` in a word. That takes a
// letter, and one is as good as another, so trying "a" answers for every text. `letters_keep_pairs`
// proves that.
fn may_spell_pairs(before: [u8], rejoin: Bool) -> Bool {
  proved require trimming.ends_in_pairs(before)

  spells_pairs(before, "a", rejoin)
}

// Whether the run that ends `before` is in a word if `after` follows it. There, one more pair adds
// all of its bytes. Anywhere else, it only adds two gaps.
fn spells_pairs(before: [u8], after: [u8], rejoin: Bool) -> Bool {
  proved require trimming.ends_in_pairs(before)
  claim result == ends_in_word(cleaned_to_pair(before, after, rejoin))

  proof trimming.one_more_pair(before, after, rejoin)
  prose.clean(before + joiner_pair + after, rejoin).size
    == prose.clean(before + after, rejoin).size + joiner_pair.size
}
