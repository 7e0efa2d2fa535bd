// Decides how much text is held in memory from one pass to the next. The rest is read again.
//
// Holding text is much faster, but memory has to go to different phrases, and not to the size of
// the files. So text is only held where it keeps bringing new words and new phrases, and fits in
// the limit that `--hold` gives. Each batch is judged in its turn, even after one is refused.
import ./bits
import ./hashing { scramble }

// These amounts are in tokens. One that's held usually takes two to eight bytes.
const always_allowed = 1 << 20
const tokens_per_word = 1024
const tokens_per_phrase = 4

// This also keeps the positions in a shard's boxes within 32 bits.
const most_tokens = 1 << 29

// The different words, and runs of five tokens, are estimated from those whose hashes begin with
// this many zeros. Every thread picks the same ones, so the estimates don't depend on who read
// what.
const word_sample_bits = 8
const phrase_sample_bits = 12

// The most bytes that are kept for a held token at once. That's just over 1 in its sheet and up to
// 7 in its box, and 10 in a sieve, which has every token if the text repeats one phrase. The rest
// is for the lists' spare room.
const bytes_per_token = 24

// Held edges are copied into a seam for each of four lengths, and once more when one is drained.
// Lower case can make those copies half as long again.
const copies_of_edges = 10

// The most bytes that held text may take.
pub type Limit = Int where it >= 0

pub const no_limit: Limit = Int.max_value()

pub type Mebibytes = Int where it >= 0

pub fn limit_of(hold: Mebibytes?) -> Limit {
  claim if hold is some(mebibytes) { result <= mebibytes << 20 } else { result == no_limit }
  claim if hold is some(mebibytes) and result < no_limit { result == mebibytes << 20 }

  hold?.checked_mul(1 << 20) else no_limit
}

// Fingerprints of the words and runs that were picked from some text.
pub type Samples { words: List<u32> = [], phrases: List<u64> = [] }

pub fn Samples.new() -> Samples { Samples {} }

pub type Allowance {
  limit: Limit,
  spent: Size = 0,
  bytes: Int = 0,  // The most that what's held can take.
  words: Set<u32> = Set(),
  phrases: Set<u64> = Set(),
}
  // What's held is within the limits, and in proportion to the different words and phrases.
  claim 0 <= @bytes <= @limit and @spent <= most_tokens
  claim @spent <= always_allowed + tokens_per_word * (@words.size << word_sample_bits)
  claim @spent <= always_allowed + tokens_per_phrase * (@phrases.size << phrase_sample_bits)

pub fn Allowance.new(limit: Limit) -> Allowance { Allowance { limit } }

// Returns whether some more text may be held, which had these samples and these bytes in its edges.
pub fn Allowance.admit(edit self, tokens: Size, edge_bytes: Size, samples: Samples) -> Bool {
  claim @spent == old @spent + if result { tokens + edge_bytes / 4 } else { 0 }
  claim @bytes
    == old @bytes + if result { bytes_per_token * tokens + copies_of_edges * edge_bytes } else { 0 }

  // The limit never moves, and one of 0 lets nothing be held.
  claim @limit == old @limit
  claim if result and @limit == 0 { tokens == 0 and edge_bytes == 0 }

  // Samples that could earn nothing more would only take memory.
  if @earned_by_words() < most_tokens { @words.extend(samples.words) }
  if @earned_by_phrases() < most_tokens { @phrases.extend(samples.phrases) }
  earned = min(@earned_by_words(), @earned_by_phrases())

  // Edges are charged for too, at about the bytes that a token takes.
  spent = @spent + tokens + edge_bytes / 4
  bytes = bytes_per_token * tokens + copies_of_edges * edge_bytes
  if spent > min(always_allowed + earned, most_tokens) or bytes > @limit - @bytes { return false }
  @spent = spent
  @bytes += bytes
  true
}

fn Allowance.earned_by_words(self) -> Int { tokens_per_word * (@words.size << word_sample_bits) }

fn Allowance.earned_by_phrases(self) -> Int {
  tokens_per_phrase * (@phrases.size << phrase_sample_bits)
}

pub fn Samples.add_word(edit self, hash: u32) {
  if hash >> (32 - word_sample_bits) == 0 { @words.push(hash) }
}

// `hashes` has a hash of each token of a stretch of text. A short stretch isn't sampled.
pub simd fn Samples.add_phrases(edit self, hashes: [u32]) {
  for start in 0..hashes.size - 4 by 64 {
    // The last group may overlap the one before, since a run that's sampled twice only counts once.
    group = hashes.slice(min(start, hashes.size - 68), min(start + 68, hashes.size)) else return
    chosen = bits.mask_of(k => {
      hash = group[k] +% 3 *% group[k + 1] +% 5 *% group[k + 2] +% 9 *% group[k + 3] -% group[k + 4]
      hash >> (32 - phrase_sample_bits) == 0
    })

    bits.for_each(chosen, k => {
      var fingerprint: u64 = 0
      for hash in group[k..k + 5] { fingerprint = scramble(hash, fingerprint) }
      @phrases.push(fingerprint)
    })
  }
}
