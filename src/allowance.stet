// Decides how much text is held in memory from one pass to the next. The rest is read again.
//
// Holding text is much faster, but memory has to go to different phrases, and not to the size of
// the files. So text is only held for as long as it keeps bringing new words and new phrases.
import ./bits
import ./hashing { scramble }

// The amounts here are in tokens. One that's held takes two to eight bytes.
const always_allowed = 1 << 20
const tokens_per_word = 1024
const tokens_per_phrase = 4

// This also keeps the positions in a shard's boxes within 32 bits.
pub const most_tokens = 1 << 29

// The different words, and runs of five tokens, are estimated from those whose hashes begin with
// this many zeros. Every thread picks the same ones, so the estimates don't depend on who read
// what.
const word_sample_bits = 8
const phrase_sample_bits = 12

pub type Limit = Int where 0 <= it <= most_tokens

// Fingerprints of the words and runs that were picked from some text.
pub type Samples { words: List<u32> = [], phrases: List<u64> = [] }

pub fn Samples.new() -> Samples { Samples {} }

pub type Allowance {
  limit: Limit,
  spent: Size = 0,
  words: Set<u32> = Set(),
  phrases: Set<u64> = Set(),
}
  // What's held is within the limit, and in proportion to the different words and phrases.
  claim @spent <= @limit
  claim @spent <= always_allowed + tokens_per_word * (@words.size << word_sample_bits)
  claim @spent <= always_allowed + tokens_per_phrase * (@phrases.size << phrase_sample_bits)

pub fn Allowance.new(limit: Limit) -> Allowance { Allowance { limit } }

// Returns whether some more text, which had these samples, may be held.
pub fn Allowance.admit(edit self, tokens: Size, samples: Samples) -> Bool {
  claim @spent == old @spent + if result { tokens } else { 0 }

  @words.extend(samples.words)
  @phrases.extend(samples.phrases)
  earned = min(
    tokens_per_word * (@words.size << word_sample_bits),
    tokens_per_phrase * (@phrases.size << phrase_sample_bits),
  )

  if @spent + tokens > min(always_allowed + earned, @limit) { return false }
  @spent += tokens
  true
}

pub fn Samples.add_word(edit self, hash: u32) {
  if hash >> (32 - word_sample_bits) == 0 { @words.push(hash) }
}

// `hashes` has a hash of each token of a stretch of text. A short stretch isn't sampled.
pub simd fn Samples.add_phrases(edit self, hashes: [u32]) {
  for start in 0..hashes.size - 4 by 64 {
    // The last group may overlap the one before, since a run that's sampled twice only counts once.
    group = hashes.slice(min(start, hashes.size - 68), min(start + 68, hashes.size)) else return
    chosen = bits.mask_of(k => {
      hash = group[k] +% 3 *% group[k + 1] +% 5 *% group[k + 2] +% 9 *% group[k + 3] -% group[k + 4]
      hash >> (32 - phrase_sample_bits) == 0
    })

    bits.for_each(chosen, k => {
      var fingerprint: u64 = 0
      for hash in group[k..k + 5] { fingerprint = scramble(hash, fingerprint) }
      @phrases.push(fingerprint)
    })
  }
}
