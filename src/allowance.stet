// Decides how much text is held in memory from one pass to the next. The rest is read again.
//
// Holding text is much faster, but memory has to go to different phrases, and not to the size of
// the files. So text is only held for as long as it keeps bringing new words and new phrases.
import ./bits
import ./hashing { scramble }

// The amounts here are in tokens. One that's held takes two to six bytes.
const always_allowed = 1 << 20
const tokens_per_word = 1024
const tokens_per_phrase = 4

// This also keeps the positions in a shard's boxes within 32 bits.
pub const most_tokens = 1 << 29

// Different phrases are estimated from the runs of five tokens whose hash begins with this many
// zeros.
const sample_bits = 12

pub type Limit = Int where 0 <= it <= most_tokens

pub type Allowance { limit: Limit, spent: Size = 0, words: Size = 0, samples: Set<u64> = Set() }

pub fn Allowance.new(limit: Limit) -> Allowance { Allowance { limit } }

// Returns whether some more text may be held. `words` is a number of different words that have been
// seen, and `samples` is what `sample` found in that text.
pub fn Allowance.admit(edit self, tokens: Size, words: Size, samples: [u64]) -> Bool {
  @words = max(@words, words)
  @samples.extend(samples)
  phrases = @samples.size << sample_bits
  earned = min(tokens_per_word * @words, tokens_per_phrase * phrases)
  if @spent + tokens > min(always_allowed + earned, @limit) { return false }

  @spent += tokens
  true
}

// Adds a fingerprint of each sampled run. `hashes` has a hash of each token.
pub simd fn sample(hashes: [u32], edit samples: List<u64>) {
  for start in 0..hashes.size - 4 by 64 {
    // The last group may overlap the one before, since a run that's sampled twice only counts once.
    group = hashes.slice(min(start, hashes.size - 68), min(start + 68, hashes.size)) else return
    chosen = bits.mask_of(k => {
      hash = group[k] +% 3 *% group[k + 1] +% 5 *% group[k + 2] +% 9 *% group[k + 3] -% group[k + 4]
      hash >> (32 - sample_bits) == 0
    })

    bits.for_each(chosen, k => {
      var fingerprint: u64 = 0
      for hash in group[k..k + 5] { fingerprint = scramble(hash, fingerprint) }
      samples.push(fingerprint)
    })
  }
}
