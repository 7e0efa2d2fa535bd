// A phrase of two or more words is known by a pair of ids: that of the phrase without its last
// word, and that of the phrase without its first. "a b c" is the pair of "a b" and "b c". Only
// frequent phrases have ids, so a phrase can't even be named unless both of those parts are
// frequent.
import ./listing { Id, no_id }

pub type Pair { pub readonly bits: u64 }

pub inline fn Pair.new(front: Id, back: Id) -> Pair {
  // Different phrases never share a pair.
  claim result.front() == front and result.back() == back

  Pair { bits: (u64(front) << 32) | u64(back) }
}

pub inline fn Pair.front(self) -> Id { Id(@bits >> 32) }
pub inline fn Pair.back(self) -> Id { Id(@bits & 0xffff_ffff) }

// `pairs[i]` starts at the word whose position is `places[i]`.
pub data Candidates { pairs: List<Pair>, places: List<Size> }

// `ids[i]` is the id of the phrase of some length that starts at word i. Returns the phrases that
// are one word longer and whose two parts both have ids.
pub fn candidates(ids: [Id]) -> Candidates {
  // A stop or a rare part has no id, and no candidate includes one.
  claim result.pairs.size == result.places.size
  claim every k, place in result.places { is_candidate(ids, place, result.pairs[k]) }

  // Every other phrase is a candidate, once.
  claim result.places == starts_before(ids, max(ids.size - 1, 0))

  var pairs = List.filled(ids.size, Pair(no_id, no_id)), places = List<Size>.filled(ids.size, 0)
  var kept: Size = 0
  for i in 1..ids.size {
    // A branch here would be hard to predict, so each pair is written, and maybe overwritten.
    pairs[kept] = Pair(ids[i - 1], ids[i])
    places[kept] = i - 1
    kept += Int((ids[i - 1] != no_id) & (ids[i] != no_id))
  }

  pairs.truncate(kept)
  places.truncate(kept)
  Candidates { pairs, places }
}

spec fn is_candidate(ids: [Id], place: Int, pair: Pair) -> Bool {
  0 <= place < ids.size - 1
    and ids[place] != no_id
    and pair.front() == ids[place]
    and ids[place + 1] != no_id
    and pair.back() == ids[place + 1]
}

// The places before `end` at which two ids in a row start.
spec fn starts_before(ids: [Id], end: Int) -> [Int] {
  if end <= 0 or end >= ids.size { return [] }
  starts_before(ids, end - 1)
    + if ids[end - 1] != no_id and ids[end] != no_id { [end - 1] } else { [] }
}
