// What a lookup gives, and why leaving out a repeated group changes none. None of this is compiled.
//
// A chain has the words of the groups for one start, from the longest context down to the empty
// one. Where there's no such group, it has an empty list.
part of compacting

// What a lookup has once it has taken the chain's words, if it had `found` already.
spec fn lookup(found: [Int], chain: [List<Int>], keep: Int) -> [Int] {
  decreases chain.size
  claim found.is_prefix_of(result)

  group = chain.first() else return found
  lookup(taken(found, group, keep), chain[1..], keep)
}

// Takes a group's words in order, skips those that were found already, and stops at `keep`.
spec fn taken(found: [Int], group: [Int], keep: Int) -> [Int] {
  claim found.is_prefix_of(result)
  claim result.size >= keep or every word in group { result.has(word) }

  word = group.last() else return found
  before = taken(found, group[..group.size - 1], keep)
  if before.size >= keep or before.has(word) { before } else { before + [word] }
}

// Whether the chain's first group is left out. The empty context's never is.
spec fn is_left_out(chain: [List<Int>]) -> Bool {
  chain.size > 1 and chain[0].is_prefix_of(chain[1])
}

spec fn compacted(chain: [List<Int>]) -> [List<Int>] {
  group = chain.first() else return []
  [if is_left_out(chain) { [] } else { group }] + compacted(chain[1..])
}

// Every lookup gives the same words in the same order with --compact as without it.
pub proof fn compacting_keeps_lookups(found: [Int], chain: [List<Int>], keep: Int) {
  decreases chain.size
  claim lookup(found, compacted(chain), keep) == lookup(found, chain, keep)

  if chain.size > 0 {
    if is_left_out(chain) {
      compacting_keeps_lookups(found, chain[1..], keep)
      beginnings_add_nothing(found, chain[0], chain[1], keep)
    } else {
      compacting_keeps_lookups(taken(found, chain[0], keep), chain[1..], keep)
    }
  }
}

// A group is left out exactly when its context's lookup is that of the shorter context.
pub proof fn only_repeated_lookups_are_left_out(chain: [List<Int>], keep: Int) {
  require chain.size > 1, chain[0].size <= chain[1].size <= keep
  require are_different(chain[0]), are_different(chain[1])
  claim is_left_out(chain) == (lookup([], chain, keep) == lookup([], chain[1..], keep))

  // Each lookup begins with its own context's group, so if they're equal, one begins the other.
  first_groups_are_taken_whole(chain[0], keep)
  first_groups_are_taken_whole(chain[1], keep)
  if is_left_out(chain) { beginnings_add_nothing([], chain[0], chain[1], keep) }
}

spec fn are_different(words: [Int]) -> Bool {
  every j in 0..words.size {
    every i in 0..j { words[i] != words[j] }
  }
}

proof fn first_groups_are_taken_whole(group: [Int], keep: Int) {
  require group.size <= keep, are_different(group)
  claim taken([], group, keep) == group

  if group.size > 0 { first_groups_are_taken_whole(group[..group.size - 1], keep) }
}

proof fn beginnings_add_nothing(found: [Int], beginning: [Int], group: [Int], keep: Int) {
  require beginning.is_prefix_of(group)
  decreases group.size
  claim taken(taken(found, beginning, keep), group, keep) == taken(found, group, keep)

  if beginning.size < group.size {
    beginnings_add_nothing(found, beginning, group[..group.size - 1], keep)
  } else {
    found_words_add_nothing(taken(found, group, keep), group, keep)
  }
}

proof fn found_words_add_nothing(found: [Int], group: [Int], keep: Int) {
  require found.size >= keep or every word in group { found.has(word) }
  claim taken(found, group, keep) == found

  if group.size > 0 {
    found_words_add_nothing(found, group[..group.size - 1], keep)
  }
}

// Given the right standings, the code leaves out the groups that `is_left_out` does. A word is
// known here by the id of the shorter context's phrase for it.
pub proof fn repeated_groups_are_left_out(
  standings: Standings,
  group: Group,
  layer: [Node],
  own: [Int],
  shorter: [Int],
) {
  require own.size == group.picks.size
  require every i, pick in group.picks {
    pick.rank < layer.size and own[i] == layer[pick.rank].back
  }

  require every id in own { standings.agree_with(shorter, id, group.letters) }
  require are_different(shorter)
  claim standings.is_repeated_by(group, layer) == is_left_out([own, shorter])
}

// Whether this phrase's standing is its place in the group, or 0 if it isn't there.
spec fn Standings.agree_with(self, group: [Int], id: Int, letters: Int) -> Bool {
  rank = @ranks.get(id - 1) else return false
  standing = @rows.get(Int(rank) * @columns + letters) else return false
  if standing == 0 { not group.has(id) } else { group.get(Int(standing) - 1) == id }
}
