// The order of the list, and why a walk of the tree gives it. None of this is compiled.
part of ranking

// Whether every phrase is listed before all that are rarer, and all that tie with it and are later
// in byte order.
spec fn is_ranked(runs: [Run], words: Spellings) -> Bool {
  (every run in runs { is_in_byte_order(run.phrases, words) }) and every j in 0..runs.size {
    every i in 0..j { goes_before(runs[i], runs[j], words) }
  }
}

spec fn is_in_byte_order(phrases: [Words], words: Spellings) -> Bool {
  every j in 0..phrases.size {
    every i in 0..j { spelled(phrases[i], words).less(spelled(phrases[j], words)) }
  }
}

spec fn goes_before(run: Run, later: Run, words: Spellings) -> Bool {
  if run.count != later.count { return run.count > later.count }
  every a in run.phrases {
    every b in later.phrases { spelled(a, words).less(spelled(b, words)) }
  }
}

// A phrase as it's printed, with spaces between its words.
spec fn spelled(phrase: Words, words: Spellings) -> [u8] { spelled_from(phrase, words, 0) }

spec fn spelled_from(phrase: Words, words: Spellings, at: Int) -> [u8] {
  decreases longest_phrase - at
  claim at == 0 or result.size == 0 or result[0] == ' '

  if at < 0 or at >= longest_phrase or phrase[at] == 0 { return [] }
  rest = words.word(phrase[at] - 1) + spelled_from(phrase, words, at + 1)
  if at == 0 { rest } else { [' '] + rest }
}

pub spec fn is_sorted_vocabulary(words: Spellings) -> Bool {
  every i in 0..words.bounds.size - 1 { is_in_place(words, i) }
}

spec fn is_in_place(words: Spellings, i: Int) -> Bool {
  words.word(i).size > 0
    and (every byte in words.word(i) { byte > ' ' })
    and (i == 0 or words.word(i - 1).less(words.word(i)))
}

spec fn are_sorted_layers(layers: [List<Node>]) -> Bool {
  1 <= layers.size <= longest_phrase
    and (every rank, node in layers[0] { node.word == rank })
    and every layer in layers { is_sorted_layer(layer, layers[0].size) }
}

pub spec fn is_sorted_layer(layer: [Node], word_count: Int) -> Bool {
  every i, node in layer {
    node.word < word_count and (i == 0 or layer[i - 1].order() < node.order())
  }
}

// Whether the last node that a walk met at this depth has this word, and is on the walk's path.
spec fn was_just_met(
  layers: [List<Node>],
  next: [Int; longest_phrase],
  depth: Int,
  word: u32,
) -> Bool {
  require 0 <= depth < layers.size <= longest_phrase

  layers[depth].get(next[depth] - 1) is some(node)
    and node.word + 1 == word
    and (depth == 0 or node.parent == next[depth - 1] - 1)
}

// The ranks of a phrase's words, as the digits of one number.
spec fn value_of(phrase: Words) -> Int {
  base = 1 << 32
  (((Int(phrase[0]) * base + phrase[1]) * base + phrase[2]) * base + phrase[3]) * base + phrase[4]
}

spec fn is_phrase(phrase: Words, word_count: Int) -> Bool {
  every at in 0..longest_phrase {
    phrase[at] <= word_count and (at == 0 or phrase[at] == 0 or phrase[at - 1] != 0)
  }
}

spec fn rise(phrases: [Words], word_count: Int, first: Int, end: Int) -> Bool {
  (every phrase in phrases {
    is_phrase(phrase, word_count) and max(first, 0) < phrase[0] <= end
  })
    and every j in 0..phrases.size {
      every i in 0..j { value_of(phrases[i]) < value_of(phrases[j]) }
    }
}

spec fn rise_to(phrases: [Words], last: Words, word_count: Int, first: Int, end: Int) -> Bool {
  rise(phrases, word_count, first, end)
    and every phrase in phrases { value_of(phrase) <= value_of(last) }
}

spec fn ties_rise(run: Run, later: Run) -> Bool {
  run.count != later.count or every a in run.phrases {
    every b in later.phrases { value_of(a) < value_of(b) }
  }
}

// Whether these are in order of their ranks wherever they tie, and begin with words in this range.
spec fn are_walked(runs: [Run], word_count: Int, first: Int, end: Int) -> Bool {
  (every run in runs { rise(run.phrases, word_count, first, end) }) and every j in 0..runs.size {
    every i in 0..j { ties_rise(runs[i], runs[j]) }
  }
}

proof fn ranks_give_byte_order(runs: [Run], words: Spellings, first: Int, end: Int) {
  require is_sorted_vocabulary(words), are_walked(runs, words.bounds.size - 1, first, end)
  require every j in 0..runs.size {
    every i in 0..j { runs[i].count >= runs[j].count }
  }

  claim is_ranked(runs, words)

  prove every a: Words {
    every b: Words {
      if is_phrase(b, words.bounds.size - 1) and value_of(a) < value_of(b) {
        spelled(a, words).less(spelled(b, words))
      }
    }
  } by {
    phrases_rise(a, b, words)
  }
}

proof fn phrases_rise(a: Words, b: Words, words: Spellings) {
  require is_sorted_vocabulary(words),
    is_phrase(b, words.bounds.size - 1),
    value_of(a) < value_of(b)
  claim spelled(a, words).less(spelled(b, words))

  at = if a[0] != b[0] {
    0
  } else if a[1] != b[1] {
    1
  } else if a[2] != b[2] {
    2
  } else if a[3] != b[3] {
    3
  } else {
    4
  }

  endings_rise(a, b, words, 0, at)
}

// The phrases first differ at word `differs`.
proof fn endings_rise(a: Words, b: Words, words: Spellings, from: Int, differs: Int) {
  require is_sorted_vocabulary(words), is_phrase(b, words.bounds.size - 1)
  require 0 <= from <= differs < longest_phrase, a[differs] < b[differs]
  require every at in 0..differs { a[at] == b[at] }
  decreases differs - from
  claim b[from] != 0 and spelled_from(a, words, from).less(spelled_from(b, words, from))

  (word, other) = (words.word(Int(a[from]) - 1), words.word(Int(b[from]) - 1))
  (rest, other_rest) = (spelled_from(a, words, from + 1), spelled_from(b, words, from + 1))
  if from < differs {
    endings_rise(a, b, words, from + 1, differs)
  } else if a[from] != 0 {
    words_rise(words, a[from] - 1, b[from] - 1)
    a_space_sorts_first(word, rest, other, other_rest)
  } else {
    prove is_in_place(words, b[from] - 1)
  }
}

pub proof fn words_rise(words: Spellings, i: Int, j: Int) {
  require is_sorted_vocabulary(words), 0 <= i < j < words.bounds.size - 1
  claim words.word(i).less(words.word(j))

  if i < j - 1 { words_rise(words, i, j - 1) }
}

proof fn a_space_sorts_first(word: [u8], rest: [u8], other: [u8], other_rest: [u8]) {
  require word.less(other), rest.size == 0 or rest[0] == ' ', every byte in other { byte > ' ' }
  claim (word + rest).less(other + other_rest)

  if word.size > 0 and word[0] == other[0] {
    a_space_sorts_first(word[1..], rest, other[1..], other_rest)
  }
}
