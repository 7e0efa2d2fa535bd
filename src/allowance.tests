import random

// Offers batches of 50,000 tokens until one is refused, and returns how many tokens were held.
fn held(limit: Limit, words: Size, different_batches: Int) -> Int {
  batches = List.filled_by(different_batches, batch => {
    var rng = random.new(batch), samples = Samples.new()
    samples.add_phrases(List.filled_by(50_000, _ => u32(rng.below(1 << 32))))

    // These are spread evenly, so their estimate is exact.
    for word in 0..words { samples.add_word(u32((word << 32) / words)) }
    samples
  })

  var allowance = Allowance.new(limit), count = 0
  while allowance.admit(50_000, 0, batches[count % batches.size]) { count += 1 }
  count * 50_000
}

test "varied text is held up to the limit" {
  expect held(2_000_000 * bytes_per_token, 4096, 40) == 2_000_000
  expect held(2_000_000 * bytes_per_token - 1, 4096, 40) == 1_950_000
}

test "text that repeats stops being held" {
  // It has half a million different phrases, and the estimate of that may be a little off.
  expect 2_500_000 < held(no_limit, 4096, 10) < 3_500_000
}

test "text that has few words stops being held" { expect held(no_limit, 256, 40) == 1_300_000 }

test "a limit of 0 holds nothing" { expect held(0, 4096, 1) == 0 }

test "a large limit doesn't raise what's held" {
  expect held(limit_of(1_000_000), 256, 40) == 1_300_000
}

test limit_of {
  none            => no_limit
  0               => 0
  3               => 3_145_728
  Int.max_value() => no_limit
}
