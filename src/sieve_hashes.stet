// Why a sieve can tell keys apart by their hashes. None of this is compiled.
part of sieve

spec fn factor_of(odd: u64, width: Width) -> u64 { odd <<% (64 - 8 * width) }

spec fn key_for(hash: Hash, undo: u64, width: Width) -> PackedKey {
  claim boxes.fits(result, width)

  (hash *% undo) >> (64 - 8 * width)
}

// A hash gives back its key, so different keys have different hashes.
pub proof fn hashes_are_undone(key: PackedKey, odd: u64, undo: u64, width: Width) {
  require odd *% undo == 1, boxes.fits(key, width)
  claim key_for(key *% factor_of(odd, width), undo, width) == key
  claim key *% factor_of(odd, width) != no_hash

  shift_moves(key, odd, width)
  products_associate(key <<% (64 - 8 * width), odd, undo)
  prove factor_of(odd, width) % 2 == 0
}

// The bytes that are loaded along with a key make no difference to its hash.
pub proof fn later_bytes_vanish(loaded: u64, odd: u64, width: Width) {
  spec key = loaded & u64((1 << (8 * width)) - 1)
  claim loaded *% factor_of(odd, width) == key *% factor_of(odd, width)

  shift_moves(loaded, odd, width)
  shift_moves(key, odd, width)
  prove loaded <<% (64 - 8 * width) == key <<% (64 - 8 * width)
}

proof fn shift_moves(key: u64, odd: u64, width: Width) {
  claim key *% factor_of(odd, width) == (key <<% (64 - 8 * width)) *% odd
}

proof fn products_associate(a: u64, b: u64, c: u64) { claim (a *% b) *% c == a *% (b *% c) }

// After this many steps, `inverse` is right modulo this.
spec fn right_below(step: Int) -> Int {
  match step {
    0 => 1 << 2
    1 => 1 << 4
    2 => 1 << 8
    3 => 1 << 16
    4 => 1 << 32
    else => 1 << 64
  }
}

proof fn right_bits_double(odd: u64, close: u64, step: Int) {
  require 0 <= step < 5, (odd *% close) % right_below(step) == 1
  claim (odd *% (close *% (2 -% odd *% close))) % right_below(step + 1) == 1

  product = odd *% close
  products_associate(odd, close, 2 -% product)
  error = Int(product) / right_below(step)
  prove product == error * right_below(step) + 1
  prove product * (2 - product) == 1 - error * error * right_below(step + 1)
  prove (product *% (2 -% product)) % right_below(step + 1) == 1
}
