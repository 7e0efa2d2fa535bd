// Helpers for the masks that vector code makes.
import masks

// The same as `masks.bitmask_x64`, but quicker for tests of 32-bit numbers.
pub inline fn mask_of(is_set: fn(masks.Lane64) -> Bool) -> u64 {
  claim every k in 0..64 { has_bit(result, k) == is_set(k) }

  u64(masks.bitmask_x16(k => is_set(k)))
    | (u64(masks.bitmask_x16(k => is_set(k + 16))) << 16)
    | (u64(masks.bitmask_x16(k => is_set(k + 32))) << 32)
    | (u64(masks.bitmask_x16(k => is_set(k + 48))) << 48)
}

pub inline fn for_each(mask: u64, visit: fn(masks.Lane64)) {
  var rest = mask
  while rest != 0 {
    visit(masks.first_set_bit(rest))
    rest = masks.clear_first_set_bit(rest)
  }
}
