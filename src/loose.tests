// What the seam's tests need to know of how loose bytes are kept.

// A run is only folded from its third pair on.
pub const unfolded_run_size = three_pairs.size

pub fn kept_bytes(loose: Loose) -> Size { loose.earlier.size + loose.recent.size }
