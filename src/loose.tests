// The seam's tests measure its memory by this.
pub fn kept_bytes(loose: Loose) -> Size { loose.earlier.size + loose.recent.size }
