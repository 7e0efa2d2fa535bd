// Why what the plain pass makes of a character depends only on the bytes near it. So two texts that
// start alike are cleaned alike that far. None of this is compiled.
part of prose

// Whether two texts have the same characters up to `size`, and look the same from before there.
// That takes what a word, a number, a blank line or a break would go on with.
spec fn start_alike(a: [u8], b: [u8], size: Int, rejoin: Bool) -> Bool {
  have_same_start(a, b, size)
    and has_letter(a, size) == has_letter(b, size)
    and has_digit(a, size) == has_digit(b, size)
    and sequel(a, size) == sequel(b, size)
    and (blank_size_before(a, size) == 0 or is_blank_from(a, size) == is_blank_from(b, size))
    and (not rejoin or not follows_hyphen_or_blank(a, size) or go_on_alike(a, b, size))
}

spec fn have_same_start(a: [u8], b: [u8], size: Int) -> Bool {
  0 <= size <= min(a.size, b.size)
    and (every k in 0..size { a[k] == b[k] })
    and not is_inside_char(a, size)
    and not is_inside_char(b, size)
}

// After more than one line feed, no word goes on.
spec fn go_on_alike(a: [u8], b: [u8], at: Int) -> Bool {
  word_goes_on(a, at, 0) == word_goes_on(b, at, 0)
    and word_goes_on(a, at, 1) == word_goes_on(b, at, 1)
}

proof fn starts_are_cleaned_alike(a: [u8], b: [u8], size: Int, end: Int, rejoin: Bool) {
  require start_alike(a, b, size, rejoin), 0 <= end <= size
  claim cleaned_before(a, end, rejoin) == cleaned_before(b, end, rejoin)

  if end > 0 {
    at = end - 1
    starts_are_cleaned_alike(a, b, size, at, rejoin)
    earlier_chars_are_alike(a, b, size, at, ends_in_word(cleaned_before(a, at, rejoin)))
    earlier_neighbors_are_alike(a, b, size, at)
    if rejoin and hyphen_size(a, at) > 0 {
      earlier_breaks_are_alike(a, b, size, at + hyphen_size(a, at), 0)
    }
  }
}

proof fn earlier_roles_are_alike(a: [u8], b: [u8], size: Int, at: Int) {
  require have_same_start(a, b, size), at < size
  claim width_at(a, at) == width_at(b, at) and role_at(a, at) == role_at(b, at)
  claim at + width_at(a, at) <= size
}

proof fn earlier_neighbors_are_alike(a: [u8], b: [u8], size: Int, at: Int) {
  require have_same_start(a, b, size), 0 <= at < size
  claim is_inside_char(a, at) == is_inside_char(b, at)
  claim follows_hyphen_or_blank(a, at) == follows_hyphen_or_blank(b, at)
  claim has_blank(a, at) == has_blank(b, at) and hyphen_size(a, at) == hyphen_size(b, at)
  claim at + hyphen_size(a, at) <= size and has_digit(a, at - 1) == has_digit(b, at - 1)

  earlier_roles_are_alike(a, b, size, at)
  earlier_roles_are_alike(a, b, size, at - 1)
  earlier_roles_are_alike(a, b, size, at - 2)
  earlier_roles_are_alike(a, b, size, at - 3)
  earlier_roles_are_alike(a, b, size, at - 4)
}

proof fn earlier_chars_are_alike(a: [u8], b: [u8], size: Int, at: Int, follows_word: Bool) {
  require start_alike(a, b, size, false), 0 <= at < size
  claim cleaned_at(a, at, follows_word) == cleaned_at(b, at, follows_word)

  next = at + width_at(a, at)
  earlier_roles_are_alike(a, b, size, at)
  if next < size { earlier_roles_are_alike(a, b, size, next) }
  if a[at] == '\n' { ascii_roles(a, at) }
  earlier_runs_are_alike(a, b, size, next)
}

proof fn earlier_runs_are_alike(a: [u8], b: [u8], size: Int, at: Int) {
  require start_alike(a, b, size, false), 0 <= at <= size
  decreases size - at
  claim sequel(a, at) == sequel(b, at)
  claim if blank_size_before(a, at) > 0 { is_blank_from(a, at) == is_blank_from(b, at) }

  if at < size {
    earlier_roles_are_alike(a, b, size, at)
    if width_at(a, at) > 0 { earlier_runs_are_alike(a, b, size, at + width_at(a, at)) }
  }
}

proof fn earlier_breaks_are_alike(a: [u8], b: [u8], size: Int, at: Int, line_feeds: Size) {
  require start_alike(a, b, size, true), 0 <= at <= size, follows_hyphen_or_blank(a, at)
  decreases size - at
  claim word_goes_on(a, at, line_feeds) == word_goes_on(b, at, line_feeds)

  if line_feeds > 1 {
    blank_lines_end_words(a, at, line_feeds)
    blank_lines_end_words(b, at, line_feeds)
  } else if at < size {
    earlier_roles_are_alike(a, b, size, at)
    if has_blank(a, at) {
      earlier_breaks_are_alike(a, b, size, at + width_at(a, at), line_feeds + Int(a[at] == '\n'))
    }
  }
}
