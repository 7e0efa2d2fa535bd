// Why what the plain pass makes of a character depends only on the bytes near it. So two texts that
// start alike are cleaned alike that far, and two that end alike are cleaned alike from there on.
// None of this is compiled.
import ./plain_pass {
  blank_size_before, blanks_end, cleaned_at, cleaned_before, ends_in_word, follows_hyphen,
  follows_hyphen_or_blank, has_blank, has_digit, has_letter, hyphen_size, is_blank_from,
  is_in_break, is_inside_char, role_at, sequel, width_at, word_goes_on,
}
import ./plain_steps { added_at, is_in_word }
import ./prose

// Whether two texts have the same characters up to `size`, and look the same from before there.
// That takes what a word, a number, a blank line or a break would go on with.
pub spec fn start_alike(a: [u8], b: [u8], size: Int, rejoin: Bool) -> Bool {
  have_same_start(a, b, size)
    and has_letter(a, size) == has_letter(b, size)
    and has_digit(a, size) == has_digit(b, size)
    and sequel(a, size) == sequel(b, size)
    and (blank_size_before(a, size) == 0 or is_blank_from(a, size) == is_blank_from(b, size))
    and (not rejoin or not follows_hyphen_or_blank(a, size) or go_on_alike(a, b, size))
}

pub spec fn have_same_start(a: [u8], b: [u8], size: Int) -> Bool {
  0 <= size <= min(a.size, b.size)
    and (every k in 0..size { a[k] == b[k] })
    and not is_inside_char(a, size)
    and not is_inside_char(b, size)
}

// After more than one line feed, no word goes on.
spec fn go_on_alike(a: [u8], b: [u8], at: Int) -> Bool {
  word_goes_on(a, at, 0) == word_goes_on(b, at, 0)
    and word_goes_on(a, at, 1) == word_goes_on(b, at, 1)
}

pub proof fn starts_are_cleaned_alike(a: [u8], b: [u8], size: Int, end: Int, rejoin: Bool) {
  require start_alike(a, b, size, rejoin), 0 <= end <= size
  claim cleaned_before(a, end, rejoin) == cleaned_before(b, end, rejoin)

  if end > 0 {
    at = end - 1
    starts_are_cleaned_alike(a, b, size, at, rejoin)
    earlier_chars_are_alike(a, b, size, at, ends_in_word(cleaned_before(a, at, rejoin)))
    earlier_neighbors_are_alike(a, b, size, at)
    if rejoin and hyphen_size(a, at) > 0 {
      earlier_breaks_are_alike(a, b, size, at + hyphen_size(a, at), 0)
    }
  }
}

proof fn earlier_roles_are_alike(a: [u8], b: [u8], size: Int, at: Int) {
  require have_same_start(a, b, size), at < size
  claim width_at(a, at) == width_at(b, at) and role_at(a, at) == role_at(b, at)
  claim at + width_at(a, at) <= size
}

pub proof fn earlier_neighbors_are_alike(a: [u8], b: [u8], size: Int, at: Int) {
  require have_same_start(a, b, size), 0 <= at < size
  claim is_inside_char(a, at) == is_inside_char(b, at)
  claim follows_hyphen_or_blank(a, at) == follows_hyphen_or_blank(b, at)
  claim has_blank(a, at) == has_blank(b, at) and hyphen_size(a, at) == hyphen_size(b, at)
  claim at + hyphen_size(a, at) <= size and has_digit(a, at - 1) == has_digit(b, at - 1)
}

proof fn earlier_chars_are_alike(a: [u8], b: [u8], size: Int, at: Int, follows_word: Bool) {
  require start_alike(a, b, size, false), 0 <= at < size
  claim cleaned_at(a, at, follows_word) == cleaned_at(b, at, follows_word)

  next = at + width_at(a, at)
  earlier_roles_are_alike(a, b, size, at)
  if next < size { earlier_roles_are_alike(a, b, size, next) }
  if a[at] == '\n' { prose.ascii_roles(a, at) }
  earlier_runs_are_alike(a, b, size, next)
}

proof fn earlier_runs_are_alike(a: [u8], b: [u8], size: Int, at: Int) {
  require start_alike(a, b, size, false), 0 <= at <= size
  decreases size - at
  claim sequel(a, at) == sequel(b, at)
  claim if blank_size_before(a, at) > 0 { is_blank_from(a, at) == is_blank_from(b, at) }

  if at < size {
    earlier_roles_are_alike(a, b, size, at)
    if width_at(a, at) > 0 { earlier_runs_are_alike(a, b, size, at + width_at(a, at)) }
  }
}

proof fn earlier_breaks_are_alike(a: [u8], b: [u8], size: Int, at: Int, line_feeds: Size) {
  require start_alike(a, b, size, true), 0 <= at <= size, follows_hyphen_or_blank(a, at)
  decreases size - at
  claim word_goes_on(a, at, line_feeds) == word_goes_on(b, at, line_feeds)

  if line_feeds > 1 {
    plain_steps.blank_lines_end_words(a, at, line_feeds)
    plain_steps.blank_lines_end_words(b, at, line_feeds)
  } else if at < size {
    earlier_roles_are_alike(a, b, size, at)
    if has_blank(a, at) {
      earlier_breaks_are_alike(a, b, size, at + width_at(a, at), line_feeds + Int(a[at] == '\n'))
    }
  }
}

// Whether two texts have the same characters from `i` and `j` on, and the plain pass makes the same
// of the first. If that's nothing, it has to be in a word in both texts or in neither.
pub spec fn end_alike(a: [u8], i: Int, b: [u8], j: Int, rejoin: Bool) -> Bool {
  have_same_end(a, i, b, j)
    and (i == a.size
      or (added_at(a, i, rejoin) == added_at(b, j, rejoin)
        and (added_at(a, i, rejoin).size > 0
          or is_in_word(a, i, rejoin) == is_in_word(b, j, rejoin))))
}

spec fn have_same_end(a: [u8], i: Int, b: [u8], j: Int) -> Bool {
  0 <= i <= a.size
    and 0 <= j <= b.size
    and a[i..] == b[j..]
    and not is_inside_char(a, i)
    and not is_inside_char(b, j)
}

pub proof fn ends_are_cleaned_alike(a: [u8], i: Int, b: [u8], j: Int, size: Int, rejoin: Bool) {
  require end_alike(a, i, b, j, rejoin), 0 <= size <= a.size - i

  spec start = cleaned_before(b, j, rejoin)
  spec later = cleaned_before(b, j + size, rejoin)
  claim start.is_prefix_of(later)
  claim cleaned_before(a, i + size, rejoin) == cleaned_before(a, i, rejoin) + later[start.size..]
  claim if size > 0 { (start + added_at(b, j, rejoin)).is_prefix_of(later) }

  if size > 1 {
    at = size - 1
    ends_are_cleaned_alike(a, i, b, j, at, rejoin)
    prove is_in_word(a, i + at, rejoin) == is_in_word(b, j + at, rejoin)
    later_chars_are_alike(a, i, b, j, at, is_in_word(a, i + at, rejoin))
  }
}

// Only the first character can look back at where the texts differ.
pub proof fn later_chars_are_alike(a: [u8], i: Int, b: [u8], j: Int, at: Int, follows_word: Bool) {
  require have_same_end(a, i, b, j), 0 <= at < a.size - i
  require at > 0 or look_back_alike(a, i, b, j)
  claim cleaned_at(a, i + at, follows_word) == cleaned_at(b, j + at, follows_word)
  claim is_inside_char(a, i + at) == is_inside_char(b, j + at)
  claim is_in_break(a, i + at) == is_in_break(b, j + at)

  later_roles_are_alike(a, i, b, j, at)
  later_roles_are_alike(a, i, b, j, at + width_at(a, i + at))
  later_runs_are_alike(a, i, b, j, at + width_at(a, i + at), 0)
  if at > 0 { later_neighbors_are_alike(a, i, b, j, at) }
}

spec fn look_back_alike(a: [u8], i: Int, b: [u8], j: Int) -> Bool {
  has_digit(a, i - 1) == has_digit(b, j - 1)
    and (not has_blank(a, i) or follows_hyphen_or_blank(a, i) == follows_hyphen_or_blank(b, j))
}

proof fn later_neighbors_are_alike(a: [u8], i: Int, b: [u8], j: Int, at: Int) {
  require have_same_end(a, i, b, j), 0 < at <= a.size - i
  claim is_inside_char(a, i + at) == is_inside_char(b, j + at)
  claim has_digit(a, i + at - 1) == has_digit(b, j + at - 1)
  claim blank_size_before(a, i + at) == blank_size_before(b, j + at)
  claim follows_hyphen(a, i + at) == follows_hyphen(b, j + at)

  later_roles_are_alike(a, i, b, j, at - 1)
  if at >= 2 { later_roles_are_alike(a, i, b, j, at - 2) }
  if at >= 3 { later_roles_are_alike(a, i, b, j, at - 3) }
}

proof fn later_roles_are_alike(a: [u8], i: Int, b: [u8], j: Int, at: Int) {
  require have_same_end(a, i, b, j), 0 <= at
  claim a.get(i + at) == b.get(j + at) and hyphen_size(a, i + at) == hyphen_size(b, j + at)
  claim width_at(a, i + at) == width_at(b, j + at) and role_at(a, i + at) == role_at(b, j + at)
}

pub proof fn later_runs_are_alike(a: [u8], i: Int, b: [u8], j: Int, at: Int, line_feeds: Int) {
  require have_same_end(a, i, b, j), 0 <= at
  decreases a.size - i - at
  claim sequel(a, i + at) == sequel(b, j + at)
  claim is_blank_from(a, i + at) == is_blank_from(b, j + at)
  claim word_goes_on(a, i + at, line_feeds) == word_goes_on(b, j + at, line_feeds)
  claim blanks_end(a, i + at) - i == blanks_end(b, j + at) - j

  later_roles_are_alike(a, i, b, j, at)
  if width_at(a, i + at) > 0 {
    next = at + width_at(a, i + at)
    later_runs_are_alike(a, i, b, j, next, line_feeds + Int(a[i + at] == '\n'))
  }
}

// A character that's whole in a chunk is the same in the file.
pub proof fn inner_role_is_kept(before: [u8], chunk: [u8], after: [u8], at: Int) {
  spec text = before + chunk + after

  require 0 <= at < chunk.size
  require width_at(chunk, at) > 0 or 0 < width_at(text, before.size + at) <= chunk.size - at

  claim width_at(text, before.size + at) == width_at(chunk, at)
  claim role_at(text, before.size + at) == role_at(chunk, at)
}
