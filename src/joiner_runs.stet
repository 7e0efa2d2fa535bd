// Why a long run of joiners needn't be held whole. None of this is compiled.
part of prose

pub spec fn without_spare_joiner(text: [u8]) -> [u8] {
  end = text.size - joiner_size_before(text, text.size)
  start = end - joiner_size_before(text, end)
  is_spare = start < end < text.size
    and follows_joiner(text, start)
    and (end - start == 2 or text[start - 1] == text[end - 1])
  if is_spare { text[..start] + text[end..] } else { text }
}
