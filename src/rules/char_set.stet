// Which character is at a place in some bytes.

part of char_set

// The character whose bytes begin at `at`, if one does.
pub spec fn char_in(bytes: [u8], at: Int) -> Char? {
  claim if result is some(char) {
    0 <= at < bytes.size
      and utf8_whole(bytes, at)
      and Int(char) == utf8_point(bytes, at)
      and char.utf8_size() == utf8_width(bytes[at])
  }

  claim (result is not none) == (0 <= at < bytes.size and utf8_whole(bytes, at))

  if 0 <= at < bytes.size and utf8_whole(bytes, at) {
    Char.of(u32(utf8_point(bytes, at)))
  } else {
    none
  }
}

pub spec fn CharSet.is_at(self, bytes: [u8], at: Int) -> Bool {
  char_in(bytes, at) is some(char) and @has(char)
}
