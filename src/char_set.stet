// The set of characters that a table escapes, and the search for the next one in a text.

part rules/char_set

// The characters from `first` to `last`, including both.
pub data CharRange { first: Char, last: Char }

// Most tables only escape ASCII, so that's kept apart, where it can be searched for in bulk.
pub type CharSet {
  ascii: AsciiSet,
  other_ascii: AsciiSet,
  wide_chars: Set<Char>,
  wide_ranges: List<CharRange>,
}
  claim every byte: u8 {
    @other_ascii.has(byte) == (byte < 128 and not @ascii.has(byte))
  }

pub fn CharSet.new(chars: [Char], ranges: [CharRange]) -> CharSet {
  claim every char: Char {
    result.has(char) == (chars.has(char) or is_in_ranges(char, ranges))
  }

  ascii = ascii_set_where(byte => chars.has(Char(byte)) or is_in_ranges(Char(byte), ranges))
  CharSet {
    ascii,
    other_ascii: ascii_set_where(byte => not ascii.has(byte)),
    wide_chars: Set.of(chars.filter(char => Int(char) >= 128)),
    wide_ranges: ranges.filter(range => Int(range.last) >= 128),
  }
}

pub fn is_in_ranges(char: Char, ranges: [CharRange]) -> Bool {
  ranges.any(range => range.first <= char <= range.last)
}

pub fn CharSet.has(self, char: Char) -> Bool {
  if Int(char) < 128 { return @ascii.has(u8(Int(char))) }
  is_in_ranges(char, @wide_ranges) or @wide_chars.has(char)
}

// Returns the offset of the first of the set's characters at or after `start`, or the text's size
// if there's none.
pub fn CharSet.find_or_end(self, text: Str, start: Size) -> Size {
  require text.is_boundary(start)

  claim start <= result <= text.size and text.is_boundary(result)
  claim result == text.size or @is_at(text, result)
  claim every at in start..result { not @is_at(text, at) }

  if @wide_chars.is_empty() and @wide_ranges.is_empty() {
    return start + text.bytes[start..].find_in_or_end(@ascii)
  }

  var at = start
  loop {
    decreases text.size - at
    invariant start <= at <= text.size and text.is_boundary(at)

    at = text.bytes.skip(at, @other_ascii)
    char = char_at(text, at) else return at
    if @has(char) { return at }
    at += char.utf8_size()
  }
}

// Returns the character that starts at a byte offset, or none at the end of the text.
pub fn char_at(text: Str, at: Size) -> Char? {
  require text.is_boundary(at)

  claim result == char_in(text, at)
  claim (result is none) == (at == text.size)
  claim if result is some(char) {
    at + char.utf8_size() <= text.size and text.is_boundary(at + char.utf8_size())
  }

  var rest = text[at..]
  rest.next_char()
}
