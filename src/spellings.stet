// Reads a table's spellings back to the characters that they stand for.

part rules/spellings, proofs/spellings

import ./refusal { Refusal }
import ./rules/tables { is_flaw_of_spellings }

// A character, and the text that stands for it.
pub data Escape { char: Char, spelling: Text }

// No spelling begins another, so at most one can match at any place. A match costs one lookup for
// each size that spellings have, however many there are of that size.
pub type Spellings { meanings: Map<List<u8>, Char>, sizes: List<Size> }
  claim every spelling, _ in @meanings {
    spelling.size > 0 and is_utf8(spelling) and @sizes.has(spelling.size)
  }
  claim every spelling, _ in @meanings { not has_shorter(spelling, @meanings) }

pub fn Spellings.new(escapes: [Escape]) -> Spellings fails Refusal {
  claim if fails Refusal(refusal) { is_flaw_of_spellings(escapes, refusal) }
  claim if succeeds {
    every refusal: Refusal { not is_flaw_of_spellings(escapes, refusal) }
  }

  claim if succeeds {
    every escape in escapes { result.meaning(escape.spelling) == escape.char }
  }

  claim if succeeds {
    every bytes: List<u8> {
      if result.meaning(bytes) is not none {
        any escape in escapes { escape.spelling.bytes == bytes }
      }
    }
  }

  var meanings = Map<List<u8>, Char>(), sizes = List<Size>()
  for index, escape in escapes {
    invariant every done in escapes[..index] { meanings.get(done.spelling.bytes) == done.char }
    invariant every bytes, _ in meanings {
      bytes.size > 0
        and is_utf8(bytes)
        and sizes.has(bytes.size)
        and any done in escapes[..index] { done.spelling.bytes == bytes }
    }

    spelling = escape.spelling
    if spelling.is_empty() { fail :empty_spelling(escape.char) }
    if meanings.get(spelling.bytes) is some(other) and other != escape.char {
      fail :ambiguous_spellings(spelling, spelling)
    }

    meanings[copy spelling.bytes] = escape.char
    sizes.push_unique(spelling.size)
  }

  for spelling, _ in meanings { refuse_prefixes(spelling, meanings, sizes) }
  Spellings { meanings, sizes }
}

fn refuse_prefixes(spelling: [u8], meanings: Map<List<u8>, Char>, sizes: [Size]) fails Refusal {
  proved require every other, _ in meanings { sizes.has(other.size) and is_utf8(other) }
  proved require is_utf8(spelling)
  claim succeeds == not has_shorter(spelling, meanings)
  claim if fails Refusal(refusal) {
    refusal is :ambiguous_spellings(short, long)
      and long.bytes == spelling
      and meanings.has(short.bytes)
      and short.size < long.size
      and spelling.starts_with(short)
  }

  for size in sizes {
    if size < spelling.size and meanings.has(spelling[..size]) {
      fail :ambiguous_spellings(spelling[..size].utf8_lossy(), spelling.utf8_lossy())
    }
  }
}

// If a spelling begins at `at`, returns its character and the offset where it ends.
pub fn Spellings.read(self, input: [u8], at: Size) -> (Char, Size)? {
  require at <= input.size

  claim if result is some((char, end)) {
    at < end <= input.size and @meaning(input[at..end]) == char
  }

  claim every end in at..=input.size {
    if @meaning(input[at..end]) is some(char) {
      result is some(found) and found.0 == char and found.1 == end
    }
  }

  for size in @sizes {
    if size <= input.size - at and @meanings.get(input[at..at + size]) is some(char) {
      proof only_match(self, input, at, at + size)
      return (char, at + size)
    }
  }

  none
}

pub fn Spellings.any_begins_with(self, start: [u8]) -> Bool {
  claim result == any bytes: List<u8> { @meaning(bytes) is not none and bytes.starts_with(start) }

  @meanings.any((spelling, _) => spelling.starts_with(start))
}
