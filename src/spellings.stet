// Reads a table's spellings back to the characters that they stand for.

import ./refusal { Refusal }

// One row of a table: a character, and the text that stands for it.
pub data Escape { char: Char, spelling: Text }

// No spelling begins another, so at most one can match at any place. A match costs one lookup for
// each size that spellings have, however many there are of that size.
pub type Spellings { meanings: Map<List<u8>, Char>, sizes: List<Size> }

pub fn Spellings.new(escapes: [Escape]) -> Spellings fails Refusal {
  var meanings = Map<List<u8>, Char>(), sizes = List<Size>()
  for escape in escapes {
    spelling = escape.spelling
    if spelling.is_empty() { fail :empty_spelling(escape.char) }
    if meanings.get(spelling.bytes) is some(other) and other != escape.char {
      fail :ambiguous_spellings(spelling, spelling)
    }

    meanings[copy spelling.bytes] = escape.char
    sizes.push_unique(spelling.size)
  }

  for spelling, _ in meanings {
    for size in sizes {
      if size < spelling.size and meanings.has(spelling[..size]) {
        fail :ambiguous_spellings(spelling[..size].utf8_lossy(), spelling.utf8_lossy())
      }
    }
  }

  Spellings { meanings, sizes }
}

// If a spelling begins at `at`, returns its character and the offset where it ends.
pub fn Spellings.read(self, input: [u8], at: Size) -> (Char, Size)? {
  for size in @sizes {
    if size <= input.size - at and @meanings.get(input[at..at + size]) is some(char) {
      return (char, at + size)
    }
  }

  none
}
