// What a table's spellings mean.

part of spellings

// The character that some bytes spell, if they're exactly a spelling.
pub spec fn Spellings.meaning(self, bytes: [u8]) -> Char? {
  claim if result is not none { bytes.size > 0 and is_utf8(bytes) }

  @meanings.get(bytes)
}

spec fn has_shorter(spelling: [u8], meanings: Map<List<u8>, Char>) -> Bool {
  opaque

  any size in 0..spelling.size { meanings.has(spelling[..size]) }
}
