// The package's promises, each stated of the real calls. This file is only here for its proofs.

import ./quoting { Escaper, Fence }

// Any text comes back from any table that was accepted.
pub proof fn escaper_round_trips(escaper: Escaper, text: Str) {
  claim escaper.decode(escaper.encode(text)) == text
}

// The decoder stops exactly where the encoder did, unless the next byte turns the closing delimiter
// into the start of an escape.
pub fn quotation_ends_where_written(escaper: Escaper, before: Str, text: Str, after: Str) -> Bool {
  claim if after.is_empty() or escaper.may_precede(after[0]) { succeeds and result }

  var line: Text = before
  escaper.encode_into(edit line, text)
  end = line.size
  line.add(after)
  (decoded, decoded_end) = escaper.decode_at(line, before.size)
  decoded == text and decoded_end == end
}

// Any text comes back from any fence that was accepted.
pub proof fn fence_round_trips(fence: Fence, text: Str) {
  claim fence.decode(fence.encode(text)) == text
}

// The decoder stops exactly where the encoder did, whatever is inside the fence or around it.
pub fn fence_ends_where_written(fence: Fence, before: Str, text: Str, after: Str) -> Bool {
  claim succeeds and result

  var line: Text = before
  fence.encode_into(edit line, text)
  end = line.size
  line.add(after)
  fence.decode_at(line, before.size) == (text, end)
}
