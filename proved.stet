// The package's promises, each stated of the real calls. This file is only here for its proofs.

import ./quoting { Fence }

// Any text comes back from any fence that was accepted.
pub proof fn fence_round_trips(fence: Fence, text: Str) {
  claim fence.decode(fence.encode(text)) == text
}

// The decoder stops exactly where the encoder did, whatever is inside the fence or around it.
pub fn fence_ends_where_written(fence: Fence, before: Str, text: Str, after: Str) -> Bool {
  claim succeeds and result

  var line: Text = before
  fence.encode_into(edit line, text)
  end = line.size
  line.add(after)
  fence.decode_at(line, before.size) == (text, end)
}
