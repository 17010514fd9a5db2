// What a Fence writes and reads. It's proved to keep to these definitions.

part of fence

pub spec fn Fence.is_from(self, table: FenceTable) -> Bool { @table == table }

// Writing: the marks and the padding that a text gets.

// What the encoder writes for a text.
pub spec fn Fence.encoding(self, text: Str) -> [u8] { @wrapped(@count_for(text), @body_for(text)) }

spec fn Fence.wrapped(self, count: Int, body: [u8]) -> [u8] {
  marks = repeated_byte(@table.mark, count)
  @table.open_before.bytes + marks + @table.open_after.bytes + body + @closing_for(count)
}

spec fn Fence.closing_for(self, count: Int) -> [u8] {
  @table.close_before.bytes + repeated_byte(@table.mark, count) + @table.close_after.bytes
}

spec fn Fence.pads(self, text: Str) -> Bool {
  pad = @table.padding else return false
  if text.size == 0 { return true }
  ends = [text[0], text[text.size - 1]]
  ends.has(@table.mark) or text.size > 1 and ends.all(byte => byte == pad)
}

// This calls the encoder's own `marks_needed`, whose claims say exactly what the count is.
spec fn Fence.count_for(self, text: Str) -> Int { @marks_needed(text, @pads(text)) }

spec fn Fence.body_for(self, text: Str) -> [u8] {
  if @table.padding is some(pad) and @pads(text) {
    [u8(pad)] + text.bytes + [u8(pad)]
  } else {
    text.bytes
  }
}

pub spec fn has_run(text: [u8], mark: u8, first: Int, size: Int) -> Bool {
  0 <= first and first + size <= text.size and every at in first..first + size { text[at] == mark }
}

// Reading: which input is a fenced text, and where the first fault of any other is. These call none
// of the decoder's code.

// The input from `start` to `end` is an opening, a body and the first closing fence that has as
// many marks, and `text` is that body without its padding.
pub spec fn Fence.is_fenced(self, input: [u8], start: Int, end: Int, text: [u8]) -> Bool {
  any count: Size { @is_fenced_by(input, start, end, text, count) }
}

spec fn Fence.is_fenced_by(
  self,
  input: [u8],
  start: Int,
  end: Int,
  text: [u8],
  count: Int,
) -> Bool {
  closing = @closing_for(count)
  body_start = start + @opening_for(count).size
  body_end = end - closing.size
  @opens(input, start, count)
    and body_start <= body_end
    and appears_at(input, closing, body_end)
    and (every at in body_start..body_end { not appears_at(input, closing, at) })
    and text == @content_of(input[body_start..body_end])
}

// Either the input gets no further than the fault in any opening, or it opens and never closes.
pub spec fn Fence.is_first_fault(self, input: [u8], start: Int, fault: Fault) -> Bool {
  match fault.reason {
    :not_opened => (every count: Size { not @opens(input, start, count) })
      and @begins_opening(input, start, fault.at)
      and every end in fault.at + 1..=input.size { not @begins_opening(input, start, end) }
    :not_closed => fault.at == input.size and any count: Size { @stays_open(input, start, count) }
    else => false
  }
}

// The same, for an input that should be one fenced text and nothing more.
pub spec fn Fence.is_fault_of_whole(self, input: [u8], fault: Fault) -> Bool {
  if fault.reason != :trailing_text { return @is_first_fault(input, 0, fault) }
  fault.at < input.size and any text: Text { @is_fenced(input, 0, fault.at, text) }
}

spec fn Fence.opening_for(self, count: Int) -> [u8] {
  @table.open_before.bytes + repeated_byte(@table.mark, count) + @table.open_after.bytes
}

// An opening is at `start`, and its whole run of marks has `count` of them.
spec fn Fence.opens(self, input: [u8], start: Int, count: Int) -> Bool {
  count >= @table.min_marks
    and appears_at(input, @opening_for(count), start)
    and input.get(start + @table.open_before.size + count) != @table.mark
}

spec fn Fence.begins_opening(self, input: [u8], start: Int, end: Int) -> Bool {
  any count: Size {
    count >= @table.min_marks and follows(input, start, end, @opening_for(count))
  }
}

spec fn Fence.stays_open(self, input: [u8], start: Int, count: Int) -> Bool {
  @opens(input, start, count) and every at in start + @opening_for(count).size..=input.size {
    not appears_at(input, @closing_for(count), at)
  }
}

spec fn Fence.content_of(self, body: [u8]) -> [u8] {
  last = body.size - 1
  if @table.padding is some(pad) and last > 0 and body[0] == pad and body[last] == pad {
    body[1..last]
  } else {
    body
  }
}
