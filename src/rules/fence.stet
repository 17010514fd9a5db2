// Which input is a fenced text, and where the first fault of any other is. The decoder is proved to
// keep to these definitions, which call none of its code.

part of fence

// The input from `start` to `end` is an opening, a body and the first closing fence that has as
// many marks, and `text` is that body without its padding.
pub spec fn Fence.is_fenced(self, input: [u8], start: Int, end: Int, text: [u8]) -> Bool {
  any count: Size { @is_fenced_by(input, start, end, text, count) }
}

spec fn Fence.is_fenced_by(
  self,
  input: [u8],
  start: Int,
  end: Int,
  text: [u8],
  count: Int,
) -> Bool {
  closing = @closing_for(count)
  body_start = start + @opening_for(count).size
  body_end = end - closing.size
  @opens(input, start, count)
    and body_start <= body_end
    and appears_at(input, closing, body_end)
    and (every at in body_start..body_end { not appears_at(input, closing, at) })
    and text == @content_of(input[body_start..body_end])
}

// Either the input gets no further than the fault in any opening, or it opens and never closes.
pub spec fn Fence.is_first_fault(self, input: [u8], start: Int, fault: Fault) -> Bool {
  match fault.reason {
    :not_opened => (every count: Size { not @opens(input, start, count) })
      and @begins_opening(input, start, fault.at)
      and every end in fault.at + 1..=input.size { not @begins_opening(input, start, end) }
    :not_closed => fault.at == input.size and any count: Size { @stays_open(input, start, count) }
    else => false
  }
}

// The same, for an input that should be one fenced text and nothing more.
pub spec fn Fence.is_fault_of_whole(self, input: [u8], fault: Fault) -> Bool {
  if fault.reason != :trailing_text { return @is_first_fault(input, 0, fault) }
  fault.at < input.size and any text: Text { @is_fenced(input, 0, fault.at, text) }
}

spec fn Fence.opening_for(self, count: Int) -> [u8] {
  @table.open_before.bytes + repeated_byte(@table.mark, count) + @table.open_after.bytes
}

// An opening is at `start`, and its whole run of marks has `count` of them.
spec fn Fence.opens(self, input: [u8], start: Int, count: Int) -> Bool {
  count >= @table.min_marks
    and appears_at(input, @opening_for(count), start)
    and input.get(start + @table.open_before.size + count) != @table.mark
}

spec fn Fence.begins_opening(self, input: [u8], start: Int, end: Int) -> Bool {
  any count: Size {
    count >= @table.min_marks and follows(input, start, end, @opening_for(count))
  }
}

spec fn Fence.stays_open(self, input: [u8], start: Int, count: Int) -> Bool {
  @opens(input, start, count) and every at in start + @opening_for(count).size..=input.size {
    not appears_at(input, @closing_for(count), at)
  }
}

spec fn Fence.content_of(self, body: [u8]) -> [u8] {
  last = body.size - 1
  if @table.padding is some(pad) and last > 0 and body[0] == pad and body[last] == pad {
    body[1..last]
  } else {
    body
  }
}
