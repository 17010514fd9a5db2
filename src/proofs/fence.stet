// Why no content can close its fence.

part of fence

// The body can't run into the opening marks, and holds no part of the closing fence that could be
// completed by what comes after it.
spec fn Fence.suits(self, count: Int, body: [u8]) -> Bool {
  mark = @table.mark
  count >= @table.min_marks
    and (@table.open_after.size > 0 or body.size > 0 and body[0] != mark)
    and (@table.close_before.size > 0 or body.size > 0 and body[body.size - 1] != mark)
    and if count == 0 {
      @table.close_before.size > 0 and not body.has(@table.close_before[0])
    } else {
      every first in 0..body.size { not has_run(body, mark, first, count) }
    }
}

// The closing fence doesn't begin at any place in the body.
proof fn not_closed_at(fence: Fence, rest: [u8], count: Int, body: [u8], at: Int) {
  require fence.suits(count, body), 0 <= at < body.size
  require appears_at(rest, body, 0), appears_at(rest, fence.closing_for(count), body.size)

  claim not appears_at(rest, fence.closing_for(count), at)

  closing = fence.closing_for(count)
  mark = fence.table.mark
  before = fence.table.close_before.bytes
  if not appears_at(rest, closing, at) { return }
  if count == 0 {
    // With no marks, the body would have to hold the closing fence's first byte.
    prove rest[at] == closing[0] and rest[at] == body[at]
    return
  }

  first = at + before.size

  // Its marks would have to lie inside the body, or cross the byte that's just before the real
  // ones.
  prove every index in first..first + count { rest[index] == mark } by {
    prove rest[index] == closing[index - at]
  }

  if first + count <= body.size {
    prove has_run(body, mark, first, count)
  } else if before.size == 0 {
    // That byte is the body's last, which isn't a mark.
    prove rest[body.size - 1] == body[body.size - 1]
  } else {
    crossed = max(first, body.size)

    // One of them would be in the real `close_before`, which has no mark.
    prove rest[crossed] == closing[crossed - body.size] == before[crossed - body.size]
  }
}

// What the decoder will find, at each of its steps.
spec fn Fence.is_laid_out(self, input: [u8], start: Int, count: Int, body: [u8]) -> Bool {
  marks_start = start + @table.open_before.size
  marks_end = marks_start + count
  body_start = marks_end + @table.open_after.size
  count >= @table.min_marks
    and appears_at(input, @table.open_before, start)
    and has_run(input, @table.mark, marks_start, count)
    and marks_end < input.size
    and input[marks_end] != @table.mark
    and appears_at(input, @table.open_after, marks_end)
    and appears_at(input[body_start..], body, 0)
    and appears_at(input[body_start..], @closing_for(count), body.size)
    and every at in 0..body.size { not appears_at(input[body_start..], @closing_for(count), at) }
}

proof fn encoding_is_laid_out(fence: Fence, input: [u8], start: Int, text: Str) {
  require appears_at(input, fence.encoding(text), start)

  claim fence.is_laid_out(input, start, fence.count_for(text), fence.body_for(text))

  wrapped_is_laid_out(fence, input, start, fence.count_for(text), fence.body_for(text))
}

proof fn wrapped_is_laid_out(fence: Fence, input: [u8], start: Int, count: Int, body: [u8]) {
  require fence.suits(count, body), appears_at(input, fence.wrapped(count, body), start)

  claim fence.is_laid_out(input, start, count, body)

  before = fence.table.open_before.bytes
  after = fence.table.open_after.bytes
  rest = input[start + before.size + count + after.size..]
  prove every at in 0..body.size { not appears_at(rest, fence.closing_for(count), at) } by {
    not_closed_at(fence, rest, count, body, at)
  }
}

// Of all the family's openings, the input gets furthest in the one with as many marks as it has.
proof fn marks_decide_opening(fence: Fence, input: Str, start: Size, count: Size) {
  spec table = fence.table
  spec marks_end = start + table.open_before.size + count

  require appears_at(input, table.open_before, start), input.is_boundary(marks_end)
  require has_run(input, table.mark, marks_end - count, count), input.get(marks_end) != table.mark

  claim every other: Size {
    if fence.opens(input, start, other) { other == count }
  }

  claim fence.opens(input, start, count)
    == (count >= table.min_marks and appears_at(input, table.open_after, marks_end))
  claim fence.begins_opening(input, start, marks_end)
  claim every end in marks_end + 1..=input.size {
    fence.begins_opening(input, start, end)
      == (count >= table.min_marks and follows(input, marks_end, end, table.open_after))
  }
}
