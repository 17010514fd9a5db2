// Wraps text as it is, in a fence that's chosen so that the text can't close it.

part rules/fence, proofs/fence

import ./char_set { CharRange }
import ./fault { Fault, expect_end, follows, pass_opening }
import ./forbidden { Forbidden, Restriction, Unencodable }
import ./proofs/bytes { parts_appear }
import ./refusal { Refusal }
import ./rules/restrictions { comes_first, fence_rules_out }
import ./rules/tables { is_flaw_of_fence }

// A family of fences, as plain data. Both ends have a run of marks, of the same length:
//
//     open_before  marks  open_after  CONTENT  close_before  marks  close_after
pub data FenceTable {
  mark: Ascii,
  min_marks: u8 = 1,
  open_before: Text = "",
  open_after: Text = "",
  close_before: Text = "",
  close_after: Text = "",
  // Keeps the content from touching the marks, where `open_after` or `close_before` is empty. One
  // goes on each side of content that needs it, and is taken off again by the decoder.
  padding: Ascii? = none,
  // What the format can't carry, as whole texts and as characters. Only `encode_checked` looks.
  forbidden_texts: List<Text> = [],
  forbidden_chars: List<CharRange> = [],
  // The most marks that the format allows in a fence. This too is only for `encode_checked`.
  max_marks: Size? = none,
}

// The encoder and decoder for a family of fences that has been checked.
pub type Fence { table: FenceTable, forbidden: Forbidden }
  claim not @table.open_after.has(@table.mark) and not @table.close_before.has(@table.mark)
  claim @table.padding != @table.mark
  claim if @table.padding is none { @table.open_after.size > 0 and @table.close_before.size > 0 }
  claim if @table.min_marks == 0 { @table.close_before.size > 0 }
  claim if @table.max_marks is some(limit) { limit >= max(@table.min_marks, 1) }
  claim @forbidden.is_from(@table.forbidden_texts, @table.forbidden_chars)

pub fn Fence.new(take table: FenceTable) -> Fence fails Refusal {
  claim never panics
  claim terminates
  claim if succeeds { result.is_from(old table) }
  claim if fails Refusal(refusal) { is_flaw_of_fence(old table, refusal) }
  claim if succeeds {
    every refusal: Refusal { not is_flaw_of_fence(old table, refusal) }
  }

  mark = table.mark
  if table.open_after.has(mark) or table.close_before.has(mark) or table.padding == mark {
    fail :mark_in_separator(Char(mark))
  }

  if table.padding is none and (table.open_after.is_empty() or table.close_before.is_empty()) {
    fail :no_separator
  }

  if table.min_marks == 0 and table.close_before.is_empty() { fail :vanishing_fence }
  if table.max_marks is some(limit) and limit < max(table.min_marks, 1) {
    fail :too_few_marks(limit)
  }

  forbidden = Forbidden(table.forbidden_texts, table.forbidden_chars)
  Fence { table, forbidden }
}

// Returns the text, unchanged, inside a fence that it can't close.
pub fn Fence.encode(self, text: Str) -> Text {
  claim never panics
  claim terminates
  claim result == @encoding(text)

  var out = ""
  @encode_into(edit out, text)
  out
}

// Returns what `encode` does, or fails at the first place in the text that the table rules out.
pub fn Fence.encode_checked(self, text: Str) -> Text fails Unencodable {
  claim never panics
  claim terminates
  claim if succeeds { result == @encoding(text) }
  claim if succeeds and @table.max_marks is some(limit) { @count_for(text) <= limit }
  claim if fails Unencodable(found) {
    fence_rules_out(@table, text, @count_for(text), found.at, found.reason)
  }

  claim every at: Size {
    every reason: Restriction {
      if fence_rules_out(@table, text, @count_for(text), at, reason) {
        fails Unencodable(found) and comes_first(found, at, reason)
      }
    }
  }

  forbidden = @forbidden.first_in(text)
  if @find_too_many_marks(text) is some(at) and at < (forbidden?.at else text.size) {
    fail Unencodable { at, reason: :too_many_marks }
  }

  if forbidden is some(found) { fail found }
  @encode(text)
}

// If the text would get more marks than are allowed, returns where its first run of that many is.
fn Fence.find_too_many_marks(self, text: Str) -> Size? {
  limit = try @table.max_marks
  if @marks_needed(text, not @padding_for(text).is_empty()) <= limit { return none }
  text.find_bytes(repeated(@table.mark, limit))
}

// Appends what `encode` returns to `out`.
pub fn Fence.encode_into(self, edit out: Text, text: Str) {
  claim never panics
  claim terminates
  claim out == old out + @encoding(text)

  padding = @padding_for(text)
  count = @marks_needed(text, not padding.is_empty())
  out.add(@table.open_before + repeated(@table.mark, count) + @table.open_after + padding)
  out.add(text)
  out.add(padding + @closing(count))
}

fn Fence.padding_for(self, text: Str) -> Text {
  if @table.padding is some(pad) and needs_padding(text, @table.mark, pad) {
    repeated(pad, 1)
  } else {
    ""
  }
}

// Empty content would join the two runs of marks, and content that already looks padded would lose
// its ends.
fn needs_padding(text: [u8], mark: u8, pad: u8) -> Bool {
  text.is_empty() or text.first() == mark or text.last() == mark or is_padded(text, pad)
}

fn is_padded(text: [u8], pad: u8) -> Bool {
  text.size >= 2 and text.first() == pad and text.last() == pad
}

// One more than the text's longest run, wherever that run is. A shorter fence might do for this
// decoder, but not for Markdown, which lets a closing fence be indented, or longer.
fn Fence.marks_needed(self, text: Str, has_padding: Bool) -> Size {
  claim never panics
  claim terminates
  claim result >= @table.min_marks
  claim (result == 0)
    == (@table.min_marks == 0
      and not has_padding
      and every byte in text.bytes { byte != @table.close_before[0] })
  claim if result > 0 {
    every first in 0..text.size { not has_run(text, @table.mark, first, result) }
  }

  claim if result > max(@table.min_marks, 1) {
    any first in 0..text.size { has_run(text, @table.mark, first, result - 1) }
  }

  if @table.min_marks == 0 and not has_padding and not text.bytes.has(@table.close_before[0]) {
    return 0
  }

  max(longest_run(text, @table.mark) + 1, @table.min_marks)
}

fn Fence.closing(self, count: Size) -> Text {
  @table.close_before + repeated(@table.mark, count) + @table.close_after
}

// Returns the content of an input that's exactly one fenced text. It's a slice of the input.
pub fn Fence.decode(self, input: Str) -> Str fails Fault {
  from input

  claim never panics
  claim terminates
  claim if succeeds { @is_fenced(input, 0, input.size, result) }
  claim if fails Fault(fault) {
    input.is_boundary(fault.at) and @is_fault_of_whole(input, fault)
  }

  claim every text: Text {
    if @is_fenced(input, 0, input.size, text) { succeeds and result == text }
  }

  claim every text: Text {
    if input == @encoding(text) { succeeds and result == text }
  }

  (text, end) = @decode_at(input, 0)
  expect_end(input, end)
  text
}

// Reads the fenced text that begins at byte `start`, and returns its content and where it ends,
// which is after the first closing fence that has as many marks as the opening one.
pub fn Fence.decode_at(self, input: Str, start: Size) -> (Str, Size) fails Fault {
  from input
  require input.is_boundary(start)

  claim never panics
  claim terminates
  claim if succeeds { start <= result.1 and input.is_boundary(result.1) }
  claim if fails Fault(fault) { start <= fault.at and input.is_boundary(fault.at) }
  claim if succeeds { @is_fenced(input, start, result.1, result.0) }
  claim if fails Fault(fault) { @is_first_fault(input, start, fault) }
  claim every text: Text {
    every end: Size {
      if @is_fenced(input, start, end, text) { succeeds and result.0 == text and result.1 == end }
    }
  }

  claim every text: Text {
    if appears_at(input, @encoding(text), start) {
      succeeds and result.0 == text and result.1 == start + @encoding(text).size
    }
  }

  prove every text: Text {
    if appears_at(input, @encoding(text), start) {
      @is_laid_out(input, start, @count_for(text), @body_for(text))
    }
  } by {
    encoding_is_laid_out(self, input, start, text)
  }

  marks_start = pass_opening(input, start, @table.open_before)
  marks_end = run_end(input, marks_start, @table.mark)
  count = marks_end - marks_start
  proof marks_decide_opening(self, input, start, count)
  if count < @table.min_marks { fail Fault { at: marks_end, reason: :not_opened } }
  body_start = pass_opening(input, marks_end, @table.open_after)

  closing = @closing(count)
  rest = input[body_start..]
  size = rest.find_bytes(closing) else fail Fault { at: input.size, reason: :not_closed }
  (unpadded(rest[..size], @table.padding), body_start + size + closing.size)
}

fn unpadded(body: Str, padding: Ascii?) -> Str {
  if padding is some(pad) and is_padded(body, pad) { body[1..body.size - 1] } else { body }
}

fn repeated(byte: Ascii, count: Size) -> Text {
  claim result == repeated_byte(byte, count)

  Text.of(List.filled(count, byte))
}

fn longest_run(text: [u8], mark: u8) -> Size {
  claim result <= text.size
  claim every first in 0..text.size { not has_run(text, mark, first, result + 1) }
  claim result == 0 or any first in 0..text.size { has_run(text, mark, first, result) }

  var longest: Size = 0, at: Size = 0
  while at < text.size {
    decreases text.size - at

    // No longer run begins in the part that has been passed.
    invariant every first in 0..at { not has_run(text, mark, first, longest + 1) }

    start = at + text[at..].find_or_end(mark)
    at = run_end(text, start, mark)
    prove has_run(text, mark, start, at - start)
    longest = max(longest, at - start)
  }

  longest
}

fn run_end(text: [u8], start: Size, mark: u8) -> Size {
  require start <= text.size

  claim start <= result <= text.size and (result == text.size or text[result] != mark)
  claim every at in start..result { text[at] == mark }

  var end = start
  while end < text.size and text[end] == mark { end += 1 }
  end
}
