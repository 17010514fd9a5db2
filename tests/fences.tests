import quoting { Fault, Fence, FenceTable }

const block = FenceTable { mark: '~', min_marks: 3, open_after: "\n", close_before: "\n" }
const span = FenceTable { mark: '`', padding: ' ' }

const brackets = FenceTable {
  mark: '=',
  min_marks: 0,
  open_before: "[",
  open_after: "[",
  close_before: "]",
  close_after: "]",
}

test "a fence is longer than any run of marks in its content" {
  expect Fence(block).encode("a ~~ é") == "~~~\na ~~ é\n~~~"
  expect Fence(block).encode("~~~\n ~~~~\n") == "~~~~~\n~~~\n ~~~~\n\n~~~~~"
  expect Fence(block).encode("") == "~~~\n\n~~~"
}

test "a fence has no marks only if the content can't begin to close it" {
  expect Fence(brackets).encode("a == b") == "[[a == b]]"
  expect Fence(brackets).encode("a[1]") == "[=[a[1]]=]"
  expect Fence(brackets).encode("a]=") == "[==[a]=]==]"
}

test "content is padded if it would touch the marks, or already looks padded" {
  fence = Fence(span)
  expect fence.encode("a`b") == "``a`b``"
  expect fence.encode("`a") == "`` `a ``"
  expect fence.encode("a`") == "`` a` ``"
  expect fence.encode(" a ") == "`  a  `"
  expect fence.encode(" a") == "` a`"
  expect fence.encode("a ") == "`a `"
  expect fence.encode(" ") == "` `"
  expect fence.encode("") == "`  `"
}

test "decoding undoes encoding, and stops at the fence's end" (text: Text, after: Text) {
  fence = Fence(each(block, span, brackets))
  var line = "é"
  fence.encode_into(edit line, text)
  expect fence.decode_at(line + after, 2) == (text[..], line.size)
  expect fence.decode(fence.encode(text)) == text
}

test "a fence may be longer than it had to be, and shorter ones inside it are content" {
  expect Fence(brackets).decode("[===[]]]==]]====]]===]") == "]]]==]]====]"
}

test "a malformed fence is reported at its first fault" {
  expect Fence(block).decode("\na\n") fails Fault { at: 0, reason: :not_opened }
  expect Fence(block).decode("~~\na\n~~") fails Fault { at: 2, reason: :not_opened }
  expect Fence(block).decode("~~~a\n~~~") fails Fault { at: 3, reason: :not_opened }
  expect Fence(brackets).decode("=[a]=]") fails Fault { at: 0, reason: :not_opened }
  expect Fence(brackets).decode("[=[é]]") fails Fault { at: 7, reason: :not_closed }
  expect Fence(brackets).decode("[[a]]]") fails Fault { at: 5, reason: :trailing_text }
  expect Fence(span).decode("``") fails Fault { at: 2, reason: :not_closed }
}

test "a family whose marks could run into the content is refused" {
  expect Fence(FenceTable { ..span, padding: none }) fails :no_separator
  expect Fence(FenceTable { ..block, open_after: "" }) fails :no_separator
  expect Fence(FenceTable { ..block, close_before: "" }) fails :no_separator
  expect Fence(FenceTable { ..span, padding: '`' }) fails :mark_in_separator('`')
  expect Fence(FenceTable { ..block, open_after: "~\n" }) fails :mark_in_separator('~')
  expect Fence(FenceTable { ..block, close_before: "~\n" }) fails :mark_in_separator('~')
  expect Fence(FenceTable { ..span, min_marks: 0 }) fails :vanishing_fence
}
