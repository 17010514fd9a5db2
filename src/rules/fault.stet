// Where the fault of a wrong opening is, for a delimiter or a fence.

part of fault

// The fault is at the first character that differs from `opening`.
pub spec fn is_wrong_opening(input: [u8], start: Int, opening: [u8], fault: Fault) -> Bool {
  fault.reason == :not_opened
    and follows(input, start, fault.at, opening)
    and every end in fault.at + 1..=input.size { not follows(input, start, end, opening) }
}

// The input from `start` to `end` is how `expected` begins, and ends with a whole character.
pub spec fn follows(input: [u8], start: Int, end: Int, expected: [u8]) -> Bool {
  0 <= start <= end <= min(input.size, start + expected.size)
    and input.is_boundary(end)
    and every at in start..end { input[at] == expected[at - start] }
}
