// Facts about bytes that several modules' proofs use.

// The most items that a list or a text can hold at run time. A proof's lists have no limit, so a
// lemma requires this of any that it passes to real code, or whose positions it uses as a Size. It
// rules out no input that a caller could give.
pub const max_size = Size.max_items()

pub proof fn parts_appear(input: [u8], first: [u8], second: [u8], at: Int) {
  require appears_at(input, first + second, at)

  claim appears_at(input, first, at) and appears_at(input, second, at + first.size)
}

// All of the input from `at` on is in `other` too, at `at + shift`. More may follow it there.
pub spec fn is_copied(input: [u8], other: [u8], at: Int, shift: Int) -> Bool {
  0 <= at <= input.size <= max_size
    and 0 <= at + shift
    and input.size + shift <= other.size <= max_size
    and every index in at..input.size { input[index] == other[index + shift] }
}

// The same, and nothing follows it.
pub spec fn is_moved(input: [u8], other: [u8], at: Int, shift: Int) -> Bool {
  is_copied(input, other, at, shift) and other.size == input.size + shift
}
