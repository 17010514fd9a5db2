// Facts about bytes that several modules' proofs use.

pub proof fn parts_appear(input: [u8], first: [u8], second: [u8], at: Int) {
  require appears_at(input, first + second, at)

  claim appears_at(input, first, at) and appears_at(input, second, at + first.size)
}

// From `at` on, the input is just what `other` is from `at + shift` on.
pub spec fn is_moved(input: [u8], other: [u8], at: Int, shift: Int) -> Bool {
  0 <= at <= input.size <= 1 << 48
    and 0 <= at + shift <= other.size <= 1 << 48
    and other.size == input.size + shift
    and every index in at..input.size { input[index] == other[index + shift] }
}

pub proof fn part_moves(input: [u8], other: [u8], at: Int, shift: Int, part: [u8]) {
  require is_moved(input, other, at, shift)

  claim appears_at(input, part, at) == appears_at(other, part, at + shift)
}
