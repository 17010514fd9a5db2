// Facts about bytes that several modules' proofs use.

pub proof fn parts_appear(input: [u8], first: [u8], second: [u8], at: Int) {
  require appears_at(input, first + second, at)

  claim appears_at(input, first, at) and appears_at(input, second, at + first.size)
}
