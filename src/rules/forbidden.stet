// What a Forbidden keeps of its table. restrictions.stet says which texts that rules out.

part of forbidden

pub spec fn Forbidden.is_from(self, texts: [Text], ranges: [CharRange]) -> Bool {
  @texts == texts and every char: Char { @chars.has(char) == is_in_ranges(char, ranges) }
}
