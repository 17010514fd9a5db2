// Why at most one spelling matches at any place.

part of spellings

proof fn only_match(spellings: Spellings, input: [u8], at: Int, end: Int) {
  require 0 <= at <= end <= input.size, spellings.meaning(input[at..end]) is not none

  claim every other in at..=input.size {
    if spellings.meaning(input[at..other]) is not none { other == end }
  }
}
