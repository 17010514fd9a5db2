// Which places in a text a table rules out, in terms of the plain data. The checked encodings are
// proved to fail just if there's such a place, and at the first.

import ../char_set { CharRange, char_in }
import ../forbidden { Restriction, Unencodable }

// A table that forbids these whole texts and these characters rules out the text at `at`.
pub spec fn forbids(
  texts: [Text],
  ranges: [CharRange],
  text: Str,
  at: Int,
  reason: Restriction,
) -> Bool {
  match reason {
    :forbidden_text => at == 0 and any whole in texts { whole == text }
    :forbidden_char(char) => char_in(text, at) == char
      and any range in ranges { range.first <= char <= range.last }
    :too_many_marks => false
  }
}

// What's reported is at an earlier place than `at`, or is there and wins the tie.
pub spec fn comes_first(reported: Unencodable, at: Int, reason: Restriction) -> Bool {
  reported.at < at or reported.at == at and rank(reported.reason) <= rank(reason)
}

spec fn rank(reason: Restriction) -> Int {
  match reason {
    :forbidden_text => 1
    :forbidden_char(_) => 2
    :too_many_marks => 3
  }
}
