// What a table says that its format can't carry, and what a checked encoding reports about it.

part rules/forbidden

import ./char_set { CharRange, CharSet, char_at, is_in_ranges }
import ./refusal { Refusal, char_name }
import ./rules/tables { is_flaw_of_ranges }

// The first place in a text that the table rules out. `at` counts bytes from the start of the text.
pub data Unencodable { at: Size, reason: Restriction }

// If several apply at one place, the first of these is reported.
pub type Restriction =
  // The whole text is one of the table's `forbidden_texts`.
  | forbidden_text
  // This character is in the table's `forbidden_chars`.
  | forbidden_char(Char)
  // The run of marks that begins here would take a fence of more than `max_marks`.
  | too_many_marks

Restriction is Shown {
  fn text(self) -> Text {
    match self {
      :forbidden_text => "the format can't carry this text as a whole"
      :forbidden_char(char) => "the format can't carry {char_name(char)}"
      :too_many_marks => "this run of marks needs a longer fence than the format allows"
    }
  }
}

Unencodable is Shown {
  fn text(self) -> Text { "at byte {@at}: {@reason}" }
}

// The whole texts and the characters that a table forbids.
pub type Forbidden { texts: List<Text>, chars: CharSet }

pub fn Forbidden.new(texts: [Text], ranges: [CharRange]) -> Forbidden fails Refusal {
  claim if succeeds { result.is_from(texts, ranges) }
  claim if fails Refusal(refusal) { is_flaw_of_ranges(ranges, refusal) }
  claim if succeeds {
    every refusal: Refusal { not is_flaw_of_ranges(ranges, refusal) }
  }

  for range in ranges {
    if range.first > range.last { fail :backward_range(range.first, range.last) }
  }

  Forbidden { texts, chars: CharSet([], ranges) }
}

// Returns the first place in the text that's forbidden, if there is one.
pub fn Forbidden.first_in(self, text: Str) -> Unencodable? {
  if @texts.any(whole => whole == text) { return Unencodable { at: 0, reason: :forbidden_text } }
  at = @chars.find_or_end(text, 0)
  Unencodable { at, reason: :forbidden_char(try char_at(text, at)) }
}
