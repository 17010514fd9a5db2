// What a decoder reports about malformed input.

part rules/fault

import ./refusal { char_name }

// The first fault in the input. `at` counts bytes from the start of the whole input.
pub data Fault { at: Size, reason: Reason }

pub type Reason =
  // The input departs from the opening delimiter here.
  | not_opened
  // The input ends here, inside the quotation.
  | not_closed
  // This character has to be escaped, and isn't.
  | unescaped(Char)
  // What begins here starts like an escape, but the table has no such escape.
  | bad_escape
  // The number here is no character's, or the numbers after it don't complete one.
  | not_a_character
  // The quotation has ended, and the input hasn't. In a row, no separator or ending comes next.
  | trailing_text
  // A row's field holds this character, so it has to be quoted, and isn't.
  | unquoted(Char)

Fault is Shown {
  fn text(self) -> Text {
    problem = match @reason {
      :not_opened => "expected the opening delimiter"
      :not_closed => "the input ends before the closing delimiter"
      :unescaped(char) => "{char_name(char)} has to be escaped"
      :bad_escape => "unknown or malformed escape"
      :not_a_character => "this numeric escape doesn't spell a whole, valid character"
      :trailing_text => "unexpected text after the closing delimiter"
      :unquoted(char) => "a field that holds {char_name(char)} has to be quoted"
    }

    "at byte {@at}: {problem}"
  }
}

// Returns where `opening` ends, if it begins at `at`.
pub fn pass_opening(input: Str, at: Size, opening: Str) -> Size fails Fault {
  require input.is_boundary(at)

  claim succeeds == appears_at(input, opening, at)
  claim if succeeds { result == at + opening.size and input.is_boundary(result) }
  claim if fails Fault(fault) { is_wrong_opening(input, at, opening, fault) }

  if input[at..].starts_with(opening) { return at + opening.size }
  fail Fault { at: at + input[at..].common_prefix(opening).size, reason: :not_opened }
}

pub fn expect_end(input: Str, at: Size) fails Fault {
  if at < input.size { fail Fault { at, reason: :trailing_text } }
}
