// What a table says that its format can't carry, and what a checked encoding reports about it.

import ./refusal { char_name }

// The first place in a text that the table rules out. `at` counts bytes from the start of the text.
pub data Unencodable { at: Size, reason: Restriction }

// If several apply at one place, the first of these is reported.
pub type Restriction =
  // The whole text is one of the table's `forbidden_texts`.
  | forbidden_text
  // This character is in the table's `forbidden_chars`.
  | forbidden_char(Char)
  // The run of marks that begins here would take a fence of more than `max_marks`.
  | too_many_marks

Restriction is Shown {
  fn text(self) -> Text {
    match self {
      :forbidden_text => "the format can't carry this text as a whole"
      :forbidden_char(char) => "the format can't carry {char_name(char)}"
      :too_many_marks => "this run of marks needs a longer fence than the format allows"
    }
  }
}

Unencodable is Shown {
  fn text(self) -> Text { "at byte {@at}: {@reason}" }
}
