// The reasons for which a table is refused.

pub type Refusal =
  // This character's spelling is empty, so it would vanish.
  | empty_spelling(Char)
  // The first spelling is the second, or is how the second begins.
  | ambiguous_spellings(Text, Text)

Refusal is Shown {
  fn text(self) -> Text {
    match self {
      :empty_spelling(char) => "the spelling of {char_name(char)} is empty"
      :ambiguous_spellings(short, long) => if short == long {
        "`{short}` spells two different characters"
      } else {
        "`{short}` and `{long}` are ambiguous, since one begins with the other"
      }
    }
  }
}

// Names a character in a message, by its number unless it's visible ASCII.
pub fn char_name(char: Char) -> Text {
  if char is '!'..='~' { "`{char}`" } else { "U+{Int(char).hex(4).upper_ascii()}" }
}
