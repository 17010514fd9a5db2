// The reasons for which a table is refused.

pub type Refusal =
  // This character's spelling is empty, so it would vanish.
  | empty_spelling(Char)
  // The first spelling is the second, or is how the second begins.
  | ambiguous_spellings(Text, Text)
  // This spelling begins as a numeric escape does, and isn't just its own character's number. Or
  // it's how every numeric escape begins.
  | ambiguous_with_number(Text)
  // This character has two spellings, and the encoder would have to guess which to write.
  | spelled_twice(Char)
  // This escape begins with a character that isn't escaped, so content could look like it.
  | imitable_escape(Text)
  // The closing delimiter begins with this character, which isn't escaped.
  | unescapable_delimiter(Char)
  // The closing delimiter begins with this escape, and would be read as it.
  | hidden_delimiter(Text)
  // The numeric escape has no prefix to tell it from content.
  | empty_prefix
  // The numeric escape has neither a width nor a suffix that ends its digits.
  | endless_number
  // The numeric escape's width has no room for this number, of a character in its ranges.
  | too_few_digits(Size)
  // A range's first character comes after its last.
  | backward_range(Char, Char)
  // A fence has nothing to keep its marks apart from the content.
  | no_separator
  // A fence's mark is in `open_after`, `close_before` or `padding`, which keep the two apart.
  | mark_in_separator(Char)
  // A fence may have no marks, and has no `close_before` to end the content then.
  | vanishing_fence
  // A fence's `max_marks` is this, which is 0 or is less than its `min_marks`.
  | too_few_marks(Size)
  // A Markdown block's language holds a line break, so the rest of it would be taken for content.
  | line_break_in_language
  // The fields of a table for rows have an opening delimiter or a closing one, and not both.
  | one_delimiter
  // One of a row's endings is empty.
  | empty_ending
  // This ending holds the separator.
  | separator_in_ending(Text)
  // The first ending is how the second begins.
  | ambiguous_endings(Text, Text)
  // The opening delimiter begins with this character, which is the separator or is in an ending.
  | structural_opening(Char)
  // This character may follow a field, and makes its closing delimiter the start of an escape.
  | closing_runs_on(Char)
  // With no delimiters, this character is the separator or is in an ending, and isn't escaped.
  | unescaped_structural(Char)
  // With no delimiters, this character is the separator or is in an ending, and begins an escape.
  | structural_begins_escape(Char)
  // A table for rows quotes only when needed, and its escape table says `must_be_quoted`.
  | bare_fields

Refusal is Shown {
  fn text(self) -> Text {
    match self {
      :empty_spelling(char) => "the spelling of {char_name(char)} is empty"
      :ambiguous_spellings(short, long) => if short == long {
        "`{short}` spells two different characters"
      } else {
        "`{short}` and `{long}` are ambiguous, since one begins with the other"
      }
      :ambiguous_with_number(spelling) => "`{spelling}` can't be told from a numeric escape"
      :spelled_twice(char) => "{char_name(char)} has two spellings, so make one of them an alias"
      :imitable_escape(escape) =>
        "content could imitate the escape `{escape}`, since its first character isn't escaped"
      :unescapable_delimiter(char) =>
        "content could close the quotation, since {char_name(char)} isn't escaped"
      :hidden_delimiter(escape) => "the closing delimiter would be read as the escape `{escape}`"
      :empty_prefix => "the numeric escape needs a prefix"
      :endless_number => "the numeric escape needs a width, or a suffix that starts with no digit"
      :too_few_digits(number) => "the numeric escape's width has no room for the number {number}"
      :backward_range(first, last) => "{char_name(first)} to {char_name(last)} runs backward"
      :no_separator => "the fence needs padding, or both open_after and close_before"
      :mark_in_separator(mark) =>
        "the mark {char_name(mark)} can't be in open_after, close_before or padding"
      :vanishing_fence => "the fence needs close_before, or at least one mark"
      :too_few_marks(limit) =>
        "max_marks is {limit}, and has to be at least 1 and at least min_marks"
      :line_break_in_language => "a code block's language has to be on one line"
      :one_delimiter => "a row's fields need both delimiters, or neither"
      :empty_ending => "a row's ending can't be empty"
      :separator_in_ending(ending) => "the ending {chars_named(ending)} holds the separator"
      :ambiguous_endings(short, long) =>
        "the ending {chars_named(short)} is how the ending {chars_named(long)} begins"
      :structural_opening(char) =>
        "{char_name(char)} opens a field, so it can't be the separator or be in an ending"
      :closing_runs_on(char) =>
        "the closing delimiter and {char_name(char)} after it would be the start of an escape"
      :unescaped_structural(char) =>
        "content could split a field or a row, since {char_name(char)} isn't escaped"
      :structural_begins_escape(char) =>
        "{char_name(char)} begins an escape, so it can't be the separator or be in an ending"
      :bare_fields => "these fields must always be quoted, and not only when needed"
    }
  }
}

// Names a character in a message, by its number unless it's visible ASCII.
pub fn char_name(char: Char) -> Text {
  if char is '!'..='~' { "`{char}`" } else { "U+{Int(char).hex(4).upper_ascii()}" }
}

// An ending is usually invisible, and would break the message's line.
fn chars_named(text: Str) -> Text { text.char_list().map(char_name).join(" ") }
