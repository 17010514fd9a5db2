// A message is all that most users see of a refusal or a fault.

import quoting { Fault, Obstacle, Reason, Refusal, Restriction, RowFault, Unencodable, Unwritable }

fn refusal_message(refusal: Refusal) -> Text { "{refusal}" }

test refusal_message {
  :empty_spelling(' ')             => "the spelling of U+0020 is empty"
  :ambiguous_spellings("%a", "%a") => "`%a` spells two different characters"
  :ambiguous_spellings("%", "%a")  => "`%` and `%a` are ambiguous, since one begins with the other"
  :ambiguous_with_number("%0")     => "`%0` can't be told from a numeric escape"
  :spelled_twice('!')              => "`!` has two spellings, so make one of them an alias"
  :imitable_escape("%a")           => "content could imitate the escape `%a`, since its first character isn't escaped"
  :unescapable_delimiter('~')      => "content could close the quotation, since `~` isn't escaped"
  :hidden_delimiter("%")           => "the closing delimiter would be read as the escape `%`"
  :empty_prefix                    => "the numeric escape needs a prefix"
  :endless_number                  => "the numeric escape needs a width, or a suffix that starts with no digit"
  :too_few_digits(256)             => "the numeric escape's width has no room for the number 256"
  :backward_range('😀', '\u{7f}')  => "U+1F600 to U+007F runs backward"
  :no_separator                    => "the fence needs padding, or both open_after and close_before"
  :mark_in_separator('#')          => "the mark `#` can't be in open_after, close_before or padding"
  :vanishing_fence                 => "the fence needs close_before, or at least one mark"
  :too_few_marks(2)                => "max_marks is 2, and has to be at least 1 and at least min_marks"
  :line_break_in_language          => "a code block's language has to be on one line"
  :one_delimiter                   => "a row's fields need both delimiters, or neither"
  :empty_ending                    => "a row's ending can't be empty"
  :separator_in_ending(";\n")      => "the ending `;` U+000A holds the separator"
  :ambiguous_endings("\r", "\r\n") => "the ending U+000D is how the ending U+000D U+000A begins"
  :structural_opening('"')         => "`\"` opens a field, so it can't be the separator or be in an ending"
  :closing_runs_on('%')            => "the closing delimiter and `%` after it would be the start of an escape"
  :unescaped_structural(',')       => "content could split a field or a row, since `,` isn't escaped"
  :structural_begins_escape('%')   => "`%` begins an escape, so it can't be the separator or be in an ending"
  :bare_fields                     => "these fields must always be quoted, and not only when needed"
}

fn fault_message(reason: Reason) -> Text { "{Fault { at: 3, reason }}" }

test fault_message {
  :not_opened      => "at byte 3: expected the opening delimiter"
  :not_closed      => "at byte 3: the input ends before the closing delimiter"
  :unescaped('\n') => "at byte 3: U+000A has to be escaped"
  :bad_escape      => "at byte 3: unknown or malformed escape"
  :not_a_character => "at byte 3: this numeric escape doesn't spell a whole, valid character"
  :trailing_text   => "at byte 3: unexpected text after the closing delimiter"
  :unquoted('\r')  => "at byte 3: a field that holds U+000D has to be quoted"
}

fn unencodable_message(reason: Restriction) -> Text { "{Unencodable { at: 3, reason }}" }

test unencodable_message {
  :forbidden_text       => "at byte 3: the format can't carry this text as a whole"
  :forbidden_char('\r') => "at byte 3: the format can't carry U+000D"
  :too_many_marks       => "at byte 3: this run of marks needs a longer fence than the format allows"
}

fn unwritable_message(reason: Obstacle) -> Text { "{Unwritable { row: 1, reason }}" }

test unwritable_message {
  :no_fields => "in row 1, there are no fields"
  :ruled_out(2, Unencodable { at: 3, reason: :forbidden_char('\r') }) => "in row 1, field 2, at byte 3: the format can't carry U+000D"
}

expect "{RowFault { at: 3, reason: :bad_escape, row: 1, field: 2 }}"
  == "in row 1, field 2, at byte 3: unknown or malformed escape"
