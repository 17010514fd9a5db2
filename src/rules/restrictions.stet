// Which texts and rows a table rules out, and where, in terms of the plain data. The checked
// encodings and the writer of rows are proved to fail just for those, and at the first such place.

import ../char_set { CharRange, char_in }
import ../escaper { EscapeTable }
import ../fence { FenceTable, has_run }
import ../forbidden { Restriction, Unencodable }
import ../row_failures { Obstacle }
import ../rows { RowTable }

// A table that forbids these whole texts and these characters rules out the text at `at`.
spec fn forbids(
  texts: [Text],
  ranges: [CharRange],
  text: Str,
  at: Int,
  reason: Restriction,
) -> Bool {
  match reason {
    :forbidden_text => at == 0 and any whole in texts { whole == text }
    :forbidden_char(char) => char_in(text, at) == char
      and any range in ranges { range.first <= char <= range.last }
    :too_many_marks => false
  }
}

pub spec fn escaper_rules_out(table: EscapeTable, text: Str, at: Int, reason: Restriction) -> Bool {
  forbids(table.forbidden_texts, table.forbidden_chars, text, at, reason)
}

// `count` is how many marks the text gets. If that's too many, the text is ruled out wherever it
// has a run of as many as are allowed.
pub spec fn fence_rules_out(
  table: FenceTable,
  text: Str,
  count: Int,
  at: Int,
  reason: Restriction,
) -> Bool {
  forbids(table.forbidden_texts, table.forbidden_chars, text, at, reason)
    or reason == :too_many_marks
      and table.max_marks is some(limit)
      and count > limit
      and has_run(text, table.mark, at, limit)
}

// What's reported is at an earlier place than `at`, or is there and wins the tie.
pub spec fn comes_first(reported: Unencodable, at: Int, reason: Restriction) -> Bool {
  reported.at < at or reported.at == at and rank(reported.reason) <= rank(reason)
}

spec fn rank(reason: Restriction) -> Int {
  match reason {
    :forbidden_text => 1
    :forbidden_char(_) => 2
    :too_many_marks => 3
  }
}

// The table rules out no place in the text.
pub spec fn is_carried(table: EscapeTable, text: Str) -> Bool {
  opaque

  every at: Size {
    every reason: Restriction { not escaper_rules_out(table, text, at, reason) }
  }
}

pub spec fn is_first_ruled_out(table: EscapeTable, text: Str, found: Unencodable) -> Bool {
  opaque

  escaper_rules_out(table, text, found.at, found.reason) and every at: Size {
    every reason: Restriction {
      if escaper_rules_out(table, text, at, reason) { comes_first(found, at, reason) }
    }
  }
}

pub spec fn is_writable(table: RowTable, row: [Text]) -> Bool {
  row.size > 0 and every field in row { is_carried(table.fields, field) }
}

pub spec fn is_first_obstacle(table: RowTable, row: [Text], obstacle: Obstacle) -> Bool {
  match obstacle {
    :no_fields => row.size == 0
    :ruled_out(index, why) => index < row.size
      and (every earlier in 0..index { is_carried(table.fields, row[earlier]) })
      and is_first_ruled_out(table.fields, row[index], why)
  }
}
