// Writes and reads rows of fields, from a table that says how they're quoted and kept apart.

import ./char_set { char_at }
import ./escaper { EscapeTable, Escaper }
import ./refusal { Refusal }

// A format for rows, as plain data. The separator and every character of every ending are called
// structural.
pub data RowTable {
  // It has to have both delimiters, or neither.
  fields: EscapeTable,
  separator: Char,
  // What's written after every row.
  ending: Text,
  // More endings, which are read but never written.
  other_endings: List<Text> = [],
  quoting: Quoting = :always,
}

// Which fields are written between delimiters. Both kinds are read alike.
pub type Quoting = always | when_needed

// The writer and reader for a table that has been checked.
pub type Rows { escaper: Escaper, separator: Char, endings: List<Text> }

pub fn Rows.new(table: RowTable) -> Rows fails Refusal {
  escaper = Escaper(table.fields)
  if table.fields.open.is_empty() != table.fields.close.is_empty() { fail :one_delimiter }

  endings = [table.ending] + table.other_endings
  check_endings(endings, table.separator)

  structural = [table.separator] + endings.flat_map(ending => ending.char_list())
  if char_at(table.fields.open, 0) is some(opener) {
    if structural.has(opener) { fail :structural_opening(opener) }
    for next in [table.separator] + endings.filter_map(ending => char_at(ending, 0)) {
      if escaper.closing_runs_into(next) { fail :closing_runs_on(next) }
    }
  } else {
    for char in structural {
      if not escaper.escapes(char) { fail :unescaped_structural(char) }
      if escaper.begins_escape(char) { fail :structural_begins_escape(char) }
    }
  }

  Rows { escaper, separator: table.separator, endings }
}

fn check_endings(endings: [Text], separator: Char) fails Refusal {
  for ending in endings {
    if ending.is_empty() { fail :empty_ending }
    if ending.char_list().has(separator) { fail :separator_in_ending(ending) }
    if endings.first_where(other => other != ending and other.starts_with(ending)) is some(longer) {
      fail :ambiguous_endings(ending, longer)
    }
  }
}
