// Which tables for rows are refused, and why.

import quoting { CharRange, Escape, EscapeTable, NumericEscape, RowTable, Rows }
import quoting/presets { csv, csv_rows, tsv_rows }
import ./helpers { piped_rows, shell_rows }

test "the usual tables for rows are accepted" {
  expect Rows(each(csv_rows, tsv_rows, piped_rows, shell_rows)) succeeds
}

test "a table for rows is refused if its escape table is" {
  fields = EscapeTable { ..csv, escapes: [] }
  expect Rows(RowTable { ..csv_rows, fields }) fails :unescapable_delimiter('"')
}

test "fields need both delimiters, or neither" {
  fields = each(EscapeTable { ..csv, open: "" }, EscapeTable { ..csv, close: "" })
  expect Rows(RowTable { ..csv_rows, fields }) fails :one_delimiter
}

test "no ending may be empty" {
  expect Rows(RowTable { ..csv_rows, ending: "" }) fails :empty_ending
  expect Rows(RowTable { ..csv_rows, other_endings: ["\n", ""] }) fails :empty_ending
}

test "no ending may hold the separator" {
  expect Rows(RowTable { ..csv_rows, separator: '\n' }) fails :separator_in_ending("\r\n")
  expect Rows(RowTable { ..csv_rows, other_endings: [";,;"] }) fails :separator_in_ending(";,;")
}

test "no ending may begin a different one, though it may be repeated" {
  expect Rows(RowTable { ..csv_rows, other_endings: ["\n", "\r"] }) fails :ambiguous_endings(
    "\r",
    "\r\n",
  )
  expect Rows(RowTable { ..csv_rows, other_endings: ["\r\n\n"] }) fails :ambiguous_endings(
    "\r\n",
    "\r\n\n",
  )
  expect Rows(RowTable { ..csv_rows, other_endings: ["\n", "\r\n", "\n"] }) succeeds
}

test "the opening delimiter may not begin with a structural character" {
  expect Rows(RowTable { ..csv_rows, separator: '"' }) fails :structural_opening('"')
  expect Rows(RowTable { ..csv_rows, other_endings: [`;"`] }) fails :structural_opening('"')
  expect Rows(RowTable { ..csv_rows, fields: EscapeTable { ..csv, open: `",` } }) succeeds
}

test "what follows a field may not make its closing delimiter the start of an escape" {
  expect Rows(RowTable { ..shell_rows, separator: '\\' }) fails :closing_runs_on('\\')
  expect Rows(RowTable { ..shell_rows, other_endings: ["\\\n"] }) fails :closing_runs_on('\\')
  expect Rows(RowTable { ..shell_rows, ending: ";\\" }) succeeds
}

test "a separator may not make the closing delimiter the start of an alias, by whole characters" {
  fields = EscapeTable { ..csv, aliases: [Escape { char: 'e', spelling: `"é` }] }
  expect Rows(RowTable { ..csv_rows, fields, separator: 'é' }) fails :closing_runs_on('é')
  expect Rows(RowTable { ..csv_rows, fields, separator: 'è' }) succeeds
}

fn numbered(prefix: Str, separator: Char) -> RowTable {
  ranges: List<CharRange> = [CharRange { first: '"', last: '"' }]
  numeric = NumericEscape { ranges, prefix, digits: :octal, width: 3 }
  RowTable { ..csv_rows, fields: EscapeTable { open: `"`, close: `"`, numeric }, separator }
}

test "a separator may not make the closing delimiter the start of a number" {
  expect Rows(numbered(`",#`, ',')) fails :closing_runs_on(',')
  expect Rows(numbered(`"`, '7')) fails :closing_runs_on('7')
  expect Rows(numbered(`"`, '8')) succeeds
}

test "with no delimiters, every structural character has to be escaped" {
  expect Rows(RowTable { ..piped_rows, separator: ',' }) fails :unescaped_structural(',')
  expect Rows(RowTable { ..piped_rows, other_endings: ["\r\n"] }) fails :unescaped_structural('\r')
  expect Rows(RowTable { ..piped_rows, ending: "\n;" }) fails :unescaped_structural(';')
}

test "with no delimiters, no structural character may begin an escape" {
  expect Rows(RowTable { ..piped_rows, separator: '\\' }) fails :structural_begins_escape('\\')

  query = RowTable { fields: presets.url_component, separator: '=', ending: "&" }
  expect Rows(query) succeeds
  expect Rows(RowTable { ..query, ending: "&%" }) fails :structural_begins_escape('%')
}

test "words for the shell can't be quoted only when needed" {
  expect Rows(RowTable { ..shell_rows, quoting: :when_needed }) fails :bare_fields
}

test "fields that must be quoted can't be quoted only when needed, even with no delimiters" {
  usual = each(csv_rows, tsv_rows)
  strict = RowTable { ..usual, fields: EscapeTable { ..usual.fields, must_be_quoted: true } }
  expect Rows(RowTable { ..strict, quoting: :when_needed }) fails :bare_fields
  expect Rows(RowTable { ..strict, quoting: :always }).write([["a", ""]])
    == Rows(RowTable { ..usual, quoting: :always }).write([["a", ""]])
}

test "must_be_quoted is off by default, and in every preset but the shell's" {
  table = each(
    EscapeTable {},
    presets.json,
    csv,
    presets.url_component,
    presets.url_segment,
    tsv_rows.fields,
  )
  expect not table.must_be_quoted
}
